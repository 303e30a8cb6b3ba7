// A word of the record has 32 bits of data in its low half, and their CRC-32C in its high half.
//
// A CRC is linear, so changing one bit of the data always flips the same bits of the word, whatever
// the rest of the data is. That's how a check-in updates a word with no checksum to work out.

must not panic

import crc
import ./board { Address }

pub type Bit = Int where 0 <= it < 32

pub fn seal(address: Address, payload: u32) -> u64 {
  (u64(checksum(address, payload)) << 32) | u64(payload)
}

// The address seeds the checksum, so a word that's stored in the wrong place doesn't pass.
pub fn checksum(address: Address, payload: u32) -> u32 {
  crc.crc32c(u32(address + 1), payload.le_bytes())
}

// The bits of a sealed word that flip when this bit of its data does.
pub fn flips_of(bit: Bit) -> u64 { flips[bit] }

const flips = all_flips()

fn all_flips() -> [u64; 32] {
  var all = [u64(0); 32]
  for bit in 0..32 { all[bit] = seal(0, u32(1) << bit) ^ seal(0, 0) }
  all
}
