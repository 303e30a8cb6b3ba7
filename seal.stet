// A word of the record has 32 bits of data in its low half, and their CRC-32C in its high half.
//
// A CRC is linear, so changing one bit of the data always flips the same bits of the word, whatever
// the rest of the data is. That's how a check-in updates a word with no checksum to work out.

must not panic

import crc
import ./board { Address }

pub type Bit = Int where 0 <= it < 32

pub fn seal(address: Address, payload: u32) -> u64 {
  (u64(checksum(address, payload)) << 32) | u64(payload)
}

// The bits of a sealed word that flip when this bit of its data does.
pub fn flips_of(bit: Bit) -> u64 { (u64(terms[bit]) << 32) | (u64(1) << bit) }

// This needs 140 bytes of tables, so a program doesn't have to carry the library's.
pub fn checksum(address: Address, payload: u32) -> u32 {
  var sum = of_zero[address]
  for bit in 0..32 {
    sum ^= if payload & (u32(1) << bit) != 0 { terms[bit] } else { 0 }
  }

  sum
}

const of_zero = [crc_of(0, 0), crc_of(1, 0), crc_of(2, 0)]

// What each bit of the data adds to the checksum.
const terms = all_terms()

fn all_terms() -> [u32; 32] {
  var all = [u32(0); 32]
  for bit in 0..32 { all[bit] = crc_of(0, u32(1) << bit) ^ crc_of(0, 0) }
  all
}

// The address seeds the checksum, so a word that's stored in the wrong place doesn't pass.
fn crc_of(address: Address, payload: u32) -> u32 {
  crc.crc32c(u32(address + 1), payload.le_bytes())
}
