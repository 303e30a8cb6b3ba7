// A word of the record has 32 bits of data in its low half, and their CRC-32C in its high half.
//
// A CRC is linear, so changing one bit of the data always flips the same bits of the word, whatever
// the rest of the data is. That's how a check-in updates a word with no checksum to work out.

must not panic

import crc
import ./board { Address }

pub type Bit = Int where 0 <= it < 32

pub fn seal(address: Address, payload: u32) -> u64 {
  (u64(checksum(address, payload)) << 32) | u64(payload)
}

// The bits of a sealed word that flip when this bit of its data does.
pub fn flips_of(bit: Bit) -> u64 { (u64(terms[bit]) << 32) | (u64(1) << bit) }

// This needs 140 bytes of tables, so a program doesn't have to carry the library's.
pub fn checksum(address: Address, payload: u32) -> u32 {
  var sum = of_zero[address]
  for bit in 0..32 {
    sum ^= if payload & (u32(1) << bit) != 0 { terms[bit] } else { 0 }
  }

  sum
}

const of_zero = [crc_of(0, 0), crc_of(1, 0), crc_of(2, 0)]

// What each bit of the data adds to the checksum.
const terms = all_terms()

fn all_terms() -> [u32; 32] {
  var all = [u32(0); 32]
  for bit in 0..32 { all[bit] = crc_of(0, u32(1) << bit) ^ crc_of(0, 0) }
  all
}

// The address seeds the checksum, so a word that's stored in the wrong place doesn't pass.
fn crc_of(address: Address, payload: u32) -> u32 {
  crc.crc32c(u32(address + 1), payload.le_bytes())
}

pub proof fn damaged_byte_changes_checksum(address: Address, payload: u32, found: u32, at: Int) {
  require 0 <= at < 4, found != payload, (found ^ payload) & ~(u32(0xff) << (8 * at)) == 0

  claim checksum(address, found) != checksum(address, payload)

  checksum_is_linear(address, found, payload)
  spec byte = u8.wrap((found ^ payload) >> (8 * at))
  prove byte != 0 and found ^ payload == u32(byte) << (8 * at) by bits
  byte_adds_to_checksum(byte)
}

proof fn checksum_is_linear(address: Address, a: u32, b: u32) {
  claim checksum(address, a) ^ checksum(address, b) == checksum(0, a ^ b) ^ of_zero[0]
}

proof fn byte_adds_to_checksum(byte: u8) {
  require byte != 0

  claim checksum(0, u32(byte)) != of_zero[0] by bits
  claim checksum(0, u32(byte) << 8) != of_zero[0] by bits
  claim checksum(0, u32(byte) << 16) != of_zero[0] by bits
  claim checksum(0, u32(byte) << 24) != of_zero[0] by bits
}
