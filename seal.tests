test "the checksum is the library's CRC-32C" (address: Address, data: u32) {
  expect checksum(address, data) == crc_of(address, data)
}

test "flipping a bit of a word is the same as sealing its new data" (address: Address, data: u32) {
  for bit in 0..32 {
    expect seal(address, data) ^ flips_of(bit) == seal(address, data ^ (u32(1) << bit))
  }
}
