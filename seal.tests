test "flipping a bit of a word is the same as sealing its new data" (address: Address, data: u32) {
  for bit in 0..32 {
    expect seal(address, data) ^ flips_of(bit) == seal(address, data ^ (u32(1) << bit))
  }
}
