import crc

test "the checksum is that of the zeros themselves" (earlier: u32, count: u16) {
  expect crc32(earlier, count) == crc.crc32(earlier, List.filled(count, u8(0)))
}

test "two runs of any length are as one" (earlier: u32, one: Size, other: Size) {
  expect crc32(crc32(earlier, one / 2), other / 2) == crc32(earlier, one / 2 + other / 2)
}
