import codec

test "a file has the usual header, and then its frames" {
  file = encode([Frame { left: 0.5, right: -1.0 }, Frame { left: 7.0 }], 48_000)
  expect codec.hex(file[..20]) == "524946462c00000057415645666d742010000000"
  expect codec.hex(file[20..44]) == "0100020080bb000000ee0200040010006461746108000000"
  expect codec.hex(file[44..]) == "00400180ff7f0000"
}
