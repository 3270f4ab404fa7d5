import codec

test "the file is what Python's wave module writes for 0, -4915 and 9830, which is the ceiling" {
  expected = "524946462a00000057415645666d74201000000001000100c05d000080bb000002001000"
    + "64617461060000000000cdec6626"
  expect codec.hex(encode([0.0, -0.5, 7.0])) == expected
}
