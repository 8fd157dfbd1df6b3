test "an exact number has six digits' style, and more digits only if it needs them" {
  text = each(
    "0",
    "7.5",
    "100000",
    "1e+06",
    "0.0001",
    "1e-05",
    "1e+100",
    "4.94066e-324",
    "1234567",
    "1.234567e+07",
    "0.0001234567",
    "1.234567e-05",
    "0.09999999999999999",
    "0.30000000000000004",
    "36028797018963976",
    "5.960464477539063e-08",
  )
  expect exact_number(try text.to_float()) == text
}

test "every power of two, and the floats beside it, read back exactly" {
  for exponent in -1074..=332 {
    power = (1.0).ldexp(exponent).bits()
    for bits in [power - 1, power, power + 1] {
      value = F64.from_bits(bits)
      expect exact_number(value).to_float() == value
    }
  }
}
