fn salinity_of(sent: Str) -> Salinity? { json.decode<Reading>(sent).value }

type Thousandths = Int where 0 <= it < 100_000

test "whatever digits follow the third place, they're dropped" (units: Thousandths, tail: u64) {
  expected = Psu.units(units)
  for digits in ["", "{tail}", "9".repeat(30), "0".repeat(30) + "1"] {
    expect salinity_of("{expected}{digits}") == Salinity.of(expected)
    expect salinity_of("\"{expected}{digits}\"") == Salinity.of(expected)
    expect salinity_of("{units}.{digits}0e-3") == Salinity.of(expected)
  }
}

test "0 and 100 are in range, and nothing beyond them is, however close" {
  expect salinity_of(each("0", "-0", "-0.0", "0.0009", "1e-999")) == 0
  expect salinity_of(each("100", "100.0000", "1e2")) == 100
  expect salinity_of(each("-0.0001", "-1e-999", "-1e30", "-1e999")) is none
  expect salinity_of(each("100.0001", "100.00000000000000000001", "1e30", "1e999")) is none
  expect salinity_of(each("null", "1e99999999999999999999")) is none
}

test "any other text is a bad reading, and any other type is refused" {
  expect salinity_of(each(`"two"`, `"NaN"`, `""`, `"1e1"`, `"+2"`, `" 2"`, `"5."`)) is none
  expect salinity_of(each("false", "[]")) fails json.Error { .. }
}
