fn shown(text: Str) -> Text? { read_celsius(text).map(celsius => celsius.text()) }

test "a temperature is rounded toward the colder" {
  expect shown("1.1099") == "1.10" and shown("1.1101") == "1.11"
  expect shown("1.15") == "1.15" and shown("-1.1500") == "-1.15"
  expect shown("-0.555") == "-0.56" and shown("-0.001") == "-0.01"
  expect shown(each("0", "-0", "-0.000", "0.009")) == "0.00"
}

test "the range applies before rounding" {
  expect shown("100.000") == "100.00" and shown(each("-100", "-99.999")) == "-100.00"
  expect shown(each("100.001", "-100.001", "999", "-999", "18446744073709551617")) is none
}

test "any number of digits, and any exponent, is read exactly" {
  (zeros, nines) = ("0".repeat(2_000), "9".repeat(2_000))
  expect shown("1.10{nines}") == "1.10" and shown("-1.1{zeros}1") == "-1.11"
  for three in ["{zeros}3", "3{zeros}e-2000", "0.{zeros}3E+2001", "+3.", ".3e1"] {
    expect shown(three) == "3.00"
  }

  expect shown("1e-{nines}") == "0.00" and shown("-1e-{nines}") == "-0.01"
  expect shown("0e{nines}") == "0.00"
  expect shown("1e{nines}") is none and shown("100.{zeros}1") is none
}

test "only a number is a temperature" {
  expect shown(each("", "-", ".", "e1", "1e", "ERR", "NaN", "Infinity", "0x10", "3,5")) is none
}

type Millionths = Int where -101_000_000 <= it <= 101_000_000

test "rounding agrees with division, in either notation" (sent: Millionths) {
  expected = if sent.abs() <= 100_000_000 { sent.floor_div(10_000) } else { none }
  for text in [decimal.text(sent, 6), "{sent}e-6"] { expect read_celsius(text)?.units == expected }
}
