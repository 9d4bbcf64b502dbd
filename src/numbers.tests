const one: i128 = 10_000_000_000_000_000_000

test "a number has one value however it's written" {
  expect parse(each("1.5", "+1.50", "001.5", "15e-1", "0.015E+2", ".15e1")) == one * 3 / 2
  expect parse(each("-2", "-2.", "-0.2e1")) == -2 * one
  expect parse(each("0", "-0.0", "0e999999999")) == 0
}

test "other text isn't a number" {
  expect parse(each("", ".", "-", "+-1", "-+1", "1e", "e1", "1e1e1", "1E1e1", "1.2.3")) is none
  expect parse(each("NaN", "inf", "<0.05", "1,5", " 1", "1 ", "0x10", "1_000")) is none
}

test "a number that's too large isn't wrapped" {
  expect parse("999999999999999999.999999999999999999") == bound - 10
  expect parse(each("1e18", "-1000000000000000000", "1e2147483647", "1e9223372036854775807"))
    is none
}

test "digits after the 18th place keep a number between its exact neighbors" {
  expect parse("1.0000000000000000000000001") == one + 5
  expect parse("0.9999999999999999999999999") == one - 5
  expect parse("-1e-2147483648") == -5
  expect parse("1.0000000000000000000000000") == one
}

test "a whole number with an exponent is read exactly" (mantissa: i32, shift: u8) {
  places = Int(shift) % 19
  expect parse("{mantissa}e-{places}") == i128(mantissa) * 10 * i128(10.pow(18 - places))
}

test "no text makes the parser panic" (text: Text) { _ = parse(text) }
