// Exact decimal numbers. Floats won't do, since a result that is exactly on a limit has to compare
// as equal to it.

const exact_places = 18
const whole_digits = 18
const bound: i128 = 10_000_000_000_000_000_000_000_000_000_000_000_000

// A number in units of 10^-19. The first 18 places are exact. The 19th is 5 if any digit after them
// wasn't zero, so a longer number still falls on the correct side of every exact one.
pub type Number = i128 where -bound < it < bound

// How far the number that was written may be from this one. It's 0 if no digit was dropped.
pub fn uncertainty(number: Number) -> i128 {
  if number % 10 == 0 { 0 } else { 5 }
}

// The number that was written lies between these two, which have only 18 places.
pub spec fn rounded_down(number: Int) -> Int { number.floor_div(10) * 10 }
pub spec fn rounded_up(number: Int) -> Int { -rounded_down(-number) }

pub fn distance(a: Number, b: Number) -> i128 {
  claim result == max(a, b) - min(a, b)

  if a < b { b - a } else { a - b }
}

// Reads a number such as 99.5, -.25 or 1.2e-05. Returns none for any other text, and for a number
// with more than 18 digits before its point.
pub fn parse(text: Str) -> Number? {
  claim never panics

  // The 19th place is 0 or 5.
  claim if result is some(number) { number % 5 == 0 }

  is_negative = text.starts_with("-")
  unsigned = text.strip_prefix(if is_negative { "-" } else { "+" }) else text
  (mantissa, exponent_text) = unsigned.cut(if unsigned.has('E') { 'E' } else { 'e' })
  exponent = try i32.of(try (exponent_text else "0").to_int())
  (whole, fraction) = mantissa.cut('.')
  digits = concat([whole, fraction else ""])
  if digits.is_empty() or not digits.all(digit => digit.is_digit()) { return none }

  magnitude = try to_units(digits, whole.size + Int(exponent))
  Number.of(if is_negative { -magnitude } else { magnitude })
}

// `point` is how many digits come before the decimal point, which may lie outside them.
fn to_units(digits: [u8], point: Int) -> i128? {
  proved require digits.all(digit => digit.is_digit())

  first = digits.find_where(digit => digit != '0') else return 0
  if point - first > whole_digits { return none }

  var units: i128 = 0
  end = point + exact_places
  for at in first..end {
    invariant 0 <= units < 10.power(at - first) and units < bound

    proof power_grows_with_exponent(10, at + 1 - first, whole_digits + exact_places)
    units = units * 10 + i128((digits.get(at) else '0') - '0')
  }

  last = digits.find_last_where(digit => digit != '0') else panic("one digit isn't zero")
  units * 10 + if last >= end { 5 } else { 0 }
}
