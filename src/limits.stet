// What a test's specification limits say about a result: whether it's near one or outside them,
// and whether two commands agree on it.
import ./numbers { Number }

pub type Allowance = Number where it >= 0

// `low` and `high` are themselves within the specification. A result is near a limit if it's at
// most `margin` away, and two results may differ by `tolerance`.
pub data Limits { low: Number?, high: Number?, margin: Allowance, tolerance: Allowance }
  where not (low is some(lowest) and high is some(highest) and lowest > highest)

// A command's result for one record. `number` is none for a text such as "<LOQ".
pub type Reading { pub readonly text: Text, pub readonly number: Number? }
  claim @number == numbers.parse(@text)

pub fn Reading.new(text: Str) -> Reading { Reading { text, number: numbers.parse(text) } }

type Side = below | within | above

fn Limits.side_of(self, number: Number) -> Side {
  if @low is some(low) and number < low { return :below }
  if @high is some(high) and number > high { return :above }
  :within
}

pub spec fn Limits.passes(self, value: Int) -> Bool {
  (if @low is some(low) { low <= value }) and (if @high is some(high) { value <= high })
}

// One of the two values breaks a limit that the other keeps.
spec fn Limits.separates(self, a: Int, b: Int) -> Bool {
  (@low is some(low) and min(a, b) < low <= max(a, b))
    or (@high is some(high) and min(a, b) <= high < max(a, b))
}

pub fn Limits.is_outside(self, number: Number) -> Bool { @side_of(number) is not :within }

pub fn Limits.is_near(self, number: Number) -> Bool {
  claim result
    == ((@low is some(low) and low - @margin <= number <= low + @margin)
      or (@high is some(high) and high - @margin <= number <= high + @margin))

  // If a result that isn't near a limit is wrong by no more than the margin, it still passes or
  // fails as the true one does.
  claim every truth: Number {
    if not result and number - @margin <= truth <= number + @margin {
      @passes(number) == @passes(truth)
    }
  }

  @is_within_margin(@low, number) or @is_within_margin(@high, number)
}

fn Limits.is_within_margin(self, limit: Number?, number: Number) -> Bool {
  limit is some(value) and numbers.distance(value, number) <= @margin
}

pub fn Limits.agree(self, fast: Reading, reference: Reading) -> Bool {
  claim if fast.text == reference.text { result }
  claim if result and fast.text != reference.text {
    fast.number is some(a)
      and reference.number is some(b)
      and b - @tolerance <= a <= b + @tolerance
      // However wide the tolerance is, a pass never agrees with a failure.
      and @passes(a) == @passes(b)
  }

  // Two numbers agree exactly when no limit separates them, and they're within the tolerance
  // whatever their digits after the 18th place were.
  claim if fast.text != reference.text and fast.number is some(a) and reference.number is some(b) {
    result
      == (not @separates(a, b)
        and numbers.rounded_up(a) - numbers.rounded_down(b) <= @tolerance
        and numbers.rounded_up(b) - numbers.rounded_down(a) <= @tolerance)
  }

  if fast.text == reference.text { return true }
  (some(a), some(b)) = (fast.number, reference.number) else return false
  widest_gap = numbers.distance(a, b) + numbers.uncertainty(a) + numbers.uncertainty(b)
  widest_gap <= @tolerance and @side_of(a) == @side_of(b)
}
