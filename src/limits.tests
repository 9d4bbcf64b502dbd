fn number(text: Str) -> Number { numbers.parse(text) else panic("{text} isn't a number") }

fn assay(tolerance: Str) -> Limits {
  Limits {
    low: number("95"),
    high: number("105"),
    margin: number("0.5"),
    tolerance: number(tolerance),
  }
}

fn agree(tolerance: Str, fast: Str, reference: Str) -> Bool {
  assay(tolerance).agree(Reading.new(fast), Reading.new(reference))
}

test "the margin lies on both sides of each limit, and includes its ends" {
  expect assay("0").is_near(number(each("94.5", "95", "95.5", "104.5", "105", "105.5")))
  expect not assay("0").is_near(number(each("0", "94.49", "95.500000000000000000001", "105.51")))
}

test "a result exactly on a limit isn't outside it" {
  expect not assay("0").is_outside(number(each("95", "100", "105.000")))
  expect assay("0").is_outside(number(each("-100", "94.99", "105.000000000000000000001", "1e17")))
}

test "a limit that isn't given has no margin" {
  impurity = Limits { ..assay("0"), low: none }
  expect not impurity.is_near(number("95")) and impurity.is_near(number("105"))
}

test "results agree up to the tolerance" {
  expect agree("0", "100", "1.000e2") and not agree("0", "100", "100.000000000000000001")
  expect agree("0.1", "100.1", "100") and agree("0.1", "99.9", "100")
  expect not agree("0.1", "100.11", "100") and not agree("0.1", "99.89", "100")
}

test "results on different sides of a limit never agree" {
  expect not agree("50", "94.99", "95") and not agree("50", "105", "105.01")
  expect not agree("50", "94", "106") and agree("50", "93", "94")
}

test "dropped digits can't make results agree" {
  expect not agree("0", "1e-20", "2e-20") and agree("0", "1e-20", "1e-20")
  expect agree("0.001", "5.551115123125783e-17", "0")
}

test "a result that isn't a number agrees only with the same text" {
  expect agree("50", "<LOQ", "<LOQ")
  expect not agree("50", "<LOQ", "ND") and not agree("50", "NaN", "100")
}
