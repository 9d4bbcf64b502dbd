const example = `{"seed": 7, "lot_size": 10, "sample_sizes": [2, 5], "clean_lots_to_ease": 3, "tests": {"assay": {"low": 95, "high": 105, "margin": 0.5, "tolerance": 1e-2}, "water": {"high": 2, "margin": 0}}}`

fn refusal(part: Str, replacement: Str) -> Text {
  _ = parse(example.replace(part, replacement)) catch e { return e.message }
  "accepted"
}

test "a plan is read" {
  plan = parse(example)
  expect plan.seed == 7
  expect plan.policy == Policy { lot_size: 10, sample_sizes: [2, 5], clean_lots_to_ease: 3 }
  assay = plan.tests["assay"]
  expect assay.low == numbers.parse("95") and assay.high == numbers.parse("105")
  expect assay.margin == numbers.parse("0.5") and assay.tolerance == numbers.parse("0.01")
  expect plan.tests["water"]
    == Limits { low: none, high: numbers.parse("2"), margin: 0, tolerance: 0 }
}

test "sampling has to be able to tighten and to ease" {
  expect refusal("[2, 5]", each("[]", "[2]", "[5, 2]", "[2, 2]")).contains("at least two sizes")
  expect refusal("[2, 5]", "[0, 5]").contains("sample_sizes")
  expect refusal("[2, 5]", "[2, 11]") == "a sample size is larger than lot_size"
  expect refusal(`ease": 3`, `ease": 0`).contains("clean_lots_to_ease")
}

test "a test may have its own sample sizes" {
  plan = parse(example.replace(`"high": 2`, `"high": 2, "sample_sizes": [1, 10]`))
  expect plan.policy.test_sample_sizes.keys() == ["water"]
  expect plan.policy.test_sample_sizes["water"] == [1, 10]
}

test "a test's sample sizes follow the plan's rules, and a refusal names the test" {
  sizes = each("[]", "[2]", "[5, 2]", "[2, 2]", "[0, 5]", "[2, 11]", "[1, 2.5]", "2", "null")
  expect refusal(`"high": 2`, "\"high\": 2, \"sample_sizes\": {sizes}")
    .starts_with(`test "water": `)
}

test "a misspelled, missing or repeated field is refused" {
  expect refusal(`"low"`, `"lwo"`).contains("lwo")
  expect refusal(`"margin": 0.5, `, "").contains("margin")
  expect refusal(`"water"`, `"assay"`).contains("appears twice")
}

test "limits that make no sense are refused" {
  expect refusal("95", "106") == `test "assay": low is above high`
  expect refusal("0.5", "-0.5") == `test "assay": margin is negative`
  expect refusal("95", each(`"95"`, "null", "1e-19", "1e18")).contains("low must be a number")
}
