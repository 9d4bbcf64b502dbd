fn policy_of(water_sizes: [Count]) -> Policy {
  var policy = Policy { lot_size: 9, sample_sizes: [1, 2], clean_lots_to_ease: 2 }
  if not water_sizes.is_empty() { policy.test_sample_sizes["water"] = water_sizes }
  policy
}

fn water(sample_size: Count, clean_lots: Tally) -> Watches {
  Map.of_pairs([("water", Inspection { sample_size, clean_lots })])
}

// Each word is a lot: its number of water records, and then "x" if one of them disagreed, "o" if
// only another test's did, and "d" if one of them is disputed. An "e" is for a clean lot in which
// none of water's checked results is a number.
// Returns water's size and count after each lot, or "-" if it isn't watched.
fn history(water_sizes: [Count], take watches: Watches, lots: Str) -> Text {
  policy = policy_of(water_sizes)
  var steps = List<Text>()
  for lot in lots.words() {
    records = lot[0].to_digit(10) else panic("a lot begins with a digit")
    found = Findings {
      records,
      checked: records,
      disagreed: Int(lot.has('x')),
      is_disputed: lot.has('d'),
      has_checked_number: not lot.has('e'),
    }

    outcome: Outcome = if lot.size > 1 and not lot.has('e') { :mismatch } else { :clean }
    evidence = Evidence { tests: Map.of_pairs([("water", found)]) }
    watches = after(policy, resume(policy, watches), outcome, evidence)
    steps.push(watches.get("water").map(left => "{left.sample_size}/{left.clean_lots}") else "-")
  }

  steps.join(" ")
}

test "a test starts at its first size, and each lot in which it disagrees moves it up one" {
  expect history([2, 4, 6], Map(), "0 1x 1x 1x") == "2/0 4/0 6/0 6/0"
}

test "another test's mismatch returns the count to 0, and leaves the size" {
  expect history([2, 4, 6], water(4, 0), "4 4o 4 0o 4 4") == "4/1 4/0 4/1 4/0 4/1 2/0"
}

test "a disputed record moves its test up once, whatever the reference then said" {
  expect history([2, 4, 6, 8], water(2, 1), "0o 1d 1dx") == "2/0 4/0 6/0"
  expect history([2, 4, 6, 8], water(2, 1), "1d 1dx") == "4/0 6/0"
}

test "a lot with too few of a test's records neither counts nor breaks the run, even if it's full" {
  expect history([2, 4, 6], water(6, 0), "6 5 0 6 4 4 2 2") == "6/1 6/1 6/1 4/0 4/1 2/0 2/1 2/0"
  expect history([2, 4], water(12, 1), "9") == "12/1"
}

test "a lot with no checked number of a test's neither counts nor breaks the run, nor ends a watch" {
  expect history([2, 4], water(4, 0), "4 4e 4e 4") == "4/1 4/1 4/1 2/0"
  expect history([], water(4, 1), "4e 4") == "4/1 -"
}

test "a new plan can raise a test's size at once and keeps its count, but can't lower it" {
  expect history([3, 5], water(2, 1), "0") == "3/1"
  expect history([1, 2], water(7, 1), "0 1x 7 7") == "7/1 7/0 7/1 2/0"
}

test "a test that the plan no longer watches keeps its size until enough lots count" {
  expect history([], water(4, 1), "3 4x 4 0 4 4x") == "4/1 4/0 4/1 4/1 - -"
}

test "watches are in byte order of their names" {
  var policy = policy_of([])
  for name in ["é", "zinc", "Zinc"] { policy.test_sample_sizes[name] = [1, 2] }
  expect resume(policy, water(1, 0)).keys() == ["Zinc", "water", "zinc", "é"]
}
