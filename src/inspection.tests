const policy = Policy { lot_size: 20, sample_sizes: [2, 5, 10], clean_lots_to_ease: 3 }

// Returns the sample size after each lot, where "." is a clean lot and "x" has a mismatch. Both
// are full, as is "e", a clean lot with no checked number. A digit is a clean lot of that many
// records.
fn sizes_after(lots: Str) -> Text {
  var now = resume(policy.sample_sizes, none), sizes = List<Text>()
  for lot in lots.bytes {
    now = policy.after(
      now,
      Int(lot.to_digit(10) else 20),
      if lot == 'x' { :mismatch } else { :clean },
      has_checked_number: lot != 'e',
    )
    sizes.push("{now.sample_size}")
  }

  sizes.join(" ")
}

test "each mismatch raises sampling by one level, up to the highest" {
  expect sizes_after(".xxx") == "2 5 10 10"
}

test "each run of clean lots eases sampling by one level, down to the lowest" {
  expect sizes_after("xx.........") == "5 10 10 10 5 5 5 2 2 2 2"
}

test "clean lots from before a mismatch don't count" {
  expect sizes_after("..x..x...") == "2 2 5 5 5 10 10 10 5"
  expect sizes_after("xx..x...") == "5 10 10 10 10 10 10 5"
}

test "a clean lot that's smaller than its sample neither counts nor breaks the run" {
  expect sizes_after("x4444") == "5 5 5 5 5"
  expect sizes_after("x5.415") == "5 5 5 5 5 2"
}

test "a clean lot with no checked number neither counts nor breaks the run" {
  expect sizes_after("xeeee") == "5 5 5 5 5"
  expect sizes_after("x.e.e.") == "5 5 5 5 5 2"
}

test "a mismatch counts in a lot of any size, with or without numbers" {
  expect policy.after(Inspection { sample_size: 5, clean_lots: 2 }, 1, :mismatch, each(true, false))
    == Inspection { sample_size: 10, clean_lots: 0 }
}

test "under any plan, only a clean lot leaves the count as it was" {
  now = Inspection { sample_size: 5, clean_lots: 1 }
  expect now.can_lead_to(:clean, now) and not now.can_lead_to(:mismatch, now)
}

test "a new plan can raise the sample at once, but can't lower it" {
  expect resume(policy.sample_sizes, Inspection { sample_size: 1, clean_lots: 0 }).sample_size == 2
  high = resume(policy.sample_sizes, Inspection { sample_size: 50, clean_lots: 2 })
  expect high.sample_size == 50 and policy.after(high, 20, :mismatch, true).sample_size == 50
  expect policy.after(high, 20, :clean, true).sample_size == 10
}
