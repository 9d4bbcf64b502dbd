const policy = Policy { sample_sizes: [2, 5, 10], clean_lots_to_ease: 3 }

// Returns the sample size after each lot, where "." is a clean lot and "x" has a mismatch.
fn sizes_after(lots: Str) -> Text {
  var now = policy.start(), sizes = List<Text>()
  for lot in lots.bytes {
    now = policy.after(now, if lot == 'x' { :mismatch } else { :clean })
    sizes.push("{now.sample_size}")
  }

  sizes.join(" ")
}

test "each mismatch raises sampling by one level, up to the highest" {
  expect sizes_after(".xxx") == "2 5 10 10"
}

test "each run of clean lots eases sampling by one level, down to the lowest" {
  expect sizes_after("xx.........") == "5 10 10 10 5 5 5 2 2 2 2"
}

test "clean lots from before a mismatch don't count" {
  expect sizes_after("..x..x...") == "2 2 5 5 5 10 10 10 5"
  expect sizes_after("xx..x...") == "5 10 10 10 10 10 10 5"
}

test "a new plan can raise the sample at once, but can't lower it" {
  expect policy.resume(Inspection { sample_size: 1, clean_lots: 0 }).sample_size == 2
  high = policy.resume(Inspection { sample_size: 50, clean_lots: 2 })
  expect high.sample_size == 50 and policy.after(high, :mismatch).sample_size == 50
  expect policy.after(high, :clean).sample_size == 10
}
