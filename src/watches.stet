// A watched test has a sample of its own in each lot, which tightens and eases apart from the
// lot's.
import ./inspection { Count, Inspection, Outcome, Policy, Tally }

// The inspection of each watched test, by its name.
pub type Watches = Map<Text, Inspection>

// What a lot shows about one test. `checked` is how many records the reference answered for.
pub data Findings { records: Tally = 0, checked: Tally = 0, disagreed: Tally = 0 }

// `was_held` says that an earlier run found a mismatch in the lot. `tests` may leave out those
// that have no records in it.
pub data Evidence { outcome: Outcome, was_held: Bool, tests: Map<Text, Findings> }

// Resuming from this gives a test its first size.
const unwatched = Inspection { sample_size: 1, clean_lots: 0 }

pub fn Evidence.about(self, name: Str) -> Findings { @tests.get(name) else Findings {} }

// Returns a lot's watches, in byte order of their names. The lot before it left `earlier`, perhaps
// under another plan.
pub fn resume(policy: Policy, earlier: Watches) -> Watches {
  var watches = Watches()
  for name in (earlier.keys() + policy.test_sample_sizes.keys()).sorted() {
    watch = earlier.get(name) else unwatched
    first = policy.test_sample_sizes.get(name)?.first() else watch.sample_size
    watches[name] = Inspection { ..watch, sample_size: max(watch.sample_size, first) }
  }

  watches
}

// Returns what a lot with these watches leaves to the next, in the same order.
pub fn after(policy: Policy, now: Watches, lot: Evidence) -> Watches {
  var next = Watches()
  for name, watch in now {
    if watch_after(policy, name, watch, lot) is some(left) { next[name] = left }
  }

  next
}

// Returns none if the watch ends.
fn watch_after(policy: Policy, name: Str, now: Inspection, lot: Evidence) -> Inspection? {
  found = lot.about(name)
  levels: List<Count> = policy.test_sample_sizes.get(name) else []
  if lot.outcome is :mismatch {
    // A note of a mismatch doesn't say which tests disagreed, so any in a held lot may have.
    is_suspect = found.disagreed > 0 or (lot.was_held and found.records > 0)
    return if is_suspect { now.tightened(levels) } else { Inspection { ..now, clean_lots: 0 } }
  }

  if found.records < now.sample_size { return now }
  next = now.counted(levels, policy.clean_lots_to_ease)
  if levels.is_empty() and next.clean_lots == 0 { none } else { next }
}

// Whether a test could have come to a lot with `earlier`, had `now` in it and left it with `next`,
// under some plan and with enough records.
pub fn can_follow(
  earlier: Inspection?,
  now: Inspection,
  outcome: Outcome,
  next: Inspection?,
) -> Bool {
  if not now.resumes(earlier else unwatched) { return false }
  if outcome is :mismatch {
    return next is some(left) and left.clean_lots == 0 and left.sample_size >= now.sample_size
  }

  // A plan that starts a watch or raises it has no smaller size for it.
  can_fall = now.sample_size == earlier?.sample_size
  left = next else return can_fall
  if left.sample_size < now.sample_size { return can_fall and left.clean_lots == 0 }
  left.sample_size == now.sample_size
    and (left == now or left.clean_lots == 0 or left.clean_lots - 1 == now.clean_lots)
}

// How many of a test's records a lot must have had, to take it from `now` to `next`.
pub fn records_needed(now: Inspection, outcome: Outcome, next: Inspection?) -> Tally {
  match outcome {
    :mismatch => if next?.sample_size == now.sample_size { 0 } else { 1 }
    :clean => if next == now { 0 } else { now.sample_size }
  }
}
