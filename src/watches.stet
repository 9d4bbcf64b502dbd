// A watched test has a sample of its own in each lot, which tightens and eases apart from the
// lot's.
import ./inspection { Count, Inspection, Outcome, Policy, Tally }

// The inspection of each watched test, by its name.
pub type Watches = Map<Text, Inspection>

// What a lot shows about one test. `checked` is how many records the reference answered for, and
// `has_checked_number` says that one of those results is a number. `is_disputed` says that one of
// its records is disputed, as `lots.Entry` explains.
pub data Findings {
  records: Tally = 0,
  checked: Tally = 0,
  disagreed: Tally = 0,
  is_disputed: Bool = false,
  has_checked_number: Bool = false,
}

// A lot's findings by test, which may leave out the tests that have no records.
pub data Evidence { tests: Map<Text, Findings> }

pub fn Evidence.about(self, name: Str) -> Findings { @tests.get(name) else Findings {} }

// Returns a lot's watches, in byte order of their names. The lot before it left `earlier`, perhaps
// under another plan.
pub fn resume(policy: Policy, earlier: Watches) -> Watches {
  claim every name: Text {
    result.has(name) == (earlier.has(name) or policy.test_sample_sizes.has(name))
  }

  claim every name, left in earlier { result.get(name) is some(watch) and watch.resumes(left) }
  claim every name, sizes in policy.test_sample_sizes {
    result.get(name) is some(watch) and watch.sample_size >= sizes[0]
  }

  // A plan keeps a test's count, and raises its size to the first that it declares, and no further.
  claim every name, watch in result {
    watch.clean_lots == (earlier.get(name)?.clean_lots else 0)
      and watch.sample_size == max(
        earlier.get(name)?.sample_size else 1,
        policy.test_sample_sizes.get(name)?.first() else 1,
      )
  }

  names = (earlier.keys() + policy.test_sample_sizes.keys()).sorted()
  Map.of(names, name => match policy.test_sample_sizes.get(name) {
    some(levels) => (name, inspection.resume(levels, earlier.get(name)))
    none => (name, earlier[name])
  })
}

// Returns what a lot with these watches leaves to the next, in the same order.
pub fn after(policy: Policy, now: Watches, outcome: Outcome, lot: Evidence) -> Watches {
  claim every name, watch in now {
    result.get(name) == watch_after(policy, name, watch, outcome, lot.about(name))
  }

  claim every name, _ in result { now.has(name) }

  var next = Watches()
  for name, watch in now {
    if watch_after(policy, name, watch, outcome, lot.about(name)) is some(left) {
      next[name] = left
    }
  }

  next
}

// Returns none if the watch ends.
fn watch_after(
  policy: Policy,
  name: Str,
  now: Inspection,
  outcome: Outcome,
  found: Findings,
) -> Inspection? {
  spec sizes = policy.test_sample_sizes.get(name) else []
  spec moves_up = found.disagreed > 0 or found.is_disputed
  spec counts = outcome is :clean and found.records >= now.sample_size and found.has_checked_number
  spec eases = counts and now.clean_lots + 1 >= policy.clean_lots_to_ease

  claim (result is none) == (eases and not policy.test_sample_sizes.has(name))
  claim if outcome is :clean and not counts { result == now }
  claim if result is some(next) {
    next.sample_size == now.sample_size or sizes.has(next.sample_size)
  }

  claim if outcome is :mismatch and result is some(next) {
    next.clean_lots == 0
      and (if moves_up {
        next.sample_size >= now.sample_size and every size in sizes {
          if size > now.sample_size { now.sample_size < next.sample_size <= size }
        }
      } else {
        next.sample_size == now.sample_size
      })
  }

  claim if counts and not eases and result is some(next) {
    next.sample_size == now.sample_size and next.clean_lots == now.clean_lots + 1
  }

  claim if eases and result is some(next) {
    next.clean_lots == 0 and next.sample_size <= now.sample_size and every size in sizes {
      if size < now.sample_size { size <= next.sample_size < now.sample_size }
    }
  }

  levels: List<Count> = policy.test_sample_sizes.get(name) else []
  if outcome is :mismatch {
    has_own_mismatch = found.disagreed > 0 or found.is_disputed
    return if has_own_mismatch {
      now.tightened(levels)
    } else {
      Inspection { ..now, clean_lots: 0 }
    }
  }

  if found.records < now.sample_size or not found.has_checked_number { return now }
  next = now.counted(levels, policy.clean_lots_to_ease)
  if levels.is_empty() and next.clean_lots == 0 { none } else { next }
}

// Whether a test could have come to a lot with `earlier`, had `now` in it and left it with `next`,
// under some plan and with enough records.
pub fn can_follow(
  earlier: Inspection?,
  now: Inspection,
  outcome: Outcome,
  next: Inspection?,
) -> Bool {
  if not now.resumes(earlier) { return false }
  if outcome is :mismatch {
    return next is some(left) and left.clean_lots == 0 and left.sample_size >= now.sample_size
  }

  // A plan that starts a watch or raises it has no smaller size for it.
  can_fall = now.sample_size == earlier?.sample_size
  left = next else return can_fall
  if left.sample_size < now.sample_size { return can_fall and left.clean_lots == 0 }
  left.sample_size == now.sample_size
    and (left == now or left.clean_lots == 0 or left.clean_lots - 1 == now.clean_lots)
}

// How many of a test's records a lot must have had, to take it from `now` to `next`.
pub fn records_needed(now: Inspection, outcome: Outcome, next: Inspection?) -> Tally {
  match outcome {
    :mismatch => if next?.sample_size == now.sample_size { 0 } else { 1 }
    :clean => if next == now { 0 } else { now.sample_size }
  }
}
