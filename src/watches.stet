// A watched test has a sample of its own in each lot, which tightens and eases apart from the
// lot's.
import ./inspection { Count, Inspection, Outcome, Policy, Tally }

// The inspection of each watched test, by its name.
pub type Watches = Map<Text, Inspection>

// What a lot shows about one test. `checked` is how many records the reference answered for, and
// `has_checked_number` says that one of those results is a number.
pub data Findings {
  records: Tally = 0,
  checked: Tally = 0,
  disagreed: Tally = 0,
  has_checked_number: Bool = false,
}

// `was_held` says that an earlier run found a mismatch in the lot, and `disputed_tests` are those
// for which a failed try found one in this run. `tests` may leave out those that have no records.
pub data Evidence {
  outcome: Outcome,
  was_held: Bool,
  disputed_tests: List<Text>,
  tests: Map<Text, Findings>,
}

// Resuming from this gives a test its first size.
const unwatched = Inspection { sample_size: 1, clean_lots: 0 }

pub fn Evidence.about(self, name: Str) -> Findings { @tests.get(name) else Findings {} }

// Returns a lot's watches, in byte order of their names. The lot before it left `earlier`, perhaps
// under another plan.
pub fn resume(policy: Policy, earlier: Watches) -> Watches {
  claim every name: Text {
    result.has(name) == (earlier.has(name) or policy.test_sample_sizes.has(name))
  }

  claim every name, left in earlier { result.get(name) is some(watch) and watch.resumes(left) }
  claim every name, sizes in policy.test_sample_sizes {
    result.get(name) is some(watch) and watch.sample_size >= sizes[0]
  }

  // A plan keeps a test's count, and raises its size to the first that it declares, and no further.
  claim every name, watch in result {
    watch.clean_lots == (earlier.get(name)?.clean_lots else 0)
      and watch.sample_size == max(
        earlier.get(name)?.sample_size else 1,
        policy.test_sample_sizes.get(name)?.first() else 1,
      )
  }

  names = (earlier.keys() + policy.test_sample_sizes.keys()).sorted()

  Map.of(names, name => (name, resumed(policy, name, earlier.get(name) else unwatched)))
}

fn resumed(policy: Policy, name: Str, earlier: Inspection) -> Inspection {
  levels = policy.test_sample_sizes.get(name) else return earlier
  Inspection { ..earlier, sample_size: max(earlier.sample_size, levels[0]) }
}

// Returns what a lot with these watches leaves to the next, in the same order.
pub fn after(policy: Policy, now: Watches, lot: Evidence) -> Watches {
  claim every name, watch in now { result.get(name) == watch_after(policy, name, watch, lot) }
  claim every name, _ in result { now.has(name) }

  var next = Watches()
  for name, watch in now {
    if watch_after(policy, name, watch, lot) is some(left) { next[name] = left }
  }

  next
}

// Returns none if the watch ends.
fn watch_after(policy: Policy, name: Str, now: Inspection, lot: Evidence) -> Inspection? {
  spec sizes = policy.test_sample_sizes.get(name) else []
  spec records = lot.about(name).records
  spec moves_up = lot.about(name).disagreed > 0
    or ((lot.was_held or lot.disputed_tests.has(name)) and records > 0)
  spec counts =
    lot.outcome is :clean and records >= now.sample_size and lot.about(name).has_checked_number
  spec eases = counts and now.clean_lots + 1 >= policy.clean_lots_to_ease

  claim (result is none) == (eases and not policy.test_sample_sizes.has(name))
  claim if lot.outcome is :clean and not counts { result == now }
  claim if result is some(next) {
    next.sample_size == now.sample_size or sizes.has(next.sample_size)
  }

  claim if lot.outcome is :mismatch and result is some(next) {
    next.clean_lots == 0
      and (if moves_up {
        next.sample_size >= now.sample_size and every size in sizes {
          if size > now.sample_size { now.sample_size < next.sample_size <= size }
        }
      } else {
        next.sample_size == now.sample_size
      })
  }

  claim if counts and not eases and result is some(next) {
    next.sample_size == now.sample_size and next.clean_lots == now.clean_lots + 1
  }

  claim if eases and result is some(next) {
    next.clean_lots == 0 and next.sample_size <= now.sample_size and every size in sizes {
      if size < now.sample_size { size <= next.sample_size < now.sample_size }
    }
  }

  found = lot.about(name)
  levels: List<Count> = policy.test_sample_sizes.get(name) else []
  if lot.outcome is :mismatch {
    // A note of a mismatch doesn't say which tests disagreed, so any in a held lot may have.
    is_in_doubt = lot.was_held or lot.disputed_tests.has(name)
    is_suspect = found.disagreed > 0 or (is_in_doubt and found.records > 0)
    return if is_suspect { now.tightened(levels) } else { Inspection { ..now, clean_lots: 0 } }
  }

  if found.records < now.sample_size or not found.has_checked_number { return now }
  next = now.counted(levels, policy.clean_lots_to_ease)
  if levels.is_empty() and next.clean_lots == 0 { none } else { next }
}

// Whether a test could have come to a lot with `earlier`, had `now` in it and left it with `next`,
// under some plan and with enough records.
pub fn can_follow(
  earlier: Inspection?,
  now: Inspection,
  outcome: Outcome,
  next: Inspection?,
) -> Bool {
  if not now.resumes(earlier else unwatched) { return false }
  if outcome is :mismatch {
    return next is some(left) and left.clean_lots == 0 and left.sample_size >= now.sample_size
  }

  // A plan that starts a watch or raises it has no smaller size for it.
  can_fall = now.sample_size == earlier?.sample_size
  left = next else return can_fall
  if left.sample_size < now.sample_size { return can_fall and left.clean_lots == 0 }
  left.sample_size == now.sample_size
    and (left == now or left.clean_lots == 0 or left.clean_lots - 1 == now.clean_lots)
}

// How many of a test's records a lot must have had, to take it from `now` to `next`.
pub fn records_needed(now: Inspection, outcome: Outcome, next: Inspection?) -> Tally {
  match outcome {
    :mismatch => if next?.sample_size == now.sample_size { 0 } else { 1 }
    :clean => if next == now { 0 } else { now.sample_size }
  }
}
