// How many records of a lot are sampled, and how each lot's outcome changes that for the next.

pub type Count = Int where it >= 1
pub type Tally = Int where it >= 0

// The sample sizes that inspection steps through.
pub type Levels = List<Count>
  where it.size >= 2 and (every i in 1..it.size { it[i - 1] < it[i] }),
    "must have at least two sizes, each larger than the one before"

// `test_sample_sizes` has the levels of each test that declares its own.
pub data Policy {
  lot_size: Count,
  sample_sizes: Levels,
  clean_lots_to_ease: Count,
  test_sample_sizes: Map<Text, Levels> = Map(),
}

pub type Outcome = clean | mismatch

// This keeps a size and not an index into the levels, so that editing the plan between two runs
// can't lower sampling. `clean_lots` is how many have counted since the last mismatch or easing.
pub data Inspection { sample_size: Count, clean_lots: Tally }

// Returns a lot's inspection, for its own sample or a watched test's. The lot before it left
// `earlier`, perhaps under a plan with a lower first level. With none, it starts at the first
// level.
pub fn resume(levels: Levels, earlier: Inspection?) -> Inspection {
  claim result.sample_size >= levels[0]
  claim result == earlier or result.sample_size == levels[0]
  claim if earlier is some(left) {
    result.sample_size >= left.sample_size and result.clean_lots == left.clean_lots
  } else {
    result.clean_lots == 0 and every size in levels { result.sample_size <= size }
  }

  // Under the same plan, a restart changes nothing.
  claim if earlier is some(left) and levels.has(left.sample_size) { result == left }

  left = earlier else return Inspection { sample_size: levels[0], clean_lots: 0 }
  Inspection { ..left, sample_size: max(left.sample_size, levels[0]) }
}

// A full lot can be smaller than its sample, if an earlier plan had larger lots.
fn Policy.is_large_enough(self, now: Inspection, records: Count) -> Bool {
  records >= now.sample_size or records >= @lot_size
}

// `has_checked_number` says that a result which the reference command checked in the lot is a
// number.
pub fn Policy.after(
  self,
  now: Inspection,
  records: Count,
  outcome: Outcome,
  has_checked_number: Bool,
) -> Inspection {
  claim never panics
  claim result.sample_size == now.sample_size or @sample_sizes.has(result.sample_size)

  // A mismatch moves sampling up to the very next level, if there is one.
  claim if outcome is :mismatch {
    result.clean_lots == 0
      and result.sample_size >= now.sample_size
      and (every size in @sample_sizes {
        if size > now.sample_size { now.sample_size < result.sample_size <= size }
      })
  }

  // A clean lot that's too small, or in which no number was checked, neither adds to the run of
  // clean lots nor breaks it.
  spec counts = records >= min(now.sample_size, @lot_size) and has_checked_number
  claim if outcome is :clean and not counts { result == now }

  claim if outcome is :clean and counts and now.clean_lots + 1 < @clean_lots_to_ease {
    result.sample_size == now.sample_size and result.clean_lots == now.clean_lots + 1
  }

  claim if outcome is :clean and counts and now.clean_lots + 1 >= @clean_lots_to_ease {
    result.clean_lots == 0
      and result.sample_size <= now.sample_size
      and (every size in @sample_sizes {
        if size < now.sample_size { size <= result.sample_size < now.sample_size }
      })
  }

  if outcome is :mismatch { return now.tightened(@sample_sizes) }
  if not @is_large_enough(now, records) or not has_checked_number { return now }
  now.counted(@sample_sizes, @clean_lots_to_ease)
}

pub fn Inspection.tightened(self, levels: [Count]) -> Inspection {
  larger = levels.filter(size => size > @sample_size)
  Inspection { sample_size: larger.min() else @sample_size, clean_lots: 0 }
}

// Counts one more clean lot, and eases if that makes enough.
pub fn Inspection.counted(self, levels: [Count], clean_lots_to_ease: Count) -> Inspection {
  if @clean_lots < clean_lots_to_ease - 1 {
    return Inspection { ..self, clean_lots: @clean_lots + 1 }
  }

  smaller = levels.filter(size => size < @sample_size)
  Inspection { sample_size: smaller.max() else @sample_size, clean_lots: 0 }
}

// Whether a run could have carried on with this from `earlier`, under some plan.
pub fn Inspection.resumes(self, earlier: Inspection?) -> Bool {
  left = earlier else return @clean_lots == 0
  @sample_size >= left.sample_size and @clean_lots == left.clean_lots
}

// Whether a lot with this inspection and outcome could have left `next`, under some plan.
pub fn Inspection.can_lead_to(self, outcome: Outcome, next: Inspection) -> Bool {
  if outcome is :mismatch {
    return next.clean_lots == 0 and next.sample_size >= @sample_size
  }

  if next == self { return true }
  if next.clean_lots == 0 { return next.sample_size <= @sample_size }
  next.clean_lots - 1 == @clean_lots and next.sample_size == @sample_size
}
