// All the samples of one lot: its own, and each watched test's.
import ./history { Header, History }
import ./inspection { Count, Inspection, Policy }
import ./lots { Release }
import ./sample
import ./watches { Watches }

pub data Sampling { inspection: Inspection, watched: Watches }

// Returns the next lot's sampling, under a plan that the earlier lots may not have had.
pub fn resume(policy: Policy, earlier: History) -> Sampling {
  claim result.is_resumed(policy, earlier)

  // Neither a restart nor a new plan lowers a sample or ends a watch.
  claim if earlier.headers.last() is some(previous) {
    result.inspection.sample_size >= previous.next_inspection.sample_size
      and every name, left in previous.next_test_inspection {
        result.watched.get(name) is some(watch) and watch.resumes(left)
      }
  }

  // Each test that the plan gives sizes to is watched, at no less than the first of them.
  claim every name, sizes in policy.test_sample_sizes {
    result.watched.get(name) is some(watch) and watch.sample_size >= sizes[0]
  }

  Sampling {
    inspection: inspection.resume(policy.sample_sizes, earlier.inspection),
    watched: watches.resume(policy, earlier.watched),
  }
}

// Returns what a lot that had the sampling `now` leaves to the next.
pub fn after(policy: Policy, now: Sampling, release: Release) -> Sampling {
  require not release.rows.is_empty()
  claim result.is_left_by(policy, now, release)

  // A sample eases, or a watch ends, only after the declared number of lots were counted for it,
  // with no mismatch among or between them, whichever runs and plans released them.
  claim every earlier: History {
    if now.is_resumed(policy, earlier)
        and result.inspection.sample_size < now.inspection.sample_size {
      release.outcome is :clean
        and history.counted_lots(earlier.headers) + 1 >= policy.clean_lots_to_ease
    }
  }

  claim every earlier: History {
    every name, watch in now.watched {
      if now.is_resumed(policy, earlier)
          and (result.watched.get(name)?.sample_size else 0) < watch.sample_size {
        release.outcome is :clean
          and history.counted_lots_for(name, earlier.headers) + 1 >= policy.clean_lots_to_ease
      }
    }
  }

  // A lot eases its own sample, or brings that closer, only if it fills that sample or is a full
  // lot, and a number was compared in it.
  claim if result.inspection.sample_size < now.inspection.sample_size
      or result.inspection.clean_lots > now.inspection.clean_lots {
    release.rows.size >= min(now.inspection.sample_size, policy.lot_size)
  }

  claim if release.outcome is :clean and result.inspection != now.inspection {
    any row in release.rows { row.is_compared_number() }
  }

  // A clean lot changes a watch only if that test's records fill its sample, and one of their
  // numbers was compared.
  claim every name, watch in now.watched {
    if release.outcome is :clean and result.watched.get(name) != watch {
      release.rows.count(row => row.test == name) >= watch.sample_size
        and any row in release.rows { row.test == name and row.is_compared_number() }
    }
  }

  Sampling {
    inspection: policy.after(
      now.inspection,
      release.rows.size,
      release.outcome,
      release.has_checked_number(),
    ),
    watched: watches.after(policy, now.watched, release.outcome, release.evidence),
  }
}

pub spec fn declared_by(header: Header) -> Sampling {
  Sampling { inspection: header.inspection, watched: header.test_inspection }
}

// This is what the earlier lots left, changed only by the plan.
pub spec fn Sampling.is_resumed(self, policy: Policy, earlier: History) -> Bool {
  @inspection == inspection.resume(policy.sample_sizes, earlier.inspection)
    and watches.resume(policy, earlier.watched) returns _
    and identical(@watched, watches.resume(policy, earlier.watched))
}

// This is `now`, changed only by the lot's results.
pub spec fn Sampling.is_left_by(self, policy: Policy, now: Sampling, release: Release) -> Bool {
  @inspection == policy.after(
    now.inspection,
    release.rows.size,
    release.outcome,
    release.has_checked_number(),
  ) and identical(@watched, watches.after(policy, now.watched, release.outcome, release.evidence))
}

// The reference checked the samples that this seed gives this lot, and all of it after a mismatch.
pub spec fn Sampling.is_checked_in(self, release: Release, seed: Int, lot: Count) -> Bool {
  rows = release.rows
  sample_size = min(@inspection.sample_size, rows.size)
  test_sampled = rows.map(row => row.checks.has(:test_sampled))
  rows.count(row => row.checks.has(:sampled)) == sample_size
    and rows.map(row => row.checks.has(:sampled)) == sample.draw(seed, lot, rows.size, sample_size)
    and sample.is_drawn_by_test(test_sampled, seed, lot, rows.map(row => row.test), @watched)
    and every row in rows {
      if row.checks.has(:sampled) or row.checks.has(:test_sampled) or release.outcome is :mismatch {
        row.source is :reference
      }
    }
}
