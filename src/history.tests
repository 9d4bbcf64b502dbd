import ./inspection { Tally }
import ./watches { Evidence, Findings }

fn at(sample_size: Count, clean_lots: Tally) -> Inspection {
  Inspection { sample_size, clean_lots }
}

// The lot's own sample is too large for it to count.
fn header_of(records: Count, outcome: Outcome, now: Watches, next: Watches) -> Header {
  Header {
    lot: 2,
    input: "in",
    records,
    records_sha256: "",
    plan_sha256: "",
    seed: 1,
    fast_command: "",
    reference_command: "",
    inspection: at(9, 0),
    outcome,
    next_inspection: at(9, 0),
    test_inspection: now,
    next_test_inspection: next,
  }
}

// The lot before this one left it its own inspection.
fn Header.can_come_after(self, watched: Watches) -> Bool { @follows(@inspection, watched) }

// Water's watches with sizes up to 3 and counts up to 2, and no watch.
fn small_watches() -> List<Watches> {
  var all: List<Watches> = [Map()]
  for size in 1..=3 {
    for count in 0..=2 { all.push(Map.of_pairs([("water", at(size, count))])) }
  }

  all
}

// Returns the watches that such a lot could have, and those it could leave, by trying every plan
// that could make a difference to small ones.
fn possible_steps(earlier: Watches, records: Count, outcome: Outcome) -> List<(Watches, Watches)> {
  var steps = List<(Watches, Watches)>()
  all_levels: List<List<Count>> = [[], [1, 2], [1, 3], [2, 3], [3, 4]]
  for levels in all_levels {
    for clean_lots_to_ease in 1..=4 {
      var policy = Policy { lot_size: 10, sample_sizes: [9, 10], clean_lots_to_ease }
      if not levels.is_empty() { policy.test_sample_sizes["water"] = levels }
      now = watches.resume(policy, earlier)
      for of_water in 0..=records {
        for disagreed in 0..=if outcome is :mismatch { of_water } else { 0 } {
          found = Findings {
            records: of_water,
            checked: of_water,
            disagreed,
            has_checked_number: of_water > 0,
          }

          lot = Evidence { tests: Map.of_pairs([("water", found)]) }
          steps.push((now, watches.after(policy, now, outcome, lot)))
        }
      }
    }
  }

  steps
}

test "a test's sampling follows exactly when some plan and some records would give it" {
  all = small_watches()
  (earlier, records, outcome) = (all[each(0..all.size)], each(1..=3), each(Outcome.all))
  possible = possible_steps(earlier, records, outcome)
  for now in all {
    for next in all {
      expect header_of(records, outcome, now, next).can_come_after(earlier)
        == possible.has((now, next))
    }
  }
}

fn both(water: Inspection, zinc: Inspection) -> Watches {
  Map.of_pairs([("water", water), ("zinc", zinc)])
}

test "two tests can't both be moved by the same records" {
  now = both(at(2, 0), at(3, 0))
  records = each(1..=6)
  expect header_of(records, :clean, now, both(at(2, 1), at(3, 1))).can_come_after(now)
    == (records >= 5)
  expect header_of(records, :mismatch, now, both(at(4, 0), at(4, 0))).can_come_after(now)
    == (records >= 2)

  huge = both(at(Int.max_value(), 0), at(Int.max_value(), Int.max_value()))
  expect not header_of(records, :clean, huge, both(at(1, 0), at(1, 0))).can_come_after(huge)
}

test "nothing eases on a count that wasn't enough for another test, or for the lot" {
  (eased_from, counted_from) = (each(0..=2), each(0..=2))
  eases = (at(2, eased_from), at(1, 0))
  counts = (at(2, counted_from), at(2, counted_from + 1))
  (lot, water, zinc) = each((eases, counts, counts), (counts, eases, eases), (eases, eases, counts))
  var header = header_of(4, :clean, both(water.0, zinc.0), both(water.1, zinc.1))
  header.inspection = lot.0
  header.next_inspection = lot.1
  expect header.can_come_after(header.test_inspection) == (eased_from > counted_from)
}

test "a lot that counts and stays at 0 shows that one clean lot was enough" {
  now = both(at(2, 0), at(3, 0))
  records = each(8, 9)
  expect header_of(records, :clean, now, both(at(2, 1), at(3, 0))).can_come_after(now)
    == (records == 8)
}

test "a lot that fills its sample may leave its count as it was, unless it counted for a test" {
  now = both(at(2, 0), at(3, 0))
  (records, water) = (each(8, 9), each(at(2, 0), at(2, 1)))
  var header = header_of(records, :clean, now, both(water, at(3, 0)))
  header.inspection = at(9, 1)
  header.next_inspection = at(9, 1)
  expect header.can_come_after(now) == (records == 8 or water == at(2, 0))
}
