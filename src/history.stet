// What the lots so far mean for the next one, and whether their first lines make one history.
import json { Json }
import ./inspection { Count, Inspection, Outcome, Policy, Tally }
import ./lots { Release, Row }
import ./watches { Watches }

// The first line of a lot's file. The results follow it, one to a line.
pub data Header {
  lot: Count,
  input: Text,
  records: Count,
  records_sha256: Text,
  plan_sha256: Text,
  seed: Int,
  fast_command: Text,
  reference_command: Text,
  inspection: Inspection,
  outcome: Outcome,
  next_inspection: Inspection,
  test_inspection: Watches = Map(),
  next_test_inspection: Watches = Map(),
}

pub Header is Json {
  is_saved = true
  omits_defaults = true
}

// `inspection` and `watched` are what the latest lot left, before this run's plan applies.
// `headers` has the first line of every lot so far, whichever run released it.
//
// This run releases from `input_name`. `other_lots` finds the other inputs' lots by the hash of
// their records. It leaves out this input's, so memory doesn't grow as they're released.
pub type History {
  pub readonly input_name: Text,
  other_lots: Map<Text, Count>,
  pub readonly next_lot: Count,
  pub readonly inspection: Inspection?,
  pub readonly watched: Watches,
  pub readonly headers: ProofOnly<List<Header>>,
}
  claim @next_lot == @headers.size + 1
  claim is_unbroken(@headers) and @inspection == left_by(@headers)
  claim (@inspection?.clean_lots else 0) <= counted_lots(@headers)
  claim if @headers.last() is some(last) {
    identical(@watched, last.next_test_inspection)
  } else {
    @watched.is_empty()
  }
  claim every name, watch in @watched { watch.clean_lots <= counted_lots_for(name, @headers) }
  claim every header in @headers {
    if header.input != @input_name {
      @other_lots.get(header.records_sha256) is some(first) and first <= header.lot
    }
  }
  claim every records_sha256, lot in @other_lots {
    @headers.get(lot - 1) is some(header) and header.is_repeated_by(@input_name, records_sha256)
  }

pub fn History.new(input_name: Str) -> History {
  History {
    input_name,
    other_lots: Map(),
    next_lot: 1,
    inspection: none,
    watched: Map(),
    headers: proof_only([]),
  }
}

// Whether the next lot could have this first line's sampling.
pub fn History.accepts(self, header: Header) -> Bool { header.follows(@inspection, @watched) }

pub fn History.add(edit self, header: Header) {
  proved require header.lot == @next_lot and @accepts(header)
  claim @headers == old @headers + [header]

  if header.input != @input_name and not @other_lots.has(header.records_sha256) {
    @other_lots[header.records_sha256] = header.lot
  }

  @next_lot += 1
  @inspection = header.next_inspection
  @watched = header.next_test_inspection
  @headers = proof_only(@headers + [header])
}

// Returns the first lot that has these records from an input of another name.
pub fn History.repeated_lot(self, records_sha256: Str) -> Count? {
  claim every header in @headers {
    if header.is_repeated_by(@input_name, records_sha256) {
      result is some(first) and first <= header.lot
    }
  }

  claim if result is some(lot) {
    @headers.get(lot - 1) is some(header) and header.is_repeated_by(@input_name, records_sha256)
  }

  @other_lots.get(records_sha256)
}

// Whether this lot could come after one that left `earlier` and `watched`. Earlier lots may have
// had other plans, so this asks only what holds under all of them.
fn Header.follows(self, earlier: Inspection?, watched: Watches) -> Bool {
  @own_sample_follows(earlier)
    and @watches_follow(watched)
    and @has_records_for_watches()
    and (@outcome is :mismatch or (not @omits_own_count() and @fits_one_easing_threshold()))
}

fn Header.own_sample_follows(self, earlier: Inspection?) -> Bool {
  @inspection.resumes(earlier) and @inspection.can_lead_to(@outcome, @next_inspection)
}

fn Header.watches_follow(self, earlier: Watches) -> Bool {
  (now, next) = (@test_inspection, @next_test_inspection)
  earlier.all((name, _) => now.has(name))
    and next.all((name, _) => now.has(name))
    and now.all(
      (name, watch) => watches.can_follow(earlier.get(name), watch, @outcome, next.get(name))
    )
}

// A record has one test, so two watches can't both be moved by it.
fn Header.has_records_for_watches(self) -> Bool {
  (now, next) = (@test_inspection, @next_test_inspection)
  now.keys().sum(name => i128(watches.records_needed(now[name], @outcome, next.get(name))))
    <= @records
}

// Whether this clean lot must have counted for its own sample. A first line doesn't say whether a
// number was checked, but one was if the lot counted for a test.
fn Header.is_known_to_count(self) -> Bool {
  @next_inspection != @inspection
    or (@records >= @inspection.sample_size
      and @test_inspection.any((name, now) => @next_test_inspection.get(name) != now))
}

// A lot that counts changes its inspection, unless one clean lot is enough and the count stays
// at 0.
fn Header.omits_own_count(self) -> Bool {
  @is_known_to_count() and @next_inspection == @inspection and @inspection.clean_lots > 0
}

// A sample that a clean lot counted for. `clean_lots` is its count before that lot.
data CountedSample { clean_lots: Tally, reached_threshold: Bool }

// A plan has one `clean_lots_to_ease`, so each sample that reached it in this clean lot had a
// higher count than each that didn't.
fn Header.fits_one_easing_threshold(self) -> Bool {
  claim every needed: Int {
    if @eases_at(needed) { result }
  }

  var samples = @test_inspection.filter_map((name, now) => {
    next = @next_test_inspection.get(name)
    if next == now { none } else { CountedSample.new(now, next) }
  })

  if @is_known_to_count() {
    samples.push(CountedSample.new(@inspection, @next_inspection))
  }

  reached = samples.filter(each => each.reached_threshold)
  lowest_that_reached = reached.map(each => each.clean_lots).min() else return true
  samples.all(each => each.reached_threshold or each.clean_lots < lowest_that_reached)
}

fn CountedSample.new(now: Inspection, next: Inspection?) -> CountedSample {
  CountedSample { clean_lots: now.clean_lots, reached_threshold: (next?.clean_lots else 0) == 0 }
}

// The rest of this file defines the claims' terms, apart from the code that they judge, and has
// their lemmas.

// Whatever this clean lot counted for went back to 0 exactly if it reached the count that's needed.
spec fn Header.eases_at(self, needed: Int) -> Bool {
  counts_for_a_test = any name, now in @test_inspection { @next_test_inspection.get(name) != now }
  (if @next_inspection != @inspection
      or (@records >= @inspection.sample_size and counts_for_a_test) {
    (@next_inspection.clean_lots == 0) == (@inspection.clean_lots + 1 >= needed)
  })
    and every name, now in @test_inspection {
      next = @next_test_inspection.get(name)
      next == now or ((next?.clean_lots else 0) == 0) == (now.clean_lots + 1 >= needed)
    }
}

pub spec fn Header.is_repeated_by(self, input_name: Str, records_sha256: Str) -> Bool {
  @input != input_name and @records_sha256 == records_sha256
}

spec fn left_by(headers: [Header]) -> Inspection? { headers.last()?.next_inspection }

// The lots are numbered in order, and each took up the inspection that the one before it left.
spec fn is_unbroken(headers: [Header]) -> Bool {
  every at, header in headers {
    header.lot == at + 1 and header.own_sample_follows(left_by(headers[..at]))
  }
}

// How many lots were counted toward easing, since the last one that had a mismatch or eased.
pub spec fn counted_lots(headers: [Header]) -> Int {
  last = headers.last() else return 0
  (now, next) = (last.inspection, last.next_inspection)
  if last.outcome is :mismatch or next.sample_size != now.sample_size { return 0 }
  earlier = counted_lots(headers[..headers.size - 1])
  if next.clean_lots > now.clean_lots { earlier + 1 } else { earlier }
}

// How many lots were counted for this test, since the last one that had a mismatch, eased it or
// didn't watch it.
pub spec fn counted_lots_for(name: Str, headers: [Header]) -> Int {
  claim result >= 0

  last = headers.last() else return 0
  now = last.test_inspection.get(name) else return 0
  next = last.next_test_inspection.get(name) else return 0
  if last.outcome is :mismatch or next.sample_size != now.sample_size { return 0 }
  earlier = counted_lots_for(name, headers[..headers.size - 1])
  if next.clean_lots > now.clean_lots { earlier + 1 } else { earlier }
}

// The sampling that the program works out for a lot always passes a later run's check.
pub proof fn planned_lot_follows(
  header: Header,
  policy: Policy,
  earlier: History,
  release: Release,
) {
  require header.inspection == inspection.resume(policy.sample_sizes, earlier.inspection)
  require header.records == release.rows.size
  require header.next_inspection
    == policy.after(header.inspection, header.records, header.outcome, release.has_checked_number())
  require identical(header.test_inspection, watches.resume(policy, earlier.watched))
  require identical(
    header.next_test_inspection,
    watches.after(policy, header.test_inspection, header.outcome, release.evidence),
  )
  claim earlier.accepts(header)

  now = header.test_inspection
  next = header.next_test_inspection
  rows = release.rows

  // A watch moved only if its test had enough rows, and no row has two tests.
  prove every name, watch in now {
    watches.records_needed(watch, header.outcome, next.get(name))
      <= rows.count(row => row.test == name)
  }

  tests_share_rows(now.keys(), rows)
  prove now.keys()
      .sum(name => i128(watches.records_needed(now[name], header.outcome, next.get(name))))
    <= now.keys().sum(name => rows.count(row => row.test == name))

  // The plan's own threshold is the one that fits.
  prove header.outcome is :mismatch or header.eases_at(policy.clean_lots_to_ease)
  prove header.own_sample_follows(earlier.inspection) and header.watches_follow(earlier.watched)
}

proof fn tests_share_rows(names: [Text], rows: [Row]) {
  require every j in 0..names.size {
    every i in 0..j { names[i] != names[j] }
  }

  claim names.sum(name => rows.count(row => row.test == name))
    == rows.count(row => names.has(row.test))

  if names.size > 0 { tests_share_rows(names[..names.size - 1], rows) }
}
