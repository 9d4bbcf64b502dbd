// A lot of records that is held until its checks are complete.
import codec
import json { Json }
import sha256
import ./inspection { Outcome }
import ./limits { Reading }
import ./numbers
import ./records { Record }
import ./watches { Evidence, Findings }

// `is_sampled` is for the lot's sample, and `is_test_sampled` for that of the record's own test.
//
// A record is disputed if it has a mismatch that `reference` may not show. Either a try that failed
// disagreed about it, or an earlier run left a note of a mismatch in its lot. A note doesn't list
// all the records that disagreed, so it disputes every one.
pub data Entry {
  record: Record,
  is_sampled: Bool,
  is_test_sampled: Bool,
  fast: Reading,
  reference: Reading?,
  is_disputed: Bool,
}

pub type Lot { pub readonly entries: List<Entry> }

// What the reference command said about one record. `reading` is from the try that succeeded, and
// the record is disputed if an earlier try disagreed.
pub data Answer { reading: Reading, is_disputed: Bool = false }

// Why the reference command checks a record. `whole_lot` means that its lot had a mismatch.
pub type Reason = sampled | test_sampled | near_limit | outside_limit | not_a_number | whole_lot

pub type Source = fast | reference

// A released result. `agreed` is none if there was no reference result to compare with.
pub data Row is Json {
  line: Int,
  id: Text,
  test: Text,
  result: Text,
  source: Source,
  checks: List<Reason>,
  agreed: Bool?,
}

// Only `Lot.release` can make one.
pub type Release {
  pub readonly outcome: Outcome,
  pub readonly rows: List<Row>,
  pub readonly evidence: Evidence,
}
  claim every name: Text { is_found_in(@evidence.about(name), name, @rows) }

pub fn Lot.new(
  records: [Record],
  fast: [Reading],
  sampled: [Bool],
  test_sampled: [Bool],
  is_disputed: Bool,
) -> Lot {
  require fast.size == records.size and sampled.size == records.size
  require test_sampled.size == records.size
  claim result.entries.size == records.size
  claim every at, entry in result.entries {
    entry.record == records[at]
      and entry.fast == fast[at]
      and entry.is_sampled == sampled[at]
      and entry.is_test_sampled == test_sampled[at]
      and entry.reference is none
      and entry.is_disputed == is_disputed
  }

  Lot {
    entries: List.filled_by(records.size, at => {
      Entry {
        record: records[at],
        is_sampled: sampled[at],
        is_test_sampled: test_sampled[at],
        fast: fast[at],
        reference: none,
        is_disputed,
      }
    }),
  }
}

// Says which records the lot has, by their ids and tests. Correcting their data doesn't change it.
pub fn Lot.ids_sha256(self) -> Text {
  var hash = sha256.Sha256.new()
  for entry in @entries { hash.add("{entry.record.id}\t{entry.record.test}\n") }
  codec.hex(hash.digest())
}

pub fn Entry.agrees_with(self, reference: Reading) -> Bool {
  @record.limits.agree(@fast, reference)
}

pub fn Entry.is_mismatch(self) -> Bool {
  @is_disputed or (@reference is some(reference) and not @agrees_with(reference))
}

pub fn Lot.has_mismatch(self) -> Bool { @entries.any(entry => entry.is_mismatch()) }

// Returns why this record has to be checked, or an empty list if it doesn't.
fn Entry.reasons(self, lot_has_mismatch: Bool) -> List<Reason> {
  var reasons = List<Reason>()
  if @is_sampled { reasons.push(:sampled) }
  if @is_test_sampled { reasons.push(:test_sampled) }
  match @fast.number {
    some(number) => {
      if @record.limits.is_near(number) { reasons.push(:near_limit) }
      if @record.limits.is_outside(number) { reasons.push(:outside_limit) }
    }
    none => reasons.push(:not_a_number)
  }

  if lot_has_mismatch { reasons.push(:whole_lot) }
  reasons
}

// Returns the positions of the records that the reference command still has to check.
pub fn Lot.unchecked(self) -> List<Int> {
  has_mismatch = @has_mismatch()
  List.filled_by(@entries.size, at => at).filter(at => @entries[at].is_unchecked(has_mismatch))
}

// A reference result is never replaced, so a mismatch can't be retested away.
pub fn Lot.add_reference(edit self, at: Int, answer: Answer) {
  require 0 <= at < @entries.size and @entries[at].reference is none
  claim @entries == (old @entries).with_item_at(at, Entry {
    ..(old @entries)[at],
    reference: answer.reading,
    is_disputed: (old @entries)[at].is_disputed or answer.is_disputed,
  })

  claim if (old self).has_mismatch() or answer.is_mismatch_for(@entries[at]) { @has_mismatch() }

  @entries[at].reference = answer.reading
  if answer.is_disputed { @entries[at].is_disputed = true }
}

// Returns none while a required check is missing.
pub fn Lot.release(self) -> Release? {
  // A lot leaves when its required checks are complete, and not before.
  claim (result is not none) == every entry in @entries {
    if entry.needs_spot_check() or @ever_disagreed() { entry.reference is not none }
  }

  claim if result is some(release) {
    release.rows.size == @entries.size
      and (release.outcome is :mismatch) == @ever_disagreed()
      and every at, row in release.rows { row.reports(@entries[at], @ever_disagreed()) }
  }

  claim if result is some(release) {
    every name: Text {
      release.evidence.about(name).is_disputed
        == any entry in @entries { entry.is_disputed and entry.record.test == name }
    }
  }

  // Only a number within its limits is released on the fast command's word alone.
  claim if result is some(release) {
    every at, row in release.rows {
      if row.source is :fast {
        numbers.parse(row.result) is some(number) and @entries[at].record.limits.passes(number)
      }
    }
  }

  // No result of the fast command leaves a lot with a mismatch.
  claim if result is some(release) and @ever_disagreed() {
    every at, row in release.rows {
      row.source is :reference
        and @entries[at].reference is some(reference)
        and row.result == reference.text
    }
  }

  has_mismatch = @has_mismatch()
  if @entries.any(entry => entry.is_unchecked(has_mismatch)) { return none }
  rows = @entries.map(entry => entry.row(has_mismatch))
  evidence = @evidence(rows)
  Release { outcome: if has_mismatch { :mismatch } else { :clean }, rows, evidence }
}

fn Entry.is_unchecked(self, lot_has_mismatch: Bool) -> Bool {
  @reference is none and not @reasons(lot_has_mismatch).is_empty()
}

fn Entry.row(self, lot_has_mismatch: Bool) -> Row {
  claim result.reports(self, lot_has_mismatch)

  Row {
    line: @record.line,
    id: @record.id,
    test: @record.test,
    result: if @reference is some(reference) { reference.text } else { @fast.text },
    source: if @reference is none { :fast } else { :reference },
    checks: @reasons(lot_has_mismatch),
    agreed: @reference.map(reference => @agrees_with(reference)),
  }
}

// Two commands that print the same word, such as ERROR, agree without having calculated anything.
fn Row.is_checked_number(self) -> Bool {
  @source is :reference and numbers.parse(@result) is not none
}

pub fn Release.has_checked_number(self) -> Bool {
  claim result == any row in @rows { row.is_compared_number() }

  @rows.any(row => row.is_checked_number())
}

// `rows` has the row for each of the lot's records.
fn Lot.evidence(self, rows: [Row]) -> Evidence {
  require rows.size == @entries.size
  claim every name: Text { is_found_in(result.about(name), name, rows) }
  claim every name: Text {
    result.about(name).is_disputed
      == any at, row in rows { row.test == name and @entries[at].is_disputed }
  }

  var tests = Map<Text, Findings>()
  for at, row in rows {
    invariant every name: Text {
      is_found_in(tests.get(name) else Findings {}, name, rows[..at])
    }

    edit found = tests.get_or_insert(row.test, Findings {})
    found.records += 1
    if row.source is :reference { found.checked += 1 }
    if row.agreed == false { found.disagreed += 1 }
    found.is_disputed = found.is_disputed or @entries[at].is_disputed
    found.has_checked_number = found.has_checked_number or row.is_checked_number()
  }

  Evidence { tests }
}

// The rest of this file defines the claims' terms, apart from the code that they judge.

// This is `earlier` with at most more answers from the reference command, which end no dispute.
pub spec fn Lot.carries_on(self, earlier: Lot) -> Bool {
  @entries.size == earlier.entries.size and every at, entry in @entries {
    entry.record == earlier.entries[at].record
      and entry.is_sampled == earlier.entries[at].is_sampled
      and entry.is_test_sampled == earlier.entries[at].is_test_sampled
      and entry.fast == earlier.entries[at].fast
      and (if earlier.entries[at].is_disputed { entry.is_disputed })
  }
}

// The rows have this lot's tests and samples, and the reference answered for each sampled one.
pub spec fn Release.shows_samples_of(self, lot: Lot) -> Bool {
  drawn = lot.entries
  @rows.map(row => row.test) == drawn.map(entry => entry.record.test)
    and @rows.map(row => row.checks.has(:sampled)) == drawn.map(entry => entry.is_sampled)
    and @rows.count(row => row.checks.has(:sampled)) == drawn.count(entry => entry.is_sampled)
    and @rows.map(row => row.checks.has(:test_sampled)) == drawn.map(entry => entry.is_test_sampled)
    and every row in @rows {
      if row.checks.has(:sampled) or row.checks.has(:test_sampled) { row.source is :reference }
    }
}

pub spec fn Answer.is_mismatch_for(self, entry: Entry) -> Bool {
  @is_disputed or not entry.agrees_with(@reading)
}

spec fn Entry.needs_spot_check(self) -> Bool {
  @is_sampled
    or @is_test_sampled
    or (if @fast.number is some(number) {
      @record.limits.is_near(number) or not @record.limits.passes(number)
    })
}

spec fn Lot.ever_disagreed(self) -> Bool {
  any entry in @entries {
    entry.is_disputed
      or (entry.reference is some(reference)
        and not entry.record.limits.agree(entry.fast, reference))
  }
}

// The row is this record's, and says truthfully where its result came from and why.
spec fn Row.reports(self, entry: Entry, lot_has_mismatch: Bool) -> Bool {
  limits = entry.record.limits
  is_this_record =
    @line == entry.record.line and @id == entry.record.id and @test == entry.record.test
  has_true_source = match entry.reference {
    some(reference) => @source is :reference
      and @result == reference.text
      and @agreed == limits.agree(entry.fast, reference)
    none => @source is :fast and @result == entry.fast.text and @agreed is none
  }

  is_this_record
    and has_true_source
    and @checks.has(:sampled) == entry.is_sampled
    and @checks.has(:test_sampled) == entry.is_test_sampled
    and @checks.has(:near_limit) == (entry.fast.number is some(number) and limits.is_near(number))
    and @checks.has(:outside_limit)
      == (entry.fast.number is some(number) and not limits.passes(number))
    and @checks.has(:not_a_number) == (entry.fast.number is none)
    and @checks.has(:whole_lot) == lot_has_mismatch
}

pub spec fn Row.is_compared_number(self) -> Bool {
  @source is :reference and numbers.parse(@result) is not none
}

spec fn is_found_in(found: Findings, name: Str, rows: [Row]) -> Bool {
  found.records == rows.count(row => row.test == name)
    and found.checked == rows.count(row => row.test == name and row.source is :reference)
    and found.disagreed == rows.count(row => row.test == name and row.agreed == false)
    and (if found.is_disputed { found.records > 0 })
    and found.has_checked_number
      == any row in rows { row.test == name and row.is_compared_number() }
}
