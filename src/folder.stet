// The release folder. Each released lot is one file in it, which appears whole or not at all.
//
// The same file has the inspection for the next lot. So one write both releases a lot and counts
// it, and a crash can't do one without the other.
import io
import json { Json }
import ./inspection { Count, Inspection, Outcome, Policy, Tally }
import ./lots { Release, Row }
import ./problem { Problem }
import ./sample
import ./watches { Watches }

// The first line of a lot's file. The results follow it, one to a line.
pub data Header {
  lot: Count,
  input: Text,
  records: Count,
  records_sha256: Text,
  plan_sha256: Text,
  seed: Int,
  fast_command: Text,
  reference_command: Text,
  inspection: Inspection,
  outcome: Outcome,
  next_inspection: Inspection,
  test_inspection: Watches = Map(),
  next_test_inspection: Watches = Map(),
}

pub Header is Json {
  is_saved = true
  omits_defaults = true
}

// A note that a lot had a mismatch, at this line of its input. It has no results in it, since it's
// saved before the lot's checks are complete. Notes from older builds have no `ids_sha256`.
pub data MismatchNote { input: Text, records: Count, line: Int, ids_sha256: Text? }

pub MismatchNote is Json { is_saved = true }

// `inspection` and `watched` are what the latest lot left, before this run's plan applies.
// `headers` has the first line of every lot so far, whichever run released it.
//
// This run releases from `input_name`. `other_lots` finds the other inputs' lots by the hash of
// their records. It leaves out this input's, so memory doesn't grow as they're released.
pub type Folder {
  path: Path,
  lock: io.Lock,
  pub readonly input_name: Text,
  other_lots: Map<Text, Count>,
  pub readonly next_lot: Count,
  pub readonly inspection: Inspection?,
  pub readonly watched: Watches,
  pub readonly headers: ProofOnly<List<Header>>,
}
  claim @next_lot == @headers.size + 1
  claim is_unbroken(@headers) and @inspection == left_by(@headers)
  claim (@inspection?.clean_lots else 0) <= counted_lots(@headers)
  claim if @headers.last() is some(last) {
    identical(@watched, last.next_test_inspection)
  } else {
    @watched.is_empty()
  }
  claim every name, watch in @watched { watch.clean_lots <= counted_lots_for(name, @headers) }
  claim every header in @headers {
    if header.input != @input_name {
      @other_lots.get(header.records_sha256) is some(first) and first <= header.lot
    }
  }
  claim every records_sha256, lot in @other_lots {
    @headers.get(lot - 1) is some(header) and header.is_repeated_by(@input_name, records_sha256)
  }

// Creates the folder if it's missing, and keeps other runs out until the result is dropped.
pub fn Folder.open(path: Path, input_name: Str) -> Folder {
  claim never uses files except [files.read, io.make_folders, io.lock, io.sync]
  claim if succeeds { result.input_name == input_name }
  claim if succeeds {
    (any count_lots(from) returned count { from == path and count == result.headers.size })
      and every header in result.headers {
        any read_header(from, _) returned found { from == path and found == header }
      }
  }

  io.make_folders(path)
  lock = io.lock("{path}/", 0s) catch io.Error { reason: :busy, .. } {
    fail Problem { message: "another run is using the release folder" }
  }

  // An earlier run may have been killed before its last lot was safely on the disk.
  io.sync(path)

  var opened = Folder {
    path,
    lock,
    input_name,
    other_lots: Map(),
    next_lot: 1,
    inspection: none,
    watched: Map(),
    headers: proof_only([]),
  }

  for _ in 0..count_lots(path) {
    header = read_header(path, opened.next_lot)
    if not header.follows(opened.inspection, opened.watched) {
      fail Problem {
        message: "the sampling in {lot_file(header.lot)} doesn't follow from the lots so far",
      }
    }

    opened.count(header)
  }

  opened
}

// Whether this lot could come after one that left `earlier` and `watched`. Earlier lots may have
// had other plans, so this asks only what holds under all of them.
fn Header.follows(self, earlier: Inspection?, watched: Watches) -> Bool {
  @own_sample_follows(earlier)
    and @watches_follow(watched)
    and @has_records_for_watches()
    and (@outcome is :mismatch or (not @omits_own_count() and @fits_one_easing_threshold()))
}

fn Header.own_sample_follows(self, earlier: Inspection?) -> Bool {
  @inspection.resumes(earlier) and @inspection.can_lead_to(@outcome, @next_inspection)
}

fn Header.watches_follow(self, earlier: Watches) -> Bool {
  (now, next) = (@test_inspection, @next_test_inspection)
  earlier.all((name, _) => now.has(name))
    and next.all((name, _) => now.has(name))
    and now.all(
      (name, watch) => watches.can_follow(earlier.get(name), watch, @outcome, next.get(name))
    )
}

// A record has one test, so two watches can't both be moved by it.
fn Header.has_records_for_watches(self) -> Bool {
  (now, next) = (@test_inspection, @next_test_inspection)
  now.keys().sum(name => i128(watches.records_needed(now[name], @outcome, next.get(name))))
    <= @records
}

// Whether this clean lot must have counted for its own sample. A first line doesn't say whether a
// number was checked, but one was if the lot counted for a test.
fn Header.is_known_to_count(self) -> Bool {
  @next_inspection != @inspection
    or (@records >= @inspection.sample_size
      and @test_inspection.any((name, now) => @next_test_inspection.get(name) != now))
}

// A lot that counts changes its inspection, unless one clean lot is enough and the count stays
// at 0.
fn Header.omits_own_count(self) -> Bool {
  @is_known_to_count() and @next_inspection == @inspection and @inspection.clean_lots > 0
}

// A sample that a clean lot counted for. `clean_lots` is its count before that lot.
data CountedSample { clean_lots: Tally, reached_threshold: Bool }

// A plan has one `clean_lots_to_ease`, so each sample that reached it in this clean lot had a
// higher count than each that didn't.
fn Header.fits_one_easing_threshold(self) -> Bool {
  claim every needed: Int {
    if @eases_at(needed) { result }
  }

  var samples = @test_inspection.filter_map((name, now) => {
    next = @next_test_inspection.get(name)
    if next == now { none } else { CountedSample.new(now, next) }
  })

  if @is_known_to_count() {
    samples.push(CountedSample.new(@inspection, @next_inspection))
  }

  reached = samples.filter(each => each.reached_threshold)
  lowest_that_reached = reached.map(each => each.clean_lots).min() else return true
  samples.all(each => each.reached_threshold or each.clean_lots < lowest_that_reached)
}

fn CountedSample.new(now: Inspection, next: Inspection?) -> CountedSample {
  CountedSample { clean_lots: now.clean_lots, reached_threshold: (next?.clean_lots else 0) == 0 }
}

fn Folder.count(edit self, header: Header) {
  proved require header.lot == @next_lot and header.follows(@inspection, @watched)

  if header.input != @input_name and not @other_lots.has(header.records_sha256) {
    @other_lots[header.records_sha256] = header.lot
  }

  @next_lot += 1
  @inspection = header.next_inspection
  @watched = header.next_test_inspection
  @headers = proof_only(@headers + [header])
}

// Returns the first lot that has these records from an input of another name.
pub fn Folder.repeated_lot(self, records_sha256: Str) -> Count? {
  claim every header in @headers {
    if header.is_repeated_by(@input_name, records_sha256) {
      result is some(first) and first <= header.lot
    }
  }

  claim if result is some(lot) {
    @headers.get(lot - 1) is some(header) and header.is_repeated_by(@input_name, records_sha256)
  }

  @other_lots.get(records_sha256)
}

pub fn lot_file(lot: Count) -> Text { "lot-{lot.zero_pad(6)}.jsonl" }

fn lot_path(folder: Path, lot: Count) -> Path { "{folder}/{lot_file(lot)}" }

// Returns the lot that `file_of` gives this name to, if there is one.
fn lot_number(name: Str, file_of: fn(Count) -> Text) -> Count? {
  (digits, _) = (try name.cut('-').1).cut('.')
  lot = try Count.of(try digits.to_int())
  if name == file_of(lot) { lot } else { none }
}

fn count_lots(path: Path) -> Int {
  names = io.list_names(path)
  released = names.filter_map(name => lot_number(name, lot_file)).sorted()
  var count = 0
  while count < released.size and released[count] == count + 1 { count += 1 }

  // A note of a lot's mismatch also shows that the lots before it were released.
  noted = names.filter_map(name => lot_number(name, note_file))
  if count < released.size or noted.any(lot => lot > count + 1) {
    fail Problem { message: "{lot_file(count + 1)} is missing from the release folder" }
  }

  count
}

pub fn Folder.header(self, lot: Count) -> Header { read_header(@path, lot) }

fn read_header(path: Path, lot: Count) -> Header {
  claim if succeeds { result.lot == lot }
  claim before io.reader(file) { file == lot_path(path, lot) }
  claim io.Reader.read_line.calls.size <= 1
  claim if succeeds {
    any io.Reader.read_line returned some(line) { json.decode<Header>(line) == result }
  }

  var file = io.reader(lot_path(path, lot))
  first_line = file.read_line() else []
  header = json.decode<Header>(first_line) catch e {
    fail Problem { message: "{lot_file(lot)} is damaged: {e}" }
  }

  if header.lot != lot {
    fail Problem { message: "{lot_file(lot)} has lot {header.lot} in it" }
  }

  header
}

// Fails if the lot's file has lost or gained lines. It doesn't look at what they say.
pub fn Folder.check_whole(self, header: Header) {
  claim succeeds == any io.read(path, _) returned saved {
    path == lot_path(@path, header.lot)
      and saved.last() == '\n'
      and saved.count(byte => byte == '\n') == 1 + header.records
  }

  saved = io.read(lot_path(@path, header.lot))
  damaged = "{lot_file(header.lot)} is damaged"
  if not saved.ends_with("\n") {
    fail Problem { message: "{damaged}: it doesn't end with a newline" }
  }

  rows = saved.count(byte => byte == '\n') - 1
  if rows != header.records {
    records = header.records.with_noun("record", "records")
    fail Problem {
      message: "{damaged}: it has {rows.with_noun("result", "results")} for {records}",
    }
  }
}

pub fn Folder.publish(edit self, header: Header, release: Release) {
  proved require header.lot == @next_lot
  proved require header.follows(@inspection, @watched) and header.is_true_of(release)
  proved require header.has_test_samples_in(release)
  claim if succeeds {
    @next_lot == old @next_lot + 1 and @inspection == header.next_inspection
  }

  claim @headers == if succeeds { old @headers + [header] } else { old @headers }

  // The lot counts only once its file is saved, and no released file is ever replaced.
  claim never uses files except [io.save_new]
  claim if succeeds { io.save_new returned _ }
  claim before io.save_new(path, saved, _) {
    path == lot_path(old @path, header.lot) and saved == lot_text(header, release.rows).bytes
  }

  io.save_new(lot_path(@path, header.lot), lot_text(header, release.rows))
  @count(header)
}

// Whether the next lot's file is there, as it can be after `publish` has failed.
pub fn Folder.has_next_file(self) -> Bool { io.exists(lot_path(@path, @next_lot)) }

fn lot_text(header: Header, rows: [Row]) -> Text {
  claim result.bytes
    == json.encode(header).bytes + ['\n'] + rows.flat_map(row => json.encode(row).bytes + ['\n'])

  // A later run finds the same header in the first line.
  claim json.spells(result.bytes.cut('\n').0, header)

  var text = "{json.encode(header)}\n"
  for row in rows { text.add("{json.encode(row)}\n") }
  text
}

fn note_file(lot: Count) -> Text { "mismatch-{lot.zero_pad(6)}.json" }

fn Folder.note_path(self) -> Path { "{@path}/{note_file(@next_lot)}" }

// Returns none unless a mismatch has been found in the next lot.
pub fn Folder.read_note(self) -> MismatchNote? {
  // A note that can't be read is never taken for no note.
  claim if succeeds and result is none {
    io.read(@note_path()) failed io.Error { reason: :missing, .. }
  }

  claim if succeeds and result is some(note) {
    any io.read(path, _) returned saved {
      path == @note_path() and json.decode<MismatchNote>(saved) == note
    }
  }

  saved = io.read(@note_path()) catch io.Error { reason: :missing, .. } { return none }
  json.decode<MismatchNote>(saved) catch e {
    fail Problem { message: "{note_file(@next_lot)} is damaged: {e}" }
  }
}

// The first mismatch that's saved for a lot stays.
pub fn Folder.save_note(self, note: MismatchNote) {
  claim never uses files except [io.save_new]
  claim before io.save_new(path, saved, _) { path == @note_path() and json.means(saved, note) }
  claim if succeeds {
    io.save_new returned _ or io.save_new failed io.Error { reason: :exists, .. }
  }

  io.save_new(@note_path(), "{json.encode(note)}\n") catch io.Error { reason: :exists, .. } {}
}

// The results had the checks that the first line declares.
spec fn Header.is_true_of(self, release: Release) -> Bool {
  rows = release.rows
  sample_size = min(@inspection.sample_size, rows.size)
  @records == rows.size
    and @outcome == release.outcome
    and rows.count(row => row.checks.has(:sampled)) == sample_size
    and rows.map(row => row.checks.has(:sampled))
      == sample.draw(@seed, @lot, rows.size, sample_size)
    and every row in rows {
      if row.checks.has(:sampled) or @outcome is :mismatch { row.source is :reference }
    }
}

// Whatever this clean lot counted for went back to 0 exactly if it reached the count that's needed.
spec fn Header.eases_at(self, needed: Int) -> Bool {
  counts_for_a_test = any name, now in @test_inspection { @next_test_inspection.get(name) != now }
  (if @next_inspection != @inspection
      or (@records >= @inspection.sample_size and counts_for_a_test) {
    (@next_inspection.clean_lots == 0) == (@inspection.clean_lots + 1 >= needed)
  })
    and every name, now in @test_inspection {
      next = @next_test_inspection.get(name)
      next == now or ((next?.clean_lots else 0) == 0) == (now.clean_lots + 1 >= needed)
    }
}

// The reference checked the sample that the first line declares for each watched test.
spec fn Header.has_test_samples_in(self, release: Release) -> Bool {
  rows = release.rows
  sampled = rows.map(row => row.checks.has(:test_sampled))
  sample.is_drawn_by_test(sampled, @seed, @lot, rows.map(row => row.test), @test_inspection)
    and every row in rows {
      if row.checks.has(:test_sampled) { row.source is :reference }
    }
}

pub spec fn Header.is_repeated_by(self, input_name: Str, records_sha256: Str) -> Bool {
  @input != input_name and @records_sha256 == records_sha256
}

spec fn left_by(headers: [Header]) -> Inspection? { headers.last()?.next_inspection }

// The lots are numbered in order, and each took up the inspection that the one before it left.
spec fn is_unbroken(headers: [Header]) -> Bool {
  every at, header in headers {
    header.lot == at + 1 and header.own_sample_follows(left_by(headers[..at]))
  }
}

// How many lots were counted toward easing, since the last one that had a mismatch or eased.
pub spec fn counted_lots(headers: [Header]) -> Int {
  last = headers.last() else return 0
  (now, next) = (last.inspection, last.next_inspection)
  if last.outcome is :mismatch or next.sample_size != now.sample_size { return 0 }
  earlier = counted_lots(headers[..headers.size - 1])
  if next.clean_lots > now.clean_lots { earlier + 1 } else { earlier }
}

// How many lots were counted for this test, since the last one that had a mismatch, eased it or
// didn't watch it.
pub spec fn counted_lots_for(name: Str, headers: [Header]) -> Int {
  claim result >= 0

  last = headers.last() else return 0
  now = last.test_inspection.get(name) else return 0
  next = last.next_test_inspection.get(name) else return 0
  if last.outcome is :mismatch or next.sample_size != now.sample_size { return 0 }
  earlier = counted_lots_for(name, headers[..headers.size - 1])
  if next.clean_lots > now.clean_lots { earlier + 1 } else { earlier }
}

// The sampling that the program works out for a lot always passes a later run's check.
pub proof fn planned_lot_follows(
  header: Header,
  policy: Policy,
  earlier: Inspection?,
  watched: Watches,
  release: Release,
) {
  require header.inspection == inspection.resume(policy.sample_sizes, earlier)
  require header.records == release.rows.size
  require header.next_inspection
    == policy.after(header.inspection, header.records, header.outcome, release.has_checked_number())
  require identical(header.test_inspection, watches.resume(policy, watched))
  require identical(
    header.next_test_inspection,
    watches.after(policy, header.test_inspection, header.outcome, release.evidence),
  )
  claim header.follows(earlier, watched)

  now = header.test_inspection
  next = header.next_test_inspection
  rows = release.rows

  prove every name, watch in now {
    watches.records_needed(watch, header.outcome, next.get(name))
      <= rows.count(row => row.test == name)
  }

  tests_share_rows(now.keys(), rows)
  prove now.keys()
      .sum(name => i128(watches.records_needed(now[name], header.outcome, next.get(name))))
    <= now.keys().sum(name => rows.count(row => row.test == name))
  prove header.outcome is :mismatch or header.eases_at(policy.clean_lots_to_ease)
}

proof fn tests_share_rows(names: [Text], rows: [Row]) {
  require every j in 0..names.size {
    every i in 0..j { names[i] != names[j] }
  }

  claim names.sum(name => rows.count(row => row.test == name))
    == rows.count(row => names.has(row.test))

  if names.size > 0 { tests_share_rows(names[..names.size - 1], rows) }
}
