// The release folder. Each released lot is one file in it, which appears whole or not at all.
//
// The same file has the inspection for the next lot. So one write both releases a lot and counts
// it, and a crash can't do one without the other.
import io
import json { Json }
import ./inspection { Count, Inspection, Outcome, Policy }
import ./lots { Release }
import ./problem { Problem }
import ./sample

// The first line of a lot's file. The results follow it, one to a line.
pub data Header {
  lot: Count,
  input: Text,
  records: Count,
  records_sha256: Text,
  plan_sha256: Text,
  seed: Int,
  fast_command: Text,
  reference_command: Text,
  inspection: Inspection,
  outcome: Outcome,
  next_inspection: Inspection,
}

pub Header is Json { is_saved = true }

// A note that a lot had a mismatch, at this line of its input. It has no results in it, since it's
// saved before the lot's checks are complete.
pub data Hold { input: Text, records: Count, line: Int }

pub Hold is Json { is_saved = true }

// `inspection` is what the lot numbered `next_lot` gets.
pub type Folder {
  path: Path,
  lock: io.Lock,
  pub readonly next_lot: Count,
  pub readonly inspection: Inspection,
}

// Creates the folder if it's missing, and keeps other runs out until the result is dropped.
pub fn Folder.open(path: Path, policy: Policy) -> Folder {
  io.make_folders(path)
  lock = io.lock("{path}/", 0s) catch io.Error { reason: :busy, .. } {
    fail Problem { message: "another run is using the release folder" }
  }

  // An earlier run may have been killed before its last lot was safely on the disk.
  io.sync(path)

  var opened = Folder { path, lock, next_lot: 1, inspection: policy.start() }
  if Count.of(count_lots(path)) is some(last) {
    opened.next_lot = last + 1
    opened.inspection = policy.resume(opened.header(last).next_inspection)
  }

  opened
}

pub fn lot_file(lot: Count) -> Text { "lot-{lot.zero_pad(6)}.jsonl" }

fn lot_number(name: Str) -> Count? {
  lot = try Count.of(try (try (try name.strip_prefix("lot-")).strip_suffix(".jsonl")).to_int())
  if name == lot_file(lot) { lot } else { none }
}

fn count_lots(path: Path) -> Int {
  numbers = io.list_names(path).filter_map(name => lot_number(name)).sorted()
  for at, number in numbers {
    if number != at + 1 {
      fail Problem { message: "{lot_file(at + 1)} is missing from the release folder" }
    }
  }

  numbers.size
}

pub fn Folder.header(self, lot: Count) -> Header {
  var file = io.reader("{@path}/{lot_file(lot)}")
  header = json.decode<Header>(file.read_line() else []) catch e {
    fail Problem { message: "{lot_file(lot)} is damaged: {e}" }
  }

  if header.lot != lot {
    fail Problem { message: "{lot_file(lot)} has lot {header.lot} in it" }
  }

  header
}

pub fn Folder.publish(edit self, header: Header, release: Release) {
  proved require header.lot == @next_lot and header.inspection == @inspection
  proved require header.is_true_of(release)
  claim if succeeds {
    @next_lot == old @next_lot + 1 and @inspection == header.next_inspection
  }

  var text = "{json.encode(header)}\n"
  for row in release.rows { text.add("{json.encode(row)}\n") }
  io.save_new("{@path}/{lot_file(header.lot)}", text)
  @next_lot += 1
  @inspection = header.next_inspection
}

fn Folder.hold_file(self) -> Text { "mismatch-{@next_lot.zero_pad(6)}.json" }

fn Folder.hold_path(self) -> Path { "{@path}/{@hold_file()}" }

// Returns none unless a mismatch has been found in the next lot.
pub fn Folder.hold(self) -> Hold? {
  // A note that can't be read is never taken for no note.
  claim if succeeds and result is none {
    io.read(@hold_path()) failed io.Error { reason: :missing, .. }
  }

  claim if succeeds and result is some(hold) {
    any io.read(path, _) returned saved {
      path == @hold_path() and json.decode<Hold>(saved) == hold
    }
  }

  saved = io.read(@hold_path()) catch io.Error { reason: :missing, .. } { return none }
  json.decode<Hold>(saved) catch e { fail Problem { message: "{@hold_file()} is damaged: {e}" } }
}

// The first mismatch that's saved for a lot stays.
pub fn Folder.save_hold(self, hold: Hold) {
  claim never uses files except [io.save_new]
  claim before io.save_new(path, saved, _) { path == @hold_path() and json.means(saved, hold) }
  claim if succeeds {
    io.save_new returned _ or io.save_new failed io.Error { reason: :exists, .. }
  }

  io.save_new(@hold_path(), "{json.encode(hold)}\n") catch io.Error { reason: :exists, .. } {}
}

// The results had the checks that the first line declares.
spec fn Header.is_true_of(self, release: Release) -> Bool {
  rows = release.rows
  sample_size = min(@inspection.sample_size, rows.size)
  @records == rows.size
    and @outcome == release.outcome
    and rows.count(row => row.checks.has(:sampled)) == sample_size
    and rows.map(row => row.checks.has(:sampled))
      == sample.draw(@seed, @lot, rows.size, sample_size)
    and every row in rows {
      if row.checks.has(:sampled) or @outcome is :mismatch { row.source is :reference }
    }
}
