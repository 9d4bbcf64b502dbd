// The release folder. Each released lot is one file in it, which appears whole or not at all.
//
// The same file has the inspection for the next lot. So one write both releases a lot and counts
// it, and a crash can't do one without the other.
import io
import json { Json }
import ./history { Header, History }
import ./inspection { Count }
import ./lots { Release, Row }
import ./problem { Problem }
import ./sampling

// A note that a lot had a mismatch, at this line of its input. It has no results in it, since it's
// saved before the lot's checks are complete. Notes from older builds have no `ids_sha256`.
pub data MismatchNote { input: Text, records: Count, line: Int, ids_sha256: Text? }

pub MismatchNote is Json { is_saved = true }

// `lock` keeps other runs out for as long as it's kept. `history` has every lot whose file is here.
pub type Folder { path: Path, lock: io.Lock, pub readonly history: History }

// Creates the folder if it's missing, and keeps other runs out until the result is dropped.
pub fn Folder.open(path: Path, input_name: Str) -> Folder {
  claim never uses files except [files.read, io.make_folders, io.lock, io.sync]
  claim if succeeds { result.history.input_name == input_name }
  claim if succeeds {
    (any count_lots(from) returned count { from == path and count == result.history.headers.size })
      and every header in result.history.headers {
        any read_header(from, _) returned found { from == path and found == header }
      }
  }

  io.make_folders(path)
  lock = io.lock("{path}/", 0s) catch io.Error { reason: :busy, .. } {
    fail Problem { message: "another run is using the release folder" }
  }

  // An earlier run may have been killed before its last lot was safely on the disk.
  io.sync(path)

  var earlier = History.new(input_name)
  for _ in 0..count_lots(path) {
    header = read_header(path, earlier.next_lot)
    if not earlier.accepts(header) {
      fail Problem {
        message: "the sampling in {lot_file(header.lot)} doesn't follow from the lots so far",
      }
    }

    earlier.add(header)
  }

  Folder { path, lock, history: earlier }
}

pub fn Folder.next_lot(self) -> Count { @history.next_lot }

pub fn lot_file(lot: Count) -> Text { "lot-{lot.zero_pad(6)}.jsonl" }

fn lot_path(folder: Path, lot: Count) -> Path { "{folder}/{lot_file(lot)}" }

// Returns the lot that `file_of` gives this name to, if there is one.
fn lot_number(name: Str, file_of: fn(Count) -> Text) -> Count? {
  (digits, _) = (try name.cut('-').1).cut('.')
  lot = try Count.of(try digits.to_int())
  if name == file_of(lot) { lot } else { none }
}

fn count_lots(path: Path) -> Int {
  names = io.list_names(path)
  released = names.filter_map(name => lot_number(name, lot_file)).sorted()
  var count = 0
  while count < released.size and released[count] == count + 1 { count += 1 }

  // A note of a lot's mismatch also shows that the lots before it were released.
  noted = names.filter_map(name => lot_number(name, note_file))
  if count < released.size or noted.any(lot => lot > count + 1) {
    fail Problem { message: "{lot_file(count + 1)} is missing from the release folder" }
  }

  count
}

pub fn Folder.header(self, lot: Count) -> Header { read_header(@path, lot) }

fn read_header(path: Path, lot: Count) -> Header {
  claim if succeeds { result.lot == lot }
  claim before io.reader(file) { file == lot_path(path, lot) }
  claim io.Reader.read_line.calls.size <= 1
  claim if succeeds {
    any io.Reader.read_line returned some(line) { json.decode<Header>(line) == result }
  }

  var file = io.reader(lot_path(path, lot))
  first_line = file.read_line() else []
  header = json.decode<Header>(first_line) catch e {
    fail Problem { message: "{lot_file(lot)} is damaged: {e}" }
  }

  if header.lot != lot {
    fail Problem { message: "{lot_file(lot)} has lot {header.lot} in it" }
  }

  header
}

// Fails if the lot's file has lost or gained lines. It doesn't look at what they say.
pub fn Folder.check_whole(self, header: Header) {
  claim succeeds == any io.read(path, _) returned saved {
    path == lot_path(@path, header.lot)
      and saved.last() == '\n'
      and saved.count(byte => byte == '\n') == 1 + header.records
  }

  saved = io.read(lot_path(@path, header.lot))
  damaged = "{lot_file(header.lot)} is damaged"
  if not saved.ends_with("\n") {
    fail Problem { message: "{damaged}: it doesn't end with a newline" }
  }

  rows = saved.count(byte => byte == '\n') - 1
  if rows != header.records {
    records = header.records.with_noun("record", "records")
    fail Problem {
      message: "{damaged}: it has {rows.with_noun("result", "results")} for {records}",
    }
  }
}

pub fn Folder.publish(edit self, header: Header, release: Release) {
  proved require header.lot == @next_lot() and @history.accepts(header)
  proved require header.records == release.rows.size and header.outcome == release.outcome
  proved require sampling.declared_by(header).is_checked_in(release, header.seed, header.lot)
  claim if succeeds {
    @history.next_lot == old @history.next_lot + 1 and @history.inspection == header.next_inspection
  }

  claim @history.headers
    == if succeeds { old @history.headers + [header] } else { old @history.headers }

  // The lot counts only once its file is saved, and no released file is ever replaced.
  claim never uses files except [io.save_new]
  claim if succeeds { io.save_new returned _ }
  claim before io.save_new(path, saved, _) {
    path == lot_path(old @path, header.lot) and saved == lot_text(header, release.rows).bytes
  }

  io.save_new(lot_path(@path, header.lot), lot_text(header, release.rows))
  @history.add(header)
}

// Whether the next lot's file is there, as it can be after `publish` has failed.
pub fn Folder.has_next_file(self) -> Bool { io.exists(lot_path(@path, @next_lot())) }

fn lot_text(header: Header, rows: [Row]) -> Text {
  claim result.bytes
    == json.encode(header).bytes + ['\n'] + rows.flat_map(row => json.encode(row).bytes + ['\n'])

  // A later run finds the same header in the first line.
  claim json.spells(result.bytes.cut('\n').0, header)

  var text = "{json.encode(header)}\n"
  for row in rows { text.add("{json.encode(row)}\n") }
  text
}

fn note_file(lot: Count) -> Text { "mismatch-{lot.zero_pad(6)}.json" }

fn Folder.note_path(self) -> Path { "{@path}/{note_file(@next_lot())}" }

// Returns none unless a mismatch has been found in the next lot.
pub fn Folder.read_note(self) -> MismatchNote? {
  // A note that can't be read is never taken for no note.
  claim if succeeds and result is none {
    io.read(@note_path()) failed io.Error { reason: :missing, .. }
  }

  claim if succeeds and result is some(note) {
    any io.read(path, _) returned saved {
      path == @note_path() and json.decode<MismatchNote>(saved) == note
    }
  }

  saved = io.read(@note_path()) catch io.Error { reason: :missing, .. } { return none }
  json.decode<MismatchNote>(saved) catch e {
    fail Problem { message: "{note_file(@next_lot())} is damaged: {e}" }
  }
}

// The first mismatch that's saved for a lot stays.
pub fn Folder.save_note(self, note: MismatchNote) {
  claim never uses files except [io.save_new]
  claim before io.save_new(path, saved, _) { path == @note_path() and json.means(saved, note) }
  claim if succeeds {
    io.save_new returned _ or io.save_new failed io.Error { reason: :exists, .. }
  }

  io.save_new(@note_path(), "{json.encode(note)}\n") catch io.Error { reason: :exists, .. } {}
}
