// Takes the lots through their checks one at a time, in input order.
import json
import ./checks
import ./folder { Folder, MismatchNote }
import ./history { Header }
import ./input { Input, Line }
import ./job { Job }
import ./lots { Lot, Release }
import ./output
import ./problem { Problem }
import ./publishing
import ./sampling

pub fn release_all(job: Job, edit source: Input, edit out: Folder) {
  proved require out.history.input_name == job.input_name

  // A print that fails has to stop the run, and `Console` doesn't say when one does.
  claim never uses Console except [output.print]

  // A run that sees its input change fails.
  claim if succeeds { Input.has_changed never returned true }

  skip_released(job.input_name, edit source, out)
  loop {
    has_released = release_next(job, edit source, edit out) catch e {
      fail Problem { message: "stopped at lot {out.next_lot()}: {e}" }
    }

    if not has_released { return }
  }
}

// Reads past the records that earlier runs released from this input, which must be unchanged.
fn skip_released(input_name: Str, edit source: Input, out: Folder) {
  // The input still has every record that the folder counts.
  claim if succeeds {
    every Input.next_lines(_, count) returned lines { lines.size == count }
  }

  // The run goes on only if the file of each lot that it skips is whole.
  claim if succeeds {
    after Folder.header returned header {
      if header.input == input_name { Folder.check_whole(_, header) returned _ }
    }
  }

  var skipped = 0
  for lot in 1..out.next_lot() {
    header = out.header(lot)
    if header.input != input_name { continue }
    lines = source.next_lines(header.records)
    if lines.size != header.records or input.digest(lines) != header.records_sha256 {
      changed = "the input {json.quote(input_name)} no longer has the records of lot {lot}"
      fail Problem { message: "{changed}. If these are new records, give them another --name" }
    }

    out.check_whole(header)
    skipped += header.records
  }

  if skipped > 0 {
    output.print("already released: {skipped.with_noun("record", "records")}\n")
  }
}

// Returns false at the end of the input.
fn release_next(job: Job, edit source: Input, edit out: Folder) -> Bool {
  proved require out.history.input_name == job.input_name

  // The run goes on to more lines only once it has published those that it read, as one lot.
  claim Input.next_lines.calls.size <= 1 and Folder.publish.calls.size <= 1
  claim if succeeds { result == (Folder.publish returned _) }

  // What's published is those lines, with each command's answers for them.
  claim before Folder.publish(_, header, release) {
    last Input.next_lines returned lines
      and header.records_sha256 == input.digest(lines)
      and checks.is_release_of(job, release, lines)
  }

  // Once the input is seen to have changed, no lot is released, and the run goes no further.
  claim before Folder.publish(_, _, _) { Input.has_changed never returned true }
  claim if succeeds { Input.has_changed never returned true }

  // A mismatch that an earlier run saved reaches its lot, and no other records take their place.
  claim before Folder.publish(into, header, release) {
    last Folder.read_note(asked) returned saved
      and asked.next_lot() == into.next_lot()
      and (if saved is some(note) { honors(note, header, release) })
  }

  claim before checks.complete(_, lot, _) {
    last Folder.read_note returned saved
      and (every entry in lot.entries { entry.is_disputed == (saved is not none) })
      and (if saved is some(note) and note.ids_sha256 is some(ids) { lot.ids_sha256() == ids })
  }

  // A mismatch that this run saved reaches its lot too, whatever a later try answered.
  claim before Folder.publish(_, header, _) {
    header.outcome is :mismatch or Folder.save_note never called
  }

  // No lot repeats one of another input, unless its mismatch was already saved.
  claim before Folder.publish(into, header, _) {
    last Folder.read_note returned saved and every earlier in into.history.headers {
      if saved is none and earlier.input != header.input {
        earlier.records_sha256 != header.records_sha256
      }
    }
  }

  // So the claims on these functions cover every start of a command, every save and every print.
  claim never uses programs except [checks.ask_fast, checks.ask_reference]
  claim checks.ask_fast.calls.size <= 1
  claim never uses Folder.publish except [publishing.publish]
  claim never uses output.print except [publishing.publish]

  saved = out.read_note()
  lines = if saved is some(note) {
    noted_lines(note, job.input_name, edit source)
  } else {
    source.next_lines(job.plan.policy.lot_size)
  }

  if lines.is_empty() { return false }
  records_sha256 = input.digest(lines)
  if saved is none { refuse_repeat(records_sha256, out) }

  now = sampling.resume(job.plan.policy, out.history)
  var lot = checks.begin(job, lines, out.next_lot(), now, is_disputed: saved is not none)
  if saved is some(note) { refuse_other_records(note, lot) }
  release = checks.complete(job, edit lot, out)

  // The reference's answers left the records and their fast results as they were.
  prove checks.is_calculated_from(job, lot, lines)
  prove checks.has_own_references(job, lot) and lot.release() == release
  publishing.publish(job, now, records_sha256, lot, release, edit out)
  true
}

// A lot with a mismatch keeps its place and its size, so that its records can't end up in another.
fn noted_lines(note: MismatchNote, input_name: Str, edit source: Input) -> List<Line> {
  if note.input == input_name {
    lines = source.next_lines(note.records)
    if lines.size == note.records { return lines }
  }

  records = "{note.records.with_noun("record", "records")} of {json.quote(note.input)}"
  fail Problem { message: "it had a mismatch, so its {records} must be released first" }
}

fn refuse_other_records(note: MismatchNote, lot: Lot) {
  if note.ids_sha256 is some(ids) and ids != lot.ids_sha256() {
    fail Problem {
      message: "it had a mismatch, so its records must keep their ids, their tests and their order",
    }
  }
}

fn refuse_repeat(records_sha256: Str, out: Folder) {
  claim fails == any header in out.history.headers {
    header.is_repeated_by(out.history.input_name, records_sha256)
  }

  lot = out.history.repeated_lot(records_sha256) else return
  name = json.quote(out.header(lot).input)
  released = "its records were already released in {folder.lot_file(lot)}, from the input {name}"
  fail Problem { message: "{released}. --name {name} carries that input on" }
}

// The lot is a mismatch, for each of its tests too, and has the note's input and size.
spec fn honors(note: MismatchNote, header: Header, release: Release) -> Bool {
  header.outcome is :mismatch
    and header.input == note.input
    and header.records == note.records
    and every row in release.rows { release.evidence.about(row.test).is_disputed }
}
