// Takes the lots through their checks one at a time, in input order.
import json
import ./checks
import ./folder { Folder, MismatchNote }
import ./history { Header }
import ./input { Input, Line }
import ./inspection { Count }
import ./job { Job }
import ./output
import ./problem { Problem }
import ./watches

pub fn release_all(job: Job, edit source: Input, edit out: Folder) {
  proved require out.history.input_name == job.input_name

  // A print that fails has to stop the run, and `Console` doesn't say when one does.
  claim never uses Console except [output.print]

  // A run that sees its input change fails.
  claim if succeeds { Input.has_changed never returned true }

  skip_released(job.input_name, edit source, out)
  loop {
    has_released = release_next(job, edit source, edit out) catch e {
      fail Problem { message: "stopped at lot {out.next_lot()}: {e}" }
    }

    if not has_released { return }
  }
}

// Reads past the records that earlier runs released from this input, which must be unchanged.
fn skip_released(input_name: Str, edit source: Input, out: Folder) {
  // The input still has every record that the folder counts.
  claim if succeeds {
    every Input.next_lines(_, count) returned lines { lines.size == count }
  }

  // The run goes on only if the file of each lot that it skips is whole.
  claim if succeeds {
    after Folder.header returned header {
      if header.input == input_name { Folder.check_whole(_, header) returned _ }
    }
  }

  var skipped = 0
  for lot in 1..out.next_lot() {
    header = out.header(lot)
    if header.input != input_name { continue }
    lines = source.next_lines(header.records)
    if lines.size != header.records or input.digest(lines) != header.records_sha256 {
      changed = "the input {json.quote(input_name)} no longer has the records of lot {lot}"
      fail Problem { message: "{changed}. If these are new records, give them another --name" }
    }

    out.check_whole(header)
    skipped += header.records
  }

  if skipped > 0 {
    output.print("already released: {skipped.with_noun("record", "records")}\n")
  }
}

// Returns false at the end of the input.
fn release_next(job: Job, edit source: Input, edit out: Folder) -> Bool {
  proved require out.history.input_name == job.input_name

  // Each lot is released with the inspection that the one before it left, and leaves the next its
  // own.
  claim before Folder.publish(into, header, release) {
    header.inspection == inspection.resume(job.plan.policy.sample_sizes, into.history.inspection)
      and header.next_inspection == job.plan.policy.after(
        header.inspection,
        header.records,
        release.outcome,
        release.has_checked_number(),
      )
  }

  // Sampling eases only after the declared number of counted lots with no mismatch among or between
  // them, whichever runs released them. Neither a restart nor a new plan lowers it.
  claim before Folder.publish(into, header, _) {
    (if into.history.headers.last() is some(previous) {
      header.inspection.sample_size >= previous.next_inspection.sample_size
    })
      and (if header.next_inspection.sample_size < header.inspection.sample_size {
        header.outcome is :clean
          and history.counted_lots(into.history.headers) + 1 >= job.plan.policy.clean_lots_to_ease
      })
  }

  // A lot eases sampling, or brings that closer, only if it fills its sample or is a full lot.
  claim before Folder.publish(_, header, _) {
    if header.next_inspection.sample_size < header.inspection.sample_size
        or header.next_inspection.clean_lots > header.inspection.clean_lots {
      header.records >= min(header.inspection.sample_size, job.plan.policy.lot_size)
    }
  }

  // Sampling never eases, no watch ends, and neither comes closer, on a lot in which no number was
  // compared for it.
  claim before Folder.publish(_, header, release) {
    if header.outcome is :clean and header.next_inspection != header.inspection {
      any row in release.rows { row.is_compared_number() }
    }
  }

  claim before Folder.publish(_, header, release) {
    every name, now in header.test_inspection {
      if header.outcome is :clean and header.next_test_inspection.get(name) != now {
        any row in release.rows { row.test == name and row.is_compared_number() }
      }
    }
  }

  // A lot watches each test that the plan declares or the lot before it left, at no smaller size.
  claim before Folder.publish(into, header, _) {
    (every name, sizes in job.plan.policy.test_sample_sizes {
      header.test_inspection.get(name) is some(watch) and watch.sample_size >= sizes[0]
    })
      and (if into.history.headers.last() is some(previous) {
        every name, left in previous.next_test_inspection {
          header.test_inspection.get(name) is some(watch) and watch.resumes(left)
        }
      })
  }

  // Only the plan changes them before a lot, and only its results and any note change them after.
  claim before Folder.publish(into, header, release) {
    last Folder.read_note returned saved
      and header.test_inspection == watches.resume(job.plan.policy, into.history.watched)
      and header.next_test_inspection
        == watches.after(job.plan.policy, header.test_inspection, release.outcome, release.evidence)
      and (if saved is not none {
        every row in release.rows { release.evidence.about(row.test).is_disputed }
      })
  }

  // A test's sampling eases or ends only after the declared number of lots were counted for it,
  // with no mismatch among or between them, whichever runs and plans released them.
  claim before Folder.publish(into, header, _) {
    every name, now in header.test_inspection {
      if (header.next_test_inspection.get(name)?.sample_size else 0) < now.sample_size {
        header.outcome is :clean
          and history.counted_lots_for(name, into.history.headers) + 1
            >= job.plan.policy.clean_lots_to_ease
      }
    }
  }

  // A clean lot changes nothing for a test unless it has enough records to fill that test's sample.
  claim before Folder.publish(_, header, release) {
    every name, now in header.test_inspection {
      if header.outcome is :clean and header.next_test_inspection.get(name) != now {
        release.rows.count(row => row.test == name) >= now.sample_size
      }
    }
  }

  // What's published is the lines that were just read, with each command's answers for those lines.
  claim before Folder.publish(_, header, release) {
    last Input.next_lines returned lines and any checks.complete(_, checked, _) returned cleared {
      cleared == release
        and checked.release() == release
        and header.records_sha256 == input.digest(lines)
        and checks.is_calculated_from(job, checked, lines)
        and checks.has_own_references(job, checked)
    }
  }

  // Once the input is seen to have changed, no lot is released, and the run goes no further.
  claim before Folder.publish(_, _, _) { Input.has_changed never returned true }
  claim if succeeds { Input.has_changed never returned true }

  // Nothing is printed about a lot until it's released, and then it is, even if its save failed.
  claim before output.print(_) {
    Folder.publish returned _ or Folder.has_next_file returned true
  }

  claim after Folder.publish returned _ { output.print called }
  claim after Folder.publish failed e { e.reason is :exists or Folder.has_next_file called }
  claim after Folder.has_next_file returned true { output.print called }

  // The run goes on to more lines only once it has published those that it read, as one lot.
  claim Input.next_lines.calls.size <= 1 and Folder.publish.calls.size <= 1
  claim if succeeds { result == (Folder.publish returned _) }

  // A mismatch that an earlier run saved reaches its lot, which keeps its input and its size.
  claim before Folder.publish(into, header, _) {
    last Folder.read_note(asked) returned saved
      and asked.next_lot() == into.next_lot()
      and (if saved is some(noted) {
        header.outcome is :mismatch
          and header.input == noted.input
          and header.records == noted.records
      })
  }

  // No lot repeats one of another input, unless its mismatch was already saved.
  claim before Folder.publish(into, header, _) {
    last Folder.read_note returned saved and every earlier in into.history.headers {
      if saved is none and earlier.input != header.input {
        earlier.records_sha256 != header.records_sha256
      }
    }
  }

  // A mismatch that this run saved reaches its lot too, whatever a later try answered.
  claim before Folder.publish(_, header, _) {
    header.outcome is :mismatch or Folder.save_note never called
  }

  // So the limits on tries in `ask_fast` and `ask_reference` cover every start of a command.
  claim never uses programs except [checks.ask_fast, checks.ask_reference]
  claim checks.ask_fast.calls.size <= 1

  // No other records take the place of those that had the mismatch.
  claim before checks.complete(_, lot, _) {
    last Folder.read_note returned saved
      and (if saved is some(noted) and noted.ids_sha256 is some(ids) { lot.ids_sha256() == ids })
  }

  note = out.read_note()
  lines = if note is some(noted) {
    noted_lines(noted, job.input_name, edit source)
  } else {
    source.next_lines(job.plan.policy.lot_size)
  }

  size = Count.of(lines.size) else return false
  records_sha256 = input.digest(lines)
  if note is none { refuse_repeat(records_sha256, out) }
  now = inspection.resume(job.plan.policy.sample_sizes, out.history.inspection)
  watched = watches.resume(job.plan.policy, out.history.watched)
  var lot = checks.begin(job, lines, out, now, watched, is_disputed: note is not none)
  if note is some(noted) and noted.ids_sha256 is some(ids) and ids != lot.ids_sha256() {
    fail Problem {
      message: "it had a mismatch, so its records must keep their ids, their tests and their order",
    }
  }

  spec drawn = lot.entries
  release = checks.complete(job, edit lot, out)
  prove checks.is_calculated_from(job, lot, lines)
  prove checks.has_own_references(job, lot) and lot.release() == release
  prove release.rows.map(row => row.checks.has(:sampled)) == drawn.map(entry => entry.is_sampled)
  prove release.rows.count(row => row.checks.has(:sampled))
    == drawn.count(entry => entry.is_sampled)
  prove release.rows.map(row => row.checks.has(:test_sampled))
    == drawn.map(entry => entry.is_test_sampled)
  prove release.rows.map(row => row.test) == drawn.map(entry => entry.record.test)
  prove every row in release.rows {
    if row.checks.has(:test_sampled) { row.source is :reference }
  }

  header = Header {
    lot: out.next_lot(),
    input: job.input_name,
    records: size,
    records_sha256,
    plan_sha256: job.plan.sha256,
    seed: job.plan.seed,
    fast_command: job.fast.command,
    reference_command: job.reference.command,
    inspection: now,
    outcome: release.outcome,
    next_inspection: job.plan.policy.after(
      now,
      size,
      release.outcome,
      release.has_checked_number(),
    ),
    test_inspection: watched,
    next_test_inspection: watches.after(
      job.plan.policy, watched, release.outcome, release.evidence,
    ),
  }

  proof history.planned_lot_follows(header, job.plan.policy, out.history, release)
  report = output.report(header, lot, release)
  out.publish(header, release) catch e {
    if e.reason is :exists or not output.print_if_released(report, out) { fail e }
    fail Problem { message: "it was released, but may not survive a power loss: {e}" }
  }

  output.print(report)
  true
}

// A lot with a mismatch keeps its place and its size, so that its records can't end up in another.
fn noted_lines(note: MismatchNote, input_name: Str, edit source: Input) -> List<Line> {
  if note.input == input_name {
    lines = source.next_lines(note.records)
    if lines.size == note.records { return lines }
  }

  records = "{note.records.with_noun("record", "records")} of {json.quote(note.input)}"
  fail Problem { message: "it had a mismatch, so its {records} must be released first" }
}

fn refuse_repeat(records_sha256: Str, out: Folder) {
  claim fails == any header in out.history.headers {
    header.is_repeated_by(out.history.input_name, records_sha256)
  }

  lot = out.history.repeated_lot(records_sha256) else return
  name = json.quote(out.header(lot).input)
  released = "its records were already released in {folder.lot_file(lot)}, from the input {name}"
  fail Problem { message: "{released}. --name {name} carries that input on" }
}
