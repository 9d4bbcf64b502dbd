// Takes the lots through their checks one at a time, in input order.
import ./calculator { Calculator }
import ./folder { Folder, Header }
import ./input { Input, Line }
import ./inspection { Count, Inspection }
import ./lots { Lot, Release }
import ./plan { Plan }
import ./problem { Problem }
import ./records
import ./sample

pub data Job { plan: Plan, fast: Calculator, reference: Calculator, input_name: Text }

pub fn release_all(job: Job, edit source: Input, out: Folder) {
  var number: Count = 1, inspection = job.plan.policy.start()
  loop {
    header = release_next(job, edit source, out, number, inspection) catch e {
      fail Problem { message: "lot {number} isn't released: {e}" }
    }

    released = header else return
    (number, inspection) = (number + 1, released.next_inspection)
  }
}

// Returns none at the end of the input.
fn release_next(
  job: Job,
  edit source: Input,
  out: Folder,
  number: Count,
  inspection: Inspection,
) -> Header? {
  lines = source.next_lines(job.plan.lot_size)
  size = try Count.of(lines.size)
  var lot = calculate(job, lines, number, inspection)
  release = complete_checks(job, edit lot)
  header = Header {
    lot: number,
    input: job.input_name,
    records: size,
    records_sha256: input.digest(lines),
    plan_sha256: job.plan.sha256,
    seed: job.plan.seed,
    fast_command: job.fast.command,
    reference_command: job.reference.command,
    inspection,
    outcome: release.outcome,
    next_inspection: job.plan.policy.after(inspection, release.outcome),
  }

  out.publish(header, release)
  Console.print(summary(header, release))
  header
}

fn calculate(job: Job, lines: [Line], number: Count, inspection: Inspection) -> Lot {
  parsed = lines.map(line => records.parse(line.number, line.bytes, job.plan.tests))
  sampled =
    sample.draw(job.plan.seed, number, parsed.size, min(inspection.sample_size, parsed.size))
  Lot.new(parsed, job.fast.calculate(parsed), sampled)
}

// This takes one round for a clean lot. A mismatch makes the rest of the lot due, in a second.
fn complete_checks(job: Job, edit lot: Lot) -> Release {
  loop {
    if lot.release() is some(release) { return release }
    due = lot.unchecked()
    readings = job.reference.calculate(due.map(at => lot.entries[at].record))
    for index, at in due { lot.add_reference(at, readings[index]) }
  }
}

fn summary(header: Header, release: Release) -> Text {
  checked = release.rows.count(row => row.source is :reference)
  mismatches = release.rows.count(row => row.agreed == false)
  [
    "{folder.lot_file(header.lot)}: {header.records.with_noun("record", "records")}",
    "{checked} checked",
    mismatches.with_noun("mismatch", "mismatches"),
    "next sample {header.next_inspection.sample_size}",
  ].join(", ")
}
