// Words and prints the report of what's been released. These lines are the only record of a fast
// result that disagreed, so any that standard output doesn't take go to standard error.
import io
import json
import tasks
import ./folder { Folder }
import ./history { Header }
import ./lots { Lot, Release }
import ./watches { Evidence }

// How long standard output gets after a signal. The rest of the program's time is standard error's.
const stdout_grace = 1s

// All the lines that are printed for a released lot.
pub fn report(header: Header, lot: Lot, release: Release) -> Text {
  "{summary(header, release)}\n{test_lines(header, release.evidence)}{mismatch_lines(lot)}"
}

fn summary(header: Header, release: Release) -> Text {
  checked = release.rows.count(row => row.source is :reference)
  [
    "{folder.lot_file(header.lot)}: {header.records.with_noun("record", "records")}",
    "{checked} checked",
    header.outcome.name,
    "next sample {header.next_inspection.sample_size}",
  ].join(", ")
}

// The header has its watched tests in byte order of their names.
fn test_lines(header: Header, evidence: Evidence) -> Text {
  var lines = ""
  for name, _ in header.test_inspection {
    found = evidence.tests.get(name) else continue
    facts = [
      found.records.with_noun("record", "records"),
      "{found.checked} checked",
      "{found.disagreed} disagreed",
      "next sample {header.next_test_inspection.get(name)?.sample_size else 0}",
    ]
    lines.add("  test {json.quote(name)}: {facts.join(", ")}\n")
  }

  lines
}

// The lot's file has no fast result for these records, so this is where an investigation finds
// them.
fn mismatch_lines(lot: Lot) -> Text {
  var lines = ""
  for entry in lot.entries {
    if entry.reference is some(reference) and not entry.agrees_with(reference) {
      results = "fast {json.quote(entry.fast.text)}, reference {json.quote(reference.text)}"
      lines.add("  line {entry.record.line}, {json.quote(entry.record.id)}: {results}\n")
    }
  }

  lines
}

// Fails unless standard output took all of the lines.
pub fn print(lines: Str) {
  claim never uses Console except [Stdout.write_unbuffered, io.write_stdout]
  claim if fails { Stderr.write called }
  claim if succeeds { Stdout.write_unbuffered returned :done }

  var outcome = Stdout.write_unbuffered(lines, stdout_grace.ms())

  // A signal came before any of it was written.
  if outcome is :canceled {
    outcome = tasks.uncanceled(stdout_grace, () => Stdout.write_unbuffered(lines, 0))
  }

  if outcome is :done { return }
  written = if outcome is :torn(size) { size } else { 0 }
  is_rescued = Stderr.write(unprinted(lines, written)) is :done
  if outcome is :failed(reason) { fail io.Error { path: "standard output", reason } }

  // With no standard error, keep trying standard output until the signal ends the program.
  if not is_rescued {
    tasks.uncanceled(forever, () => io.write_stdout(lines.bytes[written..]))
  }

  fail io.Error { path: "standard output", reason: :canceled }
}

// A save can fail after the lot's file has its name, and the next run then skips the lot. Returns
// whether that's known to have happened.
pub fn print_if_released(report: Str, out: Folder) -> Bool {
  is_released = out.has_next_file() catch _ {
    io.print_error(report.trim_end())
    return false
  }

  // If this fails too, the lines go to standard error, and the save's failure is the one to give.
  if is_released {
    print(report) catch _ {}
  }

  is_released
}

// Returns the lines that aren't whole in the first `written` bytes. The first line is always among
// them, since it names the lot, and if both streams are one, it ends the line that was cut.
fn unprinted(lines: [u8], written: Int) -> List<u8> {
  first_end = lines.find_or_end('\n')
  printed_end = lines[..written].find_last('\n') else first_end
  concat([lines[..first_end], lines[printed_end..]])
}
