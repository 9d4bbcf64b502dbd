// Prints what's been released. These lines are the only record of a fast result that disagreed, so
// any that standard output doesn't take go to standard error.
import io
import tasks

// How long standard output gets after a signal. The rest of the program's time is standard error's.
const stdout_grace = 1s

// Fails unless standard output took all of the lines.
pub fn print(lines: Str) {
  claim never uses Console except [Stdout.write_unbuffered, io.write_stdout]
  claim if fails { Stderr.write called }
  claim if succeeds { Stdout.write_unbuffered returned :done }

  var outcome = Stdout.write_unbuffered(lines, stdout_grace.ms())

  // A signal came before any of it was written.
  if outcome is :canceled {
    outcome = tasks.uncanceled(stdout_grace, () => Stdout.write_unbuffered(lines, 0))
  }

  if outcome is :done { return }
  written = if outcome is :torn(size) { size } else { 0 }
  is_rescued = Stderr.write(unprinted(lines, written)) is :done
  if outcome is :failed(reason) { fail io.Error { path: "standard output", reason } }

  // With no standard error, keep trying standard output until the signal ends the program.
  if not is_rescued {
    tasks.uncanceled(forever, () => io.write_stdout(lines.bytes[written..]))
  }

  fail io.Error { path: "standard output", reason: :canceled }
}

// Returns the lines that aren't whole in the first `written` bytes. The first line is always among
// them, since it names the lot, and if both streams are one, it ends the line that was cut.
fn unprinted(lines: [u8], written: Int) -> List<u8> {
  first_end = lines.find_or_end('\n')
  printed_end = lines[..written].find_last('\n') else first_end
  concat([lines[..first_end], lines[printed_end..]])
}
