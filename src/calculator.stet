// Runs the fast command or the reference command on some records.
//
// Each call starts the command afresh. Its answers can be released only if it exits with 0, which a
// process that was kept running between lots couldn't tell us.
import exec
import net
import tasks
import ./limits { Reading }
import ./records { Record }

// `role` is "fast" or "reference", and `command` is the operator's shell line.
pub data Calculator { role: Text, command: Text, timeout: Duration }

// `answers` has those that the command did give, by position. They can show a mismatch, but they're
// never released.
pub data Failure { message: Text, answers: List<Reading?> }

pub Failure is Shown {
  fn text(self) -> Text { @message }
}

// How long a command has to clean up, between SIGTERM and SIGKILL.
pub const grace = 2s

// How much longer than the records the answers may be, on average. It stops a runaway command from
// filling the memory.
const spare_bytes_per_answer = 4096

pub fn Calculator.calculate(self, asked: [Record]) -> List<Reading> {
  claim if succeeds { result.size == asked.size }
  claim exec.run.calls.size <= 1

  // The readings are what this command printed for these records, each on its own record's line.
  claim if succeeds {
    any Calculator.run(ran, given, _) returned ended {
      ran == self
        and given == records.to_lines(asked)
        and ended.output_if_ok() is some(output)
        and records.are_answers(result, asked, output)
    }
  }

  input = records.to_lines(asked)
  run = @run(input, input.size + asked.size * spare_bytes_per_answer)
  output = run.output_if_ok() else fail @failure(describe(run.status), asked, run.unchecked_output)
  records.parse_answers(asked, output) catch e { fail @failure(e.message, asked, output) }
}

// This writes the input itself, since `exec.run` gives no grace to a command whose input it hasn't
// finished writing. It carries on while the command is being stopped, so that no record is cut.
fn Calculator.run(self, input: Str, max_output_bytes: Int) -> exec.RunResult {
  // The output counts only if it's whole, and the command exited with 0.
  claim if result.output_if_ok() is some(output) {
    any exec.run returned ran { ran.status is :exited(0) and ran.output_if_ok() == output }
  }

  // These records are sent once, down the pipe that the command reads.
  claim if result.output_if_ok() is not none { Net.write called }
  claim before Net.write(to, sent) {
    sent == input.bytes
      and Net.write never called
      and last Exec.pipe returned :ok(_, end)
      and end.id() == to.id()
  }

  claim before Calculator.run_on(_, from, _) {
    last Exec.pipe returned :ok(end, _) and end.id() == from.id()
  }

  // Its input doesn't end until all of it was sent, or the command has ended.
  claim before end_input(_) { Net.write returned :sent or Calculator.run_on returned _ }
  claim never uses Net.close except [end_input, exec.run]

  (read_end, write_end) = match Exec.pipe() {
    :ok(reader, writer) => (reader, writer)
    :failed(cause) => return exec.RunResult { status: :failed(cause) }
  }

  (ended, _) = tasks.all(
    () => {
      ran = @run_on(read_end, max_output_bytes)
      end_input(write_end)  // This ends a write that the command left unread.
      ran
    },
    () => tasks.uncanceled(forever, () => {
      if Net.write(write_end, input.bytes) is :sent { end_input(write_end) }
    }),
  )

  ended
}

fn end_input(write_end: net.Conn) { Net.close(write_end) }

fn Calculator.run_on(self, input: net.Conn, max_output_bytes: Int) -> exec.RunResult {
  // In a tree, all that the command starts ends with it, even if this program is killed.
  start = exec.Start {
    input: :conn(input.id()),
    error: :inherit,
    group: :tree(0s),
    input_permit: exec.any_input(),
  }

  exec.run(
    exec.any_program("/bin/sh", ["-c", "--", @command]),
    start,
    timeout: @timeout,
    max_output_bytes: max_output_bytes,
    stop: exec.StopOptions { grace },
  ) catch e {
    e.result
  }
}

fn Calculator.failure(self, reason: Str, asked: [Record], output: [u8]) -> Failure {
  Failure {
    message: "the {@role} command failed: {reason}",
    answers: records.finished_answers(asked, output),
  }
}

fn describe(status: exec.ExitStatus) -> Text {
  match status {
    :exited(0) => "it left a process running, so its output may be incomplete"
    :exited(code) => "it exited with {code}"
    :killed(signal) => "it was killed by signal {signal}"
    :timed_out => "it took too long"
    :too_large => "it wrote too much"
    :needs_terminal => "it tried to use the terminal"
    :canceled => "it was stopped"
    :not_runnable => "/bin/sh can't be run"
    :failed(cause) => "it couldn't be run: {cause}"
  }
}

// A run of this command gave this reading for this record.
pub spec fn Calculator.has_answered(self, record: Record, reading: Reading) -> Bool {
  any Calculator.calculate(ran, asked) returned readings {
    ran == self and any at, each in asked { each == record and readings.get(at) == reading }
  }
}
