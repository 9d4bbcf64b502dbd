// Runs the fast command or the reference command on some records.
//
// Each call starts the command afresh. Its answers count only once it has exited with 0, which a
// process that was kept running between lots couldn't tell us.
import exec
import ./limits { Reading }
import ./problem { Problem }
import ./records { Record }

// `role` is "fast" or "reference", and `command` is the operator's shell line.
pub data Calculator { role: Text, command: Text, timeout: Duration }

// How long a command has to clean up, between SIGTERM and SIGKILL.
pub const grace = 2s

// How much longer than the records the answers may be, on average. It stops a runaway command from
// filling the memory.
const spare_bytes_per_answer = 4096

pub fn Calculator.calculate(self, asked: [Record]) -> List<Reading> {
  claim if succeeds { result.size == asked.size }

  // The readings are what this command printed for these records, each on its own record's line.
  claim if succeeds {
    any Calculator.run(ran, given, _) returned output {
      ran == self
        and given == records.to_lines(asked)
        and records.are_answers(result, asked, output)
    }
  }

  input = records.to_lines(asked)
  output = @run(input, input.size + asked.size * spare_bytes_per_answer)
  records.parse_answers(asked, output) catch e { fail @problem(e.message) }
}

fn Calculator.run(self, input: Str, max_output_bytes: Int) -> List<u8> {
  // The output counts only if it's whole, and the command exited with 0.
  claim if succeeds {
    any exec.run(input: given) returned ran {
      given == input.bytes and ran.status is :exited(0) and ran.output_if_ok() == result
    }
  }

  // In a tree, all that the command starts ends with it, even if this program is killed.
  start = exec.Start { error: :inherit, group: :tree(0s), input_permit: exec.any_input() }
  run = exec.run(
    exec.any_program("/bin/sh", ["-c", "--", @command]),
    start,
    timeout: @timeout,
    max_output_bytes: max_output_bytes,
    input: input.bytes,
    stop: exec.StopOptions { grace },
  ) catch e {
    e.result
  }

  copy run.output_if_ok() else fail @problem(describe(run.status))
}

fn Calculator.problem(self, reason: Str) -> Problem {
  Problem { message: "the {@role} command failed: {reason}" }
}

fn describe(status: exec.ExitStatus) -> Text {
  match status {
    :exited(0) => "it left a process running, so its output may be incomplete"
    :exited(code) => "it exited with {code}"
    :killed(signal) => "it was killed by signal {signal}"
    :timed_out => "it took too long"
    :too_large => "it wrote too much"
    :needs_terminal => "it tried to use the terminal"
    :canceled => "it was stopped"
    :not_runnable => "/bin/sh can't be run"
    :failed(cause) => "it couldn't be run: {cause}"
  }
}

// A run of this command gave this reading for this record.
pub spec fn Calculator.has_answered(self, record: Record, reading: Reading) -> Bool {
  any Calculator.calculate(ran, asked) returned readings {
    ran == self and any at, each in asked { each == record and readings.get(at) == reading }
  }
}
