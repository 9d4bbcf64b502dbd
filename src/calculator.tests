import exec { FakeExec, FakeStreams, Script, Scripts }
import ./limits { Limits }

with Exec, Scripts = FakeExec.new(), Net = FakeStreams.new()

fn outcome(script: Script) -> Text {
  Exec.register("/bin/sh", script)
  limits = Limits { low: none, high: none, margin: 0, tolerance: 0 }
  asked = [Record { line: 1, id: "a", test: "pH", limits, text: "a\tpH\t7" }]
  calculator = Calculator { role: "fast", command: "calc --quick", timeout: 1m }
  readings = calculator.calculate(asked) catch e { return e.message }
  readings[0].text
}

test "a command gets the records on its input" {
  expect outcome(Script { steps: [:read_to_end, :stdout("a\t7.0\n")] }) == "7.0"
  expect Exec.calls == [["/bin/sh", "-c", "--", "calc --quick"]]
  expect Exec.stdin_of(0) == "a\tpH\t7\n"
}

test "answers don't count unless the command ends well" {
  expect outcome(Script { code: 3, steps: [:read_to_end, :stdout("a\t7.0\n")] })
    == "the fast command failed: it exited with 3"
  expect outcome(Script { steps: [:read_to_end, :stdout("a\t7.0\n"), :sleep(1h)] })
    == "the fast command failed: it took too long"
  expect outcome(Script { steps: [:read_to_end, :stdout("a\t7{"0".repeat(5000)}\n")] })
    == "the fast command failed: it wrote too much"
  expect outcome(Script { steps: [:read_to_end] })
    == "the fast command failed: it gave 0 answers for 1 record"
}
