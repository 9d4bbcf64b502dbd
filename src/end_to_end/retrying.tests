// Trying a failed command again, with --retries.
import server/scenarios { CommandResult, read_file, run_command, start_command, wait, write_file }
import ../main { with_laboratory }
import ./laboratory { check, check_flaky, results, starts, use_plan }
import ./plans

// What a clean first lot prints under `plans.six_assays`.
const clean_first_lot = "lot-000001.jsonl: 6 records, 2 checked, clean, next sample 2\n"

test "--retries is a whole number from 0 to 10" with scenarios {
  with_laboratory(() => {
    ended = check("1", "--retries {each("11", "-1", "1.5", "two", "99999999999999999999")}")
    expect ended.exit_code == 2 and ended.stdout == "" and ended.stderr.contains("--retries")
    expect results() == ""
  })
}

test "the fast command is tried again however it fails, and only its good try counts"
    with scenarios {
  with_laboratory(() => {
    use_plan(plans.six_assays)
    (fault, reason) = each(
      ("crash", "it exited with 9"),
      ("slow", "it took too long"),
      ("skip", "it gave 5 answers for 6 records"),
    )

    expect check_flaky("1,101 100 1,100/100 {fault},102 100 100", "--retries 1 --timeout 1m")
      == CommandResult {
        stdout: clean_first_lot,
        stderr: "spotcheck: lot 1, retry 1 of 1: the fast command failed: {reason}\n",
      }

    expect results() == "101 100 100* 102 100 100*"
  })
}

test "the reference command is tried again however it fails, and only its good try is released"
    with scenarios {
  with_laboratory(() => {
    use_plan(plans.six_assays)
    (fault, reason) = each(
      ("crash", "it exited with 9"),
      ("slow", "it took too long"),
      ("skip", "it gave 1 answer for 2 records"),
    )

    options = "--retries 2 --timeout 2s"
    expect check_flaky("100 100 100/100.0,100.00 100 100 100/{fault},100", options)
      == CommandResult {
        stdout: clean_first_lot,
        stderr: "spotcheck: lot 1, retry 1 of 2: the reference command failed: {reason}\n",
      }

    expect results() == "100 100 100.00* 100 100 100*"
    expect starts() == ["fast s1 s2 s3 s4 s5 s6", "reference s3 s6", "reference s3 s6"]
  })
}

test "the fast command is started until it succeeds, and at most N + 1 times" with scenarios {
  with_laboratory(() => {
    (option, retries) = each(("", 0), ("--retries 0", 0), ("--retries 2", 2), ("--retries 10", 10))
    failures = each(0, 1, 2, 3, 10, 11)
    ended = check_flaky("{"crash,".repeat(failures)}1/1", option)
    expect starts().count(start => start == "fast s1") == min(failures, retries) + 1
    expect ended.stderr.count(", retry ") == min(failures, retries)
    expect (ended.exit_code, results()) == if failures <= retries { (0, "1*") } else { (1, "") }
  })
}

test "if the last try fails, the run stops with its reason, and a later run carries on"
    with scenarios {
  with_laboratory(() => {
    use_plan(plans.six_assays)
    words = "100 100 100/crash,slow,skip,100,crash 100 100 100"
    ended = check_flaky(words, "--retries 2 --timeout 2s")
    expect ended.exit_code == 1
      and ended.stdout == ""
      and ended.stderr.lines() == [
        "spotcheck: lot 1, retry 1 of 2: the reference command failed: it exited with 9",
        "spotcheck: lot 1, retry 2 of 2: the reference command failed: it took too long",
        "spotcheck: stopped at lot 1: the reference command failed: it gave 1 answer for 2 records",
      ]

    expect check_flaky(words, "") == CommandResult { stdout: clean_first_lot }
  })
}

test "each lot, command and round of checks has its own retries" with scenarios {
  with_laboratory(() => {
    use_plan(plans.six_assays)
    flaky = "crash,100"
    ended =
      check_flaky("{flaky} 100 100/crash,98 100 100 100  {"{flaky} ".repeat(6)}", "--retries 1")
    expect ended.exit_code == 0
      and ended.stdout.lines() == [
        "lot-000001.jsonl: 6 records, 6 checked, mismatch, next sample 4",
        `  line 3, "s3": fast "100", reference "98"`,
        "lot-000002.jsonl: 6 records, 4 checked, clean, next sample 4",
      ]

    expect ended.stderr.lines() == [
      "spotcheck: lot 1, retry 1 of 1: the fast command failed: it exited with 9",
      "spotcheck: lot 1, retry 1 of 1: the reference command failed: it exited with 9",
      "spotcheck: lot 1, retry 1 of 1: the reference command failed: it exited with 9",
      "spotcheck: lot 2, retry 1 of 1: the fast command failed: it exited with 9",
      "spotcheck: lot 2, retry 1 of 1: the reference command failed: it exited with 9",
    ]
  })
}

test "each copy has its own retries, and doesn't wait for the others" with scenarios {
  with_laboratory(() => {
    write_file("in", laboratory.records("ND/crash,ND ND ND/crash,slow ND/slow"))
    process = start_command("{laboratory.flaky_options} --jobs 4 --retries 1 in")
    wait(1m)
    expect [1, 2, 3, 4].map(id => starts().count(start => start == "reference s{id}"))
      == [2, 1, 2, 1]
    expect process.wait_for_exit(1h) == 0 and results() == "ND* ND* slow* slow*"
  })
}

test "once a copy's last try fails, the others stop and aren't tried again" with scenarios {
  with_laboratory(() => {
    ended = check_flaky("105/slow 105/crash", "--jobs 2 --retries 1")
    expect ended.exit_code == 1
      and ended.stderr.lines() == [
        "spotcheck: lot 1, retry 1 of 1: the reference command failed: it exited with 9",
        "spotcheck: stopped at lot 1: the reference command failed: it exited with 9",
      ]

    expect starts().sorted() == ["fast s1 s2", "reference s1", "reference s2", "reference s2"]
  })
}

test "a retry can't undo a mismatch, which tightens just the test that had it" with scenarios {
  with_laboratory(() => {
    use_plan(plans.watching)
    tries = "0.3/{each("0.4,0.30", "0.3,0.4,0.30", "ERROR,skip,0.30")}"
    words = "Zinc=4 100/100.0 100 water={tries} 100 100/crash,crash,100"
    ended = check_flaky(words, "--retries 2")
    expect ended.exit_code == 0
      and ended.stdout.lines() == [
        "lot-000001.jsonl: 6 records, 6 checked, mismatch, next sample 2",
        `  test "Zinc": 1 record, 1 checked, 0 disagreed, next sample 1`,
        `  test "water": 1 record, 1 checked, 0 disagreed, next sample 2`,
      ]

    expect results() == "4* 100.0* 100* 0.30* 100* 100*"
    expect read_file("out/mismatch-000001.json") is some(note) and note.contains(`"line":4`)
    expect check("100", "--name b").exit_code == 0
  })
}

test "an ERROR from a try that then fails is a mismatch, though the retry agrees" with scenarios {
  with_laboratory(() => {
    use_plan(plans.tolerant)
    write_file("in", laboratory.records("100 101 102 103").replace("\n", "\tgarbled\n"))
    commands = "--fast fast --reference reference-that-stumbles"
    expect run_command("--plan plan --out out {commands} --retries 1 in") == CommandResult {
      stdout: "lot-000001.jsonl: 4 records, 4 checked, mismatch, next sample 2\n",
      stderr: "spotcheck: lot 1, retry 1 of 1: the reference command failed: it exited with 9\n".repeat(
        2
      ),
    }
  })
}

test "a failed try's mismatch is saved before the next try starts" with scenarios {
  with_laboratory(() => {
    write_file("in", laboratory.records("105/80,slow 2 3 4/crash"))
    process = start_command("{laboratory.flaky_options} --retries 1 in")
    wait(1m)
    process.signal(:kill)
    _ = process.wait_for_exit(1m)
    expect check("105 2 3 4").exit_code == 0 and results() == "105* 2* 3* 4*"
  })
}

test "a signal stops either command without a retry" with scenarios {
  with_laboratory(() => {
    (word, role) = each(("slow,1/1", "fast"), ("1/slow,1", "reference"))
    write_file("in", laboratory.records(word))
    process = start_command("{laboratory.flaky_options} --retries 3 in")
    wait(1m)
    process.signal(:term)
    expect process.wait_for_exit(5s) == 143 and starts().count(start => start == "{role} s1") == 1
    expect process.stderr()
      == "spotcheck: stopped at lot 1: the {role} command failed: it was stopped\n"
  })
}

test "a bad record isn't tried again" with scenarios {
  with_laboratory(() => {
    expect check_flaky("1 pH=7", "--retries 3") == CommandResult {
      exit_code: 1,
      stderr: "spotcheck: stopped at lot 1: line 2: the plan has no test \"pH\"\n",
    }

    expect starts().is_empty()
  })
}

test "whatever interrupts a run with retries, a second run gives the same lots" with scenarios {
  with_laboratory(() => {
    words = "crash,1/crash,2 3 4 5/crash,6  7 8 9/crash,9 10"
    write_file("in", laboratory.records(words))
    _ = simulate(() => run_command("{laboratory.flaky_options} --jobs 2 --retries 2 in"))
    expect "2* 3* 4* 6* | 7 8 9* 10*".starts_with(results())
    expect check_flaky(words, "--retries 1").exit_code == 0
    expect results() == "2* 3* 4* 6* | 7 8 9* 10*"
  })
}
