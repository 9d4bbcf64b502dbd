// Reading records, knowing an input again, and refusing one that has changed or is a repeat.
import server/scenarios { CommandResult, run_command, start_command, wait, write_file }
import ../main { with_laboratory }
import ./laboratory { check, released, results, use_plan }
import ./plans

test "an empty input releases nothing" with scenarios {
  with_laboratory(() => { expect check("") == CommandResult {} and results() == "" })
}

test "a byte-order mark, CR LF and empty lines are accepted, and lines keep their numbers"
    with scenarios {
  with_laboratory(() => {
    use_plan(plans.tolerant)
    text = laboratory.records("100 100 100 95.2/98", "a")
    [a1, a2, a3, a4] = text.lines() else panic("there are four records")
    write_file("in", "\u{feff}{a1}\r\n\r\n{a2}\r\n{a3}\r\n\n\r\n{a4}\r\n\r\n")
    ended = run_command("{laboratory.options} in")
    expect ended.exit_code == 0
      and ended.stdout.lines() == [
        "lot-000001.jsonl: 4 records, 4 checked, mismatch, next sample 2",
        `  line 7, "a4": fast "95.2", reference "98"`,
      ]
  })
}

test "two files with byte-order marks can be joined anywhere in a lot" with scenarios {
  with_laboratory(() => {
    id = "s{each(2..=5)}"
    joined = "\u{feff}{laboratory.records("1 2 3 4 5").replace(id, "\u{feff}{id}")}"
    expect run_command(laboratory.options, input: joined).stderr == ""
    expect results() == "1 2 3 4* | 5*"
    expect released().flat_map(lot => lot.rows.map(row => row.id)).join(" ")
      == "s1 s2 s3 s4 s5".replace(id, "\u{feff}{id}")
  })
}

test "a bad record holds its lot" with scenarios {
  with_laboratory(() => {
    ended = run_command(laboratory.options, input: "{laboratory.records("1 2 3 4 5")}s6\tpH\n")
    expect ended.exit_code == 1 and results() == "1 2 3 4*"
    expect ended.stderr == "spotcheck: stopped at lot 2: line 6: the plan has no test \"pH\"\n"
  })
}

test "a last line with no newline holds its lot, and the lots before it can't be changed"
    with scenarios {
  with_laboratory(() => {
    use_plan(plans.tolerant)
    write_file("in", laboratory.records("100 101 102 103  99 98").trim_suffix("\n"))
    expect run_command("{laboratory.options} in") == CommandResult {
      exit_code: 1,
      stdout: "lot-000001.jsonl: 4 records, 1 checked, clean, next sample 1\n",
      stderr: "spotcheck: stopped at lot 2: line 6 doesn't end with a newline, so it may be incomplete\n",
    }

    ended = check("100 97 102 103  99 98")
    expect ended.exit_code == 1 and ended.stdout == ""
    expect ended.stderr.contains("no longer has the records of lot 1")
  })
}

test "an input is known by its file's name, and standard input by a dash" with scenarios {
  with_laboratory(() => {
    expect check("1").exit_code == 0
    write_file("moved/in", laboratory.records("1"))
    expect run_command("{laboratory.options} moved/in").stdout == "already released: 1 record\n"
    expect run_command(laboratory.options, input: laboratory.records("2")).exit_code == 0
    expect released().map(lot => lot.header.input) == ["in", "-"]
  })
}

test "an input is refused if its released records have changed" with scenarios {
  with_laboratory(() => {
    expect check("1 2 3 4").exit_code == 0
    ended = check(each("1 2 0 4 5", "1 2 3", ""))
    expect ended.exit_code == 1 and ended.stderr.contains("no longer has the records of lot 1")
    expect results() == "1 2 3 4*"
  })
}

test "whenever and however the input is written to, only the lots that were begun are released"
    with scenarios {
  with_laboratory(() => {
    // Each lot takes two hours. Long records aren't all read at once.
    padding = "\t{"x".repeat(each(0, 1500))}\n"
    before = laboratory.records("1 slow 3 4  5 slow 7 8  9 slow").replace("\n", padding)
    written = each(
      before.replace("slow", "99.5"),
      "{before}s11\tassay\t11\t11\n",
      "s0\tassay\t0\t0\n{before}",
      before.first_bytes(before.size - 3),
      "",
    )

    write_file("in", before)
    process = start_command("{laboratory.options} in")
    hours = each(0..6)
    wait(1h * hours + 1m)
    write_file("in", written)

    begun = hours / 2 + 1
    expect process.wait_for_exit(7h) == 1 and released().size == begun
    expect process.stderr() == "spotcheck: stopped at lot {begun + 1}: the input changed\n"

    write_file("in", before)
    expect run_command("{laboratory.options} in").exit_code == 0
    expect results() == "1 slow* 3 4* | 5 slow* 7 8* | 9* slow*"
  })
}

test "a copy of a released file is refused, and --name carries that file on" with scenarios {
  with_laboratory(() => {
    use_plan(plans.narrow)
    words = "100 100 100/98 100  99 100 101 102  97 98"
    expect check(words).exit_code == 0 and check("99 100 101", "--name b").exit_code == 0

    write_file("copy", laboratory.records(words))
    ended = run_command("{laboratory.options} {each("copy", "")}", input: laboratory.records(words))
    expect ended == CommandResult {
      exit_code: 1,
      stderr: "spotcheck: stopped at lot 5: its records were already released in lot-000001.jsonl, from the input \"in\". --name \"in\" carries that input on\n",
    }

    longer = laboratory.records("{words} 100")
    expect run_command("{laboratory.options} --name in", input: longer) == CommandResult {
      stdout: "already released: 10 records\nlot-000005.jsonl: 1 record, 1 checked, clean, next sample 1\n",
    }
  })
}

test "a repeated lot reaches neither command, and the lots before it stay released" with scenarios {
  with_laboratory(() => {
    expect check("1 2 3 4  slow").exit_code == 0
    started = Clock.monotonic()
    ended = check("5 6 7 8  slow", "--name b")
    expect ended.exit_code == 1 and ended.stderr.contains("released in lot-000002.jsonl")
    expect Clock.monotonic() - started < 1h
    expect results() == "1 2 3 4* | slow* | 5 6 7* 8"
  })
}

test "a lot may repeat one of its own input, in the same run or a later one" with scenarios {
  with_laboratory(() => {
    lot = laboratory.records("1 2 3 4")
    for count in 2..=3 {
      expect run_command(laboratory.options, input: lot.repeat(count)).exit_code == 0
      expect released().size == count
    }
  })
}

test "a lot with a saved mismatch may repeat another input's, and a later repeat names the first"
    with scenarios {
  with_laboratory(() => {
    expect check("1 2 3 4").exit_code == 0 and check("1/crash 2 3 4/5", "--name b").exit_code == 1
    expect check("1 2 3 4", "--name b").exit_code == 0

    (name, first_lot) = each(("in", 2), ("b", 1), ("c", 1))
    twice = laboratory.records("1 2 3 4").repeat(2)
    ended = run_command("{laboratory.options} --name {name}", input: twice)
    expect ended.exit_code == 1 and ended.stderr.contains("in lot-00000{first_lot}.jsonl")
    expect results() == "1 2 3 4* | 1* 2* 3* 4*"
  })
}
