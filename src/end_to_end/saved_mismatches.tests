// A mismatch outlasts the run that found it, and its lot is the next to leave.
import codec
import sha256
import server/scenarios { CommandResult, read_file, run_command, start_command, wait, write_file }
import ../inspection
import ../main { with_laboratory }
import ./laboratory { check, released, results, use_plan }
import ./plans { Method, Plan }

test "a mismatch isn't forgotten if the run stops and the commands then agree" with scenarios {
  with_laboratory(() => {
    expect check("1/crash 2 3 4/5").exit_code == 1 and results() == ""
    ids = codec.hex(sha256.sha256("s1\tassay\ns2\tassay\ns3\tassay\ns4\tassay\n"))
    expect read_file("out/mismatch-000001.json")
      == "\{\"input\":\"in\",\"records\":4,\"line\":4,\"ids_sha256\":\"{ids}\"\}\n"

    scenarios.power_loss()
    use_plan(Plan { ..plans.wide, lot_size: 3 })
    expect check("1 2 3 5  6").exit_code == 0
    expect results() == "1* 2* 3* 5* | 6*"
    expect released()[0].header.outcome == :mismatch
      and released()[1].header.inspection.sample_size == 2
  })
}

test "a mismatch isn't forgotten if the reference command crashes on a later record"
    with scenarios {
  with_laboratory(() => {
    expect check("105/80 2 3 4/crash").exit_code == 1 and results() == ""
    expect check("105 2 3 4").exit_code == 0 and results() == "105* 2* 3* 4*"
  })
}

test "however the reference command fails, a mismatch is saved exactly if it had disagreed"
    with scenarios {
  with_laboratory(() => {
    (words, more_options, is_stopped) = each(
      ("105/ANSWER 2 3 4/crash", "", false),
      ("105/ANSWER 2 3 4/slow", "--timeout 1m", false),
      ("105/ANSWER 2 3 4/slow", "", true),
      ("105/ 105/ANSWER 3 4", "", false),                   // An earlier answer is blank.
      ("105/ANSWER slow slow 4/crash", "--jobs 2", false),  // The other copy crashes.
    )

    disagrees = each(true, false)
    answer = if disagrees { "80" } else { "105.0" }
    write_file("in", laboratory.records(words.replace("ANSWER", answer)))
    process = start_command("{laboratory.options} {more_options} in")
    wait(10s)
    if is_stopped { process.signal(:term) }
    expect process.wait_for_exit(4h) == (if is_stopped { 143 } else { 1 }) and results() == ""

    expect check("1 2 3 4").exit_code == 0
    expect results() == if disagrees { "1* 2* 3* 4*" } else { "1 2 3 4*" }
  })
}

test "a mismatch that one copy finds is saved, though another is still running" with scenarios {
  with_laboratory(() => {
    write_file("in", laboratory.records("105/slow 105/106 105/107 4"))
    process = start_command("{laboratory.options} --jobs 4 in")
    wait(1m)
    process.signal(:kill)
    _ = process.wait_for_exit(1m)
    expect results() == ""
    expect check("105 106 107 4").exit_code == 0 and released()[0].header.outcome == :mismatch
  })
}

test "a mismatch is saved, though the run is stopped during the save" with scenarios {
  with_laboratory(() => {
    write_file("in", laboratory.records("105/obstruct 2 3 4/5"))
    process = start_command("{laboratory.options} --jobs 2 in")
    wait(1m)
    expect read_file("out/mismatch-000001.json") is none
    process.signal(:term)
    expect process.wait_for_exit(5s) == 143
    expect check("105 2 3 5").exit_code == 0 and results() == "105* 2* 3* 5*"
  })
}

test "a saved mismatch reaches its own lot and no other" with scenarios {
  with_laboratory(() => {
    expect check("1 2 3 4  5/crash 6 7 8/9").exit_code == 1
    expect check("1 2 3 4  5 6 7 9  10 11 12 13").exit_code == 0
    expect results() == "1 2 3 4* | 5* 6* 7* 9* | 10* 11 12* 13"
  })
}

test "nothing passes a lot with a saved mismatch" with scenarios {
  with_laboratory(() => {
    expect check("1/crash 2 3 4/5").exit_code == 1
    (words, more_options) = each(("6 7 8 9", "--name b"), ("1 2 3", ""), ("", ""))
    expect check(words, more_options) == CommandResult {
      exit_code: 1,
      stderr: "spotcheck: stopped at lot 1: it had a mismatch, so its 4 records of \"in\" must be released first\n",
    }

    expect results() == ""
  })
}

test "a new record can't push one with a saved mismatch out of its lot" with scenarios {
  with_laboratory(() => {
    expect check("1/crash 2 3 100/80  5 6 7").exit_code == 1
    write_file("in", "s0\tassay\t0\t0\n{laboratory.records("1 2 3 100/80  5 6 7")}")
    ended = run_command("{laboratory.options} in")
    expect results() == "" and ended.exit_code == 1
  })
}

type Edit = new_data | new_id | new_test | insert | remove | move_to_end

fn edited(input: Str, change: Edit, at: Int) -> Text {
  var lines = input.lines().map(line => "{line}\n")
  match change {
    :new_data => lines[at] = lines[at].replace("\n", "\tcorrected\n")
    :new_id => lines[at] = "other-{lines[at]}"
    :new_test => lines[at] = lines[at].replace("assay", "pH")
    :insert => lines.insert(at, "other\tassay\t0\t0\n")
    :remove => _ = lines.remove(at)
    :move_to_end => {
      moved = lines.remove(at)
      lines.push(moved)
    }
  }

  lines.join("")
}

test "however the input is edited, a lot with a saved mismatch leaves only whole and checked"
    with scenarios {
  with_laboratory(() => {
    use_plan(Plan { ..plans.wide, methods: [Method { name: "pH" }, plans.wide_assay] })
    expect check("1/crash 2 3 100/80  5 6").exit_code == 1

    corrected = "1 2 3 100/80  5 6"
    (change, at) = (each(Edit.all), each(0..6))
    write_file("in", edited(laboratory.records(corrected), change, at))
    ended = run_command("{laboratory.options} in")
    if change is :new_data or at >= 4 {
      expect ended.exit_code == 0
    } else {
      expect ended.exit_code == 1 and results() == ""
      expect check(corrected).exit_code == 0
    }

    expect released()[0].rows.map(row => row.id).join(" ") == "s1 s2 s3 s4"
    expect results().starts_with("1* 2* 3* 80* | ")
  })
}

test "a mismatch that an older build saved still holds its lot" with scenarios {
  with_laboratory(() => {
    write_file("out/mismatch-000001.json", `{"input":"in","records":4,"line":4}`)
    expect check("1 2 3 4").exit_code == 0 and results() == "1* 2* 3* 4*"
  })
}

test "a mismatch that an older build saved keeps other inputs out" with scenarios {
  with_laboratory(() => {
    use_plan(plans.tolerant)
    write_file("out/mismatch-000001.json", `{"input":"a.tsv","records":4,"line":3}` + "\n")
    expect check("100 101 102 103") == CommandResult {
      exit_code: 1,
      stderr: "spotcheck: stopped at lot 1: it had a mismatch, so its 4 records of \"a.tsv\" must be released first\n",
    }
  })
}

test "a saved mismatch that's damaged still holds its lot" with scenarios {
  with_laboratory(() => {
    expect check("1/crash 2 3 4/5").exit_code == 1
    write_file("out/mismatch-000001.json", each("", "null", `{"input":"in"}`))
    ended = check("1 2 3 5")
    expect ended.exit_code == 1 and results() == ""
    expect ended.stderr.starts_with("spotcheck: stopped at lot 1: mismatch-000001.json is damaged")
  })
}
