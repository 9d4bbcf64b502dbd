// The tests of the command line and the plan. The whole program's other tests are in end_to_end/.
import codec
import json
import sha256
import server/scenarios {
  CommandResult, read_file, remove_file, run_command, start_command, wait, write_file,
}
import ./inspection { Inspection }
import ./end_to_end/laboratory { check, released, results, use_plan }
import ./end_to_end/plans { Method }

// Runs the real main on the simulated machine of end_to_end/laboratory.tests.
pub fn with_laboratory(scene: fn()) {
  scenarios.run(
    main,
    autostart: false,
    files: [("plan", plans.wide.text())],
    other_programs: _ => laboratory.shell(),
    scene,
  )
}

test "a bad plan or command line exits with 2" with scenarios {
  with_laboratory(() => {
    expect run_command("in").exit_code == 2
    use_plan(plans.Plan { ..plans.wide, methods: [Method { ..plans.wide_assay, low: 106.0 }] })
    expect check("1") == CommandResult {
      exit_code: 2,
      stderr: "spotcheck: can't use the plan: test \"assay\": low is above high\n",
    }
  })
}

test "a second run carries on where the first stopped" with scenarios {
  with_laboratory(() => {
    expect check("1 2 3 4/5  6 7 8 9/crash").exit_code == 1
    expect check("1 2 3 4/5  6 7 8 9  10").stdout.starts_with("already released: 4 records\n")
    expect check("1 2 3 4/5  6 7 8 9  10")
      == CommandResult { stdout: "already released: 9 records\n" }
    expect check("1 2 3 4/5  6 7 8 9  10 11").exit_code == 0
    expect results() == "1* 2* 3* 5* | 6 7 8* 9* | 10* | 11*"
  })
}

test "other files in the folder aren't taken for lots" with scenarios {
  with_laboratory(() => {
    for name in ["lot-1.jsonl", "lot-000000.jsonl", "lot-000001.jsonl.bak"] {
      write_file("out/{name}", "")
    }

    expect check("1").exit_code == 0 and results() == "1*"
  })
}

test "a lot that counts more records than the input has is refused" with scenarios {
  with_laboratory(() => {
    expect check("1 2 3 4  5").exit_code == 0
    var header = copy released()[1].header
    header.records = each(Int.max_value(), 2)
    write_file("out/lot-000002.jsonl", "{json.encode(header)}\n")
    ended = check("1 2 3 4  5")
    expect ended.exit_code == 1 and ended.stderr.contains("no longer has the records of lot 2")
  })
}

test "a release folder that's been disturbed is refused" with scenarios {
  with_laboratory(() => {
    expect check("1 2 3 4 5").exit_code == 0
    write_file(
      "out/lot-000001.jsonl",
      read_file("out/lot-000002.jsonl") else panic("it's released"),
    )
    expect check("6", "--name b").stderr == "spotcheck: lot-000001.jsonl has lot 2 in it\n"
    write_file("out/lot-000001.jsonl", "")
    expect check("6", "--name b").stderr.starts_with("spotcheck: lot-000001.jsonl is damaged")
    remove_file("out/lot-000001.jsonl")
    expect check("6", "--name b").stderr
      == "spotcheck: lot-000001.jsonl is missing from the release folder\n"
  })
}

test "a lot whose file was cut down isn't called released" with scenarios {
  with_laboratory(() => {
    use_plan(plans.narrow)
    expect check("99 100 101 102").exit_code == 0
    lines = (read_file("out/lot-000001.jsonl") else panic("it's released")).lines()
    write_file("out/lot-000001.jsonl", "{lines[0]}\n{lines[1]}\n")
    expect check("99 100 101 102") == CommandResult {
      exit_code: 1,
      stderr: "spotcheck: lot-000001.jsonl is damaged: it has 1 result for 4 records\n",
    }
  })
}

test "a lot is skipped only if its file is neither cut short nor added to" with scenarios {
  with_laboratory(() => {
    expect check("1 2 3 4/5  6 7").exit_code == 0
    name = "lot-00000{each(1, 2)}.jsonl"
    whole = read_file("out/{name}") else panic("it's released")

    // The file ends just before, at or just after the end of any line, or of one that was added.
    lines = "{whole}\n{whole.lines()[1]}\n".lines()
    line_end = lines[..each(1..=lines.size)].sum(line => line.size + 1)
    changed = "{lines.join("\n")}\n?".first_bytes(line_end + each(-1, 0, 1))
    write_file("out/{name}", changed)

    ended = check("1 2 3 4/5  6 7  8")
    if changed == whole {
      expect ended.exit_code == 0 and ended.stdout.starts_with("already released: 6 records\n")
    } else {
      expect ended.exit_code == 1 and ended.stdout == ""
      expect ended.stderr.starts_with("spotcheck: {name} is damaged")
      expect read_file("out/lot-000003.jsonl") is none
    }
  })
}

test "another input's lot is read no further than its first line" with scenarios {
  with_laboratory(() => {
    expect check("1 2 3 4").exit_code == 0
    write_file("out/lot-000001.jsonl", "{json.encode(released()[0].header)}\n")
    expect check("5", "--name b").exit_code == 0
  })
}

test "whatever interrupts a run, it doesn't call a sound file damaged" with scenarios {
  with_laboratory(() => {
    expect check("1 2 3 4  5/crash 6 7 8/9").exit_code == 1
    ended = simulate(() => run_command("{laboratory.options} in"))
    expect not ended.stderr.contains("damaged")
  })
}

test "a folder whose lots were moved out doesn't start again" with scenarios {
  with_laboratory(() => {
    expect check("1 2 3 4  5 6 7 8/9").exit_code == 0
    for lot in 1..=2 { remove_file("out/lot-00000{lot}.jsonl") }
    expect check("1 2 3 4  5 6 7 8/9").exit_code == 1 and results() == ""
  })
}

test "a lost lot is noticed whenever any file of a later lot is left" with scenarios {
  with_laboratory(() => {
    expect check("1 2 3 4/5  6 7 8 9/10  11/12").exit_code == 0
    var first_lost = 4, latest_trace = 0
    for lot in 1..=3 {
      (keeps_lot, keeps_note) = (each(true, false), each(true, false))
      if keeps_lot or keeps_note { latest_trace = lot }
      if not keeps_note { remove_file("out/mismatch-00000{lot}.json") }
      if not keeps_lot {
        remove_file("out/lot-00000{lot}.jsonl")
        first_lost = min(first_lost, lot)
      }
    }

    missing = "spotcheck: lot-00000{first_lost}.jsonl is missing from the release folder\n"
    ended = check("1 2 3 4/5  6 7 8 9/10  11/12")
    expect ended.stderr == if first_lost < latest_trace { missing } else { "" }
  })
}

test "a folder whose lots aren't one history is refused" with scenarios {
  with_laboratory(() => {
    expect check("1 2 3 4/5  6 7 8 9").exit_code == 0
    (lot, field, size, clean_lots) = each(
      (1, "inspection", 1, 1),       // It counts a clean lot before the first.
      (1, "next_inspection", 2, 1),  // It counts its own mismatch as clean.
      (2, "inspection", 1, 0),       // It forgets the mismatch.
      (2, "next_inspection", 2, 2),  // It counts itself twice.
      (2, "next_inspection", 1, 1),  // It eases while it's still counting.
    )

    var header = copy released()[lot - 1].header
    forged = Inspection { sample_size: size, clean_lots }
    if field == "inspection" { header.inspection = forged } else { header.next_inspection = forged }
    write_file("out/lot-00000{lot}.jsonl", "{json.encode(header)}\n")
    expect check("10", "--name b") == CommandResult {
      exit_code: 1,
      stderr: "spotcheck: the sampling in lot-00000{lot}.jsonl doesn't follow from the lots so far\n",
    }

    expect released().size == 2
  })
}

test "two runs can't use one folder at once" with scenarios {
  with_laboratory(() => {
    first = start_command(laboratory.options)
    wait(1s)
    expect check("5") == CommandResult {
      exit_code: 1,
      stderr: "spotcheck: another run is using the release folder\n",
    }

    first.type_text(laboratory.records("1"))
    first.close_input()
    expect first.wait_for_exit(1m) == 0 and results() == "1*"
  })
}

test "after a kill, a power loss or a failing disk, a second run gives the same lots"
    with scenarios {
  with_laboratory(() => {
    write_file("in", laboratory.records("1/2 3 4 5/6  7 8 9 10  11 12"))
    _ = simulate(() => run_command("{laboratory.options} --jobs 2 in"))
    expect "2* 3* 4* 6* | 7 8 9* 10* | 11* 12*".starts_with(results())
    expect run_command("{laboratory.options} in").exit_code == 0
    expect results() == "2* 3* 4* 6* | 7 8 9* 10* | 11* 12*"
    expect released().map(lot => lot.header.next_inspection.sample_size) == [2, 2, 1]
  })
}

test "a mismatch isn't forgotten if the run stops and the commands then agree" with scenarios {
  with_laboratory(() => {
    expect check("1/crash 2 3 4/5").exit_code == 1 and results() == ""
    ids = codec.hex(sha256.sha256("s1\tassay\ns2\tassay\ns3\tassay\ns4\tassay\n"))
    expect read_file("out/mismatch-000001.json")
      == "\{\"input\":\"in\",\"records\":4,\"line\":4,\"ids_sha256\":\"{ids}\"\}\n"

    scenarios.power_loss()
    use_plan(plans.Plan { ..plans.wide, lot_size: 3 })
    expect check("1 2 3 5  6").exit_code == 0
    expect results() == "1* 2* 3* 5* | 6*"
    expect released()[0].header.outcome == :mismatch
      and released()[1].header.inspection.sample_size == 2
  })
}

test "a mismatch isn't forgotten if the reference command crashes on a later record"
    with scenarios {
  with_laboratory(() => {
    expect check("105/80 2 3 4/crash").exit_code == 1 and results() == ""
    expect check("105 2 3 4").exit_code == 0 and results() == "105* 2* 3* 4*"
  })
}

test "however the reference command fails, a mismatch is saved exactly if it had disagreed"
    with scenarios {
  with_laboratory(() => {
    (words, more_options, is_stopped) = each(
      ("105/ANSWER 2 3 4/crash", "", false),
      ("105/ANSWER 2 3 4/slow", "--timeout 1m", false),
      ("105/ANSWER 2 3 4/slow", "", true),
      ("105/ 105/ANSWER 3 4", "", false),                   // An earlier answer is blank.
      ("105/ANSWER slow slow 4/crash", "--jobs 2", false),  // The other copy crashes.
    )

    disagrees = each(true, false)
    answer = if disagrees { "80" } else { "105.0" }
    write_file("in", laboratory.records(words.replace("ANSWER", answer)))
    process = start_command("{laboratory.options} {more_options} in")
    wait(10s)
    if is_stopped { process.signal(:term) }
    expect process.wait_for_exit(4h) == (if is_stopped { 143 } else { 1 }) and results() == ""

    expect check("1 2 3 4").exit_code == 0
    expect results() == if disagrees { "1* 2* 3* 4*" } else { "1 2 3 4*" }
  })
}

test "nothing passes a lot with a saved mismatch" with scenarios {
  with_laboratory(() => {
    expect check("1/crash 2 3 4/5").exit_code == 1
    (words, more_options) = each(("6 7 8 9", "--name b"), ("1 2 3", ""), ("", ""))
    expect check(words, more_options) == CommandResult {
      exit_code: 1,
      stderr: "spotcheck: stopped at lot 1: it had a mismatch, so its 4 records of \"in\" must be released first\n",
    }

    expect results() == ""
  })
}

test "a new record can't push one with a saved mismatch out of its lot" with scenarios {
  with_laboratory(() => {
    expect check("1/crash 2 3 100/80  5 6 7").exit_code == 1
    write_file("in", "s0\tassay\t0\t0\n{laboratory.records("1 2 3 100/80  5 6 7")}")
    ended = run_command("{laboratory.options} in")
    expect results() == "" and ended.exit_code == 1
  })
}

type Edit = new_data | new_id | new_test | insert | remove | move_to_end

fn edited(input: Str, change: Edit, at: Int) -> Text {
  var lines = input.lines().map(line => "{line}\n")
  match change {
    :new_data => lines[at] = lines[at].replace("\n", "\tcorrected\n")
    :new_id => lines[at] = "other-{lines[at]}"
    :new_test => lines[at] = lines[at].replace("assay", "pH")
    :insert => lines.insert(at, "other\tassay\t0\t0\n")
    :remove => _ = lines.remove(at)
    :move_to_end => {
      moved = lines.remove(at)
      lines.push(moved)
    }
  }

  lines.join("")
}

test "however the input is edited, a lot with a saved mismatch leaves only whole and checked"
    with scenarios {
  with_laboratory(() => {
    use_plan(plans.Plan { ..plans.wide, methods: [Method { name: "pH" }, plans.wide_assay] })
    expect check("1/crash 2 3 100/80  5 6").exit_code == 1

    corrected = "1 2 3 100/80  5 6"
    (change, at) = (each(Edit.all), each(0..6))
    write_file("in", edited(laboratory.records(corrected), change, at))
    ended = run_command("{laboratory.options} in")
    if change is :new_data or at >= 4 {
      expect ended.exit_code == 0
    } else {
      expect ended.exit_code == 1 and results() == ""
      expect check(corrected).exit_code == 0
    }

    expect released()[0].rows.map(row => row.id).join(" ") == "s1 s2 s3 s4"
    expect results().starts_with("1* 2* 3* 80* | ")
  })
}

test "a saved mismatch reaches its own lot and no other" with scenarios {
  with_laboratory(() => {
    expect check("1 2 3 4  5/crash 6 7 8/9").exit_code == 1
    expect check("1 2 3 4  5 6 7 9  10 11 12 13").exit_code == 0
    expect results() == "1 2 3 4* | 5* 6* 7* 9* | 10* 11 12* 13"
  })
}

test "a mismatch that an older build saved still holds its lot" with scenarios {
  with_laboratory(() => {
    write_file("out/mismatch-000001.json", `{"input":"in","records":4,"line":4}`)
    expect check("1 2 3 4").exit_code == 0 and results() == "1* 2* 3* 4*"
  })
}

test "a saved mismatch that's damaged still holds its lot" with scenarios {
  with_laboratory(() => {
    expect check("1/crash 2 3 4/5").exit_code == 1
    write_file("out/mismatch-000001.json", each("", "null", `{"input":"in"}`))
    ended = check("1 2 3 5")
    expect ended.exit_code == 1 and results() == ""
    expect ended.stderr.starts_with("spotcheck: stopped at lot 1: mismatch-000001.json is damaged")
  })
}

test "a mismatch that one copy finds is saved, though another is still running" with scenarios {
  with_laboratory(() => {
    write_file("in", laboratory.records("105/slow 105/106 105/107 4"))
    process = start_command("{laboratory.options} --jobs 4 in")
    wait(1m)
    process.signal(:kill)
    _ = process.wait_for_exit(1m)
    expect results() == ""
    expect check("105 106 107 4").exit_code == 0 and released()[0].header.outcome == :mismatch
  })
}

test "a mismatch is saved, though the run is stopped during the save" with scenarios {
  with_laboratory(() => {
    write_file("in", laboratory.records("105/obstruct 2 3 4/5"))
    process = start_command("{laboratory.options} --jobs 2 in")
    wait(1m)
    expect read_file("out/mismatch-000001.json") is none
    process.signal(:term)
    expect process.wait_for_exit(5s) == 143
    expect check("105 2 3 5").exit_code == 0 and results() == "105* 2* 3* 5*"
  })
}

test "a signal stops the run, and releases nothing that's held" with scenarios {
  with_laboratory(() => {
    // The program is waiting for the rest of a lot, or for the reference command.
    process = start_command(laboratory.options)
    process.type_text(laboratory.records(each("1 2 3 4  5 6", "1 2 3 4  5 6 7 8/slow")))
    wait(1m)
    exit_code = each(129, 130, 143)
    process.signal(match exit_code {
      129 => :hup
      130 => :int
      else => :term
    })

    expect process.wait_for_exit(5s) == exit_code and results() == "1 2 3 4*"
    expect process.stderr().starts_with("spotcheck: stopped at lot 2: ")
  })
}

test "every disagreement in a released lot is printed" with scenarios {
  with_laboratory(() => {
    expect check("1/2 3/3.1 4 5/ND").stdout.lines() == [
      "lot-000001.jsonl: 4 records, 4 checked, mismatch, next sample 2",
      `  line 1, "s1": fast "1", reference "2"`,
      `  line 4, "s4": fast "5", reference "ND"`,
    ]
  })
}

test "a lot's disagreements are printed, though the last sync of its save fails" with scenarios {
  with_laboratory(() => {
    expect check("").exit_code == 0
    scenarios.set_disk_fault(:error_after(5))
    ended = check("1 2 3 4/5")
    expect ended.exit_code == 1 and results() == "1* 2* 3* 5*"
    expect "{ended.stdout}{ended.stderr}".contains(`  line 4, "s4": fast "4", reference "5"`)
  })
}

test "whichever change to the disk fails, a lot is printed exactly if it was released"
    with scenarios {
  with_laboratory(() => {
    write_file("in", laboratory.records("1 2 3 4/5  6 7 8 9/10"))
    changes_before = each(0..30)
    scenarios.main_host().edit_disk(disk => { disk.failing_changes = [changes_before] })
    ended = run_command("{laboratory.options} in")

    lines = [
      "lot-000001.jsonl: 4 records, 4 checked, mismatch, next sample 2",
      `  line 4, "s4": fast "4", reference "5"`,
      "lot-000002.jsonl: 4 records, 4 checked, mismatch, next sample 3",
      `  line 8, "s8": fast "9", reference "10"`,
    ]
    expect ended.stdout.lines() == lines[..2 * released().size]
    expect ended.exit_code == if ended.stderr.contains("spotcheck: ") { 1 } else { 0 }
    if changes_before == 29 { expect ended.exit_code == 0 }
  })
}

test "whenever a signal comes, a lot is printed exactly if it was released" with scenarios {
  with_laboratory(() => {
    write_file("in", laboratory.records("1/2 3/4  5/6"))
    use_plan(plans.Plan { ..plans.wide, lot_size: 2, sample_sizes: [1, 2] })
    scenarios.set_disk_fault(:slow(50ms), optional: true)
    process = start_command("{laboratory.options} in")
    wait(25ms * each(1..=26))
    process.signal(:term)
    expect process.wait_for_exit(5s) is not none
    expect process.stdout().count(", reference ") == released().sum(lot => lot.rows.size)
  })
}

test "a folder in which a test's sampling isn't one history is refused" with scenarios {
  with_laboratory(() => {
    use_plan(plans.watching)
    expect check("water=0.21/0.30 100 100 100 100 100  water=0.3 water=0.3").exit_code == 0
    var header = copy released()[1].header
    fresh = Inspection { sample_size: 1, clean_lots: 0 }
    match each(1..=6) {
      1 => header.test_inspection["water"] = fresh       // It forgets the mismatch.
      2 => header.next_test_inspection["water"] = fresh  // It eases before the lot's own would.
      3 => header.next_test_inspection["water"].clean_lots = 2
      4 => header.next_test_inspection["Zinc"].clean_lots = 1  // Water had both records.
      5 => header.next_test_inspection["assay"] = fresh
      else => {
        header.test_inspection.clear()
        header.next_test_inspection.clear()
      }
    }

    write_file("out/lot-000002.jsonl", "{json.encode(header)}\n")
    expect check("100", "--name b") == CommandResult {
      exit_code: 1,
      stderr: "spotcheck: the sampling in lot-000002.jsonl doesn't follow from the lots so far\n",
    }
  })
}

test "a mismatch that an older build saved keeps other inputs out" with scenarios {
  with_laboratory(() => {
    use_plan(plans.tolerant)
    write_file("out/mismatch-000001.json", `{"input":"a.tsv","records":4,"line":3}` + "\n")
    expect check("100 101 102 103") == CommandResult {
      exit_code: 1,
      stderr: "spotcheck: stopped at lot 1: it had a mismatch, so its 4 records of \"a.tsv\" must be released first\n",
    }
  })
}

test "a misspelled limit exits with 2, and is named" with scenarios {
  with_laboratory(() => {
    write_file("plan", plans.tolerant.text().replace("high", "hihg"))
    ended = check("100 101 102 103")
    expect ended.exit_code == 2 and ended.stdout == "" and ended.stderr.contains("hihg")
  })
}
