// What a run makes of a release folder whose files were added to, lost, cut or edited.
import json
import server/scenarios { CommandResult, read_file, remove_file, write_file }
import ../inspection { Inspection }
import ../main { with_laboratory }
import ./laboratory { check, released, results, use_plan }
import ./plans

test "other files in the folder aren't taken for lots" with scenarios {
  with_laboratory(() => {
    for name in ["lot-1.jsonl", "lot-000000.jsonl", "lot-000001.jsonl.bak"] {
      write_file("out/{name}", "")
    }

    expect check("1").exit_code == 0 and results() == "1*"
  })
}

test "a release folder that's been disturbed is refused" with scenarios {
  with_laboratory(() => {
    expect check("1 2 3 4 5").exit_code == 0
    write_file(
      "out/lot-000001.jsonl",
      read_file("out/lot-000002.jsonl") else panic("it's released"),
    )
    expect check("6", "--name b").stderr == "spotcheck: lot-000001.jsonl has lot 2 in it\n"
    write_file("out/lot-000001.jsonl", "")
    expect check("6", "--name b").stderr.starts_with("spotcheck: lot-000001.jsonl is damaged")
    remove_file("out/lot-000001.jsonl")
    expect check("6", "--name b").stderr
      == "spotcheck: lot-000001.jsonl is missing from the release folder\n"
  })
}

test "a folder whose lots were moved out doesn't start again" with scenarios {
  with_laboratory(() => {
    expect check("1 2 3 4  5 6 7 8/9").exit_code == 0
    for lot in 1..=2 { remove_file("out/lot-00000{lot}.jsonl") }
    expect check("1 2 3 4  5 6 7 8/9").exit_code == 1 and results() == ""
  })
}

test "a lost lot is noticed whenever any file of a later lot is left" with scenarios {
  with_laboratory(() => {
    expect check("1 2 3 4/5  6 7 8 9/10  11/12").exit_code == 0
    var first_lost = 4, latest_trace = 0
    for lot in 1..=3 {
      (keeps_lot, keeps_note) = (each(true, false), each(true, false))
      if keeps_lot or keeps_note { latest_trace = lot }
      if not keeps_note { remove_file("out/mismatch-00000{lot}.json") }
      if not keeps_lot {
        remove_file("out/lot-00000{lot}.jsonl")
        first_lost = min(first_lost, lot)
      }
    }

    missing = "spotcheck: lot-00000{first_lost}.jsonl is missing from the release folder\n"
    ended = check("1 2 3 4/5  6 7 8 9/10  11/12")
    expect ended.stderr == if first_lost < latest_trace { missing } else { "" }
  })
}

test "a lot whose file was cut down isn't called released" with scenarios {
  with_laboratory(() => {
    use_plan(plans.narrow)
    expect check("99 100 101 102").exit_code == 0
    lines = (read_file("out/lot-000001.jsonl") else panic("it's released")).lines()
    write_file("out/lot-000001.jsonl", "{lines[0]}\n{lines[1]}\n")
    expect check("99 100 101 102") == CommandResult {
      exit_code: 1,
      stderr: "spotcheck: lot-000001.jsonl is damaged: it has 1 result for 4 records\n",
    }
  })
}

test "a lot is skipped only if its file is neither cut short nor added to" with scenarios {
  with_laboratory(() => {
    expect check("1 2 3 4/5  6 7").exit_code == 0
    name = "lot-00000{each(1, 2)}.jsonl"
    whole = read_file("out/{name}") else panic("it's released")

    // The file ends just before, at or just after the end of any line, or of one that was added.
    lines = "{whole}\n{whole.lines()[1]}\n".lines()
    line_end = lines[..each(1..=lines.size)].sum(line => line.size + 1)
    changed = "{lines.join("\n")}\n?".first_bytes(line_end + each(-1, 0, 1))
    write_file("out/{name}", changed)

    ended = check("1 2 3 4/5  6 7  8")
    if changed == whole {
      expect ended.exit_code == 0 and ended.stdout.starts_with("already released: 6 records\n")
    } else {
      expect ended.exit_code == 1 and ended.stdout == ""
      expect ended.stderr.starts_with("spotcheck: {name} is damaged")
      expect read_file("out/lot-000003.jsonl") is none
    }
  })
}

test "another input's lot is read no further than its first line" with scenarios {
  with_laboratory(() => {
    expect check("1 2 3 4").exit_code == 0
    write_file("out/lot-000001.jsonl", "{json.encode(released()[0].header)}\n")
    expect check("5", "--name b").exit_code == 0
  })
}

test "a lot that counts more records than the input has is refused" with scenarios {
  with_laboratory(() => {
    expect check("1 2 3 4  5").exit_code == 0
    var header = copy released()[1].header
    header.records = each(Int.max_value(), 2)
    write_file("out/lot-000002.jsonl", "{json.encode(header)}\n")
    ended = check("1 2 3 4  5")
    expect ended.exit_code == 1 and ended.stderr.contains("no longer has the records of lot 2")
  })
}

test "a folder whose lots aren't one history is refused" with scenarios {
  with_laboratory(() => {
    expect check("1 2 3 4/5  6 7 8 9").exit_code == 0
    (lot, field, size, clean_lots) = each(
      (1, "inspection", 1, 1),       // It counts a clean lot before the first.
      (1, "next_inspection", 2, 1),  // It counts its own mismatch as clean.
      (2, "inspection", 1, 0),       // It forgets the mismatch.
      (2, "next_inspection", 2, 2),  // It counts itself twice.
      (2, "next_inspection", 1, 1),  // It eases while it's still counting.
    )

    var header = copy released()[lot - 1].header
    forged = Inspection { sample_size: size, clean_lots }
    if field == "inspection" { header.inspection = forged } else { header.next_inspection = forged }
    write_file("out/lot-00000{lot}.jsonl", "{json.encode(header)}\n")
    expect check("10", "--name b") == CommandResult {
      exit_code: 1,
      stderr: "spotcheck: the sampling in lot-00000{lot}.jsonl doesn't follow from the lots so far\n",
    }

    expect released().size == 2
  })
}

test "a folder in which a test's sampling isn't one history is refused" with scenarios {
  with_laboratory(() => {
    use_plan(plans.watching)
    expect check("water=0.21/0.30 100 100 100 100 100  water=0.3 water=0.3").exit_code == 0
    var header = copy released()[1].header
    fresh = Inspection { sample_size: 1, clean_lots: 0 }
    match each(1..=6) {
      1 => header.test_inspection["water"] = fresh       // It forgets the mismatch.
      2 => header.next_test_inspection["water"] = fresh  // It eases before the lot's own would.
      3 => header.next_test_inspection["water"].clean_lots = 2
      4 => header.next_test_inspection["Zinc"].clean_lots = 1  // Water had both records.
      5 => header.next_test_inspection["assay"] = fresh
      else => {
        header.test_inspection.clear()
        header.next_test_inspection.clear()
      }
    }

    write_file("out/lot-000002.jsonl", "{json.encode(header)}\n")
    expect check("100", "--name b") == CommandResult {
      exit_code: 1,
      stderr: "spotcheck: the sampling in lot-000002.jsonl doesn't follow from the lots so far\n",
    }
  })
}
