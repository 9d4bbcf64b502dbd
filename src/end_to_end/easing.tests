// How a lot's own sample tightens and eases.
import server/scenarios { CommandResult, read_file, write_file }
import ../inspection
import ../main { with_laboratory }
import ./laboratory { check, printed_for, released, use_plan }
import ./plans { Plan }

test "sampling rises to the highest level, and eases one level at a time" with scenarios {
  with_laboratory(() => {
    use_plan(plans.tolerant)
    expect printed_for("a", ["95.2/98 100 100 100 ".repeat(3), "100 ".repeat(16)]) == [
      "lot-000001.jsonl: 4 records, 4 checked, mismatch, next sample 2",
      `  line 1, "a1": fast "95.2", reference "98"`,
      "lot-000002.jsonl: 4 records, 4 checked, mismatch, next sample 3",
      `  line 5, "a5": fast "95.2", reference "98"`,
      "lot-000003.jsonl: 4 records, 4 checked, mismatch, next sample 3",
      `  line 9, "a9": fast "95.2", reference "98"`,
      "lot-000004.jsonl: 4 records, 3 checked, clean, next sample 3",
      "lot-000005.jsonl: 4 records, 3 checked, clean, next sample 2",
      "lot-000006.jsonl: 4 records, 2 checked, clean, next sample 2",
      "lot-000007.jsonl: 4 records, 2 checked, clean, next sample 1",
    ]
  })
}

test "tightened sampling and the count of clean lots carry over to other inputs" with scenarios {
  with_laboratory(() => {
    expect check("1 2 3 4/5").exit_code == 0
    for at, name in ["b", "c", "d"] { expect check("{at} 2 3 4", "--name {name}").exit_code == 0 }
    expect released().map(lot => lot.header.inspection.sample_size) == [1, 2, 2, 1]
    expect released().map(lot => lot.header.input) == ["in", "b", "c", "d"]
  })
}

test "inputs of one record each don't ease sampling" with scenarios {
  with_laboratory(() => {
    expect check("1 2 3 4/5").exit_code == 0 and check("6", "--name b").exit_code == 0
    expect check("7", "--name c")
      == CommandResult { stdout: "lot-000003.jsonl: 1 record, 1 checked, clean, next sample 2\n" }
  })
}

test "a lot that's smaller than its sample doesn't break a run of clean lots" with scenarios {
  with_laboratory(() => {
    use_plan(plans.narrow)
    expect check("100 100 100/98 100  99 100 101 102  97 98").stdout.lines() == [
      "lot-000001.jsonl: 4 records, 4 checked, mismatch, next sample 3",
      `  line 3, "s3": fast "100", reference "98"`,
      "lot-000002.jsonl: 4 records, 3 checked, clean, next sample 3",
      "lot-000003.jsonl: 2 records, 2 checked, clean, next sample 3",
    ]

    expect check("99 100 101", "--name b")
      == CommandResult { stdout: "lot-000004.jsonl: 3 records, 3 checked, clean, next sample 1\n" }
  })
}

test "a full lot counts, though an earlier plan left a sample that's larger" with scenarios {
  with_laboratory(() => {
    // An older build wrote these two files.
    lines = [
      `{"lot":1,"input":"a.tsv","records":4,"records_sha256":"3c0484c2c84f905633e94f6b1341875197edbc0901ba9fabec10a362e063a7b2","plan_sha256":"178e0ea5608558a9b013066aeae9595092064f32fd4666eecb6309ab20c8ab56","seed":1,"fast_command":"cut -f1,3","reference_command":"cut -f1,4","inspection":{"sample_size":1,"clean_lots":0},"outcome":"mismatch","next_inspection":{"sample_size":3,"clean_lots":0}}`,
      `{"line":1,"id":"a1","test":"assay","result":"100","source":"reference","checks":["whole_lot"],"agreed":true}`,
      `{"line":2,"id":"a2","test":"assay","result":"100","source":"reference","checks":["whole_lot"],"agreed":true}`,
      `{"line":3,"id":"a3","test":"assay","result":"98","source":"reference","checks":["sampled","whole_lot"],"agreed":false}`,
      `{"line":4,"id":"a4","test":"assay","result":"100","source":"reference","checks":["whole_lot"],"agreed":true}`,
    ]
    write_file("out/lot-000001.jsonl", "{lines.join("\n")}\n")
    note = `{"input":"a.tsv","records":4,"line":3,"ids_sha256":"dfdd4fe4e32dce6699dceca164d2621c73d5dd1bb8895e888cf2dcf579e662e2"}`
    write_file("out/mismatch-000001.json", "{note}\n")

    use_plan(Plan { ..plans.narrow, lot_size: 2, sample_sizes: [1, 2] })
    expect check("99 100 101 102").stdout.lines() == [
      "lot-000002.jsonl: 2 records, 2 checked, clean, next sample 3",
      "lot-000003.jsonl: 2 records, 2 checked, clean, next sample 2",
    ]
  })
}

test "a tiny lot that an older build counted stays counted" with scenarios {
  with_laboratory(() => {
    expect check("1 2 3 4/5  6").exit_code == 0
    saved = read_file("out/lot-000002.jsonl") else panic("it's released")
    write_file("out/lot-000002.jsonl", saved.replace(`"clean_lots":0}}`, `"clean_lots":1}}`))
    expect check("7 8", "--name b")
      == CommandResult { stdout: "lot-000003.jsonl: 2 records, 2 checked, clean, next sample 1\n" }
  })
}

test "lots in which both commands print only errors don't ease sampling" with scenarios {
  with_laboratory(() => {
    use_plan(plans.six_assays)
    printed = printed_for("a", [
      "95.2/98 100 100 100 100 100",
      "100 ".repeat(6),
      "ERROR ".repeat(17),
      "100 ".repeat(7),
    ])
    expect printed == [
      "lot-000001.jsonl: 6 records, 6 checked, mismatch, next sample 4",
      `  line 1, "a1": fast "95.2", reference "98"`,
      "lot-000002.jsonl: 6 records, 4 checked, clean, next sample 4",
      "lot-000003.jsonl: 6 records, 6 checked, clean, next sample 4",
      "lot-000004.jsonl: 6 records, 6 checked, clean, next sample 4",
      "lot-000005.jsonl: 6 records, 5 checked, clean, next sample 4",
      "lot-000006.jsonl: 6 records, 4 checked, clean, next sample 2",
    ]

    expect check("100", "--name b").exit_code == 0
  })
}
