// A watched test's own sample, and how it tightens, eases and ends.
import server/scenarios { CommandResult, read_file, run_command, write_file }
import ../main { with_laboratory }
import ./laboratory { check, printed_for, released, use_plan }
import ./plans { Method, Plan, assay, water, zinc }

test "a watched test's sample is checked, and its sampling is saved for the next run"
    with scenarios {
  with_laboratory(() => {
    use_plan(plans.watching)
    expect check("Zinc=4 100 100 water=0.21/0.30 water=0.21/0.30 100").exit_code == 0
    expect check("100 water=0.3 water=0.3 water=0.3 100 100", "--name b").exit_code == 0

    lines = (read_file("out/lot-000002.jsonl") else panic("it's released")).lines()
    expect lines[0].ends_with(
      `"test_inspection":{"Zinc":{"sample_size":1,"clean_lots":0},"water":{"sample_size":2,"clean_lots":0}},"next_test_inspection":{"Zinc":{"sample_size":1,"clean_lots":0},"water":{"sample_size":2,"clean_lots":1}}}`
    )
    expect released()[1].rows.map(row => row.checks.map(reason => reason.name).join("+"))
      == ["sampled", "test_sampled", "", "test_sampled", "", "sampled"]
  })
}

test "a watched test tightens when it disagrees, and eases by the lots that count for it"
    with scenarios {
  with_laboratory(() => {
    use_plan(plans.watching)
    expect printed_for("a", ["Zinc=4 100 100 water=0.21/0.30 water=0.21/0.30 100"]) == [
      "lot-000001.jsonl: 6 records, 6 checked, mismatch, next sample 2",
      `  test "Zinc": 1 record, 1 checked, 0 disagreed, next sample 1`,
      `  test "water": 2 records, 2 checked, 2 disagreed, next sample 2`,
      `  line 4, "a4": fast "0.21", reference "0.30"`,
      `  line 5, "a5": fast "0.21", reference "0.30"`,
    ]

    printed = printed_for("b", [
      "100 water=0.30 water=0.21/0.30 water=0.30 100 100",
      "water=0.30 100 100 100 100 100",
    ])
    expect printed == [
      "lot-000002.jsonl: 6 records, 4 checked, clean, next sample 2",
      `  test "water": 3 records, 2 checked, 0 disagreed, next sample 2`,
      "lot-000003.jsonl: 6 records, 3 checked, clean, next sample 1",
      `  test "water": 1 record, 1 checked, 0 disagreed, next sample 2`,
    ]

    expect printed_for("c", ["water=0.30 100 water=0.48 100 Zinc=4 water=0.30"]) == [
      "lot-000004.jsonl: 6 records, 5 checked, clean, next sample 1",
      `  test "Zinc": 1 record, 1 checked, 0 disagreed, next sample 1`,
      `  test "water": 3 records, 3 checked, 0 disagreed, next sample 1`,
    ]
  })
}

test "any mismatch restarts a test's count, and a dropped watch ends only when it would ease"
    with scenarios {
  with_laboratory(() => {
    use_plan(plans.watching)
    var printed = printed_for("a", [
      "100 100 100 water=0.21/0.30 water=0.30 100/98",
      "100 100 water=0.30 water=0.30 100 100",
      "water=0.30 water=0.30 100 100/98 100 100",
      "water=0.30 100 100 100 100 water=0.30",
    ])
    expect printed == [
      "lot-000001.jsonl: 6 records, 6 checked, mismatch, next sample 2",
      `  test "water": 2 records, 2 checked, 1 disagreed, next sample 2`,
      `  line 4, "a4": fast "0.21", reference "0.30"`,
      `  line 6, "a6": fast "100", reference "98"`,
      "lot-000002.jsonl: 6 records, 4 checked, clean, next sample 2",
      `  test "water": 2 records, 2 checked, 0 disagreed, next sample 2`,
      "lot-000003.jsonl: 6 records, 6 checked, mismatch, next sample 2",
      `  test "water": 2 records, 2 checked, 0 disagreed, next sample 2`,
      `  line 16, "a16": fast "100", reference "98"`,
      "lot-000004.jsonl: 6 records, 4 checked, clean, next sample 2",
      `  test "water": 2 records, 2 checked, 0 disagreed, next sample 2`,
    ]

    // Water is no longer watched, and Zinc has a larger first size.
    use_plan(Plan { ..plans.watching, methods: [assay, water, zinc.watched([2, 3])] })
    printed = printed_for("b", [
      "water=0.30 Zinc=4 Zinc=4 Zinc=4 water=0.30 water=0.30",
      "100 100 100 water=0.21/0.30 100 100",
    ])
    expect printed == [
      "lot-000005.jsonl: 6 records, 4 checked, clean, next sample 1",
      `  test "Zinc": 3 records, 2 checked, 0 disagreed, next sample 2`,
      `  test "water": 3 records, 2 checked, 0 disagreed, next sample 0`,
      "lot-000006.jsonl: 6 records, 1 checked, clean, next sample 1",
    ]
  })
}

test "a watched test eases only by lots in which one of its own numbers was checked"
    with scenarios {
  with_laboratory(() => {
    content = Method { ..assay, name: "content", sample_sizes: [1, 2] }
    use_plan(Plan { ..plans.six_assays, methods: [content, assay] })
    printed = printed_for("a", [
      "100 100 100 100 content=95.2/98 content=100",
      "100 100 100 100 content=ERROR content=ERROR ".repeat(2),
      "100 100 100 100 content=<LOQ content=100 ".repeat(2),
    ])
    expect printed == [
      "lot-000001.jsonl: 6 records, 6 checked, mismatch, next sample 4",
      `  test "content": 2 records, 2 checked, 1 disagreed, next sample 2`,
      `  line 5, "a5": fast "95.2", reference "98"`,
      "lot-000002.jsonl: 6 records, 4 checked, clean, next sample 4",
      `  test "content": 2 records, 2 checked, 0 disagreed, next sample 2`,
      "lot-000003.jsonl: 6 records, 4 checked, clean, next sample 2",
      `  test "content": 2 records, 2 checked, 0 disagreed, next sample 2`,
      "lot-000004.jsonl: 6 records, 3 checked, clean, next sample 2",
      `  test "content": 2 records, 2 checked, 0 disagreed, next sample 2`,
      "lot-000005.jsonl: 6 records, 4 checked, clean, next sample 2",
      `  test "content": 2 records, 2 checked, 0 disagreed, next sample 1`,
    ]
  })
}

test "an earlier run's mismatch tightens every watched test in its lot, whatever they now say"
    with scenarios {
  with_laboratory(() => {
    use_plan(plans.watching)
    write_file("a", laboratory.records("100/crash 100 100 water=0.30 water=0.30 100/98", "a"))
    ended = run_command("{laboratory.options} a")
    expect ended.exit_code == 1 and ended.stdout == "" and ended.stderr.contains("reference")
    printed = printed_for("a", [
      "100 100 100 water=0.30 water=0.30 100",
      "Zinc=4 100 Zinc=4 water=0.30 water=0.30 water=0.30",
    ])
    expect printed == [
      "lot-000001.jsonl: 6 records, 6 checked, mismatch, next sample 2",
      `  test "water": 2 records, 2 checked, 0 disagreed, next sample 2`,
      "lot-000002.jsonl: 6 records, 3 checked, clean, next sample 2",
      `  test "Zinc": 2 records, 1 checked, 0 disagreed, next sample 1`,
      `  test "water": 3 records, 2 checked, 0 disagreed, next sample 2`,
    ]
  })
}

test "a test that leaves the plan is still watched when it comes back" with scenarios {
  with_laboratory(() => {
    use_plan(plans.watching)
    expect check("water=0.21/0.30").exit_code == 0
    use_plan(plans.wide)
    expect check("1 2 3 4  5 6 7 8  9 10 11 12", "--name b").exit_code == 0

    use_plan(plans.narrow)
    expect printed_for("c", ["water=0.3 water=0.3 water=0.3 water=0.3"])[1..]
      == [`  test "water": 4 records, 2 checked, 0 disagreed, next sample 2`]
  })
}

test "a test's bad sample sizes exit with 2, and name it" with scenarios {
  with_laboratory(() => {
    use_plan(Plan {
      ..plans.watching,
      methods: [assay, water.watched([1, 7]), zinc.watched([1, 2])],
    })

    expect check("100 100 100 water=0.30 water=0.30 100") == CommandResult {
      exit_code: 2,
      stderr: "spotcheck: can't use the plan: test \"water\": a sample size is larger than lot_size\n",
    }
  })
}
