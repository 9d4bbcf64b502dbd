// Which results the reference command checks, and what's released after it has.
import server/scenarios { CommandResult, read_file, run_command }
import ../inspection
import ../main { with_laboratory }
import ./laboratory { check, printed_for, released, results, use_plan }
import ./plans

test "a released lot shows how each result was checked" with scenarios {
  with_laboratory(() => {
    expect check("100 104.5/104.55 ND 101/101.0")
      == CommandResult { stdout: "lot-000001.jsonl: 4 records, 3 checked, clean, next sample 1\n" }

    lines = (read_file("out/lot-000001.jsonl") else panic("the lot is released")).lines()
    expect lines[1..] == [
      `{"line":1,"id":"s1","test":"assay","result":"100","source":"fast","checks":[]}`,
      `{"line":2,"id":"s2","test":"assay","result":"104.55","source":"reference","checks":["near_limit"],"agreed":true}`,
      `{"line":3,"id":"s3","test":"assay","result":"ND","source":"reference","checks":["not_a_number"],"agreed":true}`,
      `{"line":4,"id":"s4","test":"assay","result":"101.0","source":"reference","checks":["sampled"],"agreed":true}`,
    ]
  })
}

test "a false failure is caught, though it's far from the limit and not sampled" with scenarios {
  with_laboratory(() => {
    use_plan(plans.narrow)
    ended = check("9.9/99 100 100 100")
    expect ended.exit_code == 0
      and ended.stdout.lines() == [
        "lot-000001.jsonl: 4 records, 4 checked, mismatch, next sample 3",
        `  line 1, "s1": fast "9.9", reference "99"`,
      ]
  })
}

test "a failure on which the commands agree is checked, and is no mismatch" with scenarios {
  with_laboratory(() => {
    use_plan(plans.narrow)
    assays = laboratory.records("120 0.01 100 94.4  3 105.2 100 101")
    mixed = assays.replace("s2\tassay", "s2\twater").replace("s5\tassay", "s5\twater")
    ended = run_command(laboratory.options, input: mixed)
    expect ended.exit_code == 0
      and ended.stdout.lines() == [
        "lot-000001.jsonl: 4 records, 3 checked, clean, next sample 1",
        "lot-000002.jsonl: 4 records, 2 checked, clean, next sample 1",
      ]
  })
}

test "results agree within the tolerance, unless a limit separates them" with scenarios {
  with_laboratory(() => {
    use_plan(plans.tolerant)
    printed = printed_for("a", [
      "95.3/95.4 104.5/1.045e2 100 95.51/99",
      "95/94.99 100/100.1 100/100.11 100",
    ])
    expect printed == [
      "lot-000001.jsonl: 4 records, 3 checked, clean, next sample 1",
      "lot-000002.jsonl: 4 records, 4 checked, mismatch, next sample 2",
      `  line 5, "a5": fast "95", reference "94.99"`,
      `  line 7, "a7": fast "100", reference "100.11"`,
    ]
  })
}

test "a mismatch replaces its lot's results, and tightens sampling for two clean lots"
    with scenarios {
  with_laboratory(() => {
    expect check("1/2 3 4 5/6  7 8 9 10  11 12 13 14  15 16 17 18  19").exit_code == 0
    expect results() == "2* 3* 4* 6* | 7 8 9* 10* | 11* 12 13* 14 | 15 16 17 18* | 19*"
    expect released().map(lot => lot.header.inspection.sample_size) == [1, 2, 2, 1, 1]
  })
}

test "copies of the reference command share a lot, and may finish in any order" with scenarios {
  with_laboratory(() => {
    started = Clock.monotonic()
    expect check("1/slow 2/slow 3 4/5", "--jobs 3").exit_code == 0
    expect Clock.monotonic() - started < 61m
    expect results() == "slow* slow* 3* 5*"
  })
}
