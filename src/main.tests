// These tests run the real main on the simulated machine of laboratory.tests.
import server/scenarios { CommandResult, read_file, run_command, write_file }
import ./laboratory { check, released, results }

fn with_laboratory(scene: fn()) {
  scenarios.run(
    main,
    autostart: false,
    files: [("plan", laboratory.plan)],
    other_programs: _ => laboratory.shell(),
    scene,
  )
}

test "a released lot shows how each result was checked" with scenarios {
  with_laboratory(() => {
    expect check("100 95.5/95.55 ND 101/101.0") == CommandResult {
      stdout: "lot-000001.jsonl: 4 records, 3 checked, 0 mismatches, next sample 1\n",
    }

    lines = (read_file("out/lot-000001.jsonl") else panic("the lot is released")).lines()
    expect lines[1..] == [
      `{"line":1,"id":"s1","test":"assay","result":"100","source":"fast","checks":[]}`,
      `{"line":2,"id":"s2","test":"assay","result":"95.55","source":"reference","checks":["near_limit"],"agreed":true}`,
      `{"line":3,"id":"s3","test":"assay","result":"ND","source":"reference","checks":["not_a_number"],"agreed":true}`,
      `{"line":4,"id":"s4","test":"assay","result":"101.0","source":"reference","checks":["sampled"],"agreed":true}`,
    ]
  })
}

test "a mismatch replaces its lot's results, and tightens sampling for two clean lots"
    with scenarios {
  with_laboratory(() => {
    expect check("1/2 3 4 5/6  7 8 9 10  11 12 13 14  15 16 17 18  19").exit_code == 0
    expect results() == "2* 3* 4* 6* | 7 8 9* 10* | 11* 12 13* 14 | 15 16 17 18* | 19*"
    expect released().map(lot => lot.header.inspection.sample_size) == [1, 2, 2, 1, 1]
  })
}

test "a failing command holds its lot and all that follow" with scenarios {
  with_laboratory(() => {
    (lot, reason) = each(
      ("crash/5 6 7 8", "the fast command failed: it exited with 9"),
      ("5 6 7 8/crash", "the reference command failed: it exited with 9"),
      ("5/crash 6 7 8/9", "the reference command failed: it exited with 9"),
      ("5 6 7 8/hang", "the reference command failed: it took too long"),
    )

    ended = check("1 2 3 4 {lot} 9", "--timeout 1m")
    expect ended.exit_code == 1 and ended.stderr == "spotcheck: lot 2 isn't released: {reason}\n"
    expect results() == "1 2 3 4*"
  })
}

test "a bad record holds its lot" with scenarios {
  with_laboratory(() => {
    ended = run_command(laboratory.options, input: "{laboratory.records("1 2 3 4 5")}s6\tpH\n")
    expect ended.exit_code == 1 and results() == "1 2 3 4*"
    expect ended.stderr == "spotcheck: lot 2 isn't released: line 6: the plan has no test \"pH\"\n"
  })
}

test "an empty input releases nothing" with scenarios {
  with_laboratory(() => { expect check("") == CommandResult {} and results() == "" })
}

test "a bad plan or command line exits with 2" with scenarios {
  with_laboratory(() => {
    expect run_command("in").exit_code == 2
    write_file("plan", laboratory.plan.replace("95", "106"))
    expect check("1") == CommandResult {
      exit_code: 2,
      stderr: "spotcheck: can't use the plan: test \"assay\": low is above high\n",
    }
  })
}
