// The tests of the command line and the plan. The whole program's other tests are in end_to_end/.
import server/scenarios { CommandResult, run_command, write_file }
import ./end_to_end/laboratory { check, use_plan }
import ./end_to_end/plans { Method }

// Runs the real main on the simulated machine of end_to_end/laboratory.tests.
pub fn with_laboratory(scene: fn()) {
  scenarios.run(
    main,
    autostart: false,
    files: [("plan", plans.wide.text())],
    other_programs: _ => laboratory.shell(),
    scene,
  )
}

test "a bad plan or command line exits with 2" with scenarios {
  with_laboratory(() => {
    expect run_command("in").exit_code == 2
    use_plan(plans.Plan { ..plans.wide, methods: [Method { ..plans.wide_assay, low: 106.0 }] })
    expect check("1") == CommandResult {
      exit_code: 2,
      stderr: "spotcheck: can't use the plan: test \"assay\": low is above high\n",
    }
  })
}

test "a misspelled limit exits with 2, and is named" with scenarios {
  with_laboratory(() => {
    write_file("plan", plans.tolerant.text().replace("high", "hihg"))
    ended = check("100 101 102 103")
    expect ended.exit_code == 2 and ended.stdout == "" and ended.stderr.contains("hihg")
  })
}
