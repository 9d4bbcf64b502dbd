// A command that fails or gives bad output holds its lot.
import server/scenarios { CommandResult }
import ../main { with_laboratory }
import ./laboratory { check, check_flaky, results, use_plan }
import ./plans

test "a failing command holds its lot and all that follow" with scenarios {
  with_laboratory(() => {
    (lot, reason) = each(
      ("crash/5 6 7 8", "the fast command failed: it exited with 9"),
      ("5 6 7 8/crash", "the reference command failed: it exited with 9"),
      ("5/crash 6 7 8/9", "the reference command failed: it exited with 9"),
      ("5 6 7 8/slow", "the reference command failed: it took too long"),
    )

    ended = check("1 2 3 4 {lot} 9", "--timeout 1m")
    expect ended.exit_code == 1 and ended.stderr == "spotcheck: stopped at lot 2: {reason}\n"
    expect results() == "1 2 3 4*"
  })
}

test "an empty result doesn't take the next column" with scenarios {
  with_laboratory(() => {
    use_plan(plans.six_assays)
    expect check("shifted/100 100 100 100 100 100") == CommandResult {
      exit_code: 1,
      stderr: "spotcheck: stopped at lot 1: the fast command failed: its answer for line 1 isn't the id \"s1\", a tab and one result\n",
    }
  })
}

test "an empty result from the reference command is a failure, and no mismatch" with scenarios {
  with_laboratory(() => {
    use_plan(plans.six_assays)
    expect check_flaky("100/shifted,100 ".repeat(6), "--retries 1") == CommandResult {
      stdout: "lot-000001.jsonl: 6 records, 2 checked, clean, next sample 2\n",
      stderr: "spotcheck: lot 1, retry 1 of 1: the reference command failed: its answer for line 3 isn't the id \"s3\", a tab and one result\n",
    }
  })
}
