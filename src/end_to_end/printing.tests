// A lot and its disagreements are printed exactly if it's released.
import server/scenarios { run_command, start_command, wait, write_file }
import ../main { with_laboratory }
import ./laboratory { check, released, results, use_plan }
import ./plans { Plan }

test "every disagreement in a released lot is printed" with scenarios {
  with_laboratory(() => {
    expect check("1/2 3/3.1 4 5/ND").stdout.lines() == [
      "lot-000001.jsonl: 4 records, 4 checked, mismatch, next sample 2",
      `  line 1, "s1": fast "1", reference "2"`,
      `  line 4, "s4": fast "5", reference "ND"`,
    ]
  })
}

test "a lot's disagreements are printed, though the last sync of its save fails" with scenarios {
  with_laboratory(() => {
    expect check("").exit_code == 0
    scenarios.set_disk_fault(:error_after(5))
    ended = check("1 2 3 4/5")
    expect ended.exit_code == 1 and results() == "1* 2* 3* 5*"
    expect "{ended.stdout}{ended.stderr}".contains(`  line 4, "s4": fast "4", reference "5"`)
  })
}

test "whichever change to the disk fails, a lot is printed exactly if it was released"
    with scenarios {
  with_laboratory(() => {
    write_file("in", laboratory.records("1 2 3 4/5  6 7 8 9/10"))
    changes_before = each(0..30)
    scenarios.main_host().edit_disk(disk => { disk.failing_changes = [changes_before] })
    ended = run_command("{laboratory.options} in")

    lines = [
      "lot-000001.jsonl: 4 records, 4 checked, mismatch, next sample 2",
      `  line 4, "s4": fast "4", reference "5"`,
      "lot-000002.jsonl: 4 records, 4 checked, mismatch, next sample 3",
      `  line 8, "s8": fast "9", reference "10"`,
    ]
    expect ended.stdout.lines() == lines[..2 * released().size]
    expect ended.exit_code == if ended.stderr.contains("spotcheck: ") { 1 } else { 0 }
    if changes_before == 29 { expect ended.exit_code == 0 }
  })
}

test "whenever a signal comes, a lot is printed exactly if it was released" with scenarios {
  with_laboratory(() => {
    write_file("in", laboratory.records("1/2 3/4  5/6"))
    use_plan(Plan { ..plans.wide, lot_size: 2, sample_sizes: [1, 2] })
    scenarios.set_disk_fault(:slow(50ms), optional: true)
    process = start_command("{laboratory.options} in")
    wait(25ms * each(1..=26))
    process.signal(:term)
    expect process.wait_for_exit(5s) is not none
    expect process.stdout().count(", reference ") == released().sum(lot => lot.rows.size)
  })
}
