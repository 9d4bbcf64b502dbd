// Stopping a run, and carrying on from where it stopped.
import server/scenarios { CommandResult, run_command, start_command, wait, write_file }
import ../main { with_laboratory }
import ./laboratory { check, released, results }

test "a second run carries on where the first stopped" with scenarios {
  with_laboratory(() => {
    expect check("1 2 3 4/5  6 7 8 9/crash").exit_code == 1
    expect check("1 2 3 4/5  6 7 8 9  10").stdout.starts_with("already released: 4 records\n")
    expect check("1 2 3 4/5  6 7 8 9  10")
      == CommandResult { stdout: "already released: 9 records\n" }
    expect check("1 2 3 4/5  6 7 8 9  10 11").exit_code == 0
    expect results() == "1* 2* 3* 5* | 6 7 8* 9* | 10* | 11*"
  })
}

test "a signal stops the run, and releases nothing that's held" with scenarios {
  with_laboratory(() => {
    // The program is waiting for the rest of a lot, or for the reference command.
    process = start_command(laboratory.options)
    process.type_text(laboratory.records(each("1 2 3 4  5 6", "1 2 3 4  5 6 7 8/slow")))
    wait(1m)
    exit_code = each(129, 130, 143)
    process.signal(match exit_code {
      129 => :hup
      130 => :int
      else => :term
    })

    expect process.wait_for_exit(5s) == exit_code and results() == "1 2 3 4*"
    expect process.stderr().starts_with("spotcheck: stopped at lot 2: ")
  })
}

test "after a kill, a power loss or a failing disk, a second run gives the same lots"
    with scenarios {
  with_laboratory(() => {
    write_file("in", laboratory.records("1/2 3 4 5/6  7 8 9 10  11 12"))
    _ = simulate(() => run_command("{laboratory.options} --jobs 2 in"))
    expect "2* 3* 4* 6* | 7 8 9* 10* | 11* 12*".starts_with(results())
    expect run_command("{laboratory.options} in").exit_code == 0
    expect results() == "2* 3* 4* 6* | 7 8 9* 10* | 11* 12*"
    expect released().map(lot => lot.header.next_inspection.sample_size) == [2, 2, 1]
  })
}

test "whatever interrupts a run, it doesn't call a sound file damaged" with scenarios {
  with_laboratory(() => {
    expect check("1 2 3 4  5/crash 6 7 8/9").exit_code == 1
    ended = simulate(() => run_command("{laboratory.options} in"))
    expect not ended.stderr.contains("damaged")
  })
}

test "two runs can't use one folder at once" with scenarios {
  with_laboratory(() => {
    first = start_command(laboratory.options)
    wait(1s)
    expect check("5") == CommandResult {
      exit_code: 1,
      stderr: "spotcheck: another run is using the release folder\n",
    }

    first.type_text(laboratory.records("1"))
    first.close_input()
    expect first.wait_for_exit(1m) == 0 and results() == "1*"
  })
}
