// Tries a failed command again.
import system
import tasks
import ./calculator { Calculator, Failure }
import ./inspection { Count }
import ./limits { Reading }
import ./records { Record }

// How many more times a command that fails is started for one group of records.
pub type Retries = Int where 0 <= it <= 10

// Returns the readings of the first try that succeeds. `on_failure` sees each try that doesn't, and
// if it fails too, there's no retry.
pub fn calculate<E>(
  command: Calculator,
  asked: [Record],
  retries: Retries,
  lot: Count,
  on_failure: fn(Failure) fails E,
) -> List<Reading> {
  claim before Calculator.calculate(ran, given) {
    ran == command and given == asked and may_start(retries)
  }

  var failed_tries = 0
  loop {
    invariant Calculator.calculate.calls.size <= failed_tries <= retries

    return command.calculate(asked) catch e {
      on_failure(e)
      failed_tries += 1
      if not announce_retry(lot, failed_tries, retries, e) { fail e }
      continue
    }
  }
}

// Returns false if there's to be no such retry.
fn announce_retry(lot: Count, retry: Int, retries: Retries, failure: Failure) -> Bool {
  if retry > retries or is_stopping() { return false }
  reason = system.unquoted_line(failure.message)
  Log.line("spotcheck: lot {lot}, retry {retry} of {retries}: {reason}")

  // A signal may have come while that waited for its reader.
  not is_stopping()
}

// A signal cancels this task, as does another copy's last failure, but it learns so only at a wait.
// A sleep of 0s can end before a signal that has already arrived is passed on.
fn is_stopping() -> Bool { tasks.sleep(10ms) is not :woke }

// The command has had at most `retries` tries for this group, and none of them succeeded.
pub spec fn may_start(retries: Retries) -> Bool {
  Calculator.calculate.calls.size <= retries and not Calculator.calculate returned _
}
