# Notes

## Open questions
None.

## Rules that must always hold
1. No record leaves before the reference command has checked its lot's seeded sample, each watched test's sample, and every result in the lot that's near a limit, outside one or not a number.
2. A lot with a mismatch is released only with the reference command's results.
3. A mismatch raises sampling for later lots. A sample eases, or a watch ends, only after the declared number of lots have counted for it, in input order, with no mismatch among or between them, whichever runs and plans released them. A clean lot counts only if it's large enough, and a number was compared in it. For a watched test, both are judged by that test's own records.
4. Every released result says truthfully how it was checked.
5. No record is lost, released twice or given another record's result, even if a run is interrupted.
6. No new lot repeats a lot of another input, unless its mismatch was already saved.
7. Only a failed command is tried again, at most `--retries` times for one group of records, and not once a signal has been noticed.
8. No lot has text that was read after its input was seen to change, and a run that saw a change never exits with 0.
9. Short of a kill, every disagreement of a released lot is printed, if either stream can take it.

## Other rules
- A mismatch is a difference above the test's declared tolerance, or any difference that puts the two results on different sides of a limit. A failure on which the commands agree isn't one.
- It's a mismatch even if the reference command then fails, so long as that answer is a finished line with the right place and id, and one result in its second column. So one that prints `ID<tab>ERROR` and then fails raises sampling. A failed command's answers are never released.
- A mismatch in a failed try stands, whatever a later try answers. A row's `agreed`, a test's count of those that disagreed and the printed pairs of results are about the try that succeeded. So a lot can be a mismatch with none of those, and its mismatch-N.json then has the line. What the fast command printed in a failed try is ignored.
- A group of records is a lot for the fast command, and one copy's share of one round of checks for the reference. A later run has its own N. Once one copy's last try has failed, the others are stopped and aren't tried again.
- Tightened sampling outlasts a run, for as long as the same release folder is used.
- The lot's sample is drawn from the whole lot, and a watched test's from that test's records by the same ranks. So they may overlap each other, and the results that are checked for another reason.
- Any mismatch returns every watched test's count to 0. A test moves up one size if any of its records disagreed, even in a failed try, or if an earlier run held the lot and the test has a record in it. A test whose `sample_sizes` were dropped has no larger size, so it stays where it is.
- A checked number lets a lot count whatever it was checked for, so it needn't be in the lot's sample or its test's.
- A watch is saved only with a released lot. If a plan starts or raises one and is changed back before any lot leaves, nothing of that remains, even if a lot was held meanwhile.
- A watch that no lot can count for stays as it is, as when the plan drops the whole test or `lot_size` falls below its size.
- A test that's given `sample_sizes` again carries on from its size and count if it's still watched, and starts afresh if its watch had ended. A test's `sample_sizes` can't be null.
- After a mismatch, the reference command gets only the records that it hasn't yet answered for.
- A mismatch is saved as mismatch-N.json as soon as that copy of the reference command ends, without any results, and that file stays. If the run then stops, lot N needs the reference for all its records, even if their data or the commands are corrected. They have to keep their ids, their tests and their order, though a note with no `ids_sha256` fixes only their number. So another file with the same name, ids and tests passes for a correction. No other input is accepted until the lot is released.
- A lot whose check was cut off is checked afresh. After SIGKILL, a power loss or a failed save, a disagreement that wasn't yet saved counts only if it's found again.
- In a lot's printed line and a watched test's, only the number of records has commas, as in `6,000 records, 6000 checked`. A first line lists its watched tests in byte order of their names.
- A lot's file doesn't keep a fast result that disagreed. That result is only printed, so a kill just after the release loses it.
- An input that the folder already knows has to begin with the records that were released from it. Records that were added at its end make new lots. Standard input is named `-`.
- The input is looked at for a change after each lot's records are read, and once more at its end. If the lot that's being checked fails for another reason, the run gives that reason.
- If a released lot's records have changed in the input, and its file has lost or gained lines too, the run reports the changed input.
- A gap in the folder's lot numbers, a lot whose first line is damaged, or one whose sampling or any test's couldn't follow from the lots so far under any plan, stops the run. That's judged from first lines alone, which don't give the plan's `lot_size`, how many of a lot's records each test had, or whether a number was checked. The loss of the latest lots is noticed only if a later lot's mismatch-N.json is left. An edit that some plan would explain isn't noticed.
- The plan may change between runs. That can raise the current sample size or a test's, but only clean lots lower one or end a watch.
- A folder keeps the count of clean lots that it has, even if an older build counted a lot that was too small or had no checked number.
- A plan with an unknown field is refused, and so is a record whose test isn't in the plan.
- Records are UTF-8. Empty lines are skipped, CR LF and a byte-order mark are accepted, and a last line with no newline is refused, since it may have been cut short. A byte-order mark that begins a later line is part of that record's id, but marks are ignored when an answer's id is compared with it.
- Ids needn't be unique, but a command that swaps the answers of two records with the same id can't be noticed.
- Numbers are compared as decimals, so 1.50 equals 15e-1. Digits after the 18th place count against agreement. A result of 10^18 or more counts as not a number, and such results agree only if their texts are the same.
- A command fails if it leaves a process running, or if its output is longer than its input by more than 4 KiB a record. Its standard error is passed straight through.
- If standard output can't be written, even to a closed pipe, the lines for the lot that was just released go to standard error, and the run stops with 1.
- The lines that go to standard error begin with the lot's first, even if that was printed. If standard error is closed or full after a signal, standard output gets the rest of the four seconds.
- If a save fails and the folder can't then be looked at, the lot's lines go to standard error, though it may not have been released.
- SIGINT, SIGTERM and SIGHUP give the commands two seconds to stop, and then end the program by that signal.
- A command gets those two seconds at a timeout too, however much input it has left. It's still sent the rest meanwhile, and a disagreement that it then prints counts. A record that one part of its own pipeline cuts short for another can't be noticed.
