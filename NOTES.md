# Notes

## Open questions
- **How should a true repeat be released?** If two days' files each end in a lot with just the same control record, the second is refused as a copy, and `--name` doesn't help. For now its records have to differ, as by a date in their data. The alternative is an option that allows the repeat.

## Rules that must always hold
1. No record leaves before its lot's required checks are complete.
2. The reference command checks every lot's seeded sample, and every result near a specification limit. No result outside its limits is released on the fast command's word alone.
3. A lot with a mismatch is released only with the reference command's results.
4. A mismatch raises sampling for later lots, and sampling eases only after the declared number of lots that count, in input order, with no mismatch among or between them, whichever runs released them. A clean lot counts if it has at least as many records as its sample size, or is a full lot of the plan's `lot_size`.
5. Every released result says truthfully how it was checked.
6. No record is lost, released twice or given another record's result, even if a run is interrupted.
7. No new lot repeats a lot of another input, unless it was already held.

## Other rules
- A mismatch is a difference above the test's declared tolerance, or any difference that puts the two results on different sides of a limit. A failure on which the commands agree isn't one.
- It's a mismatch even if the reference command then fails, so long as that answer is a finished line with the right place and id. So one that prints `ID<tab>ERROR` and then fails raises sampling. A failed command's answers are never released.
- Tightened sampling outlasts a run, for as long as the same release folder is used.
- The sample is drawn from the whole lot, so it may overlap the results that are checked for another reason.
- After a mismatch, the reference command gets only the records that it hasn't yet answered for.
- A mismatch is saved as mismatch-N.json as soon as that copy of the reference command ends, without any results, and that file stays. If the run then stops, lot N needs the reference for all its records, even if their data or the commands are corrected. They have to keep their ids, their tests and their order, though a note with no `ids_sha256` fixes only their number. So another file with the same name, ids and tests passes for a correction. No other input is accepted until the lot is released.
- A lot whose check was cut off is checked afresh. After SIGKILL, a power loss or a failed save, a disagreement that wasn't yet saved counts only if it's found again.
- A lot's file doesn't keep a fast result that disagreed. That result is only printed, so a kill just after the release loses it.
- An input that the folder already knows has to begin with the records that were released from it. Records that were added at its end make new lots. Standard input is named `-`.
- If a released lot's records have changed in the input, and its file has lost or gained lines too, the run reports the changed input.
- A gap in the folder's lot numbers, a lot whose first line is damaged, or one whose sampling couldn't follow from the lots so far under any plan, stops the run. The loss of the latest lots is noticed only if a later lot's mismatch-N.json is left. An edit that some plan would explain isn't noticed.
- The plan may change between runs. That can raise the current sample size, but only clean lots lower it.
- A folder keeps the count of clean lots that it has, even if an older build counted a lot that was too small.
- A plan with an unknown field is refused, and so is a record whose test isn't in the plan.
- Records are UTF-8. Empty lines are skipped, CR LF and a byte-order mark are accepted, and a last line with no newline is refused, since it may have been cut short. A byte-order mark that begins a later line is part of that record's id, but marks are ignored when an answer's id is compared with it.
- Ids needn't be unique, but a command that swaps the answers of two records with the same id can't be noticed.
- Numbers are compared as decimals, so 1.50 equals 15e-1. Digits after the 18th place count against agreement. A result of 10^18 or more counts as not a number, and such results agree only if their texts are the same.
- A command fails if it leaves a process running, or if its output is longer than its input by more than 4 KiB a record. Its standard error is passed straight through.
- If standard output can't be written, even to a closed pipe, the lines for the lot that was just released go to standard error, and the run stops with 1.
- SIGINT, SIGTERM and SIGHUP give the commands two seconds to stop, and then end the program by that signal.
