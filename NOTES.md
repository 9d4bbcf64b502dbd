# Notes

## Open questions
None.

## Rules that must always hold
1. No record leaves before the reference command has checked its lot's seeded sample, each watched test's sample, and every result in the lot that's near a limit, outside one or not a number.
2. A lot with a mismatch is released only with the reference command's results.
3. A mismatch raises sampling for later lots. A sample eases, or a watch ends, only after the declared number of lots have counted for it, in input order, with no mismatch among or between them, whichever runs and plans released them. A clean lot counts only if it's large enough, and a number was compared in it. For a watched test, both are judged by that test's own records.
4. Every released result says truthfully how it was checked.
5. No record is lost, released twice or given another record's result, even if a run is interrupted.
6. No new lot repeats a lot of another input, unless its mismatch was already saved.
7. Only a failed command is tried again, at most `--retries` times for one group of records, and not once a signal has been noticed.
8. No lot has text that was read after its input was seen to change, and a run that saw a change never exits with 0.
9. Short of a kill, every disagreement of a released lot is printed, if either stream can take it.

## Other rules
### Plans, records and answers
- A plan is refused if it has an unknown field, a sample size above `lot_size`, or null for a test's `sample_sizes`. So is a record whose test isn't in the plan.
- Records are UTF-8. Empty lines are skipped, CR LF and a byte-order mark are accepted, and a last line with no newline is refused. A mark that begins a later line is part of that record's id, but marks are ignored when an answer's id is compared with it.
- White space around a result is dropped. An answer with a blank second column, or anything in a later one, is bad output and shows no mismatch.
- Numbers are compared as decimals, so 1.50 equals 15e-1. A result of 10^18 or more counts as not a number. A row's `checks` go by the fast result.

### Commands and retries
- A command also fails if it leaves a process running, or if its output is longer than its input by more than 4 KiB a record. Its standard error is passed straight through.
- Retries are counted for each group of records in each run. A group is a lot for the fast command, and one copy's share of one round of checks for the reference. Once one copy's last try has failed, the others are stopped, and the run gives that try's reason.
- A retry starts at once, after a line on standard error, even if that can't be written. Standard output and the lots' files say nothing of retries, and a failed try's answers are never released.
- A command that's being stopped is still sent the rest of its input, so no record is cut, and a disagreement that it then prints counts.

### Mismatches
- A failed try of the reference shows a mismatch by any finished answer with the right place and id, even `ID<tab>ERROR`. A row's `agreed`, a test's count of those that disagreed and the printed pairs are about the try that succeeded, so a lot can be a mismatch with none of those.
- A lot's first mismatch is saved in a note, mismatch-N.json, as soon as that copy of the reference ends. The note has the line but no results, and it stays. One that's damaged stops the run.
- A later run sends all of that lot to the reference, even if its data or the commands were corrected. Its records must keep their ids, their tests and their order, though a note with no `ids_sha256` fixes only their number. So another file with the same name, ids and tests passes for a correction.

### Sampling
- A new folder, or a new watch, starts at the first size with a count of 0. A new plan raises a sample to its first size, and keeps its count. So does a folder whose count an older build made by looser rules.
- The samples may overlap each other and the other checks. A checked number lets a lot count whatever it was checked for.
- A watch is saved only with a released lot, so nothing remains of a plan that's changed back before a lot leaves.
- A watch that no lot can count for stays as it is, as when `lot_size` falls below its size. A test that's given `sample_sizes` again carries on if it's still watched, and starts afresh if its watch had ended.

### Inputs and the folder
- Standard input is named `-`. An input that the folder knows must begin with the records that were released from it, and any after those make new lots. A lot may repeat one of its own input.
- A repeat of another input's lot is refused before either command gets it, and the message names that lot and its input.
- The input is looked at for a change after each lot is read and at its end, even if it's a file on standard input. Renaming another file into its place is harmless. If the lot that's being checked fails too, the run gives that reason.
- A lot whose first line is damaged stops the run, as does a skipped lot whose file doesn't end with a newline. If a skipped lot's records have changed in the input too, the run reports that. The loss of the latest lots is noticed only if a later lot's note is left.
- A first line's `test_inspection` and `next_test_inspection` give each watched test's `sample_size` and `clean_lots`, in byte order of their names, and are left out if they're empty.

### Printing and signals
- Only the number of records has commas, as in `6,000 records, 6000 checked`.
- If standard output can't be written, the rest of the lot's lines go to standard error, after its first, and the run exits with 1.
- After SIGINT, SIGTERM or SIGHUP, standard output gets one second before the lines go that way, or four if standard error is closed or full. The program ends by that signal within five seconds.
- An error in a save's last sync leaves the lot released and printed, and the run exits with 1, saying that it may not survive a power loss. If the folder can't be looked at after a failed save, the lot's lines go to standard error, though it may not have been released.
