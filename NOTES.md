# Notes

## Open questions
SPEC.md is a short brief. These are the decisions that its owner is most likely to want another way.

- **What is a mismatch?** A difference above the test's declared tolerance, or any difference that puts the two results on different sides of a limit.
- **Does tightened sampling outlast a run?** Yes, or a restart would ease it with no clean lots. It lasts as long as the same release folder is used.
- **Is it a mismatch if the reference command disagrees and then fails?** Yes, if that answer is a finished line with the right place and id, though a failed command's answers are never released. So one that prints `ID<tab>ERROR` and then fails also raises sampling.
- **May a held lot's data be corrected?** Yes, or a record that crashes the reference would block the folder. So another file with the same name, ids and tests passes for a correction. The alternative is to require the very same records.
- **Should a lot whose check was cut off count as a mismatch?** It doesn't. After SIGKILL, a power loss or a failed save, a disagreement that wasn't yet saved is found again only if the record is checked again and still disagrees. The alternative is to check every such lot in full.
- **Should a lot's file keep the fast result that disagreed?** It doesn't, since such a lot is released "only with the reference command's results". That result is only printed, so a kill just after the release loses it.
- **Must the folder withstand people's changes?** Only partly, as the rules below say. Deleting its latest lots can lower sampling and release records twice, and rows that are lost from a released file aren't noticed. The alternative is a list of the files' hashes, kept somewhere else.

## Rules that must always hold
1. No record leaves before its lot's required checks are complete.
2. The reference command checks every lot's seeded sample, and every result near a specification limit. No result outside its limits is released on the fast command's word alone.
3. A lot with a mismatch is released only with the reference command's results.
4. A mismatch raises sampling for later lots, and sampling eases only after the declared number of lots that count, in input order, with no mismatch among or between them, whichever runs released them. A clean lot counts if it has at least as many records as its sample size, or is a full lot of the plan's `lot_size`.
5. Every released result says truthfully how it was checked.
6. No record is lost, released twice or given another record's result, even if a run is interrupted.
7. No new lot repeats a lot of another input, unless it was already held.

## Other rules
- The sample is drawn from the whole lot, so it may overlap the results that are checked for another reason.
- After a mismatch, the reference command gets only the records that it hasn't yet answered for.
- A mismatch is saved as mismatch-N.json as soon as that copy of the reference command ends, without any results, and that file stays. If the run then stops, lot N needs the reference for all its records, even if their data or the commands are corrected. They have to keep their ids, their tests and their order, though a note with no `ids_sha256` fixes only their number. No other input is accepted until the lot is released.
- An input that the folder already knows has to begin with the records that were released from it. Records that were added at its end make new lots. Standard input is named `-`.
- A gap in the folder's lot numbers, a lot whose first line is damaged, or one whose sampling couldn't follow from the lots so far under any plan, stops the run. The loss of the latest lots is noticed only if a later lot's mismatch-N.json is left. An edit that some plan would explain isn't noticed.
- The plan may change between runs. That can raise the current sample size, but only clean lots lower it.
- A folder keeps the count of clean lots that it has, even if an older build counted a lot that was too small.
- A plan with an unknown field is refused, and so is a record whose test isn't in the plan.
- Records are UTF-8. Empty lines are skipped, CR LF and a byte-order mark are accepted, and a last line with no newline is refused, since it may have been cut short. A byte-order mark that begins a later line is part of that record's id, but marks are ignored when an answer's id is compared with it.
- Ids needn't be unique, but a command that swaps the answers of two records with the same id can't be noticed.
- Numbers are compared as decimals, so 1.50 equals 15e-1. Digits after the 18th place count against agreement. A result of 10^18 or more counts as not a number, and such results agree only if their texts are the same.
- A command fails if it leaves a process running, or if its output is longer than its input by more than 4 KiB a record. Its standard error is passed straight through.
- If standard output can't be written, even to a closed pipe, the lines for the lot that was just released go to standard error, and the run stops with 1.
- SIGINT, SIGTERM and SIGHUP give the commands two seconds to stop, and then end the program by that signal.
