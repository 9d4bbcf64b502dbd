# spotcheck

Runs laboratory records through a fast command and holds the results in lots. A slow, trusted reference command checks a seeded sample of each lot and of each watched test, and every result near or outside its specification limits. If the two disagree, the whole lot is released with the reference's results, and later lots are sampled more heavily until enough in a row are clean. It runs on Linux.

## Try it
Build it with `stet build`, which writes tmp/main. The demo's fast command has a bug that shows in the second lot.

    awk -f demo/records.awk > tmp/records.tsv
    tmp/main --plan demo/plan.json --out tmp/released \
      --fast 'awk -f demo/fast.awk' --reference 'awk -f demo/reference.awk' tmp/records.tsv

It prints a line for each lot, and both results of each mismatch. Keep that output, since the lot's file has only the reference's result:

    lot-000001.jsonl: 20 records, 4 checked, clean, next sample 2
    lot-000002.jsonl: 20 records, 20 checked, mismatch, next sample 6
      line 21, "S-021": fast "103.85", reference "103.59"
      …
    lot-000003.jsonl: 20 records, 8 checked, clean, next sample 6
    lot-000004.jsonl: 20 records, 8 checked, clean, next sample 2
    …

With no file it reads standard input. `--jobs 4` shares a lot's checks among four copies of the reference command, `--timeout 10m` limits each run of a command, and `--retries 2` tries a failed command again. It exits with 0 if every record was released, even after mismatches, 1 if it had to stop, and 2 for a bad plan or command line.

## Records and commands
A record is a line with an id, a tab and the name of a test, and then a tab and any data that the commands need. Each command is a shell line that's started afresh for each group of records. It reads them on standard input, prints `ID<tab>RESULT` and a newline for each in the same order, and exits with 0. Otherwise it has failed, and unless a retry succeeds, the run stops and that lot isn't released. A record's result mustn't depend on the other records.

White space around a result is dropped. An answer whose second column is empty or only spaces is bad output, whatever follows, and so is one with anything else in a later column. Such a line shows no mismatch.

**A pipeline that hides a failure can pass off a cut answer as the reference's result.** In `remote | awk 1`, if the connection drops partway through 100, awk adds the newline and exits with 0, and 10 is released. Have the line fail when any part of it does, as `bash -o pipefail -c '…'` does.

At a signal or a timeout, a command is sent SIGTERM, and killed two seconds later, however much of its input is unread. Its input never ends partway through a record, unless this program is itself killed.

Ids needn't be unique, but **a command that reorders records with one id can swap their results** without being noticed.

## Trying a failed command again
With `--retries N`, from 0 to 10 and 0 by default, a command that fails is started afresh on the same records, at once, up to N more times. That covers a bad exit, a timeout and bad output, from either command. A line goes to standard error before each new try, and the run carries on even if it can't be written:

    spotcheck: lot 3, retry 1 of 2: the reference command failed: it exited with 7

The answers are those of the try that succeeds. If the last try fails, the run stops with that try's reason. Each group of records has its own N, as does each copy under `--jobs`, and `--timeout` applies to each try. Nothing else is tried again, such as a bad record or a failed save, and no retry starts after a signal. Standard output and the lots' files say nothing of retries.

**A retry doesn't undo a mismatch.** If the reference command disagreed about a record before it failed, even by printing `ID<tab>ERROR`, the lot is a mismatch whatever the next try says. Its rows may then all agree, and mismatch-N.json in the folder has the line that didn't.

## If a run is stopped while it prints
After SIGINT, SIGTERM or SIGHUP, standard output gets one more second. Any of a released lot's lines that it hasn't taken whole then go to standard error, as they do if it's closed or full, so keep both streams. Some lines may be in both. The program ends by the signal within five seconds.

A disk error in a save's last sync leaves the lot released. Its lines are printed as usual, and the run exits with 1, saying that the lot may not survive a power loss.

**If both streams are stalled,** as on a terminal that's paused with Ctrl-S, the lines of the latest lot that haven't been printed are lost four seconds after the signal. The lot stays released with the reference's results, and the next run skips it, so nothing shows the fast results that disagreed. They're also lost at a kill, a second Ctrl-C, or if a save's last sync is still waiting for the disk when those four seconds end.

## The plan
See [demo/plan.json](demo/plan.json).

| Field | Meaning |
|-|-|
| `lot_size` | How many consecutive records make a lot. An input's last lot may be short. |
| `sample_sizes` | Two or more rising sizes. Sampling starts at the first, and a lot with a mismatch moves it up one. |
| `clean_lots_to_ease` | How many clean lots in a row move it down one. A clean lot counts if it's full, or has at least as many records as its sample size, and if at least one result that the reference checked in it is a number. Any other clean lot neither adds to the run nor breaks it. |
| `seed` | A whole number. Record P of lot L, both counted from 1, is ranked by the SHA-256 of `SEED:L:P`, and the lowest are sampled. |
| `low`, `high` | A test's limits, which are themselves within specification. Either may be left out. A result outside them is always checked, however far. |
| `margin` | A result at most this far from a limit, on either side, is always checked. So is one that isn't a number, such as `<LOQ`. |
| `tolerance` | How far the two commands may differ, 0 by default. Results on different sides of a limit are a mismatch however close they are. |
| A test's `sample_sizes` | Optional, and under the same rules as the plan's. They make it a watched test. |

## Watching a test
A lot's sample ignores the tests, so a rare one can slip through. A test with its own `sample_sizes` is *watched*, as in [demo/watch-water.json](demo/watch-water.json):

    "water": {"high": 0.5, "margin": 0.05, "sample_sizes": [1, 2, 4]}

The reference then also checks that test's lowest ranked records in each lot, as many as the test's size, or all if there are fewer. The ranks are the lot's, so the samples may overlap. Here the fast water results are 30% low in the first lot:

    awk -f demo/water.awk | tmp/main --plan demo/watch-water.json --out tmp/watched \
      --fast 'cut -f1,3' --reference 'cut -f1,4'

Each watched test that has records in a lot gets a line, where `checked` counts all that the reference answered for:

    lot-000001.jsonl: 20 records, 20 checked, mismatch, next sample 6
      test "water": 2 records, 2 checked, 2 disagreed, next sample 2
      line 10, "S-010": fast "0.42", reference "0.60"
      line 20, "S-020": fast "0.42", reference "0.60"
    lot-000002.jsonl: 20 records, 6 checked, clean, next sample 6
      test "water": 2 records, 2 checked, 0 disagreed, next sample 2
    lot-000003.jsonl: 20 records, 8 checked, clean, next sample 2
      test "water": 2 records, 2 checked, 0 disagreed, next sample 1

A watched test has its own size and count of clean lots, which start at its first size and 0, and outlast a run.
- **Any mismatch** returns its count to 0. It moves up a size if one of its own records disagreed, even in a failed try, or if an earlier run held the lot and it has a record there.
- **A clean lot** counts for it only if it has at least as many of the test's records as the test's size, however full the lot is, and at least one of the test's own results that the reference checked is a number. After `clean_lots_to_ease` of those it moves down a size. So it never eases from a size that no lot can fill.
- **A new plan** can raise it to a larger first size, but never lowers it. If the plan drops the test or its `sample_sizes`, it stays watched at its size until enough lots count. Then the watch ends, shown as `next sample 0`.

## Released lots
Each lot is a file of JSON lines in the `--out` folder, which appears whole or not at all. Its first line records the commands, the seed, the sample size, the outcome and the SHA-256 of the plan and of the records. `test_inspection` and `next_test_inspection` map each watched test to its `sample_size` and `clean_lots`, for that lot and the next, and are left out if they're empty. Then comes a line for each record:

    {"line":1,"id":"S-001","test":"assay","result":"96.85","source":"fast","checks":[]}
    {"line":27,"id":"S-027","test":"assay","result":"104.69","source":"reference","checks":["near_limit","whole_lot"],"agreed":false}

`checks` says why the reference was asked: `sampled`, `test_sampled`, `near_limit`, `outside_limit`, `not_a_number`, and `whole_lot` after a mismatch. It has all that apply to the fast result, in that order. Wherever it was asked, its result is the one that's released.

**The folder is also the program's memory, so copy files out of it and don't move them.** The loss of the latest lots can go unnoticed, which can lower sampling and release their records twice.

After any interruption, run the same command again, and it carries on from the first lot that wasn't released. It stops if the file of a lot that it skips doesn't end with a newline, or doesn't have exactly one line for each record after its first. An input is known by its file's name, or by `--name`. One with a new name continues the folder's lot numbers and its level of sampling. A new folder starts at the lowest level.

**If the input is written to during a run,** even by an append, the run finishes the lot that it's checking, starts no other, and exits with 1, saying `the input changed`. That holds after the last lot too, and for standard input that's redirected from a file. The next run carries on as above, if the input still begins with what was released. Renaming another file into place is harmless, since the run keeps the one that it opened.

A change is seen by the file's size and modification time, so `touch` counts as one. **These can't be noticed:**
- A write that keeps the size, and either puts the old time back or comes within a tick of the disk's clock of the write before it (a few milliseconds, or 2 s on FAT).
- A write through a memory mapping, one that was already under way when the run began, or another machine's that a network disk hasn't yet reported.
- Any change to a file that comes through a pipe, as in `cat FILE | spotcheck`.

If a new lot has exactly the records of a lot from an input of another name, in the same order, the run stops before either command gets them. It names that lot and its input, which `--name` carries on. That doesn't apply to a lot that's held for a mismatch, or to repeats within one input. A true repeat is refused too, as when two days' files each end in a lot with just the same control record, so its records must differ, as by a date in their data. **Records that overlap in any other way go unnoticed, and are released again,** as when a copy has a line added at its top, or `lot_size` has changed.

## What's proved, and what's only tested
These rules are proved, apart from what's marked as only tested:
- **Release.** A lot is saved only once the reference has answered for its sample, its watched tests' samples, and every result that's near a limit, outside one or not a number. Without a mismatch, it needs no more than that. After one, all its results are the reference's. Nothing about a lot goes to standard output before its file is in the folder.
- **A lot's file.** It has one result for each record that was read for the lot, in order, and each says truthfully how it was checked.
- **The sample.** It has as many records as the lot's first line declares, or all of a smaller lot. They are the lowest ranked for that line's seed and lot number. The same holds for each watched test's sample.
- **Whose result it is.** Each record is judged by its own test's limits. Each result is the second column, which isn't blank, of a finished line of the right command's output, with the record's place and id, however `--jobs` shares the work. That command exited with 0.
- **Limits.** If a result isn't near a limit, and is wrong by no more than the margin, it passes or fails as the true one does.
- **Agreement.** Two results with the same text agree. Others agree exactly when both are numbers, no limit separates them, and they're within the tolerance. Digits after the 18th decimal place count against agreement.
- **A mismatch is remembered.** When a copy of the reference command ends, even by failing, a mismatch in its answers is saved as mismatch-N.json before that copy is tried again or the lot leaves. From then on, no retry or later run can release the lot as clean, even if that file is damaged. The lot keeps its size and the hash of its ids and tests. Finding the answers in a failed command's output is only tested. If the program is killed before the save, or the save fails, the next run checks the lot afresh.
- **Retries.** Each time a group of records is handed to a command, it gets at most N + 1 tries, all on those same records, and none after a success. The fast command is handed each lot just once in a run. The reference isn't handed a record again in a run once it has succeeded for it, but that's only tested. So is that a failed command is in fact tried again, and that nothing else is.
- **A changed input.** The input is looked at after each read of a lot's records. Once it's seen to have changed, no further lot is saved and the run fails. That a write is in fact seen, and that a failed run exits with 1, are only tested.
- **Repeats.** No lot is saved with the same hash of records as another input's lot, unless it was already held for a mismatch. No other lot is refused as a repeat. That the refusal comes before either command starts is only tested.
- **Tightening and easing.** A mismatch raises the next lot's sample by exactly one level, unless it's at the highest. Sampling eases one level at a time, and only when `clean_lots_to_ease` clean lots have counted since the last mismatch or easing, whichever runs released them. A clean lot counts exactly when it's full or has at least as many records as its sample size, and a result that the reference checked in it is a number. Neither a restart nor a new plan lowers the sample.
- **Watched tests.** A watch starts, moves and ends exactly as "Watching a test" says. It eases or ends only when `clean_lots_to_ease` lots have counted for it since the last mismatch or easing, whichever runs and plans released them. That a failed try's disagreement moves the right test up is only tested.

The proofs take two things on trust:
- **The records, as they were read.** A change to the input that can't be noticed can lose records, or give one another's result.
- **The first lines of earlier runs' lots,** including which of those lots counted toward easing. A first line's text is proved to read back as it was written.

The folder is checked on every run, which stops if a check fails:
- **When it's opened,** its lots must be numbered without a gap, and each first line's sampling, with its watched tests', must be able to follow from the lots before it under some plan. The lots that the program saves are proved to pass, but that bad ones fail is only tested. The check misses an edit that some plan would explain. It also misses the loss of the latest lots, unless a later lot's mismatch-N.json is left.
- **When a lot is skipped** as already released, its file must end with a newline and have the right number of lines. The results in it aren't checked, and nor are those in other inputs' files.

The rest is only tested, against examples, simulated faults, real processes, and a model of the whole folder over generated plans:
- Reading the command line, the plan and the value of each number. That no text crashes the reader of numbers is proved.
- Splitting the input into lines, reading it to its end, finding all of the folder's lots, and skipping what earlier runs released.
- That the right shell line is run, and that its good output is accepted.
- What goes into each hash.
- That saved files are whole, and still there after a kill, a power loss or a failing disk.
- What's printed, that it reaches one of the streams after a signal or a disk error, the order of a row's `checks`, and the input's name and the commands in a lot's first line.
- Keeping a second run out of the folder.
- Stopping the commands along with all that they started, after their two seconds, and starting no retry after a signal. REVIEWS.md has a case in which a try still starts after one.

Memory follows the size of a lot, at about 700 bytes for each short record. A run also keeps a hash for each lot of the folder's other inputs, and took 16 MB with 100,000 of those. With `cut` as both commands, five million records in lots of 1,000 took 24 seconds and 13 MB.
