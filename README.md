# spotcheck

Runs laboratory records through a fast command and holds the results in lots. A slow, trusted reference command checks a seeded sample of each lot and of each watched test, and every result near or outside its specification limits. If the two disagree, the whole lot is released with the reference's results, and later lots are sampled more heavily until enough in a row are clean. It runs on Linux.

## Try it
Build it with `stet build`, which writes tmp/main. The demo's fast command has a bug that shows in the second lot.

    awk -f demo/records.awk > tmp/records.tsv
    tmp/main --plan demo/plan.json --out tmp/released \
      --fast 'awk -f demo/fast.awk' --reference 'awk -f demo/reference.awk' tmp/records.tsv

It prints a line for each lot, and both results of each mismatch. Keep that output, since the lot's file has only the reference's result:

    lot-000001.jsonl: 20 records, 4 checked, clean, next sample 2
    lot-000002.jsonl: 20 records, 20 checked, mismatch, next sample 6
      line 21, "S-021": fast "103.85", reference "103.59"
      …
    lot-000003.jsonl: 20 records, 8 checked, clean, next sample 6
    lot-000004.jsonl: 20 records, 8 checked, clean, next sample 2
    …

With no file it reads standard input. `--jobs 4` shares a lot's checks among four copies of the reference command, `--timeout 10m` limits each run of a command, and `--retries 2` tries a failed command again. It exits with 0 if every record was released, even after mismatches, 1 if it had to stop, and 2 for a bad plan or command line.

## Records and commands
A record is a line with an id, a tab and the name of a test, and then a tab and any data that the commands need. Each command is a shell line that's started afresh for each group of records. It reads them on standard input, prints `ID<tab>RESULT` and a newline for each in the same order, and exits with 0. Otherwise it has failed, and unless a retry succeeds, the run stops and that lot isn't released. A record's result mustn't depend on the other records.

Ids needn't be unique, but **a command that reorders records with one id can swap their results** without being noticed.

## Trying a failed command again
With `--retries N`, from 0 to 10 and 0 by default, a command that fails is started afresh on the same records, at once, up to N more times. That covers a bad exit, a timeout and bad output, from either command. A line goes to standard error before each new try, and the run carries on even if it can't be written:

    spotcheck: lot 3, retry 1 of 2: the reference command failed: it exited with 7

The answers are those of the try that succeeds. If the last try fails, the run stops with that try's reason. Each group of records has its own N, as does each copy under `--jobs`, and `--timeout` applies to each try. Nothing else is tried again, such as a bad record or a failed save, and no retry starts after a signal. Standard output and the lots' files say nothing of retries.

**A retry doesn't undo a mismatch.** If the reference command disagreed about a record before it failed, even by printing `ID<tab>ERROR`, the lot is a mismatch whatever the next try says. Its rows may then all agree, and mismatch-N.json in the folder has the line that didn't.

## The plan
See [demo/plan.json](demo/plan.json).

| Field | Meaning |
|-|-|
| `lot_size` | How many consecutive records make a lot. An input's last lot may be short. |
| `sample_sizes` | Two or more rising sizes. Sampling starts at the first, and a lot with a mismatch moves it up one. |
| `clean_lots_to_ease` | How many clean lots in a row move it down one. A clean lot counts if it's full, or has at least as many records as its sample size. Any other clean lot neither adds to the run nor breaks it. |
| `seed` | A whole number. Record P of lot L, both counted from 1, is ranked by the SHA-256 of `SEED:L:P`, and the lowest are sampled. |
| `low`, `high` | A test's limits, which are themselves within specification. Either may be left out. A result outside them is always checked, however far. |
| `margin` | A result at most this far from a limit, on either side, is always checked. So is one that isn't a number, such as `<LOQ`. |
| `tolerance` | How far the two commands may differ, 0 by default. Results on different sides of a limit are a mismatch however close they are. |
| A test's `sample_sizes` | Optional, and under the same rules as the plan's. They make it a watched test. |

## Watching a test
A lot's sample ignores the tests, so a rare one can slip through. A test with its own `sample_sizes` is *watched*, as in [demo/watch-water.json](demo/watch-water.json):

    "water": {"high": 0.5, "margin": 0.05, "sample_sizes": [1, 2, 4]}

The reference then also checks that test's lowest ranked records in each lot, as many as the test's size, or all if there are fewer. The ranks are the lot's, so the samples may overlap. Here the fast water results are 30% low in the first lot:

    awk -f demo/water.awk | tmp/main --plan demo/watch-water.json --out tmp/watched \
      --fast 'cut -f1,3' --reference 'cut -f1,4'

Each watched test that has records in a lot gets a line, where `checked` counts all that the reference answered for:

    lot-000001.jsonl: 20 records, 20 checked, mismatch, next sample 6
      test "water": 2 records, 2 checked, 2 disagreed, next sample 2
      line 10, "S-010": fast "0.42", reference "0.60"
      line 20, "S-020": fast "0.42", reference "0.60"
    lot-000002.jsonl: 20 records, 6 checked, clean, next sample 6
      test "water": 2 records, 2 checked, 0 disagreed, next sample 2
    lot-000003.jsonl: 20 records, 8 checked, clean, next sample 2
      test "water": 2 records, 2 checked, 0 disagreed, next sample 1

A watched test has its own size and count of clean lots, which start at its first size and 0, and outlast a run.
- **Any mismatch** returns its count to 0. It moves up a size if one of its own records disagreed, even in a failed try, or if an earlier run held the lot and it has a record there.
- **A clean lot** counts for it only if it has at least as many of the test's records as the test's size, however full the lot is. After `clean_lots_to_ease` of those it moves down a size. So it never eases from a size that no lot can fill.
- **A new plan** can raise it to a larger first size, but never lowers it. If the plan drops the test or its `sample_sizes`, it stays watched at its size until enough lots count. Then the watch ends, shown as `next sample 0`.

## Released lots
Each lot is a file of JSON lines in the `--out` folder, which appears whole or not at all. Its first line records the commands, the seed, the sample size, the outcome and the SHA-256 of the plan and of the records. `test_inspection` and `next_test_inspection` map each watched test to its `sample_size` and `clean_lots`, for that lot and the next, and are left out if they're empty. Then comes a line for each record:

    {"line":1,"id":"S-001","test":"assay","result":"96.85","source":"fast","checks":[]}
    {"line":27,"id":"S-027","test":"assay","result":"104.69","source":"reference","checks":["near_limit","whole_lot"],"agreed":false}

`checks` says why the reference was asked: `sampled`, `test_sampled`, `near_limit`, `outside_limit`, `not_a_number`, and `whole_lot` after a mismatch. It has all that apply to the fast result, in that order. Wherever it was asked, its result is the one that's released.

**The folder is also the program's memory, so copy files out of it and don't move them.** The loss of the latest lots can go unnoticed, which can lower sampling and release their records twice.

After any interruption, run the same command again, and it carries on from the first lot that wasn't released. It stops if the file of a lot that it skips doesn't end with a newline, or doesn't have exactly one line for each record after its first. An input is known by its file's name, or by `--name`. One with a new name continues the folder's lot numbers and its level of sampling. A new folder starts at the lowest level.

If a new lot has exactly the records of a lot from an input of another name, in the same order, the run stops before either command gets them. It names that lot and its input, which `--name` carries on. That doesn't apply to a lot that's held for a mismatch, or to repeats within one input. A true repeat is refused too, as when two days' files each end in a lot with just the same control record, so its records must differ, as by a date in their data. **Records that overlap in any other way go unnoticed, and are released again,** as when a copy has a line added at its top, or `lot_size` has changed.

## What's proved, and what's only tested
Proved for every input, with where each proof stops:
- **Release.** A lot is cleared exactly when the reference has answered for its sample, its watched tests' samples, its results near or outside their limits and those that aren't numbers, or for all of it after a mismatch. So only a number within its limits is released on the fast command's word alone. Only a cleared lot is saved, and nothing about it goes to standard output before that. Its file has one result for each line that was read for it, in order, and each says truthfully how it was checked. After a mismatch they are all the reference's. Splitting the input into lines, reading it to its end and skipping what earlier runs released are only tested.
- **The sample.** A saved lot has as many sampled records as its first line declares, or all of a smaller lot. They are the lowest ranked for that line's seed and lot number. The same holds among the records of each test that the line says is watched, and the reference has checked them all.
- **Whose result it is.** Each record is judged by the limits of the test that it names. Each of its results comes from the right command's output, from a finished line that has its place and its id (byte-order marks aside), however `--jobs` shares the work, and only if the command exited with 0. That the right shell line is run, and that good output is accepted, are only tested.
- **Limits.** If a result isn't near a limit, and is wrong by no more than the margin, it passes or fails as the true one does. Two results with the same text agree. Others agree exactly when both are numbers, no limit separates them, and they're within the tolerance whatever their digits after the 18th place. No text crashes the reader of numbers, but that it gets their values right is only tested, as is reading the plan.
- **A mismatch in a run that stops.** When a copy of the reference command ends, even by failing, a mismatch in its answers is saved before the run goes on. A run that finds it saved can release that lot only as a mismatch, with the size and the hash of ids and tests that were saved, and never takes a note that it can't read for no note. Finding the answers in a failed command's output, and what goes into that hash, are only tested. If the program is killed before that save, or the save fails, the next run checks the lot afresh.
- **Retries.** A command is started at most N + 1 times for a group of records, always on those same records, and never again once it has succeeded for them. Within a run, the reference isn't asked again for a record that it has answered for in a good try. A lot whose mismatch this run saved, even from a failed try, is released only as a mismatch. That a failed command is in fact tried again, that nothing else is, that no retry starts after a signal, and reading N, are only tested.
- **Repeats.** Unless it was already held, no lot is saved with the same hash of records as another input's lot in the folder. The search for such a lot finds the first, and finds none if there's none. That the run stops before either command starts, what it then says, and what goes into the hash, are only tested.
- **Tightening and easing.** A mismatch raises the next lot's sample by exactly one level, unless it's at the highest. Sampling eases by one level, and only when as many clean lots as the plan then declares have counted since the last mismatch or easing. That holds whichever runs released them, and neither a restart nor a new plan lowers the sample. A new clean lot counts exactly when it's full or has at least as many records as its sample size. The proof starts from the first lines that a run reads from the folder, taking their word for which earlier lots counted, and a first line's text is proved to read back as it was written. Finding all of the folder's lots is only tested.
- **Watched tests.** A lot watches just the tests that the plan gives sizes to or the lot before it left watched. Each keeps its count, and has the larger of the size that it was left and the plan's first. After the lot it moves exactly as "Watching a test" says, going by the released rows, by which tests disagreed in a failed try and by whether a mismatch note was found. Its sampling eases or ends only when as many lots as the plan then declares have counted for it since the last mismatch or easing, whichever runs and plans released them. As above, the proof takes earlier first lines' word for which lots counted. Reading a test's sizes from the plan, its printed line, and that a failed try's disagreement reaches the right test, are only tested.

Checked each time a folder is opened: its lots are numbered without a gap, and each one's sampling, and its watched tests', could follow from the lots before it under some plan. Otherwise the run stops. The lots that the program saves are proved to follow in that way. The check can't notice that the latest lots were deleted, unless a later lot's mismatch note is left, or an edit that some plan would explain. It reads only each lot's first line, so it doesn't count a test's records, and it doesn't work out what `lot_size` was. That it refuses what no plan could give is only tested.

Checked each time a lot is skipped as already released: its file ends with a newline and has the right number of lines. What those lines say isn't checked, and nor are other inputs' files.

Also only tested, against examples, simulated faults, real processes, and a model of every line of the folder over generated plans with three tests each:
- That saved files are whole, and still there after a kill, a power loss or a failing disk.
- The order of a row's `checks`.
- The command line, what's printed, and the input's name, the commands and the two hashes in a lot's first line.
- Keeping a second run out of the folder, and stopping the commands along with all that they started.

Memory follows the size of a lot, at about 700 bytes for each short record. A run also keeps a hash for each lot of the folder's other inputs, and took 16 MB with 100,000 of those. With `cut` as both commands, five million records in lots of 1,000 took 24 seconds and 13 MB.
