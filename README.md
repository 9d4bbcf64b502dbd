# spotcheck

spotcheck is for a laboratory that has a fast command for its calculations, and a trusted reference command that's too slow to run on everything. It runs on Linux.

It sends every record through the fast command, and holds the results in lots. The reference command checks a seeded sample of each lot, and every result that's near a specification limit, outside one or not a number. If the two agree, the lot is *clean*, and is released. If they don't, it has a *mismatch*. The whole lot is then released with the reference's results, and later lots are sampled more heavily until enough in a row are clean.

## Try it
Run these commands in the project's folder:

    stet build
    awk -f demo/records.awk > tmp/records.tsv
    tmp/main --plan demo/plan.json --out tmp/released \
      --fast 'awk -f demo/fast.awk' --reference 'awk -f demo/reference.awk' tmp/records.tsv

The plan, demo/plan.json, makes lots of 20 records, and starts by sampling two of each lot:

    {
      "seed": 2027,
      "lot_size": 20,
      "sample_sizes": [2, 6, 12],
      "clean_lots_to_ease": 2,
      "tests": {
        "assay": {"low": 95.0, "high": 105.0, "margin": 0.5, "tolerance": 0.01}
      }
    }

A record is a line with an id, the name of a test and any data that the commands need, separated by tabs:

    S-021	assay	207.7	200.5

The program prints a line for each lot. The demo's fast command has a bug that shows in the second, so the sample rises to six until two lots are clean:

    lot-000001.jsonl: 20 records, 4 checked, clean, next sample 2
    lot-000002.jsonl: 20 records, 20 checked, mismatch, next sample 6
      line 21, "S-021": fast "103.85", reference "103.59"
      …
    lot-000003.jsonl: 20 records, 8 checked, clean, next sample 6
    lot-000004.jsonl: 20 records, 8 checked, clean, next sample 2
    …

Each lot is now a file in tmp/released. Here is a result that needed no check, and the one for the record above:

    {"line":1,"id":"S-001","test":"assay","result":"96.85","source":"fast","checks":[]}
    {"line":21,"id":"S-021","test":"assay","result":"103.59","source":"reference","checks":["whole_lot"],"agreed":false}

**Keep both standard output and standard error,** since they're the only record of a fast result that disagreed.

## The plan
| Field | Meaning |
|-|-|
| `seed` | This whole number chooses the sample. Record P of lot L, both counted from 1, is ranked by the SHA-256 of `SEED:L:P`, and the lowest are sampled. |
| `lot_size` | This many consecutive records make a lot. An input's last lot may be short. |
| `sample_sizes` | Sampling starts at the first of these two or more rising sizes, and a mismatch moves it up one. |
| `clean_lots_to_ease` | This many clean lots in a row move it down one. A clean lot counts if it's full or has at least as many records as its sample size, and a result that the reference checked in it is a number. Any other clean lot is passed over. |
| `low`, `high` | These are a test's limits, and are themselves within specification. Either may be left out. |
| `margin` | A result is near a limit if it's at most this far away, on either side. |
| `tolerance` | The commands may differ by this much, which is 0 by default. Results on different sides of a limit never agree. |

### Watching a test
A lot's sample can miss a rare test. A test with its own `sample_sizes` is *watched*, as water is in demo/watch-water.json. The reference then also checks that many of its lowest ranked records in each lot, or all if there are fewer:

    awk -f demo/water.awk | tmp/main --plan demo/watch-water.json --out tmp/watched \
      --fast 'cut -f1,3' --reference 'cut -f1,4'

Each watched test that has records in a lot gets a line:

      test "water": 2 records, 2 checked, 2 disagreed, next sample 2

- Any mismatch returns the test's count of clean lots to 0. It moves up a size if one of its own records disagreed, even in a failed try, or if it has a record in a lot whose mismatch an earlier run saved.
- A clean lot counts for it if the test's records fill its sample, and one of them that was checked is a number. After `clean_lots_to_ease` of those, it moves down a size.
- If a new plan drops the test or its `sample_sizes`, it keeps its size until enough lots count. The watch then ends, with `next sample 0`.

## Running it
`--fast` and `--reference` are shell lines, which are started afresh for each group of records. A command reads the records on standard input, prints a line `ID<tab>RESULT` for each in the same order, and exits with 0. Otherwise it has failed, and the run stops without releasing that lot. A record's result mustn't depend on the other records.

- `--jobs 4` shares a lot's checks among four copies of the reference command.
- `--timeout 10m` limits each try of a command.
- `--retries 2` tries a failed command up to twice more on the same records. The default is 0, and the most is 10. A retry doesn't undo a mismatch that the failed try showed.

With no file, the program reads standard input. It exits with 0 if every record was released, even after mismatches, 1 if it had to stop, and 2 for a bad plan or command line.

After any interruption, run the same command again, and it carries on from the first lot that wasn't released. An input is known by its file's name, or by `--name`. One with a new name continues the folder's lot numbers and sampling, but a lot that exactly repeats another input's is refused.

## Released lots
Each lot is a file of JSON lines, which appears whole or not at all. Its first line records the commands, the seed, the outcome, the sampling for this lot and the next, and the SHA-256 of the plan and of the records.

Each later line is a result. Its `checks` gives every reason that the reference was asked, in this order: `sampled`, `test_sampled`, `near_limit`, `outside_limit`, `not_a_number`, and `whole_lot` after a mismatch. Wherever the reference was asked, its result is the one that's released.

**The folder is also the program's memory, so copy files out of it and don't move them.** The loss of the latest lots can go unnoticed, which can lower sampling and release their records twice.

## What's proved, and what's only tested
`stet prove --thorough` proves these rules, apart from what's marked as only tested:
- **Release.** A lot is saved only once the reference has answered for its samples, and for every result that's near a limit, outside one or not a number. Without a mismatch, it needs no more. After one, all its results are the reference's. Nothing about it goes to standard output before its file is there.
- **Results.** A lot's file has one result for each record, in order, which says truthfully how it was checked. Each comes from that record's own finished line of output, from a command that exited with 0.
- **Samples.** Each sample has the size that the lot's first line declares, or all the records if there are fewer, and takes the lowest ranked.
- **Limits.** Each record is judged by its own test's limits. A result that isn't near one, and is wrong by no more than the margin, passes or fails as the true one does.
- **Agreement.** Results with the same text agree. Others agree exactly when both are numbers, no limit separates them, and they're within the tolerance whatever their digits after the 18th place.
- **Remembering a mismatch.** A mismatch is saved before its command is tried again or its lot leaves. No retry or later run can then release that lot as clean, or change its size. Finding the answers in a failed command's output is only tested.
- **Tightening and easing.** The lot's sample and each watched test's move as "The plan" says, whichever runs and plans released the lots. Neither a restart nor a new plan lowers one. That a failed try's disagreement moves the right test up is only tested.
- **Retries.** With `--retries N`, each time a command is handed a group of records, it gets at most N + 1 tries, and none after a success. That it's in fact tried again, and that the reference isn't handed a record that it has answered for, are only tested.
- **Inputs.** Once the input is seen to have changed, no further lot is saved and the run fails. That a write is in fact seen is only tested. No lot is saved with the same hash as another input's, unless its mismatch was already saved, and none with a new hash is refused as a repeat.

The proofs trust the records as they were read, and the first lines of earlier runs' lots.

The folder is checked on every run. Its lots must have no gap, and each one's sampling must be able to follow from those before it. A skipped lot's file must have the right number of lines. The sampling that the program saves is proved to pass, but that a bad folder is refused is only tested.

`stet test --thorough --scripts` tests the rest, with examples, simulated faults, real processes and a model of the whole folder. These are only tested:
- The program reads the command line, the plan, the numbers, the input and the folder correctly, and hashes the right bytes.
- It runs the right shell line, accepts good output, and stops a command along with all that it started.
- It keeps its files whole through a kill, a power loss or a failing disk, skips what was released, and keeps a second run out.
- It prints the right lines and exit code, and records the right input and commands in a lot's first line.

## Rare failures and limits
**Commands**
- A pipeline that hides a failure can pass off a cut answer. If `remote | awk 1` loses its connection partway through 100, then 10 is released. Use `bash -o pipefail -c '…'`.
- Ids needn't be unique, but a command that reorders records with one id can swap their results unnoticed.
- A stray line in a failed try shifts its answers, which can hide a disagreement or make one.
- A command that wants the terminal fails or hangs.

**Signals and stalled streams**
- At SIGINT, SIGTERM, SIGHUP or a timeout, a command gets SIGTERM, and is killed two seconds later. If its own pipeline then cuts a record and answers for the part, that can count as a mismatch.
- A try can start just after a signal, and is then stopped.
- A kill, a second Ctrl-C, SIGQUIT, a power loss or a failed save forgets an unsaved disagreement. The next run checks that lot afresh.
- A released lot's unprinted lines are lost at a kill or a second Ctrl-C. They're also lost four seconds after a signal, if both streams or the save's last sync are still stalled.
- A stalled standard error holds up a retry and a mismatch's save.

**Inputs and the folder**
- If the input's size or modification time changes during a run, the run finishes its lot and exits with 1. It can't see a change behind a pipe, or a write that leaves both as they were, as one through a memory mapping, over a network or within a tick of the disk's clock may. Nor can it see one that was under way when the run began. Such a write can lose records, or give one another's result.
- Records that overlap another input's in any way but a whole lot are released again. A true repeat of a whole lot is refused, so make its records differ, as by a date.
- A lot with a saved mismatch must be released next, so it blocks the folder if its records are gone.
- An edit to a released result isn't noticed, and nor is one to a first line that some plan would explain.

Memory follows the size of a lot, at about 700 bytes for each short record, plus a hash for each lot of the folder's other inputs.
