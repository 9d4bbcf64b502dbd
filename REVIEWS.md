# Reviews
All three bugs below have since been fixed, as have the cases of appended records, an empty result, lots of `ERROR` and a disk error at the end of a save. README.md now warns of a dropped connection that a shell line hides. The owner has left the other cases as they are.

## 2027-01-08, at dd8bf55
Two bugs. Each showed in three runs out of three, with this plan and `--fast 'cut -f1,3'`:

    {"seed": 1, "lot_size": 1000, "sample_sizes": [2, 4], "clean_lots_to_ease": 2,
     "tests": {"assay": {"low": 95, "high": 105, "margin": 0.5}}}

### 1. If the input is overwritten during a run, a record can leave with another's result
**Input.** The next day's export is written over the file while a slow run is still going:

    seq -f 'MON-%05g' 10000 | sed 's/$/\tassay\t80/' > records.tsv
    tmp/main --plan plan --out out --fast 'cut -f1,3' --reference 'sleep 1; cut -f1,3' records.tsv &
    sleep 1.5
    seq -f 'TUE-%05g' 10000 | sed 's/$/\tassay\t99/' > records.tsv

**Right answer.** The run stops with 1 and says that its input changed, as it does if that happens between runs, or else it releases Monday's records as they were. By rule 6 of NOTES.md, no record is lost or given another's result, and all of Monday's fail at 80.

**What it did.** It called ten lots clean and exited with 0, with no warning. It released 4,528 of Monday's ids and the last 5,472 of Tuesday's. Lot 5 passes a failing sample, from a line that was in neither file:

    {"line":4528,"id":"MON-04528","test":"assay","result":"99","source":"fast","checks":[]}

Neither file can then be carried on. Tuesday's "no longer has the records of lot 1". Monday's, put back, gets the same for lot 5, and under a new `--name` it's refused as a repeat. A new file that's renamed into place does no harm, and one that's shorter than what was already read stops the run, though only with "it's busy".

### 2. A command with much input left to read gets no time to stop
**Input.** With `lot_size` changed to 5000:

    seq -f 's%g' 5000 | sed 's/$/\tassay\t95.00/' > in
    tmp/main --plan plan --out out2 --fast 'cut -f1,3' --reference 'trap "touch cleaned; exit 1" TERM
      while read id t r; do sleep 0.1; printf "%s\t%s\n" $id $r; done' in &
    sleep 1; kill $!; wait; ls cleaned

**Right answer.** `cleaned` exists. NOTES.md says that "SIGINT, SIGTERM and SIGHUP give the commands two seconds to stop".

**What it did.** The command was killed and its trap never ran, so it couldn't have freed a lock or a session. With 3,000 records (53 KB) the trap runs, and with 5,000 (89 KB) or more it doesn't. SIGHUP and `--timeout` differ by size in the same way.

### For the owner to decide
Each was seen. The documents allow or name them, but they could hurt.
- **A dropped connection that a shell line hides is believed.** With a reference like `remote | awk 1`, an answer of 100 that was cut to `10` gets its newline and exit code from awk. It was released as the reference's result, in a mismatch lot, with no retry. So was `ID<tab>ERROR` with an exit code of 0. Should README.md warn of this?
- **A stray line in a failed try shifts its answers.** After a first line of `reconnecting`, a try's disagreements weren't seen, and the lot left as clean on the retry. With two tests for each id, the same line made a mismatch though every answer was right, and neither the rows nor standard output showed why.
- **`ID<tab>ERROR` from a try that fails raises sampling,** though the retry agrees. That's the open question in NOTES.md.
- **A second Ctrl-C or SIGQUIT forgets a disagreement** that a running reference has printed, as SIGKILL does. The next run released the lot as clean. NOTES.md names only SIGKILL.
- **A try can start after a signal,** though the ticket says that none does. In a lot of a million records, a first try started 270 ms after SIGTERM, and was killed at once. Under strace, a retry started up to 7 ms after it, in 15 of 120 runs.
- **A full standard error that nobody reads holds up a retry,** and so the run.
- **Gaps that were already settled remain.** Reordered answers for one id swap results. A copy with a line added at its top is released again. Deleting the latest lot lowers sampling. An edited result in a released file isn't noticed.

### Tried, with nothing found
- 3,315 lots against a separate model, with changing plans, watched tests, `--jobs`, commands that fail at random, results on each edge, odd numbers and ids, CR LF and empty lines.
- Seven ways for the reference to fail after it disagrees, 100 copies that each fail ten times, 500 copies at once, and odd values of `--retries` and `--timeout`.
- Repeated SIGKILL and restart, `nohup`, closed streams, links, pipes as input, a folder replaced during a run, and the program inside its own reference command.
- A million records that all disagree, 5,000 watched tests, and a line of 100 MB. Each took under 2 s.

## 2027-01-08, a second review, at b5bd117
One more bug, which showed in three runs out of three, with the plan above. The code hasn't changed, so the two above are still open.

### 3. One signal while standard output is stalled loses a released lot's fast results
**Input.** The reader of standard output pauses, as a pager does, and the run gets one SIGTERM:

    seq -f 's%g' 3000 | sed 's/$/\tassay\t99\t80/' > in
    mkfifo pipe; (sleep 8; cat) < pipe > printed &
    tmp/main --plan plan --out out3 --fast 'cut -f1,3' --reference 'cut -f1,4' in > pipe 2> err &
    sleep 1; kill $!; wait; ls out3; grep -c ', reference' printed err

**Right answer.** Two lots were released, so all 2,000 disagreements are in `printed` or `err`. README.md says to keep that output, as the only record of the fast results, and NOTES.md says that if it can't be written, the lot's lines "go to standard error". NOTES.md also says that "a kill just after the release" loses them. But this is a signal that the program handles, and it lived four more seconds with a working standard error.

**What it did.** It released lots 1 and 2, and `printed` has 1,402 disagreements and ends partway through a line. `err` has none, only "stopped: the grace period after a signal ran out" and a stack trace. The next run says "already released: 2,000 records", so 598 false passes are never shown. SIGHUP and a single Ctrl-C do the same. On a terminal that's paused with Ctrl-S, a lot of ten records lost all its lines. With a closed pipe or a full disk, they all reach standard error.

### For the owner to decide
Each was seen, and could hurt, though it may be what's wanted.
- **Records that are appended during a run are left out, and it exits with 0.** With 25 records in lots of 10, 25 failing ones were appended during lot 1. The run ended with a short lot 3 and no warning. README.md says that 0 means that "every record was released".
- **Lots in which both commands print `ERROR` ease sampling.** The texts agree, so two lots with no number in them were clean, and took the sample from 4 to 2. Both commands use one server, so one outage could do that if they exit with 0.
- **A held lot whose records are gone blocks the folder,** as when they came from a pipe. Every other input is refused. Deleting mismatch-N.json frees it, but then the mismatch is forgotten and sampling doesn't rise.
- **A disk error at the end of a save loses the fast results too.** With EIO injected into the folder's last `fsync`, the run said "stopped at lot 1" and printed none of its 1,000 disagreements. Yet the lot's file was there, and the next run skipped it as released.
- **A full standard error also holds up the save of a mismatch.** While one copy's retry line waited, another copy disagreed and ended, and two seconds later there was no mismatch-N.json. NOTES.md says that it's saved "as soon as" that copy ends. It was saved when SIGTERM ended the run.
- **An answer with an empty result takes the next column.** The fast command's `s1<tab><tab>101` was released unchecked as 101, though a third column is refused otherwise.
- **Some ordinary shell lines fail or hang.** Under bash, `tee >(gzip > log.gz) | calc` failed once in 20 runs as "left a process running". One that starts a detached helper fails every try. A password prompt fails as "it tried to use the terminal", but under `timeout` it waits with no prompt or message.

### Tried, with nothing found
- Commands that ignore SIGTERM, leave their process group, stop themselves, or close their input or output early. A disagreement that they had printed was saved at a signal.
- Pausing the program past `--timeout` and at random, an ignored SIGCHLD, the commands' environment, and limits on open files and file size.
- Input from a terminal, a non-blocking pipe a byte at a time, a socket that's reset, and a file that's partly read. Odd names for inputs and folders.
- Plans with null, quoted, repeated and 64-bit values, and with a byte-order mark.
- An error in each other `fsync` of a run, a kill during a save, six runs racing for a new folder, and held folders from three older builds.
- A million disagreements among 256 copies (11 s), and 20,000 watched tests with a retry and a restart (1 s).
