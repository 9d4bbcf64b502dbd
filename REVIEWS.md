# Reviews

## 2027-01-08, at dd8bf55
Two bugs. Each showed in three runs out of three, with this plan and `--fast 'cut -f1,3'`:

    {"seed": 1, "lot_size": 1000, "sample_sizes": [2, 4], "clean_lots_to_ease": 2,
     "tests": {"assay": {"low": 95, "high": 105, "margin": 0.5}}}

### 1. If the input is overwritten during a run, a record can leave with another's result
**Input.** The next day's export is written over the file while a slow run is still going:

    seq -f 'MON-%05g' 10000 | sed 's/$/\tassay\t80/' > records.tsv
    tmp/main --plan plan --out out --fast 'cut -f1,3' --reference 'sleep 1; cut -f1,3' records.tsv &
    sleep 1.5
    seq -f 'TUE-%05g' 10000 | sed 's/$/\tassay\t99/' > records.tsv

**Right answer.** The run stops with 1 and says that its input changed, as it does if that happens between runs, or else it releases Monday's records as they were. By rule 6 of NOTES.md, no record is lost or given another's result, and all of Monday's fail at 80.

**What it did.** It called ten lots clean and exited with 0, with no warning. It released 4,528 of Monday's ids and the last 5,472 of Tuesday's. Lot 5 passes a failing sample, from a line that was in neither file:

    {"line":4528,"id":"MON-04528","test":"assay","result":"99","source":"fast","checks":[]}

Neither file can then be carried on. Tuesday's "no longer has the records of lot 1". Monday's, put back, gets the same for lot 5, and under a new `--name` it's refused as a repeat. A new file that's renamed into place does no harm, and one that's shorter than what was already read stops the run, though only with "it's busy".

### 2. A command with much input left to read gets no time to stop
**Input.** With `lot_size` changed to 5000:

    seq -f 's%g' 5000 | sed 's/$/\tassay\t95.00/' > in
    tmp/main --plan plan --out out2 --fast 'cut -f1,3' --reference 'trap "touch cleaned; exit 1" TERM
      while read id t r; do sleep 0.1; printf "%s\t%s\n" $id $r; done' in &
    sleep 1; kill $!; wait; ls cleaned

**Right answer.** `cleaned` exists. NOTES.md says that "SIGINT, SIGTERM and SIGHUP give the commands two seconds to stop".

**What it did.** The command was killed and its trap never ran, so it couldn't have freed a lock or a session. With 3,000 records (53 KB) the trap runs, and with 5,000 (89 KB) or more it doesn't. SIGHUP and `--timeout` differ by size in the same way.

### For the owner to decide
Each was seen. The documents allow or name them, but they could hurt.
- **A dropped connection that a shell line hides is believed.** With a reference like `remote | awk 1`, an answer of 100 that was cut to `10` gets its newline and exit code from awk. It was released as the reference's result, in a mismatch lot, with no retry. So was `ID<tab>ERROR` with an exit code of 0. Should README.md warn of this?
- **A stray line in a failed try shifts its answers.** After a first line of `reconnecting`, a try's disagreements weren't seen, and the lot left as clean on the retry. With two tests for each id, the same line made a mismatch though every answer was right, and neither the rows nor standard output showed why.
- **`ID<tab>ERROR` from a try that fails raises sampling,** though the retry agrees. That's the open question in NOTES.md.
- **A second Ctrl-C or SIGQUIT forgets a disagreement** that a running reference has printed, as SIGKILL does. The next run released the lot as clean. NOTES.md names only SIGKILL.
- **A try can start after a signal,** though the ticket says that none does. In a lot of a million records, a first try started 270 ms after SIGTERM, and was killed at once. Under strace, a retry started up to 7 ms after it, in 15 of 120 runs.
- **A full standard error that nobody reads holds up a retry,** and so the run.
- **Gaps that were already settled remain.** Reordered answers for one id swap results. A copy with a line added at its top is released again. Deleting the latest lot lowers sampling. An edited result in a released file isn't noticed.

### Tried, with nothing found
- 3,315 lots against a separate model, with changing plans, watched tests, `--jobs`, commands that fail at random, results on each edge, odd numbers and ids, CR LF and empty lines.
- Seven ways for the reference to fail after it disagrees, 100 copies that each fail ten times, 500 copies at once, and odd values of `--retries` and `--timeout`.
- Repeated SIGKILL and restart, `nohup`, closed streams, links, pipes as input, a folder replaced during a run, and the program inside its own reference command.
- A million records that all disagree, 5,000 watched tests, and a line of 100 MB. Each took under 2 s.
