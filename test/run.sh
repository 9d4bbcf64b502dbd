#!/bin/sh
# Runs the built program with real commands.
. "$(dirname "$0")/helpers.sh"

write_plan seed=42 lot_size=4 sample_sizes='[1, 2]' tests='"assay": {"low": -5, "high": 105, "margin": 1}'
printf 's%s\tassay\t%s\t%s\n' 1 1 1  2 2 2  3 3 3  4 4 40  5 5 5  6 6 6  7 7 7  8 8 8 > in

"$PROGRAM" --plan plan --fast 'cut -f1,3' --reference 'cut -f1,4' --out out in > printed
diff - printed <<'END'
lot-000001.jsonl: 4 records, 4 checked, mismatch, next sample 2
  line 4, "s4": fast "4", reference "40"
lot-000002.jsonl: 4 records, 2 checked, clean, next sample 2
END
grep -q '"id":"s4","test":"assay","result":"40","source":"reference"' out/lot-000001.jsonl
grep -q "$(head -n 4 in | sha256sum | cut -c1-64)" out/lot-000001.jsonl

# Expects a run with this reference command to stop for this reason, having released nothing.
# A third argument is its time limit.
expect_held() {
  keep_code "$PROGRAM" --plan plan --fast 'cut -f1,3' --reference "$1" --out held --timeout "${3:-60s}" in 2> err
  [ "$code" = 1 ] && grep -qF "$2" err || fail "$1: exit code $code: $(cat err)"
  [ -z "$(ls held)" ] || fail "$1: something was released"
}

expect_held 'no-such-program' 'it exited with 127'
expect_held 'echo no licence >&2; exit 3' 'no licence'
expect_held 'cut -f1,3; kill -9 $$' 'it was killed by signal 9'
expect_held 'cut -f1,3; sleep 30' 'it took too long' 1s
expect_held 'cut -f1,3; sleep 30 &' 'it left a process running'
expect_held 'yes' 'it wrote too much'

# If a lot can't be reported, the run stops, and its mismatches go to standard error.
keep_code "$PROGRAM" --plan plan --fast 'cut -f1,3' --reference 'cut -f1,4' --out full in > /dev/full 2> err
[ "$code" = 1 ] && grep -qF 'fast "4", reference "40"' err || fail "full: exit code $code: $(cat err)"
[ ! -e full/lot-000002.jsonl ] || fail "full: the run went on"
