#!/bin/sh
# Changes a real input while the reference command is checking its first lot.
set -eu

fail() { echo "$1"; exit 1; }

cat > plan <<'END'
{"seed": 1, "lot_size": 6, "sample_sizes": [2, 4], "clean_lots_to_ease": 2,
 "tests": {"assay": {"low": 95, "high": 105, "margin": 0.5}}}
END

records() { seq -f "$1-%g" "$2" | sed "s/\$/\tassay\t$3\t$3/"; }

# Starts again with $1 of Monday's records at the result $2, and as many of Tuesday's.
prepare() {
  rm -rf out done
  records MON "$1" "$2" > in
  records TUE "$1" 99 > tuesday
}

# The reference command does $1 the first time that it starts. The rest are more arguments.
run() {
  reference="if [ ! -e done ]; then : > done; sleep 0.1; $1; fi; cut -f1,4"
  shift
  code=0
  "$PROGRAM" --plan plan --fast 'cut -f1,3' --reference "$reference" --out out "$@" > printed 2> err || code=$?
}

expect_stop() {
  [ "$code" = 1 ] && [ "$(cat printed)" = "$2" ] && grep -qF 'the input changed' err ||
    fail "$1: exit code $code: $(cat printed err)"
}

expect_success() {
  [ "$code" = 0 ] && [ "$(cat printed)" = "$2" ] || fail "$1: exit code $code: $(cat printed err)"
}

first='lot-000001.jsonl: 6 records, 6 checked, clean, next sample 2'
second='lot-000002.jsonl: 6 records, 6 checked, clean, next sample 2'

prepare 12 80
run 'cat tuesday > in' in
expect_stop overwritten "$first"

records MON 12 80 > in
run : in
expect_success 'put back' "already released: 6 records
$second"

prepare 4 100
run 'cat tuesday >> in' in
expect_stop 'appended to in the last lot' 'lot-000001.jsonl: 4 records, 2 checked, clean, next sample 2'

prepare 12 80
run 'mv tuesday in' in
expect_success 'renamed over' "$first
$second"
