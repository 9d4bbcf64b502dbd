# What the scripts in this folder share. Each runs in an empty folder, with the built program in
# $PROGRAM. This file has no #! line, so that it isn't run as one of them.
set -eu

fail() { echo "$1"; exit 1; }

# Waits up to a minute for a command to succeed.
eventually() {
  for _ in $(seq 600); do
    if "$@"; then return; fi
    sleep 0.1
  done
  fail "timed out waiting for: $*"
}

# Runs a command that may fail, and sets $code to its exit code.
keep_code() {
  code=0
  "$@" || code=$?
}

# Whether $code is that of a program that the signal $1 ended.
ended_by() { [ "$code" -gt 128 ] && [ "$(kill -l "$code")" = "$1" ]; }

# Writes the file `plan`. Arguments such as lot_size=1000 take the place of the usual values.
write_plan() (
  seed=1
  lot_size=6
  sample_sizes='[2, 4]'
  clean_lots_to_ease=2
  tests='"assay": {"low": 95, "high": 105, "margin": 0.5}'
  for setting; do export "$setting"; done
  cat > plan <<END
{"seed": $seed, "lot_size": $lot_size, "sample_sizes": $sample_sizes,
 "clean_lots_to_ease": $clean_lots_to_ease, "tests": {$tests}}
END
)
