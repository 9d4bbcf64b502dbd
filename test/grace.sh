#!/bin/sh
# Stops commands that have read little of their input, and that need a moment to clean up.
. "$(dirname "$0")/helpers.sh"

write_plan lot_size=50000

# Every result is on a limit, so both commands get every record. $2 is more data for each.
prepare() {
  rm -rf out started cleaned
  seq -f 's%g' "$1" | sed "s/\$/\tassay\t95.00\t${2:-}end/" > in
}

# Runs the commands $2 and $3, and stops the run by $1, a signal or a timeout, once one has started.
stop() {
  if [ "$1" = timeout ]; then
    keep_code "$PROGRAM" --plan plan --out out --fast "$2" --reference "$3" --timeout 2s in 2> err
    [ "$code" = 1 ] && grep -qF 'it took too long' err || fail "timeout: exit code $code: $(cat err)"
  else
    "$PROGRAM" --plan plan --out out --fast "$2" --reference "$3" in 2> err &
    eventually test -e started
    kill -s "$1" $!
    keep_code wait $!
    ended_by "$1" || fail "$1: exit code $code: $(cat err)"
  fi
}

expect_cleaned() {
  [ -e cleaned ] || fail "$1: the command didn't get to clean up"
  [ -z "$(ls out)" ] || fail "$1: the folder has $(ls out)"
}

slow_reader='trap "sleep 0.5; : > cleaned; exit 1" TERM; : > started
  while read -r id _ result _; do sleep 0.1; printf "%s\t%s\n" $id $result; done'

for how in TERM timeout; do
  for size in 100 5000 50000; do
    prepare "$size"
    stop "$how" "$slow_reader" 'cut -f1,3'
    expect_cleaned "$how, fast command, $size records"

    prepare "$size"
    stop "$how" 'cut -f1,3' "$slow_reader"
    expect_cleaned "$how, reference command, $size records"
  done
done

# Once it's told to stop, this answers for all that it can read, and disagrees about any part of a record.
cat > whole.awk <<'END'
{ print $1 "\t" (/end$/ ? $3 : "part") }
END
late_reader='trap "awk -f whole.awk; : > cleaned; exit 1" TERM; : > started; sleep 30 & wait'

for how in HUP timeout; do
  prepare 500 "$(printf '%01000d' 0)"
  stop "$how" 'cut -f1,3' "$late_reader"
  expect_cleaned "$how, a command that reads on"
done

# A disagreement about a whole record counts, even then.
prepare 50000
stop TERM 'cut -f1,3 | sed 1s/95.00/95.01/' "$late_reader"
[ "$(ls out)" = mismatch-000001.json ] || fail "a late disagreement wasn't saved"

# One that won't stop is still killed.
prepare 50000
stop TERM 'cut -f1,3' 'trap "" TERM; : > started; sleep 30; : > cleaned'
[ ! -e cleaned ] && [ -z "$(ls out)" ] || fail "a command that ignores the signal wasn't killed"
