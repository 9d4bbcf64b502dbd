#!/bin/sh
# Tries real commands again, while standard error, the folder or a signal gets in the way.
. "$(dirname "$0")/helpers.sh"

write_plan
printf 'a%s\tassay\t100\t100\n' 1 2 3 4 5 6 > in
clean='lot-000001.jsonl: 6 records, 2 checked, clean, next sample 2'

# Becomes a run whose reference command does $1 on its first try. The rest are more options.
become_run() {
  reference="echo >> tries; if [ \$(wc -l < tries) = 1 ]; then $1; else cut -f1,4; fi"
  shift
  rm -rf out tries
  exec "$PROGRAM" --plan plan --fast 'cut -f1,3' --reference "$reference" --out out --retries 2 "$@" in > printed
}

in_subshell() ("$@")

run() { keep_code in_subshell become_run "$@"; }

expect_recovery() {
  [ "$code" = 0 ] && [ "$(cat printed)" = "$clean" ] && [ "$(wc -l < tries)" = 2 ] ||
    fail "$1: exit code $code after $(wc -l < tries) tries"
}

# Expects one retry for the reason $2 after a first try that does $1. $3 is its time limit.
expect_retry() {
  run "$1" --timeout "${3:-60s}" 2> err
  expect_recovery "$1"

  # The runtime has a line of its own about a process that was left running.
  [ "$(grep -v '^Exec: a child' err)" = "spotcheck: lot 1, retry 1 of 2: the reference command failed: $2" ] || fail "$1: $(cat err)"
}

expect_retry 'exit 7' 'it exited with 7'
expect_retry 'kill -9 $$' 'it was killed by signal 9'
expect_retry 'exec sleep 30' 'it took too long' 2s
expect_retry 'cut -f1,4; sleep 30 & :' 'it left a process running, so its output may be incomplete'
expect_retry 'exec yes 2> /dev/null' 'it wrote too much'

# The run carries on if the retry's line can't be written.
run 'exit 7' 2> /dev/full
expect_recovery 'a full disk'
run 'exit 7' 2>&-
expect_recovery 'a closed stream'
mkfifo unread
exec 3<> unread 4> unread 3<&-
run 'exit 7' 2>&4
expect_recovery 'a pipe with no reader'
exec 4>&-

# A mismatch that can't be saved stops the run.
run 'rm -r out; cut -f1,4 | sed s/100/98/; exit 7' 2> err
[ "$code" = 1 ] && [ "$(wc -l < tries)" = 1 ] && grep -qF "couldn't be saved" err || fail "save: $(cat err)"

# No retry starts after a signal, even one that comes while its line waits for room in a pipe.
for round in 1 2 3 4 5; do
  mkfifo "stalled-$round"
  exec 3<> "stalled-$round"
  rm -f filled
  (become_run 'timeout 0.2 cat /dev/zero >&2; : > filled; exit 7') 2>&3 &
  program=$!
  eventually test -e filled
  sleep 0.3
  kill -s TERM "$program"
  timeout 0.5 cat <&3 > /dev/null || :
  keep_code wait "$program"
  [ "$code" = 143 ] && [ "$(wc -l < tries)" = 1 ] || fail "signal: exit code $code after $(wc -l < tries) tries"
done
