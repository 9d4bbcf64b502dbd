#!/bin/sh
# Interrupts the built program while it holds a lot that it read from a named pipe.
. "$(dirname "$0")/helpers.sh"

has_ended() { ! grep -qs '^State:.[^Z]' "/proc/$1/status"; }

write_plan lot_size=2 sample_sizes='[1, 2]' clean_lots_to_ease=1 tests='"assay": {"margin": 0}'
printf 's%s\tassay\t%s\n' 1 1  2 2  3 3  4 4 > in

for signal in TERM KILL; do
  mkfifo "$signal.pipe"
  # Once the first lot is out, the reference command waits for a process in a session of its own.
  "$PROGRAM" --plan plan --out "$signal" --name in --fast 'cut -f1,3' --reference "
    if [ -e $signal/lot-000001.jsonl ]; then setsid sleep 60 & echo \$! > $signal.pid; wait; fi
    cut -f1,3" "$signal.pipe" > /dev/null 2>&1 &
  program=$!
  exec 3> "$signal.pipe"

  # A lot is released while the input is still open.
  head -n 2 in >&3
  eventually test -e "$signal/lot-000001.jsonl"
  tail -n 2 in >&3
  eventually test -s "$signal.pid"

  kill -s "$signal" "$program"
  keep_code wait "$program"
  exec 3>&-
  ended_by "$signal" || fail "$signal: exit code $code"
  eventually has_ended "$(cat "$signal.pid")"
  [ "$(ls -A "$signal")" = lot-000001.jsonl ] || fail "$signal: the held lot was released"

  "$PROGRAM" --plan plan --out "$signal" --fast 'cut -f1,3' --reference 'cut -f1,3' in > /dev/null
  ids=$(grep -ho '"id":"s."' "$signal"/lot-* | cut -d'"' -f4 | tr -d '\n')
  [ "$ids" = s1s2s3s4 ] || fail "$signal: released $ids"
done
