#!/bin/sh
# Signals the built program while nobody is reading the disagreements that it prints.
. "$(dirname "$0")/helpers.sh"

write_plan lot_size=1000
seq -f 's%g' 3000 | sed 's/$/\tassay\t99\t80/' > in

# Makes the pipe `stalled`, which is written by descriptor 3 and read by 4.
make_pipe() {
  rm -rf out stalled
  mkfifo stalled
  exec 5<> stalled 3> stalled 4< stalled 5<&-
}

# A script's background commands would otherwise ignore Ctrl-C.
start() {
  env --default-signal=INT "$PROGRAM" --plan plan --fast 'cut -f1,3' --reference 'cut -f1,4' --out out in 3>&- 4<&- &
  program=$!
}

# Sends the signal $2 once lot $1 is released.
signal_after() {
  exec 3>&-
  eventually test -e "out/lot-00000$1.jsonl"
  sleep 0.3
  signal=$2
  sent=$(date +%s%3N)
  kill -s "$signal" "$program"
}

expect_end() {
  keep_code wait "$program"
  took=$(($(date +%s%3N) - sent))
  ended_by "$signal" && [ "$took" -lt 5000 ] ||
    fail "$1: exit code $code after $took ms"
}

expect_all_printed() {
  released=$(cat out/lot-* | grep -c '"agreed":false')
  shown=$(grep -hx '  line \([0-9]*\), "s\1": fast "99", reference "80"' printed err | sort -u | wc -l)
  [ "$shown" = "$released" ] || fail "$1: $shown of $released disagreements were printed"
}

fill_pipe() { timeout 0.2 yes >&3 || :; }

# The pipe fills partway through the second lot's lines, or is full before the first's.
for signal in TERM HUP INT; do
  for lot in 1 2; do
    make_pipe
    if [ "$lot" = 1 ]; then fill_pipe; fi
    start >&3 2> err
    signal_after "$lot" "$signal"
    expect_end "$signal in lot $lot"
    cat <&4 > printed
    expect_all_printed "$signal in lot $lot"
  done
done

# The reader carries on two seconds after the signal, and standard error is that pipe too, or broken.
for errors in stalled /dev/full; do
  make_pipe
  : > err
  start >&3 2> "$errors"
  signal_after 2 TERM
  sleep 2
  cat <&4 > printed
  expect_end "errors to $errors"
  expect_all_printed "errors to $errors"
done

# If neither stream is ever read, the program still ends in time.
make_pipe
start >&3 2>&3
signal_after 2 TERM
expect_end 'both stalled'
