#!/bin/sh
# Changes a real input while the reference command is checking its first lot.
. "$(dirname "$0")/helpers.sh"

write_plan

records() { seq -f "$1-%g" "$2" | sed "s/\$/\tassay\t$3\t$3/"; }

# Starts again with $1 of Monday's records at the result $2, and as many of Tuesday's.
prepare() {
  rm -rf out done in
  records MON "$1" "$2" > in
  records TUE "$1" 99 > tuesday
}

# The reference command does $1 the first time that it starts. The rest are more arguments.
run() {
  reference="if [ ! -e done ]; then : > done; sleep 0.1; $1; fi; cut -f1,4"
  shift
  keep_code "$PROGRAM" --plan plan --fast 'cut -f1,3' --reference "$reference" --out out "$@" > printed 2> err
}

expect_stop() {
  [ "$code" = 1 ] && [ "$(cat printed)" = "$2" ] && grep -qF 'the input changed' err ||
    fail "$1: exit code $code: $(cat printed err)"
}

expect_success() {
  [ "$code" = 0 ] && [ "$(cat printed)" = "$2" ] || fail "$1: exit code $code: $(cat printed err)"
}

first='lot-000001.jsonl: 6 records, 6 checked, clean, next sample 2'
second='lot-000002.jsonl: 6 records, 6 checked, clean, next sample 2'

prepare 12 80
run 'cat tuesday > in' in
expect_stop overwritten "$first"

records MON 12 80 > in
run : in
expect_success 'put back' "already released: 6 records
$second"

prepare 4 100
run 'cat tuesday >> in' in
expect_stop 'appended to in the last lot' 'lot-000001.jsonl: 4 records, 2 checked, clean, next sample 2'

prepare 12 80
run 'mv tuesday in' in
expect_success 'renamed over' "$first
$second"

# Gives the run its records in the way that $1 names, and has the reference command do $2.
run_by() {
  case $1 in
    name) run "$2" in ;;
    link) ln -sf in link; run "$2" link ;;
    redirect) run "$2" < in ;;
    read_write) run "$2" <> in ;;
    partly_read) sed -i '1i heading' in; { read -r _; run "$2"; } < in ;;
    descriptor) run "$2" /dev/fd/3 3< in ;;
  esac
}

# However the file reaches the run, each write to it is noticed, and nothing else is taken for one.
for way in name link redirect read_write partly_read descriptor; do
  for write in 'cat tuesday > in' 'cat tuesday >> in' ': > in' 'printf X 1<> in' \
      'cp -p tuesday in' 'mv in moved; cat tuesday >> moved'; do
    prepare 12 80
    touch -d yesterday tuesday
    run_by "$way" "$write"
    expect_stop "$way, $write" "$first"
  done

  for harmless in 'mv tuesday in' 'mv in moved; cp tuesday in' 'rm in' 'chmod 400 in; ln in done.link; rm done.link'; do
    prepare 12 80
    run_by "$way" "$harmless"
    expect_success "$way, $harmless" "$first
$second"
  done
done

# Writing to a named pipe changes its time, too.
prepare 12 80
mkfifo pipe
{ head -n 6 in; sleep 0.3; tail -n 6 in; } > pipe &
run : pipe
expect_success 'a named pipe' "$first
$second"
