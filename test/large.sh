#!/bin/sh
# Releases 300,000 records in small lots and in one, and compares the results with awk's.
. "$(dirname "$0")/helpers.sh"

# Compares the ids and results in the folder $1 with the file `expected`.
expect_results() { awk -F'"' 'FNR > 1 { print $6 "\t" $14 }' "$1"/lot-* | cmp - expected; }

awk 'BEGIN { for (n = 1; n <= 300000; n++) printf "s%d\tassay\t%.2f\n", n, 90 + n * 7919 % 2000 / 100 }' > in
cut -f1,3 in > expected

# This is wrong for one result on the limit in each 2,000, which has to be caught.
fast='cut -f1,3 | sed "s/\t95.00$/\t94.99/"'

for lot_size in 1000 300000; do
  write_plan lot_size=$lot_size sample_sizes='[10, 100]' clean_lots_to_ease=1 \
    tests='"assay": {"low": 95, "high": 105, "margin": 0.1}'
  "$PROGRAM" --plan plan --fast "$fast" --reference 'cut -f1,3' --jobs 3 --out "$lot_size" < in > printed
  [ "$(grep -c 'fast "94.99", reference "95.00"' printed)" = 150 ]
  expect_results "$lot_size"
done

# A rare test is always 30% low, and far from its limit. Watching it catches that in every lot.
awk 'BEGIN { for (n = 1; n <= 300000; n++) printf "s%d\t%s\n", n, n % 50 ? "assay\t100\t100" : "water\t0.42\t0.60" }' > in
cut -f1,4 in > expected

for lot_size in 1000 300000; do
  write_plan lot_size=$lot_size sample_sizes='[5, 20]' clean_lots_to_ease=1 tests='
    "assay": {"low": 95, "high": 105, "margin": 0.1, "sample_sizes": [1, 2]},
    "water": {"high": 0.5, "margin": 0.05, "sample_sizes": [1, 2]}'
  "$PROGRAM" --plan plan --fast 'cut -f1,3' --reference 'cut -f1,4' --out "watched-$lot_size" < in > printed
  water=$((lot_size / 50))
  records=$(echo "$water" | sed 's/000$/,000/')
  line="  test \"water\": $records records, $water checked, $water disagreed, next sample 2"
  [ "$(grep -cxF "$line" printed)" = $((300000 / lot_size)) ]
  expect_results "watched-$lot_size"
done

# Every group fails on its first try, after answering for most of its records.
flaky() {
  echo "group=\$(mktemp ./group.XXXXXX); cat > \$group; tried=tried-$1-\$(sha256sum < \$group | cut -c1-16)
    if [ -e \$tried ]; then cut -f1,$1 \$group; else : > \$tried; cut -f1,$1 \$group | sed '\$d'; fi"
}

"$PROGRAM" --plan plan --fast "$(flaky 3)" --reference "$(flaky 4)" --jobs 3 --retries 1 --out retried < in > again 2> err
cmp printed again
[ "$(grep -c 'retry 1 of 1' err)" = 7 ]
expect_results retried
