#!/bin/sh
# Tests the output and exit codes of the built program, $PROGRAM. It runs in an empty folder.
set -eu

# Runs a command, saves what it prints in the files out and err, and checks its exit code.
expect_exit() {
  expected_code=$1
  shift
  code=0
  "$@" > out 2> err || code=$?
  if [ "$code" != "$expected_code" ]; then
    echo "$*: expected exit code $expected_code, but got $code: $(cat err)"
    exit 1
  fi
}

expect_text() {
  grep -qF -- "$2" "$1" || { echo "expected '$2' in $1, but got: $(cat "$1")"; exit 1; }
}

example=$(dirname "$0")/../example
expect_exit 0 "$PROGRAM" timing "$example/mill.json" --diary "$example/diary.json" --csv
expect_text out 'River,Costa,180,0,'

# The values that README.md gives.
expect_exit 0 "$PROGRAM" timing "$example/mill.json" --diary "$example/diary.json" --price 450.50
grep -A 5 '^group  grower .* value$' "$example/../README.md" | diff - out
sed -n 's/^    \(cane-shares: the values\)/\1/p' "$example/../README.md" | diff - err
for case in 2027-09-10:1317.15 2027-09-20:2250.90; do
  sed "s/2027-09-10/${case%:*}/" "$example/mill.json" > mill.json
  expect_exit 0 "$PROGRAM" timing mill.json --diary "$example/diary.json" --price 450
  grep Costa out > costa
  expect_text costa " ${case#*:}"
done

# The figures that README.md gives for rounds.
expect_exit 0 "$PROGRAM" visits "$example/rounds.json" --through 2027-08-10
grep -A 8 '^group  grower   from' "$example/../README.md" | diff - out
for case in 1:39.747 2:236.736 4:0.405 20:0.155; do
  sed "s/\"rounds\": 4/\"rounds\": ${case%:*}/" "$example/rounds.json" > mill.json
  expect_exit 0 "$PROGRAM" timing mill.json
  largest=$(awk 'NR > 1 { print $NF }' out | tr -d - | sort -n | tail -n 1)
  [ "$largest" = "${case#*:}" ] || { echo "$case: the largest is $largest"; exit 1; }
done

expect_exit 2 "$PROGRAM" timing missing
expect_text err 'no such file or folder'

expect_exit 2 "$PROGRAM" timing "$example/mill.json" --no-such-option

# A report that can't be written mustn't look like a success. Not every system has /dev/full.
if [ -c /dev/full ]; then
  expect_exit 3 sh -c '"$PROGRAM" timing "$1" > /dev/full' sh "$example/mill.json"
  expect_text err 'the output is incomplete'
fi

expect_exit 0 "$PROGRAM" --help
expect_text out usage
