#!/bin/sh
# Checks what README.md says that the built program, $PROGRAM, prints. It runs in an empty folder.
set -eu

example=$(dirname "$0")/../example
readme=$example/../README.md

# The priced report, and its warning.
"$PROGRAM" timing "$example/mill.json" --diary "$example/diary.json" --price 450.50 > out 2> err
grep -A 5 '^group  grower .* value$' "$readme" | diff - out
sed -n 's/^    \(cane-shares: the values\)/\1/p' "$readme" | diff - err

# Costa's value, by the day of the peak.
for case in 2027-09-10:1317.15 2027-09-20:2250.90; do
  sed "s/2027-09-10/${case%:*}/" "$example/mill.json" > mill.json
  "$PROGRAM" timing mill.json --diary "$example/diary.json" --price 450 > out
  value=$(awk '$2 == "Costa" { print $NF }' out)
  [ "$value" = "${case#*:}" ] || { echo "$case: Costa's value is $value"; exit 1; }
done

# The visits.
"$PROGRAM" visits "$example/rounds.json" --through 2027-08-10 > out
grep -A 8 '^group  grower   from' "$readme" | diff - out

# The largest gain or loss, by the number of rounds.
for case in 1:39.747 2:236.736 4:0.405 20:0.155 null:0.015; do
  sed "s/\"rounds\": 4/\"rounds\": ${case%:*}/" "$example/rounds.json" > mill.json
  "$PROGRAM" timing mill.json > out
  largest=$(awk 'NR > 1 { print $NF }' out | tr -d - | sort -n | tail -n 1)
  [ "$largest" = "${case#*:}" ] || { echo "$case: the largest is $largest"; exit 1; }
done
