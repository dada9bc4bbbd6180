#!/bin/sh
# Runs the demo's studies on a real pseudo-terminal.
set -eu
demo="$(dirname "$0")/../demo"

"$PROGRAM" --study "$demo/high_street.json" --budget 60 "$demo/junction_model.py" > out 2> trials
grep -q '^The starting plan 38/12/20/8 gave delay 29.4 and wait 39.94.$' out
grep -q '^High St  Right turn  Mill Lane  Walk  Vehicle delay  Pedestrian wait$' out
grep -q 'was refused: \*\*\* ERROR 31' trials
grep -q 'was refused: \*\*\* ERROR 4' trials
[ "$(grep -c '^trial' trials)" -le 60 ]
[ "$(grep -c green_used trials)" = 0 ]  # The demo's study has it, so there's no warning.

# Each row fills the cycle, and has more delay but less waiting than the one above it.
awk '$1 ~ /^[0-9]+$/ {
  if ($1 + $2 + $3 + $4 + 22 != 100 || $1 < 10 || $2 < 5 || $3 < 7 || $4 < 6) bad = 1
  if (rows++ && ($5 <= delay || $6 >= wait)) bad = 1
  delay = $5; wait = $6
} END { exit bad || rows < 2 }' out

# With a range, each row keeps the limits and fills its own cycle, and one has both figures low.
"$PROGRAM" --study "$demo/high_street_cycles.json" "$demo/junction_model.py" > out 2> trials
grep -q '^The starting plan 38/12/20/8 (cycle 100) gave delay 29.4 and wait 39.94.$' out
[ "$(grep -c '^trial' trials)" -le 200 ]
[ "$(grep -c -e _used -e 'ERROR 4' -e 'ERROR 12' -e 'no answer' trials)" = 0 ]
awk '$1 ~ /^[0-9]+$/ {
  if ($2 + $3 + $4 + $5 + 22 != $1 || $1 < 50 || $1 > 120) bad = 1
  if ($6 < 28 && $7 < 30) found = 1
} END { exit bad || !found }' out

"$PROGRAM" -s "$demo/high_street.json" -b 2 --show-dialogue "$demo/junction_model.py" > out 2> dialogue
grep -q '^typed | HIGHST$' dialogue
grep -q '^model |  MEAN VEHICLE DELAY   =  29.40 S$' dialogue

code=0
"$PROGRAM" --study "$demo/high_street.json" ./no_such_model 2> err || code=$?
[ "$code" = 3 ]
grep -q "the model didn't start" err

code=0
"$PROGRAM" -q -s "$demo/high_street.json" -b 2 "$demo/junction_model.py" > /dev/full 2> err || code=$?
[ "$code" = 4 ]
