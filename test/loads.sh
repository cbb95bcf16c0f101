#!/bin/sh
# Runs the built program, $PROGRAM, on scenarios that are large enough for it to use all cores.
# Each checksum is of what it printed when it still planned every scenario a tick at a time.
# If a plan is meant to change, change test/model.stet too, and run slow/loads.sh first.
set -eu

examples=$(dirname "$0")/../examples

expect_plan() {
  actual=$(cksum < plan)
  [ "$actual" = "$2" ] || { echo "$1: expected the checksum $2, but got $actual"; exit 1; }
}

check() {
  "$examples/loads.sh" "$1" 250000 > scenario
  timeout 120 "$PROGRAM" --plan scenario > plan
  expect_plan "$1" "$2"

  # The report is the same without the plan, and from a pipe.
  cat scenario | timeout 120 "$PROGRAM" > report
  tail -n "$(wc -l < report)" plan | cmp - report
}

check wide '297420410 34081918'
check mixed '957940284 32352011'
check throttled '116370158 32498491'
check groups '156740878 35510501'
check packed '361513115 52745296'

# A disk fails in each of the first 40 ticks. The thousands that follow would time out if they were
# planned one at a time.
"$examples/loads.sh" throttled > scenario
for tick in $(seq 40); do echo "at $tick lose $((tick * 977)) $((tick % 14))"; done >> scenario
timeout 60 "$PROGRAM" --plan scenario > plan
expect_plan 'forty disks' '1151236790 131074820'

# This takes more ticks than one window holds.
"$examples/generate.sh" 600000 10 4 2 8 20 > scenario
echo 'at 0 fail r0' >> scenario
timeout 120 "$PROGRAM" --plan scenario > plan
expect_plan 'eight racks' '723624265 96818494'

# A mistake is found at its line, whichever core reads it.
sed '500000s/r[0-9]*$/r99/' scenario > mistaken
code=0
"$PROGRAM" mistaken 2> complaint || code=$?
[ $code = 2 ]
grep -qx "triage: mistaken:500000: rack r99 hasn't been declared" complaint

# A long plan stops with the usual code when the disk is full.
if [ -w /dev/full ]; then
  code=0
  "$PROGRAM" --plan scenario > /dev/full 2> complaint || code=$?
  [ $code = 3 ]
fi
