#!/bin/sh
# Runs the built program, $PROGRAM, on scenarios that it plans in windows, on all cores.
# Each hash is of what it printed when it still planned every scenario a tick at a time.
# If a plan is meant to change, change test/model.stet too, and run slow/against_model.sh first.
set -eu

. "$(dirname "$0")/helpers.sh"

check() {
  "$examples/loads.sh" "$1" 250000 > "$1"
  expect_plan 120 "$2" "$1"

  # The report is the same without the plan, and from a pipe.
  cat "$1" | timeout 120 "$PROGRAM" > report
  timeout 120 "$PROGRAM" --plan "$1" | tail -n "$(wc -l < report)" | cmp - report
}

check wide 0ba01f579be1aa0e
check mixed 9a5d916e837cae66
check throttled a4ccdc4a8c9f3685
check groups 9f1bd3b7f3725533
check packed 41f8f0e1df7b8f52

# A disk fails in each of the first 40 ticks. The thousands that follow would time out if they were
# planned one at a time.
"$examples/loads.sh" throttled > scenario
for tick in $(seq 40); do echo "at $tick lose $((tick * 977)) $((tick % 14))"; done >> scenario
expect_plan 60 7201a6c924352c5b scenario

# This takes more ticks than one window holds.
"$examples/generate.sh" 600000 10 4 2 8 20 > scenario
echo 'at 0 fail r0' >> scenario
expect_plan 120 c3dd26a4adadc4dd scenario

# A mistake is found at its line, whichever core reads it.
sed '500000s/r[0-9]*$/r99/' scenario > mistaken
code=0
"$PROGRAM" mistaken 2> complaint || code=$?
[ $code = 2 ]
grep -qx "triage: mistaken:500000: rack r99 hasn't been declared" complaint

# A long plan stops with the usual code when the disk is full.
if [ -w /dev/full ]; then
  code=0
  "$PROGRAM" --plan scenario > /dev/full 2> complaint || code=$?
  [ $code = 3 ]
fi
