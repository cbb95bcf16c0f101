#!/bin/sh
# Runs the built program, $PROGRAM, on a million stripes with outages. Each run should need about
# ten seconds at most. The time limit leaves room for a slow and busy machine.
set -eu

. "$(dirname "$0")/helpers.sh"

expect_line() {
  grep -qx -- "$1" report || { echo "expected '$1', but got: $(cat report)"; exit 1; }
}

# Five racks of 40 lose power for ten ticks. That's too many for a stripe that's in all five.
"$examples/generate.sh" 1000000 10 4 1 40 100 > cluster
for rack in 1 2 3 4 5; do printf 'at 0 offline r%s\nat 10 join r%s\n' $rack $rack; done > power_cut
in_all_five=$(grep -w r1 cluster | grep -w r2 | grep -w r3 | grep -w r4 | grep -cw r5)
timeout 100 "$PROGRAM" cluster power_cut > report
expect_line 'stripes: 1000000, of which 0 lost and 0 stuck'
expect_line "stripes ever unavailable: $in_all_five"

# Three dozen racks are down in turn while a failed one is rebuilt. Each hash is of what the program
# printed before it was tuned for outages.
check() {
  "$examples/loads.sh" "$1" > cluster
  "$examples/outages.sh" 36 "$2" 50 10 5 > outages
  expect_plan 100 "$3" cluster outages
}

check mixed 60 40c41205b68c2f97
check packed 12 7f4b31c3f0f30e3e
