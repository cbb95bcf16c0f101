#!/bin/sh
# Runs the built program, $PROGRAM, on a million stripes that are kept in a few dozen racks of a
# large cluster. Each run should need about three seconds, and is promised to need under 30.
set -eu

. "$(dirname "$0")/helpers.sh"

# check HASH POOL_RACKS ALL_RACKS [LINE...]
check() {
  expected=$1
  for rack in $(seq "$2" $(($3 - 1))); do echo "rack r$rack up 40 down 40"; done > rest
  shift 3
  printf '%s\n' 'at 0 fail r0' "$@" >> rest
  expect_plan 30 "$expected" pool rest
}

"$examples/generate.sh" 1000000 17 3 1 30 40 > pool
for racks in 300 256 1000; do check 6311509eff3eee6e 30 $racks; done

"$examples/generate.sh" 1000000 10 4 1 24 40 > pool
check cabce4bd56c28c13 24 300 'spare r299'
check 58d928a6838cdd2c 24 300 'at 5 offline r299' 'at 9 join r299'

# The pool's racks are now every 32nd of those declared.
awk '$1 == "rack" { for (i = 1; i < 32; i++) print "rack", $2 "." i, "up 40 down 40" } 1' pool > spread
mv spread pool
check 38cae4d868c5006b 24 256 'spare r255'
