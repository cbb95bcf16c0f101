#!/bin/sh
# Runs the built program, $PROGRAM, on a million stripes with a wide code, with an unlimited capacity
# and with events in a thousand ticks. All end up being planned a tick at a time, and each should
# need about ten seconds at most. The time limit leaves room for a slow and busy machine.
set -eu

. "$(dirname "$0")/helpers.sh"

"$examples/loads.sh" long > long_code
expect_plan 100 f493ffc9272d03d9 long_code

"$examples/loads.sh" throttled > throttled
{ cat throttled; echo 'at 0 link r59 up 4294967295 down 4294967295'; } > unlimited_rack
expect_plan 100 5580cc14fca8d252 unlimited_rack

{ cat throttled; for tick in $(seq 1000); do echo "at $tick lose $tick 0"; done; } > thousand_disks
expect_plan 100 53f1683e925741d3 thousand_disks
