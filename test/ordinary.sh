#!/bin/sh
# Runs the built program, $PROGRAM, on a million stripes with a wide code, with an unlimited capacity
# and with events in a thousand ticks. All end up being planned a tick at a time, and each should
# need about ten seconds at most. The time limit leaves room for a slow and busy machine.
set -eu

loads=$(dirname "$0")/../examples/loads.sh

check() {
  actual=$(timeout 100 "$PROGRAM" --plan "$1" | sha256sum | cut -c 1-16)
  [ "$actual" = "$2" ] || { echo "$1: expected the hash $2 in time, but got $actual"; exit 1; }
}

"$loads" long > long_code
check long_code f493ffc9272d03d9

"$loads" throttled > throttled
{ cat throttled; echo 'at 0 link r59 up 4294967295 down 4294967295'; } > unlimited_rack
check unlimited_rack 5580cc14fca8d252

{ cat throttled; for tick in $(seq 1000); do echo "at $tick lose $tick 0"; done; } > thousand_disks
check thousand_disks 53f1683e925741d3
