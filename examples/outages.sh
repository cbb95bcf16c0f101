#!/bin/sh
# Prints a grace and some outages, for a cluster from loads.sh or generate.sh. One begins every
# SPACING ticks and lasts for LENGTH. They take turns among the racks, apart from r0.
set -eu

if [ $# != 5 ]; then
  echo "usage: $0 COUNT RACKS SPACING LENGTH GRACE" >&2
  exit 2
fi

echo "grace $5"
for outage in $(seq "$1"); do
  rack=r$((1 + outage % ($2 - 1)))
  echo "at $((outage * $3)) offline $rack"
  echo "at $((outage * $3 + $4)) join $rack"
done
