#!/bin/sh
# Prints a cluster with no events. Its racks are r0, r1 and so on, and each stripe fills randomly
# chosen racks up to the limit. The same arguments always give the same cluster.
set -eu

if [ $# != 6 ]; then
  echo "usage: $0 STRIPES DATA PARITY LIMIT RACKS CAPACITY" >&2
  exit 2
fi

if [ $(($4 * $5)) -lt $(($2 + $3)) ]; then
  echo "$0: a stripe doesn't fit in $5 racks" >&2
  exit 2
fi

awk -v stripes="$1" -v data="$2" -v parity="$3" -v limit="$4" -v racks="$5" -v capacity="$6" '
BEGIN {
  print "code", data, parity
  print "limit", limit
  for (r = 0; r < racks; r++) {
    order[r] = " r" r
    print "rack r" r, "up", capacity, "down", capacity
  }

  state = 1
  for (s = 0; s < stripes; s++) {
    line = "stripe"
    used = 0
    for (shard = 0; shard < data + parity; shard++) {
      if (shard % limit == 0) {
        state = (state * 48271) % 2147483647
        pick = used + state % (racks - used)
        rack = order[pick]
        order[pick] = order[used]
        order[used++] = rack
      }
      line = line rack
    }
    print line
  }
}'
