#!/bin/sh
# Prints one of the scenarios that the program is timed on. In each, every stripe has a shard in r0,
# which fails at tick 0. The same arguments always give the same scenario.
set -eu

case ${1-} in
  wide) set -- "${2-}" 10 4 1 200 40 0 0 1 'at 300 fail r1;at 600 fail r2;at 900 join r0' ;;
  mixed) set -- "${2-}" 10 4 2 60 '20 50 200' 0 0 1 '' ;;
  throttled) set -- "${2-}" 10 4 2 60 '20 50 200' 6 0 1 '' ;;
  groups) set -- "${2-}" 8 3 1 24 50 0 4096 1 'at 1000 fail r1' ;;
  packed) set -- "${2-}" 6 3 3 12 20 0 0 3 '' ;;
  long) set -- "${2-}" 17 3 2 60 '20 50 200' 0 0 1 '' ;;
  *) echo "usage: $0 wide|mixed|throttled|groups|packed|long [STRIPES]" >&2; exit 2 ;;
esac

awk -v stripes="${1:-1000000}" -v data="$2" -v parity="$3" -v limit="$4" -v racks="$5" \
  -v capacities="$6" -v throttled="$7" -v groups="$8" -v together="$9" -v events="${10}" '
function below(n) {
  state = (state * 48271) % 2147483647
  return int(state / 2147483647 * n)
}

# Chooses a rack for `together` shards at a time. `held` counts from `base`, to save clearing it.
function random_stripe(    line, picks, doomed, pick, rack, shard) {
  line = "stripe"
  picks = (data + parity) / together
  doomed = below(picks)
  base += limit
  held[0] = base + together
  for (pick = 0; pick < picks; pick++) {
    rack = 0
    if (pick != doomed) {
      do rack = below(racks); while (held[rack] + together > base + limit)
      held[rack] = (held[rack] > base ? held[rack] : base) + together
    }
    for (shard = 0; shard < together; shard++) line = line name[rack]
  }
  return line
}

BEGIN {
  state = 1
  print "code", data, parity
  print "limit", limit
  ages = split(capacities, by_age)
  for (r = 0; r < racks; r++) {
    name[r] = " r" r
    capacity = r % 10 == 5 && r < throttled * 10 ? 5 : by_age[r % ages + 1]
    print "rack r" r, "up", capacity, "down", capacity
  }

  for (g = 0; g < groups; g++) group[g] = random_stripe()
  for (s = 0; s < stripes; s++) print groups ? group[below(groups)] : random_stripe()

  print "at 0 fail r0"
  count = split(events, later, ";")
  for (e = 1; e <= count; e++) print later[e]
}'
