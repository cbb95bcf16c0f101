#!/bin/sh
# Runs the built program, $PROGRAM, on a million stripes, and checks the whole plan without it.
set -eu

generate=$(dirname "$0")/../examples/generate.sh

# Reads a cluster whose links are all alike, and its plan. The lost shards are already marked `-`.
audit() {
  awk '
    function refuse(why) { print why ": " $0; refused = 1; exit 1 }
    $1 == "code" { needed = $2 }
    $1 == "limit" { limit = $2 }
    $1 == "rack" { capacity = $4 }
    $1 == "stripe" { stripes[count++] = $0; missing += gsub(/ -/, "") }
    $1 == "tick" {
      if ($2 != tick) { tick = $2; margin = 0; split("", up); split("", down) }
      if ($6 < margin) refuse("out of order")
      margin = $6

      width = split(stripes[$4], racks) - 1
      if (racks[$8 + 2] != "-") refuse("not missing")
      helpers = 0
      for (word = 12; word <= NF; word++) {
        terms = split($word, sum, /[:+]/)
        helpers += terms - 1
        for (i = 2; i <= terms; i++) if (racks[sum[i] + 2] != sum[1]) refuse("no such helper")
        if (sum[1] == $10) continue
        if (++up[sum[1]] > capacity || ++down[$10] > capacity) refuse("over capacity")
      }
      if (helpers != needed) refuse("wrong number of helpers")

      racks[$8 + 2] = $10
      line = "stripe"; held = 0; present = 0
      for (i = 2; i <= width + 1; i++) {
        line = line " " racks[i]; held += racks[i] == $10; present += racks[i] != "-"
      }
      if (held > limit) refuse("over the rack limit")
      if (margin != present - 1 - needed) refuse("wrong margin")
      stripes[$4] = line
      missing--
    }
    END { if (!refused && missing != 0) refuse(missing " shards were not rebuilt") }
  ' "$@"
}

# Every stripe lacks one shard, and a few lack two. Few stripes have the same racks.
"$generate" 1000000 4 2 2 300 10 | sed -e 's/^stripe [^ ]*/stripe -/' -e 's/ r7$/ -/' > spread
timeout 120 "$PROGRAM" --plan spread > plan
audit spread plan
grep -qx 'sample rebuilds: 100 of 100 matched, on 4096-byte shards' plan

# A rack fails in a tight cluster with a slow link, so the run takes a great many ticks. This would
# time out if each tick tried every stripe.
"$generate" 1000000 6 3 3 4 20 > tight
printf 'at 0 fail r0\nat 0 link r1 up 20 down 2\n' > events
timeout 120 "$PROGRAM" tight events > report
grep -qx 'stripes: 1000000, of which 0 lost and 0 stuck' report
grep -q "^repairs: $(($(grep -c '^stripe.* r0' tight) * 3)), " report
