#!/bin/sh
# Runs the built program, $PROGRAM, on a million stripes with a spare. Each run should need about
# five seconds. The time limit leaves room for a slow and busy machine.
set -eu

examples=$(dirname "$0")/../examples

printf 'rack new up 4294967295 down 4294967295\nspare new\n' > spare

# With a limit of 1, every destination needs the same senders. So this spare gets exactly one shard
# of each stripe that lost any, though some lost two.
"$examples/generate.sh" 1000000 10 4 1 60 50 > cluster
printf 'at 0 fail r0\nat 0 fail r1\n' > events
damaged=$(grep '^stripe' cluster | grep -cw -e r0 -e r1)
timeout 100 "$PROGRAM" cluster events spare > report
grep -qx "rebuilt on the spare: $damaged" report || { echo "expected $damaged"; cat report; exit 1; }

# With a limit of 2, an old rack usually needs fewer transfers. It only gets a repair when too few
# uplinks are left to do without its own helper, so the spare gets most of the 1.2 million.
"$examples/loads.sh" mixed > cluster
timeout 100 "$PROGRAM" cluster spare > report
[ "$(sed -n 's/^rebuilt on the spare: //p' report)" -gt 900000 ] || { cat report; exit 1; }

# Filling the spare keeps stripes at margin 0 for no longer than leaving it as an ordinary rack.
"$examples/generate.sh" 1000000 4 2 1 20 40 | sed 's/^limit 1$/limit 2/' > cluster
echo 'rack s up 2000 down 2000' >> cluster
echo 'spare s' > spare
timeout 100 "$PROGRAM" cluster events | grep '^ *0 ' > without
timeout 100 "$PROGRAM" cluster events spare | grep '^ *0 ' > with
diff without with
