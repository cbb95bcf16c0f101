#!/bin/sh
# Tests the output and exit codes of the built program, $PROGRAM. It runs in an empty folder.
set -eu

# Runs a command, saves what it prints in the files out and err, and checks its exit code.
expect_exit() {
  expected_code=$1
  shift
  code=0
  "$@" > out 2> err || code=$?
  if [ "$code" != "$expected_code" ]; then
    echo "$*: expected exit code $expected_code, but got $code: $(cat err)"
    exit 1
  fi
}

expect_text() {
  grep -qF -- "$2" "$1" || { echo "expected '$2' in $1, but got: $(cat "$1")"; exit 1; }
}

printf 'code 1 1\nlimit 1\nrack a up 1 down 1\nrack b up 1 down 1\nstripe a -\n' > cluster
expect_exit 0 "$PROGRAM" --plan cluster
expect_text out 'tick 0 stripe 0 margin 0 shard 1 to b from a:0'

echo 'at 0 fail a' > events
expect_exit 1 "$PROGRAM" --plan cluster events
expect_text out 'tick 0 stripe 0 lost'

expect_exit 2 "$PROGRAM" missing
expect_text err 'no such file or folder'

expect_exit 0 "$PROGRAM" --help
expect_text out usage

# These stripes are shared out among the cores.
{
  printf 'code 1 1\nlimit 1\nrack a up 1 down 1\nrack b up 1 down 1\n'
  seq 0 199999 | sed -e 's/.*[37]0000$/stripe b b/' -e 's/^[0-9].*/stripe a b/'
} > crowded
expect_exit 0 "$PROGRAM" crowded
expect_text err 'over the limit: 4, the first is stripe 30000 with 2 shards in rack b'

# A warning that can't be written changes nothing.
mv out report
if [ -w /dev/full ]; then "$PROGRAM" crowded 2> /dev/full > out && cmp out report || exit 1; fi
