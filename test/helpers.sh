# The scripts beside this one read it with `.`. It has no #! line, so it isn't run as a test.

examples=$(dirname "$0")/../examples

# expect_plan SECONDS HASH FILE...
# Checks that $PROGRAM repairs the whole scenario in time, and that the SHA-256 of its plan and
# report begins with HASH.
expect_plan() (
  seconds=$1 expected=$2
  shift 2
  actual=$(
    { timeout "$seconds" "$PROGRAM" --plan "$@" && echo 0 > exit_code || echo $? > exit_code; } |
      sha256sum | cut -c 1-16
  )

  [ "$actual" = "$expected" ] && [ "$(cat exit_code)" = 0 ] && exit 0
  echo "$*: expected the hash $expected in $seconds s, but got $actual and exit code $(cat exit_code)"
  exit 1
)
