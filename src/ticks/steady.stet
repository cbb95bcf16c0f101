// Finds the buckets that stay open from one test of a chunk to the next. In a large cluster that's
// most of them, since only the busiest racks ever run out of uplink.
import ../shared/bits
import ./buckets { BucketSet, no_buckets }

// A bucket is steady from the end of a whole round in which it was open, until it's found closed.
const tests_per_round = 32

pub type Steady {
  pub readonly buckets: BucketSet = no_buckets,
  open_all_round: BucketSet = no_buckets,
  tests: Int = 0,
}

pub fn Steady.new() -> Steady { Steady {} }

pub inline fn Steady.note(edit self, open: BucketSet) {
  is_new_round = @tests % tests_per_round == 0
  @buckets = bits.in_both(if is_new_round { @open_all_round } else { @buckets }, open)
  @open_all_round = if is_new_round { open } else { bits.in_both(@open_all_round, open) }
  @tests += 1
}

test "a bucket is steady once it's been open for a round, and again a round after it closes" {
  var steady = Steady()
  for _ in 0..tests_per_round { steady.note([0b111, 0, 0, 1]) }
  expect steady.buckets == no_buckets

  steady.note([0b1011, 0, 0, 1])
  for _ in 1..tests_per_round { steady.note([0b111, 0, 0, 1]) }
  expect steady.buckets == [0b011, 0, 0, 1]

  for _ in 0..=tests_per_round { steady.note([0b111, 0, 0, 1]) }
  expect steady.buckets == [0b111, 0, 0, 1]
}
