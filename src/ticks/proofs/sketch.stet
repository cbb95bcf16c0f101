part of sketch

// What a chunk has of one stripe's sketch.
pub spec data Lane { buckets: List<Bool>, sender_count: Int, bucket_count: Int }

pub spec fn Chunk.lane(self, lane: Int) -> Lane {
  Lane {
    buckets: buckets_of(@rows, lane),
    sender_count: count_at(@sender_need, lane),
    bucket_count: count_at(@bucket_need, lane),
  }
}

pub spec fn Lane.admits(self, supply: Supply) -> Bool {
  supply.most_senders >= 0
    and @sender_count + min(supply.most_senders, largest_need) >= met
    and @bucket_count + reached(@buckets, supply.open_buckets, max_buckets) >= met
}

spec fn buckets_of(rows: [Row], lane: Int) -> List<Bool> { rows.map(row => is_in(row, lane)) }

spec fn count_at(counter: Counter, lane: Int) -> Int {
  Int(is_in(counter[0], lane))
    + 2 * Int(is_in(counter[1], lane))
    + 4 * Int(is_in(counter[2], lane))
    + 8 * Int(is_in(counter[3], lane))
    + 16 * Int(is_in(counter[4], lane))
    + 32 * Int(is_in(counter[5], lane))
    + 64 * Int(is_in(counter[6], lane))
}

// How many of a stripe's buckets below `end` are chosen.
spec fn reached(buckets: [Bool], chosen: BucketSet, end: Int) -> Int {
  claim result >= 0

  if end <= 0 { return 0 }
  reached(buckets, chosen, end - 1) + Int(is_in(chosen, end - 1) and buckets.get(end - 1) == true)
}

proof fn one_more_bucket(before: [Bool], after: [Bool], bucket: Int) {
  require before.size == after.size, 0 <= bucket < min(after.size, max_buckets)
  require every other, has in after { has == (before[other] or other == bucket) }
  claim every supply: Supply {
    reached(after, supply.open_buckets, max_buckets)
      == reached(before, supply.open_buckets, max_buckets)
        + Int(supply.is_open(bucket) and not before[bucket])
  }
}

spec fn has_counted(
  counter: Counter,
  start: Counter,
  rows: [Row],
  chosen: BucketSet,
  end: Int,
) -> Bool {
  every lane in 0..chunk_size {
    min(count_at(counter, lane), met)
      == min(count_at(start, lane) + reached(buckets_of(rows, lane), chosen, end), met)
  }
}

proof fn none_is_open(buckets: [Bool], chosen: BucketSet, start: Int, end: Int) {
  require 0 <= start <= end, every bucket in start..end { not is_in(chosen, bucket) }
  decreases end
  claim reached(buckets, chosen, end) == reached(buckets, chosen, start)

  if start < end { none_is_open(buckets, chosen, start, end - 1) }
}

proof fn skips_to_next(
  counter: Counter,
  start: Counter,
  rows: [Row],
  chosen: BucketSet,
  group: Int,
  done: Int,
  open: u64,
) {
  require 0 <= group < max_buckets / 64,
    0 <= done <= 64,
    has_counted(counter, start, rows, chosen, group * 64 + done)
  require every k in 0..64 {
    has_bit(open, k) == (has_bit(chosen[group], k) and k >= done)
  }

  claim has_counted(counter, start, rows, chosen, group * 64 + open.trailing_zeros())
  claim every k in 0..64 {
    has_bit(open, k) == (has_bit(chosen[group], k) and k >= open.trailing_zeros())
  }

  (first, end) = (group * 64 + done, group * 64 + open.trailing_zeros())

  prove every lane in 0..chunk_size {
    reached(buckets_of(rows, lane), chosen, end) == reached(buckets_of(rows, lane), chosen, first)
  } by {
    none_is_open(buckets_of(rows, lane), chosen, first, end)
  }
}

proof fn counts_a_bucket(
  before: Counter,
  after: Counter,
  start: Counter,
  rows: [Row],
  chosen: BucketSet,
  bucket: Int,
) {
  require 0 <= bucket < rows.size,
    is_in(chosen, bucket),
    has_counted(before, start, rows, chosen, bucket)
  require every lane in 0..chunk_size {
    min(count_at(after, lane), met)
      == min(count_at(before, lane) + Int(is_in(rows[bucket], lane)), met)
  }

  claim has_counted(after, start, rows, chosen, bucket + 1)
}

spec fn is_covered(whole: BucketSet, some_of: BucketSet, rest: BucketSet) -> Bool {
  every bucket: Int {
    not is_in(whole, bucket) or is_in(some_of, bucket) or is_in(rest, bucket)
  }
}

proof fn counts_the_rest(rows: [Row], whole: BucketSet, some_of: BucketSet, rest: BucketSet) {
  require is_covered(whole, some_of, rest)
  claim every lane in 0..chunk_size {
    reached(buckets_of(rows, lane), whole, max_buckets)
      <= reached(buckets_of(rows, lane), some_of, max_buckets)
        + reached(buckets_of(rows, lane), rest, max_buckets)
  }
}

proof fn unused_add_nothing(chunk: Chunk, whole: BucketSet, some_of: BucketSet) {
  require every bucket: Int {
    is_in(some_of, bucket) == (is_in(whole, bucket) and is_in(chunk.used, bucket))
  }

  claim every lane in 0..chunk_size {
    reached(buckets_of(chunk.rows, lane), whole, max_buckets)
      == reached(buckets_of(chunk.rows, lane), some_of, max_buckets)
  }
}

// `open` has the chosen buckets of a group, from `done` on.
proof fn reaches_at_most_open(
  buckets: [Bool],
  chosen: BucketSet,
  group: Int,
  done: Int,
  open: u64,
) {
  require 0 <= group < max_buckets / 64, 0 <= done <= 64
  require every k in 0..64 {
    has_bit(open, k) == (has_bit(chosen[group], k) and k >= done)
  }

  decreases 64 - done
  claim reached(buckets, chosen, group * 64 + 64)
    <= reached(buckets, chosen, group * 64 + done) + open.count_ones()

  none_is_open(buckets, chosen, group * 64 + done, group * 64 + open.trailing_zeros())
  if open != 0 {
    reaches_at_most_open(buckets, chosen, group, open.trailing_zeros() + 1, open & (open - 1))
  }
}

proof fn reaches_at_most_all(buckets: [Bool], chosen: BucketSet) {
  claim reached(buckets, chosen, max_buckets) <= bits.count(chosen)

  reaches_at_most_open(buckets, chosen, 0, 0, chosen[0])
  reaches_at_most_open(buckets, chosen, 1, 0, chosen[1])
  reaches_at_most_open(buckets, chosen, 2, 0, chosen[2])
  reaches_at_most_open(buckets, chosen, 3, 0, chosen[3])
}

spec fn carry_into(bit: Int, counter: Counter, amount: Int, word: Int) -> u64 {
  require 0 <= word < row_words, bit <= counter_bits

  if bit <= 0 { return 0 }
  (digit, carry) = (counter[bit - 1][word], carry_into(bit - 1, counter, amount, word))
  if (amount >> (bit - 1)) & 1 == 1 { digit | carry } else { digit & carry }
}

proof fn carries_add_up(counter: Counter, amount: Int, lane: Int) {
  require 0 <= lane < chunk_size, 0 <= amount <= largest_need
  claim has_bit(
    carry_into(counter_bits, counter, amount, lane / 64) | counter[counter_bits][lane / 64],
    lane % 64,
  ) == (count_at(counter, lane) + amount >= met)
}
