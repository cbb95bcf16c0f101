part of sketch

// What a chunk has of one stripe's sketch.
pub spec data Lane { buckets: List<Bool>, sender_count: Int, bucket_count: Int }

pub spec fn Chunk.lane(self, lane: Int) -> Lane {
  Lane {
    buckets: buckets_of(@rows, lane),
    sender_count: count_at(@sender_need, lane),
    bucket_count: count_at(@bucket_need, lane),
  }
}

pub spec fn Lane.admits(self, supply: Supply) -> Bool {
  supply.most_senders >= 0
    and @sender_count + min(supply.most_senders, largest_need) >= met
    and @bucket_count + reached(@buckets, supply, max_buckets) >= met
}

spec fn buckets_of(rows: [Row], lane: Int) -> List<Bool> { rows.map(row => is_in(row, lane)) }

spec fn count_at(counter: Counter, lane: Int) -> Int {
  Int(is_in(counter[0], lane))
    + 2 * Int(is_in(counter[1], lane))
    + 4 * Int(is_in(counter[2], lane))
    + 8 * Int(is_in(counter[3], lane))
    + 16 * Int(is_in(counter[4], lane))
    + 32 * Int(is_in(counter[5], lane))
    + 64 * Int(is_in(counter[6], lane))
}

// How many of a stripe's buckets below `end` are open.
spec fn reached(buckets: [Bool], supply: Supply, end: Int) -> Int {
  claim result >= 0

  if end <= 0 { return 0 }
  reached(buckets, supply, end - 1) + Int(supply.is_open(end - 1) and buckets.get(end - 1) == true)
}

proof fn one_more_bucket(before: [Bool], after: [Bool], bucket: Int) {
  require before.size == after.size, 0 <= bucket < min(after.size, max_buckets)
  require every other, has in after { has == (before[other] or other == bucket) }
  claim every supply: Supply {
    reached(after, supply, max_buckets)
      == reached(before, supply, max_buckets) + Int(supply.is_open(bucket) and not before[bucket])
  }
}

spec fn has_counted(counter: Counter, chunk: Chunk, supply: Supply, end: Int) -> Bool {
  every lane in 0..chunk_size {
    min(count_at(counter, lane), met) == min(
      count_at(chunk.bucket_need, lane) + reached(buckets_of(chunk.rows, lane), supply, end),
      met,
    )
  }
}

pub proof fn lowest_bit(bits: u64) {
  require bits != 0
  claim bits.trailing_zeros() < 64 and has_bit(bits, bits.trailing_zeros())
  claim every k in 0..64 { k >= bits.trailing_zeros() or not has_bit(bits, k) }
  claim every k in 0..64 {
    has_bit(bits & (bits - 1), k) == (has_bit(bits, k) and k != bits.trailing_zeros())
  }
}

proof fn none_is_open(buckets: [Bool], supply: Supply, start: Int, end: Int) {
  require 0 <= start <= end, every bucket in start..end { not supply.is_open(bucket) }
  decreases end
  claim reached(buckets, supply, end) == reached(buckets, supply, start)

  if start < end { none_is_open(buckets, supply, start, end - 1) }
}

proof fn skips_to_next(
  counter: Counter,
  chunk: Chunk,
  supply: Supply,
  group: Int,
  done: Int,
  open: u64,
) {
  require 0 <= group < max_buckets / 64,
    0 <= done <= 64,
    has_counted(counter, chunk, supply, group * 64 + done)
  require every k in 0..64 {
    has_bit(open, k) == (has_bit(supply.open_buckets[group], k) and k >= done)
  }

  claim has_counted(counter, chunk, supply, group * 64 + open.trailing_zeros())
  claim every k in 0..64 {
    has_bit(open, k) == (has_bit(supply.open_buckets[group], k) and k >= open.trailing_zeros())
  }

  (start, end) = (group * 64 + done, group * 64 + open.trailing_zeros())

  prove every lane in 0..chunk_size {
    reached(buckets_of(chunk.rows, lane), supply, end)
      == reached(buckets_of(chunk.rows, lane), supply, start)
  } by {
    none_is_open(buckets_of(chunk.rows, lane), supply, start, end)
  }
}

proof fn counts_a_bucket(
  before: Counter,
  after: Counter,
  chunk: Chunk,
  supply: Supply,
  bucket: Int,
) {
  require 0 <= bucket < chunk.rows.size,
    supply.is_open(bucket),
    has_counted(before, chunk, supply, bucket)
  require every lane in 0..chunk_size {
    min(count_at(after, lane), met)
      == min(count_at(before, lane) + Int(is_in(chunk.rows[bucket], lane)), met)
  }

  claim has_counted(after, chunk, supply, bucket + 1)
}

spec fn carry_into(bit: Int, counter: Counter, amount: Int, word: Int) -> u64 {
  require 0 <= word < row_words, bit <= counter_bits

  if bit <= 0 { return 0 }
  (digit, carry) = (counter[bit - 1][word], carry_into(bit - 1, counter, amount, word))
  if (amount >> (bit - 1)) & 1 == 1 { digit | carry } else { digit & carry }
}

proof fn carries_add_up(counter: Counter, amount: Int, lane: Int) {
  require 0 <= lane < chunk_size, 0 <= amount <= largest_need
  claim has_bit(
    carry_into(counter_bits, counter, amount, lane / 64) | counter[counter_bits][lane / 64],
    lane % 64,
  ) == (count_at(counter, lane) + amount >= met)
}
