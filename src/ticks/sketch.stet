// A quick test that rules out most of the stripes that can't start, without reading their
// placements. It never rules out one that can, so it only affects speed.
//
// Near the end of a tick, few links are left and few stripes fit them, so this sees every waiting
// stripe in every tick. It's therefore bit-sliced: a row has one bit for each of 512 stripes, and
// one operation on rows tests them all.

part proofs/sketch

import ../shared/bits { is_in }
import ../shared/cluster { Rack, nowhere }
import ./buckets { BucketSet, Buckets, max_buckets, no_buckets }
import ./steady { Steady }

// Even on idle links, a stripe's next repair needs at least this many of these racks to send.
pub data Sketch { senders: Int, racks: List<Rack> }

// What the links still offer in this tick.
pub data Supply {
  // A bit for each bucket in which some rack can send.
  open_buckets: BucketSet,
  // No repair can have more senders than this, unless it's `largest_need`.
  most_senders: Int,
}

pub spec fn Supply.is_open(self, bucket: Int) -> Bool { is_in(@open_buckets, bucket) }

pub spec fn Sketch.is_met_by(self, supply: Supply, buckets: Buckets) -> Bool {
  0 <= min(@senders, largest_need) <= supply.most_senders
    and @senders <= @racks.count(rack => supply.is_open(buckets.bucket_of(rack)))
}

pub const row_words = 8
pub const chunk_size = row_words * 64
pub type Row = [u64; row_words]

const empty_row: Row = [0; row_words]

// A need is kept as a counter that starts that far below `met`, so it's met when the top bit is
// set. A need that's too large for that is understated.
const counter_bits = 6
const met = 1 << counter_bits
pub const largest_need = met - 1
type Counter = [Row; counter_bits + 1]

// The needs for buckets, with the rows of these ones already added.
data HeadStart { buckets: BucketSet, counter: Counter }

// The sketches of `chunk_size` stripes, each of which is a lane.
pub type Chunk {
  // For each bucket, the stripes that have a rack in it.
  rows: List<Row>,
  // The rows of all other buckets are empty.
  used: BucketSet = no_buckets,
  sender_need: Counter = [empty_row; counter_bits + 1],
  // This is lower than the other if two of a stripe's racks are in one bucket.
  bucket_need: Counter = [empty_row; counter_bits + 1],
  // The steady buckets are added up once, and not in every test.
  steady: Steady = Steady(),
  head_start: HeadStart? = none,
}
  claim every bucket, row in @rows {
    is_in(@used, bucket) or every lane: Int { not is_in(row, lane) }
  }
  claim if @head_start is some(start) {
    has_counted(start.counter, @bucket_need, @rows, start.buckets, max_buckets)
  }

pub fn Chunk.new(rack_count: Size) -> Chunk {
  Chunk { rows: List.filled(min(rack_count, max_buckets), empty_row) }
}

// The lane has to be clear.
pub fn Chunk.set(edit self, lane: Size, sketch: Sketch, buckets: Buckets) {
  proved require lane < chunk_size

  claim every supply: Supply {
    if sketch.is_met_by(supply, buckets) { @lane(lane).admits(supply) }
  }

  claim every other in 0..chunk_size { other == lane or @lane(other) == (old self).lane(other) }

  @head_start = none
  var buckets_needed = sketch.senders
  for at, rack in sketch.racks {
    invariant every supply: Supply {
      sketch.racks[..at].count(one => supply.is_open(buckets.bucket_of(one)))
          - sketch.senders
          + buckets_needed
        <= reached(buckets_of(@rows, lane), supply.open_buckets, max_buckets)
    }

    spec before = @rows
    bucket = buckets.bucket_of(rack)
    bits.mark(edit @used, bucket, true)
    edit row = @rows[bucket]
    if bits.has(row, lane) { buckets_needed -= 1 }
    bits.mark(edit row, lane, true)
    proof one_more_bucket(buckets_of(before, lane), buckets_of(@rows, lane), bucket)
  }

  set_need(edit @sender_need, lane, sketch.senders)
  set_need(edit @bucket_need, lane, max(buckets_needed, 0))
}

// `racks` has to include those of the lane's sketch.
pub fn Chunk.clear(edit self, lane: Size, racks: [u16], buckets: Buckets) {
  claim every other in 0..chunk_size { other == lane or @lane(other) == (old self).lane(other) }

  @head_start = none
  for rack in racks {
    if rack != nowhere { bits.mark(edit @rows[buckets.bucket_of(rack)], lane, false) }
  }
}

fn set_need(edit counter: Counter, lane: Size, need: Int) {
  proved require lane < chunk_size

  claim if need >= 0 { count_at(counter, lane) == met - min(need, largest_need) }
  claim every other in 0..chunk_size {
    other == lane or count_at(counter, other) == count_at(old counter, other)
  }

  start = met - min(need, largest_need)
  for bit in 0..=counter_bits { bits.mark(edit counter[bit], lane, (start >> bit) & 1 == 1) }
}

inline fn Chunk.open_in(self, supply: Supply) -> BucketSet {
  bits.in_both(supply.open_buckets, @used)
}

// Makes `may_start` quicker, without changing its answer. Returns how many rows the two add up.
pub simd fn Chunk.prepare(edit self, supply: Supply) -> Int {
  claim every lane: Int { @lane(lane) == (old self).lane(lane) }

  open = @open_in(supply)
  @steady.note(open)
  buckets = @steady.buckets
  if @head_start is some(start) and start.buckets == buckets {
    return bits.count(bits.only_in_first(open, buckets))
  }

  @head_start = HeadStart { buckets, counter: add_rows(@bucket_need, @rows, buckets) }
  bits.count(open)
}

// Starts to load the rows that a test will read.
pub fn Chunk.prefetch(self, supply: Supply) {
  for group, word in bits.only_in_first(@open_in(supply), @steady.buckets) {
    var left = word
    while left != 0 {
      @rows.prefetch(group * 64 + left.trailing_zeros())
      left &= left - 1
    }
  }
}

// Returns the stripes whose needs the supply may meet.
pub simd fn Chunk.may_start(self, supply: Supply) -> Row {
  claim every lane in 0..chunk_size {
    if @lane(lane).admits(supply) { is_in(result, lane) }
  }

  open = @open_in(supply)
  proof unused_add_nothing(self, supply.open_buckets, open)
  passed = if @head_start is some(start) and bits.is_subset(start.buckets, open) {
    proof counts_the_rest(@rows, open, start.buckets, bits.only_in_first(open, start.buckets))
    met_by_rows(start.counter, @rows, bits.only_in_first(open, start.buckets))
  } else {
    met_by_rows(@bucket_need, @rows, open)
  }

  if bits.is_empty(passed) { return passed }
  bits.in_both(passed, met_by_constant(@sender_need, min(supply.most_senders, largest_need)))
}

// Returns the lanes whose top bit would be set after adding the rows of these buckets.
inline fn met_by_rows(counter: Counter, rows: [Row], chosen: BucketSet) -> Row {
  claim every lane in 0..chunk_size {
    if count_at(counter, lane) + reached(buckets_of(rows, lane), chosen, max_buckets) >= met {
      is_in(result, lane)
    }
  } by {
    reaches_at_most_all(buckets_of(rows, lane), chosen)
  }

  // A tick often ends with too few open for any stripe.
  most = bits.count(chosen)
  if most <= largest_need and bits.is_empty(met_by_constant(counter, most)) { return empty_row }
  add_rows(counter, rows, chosen)[counter_bits]
}

inline fn add_rows(start: Counter, rows: [Row], chosen: BucketSet) -> Counter {
  claim has_counted(result, start, rows, chosen, max_buckets)

  var counter = start
  for group, word in chosen {
    invariant has_counted(counter, start, rows, chosen, group * 64)

    var open = word
    proof skips_to_next(counter, start, rows, chosen, group, 0, open)
    while open != 0 {
      // Every chosen bucket before the next open one has been added.
      invariant has_counted(counter, start, rows, chosen, group * 64 + open.trailing_zeros())
      invariant every k in 0..64 {
        has_bit(open, k) == (has_bit(word, k) and k >= open.trailing_zeros())
      }

      spec (before, next) = (counter, open.trailing_zeros())
      proof bits.lowest_bit(open)
      increment(edit counter, rows[group * 64 + open.trailing_zeros()])
      open &= open - 1
      proof counts_a_bucket(before, counter, start, rows, chosen, group * 64 + next)
      proof skips_to_next(counter, start, rows, chosen, group, next + 1, open)
    }
  }

  counter
}

// Returns the lanes whose top bit would be set after adding the amount.
inline fn met_by_constant(counter: Counter, amount: Int) -> Row {
  claim every lane in 0..chunk_size {
    if 0 <= amount <= largest_need {
      is_in(result, lane) == (count_at(counter, lane) + amount >= met)
    }
  } by {
    carries_add_up(counter, amount, lane)
  }

  var carry = empty_row
  for bit in 0..counter_bits {
    addend = if (amount >> bit) & 1 == 1 { u64.max_value() } else { 0 }
    for word in 0..row_words {
      invariant every other in 0..row_words {
        carry[other] == carry_into(if other < word { bit + 1 } else { bit }, counter, amount, other)
      }

      carry[word] =
        (counter[bit][word] & carry[word]) | (addend & (counter[bit][word] | carry[word]))
    }
  }

  for word in 0..row_words { carry[word] |= counter[counter_bits][word] }
  carry
}

// Adds 1 in the given lanes. A top bit stays set.
inline fn increment(edit counter: Counter, lanes: Row) {
  claim every lane in 0..chunk_size {
    min(count_at(counter, lane), met)
      == min(count_at(old counter, lane) + Int(is_in(lanes, lane)), met)
  }

  var carry = lanes
  for bit in 0..counter_bits {
    for word in 0..row_words {
      before = counter[bit][word]
      counter[bit][word] = before ^ carry[word]
      carry[word] &= before
    }
  }

  for word in 0..row_words { counter[counter_bits][word] |= carry[word] }
}
