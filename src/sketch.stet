// A quick test that rules out most of the stripes that can't start, without reading their
// placements. It never rules out one that can, so it only affects speed.
//
// Near the end of a tick, few links are left and few stripes fit them, so this sees every waiting
// stripe in every tick. It's therefore bit-sliced: a row has one bit for each of 512 stripes, and
// one operation on rows tests them all.
import ./placement { Rack }

// Racks are folded into 64 buckets, which keeps a sketch to about nine bytes.
pub const bucket_count = 64

pub fn bucket_of(rack: Rack) -> Int { Int(rack) % bucket_count }

// What a stripe's next repair needs, even when every link is idle.
pub data Sketch {
  // The buckets that hold its shards.
  buckets: u64,
  fewest_senders: Int,
  // The senders have to come from at least this many buckets.
  fewest_buckets: Int,
}

// What the links still offer in this tick.
pub data Supply {
  // The buckets in which some rack can send.
  open_buckets: u64,
  // No repair can have more senders than this, unless it's `largest_need`.
  most_senders: Int,
}

pub const row_words = 8
pub const chunk_size = row_words * 64
pub type Row = [u64; row_words]

// A need is kept as a counter that starts that far below 16, so it's met when the top bit is set.
// A need that's too large for that is understated.
const counter_bits = 4
pub const largest_need = (1 << counter_bits) - 1
type Counter = [Row; counter_bits + 1]

// The sketches of `chunk_size` stripes.
pub type Chunk {
  buckets: [Row; bucket_count] = [[0; row_words]; bucket_count],
  sender_need: Counter = [[0; row_words]; counter_bits + 1],
  bucket_need: Counter = [[0; row_words]; counter_bits + 1],
}

pub fn Chunk.new() -> Chunk { Chunk {} }

pub fn Chunk.set(edit self, lane: Int, sketch: Sketch) {
  write_lane(edit @buckets, lane, sketch.buckets)
  write_lane(edit @sender_need, lane, counter_for(sketch.fewest_senders))
  write_lane(edit @bucket_need, lane, counter_for(sketch.fewest_buckets))
}

fn counter_for(need: Int) -> u64 { u64(largest_need + 1 - min(need, largest_need)) }

// Puts each bit of the value in its own row.
inline fn write_lane(edit rows: [Row], lane: Int, value: u64) {
  require 0 <= lane < chunk_size, rows.size <= 64

  (word, bit) = (lane / 64, lane % 64)
  for at in 0..rows.size {
    rows[at][word] = (rows[at][word] & ~(u64(1) << bit)) | (((value >> at) & 1) << bit)
  }
}

// Returns the stripes whose needs the supply may meet.
pub simd fn Chunk.may_start(self, supply: Supply) -> Row {
  var passed = met_by_constant(@sender_need, min(supply.most_senders, largest_need))
  if is_empty(passed) { return passed }

  var counter = @bucket_need, open = supply.open_buckets
  while open != 0 {
    increment(edit counter, @buckets[open.trailing_zeros()])
    open &= open - 1
  }

  for word in 0..row_words { passed[word] &= counter[counter_bits][word] }
  passed
}

pub inline fn is_empty(row: Row) -> Bool {
  var bits = u64(0)
  for word in 0..row_words { bits |= row[word] }
  bits == 0
}

// Returns the lanes whose top bit would be set after adding the amount.
inline fn met_by_constant(counter: Counter, amount: Int) -> Row {
  var carry = [u64(0); row_words]
  for bit in 0..counter_bits {
    addend = if (amount >> bit) & 1 == 1 { u64.max_value() } else { 0 }
    for word in 0..row_words {
      carry[word] =
        (counter[bit][word] & carry[word]) | (addend & (counter[bit][word] | carry[word]))
    }
  }

  for word in 0..row_words { carry[word] |= counter[counter_bits][word] }
  carry
}

// Adds 1 in the given lanes. A top bit stays set.
inline fn increment(edit counter: Counter, lanes: Row) {
  var carry = lanes
  for bit in 0..counter_bits {
    for word in 0..row_words {
      before = counter[bit][word]
      counter[bit][word] = before ^ carry[word]
      carry[word] &= before
    }
  }

  for word in 0..row_words { counter[counter_bits][word] |= carry[word] }
}
