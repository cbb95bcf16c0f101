// Finds the next tick in which a stripe may be able to start. It never passes over one in which the
// stripe can, so it only affects speed.
//
// It keeps a few facts about each tick as bits, such as that a rack can still send. A row has one
// fact for 512 ticks, so a few operations on the rows of a stripe's racks test all of those ticks.
// A summary has the same rows with a bit for every 64 ticks, which is set if any of theirs is.
import masks
import ./frames { Lanes, lane_count }

const row_words = 8
const row_size = 64 * row_words
type Row = [u64; row_words]

pub const max_ticks = 64 * row_size

// How many senders a repair could still have in a tick.
pub data Reach {
  // With the best destination, and with the best of those that can't send.
  any_rack: u8 = lane_count - 1,
  silent_rack: u8 = lane_count - 1,
}

// What a stripe needs from a tick.
pub data Needs {
  racks: Lanes,
  // This many of its shards have to be in racks that can send. If the destination is a holder that
  // can't, then `fewest_shards` may do.
  shards: u32,
  fewest_shards: u32,
  fewest_senders: u32,
  // The lanes whose racks it can't do without.
  vital: u16,
}

pub type Openings {
  // The facts of a tick in which nothing has started. First there's one for each rack's uplink, and
  // then two for each number of senders, which say whether that's within each kind of reach.
  idle: List<Bool>,
  summary: List<Row>,
  // A row for each fact about the first 512 ticks, then for the next 512, and so on.
  rows: List<Row> = [],
  row_count: Int = 0,
}

pub fn Openings.new(can_send: [Bool]) -> Openings {
  idle = can_send + List.filled(2 * lane_count, true)
  Openings { summary: List.filled(idle.size, [0; row_words]), idle }
}

pub fn Openings.extend_to(edit self, tick: Int) {
  while @row_count <= tick / row_size {
    for fact, holds in @idle {
      word = if holds { u64.max_value() } else { 0 }
      @rows.push([word; row_words])
      @summary[fact][@row_count / 8] |= (word & 0xFF) << (@row_count % 8 * 8)
    }

    @row_count += 1
  }
}

pub inline fn Openings.close_uplink(edit self, tick: Size, rack: Int) { @clear(tick, rack) }

pub fn Openings.change_reach(edit self, tick: Size, before: Reach, after: Reach) {
  first = @idle.size - 2 * lane_count
  for n in after.any_rack..before.any_rack { @clear(tick, first + 2 * Int(n) + 2) }
  for n in after.silent_rack..before.silent_rack { @clear(tick, first + 2 * Int(n) + 3) }
  for n in before.silent_rack..after.silent_rack { @set(tick, first + 2 * Int(n) + 3) }
}

inline fn Openings.clear(edit self, tick: Size, fact: Int) {
  edit word = @rows[tick / row_size * @idle.size + fact][tick / 64 % row_words]
  word &= ~(u64(1) << (tick % 64))
  if word == 0 {
    @summary[fact][tick / 64 / 64] &= ~(u64(1) << (tick / 64 % 64))
  }
}

fn Openings.set(edit self, tick: Size, fact: Int) {
  @rows[tick / row_size * @idle.size + fact][tick / 64 % row_words] |= u64(1) << (tick % 64)
  @summary[fact][tick / 64 / 64] |= u64(1) << (tick / 64 % 64)
}

// Returns the first tick from `start` on that may meet the needs, or `max_ticks`.
pub inline fn Openings.first_from(self, start: Size, needs: Needs) -> Size {
  facts = @idle.size
  var row = start / row_size, promising = u64.max_value()
  if row + 2 < @row_count {
    promising = nonzero_bytes(bits_from(meets(@summary, needs), start / 64))
  }

  loop {
    row += (promising >> row).trailing_zeros()
    if row >= @row_count { return max_ticks }

    first = row * row_size
    met = bits_from(meets(@rows[row * facts..(row + 1) * facts], needs), max(start - first, 0))
    words = nonzero_words(met)
    if words != 0 {
      word = words.trailing_zeros()
      return first + word * 64 + met[word].trailing_zeros()
    }

    row += 1
    if row >= @row_count { return max_ticks }
  }
}

inline fn meets(rows: [Row], needs: Needs) -> Row {
  racks = needs.racks

  // The count of the first 15 lanes is added up in binary, and the last is carried in below.
  (a1, a2) = add(rows[racks[0]], rows[racks[1]], rows[racks[2]])
  (b1, b2) = add(rows[racks[3]], rows[racks[4]], rows[racks[5]])
  (c1, c2) = add(rows[racks[6]], rows[racks[7]], rows[racks[8]])
  (d1, d2) = add(rows[racks[9]], rows[racks[10]], rows[racks[11]])
  (e1, e2) = add(rows[racks[12]], rows[racks[13]], rows[racks[14]])
  (f1, f2) = add(a1, b1, c1)
  (ones, g2) = add(f1, d1, e1)
  (h2, h4) = add(a2, b2, c2)
  (i2, i4) = add(d2, e2, f2)
  (twos, j4) = add(g2, h2, i2)
  (fours, eights) = add(h4, i4, j4)
  count = [ones, twos, fours, eights]
  last = rows[racks[15]]

  reach = rows.size - 2 * lane_count + 2 * Int(needs.fewest_senders)
  var met = is_at_least(count, last, needs.shards)
  any_rack = rows[reach]
  for k in 0..row_words { met[k] &= any_rack[k] }
  if needs.fewest_shards < needs.shards {
    with_home = is_at_least(count, last, needs.fewest_shards)
    silent_rack = rows[reach + 1]
    for k in 0..row_words { met[k] |= with_home[k] & silent_rack[k] }

    var vital = needs.vital
    while vital != 0 {
      sends = rows[racks[vital.trailing_zeros()]]
      for k in 0..row_words { met[k] &= sends[k] }
      vital &= vital - 1
    }
  }

  met
}

// Returns the sums and the carries.
inline fn add(a: Row, b: Row, c: Row) -> (Row, Row) {
  var sum = a, carry = a
  for k in 0..row_words {
    sum[k] = a[k] ^ b[k] ^ c[k]
    carry[k] = (a[k] & b[k]) | (c[k] & (a[k] ^ b[k]))
  }

  (sum, carry)
}

// Adds what the least count lacks of 16, and returns the carries out of the top.
inline fn is_at_least(count: [Row; 4], last: Row, least: u32) -> Row {
  addend = lane_count - Int(least)
  var carry = last
  for bit in 0..4 {
    digit = u64.wrap(-((addend >> bit) & 1))
    for k in 0..row_words {
      carry[k] = (count[bit][k] & carry[k]) | (digit & (count[bit][k] ^ carry[k]))
    }
  }

  always = u64.wrap(-(addend >> 4))
  for k in 0..row_words { carry[k] |= always }
  carry
}

inline fn bits_from(row: Row, start: Size) -> Row {
  var kept = row
  partial = u64.max_value() <<% (start % 64)
  for k in 0..row_words {
    kept[k] = if k > start / 64 { row[k] } else if k == start / 64 { row[k] & partial } else { 0 }
  }

  kept
}

inline fn nonzero_words(row: Row) -> u64 {
  var words = u64(0)
  for k in 0..row_words {
    words |= if row[k] != 0 { u64(1) << k } else { 0 }
  }

  words
}

inline fn nonzero_bytes(row: Row) -> u64 {
  var bytes = [u8(0); 64]
  for k in 0..row_words { bytes.store_le64(8 * k, row[k]) }
  masks.bitmask_x64(k => bytes[k] != 0)
}
