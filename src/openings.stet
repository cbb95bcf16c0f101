// Finds the next tick in which a stripe may be able to start. It never passes over one in which the
// stripe can, so it only affects speed.
//
// It keeps a few facts about each tick as bits, such as that a rack can still send. A row has one
// fact for 512 ticks, so a few operations on the rows of a stripe's racks test all of those ticks.
// A summary has the same rows with a bit for every 64 ticks, which is set if any of theirs is.
import masks
import cpu/simd512
import ./frames { lane_count }
import ./shape { Rules, Shape, unreadable }

const row_words = 8
const row_size = 64 * row_words
type Row = [u64; row_words]

pub const max_ticks = 64 * row_size

// What a stripe needs from a tick.
pub data Needs {
  // Enough of its shards have to be in racks that can send, or in the destination. This is the most
  // that a destination could hold, which matters if it's *silent*, meaning that it can't send.
  most_at_home: u8 = 0,
  fewest_senders: u8 = 0,
}

// No repair of any stripe has fewer than `fewest_senders`.
pub inline fn Needs.of(shape: Shape, rules: Rules, fewest_senders: u8) -> Needs {
  present = masks.bitmask_x16(k => shape.place[k] < unreadable)
  firsts = masks.bitmask_x16(k => shape.place[k] == 0)
  var at_home = min(shape.with_room.count_ones(), Int(rules.rack_limit) - 1)
  while at_home > 1 and homes_with(shape, u8(at_home)) == 0 { at_home -= 1 }
  from_afar = max(Int(rules.data_shards) - at_home, 0)
  Needs {
    most_at_home: u8(at_home),
    fewest_senders: u8(max(from_afar - (present & ~firsts).count_ones(), Int(fewest_senders))),
  }
}

// Returns the lanes whose racks have room, and this many shards.
inline fn homes_with(shape: Shape, shards: u8) -> u16 {
  shape.with_room & masks.bitmask_x16(k => shape.readable[k] == shards)
}

// How the facts are numbered. First there's one for each rack, which says that it can send. Then
// there's one for each number of senders, which says that some repair could have so many. Last, for
// each such number and each rack, one says that the rack is silent and can receive from so many.
data Facts {
  // This counts the one that stands for no rack.
  racks: Int where 1 <= it <= 4096,
  data_shards: u8 where 1 <= it < lane_count,
  width: Int,
  // The last kind are only kept for numbers from this one up to `data_shards`.
  first_silent: u8,
}

inline fn Facts.reach(self, senders: u8) -> Int { @racks + senders }

inline fn Facts.silent(self, senders: u8, rack: Int) -> Int {
  @racks + lane_count + (Int(senders) - @first_silent) * @racks + rack
}

pub type Openings {
  facts: Facts,
  // The facts of a tick in which nothing has started.
  idle: List<Bool>,
  summary: List<Row>,
  // A row for each fact about the first 512 ticks, then for the next 512, and so on.
  rows: List<Row> = [],
  row_count: Int = 0,
}

// No stripe will need fewer than `fewest_senders`.
pub fn Openings.new(rules: Rules, fewest_senders: u8, idle_frame: [u32]) -> Openings {
  format = rules.format
  data_shards = u8(rules.data_shards)
  first_silent = if rules.rack_limit > 1 { fewest_senders } else { data_shards }
  facts = Facts { racks: format.rack_count + 1, data_shards, width: rules.width, first_silent }
  var idle = idle_frame[..facts.racks].map(key => key >= format.unit())
  idle.grow_by(lane_count, true)
  for senders in first_silent..data_shards {
    for rack in 0..facts.racks {
      idle.push(not idle[rack] and idle_frame[format.stride + rack] > u32(senders) * format.unit())
    }
  }

  Openings { facts, summary: List.filled(idle.size, [0; row_words]), idle }
}

// In rows.
pub fn Openings.size(self) -> Int { @summary.size + @rows.size }

pub fn Openings.extend_to(edit self, tick: Int) {
  while @row_count <= tick / row_size {
    for fact, holds in @idle {
      word = if holds { u64.max_value() } else { 0 }
      @rows.push([word; row_words])
      @summary[fact][@row_count / 8] |= (word & 0xFF) << (@row_count % 8 * 8)
    }

    @row_count += 1
  }
}

pub inline fn Openings.close_uplink(edit self, tick: Size, rack: Int) { @clear(tick, rack) }

// A tick's reach is the most senders that a repair could still have. It starts at 15.
pub fn Openings.lower_reach(edit self, tick: Size, before: u8, after: u8) {
  for senders in after..before { @clear(tick, @facts.reach(senders + 1)) }
}

// A rack that's just fallen silent can receive from this many senders.
pub inline fn Openings.note_silent(edit self, tick: Size, rack: Int, spare_down: u32) {
  var senders = @facts.first_silent
  while senders < @facts.data_shards and senders <= spare_down {
    @set(tick, @facts.silent(senders, rack))
    senders += 1
  }
}

// Call this whenever a silent rack receives.
pub inline fn Openings.lower_silent(edit self, tick: Size, rack: Int, spare_down: u32) {
  var senders = @facts.data_shards
  while senders > @facts.first_silent and senders - 1 > spare_down {
    senders -= 1
    @clear(tick, @facts.silent(senders, rack))
  }
}

fn Openings.clear(edit self, tick: Size, fact: Int) {
  edit word = @rows[tick / row_size * @idle.size + fact][tick / 64 % row_words]
  word &= ~(u64(1) << (tick % 64))
  @summary[fact][tick / 64 / 64] &= ~(u64(word == 0) << (tick / 64 % 64))
}

fn Openings.set(edit self, tick: Size, fact: Int) {
  @rows[tick / row_size * @idle.size + fact][tick / 64 % row_words] |= u64(1) << (tick % 64)
  @summary[fact][tick / 64 / 64] |= u64(1) << (tick / 64 % 64)
}

// Returns the first tick from `start` on that may meet the needs, or `max_ticks`.
pub simd fn Openings.first_from(self, start: Size, shape: Shape, needs: Needs) -> Size {
  simd512.enable()
  var row = start / row_size, promising = u64.max_value()
  if row + 2 < @row_count {
    promising = nonzero_bytes(bits_from(@facts.meet(@summary, shape, needs), start / 64))
  }

  while row < @row_count {
    row += (promising >> row).trailing_zeros()
    tick = @first_in_row(max(start, row * row_size), shape, needs)
    if tick < max_ticks { return tick }
    row += 1
  }

  max_ticks
}

// The same, but it stops at `next_row(start)`.
pub simd fn Openings.first_in_row(self, start: Size, shape: Shape, needs: Needs) -> Size {
  simd512.enable()
  row = start / row_size
  if row >= @row_count { return max_ticks }

  met = bits_from(@facts.meet(@rows.chunk(row, @idle.size), shape, needs), start % row_size)
  words = nonzero_words(met)
  if words == 0 { return max_ticks }
  word = words.trailing_zeros()

  // Reading one word of a whole row's upper half would stall.
  var halves = [[u64(0); 4]; 2]
  for k in 0..4 { halves[0][k] = met[k] }
  for k in 0..4 { halves[1][k] = met[4 + k] }
  row * row_size + word * 64 + halves[word / 4][word % 4].trailing_zeros()
}

pub inline fn next_row(tick: Size) -> Size { (tick / row_size + 1) * row_size }

inline fn Facts.meet(self, rows: [Row], shape: Shape, needs: Needs) -> Row {
  var allowed = rows[@reach(needs.fewest_senders)], vital = shape.vital
  while vital != 0 {
    sends = rows[shape.racks[vital.trailing_zeros()]]
    for k in 0..row_words { allowed[k] &= sends[k] }
    vital &= vital - 1
  }

  if shape.is_forced { return allowed }

  // The count of the first 15 lanes is added up in binary, and the last is carried in below.
  nothing: Row = [0; row_words]
  (a1, a2) = add_lanes(rows, shape, 0)
  (b1, b2) = add_lanes(rows, shape, 3)
  (c1, c2) = add_lanes(rows, shape, 6)
  (d1, d2) = if @width > 9 { add_lanes(rows, shape, 9) } else { (nothing, nothing) }
  (e1, e2) = if @width > 12 { add_lanes(rows, shape, 12) } else { (nothing, nothing) }
  (f1, f2) = add(a1, b1, c1)
  (ones, g2) = add(f1, d1, e1)
  (h2, h4) = add(a2, b2, c2)
  (i2, i4) = add(d2, e2, f2)
  (twos, j4) = add(g2, h2, i2)
  (fours, eights) = add(h4, i4, j4)
  count = [ones, twos, fours, eights]
  last = rows[shape.racks[15]]

  var met = is_at_least(count, last, @data_shards)
  for k in 0..row_words { met[k] &= allowed[k] }

  var at_home = needs.most_at_home
  while at_home > 0 {
    var nearly = is_at_least(count, last, @data_shards - min(at_home, @data_shards))
    for k in 0..row_words { nearly[k] &= allowed[k] & ~met[k] }
    if nonzero_words(nearly) == 0 { break }

    silent = rows[@silent(needs.fewest_senders, 0)..]
    var homes = homes_with(shape, at_home)
    while homes != 0 {
      receives = silent[shape.racks[homes.trailing_zeros()]]
      for k in 0..row_words { met[k] |= nearly[k] & receives[k] }
      homes &= homes - 1
    }

    at_home -= 1
  }

  met
}

inline fn add_lanes(rows: [Row], shape: Shape, first: Int) -> (Row, Row) {
  add(rows[shape.racks[first]], rows[shape.racks[first + 1]], rows[shape.racks[first + 2]])
}

// Returns the sums and the carries.
inline fn add(a: Row, b: Row, c: Row) -> (Row, Row) {
  var sum = a, carry = a
  for k in 0..row_words {
    sum[k] = a[k] ^ b[k] ^ c[k]
    carry[k] = (a[k] & b[k]) | (c[k] & (a[k] ^ b[k]))
  }

  (sum, carry)
}

// Adds what the least count lacks of 16, and returns the carries out of the top.
inline fn is_at_least(count: [Row; 4], last: Row, least: u8) -> Row {
  addend = addends[least]
  var carry = last
  for bit in 0..4 {
    for k in 0..row_words {
      carry[k] = (count[bit][k] & carry[k]) | (addend[bit] & (count[bit][k] ^ carry[k]))
    }
  }

  for k in 0..row_words { carry[k] |= addend[4] }
  carry
}

// For each n, the five bits of 16 - n, each spread over a word.
const addends: [[u64; 5]; lane_count] = list_addends()

fn list_addends() -> [[u64; 5]; lane_count] {
  var list = [[u64(0); 5]; lane_count]
  for least in 0..lane_count {
    for bit in 0..5 {
      list[least][bit] = u64.wrap(-(((lane_count - least) >> bit) & 1))
    }
  }

  list
}

inline fn bits_from(row: Row, start: Size) -> Row {
  var kept = row
  partial = u64.max_value() <<% (start % 64)
  for k in 0..row_words {
    kept[k] = if k > start / 64 { row[k] } else if k == start / 64 { row[k] & partial } else { 0 }
  }

  kept
}

inline fn nonzero_words(row: Row) -> u64 {
  var words = u64(0)
  for k in 0..row_words {
    words |= if row[k] != 0 { u64(1) << k } else { 0 }
  }

  words
}

inline fn nonzero_bytes(row: Row) -> u64 {
  var bytes = [u8(0); 64]
  for k in 0..row_words { bytes.store_le64(8 * k, row[k]) }
  masks.bitmask_x64(k => bytes[k] != 0)
}
