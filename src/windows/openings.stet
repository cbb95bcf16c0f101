// Finds the next tick in which a stripe may be able to start. It never passes over one in which the
// stripe can, so it only affects speed.
//
// It keeps a few facts about each tick as bits, such as that a rack can still send. A row has one
// fact for 512 ticks, so a few operations on the rows of a stripe's racks test all of those ticks.
// A summary has the same rows with a bit for every 64 ticks, which is set if any of theirs is.
part proofs/openings

import masks
import cpu/simd512
import ../shared/vectors { Racks, lane_count }
import ./counting { count_lanes }
import ./frames { Format }
import ./shape { Rules, Shape, held_in, unreadable }
import ./vector_planner
import ./ways { Way }

const row_words = 8
const row_size = 64 * row_words
type Row = [u64; row_words]

pub const max_ticks = 64 * row_size

// What a stripe needs from a tick.
pub data Needs {
  // Enough of its shards have to be in racks that can send, or in the destination. This is the most
  // that a destination could hold, which matters if it's *silent*, meaning that it can't send.
  most_at_home: u8 = 0,
  fewest_senders: u8 = 0,
}

// No way of repairing the stripe has fewer senders.
pub spec fn takes_senders(rules: Rules, racks: Racks, fewest: Int) -> Bool {
  every way: Way { not way.suits(rules, racks, 0) or way.senders.size >= fewest }
}

// The stripe really does need this, and the openings have the facts to test it.
pub spec fn Needs.is_sound(self, rules: Rules, shape: Shape, fewest_of_all: Int) -> Bool {
  fewest_of_all <= @fewest_senders <= rules.data_shards
    and takes_senders(rules, shape.racks, @fewest_senders)
    and every k in 0..lane_count {
      not has_bit(shape.with_room, k)
        or shape.readable[k] <= @most_at_home and @fewest_senders < rules.data_shards
    }
}

// No repair of any stripe has fewer than `fewest_senders`.
pub inline fn Needs.of(shape: Shape, rules: Rules, fewest_senders: u8) -> Needs {
  proved require shape.is_sound(rules)
    and shape.is_settled(rules)
    and takes_senders(rules, shape.racks, fewest_senders)
  proved require fewest_senders <= rules.data_shards - Int(rules.rack_limit > 1)
  claim result.is_sound(rules, shape, fewest_senders)

  present = masks.bitmask_x16(k => shape.place[k] < unreadable)
  firsts = masks.bitmask_x16(k => shape.place[k] == 0)
  var at_home = min(shape.with_room.count_ones(), Int(rules.rack_limit) - 1)
  proof homes_are_small(rules, shape)
  while at_home > 1 and homes_with(shape, u8(at_home)) == 0 { at_home -= 1 }

  proof senders_bring_their_racks(rules, shape, at_home, present & ~firsts)
  from_afar = max(Int(rules.data_shards) - at_home, 0)
  Needs {
    most_at_home: u8(at_home),
    fewest_senders: u8(max(from_afar - (present & ~firsts).count_ones(), Int(fewest_senders))),
  }
}

// Returns the lanes whose racks have room, and this many shards.
inline fn homes_with(shape: Shape, shards: u8) -> u16 {
  claim every k in 0..lane_count {
    has_bit(result, k) == (has_bit(shape.with_room, k) and shape.readable[k] == shards)
  }

  shape.with_room & masks.bitmask_x16(k => shape.readable[k] == shards)
}

// How the facts are numbered. First there's one for each rack, which says that it can send. Then
// there's one for each number of senders, which says that some repair could have so many. Last, for
// each such number and each rack, one says that the rack is silent and can receive from so many.
data Facts {
  // This counts the one that stands for no rack.
  racks: Int where 1 <= it <= 4096,
  data_shards: u8 where 1 <= it < lane_count,
  width: Int,
  // The last kind are only kept for numbers from this one up to `data_shards`.
  first_silent: u8,
} where first_silent <= data_shards

inline fn Facts.reach(self, senders: u8) -> Int { @racks + senders }

inline fn Facts.silent(self, senders: u8, rack: Int) -> Int {
  @racks + lane_count + (Int(senders) - @first_silent) * @racks + rack
}

pub type Openings {
  facts: Facts,
  // The facts of a tick in which nothing has started.
  idle: List<Bool>,
  summary: List<Row>,
  // A row for each fact about the first 512 ticks, then for the next 512, and so on.
  rows: List<Row> = [],
  row_count: Int = 0,
}
  claim @idle.size == @facts.count() and @summary.size == @idle.size
  claim 0 <= @row_count <= max_ticks / row_size and @rows.size == @row_count * @idle.size
  claim every tick in 0..@row_count * row_size {
    every fact in 0..@idle.size { not @holds(tick, fact) or has(@summary[fact], tick / 64) }
  }

// Whether the facts say that the stripe can't start in the tick.
pub spec fn Openings.rules_out(self, tick: Int, shape: Shape, needs: Needs) -> Bool {
  not @facts.is_met(@rows_for(tick), tick % row_size, shape, needs)
}

pub spec fn Openings.tick_count(self) -> Int { @row_count * row_size }

pub spec fn Openings.is_for(self, rules: Rules, fewest_senders: Int) -> Bool {
  @facts.racks == rules.format.rack_count + 1
    and @facts.data_shards == rules.data_shards
    and @facts.width == rules.width
    and (rules.rack_limit == 1 or @facts.first_silent == fewest_senders)
}

// The three kinds of fact. One that isn't kept counts as holding.
pub spec fn Openings.sends(self, tick: Int, rack: Int) -> Bool {
  not (0 <= rack < @facts.racks) or @holds(tick, rack)
}

pub spec fn Openings.reaches(self, tick: Int, senders: Int) -> Bool {
  not (0 <= senders < lane_count) or @holds(tick, @facts.racks + senders)
}

pub spec fn Openings.hears(self, tick: Int, rack: Int, senders: Int) -> Bool {
  not (@facts.first_silent <= senders < @facts.data_shards and 0 <= rack < @facts.racks)
    or @holds(tick, @facts.silent_fact(senders, rack))
}

// The facts of a tick that are given up: one uplink or all, or the numbers of senders above the
// most.
pub spec type Loss =
  | nothing
  | uplink(tick: Int, rack: Int)
  | uplinks(tick: Int)
  | reach(tick: Int, most: Int)
  | hearing(tick: Int, rack: Int, most: Int)

// Every other fact that held still does.
pub spec fn Openings.keeps(self, before: Openings, loss: Loss) -> Bool {
  @facts == before.facts and every at: Size {
    (every rack in 0..@facts.racks {
      if before.sends(at, rack) {
        @sends(at, rack) or loss == :uplink(at, rack) or loss == :uplinks(at)
      }
    })
      and (every n in 0..lane_count {
        if before.reaches(at, n) {
          @reaches(at, n) or loss is :reach(tick, most) and at == tick and n > most
        }
      })
      and every rack in 0..@facts.racks {
        every n in 0..lane_count {
          if before.hears(at, rack, n) {
            @hears(at, rack, n)
              or loss is :hearing(tick, silent, most) and at == tick and rack == silent and n > most
          }
        }
      }
  }
}

pub spec fn Openings.knows_senders(self, tick: Int, format: Format, frame: [u32]) -> Bool {
  every rack, key in frame {
    rack >= format.rack_count or format.headroom(key) == 0 or @sends(tick, rack)
  }
}

pub spec fn Openings.knows_receiver(
  self,
  tick: Int,
  format: Format,
  frame: [u32],
  rack: Int,
) -> Bool {
  frame.get(rack) is some(up)
    and frame.get(format.stride + rack) is some(down)
    and (format.headroom(up) > 0
      or down == 0
      or every n in 0..lane_count { n > format.headroom(down) or @hears(tick, rack, n) })
}

// No stripe will need fewer than `fewest_senders`.
pub fn Openings.new(rules: Rules, fewest_senders: u8, idle_frame: [u32]) -> Openings {
  proved require rules.format.is_frame(idle_frame)
  claim result.is_for(rules, fewest_senders)
  claim every tick: Size {
    result.knows_senders(tick, rules.format, idle_frame)
      and (every n in 0..lane_count { result.reaches(tick, n) })
      and every rack in 0..rules.format.rack_count {
        result.knows_receiver(tick, rules.format, idle_frame, rack)
      }
  }

  format = rules.format
  data_shards = u8(rules.data_shards)
  first_silent = if rules.rack_limit > 1 { fewest_senders } else { data_shards }
  facts = Facts { racks: format.rack_count + 1, data_shards, width: rules.width, first_silent }
  var idle = idle_frame[..facts.racks].map(key => key >= format.unit())
  idle.grow_by(lane_count, true)
  for senders in first_silent..data_shards {
    for rack in 0..facts.racks {
      invariant is_idle_so_far(facts, format, idle_frame, idle, senders, rack)

      idle.push(not idle[rack] and idle_frame[format.stride + rack] > u32(senders) * format.unit())
    }
  }

  openings = Openings { facts, summary: List.filled(idle.size, [0; row_words]), idle }
  proof idle_is_known(openings, format, idle_frame)
  openings
}

// In rows.
pub fn Openings.size(self) -> Int { @summary.size + @rows.size }

pub fn Openings.extend_to(edit self, tick: Int) {
  claim @keeps(old self, :nothing)
  claim @tick_count() > tick
    and @tick_count() >= (old self).tick_count()
    and @keeps_all_but(old self, 0, 0, 0)

  while @row_count <= tick / row_size { @add_rows() }
}

fn Openings.add_rows(edit self) {
  require @row_count < max_ticks / row_size
  claim @row_count == old @row_count + 1 and @keeps_all_but(old self, 0, 0, 0)

  for fact, holds in @idle {
    invariant @rows.size == (old @rows).size + fact and @rows[..(old @rows).size] == old @rows
    invariant every done in 0..fact {
      every at in 0..row_size { has(@rows[(old @rows).size + done], at) == @idle[done] }
    }

    invariant every other in 0..@idle.size {
      every at in 0..row_size {
        if has((old @summary)[other], at)
            or other < fact and @idle[other] and at / 8 == @row_count {
          has(@summary[other], at)
        }
      }
    }

    word = if holds { u64.max_value() } else { 0 }
    @rows.push([word; row_words])
    @summary[fact][@row_count / 8] |= (word & 0xFF) << (@row_count % 8 * 8)
  }

  @row_count += 1
}

pub inline fn Openings.close_uplink(edit self, tick: Size, rack: Int) {
  require 0 <= rack < @facts.racks
  claim @keeps(old self, :uplink(tick, rack))

  @clear(tick, rack)
}

// A tick's reach is the most senders that a repair could still have. It starts at 15.
pub fn Openings.lower_reach(edit self, tick: Size, before: u8, after: u8) {
  require before < lane_count
  claim @keeps(old self, :reach(tick, after))

  for senders in after..before { @clear(tick, @facts.reach(senders + 1)) }
}

// A rack that's just fallen silent can receive from this many senders.
pub inline fn Openings.note_silent(edit self, tick: Size, rack: Int, downlink_left: u32) {
  require 0 <= rack < @facts.racks
  claim @keeps(old self, :nothing)
  claim every n in 0..lane_count { n > downlink_left or @hears(tick, rack, n) }

  var senders = @facts.first_silent
  while senders < @facts.data_shards and senders <= downlink_left {
    @set(tick, @facts.silent(senders, rack))
    senders += 1
  }
}

// Call this whenever a silent rack receives.
pub inline fn Openings.lower_silent(edit self, tick: Size, rack: Int, downlink_left: u32) {
  require 0 <= rack < @facts.racks
  claim @keeps(old self, :hearing(tick, rack, downlink_left))

  var senders = @facts.data_shards
  while senders > @facts.first_silent and senders - 1 > downlink_left {
    senders -= 1
    @clear(tick, @facts.silent(senders, rack))
  }
}

fn Openings.clear(edit self, tick: Size, fact: Int) {
  require 0 <= fact < @idle.size
  claim @keeps_all_but(old self, tick, fact, fact + 1)

  edit word = @rows[tick / row_size * @idle.size + fact][tick / 64 % row_words]
  word &= ~(u64(1) << (tick % 64))
  @summary[fact][tick / 64 / 64] &= ~(u64(word == 0) << (tick / 64 % 64))
}

fn Openings.set(edit self, tick: Size, fact: Int) {
  require 0 <= fact < @idle.size
  claim @keeps_all_but(old self, 0, 0, 0) and @holds(tick, fact)

  @rows[tick / row_size * @idle.size + fact][tick / 64 % row_words] |= u64(1) << (tick % 64)
  @summary[fact][tick / 64 / 64] |= u64(1) << (tick / 64 % 64)
}

// Returns the first tick from `start` on that may meet the needs, or `max_ticks`.
pub simd fn Openings.first_from(self, start: Size, shape: Shape, needs: Needs) -> Size {
  claim result == max_ticks or start <= result < max_ticks
  claim every tick in start..min(result, @tick_count()) { @rules_out(tick, shape, needs) }

  simd512.enable()
  proof summary_meets(self, shape, needs)
  var row = start / row_size, promising = u64.max_value()
  if row + 2 < @row_count {
    promising = nonzero_bytes(bits_from(@facts.meet(@summary, shape, needs), start / 64))
  }

  prove every tick in start..@tick_count() {
    has_bit(promising, tick / row_size) or @rules_out(tick, shape, needs)
  }

  while row < @row_count {
    invariant row >= start / row_size
      and every tick in start..min(row * row_size, @tick_count()) { @rules_out(tick, shape, needs) }

    prove every skipped in row..min(row + (promising >> row).trailing_zeros(), 64) {
      not has_bit(promising, skipped)
    }

    row += (promising >> row).trailing_zeros()
    tick = @first_in_row(max(start, row * row_size), shape, needs)
    if tick < max_ticks { return tick }
    row += 1
  }

  max_ticks
}

// The same, but it stops at `next_row(start)`.
pub simd fn Openings.first_in_row(self, start: Size, shape: Shape, needs: Needs) -> Size {
  claim result == max_ticks or start <= result < min(next_row(start), @tick_count())
  claim every tick in start..min(min(result, next_row(start)), @tick_count()) {
    @rules_out(tick, shape, needs)
  }

  simd512.enable()
  row = start / row_size
  if row >= @row_count { return max_ticks }

  met = bits_from(@facts.meet(@rows.chunk(row, @idle.size), shape, needs), start % row_size)

  words = nonzero_words(met)
  if words == 0 { return max_ticks }
  word = words.trailing_zeros()

  // Reading one word of a whole row's upper half would stall.
  var halves = [[u64(0); 4]; 2]
  for k in 0..4 { halves[0][k] = met[k] }
  for k in 0..4 { halves[1][k] = met[4 + k] }
  prove halves[word / 4][word % 4] == met[word] and met[word] != 0
  prove every k in 0..word { met[k] == 0 }
  row * row_size + word * 64 + halves[word / 4][word % 4].trailing_zeros()
}

pub inline fn next_row(tick: Size) -> Size { (tick / row_size + 1) * row_size }

inline fn Facts.meet(self, rows: [Row], shape: Shape, needs: Needs) -> Row {
  claim every at in 0..row_size { not @is_met(rows, at, shape, needs) or has(result, at) }

  var allowed = rows[@reach(needs.fewest_senders)], vital = shape.vital
  while vital != 0 {
    invariant every at in 0..row_size {
      not @is_allowed(rows, at, shape, needs) or has(allowed, at)
    }

    invariant every k in 0..lane_count { has_bit(shape.vital, k) or not has_bit(vital, k) }

    sends = rows[shape.racks[vital.trailing_zeros()]]
    for k in 0..row_words { allowed[k] &= sends[k] }
    vital &= vital - 1
  }

  if shape.is_forced { return allowed }

  count = @count_sendable(rows, shape)
  last = rows[shape.racks[15]]

  var met = is_at_least(count, last, @data_shards)
  for k in 0..row_words { met[k] &= allowed[k] }

  var at_home = needs.most_at_home
  while at_home > 0 {
    invariant every at in 0..row_size {
      if @is_allowed(rows, at, shape, needs) {
        has(met, at)
          or @sendable(rows, shape, at) < @data_shards and every k in 0..lane_count {
            shape.readable[k] <= at_home or not @is_silent_home(rows, at, shape, needs, k)
          }
      }
    }

    var nearly = is_at_least(count, last, @data_shards - min(at_home, @data_shards))
    for k in 0..row_words { nearly[k] &= allowed[k] & ~met[k] }
    if nonzero_words(nearly) == 0 { break }

    silent = rows[@silent(needs.fewest_senders, 0)..]
    var homes = homes_with(shape, at_home)
    spec met_before = met
    while homes != 0 {
      invariant every at in 0..row_size { has(met, at) or not has(met_before, at) }
      invariant every at in 0..row_size {
        if has(nearly, at) {
          has(met, at) or every k in 0..lane_count {
            shape.readable[k] != at_home
              or has_bit(homes, k)
              or not @is_silent_home(rows, at, shape, needs, k)
          }
        }
      }

      proof counting.lowest_bit(homes)
      receives = silent[shape.racks[homes.trailing_zeros()]]
      for k in 0..row_words { met[k] |= nearly[k] & receives[k] }
      homes &= homes - 1
    }

    at_home -= 1
  }

  met
}

// Adds up the first 15 lanes in binary. The caller carries in the last.
inline fn Facts.count_sendable(self, rows: [Row], shape: Shape) -> [Row; 4] {
  claim every at in 0..row_size {
    value(result, at) + Int(is_set(rows, shape.racks[15], at)) >= @sendable(rows, shape, at)
  }

  nothing: Row = [0; row_words]
  (a1, a2) = add_lanes(rows, shape, 0)
  (b1, b2) = add_lanes(rows, shape, 3)
  (c1, c2) = add_lanes(rows, shape, 6)
  (d1, d2) = if @width > 9 { add_lanes(rows, shape, 9) } else { (nothing, nothing) }
  (e1, e2) = if @width > 12 { add_lanes(rows, shape, 12) } else { (nothing, nothing) }
  (f1, f2) = add(a1, b1, c1)
  (ones, g2) = add(f1, d1, e1)
  (h2, h4) = add(a2, b2, c2)
  (i2, i4) = add(d2, e2, f2)
  (twos, j4) = add(g2, h2, i2)
  (fours, eights) = add(h4, i4, j4)
  prove every at in 0..row_size {
    value([ones, twos, fours, eights], at) + Int(is_set(rows, shape.racks[15], at))
      >= @sendable(rows, shape, at)
  } by {
    sendable_is_added_up(self, rows, shape, at)
  }

  [ones, twos, fours, eights]
}

inline fn add_lanes(rows: [Row], shape: Shape, first: Int) -> (Row, Row) {
  require 0 <= first <= lane_count - 3
  claim every at in 0..row_size {
    Int(has(result.0, at)) + 2 * Int(has(result.1, at)) == three_lanes(rows, shape, first, at)
  }

  add(rows[shape.racks[first]], rows[shape.racks[first + 1]], rows[shape.racks[first + 2]])
}

// Returns the sums and the carries.
inline fn add(a: Row, b: Row, c: Row) -> (Row, Row) {
  claim every at in 0..row_size {
    Int(has(result.0, at)) + 2 * Int(has(result.1, at))
      == Int(has(a, at)) + Int(has(b, at)) + Int(has(c, at))
  }

  var sum = a, carry = a
  for k in 0..row_words {
    sum[k] = a[k] ^ b[k] ^ c[k]
    carry[k] = (a[k] & b[k]) | (c[k] & (a[k] ^ b[k]))
  }

  (sum, carry)
}

// Adds what the least count lacks of 16, and returns the carries out of the top.
inline fn is_at_least(count: [Row; 4], last: Row, least: u8) -> Row {
  claim every at in 0..row_size {
    has(result, at) == (value(count, at) + Int(has(last, at)) >= least)
  }

  addend = addends[least]
  var carry = last
  for bit in 0..4 {
    for k in 0..row_words {
      carry[k] = (count[bit][k] & carry[k]) | (addend[bit] & (count[bit][k] ^ carry[k]))
    }
  }

  for k in 0..row_words { carry[k] |= addend[4] }
  carry
}

// For each n, the five bits of 16 - n, each spread over a word.
const addends: [[u64; 5]; lane_count] = list_addends()

fn list_addends() -> [[u64; 5]; lane_count] {
  var list = [[u64(0); 5]; lane_count]
  for least in 0..lane_count {
    for bit in 0..5 {
      list[least][bit] = u64.wrap(-(((lane_count - least) >> bit) & 1))
    }
  }

  list
}

inline fn bits_from(row: Row, start: Size) -> Row {
  claim every at in 0..row_size { has(result, at) == (at >= start and has(row, at)) }

  var kept = row
  partial = u64.max_value() <<% (start % 64)
  for k in 0..row_words {
    kept[k] = if k > start / 64 { row[k] } else if k == start / 64 { row[k] & partial } else { 0 }
  }

  kept
}

inline fn nonzero_words(row: Row) -> u64 {
  claim result < 1 << row_words and every k in 0..row_words { has_bit(result, k) == (row[k] != 0) }

  var words = u64(0)
  for k in 0..row_words {
    words |= if row[k] != 0 { u64(1) << k } else { 0 }
  }

  words
}

inline fn nonzero_bytes(row: Row) -> u64 {
  claim every at in 0..row_size { not has(row, at) or has_bit(result, at / 8) }

  var bytes = [u8(0); 64]
  for k in 0..row_words { bytes.store_le64(8 * k, row[k]) }
  masks.bitmask_x64(k => bytes[k] != 0)
}
