// Remembers a stretch of ticks in which a stripe didn't fit. Ticks only fill up, so no later stripe
// with the same racks fits in them either. That saves long searches in clusters with few racks.
import ../shared/vectors { Racks, lane_count }
import ./shape { Rules }
import ./ways { is_blocked, is_under }

const table_bits = 10

pub data Stretch { start: Size = 0, end: Size = 0 }

// Returns the first tick from this one on that isn't in the stretch.
pub fn Stretch.skip(self, tick: Size) -> Size {
  if @start <= tick < @end { @end } else { tick }
}

// If the two don't touch, then only the newer is kept.
pub fn Stretch.add(edit self, newer: Stretch) {
  self = if newer.start <= @end and @start <= newer.end {
    Stretch { start: min(@start, newer.start), end: max(@end, newer.end) }
  } else {
    newer
  }
}

data Entry { racks: [u16; lane_count] = [0; lane_count], stretch: Stretch = Stretch {} }

pub type Misses { entries: List<Entry> = [] }

pub fn Misses.new() -> Misses { Misses {} }

pub spec fn Stretch.is_blocked(self, rules: Rules, racks: Racks, frames: [u32]) -> Bool {
  every tick in @start..@end {
    tick < rules.format.count(frames)
      and is_blocked(rules, racks, 0, rules.format.frame(frames, tick))
  }
}

// No stripe with an entry's racks can start in any tick of its stretch.
pub spec fn Misses.are_true(self, rules: Rules, frames: [u32]) -> Bool {
  every entry in @entries { entry.stretch.is_blocked(rules, entry.racks, frames) }
}

pub spec fn Misses.is_place_for(self, place: Int, racks: Racks) -> Bool {
  @entries.get(place) is some(entry) and is_permutation(entry.racks, racks)
}

pub proof fn Misses.stay_true(self, rules: Rules, before: [u32], after: [u32]) {
  spec format = rules.format

  require @are_true(rules, before), format.count(after) >= format.count(before)
  require every tick in 0..format.count(before) {
    is_under(format.frame(after, tick), format.frame(before, tick))
  }

  claim every entry in @entries {
    every tick in entry.stretch.start..entry.stretch.end {
      tick < format.count(after) and is_blocked(rules, entry.racks, 0, format.frame(after, tick))
    }
  } by {
    ways.stays_blocked(rules, entry.racks, 0, format.frame(before, tick), format.frame(after, tick))
  }
}

// Returns the place of the stretch for these racks, in any order. It may take another's place.
pub fn Misses.place_for(edit self, racks: [u16; lane_count]) -> Int {
  claim @is_place_for(result, racks)
  claim every rules: Rules {
    every frames: List<u32> {
      if (old self).are_true(rules, frames) { @are_true(rules, frames) }
    }
  }

  var in_order = racks, hash = u64(0)
  in_order.sort()
  for rack in in_order { hash = (hash +% u64(rack)) *% 0x9E37_79B9_7F4A_7C15 }

  @entries.grow_to(1 << table_bits, Entry {})
  place = Int(hash >> (64 - table_bits))
  if @entries[place].racks != in_order { @entries[place] = Entry { racks: in_order } }
  place
}

pub fn Misses.stretch(self, place: Int) -> Stretch { @entries[place].stretch }

pub fn Misses.add(edit self, place: Int, newer: Stretch) {
  claim every rules: Rules {
    every frames: List<u32> {
      every racks: Racks {
        if (old self).are_true(rules, frames)
            and (old self).is_place_for(place, racks)
            and newer.is_blocked(rules, racks, frames) {
          @are_true(rules, frames)
        }
      }
    }
  } by {
    reordered_is_blocked(newer, rules, racks, (old @entries)[place].racks, frames)
  }

  @entries[place].stretch.add(newer)
}

pub proof fn Misses.hold_for(self, place: Int, rules: Rules, racks: Racks, frames: [u32]) {
  require @are_true(rules, frames), @is_place_for(place, racks)
  claim @stretch(place).is_blocked(rules, racks, frames)

  reordered_is_blocked(@entries[place].stretch, rules, @entries[place].racks, racks, frames)
}

proof fn reordered_is_blocked(
  stretch: Stretch,
  rules: Rules,
  racks: Racks,
  reordered: Racks,
  frames: [u32],
) {
  require stretch.is_blocked(rules, racks, frames), is_permutation(racks, reordered)
  claim every tick in stretch.start..stretch.end {
    is_blocked(rules, reordered, 0, rules.format.frame(frames, tick))
  } by {
    ways.order_is_no_help(rules, racks, reordered, rules.format.frame(frames, tick))
  }
}

fn four(a: u16, b: u16, c: u16, d: u16) -> [u16; lane_count] {
  [a, b, c, d, 9, 9, 9, 9, 9, 9, 9, 9, 9, 9, 9, 9]
}

test "a stretch is shared only by stripes with as many shards in each rack" {
  var misses = Misses()
  place = misses.place_for(four(1, 1, 2, 3))
  misses.add(place, Stretch { start: 5, end: 8 })
  misses.add(place, Stretch { start: 2, end: 5 })
  expect misses.place_for(four(3, 1, 2, 1)) == place
  expect [1, 2, 7, 9].map(tick => misses.stretch(place).skip(Size(tick))) == [1, 8, 8, 9]

  misses.add(place, Stretch { start: 9, end: 12 })
  expect [8, 9].map(tick => misses.stretch(place).skip(Size(tick))) == [8, 12]

  // Some of these have the same hash.
  for rack in 4..5000 {
    other = misses.place_for(four(1, u16(rack), 2, 3))
    expect misses.stretch(other) == Stretch {}
  }
}
