// Remembers a stretch of ticks in which a stripe didn't fit. Ticks only fill up, so no later stripe
// with the same racks fits in them either. That saves long searches in clusters with few racks.
import ./frames { lane_count }

const table_bits = 10

pub data Stretch { start: Size = 0, end: Size = 0 }

// Returns the first tick from this one on that isn't in the stretch.
pub fn Stretch.skip(self, tick: Size) -> Size {
  if @start <= tick < @end { @end } else { tick }
}

// If the two don't touch, then only the newer is kept.
pub fn Stretch.add(edit self, newer: Stretch) {
  self = if newer.start <= @end and @start <= newer.end {
    Stretch { start: min(@start, newer.start), end: max(@end, newer.end) }
  } else {
    newer
  }
}

data Entry { racks: [u16; lane_count] = [0; lane_count], stretch: Stretch = Stretch {} }

pub type Misses { entries: List<Entry> = [] }

pub fn Misses.new() -> Misses { Misses {} }

// Returns the place of the stretch for these racks, in any order. It may take another's place.
pub fn Misses.place_for(edit self, racks: [u16; lane_count]) -> Int {
  var in_order = racks, hash = u64(0)
  in_order.sort()
  for rack in in_order { hash = (hash +% u64(rack)) *% 0x9E37_79B9_7F4A_7C15 }

  @entries.grow_to(1 << table_bits, Entry {})
  place = Int(hash >> (64 - table_bits))
  if @entries[place].racks != in_order { @entries[place] = Entry { racks: in_order } }
  place
}

pub fn Misses.stretch(self, place: Int) -> edit Stretch { @entries[place].stretch }

fn four(a: u16, b: u16, c: u16, d: u16) -> [u16; lane_count] {
  [a, b, c, d, 9, 9, 9, 9, 9, 9, 9, 9, 9, 9, 9, 9]
}

test "a stretch is shared only by stripes with as many shards in each rack" {
  var misses = Misses()
  place = misses.place_for(four(1, 1, 2, 3))
  misses.stretch(place).add(Stretch { start: 5, end: 8 })
  misses.stretch(place).add(Stretch { start: 2, end: 5 })
  expect misses.place_for(four(3, 1, 2, 1)) == place
  expect [1, 2, 7, 9].map(tick => misses.stretch(place).skip(Size(tick))) == [1, 8, 8, 9]

  misses.stretch(place).add(Stretch { start: 9, end: 12 })
  expect [8, 9].map(tick => misses.stretch(place).skip(Size(tick))) == [8, 12]

  // Some of these have the same hash.
  for rack in 4..5000 {
    other = misses.place_for(four(1, u16(rack), 2, 3))
    expect misses.stretch(other) == Stretch {}
  }
}
