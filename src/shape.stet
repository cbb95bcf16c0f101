// A stripe as the vector planner sees it, with a lane for each shard. It depends only on where the
// shards are, so it can be worked out ahead of time.
import masks
import ./frames { Lanes, lane_count }

// The place of a shard that's missing or still arriving. It's too far back to be a helper.
pub const unreadable: u8 = lane_count

// A stripe in no more racks than this is planned a rack at a time.
pub const few = 4

pub data Shape {
  // A missing shard and a lane that's not in use have the rack that stands for no rack.
  racks: [u16; lane_count] = [0; lane_count],
  // How many of the shards in the lane's rack can be read, and how many of those come before it.
  readable: [u8; lane_count] = [0; lane_count],
  place: [u8; lane_count] = [0; lane_count],
  // A bit for each rack, if there are at most 32.
  rack_set: u32 = 0,
  // The lanes whose racks have room for another shard.
  with_room: u16 = 0,
  // If there are few racks, this has a lane of each in 4 bits, and is padded with `first_missing`.
  has_few: Bool = false,
  holders: u16 = 0,
  first_missing: u8 = 0,
}

// The stripe has to lack a shard. `counts` is what `count_alike` gives for its racks.
pub inline fn Shape.new(racks: Lanes, counts: Lanes, no_rack: u32, rack_limit: u32) -> Shape {
  var narrow = [u16(0); lane_count], readable = [u8(0); lane_count], place = [u8(0); lane_count]
  for k in 0..lane_count {
    narrow[k] = u16.wrap(racks[k])
    readable[k] = u8.wrap(counts[k])
    place[k] = u8.wrap(if racks[k] == no_rack { u32(unreadable) } else { counts[k] >> 8 })
  }

  var rack_set = u32(0)
  if no_rack < 32 {
    for k in 0..lane_count { rack_set |= u32(1) << Int(racks[k] & 31) }
  }

  missing = lanes_in(racks, no_rack)
  first_missing = missing.trailing_zeros()
  var firsts = ~missing & masks.bitmask_x16(k => counts[k] <= 0xFF), holders = 0
  has_few = firsts.count_ones() <= few
  if has_few {
    for holder in 0..few {
      holders |= (if firsts == 0 { first_missing } else { firsts.trailing_zeros() }) << (4 * holder)
      firsts &= firsts -% 1
    }
  }

  Shape {
    racks: narrow,
    readable,
    place,
    rack_set,
    with_room: ~missing & masks.bitmask_x16(k => counts[k] & 0xFF < rack_limit),
    has_few,
    holders: u16(holders),
    first_missing: u8(first_missing),
  }
}

pub inline fn Shape.holder(self, number: Int) -> Int { Int(@holders >> (4 * number)) & 15 }

// The low byte counts the lanes with the same rack, and the next those of them that are earlier.
pub inline fn count_alike(racks: Lanes) -> Lanes {
  var counts = [u32(0); lane_count]
  for other in 0..lane_count {
    for k in 0..lane_count {
      weight: u32 = if other < k { 0x101 } else { 1 }
      counts[k] = if racks[k] == racks[other] { counts[k] +% weight } else { counts[k] }
    }
  }

  counts
}

// Returns the shape in a tick when these shards are being rebuilt, so they can't be read yet.
pub simd fn Shape.while_arriving(self, shards: u16) -> Shape {
  var readable = @readable, place = @place, left = shards
  while left != 0 {
    shard = u8(left.trailing_zeros())
    rack = @racks[shard]
    for k in 0..lane_count {
      is_alike = @racks[k] == rack
      readable[k] = if is_alike { readable[k] -% 1 } else { readable[k] }
      place[k] = if is_alike & (u8(k) > shard) { place[k] -% 1 } else { place[k] }
      place[k] = if u8(k) == shard { unreadable } else { place[k] }
    }

    left &= left - 1
  }

  Shape { ..self, readable, place }
}

pub inline fn Shape.rack_lanes(self) -> Lanes {
  var lanes = [u32(0); lane_count]
  for k in 0..lane_count { lanes[k] = u32(@racks[k]) }
  lanes
}

pub inline fn widened(bytes: [u8; lane_count]) -> Lanes {
  var lanes = [u32(0); lane_count]
  for k in 0..lane_count { lanes[k] = u32(bytes[k]) }
  lanes
}

pub inline fn lanes_in(racks: Lanes, rack: u32) -> u16 { masks.bitmask_x16(k => racks[k] == rack) }
