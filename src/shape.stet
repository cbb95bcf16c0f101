// A stripe as the vector planner sees it, with a lane for each shard. It depends only on where the
// shards are, so it can be worked out ahead of time.
import masks
import ./frames { Format, Lanes, lane_count }

// The place of a shard that's missing or still arriving. It's too far back to be a helper.
pub const unreadable: u8 = lane_count

pub data Rules {
  data_shards: u32 where 1 <= it < lane_count,
  width: Int where 2 <= it <= lane_count,
  rack_limit: u32 where 1 <= it <= lane_count,
  format: Format,
}

pub data Shape {
  // A missing shard and a lane that's not in use have the rack that stands for no rack.
  racks: [u16; lane_count] = [0; lane_count],
  // How many of the shards in the lane's rack can be read, and how many of those come before it.
  readable: [u8; lane_count] = [0; lane_count],
  place: [u8; lane_count] = [0; lane_count],
  // If there are at most 32 racks, this has a bit for the rack of each of `barred_lanes()`.
  barred_racks: u32 = 0,
  // The lanes whose racks have room for another shard.
  with_room: u16 = 0,
  // A lane of each rack that has to send, since it's full and the rest have too few without it.
  vital: u16 = 0,
  // Whether those racks have enough by themselves. Then they're the senders for any destination.
  is_forced: Bool = false,
  first_missing: u8 = 0,
}

// `counts` is what `count_alike` gives for the racks.
pub inline fn Shape.new(racks: Lanes, counts: Lanes, margin: u32, rules: Rules) -> Shape {
  no_rack = u32(rules.format.rack_count)
  var narrow = [u16(0); lane_count], readable = [u8(0); lane_count], place = [u8(0); lane_count]
  for k in 0..lane_count {
    narrow[k] = u16(racks[k])
    readable[k] = u8(counts[k] & 0xFF)
    place[k] = u8(if racks[k] == no_rack { u32(unreadable) } else { counts[k] >> 8 })
  }

  missing = lanes_in(racks, no_rack)
  with_room = ~missing & masks.bitmask_x16(k => counts[k] & 0xFF < rules.rack_limit)
  vital = ~missing & ~with_room & masks.bitmask_x16(k => counts[k] & 0xFF > margin)
  is_forced = vital.count_ones() >= rules.data_shards
  Shape {
    racks: narrow,
    readable,
    place,
    barred_racks: if no_rack < 32 {
      rack_set(racks, barred_lanes(is_forced, with_room))
    } else {
      0
    },
    with_room,
    vital: vital & masks.bitmask_x16(k => counts[k] <= 0xFF),
    is_forced,
    first_missing: u8(missing.trailing_zeros()),
  }
}

// The lanes whose racks are left out when the planner looks for the freest downlink. Unless the
// senders are forced, a holder may need fewer than other racks, so it's considered separately.
pub inline fn Shape.barred_lanes(self) -> u16 { barred_lanes(@is_forced, @with_room) }

inline fn barred_lanes(is_forced: Bool, with_room: u16) -> u16 { ~(with_room * u16(is_forced)) }

inline fn rack_set(racks: Lanes, lanes: u16) -> u32 {
  var bits = [u32(0); lane_count], set = u32(0)
  for k in 0..lane_count {
    bits[k] = if u32(lanes) & (u32(1) << k) != 0 { u32(1) << Int(racks[k] & 31) } else { 0 }
  }

  for k in 0..lane_count { set |= bits[k] }
  set
}

// The low byte counts the lanes with the same rack, and the next those of them that are earlier.
pub inline fn count_alike(racks: Lanes) -> Lanes {
  var counts = [u32(0); lane_count]
  for other in 0..lane_count {
    for k in 0..lane_count {
      weight: u32 = if other < k { 0x101 } else { 1 }
      counts[k] = if racks[k] == racks[other] { counts[k] + weight } else { counts[k] }
    }
  }

  counts
}

// Returns the shape in a tick when these shards are being rebuilt, so they can't be read yet.
pub simd fn Shape.while_arriving(self, shards: u16) -> Shape {
  var readable = @readable, place = @place, left = shards
  while left != 0 {
    shard = u8(left.trailing_zeros())
    rack = @racks[shard]
    for k in 0..lane_count {
      is_alike = @racks[k] == rack
      readable[k] = if is_alike { readable[k] - 1 } else { readable[k] }
      place[k] = if is_alike & (u8(k) > shard) { place[k] - 1 } else { place[k] }
      place[k] = if u8(k) == shard { unreadable } else { place[k] }
    }

    left &= left - 1
  }

  barred_racks = rack_set(@rack_lanes(), barred_lanes(false, @with_room))
  Shape { ..self, readable, place, barred_racks, is_forced: false }
}

pub inline fn Shape.rack_lanes(self) -> Lanes {
  var lanes = [u32(0); lane_count]
  for k in 0..lane_count { lanes[k] = u32(@racks[k]) }
  lanes
}

pub inline fn widened(bytes: [u8; lane_count]) -> Lanes {
  var lanes = [u32(0); lane_count]
  for k in 0..lane_count { lanes[k] = u32(bytes[k]) }
  lanes
}

pub inline fn lanes_in(racks: Lanes, rack: u32) -> u16 { masks.bitmask_x16(k => racks[k] == rack) }
