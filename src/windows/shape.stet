// A stripe as the vector planner sees it, with a lane for each shard. It depends only on where the
// shards are, so it can be worked out ahead of time.
part proofs/shape

import masks
import ../shared/vectors { Lanes, Racks, lane_count }
import ./counting { count_below, count_lanes }
import ./frames { Format }

// The place of a shard that's missing or still arriving. It's too far back to be a helper.
pub const unreadable: u8 = lane_count

pub data Rules {
  data_shards: u32 where 1 <= it < lane_count,
  width: Int where 2 <= it <= lane_count,
  rack_limit: u32 where 1 <= it <= lane_count,
  format: Format,
}

pub spec fn held_in(racks: Racks, rack: Int) -> Int { count_lanes(k => racks[k] == rack) }

pub spec fn shards_in(racks: Racks, no_rack: Int) -> Int { count_lanes(k => racks[k] < no_rack) }

pub spec fn margin_of(racks: Racks, rules: Rules) -> Int {
  shards_in(racks, rules.format.rack_count) - rules.data_shards
}

pub data Shape {
  racks: Racks = [0; lane_count],
  // How many of the shards in the lane's rack can be read, and how many of those come before it.
  readable: [u8; lane_count] = [0; lane_count],
  place: [u8; lane_count] = [0; lane_count],
  // If there are at most 32 racks, this has a bit for the rack of each of `barred_lanes()`.
  barred_racks: u32 = 0,
  // The lanes whose racks have room for another shard.
  with_room: u16 = 0,
  // A lane of each rack that has to send, since it's full and the rest have too few without it.
  vital: u16 = 0,
  // Whether those racks have enough by themselves. Then they're the senders for any destination.
  is_forced: Bool = false,
  first_missing: u8 = 0,
}

pub spec fn Shape.can_read(self, lane: Int) -> Bool {
  0 <= lane < lane_count and @place[lane] < unreadable
}

pub spec fn Shape.reads(self, lane: Int, rack: Int) -> Bool {
  @can_read(lane) and @racks[lane] == rack
}

pub spec fn Shape.readable_in(self, rack: Int) -> Int { count_lanes(k => @reads(k, rack)) }

pub spec fn Shape.readable_before(self, lane: Int, rack: Int) -> Int {
  count_lanes(k => k < lane and @reads(k, rack))
}

// The fields say what their comments do about `racks`, and a shard is missing.
pub spec fn Shape.is_sound(self, rules: Rules) -> Bool {
  @has_places(rules)
    and @has_room_marked(rules)
    and (not @is_forced or @has_forced_senders(rules) and @is_settled(rules))
    and (every k in rules.width..lane_count { @racks[k] == rules.format.rack_count })
    and @first_missing < rules.width
    and @racks[@first_missing] == rules.format.rack_count
}

// Every shard can be read, except for these.
pub spec fn Shape.is_waiting_for(self, rules: Rules, arriving: u16) -> Bool {
  every k in 0..lane_count {
    @can_read(k) == (@racks[k] < rules.format.rack_count and not has_bit(arriving, k))
  }
}

// None of its shards is still arriving.
pub spec fn Shape.is_settled(self, rules: Rules) -> Bool {
  every k in 0..lane_count { @can_read(k) == (@racks[k] < rules.format.rack_count) }
}

pub spec fn Shape.has_vital_marked(self, rules: Rules) -> Bool {
  every k in 0..lane_count {
    has_bit(@vital, k) == (@is_vital(k, rules) and @place[k] == 0)
  }
}

pub spec fn Shape.has_places(self, rules: Rules) -> Bool {
  every k in 0..lane_count {
    @racks[k] <= rules.format.rack_count
      and @place[k] <= unreadable
      and (@racks[k] == rules.format.rack_count
        or @readable[k] == @readable_in(@racks[k]) and @readable[k] < lane_count)
      and (not @can_read(k)
        or @racks[k] < rules.format.rack_count and @place[k] == @readable_before(k, @racks[k]))
  }
}

pub spec fn Shape.has_room_marked(self, rules: Rules) -> Bool {
  (every k in 0..lane_count {
    has_bit(@with_room, k)
      == (@racks[k] < rules.format.rack_count and held_in(@racks, @racks[k]) < rules.rack_limit)
  })
    and (rules.format.rack_count >= 32
      or every rack in 0..32 { has_bit(@barred_racks, rack) == @is_barred(rack) })
}

pub spec fn Shape.is_barred(self, rack: Int) -> Bool {
  any k in 0..lane_count {
    @racks[k] == rack and not (@is_forced and has_bit(@with_room, k))
  }
}

pub spec fn Shape.is_vital(self, lane: Int, rules: Rules) -> Bool {
  @can_read(lane)
    and @readable[lane] >= rules.rack_limit
    and count_lanes(k => @can_read(k)) - @readable[lane] < rules.data_shards
}

pub spec fn Shape.has_forced_senders(self, rules: Rules) -> Bool {
  count_lanes(k => @is_vital(k, rules)) >= rules.data_shards and @has_vital_marked(rules)
}

// `counts` is what `count_alike` gives for the racks.
pub inline fn Shape.new(racks: Lanes, counts: Lanes, margin: u32, rules: Rules) -> Shape {
  proved require every k in 0..lane_count {
    racks[k] == rules.format.rack_count
      or racks[k] < rules.format.rack_count and counts[k] == alike(racks, k)
  }

  proved require margin == count_lanes(k => racks[k] < rules.format.rack_count) - rules.data_shards
  proved require any k in 0..rules.width { racks[k] == rules.format.rack_count }
  proved require every k in rules.width..lane_count { racks[k] == rules.format.rack_count }
  claim every k in 0..lane_count { result.racks[k] == racks[k] }
  claim result.is_sound(rules) and result.is_settled(rules) and result.has_vital_marked(rules)

  no_rack = u32(rules.format.rack_count)
  var narrow = [u16(0); lane_count], readable = [u8(0); lane_count], place = [u8(0); lane_count]
  for k in 0..lane_count {
    narrow[k] = u16(racks[k])
    readable[k] = u8(counts[k] & 0xFF)
    place[k] = u8(if racks[k] == no_rack { u32(unreadable) } else { counts[k] >> 8 })
  }

  missing = lanes_in(racks, no_rack)
  with_room = ~missing & masks.bitmask_x16(k => counts[k] & 0xFF < rules.rack_limit)
  vital = ~missing & ~with_room & masks.bitmask_x16(k => counts[k] & 0xFF > margin)
  is_forced = vital.count_ones() >= rules.data_shards
  shape = Shape {
    racks: narrow,
    readable,
    place,
    barred_racks: if no_rack < 32 {
      rack_set(racks, barred_lanes(is_forced, with_room))
    } else {
      0
    },
    with_room,
    vital: vital & masks.bitmask_x16(k => counts[k] <= 0xFF),
    is_forced,
    first_missing: u8(missing.trailing_zeros()),
  }

  proof places_are_counted(shape, racks, counts, rules)
  prove every k in 0..lane_count {
    has_bit(with_room, k)
      == (racks[k] < no_rack and held_in(shape.racks, racks[k]) < rules.rack_limit)
  }

  prove every k in 0..lane_count {
    has_bit(barred_lanes(is_forced, with_room), k) == not (is_forced and has_bit(with_room, k))
  }

  prove shape.has_room_marked(rules)
  prove count_lanes(k => shape.can_read(k)) == margin + rules.data_shards
  prove every k in 0..lane_count { has_bit(vital, k) == shape.is_vital(k, rules) }
  proof counting.ones_count(vital, k => shape.is_vital(k, rules))
  prove shape.has_vital_marked(rules)
  shape
}

// The lanes whose racks are left out when the planner looks for the freest downlink. Unless the
// senders are forced, a holder may need fewer than other racks, so it's considered separately.
pub inline fn Shape.barred_lanes(self) -> u16 { barred_lanes(@is_forced, @with_room) }

inline fn barred_lanes(is_forced: Bool, with_room: u16) -> u16 { ~(with_room * u16(is_forced)) }

inline fn rack_set(racks: Lanes, lanes: u16) -> u32 {
  claim every rack in 0..32 {
    has_bit(result, rack) == any k in 0..lane_count { has_bit(lanes, k) and racks[k] & 31 == rack }
  }

  var bits = [u32(0); lane_count], set = u32(0)
  for k in 0..lane_count {
    bits[k] = if u32(lanes) & (u32(1) << k) != 0 { u32(1) << Int(racks[k] & 31) } else { 0 }
  }

  for k in 0..lane_count { set |= bits[k] }
  set
}

pub spec fn alike(racks: Lanes, k: Int) -> Int {
  require 0 <= k < lane_count

  count_lanes(j => racks[j] == racks[k]) + 256 * count_lanes(j => j < k and racks[j] == racks[k])
}

// The low byte counts the lanes with the same rack, and the next those of them that are earlier.
pub inline fn count_alike(racks: Lanes) -> Lanes {
  claim every k in 0..lane_count { result[k] == alike(racks, k) }

  var counts = [u32(0); lane_count]
  for other in 0..lane_count {
    invariant every k in 0..lane_count {
      counts[k]
        == count_below(other, j => racks[j] == racks[k])
          + 256 * count_below(other, j => j < k and racks[j] == racks[k])
    }

    for k in 0..lane_count {
      weight: u32 = if other < k { 0x101 } else { 1 }
      counts[k] = if racks[k] == racks[other] { counts[k] + weight } else { counts[k] }
    }
  }

  counts
}

// Returns the shape in a tick when these shards are being rebuilt, so they can't be read yet.
pub simd fn Shape.while_arriving(self, shards: u16, rules: Rules) -> Shape {
  require shards & masks.bitmask_x16(k => @place[k] >= unreadable) == 0
  proved require @is_sound(rules) and @is_settled(rules)
  claim result.is_sound(rules) and not result.is_forced
  claim result.racks == @racks and result.first_missing == @first_missing
  claim every k in 0..lane_count {
    result.can_read(k) == (@can_read(k) and not has_bit(shards, k))
  }

  var readable = @readable, place = @place, left = shards
  while left != 0 {
    invariant Shape { ..self, readable, place }.has_places(rules)
    invariant every k in 0..lane_count {
      (place[k] < unreadable) == (@can_read(k) and (has_bit(left, k) or not has_bit(shards, k)))
        and (has_bit(shards, k) or not has_bit(left, k))
    }

    invariant every k in 0..lane_count {
      every j in 0..k {
        not has_bit(left, j) or has_bit(left, k) == has_bit(shards, k)
      }
    }

    spec before = Shape { ..self, readable, place }
    shard = u8(left.trailing_zeros())
    rack = @racks[shard]
    for k in 0..lane_count {
      is_alike = @racks[k] == rack
      readable[k] = if is_alike { readable[k] - 1 } else { readable[k] }
      place[k] = if is_alike & (u8(k) > shard) { place[k] - 1 } else { place[k] }
      place[k] = if u8(k) == shard { unreadable } else { place[k] }
    }

    proof one_less_to_read(before, Shape { ..self, readable, place }, shard, rules)
    left &= left - 1
  }

  barred_racks = rack_set(@rack_lanes(), barred_lanes(false, @with_room))
  Shape { ..self, readable, place, barred_racks, is_forced: false }
}

pub inline fn Shape.rack_lanes(self) -> Lanes {
  claim every k in 0..lane_count { result[k] == @racks[k] }

  var lanes = [u32(0); lane_count]
  for k in 0..lane_count { lanes[k] = u32(@racks[k]) }
  lanes
}

pub inline fn widened(bytes: [u8; lane_count]) -> Lanes {
  claim every k in 0..lane_count { result[k] == bytes[k] }

  var lanes = [u32(0); lane_count]
  for k in 0..lane_count { lanes[k] = u32(bytes[k]) }
  lanes
}

pub inline fn lanes_in(racks: Lanes, rack: u32) -> u16 {
  claim every k in 0..lane_count { has_bit(result, k) == (racks[k] == rack) }

  masks.bitmask_x16(k => racks[k] == rack)
}
