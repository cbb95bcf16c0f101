// A stripe as the vector planner sees it, with a lane for each shard.
import masks
import ./frames { Lanes, lane_count }

// The place of a shard that's missing or still arriving. It's too far back to be a helper.
pub const unreadable: u32 = lane_count

pub data Shape {
  // A missing shard and a lane that's not in use have the rack that stands for no rack.
  racks: Lanes,
  // How many shards the lane's rack holds, and how many of those can be read.
  held: Lanes,
  readable: Lanes,
  // How many of the rack's readable shards come before this one.
  place: Lanes,
}

pub inline fn Shape.new(racks: Lanes, no_rack: u32) -> Shape {
  // The low byte counts the lanes with the same rack, and the next those of them that are earlier.
  var counts = [u32(0); lane_count]
  for other in 0..lane_count {
    for k in 0..lane_count {
      weight: u32 = if other < k { 0x101 } else { 1 }
      counts[k] = if racks[k] == racks[other] { counts[k] +% weight } else { counts[k] }
    }
  }

  var held = [u32(0); lane_count], place = [u32(0); lane_count]
  for k in 0..lane_count {
    held[k] = counts[k] & 0xFF
    place[k] = if racks[k] == no_rack { unreadable } else { counts[k] >> 8 }
  }

  Shape { racks, held, readable: held, place }
}

// Returns the shape in a tick when these shards are being rebuilt, so they can't be read yet.
pub inline fn Shape.while_arriving(self, shards: u16) -> Shape {
  var readable = @readable, place = @place, left = shards
  while left != 0 {
    shard = u32(left.trailing_zeros())
    rack = @racks[shard]
    for k in 0..lane_count {
      is_alike = @racks[k] == rack
      readable[k] = if is_alike { readable[k] -% 1 } else { readable[k] }
      place[k] = if is_alike & (u32(k) > shard) { place[k] -% 1 } else { place[k] }
      place[k] = if u32(k) == shard { unreadable } else { place[k] }
    }

    left &= left - 1
  }

  Shape { racks: @racks, held: @held, readable, place }
}

pub inline fn lanes_in(racks: Lanes, rack: u32) -> u16 { masks.bitmask_x16(k => racks[k] == rack) }
