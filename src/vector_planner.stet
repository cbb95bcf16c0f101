// Makes the same choices as the plain planner, for a stripe of up to 16 shards, without sorting.
//
// Senders are taken in order of a key. So a rack's *rank*, which is the number of shards in racks
// with larger keys, says whether it's needed: those ranked below n are enough to send n shards.
import masks
import cpu/simd
import ./frames { Format, Lanes, key_bits, lane_count, largest }
import ./shape { Shape, few, lanes_in, unreadable, widened }

pub data Rules {
  data_shards: u32 where 1 <= it < lane_count,
  width: Int where 2 <= it <= lane_count,
  rack_limit: u32 where 1 <= it <= lane_count,
  format: Format,
}

pub data Choice {
  // A destination's score has the senders that it saves above its key. It's 0 if there's none.
  score: u32,
  // These are the same in all of a rack's lanes.
  uplinks: Lanes,
  keys: Lanes,
  ranks: Lanes,
}

const most_senders: u32 = lane_count - 1

pub inline fn Choice.can_start(self) -> Bool { @score != 0 }

pub inline fn Rules.choose(self, shape: Shape, frame: [u32]) -> Choice {
  simd.enable_gathers()
  unit = @format.unit()
  needed = @data_shards
  ups = frame[..@format.stride]
  downs = frame[@format.stride..2 * @format.stride]
  racks = shape.rack_lanes()
  readable = widened(shape.readable)
  place = widened(shape.place)

  var uplinks = [u32(0); lane_count], keys = [u32(0); lane_count], counted = [u32(0); lane_count]
  for k in 0..lane_count { uplinks[k] = ups[racks[k]] }
  for k in 0..lane_count {
    keys[k] = if uplinks[k] >= unit { uplinks[k] | (readable[k] <<% key_bits) } else { 0 }
    counted[k] = if place[k] < unreadable { keys[k] } else { 0 }
  }

  ranks = if shape.has_few { rank_by_racks(keys, shape) } else { @rank_by_shards(keys, counted) }

  is_enough = masks.bitmask_x16(k => counted[k] != 0).count_ones() >= needed
  firsts = masks.bitmask_x16(k => shape.place[k] == 0)
  senders = senders_for(needed, firsts, ranks)

  var score = u32(0)
  if shape.with_room != 0 {
    // A holder that would have been a sender saves just itself. Any other leaves less to be sent.
    one_fewer = if is_enough { senders -% 1 } else { lane_count }
    var counts = [senders; lane_count], downlinks = [u32(0); lane_count], own = @rack_limit - 1
    while own > 0 {
      fewer = senders_for(needed - min(own, needed), firsts, ranks)
      for k in 0..lane_count {
        counts[k] = if readable[k] == own { fewer } else { counts[k] }
      }

      own -= 1
    }

    for k in 0..lane_count { downlinks[k] = downs[racks[k]] }
    var scores = [u32(0); lane_count]
    with_room = u32(shape.with_room)
    for k in 0..lane_count {
      count = if ranks[k] +% readable[k] < needed { one_fewer } else { counts[k] }
      has_room = with_room & (u32(1) << k) != 0
      fits = has_room & (count <= most_senders) & (downlinks[k] > count <<% @format.tag_bits)
      scores[k] = if fits { ((most_senders -% count) <<% key_bits) | downlinks[k] } else { 0 }
    }

    score = largest(scores)
  }

  // A rack that holds none of the stripe can't win if a holder needs fewer senders.
  if is_enough and score >> key_bits <= most_senders - senders {
    downlink = @freest_outsider(racks, shape.rack_set, downs)
    if downlink > senders * unit {
      score = max(score, ((most_senders - senders) << key_bits) | downlink)
    }
  }

  Choice { score, uplinks, keys, ranks }
}

inline fn rank_by_racks(keys: Lanes, shape: Shape) -> Lanes {
  var ranks = [u32(0); lane_count]
  for holder in 0..few {
    lane = shape.holder(holder)
    shards = u32(shape.readable[lane])
    for k in 0..lane_count {
      ranks[k] = if keys[lane] > keys[k] { ranks[k] +% shards } else { ranks[k] }
    }
  }

  ranks
}

inline fn Rules.rank_by_shards(self, keys: Lanes, counted: Lanes) -> Lanes {
  var even = [u32(0); lane_count], odd = [u32(0); lane_count]
  for pair in 0..lane_count / 2 {
    if pair >= 5 and 2 * pair >= @width { break }
    for k in 0..lane_count {
      even[k] = if counted[2 * pair] > keys[k] { even[k] +% 1 } else { even[k] }
      odd[k] = if counted[2 * pair + 1] > keys[k] { odd[k] +% 1 } else { odd[k] }
    }
  }

  for k in 0..lane_count { even[k] = even[k] +% odd[k] }
  even
}

inline fn senders_for(shards: u32, firsts: u16, ranks: Lanes) -> u32 {
  u32((firsts & masks.bitmask_x16(k => ranks[k] < shards)).count_ones())
}

// Returns the largest downlink key of the racks that hold none of the stripe, or 0.
inline fn Rules.freest_outsider(self, racks: Lanes, rack_set: u32, downs: [u32]) -> u32 {
  var best = [u32(0); lane_count]
  if downs.size <= 32 {
    for k in 0..lane_count {
      best[k] = if rack_set & (u32(1) << k) == 0 { downs[k] } else { 0 }
    }

    if downs.size == 32 {
      for k in 0..lane_count {
        best[k] = if rack_set & (u32(1) << (k + 16)) == 0 {
          max(best[k], downs[k + 16])
        } else {
          best[k]
        }
      }
    }

    return largest(best)
  }

  // Among this many racks, the freest is seldom a holder.
  var at = 0
  while at + lane_count <= downs.size {
    for k in 0..lane_count { best[k] = max(best[k], downs[at + k]) }
    at += lane_count
  }

  var freest = largest(best)
  while freest != 0 and lanes_in(racks, u32(@format.rack_of(freest))) != 0 {
    best = [0; lane_count]
    at = 0
    while at + lane_count <= downs.size {
      for k in 0..lane_count {
        best[k] = if downs[at + k] < freest { max(best[k], downs[at + k]) } else { best[k] }
      }

      at += lane_count
    }

    freest = largest(best)
  }

  freest
}

// A repair of a stripe's first missing shard.
pub data Route {
  // The order in which the shards are read. Only the first `data_shards` of them are.
  order: [u8; lane_count] = [0; lane_count],
  destination: u16 = 0,
  sender_count: u8 = 0,
  own_helpers: u8 = 0,
}

// Charges the transfers of a choice that was just made on this frame. Returns a lane for each
// sender that has no uplink left.
pub inline fn Rules.start(
  self,
  shape: Shape,
  choice: Choice,
  edit frame: [u32],
  edit route: Route,
) -> u16 {
  unit = @format.unit()
  destination = u32(@format.rack_of(choice.score))
  sender_count = most_senders - (choice.score >> key_bits)
  racks = shape.rack_lanes()
  at_home = lanes_in(racks, destination)
  if at_home.count_ones() >= @rack_limit { panic("the destination has no room") }

  // The destination's own shards move to the front. If it has none, this changes nothing.
  var ranks = choice.ranks, own = u32(0)
  if shape.with_room != 0 {
    home = (at_home | (1 << (lane_count - 1))).trailing_zeros()
    own = u32(shape.readable[home]) * u32(at_home != 0)
    key = choice.keys[home]
    for k in 0..lane_count {
      ranks[k] = if choice.keys[k] >= key { ranks[k] +% own } else { ranks[k] }
      ranks[k] = if racks[k] == destination { 0 } else { ranks[k] }
    }
  }

  var uplinks = choice.uplinks
  for k in 0..lane_count {
    sends = (ranks[k] < @data_shards) & (racks[k] != destination)
    uplinks[k] = if sends { uplinks[k] -% unit } else { uplinks[k] }
  }

  sending = masks.bitmask_x16(k => (ranks[k] < @data_shards) & (racks[k] != destination))
  if masks.bitmask_x16(k => uplinks[k] > choice.uplinks[k]) != 0 { panic("an uplink is full") }
  edit ups = frame[..@format.stride]
  firsts = masks.bitmask_x16(k => shape.place[k] == 0)
  if shape.has_few {
    // A lane that's only padding never sends.
    for holder in 0..few {
      lane = shape.holder(holder)
      ups[shape.racks[lane]] -= ((u32(sending) >> lane) & 1) << @format.tag_bits
    }
  } else {
    // Reading one lane of a whole vector's upper half would stall.
    var low = [u32(0); 8], high = [u32(0); 8]
    for k in 0..8 { low[k] = uplinks[k] }
    for k in 0..8 { high[k] = uplinks[8 + k] }
    for k in 0..8 { ups[shape.racks[k]] = low[k] }
    for k in 0..8 {
      if 8 + k >= @width { break }
      ups[shape.racks[8 + k]] = high[k]
    }
  }

  // The downlinks are read a vector at a time, which stalls unless they're written that way too.
  downlink = frame[@format.stride + destination] - sender_count * unit
  at = @format.stride + destination - destination % lane_count
  edit group = frame[at..at + lane_count]
  var downlinks = [u32(0); lane_count]
  for k in 0..lane_count {
    downlinks[k] = if u32(k) == destination % lane_count { downlink } else { group[k] }
  }

  for k in 0..lane_count { group[k] = downlinks[k] }

  for k in 0..lane_count { route.order[k] = u8.wrap(ranks[k]) +% shape.place[k] }
  route.destination = u16(destination)
  route.sender_count = u8(sender_count)
  route.own_helpers = u8(min(own, @data_shards))
  sending & firsts & masks.bitmask_x16(k => uplinks[k] < unit)
}
