// Makes the same choices as the plain planner, for a stripe of up to 16 shards, without sorting.
//
// Senders are taken in order of a key. So a rack's *rank*, which is the number of shards in racks
// with larger keys, says whether it's needed: those ranked below n are enough to send n shards.
import masks
import cpu/simd
import ./frames { Lanes, key_bits, lane_count, largest }
import ./shape { Rules, Shape, lanes_in, unreadable, widened }

data Choice {
  // A destination's score has the senders that it saves above its key. It's 0 if there's none.
  score: u32,
  // These are the same in all of a rack's lanes.
  uplinks: Lanes,
  keys: Lanes,
  ranks: Lanes,
}

const most_senders: u32 = lane_count - 1

// If the senders are forced, a holder may be taken for any other rack here, which asks no less of
// it.
pub inline fn can_start(rules: Rules, shape: Shape, frame: [u32]) -> Bool {
  choose(rules, shape, frame).score != 0
}

// Returns each lane's uplink, and its key as a sender, which is 0 if it can't send.
inline fn uplink_keys(rules: Rules, shape: Shape, frame: [u32]) -> (Lanes, Lanes) {
  simd.enable_gathers()
  ups = frame[..rules.format.stride]
  racks = shape.rack_lanes()
  readable = widened(shape.readable)
  var uplinks = [u32(0); lane_count], keys = [u32(0); lane_count]
  for k in 0..lane_count { uplinks[k] = ups[racks[k]] }
  for k in 0..lane_count {
    keys[k] = if uplinks[k] >= rules.format.unit() {
      uplinks[k] | (readable[k] << key_bits)
    } else {
      0
    }
  }

  (uplinks, keys)
}

inline fn choose(rules: Rules, shape: Shape, frame: [u32]) -> Choice {
  simd.enable_gathers()
  unit = rules.format.unit()
  needed = rules.data_shards
  downs = frame[rules.format.stride..2 * rules.format.stride]
  racks = shape.rack_lanes()
  readable = widened(shape.readable)
  place = widened(shape.place)

  (uplinks, keys) = uplink_keys(rules, shape, frame)
  var counted = [u32(0); lane_count]
  for k in 0..lane_count {
    counted[k] = if place[k] < unreadable { keys[k] } else { 0 }
  }

  ranks = rank_by_shards(keys, counted, rules.width)
  is_enough = masks.bitmask_x16(k => counted[k] != 0).count_ones() >= needed
  firsts = masks.bitmask_x16(k => shape.place[k] == 0)
  senders = senders_for(needed, firsts, ranks)

  var score = u32(0)
  if shape.with_room != 0 {
    // A holder that would have been a sender saves just itself. Any other leaves less to be sent.
    one_fewer = if is_enough { senders - 1 } else { lane_count }
    var counts = [senders; lane_count], downlinks = [u32(0); lane_count], own = rules.rack_limit - 1
    while own > 0 {
      fewer = senders_for(needed - min(own, needed), firsts, ranks)
      for k in 0..lane_count {
        counts[k] = if readable[k] == own { fewer } else { counts[k] }
      }

      own -= 1
    }

    for k in 0..lane_count { downlinks[k] = downs[racks[k]] }
    var scores = [u32(0); lane_count]
    with_room = u32(shape.with_room)
    for k in 0..lane_count {
      count = if ranks[k] + readable[k] < needed { one_fewer } else { counts[k] }
      has_room = with_room & (u32(1) << k) != 0
      fits = has_room & (count <= most_senders) & (downlinks[k] > count << rules.format.tag_bits)
      scores[k] = if fits { ((most_senders - count) << key_bits) | downlinks[k] } else { 0 }
    }

    score = largest(scores)
  }

  // A rack that holds none of the stripe can't win if a holder needs fewer senders.
  if is_enough and score >> key_bits <= most_senders - senders {
    downlink = freest_downlink(rules, shape, downs)
    if downlink > senders * unit {
      score = max(score, ((most_senders - senders) << key_bits) | downlink)
    }
  }

  Choice { score, uplinks, keys, ranks }
}

inline fn rank_by_shards(keys: Lanes, counted: Lanes, width: Int) -> Lanes {
  var even = [u32(0); lane_count], odd = [u32(0); lane_count]
  for pair in 0..lane_count / 2 {
    if pair >= 5 and 2 * pair >= width { break }
    for k in 0..lane_count {
      even[k] = if counted[2 * pair] > keys[k] { even[k] + 1 } else { even[k] }
      odd[k] = if counted[2 * pair + 1] > keys[k] { odd[k] + 1 } else { odd[k] }
    }
  }

  for k in 0..lane_count { even[k] = even[k] + odd[k] }
  even
}

inline fn senders_for(shards: u32, firsts: u16, ranks: Lanes) -> u32 {
  u32((firsts & masks.bitmask_x16(k => ranks[k] < shards)).count_ones())
}

// Returns the largest downlink key of the racks that aren't barred, or 0.
inline fn freest_downlink(rules: Rules, shape: Shape, downs: [u32]) -> u32 {
  rack_set = shape.barred_racks
  var best = [u32(0); lane_count]
  if downs.size <= 32 {
    for k in 0..lane_count {
      best[k] = if rack_set & (u32(1) << k) == 0 { downs[k] } else { 0 }
    }

    if downs.size == 32 {
      for k in 0..lane_count {
        best[k] = if rack_set & (u32(1) << (k + 16)) == 0 {
          max(best[k], downs[k + 16])
        } else {
          best[k]
        }
      }
    }

    return largest(best)
  }

  // Among this many racks, the freest is seldom a holder.
  var at = 0
  while at + lane_count <= downs.size {
    for k in 0..lane_count { best[k] = max(best[k], downs[at + k]) }
    at += lane_count
  }

  var freest = largest(best)
  while freest != 0
      and lanes_in(shape.rack_lanes(), u32(rules.format.rack_of(freest))) & shape.barred_lanes()
        != 0 {
    best = [0; lane_count]
    at = 0
    while at + lane_count <= downs.size {
      for k in 0..lane_count {
        best[k] = if downs[at + k] < freest { max(best[k], downs[at + k]) } else { best[k] }
      }

      at += lane_count
    }

    freest = largest(best)
  }

  freest
}

// A repair of a stripe's first missing shard.
pub data Route {
  // The order in which the shards are read. Only the first `data_shards` of them are.
  order: [u8; lane_count] = [0; lane_count],
  destination: u16 = 0,
  shard: u8 = 0,
  sender_count: u8 = 0,
  own_helpers: u8 = 0,
}

// If the stripe's next repair can start, this charges its transfers to the frame, fills in the
// route, and returns a lane of each sender that has no uplink left.
pub inline fn start(rules: Rules, shape: Shape, edit frame: [u32], edit route: Route) -> u16? {
  simd.enable_gathers()
  choice = choose(rules, shape, frame)
  if choice.score == 0 { return none }

  unit = rules.format.unit()
  destination = u32(rules.format.rack_of(choice.score))
  sender_count = most_senders - (choice.score >> key_bits)
  ranks = receive(rules, shape, choice, destination, sender_count, edit frame, edit route)

  racks = shape.rack_lanes()
  var uplinks = copy choice.uplinks
  for k in 0..lane_count {
    sends = (ranks[k] < rules.data_shards) & (racks[k] != destination)
    uplinks[k] = if sends { uplinks[k] -% unit } else { uplinks[k] }
  }

  // A key that had no spare would have wrapped around.
  if masks.bitmask_x16(k => uplinks[k] > choice.uplinks[k]) != 0 { panic("an uplink is full") }

  edit ups = frame[..rules.format.stride]
  for k in 0..lane_count { ups[racks[k]] = uplinks[k] }

  masks.bitmask_x16(k => (uplinks[k] < unit) & (uplinks[k] != choice.uplinks[k]))
    & masks.bitmask_x16(k => shape.place[k] == 0)
}

// The same, for a stripe whose senders are forced. Only the destination is left to choose.
pub inline fn start_forced(
  rules: Rules,
  shape: Shape,
  edit frame: [u32],
  edit route: Route,
) -> u16? {
  unit = rules.format.unit()
  sender_count = u32(shape.vital.count_ones())
  downlink = freest_downlink(rules, shape, frame[rules.format.stride..2 * rules.format.stride])
  if downlink <= sender_count * unit { return none }

  (uplinks, keys) = uplink_keys(rules, shape, frame)
  if shape.vital & masks.bitmask_x16(k => keys[k] == 0) != 0 { return none }

  var ranks = [u32(0); lane_count], left = shape.vital, exhausted = u16(0)
  while left != 0 {
    lane = left.trailing_zeros()
    shards = u32(shape.readable[lane])
    for k in 0..lane_count {
      ranks[k] = if keys[lane] > keys[k] { ranks[k] + shards } else { ranks[k] }
    }

    edit uplink = frame[shape.racks[lane]]
    uplink -= unit
    exhausted |= u16(uplink < unit) << lane
    left &= left - 1
  }

  choice = Choice { score: downlink, uplinks, keys, ranks }
  destination = u32(rules.format.rack_of(downlink))
  _ = receive(rules, shape, choice, destination, sender_count, edit frame, edit route)
  exhausted
}

// Charges the downlink and fills in the route. Returns the ranks, with the destination's own shards
// moved to the front.
inline fn receive(
  rules: Rules,
  shape: Shape,
  choice: Choice,
  destination: u32,
  sender_count: u32,
  edit frame: [u32],
  edit route: Route,
) -> Lanes {
  racks = shape.rack_lanes()
  at_home = lanes_in(racks, destination)
  if at_home.count_ones() >= rules.rack_limit { panic("the destination has no room") }

  var ranks = choice.ranks, own = u32(0)
  if shape.with_room != 0 {
    home = (at_home | (1 << (lane_count - 1))).trailing_zeros()
    own = u32(shape.readable[home]) * u32(at_home != 0)
    for k in 0..lane_count {
      ranks[k] = if choice.keys[k] >= choice.keys[home] { ranks[k] + own } else { ranks[k] }
      ranks[k] = if racks[k] == destination { 0 } else { ranks[k] }
    }
  }

  // The downlinks are read a vector at a time, which stalls unless they're written that way too.
  downlink = frame[rules.format.stride + destination] - sender_count * rules.format.unit()
  at = rules.format.stride + destination - destination % lane_count
  edit group = frame[at..at + lane_count]
  var downlinks = [u32(0); lane_count], order = [u8(0); lane_count]
  for k in 0..lane_count {
    downlinks[k] = if u32(k) == destination % lane_count { downlink } else { group[k] }
  }

  for k in 0..lane_count { group[k] = downlinks[k] }

  for k in 0..lane_count { order[k] = u8(ranks[k] + u32(shape.place[k])) }
  route = Route {
    order,
    destination: u16(destination),
    shard: shape.first_missing,
    sender_count: u8(sender_count),
    own_helpers: u8(min(own, rules.data_shards)),
  }

  ranks
}
