// Makes the same choices as the plain planner, for a stripe of up to 16 shards, and without
// sorting.
//
// Senders are taken in order of a key. So a rack's *rank*, which is the number of shards in racks
// with larger keys, says whether it's needed: those ranked below n are enough to send n shards.
import masks
import cpu/simd
import ./frames { Format, Lanes, key_bits, lane_count, largest }
import ./shape { Shape, lanes_in, unreadable }

pub data Rules {
  data_shards: u32 where 1 <= it < lane_count,
  rack_limit: u32 where 1 <= it <= lane_count,
  format: Format,
}

pub data Choice {
  // A destination's score has the senders that it saves above its key. It's 0 if there's none.
  score: u32,
  // These are the same in all of a rack's lanes.
  uplinks: Lanes,
  keys: Lanes,
  ranks: Lanes,
}

const most_senders: u32 = lane_count - 1

pub inline fn Choice.can_start(self) -> Bool { @score != 0 }

pub inline fn Choice.sender_count(self) -> u32 { most_senders - (@score >> key_bits) }

pub inline fn Rules.destination(self, choice: Choice) -> Int { @format.rack_of(choice.score) }

// The stripe has to lack a shard.
pub inline fn Rules.choose(self, shape: Shape, frame: [u32]) -> Choice {
  simd.enable_gathers()
  unit = @format.unit()
  needed = @data_shards
  ups = frame[..@format.stride]
  downs = frame[@format.stride..2 * @format.stride]

  var uplinks = [u32(0); lane_count], keys = [u32(0); lane_count], counted = [u32(0); lane_count]
  for k in 0..lane_count { uplinks[k] = ups[shape.racks[k]] }
  for k in 0..lane_count {
    keys[k] = if uplinks[k] >= unit { uplinks[k] | (shape.readable[k] <<% key_bits) } else { 0 }
    counted[k] = if shape.place[k] < unreadable { keys[k] } else { 0 }
  }

  ranks = count_larger(keys, counted)
  is_enough = masks.bitmask_x16(k => counted[k] != 0).count_ones() >= needed
  senders = senders_for(needed, shape, ranks)

  var score = u32(0)
  if @rack_limit > 1 {
    // A holder that would have been a sender saves just itself. Any other leaves less to be sent.
    one_fewer = if is_enough { senders -% 1 } else { lane_count }
    var counts = [senders; lane_count], downlinks = [u32(0); lane_count]
    for own in 1..@rack_limit {
      fewer = senders_for(needed - min(own, needed), shape, ranks)
      for k in 0..lane_count {
        counts[k] = if shape.readable[k] == own { fewer } else { counts[k] }
      }
    }

    for k in 0..lane_count { downlinks[k] = downs[shape.racks[k]] }
    var scores = [u32(0); lane_count]
    for k in 0..lane_count {
      count = if ranks[k] +% shape.readable[k] < needed { one_fewer } else { counts[k] }
      fits =
        (shape.held[k] < @rack_limit) & (count <= most_senders) & (downlinks[k] > count *% unit)
      scores[k] = if fits { ((most_senders -% count) <<% key_bits) | downlinks[k] } else { 0 }
    }

    score = largest(scores)
  }

  // A rack that holds none of the stripe can't win if a holder needs fewer senders.
  if is_enough and score >> key_bits <= most_senders - senders {
    downlink = @freest_outsider(shape.racks, downs)
    if downlink > senders * unit {
      score = max(score, ((most_senders - senders) << key_bits) | downlink)
    }
  }

  Choice { score, uplinks, keys, ranks }
}

inline fn count_larger(keys: Lanes, counted: Lanes) -> Lanes {
  var even = [u32(0); lane_count], odd = [u32(0); lane_count]
  for pair in 0..lane_count / 2 {
    for k in 0..lane_count {
      even[k] = if counted[2 * pair] > keys[k] { even[k] +% 1 } else { even[k] }
      odd[k] = if counted[2 * pair + 1] > keys[k] { odd[k] +% 1 } else { odd[k] }
    }
  }

  for k in 0..lane_count { even[k] = even[k] +% odd[k] }
  even
}

inline fn senders_for(shards: u32, shape: Shape, ranks: Lanes) -> u32 {
  u32(masks.bitmask_x16(k => (shape.place[k] == 0) & (ranks[k] < shards)).count_ones())
}

// Returns the largest downlink key of the racks that hold none of the stripe, or 0.
inline fn Rules.freest_outsider(self, racks: Lanes, downs: [u32]) -> u32 {
  if downs.size <= 32 {
    var holders = u32(0), best = [u32(0); lane_count]
    for k in 0..lane_count { holders |= u32(1) << Int(racks[k] & 31) }
    for at in 0..downs.size by lane_count {
      group = downs[at..at + lane_count]
      skipped = holders >> at
      for k in 0..lane_count {
        best[k] = if skipped & (u32(1) << k) == 0 { max(best[k], group[k]) } else { best[k] }
      }
    }

    return largest(best)
  }

  // Among this many racks, the freest is seldom a holder.
  var below = u32.max_value()
  loop {
    var best = [u32(0); lane_count]
    for at in 0..downs.size by lane_count {
      group = downs[at..at + lane_count]
      for k in 0..lane_count {
        best[k] = if group[k] < below { max(best[k], group[k]) } else { best[k] }
      }
    }

    below = largest(best)
    if below == 0 or lanes_in(racks, u32(@format.rack_of(below))) == 0 { return below }
  }
}

pub data Started {
  // The order in which the shards are read. Only the first `data_shards` of them are.
  order: Lanes,
  own_helpers: u32,
  // A lane for each sender that has no uplink left.
  exhausted: u16,
}

// Charges the transfers of a choice that was just made on this frame.
pub inline fn Rules.start(self, shape: Shape, choice: Choice, edit frame: [u32]) -> Started {
  unit = @format.unit()
  destination = u32(@destination(choice))

  // The destination's own shards move to the front.
  var ranks = choice.ranks, own = u32(0)
  at_home = lanes_in(shape.racks, destination)
  if at_home != 0 {
    if at_home.count_ones() >= @rack_limit { panic("the destination has no room") }
    home = at_home.trailing_zeros()
    own = shape.readable[home]
    key = choice.keys[home]
    for k in 0..lane_count {
      ranks[k] = if choice.keys[k] >= key { ranks[k] +% own } else { ranks[k] }
      ranks[k] = if shape.racks[k] == destination { 0 } else { ranks[k] }
    }
  }

  var uplinks = choice.uplinks, order = ranks
  for k in 0..lane_count {
    sends = (ranks[k] < @data_shards) & (shape.racks[k] != destination)
    uplinks[k] = if sends { uplinks[k] -% unit } else { uplinks[k] }
    order[k] = ranks[k] +% shape.place[k]
  }

  if masks.bitmask_x16(k => uplinks[k] > choice.uplinks[k]) != 0 { panic("an uplink is full") }
  edit ups = frame[..@format.stride]
  for k in 0..lane_count { ups[shape.racks[k]] = uplinks[k] }

  // The downlinks are read a vector at a time, which stalls unless they're written that way too.
  downlink = frame[@format.stride + destination] - choice.sender_count() * unit
  at = @format.stride + destination - destination % lane_count
  edit group = frame[at..at + lane_count]
  var downlinks = [u32(0); lane_count]
  for k in 0..lane_count {
    downlinks[k] = if u32(k) == destination % lane_count { downlink } else { group[k] }
  }

  for k in 0..lane_count { group[k] = downlinks[k] }

  exhausted = masks.bitmask_x16(k => {
    (uplinks[k] < unit) & (uplinks[k] != choice.uplinks[k]) & (shape.place[k] == 0)
  })

  Started { order, own_helpers: min(own, @data_shards), exhausted }
}
