// Makes the same choices as ticks/planner.stet, for a stripe of up to 16 shards, without sorting.
//
// Senders are taken in order of a key. So a rack's *rank*, which is the number of shards in racks
// with larger keys, says whether it's needed: those ranked below n are enough to send n shards.
part proofs/vector_planner, proofs/fewest_senders

import masks
import cpu/simd
import ../shared/vectors { Lanes, Racks, lane_count }
import ./counting { count_below, count_lanes, holds }
import ./frames { Format, key_bits, largest }
import ./shape { Rules, Shape, held_in, lanes_in, unreadable, widened }
import ./ways { Way }

// These are the same in all of a rack's lanes.
data Ranking { uplinks: Lanes, keys: Lanes, ranks: Lanes }

// A destination's score has the senders that it saves above its key. It's 0 if there's none.
data BestDestination { score: u32, ranking: Ranking }

const most_senders: u32 = lane_count - 1

// If the senders are forced, a holder may be taken for any other rack here, which asks no less of
// it.
pub inline fn can_start(rules: Rules, shape: Shape, frame: [u32]) -> Bool {
  claim if shape.is_sound(rules) and rules.format.is_frame(frame) {
    result or has_no_way(rules, shape, frame)
  }

  choose(rules, shape, frame).score != 0
}

// Returns each lane's uplink, and its key as a sender, which is 0 if it can't send.
inline fn uplink_keys(rules: Rules, shape: Shape, frame: [u32]) -> (Lanes, Lanes) {
  claim every k in 0..lane_count { are_keys(rules, shape, frame, k, result.0[k], result.1[k]) }

  simd.enable_gathers()
  ups = frame[..rules.format.stride]
  racks = shape.rack_lanes()
  readable = widened(shape.readable)
  var uplinks = [u32(0); lane_count], keys = [u32(0); lane_count]
  for k in 0..lane_count { uplinks[k] = ups[racks[k]] }
  for k in 0..lane_count {
    keys[k] = if uplinks[k] >= rules.format.unit() {
      uplinks[k] | (readable[k] << key_bits)
    } else {
      0
    }
  }

  (uplinks, keys)
}

inline fn choose(rules: Rules, shape: Shape, frame: [u32]) -> BestDestination {
  spec is_valid = shape.is_sound(rules) and rules.format.is_frame(frame)
  claim if is_valid and result.score == 0 { has_no_way(rules, shape, frame) }
  claim if is_valid and not shape.is_forced and result.score != 0 {
    result.ranking.is_read_from(rules, shape, frame)
      and result.ranking.can_score(rules, shape, frame, result.score)
  }

  unit = rules.format.unit()
  needed = rules.data_shards
  downs = frame[rules.format.stride..2 * rules.format.stride]
  place = widened(shape.place)

  (uplinks, keys) = uplink_keys(rules, shape, frame)
  var counted = [u32(0); lane_count]
  for k in 0..lane_count {
    counted[k] = if place[k] < unreadable { keys[k] } else { 0 }
  }

  ranks = rank_by_shards(keys, counted, rules.width)
  is_enough = masks.bitmask_x16(k => counted[k] != 0).count_ones() >= needed
  firsts = masks.bitmask_x16(k => shape.place[k] == 0)
  senders = senders_for(needed, firsts, ranks)

  ranking = Ranking { uplinks, keys, ranks }
  proof counting.ones_count(masks.bitmask_x16(k => counted[k] != 0), k => counted[k] != 0)
  proof if is_valid { ranks_are_counted(rules, shape, frame, ranking, counted) }

  // The lanes that are counted are those that can be read and sent.
  proof if is_valid {
    counting.counts_agree(k => counted[k] != 0, k => ranking.is_ahead(shape, no_home, 0, k))
  }

  prove if is_valid { is_enough == (ranking.ahead(shape, no_home, 0) >= needed) }

  var score = u32(0)
  if shape.with_room != 0 {
    counts = senders_by_holder(rules, shape, firsts, ranks, senders, is_enough)
    score = best_holder(rules, shape, downs, counts)
    proof if is_valid and score == 0 {
      no_holder_works(rules, shape, frame, ranking, firsts, counts)
    }

    prove if is_valid and score != 0 { ranking.can_score(rules, shape, frame, score) } by {
      holders_score(rules, shape, frame, ranking, firsts, counts, score)
    }
  }

  proof if is_valid and score == 0 { only_outsiders_work(rules, shape, frame, ranking, firsts) }

  // A rack that holds none of the stripe can't win if a holder needs fewer senders.
  if is_enough and score >> key_bits <= most_senders - senders {
    downlink = freest_downlink(rules, shape, downs)
    if downlink > senders * unit {
      proof if is_valid and not shape.is_forced {
        outsiders_score(rules, shape, frame, ranking, firsts, senders, downlink)
      }

      score = max(score, ((most_senders - senders) << key_bits) | downlink)
    }
  }

  BestDestination { score, ranking }
}

// Returns how many senders each lane's rack would need as the destination, if it has room.
inline fn senders_by_holder(
  rules: Rules,
  shape: Shape,
  firsts: u16,
  ranks: Lanes,
  senders: u32,
  is_enough: Bool,
) -> Lanes {
  proved require senders == senders_below(rules.data_shards, firsts, ranks)
  claim every k in 0..lane_count {
    shape.readable[k] >= rules.rack_limit
      or result[k] == holder_senders(rules, shape, firsts, ranks, is_enough, k)
  }

  needed = rules.data_shards
  readable = widened(shape.readable)

  // A holder that would have been a sender saves just itself. Any other leaves less to be sent.
  one_fewer = if is_enough { senders - 1 } else { lane_count }
  var counts = [senders; lane_count], own = rules.rack_limit - 1
  while own > 0 {
    invariant own < rules.rack_limit and every k in 0..lane_count {
      counts[k]
        == if own < readable[k] < rules.rack_limit {
          senders_below(needed - min(readable[k], needed), firsts, ranks)
        } else {
          senders
        }
    }

    fewer = senders_for(needed - min(own, needed), firsts, ranks)
    for k in 0..lane_count {
      counts[k] = if readable[k] == own { fewer } else { counts[k] }
    }

    own -= 1
  }

  for k in 0..lane_count {
    counts[k] = if ranks[k] + readable[k] < needed { one_fewer } else { counts[k] }
  }

  counts
}

// Returns the best score of the racks that hold some of the stripe.
inline fn best_holder(rules: Rules, shape: Shape, downs: [u32], counts: Lanes) -> u32 {
  claim result != 0
    or every k in 0..lane_count { not is_holder_open(rules, shape, downs, counts, k) }
  claim result == 0
    or any k in 0..lane_count { is_holders_score(rules, shape, downs, counts, k, result) }

  simd.enable_gathers()
  racks = shape.rack_lanes()
  var downlinks = [u32(0); lane_count], scores = [u32(0); lane_count]
  for k in 0..lane_count { downlinks[k] = downs[racks[k]] }
  with_room = u32(shape.with_room)
  for k in 0..lane_count {
    count = counts[k]
    has_room = with_room & (u32(1) << k) != 0
    fits = has_room & (count <= most_senders) & (downlinks[k] > count << rules.format.tag_bits)
    scores[k] = if fits { ((most_senders - count) << key_bits) | downlinks[k] } else { 0 }
  }

  largest(scores)
}

// Lanes beyond the code's width count for nothing, so stopping at it only saves time. But once the
// loop is unrolled, each test for that is a branch. Common codes are 9 or more wide and would never
// stop within this many pairs, so those go without one. Any number gives the same ranks.
const untested_pairs = 5

inline fn rank_by_shards(keys: Lanes, counted: Lanes, width: Int) -> Lanes {
  claim if every j in width..lane_count { j < 0 or counted[j] == 0 } {
    every k in 0..lane_count { result[k] == keys_above(counted, keys[k]) }
  }

  var even = [u32(0); lane_count], odd = [u32(0); lane_count]
  for pair in 0..lane_count / 2 {
    invariant every k in 0..lane_count {
      even[k] + odd[k] == count_below(2 * pair, j => counted[j] > keys[k])
    }

    if pair >= untested_pairs and 2 * pair >= width { break }
    for k in 0..lane_count {
      even[k] = if counted[2 * pair] > keys[k] { even[k] + 1 } else { even[k] }
      odd[k] = if counted[2 * pair + 1] > keys[k] { odd[k] + 1 } else { odd[k] }
    }
  }

  for k in 0..lane_count { even[k] = even[k] + odd[k] }
  even
}

inline fn senders_for(shards: u32, firsts: u16, ranks: Lanes) -> u32 {
  claim result == senders_below(shards, firsts, ranks)

  proof counting.ones_count(
    firsts & masks.bitmask_x16(k => ranks[k] < shards),
    k => has_bit(firsts, k) and ranks[k] < shards,
  )
  u32((firsts & masks.bitmask_x16(k => ranks[k] < shards)).count_ones())
}

// Returns the largest downlink key of the racks that aren't barred, or 0.
inline fn freest_downlink(rules: Rules, shape: Shape, downs: [u32]) -> u32 {
  spec is_valid = shape.has_room_marked(rules) and are_downlinks(rules, downs)
  claim if is_valid {
    every rack, key in downs { key <= result or shape.is_barred(rack) }
  }

  claim if is_valid and result != 0 {
    any rack in 0..downs.size { downs[rack] == result and not shape.is_barred(rack) }
  }

  rack_set = shape.barred_racks
  var best = [u32(0); lane_count]
  if downs.size <= 32 {
    for k in 0..lane_count {
      best[k] = if rack_set & (u32(1) << k) == 0 { downs[k] } else { 0 }
    }

    if downs.size == 32 {
      for k in 0..lane_count {
        best[k] = if rack_set & (u32(1) << (k + 16)) == 0 {
          max(best[k], downs[k + 16])
        } else {
          best[k]
        }
      }
    }

    return largest(best)
  }

  // Among this many racks, the freest is seldom a holder.
  var at = 0
  while at + lane_count <= downs.size {
    invariant every key in best { key == 0 or downs.has(key) }
    invariant at % lane_count == 0
      and every rack in 0..at { downs[rack] <= best[rack % lane_count] }

    for k in 0..lane_count { best[k] = max(best[k], downs[at + k]) }
    at += lane_count
  }

  var freest = largest(best)
  while freest != 0
      and lanes_in(shape.rack_lanes(), u32(rules.format.rack_of(freest))) & shape.barred_lanes()
        != 0 {
    invariant freest == 0 or downs.has(freest)

    best = [0; lane_count]
    at = 0
    while at + lane_count <= downs.size {
      // Whatever a lane has found is a real rack's key.
      invariant every key in best { key == 0 or downs.has(key) }
      invariant at % lane_count == 0 and every rack in 0..at {
        downs[rack] >= freest or downs[rack] <= best[rack % lane_count]
      }

      for k in 0..lane_count {
        best[k] = if downs[at + k] < freest { max(best[k], downs[at + k]) } else { best[k] }
      }

      at += lane_count
    }

    freest = largest(best)
  }

  freest
}

// A repair of a stripe's first missing shard.
pub data Route {
  // The order in which the shards are read. Only the first `data_shards` of them are.
  order: [u8; lane_count] = [0; lane_count],
  destination: u16 = 0,
  shard: u8 = 0,
  sender_count: u8 = 0,
  own_helpers: u8 = 0,
}

pub spec fn Route.reads(self, rules: Rules, lane: Int) -> Bool {
  0 <= lane < lane_count and @order[lane] < rules.data_shards
}

// A sender is any rack but the destination that has a shard which the repair reads.
pub spec fn Route.has_sender(self, rules: Rules, racks: Racks, rack: Int) -> Bool {
  rack != @destination and any k in 0..lane_count { racks[k] == rack and @reads(rules, k) }
}

// The repair puts a missing shard in a rack that has room, from just enough shards that exist.
pub spec fn Route.is_sound(self, rules: Rules, racks: Racks) -> Bool {
  no_rack = rules.format.rack_count
  @shard < rules.width
    and racks[@shard] == no_rack
    and @destination < no_rack
    and held_in(racks, @destination) < rules.rack_limit
    and count_lanes(k => @reads(rules, k)) == rules.data_shards
    and (every k in 0..lane_count { not @reads(rules, k) or racks[k] < no_rack })
    and @sender_count == count_below(no_rack, rack => @has_sender(rules, racks, rack))
}

// How many shards the repair sends over a link. Links are numbered as they are in a frame.
pub spec fn Route.load(self, rules: Rules, racks: Racks, link: Int) -> Int {
  stride = rules.format.stride
  if link < stride { return Int(@has_sender(rules, racks, link)) }
  if link - stride == @destination { @sender_count } else { 0 }
}

// Every transfer has been charged to the links at both of its ends, and to no others.
pub spec fn Route.is_charged(
  self,
  rules: Rules,
  racks: Racks,
  before: [u32],
  after: [u32],
) -> Bool {
  after.size == before.size and every link, key in after {
    rules.format.headroom(key) == rules.format.headroom(before[link]) - @load(rules, racks, link)
      and key <= before[link]
  }
}

pub spec fn is_listed(racks: Racks, lanes: u16, rack: Int) -> Bool {
  any k in 0..lane_count { has_bit(lanes, k) and racks[k] == rack }
}

// Each of the lanes is in a different rack.
pub spec fn are_listed_once(format: Format, racks: Racks, lanes: u16) -> Bool {
  every k in 0..lane_count {
    not has_bit(lanes, k)
      or racks[k] < format.rack_count
        and every j in 0..k { not has_bit(lanes, j) or racks[j] != racks[k] }
  }
}

pub spec fn are_exhausted(
  format: Format,
  racks: Racks,
  lanes: u16,
  before: [u32],
  after: [u32],
) -> Bool {
  are_listed_once(format, racks, lanes)
    and before.size == 2 * format.stride
    and after.size == before.size
    and every rack in 0..format.rack_count {
      is_listed(racks, lanes, rack)
        == (format.headroom(before[rack]) > 0 and format.headroom(after[rack]) == 0)
    }
}

// If the stripe's next repair can start, this charges its transfers to the frame, fills in the
// route, and returns a lane of each sender that has no uplink left.
pub inline fn start(rules: Rules, shape: Shape, edit frame: [u32], edit route: Route) -> u16? {
  proved require shape.is_sound(rules) and not shape.is_forced and rules.format.is_frame(frame)
  claim rules.format.is_frame(frame)
  claim if result is some(lanes) {
    are_exhausted(rules.format, shape.racks, lanes, old frame, frame)
  }

  claim if result is none {
    frame == old frame and has_no_way(rules, shape, frame)
  } else {
    route.is_sound(rules, shape.racks) and route.is_charged(rules, shape.racks, old frame, frame)
  }

  simd.enable_gathers()
  BestDestination { score, ranking } = choose(rules, shape, frame)
  if score == 0 { return none }

  destination = u32(rules.format.rack_of(score))
  sender_count = most_senders - (score >> key_bits)
  ranks = fill_route(rules, shape, ranking, destination, sender_count, edit route)
  proof route_is_sound(rules, shape, ranking, has_shards, route)
  charge_downlink(rules.format, destination, sender_count, edit frame)
  spec received = frame[..]

  racks = shape.rack_lanes()
  unit = rules.format.unit()
  var uplinks = copy ranking.uplinks
  for k in 0..lane_count {
    sends = (ranks[k] < rules.data_shards) & (racks[k] != destination)
    uplinks[k] = if sends { uplinks[k] -% unit } else { uplinks[k] }
  }

  // A key that had no headroom would have wrapped around.
  is_full = masks.bitmask_x16(k => uplinks[k] > ranking.uplinks[k]) != 0
  proof uplinks_are_charged(rules, shape, ranking, route, old frame, uplinks)

  // The planner never asks an uplink for too much, so this check never fails.
  proof holds(not is_full)
  if is_full { panic("an uplink is full") }

  store_uplinks(racks, uplinks, edit frame[..rules.format.stride])
  proof all_is_charged(rules, shape, route, old frame, received, frame)
  exhausted = masks.bitmask_x16(k => (uplinks[k] < unit) & (uplinks[k] != ranking.uplinks[k]))
    & masks.bitmask_x16(k => shape.place[k] == 0)
  prove every k in 0..lane_count {
    has_bit(exhausted, k) == is_exhausted(rules, shape, old frame, frame, k)
  } by {
    rules.format.charging(uplinks[k], shape.racks[k], 0)
  }

  proof firsts_are_exhausted(rules, shape, route, old frame, frame, exhausted)
  exhausted
}

inline fn store_uplinks(racks: Lanes, uplinks: Lanes, edit ups: [u32]) {
  claim every rack, key in ups {
    (any k in 0..lane_count { racks[k] == rack and uplinks[k] == key })
      or key == (old ups)[rack] and every k in 0..lane_count { racks[k] != rack }
  }

  for k in 0..lane_count { ups[racks[k]] = uplinks[k] }
}

// The same as `start`, for a stripe whose senders are forced. Only the destination is left to
// choose.
pub inline fn start_forced(
  rules: Rules,
  shape: Shape,
  edit frame: [u32],
  edit route: Route,
) -> u16? {
  proved require shape.is_sound(rules) and shape.is_forced and rules.format.is_frame(frame)
  claim rules.format.is_frame(frame)
  claim if result is some(lanes) {
    are_exhausted(rules.format, shape.racks, lanes, old frame, frame)
  }

  claim if result is none {
    frame == old frame and has_no_way(rules, shape, frame)
  } else {
    route.is_sound(rules, shape.racks) and route.is_charged(rules, shape.racks, old frame, frame)
  }

  proof forced_ways_are_open(rules, shape, frame)

  unit = rules.format.unit()
  sender_count = u32(shape.vital.count_ones())
  downlink = freest_downlink(rules, shape, frame[rules.format.stride..2 * rules.format.stride])
  if downlink <= sender_count * unit { return none }

  (uplinks, keys) = uplink_keys(rules, shape, frame)
  if shape.vital & masks.bitmask_x16(k => keys[k] == 0) != 0 { return none }

  proof keys_are_distinct(rules, shape, frame, Ranking { uplinks, keys, ranks: keys })
  (ranks, exhausted) = charge_vital(rules, shape, keys, edit frame)
  spec sent = frame[..]
  ranking = Ranking { uplinks, keys, ranks }
  destination = u32(rules.format.rack_of(downlink))
  proof forced_senders_supply(rules, shape, old frame, ranking, downlink)
  _ = fill_route(rules, shape, ranking, destination, sender_count, edit route)
  proof route_is_sound(rules, shape, ranking, forced_floor(rules, shape), route)
  charge_downlink(rules.format, destination, sender_count, edit frame)
  proof forced_is_charged(rules, shape, route, old frame, sent, frame)
  prove every k in 0..lane_count {
    has_bit(exhausted, k) == is_exhausted(rules, shape, old frame, frame, k)
  }

  proof firsts_are_exhausted(rules, shape, route, old frame, frame, exhausted)
  exhausted
}

// Charges the uplink of each vital rack. Returns the ranks among those, and which are now spent.
inline fn charge_vital(rules: Rules, shape: Shape, keys: Lanes, edit frame: [u32]) -> (Lanes, u16) {
  proved require shape.is_sound(rules) and shape.is_forced and rules.format.is_frame(frame)
  proved require every k in 0..lane_count {
    not has_bit(shape.vital, k) or rules.format.headroom(frame[shape.racks[k]]) > 0
  }

  proved require are_alike_in_racks(shape, keys)
  claim are_vital_charged(rules, shape, 0, old frame, frame)
  claim every k in 0..lane_count {
    has_bit(result.1, k)
      == (has_bit(shape.vital, k) and rules.format.headroom(frame[shape.racks[k]]) == 0)
  }

  claim every k in 0..lane_count { result.0[k] == vital_rank(shape, 0, keys, keys[k]) }

  unit = rules.format.unit()
  var ranks = [u32(0); lane_count], left = shape.vital, exhausted = u16(0)
  while left != 0 {
    invariant are_vital_charged(rules, shape, left, old frame, frame)
    invariant every k in 0..lane_count {
      has_bit(exhausted, k)
        == (has_bit(shape.vital, k)
          and not has_bit(left, k)
          and rules.format.headroom(frame[shape.racks[k]]) == 0)
    }

    invariant every k in 0..lane_count { ranks[k] == vital_rank(shape, left, keys, keys[k]) }

    lane = left.trailing_zeros()
    proof one_more_vital(rules, shape, left, keys)
    shards = u32(shape.readable[lane])
    for k in 0..lane_count {
      ranks[k] = if keys[lane] > keys[k] { ranks[k] + shards } else { ranks[k] }
    }

    proof rules.format.charging(frame[shape.racks[lane]], shape.racks[lane], 1)

    // This uplink has room too.
    proof holds(frame[shape.racks[lane]] > unit)
    edit uplink = frame[shape.racks[lane]]
    uplink -= unit
    proof rules.format.charging(uplink, shape.racks[lane], 0)
    exhausted |= u16(uplink < unit) << lane
    left &= left - 1
  }

  (ranks, exhausted)
}

inline fn charge_downlink(format: Format, destination: u32, shards: u32, edit frame: [u32]) {
  // It's never asked for more than it can carry.
  proved require format.is_frame(frame)
    and destination < format.rack_count
    and shards <= most_senders
  proved require frame[format.stride + destination] != 0
    and shards <= format.headroom(frame[format.stride + destination])
  claim is_downlink_charged(format, destination, shards, old frame, frame)

  // The downlinks are read a vector at a time, which stalls unless they're written that way too.
  proof format.charging(frame[format.stride + destination], destination, shards)
  downlink = frame[format.stride + destination] - shards * format.unit()
  at = format.stride + destination - destination % lane_count
  edit group = frame[at..at + lane_count]
  var downlinks = [u32(0); lane_count]
  for k in 0..lane_count {
    downlinks[k] = if u32(k) == destination % lane_count { downlink } else { group[k] }
  }

  for k in 0..lane_count { group[k] = downlinks[k] }
}

// Returns the ranks, with the destination's own shards moved to the front.
inline fn fill_route(
  rules: Rules,
  shape: Shape,
  ranking: Ranking,
  destination: u32,
  sender_count: u32,
  edit route: Route,
) -> Lanes {
  proved require shape.is_sound(rules) and ranking.has_keys(rules, shape)
  proved require destination < rules.format.rack_count
    and held_in(shape.racks, destination) < rules.rack_limit
  claim route.destination == destination
    and route.sender_count == sender_count
    and route.shard == shape.first_missing
  claim every k in 0..lane_count {
    result[k] == ranking.rank_for(shape, destination, k)
      and route.order[k] == result[k] + shape.place[k]
  }

  racks = shape.rack_lanes()
  at_home = lanes_in(racks, destination)
  if at_home.count_ones() >= rules.rack_limit { panic("the destination has no room") }

  var ranks = ranking.ranks, own = u32(0)
  if shape.with_room != 0 {
    home = (at_home | (1 << (lane_count - 1))).trailing_zeros()
    prove at_home == 0 or racks[home] == destination
    own = u32(shape.readable[home]) * u32(at_home != 0)
    prove own == shape.readable_in(destination)
    for k in 0..lane_count {
      ranks[k] = if ranking.keys[k] >= ranking.keys[home] { ranks[k] + own } else { ranks[k] }
      ranks[k] = if racks[k] == destination { 0 } else { ranks[k] }
    }
  } else {
    prove every k in 0..lane_count { shape.racks[k] != destination }
    prove shape.readable_in(destination) == 0
  }

  var order = [u8(0); lane_count]
  for k in 0..lane_count { order[k] = u8(ranks[k] + u32(shape.place[k])) }
  route = Route {
    order,
    destination: u16(destination),
    shard: shape.first_missing,
    sender_count: u8(sender_count),
    own_helpers: u8(min(own, rules.data_shards)),
  }

  ranks
}
