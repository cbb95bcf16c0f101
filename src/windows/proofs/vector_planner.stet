part of vector_planner

// The destination that holds none of any stripe.
const no_home = -1

// A sender's key is above this if its rack has a shard that can be read.
const has_shards = (1 << key_bits) - 1

spec fn are_downlinks(rules: Rules, downs: [u32]) -> Bool {
  downs.size == rules.format.stride
    and every rack, key in downs { rules.format.is_key_of(key, rack) }
}

spec fn are_keys(rules: Rules, shape: Shape, frame: [u32], k: Int, uplink: u32, key: u32) -> Bool {
  0 <= k < lane_count
    and frame.get(shape.racks[k]) == uplink
    and key
      == if uplink >= rules.format.unit() {
        uplink | (u32(shape.readable[k]) <<% key_bits)
      } else {
        0
      }
}

spec fn Ranking.is_read_from(self, rules: Rules, shape: Shape, frame: [u32]) -> Bool {
  @has_keys(rules, shape) and every k in 0..lane_count {
    frame.get(shape.racks[k]) == @uplinks[k]
      and (@keys[k] != 0) == (rules.format.headroom(@uplinks[k]) > 0)
  }
}

// Each rack that can send has a key of its own, with its readable shards on top.
spec fn Ranking.has_keys(self, rules: Rules, shape: Shape) -> Bool {
  every k in 0..lane_count {
    (@keys[k] == 0
        or shape.racks[k] < rules.format.rack_count
          and @keys[k] / (1 << key_bits) == shape.readable[k])
      and every j in 0..lane_count {
        if shape.racks[j] == shape.racks[k] {
          @keys[j] == @keys[k]
        } else {
          @keys[j] != @keys[k] or @keys[k] == 0
        }
      }
  }
}

spec fn keys_above(keys: Lanes, key: Int) -> Int { count_lanes(j => keys[j] > key) }

spec fn Ranking.is_ahead(self, shape: Shape, home: Int, key: Int, lane: Int) -> Bool {
  shape.can_read(lane) and (shape.racks[lane] == home or @keys[lane] > key)
}

// How many shards are read before those of a sender with this key.
spec fn Ranking.ahead(self, shape: Shape, home: Int, key: Int) -> Int {
  count_lanes(j => @is_ahead(shape, home, key, j))
}

spec fn Ranking.is_ranked(self, shape: Shape) -> Bool {
  every k in 0..lane_count { @ranks[k] == @ahead(shape, no_home, @keys[k]) }
}

// A lane's rank once the destination's own shards have been moved to the front.
spec fn Ranking.rank_for(self, shape: Shape, home: Int, lane: Int) -> Int {
  if not (0 <= lane < lane_count) or shape.racks[lane] == home { return 0 }
  is_behind = any k in 0..lane_count { shape.racks[k] == home and @keys[k] > @keys[lane] }
  @ranks[lane] + if is_behind { 0 } else { shape.readable_in(home) }
}

spec fn Ranking.sends(self, rules: Rules, shape: Shape, home: Int, lane: Int) -> Bool {
  0 <= lane < lane_count
    and shape.racks[lane] != home
    and @rank_for(shape, home, lane) < rules.data_shards
}

// The destination and the racks with keys above `floor` have enough shards, the ranks pick out the
// first of those, and that makes `count` senders.
spec fn Ranking.supplies(
  self,
  rules: Rules,
  shape: Shape,
  home: Int,
  floor: Int,
  count: Int,
) -> Bool {
  @is_ordered(rules, shape, home, floor)
    and count == count_lanes(k => shape.place[k] == 0 and @sends(rules, shape, home, k))
}

spec fn Ranking.is_ordered(self, rules: Rules, shape: Shape, home: Int, floor: Int) -> Bool {
  floor >= has_shards
    and @ahead(shape, home, floor) >= rules.data_shards
    and every k in 0..lane_count {
      shape.racks[k] == home
        or if @keys[k] > floor {
          @rank_for(shape, home, k) == @ahead(shape, home, @keys[k])
        } else {
          @rank_for(shape, home, k) >= rules.data_shards
        }
    }
}

// The rack is in service, and has room for the shard and for this many partial sums.
spec fn can_receive(rules: Rules, shape: Shape, frame: [u32], rack: Int, count: Int) -> Bool {
  0 <= rack < rules.format.rack_count
    and held_in(shape.racks, rack) < rules.rack_limit
    and frame.get(rules.format.stride + rack) is some(key)
    and key != 0
    and 0 <= count <= min(rules.format.headroom(key), most_senders)
}

spec fn Ranking.can_score(self, rules: Rules, shape: Shape, frame: [u32], score: u32) -> Bool {
  (home, count) = (rules.format.rack_of(score), most_senders - (score >> key_bits))
  can_receive(rules, shape, frame, home, count) and @supplies(rules, shape, home, has_shards, count)
}

spec fn senders_below(shards: Int, firsts: u16, ranks: Lanes) -> Int {
  count_lanes(k => has_bit(firsts, k) and ranks[k] < shards)
}

spec fn holder_senders(
  rules: Rules,
  shape: Shape,
  firsts: u16,
  ranks: Lanes,
  is_enough: Bool,
  k: Int,
) -> Int {
  require 0 <= k < lane_count

  needed = rules.data_shards
  if ranks[k] + shape.readable[k] >= needed {
    return senders_below(needed - min(u32(shape.readable[k]), needed), firsts, ranks)
  }

  if is_enough { senders_below(needed, firsts, ranks) - 1 } else { lane_count }
}

spec fn is_holders_score(
  rules: Rules,
  shape: Shape,
  downs: [u32],
  counts: Lanes,
  k: Int,
  score: u32,
) -> Bool {
  0 <= k < lane_count
    and has_bit(shape.with_room, k)
    and counts[k] <= most_senders
    and downs.get(shape.racks[k]) is some(key)
    and key > counts[k] << rules.format.tag_bits
    and score == (u32(most_senders - counts[k]) <<% key_bits) | key
}

spec fn are_firsts(shape: Shape, firsts: u16) -> Bool {
  every k in 0..lane_count { has_bit(firsts, k) == (shape.place[k] == 0) }
}

proof fn keys_are_distinct(rules: Rules, shape: Shape, frame: [u32], ranking: Ranking) {
  require shape.has_places(rules), rules.format.is_frame(frame)
  require every k in 0..lane_count {
    are_keys(rules, shape, frame, k, ranking.uplinks[k], ranking.keys[k])
  }

  claim ranking.is_read_from(rules, shape, frame)

  prove every k in 0..lane_count {
    key = ranking.keys[k]
    (key != 0) == (rules.format.headroom(ranking.uplinks[k]) > 0)
      and (key == 0
        or shape.racks[k] < rules.format.rack_count
          and key / (1 << key_bits) == shape.readable[k]
          and rules.format.rack_of(key) == shape.racks[k])
  } by {
    if ranking.uplinks[k] != 0 {
      rules.format.count_above(shape.readable[k], ranking.uplinks[k])
    }
  }
}

proof fn ranks_are_counted(
  rules: Rules,
  shape: Shape,
  frame: [u32],
  ranking: Ranking,
  counted: Lanes,
) {
  require shape.has_places(rules), rules.format.is_frame(frame)
  require every k in 0..lane_count {
    are_keys(rules, shape, frame, k, ranking.uplinks[k], ranking.keys[k])
      and counted[k] == (if shape.can_read(k) { ranking.keys[k] } else { 0 })
      and ranking.ranks[k] == keys_above(counted, ranking.keys[k])
  }

  claim ranking.is_read_from(rules, shape, frame) and ranking.is_ranked(shape)
  claim ranking.ahead(shape, no_home, 0) == count_lanes(k => counted[k] != 0)

  keys_are_distinct(rules, shape, frame, ranking)
  prove every k in 0..lane_count {
    ranking.ranks[k] == ranking.ahead(shape, no_home, ranking.keys[k])
  } by {
    key = ranking.keys[k]
    counting.counts_agree(j => counted[j] > key, j => ranking.is_ahead(shape, no_home, key, j))
  }
}

// A rack's shards all come before those of any rack with a lower key.
proof fn racks_follow(
  rules: Rules,
  shape: Shape,
  ranking: Ranking,
  home: Int,
  lane: Int,
  key: Int,
) {
  require shape.has_places(rules), ranking.has_keys(rules, shape), 0 <= lane < lane_count
  require shape.racks[lane] != home, ranking.keys[lane] > key, key >= 0
  claim ranking.ahead(shape, home, key)
    >= ranking.ahead(shape, home, ranking.keys[lane]) + shape.readable[lane]

  (own_key, rack) = (ranking.keys[lane], shape.racks[lane])
  counting.counts_add(
    j => ranking.is_ahead(shape, home, own_key, j),
    j => shape.reads(j, rack),
    j => ranking.is_ahead(shape, home, own_key, j) or shape.reads(j, rack),
  )
}

// Moving the destination's shards to the front only delays those that they were behind.
proof fn moving_home(rules: Rules, shape: Shape, ranking: Ranking, home: Int, key: Int) {
  require ranking.has_keys(rules, shape)

  spec is_behind = any k in 0..lane_count { shape.racks[k] == home and ranking.keys[k] > key }
  claim ranking.ahead(shape, home, key)
    == ranking.ahead(shape, no_home, key) + if is_behind { 0 } else { shape.readable_in(home) }
}

proof fn ranks_give_order(rules: Rules, shape: Shape, ranking: Ranking, home: Int) {
  require shape.has_places(rules), ranking.has_keys(rules, shape), ranking.is_ranked(shape)
  require ranking.ahead(shape, home, 0) >= rules.data_shards
  claim ranking.is_ordered(rules, shape, home, has_shards)

  shape.places_count_up(rules)
  counting.counts_agree(
    j => ranking.is_ahead(shape, home, 0, j),
    j => ranking.is_ahead(shape, home, has_shards, j),
  )
  prove every k in 0..lane_count {
    shape.racks[k] == home
      or ranking.rank_for(shape, home, k) == ranking.ahead(shape, home, ranking.keys[k])
  } by {
    moving_home(rules, shape, ranking, home, ranking.keys[k])
  }

  prove every k in 0..lane_count {
    if ranking.keys[k] <= has_shards {
      ranking.ahead(shape, home, ranking.keys[k]) >= rules.data_shards
    }
  } by {
    key = ranking.keys[k]
    counting.count_grows(
      j => ranking.is_ahead(shape, home, has_shards, j),
      j => ranking.is_ahead(shape, home, key, j),
    )
  }
}

proof fn outsiders_score(
  rules: Rules,
  shape: Shape,
  frame: [u32],
  ranking: Ranking,
  firsts: u16,
  senders: u32,
  downlink: u32,
) {
  require shape.has_places(rules), not shape.is_forced, rules.format.is_frame(frame)
  require ranking.has_keys(rules, shape), ranking.is_ranked(shape), are_firsts(shape, firsts)
  require ranking.ahead(shape, no_home, 0) >= rules.data_shards
  require senders == senders_below(rules.data_shards, firsts, ranking.ranks),
    senders <= most_senders
  require downlink > senders * rules.format.unit()
  require any rack in 0..rules.format.stride {
    frame[rules.format.stride + rack] == downlink and not shape.is_barred(rack)
  }

  claim ranking.can_score(
    rules,
    shape,
    frame,
    (u32(most_senders - senders) <<% key_bits) | downlink,
  )

  home = rules.format.rack_of(downlink)
  prove rules.format.is_key_of(downlink, home) and frame[rules.format.stride + home] == downlink
  prove held_in(shape.racks, home) == 0 and shape.readable_in(home) == 0
  rules.format.charging(downlink, home, senders)
  rules.format.count_above(u32(most_senders - senders), downlink)
  moving_home(rules, shape, ranking, home, 0)
  ranks_give_order(rules, shape, ranking, home)
  counting.counts_agree(
    k => has_bit(firsts, k) and ranking.ranks[k] < rules.data_shards,
    k => shape.place[k] == 0 and ranking.sends(rules, shape, home, k),
  )
}

proof fn holder_is_supplied(
  rules: Rules,
  shape: Shape,
  ranking: Ranking,
  firsts: u16,
  lane: Int,
  count: Int,
) {
  require shape.has_places(rules), ranking.has_keys(rules, shape), ranking.is_ranked(shape)
  require are_firsts(shape, firsts),
    0 <= lane < lane_count,
    shape.racks[lane] < rules.format.rack_count

  spec total = ranking.ahead(shape, no_home, 0)

  require count
      == holder_senders(rules, shape, firsts, ranking.ranks, total >= rules.data_shards, lane),
    count < lane_count

  claim ranking.supplies(rules, shape, shape.racks[lane], has_shards, count)

  (home, own, needed) = (shape.racks[lane], shape.readable[lane], rules.data_shards)
  shape.places_count_up(rules)
  moving_home(rules, shape, ranking, home, 0)
  if ranking.keys[lane] > 0 { racks_follow(rules, shape, ranking, no_home, lane, 0) }
  prove ranking.ahead(shape, home, 0) >= needed
  ranks_give_order(rules, shape, ranking, home)
  prove every k in 0..lane_count {
    if ranking.keys[k] < ranking.keys[lane] {
      ranking.ranks[k] >= ranking.ranks[lane] + own
    } else {
      ranking.ranks[k] <= ranking.ranks[lane]
    }
  } by {
    if ranking.keys[k] < ranking.keys[lane] {
      racks_follow(rules, shape, ranking, no_home, lane, ranking.keys[k])
    }

    if ranking.keys[k] > ranking.keys[lane] {
      racks_follow(rules, shape, ranking, no_home, k, ranking.keys[lane])
    }
  }

  prove every k in 0..lane_count {
    shape.racks[k] == home
      or ranking.rank_for(shape, home, k)
        == ranking.ranks[k] + if ranking.keys[k] < ranking.keys[lane] { 0 } else { own }
  }

  if ranking.ranks[lane] + own >= needed {
    fewer = needed - min(u32(own), needed)
    counting.counts_agree(
      k => has_bit(firsts, k) and ranking.ranks[k] < fewer,
      k => shape.place[k] == 0 and ranking.sends(rules, shape, home, k),
    )
  } else {
    prove ranking.keys[lane] > has_shards by {
      key = ranking.keys[lane]
      if key <= has_shards {
        counting.count_grows(
          j => ranking.is_ahead(shape, no_home, 0, j),
          j => ranking.is_ahead(shape, no_home, key, j),
        )
      }
    }

    first = shape.first_lane(home)
    shape.first_is_first(rules, lane)
    counting.count_loses(
      first,
      k => has_bit(firsts, k) and ranking.ranks[k] < needed,
      k => shape.place[k] == 0 and ranking.sends(rules, shape, home, k),
    )
  }
}

proof fn holders_score(
  rules: Rules,
  shape: Shape,
  frame: [u32],
  ranking: Ranking,
  firsts: u16,
  counts: Lanes,
  score: u32,
) {
  require shape.has_places(rules), shape.has_room_marked(rules), rules.format.is_frame(frame)
  require ranking.has_keys(rules, shape), ranking.is_ranked(shape), are_firsts(shape, firsts)

  spec is_enough = ranking.ahead(shape, no_home, 0) >= rules.data_shards
  spec downs = frame[rules.format.stride..2 * rules.format.stride]

  require every k in 0..lane_count {
    shape.readable[k] >= rules.rack_limit
      or counts[k] == holder_senders(rules, shape, firsts, ranking.ranks, is_enough, k)
  }

  require any k in 0..lane_count { is_holders_score(rules, shape, downs, counts, k, score) }

  claim ranking.can_score(rules, shape, frame, score)

  prove every k in 0..lane_count {
    if is_holders_score(rules, shape, downs, counts, k, score) {
      ranking.can_score(rules, shape, frame, score)
    }
  } by {
    home = shape.racks[k]
    key = frame[rules.format.stride + home]
    counting.count_grows(j => shape.reads(j, home), j => shape.racks[j] == home)
    rules.format.charging(key, home, counts[k])
    rules.format.count_above(u32(most_senders - counts[k]), key)
    holder_is_supplied(rules, shape, ranking, firsts, k, counts[k])
  }
}

spec fn Route.position(self, lane: Int) -> Int {
  if 0 <= lane < lane_count { @order[lane] } else { 0 }
}

spec fn rack_at(shape: Shape, lane: Int) -> Int {
  if 0 <= lane < lane_count { shape.racks[lane] } else { 0 }
}

spec fn Route.follows(self, rules: Rules, shape: Shape, ranking: Ranking, floor: Int) -> Bool {
  shape.is_sound(rules)
    and ranking.has_keys(rules, shape)
    and ranking.supplies(rules, shape, @destination, floor, @sender_count)
    and every k in 0..lane_count {
      @order[k] == ranking.rank_for(shape, @destination, k) + shape.place[k]
    }
}

// The shards on offer get different positions, from 0 up.
proof fn route_reads_enough(
  rules: Rules,
  shape: Shape,
  ranking: Ranking,
  floor: Int,
  route: Route,
) {
  require route.follows(rules, shape, ranking, floor), route.destination < rules.format.rack_count
  claim count_lanes(k => route.reads(rules, k)) == rules.data_shards

  home = Int(route.destination)
  total = ranking.ahead(shape, home, floor)
  shape.places_count_up(rules)
  prove every k in 0..lane_count {
    if ranking.is_ahead(shape, home, floor, k) {
      ranking.rank_for(shape, home, k) + shape.readable[k] <= total
    }
  } by {
    if shape.racks[k] == home {
      counting.count_grows(j => shape.reads(j, home), j => ranking.is_ahead(shape, home, floor, j))
    } else {
      racks_follow(rules, shape, ranking, home, k, floor)
    }
  }

  prove every k in 0..lane_count {
    every j in 0..lane_count {
      if ranking.is_ahead(shape, home, floor, k)
          and ranking.is_ahead(shape, home, floor, j)
          and shape.racks[k] != home
          and (shape.racks[j] == home or ranking.keys[j] > ranking.keys[k]) {
        route.order[j] < route.order[k]
      }
    }
  } by {
    key = ranking.keys[k]
    if shape.racks[j] == home {
      counting.count_grows(i => shape.reads(i, home), i => ranking.is_ahead(shape, home, key, i))
    } else {
      racks_follow(rules, shape, ranking, home, j, key)
    }
  }

  counting.values_leave_no_gap(
    rules.data_shards,
    k => ranking.is_ahead(shape, home, floor, k),
    k => route.position(k),
  )
  counting.counts_agree(
    k => route.reads(rules, k),
    k => ranking.is_ahead(shape, home, floor, k) and route.position(k) < rules.data_shards,
  )
}

// A rack that's ranked among the senders does have a helper, which is its first shard.
proof fn senders_have_helpers(
  rules: Rules,
  shape: Shape,
  ranking: Ranking,
  floor: Int,
  route: Route,
) {
  require route.follows(rules, shape, ranking, floor)
  claim every k in 0..lane_count {
    sends = ranking.sends(rules, shape, route.destination, k)
    route.has_sender(rules, shape.racks, shape.racks[k]) == sends
      and (not sends
        or ranking.keys[k] > floor and any j in 0..lane_count {
          shape.racks[j] == shape.racks[k]
            and shape.place[j] == 0
            and ranking.sends(rules, shape, route.destination, j)
        })
  }

  home = Int(route.destination)

  prove every k in 0..lane_count {
    if ranking.sends(rules, shape, home, k) {
      first = shape.first_lane(shape.racks[k])
      shape.reads(first, shape.racks[k]) and shape.place[first] == 0 and route.reads(rules, first)
    }
  } by {
    shape.first_is_first(rules, k)
  }
}

proof fn route_is_sound(rules: Rules, shape: Shape, ranking: Ranking, floor: Int, route: Route) {
  require route.follows(rules, shape, ranking, floor), route.shard == shape.first_missing
  require route.destination < rules.format.rack_count,
    held_in(shape.racks, route.destination) < rules.rack_limit
  claim route.is_sound(rules, shape.racks)
  claim every k in 0..lane_count {
    sends = ranking.sends(rules, shape, route.destination, k)
    route.has_sender(rules, shape.racks, shape.racks[k]) == sends
      and (not sends or ranking.keys[k] > floor)
  }

  (home, no_rack) = (Int(route.destination), rules.format.rack_count)
  route_reads_enough(rules, shape, ranking, floor, route)
  senders_have_helpers(rules, shape, ranking, floor, route)
  shape.places_count_up(rules)
  counting.values_count(
    no_rack,
    k => shape.place[k] == 0 and ranking.sends(rules, shape, home, k),
    k => rack_at(shape, k),
    rack => route.has_sender(rules, shape.racks, rack),
  )
  counting.counts_agree(
    k => shape.place[k] == 0 and ranking.sends(rules, shape, home, k),
    k => shape.place[k] == 0
      and ranking.sends(rules, shape, home, k)
      and rack_at(shape, k) < no_rack,
  )
}

spec fn is_downlink_charged(
  format: Format,
  destination: Int,
  shards: Int,
  before: [u32],
  after: [u32],
) -> Bool {
  format.is_frame(after) and after.size == before.size and every link, key in after {
    if link == format.stride + destination {
      format.headroom(key) == format.headroom(before[link]) - shards and key <= before[link]
    } else {
      key == before[link]
    }
  }
}

spec fn is_uplink_charged(format: Format, rack: Int, sends: Bool, before: u32, after: u32) -> Bool {
  format.is_key_of(after, rack)
    and format.headroom(after) == format.headroom(before) - Int(sends)
    and (if sends { after < before } else { after == before })
}

proof fn uplinks_are_charged(
  rules: Rules,
  shape: Shape,
  ranking: Ranking,
  route: Route,
  frame: [u32],
  uplinks: Lanes,
) {
  require shape.has_places(rules),
    rules.format.is_frame(frame),
    ranking.is_read_from(rules, shape, frame)
  require every k in 0..lane_count {
    if route.has_sender(rules, shape.racks, shape.racks[k]) {
      ranking.keys[k] != 0 and uplinks[k] == ranking.uplinks[k] -% rules.format.unit()
    } else {
      uplinks[k] == ranking.uplinks[k]
    }
  }

  claim every k in 0..lane_count {
    rack = shape.racks[k]
    is_uplink_charged(
      rules.format,
      rack,
      route.has_sender(rules, shape.racks, rack),
      frame[rack],
      uplinks[k],
    )
  } by {
    rules.format.charging(ranking.uplinks[k], shape.racks[k], 1)
  }
}

proof fn all_is_charged(
  rules: Rules,
  shape: Shape,
  route: Route,
  before: [u32],
  received: [u32],
  after: [u32],
) {
  spec format = rules.format

  require format.is_frame(before), after.size == before.size
  require is_downlink_charged(format, route.destination, route.sender_count, before, received)
  require after[format.stride..] == received[format.stride..]
  require every rack in 0..format.stride {
    is_uplink_charged(
      format,
      rack,
      route.has_sender(rules, shape.racks, rack),
      before[rack],
      after[rack],
    )
  }

  claim format.is_frame(after) and route.is_charged(rules, shape.racks, before, after)
}

// Whether the rack is vital, and not among those that are `left`.
spec fn is_done(shape: Shape, left: u16, rack: Int) -> Bool {
  any k in 0..lane_count {
    shape.racks[k] == rack and has_bit(shape.vital, k) and not has_bit(left, k)
  }
}

spec fn are_vital_charged(
  rules: Rules,
  shape: Shape,
  left: u16,
  before: [u32],
  after: [u32],
) -> Bool {
  rules.format.is_frame(after) and after.size == before.size and every link, key in after {
    if is_done(shape, left, link) {
      rules.format.headroom(key) == rules.format.headroom(before[link]) - 1 and key <= before[link]
    } else {
      key == before[link]
    }
  }
}

spec fn is_done_above(shape: Shape, left: u16, keys: Lanes, key: Int, lane: Int) -> Bool {
  shape.can_read(lane) and is_done(shape, left, shape.racks[lane]) and keys[lane] > key
}

spec fn vital_rank(shape: Shape, left: u16, keys: Lanes, key: Int) -> Int {
  count_lanes(j => is_done_above(shape, left, keys, key, j))
}

spec fn are_alike_in_racks(shape: Shape, keys: Lanes) -> Bool {
  every k in 0..lane_count {
    every j in 0..lane_count { shape.racks[j] != shape.racks[k] or keys[j] == keys[k] }
  }
}

proof fn one_more_vital(rules: Rules, shape: Shape, left: u16, keys: Lanes) {
  require shape.has_places(rules), shape.has_forced_senders(rules), are_alike_in_racks(shape, keys)
  require left != 0, every k in 0..lane_count { has_bit(shape.vital, k) or not has_bit(left, k) }

  spec lane = left.trailing_zeros()
  spec rest = left & (left -% 1)
  claim lane < lane_count
    and has_bit(shape.vital, lane)
    and not is_done(shape, left, shape.racks[lane])
  claim every k in 0..lane_count { has_bit(shape.vital, k) or not has_bit(rest, k) }
  claim every rack: Int {
    is_done(shape, rest, rack) == (is_done(shape, left, rack) or rack == shape.racks[lane])
  }

  claim every k in 0..lane_count {
    vital_rank(shape, rest, keys, keys[k])
      == vital_rank(shape, left, keys, keys[k])
        + if keys[lane] > keys[k] { shape.readable[lane] } else { 0 }
  }

  counting.lowest_bit(left)
  shape.places_count_up(rules)
  prove every rack: Int {
    is_done(shape, rest, rack) == (is_done(shape, left, rack) or rack == shape.racks[lane])
  }

  prove every k in 0..lane_count {
    vital_rank(shape, rest, keys, keys[k])
      == vital_rank(shape, left, keys, keys[k])
        + if keys[lane] > keys[k] { shape.readable[lane] } else { 0 }
  } by {
    (key, rack) = (keys[k], shape.racks[lane])
    if keys[lane] > key {
      counting.counts_add(
        j => is_done_above(shape, left, keys, key, j),
        j => shape.reads(j, rack),
        j => is_done_above(shape, rest, keys, key, j),
      )
    } else {
      counting.counts_agree(
        j => is_done_above(shape, left, keys, key, j),
        j => is_done_above(shape, rest, keys, key, j),
      )
    }
  }
}

// The vital racks have more shards than any other, so theirs are the keys above this.
spec fn forced_floor(rules: Rules, shape: Shape) -> Int {
  margin = count_lanes(k => shape.can_read(k)) - rules.data_shards
  max(Int(rules.rack_limit), margin + 1) * (1 << key_bits) - 1
}

spec fn Ranking.has_vital_keys(self, rules: Rules, shape: Shape) -> Bool {
  every k in 0..lane_count {
    is_vital = is_done(shape, 0, shape.racks[k])
    is_vital == (@keys[k] > forced_floor(rules, shape)) and is_vital == shape.is_vital(k, rules)
  }
}

proof fn vital_keys_are_largest(rules: Rules, shape: Shape, ranking: Ranking) {
  require shape.has_places(rules),
    shape.has_forced_senders(rules),
    shape.is_settled(rules),
    ranking.has_keys(rules, shape)
  require every k in 0..lane_count { not has_bit(shape.vital, k) or ranking.keys[k] != 0 }
  claim ranking.has_vital_keys(rules, shape)

  prove every k in 0..lane_count {
    if shape.is_vital(k, rules) { is_done(shape, 0, shape.racks[k]) }
  } by {
    shape.first_is_first(rules, k)
  }
}

proof fn forced_ranks_give_order(rules: Rules, shape: Shape, ranking: Ranking, home: Int) {
  require shape.has_places(rules), shape.has_forced_senders(rules), ranking.has_keys(rules, shape)
  require ranking.has_vital_keys(rules, shape)
  require every k in 0..lane_count {
    ranking.ranks[k] == vital_rank(shape, 0, ranking.keys, ranking.keys[k])
  }

  require not is_done(shape, 0, home)

  spec floor = forced_floor(rules, shape)
  claim ranking.is_ordered(rules, shape, home, floor)
  claim every k in 0..lane_count {
    ranking.sends(rules, shape, home, k) == shape.is_vital(k, rules)
  }

  keys = ranking.keys
  counting.count_grows(j => shape.is_vital(j, rules), j => ranking.is_ahead(shape, home, floor, j))
  counting.count_grows(j => ranking.is_ahead(shape, home, floor, j), j => shape.can_read(j))
  prove every k in 0..lane_count {
    if keys[k] > floor {
      ranking.rank_for(shape, home, k) == ranking.ahead(shape, home, keys[k]) < rules.data_shards
    }
  } by {
    key = keys[k]
    counting.counts_agree(
      j => is_done_above(shape, 0, keys, key, j),
      j => ranking.is_ahead(shape, no_home, key, j),
    )
    moving_home(rules, shape, ranking, home, key)
    racks_follow(rules, shape, ranking, home, k, floor)
  }
}

proof fn forced_senders_supply(
  rules: Rules,
  shape: Shape,
  frame: [u32],
  ranking: Ranking,
  downlink: u32,
) {
  require shape.is_sound(rules),
    shape.is_forced,
    rules.format.is_frame(frame),
    ranking.has_keys(rules, shape)
  require every k in 0..lane_count { not has_bit(shape.vital, k) or ranking.keys[k] != 0 }
  require every k in 0..lane_count {
    ranking.ranks[k] == vital_rank(shape, 0, ranking.keys, ranking.keys[k])
  }

  spec count = shape.vital.count_ones()
  spec home = rules.format.rack_of(downlink)

  require downlink > count * rules.format.unit()
  require any rack in 0..rules.format.stride {
    frame[rules.format.stride + rack] == downlink and not shape.is_barred(rack)
  }

  claim can_receive(rules, shape, frame, home, count)
  claim ranking.supplies(rules, shape, home, forced_floor(rules, shape), count)
  claim every k in 0..lane_count {
    ranking.sends(rules, shape, home, k) == is_done(shape, 0, shape.racks[k])
  }

  prove rules.format.is_key_of(downlink, home)
    and frame[rules.format.stride + home] == downlink
    and not shape.is_barred(home)
  prove held_in(shape.racks, home) < rules.rack_limit
  counting.count_grows(j => shape.reads(j, home), j => shape.racks[j] == home)
  vital_keys_are_largest(rules, shape, ranking)
  forced_ranks_give_order(rules, shape, ranking, home)
  counting.ones_count(
    shape.vital,
    k => shape.place[k] == 0 and ranking.sends(rules, shape, home, k),
  )
}

proof fn forced_is_charged(
  rules: Rules,
  shape: Shape,
  route: Route,
  before: [u32],
  sent: [u32],
  after: [u32],
) {
  require shape.has_places(rules), are_vital_charged(rules, shape, 0, before, sent)
  require is_downlink_charged(rules.format, route.destination, route.sender_count, sent, after)
  require every k in 0..lane_count {
    route.has_sender(rules, shape.racks, shape.racks[k]) == is_done(shape, 0, shape.racks[k])
  }

  claim route.is_charged(rules, shape.racks, before, after)
}

spec fn is_exhausted(rules: Rules, shape: Shape, before: [u32], after: [u32], lane: Int) -> Bool {
  0 <= lane < lane_count
    and shape.place[lane] == 0
    and before.get(shape.racks[lane]) is some(was)
    and after.get(shape.racks[lane]) is some(now)
    and rules.format.headroom(was) > 0
    and rules.format.headroom(now) == 0
}

proof fn firsts_are_exhausted(
  rules: Rules,
  shape: Shape,
  route: Route,
  before: [u32],
  after: [u32],
  lanes: u16,
) {
  require shape.has_places(rules),
    rules.format.is_frame(before),
    route.is_charged(rules, shape.racks, before, after)
  require every k in 0..lane_count { not route.reads(rules, k) or shape.can_read(k) }
  require every k in 0..lane_count {
    has_bit(lanes, k) == is_exhausted(rules, shape, before, after, k)
  }

  claim are_exhausted(rules.format, shape.racks, lanes, before, after)

  shape.places_count_up(rules)
  prove every k in 0..lane_count {
    if shape.can_read(k) {
      any j in 0..lane_count { shape.racks[j] == shape.racks[k] and shape.place[j] == 0 }
    }
  } by {
    shape.first_is_first(rules, k)
  }
}
