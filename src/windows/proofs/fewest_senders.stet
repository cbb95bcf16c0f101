// Why the vector planner only refuses a repair that can't start in any way.
part of vector_planner

// The way can be used now, with the shards that the shape says can be read.
pub spec fn works(way: Way, rules: Rules, shape: Shape, frame: [u32]) -> Bool {
  way.is_open(rules.format, frame)
    and held_in(shape.racks, way.destination) < rules.rack_limit
    and shape.shards_where(k => is_used(way, shape, k)) >= rules.data_shards
}

pub spec fn is_used(way: Way, shape: Shape, lane: Int) -> Bool { way.has(rack_at(shape, lane)) }

// Racks with at least `level` shards each can only be outdone by more racks with at most that many.
proof fn smaller_racks_are_more(
  rules: Rules,
  shape: Shape,
  large: fn(Int) -> Bool,
  small: fn(Int) -> Bool,
  level: Int,
) {
  require shape.has_places(rules), shape.picks_racks(large), shape.picks_racks(small), level >= 0
  require every k in 0..lane_count {
    not shape.can_read(k)
      or if large(k) {
        shape.readable[k] >= level
      } else {
        not small(k) or shape.readable[k] <= level
      }
  }

  require shape.shards_where(large) < shape.shards_where(small)
  claim shape.racks_where(large) < shape.racks_where(small)

  shape.shards_per_rack(rules, k => large(k) and not small(k), level, lane_count)
  shape.shards_per_rack(rules, k => small(k) and not large(k), 0, level)
  counting.counts_differ(
    k => shape.can_read(k) and large(k),
    k => shape.can_read(k) and small(k),
    k => shape.can_read(k) and (large(k) and not small(k)),
    k => shape.can_read(k) and (small(k) and not large(k)),
  )
  counting.counts_differ(
    k => shape.place[k] == 0 and large(k),
    k => shape.place[k] == 0 and small(k),
    k => shape.place[k] == 0 and (large(k) and not small(k)),
    k => shape.place[k] == 0 and (small(k) and not large(k)),
  )
}

spec fn Ranking.key_at(self, lane: Int) -> Int {
  if 0 <= lane < lane_count { @keys[lane] } else { 0 }
}

spec fn Ranking.is_before(self, shape: Shape, home: Int, key: Int, lane: Int) -> Bool {
  rack_at(shape, lane) != home and @key_at(lane) > key
}

proof fn way_has_enough(rules: Rules, shape: Shape, frame: [u32], ranking: Ranking, way: Way) {
  require ranking.is_read_from(rules, shape, frame), works(way, rules, shape, frame)
  claim ranking.ahead(shape, way.destination, 0) >= rules.data_shards

  home = way.destination
  counting.count_grows(
    k => shape.can_read(k) and is_used(way, shape, k),
    k => ranking.is_ahead(shape, home, 0, k),
  )
}

// No way has fewer senders than the ranking picks for its destination.
proof fn ranking_is_best(
  rules: Rules,
  shape: Shape,
  frame: [u32],
  ranking: Ranking,
  way: Way,
  count: Int,
) {
  require shape.is_sound(rules),
    ranking.is_read_from(rules, shape, frame),
    works(way, rules, shape, frame)
  require ranking.supplies(rules, shape, way.destination, has_shards, count)
  claim 0 <= count <= min(way.senders.size, most_senders)

  (home, senders) = (way.destination, way.senders)
  counting.count_grows_by(
    shape.first_missing,
    k => shape.place[k] == 0 and ranking.sends(rules, shape, home, k),
    _ => true,
  )
  picked = range_list(0, lane_count)
    .filter(k => shape.place[k] == 0 and ranking.sends(rules, shape, home, k))
  if picked.min_by(k => ranking.key_at(k)) is some(last) {
    key = ranking.key_at(last)
    prove shape.place[last] == 0 and ranking.sends(rules, shape, home, last) and key > has_shards
    prove ranking.ahead(shape, home, key) < rules.data_shards
    prove every k in 0..lane_count {
      if shape.place[k] == 0 and ranking.sends(rules, shape, home, k) { ranking.keys[k] >= key }
    } by {
      prove picked.has(k)
    }

    shape.first_is_first(rules, last)
    counting.count_grows(
      k => shape.place[k] == 0 and ranking.sends(rules, shape, home, k) and k != last,
      k => shape.place[k] == 0 and ranking.is_before(shape, home, key, k),
    )
    counting.count_loses(
      last,
      k => shape.place[k] == 0 and ranking.sends(rules, shape, home, k),
      k => shape.place[k] == 0 and ranking.sends(rules, shape, home, k) and k != last,
    )
    counting.counts_add(
      k => shape.reads(k, home),
      k => shape.can_read(k) and ranking.is_before(shape, home, key, k),
      k => ranking.is_ahead(shape, home, key, k),
    )
    counting.counts_add(
      k => shape.reads(k, home),
      k => shape.can_read(k) and shape.is_among(k, senders),
      k => shape.can_read(k) and is_used(way, shape, k),
    )
    smaller_racks_are_more(
      rules,
      shape,
      k => ranking.is_before(shape, home, key, k),
      k => shape.is_among(k, senders),
      shape.readable[last],
    )
    shape.racks_are_listed(rules, senders)
  }
}

spec fn is_holder_open(rules: Rules, shape: Shape, downs: [u32], counts: Lanes, k: Int) -> Bool {
  0 <= k < lane_count
    and has_bit(shape.with_room, k)
    and counts[k] <= most_senders
    and downs.get(shape.racks[k]) is some(key)
    and key > counts[k] << rules.format.tag_bits
}

proof fn holder_is_open(
  rules: Rules,
  shape: Shape,
  frame: [u32],
  ranking: Ranking,
  firsts: u16,
  counts: Lanes,
  way: Way,
  lane: Int,
) {
  require shape.is_sound(rules),
    rules.format.is_frame(frame),
    ranking.is_read_from(rules, shape, frame)
  require ranking.is_ranked(shape), are_firsts(shape, firsts), works(way, rules, shape, frame)
  require 0 <= lane < lane_count, shape.racks[lane] == way.destination

  spec is_enough = ranking.ahead(shape, no_home, 0) >= rules.data_shards

  require shape.readable[lane] >= rules.rack_limit
    or counts[lane] == holder_senders(rules, shape, firsts, ranking.ranks, is_enough, lane)

  claim is_holder_open(
    rules,
    shape,
    frame[rules.format.stride..2 * rules.format.stride],
    counts,
    lane,
  )

  home = way.destination
  counting.count_grows(j => shape.reads(j, home), j => shape.racks[j] == home)
  way_has_enough(rules, shape, frame, ranking, way)
  moving_home(rules, shape, ranking, home, 0)

  fewer = rules.data_shards - min(u32(shape.readable[lane]), rules.data_shards)
  counting.count_grows_by(
    shape.first_missing,
    k => has_bit(firsts, k) and ranking.ranks[k] < fewer,
    _ => true,
  )
  holder_is_supplied(rules, shape, ranking, firsts, lane, counts[lane])
  ranking_is_best(rules, shape, frame, ranking, way, counts[lane])
  rules.format.charging(frame[rules.format.stride + home], home, counts[lane])
}

proof fn outsider_is_open(
  rules: Rules,
  shape: Shape,
  frame: [u32],
  ranking: Ranking,
  firsts: u16,
  way: Way,
) {
  require shape.is_sound(rules),
    rules.format.is_frame(frame),
    ranking.is_read_from(rules, shape, frame)
  require ranking.is_ranked(shape), are_firsts(shape, firsts), works(way, rules, shape, frame)
  require every k in 0..lane_count { shape.racks[k] != way.destination }

  spec senders = senders_below(rules.data_shards, firsts, ranking.ranks)
  claim ranking.ahead(shape, no_home, 0) >= rules.data_shards and senders <= most_senders
  claim frame[rules.format.stride + way.destination] > senders * rules.format.unit()

  home = way.destination
  prove shape.readable_in(home) == 0
  way_has_enough(rules, shape, frame, ranking, way)
  ranks_give_order(rules, shape, ranking, home)
  counting.counts_agree(
    k => has_bit(firsts, k) and ranking.ranks[k] < rules.data_shards,
    k => shape.place[k] == 0 and ranking.sends(rules, shape, home, k),
  )
  ranking_is_best(rules, shape, frame, ranking, way, senders)
  rules.format.charging(frame[rules.format.stride + home], home, senders)
}

// Every way has each vital rack among its senders.
pub proof fn vital_racks_send(rules: Rules, shape: Shape, frame: [u32], way: Way) {
  require shape.has_places(rules), shape.has_vital_marked(rules), works(way, rules, shape, frame)
  claim every k in 0..lane_count {
    not has_bit(shape.vital, k) or way.senders.has(shape.racks[k])
  }

  claim shape.vital.count_ones() <= way.senders.size

  prove every k in 0..lane_count {
    if has_bit(shape.vital, k) { way.senders.has(shape.racks[k]) }
  } by {
    rack = shape.racks[k]
    counting.count_grows(j => shape.reads(j, rack), j => shape.racks[j] == rack)
    counting.counts_add(
      j => shape.reads(j, rack),
      j => shape.can_read(j) and not shape.reads(j, rack),
      j => shape.can_read(j),
    )
    if not way.has(rack) {
      counting.count_grows(
        j => shape.can_read(j) and is_used(way, shape, j),
        j => shape.can_read(j) and not shape.reads(j, rack),
      )
    }
  }

  senders = way.senders
  counting.ones_count(shape.vital, k => has_bit(shape.vital, k))
  counting.count_grows(
    k => has_bit(shape.vital, k),
    k => shape.place[k] == 0 and shape.is_among(k, senders),
  )
  shape.racks_are_listed(rules, senders)
}

proof fn forced_way_is_open(rules: Rules, shape: Shape, frame: [u32], way: Way) {
  require shape.is_sound(rules),
    shape.is_forced,
    rules.format.is_frame(frame),
    works(way, rules, shape, frame)
  claim not shape.is_barred(way.destination)
  claim frame[rules.format.stride + way.destination]
    > shape.vital.count_ones() * rules.format.unit()
  claim every k in 0..lane_count {
    not has_bit(shape.vital, k) or frame[shape.racks[k]] >= rules.format.unit()
  }

  vital_racks_send(rules, shape, frame, way)
  rules.format.charging(
    frame[rules.format.stride + way.destination],
    way.destination,
    shape.vital.count_ones(),
  )
}

pub proof fn suits_and_works(rules: Rules, shape: Shape, arriving: u16, frame: [u32], way: Way) {
  require shape.is_waiting_for(rules, arriving),
    way.is_open(rules.format, frame),
    way.suits(rules, shape.racks, arriving)
  claim works(way, rules, shape, frame)
}

pub proof fn stuck_is_blocked(rules: Rules, shape: Shape, arriving: u16, frame: [u32]) {
  require shape.is_waiting_for(rules, arriving), has_no_way(rules, shape, frame)
  claim every way: Way {
    not (way.is_open(rules.format, frame) and way.suits(rules, shape.racks, arriving))
  }
}

pub spec fn has_no_way(rules: Rules, shape: Shape, frame: [u32]) -> Bool {
  every way: Way { not works(way, rules, shape, frame) }
}

proof fn forced_ways_are_open(rules: Rules, shape: Shape, frame: [u32]) {
  require shape.is_sound(rules), shape.is_forced, rules.format.is_frame(frame)
  claim every way: Way {
    not works(way, rules, shape, frame)
      or not shape.is_barred(way.destination)
        and frame[rules.format.stride + way.destination]
          > shape.vital.count_ones() * rules.format.unit()
        and every k in 0..lane_count {
          not has_bit(shape.vital, k) or frame[shape.racks[k]] >= rules.format.unit()
        }
  } by {
    forced_way_is_open(rules, shape, frame, way)
  }
}

proof fn no_holder_works(
  rules: Rules,
  shape: Shape,
  frame: [u32],
  ranking: Ranking,
  firsts: u16,
  counts: Lanes,
) {
  require shape.is_sound(rules),
    rules.format.is_frame(frame),
    ranking.is_read_from(rules, shape, frame)
  require ranking.is_ranked(shape), are_firsts(shape, firsts)

  spec is_enough = ranking.ahead(shape, no_home, 0) >= rules.data_shards

  require every k in 0..lane_count {
    (shape.readable[k] >= rules.rack_limit
        or counts[k] == holder_senders(rules, shape, firsts, ranking.ranks, is_enough, k))
      and not is_holder_open(
        rules,
        shape,
        frame[rules.format.stride..2 * rules.format.stride],
        counts,
        k,
      )
  }

  claim every way: Way {
    every k in 0..lane_count {
      not (works(way, rules, shape, frame) and shape.racks[k] == way.destination)
    }
  } by {
    holder_is_open(rules, shape, frame, ranking, firsts, counts, way, k)
  }
}

proof fn only_outsiders_work(
  rules: Rules,
  shape: Shape,
  frame: [u32],
  ranking: Ranking,
  firsts: u16,
) {
  require shape.is_sound(rules),
    rules.format.is_frame(frame),
    ranking.is_read_from(rules, shape, frame)
  require ranking.is_ranked(shape), are_firsts(shape, firsts)
  require every way: Way {
    every k in 0..lane_count {
      not (works(way, rules, shape, frame) and shape.racks[k] == way.destination)
    }
  }

  spec senders = senders_below(rules.data_shards, firsts, ranking.ranks)
  claim every way: Way {
    not works(way, rules, shape, frame)
      or ranking.ahead(shape, no_home, 0) >= rules.data_shards
        and senders <= most_senders
        and frame[rules.format.stride + way.destination] > senders * rules.format.unit()
        and not shape.is_barred(way.destination)
  } by {
    outsider_is_open(rules, shape, frame, ranking, firsts, way)
  }
}
