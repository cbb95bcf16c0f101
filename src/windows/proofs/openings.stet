part of openings

spec fn has(row: Row, at: Int) -> Bool { 0 <= at < row_size and has_bit(row[at / 64], at % 64) }

spec fn is_set(rows: [Row], fact: Int, at: Int) -> Bool {
  0 <= fact < rows.size and has(rows[fact], at)
}

spec fn Facts.count(self) -> Int {
  @racks + lane_count + (@data_shards - @first_silent) * @racks
}

spec fn Openings.holds(self, tick: Int, fact: Int) -> Bool {
  if not (0 <= fact < @idle.size) { return false }
  if tick >= @row_count * row_size { return @idle[fact] }
  is_set(@rows, tick / row_size * @idle.size + fact, tick % row_size)
}

// Every fact that held still does, but for those of one tick from `low` up to `high`.
spec fn Openings.keeps_all_but(self, before: Openings, tick: Int, low: Int, high: Int) -> Bool {
  @idle == before.idle and every other: Size {
    every fact in 0..@idle.size {
      if before.holds(other, fact) { @holds(other, fact) or other == tick and low <= fact < high }
    }
  }
}

spec fn Facts.silent_fact(self, senders: Int, rack: Int) -> Int {
  @racks + lane_count + (senders - @first_silent) * @racks + rack
}

spec fn can_send(rows: [Row], shape: Shape, width: Int, at: Int, lane: Int) -> Bool {
  0 <= lane < min(width, lane_count) and is_set(rows, shape.racks[lane], at)
}

spec fn Facts.sendable(self, rows: [Row], shape: Shape, at: Int) -> Int {
  width = @width
  count_lanes(k => can_send(rows, shape, width, at, k))
}

spec fn Facts.is_allowed(self, rows: [Row], at: Int, shape: Shape, needs: Needs) -> Bool {
  is_set(rows, @racks + needs.fewest_senders, at) and every k in 0..lane_count {
    not has_bit(shape.vital, k) or is_set(rows, shape.racks[k], at)
  }
}

// The lane's rack is silent, but could take the shard and make up for what can't be sent.
spec fn Facts.is_silent_home(
  self,
  rows: [Row],
  at: Int,
  shape: Shape,
  needs: Needs,
  lane: Int,
) -> Bool {
  0 <= lane < lane_count
    and has_bit(shape.with_room, lane)
    and 1 <= shape.readable[lane] <= needs.most_at_home
    and @sendable(rows, shape, at) + shape.readable[lane] >= @data_shards
    and is_set(rows, @silent_fact(needs.fewest_senders, shape.racks[lane]), at)
}

// What `meet` works out for one position in the rows.
spec fn Facts.is_met(self, rows: [Row], at: Int, shape: Shape, needs: Needs) -> Bool {
  @is_allowed(rows, at, shape, needs)
    and (@sendable(rows, shape, at) >= @data_shards
      or any k in 0..lane_count { @is_silent_home(rows, at, shape, needs, k) })
}

proof fn more_facts_meet_more(
  facts: Facts,
  few: [Row],
  here: Int,
  many: [Row],
  there: Int,
  shape: Shape,
  needs: Needs,
) {
  require every fact in 0..few.size {
    if is_set(few, fact, here) { is_set(many, fact, there) }
  }

  require facts.is_met(few, here, shape, needs)
  claim facts.is_met(many, there, shape, needs)
}

spec fn Openings.rows_for(self, tick: Int) -> [Row] {
  start = tick / row_size * @idle.size
  if 0 <= start and start + @idle.size <= @rows.size {
    @rows[start..start + @idle.size]
  } else {
    []
  }
}

proof fn rows_hold(openings: Openings, tick: Int) {
  require 0 <= tick < openings.row_count * row_size
  claim openings.rows_for(tick).size == openings.idle.size
  claim every fact in 0..openings.idle.size {
    is_set(openings.rows_for(tick), fact, tick % row_size) == openings.holds(tick, fact)
  }
}

proof fn summary_meets(openings: Openings, shape: Shape, needs: Needs) {
  claim every tick in 0..openings.row_count * row_size {
    openings.rules_out(tick, shape, needs)
      or openings.facts.is_met(openings.summary, tick / 64, shape, needs)
  } by {
    rows_hold(openings, tick)
    more_facts_meet_more(
      openings.facts,
      openings.rows_for(tick),
      tick % row_size,
      openings.summary,
      tick / 64,
      shape,
      needs,
    )
  }
}

// The number whose binary digits the rows have at a position.
spec fn value(count: [Row; 4], at: Int) -> Int {
  Int(has(count[0], at))
    + 2 * Int(has(count[1], at))
    + 4 * Int(has(count[2], at))
    + 8 * Int(has(count[3], at))
}

proof fn three_more(test: fn(Int) -> Bool, first: Int) {
  require 0 <= first <= lane_count - 3
  claim counting.count_below(first + 3, test)
    == counting.count_below(first, test)
      + Int(test(first))
      + Int(test(first + 1))
      + Int(test(first + 2))
}

spec fn three_lanes(rows: [Row], shape: Shape, first: Int, at: Int) -> Int {
  require 0 <= first <= lane_count - 3

  Int(is_set(rows, shape.racks[first], at))
    + Int(is_set(rows, shape.racks[first + 1], at))
    + Int(is_set(rows, shape.racks[first + 2], at))
}

proof fn sendable_is_added_up(facts: Facts, rows: [Row], shape: Shape, at: Int) {
  claim facts.sendable(rows, shape, at)
    <= three_lanes(rows, shape, 0, at)
      + three_lanes(rows, shape, 3, at)
      + three_lanes(rows, shape, 6, at)
      + (if facts.width > 9 { three_lanes(rows, shape, 9, at) } else { 0 })
      + (if facts.width > 12 { three_lanes(rows, shape, 12, at) } else { 0 })
      + Int(is_set(rows, shape.racks[15], at))

  width = facts.width
  prove every first in 0..lane_count - 2 {
    counting.count_below(first + 3, k => can_send(rows, shape, width, at, k))
      <= counting.count_below(first, k => can_send(rows, shape, width, at, k))
        + if first < width { three_lanes(rows, shape, first, at) } else { 0 }
  } by {
    three_more(k => can_send(rows, shape, width, at, k), first)
  }
}

proof fn kinds_are_apart(facts: Facts) {
  claim every senders in Int(facts.first_silent)..Int(facts.data_shards) {
    every rack in 0..facts.racks {
      facts.racks + lane_count <= facts.silent_fact(senders, rack) < facts.count()
    }
  }
}

// The idle tick's facts have been listed up to the one about this number of senders and rack.
spec fn is_idle_so_far(
  facts: Facts,
  format: Format,
  frame: [u32],
  idle: [Bool],
  senders: Int,
  rack: Int,
) -> Bool {
  frame.size == 2 * format.stride
    and facts.racks <= format.stride
    and senders >= facts.first_silent
    and rack >= 0
    and idle.size == facts.silent_fact(senders, rack)
    and (every other in 0..facts.racks { idle.get(other) == (frame[other] >= format.unit()) })
    and (every fact in facts.racks..facts.racks + lane_count { idle.get(fact) == true })
    and every n in Int(facts.first_silent)..lane_count {
      every other in 0..facts.racks {
        n > senders
          or n == senders and other >= rack
          or idle.get(facts.silent_fact(n, other))
            == (frame[other] < format.unit() and frame[format.stride + other] > n * format.unit())
      }
    }
}

proof fn idle_is_known(openings: Openings, format: Format, frame: [u32]) {
  require format.is_frame(frame),
    openings.row_count == 0,
    openings.facts.racks == format.rack_count + 1
  require is_idle_so_far(
    openings.facts,
    format,
    frame,
    openings.idle,
    openings.facts.data_shards,
    0,
  )
  claim every tick: Size {
    openings.knows_senders(tick, format, frame)
      and (every n in 0..lane_count { openings.reaches(tick, n) })
      and every rack in 0..format.rack_count { openings.knows_receiver(tick, format, frame, rack) }
  }

  prove every rack in 0..format.rack_count {
    every n in 0..lane_count {
      key = frame[format.stride + rack]
      (key > n * format.unit()) == (key != 0 and format.headroom(key) >= n)
    }
  } by {
    format.charging(frame[format.stride + rack], rack, n)
  }
}

proof fn homes_are_small(rules: Rules, shape: Shape) {
  require shape.is_sound(rules), shape.is_settled(rules)
  claim every k in 0..lane_count {
    if has_bit(shape.with_room, k) {
      1 <= shape.readable[k] <= min(shape.with_room.count_ones(), rules.rack_limit - 1)
    }
  } by {
    rack = shape.racks[k]
    shape.places_count_up(rules)
    counting.ones_count(shape.with_room, j => has_bit(shape.with_room, j))
    counting.count_grows(j => shape.reads(j, rack), j => shape.racks[j] == rack)
    counting.count_grows(j => shape.reads(j, rack), j => has_bit(shape.with_room, j))
  }
}

// A way's shards are the destination's and the senders'.
pub proof fn way_splits(rules: Rules, shape: Shape, way: Way) {
  require shape.has_places(rules), shape.is_settled(rules), way.suits(rules, shape.racks, 0)

  spec senders = way.senders
  claim shape.readable_in(way.destination) + shape.shards_where(k => shape.is_among(k, senders))
    >= rules.data_shards
  claim shape.readable_in(way.destination) < rules.rack_limit
  claim shape.racks_where(k => shape.is_among(k, senders)) <= senders.size

  shape.racks_are_listed(rules, senders)
}

// Each sender brings its first shard, and some of the others.
proof fn senders_bring_their_racks(rules: Rules, shape: Shape, at_home: Int, others: u16) {
  require shape.is_sound(rules), shape.is_settled(rules), at_home >= 0
  require every k in 0..lane_count {
    not has_bit(shape.with_room, k) or shape.readable[k] <= at_home
  }

  require every k in 0..lane_count {
    has_bit(others, k) == (shape.can_read(k) and shape.place[k] != 0)
  }

  claim every way: Way {
    if way.suits(rules, shape.racks, 0) {
      way.senders.size >= rules.data_shards - at_home - others.count_ones()
    }
  } by {
    (home, senders) = (way.destination, way.senders)
    way_splits(rules, shape, way)
    counting.ones_count(others, k => has_bit(others, k))
    counting.count_is_covered(
      k => shape.can_read(k) and shape.is_among(k, senders),
      k => shape.place[k] == 0 and shape.is_among(k, senders),
      k => has_bit(others, k),
    )
    prove shape.readable_in(home) <= at_home
  }
}

// If the facts say as much as the frame does, they don't rule out a stripe that can start.
pub proof fn open_way_is_met(
  openings: Openings,
  tick: Int,
  rules: Rules,
  fewest: Int,
  shape: Shape,
  needs: Needs,
  frame: [u32],
  way: Way,
) {
  require openings.is_for(rules, fewest), 0 <= tick < openings.tick_count()
  require shape.is_sound(rules),
    shape.is_settled(rules),
    shape.has_vital_marked(rules),
    needs.is_sound(rules, shape, fewest)
  require way.is_open(rules.format, frame), way.suits(rules, shape.racks, 0)
  require openings.knows_senders(tick, rules.format, frame),
    openings.knows_receiver(tick, rules.format, frame, way.destination)
  require openings.reaches(tick, needs.fewest_senders)
  claim not openings.rules_out(tick, shape, needs)

  (rows, at, facts) = (openings.rows_for(tick), tick % row_size, openings.facts)
  (home, racks, no_rack, width) =
    (way.destination, shape.racks, rules.format.rack_count, facts.width)
  rows_hold(openings, tick)
  kinds_are_apart(facts)
  vector_planner.suits_and_works(rules, shape, 0, frame, way)
  vector_planner.vital_racks_send(rules, shape, frame, way)
  prove every rack in way.senders { is_set(rows, rack, at) }
  prove facts.is_allowed(rows, at, shape, needs)
  if rules.format.headroom(frame[home]) == 0
      and range_list(0, lane_count).find_where(k => racks[k] == home) is some(lane) {
    homes_are_small(rules, shape)
    counting.count_is_covered(
      k => way.reads(racks, no_rack, 0, k),
      k => shape.reads(k, home),
      k => can_send(rows, shape, width, at, k),
    )
    prove has_bit(shape.with_room, lane) and openings.hears(tick, home, needs.fewest_senders)
    prove facts.is_silent_home(rows, at, shape, needs, lane)
  } else {
    counting.count_grows(
      k => way.reads(racks, no_rack, 0, k),
      k => can_send(rows, shape, width, at, k),
    )
  }
}
