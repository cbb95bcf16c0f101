part of timetable

// A tick that hasn't been added yet is idle.
spec fn frame_in(format: Format, frames: [u32], idle: [u32], tick: Int) -> [u32] {
  if 0 <= tick < format.count(frames) { format.frame(frames, tick) } else { idle }
}

spec fn Timetable.tick_at(self, tick: Int) -> Tick { @ticks.get(tick) else @idle_tick }

// No way that's open has more senders, or than a stripe could use.
spec fn is_reach_of(reach: Int, format: Format, frame: [u32]) -> Bool {
  every way: Way {
    not way.is_open(format, frame) or min(way.senders.size, lane_count - 1) <= reach
  }
}

// The openings know of all that could send in the tick, unless it's spent.
spec fn knows_tick(
  openings: Openings,
  tick: Int,
  reach: Int,
  fewest: Int,
  format: Format,
  frame: [u32],
) -> Bool {
  reach < lane_count
    and is_reach_of(reach, format, frame)
    and (every senders in 0..reach + 1 { openings.reaches(tick, senders) })
    and (reach < fewest or openings.knows_senders(tick, format, frame))
}

spec fn is_open_or_listed(
  format: Format,
  frame: [u32],
  racks: Racks,
  lanes: u16,
  rack: Int,
) -> Bool {
  frame.get(rack) is some(key) and format.headroom(key) > 0 or is_listed(racks, lanes, rack)
}

spec fn open_or_listed(format: Format, frame: [u32], racks: Racks, lanes: u16) -> Int {
  opaque

  claim result >= 0

  count_below(format.rack_count, rack => is_open_or_listed(format, frame, racks, lanes, rack))
}

const no_racks: Racks = [0; lane_count]

// Every uplink that has run out in the tick has been noted, except for those of the lanes.
spec fn knows_silent(
  openings: Openings,
  tick: Int,
  open_uplinks: Int,
  format: Format,
  frame: [u32],
  racks: Racks,
  lanes: u16,
) -> Bool {
  open_uplinks >= open_or_listed(format, frame, racks, lanes)
    and every rack in 0..format.rack_count {
      is_listed(racks, lanes, rack) or openings.knows_receiver(tick, format, frame, rack)
    }
}

spec fn Timetable.knows_silent_but(self, tick: Int, racks: Racks, lanes: u16) -> Bool {
  every at: Size {
    if at == tick {
      knows_silent(
        @openings,
        at,
        @tick_at(at).open_uplinks,
        @rules.format,
        @frame_at(at),
        racks,
        lanes,
      )
    } else {
      knows_silent(
        @openings,
        at,
        @tick_at(at).open_uplinks,
        @rules.format,
        @frame_at(at),
        no_racks,
        0,
      )
    }
  }
}

spec fn Timetable.ends_idle(self) -> Bool {
  @is_full or @ticks.size > 0 and @frame_at(@ticks.size - 1) == @idle_frame
}

spec fn Timetable.has_links_of(self, before: Timetable) -> Bool {
  @frames == before.frames and @ticks.size == before.ticks.size
}

spec fn are_silent(format: Format, frame: [u32], racks: Racks, lanes: u16) -> Bool {
  are_listed_once(format, racks, lanes) and every k in 0..lane_count {
    not has_bit(lanes, k) or frame.get(racks[k]) is some(key) and format.headroom(key) == 0
  }
}

proof fn listing_nothing(format: Format, frame: [u32], racks: Racks) {
  claim open_or_listed(format, frame, racks, 0) == open_or_listed(format, frame, no_racks, 0)
}

proof fn one_less_listed(format: Format, frame: [u32], racks: Racks, left: u16) {
  require are_silent(format, frame, racks, left), left != 0

  spec rest = left & (left -% 1)
  spec closed = racks[left.trailing_zeros()]
  claim closed < format.rack_count and are_silent(format, frame, racks, rest)
  claim frame.get(closed) is some(key) and format.headroom(key) == 0
  claim every rack in 0..format.rack_count {
    is_listed(racks, rest, rack) == (is_listed(racks, left, rack) and rack != closed)
  }

  claim open_or_listed(format, frame, racks, rest) == open_or_listed(format, frame, racks, left) - 1

  counting.lowest_bit(left)

  count_differs_at(
    range_list(0, format.rack_count),
    closed,
    rack => is_open_or_listed(format, frame, racks, left, rack),
    rack => is_open_or_listed(format, frame, racks, rest, rack),
  )
}

// A way's senders are open uplinks, and so is its destination's, unless that's silent.
proof fn senders_are_open(format: Format, frame: [u32], way: Way) {
  require way.is_open(format, frame)
  claim way.senders.size + Int(format.headroom(frame[way.destination]) > 0)
    <= open_or_listed(format, frame, no_racks, 0)

  racks = if format.headroom(frame[way.destination]) > 0 {
    way.senders + [way.destination]
  } else {
    way.senders
  }

  counting.list_fits_count(
    racks,
    format.rack_count,
    rack => is_open_or_listed(format, frame, no_racks, 0, rack),
  )
}

proof fn reach_is_enough(
  format: Format,
  frame: [u32],
  open: Int,
  to_open: u32,
  to_silent: u32,
  reach: Int,
) {
  require format.is_frame(frame), open >= open_or_listed(format, frame, no_racks, 0)
  require every rack in 0..format.rack_count {
    frame[format.stride + rack] <= if frame[rack] >= format.unit() { to_open } else { to_silent }
  }

  require reach >= min(min(format.headroom(to_silent), open), lane_count - 1),
    reach >= min(min(format.headroom(to_open), open - 1), lane_count - 1)
  claim every way: Way {
    if way.is_open(format, frame) { min(way.senders.size, lane_count - 1) <= reach }
  } by {
    senders_are_open(format, frame, way)
  }
}

proof fn idle_uplinks_are_counted(format: Format, frame: [u32]) {
  require format.is_frame(frame)
  claim frame[..format.stride].count(key => key >= format.unit())
    >= open_or_listed(format, frame, no_racks, 0)

  counted_so_far(format, frame, format.rack_count)
}

proof fn counted_so_far(format: Format, frame: [u32], end: Int) {
  require format.is_frame(frame), 0 <= end <= format.rack_count
  claim frame[..end].count(key => key >= format.unit())
    == count_below(end, rack => is_open_or_listed(format, frame, no_racks, 0, rack))

  if end > 0 { counted_so_far(format, frame, end - 1) }
}

// All that's known about a timetable stays true when a tick's links are charged.
proof fn charging_keeps_all(
  before: Timetable,
  frames: [u32],
  tick: Size,
  racks: Racks,
  outcome: u16?,
) {
  spec format = before.rules.format
  spec size = 2 * format.stride

  require before.is_ready(), tick < before.ticks.size, frames.size == before.frames.size
  require every at in 0..frames.size {
    tick * size <= at < (tick + 1) * size or frames[at] == before.frames[at]
  }

  spec was = before.frames[tick * size..(tick + 1) * size]
  spec now = frames[tick * size..(tick + 1) * size]
  spec lanes = outcome else 0

  require format.is_frame(now), is_under(now, was)
  require if outcome is none { now == was } else { are_exhausted(format, racks, lanes, was, now) }

  claim format.count(frames) == before.ticks.size and was == before.frame_at(tick)
  claim every at: Size {
    frame_in(format, frames, before.idle_frame, at)
      == if at == tick { now } else { before.frame_at(at) }
  }

  claim knows_tick(
    before.openings,
    tick,
    before.tick_at(tick).reach,
    before.fewest_senders,
    format,
    now,
  )
  claim knows_silent(
    before.openings,
    tick,
    before.tick_at(tick).open_uplinks,
    format,
    now,
    racks,
    lanes,
  )
  claim are_silent(format, now, racks, lanes)
  claim before.ceilings.are_above(frames) and before.misses.are_true(before.rules, frames)
  claim every any_racks: Racks {
    every arriving: u16 {
      if is_blocked(before.rules, any_racks, arriving, was) {
        is_blocked(before.rules, any_racks, arriving, now)
      }
    }
  }

  format.frame_is_chunk(frames, tick)
  format.other_frames_stay(before.frames, frames, tick)
  before.ceilings.stay_above(before.frames, frames)
  prove every link, key in now { format.headroom(key) <= format.headroom(was[link]) }

  prove every way: Way {
    if way.is_open(format, now) { way.is_open(format, was) }
  }

  prove open_or_listed(format, now, racks, lanes) == open_or_listed(format, was, no_racks, 0) by {
    same_open(format, now, was, racks, lanes)
  }
}

proof fn same_open(format: Format, now: [u32], was: [u32], racks: Racks, lanes: u16) {
  require every rack in 0..format.rack_count {
    is_open_or_listed(format, now, racks, lanes, rack)
      == is_open_or_listed(format, was, no_racks, 0, rack)
  }

  claim open_or_listed(format, now, racks, lanes) == open_or_listed(format, was, no_racks, 0)
}

proof fn idle_tick_is_added(format: Format, frames: [u32], idle: [u32], count: Int) {
  require count >= 0, frames.size == count * 2 * format.stride, idle.size == 2 * format.stride
  claim format.count(frames) == count and format.count(frames + idle) == count + 1
  claim format.frame(frames + idle, count) == idle
  claim every at in 0..count { format.frame(frames + idle, at) == format.frame(frames, at) }
}

proof fn ruled_out_is_blocked(timetable: Timetable, request: Request, tick: Size) {
  require timetable.is_ready(),
    request.is_sound(timetable.rules, timetable.fewest_senders),
    tick < timetable.ticks.size
  require tick < timetable.first_unspent
    or timetable.openings.rules_out(tick, request.shape, request.needs)

  spec frame = timetable.frame_at(tick)
  claim every way: Way {
    not (way.is_open(timetable.rules.format, frame)
      and way.suits(timetable.rules, request.shape.racks, 0))
  } by {
    prove knows_silent(
      timetable.openings,
      tick,
      timetable.tick_at(tick).open_uplinks,
      timetable.rules.format,
      frame,
      no_racks,
      0,
    )
    prove timetable.tick_at(tick).reach >= request.needs.fewest_senders
    openings.open_way_is_met(
      timetable.openings, tick, timetable.rules, timetable.fewest_senders, request.shape,
      request.needs, frame, way,
    )
  }
}

// The stripe can't start in a tick that's spent, or that the openings rule out.
pub proof fn Timetable.skipping_is_safe(self, request: Request, start: Size, end: Int) {
  require @is_ready(), request.is_sound(@rules, @fewest_senders)
  require every tick in max(start, @first_unspent)..min(end, @openings.tick_count()) {
    @openings.rules_out(tick, request.shape, request.needs)
  }

  claim every tick in start..min(end, @ticks.size) {
    every arriving: u16 { @cannot_start(request.shape.racks, arriving, tick) }
  } by {
    ruled_out_is_blocked(self, request, tick)
    ways.arriving_is_no_help(@rules, request.shape.racks, arriving, @frame_at(tick))
  }
}

// A stripe that can't start in the last tick, which is idle, can't in any later one.
pub proof fn Timetable.waits_for_good(self, racks: Racks, last: Arrival) {
  require @is_ready(), @has_had(last), @must_wait(racks, last, @ticks.size)
  claim @must_wait(racks, last, no_tick)
}

proof fn hopeless_is_blocked(rules: Rules, shape: Shape, frame: [u32], ceiling: [u32]) {
  require shape.is_settled(rules),
    vector_planner.has_no_way(rules, shape, ceiling),
    is_under(frame, ceiling)
  claim is_blocked(rules, shape.racks, 0, frame)

  vector_planner.stuck_is_blocked(rules, shape, 0, ceiling)
}

// Whether no repair could have fewer senders, if no rack holds more than `most_held` of a stripe.
pub spec fn is_fewest(fewest_senders: Int, rules: Rules, most_held: Int) -> Bool {
  most_held >= 1
    and fewest_senders <= rules.data_shards - Int(rules.rack_limit > 1)
    and (fewest_senders == 0
      or (fewest_senders - 1) * most_held < rules.data_shards - (rules.rack_limit - 1))
}

proof fn senders_hold_so_many(racks: Racks, no_rack: Int, most_held: Int, senders: [Int]) {
  require holds_at_most(racks, no_rack, most_held), most_held >= 0
  claim counting.count_lanes(k => racks[k] < no_rack and senders.has(racks[k]))
    <= senders.size * most_held

  if senders.size == 0 { return }
  (first, rest) = (senders[0], senders[1..])
  senders_hold_so_many(racks, no_rack, most_held, rest)
}

pub proof fn fewest_is_enough(fewest_senders: Int, rules: Rules, most_held: Int, racks: Racks) {
  require is_fewest(fewest_senders, rules, most_held),
    holds_at_most(racks, rules.format.rack_count, most_held)
  claim every way: Way {
    if way.suits(rules, racks, 0) { way.senders.size >= fewest_senders }
  } by {
    (home, senders, no_rack) = (way.destination, way.senders, rules.format.rack_count)
    senders_hold_so_many(racks, no_rack, most_held, senders)
  }
}

// Once every tick is spent, no stripe can start in any.
pub proof fn Timetable.is_spent_for(self, most_held: Int, racks: Racks, last: Arrival) {
  require @is_ready(), @is_spent(), @has_had(last)
  require is_fewest(@fewest_senders, @rules, most_held),
    holds_at_most(racks, @rules.format.rack_count, most_held)
  claim @must_wait(racks, last, no_tick)

  fewest_is_enough(@fewest_senders, @rules, most_held, racks)
  prove every tick in 0..@ticks.size { @cannot_start(racks, last.shards_in(tick), tick) } by {
    ways.arriving_is_no_help(@rules, racks, last.shards_in(tick), @frame_at(tick))
  }
}
