// The links of every tick in a window, and the search for the first tick that a repair fits in.
part proofs/timetable

import cpu/simd512
import ./ceilings { Ceilings }
import ./frames { lane_count, largest }
import ./misses { Misses, Stretch }
import ./openings { Needs, Openings, max_ticks }
import ./shape { Racks, Rules, Shape, margin_of }
import ./vector_planner { Route }

// A window's ticks count from 0, and this is none of them.
pub const no_tick: u16 = max_ticks

// The last tick in which a stripe had a repair, and the shards that arrive in it.
pub data Arrival { tick: u16 = 0, shards: u16 = 0 }

// A stripe's next repair, waiting for a tick.
pub data Request { shape: Shape = Shape {}, needs: Needs = Needs {}, last: Arrival = Arrival {} }

// How many ticks a window may have. A long one saves looking at the same stripes again, but takes
// more memory. So it ends at `enough` or soon after if its ticks are being spent as it goes, since
// it then needn't look at the remaining stripes at all.
pub data Length { most: Size where 1 <= it <= max_ticks, enough: Size where it >= 1 }

// A window is being spent as it goes if no more ticks than this are left over.
const few_ticks = 64

data Tick { open_uplinks: u16, reach: u8 = lane_count - 1 }

// A repair that has been given a tick, and where its stripe's shards were before it.
pub spec data Started { tick: Int, racks: Racks, route: Route }

// How many shards the repairs send over a link in a tick.
pub spec fn traffic(repairs: [Started], rules: Rules, tick: Int, link: Int) -> Int {
  repairs.sum(repair => if repair.tick == tick {
    repair.route.load(rules, repair.racks, link)
  } else {
    0
  })
}

pub spec fn is_in_order_of_margin(repairs: [Started], rules: Rules) -> Bool {
  every later in 0..repairs.size {
    every earlier in 0..later {
      margin_of(repairs[earlier].racks, rules) <= margin_of(repairs[later].racks, rules)
    }
  }
}

pub type Timetable {
  pub readonly rules: Rules,
  // No repair has fewer senders, so a tick that can't supply that many is spent.
  pub readonly fewest_senders: u8,
  length: Length,
  pub readonly idle_frame: List<u32>,
  idle_tick: Tick,
  // The ticks that have a repair, and then one that doesn't, unless the window is full.
  ticks: List<Tick> = [],
  pub readonly is_full: Bool = false,
  frames: List<u32> = [],
  pub readonly first_unspent: Size = 0,
  pub readonly openings: Openings,
  ceilings: Ceilings,
  misses: Misses = Misses(),
  pub readonly failed_tries: Int = 0,
  // Every repair so far, in the order that they took their links.
  pub readonly started: ProofOnly<List<Started>> = proof_only([]),
}
  claim @frames.size == @ticks.size * @idle_frame.size and @ticks.size <= max_ticks
  claim @ticks.size <= @length.most
  claim every tick: Size { @rules.format.is_frame(@frame_at(tick)) }
  // What a link has left in a tick is its capacity less its traffic, and that's never below 0.
  claim every tick: Size {
    every link, key in @frame_at(tick) {
      @idle_frame.get(link) is some(idle)
        and @rules.format.spare(key)
          == @rules.format.spare(idle) - traffic(@started, @rules, tick, link)
    }
  }

spec fn Timetable.frame_at(self, tick: Size) -> [u32] { frame_in(@frames, @idle_frame, tick) }

pub proof fn Timetable.keeps_to_capacities(self) {
  claim every tick: Size {
    every link, key in @idle_frame {
      traffic(@started, @rules, tick, link) <= @rules.format.spare(key)
    }
  } by {
    prove @rules.format.spare(@frame_at(tick)[link]) >= 0
  }
}

// No rack holds more of a stripe than `most_held`.
pub fn Timetable.new(rules: Rules, idle_frame: [u32], length: Length, most_held: Int) -> Timetable {
  proved require rules.format.is_frame(idle_frame)
  claim result.rules == rules and result.idle_frame == idle_frame and result.started.size == 0

  from_afar = max(Int(rules.data_shards) - (Int(rules.rack_limit) - 1), 0)
  fewest_senders = u8(from_afar.ceil_div(most_held))
  open_uplinks = idle_frame[..rules.format.stride].count(key => key >= rules.format.unit())
  var timetable = Timetable {
    rules,
    fewest_senders,
    length,
    idle_frame,
    idle_tick: Tick { open_uplinks: u16(open_uplinks) },
    openings: Openings(rules, fewest_senders, idle_frame),
    ceilings: Ceilings(rules.format),
  }

  timetable.add_tick()
  timetable
}

pub fn Timetable.tick_count(self) -> Size { @ticks.size }

pub fn Timetable.is_spent(self) -> Bool { @first_unspent == @ticks.size }

fn Timetable.add_tick(edit self) {
  is_enough = @ticks.size >= @length.enough and @ticks.size - @first_unspent <= few_ticks
  @is_full = is_enough or @ticks.size == @length.most
  if @is_full { return }

  @openings.extend_to(@ticks.size)
  @ceilings.note_new_tick(@ticks.size)
  @ticks.push(@idle_tick)
  proof idle_tick_changes_nothing(@frames, @idle_frame, @ticks.size - 1)
  @frames.extend(@idle_frame)
}

pub spec fn Request.is_sound(self, rules: Rules) -> Bool {
  @shape.is_sound(rules) and @shape.is_settled(rules)
}

// The requests that got a tick.
pub spec fn fitted(requests: [Request], ticks: [u16], routes: [Route]) -> [Started] {
  at = ticks.size - 1
  if at < 0 or at >= requests.size or at >= routes.size { return [] }

  earlier = fitted(requests, ticks[..at], routes[..at])
  if ticks[at] == no_tick { return earlier }
  earlier + [Started { tick: ticks[at], racks: requests[at].shape.racks, route: routes[at] }]
}

// Whether the timetable has gained just this repair, if it started, and is otherwise as it was.
spec fn Timetable.has_gained(
  self,
  before: [Started],
  has_started: Bool,
  tick: Int,
  racks: Racks,
  route: Route,
) -> Bool {
  if not has_started { return @started == before }
  @started == before + [Started { tick, racks, route }] and route.is_sound(@rules, racks)
}

// Starts each repair in turn in the first tick that it fits in. `ticks` has the earliest that each
// may fit in, and is left with the one that it got, or `no_tick`.
pub simd fn Timetable.fit_all(
  edit self,
  requests: [Request],
  edit ticks: [u16],
  edit routes: [Route],
) {
  require ticks.size == requests.size and routes.size == requests.size
  proved require every request in requests { request.is_sound(@rules) }
  claim @started == old @started + fitted(requests, ticks, routes)
  claim every at, request in requests {
    ticks[at] == no_tick or routes[at].is_sound(@rules, request.shape.racks)
  }

  simd512.enable()
  for at, request in requests {
    invariant @started == old @started + fitted(requests, ticks[..at], routes[..at])
    invariant every i in 0..at {
      ticks[i] == no_tick or routes[i].is_sound(@rules, requests[i].shape.racks)
    }

    if ticks[at] == no_tick { continue }
    requests.prefetch(at + 6)

    start = max(Int(ticks[at]), @first_unspent)
    tick = @openings.first_in_row(start, request.shape, request.needs)
    ticks[at] = if tick < @ticks.size and @try_tick(tick, request, edit routes[at]) {
      u16(tick)
    } else {
      @fit_later(
        if tick < max_ticks { tick + 1 } else { openings.next_row(start) },
        request,
        edit routes[at],
      )
    }
  }
}

// `start` is after the stripe's last repair, so all of its shards can be read.
simd fn Timetable.fit_later(edit self, start: Size, request: Request, edit route: Route) -> u16 {
  proved require request.is_sound(@rules)
  claim @has_gained(old @started, result != no_tick, result, request.shape.racks, route)

  simd512.enable()
  rules = @rules
  var tick = start, known: Int? = none
  while tick < @ticks.size {
    invariant @started == old @started

    tick = @openings.first_from(max(tick, @first_unspent), request.shape, request.needs)
    if tick >= @ticks.size or @try_tick(tick, request, edit route) { break }

    // The openings were wrong, and may be about a great many more ticks.
    place = known else @misses.place_for(request.shape.racks)
    known = place
    next = @misses.stretch(place).skip(tick + 1)
    tick = if next > tick + 1 {
      next
    } else {
      @ceilings.first_from(next, @frames, ceiling => can_start(rules, request.shape, ceiling))
    }
  }

  if known is some(place) {
    @misses.stretch(place).add(Stretch { start, end: min(tick, @ticks.size) })
  }

  if tick < @ticks.size { u16(tick) } else { no_tick }
}

simd fn can_start(rules: Rules, shape: Shape, frame: [u32]) -> Bool {
  simd512.enable()
  vector_planner.can_start(rules, shape, frame)
}

inline fn Timetable.try_tick(edit self, tick: Size, request: Request, edit route: Route) -> Bool {
  proved require request.is_sound(@rules) and tick < @ticks.size
  claim @has_gained(old @started, result, tick, request.shape.racks, route) and tick < @ticks.size

  if request.last.shards != 0 and tick == request.last.tick {
    return @try_shape(tick, request.shape.while_arriving(request.last.shards, @rules), edit route)
  }

  if request.shape.is_forced { return @try_forced(tick, request.shape, edit route) }
  @try_shape(tick, request.shape, edit route)
}

simd fn Timetable.try_shape(edit self, tick: Size, shape: Shape, edit route: Route) -> Bool {
  proved require shape.is_sound(@rules) and not shape.is_forced and tick < @ticks.size
  claim @has_gained(old @started, result, tick, shape.racks, route) and tick < @ticks.size

  simd512.enable()
  edit frame = @frames.chunk(tick, @rules.format.frame_size())
  exhausted = vector_planner.start(@rules, shape, edit frame, edit route)
  @started = proof_only(
    if exhausted is none {
      @started
    } else {
      @started + [Started { tick, racks: shape.racks, route }]
    }
  )
  proof only_one_tick_changes(old @frames, @frames, @idle_frame, tick)
  @note_try(tick, shape, route.destination, exhausted)
}

simd fn Timetable.try_forced(edit self, tick: Size, shape: Shape, edit route: Route) -> Bool {
  proved require shape.is_sound(@rules) and shape.is_forced and tick < @ticks.size
  claim @has_gained(old @started, result, tick, shape.racks, route) and tick < @ticks.size

  simd512.enable()
  edit frame = @frames.chunk(tick, @rules.format.frame_size())
  exhausted = vector_planner.start_forced(@rules, shape, edit frame, edit route)
  @started = proof_only(
    if exhausted is none {
      @started
    } else {
      @started + [Started { tick, racks: shape.racks, route }]
    }
  )
  proof only_one_tick_changes(old @frames, @frames, @idle_frame, tick)
  @note_try(tick, shape, route.destination, exhausted)
}

// Returns whether the repair started.
inline fn Timetable.note_try(
  edit self,
  tick: Size,
  shape: Shape,
  destination: Int,
  outcome: u16?,
) -> Bool {
  exhausted = outcome else {
    @failed_tries += 1
    @update_reach(tick)
    return false
  }

  format = @rules.format
  if @rules.rack_limit > 1 and @frames[tick * format.frame_size() + destination] < format.unit() {
    @openings.lower_silent(tick, destination, @spare_down(tick, destination))
  }

  @ceilings.note_change(tick)
  if tick + 1 == @ticks.size and not @is_full { @add_tick() }
  if exhausted != 0 { @close_uplinks(tick, shape, exhausted) }
  true
}

fn Timetable.close_uplinks(edit self, tick: Size, shape: Shape, lanes: u16) {
  var left = lanes
  while left != 0 {
    rack = shape.racks[left.trailing_zeros()]
    @openings.close_uplink(tick, rack)
    @openings.note_silent(tick, rack, @spare_down(tick, rack))
    @ticks[tick].open_uplinks -= 1
    left &= left - 1
  }

  // Otherwise the reach is left overstated until a try fails.
  if @ticks[tick].open_uplinks <= @fewest_senders { @update_reach(tick) }
}

inline fn Timetable.spare_down(self, tick: Size, rack: Int) -> u32 {
  format = @rules.format
  @frames[tick * format.frame_size() + format.stride + rack] >> format.tag_bits
}

simd fn Timetable.update_reach(edit self, tick: Size) {
  simd512.enable()
  format = @rules.format
  frame = @frames.chunk(tick, format.frame_size())
  var to_open = [u32(0); lane_count], to_silent = [u32(0); lane_count]
  for at in 0..format.stride by lane_count {
    ups = frame[at..at + lane_count]
    downs = frame[format.stride + at..format.stride + at + lane_count]
    for k in 0..lane_count {
      is_open = ups[k] >= format.unit()
      to_open[k] = if is_open { max(to_open[k], downs[k]) } else { to_open[k] }
      to_silent[k] = if is_open { to_silent[k] } else { max(to_silent[k], downs[k]) }
    }
  }

  // A destination isn't one of its own senders.
  open = Int(@ticks[tick].open_uplinks)
  silent = min(min(Int(largest(to_silent) >> format.tag_bits), open), lane_count - 1)
  other = min(min(Int(largest(to_open) >> format.tag_bits), open - 1), lane_count - 1)
  reach = u8(max(silent, other))
  before = replace(edit @ticks[tick].reach, reach)
  @openings.lower_reach(tick, before, reach)
  if reach >= @fewest_senders or before < @fewest_senders { return }

  // A spent tick's uplinks would only blur the summary.
  for rack, key in frame[..format.rack_count] {
    if key >= format.unit() { @openings.close_uplink(tick, rack) }
  }

  while @ticks.get(@first_unspent) is some(next) and next.reach < @fewest_senders {
    @first_unspent += 1
  }
}
