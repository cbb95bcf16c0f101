// The links of every tick in a window, and the search for the first tick that a repair fits in.
part proofs/timetable

import cpu/simd512
import ../shared/vectors { Racks, lane_count }
import ./ceilings { Ceilings }
import ./counting { count_below }
import ./frames { Format, largest }
import ./misses { Misses, Stretch }
import ./openings { Needs, Openings, max_ticks }
import ./shape { Rules, Shape, held_in, margin_of }
import ./stripes { holds_at_most }
import ./vector_planner { Route, are_exhausted, are_listed_once, is_listed }
import ./ways { Way, is_blocked, is_under }

// A window's ticks count from 0, and this is none of them.
pub const no_tick: u16 = max_ticks

// The last tick in which a stripe had a repair, and the shards that arrive in it.
pub data Arrival { tick: u16 = 0, shards: u16 = 0 }

// A stripe's next repair, waiting for a tick.
pub data Request { shape: Shape = Shape {}, needs: Needs = Needs {}, last: Arrival = Arrival {} }

// How many ticks a window may have. A long one saves looking at the same stripes again, but takes
// more memory. So it ends at `enough` or soon after if its ticks are being spent as it goes, since
// it then needn't look at the remaining stripes at all.
pub data Length { most: Size where 1 <= it <= max_ticks, enough: Size where it >= 1 }

// A window is being spent as it goes if no more ticks than this are left over.
const few_ticks = 64

data Tick { open_uplinks: u16, reach: u8 = lane_count - 1 }

// A repair that has been given a tick, and where its stripe's shards were before it.
pub spec data Started { tick: Int, racks: Racks, route: Route }

// How many shards the repairs send over a link in a tick.
pub spec fn traffic(repairs: [Started], rules: Rules, tick: Int, link: Int) -> Int {
  repairs.sum(repair => if repair.tick == tick {
    repair.route.load(rules, repair.racks, link)
  } else {
    0
  })
}

pub spec fn is_in_order_of_margin(repairs: [Started], rules: Rules) -> Bool {
  every later in 0..repairs.size {
    every earlier in 0..later {
      margin_of(repairs[earlier].racks, rules) <= margin_of(repairs[later].racks, rules)
    }
  }
}

pub type Timetable {
  pub readonly rules: Rules,
  // No repair has fewer senders, so a tick that can't supply that many is spent.
  pub readonly fewest_senders: u8,
  length: Length,
  pub readonly idle_frame: List<u32>,
  idle_tick: Tick,
  // The ticks that have a repair, and then one that doesn't, unless the window is full.
  ticks: List<Tick> = [],
  pub readonly is_full: Bool = false,
  frames: List<u32> = [],
  pub readonly first_unspent: Size = 0,
  pub readonly openings: Openings,
  ceilings: Ceilings,
  misses: Misses = Misses(),
  pub readonly failed_tries: Int = 0,
  // Every repair so far, in the order that they took their links.
  pub readonly started: ProofOnly<List<Started>> = proof_only([]),
}
  claim @frames.size == @ticks.size * 2 * @rules.format.stride
    and @rules.format.count(@frames) == @ticks.size
  claim @rules.format.is_frame(@idle_frame)
  claim @ticks.size <= @length.most
  claim every tick: Size { @rules.format.is_frame(@frame_at(tick)) }
  // What a link has left in a tick is its capacity less its traffic, and that's never below 0.
  claim every tick: Size {
    every link, key in @frame_at(tick) {
      @idle_frame.get(link) is some(idle)
        and @rules.format.headroom(key)
          == @rules.format.headroom(idle) - traffic(@started, @rules, tick, link)
    }
  }
  // The shortcuts never say less than is so.
  claim @openings.is_for(@rules, @fewest_senders) and @ticks.size <= @openings.tick_count()
  claim every tick: Size {
    knows_tick(
      @openings,
      tick,
      (@ticks.get(tick) else @idle_tick).reach,
      @fewest_senders,
      @rules.format,
      frame_in(@rules.format, @frames, @idle_frame, tick),
    )
  }
  claim @first_unspent <= @ticks.size
    and every tick in @ticks[..@first_unspent] { tick.reach < @fewest_senders }
  claim @ceilings.format == @rules.format and @ceilings.are_above(@frames)
  claim @misses.are_true(@rules, @frames)

spec fn Timetable.frame_at(self, tick: Int) -> [u32] {
  frame_in(@rules.format, @frames, @idle_frame, tick)
}

// This holds except in the middle of a try.
pub spec fn Timetable.is_ready(self) -> Bool { @knows_silent_but(-1, no_racks, 0) and @ends_idle() }

// No repair of the stripe fits in what's left of the tick, or else the window has ended before it.
pub spec fn Timetable.cannot_start(self, racks: Racks, arriving: u16, tick: Int) -> Bool {
  @is_full and tick >= @ticks.size or is_blocked(@rules, racks, arriving, @frame_at(tick))
}

pub spec fn Arrival.shards_in(self, tick: Int) -> u16 {
  if tick == @tick { @shards } else { 0 }
}

// The stripe can't start in any tick from that of its last repair up to `end`.
pub spec fn Timetable.must_wait(self, racks: Racks, last: Arrival, end: Int) -> Bool {
  every tick in Int(last.tick)..end { @cannot_start(racks, last.shards_in(tick), tick) }
}

pub spec fn Timetable.has_repairs_in(self, tick: Int) -> Bool {
  tick + Int(not @is_full) < @ticks.size
}

pub spec fn Timetable.has_had(self, last: Arrival) -> Bool {
  last == Arrival {} or @has_repairs_in(last.tick)
}

// Ticks only fill up.
pub spec fn Timetable.follows(self, earlier: Timetable) -> Bool {
  @rules == earlier.rules
    and @fewest_senders == earlier.fewest_senders
    and @ticks.size >= earlier.ticks.size
    and (not earlier.is_full or @is_full and @ticks.size == earlier.ticks.size)
    and every racks: Racks {
      every arriving: u16 {
        every tick: Size {
          if earlier.cannot_start(racks, arriving, tick) { @cannot_start(racks, arriving, tick) }
        }
      }
    }
}

pub proof fn Timetable.keeps_to_capacities(self) {
  claim every tick: Size {
    every link, key in @idle_frame {
      traffic(@started, @rules, tick, link) <= @rules.format.headroom(key)
    }
  }
}

// No rack holds more of a stripe than `most_held`.
pub fn Timetable.new(rules: Rules, idle_frame: [u32], length: Length, most_held: Int) -> Timetable {
  proved require rules.format.is_frame(idle_frame)
  claim result.is_ready() and (most_held < 1 or is_fewest(result.fewest_senders, rules, most_held))
  claim result.rules == rules and result.idle_frame == idle_frame and result.started.size == 0

  from_afar = max(Int(rules.data_shards) - (Int(rules.rack_limit) - 1), 0)
  fewest_senders = u8(from_afar.ceil_div(most_held))
  open_uplinks = idle_frame[..rules.format.stride].count(key => key >= rules.format.unit())
  proof idle_uplinks_are_counted(rules.format, idle_frame)
  var timetable = Timetable {
    rules,
    fewest_senders,
    length,
    idle_frame,
    idle_tick: Tick { open_uplinks: u16(open_uplinks) },
    openings: Openings(rules, fewest_senders, idle_frame),
    ceilings: Ceilings(rules.format),
  }

  timetable.add_tick()
  timetable
}

pub fn Timetable.tick_count(self) -> Size { @ticks.size }

pub fn Timetable.is_spent(self) -> Bool { @first_unspent == @ticks.size }

fn Timetable.add_tick(edit self) {
  proved require not @is_full
  claim @ends_idle() and @follows(old self) and (@is_full or @ticks.size == (old @ticks).size + 1)
  claim every tick: Size {
    @frame_at(tick) == (old self).frame_at(tick) and @tick_at(tick) == (old self).tick_at(tick)
  }

  claim @openings.keeps(old @openings, :nothing)

  is_enough = @ticks.size >= @length.enough and @ticks.size - @first_unspent <= few_ticks
  @is_full = is_enough or @ticks.size == @length.most
  if @is_full { return }

  @openings.extend_to(@ticks.size)
  @ceilings.note_new_tick(@ticks.size)
  proof idle_tick_is_added(@rules.format, @frames, @idle_frame, @ticks.size)
  @ticks.push(@idle_tick)
  @frames.extend(@idle_frame)
  proof @ceilings.allow_for_new_tick(old @frames, @frames)
  proof @misses.stay_true(@rules, old @frames, @frames)
}

pub spec fn Request.is_sound(self, rules: Rules, fewest_senders: Int) -> Bool {
  @shape.is_sound(rules)
    and @shape.is_settled(rules)
    and @shape.has_vital_marked(rules)
    and @needs.is_sound(rules, @shape, fewest_senders)
}

// The stripe can't start before this tick.
pub spec fn Timetable.puts_off(self, request: Request, tick: u16) -> Bool {
  @has_had(request.last)
    and request.last.tick <= tick <= no_tick
    and @must_wait(request.shape.racks, request.last, tick)
}

// The requests that got a tick.
pub spec fn fitted(requests: [Request], ticks: [u16], routes: [Route]) -> [Started] {
  at = ticks.size - 1
  if at < 0 or at >= requests.size or at >= routes.size { return [] }

  earlier = fitted(requests, ticks[..at], routes[..at])
  if ticks[at] == no_tick { return earlier }
  earlier + [Started { tick: ticks[at], racks: requests[at].shape.racks, route: routes[at] }]
}

// Whether the timetable has gained just this repair, if it started, and is otherwise as it was.
spec fn Timetable.has_gained(
  self,
  before: [Started],
  has_started: Bool,
  tick: Int,
  racks: Racks,
  route: Route,
) -> Bool {
  if not has_started { return @started == before }
  @started == before + [Started { tick, racks, route }] and route.is_sound(@rules, racks)
}

// Starts each repair in turn in the first tick that it fits in. `ticks` has the earliest that each
// may fit in, and is left with the one that it got, or `no_tick`.
pub simd fn Timetable.fit_all(
  edit self,
  requests: [Request],
  edit ticks: [u16],
  edit routes: [Route],
) {
  require ticks.size == requests.size and routes.size == requests.size
  proved require every request in requests { request.is_sound(@rules, @fewest_senders) }
  proved require @is_ready() and every at, request in requests { @puts_off(request, ticks[at]) }
  claim @is_ready() and @follows(old self)

  claim @is_spent() or not (old self).is_spent()

  // No tick is passed over in which a repair could start.
  claim every at, request in requests {
    @puts_off(request, ticks[at]) and (ticks[at] == no_tick or @has_repairs_in(ticks[at]))
  }

  claim @started == old @started + fitted(requests, ticks, routes)
  claim every at, request in requests {
    ticks[at] == no_tick or routes[at].is_sound(@rules, request.shape.racks)
  }

  simd512.enable()
  for at, request in requests {
    invariant @started == old @started + fitted(requests, ticks[..at], routes[..at])
    invariant @is_ready() and @follows(old self)
    invariant every i in 0..requests.size { @puts_off(requests[i], ticks[i]) }
    invariant every i in 0..at { ticks[i] == no_tick or @has_repairs_in(ticks[i]) }

    if ticks[at] == no_tick { continue }
    requests.prefetch(at + 6)

    ticks[at] = @fit(ticks[at], request, edit routes[at])
  }
}

inline fn Timetable.fit(edit self, earliest: u16, request: Request, edit route: Route) -> u16 {
  proved require request.is_sound(@rules, @fewest_senders)
    and @is_ready()
    and @puts_off(request, earliest)
  claim @has_gained(old @started, result != no_tick, result, request.shape.racks, route)
  claim @is_ready()
    and @follows(old self)
    and @puts_off(request, result)
    and (result == no_tick or @has_repairs_in(result))

  claim @is_spent() or not (old self).is_spent()

  start = max(Int(earliest), @first_unspent)
  tick = @openings.first_in_row(start, request.shape, request.needs)
  proof @skipping_is_safe(request, earliest, min(tick, openings.next_row(start)))
  if tick < @ticks.size and @try_tick(tick, request, edit route) { return u16(tick) }

  next = if tick < max_ticks { tick + 1 } else { openings.next_row(start) }
  @fit_later(next, request, edit route)
}

// `start` is after the stripe's last repair, so all of its shards can be read.
simd fn Timetable.fit_later(edit self, start: Size, request: Request, edit route: Route) -> u16 {
  proved require request.is_sound(@rules, @fewest_senders)
  proved require @is_ready() and @has_had(request.last) and start > request.last.tick
  proved require @must_wait(request.shape.racks, request.last, min(start, @ticks.size))
  claim @has_gained(old @started, result != no_tick, result, request.shape.racks, route)
  claim @is_ready()
    and @follows(old self)
    and @puts_off(request, result)
    and (result == no_tick or @has_repairs_in(result))

  claim start < (old @ticks).size or @first_unspent == old @first_unspent and @ticks == old @ticks

  simd512.enable()
  rules = @rules
  var tick = start, known: Int? = none
  while tick < @ticks.size {
    invariant @started == old @started and @is_ready() and @follows(old self) and tick >= start
    invariant @must_wait(request.shape.racks, request.last, min(tick, @ticks.size))
    invariant if known is some(place) { @misses.is_place_for(place, request.shape.racks) }

    spec from = tick
    tick = @openings.first_from(max(tick, @first_unspent), request.shape, request.needs)
    proof @skipping_is_safe(request, from, tick)
    if tick >= @ticks.size or @try_tick(tick, request, edit route) { break }

    // The openings were wrong, and may be about a great many more ticks.
    place = known else @misses.place_for(request.shape.racks)
    known = place
    proof @misses.hold_for(place, rules, request.shape.racks, @frames)
    next = @misses.stretch(place).skip(tick + 1)
    tick = if next > tick + 1 {
      next
    } else {
      first_under_ceilings(edit @ceilings, next, @frames, rules, request.shape)
    }
  }

  prove @must_wait(request.shape.racks, request.last, min(tick, @ticks.size))
  proof if tick >= @ticks.size { @waits_for_good(request.shape.racks, request.last) }
  if known is some(place) {
    missed = Stretch { start, end: min(tick, @ticks.size) }
    prove every passed in start..missed.end { @cannot_start(request.shape.racks, 0, passed) }
    prove missed.is_blocked(rules, request.shape.racks, @frames)
      and @misses.is_place_for(place, request.shape.racks)
    prove @misses.are_true(rules, @frames)
    @misses.add(place, missed)
  }

  if tick < @ticks.size { u16(tick) } else { no_tick }
}

inline fn first_under_ceilings(
  edit ceilings: Ceilings,
  start: Size,
  frames: [u32],
  rules: Rules,
  shape: Shape,
) -> Size {
  proved require ceilings.format == rules.format
    and ceilings.are_above(frames)
    and rules.format.are_frames(frames)
  proved require shape.is_sound(rules) and shape.is_settled(rules)
  claim result >= start and ceilings.are_above(frames)
  claim every tick in start..min(result, rules.format.count(frames)) {
    is_blocked(rules, shape.racks, 0, rules.format.frame(frames, tick))
  }

  prove every tick in 0..rules.format.count(frames) {
    every ceiling: List<u32> {
      frame = rules.format.frame(frames, tick)
      if vector_planner.has_no_way(rules, shape, ceiling) and is_under(frame, ceiling) {
        is_blocked(rules, shape.racks, 0, frame)
      }
    }
  } by {
    hopeless_is_blocked(rules, shape, rules.format.frame(frames, tick), ceiling)
  }

  ceilings.first_from(start, frames, ceiling => can_start(rules, shape, ceiling))
}

simd fn can_start(rules: Rules, shape: Shape, frame: [u32]) -> Bool {
  claim if shape.is_sound(rules) and rules.format.is_frame(frame) {
    result or vector_planner.has_no_way(rules, shape, frame)
  }

  simd512.enable()
  vector_planner.can_start(rules, shape, frame)
}

inline fn Timetable.try_tick(edit self, tick: Size, request: Request, edit route: Route) -> Bool {
  proved require request.is_sound(@rules, @fewest_senders) and tick < @ticks.size
  proved require @is_ready()
  claim @has_gained(old @started, result, tick, request.shape.racks, route) and tick < @ticks.size
  claim @is_ready() and @follows(old self)
  claim if result {
    @has_repairs_in(tick)
  } else {
    @cannot_start(request.shape.racks, request.last.shards_in(tick), tick)
  }

  if request.last.shards != 0 and tick == request.last.tick {
    arriving = request.last.shards
    return @try_shape(
      tick,
      request.shape.while_arriving(arriving, @rules),
      proof_only(arriving),
      edit route,
    )
  }

  if request.shape.is_forced { return @try_forced(tick, request.shape, edit route) }
  @try_shape(tick, request.shape, proof_only(0), edit route)
}

// This and `try_forced` differ only in the planner's function that's inlined in them, so change
// them together. Speed needs both: as one function that chose between the two, whole runs of
// `wide`, `mixed` and `groups` took 7 to 14% longer.
simd fn Timetable.try_shape(
  edit self,
  tick: Size,
  shape: Shape,
  arriving: ProofOnly<u16>,
  edit route: Route,
) -> Bool {
  proved require shape.is_sound(@rules) and not shape.is_forced and tick < @ticks.size
  proved require @is_ready() and shape.is_waiting_for(@rules, arriving)
  claim @has_gained(old @started, result, tick, shape.racks, route) and tick < @ticks.size
  claim @is_ready() and @follows(old self)
  claim if result { @has_repairs_in(tick) } else { @cannot_start(shape.racks, arriving, tick) }

  simd512.enable()
  proof @rules.format.frame_is_chunk(@frames, tick)
  edit frame = @frames.chunk(tick, @rules.format.frame_size())
  exhausted = vector_planner.start(@rules, shape, edit frame, edit route)
  proof if exhausted is none {
    vector_planner.stuck_is_blocked(@rules, shape, arriving, frame)
  }

  @started = proof_only(
    if exhausted is none {
      @started
    } else {
      @started + [Started { tick, racks: shape.racks, route }]
    }
  )
  proof charging_keeps_all(old self, @frames, tick, shape.racks, exhausted)
  prove @follows(old self)
  @note_try(tick, shape, route.destination, exhausted)
}

// See `try_shape` for why this is a function of its own.
simd fn Timetable.try_forced(edit self, tick: Size, shape: Shape, edit route: Route) -> Bool {
  proved require shape.is_sound(@rules) and shape.is_forced and tick < @ticks.size
  proved require @is_ready()
  claim @has_gained(old @started, result, tick, shape.racks, route) and tick < @ticks.size
  claim @is_ready() and @follows(old self)
  claim if result { @has_repairs_in(tick) } else { @cannot_start(shape.racks, 0, tick) }

  simd512.enable()
  proof @rules.format.frame_is_chunk(@frames, tick)
  edit frame = @frames.chunk(tick, @rules.format.frame_size())
  exhausted = vector_planner.start_forced(@rules, shape, edit frame, edit route)
  proof if exhausted is none { vector_planner.stuck_is_blocked(@rules, shape, 0, frame) }
  @started = proof_only(
    if exhausted is none {
      @started
    } else {
      @started + [Started { tick, racks: shape.racks, route }]
    }
  )
  proof charging_keeps_all(old self, @frames, tick, shape.racks, exhausted)
  prove @follows(old self)
  @note_try(tick, shape, route.destination, exhausted)
}

// Returns whether the repair started.
inline fn Timetable.note_try(
  edit self,
  tick: Size,
  shape: Shape,
  destination: Int,
  outcome: u16?,
) -> Bool {
  spec lanes = outcome else 0
  proved require tick < @ticks.size
    and @knows_silent_but(tick, shape.racks, lanes)
    and are_silent(@rules.format, @frame_at(tick), shape.racks, lanes)
  proved require if outcome is none {
    @ends_idle()
  } else {
    destination < @rules.format.rack_count
      and destination >= 0
      and (@ends_idle() or tick + 1 == @ticks.size)
  }

  claim result == (outcome is not none) and (not result or @has_repairs_in(tick))
  claim @is_ready() and @follows(old self)

  proof listing_nothing(@rules.format, @frame_at(tick), shape.racks)
  exhausted = outcome else {
    @failed_tries += 1
    @update_reach(tick)
    return false
  }

  format = @rules.format
  if @rules.rack_limit > 1 and @frames[tick * format.frame_size() + destination] < format.unit() {
    @openings.lower_silent(tick, destination, @downlink_left(tick, destination))
  }

  @ceilings.note_change(tick)
  if tick + 1 == @ticks.size and not @is_full { @add_tick() }
  if exhausted != 0 { @close_uplinks(tick, shape, exhausted) }
  true
}

fn Timetable.close_uplinks(edit self, tick: Size, shape: Shape, lanes: u16) {
  proved require tick < @ticks.size
    and @knows_silent_but(tick, shape.racks, lanes)
    and are_silent(@rules.format, @frame_at(tick), shape.racks, lanes)
  claim @knows_silent_but(-1, no_racks, 0) and @has_links_of(old self)

  var left = lanes
  while left != 0 {
    invariant @knows_silent_but(tick, shape.racks, left)
      and are_silent(@rules.format, @frame_at(tick), shape.racks, left)

    proof one_less_listed(@rules.format, @frame_at(tick), shape.racks, left)
    rack = shape.racks[left.trailing_zeros()]
    downlink_left = @downlink_left(tick, rack)
    @openings.close_uplink(tick, rack)
    @openings.note_silent(tick, rack, downlink_left)
    @ticks[tick].open_uplinks -= 1
    left &= left - 1
  }

  proof listing_nothing(@rules.format, @frame_at(tick), shape.racks)

  // Otherwise the reach is left overstated until a try fails.
  if @ticks[tick].open_uplinks <= @fewest_senders { @update_reach(tick) }
}

inline fn Timetable.downlink_left(self, tick: Size, rack: Int) -> u32 {
  proved require tick < @ticks.size and 0 <= rack < @rules.format.rack_count
  claim result == @rules.format.headroom(@frame_at(tick)[@rules.format.stride + rack])

  proof @rules.format.frame_is_chunk(@frames, tick)

  format = @rules.format
  @frames[tick * format.frame_size() + format.stride + rack] >> format.tag_bits
}

simd fn Timetable.update_reach(edit self, tick: Size) {
  proved require tick < @ticks.size and @knows_silent_but(-1, no_racks, 0)
  claim @knows_silent_but(-1, no_racks, 0) and @has_links_of(old self)

  simd512.enable()
  format = @rules.format
  proof format.frame_is_chunk(@frames, tick)
  frame = @frames.chunk(tick, format.frame_size())
  before = @ticks[tick].reach
  reach = min(reach_of(format, frame, @ticks[tick].open_uplinks), before)
  @ticks[tick].reach = reach
  @openings.lower_reach(tick, before, reach)
  if reach >= @fewest_senders or before < @fewest_senders { return }

  for rack, key in frame[..format.rack_count] {
    if key >= format.unit() { @openings.close_uplink(tick, rack) }
  }

  while @ticks.get(@first_unspent) is some(next) and next.reach < @fewest_senders {
    @first_unspent += 1
  }
}

inline fn reach_of(format: Format, frame: [u32], open: Int) -> u8 {
  proved require format.is_frame(frame) and open >= open_or_listed(format, frame, no_racks, 0)
  claim is_reach_of(result, format, frame)

  var to_open = [u32(0); lane_count], to_silent = [u32(0); lane_count]
  for group in 0..format.stride / lane_count {
    invariant every rack in 0..group * lane_count {
      frame[format.stride + rack]
        <= if frame[rack] >= format.unit() {
          to_open[rack % lane_count]
        } else {
          to_silent[rack % lane_count]
        }
    }

    at = group * lane_count
    ups = frame[at..at + lane_count]
    downs = frame[format.stride + at..format.stride + at + lane_count]
    for k in 0..lane_count {
      is_open = ups[k] >= format.unit()
      to_open[k] = if is_open { max(to_open[k], downs[k]) } else { to_open[k] }
      to_silent[k] = if is_open { to_silent[k] } else { max(to_silent[k], downs[k]) }
    }
  }

  // A destination isn't one of its own senders.
  (freest_silent, freest_open) = (largest(to_silent), largest(to_open))
  silent = min(min(Int(freest_silent >> format.tag_bits), open), lane_count - 1)
  other = min(min(Int(freest_open >> format.tag_bits), open - 1), lane_count - 1)
  proof reach_is_enough(format, frame, open, freest_open, freest_silent, max(silent, other))
  u8(max(silent, other))
}
