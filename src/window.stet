// Plans a run of ticks that no event interrupts, a stripe at a time instead of a tick at a time.
//
// Whether a repair starts in a tick depends only on the more urgent ones in that tick, and on the
// stripe's own earlier repairs. So taking the stripes in order of margin and number, and giving
// each the first tick in which it fits, makes the very plan that going through the queue in every
// tick does. But it visits a stripe once, however long it has to wait.
import hint
import masks
import cpu/simd512
import ./ceilings { Ceilings }
import ./frames { Lanes, lane_count, largest }
import ./journal { Journal }
import ./openings { Needs, Openings }
import ./placement { Rack }
import ./planner { Helper, Repair }
import ./samples { Sampler }
import ./shape { Shape, lanes_in, unreadable }
import ./stripes { Stripes, block_size }
import ./vector_planner { Rules }

data Tick { open_uplinks: u16, reach: u8 = lane_count - 1, repairs: Int = 0 }

// The last tick in which a stripe had a repair, and the shards that arrive in it.
data Arrival { tick: u16, shards: u16 }

// The work that's been done. A window's ticks count from 0.
pub data Tally {
  // For each margin, the repairs of each tick. Ticks that are left out had none.
  repairs: List<List<Int>> = [],
  transfers: Int = 0,
  // How many helpers were in their repair's destination.
  own_helpers: Int = 0,
  // How many times a stripe was looked at, or tried in vain.
  effort: Int = 0,
  // The repairs themselves, if they're wanted.
  journal: Journal?,
}

pub type Window {
  rules: Rules,
  // No repair has fewer senders, so a tick that can't supply that many is spent.
  fewest_senders: u8,
  length: Size,
  idle_frame: List<u32>,
  idle_tick: Tick,
  // The ticks that have a repair, and then one that doesn't, unless the window is full.
  ticks: List<Tick> = [],
  frames: List<u32> = [],
  first_unspent: Size = 0,
  openings: Openings,
  ceilings: Ceilings,
  // A bit for each stripe that's moved up from the margin before, and their arrivals, in order.
  moved: List<u64>,
  arrivals: Deque<Arrival> = Deque(),
  tally: Tally,
}

pub fn plan(
  rules: Rules,
  idle_frame: [u32],
  length: Size,
  keeps_journal: Bool,
  edit stripes: Stripes,
  edit sampler: Sampler,
) -> Tally {
  require 1 <= length <= openings.max_ticks

  can_send = idle_frame[..=rules.format.rack_count].map(key => key >= rules.format.unit())
  from_afar = max(Int(rules.data_shards) - (Int(rules.rack_limit) - 1), 0)
  fewest_senders = u8(from_afar.ceil_div(stripes.most_held))
  var window = Window {
    rules,
    fewest_senders,
    length,
    idle_frame,
    idle_tick: Tick { open_uplinks: u16(can_send.count(is_open => is_open)) },
    openings: Openings(rules, fewest_senders, idle_frame),
    ceilings: Ceilings(rules.format.frame_size()),
    moved: List.filled(stripes.block_count(), 0),
    tally: Tally {
      journal: if keeps_journal {
        Journal(rules.data_shards, stripes.layout.stripe_count)
      } else {
        none
      },
    },
  }

  window.add_tick()
  for margin in 0..stripes.waiting.size {
    if stripes.waiting[margin] > 0 { window.repair_margin(margin, edit stripes, edit sampler) }
    repairs = window.ticks.map(tick => tick.repairs)
    for edit tick in window.ticks { tick.repairs = 0 }
    stripes.note_repairs(margin, repairs.sum())
    window.tally.repairs.push(
      repairs[..repairs.find_last_where(count => count > 0).map(at => at + 1) else 0]
    )
  }

  take window.tally
}

fn Window.add_tick(edit self) {
  hint.no_inline()
  @openings.extend_to(@ticks.size)
  @ceilings.note_new_tick(@ticks.size)
  @ticks.push(@idle_tick)
  @frames.extend(@idle_frame)
}

simd fn Window.repair_margin(edit self, margin: Int, edit stripes: Stripes, edit sampler: Sampler) {
  simd512.enable()
  for block in 0..stripes.block_count() {
    if @first_unspent == @ticks.size { return }

    var left = stripes.with_margin(block, margin)
    moved = replace(edit @moved[block], 0)
    @tally.effort += left.count_ones()
    while left != 0 {
      lane = left.trailing_zeros()
      left &= left - 1
      var last = Arrival { tick: 0, shards: 0 }
      if (moved >> lane) & 1 == 1 {
        last = @arrivals.pop_front() else panic("each move has an arrival")
      }

      arrival =
        @repair(block * block_size + lane, margin, last, edit stripes, edit sampler) else continue
      if margin + 1 < stripes.waiting.size {
        @moved[block] |= u64(1) << lane
        @arrivals.push_back(arrival)
      }
    }
  }
}

// Starts the stripe's next repair in the first tick that it fits in, from that of its last one on.
inline fn Window.repair(
  edit self,
  stripe: Size,
  margin: Int,
  last: Arrival,
  edit stripes: Stripes,
  edit sampler: Sampler,
) -> Arrival? {
  rules = @rules
  no_rack = u32(rules.format.rack_count)
  racks = stripes.racks(stripe)
  var tick: Size = max(@first_unspent, Int(last.tick))
  if tick >= @ticks.size { return none }

  // If no holder can be the destination, then the racks alone rule out most ticks.
  var is_found = false
  if rules.rack_limit == 1 {
    needs = Needs {
      racks,
      fewest_shards: u8(rules.data_shards),
      fewest_senders: @fewest_senders,
      with_room: 0,
      vital: 0,
    }

    tick = @openings.first_from(tick, needs)
    if tick >= @ticks.size { return none }
    is_found = true
  }

  whole = Shape(racks, no_rack)
  loop {
    if not is_found { tick = @openings.first_from(tick, @needs(whole, margin)) }
    if tick >= @ticks.size { return none }

    arriving = if tick == last.tick { last.shards } else { 0 }
    shape = whole.while_arriving(arriving)
    edit frame = @frames.chunk(tick, rules.format.frame_size())
    choice = rules.choose(shape, frame)
    if choice.can_start() {
      started = rules.start(shape, choice, edit frame)
      shard = lanes_in(racks, no_rack).trailing_zeros()
      destination = rules.destination(choice)
      stripes.place(stripe, shard, destination)
      @tally.transfers += choice.sender_count()
      @tally.own_helpers += started.own_helpers
      @note_repair(tick, racks, destination, started.exhausted)
      if edit @tally.journal is some(journal) { journal.add(tick, stripe, shard, started.order) }
      if sampler.wants_next() {
        sampler.keep(@describe(stripe, margin, racks, destination, started.order))
      }

      return Arrival { tick: u16(tick), shards: arriving | (u16(1) << shard) }
    }

    tick = @after_failure(tick, racks)
    is_found = false
    if tick >= @ticks.size { return none }
  }
}

inline fn Window.needs(self, shape: Shape, margin: Int) -> Needs {
  shards = @rules.data_shards
  limit = @rules.rack_limit
  present = masks.bitmask_x16(k => shape.place[k] < unreadable)
  holders = masks.bitmask_x16(k => shape.place[k] == 0)
  with_room = present & masks.bitmask_x16(k => shape.held[k] < limit)
  from_afar = max(Int(shards) - min(with_room.count_ones(), Int(limit) - 1), 0)
  Needs {
    racks: shape.racks,
    with_room,
    fewest_shards: u8(from_afar),
    fewest_senders: u8(max(from_afar - (present & ~holders).count_ones(), Int(@fewest_senders))),
    vital: holders & ~with_room & masks.bitmask_x16(k => shape.held[k] > u32(margin)),
  }
}

inline fn Window.note_repair(
  edit self,
  tick: Size,
  racks: Lanes,
  destination: Int,
  exhausted: u16,
) {
  @ceilings.note_change(tick)
  @ticks[tick].repairs += 1
  if tick + 1 == @ticks.size and @ticks.size < @length { @add_tick() }
  if @rules.rack_limit > 1 { @note_if_silent(tick, destination) }
  if exhausted == 0 { return }

  var left = exhausted
  while left != 0 {
    rack = Int(racks[left.trailing_zeros()])
    @openings.close_uplink(tick, rack)
    if @rules.rack_limit > 1 { @note_if_silent(tick, rack) }
    left &= left - 1
  }

  // Otherwise the reach is left overstated until a stripe fails.
  @ticks[tick].open_uplinks -= u16(exhausted.count_ones())
  if @ticks[tick].open_uplinks <= @fewest_senders { @update_reach(tick) }
}

inline fn Window.note_if_silent(edit self, tick: Size, rack: Int) {
  format = @rules.format
  frame = @frames.chunk(tick, format.frame_size())
  if frame[rack] < format.unit() {
    @openings.note_silent(tick, rack, frame[format.stride + rack] >> format.tag_bits)
  }
}

// Returns the next tick that's worth a look, for a stripe that couldn't start in this one.
simd fn Window.after_failure(edit self, tick: Size, racks: Lanes) -> Size {
  hint.no_inline()
  simd512.enable()
  @tally.effort += 1
  @update_reach(tick)
  rules = @rules
  @ceilings.first_from(max(tick + 1, @first_unspent), @frames, ceiling => {
    rules.choose(Shape(racks, u32(rules.format.rack_count)), ceiling).can_start()
  })
}

simd fn Window.update_reach(edit self, tick: Size) {
  hint.no_inline()
  simd512.enable()
  format = @rules.format
  frame = @frames.chunk(tick, format.frame_size())
  var to_open = [u32(0); lane_count], to_silent = [u32(0); lane_count]
  for at in 0..format.stride by lane_count {
    ups = frame[at..at + lane_count]
    downs = frame[format.stride + at..format.stride + at + lane_count]
    for k in 0..lane_count {
      is_open = ups[k] >= format.unit()
      to_open[k] = if is_open { max(to_open[k], downs[k]) } else { to_open[k] }
      to_silent[k] = if is_open { to_silent[k] } else { max(to_silent[k], downs[k]) }
    }
  }

  // A destination isn't one of its own senders.
  open = Int(@ticks[tick].open_uplinks)
  silent = min(min(Int(largest(to_silent) >> format.tag_bits), open), lane_count - 1)
  other = min(min(Int(largest(to_open) >> format.tag_bits), open - 1), lane_count - 1)
  reach = u8(max(silent, other))
  before = replace(edit @ticks[tick].reach, reach)
  @openings.lower_reach(tick, before, reach)
  if reach >= @fewest_senders or before < @fewest_senders { return }

  // A spent tick's uplinks would only blur the summary.
  for rack, key in frame[..format.rack_count] {
    if key >= format.unit() { @openings.close_uplink(tick, rack) }
  }

  while @ticks.get(@first_unspent) is some(next) and next.reach < @fewest_senders {
    @first_unspent += 1
  }
}

fn Window.describe(
  self,
  stripe: Size,
  margin: Int,
  racks: Lanes,
  destination: Int,
  order: Lanes,
) -> Repair {
  hint.no_inline()
  var helpers = List<Helper>(), senders = List<Rack>()
  for shard, position in order {
    if position < @rules.data_shards {
      helpers.push(Helper { shard: u8(shard), rack: Rack(racks[shard]) })
    }
  }

  for helper in helpers.sorted_by(helper => order[helper.shard]) {
    if helper.rack != destination { senders.push_unique(helper.rack) }
  }

  shard = u8(lanes_in(racks, u32(@rules.format.rack_count)).trailing_zeros())
  Repair { stripe, shard, margin, destination: Rack(destination), helpers, senders }
}
