// Plays a scenario a window of ticks at a time, which is far faster than a tick at a time, and
// gives the same plan. It takes the clusters that fit the vector planner and have no outages or
// spare, for as long as it stays cheap.
import ../shared/cluster { Capacity, Rack }
import ../shared/samples { Sampler }
import ../shared/scenario { Change, Changeover, Event, Scenario }
import ../shared/steps { Step }
import ../shared/vectors { lane_count }
import ./frames { Format }
import ./openings { max_ticks }
import ./printer { Planned }
import ./shape { Rules }
import ./stripes { Stripes, block_size }
import ./timetable { Length }
import ./window { Tally, are_rules_for }

pub data Budget {
  // If this is false, the whole run goes a tick at a time. Tests compare the two planners by it.
  allows_windows: Bool = true,
  // The most keys that a window's frames may have.
  keys: Int = 1 << 22,
  enough_ticks: Size = 2048,
  // Every window looks at the stripes that are still waiting, so a great many short ones would be
  // slower than going a tick at a time. These say how many looks are allowed.
  looks_at_first: Int = 1 << 20,
  looks_per_stripe: Int = 32,
  looks_per_repair: Int = 128,
  // Changing over is for good, and costs as much as hundreds of windows even at best. So once only
  // this many ticks with events are left, each of them renews the allowance.
  few_event_ticks: Size = 512,
}

// Work other than looking at stripes has to be charged too, or a run that's mostly such work would
// never change over. These rates are rough, and only affect when it does.
//
// When a rack fails, every stripe is swept for its shards, but by vector code on all cores.
const stripes_swept_per_look = 8

// A window copies a frame for each tick. However short it is, it also makes its idle frame and its
// openings, which grow with the racks as a frame does, and are charged as this many more.
const setup_frames = 32

// What's left of a scenario, to be played a tick at a time.
pub data Rest { scenario: Scenario, changeover: Changeover? }

// A window's repairs are too many to pass one by one, so they come together in its journal.
pub type Progress = step(Step) | window(Planned)

type Run {
  stripes: Stripes,
  capacities: List<Capacity>,
  is_in_service: List<Bool>,
  tick: Int = 0,
  looks_left: Int,
  keeps_journal: Bool,
}

// Passes each step to `observe`, with the repairs only as totals, and offers them to the sampler.
// With `keeps_journal`, it passes each window too.
pub fn run<E>(
  take scenario: Scenario,
  budget: Budget,
  keeps_journal: Bool,
  edit sampler: Sampler,
  observe: fn(Progress) fails E,
) -> Rest? {
  if not budget.allows_windows { return Rest { scenario, changeover: none } }
  rules = rules_for(scenario) else return Rest { scenario, changeover: none }
  Scenario { rack_names, capacities, layout, events, grace, spare_rack } = take scenario
  (given, lost) = Stripes.of(layout, capacities.size)
  allowance = budget.looks_at_first + budget.looks_per_stripe * given.layout.stripe_count
  var state = Run {
    looks_left: allowance,
    stripes: given,
    is_in_service: List.filled(capacities.size, true),
    capacities,
    keeps_journal,
  }

  for stripe in lost { observe(:step(:loss(tick: 0, stripe))) }

  longest = (budget.keys / rules.format.frame_size()).clamp(1, max_ticks)
  renews_from = last_event_ticks(events, budget.few_event_ticks).first() else Int.max_value()
  var upcoming = events[..]
  loop {
    if state.looks_left < 0 {
      changeover = state.changeover()
      Run { stripes, capacities: latest, .. } = take state
      layout_now = stripes.into_layout()
      return Rest {
        scenario: Scenario {
          rack_names,
          capacities: latest,
          layout: layout_now,
          events: upcoming,
          grace,
          spare_rack,
        },
        changeover,
      }
    }

    while upcoming.first() is some(event) and event.tick == state.tick {
      for stripe in state.apply(event.change) { observe(:step(:loss(tick: state.tick, stripe))) }
      if event.tick >= renews_from { state.looks_left = max(state.looks_left, allowance) }
      upcoming = upcoming[1..]
    }

    next_event = upcoming.first()?.tick
    most = min(longest, next_event.map(tick => tick - state.tick) else longest)
    length = Length { most, enough: budget.enough_ticks }
    if state.play_window(rules, length, budget, edit sampler, observe) { continue }

    // Nothing could start on idle links, so only an event can change that.
    ticks = (next_event else state.tick) - state.tick
    observe(:step(:wait(ticks, lowest_margin: 0, stripes: state.stripes.waiting)))
    state.tick = next_event else break
  }

  state.report_stuck(observe)
  none
}

fn last_event_ticks(events: [Event], count: Size) -> List<Int> {
  var ticks = events.map(event => event.tick)
  ticks.dedup()
  copy ticks.last_items(count)
}

fn rules_for(scenario: Scenario) -> Rules? {
  code = scenario.layout.code
  if code.width > lane_count or code.parity_shards() == 0 { return none }
  if scenario.has_outages() or scenario.spare_rack is not none { return none }

  changes = scenario.events.filter_map(event => {
    if event.change is :capacity_changes(_, capacity) { capacity } else { none }
  })

  largest = (scenario.capacities + changes).map(link => max(link.up, link.down)).max() else 0
  Rules {
    data_shards: u32(code.data_shards),
    width: code.width,
    rack_limit: u32(min(scenario.layout.rack_limit, lane_count)),
    format: try Format.of(scenario.capacities.size, largest),
  }
}

// Returns the stripes that are lost.
fn Run.apply(edit self, change: Change) -> List<Size> {
  match change {
    :rack_fails(rack) => {
      @is_in_service[rack] = false
      @looks_left -= @stripes.layout.stripe_count / stripes_swept_per_look
      return @stripes.lose_rack(rack)
    }
    :rack_goes_offline(_) => panic("windows don't take a scenario with outages")
    :rack_joins(rack) => @is_in_service[rack] = true
    :capacity_changes(rack, capacity) => @capacities[rack] = capacity
    :shard_fails(stripe, shard) => if @stripes.lose_shard(stripe, shard) { return [stripe] }
  }

  []
}

// Moves past the ticks that had repairs, and returns whether that was all of the window's.
fn Run.play_window<E>(
  edit self,
  rules: Rules,
  length: Length,
  budget: Budget,
  edit sampler: Sampler,
  observe: fn(Progress) fails E,
) -> Bool {
  proved require are_rules_for(rules, @stripes)
  claim are_rules_for(rules, @stripes)

  var waiting = copy @stripes.waiting
  if waiting.sum() == 0 { return false }

  idle_frame = rules.format.idle_frame(List.filled_by(@capacities.size, rack => {
    if @is_in_service[rack] { some(@capacities[rack]) } else { none }
  }))

  tally = window.plan(rules, idle_frame, length, @keeps_journal, edit @stripes, edit sampler)
  if tally.journal is some(journal) {
    observe(:window(Planned {
      first_tick: @tick,
      journal,
      repairs: tally.repairs,
      layout: @stripes.layout,
    }))
  }

  ticks = tally.repairs.map(by_tick => by_tick.size).max() else 0
  for tick in 0..ticks {
    observe(:step(:wait(ticks: 1, lowest_margin: 0, stripes: waiting)))
    for margin, by_tick in tally.repairs {
      moved = by_tick.get(tick) else continue
      waiting[margin] -= moved
      if margin + 1 < waiting.size { waiting[margin + 1] += moved }
    }
  }

  count = tally.repairs.sum(by_tick => by_tick.sum())
  if count > 0 {
    uncombined = count * Int(rules.data_shards) - tally.own_helpers
    observe(
      :step(:repairs(count, last_tick: @tick + ticks - 1, transfers: tally.transfers, uncombined))
    )
  }

  // Passing over a block of stripes counts as a look, and so does copying a vector of a frame.
  setting_up = @stripes.block_count() + (ticks + setup_frames) * idle_frame.size / lane_count
  @looks_left += budget.looks_per_repair * count - tally.effort - setting_up
  @tick += ticks
  tally.is_full
}

fn Run.changeover(self) -> Changeover {
  racks = List.filled_by(@capacities.size, rack => Rack(rack))
  Changeover { tick: @tick, out_of_service: racks.filter(rack => not @is_in_service[rack]) }
}

fn Run.report_stuck<E>(self, observe: fn(Progress) fails E) {
  for margin, count in @stripes.waiting {
    if count == 0 { continue }
    for block in 0..@stripes.block_count() {
      var left = @stripes.with_margin(block, margin)
      while left != 0 {
        observe(:step(:stuck(stripe: block * block_size + left.trailing_zeros(), margin)))
        left &= left - 1
      }
    }
  }
}
