// The backlog only exists to skip stripes. So on clusters that are large enough to have several
// chunks, long cohorts and shared buckets, a run has to match one that tries every stripe in every
// tick.
import random
import ../shared/cluster { Capacity, Code, Rack, nowhere }
import ../shared/layout { Layout }
import ../shared/scenario { Change, Event, Scenario }
import ../shared/steps { Repair }
import ./links { Links }
import ./placement { Placement }
import ./planner { Planner }
import ./play_ticks

fn random_scenario(seed: u64, code: Code, rack_count: Size, stripe_count: Size) -> Scenario {
  var rng = random.new(seed)
  var layout = Layout(code, rng.between(1, 3))
  layout.make_room_for_racks(rack_count)
  for _ in 0..stripe_count {
    layout.add_stripes(List.filled_by(code.width, _ => {
      if rng.below(code.width) == 0 { nowhere } else { u16(rng.below(rack_count)) }
    }))
  }

  // Each rack's share of the work takes a few tens of ticks.
  most = 2 + stripe_count * code.data_shards / rack_count / 10
  capacities = List.filled_by(rack_count, _ => {
    up = if rng.below(20) == 0 { 0 } else { rng.between(1, most) }
    Capacity { up: u32(up), down: u32(rng.below(most + code.data_shards)) }
  })

  events = List.filled_by(12, tick => {
    rack = Rack(rng.below(rack_count))
    change: Change = match tick % 4 {
      0 => :shard_fails(stripe: rng.below(stripe_count), shard: rng.below(code.width))
      1 => :rack_fails(rack)
      2 => :capacity_changes(rack, capacities[rng.below(rack_count)])
      else => :rack_joins(rack)
    }

    Event { tick, change }
  })

  Scenario { rack_names: [], capacities, layout, events }
}

fn apply(change: Change, edit placement: Placement, edit links: Links) {
  match change {
    :rack_fails(rack) => {
      links.set_in_service(rack, false)
      for stripe in 0..placement.stripe_count {
        while placement.online_racks(stripe).find(rack) is some(shard) {
          placement.lose_shard(stripe, shard)
        }
      }
    }
    :rack_goes_offline(_) => panic("these scenarios have no outages")
    :rack_joins(rack) => links.set_in_service(rack, true)
    :capacity_changes(rack, capacity) => links.set_capacity(rack, capacity)
    :shard_fails(stripe, shard) => placement.lose_shard(stripe, shard)
  }
}

fn plain_repairs(scenario: Scenario) -> List<(Int, Repair)> {
  var placement = Placement.from_layout(scenario.layout), links = Links(scenario.capacities)
  var planner = Planner(scenario.capacities.size), repairs = List<(Int, Repair)>(), tick = 0
  loop {
    if scenario.events.get(tick) is some(event) { apply(event.change, edit placement, edit links) }
    done = repairs.size
    for margin in 0..placement.code.parity_shards() {
      for stripe in 0..placement.stripe_count {
        if placement.margin(stripe) != margin { continue }
        shard = placement.online_racks(stripe).find(nowhere) else panic("it lacks a shard")
        repair = planner.plan(placement, links, stripe, shard) else continue
        links.send(repair.senders, repair.destination)
        placement.place(stripe, repair.shard, repair.destination)
        repairs.push((tick, repair))
      }
    }

    if repairs.size == done and tick >= scenario.events.size { return repairs }
    for (_, repair) in repairs[done..] { placement.finish_arrival(repair.stripe, repair.shard) }
    links.end_tick()
    tick += 1
  }
}

test "skipping stripes changes no repair" {
  set_time_limit(120s)
  (data_shards, width, rack_count, stripe_count) =
    each((2, 4, 5, 1100), (4, 7, 9, 1100), (6, 9, 70, 1100), (3, 6, 300, 1100), (20, 24, 600, 200))

  scenario = random_scenario(u64(each(0..4)), Code { data_shards, width }, rack_count, stripe_count)
  var repairs = List<(Int, Repair)>()
  _ = play_ticks.run(scenario, step => {
    if step is :repair(tick, repair) { repairs.push((tick, repair)) }
  })

  expect repairs.size > 10
  expect repairs == plain_repairs(scenario)
}

// Racks come in three ages, and one has just failed. Their uplinks are narrow, so that a few
// thousand stripes take as many ticks as a million usually do.
fn ordinary_scenario(seed: u64, stripe_count: Size) -> Scenario {
  var rng = random.new(seed)
  (data_shards, parity_shards, limit) = (rng.between(6, 28), rng.between(2, 4), rng.between(1, 3))
  code = Code { data_shards, width: data_shards + parity_shards }
  (rack_count, slowest) = (rng.between(40, 70), rng.between(1, 3))
  capacities = List.filled_by(rack_count, rack => {
    up = slowest * [1, 3, 10][rack % 3]
    Capacity { up: u32(up), down: u32(up + data_shards) }
  })

  var events = List<Event>()
  events.push(Event { tick: 0, change: :rack_fails(0) })
  if rng.below(2) == 0 {
    unlimited = Capacity { up: u32.max_value(), down: u32.max_value() }
    events.push(Event { tick: 0, change: :capacity_changes(Rack(rack_count - 1), unlimited) })
  }

  for tick in 0..rng.below(2) * stripe_count / 10 {
    events.push(Event { tick, change: :shard_fails(stripe: tick * 10, shard: 1) })
  }

  var layout = Layout(code, limit)
  layout.make_room_for_racks(rack_count)
  for _ in 0..stripe_count {
    var racks: List<u16> = [0]
    while racks.size < code.width {
      rack = u16(rng.below(rack_count))
      if racks.count(holder => holder == rack) < limit { racks.push(rack) }
    }

    layout.add_stripes(racks)
  }

  Scenario { rack_names: [], capacities, layout, events }
}

// Looks stand in for time, which can't be repeated. If stripes were looked at in a share of the
// ticks that they wait, then twice as many would take four times as long.
test "a stripe takes only a few looks, though it waits for hundreds of ticks" {
  set_time_limit(120s)
  stripe_count = 8000
  work = play_ticks.run(ordinary_scenario(u64(each(0..24)), stripe_count), _ => {})
  expect work.looks <= 30 * stripe_count
}

fn random_stripe(edit rng: random.Rng, racks: [Rack], width: Int, limit: Int) -> List<u16> {
  var stripe = List<u16>()
  while stripe.size < width {
    rack = racks[rng.below(racks.size)]
    if stripe.count(holder => holder == rack) < limit { stripe.push(rack) }
  }

  stripe
}

// Returns every rack's number, with the pool's first. They're in a row, evenly spaced or scattered.
fn rack_numbers(edit rng: random.Rng, rack_count: Size) -> List<Rack> {
  var numbers = List.filled_by(rack_count, rack => Rack(rack))
  spacing = 1 << rng.between(3, 8)
  match rng.below(4) {
    0 => {}
    1 => numbers.reverse()
    2 => numbers.sort_by(rack => Int(rack) % spacing)
    else => rng.shuffle(edit numbers)
  }

  numbers
}

// A pool of stripes is kept in a few dozen racks, of which one or two fail. The seed gives the same
// pool however many other racks there are. Those may have stripes, an outage or the spare.
fn pool_scenario(seed: u64, other_racks: Size) -> Scenario {
  var rng = random.new(seed), cluster_rng = random.new(~seed)
  (data_shards, pool_size, limit) = (rng.between(10, 17), rng.between(24, 48), rng.between(1, 2))
  code = Code { data_shards, width: data_shards + rng.between(3, 4) }
  numbers = rack_numbers(edit cluster_rng, pool_size + other_racks)
  (pool, others) = (numbers[..pool_size], numbers[pool_size..])

  var layout = Layout(code, limit), spare_rack: Rack? = none
  layout.make_room_for_racks(numbers.size)
  for _ in 0..16_000 {
    layout.add_stripes(random_stripe(edit rng, pool, code.width, limit))
  }

  var events = pool[..rng.between(1, 2)].map(rack => Event { tick: 0, change: :rack_fails(rack) })

  if others.last() is some(other) {
    for _ in 0..cluster_rng.below(2) * 16_000 {
      layout.add_stripes(random_stripe(edit cluster_rng, others, code.width, limit))
    }

    if cluster_rng.below(2) == 0 { spare_rack = other }
    if cluster_rng.below(2) == 0 {
      events.push(Event { tick: 5, change: :rack_goes_offline(other) })
      events.push(Event { tick: 9, change: :rack_joins(other) })
    }
  }

  capacities = List.filled(numbers.size, Capacity { up: 3, down: 40 })
  Scenario { rack_names: [], capacities, layout, events, spare_rack }
}

test "a pool takes about as much work in a large cluster as it does alone" {
  set_time_limit(120s)
  seed = each(0..24)
  alone = play_ticks.run(pool_scenario(u64(seed), 0), _ => {})
  among_others = play_ticks.run(pool_scenario(u64(seed), [200, 300, 950][seed % 3]), _ => {})
  expect among_others.looks <= 2 * alone.looks
  expect among_others.sketch_rows <= 2 * alone.sketch_rows
}

// Queues both stripes afresh, as an outage does, and returns the effort until they're settled.
fn effort_before_settling(edit backlog: Backlog, placement: Placement) -> Int {
  var planner = Planner(2)
  for stripe in 0..2 {
    if backlog.is_waiting(placement, stripe) { backlog.remove(placement, stripe) }
    backlog.add(placement, stripe, planner.sketch(placement, stripe))
    backlog.settle_later(stripe)
  }

  start = backlog.effort()
  while backlog.queues[0].settled.is_empty() {
    backlog.chunk_looks += 1
    backlog.settle_if_worthwhile(placement)
  }

  backlog.effort() - start
}

test "settling waits until the search has cost as much, and longer if it found no followers" {
  (second_rack, later_effort) = each((u16(0), 3 * settling_effort), (u16(1), 6 * settling_effort))
  placement = Placement.of(Code { data_shards: 1, width: 2 }, 1, [0, nowhere, second_rack, nowhere])
  var backlog = Backlog(placement, 2, Buckets([1, 1]))
  expect effort_before_settling(edit backlog, placement) == 2 * settling_effort
  expect backlog.queues[0].leaders.has(1) == (second_rack != 0) and backlog.is_waiting(placement, 1)
  expect effort_before_settling(edit backlog, placement) == later_effort
}
