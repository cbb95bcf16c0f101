// Going a window at a time has to give the same output as going a tick at a time.
import random
import ./shared/cluster { Capacity, Code, Rack, nowhere }
import ./shared/layout { Layout }
import ./shared/scenario { Change, Event }
import ./windows/frames { key_bits }

fn random_scenario(seed: u64, most_stripes: Int) -> Scenario {
  var rng = random.new(seed)
  width = rng.between(2, 16)
  code = Code { data_shards: rng.between(max(width - 6, 1), width - 1), width }
  limit = rng.choice([1, 1, 2, 2, 3, 4, 200]) else 1
  rack_count = width.ceil_div(limit) + (rng.choice([0, 1, 2, 5, 12, 20, 50, 300]) else 0)
  stripe_count = rng.between(1, most_stripes)

  // A few of the stripes in some clusters break the limit.
  var layout = Layout(code, limit)
  layout.make_room_for_racks(rack_count)
  (is_careless, missing) = (rng.below(4) == 0, rng.between(1, 2 * code.parity_shards()))
  for _ in 0..stripe_count {
    var racks = List<u16>()
    while racks.size < width {
      rack = u16(if rng.below(4) == 0 { racks.last() else 0 } else { rng.below(rack_count) })
      is_full = racks.count(holder => holder == rack) >= limit
      if not is_full or (is_careless and rng.below(20) == 0) { racks.push(rack) }
    }

    layout.add_stripes(racks.map(rack => if rng.below(3 * width) < missing {
      nowhere
    } else {
      rack
    }))
  }

  most_up = rng.choice([1, 2, 5, 20]) else 1
  capacities = List.filled_by(rack_count, _ => {
    up = if rng.below(15) == 0 { 0 } else { rng.between(1, most_up) }
    Capacity { up: u32(up), down: u32(rng.below(most_up + 2 * code.data_shards / min(limit, 3))) }
  })

  var tick = 0
  events = List.filled_by(rng.below(8), _ => {
    tick += rng.choice([0, 0, 1, 3, 40, 700]) else 0
    rack = Rack(rng.below(min(rack_count, 6)))
    change: Change = match rng.below(4) {
      0 => :shard_fails(stripe: rng.below(stripe_count), shard: rng.below(width))
      1 => :rack_fails(rack)
      2 => :capacity_changes(rack, capacities[rng.below(rack_count)])
      else => :rack_joins(rack)
    }

    Event { tick, change }
  })

  rack_names =
    List.filled_by(rack_count, rack => "{"rack-".repeat(rack % Int(1 + seed % 5))}{rack}")
  Scenario { rack_names, capacities, layout, events }
}

// These return the plan and the report.
fn tick_by_tick(scenario: Scenario) -> (List<u8>, Text) {
  var report = Report(scenario)
  var printed = "", sampler = Sampler(5)
  _ = play_ticks.run(scenario, step => {
    report.add(step)
    if step is :repair(_, repair) { sampler.offer(repair) }
    plan_lines.add_line(edit printed, step, scenario.rack_names)
  })

  verdict = sampler.check(scenario.layout.code, "samples are tried on these bytes")
  expect verdict.wrong.is_empty()
  (printed.into_bytes(), report.summary() + verdict.summary())
}

fn in_windows(scenario: Scenario, prints_plan: Bool, budget: Budget) -> (List<u8>, Text) {
  var sampler = Sampler(5), printed = List<u8>()
  report = play(scenario, prints_plan, budget, edit sampler, bytes => printed.extend(bytes))
  verdict = sampler.check(scenario.layout.code, "samples are tried on these bytes")
  (printed, report.summary() + verdict.summary())
}

// The middle two make the windows short, and the last hands over after a few of them.
const budgets = [
  Budget {},
  Budget { keys: 700 },
  Budget { enough_ticks: 3 },
  Budget {
    keys: 200,
    looks_at_first: 0,
    looks_per_stripe: 1,
    looks_per_repair: 0,
    few_event_ticks: 0,
  },
]

fn compare(scenario: Scenario) {
  expected = tick_by_tick(scenario)
  for budget in budgets { expect in_windows(scenario, true, budget) == expected }
  expect in_windows(scenario, false, Budget {}) == ([], expected.1)
}

test "windows give the same output on a generated cluster" (seed: u64) {
  compare(random_scenario(seed, 30))
}

test "and on many small clusters" {
  set_time_limit(120s)
  for seed in 0..400 { compare(random_scenario(u64(seed), 80)) }
}

test "and on clusters that take thousands of ticks" {
  set_time_limit(120s)
  for seed in 0..16 { compare(random_scenario(u64(seed), 3000)) }
}

test "and at the edges of what windows can hold" {
  var scenario = random_scenario(u64(each(0..6)), 60)
  bits = key_bits - scenario.capacities.size.bit_width()
  most = u32(each((1 << bits) - 1, 1 << bits, u32.max_value()))
  scenario.capacities[0] = Capacity { up: most, down: most }
  delay = each(0, 99_999_990, 999_999_999_999_990_000)
  for edit event in scenario.events { event.tick += delay }
  compare(scenario)
}

test "and when a tick has more repairs than the printer writes in one piece" {
  set_time_limit(120s)
  var scenario = random_scenario(u64(each(0..5)), 5000)
  scenario.capacities.fill(Capacity { up: 30_000, down: 30_000 })
  compare(scenario)
}
