// Compares both ways of planning with the plain model, up to the most that windows take, and while
// a run changes over from one way to the other.
import random
import /test/clusters { Cluster }
import /test/model
import ../play
import ../shared/samples { Sampler }
import ../shared/scenario { Scenario }
import ../windows/play_windows { Budget }
import ./inputs { parse }

type Way = windows | changes_over(tick: Int) | ticks

const no_limit = Budget { looks_at_first: 1 << 50 }
const no_windows = Budget { allows_windows: false }

// Returns how the run was planned, so that a test can't pass by missing the code that it's for.
fn expect_output(scenario: Scenario, budget: Budget, expected: Str) -> Way {
  var sampler = Sampler(20), printed = ""
  report = play.play(scenario, true, budget, edit sampler, bytes => printed.add(bytes.utf8_lossy()))
  expect printed + report.summary() == expected
  expect sampler.check(scenario.layout.code, "samples are tried on these bytes").wrong.is_empty()

  rest = play_windows.run(scenario, budget, false, edit sampler, _ => {}) else return :windows
  if rest.changeover is some(changeover) { :changes_over(changeover.tick) } else { :ticks }
}

fn expect_both_ways(cluster: Cluster, seed: u64) -> Way {
  input = cluster.input(seed)
  (scenario, expected) = (parse(input), model.expected_output(input))
  expect expect_output(scenario, no_windows, expected) == :ticks
  expect_output(scenario, no_limit, expected)
}

test "every code that windows take, and the next wider ones" {
  set_time_limit(120s)
  for width in 2..=17 {
    for data_shards in 1..width {
      seed = u64(width * 17 + data_shards)
      var rng = random.new(seed)
      limit = rng.choice([1, 2, 3, 5, 16]) else 1
      cluster = Cluster {
        data_shards,
        parity_shards: width - data_shards,
        limit,
        racks: width.ceil_div(limit) + rng.between(1, 30),
        stripes: 40,
        capacity: rng.between(1, 6),
        events: 30,
        event_ticks: 40,
      }

      expect expect_both_ways(cluster, seed) == if width <= 16 { :windows } else { :ticks }
    }
  }
}

// The code for the freest downlink, the size of a slot and the size of a tag change at these.
test "every number of racks at which windows change, up to the first that they don't take" {
  set_time_limit(120s)
  racks = each(15, 16, 31, 32, 255, 256, 1023, 2048, 4095, 4096)
  (data_shards, parity_shards, limit) = each((1, 15, 2), (6, 10, 3), (12, 4, 4), (4, 8, 1))
  cluster = Cluster {
    data_shards,
    parity_shards,
    limit,
    racks,
    used_racks: each(15, racks),
    stripes: 60,
    capacity: 3,
    events: 12,
    event_ticks: 20,
  }

  expect expect_both_ways(cluster, u64(racks)) == if racks < 4096 { :windows } else { :ticks }
}

test "the largest capacity that windows take with the most racks" {
  most = each(65_535, 65_536)
  cluster = Cluster {
    data_shards: 6,
    parity_shards: 10,
    limit: 2,
    racks: 4095,
    used_racks: 12,
    stripes: 60,
    capacity: 3,
    events: 0,
    event_ticks: 1,
  }

  input =
    cluster.input(1) + "at 1 link r4094 up {most} down {most}\nat 2 link r0 up 1 down {most}\n"
  expect expect_output(parse(input), Budget {}, model.expected_output(input))
    == if most == 65_535 { :windows } else { :ticks }
}

test "dense events, with a change over at one tick after another" {
  set_time_limit(120s)
  var changed_at = Set<Int>()
  for seed in 0..40 {
    var rng = random.new(u64(seed))
    data_shards = rng.between(1, 10)
    cluster = Cluster {
      data_shards,
      parity_shards: rng.between(1, 16 - data_shards),
      limit: rng.between(1, 4),
      racks: rng.between(16, 40),
      stripes: 100,
      capacity: 3,
      events: 200,
      event_ticks: 60,
    }

    input = cluster.input(u64(seed))
    (scenario, expected) = (parse(input), model.expected_output(input))
    for _ in 0..3 {
      budget = Budget {
        looks_at_first: rng.below(10_000),
        looks_per_stripe: 0,
        looks_per_repair: 0,
        few_event_ticks: 0,
      }

      if expect_output(scenario, budget, expected) is :changes_over(tick) { changed_at.add(tick) }
    }
  }

  expect changed_at.size >= 30
}

test "dense events make a run change over by itself, with repairs still to come" {
  set_time_limit(120s)
  (racks, stripes, events, event_ticks) = each((4095, 300, 1500, 800), (20, 6000, 2400, 1200))
  cluster = Cluster {
    data_shards: 4,
    parity_shards: 4,
    limit: 2,
    racks,
    used_racks: 12,
    stripes,
    capacity: 2,
    events,
    event_ticks,
  }

  input = cluster.input(1)
  expected = model.expected_output(input)
  :changes_over(tick) = expect_output(parse(input), Budget {}, expected) else panic("it stayed")
  expect expected.contains("tick {tick - 1} stripe") and expected.contains("tick {tick + 1} stripe")
}

// Changing over can't be undone, so it would slow down all of the quiet ticks that follow.
test "a run stays in windows if only some hundreds of its ticks have events" {
  set_time_limit(120s)
  seed = u64(each(0..12))
  var rng = random.new(seed)
  cluster = Cluster {
    data_shards: rng.between(2, 10),
    parity_shards: rng.between(2, 4),
    limit: rng.between(1, 3),
    racks: 40,
    used_racks: rng.between(14, 20),
    stripes: 600,
    capacity: 2,
    events: 600,
    event_ticks: rng.choice([1, 60, 512]) else 1,
  }

  // A row of racks that hold nothing yet may lose power too.
  var input = cluster.input(seed)
  outage = rng.below(cluster.event_ticks)
  for rack in 0..each(0, 300) {
    input.add("rack new{rack} up 0 down 0\nat {outage} fail new{rack}\n")
  }

  // This allows a small cluster as few looks for each stripe as a large one gets.
  budget = Budget { looks_at_first: 0 }
  expect expect_output(parse(input), budget, model.expected_output(input)) == :windows
}

// Some of these have several chunks of stripes, long cohorts, or racks that share a bucket.
test "outages, which are planned a tick at a time" {
  set_time_limit(120s)
  (data_shards, parity_shards, limit, racks, stripes) =
    each((2, 2, 1, 6, 1100), (6, 3, 3, 8, 1100), (10, 4, 1, 24, 600), (17, 3, 2, 300, 300))

  grace = each(0, 4, 30)
  cluster = Cluster {
    data_shards,
    parity_shards,
    limit,
    racks,
    stripes,
    capacity: 12,
    events: 20,
    event_ticks: 150,
    outages: 25,
    grace,
  }

  input = cluster.input(u64(grace + each(0, 1)))
  expected = model.expected_output(input)
  expect expected.contains(" replacing ") and expected.contains(" unavailable\n")
  expect expect_output(parse(input), no_limit, expected) == :ticks
}

test "a spare, which is planned a tick at a time" {
  set_time_limit(120s)
  (data_shards, parity_shards, limit, racks, stripes) =
    each((2, 2, 1, 6, 1100), (6, 3, 3, 8, 1100), (10, 4, 2, 24, 600), (10, 4, 1, 255, 300))

  starts_empty = each(true, false)
  cluster = Cluster {
    data_shards,
    parity_shards,
    limit,
    racks,
    stripes,
    capacity: 12,
    events: 20,
    event_ticks: 150,
    outages: each(0, 10),
    grace: 4,
    has_spare: not starts_empty,
  }

  // This one is declared after the stripes, and may be the first whose number needs two bytes.
  var input = cluster.input(1)
  if starts_empty {
    input.add("rack new up 3 down 40\nspare new\nat 20 fail new\nat 25 join new\n")
  }

  expected = model.expected_output(input)
  expect not expected.contains("rebuilt on the spare: 0")
  expect expect_output(parse(input), no_limit, expected) == :ticks
}
