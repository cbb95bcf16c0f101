import random
import ../shared/cluster { Capacity, Code, Rack, nowhere }
import ./links { Links }
import ./planner { Planner }

// Passing a stripe in vain would only cost time, but it would cost that in every tick.
test "the screen passes just the stripes that the planner can start" {
  set_time_limit(120s)
  var rng = random.new(1), answers = Map<Bool, Int>()
  (data_shards, width) = each((1, 2), (2, 5), (6, 9), (17, 20), (255, 256))
  for _ in 0..1000 {
    rack_count = rng.between(1, 2 * width)
    var placement = Placement(Code { data_shards, width }, rng.between(1, 5))
    placement.add_stripe(List.filled_by(width, _ => u16(rng.below(rack_count))))
    for _ in 0..rng.between(1, width - data_shards) { placement.lose_shard(0, rng.below(width)) }

    most_down = rng.between(1, 2 * data_shards)
    capacities = List.filled_by(rack_count, _ => {
      Capacity { up: u32(rng.below(width)), down: u32(rng.between(0, most_down)) }
    })

    var links = Links(capacities, data_shards)
    outsider = Rack(rng.below(rack_count))
    if not placement.online_racks(0).has(outsider) { links.set_in_service(outsider, false) }

    var screen = Screen(rack_count), planner = Planner(rack_count)
    shard = placement.online_racks(0).find(nowhere) else panic("it lacks a shard")
    can_start = planner.plan(placement, links, 0, shard) is not none
    expect screen.may_start(placement, 0, links.headroom) == can_start
    answers.increment(can_start)
  }

  expect answers.size == 2 and answers.all((_, count) => count >= 50)
}
