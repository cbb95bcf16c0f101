import random
import ../shared/cluster { Capacity, Code, Rack, nowhere }
import ../ticks/links { Links }
import ../ticks/placement { Placement }
import ../ticks/planner { Planner }
import ./frames { Format }
import ./shape { count_alike }

// Plans the repairs of one tick both ways, each on its own record of the links.
fn compare(seed: u64) -> Int {
  var rng = random.new(seed)
  width = rng.between(2, 16)
  code = Code { data_shards: rng.between(1, width - 1), width }
  limit = rng.choice([1, 1, 2, 2, 3, 5, 16]) else 1
  rack_count = rng.choice([1, 3, 6, 15, 16, 31, 32, 70]) else 1
  capacities = List.filled_by(rack_count, _ => {
    Capacity { up: u32(rng.below(6)), down: u32(rng.below(2 * width)) }
  })

  failed = Rack(rng.below(rack_count))
  var links = Links(capacities), planner = Planner(rack_count), placement = Placement(code, limit)
  links.set_in_service(failed, false)
  format = Format.of(rack_count, 99) else panic("these are small")
  rules = Rules { data_shards: u32(code.data_shards), width, rack_limit: u32(limit), format }
  var in_service: List<Capacity?> = capacities.map(capacity => some(capacity)), repairs = 0
  in_service[failed] = none
  var frame = format.idle_frame(in_service)

  for stripe in 0..30 {
    placement.add_stripe(List.filled_by(width, _ => {
      rack = u16(rng.below(rack_count))
      if rack == failed or rng.below(width) < 2 { nowhere } else { rack }
    }))

    var arriving = u16(0)
    while placement.needs_repair(stripe) {
      var racks = [u32(rack_count); lane_count]
      for shard, rack in placement.online_racks(stripe) {
        racks[shard] = min(u32(rack), u32(rack_count))
      }

      var route = Route {}
      whole = Shape(racks, count_alike(racks), u32(placement.margin(stripe)), rules)
      shape = if arriving == 0 { whole } else { whole.while_arriving(arriving, rules) }
      missing = placement.online_racks(stripe).find(nowhere) else panic("it lacks a shard")
      planned = planner.plan(placement, links, stripe, missing)
      expect can_start(rules, shape, frame) == (planned is not none)
      outcome = if shape.is_forced {
        start_forced(rules, shape, edit frame, edit route)
      } else {
        start(rules, shape, edit frame, edit route)
      }

      expect (outcome is none) == (planned is none)

      repair = planned else break
      exhausted = outcome else break
      links.send(repair.senders, repair.destination)
      placement.place(stripe, repair.shard, repair.destination)
      arriving |= 1 << repair.shard
      repairs += 1

      expect route.destination == repair.destination and route.shard == repair.shard
      expect route.sender_count == repair.senders.size
      expect route.own_helpers == repair.helpers.count(helper => helper.rack == repair.destination)
      expect exhausted.count_ones() == repair.senders.count(rack => links.uplink_left(rack) == 0)
      helpers = ([repair.destination] + repair.senders).flat_map(
        rack => repair.helpers.filter(helper => helper.rack == rack)
      )
      for at, helper in helpers { expect route.order[helper.shard] == at }
      expect route.order.count(at => at < code.data_shards) == code.data_shards
      for rack in 0..rack_count {
        if rack == failed { continue }
        expect frame[rack] / format.unit() == links.uplink_left(Rack(rack))
        expect frame[format.stride + rack] / format.unit() == links.downlink_left(Rack(rack))
      }
    }
  }

  repairs
}

test "makes the plain planner's choices, and the same charges" {
  set_time_limit(120s)
  var repairs = 0
  for seed in 0..2000 { repairs += compare(u64(seed)) }
  expect repairs > 10_000
}
