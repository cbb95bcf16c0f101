import ../shared/cluster { Capacity, Code }

const lost = nowhere

fn one_stripe(data_shards: Int, rack_limit: Int, racks: [u16]) -> Placement {
  var placement = Placement(Code { data_shards, width: racks.size }, rack_limit)
  placement.add_stripe(racks)
  placement
}

// Returns the destination, the senders and the helping shards. Each link is (up, down).
fn choice(placement: Placement, racks: [(u32, u32)]) -> (Rack, List<Rack>, List<u8>)? {
  links = Links(racks.map(((up, down)) => Capacity { up, down }))
  var planner = Planner(racks.size)
  shard = placement.online_racks(0).find(lost) else panic("it lacks a shard")
  repair = try planner.plan(placement, links, 0, shard)
  (repair.destination, repair.senders, repair.helpers.map(helper => helper.shard))
}

test "the racks with the most shards send, so that fewer have to" {
  stripe = one_stripe(4, 1, [0, 1, 1, 2, 2, lost])
  expect choice(stripe, [(9, 9), (1, 9), (1, 9), (9, 9)]) == (3, [1, 2], [1, 2, 3, 4])
}

test "among equal racks, the busiest uplink and downlinks are avoided" {
  stripe = one_stripe(2, 1, [0, 1, 2, lost])
  expect choice(stripe, [(1, 9), (2, 9), (3, 9), (9, 2), (9, 3)]) == (4, [2, 1], [1, 2])
}

test "a destination that holds helpers saves a transfer, if it has room" {
  racks: List<(u32, u32)> = [(1, 1), (1, 1), (1, 9)]
  expect choice(one_stripe(2, 2, [0, 1, lost]), racks) == (0, [1], [0, 1])
  expect choice(one_stripe(2, 1, [0, 1, lost]), racks) == (2, [0, 1], [0, 1])
}

test "a repair inside one rack needs no link" {
  expect choice(one_stripe(2, 4, [0, 0, 0, lost]), [(0, 0)]) == (0, [], [0, 1])
}

test "nothing starts without enough uplinks, enough downlink, or room" {
  stripe = one_stripe(2, 1, [0, 1, lost])
  expect choice(stripe, [(1, 9), (1, 9), (0, 2)]) == (2, [0, 1], [0, 1])
  expect choice(stripe, [(0, 9), (1, 9), (0, 2)]) is none
  expect choice(stripe, [(1, 9), (1, 9), (0, 1)]) is none
  expect choice(stripe, [(9, 9), (9, 9)]) is none
}

test "a shard that's still arriving takes up room, but doesn't help" {
  var stripe = one_stripe(1, 1, [lost, 0, lost])
  stripe.place(0, 0, 1)
  expect choice(stripe, [(1, 9), (9, 9), (9, 1)]) == (2, [0], [1])
  expect choice(stripe, [(0, 9), (9, 9), (9, 1)]) is none
}
