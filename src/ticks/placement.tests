fn two_stripes() -> Placement {
  var placement = Placement(Code { data_shards: 2, width: 4 }, 2)
  placement.add_stripe([0, 0, 1, 2])
  placement.add_stripe([1, nowhere, 3, 3])
  placement
}

test "a stripe's margin is the number of shards that it can still lose" {
  var placement = two_stripes()
  expect placement.margin(0) == 2 and placement.margin(1) == 1
  placement.lose_shard(1, 0)
  expect placement.margin(1) == 0
  placement.lose_shard(1, 3)
  expect placement.margin(1) == -1 and placement.margin(0) == 2
}

test "a rebuilt shard is arriving until it's finished" {
  var placement = two_stripes()
  placement.place(1, 1, 1)
  expect placement.online_racks(1) == [1, 1, 3, 3] and placement.online_racks(0) == [0, 0, 1, 2]
  expect placement.is_arriving(1, 1) and not placement.is_arriving(0, 1)
  placement.finish_arrival(1, 1)
  expect not placement.is_arriving(1, 1)
}

test "finds the stripes in a rack" {
  placement = two_stripes()
  expect placement.next_stripe_in(1, 0) == 0 and placement.next_stripe_in(1, 1) == 1
  expect placement.next_stripe_in(3, 0) == 1
  expect placement.next_stripe_in(0, 1) is none and placement.next_stripe_in(3, 2) is none
}

test "a shard that's away counts against loss, but not toward the margin" {
  var placement = two_stripes()
  placement.mark_away(1, rack => rack == 3)
  expect placement.online_racks(1) == [1, nowhere, nowhere, nowhere] and placement.margin(1) == -1
  expect placement.racks_with_away(1) == [1, nowhere, 3, 3] and not placement.is_lost(1)
  expect placement.next_stripe_in(3, 0) == 1

  placement.lose_shard(1, 2)
  placement.mark_away(1, _ => false)
  expect placement.online_racks(1) == [1, nowhere, nowhere, 3]
    and placement.online_racks(0) == [0, 0, 1, 2]
  placement.lose_shard(1, 0)
  expect placement.is_lost(1)
}
