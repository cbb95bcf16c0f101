import ../shared/cluster { Code }

fn four_stripes(rack_count: Size) -> (Stripes, List<Size>) {
  var layout = Layout(Code { data_shards: 2, width: 4 }, 1)
  layout.add_stripes([0, 1, 2, 3, 0, 0, 0, 1, nowhere, 2, nowhere, nowhere, 3, nowhere, 2, 1])
  Stripes.of(layout, rack_count)
}

test "counts the stripes at each margin, and reports each loss once" {
  rack_count = each(4, 255, 256)
  (given, lost) = four_stripes(rack_count)
  var stripes = given
  expect lost == [2] and stripes.waiting == [0, 1] and stripes.most_held == 3
  expect stripes.racks(3)[..5] == [3, u32(rack_count), 2, 1, u32(rack_count)]

  expect stripes.lose_rack(0) == [1] and stripes.waiting == [0, 2]
  expect stripes.with_margin(0, 1) == 0b1001 and stripes.lose_rack(0).is_empty()

  expect not stripes.lose_shard(3, 1) and not stripes.lose_shard(3, 0) and stripes.waiting == [1, 1]
  expect stripes.lose_shard(3, 2) and not stripes.lose_shard(3, 3) and stripes.waiting == [0, 1]

  stripes.place(0, 0, rack_count - 1)
  stripes.note_repairs(1, 1)
  expect stripes.racks(0)[0] == rack_count - 1 and stripes.waiting == [0, 0]

  // This rack is empty already, so losing it only counts them again.
  expect stripes.lose_rack(0).is_empty() and stripes.waiting == [0, 0]
}
