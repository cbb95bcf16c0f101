import ../shared/cluster { Code }

// Adds the stripes in the given order, and returns those that are marked as leading.
fn leaders(edit cohorts: Cohorts, placement: Placement, order: [Size]) -> List<Size> {
  var leading = Set.of(order)
  for stripe in order {
    cohorts.add(placement, stripe, (marked, leads) => {
      if leads { leading.add(marked) } else { leading.swap_remove(marked) }
    })
  }

  leading.keys().sorted()
}

fn five_stripes() -> Placement {
  var placement = Placement(Code { data_shards: 2, width: 3 }, 2)
  for racks in [[u16(0), 0, 1], [0, 1, 0], [0, 1, 1], [1, 0, 0], [1, 1, 0]] {
    placement.add_stripe(racks)
  }

  placement
}

test "the lowest stripe leads those with the same racks, and hands over to the next" {
  placement = five_stripes()
  var cohorts = Cohorts(5)
  expect leaders(edit cohorts, placement, each([0, 1, 2, 3, 4], [3, 4, 0, 2, 1])) == [0, 2]
  expect cohorts.remove(placement, 0) == 1 and cohorts.remove(placement, 1) == 3
  expect cohorts.remove(placement, 3) is none and cohorts.remove(placement, 3) is none
}

test "stripes whose hashes collide don't follow each other" {
  var no_hash = Cohorts { stripe_mask: u64.max_value() }
  expect leaders(edit no_hash, five_stripes(), each([0, 1, 2, 3, 4], [3, 4, 0, 1, 2]))
    == [0, 2, 3, 4]
}
