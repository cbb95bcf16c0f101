part of stripes

proof fn the_rest_are_present(racks: Racks, no_rack: u16, missing: u16) {
  require every k in 0..lane_count {
    racks[k] <= no_rack and has_bit(missing, k) == (racks[k] == no_rack)
  }

  claim shards_in(racks, no_rack) == lane_count - missing.count_ones()

  counting.ones_count(missing, k => racks[k] == no_rack)
}

proof fn one_lane_changes(before: Racks, after: Racks, no_rack: u16, lane: Int) {
  require 0 <= lane < lane_count, every k in 0..lane_count { k == lane or after[k] == before[k] }
  claim shards_in(after, no_rack)
    == shards_in(before, no_rack) + Int(after[lane] < no_rack) - Int(before[lane] < no_rack)
  claim every rack: u16 {
    held_in(after, rack)
      == held_in(before, rack) + Int(after[lane] == rack) - Int(before[lane] == rack)
  }

  count_differs_at(
    range_list(0, lane_count),
    lane,
    k => before[k] < no_rack,
    k => after[k] < no_rack,
  )
}

proof fn one_shard_changes(
  before: Layout,
  after: Layout,
  no_rack: u16,
  stripe: Size,
  shard: Int,
  rack: Int,
) {
  require after.has_changed_one(before, stripe, shard, rack), after.code == before.code
  require 0 <= shard < after.code.width <= lane_count

  spec was = before.racks_of(stripe, no_rack)
  spec now = after.racks_of(stripe, no_rack)
  claim every other: Size {
    other == stripe or after.racks_of(other, no_rack) == before.racks_of(other, no_rack)
  }

  claim every k in 0..lane_count {
    now[k] == if k == shard { min(rack, no_rack) } else { was[k] }
  }

  claim shards_in(now, no_rack)
    == shards_in(was, no_rack) + Int(now[shard] < no_rack) - Int(was[shard] < no_rack)
  claim every holder: u16 {
    held_in(now, holder)
      == held_in(was, holder) + Int(now[shard] == holder) - Int(was[shard] == holder)
  }

  one_lane_changes(was, now, no_rack, shard)
}

proof fn losing_shards_fills_no_rack(before: Racks, after: Racks, no_rack: u16, most: Int) {
  require holds_at_most(before, no_rack, most)
  require every k in 0..lane_count { after[k] == no_rack or after[k] == before[k] }
  claim every rack in after { rack == no_rack or held_in(after, rack) <= most }
}

proof fn losing_fills_no_rack(before: Layout, after: Layout, no_rack: u16, most: Int) {
  require after.code == before.code,
    every at: Int {
      after.slot(at) == nowhere or after.slot(at) == before.slot(at)
    }

  require every stripe in 0..before.stripe_count {
    holds_at_most(before.racks_of(stripe, no_rack), no_rack, most)
  }

  claim every stripe in 0..before.stripe_count {
    holds_at_most(after.racks_of(stripe, no_rack), no_rack, most)
  } by {
    losing_shards_fills_no_rack(
      before.racks_of(stripe, no_rack),
      after.racks_of(stripe, no_rack),
      no_rack,
      most,
    )
  }
}
