part of placement

pub spec fn Placement.differs_only_at(self, stripe: Int, before: Placement) -> Bool {
  @code == before.code
    and @rack_limit == before.rack_limit
    and @stripe_count == before.stripe_count
    and every other in 0..@stripe_count {
      other == stripe or @shards(other) == before.shards(other)
    }
}

pub spec fn Placement.has_none_away(self) -> Bool {
  every stripe in 0..@stripe_count {
    @shards(stripe).racks_with_away == @shards(stripe).online_racks
  }
}

// This shard is now in the rack, or `nowhere`, and the stripe's others are as they were.
pub spec fn Shards.has_moved_one(self, before: Shards, shard: Int, rack: u16) -> Bool {
  @online_racks.size
      == @racks_with_away.size
      == before.online_racks.size
      == before.racks_with_away.size
    and every other in 0..@online_racks.size {
      @online_racks[other] == (if other == shard { rack } else { before.online_racks[other] })
        and @racks_with_away[other]
          == (if other == shard { rack } else { before.racks_with_away[other] })
    }
}

pub proof fn lost_has_no_margin(placement: Placement, stripe: Int) {
  claim if placement.shards(stripe).is_lost() { placement.shards(stripe).margin() < 0 }
}

proof fn one_stripe_changes(before: Placement, after: Placement, stripe: Int) {
  require after.code == before.code,
    after.rack_limit == before.rack_limit,
    after.stripe_count == before.stripe_count

  spec width = after.code.width

  require every slot, rack in after.slots {
    stripe * width <= slot < (stripe + 1) * width
      or rack == before.slots[slot]
        and after.all_racks_with_away()[slot] == before.all_racks_with_away()[slot]
        and after.has_arriving(slot) == before.has_arriving(slot)
  }

  claim every other in 0..after.stripe_count {
    other == stripe or after.shards(other) == before.shards(other)
  } by {
    prove other == stripe
      or (other + 1) * width <= stripe * width
      or other * width >= (stripe + 1) * width
  }
}

proof fn one_slot_changes(before: Placement, after: Placement, stripe: Int, shard: Int) {
  require after.code == before.code,
    after.rack_limit == before.rack_limit,
    after.stripe_count == before.stripe_count
  require 0 <= shard < after.code.width, 0 <= stripe < after.stripe_count

  spec changed = stripe * after.code.width + shard

  require every slot, rack in after.slots {
    slot == changed
      or rack == before.slots[slot]
        and after.all_racks_with_away()[slot] == before.all_racks_with_away()[slot]
        and after.has_arriving(slot) == before.has_arriving(slot)
  }

  claim every other in 0..after.stripe_count {
    other == stripe or after.shards(other) == before.shards(other)
  }

  claim after.shards(stripe).margin() - Int(after.slots[changed] != nowhere)
    == before.shards(stripe).margin() - Int(before.slots[changed] != nowhere)

  one_stripe_changes(before, after, stripe)
  prove after.slots_of(stripe)
    == before.slots_of(stripe)[..shard]
      + [after.slots[changed]]
      + before.slots_of(stripe)[shard + 1..]
}

// This is `online_racks`, for any number.
spec fn Placement.slots_of(self, stripe: Int) -> List<u16> {
  claim result.size == @code.width

  first = stripe * @code.width
  if 0 <= first <= @slots.size - @code.width {
    @slots[first..first + @code.width]
  } else {
    range_list(0, @code.width).map(_ => nowhere)
  }
}

// And this is `racks_with_away`.
spec fn Placement.slots_with_away_of(self, stripe: Int) -> List<u16> {
  claim result.size == @code.width

  first = stripe * @code.width
  if 0 <= first <= @slots_with_away.size - @code.width {
    @slots_with_away[first..first + @code.width]
  } else {
    @slots_of(stripe)
  }
}
