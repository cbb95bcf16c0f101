part of placement

pub spec fn Placement.differs_only_at(self, stripe: Int, before: Placement) -> Bool {
  @code == before.code
    and @rack_limit == before.rack_limit
    and @stripe_count == before.stripe_count
    and every other in 0..@stripe_count {
      other == stripe or @shards(other) == before.shards(other)
    }
}

proof fn one_slot_changes(before: Placement, after: Placement, stripe: Int, shard: Int) {
  require after.code == before.code,
    after.rack_limit == before.rack_limit,
    after.stripe_count == before.stripe_count
  require 0 <= shard < after.code.width, 0 <= stripe < after.stripe_count

  spec changed = stripe * after.code.width + shard

  require every slot, rack in after.slots {
    slot == changed
      or rack == before.slots[slot] and after.has_arriving(slot) == before.has_arriving(slot)
  }

  claim every other in 0..after.stripe_count {
    other == stripe or after.shards(other) == before.shards(other)
  } by {
    width = after.code.width
    prove other == stripe or (other + 1) * width <= changed or other * width > changed
  }

  claim after.shards(stripe).margin() - Int(after.slots[changed] != nowhere)
    == before.shards(stripe).margin() - Int(before.slots[changed] != nowhere)

  prove after.slots_of(stripe)
    == before.slots_of(stripe)[..shard]
      + [after.slots[changed]]
      + before.slots_of(stripe)[shard + 1..]
}

// This is `racks`, for any number.
spec fn Placement.slots_of(self, stripe: Int) -> List<u16> {
  claim result.size == @code.width

  first = stripe * @code.width
  if 0 <= first <= @slots.size - @code.width {
    @slots[first..first + @code.width]
  } else {
    range_list(0, @code.width).map(_ => nowhere)
  }
}
