part of play_ticks

spec fn Triage.is_due(self, stripe: Int) -> Bool { is_due(@placement.shards(stripe), @outages) }

// Just the shards in offline racks are marked as away.
spec fn are_marked(shards: Shards, outages: Outages) -> Bool {
  every shard, holder in shards.racks_with_away {
    shards.online_racks.get(shard) == if outages.is_offline(holder) { nowhere } else { holder }
  }
}

spec fn Triage.is_up_to_date(self, stripe: Int) -> Bool {
  @backlog.has(stripe) == @is_due(stripe)
    and (@placement.shards(stripe).is_lost() or are_marked(@placement.shards(stripe), @outages))
}

spec fn Triage.lists_all(self) -> Bool {
  every stripe in 0..@placement.stripe_count { @is_up_to_date(stripe) }
}

spec fn Triage.differs_only_at(self, stripe: Int, before: Triage) -> Bool {
  @placement.differs_only_at(stripe, before.placement) and every other: Int {
    other == stripe or @backlog.has(other) == before.backlog.has(other)
  }
}

spec fn Triage.nothing_is_arriving(self) -> Bool {
  every slot: Int { not @placement.has_arriving(slot) }
}

spec fn Triage.is_between_ticks(self) -> Bool {
  @lists_all() and @has_reported_losses() and @nothing_is_arriving() and @links.are_idle()
}

spec fn Triage.is_between_events(self) -> Bool {
  @has_reported_losses()
    and @nothing_is_arriving()
    and @links.are_idle()
    and every stripe in 0..@placement.stripe_count { @is_up_to_date(stripe) or @stale.has(stripe) }
}

// Each shard that's arriving is one of these.
spec fn are_among(placement: Placement, arrivals: [(Int, u8)]) -> Bool {
  every slot: Int {
    not placement.has_arriving(slot)
      or any (stripe, shard) in arrivals { slot == stripe * placement.code.width + shard }
  }
}

spec fn Triage.is_mid_tick(self) -> Bool {
  @lists_all()
    and @has_reported_losses()
    and are_among(@placement, @arrivals)
    and every stripe in 0..@placement.stripe_count {
      not @backlog.is_settled(stripe)
        or @placement.shards(stripe).readable == @placement.shards(stripe).online_racks
    }
}

// No stripe at this margin that comes before `end` has a way to start a repair.
spec fn Triage.has_tried(self, margin: Int, end: Int) -> Bool {
  every stripe in 0..@placement.stripe_count {
    stripe >= end
      or not @is_due(stripe)
      or @placement.shards(stripe).margin() != margin
      or @links.block(@placement.shards(stripe))
  }
}

// The shards that a waiting stripe has at hand exist, in racks that aren't offline.
proof fn none_is_offline(triage: Triage, stripe: Int) {
  require 0 <= stripe < triage.placement.stripe_count,
    triage.is_up_to_date(stripe),
    triage.backlog.has(stripe)

  spec shards = triage.placement.shards(stripe)
  claim not shards.is_lost() and every shard, rack in shards.online_racks {
    rack == nowhere
      or shards.racks_with_away.get(shard) == rack and not triage.outages.is_offline(rack)
  }

  placement.lost_has_no_margin(triage.placement, stripe)
}

proof fn skipped_is_blocked(triage: Triage, margin: Int, supply: Supply, stripe: Int) {
  require triage.is_mid_tick(),
    triage.has_tried(margin, stripe),
    triage.backlog.has_at(margin, stripe)
  require not triage.backlog.must_try(margin, stripe, supply)
    or choices.is_blocked(triage.placement.shards(stripe), triage.links.headroom)
  require every choice: Choice {
    not triage.links.allow(choice) or choice.fits(supply, triage.links.buckets)
  }

  spec shards = triage.placement.shards(stripe)
  claim every choice: Choice { not (triage.links.allow(choice) and choice.suits(shards)) } by {
    choices.arriving_is_no_help(shards, choice)
    if choices.may_start(shards, supply, triage.links.buckets)
        and not triage.backlog.must_try(margin, stripe, supply) {
      earlier = triage.backlog.stripe_ahead(triage.placement, margin, stripe, supply)
      prove triage.links.block(triage.placement.shards(earlier))
    }
  }
}

proof fn skipped_are_blocked(triage: Triage, margin: Int, supply: Supply, start: Int, end: Int) {
  require triage.is_mid_tick(),
    triage.has_tried(margin, start),
    start >= 0,
    0 <= margin < triage.placement.code.parity_shards()
  require every stripe in start..end {
    not triage.backlog.must_try(margin, stripe, supply)
      or choices.is_blocked(triage.placement.shards(stripe), triage.links.headroom)
  }

  require every choice: Choice {
    not triage.links.allow(choice) or choice.fits(supply, triage.links.buckets)
  }

  decreases end
  claim triage.has_tried(margin, end)

  if start < end {
    skipped_are_blocked(triage, margin, supply, start, end - 1)
    if triage.backlog.has_at(margin, end - 1) {
      skipped_is_blocked(triage, margin, supply, end - 1)
    }
  }
}
