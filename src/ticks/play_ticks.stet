// Plays a scenario tick by tick. A tick applies its events, starts every repair that it can, least
// margin first, and ends with those repairs done. This takes any scenario, and is what the faster
// windows are tested against.

part proofs/triage

import bitset { BitSet }
import ../shared/cluster { Rack, nowhere }
import ../shared/scenario { Change, Changeover, Event, Scenario }
import ../shared/steps { Repair, Step }
import ./backlog { Backlog, Pass, Work }
import ./buckets { Buckets }
import ./census { Census }
import ./choices { Choice }
import ./links { Links }
import ./outages { Outages }
import ./placement { Placement, Shards }
import ./planner { Planner }
import ./sketch { Supply }

type Triage {
  placement: Placement,
  links: Links,
  planner: Planner,
  spare_rack: Rack?,
  backlog: Backlog,
  census: Census,
  outages: Outages,
  // The stripes that have a shard in a rack whose outage has changed in this tick. Each is brought
  // up to date once, after the tick's events, however many of its racks they name.
  stale: BitSet = BitSet.new(),
  tick: Int = 0,
  // The stripe and shard of each repair that has started in this tick.
  arrivals: List<(Int, u8)> = [],
  // The stripes that have been reported lost.
  losses: ProofOnly<List<Int>> = proof_only([]),
}
  claim @links.are_indexed() and @links.rack_count() == @planner.rack_count()
  claim @backlog.agrees_with(@placement) and identical(@backlog.buckets, @links.buckets)
  claim every rack: Rack {
    not (@outages.is_offline(rack) and @links.is_in_service(rack))
  }

// The shard is missing, in an overdue rack, or away from a stripe whose margin is 0.
spec fn is_wanted(shards: Shards, shard: Int, outages: Outages) -> Bool {
  shards.racks_with_away.get(shard) is some(rack)
    and (rack == nowhere
      or outages.is_overdue(rack)
      or shards.margin() == 0 and outages.is_offline(rack))
}

// The stripe can be read, and has a shard to rebuild.
spec fn is_due(shards: Shards, outages: Outages) -> Bool {
  shards.needs_repair()
    and any shard in 0..shards.racks_with_away.size { is_wanted(shards, shard, outages) }
}

// A stripe has been reported lost exactly when too few of its shards exist, counting away ones.
spec fn Triage.has_reported_losses(self) -> Bool {
  every stripe in 0..@placement.stripe_count {
    @losses.has(stripe) == @placement.shards(stripe).is_lost()
  }
}

// No stripe with less than this margin has a way to start a repair on what the links have left.
spec fn Triage.has_served(self, margin: Int) -> Bool {
  every stripe in 0..@placement.stripe_count {
    not (@is_due(stripe) and @placement.shards(stripe).margin() < margin)
      or @links.block(@placement.shards(stripe))
  }
}

// Runs until no event or grace is left and no repair can start, and passes each step to `observe`.
// Returns what it took to find the repairs that could start.
pub fn run<E>(
  take scenario: Scenario,
  changeover: Changeover? = none,
  observe: fn(Step) fails E,
) -> Work {
  Scenario { capacities, layout, events, grace, spare_rack, .. } = take scenario
  placement = Placement.from_layout(layout)
  buckets = Buckets.for_run(placement, events, capacities.size)
  var triage = Triage {
    links: Links(capacities, most_senders: placement.code.data_shards, buckets),
    planner: Planner(capacities.size),
    spare_rack,
    backlog: Backlog(placement, capacities.size, buckets),
    census: Census(placement.code),
    outages: Outages(capacities.size, grace),
    placement,
  }

  if changeover is some(so_far) {
    triage.tick = so_far.tick
    for rack in so_far.out_of_service { triage.links.set_in_service(rack, false) }
  }

  spec first = triage.placement
  for stripe in 0..triage.placement.stripe_count {
    invariant identical(triage.placement, first)
    invariant every other in 0..first.stripe_count {
      triage.backlog.has(other) == (other < stripe and triage.is_due(other))
    }

    invariant every other in 0..first.stripe_count {
      triage.losses.has(other) == (other < stripe and first.shards(other).is_lost())
    }

    if changeover is not none and triage.placement.is_lost(stripe) {
      triage.losses = proof_only(triage.losses + [stripe])
    } else {
      triage.assess(stripe, observe)
    }
  }

  var upcoming = events[..]
  loop {
    invariant triage.is_between_ticks()

    while upcoming.first() is some(event) and event.tick == triage.tick {
      invariant triage.is_between_events()

      triage.apply(event.change, observe)
      upcoming = upcoming[1..]
    }

    triage.end_graces()
    triage.refresh_stale()
    for stripe in triage.census.take_newly_unavailable().iter() {
      observe(:unavailable(tick: triage.tick, stripe))
    }

    waiting = triage.census.at_risk()
    triage.start_repairs(observe)

    // If nothing could start on idle links, then only an event or a deadline can change that.
    next_change = earlier(upcoming.first()?.tick, triage.outages.next_deadline())
    next_tick = if triage.arrivals.is_empty() { next_change } else { triage.tick + 1 }
    ticks = (next_tick else triage.tick) - triage.tick
    observe(:wait(ticks, lowest_margin: triage.census.lowest_margin, stripes: waiting))
    triage.finish_repairs()
    triage.tick = next_tick else break
  }

  triage.report_stuck(observe)
  triage.backlog.work()
}

fn earlier(a: Int?, b: Int?) -> Int? {
  if a is some(one) and b is some(other) { min(one, other) } else { a else b }
}

fn Triage.apply<E>(edit self, change: Change, observe: fn(Step) fails E) {
  proved require @is_between_events()

  claim if succeeds { @is_between_events() }

  match change {
    :rack_fails(rack) => {
      @links.set_in_service(rack, false)
      var start = 0
      while @placement.next_stripe_in(rack, start) is some(stripe) {
        @lose(stripe, (_, holder) => holder == rack, observe)
        start = stripe + 1
      }

      @end_outage(rack)
    }
    :rack_goes_offline(rack) => @begin_outage(rack)
    :rack_joins(rack) => {
      @end_outage(rack)
      @links.set_in_service(rack, true)
    }
    :capacity_changes(rack, capacity) => @links.set_capacity(rack, capacity)
    :shard_fails(stripe, failed) => @lose(stripe, (shard, _) => shard == failed, observe)
  }
}

fn Triage.begin_outage(edit self, rack: Rack) {
  proved require @is_between_events()
  claim @is_between_events()

  if not @links.is_in_service(rack) { return }
  @links.set_in_service(rack, false)
  @outages.begin(rack, @tick)
  @placement.collect_stripes_in(rack, edit @stale)
}

fn Triage.end_outage(edit self, rack: Rack) {
  proved require @is_between_events()
  claim @is_between_events() and not @outages.is_offline(rack)

  if not @outages.is_offline(rack) { return }
  @outages.end(rack)
  @placement.collect_stripes_in(rack, edit @stale)
}

fn Triage.end_graces(edit self) {
  proved require @is_between_events()
  claim @is_between_events()

  while @outages.next_overdue(@tick) is some(rack) {
    invariant @is_between_events()

    @placement.collect_stripes_in(rack, edit @stale)
  }
}

fn Triage.refresh_stale(edit self) {
  proved require @is_between_events()
  claim @is_between_ticks()

  // An outage, or its end, destroys no shard.
  claim every stripe in 0..@placement.stripe_count {
    @placement.shards(stripe).racks_with_away == (old @placement).shards(stripe).racks_with_away
  }

  stripes = replace(edit @stale, BitSet.new()).list()
  for at, stripe in stripes {
    invariant every other in 0..@placement.stripe_count {
      (@is_up_to_date(other) or stripes[at..].has(other))
        and @placement.shards(other).racks_with_away
          == (old @placement).shards(other).racks_with_away
    }

    @refresh(stripe)
  }

  @backlog.settle_if_worthwhile(@placement)
}

fn Triage.refresh(edit self, stripe: Size) {
  proved require @nothing_is_arriving()

  claim @nothing_is_arriving() and @is_up_to_date(stripe) and @differs_only_at(stripe, old self)
  claim @placement.shards(stripe).racks_with_away == (old @placement).shards(stripe).racks_with_away

  if @placement.is_lost(stripe) { return }
  @withdraw(stripe)
  @placement.mark_away(stripe, rack => @outages.is_offline(rack))
  if @admit(stripe) { @backlog.settle_later(stripe) }
}

// Destroys the shards that `is_hit` picks by their number and rack.
fn Triage.lose<E>(edit self, stripe: Int, is_hit: fn(Int, u16) -> Bool, observe: fn(Step) fails E) {
  proved require @is_between_events()

  claim if succeeds { @is_between_events() }

  if @placement.is_lost(stripe) { return }
  @withdraw(stripe)

  for shard in 0..@placement.code.width {
    invariant @placement.differs_only_at(stripe, old @placement) and @nothing_is_arriving()
    invariant @stale.has(stripe) or are_marked(@placement.shards(stripe), @outages)

    if is_hit(shard, @placement.racks_with_away(stripe)[shard]) {
      @placement.lose_shard(stripe, shard)
    }
  }

  @assess(stripe, observe)
}

// Between ticks, counts and queues a stripe that isn't in the backlog, or reports that it's lost.
fn Triage.assess<E>(edit self, stripe: Int, observe: fn(Step) fails E) {
  proved require not @backlog.has(stripe) and not @losses.has(stripe)

  claim @backlog.has(stripe) == @is_due(stripe)
  claim if succeeds {
    @losses
      == if @placement.shards(stripe).is_lost() { old @losses + [stripe] } else { old @losses }
  }

  claim every other: Int {
    other == stripe or @backlog.has(other) == (old @backlog).has(other)
  }

  if @placement.is_lost(stripe) { return @report_loss(stripe, observe) }
  if @admit(stripe) { @backlog.settle(@placement, stripe) }
}

fn Triage.report_loss<E>(edit self, stripe: Int, observe: fn(Step) fails E) {
  proved require @placement.shards(stripe).is_lost() and not @losses.has(stripe)
  claim @losses == old @losses + [stripe]

  @losses = proof_only(@losses + [stripe])
  observe(:loss(tick: @tick, stripe))
}

// Counts a stripe that isn't lost, and returns whether it was queued too.
fn Triage.admit(edit self, stripe: Int) -> Bool {
  proved require not @backlog.has(stripe)

  claim result == @is_due(stripe) and @backlog.has(stripe) == result
  claim every other: Int {
    other == stripe or @backlog.has(other) == (old @backlog).has(other)
  }

  @census.add(stripe, @placement.margin(stripe))
  if @next_shard(stripe) is none { return false }
  @enqueue(stripe)
  true
}

// Call this before an event changes a stripe that isn't lost.
fn Triage.withdraw(edit self, stripe: Int) {
  claim not @backlog.has(stripe)
  claim every other: Int {
    other == stripe or @backlog.has(other) == (old @backlog).has(other)
  }

  @census.remove(stripe, @placement.margin(stripe))
  if @backlog.is_waiting(@placement, stripe) { @backlog.remove(@placement, stripe) }
}

// Returns the shard that the stripe's next repair rebuilds, if it's to have one.
fn Triage.next_shard(self, stripe: Int) -> Int? {
  claim 0 <= stripe < @placement.stripe_count and (result is not none) == @is_due(stripe)
  claim if result is some(shard) { is_wanted(@placement.shards(stripe), shard, @outages) }

  if not @placement.needs_repair(stripe) { return none }
  holders = @placement.racks_with_away(stripe)
  if holders.find(nowhere) is some(missing) { return missing }
  if holders.find_where(rack => @outages.is_overdue(rack)) is some(overdue) { return overdue }
  if @placement.margin(stripe) > 0 { return none }
  holders.find_where(rack => @outages.is_offline(rack))
}

fn Triage.enqueue(edit self, stripe: Int) {
  proved require 0 <= stripe < @placement.stripe_count and not @backlog.has(stripe)

  claim @backlog.has(stripe)
    and not @backlog.is_settled(stripe)
    and @backlog.differs_only_at(stripe, old @backlog)

  @backlog.add(@placement, stripe, @planner.sketch(@placement, stripe))
}

// One pass is enough, since links only fill up, so a stripe that can't start stays that way for the
// rest of the tick. A stripe that's repaired moves to the next queue, and gets another turn there.
fn Triage.start_repairs<E>(edit self, observe: fn(Step) fails E) {
  proved require @is_between_ticks()

  claim if succeeds {
    @has_served(@placement.code.parity_shards()) and @is_mid_tick()
  }

  for margin in 0..@placement.code.parity_shards() {
    // Every stripe with less margin has had its turn.
    invariant @has_served(margin)

    var pass = Pass(margin), supply = @links.supply()
    loop {
      invariant @is_mid_tick() and @has_served(margin) and @placement.code == old @placement.code

      // So has each one at this margin that the pass has gone by.
      invariant @has_tried(margin, pass.next_stripe)

      spec tried = pass.next_stripe
      next = pass.next_candidate(edit @backlog, @placement, supply, @links.headroom)
      proof skipped_are_blocked(self, margin, supply, tried, next else @placement.stripe_count)
      stripe = next else break
      shard = @next_shard(stripe) else panic("a stripe only waits if it has a shard to rebuild")
      repair = @planner.plan(@placement, @links, stripe, shard, @spare_rack) else continue
      proof none_is_offline(self, stripe)
      @start(repair)
      supply = @links.supply()
      observe(:repair(tick: @tick, repair))
    }
  }
}

fn Triage.start(edit self, repair: Repair) {
  proved require @placement.online_racks(repair.stripe).count(rack => rack == repair.destination)
    < @placement.rack_limit
  proved require @links.can_carry(repair.senders, repair.destination)

  // Among repairs that can start, those with the least margin go first, and then the lowest stripe.
  proved require @backlog.has_at(repair.margin, repair.stripe) and @is_mid_tick()
  proved require @has_served(repair.margin) and @has_tried(repair.margin, repair.stripe)

  // No repair reads from or writes to an offline rack.
  proved require not @outages.is_offline(repair.destination)
  proved require every rack in repair.senders { not @outages.is_offline(rack) }
  proved require every helper in repair.helpers {
    @placement.shards(repair.stripe).racks_with_away.get(helper.shard) == helper.rack
      and not @outages.is_offline(helper.rack)
  }

  // A shard that exists is only rebuilt if its rack is overdue, or offline at margin 0.
  proved require is_wanted(@placement.shards(repair.stripe), repair.shard, @outages)

  // A repair at margin 0 takes the fewest transfers that it can, and so does any that isn't filling
  // the spare.
  proved require if repair.margin == 0 or @spare_rack != repair.destination {
    @links.need_at_least(@placement.shards(repair.stripe), repair.senders.size)
  }

  // Short of that, a repair goes to the spare whenever there's any way for it to.
  proved require if @spare_rack is some(rack) {
    repair.destination == rack
      or @links.excuse_spare(@placement.shards(repair.stripe), rack, repair.senders.size)
  }

  // The repair takes up its links, and its room in the destination.
  claim @links.have_charged(old @links, repair.senders, repair.destination)
  claim @placement.online_racks(repair.stripe)[repair.shard] == repair.destination

  claim @is_mid_tick()
    and @has_served(repair.margin)
    and @has_tried(repair.margin, repair.stripe + 1)
  claim @backlog.differs_only_at(repair.stripe, old @backlog)
    and @placement.code == old @placement.code

  proof none_is_offline(self, repair.stripe)
  @backlog.remove(@placement, repair.stripe)
  @census.remove(repair.stripe, repair.margin)
  @census.add(repair.stripe, repair.margin + 1)
  @links.send(repair.senders, repair.destination)
  @placement.place(repair.stripe, repair.shard, repair.destination)
  proof placement.lost_has_no_margin(@placement, repair.stripe)
  @arrivals.push((repair.stripe, repair.shard))
  if @next_shard(repair.stripe) is not none { @enqueue(repair.stripe) }
}

fn Triage.finish_repairs(edit self) {
  proved require @is_mid_tick()

  // No tick ends while a repair could still start in it.
  proved require @has_served(@placement.code.parity_shards())

  claim @is_between_ticks()

  for at, (stripe, shard) in @arrivals {
    invariant @backlog.agrees_with(@placement)
      and @lists_all()
      and @has_reported_losses()
      and are_among(@placement, @arrivals[at..])

    @placement.finish_arrival(stripe, shard)
    if @backlog.is_waiting(@placement, stripe) { @backlog.settle(@placement, stripe) }
  }

  @arrivals.clear()
  @links.end_tick()
}

fn Triage.report_stuck<E>(self, observe: fn(Step) fails E) {
  for at, count in @census.at_risk() {
    if count == 0 { continue }
    margin = @census.lowest_margin + at
    for stripe in 0..@placement.stripe_count {
      if @placement.margin(stripe) == margin and not @placement.is_lost(stripe) {
        observe(:stuck(stripe, margin))
      }
    }
  }
}
