// Chooses the destination and the helpers for one repair.
//
// A repair reads as many shards as the code has data shards. Those in the destination's rack cross
// no link. Every other rack that helps is a sender, and sends one partial sum however many of its
// shards were read. So the fewest senders are those that hold the most shards.

part proofs/planner

import ../shared/cluster { Rack, nowhere }
import ../shared/steps { Helper, Repair }
import ./buckets { Buckets }
import ./choices { Choice, held_by, held_by_any }
import ./links { Links }
import ./placement { Placement, Shards }
import ./sketch { Sketch, Supply }

// What one rack has of the stripe that's being planned.
data Share {
  // All of its shards, including those that are still arriving.
  held: u16 = 0,
  readable: u16 = 0,
  // How many of the readable ones the repair will use.
  wanted: u16 = 0,
}

data Sender { rack: Rack, readable: u16, uplink_left: u32 }
data Destination { rack: Rack, sender_count: Int, downlink_left: u32 }

// This is only scratch space, which is kept to save allocations.
pub type Planner {
  // There's a share for every rack, and only those of the online holders aren't empty.
  shares: List<Share>,
  // The racks that have a shard of the stripe that isn't away, once each.
  online_holders: List<Rack> = [],
  // Those of them that are able to send, best first.
  candidates: List<Sender> = [],
}
  claim every rack, share in @shares {
    share.held == 0 and share.readable == 0 or any holder in @online_holders { holder == rack }
  }

pub spec fn Planner.rack_count(self) -> Int { @shares.size }

pub fn Planner.new(rack_count: Size) -> Planner {
  claim result.rack_count() == rack_count

  Planner { shares: List.filled(rack_count, Share {}) }
}

// Returns a repair of the shard, unless there's no way to start one of the stripe's now.
pub fn Planner.plan(
  edit self,
  placement: Placement,
  links: Links,
  stripe: Int,
  shard: Int,
  spare_rack: Rack? = none,
) -> Repair? {
  proved require links.are_indexed() and links.rack_count() == @rack_count()

  // The destination always has room for one more of the stripe's shards.
  claim if result is some(repair) {
    repair.stripe == stripe
      and repair.margin == placement.margin(stripe)
      and placement.online_racks(stripe).count(rack => rack == repair.destination)
        < placement.rack_limit
  }

  // It only involves racks that have a shard of the stripe at hand, and one that's in service.
  claim if result is some(repair) {
    racks = placement.online_racks(stripe)
    repair.shard == shard
      and (every helper in repair.helpers { racks.get(helper.shard) == helper.rack })
      and (every rack in repair.senders { racks.has(rack) })
      and (racks.has(repair.destination) or links.is_in_service(repair.destination))
  }

  // No link is asked for more than it can still carry.
  claim if result is some(repair) { links.can_carry(repair.senders, repair.destination) }

  // It only refuses if no choice of racks would do.
  claim if result is none { links.block(placement.shards(stripe)) }

  // It only pays extra transfers to fill the spare, and never at margin 0.
  claim if result is some(repair) and (repair.margin == 0 or spare_rack != repair.destination) {
    links.need_at_least(placement.shards(stripe), repair.senders.size)
  }

  claim if result is some(repair) and spare_rack is some(rack) {
    repair.destination == rack
      or links.excuse_spare(placement.shards(stripe), rack, repair.senders.size)
  }

  claim @rack_count() == (old self).rack_count()

  @survey(placement, stripe)
  @rank_candidates(links)
  proof candidates_suffice(self, placement, links, placement.shards(stripe))
  margin = placement.margin(stripe)
  destination = try @choose_destination(placement, links, spare_rack, margin)
  senders = @choose_senders(destination, placement.code.data_shards)

  Repair {
    stripe,
    shard: u8(shard),
    margin,
    destination: destination.rack,
    helpers: @choose_helpers(placement, stripe),
    senders,
    replaces: Rack.of(placement.racks_with_away(stripe)[shard]),
  }
}

// Shards that are arriving count here, so that the sketch still holds in later ticks.
pub fn Planner.sketch(edit self, placement: Placement, stripe: Int) -> Sketch {
  require placement.margin(stripe) >= 0
  claim @rack_count() == (old self).rack_count()

  // It never rules out a repair that could start.
  claim every supply: Supply {
    every buckets: Buckets {
      if choices.may_start(placement.shards(stripe), supply, buckets) {
        result.is_met_by(supply, buckets)
      }
    }
  }

  @survey(placement, stripe)
  @online_holders.sort_by(rack => -Int(@shares[rack].held))

  // The best destination that there could be is the fullest rack that has room.
  home = @online_holders.find_where(rack => @shares[rack].held < placement.rack_limit)
  var lacking = placement.code.data_shards, senders = 0
  if home is some(at) { lacking -= @shares[@online_holders[at]].held }
  spec ranked = @holders_as_senders()
  spec (best, wanted) = (if home is some(at) { Int(@online_holders[at]) } else { -1 }, lacking)
  for at, rack in @online_holders {
    invariant senders >= 0
      and senders + senders_taken(ranked[at..], best, lacking)
        == senders_taken(ranked, best, wanted)

    if lacking <= 0 or home == at { continue }
    lacking -= @shares[rack].held
    senders += 1
  }

  // If only one holder has room, then wherever the shard goes, the others have to send as much.
  counted = if home == @online_holders.size - 1 {
    @online_holders.size - 1
  } else {
    @online_holders.size
  }

  proof sketch_is_fair(placement.shards(stripe).settled(), ranked, best, Sketch {
    senders,
    racks: @online_holders[..counted],
  })

  Sketch { senders, racks: @online_holders[..counted] }
}

fn Planner.survey(edit self, placement: Placement, stripe: Int) {
  claim @online_holders.all_distinct(rack => rack)

  claim every rack, share in @shares {
    rack == nowhere or share.held == placement.online_racks(stripe).count(holder => holder == rack)
  }

  claim 0 <= stripe < placement.stripe_count and @has_surveyed(placement.shards(stripe))
  claim @shares.size == (old @shares).size
  claim every rack in @online_holders { rack < @shares.size and @shares[rack].held > 0 }
  claim every rack in placement.online_racks(stripe) { rack == nowhere or rack < @shares.size }

  for rack in @online_holders { @shares[rack] = Share {} }
  @online_holders.clear()

  for shard, rack in placement.online_racks(stripe) {
    invariant every other, share in @shares {
      other == nowhere
        or share.readable == held_by(placement.shards(stripe).readable[..shard], other)
    }

    if rack == nowhere { continue }
    edit share = @shares[rack]
    if share.held == 0 { @online_holders.push(rack) }
    share.held += 1
    if not placement.is_arriving(stripe, shard) { share.readable += 1 }
  }
}

// Each candidate is a different rack that can still send.
spec fn Planner.has_candidates_for(self, links: Links) -> Bool {
  (every sender in @candidates {
    sender.rack < @shares.size
      and sender.readable == @shares[sender.rack].readable
      and links.can_send(sender.rack)
  }) and @candidates.all_distinct(sender => sender.rack)
}

// How many of the candidates are taken, in order, to make up what the destination lacks.
spec fn senders_taken(candidates: [Sender], destination: Int, lacking: Int) -> Int {
  claim result >= 0

  if lacking <= 0 or candidates.size == 0 { return 0 }
  if candidates[0].rack == destination {
    return senders_taken(candidates[1..], destination, lacking)
  }

  1 + senders_taken(candidates[1..], destination, lacking - candidates[0].readable)
}

spec fn Planner.sender_count_for(self, rack: Rack, data_shards: Int) -> Int {
  require rack < @shares.size

  senders_taken(@candidates, rack, data_shards - @shares[rack].readable)
}

// The rack has room for the shard, and its downlink has room for the partial sums.
spec fn Planner.can_receive(self, rack: Rack, placement: Placement, links: Links) -> Bool {
  rack < @shares.size
    and @shares[rack].held < placement.rack_limit
    and links.can_receive(rack, @sender_count_for(rack, placement.code.data_shards))
}

// Among racks with as many shards, those with more uplink left come first, to ease the busy ones.
fn Planner.rank_candidates(edit self, links: Links) {
  proved require @online_holders.all_distinct(rack => rack)

  claim @has_candidates_for(links)
  claim @has_ranked(links)

  @candidates.clear()
  for at, rack in @online_holders {
    invariant every sender in @candidates {
      every later in @online_holders[at..] { sender.rack != later }
    }

    invariant every earlier in @online_holders[..at] { @is_ranked(earlier, links) }

    sender = Sender { rack, readable: @shares[rack].readable, uplink_left: links.uplink_left(rack) }
    if sender.readable > 0 and sender.uplink_left > 0 { @candidates.push(sender) }
  }

  @candidates.sort_by(sender => (-Int(sender.readable), -Int(sender.uplink_left), sender.rack))
}

// The spare comes first, whatever it costs, except that at margin 0 it only wins a tie.
fn Planner.choose_destination(
  self,
  placement: Placement,
  links: Links,
  spare_rack: Rack?,
  margin: Int,
) -> Destination? {
  proved require @is_ready_for(links)

  claim if result is some(chosen) { @is_possible(chosen, placement, links) }
  claim result is some(chosen) and chosen.rack == spare_rack and margin != 0
    or every rack: Rack { not @beats(rack, result, placement, links) }

  claim if spare_rack is some(rack)
      and links.is_in_service(rack)
      and @will_do(rack, placement, links) {
    result is some(chosen)
      and (chosen.rack == rack
        or margin == 0
          and chosen.sender_count < @sender_count_for(rack, placement.code.data_shards))
  }

  if spare_rack is some(rack)
      and links.is_in_service(rack)
      and @as_destination(rack, placement, links) is some(spare) {
    if margin == 0
        and @cheapest_destination(placement, links) is some(cheapest)
        and cheapest.sender_count < spare.sender_count {
      return cheapest
    }

    return spare
  }

  @cheapest_destination(placement, links)
}

// Racks that hold none of the stripe all need the same senders, so only the freest is considered.
fn Planner.cheapest_destination(self, placement: Placement, links: Links) -> Destination? {
  proved require @is_ready_for(links)

  claim if result is some(chosen) { @is_possible(chosen, placement, links) }
  claim every rack: Rack { not @beats(rack, result, placement, links) }

  var best: Destination? = none
  if links.freest_receiver(rack => @shares.get(rack)?.held == 0) is some(outsider) {
    best = @as_destination(outsider, placement, links)
    proof outsiders_are_alike(@candidates, outsider, placement.code.data_shards)
  }

  for at, rack in @online_holders {
    invariant every other: Rack {
      not @beats(other, best, placement, links) or @online_holders[at..].has(other)
    }

    destination = @as_destination(rack, placement, links) else continue
    if best is some(rival) and rival.rank() < destination.rank() { continue }
    best = destination
  }

  best
}

fn Destination.rank(self) -> (Int, Int, Rack) { (@sender_count, -Int(@downlink_left), @rack) }

// Returns none if the rack has no room for the shard, or the links can't bring it enough help.
fn Planner.as_destination(self, rack: Rack, placement: Placement, links: Links) -> Destination? {
  claim if result is some(chosen) { chosen.rack == rack and @can_receive(rack, placement, links) }
  claim if result is some(chosen) {
    chosen.sender_count == @sender_count_for(rack, placement.code.data_shards)
  }

  claim if result is none { not @will_do(rack, placement, links) }

  if @shares[rack].held >= placement.rack_limit { return none }

  var lacking = placement.code.data_shards - @shares[rack].readable, sender_count = 0
  for at, sender in @candidates {
    invariant sender_count + senders_taken(@candidates[at..], rack, lacking)
      == @sender_count_for(rack, placement.code.data_shards)

    invariant falls_short(@candidates[at..], rack, lacking)
      == falls_short(@candidates, rack, placement.code.data_shards - @shares[rack].readable)

    if lacking <= 0 { break }
    if sender.rack == rack { continue }
    lacking -= sender.readable
    sender_count += 1
  }

  downlink_left = links.downlink_left(rack)
  if lacking > 0 or sender_count > downlink_left { return none }
  Destination { rack, sender_count, downlink_left }
}

// Also records how many shards are wanted from each rack.
fn Planner.choose_senders(edit self, destination: Destination, data_shards: Int) -> List<Rack> {
  proved require data_shards > 0 and destination.rack < @shares.size
  proved require every sender in @candidates {
    sender.rack < @shares.size and sender.readable == @shares[sender.rack].readable
  }

  proved require @candidates.all_distinct(sender => sender.rack)

  claim result.size == (old self).sender_count_for(destination.rack, data_shards)
  claim every rack in result {
    any sender in old @candidates { sender.rack == rack }
  }

  claim result.all_distinct(rack => rack)

  var senders = List<Rack>(), lacking = data_shards
  lacking -= @shares[destination.rack].want_up_to(lacking)
  for at, sender in @candidates {
    invariant lacking >= 0
      and senders.size + senders_taken(@candidates[at..], destination.rack, lacking)
        == (old self).sender_count_for(destination.rack, data_shards)

    invariant every rack in senders {
      any i in 0..at { @candidates[i].rack == rack }
    }

    if lacking == 0 { break }
    if sender.rack == destination.rack { continue }
    lacking -= @shares[sender.rack].want_up_to(lacking)
    senders.push(sender.rack)
  }

  senders
}

fn Share.want_up_to(edit self, most: Int) -> Int {
  @wanted = u16(min(Int(@readable), most))
  @wanted
}

fn Planner.choose_helpers(edit self, placement: Placement, stripe: Int) -> List<Helper> {
  claim every helper in result {
    placement.online_racks(stripe).get(helper.shard) == helper.rack
  }

  var helpers = List<Helper>()
  helpers.reserve(placement.code.data_shards)
  for shard, rack in placement.online_racks(stripe) {
    if rack == nowhere or @shares[rack].wanted == 0 { continue }
    if placement.is_arriving(stripe, shard) { continue }
    @shares[rack].wanted -= 1
    helpers.push(Helper { shard: u8(shard), rack })
  }

  helpers
}
