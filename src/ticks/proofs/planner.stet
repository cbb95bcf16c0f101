part of planner

// All of the candidates together can't make up what the destination lacks.
spec fn falls_short(candidates: [Sender], destination: Int, lacking: Int) -> Bool {
  if lacking <= 0 or candidates.size == 0 { return lacking > 0 }

  given = if candidates[0].rack == destination { 0 } else { Int(candidates[0].readable) }
  falls_short(candidates[1..], destination, lacking - given)
}

spec fn Planner.will_do(self, rack: Rack, placement: Placement, links: Links) -> Bool {
  @can_receive(rack, placement, links)
    and not falls_short(@candidates, rack, placement.code.data_shards - @shares[rack].readable)
}

spec fn Planner.is_ready_for(self, links: Links) -> Bool {
  links.are_indexed()
    and links.rack_count() == @shares.size
    and (every sender in @candidates {
      sender.rack < @shares.size and @shares[sender.rack].held > 0
    })
    and every share in @shares { share.readable <= share.held }
}

spec fn Planner.is_possible(self, chosen: Destination, placement: Placement, links: Links) -> Bool {
  @can_receive(chosen.rack, placement, links)
    and (@online_holders.has(chosen.rack) or links.is_in_service(chosen.rack))
    and chosen.sender_count == @sender_count_for(chosen.rack, placement.code.data_shards)
}

// The rack can take the repair, and with fewer senders than any that's been chosen.
spec fn Planner.beats(
  self,
  rack: Rack,
  chosen: Destination?,
  placement: Placement,
  links: Links,
) -> Bool {
  links.is_in_service(rack)
    and @will_do(rack, placement, links)
    and not (chosen is some(rival)
      and rival.sender_count <= @sender_count_for(rack, placement.code.data_shards))
}

spec fn Planner.has_surveyed(self, shards: Shards) -> Bool {
  every rack, share in @shares {
    share.readable <= share.held
      and (rack == nowhere
        or share.held == held_by(shards.online_racks, rack)
          and share.readable == held_by(shards.readable, rack))
  }
}

spec fn Planner.is_ranked(self, rack: Rack, links: Links) -> Bool {
  not (rack < @shares.size and @shares[rack].readable > 0 and links.can_send(rack))
    or any sender in @candidates { sender.rack == rack }
}

spec fn is_best_first(candidates: [Sender]) -> Bool {
  every i, sender in candidates {
    every j in 0..i { candidates[j].readable >= sender.readable }
  }
}

spec fn Planner.has_ranked(self, links: Links) -> Bool {
  is_best_first(@candidates)
    and (every sender in @candidates { sender.readable > 0 })
    and every rack: Rack { @is_ranked(rack, links) }
}

proof fn outsiders_are_alike(candidates: [Sender], outsider: Rack, lacking: Int) {
  require every sender in candidates { sender.rack != outsider }
  claim every other: Rack {
    if every sender in candidates { sender.rack != other } {
      senders_taken(candidates, other, lacking) == senders_taken(candidates, outsider, lacking)
        and falls_short(candidates, other, lacking) == falls_short(candidates, outsider, lacking)
    }
  }

  if candidates.size > 0 {
    outsiders_are_alike(candidates[1..], outsider, lacking - candidates[0].readable)
  }
}

// No other racks make up what's lacking with fewer senders than the candidates do, in order.
proof fn best_first_is_fewest(
  candidates: [Sender],
  racks: [u16],
  home: Int,
  lacking: Int,
  others: [Rack],
) {
  require is_best_first(candidates),
    every other in others { other != home },
    held_by_any(racks, others) >= lacking
  require every sender in candidates { sender.readable == held_by(racks, sender.rack) }
  require every other in others {
    held_by(racks, other) == 0 or any sender in candidates { sender.rack == other }
  }

  decreases candidates.size
  claim senders_taken(candidates, home, lacking) <= others.size
  claim not falls_short(candidates, home, lacking)

  if lacking > 0 {
    if candidates[0].rack == home {
      best_first_is_fewest(candidates[1..], racks, home, lacking, others)
    } else {
      replaced = if others.has(candidates[0].rack) { candidates[0].rack } else { others[0] }
      choices.without_one(racks, others, replaced)
      best_first_is_fewest(
        candidates[1..],
        racks,
        home,
        lacking - candidates[0].readable,
        choices.without(others, replaced),
      )
    }
  }
}

// If any senders can bring a repair to a rack, then as few of the best candidates can.
proof fn candidates_suffice(planner: Planner, placement: Placement, links: Links, shards: Shards) {
  require planner.has_surveyed(shards), planner.has_candidates_for(links), planner.has_ranked(links)
  require links.rack_count() == planner.shares.size
  require shards.data_shards == placement.code.data_shards,
    shards.rack_limit == placement.rack_limit

  claim every choice: Choice {
    if links.allow(choice) and choice.suits(shards) {
      planner.will_do(choice.destination, placement, links)
        and planner.sender_count_for(choice.destination, shards.data_shards) <= choice.senders.size
    }
  } by {
    if links.allow(choice) and choice.suits(shards) {
      home = choice.destination
      lacking = shards.data_shards - held_by(shards.readable, home)
      best_first_is_fewest(planner.candidates, shards.readable, home, lacking, choice.senders)
    }
  }
}

spec fn Planner.holders_as_senders(self) -> List<Sender> {
  @online_holders.map(rack => Sender {
    rack,
    readable: @shares.get(rack)?.held else 0,
    uplink_left: 0,
  })
}

// These are the stripe's racks, fullest first, and `home` is the first that has room, or else -1.
spec fn is_ranking(shards: Shards, ranked: [Sender], home: Int) -> Bool {
  shards.readable == shards.online_racks
    and is_best_first(ranked)
    and (every sender in ranked { sender.readable == held_by(shards.online_racks, sender.rack) })
    and (every rack: Rack {
      held_by(shards.online_racks, rack) == 0 or any sender in ranked { sender.rack == rack }
    })
    and (every sender in ranked {
      sender.readable >= shards.rack_limit
        or home >= 0 and sender.readable <= held_by(shards.online_racks, home)
    })
    and (home == -1 and held_by(shards.online_racks, home) == 0
      or any sender in ranked { sender.rack == home })
}

// The sketch counts each of the racks, except a home that's the only one with room.
spec fn is_sketch_of(shards: Shards, ranked: [Sender], home: Int, sketch: Sketch) -> Bool {
  sketch.senders
      == senders_taken(ranked, home, shards.data_shards - held_by(shards.online_racks, home))
    and every sender in ranked {
      sketch.racks.has(sender.rack)
        or sender.rack == home
          and every other in ranked { other.rack == home or other.readable >= shards.rack_limit }
    }
}

proof fn choice_meets_sketch(
  shards: Shards,
  ranked: [Sender],
  home: Int,
  sketch: Sketch,
  choice: Choice,
  supply: Supply,
  buckets: Buckets,
) {
  require is_ranking(shards, ranked, home), is_sketch_of(shards, ranked, home, sketch)
  require choice.fits(supply, buckets), choice.suits(shards)
  claim sketch.is_met_by(supply, buckets)

  (racks, destination) = (shards.online_racks, choice.destination)
  lacking = shards.data_shards - held_by(racks, home)
  holders = choices.holders_among(racks, choice.senders)
  choices.only_holders_count(racks, holders, choice.senders)

  // If the home sends, then it swaps places with the destination.
  if home >= 0 and holders.has(Rack(home)) {
    rest = choices.without(holders, Rack(home))
    choices.without_one(racks, holders, Rack(home))
    if held_by(racks, destination) > 0 {
      choices.with_one(racks, rest, destination)
      best_first_is_fewest(ranked, racks, home, lacking, rest + [destination])
      choices.are_counted(holders, sketch.racks, supply, buckets)
    } else {
      best_first_is_fewest(ranked, racks, home, lacking, rest)
      choices.are_counted(rest, sketch.racks, supply, buckets)
    }
  } else {
    best_first_is_fewest(ranked, racks, home, lacking, holders)
    choices.are_counted(holders, sketch.racks, supply, buckets)
  }
}

proof fn sketch_is_fair(shards: Shards, ranked: [Sender], home: Int, sketch: Sketch) {
  require is_ranking(shards, ranked, home), is_sketch_of(shards, ranked, home, sketch)
  claim every supply: Supply {
    every buckets: Buckets {
      every choice: Choice {
        not (choice.fits(supply, buckets) and choice.suits(shards))
          or sketch.is_met_by(supply, buckets)
      }
    }
  } by {
    if choice.fits(supply, buckets) and choice.suits(shards) {
      choice_meets_sketch(shards, ranked, home, sketch, choice, supply, buckets)
    }
  }
}
