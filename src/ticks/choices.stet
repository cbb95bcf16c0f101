// What it means for a repair to be able to start when planning a tick at a time, in the words of
// the rules and not of the planner. Nothing here is built into the program.
import ../shared/cluster { Rack, nowhere }
import ./buckets { Buckets }
import ./headroom { Headroom }
import ./placement { Shards }
import ./sketch { Supply, largest_need }

// Any choice of racks for a repair, however wasteful.
pub spec data Choice { destination: Rack, senders: List<Rack> }

pub spec fn held_by(racks: [u16], holder: Int) -> Int { racks.count(rack => rack == holder) }

pub spec fn held_by_any(racks: [u16], holders: [Rack]) -> Int {
  racks.count(rack => rack != nowhere and holders.has(Rack(rack)))
}

// The destination has room, and it and the senders have enough shards that can be read.
pub spec fn Choice.suits(self, shards: Shards) -> Bool {
  not @senders.has(@destination)
    and held_by(shards.online_racks, @destination) < shards.rack_limit
    and held_by(shards.readable, @destination) + held_by_any(shards.readable, @senders)
      >= shards.data_shards
}

// The supply doesn't rule out these senders.
pub spec fn Choice.fits(self, supply: Supply, buckets: Buckets) -> Bool {
  min(@senders.size, largest_need) <= supply.most_senders
    and every rack in @senders { supply.is_open(buckets.bucket_of(rack)) }
}

// The stripe may start on this supply, once all of its shards have arrived.
pub spec fn may_start(shards: Shards, supply: Supply, buckets: Buckets) -> Bool {
  any choice: Choice {
    choice.fits(supply, buckets) and choice.suits(shards.settled())
  }
}

// The senders can still send, and the destination can receive from them all.
pub spec fn Choice.fits_in(self, headroom: Headroom) -> Bool {
  headroom.receives(@destination, @senders.size) and every rack in @senders { headroom.sends(rack) }
}

// The stripe can't start on these links, even once all of its shards have arrived.
pub spec fn is_blocked(shards: Shards, headroom: Headroom) -> Bool {
  every choice: Choice {
    not (choice.fits_in(headroom) and choice.suits(shards.settled()))
  }
}

pub proof fn arriving_is_no_help(shards: Shards, choice: Choice) {
  require shards.is_sound()
  claim held_by(shards.readable, choice.destination)
    <= held_by(shards.online_racks, choice.destination)
  claim held_by_any(shards.readable, choice.senders)
    <= held_by_any(shards.online_racks, choice.senders)
}

pub spec fn without(holders: [Rack], removed: Rack) -> List<Rack> {
  opaque

  claim every rack: Rack { result.has(rack) == (holders.has(rack) and rack != removed) }
  claim result.size <= holders.size - Int(holders.has(removed))
  claim if holders.all_distinct(rack => rack) { result.all_distinct(rack => rack) }

  holders.filter(rack => rack != removed)
}

pub proof fn without_one(racks: [u16], holders: [Rack], removed: Rack) {
  require holders.has(removed)
  claim held_by_any(racks, holders)
    == held_by_any(racks, without(holders, removed)) + held_by(racks, removed)

  if racks.size > 0 { without_one(racks[1..], holders, removed) }
}

pub proof fn with_one(racks: [u16], holders: [Rack], added: Rack) {
  require not holders.has(added)
  claim held_by_any(racks, holders + [added]) == held_by_any(racks, holders) + held_by(racks, added)

  if racks.size > 0 { with_one(racks[1..], holders, added) }
}

// Those of the chosen racks that hold a shard, once each.
pub spec fn holders_among(racks: [u16], chosen: [Rack]) -> List<Rack> {
  opaque

  claim result.all_distinct(rack => rack) and result.size <= chosen.size
  claim every rack: Rack {
    result.has(rack) == (chosen.has(rack) and held_by(racks, rack) > 0)
  }

  if chosen.size == 0 { return [] }
  rest = holders_among(racks, chosen[1..])
  if rest.has(chosen[0]) or held_by(racks, chosen[0]) == 0 { rest } else { rest + [chosen[0]] }
}

pub proof fn only_holders_count(racks: [u16], some_of: [Rack], chosen: [Rack]) {
  require every rack: Rack {
    held_by(racks, rack) == 0 or some_of.has(rack) == chosen.has(rack)
  }

  claim held_by_any(racks, some_of) == held_by_any(racks, chosen)

  if racks.size > 0 { only_holders_count(racks[1..], some_of, chosen) }
}

pub proof fn are_counted(chosen: [Rack], racks: [Rack], supply: Supply, buckets: Buckets) {
  require chosen.all_distinct(rack => rack),
    every rack in chosen { racks.has(rack) and supply.is_open(buckets.bucket_of(rack)) }
  claim chosen.size <= racks.count(rack => supply.is_open(buckets.bucket_of(rack)))

  pigeonhole(chosen, rack => rack, racks.filter(rack => supply.is_open(buckets.bucket_of(rack))))
}
