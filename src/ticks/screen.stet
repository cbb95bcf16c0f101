// Tells whether a stripe's next repair can start, several times faster than planning it does.
//
// It needn't rank the senders. Suppose that each of them gives some number of shards, and call any
// more that a rack holds its *surplus*. Then n senders give at most n times that number, plus the
// surplus of all the racks that can send. For one such number, the best n give exactly that.

part proofs/screen

import ../shared/cluster { Rack, nowhere }
import ./choices { Choice, held_by, held_by_any }
import ./headroom { Headroom, plenty }
import ./placement { Placement, Shards }

// Apart from `looks`, this is only scratch space, which is kept to save allocations.
pub type Screen {
  pub readonly looks: Int = 0,
  // How many shards each of the stripe's racks holds. The other racks' counts are stale.
  held: List<u16>,
  // For each shard, its place among those of its rack, from 1. It's 0 if the rack can't send.
  places: List<u16> = [],
  // The total surplus if each sender gives no shards, then one, and so on until none is left.
  surpluses: List<Int> = [],
}

pub fn Screen.new(rack_count: Size) -> Screen { Screen { held: List.filled(rack_count, 0) } }

// Shards that are arriving count here, so that the answer still holds in later ticks.
pub fn Screen.may_start(edit self, placement: Placement, stripe: Int, headroom: Headroom) -> Bool {
  // It never rules out a repair that could start.
  claim if not result and placement.code.parity_shards() > 0 {
    choices.is_blocked(placement.shards(stripe), headroom)
  }

  @looks += 1
  (racks, needed) = (placement.online_racks(stripe), placement.code.data_shards)

  // A destination has room for the new shard, so it holds fewer than the limit.
  sendable = racks.count(rack => headroom.can_send.get(rack) == true)
  if sendable + placement.rack_limit - 1 < needed { return false }

  @survey(racks, headroom)

  // This is the usual way to fail, and it's quicker to find out for all of the homes at once.
  if sendable < needed and @surpluses.get(1) is some(surplus) {
    most_room = most_room_of_silent(racks, headroom)
    most_gathered = placement.rack_limit - 1 + most_room + surplus
    if most_gathered < needed {
      proof too_few_can_send(racks, headroom, placement.rack_limit, most_room, needed)
      return false
    }
  }

  for at, rack in racks {
    invariant every home in racks[..at] {
      home == nowhere
        or held_by(racks, home) >= placement.rack_limit
        or not may_gather(racks, headroom, home, needed)
    }

    if rack == nowhere or @held[rack] >= placement.rack_limit { continue }
    if @can_gather(rack, headroom, needed) { return true }
  }

  if @surpluses[0] >= needed and headroom.has_receiver(u8(@fewest_senders(needed)), except: racks) {
    return true
  }

  proof no_home_will_do(placement.shards(stripe), headroom)
  false
}

fn Screen.survey(edit self, racks: [u16], headroom: Headroom) {
  claim @has_surveyed(racks, headroom)

  for rack in racks {
    if rack != nowhere { @held[rack] = 0 }
  }

  @places.clear()
  for at, rack in racks {
    invariant every other in racks {
      other == nowhere or other < @held.size and @held[other] == held_by(racks[..at], other)
    }

    invariant every given: Size {
      @places.count(place => place > given) == surplus_of(racks[..at], headroom, given)
    }

    if rack == nowhere { continue }
    @held[rack] += 1
    @places.push(@held[rack] * u16(headroom.can_send[rack]))
  }

  @surpluses.clear()
  while @surpluses.last() != 0 {
    given = @surpluses.size
    @surpluses.push(@places.count(place => place > given))
  }
}

// Returns the most room in the downlink of any of these racks that can't send.
inline fn most_room_of_silent(racks: [u16], headroom: Headroom) -> Int {
  claim every rack in racks {
    rack == nowhere
      or headroom.sends(rack)
      or rack < headroom.room.size and headroom.room[rack] <= result
  }

  var most = u8(0)
  for rack in racks {
    if rack != nowhere {
      most = max(most, headroom.room[rack] * u8(not headroom.can_send[rack]))
    }
  }

  most
}

// Whether one of the stripe's own racks can get enough help.
inline fn Screen.can_gather(self, home: u16, headroom: Headroom, needed: Int) -> Bool {
  for given, surplus in @surpluses {
    // If the home can send, then the surplus already counts the rest of its shards.
    own = if headroom.can_send[home] { min(Int(@held[home]), given) } else { Int(@held[home]) }
    if own + given * Int(headroom.room[home]) + surplus < needed { return false }
  }

  true
}

// This is for a destination that holds none of the stripe.
fn Screen.fewest_senders(self, needed: Int) -> Int {
  claim result == 0
    or any given in 1..@surpluses.size { given * (result - 1) + @surpluses[given] < needed }

  var senders = 0
  for given in 1..@surpluses.size {
    senders = max(senders, (needed - @surpluses[given]).ceil_div(given))
  }

  senders
}
