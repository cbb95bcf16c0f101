part of screen

// How many shards are in racks that can send, beyond the first `given` of each.
spec fn surplus_of(racks: [u16], headroom: Headroom, given: Int) -> Int {
  claim result >= 0

  last = racks.last() else return 0
  surplus_of(racks[..racks.size - 1], headroom, given)
    + Int(last != nowhere and headroom.sends(last) and held_by(racks, last) > given)
}

// How many shards the senders have, up to `given` each.
spec fn given_by(racks: [u16], senders: [Rack], given: Int) -> Int {
  last = racks.last() else return 0
  given_by(racks[..racks.size - 1], senders, given)
    + Int(last != nowhere and senders.has(Rack(last)) and held_by(racks, last) <= given)
}

// A destination's shards, apart from any that are surplus.
spec fn own_share(racks: [u16], headroom: Headroom, home: Int, given: Int) -> Int {
  if headroom.sends(home) { min(held_by(racks, home), given) } else { held_by(racks, home) }
}

spec fn may_gather(racks: [u16], headroom: Headroom, home: Int, needed: Int) -> Bool {
  0 <= home < headroom.room.size and every given: Size {
    own_share(racks, headroom, home, given)
        + given * headroom.room[home]
        + surplus_of(racks, headroom, given)
      >= needed
  }
}

spec fn Screen.has_surveyed(self, racks: [u16], headroom: Headroom) -> Bool {
  (every rack in racks {
    rack == nowhere or rack < @held.size and @held[rack] == held_by(racks, rack)
  }) and every given, surplus in @surpluses { surplus == surplus_of(racks, headroom, given) }
}

proof fn first_sender_gives(racks: [u16], senders: [Rack], given: Int) {
  require senders.size > 0, given >= 0
  claim given_by(racks, senders, given)
    <= given_by(racks, senders[1..], given) + min(held_by(racks, senders[0]), given)

  if racks.size > 0 { first_sender_gives(racks[..racks.size - 1], senders, given) }
}

proof fn each_sender_gives(racks: [u16], senders: [Rack], given: Int) {
  require given >= 0
  claim given_by(racks, senders, given) <= senders.size * given

  if senders.size > 0 {
    first_sender_gives(racks, senders, given)
    each_sender_gives(racks, senders[1..], given)
  }
}

proof fn the_rest_is_surplus(racks: [u16], headroom: Headroom, choice: Choice, given: Int) {
  require given >= 0, choice.fits_in(headroom), not choice.senders.has(choice.destination)
  claim held_by(racks, choice.destination) + held_by_any(racks, choice.senders)
    <= own_share(racks, headroom, choice.destination, given)
      + given_by(racks, choice.senders, given)
      + surplus_of(racks, headroom, given)

  if racks.size > 0 {
    the_rest_is_surplus(racks[..racks.size - 1], headroom, choice, given)
  }
}

proof fn choice_may_gather(shards: Shards, headroom: Headroom, choice: Choice) {
  require choice.fits_in(headroom), choice.suits(shards.settled()), shards.data_shards <= plenty
  claim may_gather(shards.online_racks, headroom, choice.destination, shards.data_shards)

  (racks, home) = (shards.online_racks, choice.destination)
  prove every given: Size {
    own_share(racks, headroom, home, given)
        + given * headroom.room[home]
        + surplus_of(racks, headroom, given)
      >= shards.data_shards
  } by {
    each_sender_gives(racks, choice.senders, given)
    the_rest_is_surplus(racks, headroom, choice, given)
  }
}

proof fn all_sendable_is_surplus(racks: [u16], headroom: Headroom) {
  claim surplus_of(racks, headroom, 0) <= racks.count(rack => headroom.can_send.get(rack) == true)

  if racks.size > 0 { all_sendable_is_surplus(racks[..racks.size - 1], headroom) }
}

// A home that can send adds nothing to what can be sent, and any other has too little room.
proof fn too_few_can_send(
  racks: [u16],
  headroom: Headroom,
  limit: Int,
  most_room: Int,
  needed: Int,
) {
  require racks.count(rack => headroom.can_send.get(rack) == true) < needed
  require every rack in racks {
    rack == nowhere
      or headroom.sends(rack)
      or rack < headroom.room.size and headroom.room[rack] <= most_room
  }

  require limit - 1 + most_room + surplus_of(racks, headroom, 1) < needed
  claim every home: Rack {
    held_by(racks, home) >= limit or not may_gather(racks, headroom, home, needed)
  }

  all_sendable_is_surplus(racks, headroom)
}

proof fn no_home_will_do(shards: Shards, headroom: Headroom) {
  require every home: Rack {
    held_by(shards.online_racks, home) >= shards.rack_limit
      or not may_gather(shards.online_racks, headroom, home, shards.data_shards)
  }

  claim every choice: Choice {
    not (choice.fits_in(headroom)
      and choice.suits(shards.settled())
      and shards.data_shards <= plenty)
  } by {
    if choice.fits_in(headroom)
        and choice.suits(shards.settled())
        and shards.data_shards <= plenty {
      choice_may_gather(shards, headroom, choice)
    }
  }
}
