// What each rack's uplink and downlink can still carry in the current tick.

part proofs/links

import ../shared/bits
import ../shared/cluster { Capacity, Rack, nowhere }
import ./buckets { Buckets, max_buckets }
import ./choices { Choice }
import ./headroom { Headroom, plenty }
import ./placement { Shards }
import ./sketch { Supply, largest_need }
import ./tournament { Tournament }

type Link { capacity: u32, carried: u32 = 0 }
  // No link carries more than its capacity in a tick.
  claim @carried <= @capacity

fn Link.headroom(self) -> u32 { @capacity - @carried }

fn Link.carry(edit self, shards: u32) {
  require shards <= @headroom()
  proved require shards <= @headroom()
  claim @carried == old @carried + shards and @capacity == old @capacity

  @carried += shards
}

type RackLinks { up: Link, down: Link, is_in_service: Bool = true }

fn RackLinks.new(capacity: Capacity) -> RackLinks {
  RackLinks { up: Link { capacity: capacity.up }, down: Link { capacity: capacity.down } }
}

pub type Links {
  racks: List<RackLinks>,
  // The racks that have carried something in this tick, so that ending it needn't visit the rest.
  busy: List<Rack> = [],
  // The racks that are in service, scored by what their downlinks have left.
  receivers: Tournament,
  pub readonly headroom: Headroom,
  // No repair needs more senders than this, so a downlink with room for them has plenty.
  most_senders: Int,
  pub readonly buckets: Buckets,
  // How many racks have uplink left, in all and in each bucket.
  sender_count: Int = 0,
  senders_by_bucket: [Int; max_buckets] = [0; max_buckets],
}
  claim every rack, links in @racks {
    links.up.carried == 0 and links.down.carried == 0 or any listed in @busy { listed == rack }
  }
  claim @sender_count == count_senders(@headroom.can_send, nowhere)
  claim every bucket, count in @senders_by_bucket {
    count == count_senders_in(@headroom.can_send, @buckets, bucket, nowhere)
      and bits.is_in(@headroom.open_buckets, bucket) == (count > 0)
  }

pub spec fn Links.are_idle(self) -> Bool {
  every links in @racks { links.up.carried == 0 and links.down.carried == 0 }
}

pub spec fn Links.rack_count(self) -> Int { @racks.size }

spec fn Links.has_indexed_uplink(self, rack: Rack) -> Bool {
  @headroom.sends(rack) == (@is_in_service(rack) and @can_send(rack))
}

spec fn Links.has_indexed_downlink(self, rack: Rack) -> Bool {
  if @is_in_service(rack) {
    @receivers.score(rack) == Int(@racks[rack].down.capacity) - @racks[rack].down.carried
      and @headroom.receives(rack, Int(@racks[rack].down.capacity) - @racks[rack].down.carried)
  } else {
    @receivers.score(rack) is none
  }
}

// `headroom` and `receivers` say what each rack's links have left.
pub spec fn Links.are_indexed(self) -> Bool {
  every rack: Rack { @has_indexed_uplink(rack) and @has_indexed_downlink(rack) }
}

pub fn Links.new(
  capacities: [Capacity],
  most_senders: Int = plenty,
  take buckets: Buckets = Buckets([]),
) -> Links {
  require capacities.size <= nowhere
  claim result.are_idle() and result.are_indexed() and result.rack_count() == capacities.size
  claim identical(result.buckets, buckets)

  var links = Links {
    racks: capacities.map(capacity => RackLinks(capacity)),
    receivers: Tournament(capacities.size),
    headroom: Headroom(capacities.size),
    most_senders,
    buckets,
  }

  for rack in 0..capacities.size {
    invariant every other: Rack {
      rack <= other < capacities.size
        or links.has_indexed_uplink(other) and links.has_indexed_downlink(other)
    }

    links.reindex(Rack(rack))
  }

  links
}

pub fn Links.uplink_left(self, rack: Rack) -> u32 { @racks[rack].up.headroom() }

pub fn Links.downlink_left(self, rack: Rack) -> u32 { @racks[rack].down.headroom() }

// Returns the rack in service with the most downlink left, of those that `is_allowed` accepts.
pub fn Links.freest_receiver(self, is_allowed: fn(Rack) -> Bool) -> Rack? {
  claim if @are_indexed() and result is some(best) { @is_in_service(best) }
  claim every rack: Rack {
    if @are_indexed() and @is_in_service(rack) and is_allowed(rack) {
      result is some(best)
        and is_allowed(best)
        and @is_in_service(best)
        and @downlink_left(best) >= @downlink_left(rack)
    }
  }

  @receivers.best(is_allowed)
}

pub fn Links.supply(self) -> Supply {
  claim every choice: Choice {
    if @are_indexed() and @allow(choice) { choice.fits(result, @buckets) }
  } by {
    if @are_indexed() and @allow(choice) { senders_are_counted(self, choice.senders) }
  }

  freest = @receivers.best(_ => true)
  most_received = if freest is some(rack) { Int(@downlink_left(rack)) } else { 0 }
  Supply {
    open_buckets: @headroom.open_buckets,
    most_senders: min(min(most_received, @sender_count), largest_need),
  }
}

pub spec fn Links.can_send(self, rack: Rack) -> Bool {
  rack < @racks.size and @racks[rack].up.carried < @racks[rack].up.capacity
}

pub spec fn Links.can_receive(self, rack: Rack, shards: Int) -> Bool {
  rack < @racks.size and @racks[rack].down.carried + shards <= @racks[rack].down.capacity
}

// Whether the links can still carry a shard from each of the senders to the destination.
pub spec fn Links.can_carry(self, senders: [Rack], destination: Rack) -> Bool {
  @can_receive(destination, senders.size)
    and (every sender in senders { @can_send(sender) })
    and senders.all_distinct(rack => rack)
}

pub fn Links.is_in_service(self, rack: Rack) -> Bool {
  rack < @racks.size and @racks[rack].is_in_service
}

pub spec fn Links.allow(self, choice: Choice) -> Bool {
  @can_carry(choice.senders, choice.destination)
    and @is_in_service(choice.destination)
    and every sender in choice.senders { @is_in_service(sender) }
}

// No repair of the stripe can start on what the links have left.
pub spec fn Links.block(self, shards: Shards) -> Bool {
  every choice: Choice { not (@allow(choice) and choice.suits(shards)) }
}

// No repair of the stripe can start with fewer transfers, wherever it goes.
pub spec fn Links.need_at_least(self, shards: Shards, transfers: Int) -> Bool {
  every choice: Choice {
    not (@allow(choice) and choice.suits(shards)) or choice.senders.size >= transfers
  }
}

// A repair with so many transfers may go elsewhere than the spare. Whichever racks send, the spare
// can't take it, or else the stripe is at margin 0 and the spare would need more.
pub spec fn Links.excuse_spare(self, shards: Shards, spare_rack: Rack, transfers: Int) -> Bool {
  every choice: Choice {
    not (choice.destination == spare_rack and @allow(choice) and choice.suits(shards))
      or shards.margin() == 0 and choice.senders.size > transfers
  }
}

// Every transfer has been charged to the links at both of its ends, and to no others.
pub spec fn Links.have_charged(self, earlier: Links, senders: [Rack], destination: Rack) -> Bool {
  @racks.size == earlier.racks.size and every rack, before in earlier.racks {
    @racks[rack].up.carried == before.up.carried + senders.count(sender => sender == rack)
      and @racks[rack].down.carried
        == before.down.carried + if rack == destination { senders.size } else { 0 }
      and @racks[rack].up.capacity == before.up.capacity
      and @racks[rack].down.capacity == before.down.capacity
  }
}

// Sends one shard's worth of bytes from each of the senders to the destination.
pub fn Links.send(edit self, senders: [Rack], destination: Rack) {
  require @racks[destination].is_in_service
  proved require @can_carry(senders, destination)
  claim @have_charged(old self, senders, destination)
  claim if (old self).are_indexed() { @are_indexed() }
  claim every choice: Choice {
    if @allow(choice) { (old self).allow(choice) }
  }

  for sender in senders {
    @mark_busy(sender)
    @racks[sender].up.carry(1)
    @index_uplink(sender)
  }

  @mark_busy(destination)
  @racks[destination].down.carry(u32(senders.size))
  @index_downlink(destination)
}

pub fn Links.end_tick(edit self) {
  claim if (old self).are_indexed() { @are_indexed() }
  claim @rack_count() == (old self).rack_count()

  // The next tick has all of every link's capacity.
  claim @are_idle()
  claim every rack, before in old @racks {
    @racks[rack].up.capacity == before.up.capacity
      and @racks[rack].down.capacity == before.down.capacity
  }

  while @busy.pop() is some(rack) {
    @racks[rack].up.carried = 0
    @racks[rack].down.carried = 0
    @reindex(rack)
  }
}

// Capacities only change between ticks. A rack that's out of service keeps them for its return.
pub fn Links.set_capacity(edit self, rack: Rack, capacity: Capacity) {
  require @busy.is_empty()
  claim if (old self).are_idle() { @are_idle() }
  claim if (old self).are_indexed() { @are_indexed() }
  claim @rack_count() == (old self).rack_count()

  @racks[rack].up = Link { capacity: capacity.up }
  @racks[rack].down = Link { capacity: capacity.down }
  @reindex(rack)
}

pub fn Links.set_in_service(edit self, rack: Rack, is_in_service: Bool) {
  claim if (old self).are_indexed() { @are_indexed() }
  claim @rack_count() == (old self).rack_count()

  claim if (old self).are_idle() { @are_idle() }

  @racks[rack].is_in_service = is_in_service
  @reindex(rack)
}

fn Links.mark_busy(edit self, rack: Rack) {
  if @racks[rack].up.carried == 0 and @racks[rack].down.carried == 0 { @busy.push(rack) }
}

fn Links.reindex(edit self, rack: Rack) {
  @index_uplink(rack)
  @index_downlink(rack)
}

fn Links.index_uplink(edit self, rack: Rack) {
  claim @has_indexed_uplink(rack)
  claim every other: Rack {
    other == rack or @headroom.sends(other) == (old @headroom).sends(other)
  }

  claim @headroom.room == old @headroom.room

  can_send = @racks[rack].is_in_service and @uplink_left(rack) > 0
  if can_send == @headroom.can_send[rack] { return }
  spec before = @headroom.can_send
  @headroom.set_can_send(rack, can_send)
  proof one_sender_changes(before, @headroom.can_send, @buckets, rack, nowhere)

  change = if can_send { 1 } else { -1 }
  bucket = @buckets.bucket_of(rack)
  @sender_count += change
  @senders_by_bucket[bucket] += change
  @headroom.set_open(bucket, @senders_by_bucket[bucket] > 0)
}

fn Links.index_downlink(edit self, rack: Rack) {
  claim @has_indexed_downlink(rack)
  claim every other: Rack {
    other == rack
      or @receivers.score(other) == (old @receivers).score(other)
        and @headroom.room.get(other) == (old @headroom.room).get(other)
  }

  claim @headroom.can_send == old @headroom.can_send

  score: u32? = if @racks[rack].is_in_service { @downlink_left(rack) } else { none }
  @receivers.set(rack, score)
  room = score else 0
  @headroom.set_room(rack, if room < @most_senders { u8(room) } else { plenty })
}
