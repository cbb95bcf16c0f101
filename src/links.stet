// What each rack's uplink and downlink can still carry in the current tick.
import ./placement { Rack, nowhere }
import ./tournament { Tournament }

// Shards per tick.
pub data Capacity { up: u32, down: u32 }

type Link { capacity: u32, carried: u32 = 0 }
  // No link carries more than its capacity in a tick.
  claim @carried <= @capacity

fn Link.spare(self) -> u32 { @capacity - @carried }

fn Link.carry(edit self, shards: u32) {
  require shards <= @spare()
  claim @carried == old @carried + shards and @capacity == old @capacity

  @carried += shards
}

type RackLinks { up: Link, down: Link, is_in_service: Bool = true }

fn RackLinks.new(capacity: Capacity) -> RackLinks {
  RackLinks { up: Link { capacity: capacity.up }, down: Link { capacity: capacity.down } }
}

pub type Links {
  racks: List<RackLinks>,
  // The racks that have carried something in this tick, so that ending it needn't visit the rest.
  busy: List<Rack> = [],
  // The racks that are in service, scored by their spare downlink.
  receivers: Tournament,
}

pub fn Links.new(capacities: [Capacity]) -> Links {
  require capacities.size <= nowhere

  var links = Links {
    racks: capacities.map(capacity => RackLinks(capacity)),
    receivers: Tournament(capacities.size),
  }

  for rack in 0..capacities.size { links.rescore(Rack(rack)) }
  links
}

pub fn Links.spare_up(self, rack: Rack) -> u32 { @racks[rack].up.spare() }

pub fn Links.spare_down(self, rack: Rack) -> u32 { @racks[rack].down.spare() }

// Returns the rack in service with the most spare downlink, of those that `is_allowed` accepts.
pub fn Links.freest_receiver(self, is_allowed: fn(Rack) -> Bool) -> Rack? {
  @receivers.best(is_allowed)
}

// Sends one shard's worth of bytes from each of the senders to the destination.
pub fn Links.send(edit self, senders: [Rack], destination: Rack) {
  require @racks[destination].is_in_service

  for sender in senders {
    @mark_busy(sender)
    @racks[sender].up.carry(1)
  }

  @mark_busy(destination)
  @racks[destination].down.carry(u32(senders.size))
  @rescore(destination)
}

pub fn Links.end_tick(edit self) {
  while @busy.pop() is some(rack) {
    @racks[rack].up.carried = 0
    @racks[rack].down.carried = 0
    @rescore(rack)
  }
}

// Capacities only change between ticks. A rack that's out of service keeps them for its return.
pub fn Links.set_capacity(edit self, rack: Rack, capacity: Capacity) {
  require @busy.is_empty()

  @racks[rack] = RackLinks { ..RackLinks(capacity), is_in_service: @racks[rack].is_in_service }
  @rescore(rack)
}

pub fn Links.set_in_service(edit self, rack: Rack, is_in_service: Bool) {
  @racks[rack].is_in_service = is_in_service
  @rescore(rack)
}

fn Links.mark_busy(edit self, rack: Rack) {
  if @racks[rack].up.carried == 0 and @racks[rack].down.carried == 0 { @busy.push(rack) }
}

fn Links.rescore(edit self, rack: Rack) {
  score: u32? = if @racks[rack].is_in_service { @spare_down(rack) } else { none }
  @receivers.set(rack, score)
}
