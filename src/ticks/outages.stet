// Which racks are offline, and which of those have outstayed their grace.
import ../shared/cluster { Rack, nowhere }

type Status = online | in_grace(overdue_from: Int) | overdue

data Deadline { tick: Int, rack: Rack }

pub type Outages {
  grace: Int,
  // A rack that has failed has no outage, so it counts as online here.
  racks: List<Status>,
  // These are in order of tick. One whose outage is over stays until it reaches the front.
  deadlines: Deque<Deadline> = Deque(),
}
  claim if @deadlines.first() is some(first) { @racks.get(first.rack) == :in_grace(first.tick) }
  claim @racks.size <= nowhere

pub spec fn Outages.differs_only_at(self, rack: Rack, before: Outages) -> Bool {
  every other: u16 {
    other == rack
      or @is_offline(other) == before.is_offline(other)
        and @is_overdue(other) == before.is_overdue(other)
  }
}

pub fn Outages.new(rack_count: Size, grace: Int) -> Outages {
  require rack_count <= nowhere
  claim every rack: u16 { not result.is_offline(rack) and not result.is_overdue(rack) }

  Outages { grace, racks: List.filled(rack_count, :online) }
}

// These take any slot of a placement, and `nowhere` is neither.
pub fn Outages.is_offline(self, rack: u16) -> Bool {
  @racks.get(rack) is some(status) and status is not :online
}

pub fn Outages.is_overdue(self, rack: u16) -> Bool { @racks.get(rack) is some(:overdue) }

pub fn Outages.begin(edit self, rack: Rack, tick: Int) {
  require not @is_offline(rack)
  claim @racks[rack] == :in_grace(overdue_from: tick + @grace) and @differs_only_at(rack, old self)

  @racks[rack] = :in_grace(overdue_from: tick + @grace)
  @deadlines.push_back(Deadline { tick: tick + @grace, rack })
}

pub fn Outages.end(edit self, rack: Rack) {
  claim not @is_offline(rack) and @differs_only_at(rack, old self)

  @racks[rack] = :online
  drop_old(edit @deadlines, @racks)
}

// Returns the next tick in which a rack becomes overdue, unless its outage ends first.
pub fn Outages.next_deadline(self) -> Int? { @deadlines.first()?.tick }

// Makes one rack overdue and returns it, unless no grace has run out by this tick.
pub fn Outages.next_overdue(edit self, tick: Int) -> Rack? {
  claim if result is some(rack) {
    (old @racks)[rack] is :in_grace(overdue_from)
      and overdue_from <= tick
      and @is_overdue(rack)
      and @differs_only_at(rack, old self)
  } else {
    @racks == old @racks
  }

  deadline = try @deadlines.first()
  if deadline.tick > tick { return none }
  @racks[deadline.rack] = :overdue
  drop_old(edit @deadlines, @racks)
  deadline.rack
}

fn drop_old(edit deadlines: Deque<Deadline>, racks: [Status]) {
  while deadlines.first() is some(first) and racks[first.rack] != :in_grace(first.tick) {
    _ = deadlines.pop_front()
  }
}
