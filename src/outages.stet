// Which racks are offline, and which of those have outstayed their grace.
import ./placement { Rack }

type Status = online | in_grace(overdue_from: Int) | overdue

data Deadline { tick: Int, rack: Rack }

pub type Outages {
  grace: Int,
  // A rack that has failed has no outage, so it counts as online here.
  racks: List<Status>,
  // These are in order of tick. One whose outage is over stays until it reaches the front.
  deadlines: Deque<Deadline> = Deque(),
}

pub fn Outages.new(rack_count: Size, grace: Int) -> Outages {
  Outages { grace, racks: List.filled(rack_count, :online) }
}

// These take any slot of a placement, and `nowhere` is neither.
pub fn Outages.is_offline(self, rack: u16) -> Bool {
  @racks.get(rack) is some(status) and status is not :online
}

pub fn Outages.is_overdue(self, rack: u16) -> Bool { @racks.get(rack) is some(:overdue) }

pub fn Outages.begin(edit self, rack: Rack, tick: Int) {
  @racks[rack] = :in_grace(overdue_from: tick + @grace)
  @deadlines.push_back(Deadline { tick: tick + @grace, rack })
}

pub fn Outages.end(edit self, rack: Rack) {
  @racks[rack] = :online
  @drop_old_deadlines()
}

// Returns the next tick in which a rack becomes overdue, unless its outage ends first.
pub fn Outages.next_deadline(self) -> Int? { @deadlines.first()?.tick }

// Makes one rack overdue and returns it, unless no grace has run out by this tick.
pub fn Outages.next_overdue(edit self, tick: Int) -> Rack? {
  deadline = try @deadlines.first()
  if deadline.tick > tick { return none }
  @racks[deadline.rack] = :overdue
  @drop_old_deadlines()
  deadline.rack
}

fn Outages.drop_old_deadlines(edit self) {
  while @deadlines.first() is some(first) and @racks[first.rack] != :in_grace(first.tick) {
    _ = @deadlines.pop_front()
  }
}
