// Which racks are offline.
import ./placement { Rack }

type Status = online | offline

// A rack that has failed has no outage, so it counts as online here.
pub type Outages { racks: List<Status> }

pub fn Outages.new(rack_count: Size) -> Outages {
  Outages { racks: List.filled(rack_count, :online) }
}

// This takes any slot of a placement, and `nowhere` isn't offline.
pub fn Outages.is_offline(self, rack: u16) -> Bool {
  @racks.get(rack) is some(status) and status is not :online
}

pub fn Outages.begin(edit self, rack: Rack) { @racks[rack] = :offline }

pub fn Outages.end(edit self, rack: Rack) { @racks[rack] = :online }
