// What each rack's links have left, in just enough detail to tell whether a repair can start.
import ./placement { Rack }

// The room of a downlink that has enough left for any repair.
pub const plenty: u8 = 255

pub type Spare {
  pub readonly can_send: List<Bool>,
  // How many senders each rack can receive from.
  pub readonly room: List<u8>,
}
  claim @can_send.size == @room.size

pub spec fn Spare.sends(self, rack: Int) -> Bool { @can_send.get(rack) == true }

pub spec fn Spare.receives(self, rack: Int, senders: Int) -> Bool {
  @room.get(rack) is some(room) and room >= min(senders, plenty)
}

// No rack can do anything yet.
pub fn Spare.new(rack_count: Size) -> Spare {
  Spare { can_send: List.filled(rack_count, false), room: List.filled(rack_count, 0) }
}

pub fn Spare.set_can_send(edit self, rack: Rack, can_send: Bool) { @can_send[rack] = can_send }

pub fn Spare.set_room(edit self, rack: Rack, room: u8) { @room[rack] = room }

// Whether any rack but these can receive from so many senders.
pub simd fn Spare.has_receiver(self, senders: u8, except: [u16]) -> Bool {
  var start = 0
  while @room[start..].find_where(room => room >= senders) is some(offset) {
    if not except.has(u16(start + offset)) { return true }
    start += offset + 1
  }

  false
}
