// What each rack's links have left, in just enough detail to tell whether a repair can start.
import masks
import ../shared/bits
import ../shared/cluster { Rack }
import ./buckets { BucketSet, Buckets, no_buckets }
import ./choices { Choice }
import ./sketch { Supply }

// Racks are compared this many at a time. The last group is filled with racks that can do nothing.
const group_size = 32

const cache_line_bytes = 64

// The room of a downlink that has enough left for any repair.
pub const plenty: u8 = 255

pub type Headroom {
  pub readonly can_send: List<Bool>,
  // The buckets in which some rack can send.
  pub readonly open_buckets: BucketSet = no_buckets,
  // How many senders each rack can receive from.
  pub readonly room: List<u8>,
}
  claim @can_send.size == @room.size and @room.size % group_size == 0

pub spec fn Headroom.sends(self, rack: Int) -> Bool { @can_send.get(rack) == true }

pub spec fn Headroom.receives(self, rack: Int, senders: Int) -> Bool {
  @room.get(rack) is some(room) and room >= min(senders, plenty)
}

pub spec fn Headroom.covers(self, other: Headroom) -> Bool {
  @room.size == other.room.size and every rack in 0..@room.size {
    (@sends(rack) or not other.sends(rack)) and @room[rack] >= other.room[rack]
  }
}

pub spec fn Headroom.is_grouped_by(self, buckets: Buckets) -> Bool {
  every rack: Rack {
    not @sends(rack) or bits.is_in(@open_buckets, buckets.bucket_of(rack))
  }
}

// No rack can do anything yet.
pub fn Headroom.new(rack_count: Size) -> Headroom {
  size = rack_count.round_up(group_size)
  Headroom { can_send: List.filled(size, false), room: List.filled(size, 0) }
}

pub fn Headroom.set_can_send(edit self, rack: Rack, can_send: Bool) { @can_send[rack] = can_send }

pub fn Headroom.set_open(edit self, bucket: Size, is_open: Bool) {
  bits.mark(edit @open_buckets, bucket, is_open)
}

pub fn Headroom.set_room(edit self, rack: Rack, room: u8) { @room[rack] = room }

// Whether any rack but these can receive from so many senders.
pub simd fn Headroom.has_receiver(self, senders: u8, except: [u16]) -> Bool {
  claim result or every rack: Rack { except.has(rack) or not @receives(rack, senders) }

  var start = 0
  while @room[start..].find_where(room => room >= senders) is some(offset) {
    if not except.has(u16(start + offset)) { return true }
    start += offset + 1
  }

  false
}

// Whether the other has as much of every link.
pub simd fn Headroom.is_within(self, other: Headroom) -> Bool {
  require @room.size == other.room.size
  claim if result { other.covers(self) }

  // This usually settles it, however many racks there are.
  if not bits.is_subset(@open_buckets, other.open_buckets) { return false }

  for group in 0..@room.size / group_size {
    first = group * group_size
    more_up = masks.bitmask_x32(k => @can_send[first + k] and not other.can_send[first + k])
    more_down = masks.bitmask_x32(k => @room[first + k] > other.room[first + k])
    if more_up | more_down != 0 { return false }
  }

  true
}

// Starts to load what `is_within` will read of the other, which in a large cluster is kilobytes.
pub inline fn Headroom.prefetch_to_compare(self, other: Headroom) {
  if not bits.is_subset(@open_buckets, other.open_buckets) { return }
  for rack in 0..other.room.size by cache_line_bytes {
    other.can_send.prefetch(rack)
    other.room.prefetch(rack)
  }
}

// Returns the more of each link.
pub simd fn Headroom.widened(self, other: Headroom) -> Headroom {
  require @room.size == other.room.size
  claim result.covers(self) and result.covers(other)
  claim if @covers(other) { @covers(result) }
  claim every buckets: Buckets {
    if @is_grouped_by(buckets) and other.is_grouped_by(buckets) { result.is_grouped_by(buckets) }
  }

  Headroom {
    can_send: List.filled_by(@room.size, rack => @can_send[rack] | other.can_send[rack]),
    open_buckets: bits.in_either(@open_buckets, other.open_buckets),
    room: List.filled_by(@room.size, rack => max(@room[rack], other.room[rack])),
  }
}

// Sums this up for the sketches.
pub simd fn Headroom.supply(self) -> Supply {
  claim every buckets: Buckets {
    every choice: Choice {
      if @is_grouped_by(buckets) and choice.fits_in(self) { choice.fits(result, buckets) }
    }
  }

  Supply { open_buckets: @open_buckets, most_senders: @room.max() else 0 }
}
