// The rack of every shard, in as little memory as the number of racks allows: one byte for each
// shard up to 255 racks, and two beyond that.
import ./cluster { Code, Rack, nowhere }
import ./vectors { Lanes, Racks, lane_count }

const narrow_nowhere: u8 = 0xFF

const slots_per_job = 1 << 19

pub type Layout {
  pub readonly code: Code,
  pub readonly rack_limit: Int,
  pub readonly stripe_count: Size = 0,
  // One of these has the slots of one stripe after another, and the other is empty.
  is_wide: Bool = false,
  narrow: List<u8> = [],
  wide: List<u16> = [],
}
  claim @narrow.size + @wide.size == @stripe_count * @code.width
  claim if @is_wide { @narrow.size == 0 } else { @wide.size == 0 }

pub spec fn Layout.slot(self, at: Int) -> Int {
  if @wide.get(at) is some(rack) { return rack }
  if @narrow.get(at) is some(rack) and rack != narrow_nowhere { rack } else { nowhere }
}

pub spec fn Layout.has_room_for_racks(self, rack_count: Int) -> Bool {
  @is_wide or rack_count <= narrow_nowhere
}

// A shard is missing unless its slot has a rack below `no_rack`.
pub spec fn Layout.holder(self, stripe: Int, shard: Int, no_rack: u16) -> u16 {
  if 0 <= shard < @code.width {
    u16(min(@slot(stripe * @code.width + shard), no_rack))
  } else {
    no_rack
  }
}

pub spec fn Layout.racks_of(self, stripe: Int, no_rack: u16) -> Racks {
  opaque

  claim every k in 0..lane_count { result[k] == @holder(stripe, k, no_rack) }

  var racks = [no_rack; lane_count]
  for k in 0..lane_count { racks[k] = @holder(stripe, k, no_rack) }
  racks
}

pub fn Layout.new(code: Code, rack_limit: Int) -> Layout { Layout { code, rack_limit } }

// Call this before any rack below `rack_count` is stored.
pub fn Layout.make_room_for_racks(edit self, rack_count: Size) {
  claim @has_room_for_racks(rack_count)

  if rack_count > narrow_nowhere { @widen() }
}

fn Layout.widen(edit self) {
  if @is_wide { return }
  @wide = @narrow.take().map(slot => widened(slot))
  @is_wide = true
}

inline fn widened(slot: u8) -> u16 {
  if slot == narrow_nowhere { nowhere } else { u16(slot) }
}

// Takes the racks of any number of whole stripes.
pub fn Layout.add_stripes(edit self, racks: [u16]) {
  require racks.size % @code.width == 0

  @stripe_count += racks.size / @code.width
  if @is_wide {
    @wide.extend(racks)
  } else {
    start = @narrow.size
    @narrow.grow_by(racks.size, 0)
    copy_narrowed(racks, edit @narrow[start..])
  }
}

simd fn copy_narrowed(racks: [u16], edit slots: [u8]) {
  require slots.size == racks.size

  // The low byte of `nowhere` is `narrow_nowhere`, and adding 1 turns it into 0.
  var highest = u16(0)
  for at, rack in racks {
    slots[at] = u8.wrap(rack)
    highest = max(highest, rack +% 1)
  }

  if highest > narrow_nowhere { panic("no room was made for a rack") }
}

// Returns the racks of a stripe's shards. `no_rack` has to be above every rack, and fills the rest.
pub inline fn Layout.lanes(self, stripe: Size, no_rack: u32) -> Lanes {
  claim if stripe < @stripe_count and no_rack <= nowhere and @has_room_for_racks(no_rack) {
    every k in 0..lane_count { result[k] == @racks_of(stripe, u16(no_rack))[k] }
  }

  width = @code.width
  at = stripe * width
  var racks = [no_rack; lane_count]
  if at + lane_count <= @narrow.size {
    for k in 0..lane_count { racks[k] = u32(@narrow[at + k]) }
  } else if at + lane_count <= @wide.size {
    for k in 0..lane_count { racks[k] = u32(@wide[at + k]) }
  } else {
    racks = @last_lanes(stripe)
  }

  for k in 0..lane_count {
    racks[k] = if u32(k) < u32(width) { min(racks[k], no_rack) } else { no_rack }
  }

  racks
}

// A whole vector would reach past the end for these stripes.
fn Layout.last_lanes(self, stripe: Size) -> Lanes {
  claim every k in 0..min(@code.width, lane_count) { result[k] == @slot(stripe * @code.width + k) }

  var racks = [u32(nowhere); lane_count]
  for shard in 0..@code.width { racks[shard] = @rack(stripe, shard) }
  racks
}

pub inline fn Layout.rack(self, stripe: Size, shard: Int) -> u16 {
  claim result == @slot(stripe * @code.width + shard)

  at = stripe * @code.width + shard
  if @is_wide { @wide[at] } else { widened(@narrow[at]) }
}

// This shard is now in the rack, and every other shard of every stripe is where it was.
pub spec fn Layout.has_changed_one(
  self,
  before: Layout,
  stripe: Int,
  shard: Int,
  rack: Int,
) -> Bool {
  every other: Size {
    every k in 0..@code.width {
      at = other * @code.width + k
      @slot(at) == if other == stripe and k == shard { rack } else { before.slot(at) }
    }
  }
}

pub inline fn Layout.place(edit self, stripe: Size, shard: Int, rack: Int) {
  proved require 0 <= shard < @code.width and @has_room_for_racks(rack + 1)
  claim @has_changed_one(old self, stripe, shard, rack)

  at = stripe * @code.width + shard
  if @is_wide { @wide[at] = u16(rack) } else { @narrow[at] = u8(rack) }
}

pub fn Layout.lose_shard(edit self, stripe: Size, shard: Int) {
  require 0 <= shard < @code.width
  claim @has_changed_one(old self, stripe, shard, nowhere)

  at = stripe * @code.width + shard
  if @is_wide { @wide[at] = nowhere } else { @narrow[at] = narrow_nowhere }
}

pub fn Layout.lose_rack(edit self, rack: Rack) {
  claim every at: Int { @slot(at) == nowhere or @slot(at) == (old self).slot(at) }

  if @is_wide {
    @wide.parallel_chunks(
      slots_per_job,
      (_, edit slots) => replace_all(edit slots, u16(rack), nowhere),
    )
  } else {
    byte = u8(rack)
    @narrow.parallel_chunks(
      slots_per_job,
      (_, edit slots) => replace_all(edit slots, byte, narrow_nowhere),
    )
  }
}

simd fn replace_all<T: Plain + Equal>(edit slots: [T], before: T, after: T) {
  claim every at, slot in slots { identical(slot, after) or identical(slot, (old slots)[at]) }

  for edit slot in slots {
    slot = if slot == before { after } else { slot }
  }
}

// Returns the racks of one stripe after another.
pub fn Layout.into_slots(take self) -> List<u16> {
  @widen()
  take @wide
}

test "keeps its stripes when there turn out to be more racks than fit in a byte" {
  var layout = Layout(Code { data_shards: 1, width: 2 }, 1)
  layout.make_room_for_racks(255)
  layout.add_stripes([0, 254, nowhere, 7])
  layout.make_room_for_racks(256)
  layout.add_stripes([255, nowhere])

  expect layout.stripe_count == 3
  expect layout.into_slots() == [0, 254, nowhere, 7, 255, nowhere]
}
