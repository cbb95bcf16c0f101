// The rack of every shard, in as little memory as the number of racks allows: one byte for each
// shard up to 255 racks, and two beyond that.
import ./placement { Code, Placement, nowhere }

const narrow_nowhere: u8 = 0xFF

pub type Layout {
  pub readonly code: Code,
  pub readonly rack_limit: Int,
  pub readonly stripe_count: Size = 0,
  // One of these has the slots of one stripe after another, and the other is empty.
  is_wide: Bool = false,
  narrow: List<u8> = [],
  wide: List<u16> = [],
}

pub fn Layout.new(code: Code, rack_limit: Int) -> Layout { Layout { code, rack_limit } }

// Call this before any rack below `rack_count` is stored.
pub fn Layout.make_room_for_racks(edit self, rack_count: Size) {
  if rack_count > narrow_nowhere { @widen() }
}

fn Layout.widen(edit self) {
  if @is_wide { return }
  @wide = @narrow.take().map(slot => widened(slot))
  @is_wide = true
}

inline fn widened(slot: u8) -> u16 {
  if slot == narrow_nowhere { nowhere } else { u16(slot) }
}

// Takes the racks of any number of whole stripes.
pub fn Layout.add_stripes(edit self, racks: [u16]) {
  require racks.size % @code.width == 0

  @stripe_count += racks.size / @code.width
  if @is_wide {
    @wide.extend(racks)
  } else {
    start = @narrow.size
    @narrow.grow_by(racks.size, 0)
    copy_narrowed(racks, edit @narrow[start..])
  }
}

simd fn copy_narrowed(racks: [u16], edit slots: [u8]) {
  require slots.size == racks.size

  // The low byte of `nowhere` is `narrow_nowhere`, and adding 1 turns it into 0.
  var highest = u16(0)
  for at, rack in racks {
    slots[at] = u8.wrap(rack)
    highest = max(highest, rack +% 1)
  }

  if highest > narrow_nowhere { panic("no room was made for a rack") }
}

pub fn Layout.into_placement(take self) -> Placement {
  @widen()
  Placement.of(@code, @rack_limit, take @wide)
}

test "keeps its stripes when there turn out to be more racks than fit in a byte" {
  var layout = Layout(Code { data_shards: 1, width: 2 }, 1)
  layout.make_room_for_racks(255)
  layout.add_stripes([0, 254, nowhere, 7])
  layout.make_room_for_racks(256)
  layout.add_stripes([255, nowhere])

  placement = layout.into_placement()
  expect placement.stripe_count == 3 and placement.racks(0) == [0, 254]
  expect placement.racks(1) == [nowhere, 7] and placement.racks(2) == [255, nowhere]
}
