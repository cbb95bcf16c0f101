// A frame is what every link can still carry in one tick: a key for each uplink, and then one for
// each downlink. A key has the spare capacity above a tag, which is the rack's number inverted. So
// the largest key is that of the freest link, and the first declared among equals.
import ./links { Capacity }

// Frames and stripes are worked on a vector at a time.
pub const lane_count = 16
pub type Lanes = [u32; lane_count]

// The planner puts a count of shards or senders above a key.
pub const key_bits = 28

const max_racks = 4095

pub data Format {
  // This is also the number of a rack that never sends or receives, which stands for no rack.
  rack_count: Int where 0 <= it <= max_racks,
  // How many keys there are for each direction, counting the padding.
  stride: Int where lane_count <= it <= max_racks + 1,
  tag_bits: Int where 0 <= it <= 12,
}

// Returns none if the racks and their capacities don't fit in keys.
pub fn Format.of(rack_count: Size, largest_capacity: u32) -> Format? {
  tag_bits = rack_count.bit_width()
  if rack_count > max_racks or largest_capacity.bit_width() + tag_bits > key_bits { return none }
  Format { rack_count, stride: (rack_count + 1).round_up(lane_count), tag_bits }
}

pub inline fn Format.frame_size(self) -> Int { 2 * @stride }

// The difference that one shard makes to a key. A link with any spare has at least this key.
pub inline fn Format.unit(self) -> u32 { u32(1) << @tag_bits }

pub inline fn Format.rack_of(self, key: u32) -> Int { Int(~key & (@unit() - 1)) }

// A rack that's out of service has no capacity here, and its keys are 0, as are the padding's.
pub fn Format.idle_frame(self, capacities: [Capacity?]) -> List<u32> {
  require capacities.size == @rack_count

  var frame = List.filled(@frame_size(), u32(0))
  for rack, in_service in capacities {
    capacity = in_service else continue
    tag = @unit() - 1 - u32(rack)
    frame[rack] = capacity.up * @unit() + tag
    frame[@stride + rack] = capacity.down * @unit() + tag
  }

  frame
}

pub inline fn largest(lanes: Lanes) -> u32 {
  var most = u32(0)
  for k in 0..lane_count { most = max(most, lanes[k]) }
  most
}

expect Format.of(255, (1 << 20) - 1) is not none and Format.of(255, 1 << 20) is none
expect Format.of(4095, 1) is not none and Format.of(4096, 1) is none
