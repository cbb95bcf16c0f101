// A frame is what every link can still carry in one tick: a key for each uplink, and then one for
// each downlink. A key has the link's headroom above a tag, which is the rack's number inverted. So
// the largest key is that of the freest link, and the first declared among equals.
import ../shared/cluster { Capacity }
import ../shared/vectors { Lanes, lane_count }

// The planner puts a count of shards or senders above a key.
pub const key_bits = 28

const max_racks = 4095

pub data Format {
  // This is also the number of a rack that never sends or receives, which stands for no rack.
  rack_count: Int where 0 <= it <= max_racks,
  // How many keys there are for each direction, counting the padding.
  stride: Int where lane_count <= it <= max_racks + 1,
  tag_bits: Int where 0 <= it <= 12,
} where rack_count < stride and stride % lane_count == 0 and rack_count < 1 << tag_bits

// Returns none if the racks and their capacities don't fit in keys.
pub fn Format.of(rack_count: Size, largest_capacity: u32) -> Format? {
  tag_bits = rack_count.bit_width()
  if rack_count > max_racks or largest_capacity.bit_width() + tag_bits > key_bits { return none }
  Format { rack_count, stride: (rack_count + 1).round_up(lane_count), tag_bits }
}

pub inline fn Format.frame_size(self) -> Int { 2 * @stride }

// The difference that one shard makes to a key. A link with any headroom has at least this key.
pub inline fn Format.unit(self) -> u32 { u32(1) << @tag_bits }

pub inline fn Format.rack_of(self, key: u32) -> Int { Int(~key & (@unit() - 1)) }

// How many more shards the link with this key can carry.
pub spec fn Format.headroom(self, key: u32) -> Int { key >> @tag_bits }

// Each key is either 0, or tagged with the rack whose place it's in.
pub spec fn Format.is_frame(self, frame: [u32]) -> Bool {
  frame.size == 2 * @stride and every rack in 0..@stride {
    @is_key_of(frame[rack], rack) and @is_key_of(frame[@stride + rack], rack)
  }
}

// How many frames a list of them has.
pub spec fn Format.count(self, frames: [u32]) -> Int {
  opaque

  claim result >= 0 and result * 2 * @stride <= frames.size < (result + 1) * 2 * @stride

  frames.size / (2 * @stride)
}

// One frame of a list of them, or zeros if there's no such frame.
pub spec fn Format.frame(self, frames: [u32], at: Int) -> [u32] {
  opaque

  claim result.size == 2 * @stride

  size = 2 * @stride
  if 0 <= at and (at + 1) * size <= frames.size {
    frames[at * size..(at + 1) * size]
  } else {
    range_list(0, size).map(_ => u32(0))
  }
}

pub spec fn Format.are_frames(self, frames: [u32]) -> Bool {
  every at in 0..@count(frames) { @is_frame(@frame(frames, at)) }
}

pub proof fn Format.frame_is_chunk(self, frames: [u32], at: Int) {
  require at >= 0

  spec size = 2 * @stride
  claim (at < @count(frames)) == ((at + 1) * size <= frames.size)
  claim at >= @count(frames) or @frame(frames, at) == frames[at * size..(at + 1) * size]
}

// An edit of one frame, or more frames at the end, leaves the others as they were.
pub proof fn Format.other_frames_stay(self, before: [u32], after: [u32], changed: Int) {
  spec size = 2 * @stride

  require after.size >= before.size
  require every at in 0..before.size {
    changed * size <= at < (changed + 1) * size or after[at] == before[at]
  }

  claim @count(after) >= @count(before)
  claim every at in 0..@count(before) { at == changed or @frame(after, at) == @frame(before, at) }
}

pub spec fn Format.is_key_of(self, key: u32, rack: Int) -> Bool {
  key == 0 or (rack < @rack_count and key < 1 << key_bits and @rack_of(key) == rack)
}

// What comparing a key with some units, and taking them off it, means for its link.
pub proof fn Format.charging(self, key: u32, rack: Int, shards: Int) {
  require @is_key_of(key, rack), 0 <= shards <= lane_count
  claim shards << @tag_bits == shards * @unit()
  claim (key >= @unit()) == (@headroom(key) > 0)
  claim (key > shards * @unit()) == (key != 0 and @headroom(key) >= shards)
  claim if key > shards * @unit() {
    rest = u32(key - shards * @unit())
    rest != 0 and @is_key_of(rest, rack) and @headroom(rest) == @headroom(key) - shards
  }
}

pub proof fn Format.count_above(self, count: u32, key: u32) {
  require count < lane_count, key < 1 << key_bits

  spec both = (count <<% key_bits) | key
  claim both == count * (1 << key_bits) + key
    and both >> key_bits == count
    and @rack_of(both) == @rack_of(key)
}

// A rack that's out of service has no capacity here, and its keys are 0, as are the padding's.
pub fn Format.idle_frame(self, capacities: [Capacity?]) -> List<u32> {
  require capacities.size == @rack_count
  claim @is_frame(result)
  claim every rack, link in capacities {
    if link is some(capacity) {
      @headroom(result[rack]) == capacity.up and @headroom(result[@stride + rack]) == capacity.down
    } else {
      result[rack] == 0 and result[@stride + rack] == 0
    }
  }

  var frame = List.filled(@frame_size(), u32(0))
  for rack, in_service in capacities {
    capacity = in_service else continue
    frame[rack] = @key_for(rack, capacity.up)
    frame[@stride + rack] = @key_for(rack, capacity.down)
  }

  frame
}

fn Format.key_for(self, rack: Int, capacity: u32) -> u32 {
  require 0 <= rack < @rack_count and capacity < 1 << (key_bits - @tag_bits)
  claim @is_key_of(result, rack) and @headroom(result) == capacity

  capacity * @unit() + (@unit() - 1 - u32(rack))
}

pub inline fn largest(lanes: Lanes) -> u32 {
  claim (every key in lanes { key <= result }) and any key in lanes { key == result }

  var most = u32(0)
  for k in 0..lane_count { most = max(most, lanes[k]) }
  most
}

expect Format.of(255, (1 << 20) - 1) is not none and Format.of(255, 1 << 20) is none
expect Format.of(4095, 1) is not none and Format.of(4096, 1) is none
