// Boils down all that a line of the plan says. One is taken of each repair as it's planned, and
// again as its line is written, so a line that's rebuilt wrongly from the journal isn't printed.
import ../shared/vectors { lane_count }
import ./shape { Shape, widened }
import ./vector_planner { Route }

const multiplier: u32 = 0x9E37_79B1

// A line's fingerprint is the sum of its heading's and its helpers'.
pub inline fn of_heading(
  tick: Int,
  stripe: Size,
  margin: Int,
  shard: Int,
  destination: Int,
) -> u32 {
  u32.wrap(tick) *% 0x85EB_CA6B
    +% u32.wrap(stripe) *% 0xC2B2_AE35
    +% u32.wrap((destination * lane_count + shard) * lane_count + margin) *% 0x27D4_EB2F
}

pub inline fn of_helper(position: u32, shard: u32, rack: u32) -> u32 {
  ((rack <<% 4) | shard) *% ((position *% 0x1656_67B2) | 1)
}

pub inline fn of_route(
  tick: Int,
  stripe: Size,
  margin: Int,
  shape: Shape,
  route: Route,
  data_shards: u32,
) -> u32 {
  (racks, order) = (shape.rack_lanes(), widened(route.order))
  var helpers = [u32(0); lane_count], sum = u32(0)
  for k in 0..lane_count {
    helpers[k] = if order[k] < data_shards { of_helper(order[k], u32(k), racks[k]) } else { 0 }
  }

  for k in 0..lane_count { sum +%= helpers[k] }
  sum +% of_heading(tick, stripe, margin, route.shard, route.destination)
}

// Returns the fingerprint of a run of lines that has one more. Their order matters.
pub inline fn followed_by(lines: u32, line: u32) -> u32 { (lines +% line) *% multiplier +% 1 }
