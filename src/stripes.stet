// Where each stripe's shards are and how many it has, for stripes of up to 16 shards.
import masks
import parallel
import cpu/simd512
import ./frames { Lanes, lane_count, largest }
import ./layout { Layout }
import ./placement { Rack, nowhere }
import ./shape { count_alike, lanes_in }

// Stripes are searched this many at a time.
pub const block_size = 64

const stripes_per_job = 512 * block_size

// What pads the last block in place of a count.
const no_stripe: u8 = 0xFF

pub type Stripes {
  pub readonly layout: Layout,
  no_rack: u32,
  shard_counts: List<u8>,
  // How many stripes lack a shard but aren't lost, at each margin.
  pub readonly waiting: List<Int>,
  // No rack will ever hold more of a stripe than this, which is over the limit if the input is.
  pub readonly most_held: Int,
}

data Census { newly_lost: List<Size> = [], by_count: [Int; lane_count + 1] = [0; lane_count + 1] }

// The caller has to `recount` them.
pub fn Stripes.new(take layout: Layout, rack_count: Size) -> Stripes {
  require layout.code.width <= lane_count

  layout.make_room_for_racks(rack_count)
  no_rack = u32(rack_count)
  count = layout.stripe_count
  var shard_counts = List.filled(count.round_up(block_size), u8(layout.code.width))
  shard_counts[count..].fill(no_stripe)
  fullest = parallel.filled_by(count.ceil_div(stripes_per_job), job => {
    first = job * stripes_per_job
    fullest_rack(layout, first, min(first + stripes_per_job, count), no_rack)
  })

  Stripes {
    no_rack,
    shard_counts,
    waiting: [],
    most_held: max(fullest.max() else 0, layout.rack_limit),
    layout,
  }
}

simd fn fullest_rack(layout: Layout, first: Size, end: Size, no_rack: u32) -> Int {
  simd512.enable()
  var most = [u32(0); lane_count]
  for stripe in first..end {
    racks = layout.lanes(stripe, no_rack)
    counts = count_alike(racks)
    for k in 0..lane_count {
      most[k] = if racks[k] == no_rack { most[k] } else { max(most[k], counts[k] & 0xFF) }
    }
  }

  Int(largest(most))
}

pub fn Stripes.into_layout(take self) -> Layout { take @layout }

pub inline fn Stripes.racks(self, stripe: Size) -> Lanes { @layout.lanes(stripe, @no_rack) }

pub fn Stripes.block_count(self) -> Size { @shard_counts.size / block_size }

// Returns a bit for each of a block's stripes that has the margin.
pub inline fn Stripes.with_margin(self, block: Size, margin: Int) -> u64 {
  counts = @shard_counts.chunk(block, block_size)
  wanted = u8(@layout.code.data_shards + margin)
  masks.bitmask_x64(k => counts[k] == wanted)
}

// Rebuilds a missing shard in a rack. The caller has to `note_repairs`.
pub inline fn Stripes.place(edit self, stripe: Size, shard: Int, rack: Int) {
  @layout.place(stripe, shard, rack)
  @shard_counts[stripe] += 1
}

pub fn Stripes.note_repairs(edit self, margin: Int, count: Int) {
  @waiting[margin] -= count
  if margin + 1 < @waiting.size { @waiting[margin + 1] += count }
}

// Returns whether that was one shard too many.
pub fn Stripes.lose_shard(edit self, stripe: Size, shard: Int) -> Bool {
  margin = Int(@shard_counts[stripe]) - @layout.code.data_shards
  if margin < 0 or @layout.rack(stripe, shard) == nowhere { return false }

  @layout.lose_shard(stripe, shard)
  @shard_counts[stripe] -= 1
  if margin < @waiting.size { @waiting[margin] -= 1 }
  if margin > 0 { @waiting[margin - 1] += 1 }
  margin == 0
}

// Returns the stripes that this destroys.
pub fn Stripes.lose_rack(edit self, rack: Rack) -> List<Size> {
  @layout.lose_rack(rack)
  @recount()
}

// Returns the stripes that have been lost since they were last counted, in order.
pub fn Stripes.recount(edit self) -> List<Size> {
  Stripes { layout, no_rack, shard_counts, .. } = edit self
  count = layout.stripe_count
  bounds =
    List.filled_by(count.ceil_div(stripes_per_job) + 1, job => min(job * stripes_per_job, count))
  parts = parallel.map_parts(edit shard_counts, bounds, (job, edit counts) => {
    take_census(layout, bounds[job], edit counts, no_rack)
  })

  @waiting = List.filled_by(layout.code.parity_shards(), margin => {
    parts.sum(part => part.by_count[layout.code.data_shards + margin])
  })

  parts.flat_map(part => copy part.newly_lost)
}

simd fn take_census(layout: Layout, first: Size, edit counts: [u8], no_rack: u32) -> Census {
  simd512.enable()
  var census = Census {}
  needed = layout.code.data_shards
  for at, edit count in counts {
    left = lane_count - lanes_in(layout.lanes(first + at, no_rack), no_rack).count_ones()
    if left < needed and count >= needed { census.newly_lost.push(first + at) }
    count = u8(left)
  }

  for shards in needed..layout.code.width {
    wanted = u8(shards)
    census.by_count[shards] = counts.count(count => count == wanted)
  }

  census
}
