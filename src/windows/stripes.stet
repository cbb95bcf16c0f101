// Where each stripe's shards are and how many it has, for stripes of up to 16 shards.
part proofs/stripes

import masks
import parallel
import cpu/simd512
import ../shared/cluster { Rack, nowhere }
import ../shared/layout { Layout }
import ../shared/vectors { Lanes, Racks, lane_count }
import ./counting
import ./frames { largest }
import ./shape { count_alike, held_in, lanes_in, shards_in }

// Stripes are searched this many at a time.
pub const block_size = 64

const stripes_per_job = 512 * block_size

// What pads the last block in place of a count.
const no_stripe: u8 = 0xFF

pub type Stripes {
  pub readonly layout: Layout,
  pub readonly no_rack: u16,
  shard_counts: List<u8>,
  // How many stripes lack a shard but aren't lost, at each margin.
  pub readonly waiting: List<Int>,
  // No rack will ever hold more of a stripe than this, which is over the limit if the input is.
  pub readonly most_held: Int,
}
  claim @layout.code.width <= lane_count and @layout.has_room_for_racks(@no_rack)
  claim @layout.stripe_count <= @shard_counts.size and @shard_counts.size % block_size == 0
  claim every stripe, count in @shard_counts {
    count
      == if stripe < @layout.stripe_count {
        shards_in(@racks_of(stripe), @no_rack)
      } else {
        no_stripe
      }
  }
  claim @waiting.size == @layout.code.parity_shards()
  claim @most_held >= @layout.rack_limit
  claim every stripe in 0..@layout.stripe_count {
    holds_at_most(@racks_of(stripe), @no_rack, @most_held)
  }

pub spec fn Stripes.racks_of(self, stripe: Int) -> Racks { @layout.racks_of(stripe, @no_rack) }

pub spec fn holds_at_most(racks: Racks, no_rack: Int, most: Int) -> Bool {
  every rack in racks { rack == no_rack or held_in(racks, rack) <= most }
}

data Recount { newly_lost: List<Size> = [], by_count: [Int; lane_count + 1] = [0; lane_count + 1] }

// Also returns the stripes that are given with too few shards.
pub fn Stripes.of(take layout: Layout, rack_count: Size) -> (Stripes, List<Size>) {
  require layout.code.width <= lane_count and rack_count < nowhere
  claim result.0.no_rack == rack_count
  claim result.0.layout.code == old layout.code
    and result.0.layout.rack_limit == old layout.rack_limit

  layout.make_room_for_racks(rack_count)
  no_rack = u16(rack_count)
  count = layout.stripe_count
  var shard_counts = List.filled(count.round_up(block_size), u8(layout.code.width))
  shard_counts[count..].fill(no_stripe)
  fullest = parallel.filled_by(count.ceil_div(stripes_per_job), job => {
    first = job * stripes_per_job
    fullest_rack(layout, first, min(first + stripes_per_job, count), no_rack)
  })

  most_held = max(fullest.max() else 0, layout.rack_limit)
  prove every stripe in 0..count {
    holds_at_most(layout.racks_of(stripe, no_rack), no_rack, most_held)
  } by {
    prove holds_at_most(
      layout.racks_of(stripe, no_rack),
      no_rack,
      fullest[stripe / stripes_per_job],
    )
  }

  (waiting, lost) = recount(layout, edit shard_counts[..count], no_rack)
  (Stripes { no_rack, shard_counts, waiting, most_held, layout }, lost)
}

simd fn fullest_rack(layout: Layout, first: Size, end: Size, no_rack: u16) -> Int {
  claim if end <= layout.stripe_count and layout.has_room_for_racks(no_rack) {
    every stripe in first..end {
      holds_at_most(layout.racks_of(stripe, no_rack), no_rack, result)
    }
  }

  simd512.enable()
  var most = [u32(0); lane_count]
  for stripe in first..end {
    invariant if end <= layout.stripe_count and layout.has_room_for_racks(no_rack) {
      every done in first..stripe {
        every k, rack in layout.racks_of(done, no_rack) {
          rack == no_rack or held_in(layout.racks_of(done, no_rack), rack) <= most[k]
        }
      }
    }

    racks = layout.lanes(stripe, no_rack)
    counts = count_alike(racks)
    proof if end <= layout.stripe_count and layout.has_room_for_racks(no_rack) {
      shape.alike_are_held(racks, layout.racks_of(stripe, no_rack), counts)
    }

    for k in 0..lane_count {
      most[k] = if racks[k] == no_rack { most[k] } else { max(most[k], counts[k] & 0xFF) }
    }
  }

  Int(largest(most))
}

pub fn Stripes.into_layout(take self) -> Layout { take @layout }

pub inline fn Stripes.racks(self, stripe: Size) -> Lanes {
  proved require stripe < @layout.stripe_count
  claim every k in 0..lane_count { result[k] == @racks_of(stripe)[k] }

  @layout.lanes(stripe, @no_rack)
}

pub fn Stripes.block_count(self) -> Size {
  claim result * block_size >= @layout.stripe_count

  @shard_counts.size / block_size
}

pub spec fn Stripes.margin(self, stripe: Int) -> Int {
  shards_in(@racks_of(stripe), @no_rack) - @layout.code.data_shards
}

pub spec fn Stripes.has_margin(self, stripe: Int, margin: Int) -> Bool {
  0 <= stripe < @layout.stripe_count and @margin(stripe) == margin
}

// Returns a bit for each of a block's stripes that has the margin.
pub inline fn Stripes.with_margin(self, block: Size, margin: Int) -> u64 {
  require 0 <= margin < @layout.code.parity_shards()
  claim every k in 0..block_size {
    has_bit(result, k) == @has_margin(block * block_size + k, margin)
  }

  counts = @shard_counts.chunk(block, block_size)
  wanted = u8(@layout.code.data_shards + margin)
  masks.bitmask_x64(k => counts[k] == wanted)
}

pub fn Stripes.has_any_with(self, margin: Int) -> Bool {
  claim result or every stripe in 0..@layout.stripe_count { not @has_margin(stripe, margin) }

  @shard_counts.has(u8(@layout.code.data_shards + margin))
}

// Rebuilds a missing shard in a rack. The caller has to `note_repairs`.
pub inline fn Stripes.place(edit self, stripe: Size, shard: Int, rack: Int) {
  // The shard is missing, and the rack has room for it.
  proved require stripe < @layout.stripe_count
    and 0 <= shard < @layout.code.width
    and 0 <= rack < @no_rack
  proved require @racks_of(stripe)[shard] == @no_rack
  proved require held_in(@racks_of(stripe), rack) < @layout.rack_limit

  // It goes where it was sent, and that rack is still within the limit.
  claim @racks_of(stripe)[shard] == rack and held_in(@racks_of(stripe), rack) <= @layout.rack_limit

  claim @margin(stripe) == (old self).margin(stripe) + 1

  // No other shard, of this stripe or any other, is overwritten or moved.
  claim every k in 0..lane_count {
    k == shard or @racks_of(stripe)[k] == (old self).racks_of(stripe)[k]
  }

  claim every other: Size {
    other == stripe or @racks_of(other) == (old self).racks_of(other)
  }

  @layout.place(stripe, shard, rack)
  proof one_shard_changes(old @layout, @layout, @no_rack, stripe, shard, rack)
  @shard_counts[stripe] += 1
}

pub fn Stripes.note_repairs(edit self, margin: Int, count: Int) {
  @waiting[margin] -= count
  if margin + 1 < @waiting.size { @waiting[margin + 1] += count }
}

// Returns whether that was one shard too many.
pub fn Stripes.lose_shard(edit self, stripe: Size, shard: Int) -> Bool {
  require stripe < @layout.stripe_count

  margin = Int(@shard_counts[stripe]) - @layout.code.data_shards
  if margin < 0 or @layout.rack(stripe, shard) >= @no_rack { return false }

  @layout.lose_shard(stripe, shard)
  proof one_shard_changes(old @layout, @layout, @no_rack, stripe, shard, nowhere)
  @shard_counts[stripe] -= 1
  if margin < @waiting.size { @waiting[margin] -= 1 }
  if margin > 0 { @waiting[margin - 1] += 1 }
  margin == 0
}

// Returns the stripes that this destroys.
pub fn Stripes.lose_rack(edit self, rack: Rack) -> List<Size> {
  @layout.lose_rack(rack)
  proof losing_fills_no_rack(old @layout, @layout, @no_rack, @most_held)
  (waiting, lost) = recount(@layout, edit @shard_counts[..@layout.stripe_count], @no_rack)
  @waiting = waiting
  lost
}

// Returns how many are waiting at each margin, and those lost since they were last counted, in
// order.
fn recount(layout: Layout, edit shard_counts: [u8], no_rack: u16) -> (List<Int>, List<Size>) {
  claim result.0.size == layout.code.parity_shards()
  proved require layout.has_room_for_racks(no_rack) and shard_counts.size == layout.stripe_count
  claim every stripe, count in shard_counts {
    count == shards_in(layout.racks_of(stripe, no_rack), no_rack)
  }

  var parts = List.filled(shard_counts.size.ceil_div(stripes_per_job), Recount {})
  parallel.each_index(parts.size, job => {
    parts[job] = recount_part(
      layout,
      job * stripes_per_job,
      edit shard_counts.chunk_up_to(job, stripes_per_job),
      no_rack,
    )
  })

  waiting = List.filled_by(layout.code.parity_shards(), margin => {
    parts.sum(part => part.by_count[layout.code.data_shards + margin])
  })

  (waiting, parts.flat_map(part => copy part.newly_lost))
}

simd fn recount_part(layout: Layout, first: Size, edit counts: [u8], no_rack: u16) -> Recount {
  spec is_valid =
    first + (old counts).size <= layout.stripe_count and layout.has_room_for_racks(no_rack)
  claim if is_valid {
    every at, count in counts {
      count == shards_in(layout.racks_of(first + at, no_rack), no_rack)
    }
  }

  simd512.enable()
  var found = Recount {}
  needed = layout.code.data_shards
  for at, edit count in counts {
    missing = lanes_in(layout.lanes(first + at, no_rack), no_rack)
    proof if is_valid {
      the_rest_are_present(layout.racks_of(first + at, no_rack), no_rack, missing)
    }

    left = lane_count - missing.count_ones()
    if left < needed and count >= needed { found.newly_lost.push(first + at) }
    count = u8(left)
  }

  for shards in needed..layout.code.width {
    wanted = u8(shards)
    found.by_count[shards] = counts.count(count => count == wanted)
  }

  found
}
