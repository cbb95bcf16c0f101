// Finds the stripes that have more shards in one rack than the limit allows.
import ./shared/cluster { Rack, nowhere }
import ./shared/layout { Layout }

const stripes_per_job = 1 << 15

// How many such stripes there are, the lowest of them, and its first rack that's over the limit.
pub data Crowding { count: Int, stripe: Size, rack: Rack, shards: Int }

// How many of a stripe's shards below `end` are in the rack.
spec fn held_in(layout: Layout, stripe: Int, rack: Int, end: Int) -> Int {
  claim result >= 0

  if end <= 0 { return 0 }
  held_in(layout, stripe, rack, end - 1)
    + Int(layout.slot(stripe * layout.code.width + end - 1) == rack)
}

spec fn is_over(layout: Layout, stripe: Int, rack: Rack) -> Bool {
  held_in(layout, stripe, rack, layout.code.width) > layout.rack_limit
}

spec fn is_crowded(layout: Layout, stripe: Int) -> Bool {
  any rack: Rack { is_over(layout, stripe, rack) }
}

pub fn find(layout: Layout, rack_count: Size) -> Crowding? {
  require layout.rack_limit >= 0

  claim (result is none)
    == every stripe in 0..layout.stripe_count { not is_crowded(layout, stripe) }
  claim if result is some(found) {
    found.count == range_list(0, layout.stripe_count).count(stripe => is_crowded(layout, stripe))
      and (every stripe in 0..found.stripe { not is_crowded(layout, stripe) })
      and is_over(layout, found.stripe, found.rack)
      and (every rack: Rack {
        rack >= found.rack or not is_over(layout, found.stripe, rack)
      })
      and found.shards == held_in(layout, found.stripe, found.rack, layout.code.width)
  }

  var crowded = List.filled(layout.stripe_count, false)
  crowded.parallel_chunks(stripes_per_job, (first, edit part) => {
    mark(layout, rack_count, first, edit part)
  })

  proof marks_are_counted(layout, crowded)
  stripe = try crowded.find(true)
  var held = List.filled(rack_count, u16(0))
  _ = count_shards(layout, stripe, edit held)
  rack = held.find_where(shards => shards > layout.rack_limit) else panic("the stripe is crowded")
  Crowding {
    count: crowded.count(is_marked => is_marked),
    stripe,
    rack: Rack(rack),
    shards: held[rack],
  }
}

fn mark(layout: Layout, rack_count: Size, first: Size, edit crowded: [Bool]) {
  require layout.rack_limit >= 0

  claim every at, is_marked in crowded { is_marked == is_crowded(layout, first + at) }

  var held = List.filled(rack_count, u16(0))
  for at in 0..crowded.size {
    crowded[at] = count_shards(layout, first + at, edit held) > layout.rack_limit
  }
}

// Sets the count for each of the stripe's racks, and returns the largest.
inline fn count_shards(layout: Layout, stripe: Size, edit held: [u16]) -> Int {
  claim every rack: Rack { held_in(layout, stripe, rack, layout.code.width) <= result }
  claim result == 0 or any rack: Rack { held_in(layout, stripe, rack, layout.code.width) == result }
  claim every rack, count in held {
    shards = held_in(layout, stripe, rack, layout.code.width)
    count == if rack < nowhere and shards > 0 { shards } else { (old held)[rack] }
  }

  for shard in 0..layout.code.width {
    invariant every rack, count in held {
      count
        == if rack < nowhere and held_in(layout, stripe, rack, shard) > 0 {
          0
        } else {
          (old held)[rack]
        }
    }

    rack = layout.rack(stripe, shard)
    if rack != nowhere { held[rack] = 0 }
  }

  var most = u16(0)
  for shard in 0..layout.code.width {
    invariant every rack, count in held {
      is_holder = rack < nowhere and held_in(layout, stripe, rack, layout.code.width) > 0
      count == if is_holder { held_in(layout, stripe, rack, shard) } else { (old held)[rack] }
    }

    invariant every rack: Rack { held_in(layout, stripe, rack, shard) <= most }
    invariant most == 0 or any rack: Rack { held_in(layout, stripe, rack, shard) == most }

    rack = layout.rack(stripe, shard)
    if rack == nowhere { continue }
    held[rack] += 1
    most = max(most, held[rack])
  }

  most
}

proof fn marks_are_counted(layout: Layout, crowded: [Bool]) {
  require every stripe, is_marked in crowded { is_marked == is_crowded(layout, stripe) }
  claim crowded.count(is_marked => is_marked)
    == range_list(0, crowded.size).count(stripe => is_crowded(layout, stripe))

  if crowded.size > 0 { marks_are_counted(layout, crowded[..crowded.size - 1]) }
}
