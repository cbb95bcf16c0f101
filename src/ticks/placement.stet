// Where each stripe's shards are. This takes two bytes and a bit for each shard, and two more bytes
// once any is away.

part proofs/placement

import bitset { BitSet }
import ../shared/cluster { Code, Rack, nowhere }
import ../shared/layout { Layout }

pub type Placement {
  pub readonly code: Code,
  pub readonly rack_limit: Int,
  pub readonly stripe_count: Size = 0,
  // The rack of every shard, or `nowhere` if it's missing or away, one stripe after another.
  slots: List<u16> = [],
  // The same, but with the racks of the away shards too. It's empty until there have been some.
  slots_with_away: List<u16> = [],
  // The slots whose shards are being rebuilt in this tick.
  arriving: BitSet = BitSet.new(),
}
  claim @slots.size == @stripe_count * @code.width
  claim @slots_with_away.size == 0
    or @slots_with_away.size == @slots.size
      and every slot, rack in @slots { rack == nowhere or rack == @slots_with_away[slot] }

// All that matters about a stripe to whether a repair of it can start.
pub spec data Shards {
  data_shards: Int,
  rack_limit: Int,
  // The rack of each shard, or `nowhere` if it's missing or away.
  online_racks: List<u16>,
  // The same, but with `nowhere` for each shard that's still arriving.
  readable: List<u16>,
  // The same as `online_racks`, but with the rack of each shard that's away.
  racks_with_away: List<u16>,
}

pub spec fn Shards.settled(self) -> Shards { Shards { ..self, readable: @online_racks } }

pub spec fn Shards.margin(self) -> Int {
  @online_racks.count(rack => rack != nowhere) - @data_shards
}

pub spec fn Shards.needs_repair(self) -> Bool { 0 <= @margin() < @online_racks.size - @data_shards }

pub spec fn Shards.is_lost(self) -> Bool {
  @racks_with_away.count(rack => rack != nowhere) < @data_shards
}

pub spec fn Shards.is_sound(self) -> Bool {
  @readable.size == @online_racks.size
    and every shard, rack in @readable { rack == nowhere or rack == @online_racks[shard] }
}

pub spec fn Placement.has_arriving(self, slot: Int) -> Bool {
  0 <= slot < 1 << 62 and @arriving.has(slot)
}

pub spec fn Placement.shards(self, stripe: Int) -> Shards {
  opaque

  claim result.is_sound()
    and result.data_shards == @code.data_shards
    and result.rack_limit == @rack_limit
  claim result.online_racks == @slots_of(stripe) and result.online_racks.size == @code.width
  claim result.racks_with_away == @slots_with_away_of(stripe)
    and result.racks_with_away.size == @code.width
  claim every shard, rack in result.readable {
    rack
      == if @has_arriving(stripe * @code.width + shard) {
        nowhere
      } else {
        result.online_racks[shard]
      }
  }

  (racks, first) = (@slots_of(stripe), stripe * @code.width)
  Shards {
    data_shards: @code.data_shards,
    rack_limit: @rack_limit,
    online_racks: racks,
    readable: range_list(0, @code.width).map(shard => {
      if @has_arriving(first + shard) { nowhere } else { racks.get(shard) else nowhere }
    }),
    racks_with_away: @slots_with_away_of(stripe),
  }
}

pub fn Placement.new(code: Code, rack_limit: Int) -> Placement { Placement { code, rack_limit } }

// `slots` has the racks of one stripe after another.
pub fn Placement.of(code: Code, rack_limit: Int, take slots: List<u16>) -> Placement {
  require slots.size % code.width == 0

  claim every slot: Int { not result.has_arriving(slot) }
  claim result.has_none_away()

  Placement { code, rack_limit, stripe_count: slots.size / code.width, slots }
}

pub fn Placement.from_layout(take layout: Layout) -> Placement {
  claim every slot: Int { not result.has_arriving(slot) }
  claim result.has_none_away()

  (code, rack_limit) = (layout.code, layout.rack_limit)
  Placement.of(code, rack_limit, layout.into_slots())
}

pub fn Placement.add_stripe(edit self, racks: [u16]) {
  require racks.size == @code.width and @slots_with_away.is_empty()

  @slots.extend(racks)
  @stripe_count += 1
}

// Returns the rack of each of a stripe's shards, including those that are being rebuilt. One that's
// away is no more use to a repair than one that's missing, so both are `nowhere`.
pub fn Placement.online_racks(self, stripe: Int) -> [u16] {
  claim 0 <= stripe < @stripe_count and result == @slots_of(stripe)

  @slots[stripe * @code.width..(stripe + 1) * @code.width]
}

// Starts to load a stripe's racks into the cache. They may straddle two of its lines.
pub inline fn Placement.prefetch(self, stripe: Int) {
  @slots.prefetch(stripe * @code.width)
  @slots.prefetch((stripe + 1) * @code.width - 1)
}

// This is like `online_racks`, but only a missing shard is `nowhere`.
pub fn Placement.racks_with_away(self, stripe: Int) -> [u16] {
  claim 0 <= stripe < @stripe_count and result == @slots_with_away_of(stripe)

  @all_racks_with_away()[stripe * @code.width..(stripe + 1) * @code.width]
}

fn Placement.all_racks_with_away(self) -> [u16] {
  if @slots_with_away.is_empty() { @slots } else { @slots_with_away }
}

// Whether too few of a stripe's shards exist, counting those that are away.
pub fn Placement.is_lost(self, stripe: Int) -> Bool {
  claim 0 <= stripe < @stripe_count and result == @shards(stripe).is_lost()
  claim if result { @shards(stripe).margin() < 0 }

  @racks_with_away(stripe).count(rack => rack != nowhere) < @code.data_shards
}

// Returns how many more shards a stripe can do without. Below 0, it's lost or unavailable.
pub fn Placement.margin(self, stripe: Int) -> Int {
  claim 0 <= stripe < @stripe_count and result == @shards(stripe).margin()

  @online_racks(stripe).count(rack => rack != nowhere) - @code.data_shards
}

// Whether a stripe lacks a shard, and has enough left to rebuild it.
pub fn Placement.needs_repair(self, stripe: Int) -> Bool {
  0 <= @margin(stripe) < @code.parity_shards()
}

// A shard that's being rebuilt takes up room in its rack, but can't be read yet.
pub fn Placement.is_arriving(self, stripe: Int, shard: Int) -> Bool {
  @arriving.has(stripe * @code.width + shard)
}

// Starts to rebuild a missing or away shard in a rack, and writes off any old copy. Nothing else
// gives a rack a shard of an existing stripe.
pub fn Placement.place(edit self, stripe: Int, shard: Int, rack: Rack) {
  require @online_racks(stripe)[shard] == nowhere
  proved require @online_racks(stripe).count(holder => holder == rack) < @rack_limit

  // The shard goes where it was sent, and that rack is still within the limit.
  claim @online_racks(stripe)[shard] == rack
  claim @online_racks(stripe).count(holder => holder == rack) <= old @rack_limit

  // No shard that existed, of this stripe or any other, is overwritten or moved.
  claim @slots.size == (old @slots).size
  claim every slot, holder in old @slots { holder == nowhere or @slots[slot] == holder }

  claim @differs_only_at(stripe, old self) and 0 <= stripe < @stripe_count
  claim @shards(stripe).has_moved_one((old self).shards(stripe), shard, rack)
  claim @shards(stripe).margin() == (old self).shards(stripe).margin() + 1
  claim every slot: Int {
    if @has_arriving(slot) {
      (old self).has_arriving(slot) or slot == stripe * @code.width + shard
    }
  }

  slot = stripe * @code.width + shard
  @set(slot, rack)
  @arriving.add(slot)
  proof one_slot_changes(old self, self, stripe, shard)
}

pub fn Placement.finish_arrival(edit self, stripe: Int, shard: Int) {
  claim every other in 0..@stripe_count {
    @shards(other).online_racks == (old self).shards(other).online_racks
      and @shards(other).racks_with_away == (old self).shards(other).racks_with_away
  }

  claim every slot: Int {
    @has_arriving(slot) == ((old self).has_arriving(slot) and slot != stripe * @code.width + shard)
  }

  @arriving.remove(stripe * @code.width + shard)
}

pub fn Placement.lose_shard(edit self, stripe: Int, shard: Int) {
  require 0 <= shard < @code.width

  claim @differs_only_at(stripe, old self)
  claim @shards(stripe).has_moved_one((old self).shards(stripe), shard, nowhere)
  claim every slot: Int { @has_arriving(slot) == (old self).has_arriving(slot) }

  @set(stripe * @code.width + shard, nowhere)
}

fn Placement.set(edit self, slot: Int, rack: u16) {
  @slots[slot] = rack
  if not @slots_with_away.is_empty() { @slots_with_away[slot] = rack }
}

// Marks just those of a stripe's shards as away whose racks are offline.
pub fn Placement.mark_away(edit self, stripe: Int, is_offline: fn(u16) -> Bool) {
  // No shard is lost or gained.
  claim @shards(stripe).racks_with_away == (old self).shards(stripe).racks_with_away
  claim every shard, holder in @shards(stripe).racks_with_away {
    @shards(stripe).online_racks[shard] == if is_offline(holder) { nowhere } else { holder }
  }

  claim @differs_only_at(stripe, old self)
  claim every slot: Int { @has_arriving(slot) == (old self).has_arriving(slot) }

  if @slots_with_away.is_empty() { @slots_with_away = @slots }
  for slot in stripe * @code.width..(stripe + 1) * @code.width {
    invariant @slots.size == (old @slots).size and every other, rack in @slots {
      rack
        == if stripe * @code.width <= other < slot {
          if is_offline(@slots_with_away[other]) { nowhere } else { @slots_with_away[other] }
        } else {
          (old @slots)[other]
        }
    }

    holder = @slots_with_away[slot]
    @slots[slot] = if is_offline(holder) { nowhere } else { holder }
  }
}

// Returns the first stripe, from `start` on, that has a shard in the rack, away or not.
pub fn Placement.next_stripe_in(self, rack: Rack, start: Int) -> Int? {
  claim every stripe in start..(result else @stripe_count) {
    not @shards(stripe).racks_with_away.has(rack)
  }

  offset = try @all_racks_with_away()[start * @code.width..].find(rack)
  start + offset / @code.width
}

// Adds every stripe that has a shard in the rack to the set.
pub fn Placement.collect_stripes_in(self, rack: Rack, edit stripes: BitSet) {
  claim every stripe in 0..@stripe_count {
    if @shards(stripe).racks_with_away.has(rack) or (old stripes).has(stripe) {
      stripes.has(stripe)
    }
  }

  var start = 0
  while @next_stripe_in(rack, start) is some(stripe) {
    invariant every other in 0..@stripe_count {
      if other < start and @shards(other).racks_with_away.has(rack) or (old stripes).has(other) {
        stripes.has(other)
      }
    }

    stripes.add(stripe)
    start = stripe + 1
  }
}
