// Groups the stripes that have as many shards as each other in every rack. If the first of such a
// cohort can't start then none of them can, so only the first has to be tried. That keeps a tick
// short in a cluster with few racks or few placement groups, where the cohorts are large.

part proofs/cohorts

import sorted { SortedMap }
import ../shared/cluster { max_width }
import ./placement { Placement }

// A key is a hash of a stripe's racks in the high bits, and its number in the low bits, so a
// cohort's stripes are neighbors, in order. A stripe is only said to follow the one before it once
// their racks have been compared, so a collision just splits a cohort.
pub type Cohorts { keys: SortedMap<u64, ()> = SortedMap.new(), stripe_mask: u64 }
  claim @keys.is_valid() and @stripe_mask & (@stripe_mask +% 1) == 0

pub fn Cohorts.new(stripe_count: Size) -> Cohorts {
  claim result.has_room_for(stripe_count) and every key: u64 { not result.has(key) }

  Cohorts { stripe_mask: (u64(1) << u64(stripe_count).bit_width()) - 1 }
}

// Calls `mark` to say whether this stripe leads its cohort, and whether the next one still does.
pub inline fn Cohorts.add(edit self, placement: Placement, stripe: Size, mark: fn(Size, Bool)) {
  key = @key(placement.online_racks(stripe), stripe)
  if not @insert(key) { return }
  if @before(key) is some(earlier) { mark(stripe, not is_alike(placement, earlier, stripe)) }
  if @after(key) is some(later) { mark(later, not is_alike(placement, stripe, later)) }
}

// Returns the stripe that may have followed this one. Call it before the stripe's racks change.
pub inline fn Cohorts.remove(edit self, placement: Placement, stripe: Size) -> Size? {
  key = @key(placement.online_racks(stripe), stripe)
  if @delete(key) { @after(key) } else { none }
}

fn Cohorts.insert(edit self, key: u64) -> Bool {
  claim result == (not (old self).has(key)) and @stripe_mask == old @stripe_mask
  claim every other: u64 { @has(other) == (other == key or (old self).has(other)) }

  @keys.put(key, ()) is none
}

fn Cohorts.delete(edit self, key: u64) -> Bool {
  claim result == (old self).has(key) and @stripe_mask == old @stripe_mask
  claim every other: u64 { @has(other) == (other != key and (old self).has(other)) }

  @keys.remove(key) is not none
}

fn Cohorts.key(self, racks: [u16], stripe: Size) -> u64 {
  claim if racks.size <= max_width { result == @key_of(racks, stripe) }

  (hash_of(racks) & ~@stripe_mask) | u64(stripe)
}

// The racks' hashes are added up, so that their order doesn't matter.
fn hash_of(racks: [u16]) -> u64 {
  var hash = u64(0)
  for rack in racks {
    spread = (u64(rack) + 1) *% 0x9E37_79B9_7F4A_7C15
    hash = hash +% ((spread ^ (spread >> 32)) *% 0xD6E8_FEB8_6659_FD93)
  }

  hash
}

// These return the nearest stripe that has the same hash.
fn Cohorts.before(self, key: u64) -> Size? {
  claim if result is some(stripe) {
    any earlier: u64 {
      @has(earlier) and @are_neighbors(earlier, key) and @stripe_of(earlier) == stripe
    }
  }

  @stripe_if_same_hash(try @key_before(key), key)
}

fn Cohorts.after(self, key: u64) -> Size? {
  claim if result is some(stripe) {
    any later: u64 {
      @has(later) and @are_neighbors(key, later) and @stripe_of(later) == stripe
    }
  }

  claim every later: u64 {
    if @has(later) and @are_neighbors(key, later) {
      result is some(stripe) and @stripe_of(later) == stripe
    }
  }

  @stripe_if_same_hash(try @key_after(key), key)
}

fn Cohorts.key_before(self, key: u64) -> u64? {
  claim if result is some(found) { @has(found) and found < key }
  claim every other: u64 {
    if @has(other) and other < key { result is some(found) and other <= found }
  }

  @keys.iter().less_than(key).descending().first()?.key
}

fn Cohorts.key_after(self, key: u64) -> u64? {
  claim if result is some(found) { @has(found) and found > key }
  claim every other: u64 {
    if @has(other) and other > key { result is some(found) and other >= found }
  }

  @keys.iter().greater_than(key).first()?.key
}

fn Cohorts.stripe_if_same_hash(self, neighbor: u64, key: u64) -> Size? {
  claim (result is not none) == (@hash_part(neighbor) == @hash_part(key))
  claim if result is some(stripe) { stripe == @stripe_of(neighbor) }

  if neighbor ^ key <= @stripe_mask { Size(neighbor & @stripe_mask) } else { none }
}

fn is_alike(placement: Placement, a: Size, b: Size) -> Bool {
  claim if result {
    is_permutation(placement.online_racks(a), placement.online_racks(b))
  }

  placement.online_racks(a).sorted() == placement.online_racks(b).sorted()
}
