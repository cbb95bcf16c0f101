// Groups the stripes that have as many shards as each other in every rack. If the first of such a
// cohort can't start then none of them can, so only the first has to be tried. That keeps a tick
// short in a cluster with few racks or few placement groups, where the cohorts are large.
import sorted { SortedSet }
import ./placement { Placement }

// A key is a hash of a stripe's racks in the high bits, and its number in the low bits, so a
// cohort's stripes are neighbors, in order. A stripe is only said to follow the one before it once
// their racks have been compared, so a collision just splits a cohort.
pub type Cohorts { keys: SortedSet<u64> = SortedSet.new(), stripe_mask: u64 }

pub fn Cohorts.new(stripe_count: Size) -> Cohorts {
  Cohorts { stripe_mask: (u64(1) << u64(stripe_count).bit_width()) - 1 }
}

// Calls `mark` to say whether this stripe leads its cohort, and whether the next one still does.
pub fn Cohorts.add(edit self, placement: Placement, stripe: Size, mark: fn(Size, Bool)) {
  key = @key(placement, stripe)
  if not @keys.add(key) { return }
  if @before(key) is some(earlier) { mark(stripe, not is_alike(placement, earlier, stripe)) }
  if @after(key) is some(later) { mark(later, not is_alike(placement, stripe, later)) }
}

// Returns the stripe that may have followed this one. Call it before the stripe's racks change.
pub fn Cohorts.remove(edit self, placement: Placement, stripe: Size) -> Size? {
  key = @key(placement, stripe)
  if @keys.remove(key) { @after(key) } else { none }
}

// The racks' hashes are added up, so that their order doesn't matter.
fn Cohorts.key(self, placement: Placement, stripe: Size) -> u64 {
  var hash = u64(0)
  for rack in placement.racks(stripe) {
    spread = (u64(rack) + 1) *% 0x9E37_79B9_7F4A_7C15
    hash = hash +% ((spread ^ (spread >> 32)) *% 0xD6E8_FEB8_6659_FD93)
  }

  (hash & ~@stripe_mask) | u64(stripe)
}

// These return the nearest stripe that has the same hash.
fn Cohorts.before(self, key: u64) -> Size? {
  @stripe_if_same_hash(try @keys.iter().less_than(key).descending().first(), key)
}

fn Cohorts.after(self, key: u64) -> Size? {
  @stripe_if_same_hash(try @keys.iter().greater_than(key).first(), key)
}

fn Cohorts.stripe_if_same_hash(self, neighbor: u64, key: u64) -> Size? {
  if neighbor ^ key <= @stripe_mask { Size(neighbor & @stripe_mask) } else { none }
}

fn is_alike(placement: Placement, a: Size, b: Size) -> Bool {
  placement.racks(a).sorted() == placement.racks(b).sorted()
}
