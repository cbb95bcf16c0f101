part of cohorts

pub spec fn Cohorts.has(self, key: u64) -> Bool { @keys.has(key) }

pub spec fn Cohorts.has_room_for(self, stripe_count: Int) -> Bool { stripe_count <= @stripe_mask }

pub spec fn Cohorts.stripe_of(self, key: u64) -> Int { low_part(key, @stripe_mask) }

spec fn low_part(key: u64, mask: u64) -> Int {
  opaque

  claim 0 <= result <= key

  Int(key & mask)
}

pub spec fn Cohorts.hash_part(self, key: u64) -> Int { key - @stripe_of(key) }

pub spec fn Cohorts.key_of(self, racks: [u16], stripe: Int) -> u64 {
  key_for(racks, stripe, @stripe_mask)
}

spec fn key_for(racks: [u16], stripe: Int, mask: u64) -> u64 {
  opaque

  claim if 0 <= stripe <= mask and mask & (mask +% 1) == 0 { low_part(result, mask) == stripe }

  hash = if racks.size <= max_width { hash_of(racks) } else { 0 }
  unfold low_part((hash & ~mask) | u64.wrap(stripe), mask)
  (hash & ~mask) | u64.wrap(stripe)
}

pub proof fn hashes_ascend(cohorts: Cohorts) {
  claim every a: u64 {
    every b: u64 { a > b or cohorts.hash_part(a) <= cohorts.hash_part(b) }
  }
}

// They have the same hash, and no key is between them.
pub spec fn Cohorts.are_neighbors(self, earlier: u64, later: u64) -> Bool {
  earlier < later
    and @hash_part(earlier) == @hash_part(later)
    and every key: u64 { not (@has(key) and earlier < key < later) }
}
