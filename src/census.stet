// Counts the stripes at each margin, whether or not they're waiting for a repair.
import ./placement { Code }

// Lost stripes are left out.
pub type Census {
  // This is the margin of a stripe whose shards are all away.
  pub readonly lowest_margin: Int,
  // From the lowest margin up to that of a whole stripe.
  counts: List<Int>,
}

pub fn Census.new(code: Code) -> Census {
  Census { lowest_margin: -code.data_shards, counts: List.filled(code.width + 1, 0) }
}

pub fn Census.add(edit self, margin: Int) { @counts[margin - @lowest_margin] += 1 }

pub fn Census.remove(edit self, margin: Int) { @counts[margin - @lowest_margin] -= 1 }

// Returns how many stripes have a missing or away shard, at each margin from the lowest.
pub fn Census.at_risk(self) -> List<Int> { copy @counts[..@counts.size - 1] }
