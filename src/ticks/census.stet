// Counts the stripes at each margin, whether or not they're waiting for a repair, and notices those
// that become unavailable.
import bitset { BitSet }
import ../shared/cluster { Code }

// Lost stripes are left out.
pub type Census {
  // This is the margin of a stripe whose shards are all away.
  pub readonly lowest_margin: Int,
  // From the lowest margin up to that of a whole stripe.
  counts: List<Int>,
  // The stripes that have become unavailable since the last tick, and those that have ceased to be.
  newly_unavailable: BitSet = BitSet.new(),
  formerly_unavailable: BitSet = BitSet.new(),
}

pub fn Census.new(code: Code) -> Census {
  Census { lowest_margin: -code.data_shards, counts: List.filled(code.width + 1, 0) }
}

pub fn Census.add(edit self, stripe: Size, margin: Int) {
  @counts[margin - @lowest_margin] += 1
  if margin < 0 and not @formerly_unavailable.remove(stripe) { @newly_unavailable.add(stripe) }
}

pub fn Census.remove(edit self, stripe: Size, margin: Int) {
  @counts[margin - @lowest_margin] -= 1
  if margin < 0 and not @newly_unavailable.remove(stripe) { @formerly_unavailable.add(stripe) }
}

// Returns the stripes that are unavailable now, and weren't at the last call.
pub fn Census.take_newly_unavailable(edit self) -> BitSet {
  @formerly_unavailable = BitSet.new()
  replace(edit @newly_unavailable, BitSet.new())
}

// Returns how many stripes have a missing or away shard, at each margin from the lowest.
pub fn Census.at_risk(self) -> List<Int> { copy @counts[..@counts.size - 1] }
