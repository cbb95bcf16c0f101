// Counts lanes, for claims and proofs. Nothing here is built into the program.
import ./frames { lane_count }

pub spec fn count_lanes(test: fn(Int) -> Bool) -> Int { count_below(lane_count, test) }

pub spec fn count_below(end: Int, test: fn(Int) -> Bool) -> Int { range_list(0, end).count(test) }

pub proof fn counts_agree(a: fn(Int) -> Bool, b: fn(Int) -> Bool) {
  require every k in 0..lane_count { a(k) == b(k) }
  claim count_lanes(a) == count_lanes(b)
}

pub proof fn count_grows(narrow: fn(Int) -> Bool, wide: fn(Int) -> Bool) {
  require every k in 0..lane_count {
    if narrow(k) { wide(k) }
  }

  claim count_lanes(narrow) <= count_lanes(wide)
}

pub proof fn counts_add(a: fn(Int) -> Bool, b: fn(Int) -> Bool, both: fn(Int) -> Bool) {
  require every k in 0..lane_count { Int(a(k)) + Int(b(k)) == Int(both(k)) }
  claim count_lanes(a) + count_lanes(b) == count_lanes(both)

  counts_add_below(lane_count, a, b, both)
}

proof fn counts_add_below(end: Int, a: fn(Int) -> Bool, b: fn(Int) -> Bool, both: fn(Int) -> Bool) {
  require 0 <= end <= lane_count, every k in 0..lane_count { Int(a(k)) + Int(b(k)) == Int(both(k)) }
  claim count_below(end, a) + count_below(end, b) == count_below(end, both)

  if end > 0 { counts_add_below(end - 1, a, b, both) }
}

proof fn ones_are_counted(mask: u16) {
  claim mask.count_ones() == count_lanes(k => has_bit(mask, k))
}

pub proof fn ones_count(mask: u16, test: fn(Int) -> Bool) {
  require every k in 0..lane_count { has_bit(mask, k) == test(k) }
  claim mask.count_ones() == count_lanes(test)

  ones_are_counted(mask)
  counts_agree(k => has_bit(mask, k), test)
}

pub proof fn lowest_bit(mask: u16) {
  require mask != 0
  claim mask.trailing_zeros() < lane_count and has_bit(mask, mask.trailing_zeros())
  claim every k in 0..16 {
    if k < mask.trailing_zeros() { not has_bit(mask, k) }
  }

  claim every k in 0..16 {
    has_bit(mask & (mask - 1), k) == (has_bit(mask, k) and k != mask.trailing_zeros())
  }
}

pub proof fn count_loses(lane: Int, before: fn(Int) -> Bool, after: fn(Int) -> Bool) {
  require 0 <= lane < lane_count, every k in 0..lane_count { after(k) == (before(k) and k != lane) }
  claim count_lanes(after) == count_lanes(before) - Int(before(lane))
}
