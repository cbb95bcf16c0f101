// Counts lanes, for claims and proofs. Nothing here is built into the program.
import ../shared/vectors { lane_count }

pub spec fn count_lanes(test: fn(Int) -> Bool) -> Int { count_below(lane_count, test) }

pub spec fn count_below(end: Int, test: fn(Int) -> Bool) -> Int { range_list(0, end).count(test) }

pub proof fn counts_agree(a: fn(Int) -> Bool, b: fn(Int) -> Bool) {
  require every k in 0..lane_count { a(k) == b(k) }
  claim count_lanes(a) == count_lanes(b)
}

pub proof fn count_grows(narrow: fn(Int) -> Bool, wide: fn(Int) -> Bool) {
  require every k in 0..lane_count {
    if narrow(k) { wide(k) }
  }

  claim count_lanes(narrow) <= count_lanes(wide)
}

pub proof fn counts_add(a: fn(Int) -> Bool, b: fn(Int) -> Bool, both: fn(Int) -> Bool) {
  require every k in 0..lane_count { Int(a(k)) + Int(b(k)) == Int(both(k)) }
  claim count_lanes(a) + count_lanes(b) == count_lanes(both)
}

proof fn ones_are_counted(mask: u16) {
  claim mask.count_ones() == count_lanes(k => has_bit(mask, k))
}

pub proof fn ones_count(mask: u16, test: fn(Int) -> Bool) {
  require every k in 0..lane_count { has_bit(mask, k) == test(k) }
  claim mask.count_ones() == count_lanes(test)

  ones_are_counted(mask)
  counts_agree(k => has_bit(mask, k), test)
}

pub proof fn lowest_bit(mask: u16) {
  require mask != 0
  claim mask.trailing_zeros() < lane_count and has_bit(mask, mask.trailing_zeros())
  claim every k in 0..16 {
    if k < mask.trailing_zeros() { not has_bit(mask, k) }
  }

  claim every k in 0..16 {
    has_bit(mask & (mask - 1), k) == (has_bit(mask, k) and k != mask.trailing_zeros())
  }
}

pub proof fn count_loses(lane: Int, before: fn(Int) -> Bool, after: fn(Int) -> Bool) {
  require 0 <= lane < lane_count, every k in 0..lane_count { after(k) == (before(k) and k != lane) }
  claim count_lanes(after) == count_lanes(before) - Int(before(lane))

  count_differs_at(range_list(0, lane_count), lane, before, after)
}

pub proof fn count_grows_by(lane: Int, narrow: fn(Int) -> Bool, wide: fn(Int) -> Bool) {
  require 0 <= lane < lane_count, wide(lane), not narrow(lane)
  require every k in 0..lane_count {
    if narrow(k) { wide(k) }
  }

  claim count_lanes(narrow) < count_lanes(wide)

  count_loses(lane, wide, k => wide(k) and k != lane)
}

// No two of the lanes that pass the test have the same value.
pub spec fn are_distinct(test: fn(Int) -> Bool, value: fn(Int) -> Int) -> Bool {
  every k in 0..lane_count {
    every j in 0..k { not (test(j) and test(k) and value(j) == value(k)) }
  }
}

proof fn one_has_the_value(test: fn(Int) -> Bool, value: fn(Int) -> Int, wanted: Int) {
  require are_distinct(test, value)
  claim count_lanes(k => test(k) and value(k) <= wanted)
    == count_lanes(k => test(k) and value(k) < wanted)
      + Int(any k in 0..lane_count { test(k) and value(k) == wanted })
}

pub spec fn values_below(end: Int, test: fn(Int) -> Bool, value: fn(Int) -> Int) -> Int {
  count_lanes(k => test(k) and value(k) < end)
}

proof fn next_value(test: fn(Int) -> Bool, value: fn(Int) -> Int, end: Int) {
  require are_distinct(test, value)
  claim values_below(end + 1, test, value)
    == values_below(end, test, value) + Int(any k in 0..lane_count { test(k) and value(k) == end })

  one_has_the_value(test, value, end)
}

// Counting the values that are taken is the same as counting the lanes that take them.
pub proof fn values_count(
  end: Int,
  test: fn(Int) -> Bool,
  value: fn(Int) -> Int,
  is_taken: fn(Int) -> Bool,
) {
  require end >= 0,
    are_distinct(test, value),
    every k in 0..lane_count { not test(k) or value(k) >= 0 }
  require every v in 0..end {
    is_taken(v) == any k in 0..lane_count { test(k) and value(k) == v }
  }

  claim count_below(end, is_taken) == values_below(end, test, value)

  if end > 0 {
    values_count(end - 1, test, value, is_taken)
    next_value(test, value, end - 1)
  }
}

proof fn pigeonholes(low: Int, high: Int, test: fn(Int) -> Bool, value: fn(Int) -> Int) {
  require low <= high, are_distinct(test, value)
  decreases high - low
  claim values_below(high, test, value) - values_below(low, test, value) <= high - low

  if low < high {
    pigeonholes(low, high - 1, test, value)
    next_value(test, value, high - 1)
  }
}

// If n lanes have different values below n, then they have each of them.
pub proof fn values_leave_no_gap(end: Int, test: fn(Int) -> Bool, value: fn(Int) -> Int) {
  require 0 <= end <= count_lanes(test), are_distinct(test, value)
  require every k in 0..lane_count { not test(k) or 0 <= value(k) < count_lanes(test) }
  claim values_below(end, test, value) == end

  total = count_lanes(test)
  pigeonholes(0, end, test, value)
  pigeonholes(end, total, test, value)
}

pub proof fn counts_differ(
  a: fn(Int) -> Bool,
  b: fn(Int) -> Bool,
  only_a: fn(Int) -> Bool,
  only_b: fn(Int) -> Bool,
) {
  require every k in 0..lane_count {
    only_a(k) == (a(k) and not b(k)) and only_b(k) == (b(k) and not a(k))
  }

  claim count_lanes(a) - count_lanes(b) == count_lanes(only_a) - count_lanes(only_b)
}

pub proof fn count_is_covered(whole: fn(Int) -> Bool, a: fn(Int) -> Bool, b: fn(Int) -> Bool) {
  require every k in 0..lane_count { not whole(k) or a(k) or b(k) }
  claim count_lanes(whole) <= count_lanes(a) + count_lanes(b)
}

// A list of different numbers that pass a test is no longer than their count.
pub proof fn list_fits_count(items: [Int], end: Int, test: fn(Int) -> Bool) {
  require items.all_distinct(item => item), every item in items { 0 <= item < end and test(item) }
  claim items.size <= count_below(end, test)

  passing = range_list(0, end).filter(test)
  prove every item in items { passing.has(item) } by {
    prove range_list(0, end)[item] == item and range_list(0, end).has(item)
  }

  pigeonhole(items, item => item, passing)
}

// States a rule that has to hold partway through a function.
pub proof fn holds(rule: Bool) {
  require rule
  claim rule
}
