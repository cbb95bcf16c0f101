// Sets of small numbers, as a bit for each in a few words. Unlike a BitSet, they have a fixed size
// and own no memory, so an operation on two of them takes a few vector instructions.

pub spec fn is_in(set: [u64], number: Int) -> Bool {
  0 <= number < 64 * set.size and has_bit(set[number / 64], number % 64)
}

pub fn has(set: [u64], number: Size) -> Bool {
  claim result == is_in(set, number)

  (set[number / 64] >> (number % 64)) & 1 == 1
}

pub inline fn mark(edit set: [u64], number: Size, is_member: Bool) {
  claim is_in(set, number) == is_member
  claim every other: Int {
    other == number or is_in(set, other) == is_in(old set, other)
  }

  bit = u64(1) << (number % 64)
  set[number / 64] = (set[number / 64] & ~bit) | (if is_member { bit } else { 0 })
}

pub inline fn is_empty<n>(set: [u64; n]) -> Bool {
  claim if result {
    every number: Int { not is_in(set, number) }
  }

  var bits = u64(0)
  for word in 0..n { bits |= set[word] }
  bits == 0
}

pub inline fn count(set: [u64]) -> Int { set.sum(bits => bits.count_ones()) }

pub inline fn is_subset<n>(a: [u64; n], b: [u64; n]) -> Bool { is_empty(only_in_first(a, b)) }

pub inline fn in_both<n>(a: [u64; n], b: [u64; n]) -> [u64; n] {
  claim every number: Int {
    is_in(result, number) == (is_in(a, number) and is_in(b, number))
  }

  var both = a
  for word in 0..n { both[word] &= b[word] }
  both
}

pub inline fn in_either<n>(a: [u64; n], b: [u64; n]) -> [u64; n] {
  claim every number: Int {
    is_in(result, number) == (is_in(a, number) or is_in(b, number))
  }

  var either = a
  for word in 0..n { either[word] |= b[word] }
  either
}

pub inline fn only_in_first<n>(a: [u64; n], b: [u64; n]) -> [u64; n] {
  claim every number: Int {
    is_in(result, number) == (is_in(a, number) and not is_in(b, number))
  }

  var rest = a
  for word in 0..n { rest[word] &= ~b[word] }
  rest
}

pub fn first_from<n>(set: [u64; n], start: Size) -> Size? {
  claim if result is some(number) { number >= start and is_in(set, number) }
  claim every number: Int {
    if number >= start and is_in(set, number) { result is some(first) and first <= number }
  }

  var ahead = u64.max_value() <<% (start % 64)
  for word in start / 64..n {
    invariant every k in 0..64 { has_bit(ahead, k) == (word * 64 + k >= start) }

    left = set[word] & ahead
    if left != 0 { return word * 64 + left.trailing_zeros() }
    ahead = u64.max_value()
  }

  none
}

// This is for a loop that takes a word's bits from the lowest up, by `word &= word - 1`.
pub proof fn lowest_bit(word: u64) {
  require word != 0

  spec (lowest, rest) = (word.trailing_zeros(), word & (word -% 1))
  claim lowest < 64 and has_bit(word, lowest) and rest.trailing_zeros() > lowest
  claim every k in 0..64 { k >= lowest or not has_bit(word, k) }
  claim every k in 0..64 { has_bit(rest, k) == (has_bit(word, k) and k != lowest) }
  claim every k in 0..64 { k >= rest.trailing_zeros() or not has_bit(rest, k) }
}
