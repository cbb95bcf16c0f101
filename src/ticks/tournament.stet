// Finds the rack with the highest score without looking at them all. The lowest number wins a tie.

part proofs/tournament

import ../shared/cluster { Rack, nowhere }

const absent = -1

// A binary tree in a list. Node 1 is the root, node n has the children 2n and 2n + 1, and the
// second half of the list has a leaf for each rack. A node holds the largest entry below it.
pub type Tournament { nodes: List<Int> }
  claim @nodes.size >= 2 and @nodes.size % 2 == 0
  claim every node in 1..@nodes.size { is_in_order_at(@nodes, node) }

pub spec fn Tournament.rack_count(self) -> Int { @nodes.size / 2 }

pub spec fn Tournament.score(self, rack: Rack) -> Int? {
  leaf = @nodes.size / 2 + rack
  if leaf < @nodes.size and @nodes[leaf] != absent { @nodes[leaf] / 65536 } else { none }
}

// An entry has the score above the rack's number, which is inverted so that lower numbers win.
fn entry_for(rack: Rack, score: u32) -> Int {
  claim result >= 0 and result / 65536 == score and rack_of(result) == rack

  (Int(score) << 16) | Int(nowhere - rack)
}

fn rack_of(entry: Int) -> Rack { Rack(nowhere - u16.wrap(entry)) }

pub fn Tournament.new(rack_count: Size) -> Tournament {
  claim result.rack_count() == max(rack_count, 1)
  claim every rack: Rack { result.score(rack) is none }

  Tournament { nodes: List.filled(2 * max(rack_count, 1), absent) }
}

// A rack with no score is left out.
pub fn Tournament.set(edit self, rack: Rack, score: u32?) {
  claim every other: Rack { other == rack or @score(other) == (old self).score(other) }
  claim if score is some(points) { @score(rack) == Int(points) }
  claim if score is none { @score(rack) is none }

  var node = @nodes.size / 2 + rack
  @nodes[node] = if score is some(points) { entry_for(rack, points) } else { absent }
  while node > 1 {
    invariant every other in 1..@nodes.size { other == node / 2 or is_in_order_at(@nodes, other) }

    node /= 2
    @nodes[node] = max(@nodes[2 * node], @nodes[2 * node + 1])
  }
}

pub fn Tournament.best(self, is_allowed: fn(Rack) -> Bool) -> Rack? {
  claim if result is some(best) { @score(best) is not none }
  claim every rack: Rack {
    if @score(rack) is some(points) and is_allowed(rack) {
      result is some(best) and is_allowed(best) and @score(best) is some(most) and most >= points
    }
  } by {
    is_below_the_root(@nodes.size / 2 + rack)
  }

  entry = @best_below(1, is_allowed)
  if entry == absent { none } else { rack_of(entry) }
}

fn Tournament.best_below(self, node: Int, is_allowed: fn(Rack) -> Bool) -> Int {
  proved require 1 <= node < @nodes.size

  claim result == absent or is_an_entry(@nodes, result) and is_allowed(rack_of(result))
  claim every rack: Rack {
    leaf = @nodes.size / 2 + rack
    if leaf < @nodes.size and is_below(leaf, node) and @nodes[leaf] != absent and is_allowed(rack) {
      result >= @nodes[leaf]
    }
  } by {
    looks_down(@nodes, @nodes.size / 2 + rack, node)
  }

  proof comes_from_a_leaf(@nodes, node)
  entry = @nodes[node]
  if entry == absent or is_allowed(rack_of(entry)) { return entry }
  if node >= @nodes.size / 2 { return absent }
  max(@best_below(2 * node, is_allowed), @best_below(2 * node + 1, is_allowed))
}

test "agrees with a search of every rack" (entrants: List<(u32?, Bool)>) {
  var tournament = Tournament(entrants.size), expected: Rack? = none, highest = -1
  for rack, (score, is_allowed) in entrants {
    tournament.set(Rack(rack), 7)
    tournament.set(Rack(rack), score)
    if is_allowed and score is some(points) and points > highest {
      expected = Rack(rack)
      highest = points
    }
  }

  expect tournament.best(rack => entrants[rack].1) == expected
}
