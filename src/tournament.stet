// Finds the rack with the highest score without looking at them all. The lowest number wins a tie.
import ./placement { Rack, nowhere }

const absent = -1

// A binary tree in a list. Node 1 is the root, node n has the children 2n and 2n + 1, and the
// second half of the list has a leaf for each rack. A node holds the largest entry below it.
pub type Tournament { nodes: List<Int> }

// An entry has the score above the rack's number, which is inverted so that lower numbers win.
fn entry_for(rack: Rack, score: u32) -> Int { (Int(score) << 16) | Int(nowhere - rack) }

fn rack_of(entry: Int) -> Rack { Rack(nowhere - u16.wrap(entry)) }

pub fn Tournament.new(rack_count: Size) -> Tournament {
  Tournament { nodes: List.filled(2 * max(rack_count, 1), absent) }
}

// A rack with no score is left out.
pub fn Tournament.set(edit self, rack: Rack, score: u32?) {
  var node = @nodes.size / 2 + rack
  @nodes[node] = if score is some(points) { entry_for(rack, points) } else { absent }
  while node > 1 {
    node /= 2
    @nodes[node] = max(@nodes[2 * node], @nodes[2 * node + 1])
  }
}

pub fn Tournament.best(self, is_allowed: fn(Rack) -> Bool) -> Rack? {
  entry = @best_below(1, is_allowed)
  if entry == absent { none } else { rack_of(entry) }
}

fn Tournament.best_below(self, node: Int, is_allowed: fn(Rack) -> Bool) -> Int {
  entry = @nodes[node]
  if entry == absent or is_allowed(rack_of(entry)) { return entry }
  if node >= @nodes.size / 2 { return absent }
  max(@best_below(2 * node, is_allowed), @best_below(2 * node + 1, is_allowed))
}

test "agrees with a search of every rack" (entrants: List<(u32?, Bool)>) {
  var tournament = Tournament(entrants.size), expected: Rack? = none, highest = -1
  for rack, (score, is_allowed) in entrants {
    tournament.set(Rack(rack), 7)
    tournament.set(Rack(rack), score)
    if is_allowed and score is some(points) and points > highest {
      expected = Rack(rack)
      highest = points
    }
  }

  expect tournament.best(rack => entrants[rack].1) == expected
}
