part of tournament

// A leaf has its own rack's entry or none, and any other node has the larger of its children's.
spec fn is_in_order_at(nodes: [Int], node: Int) -> Bool {
  require 1 <= node < nodes.size, nodes.size % 2 == 0

  if node < nodes.size / 2 {
    return nodes[node] == max(nodes[2 * node], nodes[2 * node + 1])
  }

  nodes[node] == absent
    or nodes[node] >= 0
      and 65535 - nodes[node] % 65536 == node - nodes.size / 2
      and nodes[node] % 65536 != 0
}

spec fn is_an_entry(nodes: [Int], entry: Int) -> Bool {
  entry >= 0 and entry % 65536 != 0 and nodes.get(nodes.size / 2 + 65535 - entry % 65536) == entry
}

spec fn is_below(leaf: Int, node: Int) -> Bool {
  leaf == node or leaf > node and leaf > 1 and is_below(leaf / 2, node)
}

proof fn is_below_the_root(leaf: Int) {
  require leaf >= 1
  claim is_below(leaf, 1)

  if leaf > 1 { is_below_the_root(leaf / 2) }
}

proof fn looks_down(nodes: [Int], leaf: Int, node: Int) {
  require nodes.size % 2 == 0, every other in 1..nodes.size { is_in_order_at(nodes, other) }
  require 1 <= node, leaf < nodes.size, is_below(leaf, node)
  claim node <= leaf and nodes[leaf] <= nodes[node]
  claim leaf == node
    or 2 * node <= leaf and (is_below(leaf, 2 * node) or is_below(leaf, 2 * node + 1))

  if leaf != node { looks_down(nodes, leaf / 2, node) }
}

proof fn comes_from_a_leaf(nodes: [Int], node: Int) {
  require nodes.size % 2 == 0, every other in 1..nodes.size { is_in_order_at(nodes, other) }
  require 1 <= node < nodes.size
  decreases nodes.size - node
  claim nodes[node] == absent or is_an_entry(nodes, nodes[node])

  if node < nodes.size / 2 {
    comes_from_a_leaf(nodes, 2 * node)
    comes_from_a_leaf(nodes, 2 * node + 1)
  }
}
