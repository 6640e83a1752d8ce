// Why a search may skip all that's below a node.
part of stack

// Each rectangle is in a leaf, with its layer.
spec fn has_leaves(nodes: [Node], leaves: [Int], rects: [Rect]) -> Bool {
  nodes.size >= 2
    and nodes.size % 2 == 0
    and leaves.size == rects.size
    and (every node in nodes { node.top < rects.size })
    and every layer, leaf in leaves {
      nodes.size / 2 <= leaf < nodes.size
        and identical(nodes[leaf], Node { bounds: rects[layer], top: layer })
    }
}

spec fn encloses(outer: Node, inner: Node) -> Bool {
  outer.top >= inner.top and every at: Point {
    if inner.bounds.contains(at) { outer.bounds.contains(at) }
  }
}

// Whether a node is the other, or one of its descendants.
spec fn is_below(node: Int, other: Int) -> Bool {
  claim if node >= 1 and other == 1 { result }
  claim if result { node == other or node >= 2 * other }

  node == other or (node > 1 and is_below(node / 2, other))
}

// The size of a node's subtree.
spec fn count_below(node: Int, size: Int) -> Int {
  decreases max(size - node, 0)

  claim result >= 0

  if not (1 <= node < size) { return 0 }
  1 + count_below(2 * node, size) + count_below(2 * node + 1, size)
}

proof fn is_below_a_child(node: Int, other: Int) {
  claim if is_below(node, other) and node != other {
    is_below(node, 2 * other) or is_below(node, 2 * other + 1)
  }
}

proof fn encloses_all_below(nodes: [Node], node: Int, other: Int) {
  require 1 <= node < nodes.size, 1 <= other < nodes.size, is_below(node, other)
  require every n in 2..nodes.size { encloses(nodes[n / 2], nodes[n]) }

  claim encloses(nodes[other], nodes[node])

  if node != other { encloses_all_below(nodes, node / 2, other) }
}

spec fn has_each_layer(order: [Int], count: Int) -> Bool {
  order.size == count
    and (every layer in order { 0 <= layer < count })
    and every layer in 0..count { order.has(layer) }
}

proof fn reordering_keeps_items(before: [Int], after: [Int], start: Int, end: Int) {
  require 0 <= start <= end <= before.size, after.size == before.size
  require after[..start] == before[..start], after[end..] == before[end..]
  require is_permutation(after[start..end], before[start..end])

  claim every item: Int { after.has(item) == before.has(item) }
}
