// Finds the top rectangle at a point without going over them all, however they overlap.
//
// The rectangles are the leaves of a binary tree, with like ones side by side. Node 1 is the root,
// and the children of node n are 2n and 2n + 1. The leaves' order only affects the speed.
part stack_proof

import ./geometry { Point, Rect, point }

// The bounds of the rectangles below a node, and the highest of their layers, or -1 for none.
data Node { bounds: Rect, top: Int }

const nowhere = Rect {
  low: point(F64.infinity(), F64.infinity()),
  high: point(-F64.infinity(), -F64.infinity()),
}

// Moves take rectangles away from their neighbors in the tree, so it's sorted again once there have
// been as many moves as there are rectangles. A jump to a new place counts as this many.
const jump_weight = 32

internal type Stack {
  // From the bottom layer to the top.
  internal readonly rects: List<Rect>,
  nodes: List<Node>,
  // Each layer's node.
  leaves: List<Int>,
  moves_until_sort: Size,
}
  claim has_leaves(@nodes, @leaves, @rects)
  claim every n in 2..@nodes.size { encloses(@nodes[n / 2], @nodes[n]) }

internal fn Stack.new(take rects: List<Rect>) -> Stack {
  claim identical(result.rects, old rects)

  var width = 1
  while width < rects.size { width *= 2 }

  var nodes = List.filled(2 * width, Node { bounds: nowhere, top: -1 })
  var leaves = List.filled(rects.size, 0)
  order = leaf_order(rects, width)
  for at, layer in order {
    invariant every done in order[..at] {
      width <= leaves[done] < width + at
        and identical(nodes[leaves[done]], Node { bounds: rects[done], top: done })
    }

    leaves[layer] = width + at
    nodes[width + at] = Node { bounds: rects[layer], top: layer }
  }

  for n in reverse 1..width {
    invariant every child in 2 * n..nodes.size { encloses(nodes[child / 2], nodes[child]) }

    nodes[n] = join(nodes[2 * n], nodes[2 * n + 1])
  }

  moves_until_sort = rects.size
  Stack { rects, nodes, leaves, moves_until_sort }
}

// Gives a layer a new rectangle.
internal fn Stack.place(edit self, layer: Int, rect: Rect) {
  proved require 0 <= layer < @rects.size

  claim identical(@rects, (old @rects).with_item_at(layer, rect))

  weight = if @rects[layer].overlaps(rect) { 1 } else { jump_weight }
  @rects[layer] = rect
  if @moves_until_sort < weight {
    self = Stack.new(@rects)
    return
  }

  @moves_until_sort -= weight
  var n = @leaves[layer]
  @nodes[n].bounds = rect
  while n > 1 {
    invariant every child in 2..@nodes.size {
      child == n or encloses(@nodes[child / 2], @nodes[child])
    }

    n /= 2
    @nodes[n] = join(@nodes[2 * n], @nodes[2 * n + 1])
  }
}

// The highest layer that has the point, of those above `floor`.
internal fn Stack.top_above(self, floor: Size, at: Point) -> Int? {
  claim if result is some(top) { floor < top < @rects.size and @rects[top].contains(at) }
  claim every layer in (result else floor) + 1..@rects.size { not @rects[layer].contains(at) }

  var best: Int = floor, pending: List<Int> = [1]
  while pending.pop() is some(n) {
    decreases pending.sum(each => count_below(each, @nodes.size))
    invariant every depth, each in pending { depth < each < @nodes.size }
    invariant best == floor or (floor < best < @rects.size and @rects[best].contains(at))

    // Any better rectangle is still to be reached.
    invariant every layer in best + 1..@rects.size {
      if @rects[layer].contains(at) {
        any each in pending { is_below(@leaves[layer], each) }
      }
    }

    // A node that's skipped has no rectangle below it that could beat `best`.
    prove every layer in 0..@rects.size {
      if is_below(@leaves[layer], n) { encloses(@nodes[n], @nodes[@leaves[layer]]) }
    } by {
      encloses_all_below(@nodes, @leaves[layer], n)
    }

    prove every leaf in @leaves {
      if is_below(leaf, n) and leaf != n { is_below(leaf, 2 * n) or is_below(leaf, 2 * n + 1) }
    } by {
      is_below_a_child(leaf, n)
    }

    node = @nodes[n]
    if node.top <= best or not node.bounds.contains(at) { continue }
    if @rects[node.top].contains(at) {
      best = node.top
    } else if 2 * n < @nodes.size {
      // The higher child is searched first, since what's found there may rule out the other.
      higher = if @nodes[2 * n].top == node.top { 0 } else { 1 }
      pending.push(2 * n + 1 - higher)
      pending.push(2 * n + higher)
    }
  }

  if best > floor { best } else { none }
}

fn join(a: Node, b: Node) -> Node {
  claim encloses(result, a) and encloses(result, b)

  Node { bounds: a.bounds.union(b.bounds), top: max(a.top, b.top) }
}

// Sorts the layers by the edge that differs most, and then each half again, and so on.
fn leaf_order(rects: [Rect], width: Int) -> List<Int> {
  claim has_each_layer(result, rects.size)

  var order = List.filled_by(rects.size, layer => layer), span = width
  while span > 2 {
    for start in 0..rects.size by span {
      sort_group(edit order, start, min(start + span, rects.size), rects)
    }

    span /= 2
  }

  order
}

fn sort_group(edit order: List<Int>, start: Int, end: Int, rects: [Rect]) {
  proved require 0 <= start <= end <= order.size and has_each_layer(order, rects.size)

  claim has_each_layer(order, rects.size)

  edge = widest_edge(rects, order[start..end])
  order[start..end].sort_by(layer => edges(rects[layer])[edge])
  proof reordering_keeps_items(old order, order, start, end)
}

fn widest_edge(rects: [Rect], layers: [Int]) -> Int {
  proved require every layer in layers { 0 <= layer < rects.size }

  claim 0 <= result < 4

  var least = [F64.infinity(); 4], most = [-F64.infinity(); 4]
  for layer in layers {
    for edge, value in edges(rects[layer]) {
      least[edge] = min(least[edge], value)
      most[edge] = max(most[edge], value)
    }
  }

  var widest = 0
  for edge in 1..4 {
    if most[edge] - least[edge] > most[widest] - least[widest] { widest = edge }
  }

  widest
}

fn edges(rect: Rect) -> [F64; 4] { [rect.low.x, rect.low.y, rect.high.x, rect.high.y] }
