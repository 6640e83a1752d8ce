// Finds forbidden loops. A loop is about boxes, so it doesn't matter which of their ports it uses.
//
// The boxes in `exempt` allow loops, so the searches here ignore every wire that touches one.
part loops_proof

import ./wires { Side, Wire }

// Returns a box that is on a forbidden loop, if there is one.
pub fn find_loop(wires: [Wire], exempt: Set<Text>) -> Text? {
  claim (result is not none) == has_loop(wires, exempt)
  claim if result is some(box) { is_on_loop(wires, exempt, box) }
  claim never panics
  claim terminates

  var search = Search { unexplored: neighbors_of(wires, exempt, :output) }
  for at, wire in wires {
    invariant search.is_sound(wires, exempt) and search.path.is_empty()
    invariant every done in wires[..at] { search.ranks.has(done.from.box) }

    if search.ranks.has(wire.from.box) { continue }
    search.enter(wire.from.box)
    while not search.path.is_empty() {
      invariant search.is_sound(wires, exempt) and search.depths.has(wire.from.box)
      invariant every done in wires[..at] { search.ranks.has(done.from.box) }
      decreases search.work_left()

      if search.step(proof_only(wires), proof_only(exempt)) is some(box) { return box }
    }
  }

  proof ranks_rule_out_loops(wires, exempt, search.ranks)
  none
}

// A depth-first search along the wires.
type Search {
  // For each box, the boxes that it feeds by wires that haven't been followed yet.
  unexplored: Map<Text, List<Text>>,
  path: List<Text> = [],
  // Where on the path each box was put. It's still there unless it has a rank.
  depths: Map<Text, Int> = Map(),
  // A box gets a rank once all that it feeds have lower ones, so it's on no loop.
  ranks: Map<Text, Int> = Map(),
}

// Follows a wire from the end of the path, or backs up if there's none. Returns the box that the
// wire leads to if that's on the path already.
fn Search.step(edit self, wires: ProofOnly<[Wire]>, exempt: ProofOnly<Set<Text>>) -> Text? {
  proved require @is_sound(wires, exempt) and not @path.is_empty()

  claim match result {
    some(box) => is_on_loop(wires, exempt, box)
    none => @is_sound(wires, exempt) and 0 <= @work_left() < (old self).work_left()
  }

  claim every box, _ in old @ranks { @ranks.has(box) }
  claim every box, _ in old @depths { @depths.has(box) }

  box = @path[@path.size - 1]
  next = @take_next(box) else {
    @ranks[box] = @ranks.size
    _ = @path.pop()
    return none
  }

  if @ranks.has(next) { return none }
  if @depths.get(next) is some(depth) {
    prove is_loop(wires, exempt, Walk { boxes: @path[depth..] + [next] })
    return next
  }

  @enter(next)
  none
}

fn Search.take_next(edit self, box: Text) -> Text? {
  edit boxes = @unexplored.get(box) else return none
  boxes.pop()
}

fn Search.enter(edit self, box: Text) {
  @depths[box] = @path.size
  @path.push(box)
}

// For each box, the boxes at the far ends of the wires on one of its sides.
pub fn neighbors_of(wires: [Wire], exempt: Set<Text>, side: Side) -> Map<Text, List<Text>> {
  claim every box: Text {
    every next: Text {
      next_boxes(result, box).has(next) == leads(wires, exempt, side, box, next)
    }
  }

  var neighbors = Map<Text, List<Text>>()
  for at, wire in wires {
    invariant every box: Text {
      every next: Text {
        next_boxes(neighbors, box).has(next) == leads(wires[..at], exempt, side, box, next)
      }
    }

    if exempt.has(wire.from.box) or exempt.has(wire.to.box) { continue }
    neighbors.get_or_insert(wire.end(side).box, []).push(wire.end(side.opposite()).box)
  }

  neighbors
}

pub fn next_boxes(neighbors: Map<Text, List<Text>>, box: Text) -> List<Text> {
  neighbors.get(box) else []
}

// What a forbidden loop is, in the terms that the claims use.

pub spec data Walk { boxes: List<Text> }

pub spec fn has_loop(wires: [Wire], exempt: Set<Text>) -> Bool {
  any walk: Walk { is_loop(wires, exempt, walk) }
}

spec fn is_on_loop(wires: [Wire], exempt: Set<Text>, box: Text) -> Bool {
  any walk: Walk { is_loop(wires, exempt, walk) and walk.boxes[0] == box }
}

pub spec fn is_loop(wires: [Wire], exempt: Set<Text>, walk: Walk) -> Bool {
  walk.boxes.size >= 2
    and walk.boxes[0] == walk.boxes[walk.boxes.size - 1]
    and is_walk(wires, exempt, walk.boxes)
}

pub spec fn is_walk(wires: [Wire], exempt: Set<Text>, boxes: [Text]) -> Bool {
  every at in 1..boxes.size { feeds(wires, exempt, boxes[at - 1], boxes[at]) }
}

pub spec fn feeds(wires: [Wire], exempt: Set<Text>, from: Text, to: Text) -> Bool {
  not exempt.has(from)
    and not exempt.has(to)
    and any wire in wires { wire.from.box == from and wire.to.box == to }
}

// Whether a search can go from `box` to `next` in one step.
pub spec fn leads(wires: [Wire], exempt: Set<Text>, side: Side, box: Text, next: Text) -> Bool {
  if side == :output { feeds(wires, exempt, box, next) } else { feeds(wires, exempt, next, box) }
}
