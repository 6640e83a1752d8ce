// Finds forbidden loops. A loop is about boxes, so it doesn't matter which of their ports it uses.
//
// The boxes in `exempt` allow loops, so the searches here ignore every wire that touches one.
import graph
import ./wires { Wire }

// Returns a box that is on a forbidden loop, if there is one.
pub fn find_loop(wires: [Wire], exempt: Set<Text>) -> Text? {
  claim (result is not none) == has_loop(wires, exempt)

  links = links_of(wires, exempt)

  // The sort has no claims of its own, so each of its two answers is checked.
  match graph.dependency_order(links.map(link => link.0), links) {
    :sorted(order) => {
      var ranks = Map<Text, Int>()
      for rank, box in order { ranks[box] = rank }
      if not links.all(link => descends(ranks, link.0, link.1)) { panic("the order is wrong") }
      proof ranks_rule_out_loops(wires, exempt, ranks)
      none
    }
    :cycle(cycle) => {
      boxes = cycle + [cycle[0]]
      known = Set.of(links)
      for at in 1..boxes.size {
        invariant is_walk(wires, exempt, boxes[..at])

        if not known.has((boxes[at - 1], boxes[at])) { panic("the cycle is wrong") }
      }

      boxes[0]
    }
  }
}

fn links_of(wires: [Wire], exempt: Set<Text>) -> List<(Text, Text)> {
  claim every link in result { feeds(wires, exempt, link.0, link.1) }
  claim every wire in wires {
    exempt.has(wire.from.box) or exempt.has(wire.to.box) or result.has((wire.from.box, wire.to.box))
  }

  wires
    .filter(wire => not exempt.has(wire.from.box) and not exempt.has(wire.to.box))
    .map(wire => (wire.from.box, wire.to.box))
}

fn descends(ranks: Map<Text, Int>, from: Text, to: Text) -> Bool {
  ranks.get(from) is some(high) and ranks.get(to) is some(low) and high > low
}

// What a forbidden loop is, in the terms that the claims use.

pub spec data Walk { boxes: List<Text> }

pub spec fn has_loop(wires: [Wire], exempt: Set<Text>) -> Bool {
  any walk: Walk { is_loop(wires, exempt, walk) }
}

pub spec fn is_loop(wires: [Wire], exempt: Set<Text>, walk: Walk) -> Bool {
  walk.boxes.size >= 2
    and walk.boxes[0] == walk.boxes[walk.boxes.size - 1]
    and is_walk(wires, exempt, walk.boxes)
}

pub spec fn is_walk(wires: [Wire], exempt: Set<Text>, boxes: [Text]) -> Bool {
  every at in 1..boxes.size { feeds(wires, exempt, boxes[at - 1], boxes[at]) }
}

pub spec fn feeds(wires: [Wire], exempt: Set<Text>, from: Text, to: Text) -> Bool {
  not exempt.has(from)
    and not exempt.has(to)
    and any wire in wires { wire.from.box == from and wire.to.box == to }
}

// A walk that only goes down can't end where it began.
proof fn ranks_rule_out_loops(wires: [Wire], exempt: Set<Text>, ranks: Map<Text, Int>) {
  require every wire in wires {
    exempt.has(wire.from.box)
      or exempt.has(wire.to.box)
      or descends(ranks, wire.from.box, wire.to.box)
  }

  claim not has_loop(wires, exempt)

  prove every walk: Walk { not is_loop(wires, exempt, walk) } by {
    if is_loop(wires, exempt, walk) {
      walk_descends(wires, exempt, ranks, walk.boxes, walk.boxes.size - 1)
    }
  }
}

proof fn walk_descends(
  wires: [Wire],
  exempt: Set<Text>,
  ranks: Map<Text, Int>,
  boxes: [Text],
  at: Int,
) {
  require every wire in wires {
    exempt.has(wire.from.box)
      or exempt.has(wire.to.box)
      or descends(ranks, wire.from.box, wire.to.box)
  }

  require is_walk(wires, exempt, boxes), 1 <= at < boxes.size

  claim descends(ranks, boxes[0], boxes[at])

  if at > 1 { walk_descends(wires, exempt, ranks, boxes, at - 1) }
}
