// Finds, in one search, every box where a bundle of loose wires would close a forbidden loop.
part reach_proof

import graph
import ./loops { Walk, feeds, has_loop, is_loop, is_walk, leads, neighbors_of, next_boxes }
import ./wires { PortId, Side, Wire }

// The loose wires are fixed to `anchors`, and are looking for a port on the given side. An input
// closes a loop if it's upstream of an anchor, and an output does if it's downstream.
pub fn looping_boxes(wires: [Wire], exempt: Set<Text>, side: Side, anchors: [PortId]) -> Set<Text> {
  proved require not has_loop(wires, exempt)

  claim every id: PortId {
    result.has(id.box) == has_loop(wires + fan(side, id, anchors), exempt)
  }

  neighbors = neighbors_of(wires, exempt, side)
  starts = anchors.filter(anchor => not exempt.has(anchor.box)).map(anchor => anchor.box)
  found = graph.reachable(starts, box => next_boxes(neighbors, box))

  // The search finds the anchors,
  prove every anchor in anchors { exempt.has(anchor.box) or found.has(anchor.box) }

  // and all that they lead to,
  prove is_closed(wires, exempt, side, box => found.has(box))

  // and nothing else.
  prove is_search(wires, exempt, side, anchors, found.keys())
  prove every id: PortId {
    found.has(id.box) == has_loop(wires + fan(side, id, anchors), exempt)
  } by {
    if found.keys().find(id.box) is some(at) {
      found_is_reached(wires, exempt, side, anchors, found.keys(), at)
      reached_closes_loop(wires, exempt, side, anchors, id)
    } else {
      others_close_none(wires, exempt, side, anchors, box => found.has(box), id)
    }
  }

  found
}

// The wires that join one port to each of the anchors.
pub spec fn fan(side: Side, id: PortId, anchors: [PortId]) -> [Wire] {
  anchors.map(anchor => Wire.between(side, id, anchor))
}
