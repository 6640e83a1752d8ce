// Why the search finds exactly the boxes where a loop would close.
part of reach

spec fn is_closed(wires: [Wire], exempt: Set<Text>, side: Side, found: Set<Text>) -> Bool {
  every box in found {
    every next: Text {
      if leads(wires, exempt, side, box, next) { found.has(next) }
    }
  }
}

// Whether each box is an anchor's, or is one step from an earlier box.
spec fn is_search(
  wires: [Wire],
  exempt: Set<Text>,
  side: Side,
  anchors: [PortId],
  order: [Text],
) -> Bool {
  every at, box in order {
    (not exempt.has(box) and any anchor in anchors { anchor.box == box })
      or any earlier in 0..at { leads(wires, exempt, side, order[earlier], box) }
  }
}

// Whether a walk along the wires joins `box` to an anchor, in the direction that the search goes.
spec fn is_route(
  wires: [Wire],
  exempt: Set<Text>,
  side: Side,
  anchors: [PortId],
  box: Text,
  walk: Walk,
) -> Bool {
  if walk.boxes.is_empty() { return false }
  first = walk.boxes[0]
  last = walk.boxes[walk.boxes.size - 1]
  (start, end) = if side == :output { (first, last) } else { (last, first) }
  is_walk(wires, exempt, walk.boxes)
    and end == box
    and not exempt.has(start)
    and not exempt.has(end)
    and any anchor in anchors { anchor.box == start }
}

spec fn extended(walk: Walk, side: Side, box: Text) -> Walk {
  Walk { boxes: if side == :output { walk.boxes + [box] } else { [box] + walk.boxes } }
}

proof fn found_is_reached(
  wires: [Wire],
  exempt: Set<Text>,
  side: Side,
  anchors: [PortId],
  order: [Text],
  at: Int,
) {
  require is_search(wires, exempt, side, anchors, order), 0 <= at < order.size

  claim any walk: Walk { is_route(wires, exempt, side, anchors, order[at], walk) }

  decreases at

  box = order[at]
  if order[..at].find_where(other => leads(wires, exempt, side, other, box)) is some(earlier) {
    found_is_reached(wires, exempt, side, anchors, order, earlier)
    prove every walk: Walk {
      if is_route(wires, exempt, side, anchors, order[earlier], walk) {
        is_route(wires, exempt, side, anchors, box, extended(walk, side, box))
      }
    }
  } else {
    prove is_route(wires, exempt, side, anchors, box, Walk { boxes: [box] })
  }
}

// The new wire from the route's end to its anchor completes the loop.
proof fn reached_closes_loop(
  wires: [Wire],
  exempt: Set<Text>,
  side: Side,
  anchors: [PortId],
  id: PortId,
) {
  require any walk: Walk { is_route(wires, exempt, side, anchors, id.box, walk) }

  claim has_loop(wires + fan(side, id, anchors), exempt)

  all = wires + fan(side, id, anchors)
  prove every walk: Walk {
    if is_route(wires, exempt, side, anchors, id.box, walk) {
      is_loop(all, exempt, Walk { boxes: walk.boxes + [walk.boxes[0]] })
    }
  }
}

// A loop through a new wire would enter the found boxes, never leave them, and so put `id` there.
proof fn others_close_none(
  wires: [Wire],
  exempt: Set<Text>,
  side: Side,
  anchors: [PortId],
  found: Set<Text>,
  id: PortId,
) {
  require not has_loop(wires, exempt), is_closed(wires, exempt, side, found), not found.has(id.box)
  require every anchor in anchors { exempt.has(anchor.box) or found.has(anchor.box) }

  claim not has_loop(wires + fan(side, id, anchors), exempt)

  all = wires + fan(side, id, anchors)

  prove every walk: Walk {
    if is_loop(all, exempt, walk) { is_loop(wires, exempt, walk) }
  } by {
    boxes = walk.boxes
    prove every at in 1..boxes.size { feeds(wires, exempt, boxes[at - 1], boxes[at]) } by {
      stays_inside(all, exempt, side, found, boxes, at, boxes.size - 1)
      stays_inside(all, exempt, side, found, boxes, 0, at - 1)
    }
  }
}

proof fn stays_inside(
  wires: [Wire],
  exempt: Set<Text>,
  side: Side,
  found: Set<Text>,
  boxes: [Text],
  low: Int,
  high: Int,
) {
  require is_closed(wires, exempt, side, found), is_walk(wires, exempt, boxes)
  require 0 <= low <= high < boxes.size

  claim if side == :output and found.has(boxes[low]) { found.has(boxes[high]) }
  claim if side == :input and found.has(boxes[high]) { found.has(boxes[low]) }

  if low < high {
    stays_inside(wires, exempt, side, found, boxes, low, high - 1)
  }
}
