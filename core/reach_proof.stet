// Why the search finds exactly the boxes where a loop would close.
part of reach

spec fn is_closed(
  wires: [Wire],
  exempt: Set<Text>,
  side: Side,
  is_found: fn(Text) -> Bool,
) -> Bool {
  every box: Text {
    every next: Text {
      if is_found(box) and leads(wires, exempt, side, box, next) { is_found(next) }
    }
  }
}

// Whether each box is an anchor's, or is one step from an earlier box.
spec fn is_search(
  wires: [Wire],
  exempt: Set<Text>,
  side: Side,
  anchors: [PortId],
  order: [Text],
) -> Bool {
  every at, box in order {
    (not exempt.has(box) and any anchor in anchors { anchor.box == box })
      or any earlier in 0..at { leads(wires, exempt, side, order[earlier], box) }
  }
}

// Whether a walk along the wires joins `box` to an anchor, in the direction that the search goes.
spec fn is_route(
  wires: [Wire],
  exempt: Set<Text>,
  side: Side,
  anchors: [PortId],
  box: Text,
  walk: Walk,
) -> Bool {
  if walk.boxes.is_empty() { return false }
  first = walk.boxes[0]
  last = walk.boxes[walk.boxes.size - 1]
  (start, end) = if side == :output { (first, last) } else { (last, first) }
  is_walk(wires, exempt, walk.boxes)
    and end == box
    and not exempt.has(start)
    and not exempt.has(end)
    and any anchor in anchors { anchor.box == start }
}

spec fn extended(walk: Walk, side: Side, box: Text) -> Walk {
  Walk { boxes: if side == :output { walk.boxes + [box] } else { [box] + walk.boxes } }
}

proof fn found_is_reached(
  wires: [Wire],
  exempt: Set<Text>,
  side: Side,
  anchors: [PortId],
  order: [Text],
  at: Int,
) {
  require is_search(wires, exempt, side, anchors, order), 0 <= at < order.size

  claim any walk: Walk { is_route(wires, exempt, side, anchors, order[at], walk) }

  decreases at

  box = order[at]
  if order[..at].find_where(other => leads(wires, exempt, side, other, box)) is some(earlier) {
    found_is_reached(wires, exempt, side, anchors, order, earlier)
    prove every walk: Walk {
      if is_route(wires, exempt, side, anchors, order[earlier], walk) {
        is_route(wires, exempt, side, anchors, box, extended(walk, side, box))
      }
    }
  } else {
    prove is_route(wires, exempt, side, anchors, box, Walk { boxes: [box] })
  }
}

// The new wire from the route's end to its anchor completes the loop.
proof fn reached_closes_loop(
  wires: [Wire],
  exempt: Set<Text>,
  side: Side,
  anchors: [PortId],
  id: PortId,
) {
  require any walk: Walk { is_route(wires, exempt, side, anchors, id.box, walk) }

  claim has_loop(wires + fan(side, id, anchors), exempt)

  all = wires + fan(side, id, anchors)
  prove every walk: Walk {
    if is_route(wires, exempt, side, anchors, id.box, walk) {
      is_loop(all, exempt, Walk { boxes: walk.boxes + [walk.boxes[0]] })
    }
  }
}

// A loop through a new wire would enter the found boxes, never leave them, and so put `id` there.
proof fn others_close_none(
  wires: [Wire],
  exempt: Set<Text>,
  side: Side,
  anchors: [PortId],
  is_found: fn(Text) -> Bool,
  id: PortId,
) {
  require not has_loop(wires, exempt),
    is_closed(wires, exempt, side, is_found),
    not is_found(id.box)
  require every anchor in anchors { exempt.has(anchor.box) or is_found(anchor.box) }

  claim not has_loop(wires + fan(side, id, anchors), exempt)

  all = wires + fan(side, id, anchors)

  prove every walk: Walk {
    if is_loop(all, exempt, walk) { is_loop(wires, exempt, walk) }
  } by {
    boxes = walk.boxes
    prove every at in 1..boxes.size { feeds(wires, exempt, boxes[at - 1], boxes[at]) } by {
      stays_inside(all, exempt, side, is_found, boxes, at, boxes.size - 1)
      stays_inside(all, exempt, side, is_found, boxes, 0, at - 1)
    }
  }
}

proof fn stays_inside(
  wires: [Wire],
  exempt: Set<Text>,
  side: Side,
  is_found: fn(Text) -> Bool,
  boxes: [Text],
  low: Int,
  high: Int,
) {
  require is_closed(wires, exempt, side, is_found), is_walk(wires, exempt, boxes)
  require 0 <= low <= high < boxes.size

  claim if side == :output and is_found(boxes[low]) { is_found(boxes[high]) }
  claim if side == :input and is_found(boxes[high]) { is_found(boxes[low]) }

  if low < high {
    stays_inside(wires, exempt, side, is_found, boxes, low, high - 1)
  }
}

// Why that search also serves for a drop that displaces wires.

spec fn is_reached(
  wires: [Wire],
  exempt: Set<Text>,
  side: Side,
  anchors: [PortId],
  box: Text,
) -> Bool {
  any walk: Walk { is_route(wires, exempt, side, anchors, box, walk) }
}

proof fn reach_is_closed(wires: [Wire], exempt: Set<Text>, side: Side, anchors: [PortId]) {
  claim every anchor in anchors {
    exempt.has(anchor.box) or is_reached(wires, exempt, side, anchors, anchor.box)
  } by {
    prove exempt.has(anchor.box)
      or is_route(wires, exempt, side, anchors, anchor.box, Walk { boxes: [anchor.box] })
  }

  claim is_closed(wires, exempt, side, box => is_reached(wires, exempt, side, anchors, box))

  prove every box: Text {
    every next: Text {
      if is_reached(wires, exempt, side, anchors, box) and leads(wires, exempt, side, box, next) {
        is_reached(wires, exempt, side, anchors, next)
      }
    }
  } by {
    prove every walk: Walk {
      if is_route(wires, exempt, side, anchors, box, walk) {
        is_route(wires, exempt, side, anchors, next, extended(walk, side, next))
      }
    }
  }
}

// A new wire takes the search no further if it leads to an anchor, or from a box that wasn't found.
pub proof fn still_closes_none(
  before: [Wire],
  after: [Wire],
  exempt: Set<Text>,
  side: Side,
  anchors: [PortId],
  id: PortId,
) {
  require not has_loop(after, exempt), not has_loop(before + fan(side, id, anchors), exempt)
  require every wire in after {
    before.has(wire)
      or anchors.has(wire.end(side.opposite()))
      or not has_loop(before + fan(side, wire.end(side), anchors), exempt)
  }

  claim not has_loop(after + fan(side, id, anchors), exempt)

  reach_is_closed(before, exempt, side, anchors)
  prove every other: PortId {
    if is_reached(before, exempt, side, anchors, other.box) {
      has_loop(before + fan(side, other, anchors), exempt)
    }
  } by {
    reached_closes_loop(before, exempt, side, anchors, other)
  }

  prove every wire in after {
    if is_reached(before, exempt, side, anchors, wire.end(side).box)
        and not exempt.has(wire.from.box)
        and not exempt.has(wire.to.box) {
      is_reached(before, exempt, side, anchors, wire.end(side.opposite()).box)
    }
  } by {
    if before.has(wire) {
      prove leads(before, exempt, side, wire.end(side).box, wire.end(side.opposite()).box)
    }
  }

  others_close_none(
    after,
    exempt,
    side,
    anchors,
    box => is_reached(before, exempt, side, anchors, box),
    id,
  )
}

// If a fan closes a loop, one of its wires does so alone.
pub proof fn one_wire_closes_loop(
  wires: [Wire],
  exempt: Set<Text>,
  side: Side,
  anchors: [PortId],
  id: PortId,
) {
  require not has_loop(wires, exempt)

  claim has_loop(wires + fan(side, id, anchors), exempt)
    == any anchor in anchors { has_loop(wires + fan(side.opposite(), anchor, [id]), exempt) }

  if anchors.first_where(each => is_reached(wires, exempt, side, [each], id.box)) is some(anchor) {
    reached_closes_loop(wires, exempt, side, [anchor], id)
  } else {
    reach_is_closed(wires, exempt, side, anchors)
    others_close_none(
      wires,
      exempt,
      side,
      anchors,
      box => is_reached(wires, exempt, side, anchors, box),
      id,
    )
  }
}
