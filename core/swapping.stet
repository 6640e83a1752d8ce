// Judges the wires that a swap would send to the port that the wires in hand came from.
part of drops

// What's known about that port once the wires in hand have left it. It lets a swap be judged by
// going over only the target's wires.
type Home {
  id: PortId,
  side: Side,
  wires: Set<Wire>,
  // The boxes that it can't be wired to without making a forbidden loop.
  looping: Set<Text>,
}

fn Home.new(rules: Rules, rest: [Wire], side: Side, id: PortId) -> Home {
  proved require rules.allow(rest)

  claim result.id == id and result.side == side and result.describes(rules, rest)

  Home {
    id,
    side,
    wires: Set.of(rest.filter(wire => wire.end(side) == id)),
    looping: looping_boxes(rest, rules.exempt, side.opposite(), [id]),
  }
}

fn Home.refusal(self, rules: Rules, displaced: [Wire], rest: ProofOnly<List<Wire>>) -> Refusal? {
  proved require @describes(rules, rest)

  claim (result is none) == takes_displaced(rules, rest, @side, @id, displaced)

  arriving = displaced.map(wire => wire.moved_to(@side, @id))
  for wire in arriving {
    if rules.type_refusal(wire) is some(reason) { return reason }
  }

  if arriving.first_where(wire => @wires.has(wire)) is some(wire) { return :already_wired(wire) }
  if not rules.can_hold(@id, @wires.size + arriving.size) { return :over_limit(@id) }

  // No loop needs wires from both halves of a swap, or the target would have been on one already.
  if displaced.any(wire => @looping.has(wire.end(@side.opposite()).box)) {
    return :makes_loop(@id.box)
  }

  none
}
