// Chooses the wires that a drop would take out of its target port.
part of pull

// What a drop does with the wires that its target has already.
pub type DropMode =
  // They stay, so a port without room is dark.
  | plug
  // The oldest are removed, just enough to make room.
  | replace
  // They all go to the port that the wires in hand came from. A new wire acts as in plug mode.
  | swap

// `rest` is the wires that aren't in hand.
fn displaced_by_port(
  rules: Rules,
  rest: [Wire],
  bundle: Bundle,
  mode: DropMode,
) -> Map<PortId, List<Wire>> {
  claim every id: PortId {
    (result.get(id) else []) == bundle.displaces(rules, rest, mode, id)
  }

  if mode == :plug or (mode == :swap and bundle.lifted.is_empty()) { return Map() }
  var displaced = rest.group_by(wire => copy wire.end(bundle.side))
  for id, edit wires in displaced {
    wires.truncate(bundle.displaced_count(rules, mode, id, wires.size))
  }

  displaced
}

// How many of a port's wires would have to go. It's more than it has if the bundle can never fit.
fn Bundle.displaced_count(self, rules: Rules, mode: DropMode, id: PortId, plugged: Size) -> Int {
  match mode {
    :plug => 0
    :replace => {
      limit = rules.ports.get(id)?.limit else return 0
      max(plugged + @anchors.size - limit, 0)
    }
    :swap => if @home() is some(home) and home != id { plugged } else { 0 }
  }
}

// The terms that the claims use.

pub spec fn Bundle.displaces(
  self,
  rules: Rules,
  rest: [Wire],
  mode: DropMode,
  id: PortId,
) -> [Wire] {
  plugged = wires_at(rest, @side, id)
  match mode {
    :plug => []
    :replace => {
      limit = rules.ports.get(id)?.limit else return []
      staying = max(limit - @anchors.size, 0)
      plugged[..max(plugged.size - staying, 0)]
    }
    :swap => if @lifted.is_empty() or @was_plugged_into(id) { [] } else { plugged }
  }
}

pub spec fn wires_at(wires: [Wire], side: Side, id: PortId) -> [Wire] {
  wires.filter(wire => wire.end(side) == id)
}
