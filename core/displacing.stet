// Chooses the wires that a drop would take out of its target port.
part of bundle

// What a drop does with the wires that its target has already.
pub type DropMode =
  // They stay, so a port without room is dark.
  | plug
  // The oldest are removed, just enough to make room.
  | replace
  // They all go to the port that the wires in hand came from. A new wire acts as in plug mode.
  | swap

// `rest` is the wires that aren't in hand.
pub fn displaced_by_port(
  rules: Rules,
  rest: [Wire],
  bundle: Bundle,
  mode: DropMode,
) -> Map<PortId, List<Wire>> {
  claim every id: PortId {
    (result.get(id) else []) == bundle.displaces(rules, rest, mode, id)
  }

  if mode == :plug or (mode == :swap and bundle.lifted.is_empty()) { return Map() }
  var displaced = rest.group_by(wire => copy wire.end(bundle.side))
  prove every id: PortId {
    (displaced.get(id) else []) == wires_at(rest, bundle.side, id)
  }

  for id, edit wires in displaced {
    invariant every other: PortId {
      (displaced.get(other) else [])
        == if _rest.has(other) {
          wires_at(rest, bundle.side, other)
        } else {
          bundle.displaces(rules, rest, mode, other)
        }
    }

    wires.truncate(bundle.displaced_count(rules, mode, id, wires.size))
  }

  displaced
}

// How many of a port's wires would have to go. It's more than it has if the bundle can never fit.
fn Bundle.displaced_count(self, rules: Rules, mode: DropMode, id: PortId, plugged: Size) -> Int {
  match mode {
    :plug => 0
    :replace => {
      limit = rules.ports.get(id)?.limit else return 0
      max(plugged + @anchors.size - limit, 0)
    }
    :swap => if @home() is some(home) and home != id { plugged } else { 0 }
  }
}

// The terms that the claims use.

pub spec fn Bundle.displaces(
  self,
  rules: Rules,
  rest: [Wire],
  mode: DropMode,
  id: PortId,
) -> [Wire] {
  plugged = wires_at(rest, @side, id)
  match mode {
    :plug => []
    :replace => {
      limit = rules.ports.get(id)?.limit else return []
      staying = max(limit - @anchors.size, 0)
      plugged[..max(plugged.size - staying, 0)]
    }
    :swap => if @lifted.is_empty() or @was_plugged_into(id) { [] } else { plugged }
  }
}

pub spec fn wires_at(wires: [Wire], side: Side, id: PortId) -> [Wire] {
  wires.filter(wire => wire.end(side) == id)
}

pub spec fn far_ends(wires: [Wire], side: Side) -> [PortId] {
  wires.map(wire => wire.end(side.opposite()))
}

pub spec fn Bundle.sends_home(self, mode: DropMode, displaced: [Wire]) -> [Wire] {
  if mode == :swap and @home() is some(home) {
    fan(@side, home, far_ends(displaced, @side))
  } else {
    []
  }
}

// The wires once the bundle has taken the place of the displaced ones.
pub spec fn Bundle.plugged(self, rest: [Wire], id: PortId, displaced: [Wire]) -> [Wire] {
  kept(rest, displaced) + fan(@side, id, @anchors)
}

// Whether the whole drop would keep the rules, and wouldn't put in a wire that's there now.
pub spec fn Bundle.fits(self, rules: Rules, rest: [Wire], mode: DropMode, id: PortId) -> Bool {
  opaque
  displaced = @displaces(rules, rest, mode, id)
  not is_wired_to_anchor(rest, self, id)
    and rules.allow(@plugged(rest, id, displaced) + @sends_home(mode, displaced))
}

// The bundle goes to one port, whose oldest wires are removed. It ends up full, so none of them
// could have stayed.
pub spec fn Bundle.is_replacement(self, circuit: Circuit, batch: Batch) -> Bool {
  opaque
  first = batch.added.first() else return false
  target = first.end(@side)
  own = circuit.wires.filter(wire => wire.touches(target))
  count = batch.removed.size - @lifted.size
  0 < count <= own.size
    and batch.removed == @lifted + own[..count]
    and batch.added == fan(@side, target, @anchors)
    and circuit.rules.ports.get(target)?.limit is some(limit)
    and own.size - count + batch.added.size == limit
}

// The bundle and all of one port's wires trade places, and the circuit has as many wires as before.
pub spec fn Bundle.is_swap(self, circuit: Circuit, batch: Batch) -> Bool {
  opaque
  home = @home() else return false
  first = batch.added.first() else return false
  target = first.end(@side)
  own = circuit.wires.filter(wire => wire.touches(target))
  not own.is_empty()
    and batch.removed == @lifted + own
    and batch.added == fan(@side, target, @anchors) + fan(@side, home, far_ends(own, @side))
    and changed(circuit.wires, batch).size == circuit.wires.size
}
