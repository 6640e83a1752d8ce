// The wires in the user's hand, and the changes that dropping them on a port asks for.
part displacing

import ./circuit { Circuit, changed, kept }
import ./reach { fan }
import ./rules { Rules, are_distinct }
import ./wires { Batch, PortId, Side, Wire }

// Loose wires that will all go to one port.
pub type Bundle {
  // The side of the port that the loose ends need.
  pub readonly side: Side,
  // Where the fixed end of each loose wire is.
  pub readonly anchors: List<PortId>,
  // The wires that were picked up. They stay in the circuit until a drop is accepted.
  pub readonly lifted: List<Wire>,
}
  claim if @lifted.is_empty() {
    @anchors.size <= 1
  } else {
    @anchors.size == @lifted.size
      and share_end(@lifted, @side)
      and every at, wire in @lifted { @anchors[at] == wire.end(@side.opposite()) }
  }

pub fn Bundle.new_wire(anchor: PortId, side: Side) -> Bundle {
  Bundle { side, anchors: [anchor], lifted: [] }
}

// Picks up wires by their ends on the given side.
pub fn Bundle.lift(wires: [Wire], side: Side) -> Bundle {
  proved require share_end(wires, side)

  Bundle { side, anchors: wires.map(wire => wire.end(side.opposite())), lifted: copy wires }
}

// The port that the wires were picked up from, or none for a new wire.
pub fn Bundle.home(self) -> PortId? { (try @lifted.first()).end(@side) }

// Returns the changes that take the bundle to a port, and displace nothing.
pub fn Bundle.batch_to(self, id: PortId) -> Batch {
  claim result.removed == @lifted and result.added == fan(@side, id, @anchors)

  Batch { removed: @lifted, added: @anchors.map(anchor => Wire.between(@side, id, anchor)) }
}

// The terms that the claims use.

pub spec fn Bundle.is_from(self, circuit: Circuit) -> Bool {
  not @anchors.is_empty()
    and are_distinct(@anchors)
    and (every anchor in @anchors { circuit.rules.ports.has(anchor) })
    and every wire in @lifted { circuit.wires.has(wire) }
}

spec fn share_end(wires: [Wire], side: Side) -> Bool {
  every wire in wires { wire.end(side) == wires[0].end(side) }
}

pub spec fn Bundle.was_plugged_into(self, id: PortId) -> Bool {
  any wire in @lifted { wire.end(@side) == id }
}

// Whether a wire that isn't in hand joins a port to one of the fixed ends.
pub spec fn Bundle.is_wired_to(self, circuit: Circuit, id: PortId) -> Bool {
  is_wired_to_anchor(kept(circuit.wires, @lifted), self, id)
}

pub spec fn is_wired_to_anchor(wires: [Wire], bundle: Bundle, id: PortId) -> Bool {
  any anchor in bundle.anchors { wires.has(Wire.between(bundle.side, id, anchor)) }
}

pub spec fn Bundle.has_home_in(self, rules: Rules) -> Bool {
  if @home() is some(home) { rules.ports.get(home)?.side == @side } else { true }
}
