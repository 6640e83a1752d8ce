// Decides which wires a press puts in the user's hand.
import ./bundle { Bundle }
import ./circuit { Circuit }
import ./geometry { Point, distance }
import ./layout { Layout }
import ./wires { PortId, Side, Wire }

// A press on a port starts a new wire. If the port has no room for one, it picks up the newest.
pub fn grab_port(circuit: Circuit, id: PortId) -> Bundle {
  proved require circuit.rules.ports.has(id)

  claim result.is_from(circuit)

  side = side_of(circuit, id)
  plugged = circuit.wires.filter(wire => wire.end(side) == id)
  if plugged.last() is some(newest) and not circuit.rules.can_hold(id, plugged.size + 1) {
    return Bundle.lift([newest], side)
  }

  Bundle.new_wire(id, side.opposite())
}

// Picks up all of a port's wires, or starts a new one if it has none.
pub fn grab_bundle(circuit: Circuit, id: PortId) -> Bundle {
  proved require circuit.rules.ports.has(id)

  claim result.is_from(circuit)
  claim every wire in circuit.wires { result.lifted.has(wire) == wire.touches(id) }

  side = side_of(circuit, id)
  plugged = circuit.wires.filter(wire => wire.end(side) == id)
  if plugged.is_empty() { return Bundle.new_wire(id, side.opposite()) }
  Bundle.lift(plugged, side)
}

// Picks up a wire by the end that's nearer to the pointer.
pub fn grab_wire(layout: Layout, wire: Wire, at: Point) -> Bundle {
  proved require layout.has_port(wire.from) and layout.has_port(wire.to)

  curve = layout.curve(wire)
  Bundle.lift(
    [wire],
    if distance(at, curve.start) < distance(at, curve.end) { :output } else { :input },
  )
}

fn side_of(circuit: Circuit, id: PortId) -> Side {
  proved require circuit.rules.ports.has(id)

  circuit.rules.ports[id].side
}
