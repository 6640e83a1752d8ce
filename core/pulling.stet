// Aims the wires in the user's hand at a port.
import ./circuit { Circuit }
import ./geometry { Curve, Point }
import ./layout { Layout, Tolerances }
import ./outcome { Outcome, Preview }
import ./pull { Bundle, Pull }
import ./wires { PortId }

// Returns the wires that a press on a port puts in the user's hand.
pub fn grab_port(circuit: Circuit, id: PortId) -> Bundle {
  claim result.is_from(circuit)

  rule = circuit.rules.ports.get(id) else panic("the circuit and the layout have the same ports")
  Bundle.new_wire(id, rule.side.opposite())
}

pub fn preview(pull: Pull, layout: Layout, pointer: Point, tolerances: Tolerances) -> Preview {
  claim match result.target {
    some(id) => identical(result.outcome, drop_on(pull, id))
    none => result.outcome is :abandoned
  }

  id = target(pull, layout, pointer, tolerances)
    else return Preview { outcome: :abandoned, loose: loose_curves(pull.bundle, layout, pointer) }

  end = if pull.lit.has(id) { layout.center(id) } else { pointer }
  Preview { outcome: drop_on(pull, id), loose: loose_curves(pull.bundle, layout, end), target: id }
}

pub fn drop_on(pull: Pull, id: PortId) -> Outcome {
  if pull.refusal(id) is some(reason) { return :refused(reason) }
  :connected(pull.bundle.batch_to(id))
}

// A port that the pointer is on is the target even if it's dark, or a drop there would be accepted
// by a lit neighbor. Boxes hide no ports here, since each lit port has to take a drop.
fn target(pull: Pull, layout: Layout, pointer: Point, tolerances: Tolerances) -> PortId? {
  lit = layout.nearest_port(
    pointer,
    max(tolerances.snap_radius, tolerances.port_radius),
    id => pull.lit.has(id),
  )
  under = layout.nearest_port(pointer, tolerances.port_radius, _ => true) else return lit

  // Where ports are drawn on top of each other, as on a folded box, a lit one wins.
  if lit is some(id) and layout.center(id) == layout.center(under) { id } else { under }
}

fn loose_curves(bundle: Bundle, layout: Layout, end: Point) -> List<Curve> {
  bundle.anchors.map(anchor => match bundle.side {
    :input => Curve.between(layout.center(anchor), end, layout.shape)
    :output => Curve.between(end, layout.center(anchor), layout.shape)
  })
}
