// Finds the wire under a dragged box, and the ports that would carry it through the box.
import ./boxes { BoxSpec }
import ./circuit { Circuit }
import ./layout { Layout }
import ./outcome { Move, Preview }
import ./rules { Rules }
import ./wires { Batch, PortId, Refusal, Side, Wire }

// A box that's being dragged.
pub data Carry { move: Move, candidates: Candidates }

// The wires that a dragged box may be offered to. They're settled when it's pressed.
pub type Candidates = no_wire | all_but(Set<Wire>)

pub fn Carry.sliding(box: BoxSpec) -> Carry { Carry { move: unmoved(box), candidates: :no_wire } }

// Nudging a box that's wired up already shouldn't splice it into a wire that was behind it.
pub fn Carry.splicing(box: BoxSpec, wires: [Wire], layout: Layout) -> Carry {
  proved require layout.has_ends_of(wires)

  is_wired = wires.any(wire => wire.touches_box(box.id))
  passed_over = if is_wired { wires_under(wires, layout, box) } else { [] }
  Carry { move: unmoved(box), candidates: :all_but(Set.of(passed_over)) }
}

fn unmoved(box: BoxSpec) -> Move { Move { box: box.id, from: box.corner, to: box.corner } }

pub fn preview(circuit: Circuit, layout: Layout, carry: Carry) -> Preview {
  proved require layout.has_ports_of(circuit.rules) and layout.boxes.has(carry.move.box)

  claim result.target is none and circuit.accepts(result.outcome.batch())
  claim match result.outcome {
    :spliced(moved, batch) => is_splice(batch, moved.box)
    :moved(_) | :not_spliced(_, _) => true
    else => false
  }

  claim identical(result.outcome.move(), some(carry.move))

  claim layout.draws(result.outcome.batch().added, result.loose)

  claim every wire in result.outcome.batch().removed {
    is_under(layout, wire, carry.move.box) and carry.may_splice(wire)
  }

  move = carry.move
  :all_but(passed_over) = carry.candidates else return Preview { outcome: :moved(move) }
  box = layout.boxes[move.box]
  open = wires_under(circuit.wires, layout, box).filter(wire => not passed_over.has(wire))
  wire = layout.nearest_wire(open, box.rect().center(), F64.infinity())
    else return Preview { outcome: :moved(move) }

  batch = plan(circuit, box, wire) catch reason {
    return Preview { outcome: :not_spliced(move, reason) }
  }

  // The new wires keep the rules, so their ports exist.
  prove every added in batch.added { circuit.rules.is_well_typed(added) }

  Preview { outcome: :spliced(move, batch), loose: layout.curves(batch.added), lifted: [wire] }
}

// Returns the wires that touch a box and aren't its own, from the oldest to the newest.
fn wires_under(wires: [Wire], layout: Layout, box: BoxSpec) -> List<Wire> {
  proved require layout.has_ends_of(wires)

  claim every wire: Wire {
    result.has(wire)
      == (wires.has(wire)
        and not wire.touches_box(box.id)
        and layout.curve(wire).touches(box.rect()))
  }

  rect = box.rect()
  wires.filter(wire => not wire.touches_box(box.id) and layout.curve(wire).touches(rect))
}

// The two ports can be chosen separately, since a loop doesn't depend on which ones it uses.
fn plan(circuit: Circuit, box: BoxSpec, wire: Wire) -> Batch fails Refusal {
  claim if succeeds {
    circuit.accepts(result) and is_splice(result, box.id) and result.removed == [wire]
  }

  own = circuit.wires.filter(each => each.touches_box(box.id))
  input = choose_port(circuit.rules, own, box, :input, wire.from)
  output = choose_port(circuit.rules, own, box, :output, wire.to)
  batch = Batch {
    removed: [wire],
    added: [Wire { from: wire.from, to: input }, Wire { from: output, to: wire.to }],
  }

  if circuit.refusal(batch) is some(reason) { fail reason }
  batch
}

// Returns the box's first port that can take a wire to `other`, preferring one of the same type.
fn choose_port(rules: Rules, own: [Wire], box: BoxSpec, side: Side, other: PortId) -> PortId
    fails Refusal {
  claim if succeeds { result.box == box.id }

  var first: PortId? = none, doubled: Wire? = none
  for socket in box.ports {
    id = PortId { box: box.id, name: socket.name }
    wire = Wire.between(side, id, other)
    if rules.type_refusal(wire) is not none { continue }
    if not rules.can_hold(id, own.count(each => each.touches(id)) + 1) { continue }
    if own.has(wire) {
      if doubled is none { doubled = wire }
      continue
    }

    if socket.kind == rules.ports[other].kind { return id }
    if first is none { first = id }
  }

  if first is some(id) { return id }
  if doubled is some(wire) { fail :already_wired(wire) }
  fail if side == :input { :no_input(box.id) } else { :no_output(box.id) }
}

// The terms that the claims use.

pub spec fn Carry.may_splice(self, wire: Wire) -> Bool {
  @candidates is :all_but(passed_over) and not passed_over.has(wire)
}

// One wire goes, and two take its place: from its output to the box, and from there to its input.
pub spec fn is_splice(batch: Batch, box: Text) -> Bool {
  batch.removed is [wire]
    and batch.added is [before, after]
    and before.from == wire.from
    and before.to.box == box
    and after.from.box == box
    and after.to == wire.to
}

// Whether a wire touches a box, and isn't its own.
pub spec fn is_under(layout: Layout, wire: Wire, id: Text) -> Bool {
  layout.has_ends_of([wire])
    and layout.boxes.get(id) is some(box)
    and not wire.touches_box(id)
    and layout.curve(wire).touches(box.rect())
}

// Whether a wire is under a box that has wires of its own.
pub spec fn is_behind_wired(layout: Layout, wires: [Wire], wire: Wire, id: Text) -> Bool {
  is_under(layout, wire, id) and any own in wires { own.touches_box(id) }
}
