// Judges every port for the wires in the user's hand, once, when they're picked up.
//
// Asking the circuit about each port in turn would go over all of the wires once per port. This
// goes over them once in all, and is proved to reach the same verdicts.
part pull_proof

import ./circuit { Circuit, kept, without }
import ./loops { feeds, has_loop, is_loop, Walk }
import ./reach { fan, looping_boxes }
import ./rules { Rules, are_distinct, count_loads, load }
import ./wires { Batch, PortId, Refusal, Side, Wire }

// Loose wires that will all go to one port.
pub type Bundle {
  // The side of the port that the loose ends need.
  pub readonly side: Side,
  // Where the fixed end of each loose wire is.
  pub readonly anchors: List<PortId>,
  // The wires that were picked up. They stay in the circuit until a drop is accepted.
  pub readonly lifted: List<Wire>,
}
  claim if @lifted.is_empty() {
    @anchors.size <= 1
  } else {
    @anchors.size == @lifted.size
      and share_end(@lifted, @side)
      and every at, wire in @lifted { @anchors[at] == wire.end(@side.opposite()) }
  }

pub fn Bundle.new_wire(anchor: PortId, side: Side) -> Bundle {
  Bundle { side, anchors: [anchor], lifted: [] }
}

// Picks up wires by their ends on the given side.
pub fn Bundle.lift(wires: [Wire], side: Side) -> Bundle {
  proved require share_end(wires, side)

  Bundle { side, anchors: wires.map(wire => wire.end(side.opposite())), lifted: copy wires }
}

// The port that the wires were picked up from, or none for a new wire.
pub fn Bundle.home(self) -> PortId? { (try @lifted.first()).end(@side) }

// Returns the changes that dropping the bundle on a port asks for.
pub fn Bundle.batch_to(self, id: PortId) -> Batch {
  claim result.removed == @lifted and result.added == fan(@side, id, @anchors)

  Batch { removed: @lifted, added: @anchors.map(anchor => Wire.between(@side, id, anchor)) }
}

pub type Pull {
  pub readonly bundle: Bundle,
  pub readonly lit: Set<PortId>,
  refusals: Map<PortId, Refusal>,
}

pub fn Pull.new(circuit: Circuit, bundle: Bundle) -> Pull {
  proved require bundle.is_from(circuit)

  claim result.bundle == bundle and result.is_right_for(circuit)

  rest = without(circuit.wires, bundle.lifted)
  proof fewer_wires_are_allowed(circuit.rules, circuit.wires, bundle.lifted)
  survey = Survey {
    present: Set.of(rest),
    loads: count_loads(rest),
    looping: looping_boxes(rest, circuit.rules.exempt, bundle.side, bundle.anchors),
  }

  prove every id: PortId {
    circuit.rules.ports.has(id)
      or not circuit.rules.allow(rest + fan(bundle.side, id, bundle.anchors))
  } by {
    fan_is_allowed(circuit.rules, rest, bundle, id)
  }

  var lit = Set<PortId>(), refusals = Map<PortId, Refusal>()
  for id, _ in circuit.rules.ports {
    invariant every other: PortId {
      lit.has(other)
        == (not _rest.has(other)
          and circuit.rules.allow(rest + fan(bundle.side, other, bundle.anchors)))
    }

    match survey.refusal(circuit.rules, bundle, id, proof_only(rest)) {
      some(reason) => refusals[id] = reason
      none => lit.add(id)
    }
  }

  proof home_is_allowed(circuit, bundle)
  Pull { bundle, lit, refusals }
}

// Says why a port isn't lit.
pub fn Pull.refusal(self, id: PortId) -> Refusal? {
  claim (result is none) == @lit.has(id)

  if @lit.has(id) { return none }
  @refusals.get(id) else :no_such_port(id)
}

// What's known about the wires that stay where they are.
type Survey { present: Set<Wire>, loads: Map<PortId, Int>, looping: Set<Text> }
  claim every id: PortId { 0 <= (@loads.get(id) else 0) <= Size.max_items() }

fn Survey.refusal(
  self,
  rules: Rules,
  bundle: Bundle,
  id: PortId,
  rest: ProofOnly<List<Wire>>,
) -> Refusal? {
  proved require rules.allow(rest) and @describes(rules, bundle, rest)
  proved require not bundle.anchors.is_empty() and are_distinct(bundle.anchors)

  claim (result is none) == rules.allow(rest + fan(bundle.side, id, bundle.anchors)) by {
    fan_is_allowed(rules, rest, bundle, id)
  }

  for at, anchor in bundle.anchors {
    invariant every done in bundle.anchors[..at] { takes_wire(rules, rest, bundle.side, id, done) }

    wire = Wire.between(bundle.side, id, anchor)
    if rules.type_refusal(wire) is some(reason) { return reason }
    if @present.has(wire) { return :already_wired(wire) }
    if not rules.can_hold(anchor, @load(anchor) + 1) { return :over_limit(anchor) }
  }

  if not rules.can_hold(id, @load(id) + bundle.anchors.size) { return :over_limit(id) }
  if @looping.has(id.box) { return :makes_loop(id.box) }
  none
}

fn Survey.load(self, id: PortId) -> Int { @loads.get(id) else 0 }

// The terms that the claims use.

pub spec fn Bundle.is_from(self, circuit: Circuit) -> Bool {
  not @anchors.is_empty()
    and are_distinct(@anchors)
    and (every anchor in @anchors { circuit.rules.ports.has(anchor) })
    and every wire in @lifted { circuit.wires.has(wire) }
}

spec fn share_end(wires: [Wire], side: Side) -> Bool {
  every wire in wires { wire.end(side) == wires[0].end(side) }
}

pub spec fn Bundle.was_plugged_into(self, id: PortId) -> Bool {
  any wire in @lifted { wire.end(@side) == id }
}

// A port is lit exactly when the circuit would accept the bundle there, as it does at its home.
pub spec fn Pull.is_right_for(self, circuit: Circuit) -> Bool {
  @bundle.is_from(circuit)
    and @can_go_home()
    and every id: PortId { @lit.has(id) == circuit.accepts(@bundle.batch_to(id)) }
}

pub spec fn Pull.can_go_home(self) -> Bool {
  if @bundle.home() is some(id) { @lit.has(id) } else { true }
}
