// Judges every port for the wires in the user's hand, when they're picked up or the mode changes.
//
// Asking the circuit about each port in turn would go over all of the wires once per port. This
// goes over them once in all, and is proved to reach the same verdicts.
part displacing_proof, drops_proof, swapping

import ./bundle { Bundle, DropMode, displaced_by_port, far_ends, is_wired_to_anchor, wires_at }
import ./circuit { Circuit, kept, without }
import ./loops { has_loop }
import ./reach { fan, looping_boxes, one_wire_closes_loop, still_closes_none }
import ./rules { Rules, are_distinct, count_loads, load }
import ./subset_proof {
  fewer_wires_are_allowed, subset_has_no_loop, subset_is_allowed, subset_load,
}
import ./wires { Batch, PortId, Refusal, Side, Wire }

// For each port, what a drop of the bundle would displace, and whether the wiring rules allow it.
// It knows nothing of where the boxes are.
pub type Drops {
  pub readonly bundle: Bundle,
  pub readonly mode: DropMode,
  // The ports where a drop would keep the wiring rules, whether or not they're covered.
  pub readonly allowed: Set<PortId>,
  refusals: Map<PortId, Refusal>,
  displaced: Map<PortId, List<Wire>>,
}

pub fn Drops.new(circuit: Circuit, bundle: Bundle, mode: DropMode) -> Drops {
  proved require bundle.is_from(circuit)

  claim result.bundle == bundle and result.mode == mode and result.is_right_for(circuit)

  rest = without(circuit.wires, bundle.lifted)
  proof fewer_wires_are_allowed(circuit.rules, circuit.wires, bundle.lifted)
  loads = count_loads(rest)
  full_anchor = copy bundle.anchors.first_where(
    anchor => not circuit.rules.can_hold(anchor, (loads.get(anchor) else 0) + 1)
  )
  survey = Survey {
    samples: one_of_each_type(circuit.rules, bundle.anchors),
    doubled: wires_to_anchors(rest, bundle),
    full_anchor,
    loads,
    displaced: displaced_by_port(circuit.rules, rest, bundle, mode),
    looping: looping_boxes(rest, circuit.rules.exempt, bundle.side, bundle.anchors),
    home: if mode == :swap and bundle.home() is some(id) {
      Home.new(circuit.rules, rest, bundle.side, id)
    } else {
      none
    },
  }

  prove every id: PortId {
    circuit.rules.ports.has(id) or not bundle.fits(circuit.rules, rest, mode, id)
  } by {
    checks_are_enough(circuit.rules, rest, bundle, mode, id)
  }

  var allowed = Set<PortId>(), refusals = Map<PortId, Refusal>()
  for id, _ in circuit.rules.ports {
    invariant every other: PortId {
      allowed.has(other) == (not _rest.has(other) and bundle.fits(circuit.rules, rest, mode, other))
    }

    match survey.refusal(circuit.rules, bundle, id, proof_only(mode), proof_only(rest)) {
      some(reason) => refusals[id] = reason
      none => allowed.add(id)
    }
  }

  drops = Drops { bundle: copy bundle, mode, allowed, refusals, displaced: survey.displaced }
  prove drops.can_go_home() by {
    if bundle.home() is some(home) { home_fits(circuit, bundle, mode, home) }
  }

  prove every id: PortId { drops.allowed.has(id) == drops.fits(circuit, id) } by {
    batch_is_as_surveyed(circuit, drops, id)
  }

  drops
}

// Says which wiring rule a drop would break at a port.
pub fn Drops.refusal(self, id: PortId) -> Refusal? {
  claim (result is none) == @allowed.has(id)

  if @allowed.has(id) { return none }
  @refusals.get(id) else :no_such_port(id)
}

// The wires that a drop on a port would take out of it, from the oldest to the newest.
pub fn Drops.displaced_at(self, id: PortId) -> [Wire] { @displaced.get(id) else [] }

// The same wires as they'd be after a swap. Other drops send none to the home port.
pub fn Drops.sent_home(self, id: PortId) -> List<Wire> {
  claim result == @bundle.sends_home(@mode, @displaced_at(id))

  if @mode != :swap { return [] }
  home = @bundle.home() else return []
  @displaced_at(id).map(wire => wire.moved_to(@bundle.side, home))
}

// Returns all of the changes that a drop on a port asks for.
pub fn Drops.batch_to(self, id: PortId) -> Batch {
  claim result.removed == @removes(id) and result.added == @adds(id)

  var batch = @bundle.batch_to(id)
  batch.removed.extend(@displaced_at(id))
  batch.added.append(@sent_home(id))
  batch
}

// What's known about the anchors and the wires that stay where they are. It lets a port be judged
// without going over either.
type Survey {
  // A port whose type fits these anchors fits them all.
  samples: List<PortId>,
  // For each port that has a wire to an anchor already, one such wire.
  doubled: Map<PortId, Wire>,
  full_anchor: PortId?,
  loads: Map<PortId, Int>,
  displaced: Map<PortId, List<Wire>>,
  looping: Set<Text>,
  // Where displaced wires go, if they're swapped.
  home: Home?,
}
  claim every id: PortId { 0 <= (@loads.get(id) else 0) <= Size.max_items() }

fn Survey.refusal(
  self,
  rules: Rules,
  bundle: Bundle,
  id: PortId,
  mode: ProofOnly<DropMode>,
  rest: ProofOnly<List<Wire>>,
) -> Refusal? {
  proved require rules.allow(rest)
    and @describes(rules, bundle, mode, rest)
    and bundle.has_home_in(rules)
  proved require not bundle.anchors.is_empty() and are_distinct(bundle.anchors)

  claim (result is none) == bundle.fits(rules, rest, mode, id) by {
    checks_are_enough(rules, rest, bundle, mode, id)
  }

  for anchor in @samples {
    if rules.type_refusal(Wire.between(bundle.side, id, anchor)) is some(reason) { return reason }
  }

  if @doubled.get(id) is some(wire) { return :already_wired(wire) }
  if @full_anchor is some(anchor) { return :over_limit(anchor) }
  displaced = @displaced_at(id)
  staying = @load(id) - displaced.size
  if not rules.can_hold(id, staying + bundle.anchors.size) { return :over_limit(id) }

  // Displacing wires never opens a loop, since no loop needs two wires on one side of a box.
  if @looping.has(id.box) { return :makes_loop(id.box) }
  (try @home).refusal(rules, displaced, rest)
}

fn Survey.load(self, id: PortId) -> Int { @loads.get(id) else 0 }

fn Survey.displaced_at(self, id: PortId) -> [Wire] { @displaced.get(id) else [] }

fn one_of_each_type(rules: Rules, anchors: [PortId]) -> List<PortId> {
  proved require every anchor in anchors { rules.ports.has(anchor) }

  claim are_samples(rules, result, anchors)

  var samples = Map<(Side, Text), PortId>()
  for at, anchor in anchors {
    invariant every key, sample in samples { anchors.has(sample) and type_of(rules, sample) == key }
    invariant every done in anchors[..at] { type_of(rules, done) is some(key) and samples.has(key) }

    rule = rules.ports[anchor]
    samples[(rule.side, rule.kind)] = anchor
  }

  samples.values()
}

// Returns wires that have an end at an anchor, by the port at their other end.
fn wires_to_anchors(wires: [Wire], bundle: Bundle) -> Map<PortId, Wire> {
  claim every id: PortId { result.has(id) == is_wired_to_anchor(wires, bundle, id) }

  anchors = Set.of(bundle.anchors)
  var found = Map<PortId, Wire>()
  for at, wire in wires {
    invariant every id: PortId { found.has(id) == is_wired_to_anchor(wires[..at], bundle, id) }

    if anchors.has(wire.end(bundle.side.opposite())) { found[wire.end(bundle.side)] = wire }
  }

  found
}

// The terms that the claims use.

pub spec fn Drops.removes(self, id: PortId) -> [Wire] { @bundle.lifted + @displaced_at(id) }

pub spec fn Drops.adds(self, id: PortId) -> [Wire] {
  fan(@bundle.side, id, @bundle.anchors) + @bundle.sends_home(@mode, @displaced_at(id))
}

// Whether the circuit would accept the whole drop, and it wouldn't put in a wire that's there now.
pub spec fn Drops.fits(self, circuit: Circuit, id: PortId) -> Bool {
  (every wire in @removes(id) { circuit.wires.has(wire) })
    and circuit.rules.allow(kept(circuit.wires, @removes(id)) + @adds(id))
    and not @bundle.is_wired_to(circuit, id)
}

// A port is allowed exactly when the drop fits there, as it does at the bundle's home.
pub spec fn Drops.is_right_for(self, circuit: Circuit) -> Bool {
  @bundle.is_from(circuit) and @can_go_home() and every id: PortId {
    @allowed.has(id) == @fits(circuit, id)
      and @displaced_at(id)
        == @bundle.displaces(circuit.rules, kept(circuit.wires, @bundle.lifted), @mode, id)
  }
}

pub spec fn Drops.can_go_home(self) -> Bool {
  if @bundle.home() is some(id) { @allowed.has(id) and @displaced_at(id).is_empty() } else { true }
}
