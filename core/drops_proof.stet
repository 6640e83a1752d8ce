// Why the checks at one port are enough to judge the whole circuit.
part of drops

spec fn Survey.describes(self, rules: Rules, bundle: Bundle, mode: DropMode, rest: [Wire]) -> Bool {
  are_samples(rules, @samples, bundle.anchors)
    and @home?.id == (if mode == :swap { bundle.home() } else { none })
    and (if @home is some(home) {
      home.side == bundle.side and home.describes(rules, rest)
    } else {
      true
    })
    and (@full_anchor is none)
      == (every anchor in bundle.anchors { has_room(rules, anchor, load(rest, anchor) + 1) })
    and every id: PortId {
      @load(id) == load(rest, id)
        and @displaced_at(id) == bundle.displaces(rules, rest, mode, id)
        and @doubled.has(id) == is_wired_to_anchor(rest, bundle, id)
        and @looping.has(id.box)
          == has_loop(rest + fan(bundle.side, id, bundle.anchors), rules.exempt)
    }
}

spec fn are_samples(rules: Rules, samples: [PortId], anchors: [PortId]) -> Bool {
  (every sample in samples { anchors.has(sample) }) and every anchor in anchors {
    any sample in samples { type_of(rules, sample) == type_of(rules, anchor) }
  }
}

spec fn type_of(rules: Rules, id: PortId) -> (Side, Text)? {
  rule = try rules.ports.get(id)
  (rule.side, rule.kind)
}

spec fn has_room(rules: Rules, id: PortId, count: Int) -> Bool {
  if rules.ports.get(id)?.limit is some(limit) { count <= limit } else { true }
}

spec fn takes_wire(rules: Rules, rest: [Wire], side: Side, id: PortId, anchor: PortId) -> Bool {
  rules.is_well_typed(Wire.between(side, id, anchor))
    and not rest.has(Wire.between(side, id, anchor))
    and has_room(rules, anchor, load(rest, anchor) + 1)
}

proof fn home_fits(circuit: Circuit, bundle: Bundle, mode: DropMode, home: PortId) {
  require bundle.is_from(circuit), bundle.home() == home

  spec rest = kept(circuit.wires, bundle.lifted)

  claim bundle.displaces(circuit.rules, rest, mode, home).is_empty()
  claim bundle.fits(circuit.rules, rest, mode, home)

  home_is_allowed(circuit, bundle)
  fan_is_allowed(circuit.rules, rest, bundle.side, bundle.anchors, home)
  load_is_on_one_side(circuit.rules, rest, bundle.side, home)
  displaced = bundle.displaces(circuit.rules, rest, mode, home)
  prove displaced.is_empty()
  prove bundle.plugged(rest, home, displaced) + bundle.sends_home(mode, displaced)
    == rest + fan(bundle.side, home, bundle.anchors)
}

// The survey leaves out the wires in hand first, and a batch removes them with the displaced ones.
proof fn batch_is_as_surveyed(circuit: Circuit, drops: Drops, id: PortId) {
  require drops.bundle.is_from(circuit)
  require drops.displaced_at(id) == drops.bundle.displaces(
    circuit.rules,
    kept(circuit.wires, drops.bundle.lifted),
    drops.mode,
    id,
  )

  spec bundle = drops.bundle
  spec rest = kept(circuit.wires, bundle.lifted)

  claim drops.fits(circuit, id) == bundle.fits(circuit.rules, rest, drops.mode, id)

  displaced = drops.displaced_at(id)
  kept_twice(circuit.wires, bundle.lifted, displaced)
}

proof fn kept_twice(wires: [Wire], first: [Wire], second: [Wire]) {
  claim kept(wires, first + second) == kept(kept(wires, first), second)
}

proof fn home_is_allowed(circuit: Circuit, bundle: Bundle) {
  require bundle.is_from(circuit)

  claim if bundle.home() is some(id) { circuit.accepts(bundle.batch_to(id)) }

  prove if bundle.home() is some(id) { fan(bundle.side, id, bundle.anchors) == bundle.lifted }

  subset_is_allowed(
    circuit.rules,
    circuit.wires,
    kept(circuit.wires, bundle.lifted) + bundle.lifted,
  )
}

proof fn fan_is_allowed(rules: Rules, rest: [Wire], side: Side, anchors: [PortId], id: PortId) {
  require rules.allow(rest), are_distinct(anchors)

  spec added = fan(side, id, anchors)

  claim rules.allow(rest + added)
    == ((every anchor in anchors { takes_wire(rules, rest, side, id, anchor) })
      and has_room(rules, id, load(rest, id) + anchors.size)
      and not has_loop(rest + added, rules.exempt))

  prove every other: PortId {
    load(rest + added, other)
      == load(rest, other) + if other == id { anchors.size } else { Int(anchors.has(other)) }
  }
}

proof fn fan_load(side: Side, id: PortId, anchors: [PortId], other: PortId) {
  require are_distinct(anchors)

  claim load(fan(side, id, anchors), other)
    == if other == id { anchors.size } else { Int(anchors.has(other)) }
}
