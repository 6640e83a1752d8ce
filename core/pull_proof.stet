// Why the checks at one port are enough to judge the whole circuit.
part of pull

spec fn Survey.describes(self, rules: Rules, bundle: Bundle, rest: [Wire]) -> Bool {
  (every wire: Wire { @present.has(wire) == rest.has(wire) }) and every id: PortId {
    @load(id) == load(rest, id)
      and @looping.has(id.box)
        == has_loop(rest + fan(bundle.side, id, bundle.anchors), rules.exempt)
  }
}

spec fn has_room(rules: Rules, id: PortId, count: Int) -> Bool {
  if rules.ports.get(id)?.limit is some(limit) { count <= limit } else { true }
}

spec fn takes_wire(rules: Rules, rest: [Wire], side: Side, id: PortId, anchor: PortId) -> Bool {
  rules.is_well_typed(Wire.between(side, id, anchor))
    and not rest.has(Wire.between(side, id, anchor))
    and has_room(rules, anchor, load(rest, anchor) + 1)
}

// Removing wires never breaks a rule.
pub proof fn fewer_wires_are_allowed(rules: Rules, wires: [Wire], removed: [Wire]) {
  require rules.allow(wires)

  claim rules.allow(kept(wires, removed))

  rest = kept(wires, removed)
  prove every walk: Walk {
    if is_loop(rest, rules.exempt, walk) { is_loop(wires, rules.exempt, walk) }
  }
}

proof fn fan_is_allowed(rules: Rules, rest: [Wire], bundle: Bundle, id: PortId) {
  require rules.allow(rest), are_distinct(bundle.anchors)

  spec added = fan(bundle.side, id, bundle.anchors)

  claim rules.allow(rest + added)
    == ((every anchor in bundle.anchors { takes_wire(rules, rest, bundle.side, id, anchor) })
      and has_room(rules, id, load(rest, id) + bundle.anchors.size)
      and not has_loop(rest + added, rules.exempt))

  prove every other: PortId {
    load(rest + added, other)
      == load(rest, other)
        + if other == id { bundle.anchors.size } else { Int(bundle.anchors.has(other)) }
  } by {
    fan_load(bundle.side, id, bundle.anchors, other)
  }

  prove are_distinct(rest + added) == every wire in added { not rest.has(wire) }
}

proof fn fan_load(side: Side, id: PortId, anchors: [PortId], other: PortId) {
  require are_distinct(anchors)

  claim load(fan(side, id, anchors), other)
    == if other == id { anchors.size } else { Int(anchors.has(other)) }
}
