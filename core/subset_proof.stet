// Why wires that keep the rules still do when some are left out, or their order changes.
import ./circuit { kept }
import ./loops { has_loop }
import ./rules { Rules, are_distinct, load }
import ./wires { PortId, Wire }

// Removing wires never breaks a rule.
pub proof fn fewer_wires_are_allowed(rules: Rules, wires: [Wire], removed: [Wire]) {
  require rules.allow(wires)

  claim rules.allow(kept(wires, removed))

  subset_is_allowed(rules, wires, kept(wires, removed))
}

// Nor does putting them in another order.
pub proof fn subset_is_allowed(rules: Rules, wires: [Wire], subset: [Wire]) {
  require rules.allow(wires), are_distinct(subset), every wire in subset { wires.has(wire) }

  claim rules.allow(subset)

  prove every id: PortId { load(subset, id) <= load(wires, id) } by {
    subset_load(wires, subset, id)
  }

  subset_has_no_loop(wires, rules.exempt, subset)
}

pub proof fn subset_load(wires: [Wire], subset: [Wire], id: PortId) {
  require are_distinct(subset), every wire in subset { wires.has(wire) }

  claim load(subset, id) <= load(wires, id)

  pigeonhole(
    subset.filter(wire => wire.from == id or wire.to == id),
    wire => wire,
    wires.filter(wire => wire.from == id or wire.to == id),
  )
}

pub proof fn subset_has_no_loop(wires: [Wire], exempt: Set<Text>, subset: [Wire]) {
  require every wire in subset { wires.has(wire) }

  claim has_loop(wires, exempt) or not has_loop(subset, exempt)
}
