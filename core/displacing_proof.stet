// Why checks on the wires as they are now are enough to judge a drop that displaces some.
part of drops

// Whether `displaced` are different wires of `rest`, with their ends on one side at `id`.
spec fn are_plugged_in(displaced: [Wire], rest: [Wire], side: Side, id: PortId) -> Bool {
  are_distinct(displaced) and every wire in displaced { rest.has(wire) and wire.end(side) == id }
}

// What's checked at the target.
spec fn takes_bundle(
  rules: Rules,
  rest: [Wire],
  bundle: Bundle,
  id: PortId,
  displaced: [Wire],
) -> Bool {
  (every anchor in bundle.anchors { takes_wire(rules, rest, bundle.side, id, anchor) })
    and has_room(rules, id, load(rest, id) - displaced.size + bundle.anchors.size)
    and not has_loop(rest + fan(bundle.side, id, bundle.anchors), rules.exempt)
}

// What's checked at the home port.
spec fn takes_displaced(
  rules: Rules,
  rest: [Wire],
  side: Side,
  home: PortId,
  displaced: [Wire],
) -> Bool {
  has_room(rules, home, wires_at(rest, side, home).size + displaced.size)
    and every wire in displaced {
      rules.is_well_typed(wire.moved_to(side, home))
        and not rest.has(wire.moved_to(side, home))
        and not has_loop(
          rest + fan(side.opposite(), wire.end(side.opposite()), [home]),
          rules.exempt,
        )
    }
}

spec fn Home.describes(self, rules: Rules, rest: [Wire]) -> Bool {
  @wires.size == wires_at(rest, @side, @id).size
    and (every wire: Wire {
      @wires.has(wire) == (rest.has(wire) and wire.end(@side) == @id)
    })
    and every far: PortId {
      @looping.has(far.box) == has_loop(rest + fan(@side.opposite(), far, [@id]), rules.exempt)
    }
}

// A swap is judged as two drops: the bundle on the target, and then the displaced wires on the
// home.
proof fn checks_are_enough(rules: Rules, rest: [Wire], bundle: Bundle, mode: DropMode, id: PortId) {
  require rules.allow(rest), are_distinct(bundle.anchors), bundle.has_home_in(rules)

  spec displaced = bundle.displaces(rules, rest, mode, id)

  claim bundle.fits(rules, rest, mode, id)
    == (takes_bundle(rules, rest, bundle, id, displaced)
      and if mode == :swap and bundle.home() is some(home) {
        takes_displaced(rules, rest, bundle.side, home, displaced)
      } else {
        true
      })

  plugged = bundle.plugged(rest, id, displaced)
  if not is_wired_to_anchor(rest, bundle, id) {
    target_is_judged(rules, rest, bundle, id, displaced)
    if mode == :swap and bundle.home() is some(home) {
      if rules.allow(plugged) { home_is_judged(rules, rest, bundle, id, displaced, home) }
    }
  }
}

proof fn displaced_are_plugged_in(
  rules: Rules,
  rest: [Wire],
  bundle: Bundle,
  mode: DropMode,
  id: PortId,
) {
  require are_distinct(rest)

  claim are_plugged_in(bundle.displaces(rules, rest, mode, id), rest, bundle.side, id)
}

proof fn target_is_judged(
  rules: Rules,
  rest: [Wire],
  bundle: Bundle,
  id: PortId,
  displaced: [Wire],
) {
  require rules.allow(rest), are_distinct(bundle.anchors), not is_wired_to_anchor(rest, bundle, id)
  require are_plugged_in(displaced, rest, bundle.side, id)

  claim rules.allow(bundle.plugged(rest, id, displaced))
    == takes_bundle(rules, rest, bundle, id, displaced)

  left = kept(rest, displaced)
  added = fan(bundle.side, id, bundle.anchors)
  fewer_wires_are_allowed(rules, rest, displaced)
  prove has_loop(left + added, rules.exempt) == has_loop(rest + added, rules.exempt) by {
    displacing_opens_no_loop(rest, rules.exempt, bundle, id, displaced)
  }

  prove load(left, id) == load(rest, id) - displaced.size
  prove every anchor in bundle.anchors {
    takes_wire(rules, left, bundle.side, id, anchor)
      == takes_wire(rules, rest, bundle.side, id, anchor)
  } by {
    kept_load(rest, displaced, anchor)
    if anchor != id {
      // The target isn't wired to an anchor, so displacing its wires frees no room at one.
      prove every wire in displaced { wire.from != anchor and wire.to != anchor }
    }
  }

  fan_is_allowed(rules, left, bundle.side, bundle.anchors, id)
}

proof fn displacing_opens_no_loop(
  rest: [Wire],
  exempt: Set<Text>,
  bundle: Bundle,
  id: PortId,
  displaced: [Wire],
) {
  require not has_loop(rest, exempt), are_plugged_in(displaced, rest, bundle.side, id)

  spec all = rest + fan(bundle.side, id, bundle.anchors)
  spec plugged = bundle.plugged(rest, id, displaced)

  claim has_loop(plugged, exempt) == has_loop(all, exempt)

  if has_loop(plugged, exempt) {
    subset_has_no_loop(all, exempt, plugged)
  } else {
    still_closes_none(kept(rest, displaced), rest, exempt, bundle.side, bundle.anchors, id)
  }
}

proof fn home_is_judged(
  rules: Rules,
  rest: [Wire],
  bundle: Bundle,
  id: PortId,
  displaced: [Wire],
  home: PortId,
) {
  require rules.allow(rest), rules.allow(bundle.plugged(rest, id, displaced))
  require are_plugged_in(displaced, rest, bundle.side, id), not is_wired_to_anchor(rest, bundle, id)
  require rules.ports.get(home)?.side == bundle.side, home != id or displaced.is_empty()

  spec side = bundle.side
  spec plugged = bundle.plugged(rest, id, displaced)
  spec ends = far_ends(displaced, side)

  claim rules.allow(plugged + fan(side, home, ends))
    == takes_displaced(rules, rest, side, home, displaced)

  load_is_on_one_side(rules, rest, side, home)
  if displaced.is_empty() {
    prove plugged + fan(side, home, ends) == plugged
  } else {
    prove are_distinct(ends)
    prove load(plugged, home) == load(rest, home) by {
      kept_load(rest, displaced, home)
      prove every wire in displaced { wire.from != home and wire.to != home }
      prove every wire in fan(side, id, bundle.anchors) {
        plugged.has(wire) and wire.from != home and wire.to != home
      }
    }

    // Each far end has just lost a wire, so it has room for the one that it gets.
    prove every at, wire in displaced {
      takes_wire(rules, plugged, side, home, ends[at])
        == (rules.is_well_typed(wire.moved_to(side, home))
          and not rest.has(wire.moved_to(side, home)))
    } by {
      prove rules.is_well_typed(wire) and not bundle.anchors.has(ends[at])
      kept_load(rest, displaced, ends[at])
      prove load(fan(side, id, bundle.anchors), ends[at]) == 0
      prove load(plugged, ends[at]) < load(rest, ends[at])
      prove plugged.has(wire.moved_to(side, home)) == rest.has(wire.moved_to(side, home))
    }

    halves_loop_apart(rest, rules.exempt, bundle, id, displaced, home)
    one_wire_closes_loop(rest, rules.exempt, side, ends, home)
    fan_is_allowed(rules, plugged, side, ends, home)
  }
}

// Whether the displaced wires close a loop at the home port doesn't depend on the swap's other
// half.
proof fn halves_loop_apart(
  rest: [Wire],
  exempt: Set<Text>,
  bundle: Bundle,
  id: PortId,
  displaced: [Wire],
  home: PortId,
) {
  require not has_loop(rest, exempt), not has_loop(bundle.plugged(rest, id, displaced), exempt)
  require are_plugged_in(displaced, rest, bundle.side, id)

  spec plugged = bundle.plugged(rest, id, displaced)
  spec ends = far_ends(displaced, bundle.side)
  spec sent = fan(bundle.side, home, ends)

  claim has_loop(plugged + sent, exempt) == has_loop(rest + sent, exempt)

  if not has_loop(plugged + sent, exempt) {
    still_closes_none(plugged, rest, exempt, bundle.side, ends, home)
  } else if not has_loop(rest + sent, exempt) {
    // A search from the far ends never finds the target, or the displaced wires would be on a loop.
    prove fan(bundle.side, id, ends) == displaced
    subset_has_no_loop(rest, exempt, rest + fan(bundle.side, id, ends))
    still_closes_none(rest, plugged, exempt, bundle.side, ends, home)
  }
}

proof fn load_is_on_one_side(rules: Rules, wires: [Wire], side: Side, id: PortId) {
  require rules.ports.get(id)?.side == side, every wire in wires { rules.is_well_typed(wire) }

  claim load(wires, id) == wires_at(wires, side, id).size
}

proof fn kept_load(wires: [Wire], removed: [Wire], id: PortId) {
  require are_distinct(wires), are_distinct(removed), every wire in removed { wires.has(wire) }

  claim load(kept(wires, removed), id) == load(wires, id) - load(removed, id)

  parts = kept(wires, removed) + removed
  subset_load(wires, parts, id)
  subset_load(parts, wires, id)
}

// What a drop on an allowed port comes to, in terms of the circuit.
pub proof fn drop_is_replacement_or_swap(circuit: Circuit, drops: Drops, id: PortId, batch: Batch) {
  require drops.is_right_for(circuit), drops.allowed.has(id), not drops.displaced_at(id).is_empty()
  require batch.removed == drops.removes(id), batch.added == drops.adds(id)

  claim if drops.mode == :swap {
    drops.bundle.is_swap(circuit, batch)
  } else {
    drops.mode == :replace and drops.bundle.is_replacement(circuit, batch)
  }

  bundle = drops.bundle
  rest = kept(circuit.wires, bundle.lifted)
  displaced = drops.displaced_at(id)
  displaced_are_plugged_in(circuit.rules, rest, bundle, drops.mode, id)
  prove batch.added[0].end(bundle.side) == id
  prove circuit.rules.is_well_typed(displaced[0])
    and circuit.rules.ports.get(id)?.side == bundle.side
  own_wires_stay(circuit.wires, bundle.lifted, bundle.side, id)
  if drops.mode == :swap {
    kept_size(circuit.wires, batch.removed)
  } else {
    prove batch.added == fan(bundle.side, id, bundle.anchors)
    fan_load(bundle.side, id, bundle.anchors, id)
    prove load(kept(circuit.wires, drops.removes(id)) + drops.adds(id), id) >= bundle.anchors.size
    prove has_room(circuit.rules, id, bundle.anchors.size)
  }
}

proof fn own_wires_stay(wires: [Wire], lifted: [Wire], side: Side, id: PortId) {
  require every wire in wires {
    wire.touches(id) == (not lifted.has(wire) and wire.end(side) == id)
  }

  claim wires_at(kept(wires, lifted), side, id) == wires.filter(wire => wire.touches(id))
}

proof fn kept_size(wires: [Wire], removed: [Wire]) {
  require are_distinct(wires), are_distinct(removed), every wire in removed { wires.has(wire) }

  claim kept(wires, removed).size == wires.size - removed.size

  parts = kept(wires, removed) + removed
  pigeonhole(parts, wire => wire, wires)
  pigeonhole(wires, wire => wire, parts)
}
