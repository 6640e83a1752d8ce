// Why a box and its wires can always be removed.
import ./boxes { are_rules_of }
import ./circuit { Circuit, kept }
import ./layout { Layout }
import ./loops { Walk, is_loop }
import ./pull { fewer_wires_are_allowed }
import ./rules { PortRule, Rules }
import ./wires { PortId, Wire }

pub proof fn removal_breaks_no_rule(
  circuit: Circuit,
  before: Layout,
  after: Layout,
  gone: Str,
  removed: [Wire],
) {
  require are_rules_of(circuit.rules, before.boxes.values())
  require every id: Text {
    if id == gone {
      not after.boxes.has(id)
    } else {
      identical(after.boxes.get(id), before.boxes.get(id))
    }
  }

  require every wire in circuit.wires { removed.has(wire) or not wire.touches_box(gone) }

  claim after.allows(circuit.rules.compatible, kept(circuit.wires, removed))

  rest = kept(circuit.wires, removed)
  fewer_wires_are_allowed(circuit.rules, circuit.wires, removed)
  prove every rules: Rules {
    if are_rules_of(rules, after.boxes.values()) and every pair: (Text, Text) {
      rules.compatible.has(pair) == circuit.rules.compatible.has(pair)
    } {
      rules.allow(rest)
    }
  } by {
    rules_by_id(circuit.rules, before)
    rules_by_id(rules, after)
    prove every id: PortId {
      rules.ports.get(id) == if id.box == gone { none } else { circuit.rules.ports.get(id) }
    }

    prove every id: Text {
      id == gone or rules.exempt.has(id) == circuit.rules.exempt.has(id)
    }

    prove every walk: Walk {
      if is_loop(rest, rules.exempt, walk) { is_loop(rest, circuit.rules.exempt, walk) }
    }
  }
}

// The same as `are_rules_of`, but with each box looked up by its id.
proof fn rules_by_id(rules: Rules, layout: Layout) {
  require are_rules_of(rules, layout.boxes.values())

  claim every id: PortId { rules.ports.get(id) == rule_at(layout, id) }
  claim every id: Text {
    rules.exempt.has(id) == (layout.boxes.get(id) is some(box) and box.allows_loops)
  }
}

spec fn rule_at(layout: Layout, id: PortId) -> PortRule? {
  box = try layout.boxes.get(id.box)
  socket = try box.ports.first_where(socket => socket.name == id.name)
  PortRule { side: socket.side, kind: socket.kind, limit: socket.limit }
}
