// Why taking a box out doesn't change the rules for the wires that are left.
import ./boxes { are_rules_of }
import ./layout { Layout }
import ./loops { Walk, is_loop }
import ./rules { PortRule, Rules }
import ./wires { PortId, Wire }

// Wires that don't touch a box are judged the same with it or without it.
pub proof fn other_rules_stay(
  whole: Rules,
  before: Layout,
  after: Layout,
  gone: Str,
  wires: [Wire],
) {
  require are_rules_of(whole, before.boxes.values()), lacks_just(after, before, gone)
  require every wire in wires { not wire.touches_box(gone) }

  claim every rules: Rules {
    if are_rules_of(rules, after.boxes.values())
        and every pair: (Text, Text) { rules.compatible.has(pair) == whole.compatible.has(pair) } {
      rules.allow(wires) == whole.allow(wires)
    }
  } by {
    rules_by_id(whole, before)
    rules_by_id(rules, after)
    prove every id: PortId {
      rules.ports.get(id) == if id.box == gone { none } else { whole.ports.get(id) }
    }

    prove every id: Text { id == gone or rules.exempt.has(id) == whole.exempt.has(id) }

    prove every walk: Walk {
      is_loop(wires, rules.exempt, walk) == is_loop(wires, whole.exempt, walk)
    }
  }

  claim if whole.allow(wires) { after.allows(whole.compatible, wires) }
}

spec fn lacks_just(after: Layout, before: Layout, gone: Str) -> Bool {
  every id: Text {
    if id == gone {
      not after.boxes.has(id)
    } else {
      identical(after.boxes.get(id), before.boxes.get(id))
    }
  }
}

// The same as `are_rules_of`, but with each box looked up by its id.
proof fn rules_by_id(rules: Rules, layout: Layout) {
  require are_rules_of(rules, layout.boxes.values())

  claim every id: PortId { rules.ports.get(id) == rule_at(layout, id) }
  claim every id: Text {
    rules.exempt.has(id) == (layout.boxes.get(id) is some(box) and box.allows_loops)
  }
}

spec fn rule_at(layout: Layout, id: PortId) -> PortRule? {
  box = try layout.boxes.get(id.box)
  socket = try box.ports.first_where(socket => socket.name == id.name)
  PortRule { side: socket.side, kind: socket.kind, limit: socket.limit }
}
