// Laws about several calls. This file is only here for its proofs, and callers can't import it.
import ./core/circuit { changed, kept }
import ./core/dissolve { joins_of, source_of, wires_of }
import ./core/rules { Rules }
import ./core/splice { is_splice }
import ./core/subset_proof { subset_is_allowed }
import ./wiring { Batch, BoxSpec, Editor, Event, Wire }

// If an event splices in a box that has no wires, a dissolve gives back the wire that was there.
pub fn dissolve_undoes_splice(edit editor: Editor, event: Event) -> ProofOnly<Bool> {
  claim result

  spec before = editor.wires()
  outcome = editor.handle(event) catch _ { return proof_only(true) }
  :spliced(move, splice) = outcome else return proof_only(true)
  spec was_bare = every wire in before { not wire.touches_box(move.box) }

  // A wire ends at a real port, so the dissolve will find that input in the box's list.
  prove editor.position(splice.added[0].to) is not none
  prove if was_bare { restores(before, splice, editor.boxes()[move.box]) } by {
    joins_restore_wire(before, splice, editor.boxes()[move.box])
  }

  batch = editor.dissolve_box(move.box) catch _ { return proof_only(not was_bare) }
  proof_only(
    not was_bare
      or (batch.added == splice.removed
        and editor.wires() == kept(before, splice.removed) + splice.removed)
  )
}

// Whether a dissolve after the splice would leave the old wires, and so would keep the rules.
spec fn restores(before: [Wire], splice: Batch, box: BoxSpec) -> Bool {
  spliced = changed(before, splice)
  rest = kept(before, splice.removed)
  joins_of(spliced, box) == splice.removed
    and kept(spliced, wires_of(spliced, box.id)) == rest
    and every rules: Rules {
      if rules.allow(before) { rules.allow(rest + splice.removed) }
    }
}

proof fn joins_restore_wire(before: [Wire], splice: Batch, box: BoxSpec) {
  require is_splice(splice, box.id), before.has(splice.removed[0])
  require every wire in before { not wire.touches_box(box.id) }
  require any socket in box.ports { socket.name == splice.added[0].to.name }

  claim restores(before, splice, box)

  spliced = changed(before, splice)
  rest = kept(before, splice.removed)

  // The box's only wires are the splice's, so one gives the source and the other the input to join.
  prove source_of(spliced, box) == splice.removed[0].from
  prove every wire: Wire {
    joins_of(spliced, box).has(wire) == (wire == splice.removed[0])
  }

  prove joins_of(spliced, box) == splice.removed
  prove wires_of(spliced, box.id) == splice.added
  removal_undoes_addition(rest, splice.added)
  prove every rules: Rules {
    if rules.allow(before) { rules.allow(rest + splice.removed) }
  } by {
    renewal_is_allowed(rules, before, splice.removed)
  }
}

proof fn removal_undoes_addition(wires: [Wire], added: [Wire]) {
  require every wire in wires { not added.has(wire) }

  claim kept(wires + added, added) == wires

  prove kept(wires, added) == wires
}

// Making a wire the newest breaks no rule.
proof fn renewal_is_allowed(rules: Rules, wires: [Wire], renewed: [Wire]) {
  require rules.allow(wires), renewed is [wire] and wires.has(wire)

  claim rules.allow(kept(wires, renewed) + renewed)

  subset_is_allowed(rules, wires, kept(wires, renewed) + renewed)
}
