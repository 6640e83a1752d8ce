// The terms that the claims in wiring.stet use. None of this is ever run.
//
// Where a term takes `before`, that's the editor before a call, and `self` is the editor after it.
part of wiring

// The state of the editor.

spec fn Editor.drag(self) -> Move? {
  if @gesture is some(gesture) and gesture.action is :carrying(carry) { carry.move } else { none }
}

spec fn Editor.may_splice(self, wire: Wire) -> Bool {
  @gesture is some(gesture) and gesture.may_splice(wire)
}

// A box as the caller was last told of it, which differs only while it's being dragged.
spec fn Editor.at_rest(self, id: Text) -> BoxSpec? {
  box = @boxes().get(id)
  if @drag() is some(move) and move.box == id { placed(box, move.from) } else { box }
}

// Where the pointer is, if there are wires in hand.
spec fn Editor.loose_end(self) -> Point? {
  if @gesture is some(gesture) and gesture.drops() is not none { gesture.pointer } else { none }
}

spec fn Editor.keeps_all_but(self, id: Str, before: Editor) -> Bool {
  every other: Text {
    other == id or identical(@boxes().get(other), before.at_rest(other))
  }
}

// What `handle` promises about the wires.

spec fn batch_suits_outcome(outcome: Outcome) -> Bool {
  is_empty = outcome.batch() == Batch {}
  match outcome {
    :connected(batch) | :swapped(batch) => loses_no_wire(batch)
    :replaced(_) => true  // This is left to `displaces_rightly`.
    :spliced(move, batch) => is_splice(batch, move.box)
    :cut(batch) => batch.added.is_empty()
    :nothing | :abandoned | :refused(_) | :put_back | :moved(_) | :not_spliced(_, _) => is_empty
  }
}

// A replace takes out as few of its target's oldest wires as it can, and a swap trades them all.
spec fn Editor.displaces_rightly(self, outcome: Outcome) -> Bool {
  if outcome is not :replaced(_) | :swapped(_) { return true }
  @gesture is some(gesture) and gesture.displaces_rightly(@circuit, outcome)
}

// No drop plugs a wire in where the user can't see, wherever the pointer was before the release.
spec fn Editor.plugged_no_covered_port(self, before: Editor, outcome: Outcome) -> Bool {
  :connected(batch) | :replaced(batch) | :swapped(batch) = outcome else return true
  before.gesture?.action is some(:pulling(lights)) and every wire in batch.added {
    not @layout.is_covered(if lights.drops.bundle.side == :input { wire.to } else { wire.from })
  }
}

// What `handle` promises about the boxes and the gesture.

spec fn Editor.moved_boxes_as_reported(self, before: Editor, outcome: Outcome) -> Bool {
  every id: Text {
    if outcome.move() is some(move) and move.box == id {
      identical(before.at_rest(id)?.corner, some(move.from))
        and identical(@at_rest(id), placed(before.at_rest(id), move.to))
    } else {
      identical(@at_rest(id), before.at_rest(id))
    }
  }
}

spec fn Editor.has_boxes_at_rest(self) -> Bool {
  every id: Text { identical(@boxes().get(id), @at_rest(id)) }
}

// A box that has just been pressed may be spliced into any wire, unless it's being slid, or it has
// wires of its own and touches that one already.
spec fn Editor.has_right_candidates(self, tool: Tool) -> Bool {
  move = @drag() else return true
  every wire in @wires() {
    @may_splice(wire) == (tool != :slide and not is_behind_wired(@layout, @wires(), wire, move.box))
  }
}

spec fn Editor.has_same_candidates(self, before: Editor) -> Bool {
  every wire: Wire { @may_splice(wire) == before.may_splice(wire) }
}

// A press on anything begins a gesture, and takes hold of no wire or box but what it points at.
spec fn Editor.began_gesture(self, at: Point, tool: Tool) -> Bool {
  gesture = @gesture else return not @is_busy() and tool != :knife and @hit(at) is none
  @is_busy()
    and (tool == :knife or @hit(at) is not none)
    and gesture.starts_from(@hit(at), tool)
    and if @drag() is some(move) { @hit(at) == :box(move.box) } else { true }
}

spec fn Editor.continued_gesture(self, before: Editor, at: Point) -> Bool {
  @drag()?.box == before.drag()?.box
    and @is_busy() == before.is_busy()
    and if @gesture is some(gesture) { gesture.pointer == at } else { true }
}

// What `preview` promises about the target.

// Besides being in the right place, the target displaces no wire if a lit port at the same point
// would take the drop without that.
spec fn Editor.aims_rightly(self, shown: Preview) -> Bool {
  gesture = @gesture else return true
  drops = gesture.drops() else return true
  is_target(shown.target, drops, @layout, gesture.pointer, @tolerances)
    and if shown.target is some(id) { displaces_only_if_all_do(id, drops, @layout) } else { true }
}

// A drop on the port that shows under the pointer is accepted if that port is lit, and never goes
// anywhere else.
spec fn Editor.keeps_to_hit_port(self, shown: Preview) -> Bool {
  at = @loose_end() else return true
  some(:socket(id)) = @hit(at) else return true
  shown.target is some(target)
    and @layout.share_spot(id, target)
    and (shown.outcome.is_accepted_drop() or not @is_lit(id))
}

// A drop on a lit port's center is accepted there, however the boxes overlap.
spec fn Editor.accepts_at_lit_center(self, shown: Preview, id: PortId) -> Bool {
  if @is_lit(id) and @loose_end() is some(at) and @position(id) == at {
    shown.outcome.is_accepted_drop() and shown.target is some(target) and @position(target) == at
  } else {
    true
  }
}

// So is a drop on its rim, even where a box hides that, unless another port shows there.
spec fn Editor.accepts_at_lit_rim(self, shown: Preview, id: PortId) -> Bool {
  at = @loose_end() else return true
  if not @is_lit(id) or not @layout.is_within(id, at, @tolerances.port_radius) { return true }
  shown.outcome.is_accepted_drop() or @hit(at) is some(:socket(_))
}

// What `preview` promises about the outcome.

// A drop takes all of the wires in hand to the target if that's lit, or else gives its reason.
spec fn Editor.outcome_suits_target(self, shown: Preview) -> Bool {
  id = shown.target else return not shown.outcome.is_accepted_drop()
  drops = @gesture?.drops() else return false
  @is_lit(id) == shown.outcome.is_accepted_drop() and match shown.outcome {
    :connected(batch) => batch == drops.bundle.batch_to(id)
    :replaced(batch) | :swapped(batch) =>
      batch.removed == drops.removes(id) and batch.added == drops.adds(id)
    :put_back => drops.bundle.batch_to(id).added == drops.bundle.lifted
    :refused(reason) => @refusal_at(id) == reason
    else => false
  }
}

// Wires that are dropped at the spot that they came from stay as they were, unless their port is
// covered.
spec fn Editor.puts_back_at_home(self, shown: Preview) -> Bool {
  target = shown.target else return true
  drops = @gesture?.drops() else return true
  every id: PortId {
    if drops.bundle.was_plugged_into(id)
        and not @layout.is_covered(id)
        and @layout.share_spot(id, target) {
      shown.outcome is :put_back
    }
  }
}

// Only a port that shows can turn a drop away. If its box has ports at that point on the side that
// the wires need, the reason is the top one's.
spec fn Editor.refuses_only_at_hit_port(self, shown: Preview) -> Bool {
  if shown.outcome is not :refused(_) { return true }
  @loose_end() is some(at)
    and @hit(at) is some(:socket(under))
    and @gesture?.drops() is some(drops)
    and shown.target is some(id)
    and @layout.is_twin_or_self(id, under, drops.bundle.side)
}

// What `preview` promises about the drawing.

// The dimmed wires are those that will go, or just those in hand if they have no lit target.
spec fn Editor.dims_rightly(self, shown: Preview) -> Bool {
  if @gesture?.drops() is some(drops)
      and not shown.outcome.is_accepted_drop()
      and shown.lifted != drops.bundle.lifted {
    return false
  }

  match shown.outcome {
    :connected(batch) | :replaced(batch) | :swapped(batch) | :spliced(_, batch) | :cut(batch) =>
      shown.lifted == batch.removed
    else => true
  }
}

// Wires that have snapped to a port are drawn as they will be, even when they're being put back.
spec fn Editor.draws_snapped_wires(self, shown: Preview) -> Bool {
  if shown.target is some(id) and @is_lit(id) and @gesture?.drops() is some(drops) {
    @layout.draws(drops.adds(id), shown.loose)
  } else {
    true
  }
}

// So are the halves of a splice, and only a wire that's under the box is spliced.
spec fn Editor.draws_splice_under_box(self, shown: Preview) -> Bool {
  :spliced(move, batch) = shown.outcome else return true
  @layout.draws(batch.added, shown.loose)
    and every wire in batch.removed { is_under(@layout, wire, move.box) and @may_splice(wire) }
}
