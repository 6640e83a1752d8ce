// Chooses the port that the wires in the user's hand are aimed at, and previews a drop there.
import ./bundle { Bundle }
import ./geometry { Curve, Point, distance, equal_points_are_as_far, is_measurable }
import ./hand { Hand, is_open }
import ./layout { Layout, Tolerances }
import ./outcome { Outcome, Preview }
import ./pull { Pull }
import ./wires { Batch, PortId }

pub fn preview(hand: Hand, layout: Layout, pointer: Point, tolerances: Tolerances) -> Preview {
  proved require layout.has_unique_ports() and hand.pull.can_go_home() and hand.knows(layout)
  proved require every anchor in hand.pull.bundle.anchors { layout.has_port(anchor) }
  proved require every id in hand.pull.allowed { layout.has_ends_of(hand.pull.adds(id)) }

  claim if result.outcome is :swapped(batch) and not hand.pull.bundle.lifted.is_empty() {
    loses_no_wire(batch)
  }

  claim if result.outcome is :connected(batch) {
    loses_no_wire(batch) and result.target is some(id) and batch == hand.pull.bundle.batch_to(id)
  }

  claim is_target(result.target, hand.pull, layout, pointer, tolerances)
  claim if layout.port_at(pointer, tolerances.port_radius) is some(under) {
    result.target is some(id)
      and layout.share_spot(under, id)
      and if result.outcome is :refused(_) { layout.stands_for(id, under, hand.pull.bundle.side) }
  }

  claim if result.target is some(id) {
    result.outcome.is_accepted_drop() == is_open(id, hand.pull, layout)
      and displaces_only_if_all_do(id, hand.pull, layout)
  }

  claim if result.outcome is :refused(reason) {
    result.target is some(id) and hand.refusal(layout, id) == reason
  }

  claim if result.outcome.is_accepted_drop() {
    result.target is some(id)
      and is_drop_on(hand.pull, id, result.outcome)
      and result.lifted == hand.pull.removes(id)
  } else {
    result.lifted == hand.pull.bundle.lifted
      and if result.target is none {
        result.outcome is :abandoned
      } else {
        result.outcome is :refused(_)
      }
  }

  claim if result.target is some(id)
      and hand.pull.bundle.home() is some(home)
      and not layout.is_covered(home)
      and layout.share_spot(home, id) {
    result.outcome is :put_back
  }

  // Wires that have snapped to a port are drawn as they will be once they're dropped there.
  claim if result.target is some(id) and is_open(id, hand.pull, layout) {
    layout.draws(hand.pull.adds(id), result.loose)
  }

  target = find_target(hand, layout, pointer, tolerances)
  var outcome = Outcome.abandoned
  if target is some(id) {
    reason = hand.refusal(layout, id) else return snapped_to(hand.pull, layout, id)
    outcome = :refused(reason)
  }

  bundle = hand.pull.bundle
  Preview { outcome, loose: loose_curves(bundle, layout, pointer), lifted: bundle.lifted, target }
}

// The preview of a drop on a lit port.
fn snapped_to(pull: Pull, layout: Layout, id: PortId) -> Preview {
  proved require layout.has_port(id) and layout.has_ends_of(pull.adds(id))
  proved require every anchor in pull.bundle.anchors { layout.has_port(anchor) }

  claim layout.draws(pull.adds(id), result.loose)

  sent_home = pull.sent_home(id)
  prove every at, wire in sent_home { pull.adds(id)[pull.bundle.anchors.size + at] == wire }
  Preview {
    outcome: drop_on(pull, id),
    loose: loose_curves(pull.bundle, layout, layout.center(id)) + layout.curves(sent_home),
    lifted: pull.bundle.lifted + pull.displaced_at(id),
    target: id,
  }
}

fn drop_on(pull: Pull, id: PortId) -> Outcome {
  claim is_drop_on(pull, id, result)
  claim if result is :swapped(batch) and not pull.bundle.lifted.is_empty() { loses_no_wire(batch) }

  batch = pull.batch_to(id)
  if not pull.displaced_at(id).is_empty() {
    return if pull.mode == :swap { :swapped(batch) } else { :replaced(batch) }
  }

  if batch.added == batch.removed { :put_back } else { :connected(batch) }
}

// A port that the pointer is on is the target even if it's dark, or a drop there would be accepted
// by a lit neighbor. Anywhere else, the nearest lit port draws the wire to it.
fn find_target(hand: Hand, layout: Layout, pointer: Point, tolerances: Tolerances) -> PortId? {
  proved require layout.has_unique_ports() and hand.pull.can_go_home() and hand.knows(layout)

  claim if result is some(id) { layout.has_port(id) }
  claim is_target(result, hand.pull, layout, pointer, tolerances)
  claim if layout.port_at(pointer, tolerances.port_radius) is some(under) {
    result is some(id)
      and layout.share_spot(under, id)
      and (is_open(id, hand.pull, layout) or layout.stands_for(id, under, hand.pull.bundle.side))
  }

  claim if result is some(id)
      and hand.pull.bundle.home() is some(home)
      and layout.share_spot(home, id)
      and not layout.is_covered(home) {
    id == home
  }

  claim if result is some(id) { displaces_only_if_all_do(id, hand.pull, layout) }

  reach = max(tolerances.snap_radius, tolerances.port_radius)
  near = try (layout.port_at(pointer, tolerances.port_radius)
    else layout.nearest_port(pointer, reach, id => hand.is_lit(layout, id)))
  choose_at_spot(hand, layout, near, pointer, reach)
}

// Where ports are drawn on top of each other, as on a folded box, the wires go back to their own if
// that's lit, or else to the top lit one that displaces nothing, or else to the top lit one. If
// none is lit, the reason that helps is that of the box's port on the side that the wires need.
fn choose_at_spot(hand: Hand, layout: Layout, near: PortId, pointer: Point, reach: F64) -> PortId {
  proved require layout.has_unique_ports() and hand.pull.can_go_home() and hand.knows(layout)
  proved require layout.is_within(near, pointer, reach)

  claim layout.has_port(result) and layout.share_spot(near, result)
  claim layout.is_within(result, pointer, reach)
  claim is_open(result, hand.pull, layout) or layout.stands_for(result, near, hand.pull.bundle.side)
  claim every id: PortId {
    if layout.is_nearer(id, result, pointer) { layout.is_nearer(id, near, pointer) }
  }

  claim every id: PortId {
    if is_open(id, hand.pull, layout)
        and layout.is_within(id, pointer, reach)
        and layout.share_spot(id, result) {
      is_open(result, hand.pull, layout)
    }
  }

  claim if hand.pull.bundle.home() is some(home)
      and is_open(home, hand.pull, layout)
      and layout.share_spot(home, result) {
    result == home
  }

  claim displaces_only_if_all_do(result, hand.pull, layout)

  spot = layout.center(near)
  prove every id: PortId {
    if layout.position(id) == spot {
      distance(pointer, layout.center(id)) == distance(pointer, layout.center(near))
    }
  } by {
    equal_points_are_as_far(pointer, layout.center(id), layout.center(near))
  }

  if hand.pull.bundle.home() is some(home)
      and layout.position(home) == spot
      and hand.is_lit(layout, home) {
    return home
  }

  lit = layout.top_port_at(
    spot,
    id => hand.is_lit(layout, id),
    id => hand.pull.displaced_at(id).is_empty(),
  )

  lit else layout.top_port_on(hand.pull.bundle.side, near) else near
}

fn loose_curves(bundle: Bundle, layout: Layout, end: Point) -> List<Curve> {
  proved require every anchor in bundle.anchors { layout.has_port(anchor) }

  bundle.anchors.map(anchor => match bundle.side {
    :input => Curve.between(layout.center(anchor), end, layout.shape)
    :output => Curve.between(end, layout.center(anchor), layout.shape)
  })
}

// No box hides a lit port's center, and no other point is as near to it.
pub proof fn lit_center_is_target(
  target: PortId?,
  pull: Pull,
  layout: Layout,
  at: Point,
  tolerances: Tolerances,
  id: PortId,
) {
  require is_target(target, pull, layout, at, tolerances), is_measurable(at)
  require is_open(id, pull, layout), layout.position(id) == at

  claim target is some(chosen) and is_open(chosen, pull, layout) and layout.position(chosen) == at
}

// Whether an outcome has the right name and changes for an accepted drop on a port.
pub spec fn is_drop_on(pull: Pull, id: PortId, outcome: Outcome) -> Bool {
  displaces = not pull.displaced_at(id).is_empty()
  match outcome {
    :put_back => not displaces and pull.bundle.batch_to(id).added == pull.bundle.lifted
    :connected(batch) | :replaced(batch) | :swapped(batch) => batch.removed == pull.removes(id)
      and batch.added == pull.adds(id)
      and (outcome is :connected(_)) == not displaces
      and (outcome is :swapped(_)) == (displaces and pull.mode == :swap)
    else => false
  }
}

// Either one wire is new, or each wire that's removed comes back with one of its ends in place.
pub spec fn loses_no_wire(batch: Batch) -> Bool {
  if batch.removed.is_empty() { return batch.added.size == 1 }
  batch.added.size == batch.removed.size and every at, wire in batch.removed {
    batch.added[at].from == wire.from or batch.added[at].to == wire.to
  }
}

// Whether the target displaces nothing, if that's true of any lit port at its spot.
pub spec fn displaces_only_if_all_do(target: PortId, pull: Pull, layout: Layout) -> Bool {
  every id: PortId {
    if is_open(id, pull, layout)
        and layout.share_spot(id, target)
        and pull.displaced_at(id).is_empty() {
      pull.displaced_at(target).is_empty()
    }
  }
}

// On a port, the target is at that port's spot, and is dark only if every port there is.
// Where no port shows, it's the nearest lit one in reach.
pub spec fn is_target(
  target: PortId?,
  pull: Pull,
  layout: Layout,
  at: Point,
  tolerances: Tolerances,
) -> Bool {
  on_port = tolerances.port_radius
  reach = max(tolerances.snap_radius, on_port)
  if every id: PortId { not layout.shows(id, at, on_port) } {
    chosen = target else return every id: PortId {
      if is_open(id, pull, layout) { not layout.is_within(id, at, reach) }
    }

    return is_open(chosen, pull, layout)
      and layout.is_within(chosen, at, reach)
      and every id: PortId {
        if is_open(id, pull, layout) and layout.is_within(id, at, reach) {
          not layout.is_nearer(id, chosen, at)
        }
      }
  }

  chosen = target else return false
  (any under: PortId {
    layout.is_nearest(under, at, on_port) and layout.share_spot(under, chosen)
  })
    and every id: PortId {
      if is_open(id, pull, layout)
          and layout.is_within(id, at, on_port)
          and layout.share_spot(id, chosen) {
        is_open(chosen, pull, layout)
      }
    }
}
