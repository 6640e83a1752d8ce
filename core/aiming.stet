// Chooses the port that the wires in the user's hand are aimed at, and previews a drop there.
import ./bundle { Bundle }
import ./drops { Drops }
import ./geometry { Curve, Point, distance, equal_points_are_as_far, is_measurable }
import ./layout { Layout, Tolerances }
import ./lights { Lights, should_be_lit }
import ./outcome { Outcome, Preview }
import ./wires { Batch, PortId }

pub fn preview(lights: Lights, layout: Layout, pointer: Point, tolerances: Tolerances) -> Preview {
  proved require layout.has_unique_ports() and lights.drops.can_go_home() and lights.knows(layout)
  proved require every anchor in lights.drops.bundle.anchors { layout.has_port(anchor) }
  proved require every id in lights.drops.allowed { layout.has_ends_of(lights.drops.adds(id)) }

  claim if result.outcome is :swapped(batch) and not lights.drops.bundle.lifted.is_empty() {
    loses_no_wire(batch)
  }

  claim if result.outcome is :connected(batch) {
    loses_no_wire(batch) and result.target is some(id) and batch == lights.drops.bundle.batch_to(id)
  }

  claim is_target(result.target, lights.drops, layout, pointer, tolerances)
  claim if layout.port_under_pointer(pointer, tolerances.port_radius) is some(under) {
    result.target is some(id)
      and layout.share_spot(under, id)
      and if result.outcome is :refused(_) {
        layout.is_twin_or_self(id, under, lights.drops.bundle.side)
      }
  }

  claim if result.target is some(id) {
    result.outcome.is_accepted_drop() == should_be_lit(id, lights.drops, layout)
      and displaces_only_if_all_do(id, lights.drops, layout)
  }

  claim if result.outcome is :refused(reason) {
    result.target is some(id) and lights.refusal(layout, id) == reason
  }

  claim if result.outcome.is_accepted_drop() {
    result.target is some(id)
      and is_drop_on(lights.drops, id, result.outcome)
      and result.lifted == lights.drops.removes(id)
  } else {
    result.lifted == lights.drops.bundle.lifted
      and if result.target is none {
        result.outcome is :abandoned
      } else {
        result.outcome is :refused(_)
      }
  }

  claim if result.target is some(id)
      and lights.drops.bundle.home() is some(home)
      and not layout.is_covered(home)
      and layout.share_spot(home, id) {
    result.outcome is :put_back
  }

  // Wires that have snapped to a port are drawn as they will be once they're dropped there.
  claim if result.target is some(id) and should_be_lit(id, lights.drops, layout) {
    layout.draws(lights.drops.adds(id), result.loose)
  }

  target = find_target(lights, layout, pointer, tolerances)
  var outcome = Outcome.abandoned
  if target is some(id) {
    reason = lights.refusal(layout, id) else return snapped_to(lights.drops, layout, id)
    outcome = :refused(reason)
  }

  bundle = lights.drops.bundle
  Preview { outcome, loose: loose_curves(bundle, layout, pointer), lifted: bundle.lifted, target }
}

// The preview of a drop on a lit port.
fn snapped_to(drops: Drops, layout: Layout, id: PortId) -> Preview {
  proved require layout.has_port(id) and layout.has_ends_of(drops.adds(id))
  proved require every anchor in drops.bundle.anchors { layout.has_port(anchor) }

  claim layout.draws(drops.adds(id), result.loose)

  sent_home = drops.sent_home(id)
  prove every at, wire in sent_home { drops.adds(id)[drops.bundle.anchors.size + at] == wire }
  Preview {
    outcome: drop_on(drops, id),
    loose: loose_curves(drops.bundle, layout, layout.center(id)) + layout.curves(sent_home),
    lifted: drops.bundle.lifted + drops.displaced_at(id),
    target: id,
  }
}

fn drop_on(drops: Drops, id: PortId) -> Outcome {
  claim is_drop_on(drops, id, result)
  claim if result is :swapped(batch) and not drops.bundle.lifted.is_empty() { loses_no_wire(batch) }

  batch = drops.batch_to(id)
  if not drops.displaced_at(id).is_empty() {
    return if drops.mode == :swap { :swapped(batch) } else { :replaced(batch) }
  }

  if batch.added == batch.removed { :put_back } else { :connected(batch) }
}

// A port that the pointer is on is the target even if it's dark, or a drop there would be accepted
// by a lit neighbor. Anywhere else, the nearest lit port draws the wire to it.
fn find_target(lights: Lights, layout: Layout, pointer: Point, tolerances: Tolerances) -> PortId? {
  proved require layout.has_unique_ports() and lights.drops.can_go_home() and lights.knows(layout)

  claim if result is some(id) { layout.has_port(id) }
  claim is_target(result, lights.drops, layout, pointer, tolerances)
  claim if layout.port_under_pointer(pointer, tolerances.port_radius) is some(under) {
    result is some(id)
      and layout.share_spot(under, id)
      and (should_be_lit(id, lights.drops, layout)
        or layout.is_twin_or_self(id, under, lights.drops.bundle.side))
  }

  claim if result is some(id)
      and lights.drops.bundle.home() is some(home)
      and layout.share_spot(home, id)
      and not layout.is_covered(home) {
    id == home
  }

  claim if result is some(id) { displaces_only_if_all_do(id, lights.drops, layout) }

  under = layout.port_under_pointer(pointer, tolerances.port_radius) else {
    reach = max(tolerances.snap_radius, tolerances.port_radius)
    nearest = try layout.nearest_port(pointer, reach, id => lights.is_lit(layout, id))
    proof ports_at_spot_are_as_far(layout, nearest, pointer)
    return lit_port_at_spot(lights, layout, layout.center(nearest)) else nearest
  }

  proof ports_at_spot_are_as_far(layout, under, pointer)
  if lit_port_at_spot(lights, layout, layout.center(under)) is some(lit) { return lit }

  // The drop will be refused. On a folded box, the reason that helps is that of a port on the side
  // that the wires need.
  layout.twin_or_self(under, lights.drops.bundle.side)
}

// Where lit ports are drawn on top of each other, as on a folded box, the wires go back to their
// own, or else to the top one that displaces nothing, or else to the top one.
fn lit_port_at_spot(lights: Lights, layout: Layout, spot: Point) -> PortId? {
  proved require layout.has_unique_ports() and lights.drops.can_go_home() and lights.knows(layout)

  claim if result is some(id) {
    should_be_lit(id, lights.drops, layout)
      and layout.position(id) == spot
      and displaces_only_if_all_do(id, lights.drops, layout)
  }

  claim every id: PortId {
    if should_be_lit(id, lights.drops, layout) and layout.position(id) == spot {
      result is not none and if lights.drops.bundle.home() == id { result == id }
    }
  }

  if lights.drops.bundle.home() is some(home)
      and layout.position(home) == spot
      and lights.is_lit(layout, home) {
    return home
  }

  layout.best_port_at_spot(
    spot,
    id => lights.is_lit(layout, id),
    id => lights.drops.displaced_at(id).is_empty(),
  )
}

fn loose_curves(bundle: Bundle, layout: Layout, end: Point) -> List<Curve> {
  proved require every anchor in bundle.anchors { layout.has_port(anchor) }

  bundle.anchors.map(anchor => match bundle.side {
    :input => Curve.between(layout.center(anchor), end, layout.shape)
    :output => Curve.between(end, layout.center(anchor), layout.shape)
  })
}

proof fn ports_at_spot_are_as_far(layout: Layout, id: PortId, pointer: Point) {
  require layout.has_port(id)

  claim every other: PortId {
    if layout.position(other) == layout.center(id) {
      distance(pointer, layout.center(other)) == distance(pointer, layout.center(id))
        or distance(pointer, layout.center(id)).is_nan()
    }
  } by {
    equal_points_are_as_far(pointer, layout.center(other), layout.center(id))
  }
}

// No box hides a lit port's center, and no other point is as near to it.
pub proof fn lit_center_is_target(
  target: PortId?,
  drops: Drops,
  layout: Layout,
  at: Point,
  tolerances: Tolerances,
  id: PortId,
) {
  require is_target(target, drops, layout, at, tolerances), is_measurable(at)

  claim if should_be_lit(id, drops, layout) and layout.position(id) == at {
    target is some(chosen)
      and should_be_lit(chosen, drops, layout)
      and layout.position(chosen) == at
  }
}

// Whether an outcome has the right name and changes for an accepted drop on a port.
pub spec fn is_drop_on(drops: Drops, id: PortId, outcome: Outcome) -> Bool {
  displaces = not drops.displaced_at(id).is_empty()
  match outcome {
    :put_back => not displaces and drops.bundle.batch_to(id).added == drops.bundle.lifted
    :connected(batch) | :replaced(batch) | :swapped(batch) => batch.removed == drops.removes(id)
      and batch.added == drops.adds(id)
      and (outcome is :connected(_)) == not displaces
      and (outcome is :swapped(_)) == (displaces and drops.mode == :swap)
    else => false
  }
}

// Either one wire is new, or each wire that's removed comes back with one of its ends in place.
pub spec fn loses_no_wire(batch: Batch) -> Bool {
  if batch.removed.is_empty() { return batch.added.size == 1 }
  batch.added.size == batch.removed.size and every at, wire in batch.removed {
    batch.added[at].from == wire.from or batch.added[at].to == wire.to
  }
}

// Whether the target displaces nothing, if that's true of any lit port at its spot.
pub spec fn displaces_only_if_all_do(target: PortId, drops: Drops, layout: Layout) -> Bool {
  every id: PortId {
    if should_be_lit(id, drops, layout)
        and layout.share_spot(id, target)
        and drops.displaced_at(id).is_empty() {
      drops.displaced_at(target).is_empty()
    }
  }
}

// On a port, the target is at that port's spot, and is dark only if every port there is.
// Where no port shows, it's the nearest lit one in reach.
pub spec fn is_target(
  target: PortId?,
  drops: Drops,
  layout: Layout,
  at: Point,
  tolerances: Tolerances,
) -> Bool {
  on_port = tolerances.port_radius
  reach = max(tolerances.snap_radius, on_port)
  if every id: PortId { not layout.shows(id, at, on_port) } {
    chosen = target else return every id: PortId {
      if should_be_lit(id, drops, layout) { not layout.is_within(id, at, reach) }
    }

    return should_be_lit(chosen, drops, layout)
      and layout.is_within(chosen, at, reach)
      and every id: PortId {
        if should_be_lit(id, drops, layout) and layout.is_within(id, at, reach) {
          not layout.is_nearer(id, chosen, at)
        }
      }
  }

  chosen = target else return false
  (any under: PortId {
    layout.is_nearest(under, at, on_port) and layout.share_spot(under, chosen)
  })
    and every id: PortId {
      if should_be_lit(id, drops, layout)
          and layout.is_within(id, at, on_port)
          and layout.share_spot(id, chosen) {
        should_be_lit(chosen, drops, layout)
      }
    }
}
