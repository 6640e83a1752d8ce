// Where the boxes, ports and wires are, and which of them is at a point.
import ./boxes { BoxError, BoxSpec, allow, are_rules_of, has_unique_ports, is_well_formed, placed }
import ./geometry { Curve, Point, WireShape, distance }
import ./rules { Rules }
import ./wires { PortId, Side, Wire }

// How near the pointer has to be, in the boxes' units. The defaults suit pixels.
pub data Tolerances {
  // To be on a port.
  port_radius: F64 = 8.0,
  // To draw a loose wire to a lit port.
  snap_radius: F64 = 24.0,
  // To be on a wire.
  wire_radius: F64 = 5.0,
  // To stay a click, after a press.
  drag_distance: F64 = 3.0,
} where port_radius >= 0.0 and snap_radius >= 0.0 and wire_radius >= 0.0 and drag_distance >= 0.0

pub type Hit = socket(PortId) | box(Text) | wire(Wire)

// The boxes are in drawing order, so a later one covers an earlier one.
pub type Layout { pub readonly boxes: Map<Text, BoxSpec>, pub readonly shape: WireShape }
  claim every id, box in @boxes { box.id == id }

pub fn Layout.new(boxes: [BoxSpec], shape: WireShape) -> Layout fails BoxError {
  var by_id = Map<Text, BoxSpec>()
  for box in boxes {
    if by_id.has(box.id) { fail :repeated_box(box.id) }
    if not is_well_formed(box) { fail :bad_geometry(box.id) }
    by_id[box.id] = box
  }

  Layout { boxes: by_id, shape }
}

// A new box goes on top, and one that replaces another takes its layer.
pub fn Layout.with_box(take self, box: BoxSpec) -> Layout {
  @boxes[box.id] = box
  self
}

pub fn Layout.remove(edit self, box: Str) {
  claim @boxes.keys() == (old @boxes).keys().filter(id => id != box)
  claim every id: Text {
    if id == box { not @boxes.has(id) } else { identical(@boxes.get(id), (old @boxes).get(id)) }
  }

  @boxes.retain((id, _) => id != box)
}

pub fn Layout.place(edit self, box: Str, corner: Point) {
  proved require @boxes.has(box)

  claim @boxes.keys() == (old @boxes).keys()
  claim every id: PortId { @has_port(id) == (old self).has_port(id) }
  claim every id: Text {
    was = (old @boxes).get(id)
    identical(@boxes.get(id), if id == box { placed(was, corner) } else { was })
  }

  claim every rules: Rules {
    if are_rules_of(rules, (old @boxes).values()) { are_rules_of(rules, @boxes.values()) }
  }

  @boxes[box].corner = corner
}

pub fn Layout.position(self, id: PortId) -> Point? {
  claim (result is not none) == @has_port(id)

  box = try @boxes.get(id.box)
  socket = try box.ports.first_where(socket => socket.name == id.name)
  box.corner + socket.offset
}

// Like `position`, for a port that's known to exist.
pub fn Layout.center(self, id: PortId) -> Point {
  proved require @has_port(id)

  @position(id) else never
}

pub fn Layout.curve(self, wire: Wire) -> Curve {
  proved require @has_port(wire.from) and @has_port(wire.to)

  Curve.between(@center(wire.from), @center(wire.to), @shape)
}

pub fn Layout.curves(self, wires: [Wire]) -> List<Curve> {
  proved require @has_ends_of(wires)

  claim @draws(wires, result)

  wires.map(wire => @curve(wire))
}

// Ports are over their boxes, and boxes are over wires. The wires have to be listed oldest first.
pub fn Layout.hit(self, wires: [Wire], at: Point, tolerances: Tolerances) -> Hit? {
  proved require @has_ends_of(wires) and @has_unique_ports()

  claim match result {
    some(:socket(id)) => @has_port(id)
    some(:box(id)) => @boxes.has(id)
    some(:wire(wire)) => wires.has(wire)
    none => true
  }

  if @port_under_pointer(at, tolerances.port_radius) is some(id) { return :socket(id) }
  if @top_box(at) is some(layer) { return :box(@boxes.key_at(layer)) }
  :wire(try @nearest_wire(wires, at, tolerances.wire_radius))
}

// The port that a press or a drop is on, which is the nearest one that shows at that point.
pub fn Layout.port_under_pointer(self, at: Point, radius: F64) -> PortId? {
  proved require @has_unique_ports()

  claim if result is some(id) { @shows(id, at, radius) }
  claim every other: PortId {
    if @shows(other, at, radius) { result is some(id) and not @is_nearer(other, id, at) }
  }

  top = @top_box(at) else 0
  @nearest_port(at, radius, id => @boxes.position(id.box) is some(layer) and layer >= top)
}

fn Layout.top_box(self, at: Point) -> Int? {
  for layer in reverse 0..@boxes.size {
    if @boxes.value_at(layer).rect().contains(at) { return layer }
  }

  none
}

// Of two ports that are as near as each other, this returns the one that's drawn later. It starts
// at the top, so that it needn't ask about the rest of a pile.
pub fn Layout.nearest_port(self, at: Point, radius: F64, is_wanted: fn(PortId) -> Bool) -> PortId? {
  proved require @has_unique_ports()

  claim if result is some(id) { is_wanted(id) and @is_within(id, at, radius) }
  claim every other: PortId {
    if is_wanted(other) and @is_within(other, at, radius) {
      result is some(id) and not @is_nearer(other, id, at)
    }
  }

  var nearest: PortId? = none, least = radius
  for layer in reverse 0..@boxes.size {
    invariant @is_bound(least, nearest, at, radius)
    invariant every other: PortId {
      if is_wanted(other) and @is_at_or_above(other, layer, 0) {
        @is_outdone(other, least, nearest, at, radius)
      }
    }

    box = @boxes.value_at(layer)
    for index, socket in reverse box.ports {
      invariant @is_bound(least, nearest, at, radius)
      invariant every other: PortId {
        if is_wanted(other) and @is_at_or_above(other, layer, index) {
          @is_outdone(other, least, nearest, at, radius)
        }
      }

      gap = distance(at, box.corner + socket.offset)
      is_nearer = if nearest is none { gap <= least } else { gap < least }
      if not is_nearer { continue }
      id = PortId { box: box.id, name: socket.name }
      if is_wanted(id) {
        nearest = id
        least = gap
      }
    }
  }

  nearest
}

// Of the wanted ports at a spot, returns the top one that's preferred, or else the top one.
pub fn Layout.best_port_at_spot(
  self,
  spot: Point,
  is_wanted: fn(PortId) -> Bool,
  is_preferred: fn(PortId) -> Bool,
) -> PortId? {
  proved require @has_unique_ports()

  claim if result is some(id) { is_wanted(id) and @position(id) == spot }
  claim every other: PortId {
    if is_wanted(other) and @position(other) == spot {
      result is some(id) and (is_preferred(id) or not is_preferred(other))
    }
  }

  var top: PortId? = none
  for layer in reverse 0..@boxes.size {
    // `top` is the port to fall back on, since none so far was both wanted and preferred.
    invariant if top is some(id) { is_wanted(id) and @position(id) == spot }
    invariant every other: PortId {
      if is_wanted(other) and @position(other) == spot and @is_at_or_above(other, layer, 0) {
        top is not none and not is_preferred(other)
      }
    }

    box = @boxes.value_at(layer)
    for index, socket in reverse box.ports {
      invariant if top is some(id) { is_wanted(id) and @position(id) == spot }
      invariant every other: PortId {
        if is_wanted(other) and @position(other) == spot and @is_at_or_above(other, layer, index) {
          top is not none and not is_preferred(other)
        }
      }

      if box.corner + socket.offset != spot { continue }
      id = PortId { box: box.id, name: socket.name }
      if is_preferred(id) {
        if is_wanted(id) { return id }
      } else if top is none and is_wanted(id) {
        top = id
      }
    }
  }

  top
}

// A port's twins are all that its own box has at its spot, as when the box is folded. This returns
// the top twin on a side, or the port itself if there's none.
pub fn Layout.twin_or_self(self, id: PortId, side: Side) -> PortId {
  proved require @has_unique_ports() and @has_port(id)

  claim @has_port(result) and @share_spot(id, result)
  claim @is_twin_or_self(result, id, side)

  (box, spot) = (@boxes[id.box], @center(id))
  top = box.ports.last_where(socket => socket.side == side and box.corner + socket.offset == spot)
  if top is some(twin) { PortId { box: id.box, name: twin.name } } else { id }
}

// Returns the newest of the wires that are as near as any, apart from rounding. The wires have to
// be listed oldest first, since a tie goes to the later one.
pub fn Layout.nearest_wire(self, wires: [Wire], at: Point, radius: F64) -> Wire? {
  proved require @has_ends_of(wires)

  claim if result is some(wire) { wires.has(wire) }

  var chosen: Wire? = none, nearest_gap = radius, nearest_margin = 0.0
  for wire in wires {
    curve = @curve(wire)
    margin = curve.tie_margin(at)

    // Rounding may have changed either wire's distance, so a tie gets the larger of their margins.
    tie_limit = nearest_gap + max(margin, nearest_margin)

    // A tie can straddle the radius, but a huge wire's margin mustn't bring it in from further off.
    radius_limit = radius + min(margin, nearest_margin)

    gap = curve.distance_within(at, min(tie_limit, radius_limit)) else continue
    chosen = wire

    // Ties are measured from the very nearest wire, or a row of them could creep away from it.
    if gap <= nearest_gap {
      nearest_gap = gap
      nearest_margin = margin
    }
  }

  chosen
}

// The terms that the claims use.

pub spec fn Layout.has_port(self, id: PortId) -> Bool {
  @boxes.get(id.box) is some(box) and any socket in box.ports { socket.name == id.name }
}

pub spec fn Layout.has_unique_ports(self) -> Bool {
  every _, box in @boxes { has_unique_ports(box) }
}

pub spec fn Layout.is_within(self, id: PortId, at: Point, radius: F64) -> Bool {
  @position(id) is some(center) and distance(at, center) <= radius
}

pub spec fn Layout.is_nearer(self, id: PortId, other: PortId, at: Point) -> Bool {
  @position(id) is some(near)
    and @position(other) is some(far)
    and distance(at, near) < distance(at, far)
}

// Whether a point is on a port, with no higher box in the way.
pub spec fn Layout.shows(self, id: PortId, at: Point, radius: F64) -> Bool {
  @is_within(id, at, radius)
    and @boxes.position(id.box) is some(own)
    and every layer in own + 1..@boxes.size { not @boxes.value_at(layer).rect().contains(at) }
}

// Whether a port's center is on a box that's higher than its own.
pub spec fn Layout.is_covered(self, id: PortId) -> Bool {
  @position(id) is some(center)
    and @boxes.position(id.box) is some(own)
    and any layer in own + 1..@boxes.size { @boxes.value_at(layer).rect().contains(center) }
}

// Whether a box is the highest one that's on a port's center.
pub spec fn Layout.is_top_over(self, box: Text, id: PortId) -> Bool {
  @position(id) is some(center)
    and @boxes.position(box) is some(top)
    and @boxes.value_at(top).rect().contains(center)
    and every layer in top + 1..@boxes.size { not @boxes.value_at(layer).rect().contains(center) }
}

pub spec fn Layout.is_nearest(self, id: PortId, at: Point, radius: F64) -> Bool {
  @shows(id, at, radius) and every other: PortId {
    if @shows(other, at, radius) { not @is_nearer(other, id, at) }
  }
}

pub spec fn Layout.share_spot(self, id: PortId, other: PortId) -> Bool {
  id == other or @position(id) == @position(other)
}

// Whether a port is the top one on a side that `near`'s box has at that spot, or `near` if it has
// none.
pub spec fn Layout.is_twin_or_self(self, id: PortId, near: PortId, side: Side) -> Bool {
  box = @boxes.get(near.box) else return false
  top = box.ports.find_last_where(socket => {
    socket.side == side and @position(near) == box.corner + socket.offset
  })

  id.box == near.box
    and id.name == if top is some(index) { box.ports[index].name } else { near.name }
}

pub spec fn Layout.has_ports_of(self, rules: Rules) -> Bool {
  @has_unique_ports() and every id: PortId { @has_port(id) == rules.ports.has(id) }
}

pub spec fn Layout.allows(self, compatible: Set<(Text, Text)>, wires: [Wire]) -> Bool {
  allow(@boxes.values(), compatible.keys(), wires)
}

pub spec fn Layout.has_ends_of(self, wires: [Wire]) -> Bool {
  every wire in wires { @has_port(wire.from) and @has_port(wire.to) }
}

pub spec fn Layout.draws(self, wires: [Wire], curves: [Curve]) -> Bool {
  curves.size == wires.size and every at, wire in wires {
    @position(wire.from) is some(start)
      and @position(wire.to) is some(end)
      and identical(curves[at], Curve.between(start, end, @shape))
  }
}

// The terms that the search for the nearest port uses.

spec fn Layout.is_bound(self, least: F64, nearest: PortId?, at: Point, radius: F64) -> Bool {
  id = nearest else return identical(least, radius)
  least <= radius and @position(id) is some(center) and identical(least, distance(at, center))
}

spec fn Layout.is_outdone(
  self,
  id: PortId,
  least: F64,
  nearest: PortId?,
  at: Point,
  radius: F64,
) -> Bool {
  if @position(id) is some(center) and distance(at, center) <= radius {
    nearest is not none and least <= distance(at, center)
  } else {
    true
  }
}

spec fn Layout.is_at_or_above(self, id: PortId, layer: Int, index: Int) -> Bool {
  own = @boxes.position(id.box) else return false
  place = @boxes.value_at(own).ports.find_where(socket => socket.name == id.name) else return false
  own > layer or (own == layer and place >= index)
}
