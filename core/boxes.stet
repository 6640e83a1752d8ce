// Boxes as the caller describes them, and the rules that follow from them.
import ./geometry { Point, Rect, is_measurable }
import ./rules { PortRule, Rules, are_distinct }
import ./wires { PortId, Side, Wire }

pub data PortSpec {
  // No other port of the box may have the same name, even on the other side.
  name: Text,
  side: Side,
  // The port's type.
  kind: Text,
  // Where the port's center is, from the box's corner.
  offset: Point,
  // The most wires that the port takes, or none for any number.
  limit: Size?,
}

pub data BoxSpec {
  id: Text,
  // The top left corner.
  corner: Point,
  size: Point,
  ports: List<PortSpec>,
  // A loop is allowed if it passes through a box like this, such as a delay.
  allows_loops: Bool = false,
}

pub type BoxError =
  | no_such_box(Text)
  | repeated_box(Text)
  | repeated_port(PortId)
  | bad_geometry(Text)

pub BoxError is Shown {
  fn text(self) -> Text {
    match self {
      :no_such_box(id) => "there's no box {id}"
      :repeated_box(id) => "two boxes are called {id}"
      :repeated_port(id) => "two ports are called {id}"
      :bad_geometry(id) => "{id} has a negative size, or a coordinate that isn't within 1e150 of 0"
    }
  }
}

pub fn PortSpec.input(name: Str, kind: Str, offset: Point, limit: Size? = 1) -> PortSpec {
  PortSpec { name, side: :input, kind, offset, limit }
}

pub fn PortSpec.output(name: Str, kind: Str, offset: Point, limit: Size? = none) -> PortSpec {
  PortSpec { name, side: :output, kind, offset, limit }
}

internal fn BoxSpec.rect(self) -> Rect { Rect { low: @corner, high: @corner + @size } }

pub fn is_well_formed(box: BoxSpec) -> Bool {
  is_measurable(box.corner)
    and is_measurable(box.size)
    and box.size.x >= 0.0
    and box.size.y >= 0.0
    and box.ports.all(socket => is_measurable(socket.offset))
}

pub fn rules_of(boxes: [BoxSpec], compatible: [(Text, Text)]) -> Rules fails BoxError {
  claim if succeeds { are_rules_of(result, boxes) }
  claim if are_distinct(boxes.map(box => box.id)) and every box in boxes { has_unique_ports(box) } {
    succeeds
  }

  claim if succeeds {
    every pair: (Text, Text) { result.compatible.has(pair) == compatible.has(pair) }
  }

  var ports = Map<PortId, PortRule>()
  for at, box in boxes {
    invariant every id, _ in ports {
      any done in boxes[..at] { declares(done, id) }
    }

    add_ports(edit ports, box)
  }

  exempt = Set.of(boxes.filter(box => box.allows_loops).map(box => box.id))
  Rules { ports, compatible: Set.of(compatible), exempt }
}

fn add_ports(edit ports: Map<PortId, PortRule>, box: BoxSpec) fails BoxError {
  claim if succeeds {
    has_ports(ports, box.id, box.ports) and has_unique_ports(box)
  }

  claim if has_unique_ports(box) and every id, _ in old ports { id.box != box.id } { succeeds }
  claim every id, rule in old ports { ports.get(id) == rule }
  claim every id, _ in ports { (old ports).has(id) or declares(box, id) }

  for at, socket in box.ports {
    invariant every id, _ in ports {
      (old ports).has(id)
        or (id.box == box.id and any done in box.ports[..at] { done.name == id.name })
    }

    id = PortId { box: box.id, name: socket.name }
    if ports.has(id) { fail :repeated_port(id) }
    ports[id] = PortRule { side: socket.side, kind: socket.kind, limit: socket.limit }
  }
}

// Whether the rules say what the caller did.
pub spec fn are_rules_of(rules: Rules, boxes: [BoxSpec]) -> Bool {
  (every box in boxes {
    has_ports(rules.ports, box.id, box.ports) and has_unique_ports(box)
  })
    and (every id, _ in rules.ports {
      any box in boxes { declares(box, id) }
    })
    and every id: Text {
      rules.exempt.has(id) == any box in boxes { box.id == id and box.allows_loops }
    }
}

// Whether the boxes have rules, and the wires keep them.
pub spec fn allow(boxes: [BoxSpec], compatible: [(Text, Text)], wires: [Wire]) -> Bool {
  (every box in boxes { has_unique_ports(box) }) and every rules: Rules {
    if are_rules_of(rules, boxes)
        and every pair: (Text, Text) { rules.compatible.has(pair) == compatible.has(pair) } {
      rules.allow(wires)
    }
  }
}

spec fn has_ports(ports: Map<PortId, PortRule>, box: Text, sockets: [PortSpec]) -> Bool {
  every socket in sockets {
    ports.get(PortId { box, name: socket.name })
      == PortRule { side: socket.side, kind: socket.kind, limit: socket.limit }
  }
}

pub spec fn has_unique_ports(box: BoxSpec) -> Bool {
  every i in 0..box.ports.size {
    every j in 0..i { box.ports[i].name != box.ports[j].name }
  }
}

spec fn declares(box: BoxSpec, id: PortId) -> Bool {
  box.id == id.box and any socket in box.ports { socket.name == id.name }
}

pub spec fn placed(box: BoxSpec?, corner: Point) -> BoxSpec? {
  if box is some(found) { BoxSpec { ..found, corner } } else { none }
}
