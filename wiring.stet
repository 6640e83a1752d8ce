// Runs the pointer interactions of a node editor. It draws nothing and reads no devices.

pub module

import ./core/boxes as box_specs
import ./core/circuit { Circuit }
import ./core/geometry
import ./core/layout as layouts { Layout }
import ./core/wires as wire_types

// What the caller describes.
pub type BoxSpec = box_specs.BoxSpec
pub type PortSpec = box_specs.PortSpec
pub type Side = wire_types.Side
pub type PortId = wire_types.PortId
pub type Wire = wire_types.Wire
pub type Point = geometry.Point
pub type WireShape = geometry.WireShape
pub type Tolerances = layouts.Tolerances

// What it's told.
pub type Curve = geometry.Curve
pub type Hit = layouts.Hit
pub type Refusal = wire_types.Refusal
pub type BoxError = box_specs.BoxError

pub fn point(x: F64, y: F64) -> Point { geometry.point(x, y) }

pub type Editor {
  circuit: Circuit,
  layout: Layout,
  // These may be changed at any time, as when the view is zoomed.
  pub tolerances: Tolerances = Tolerances {},
}

// Each pair in `compatible` lets an output of the first type feed an input of the second. A type
// always fits itself. It fails if the wires already break a rule.
pub fn Editor.new(
  boxes: [BoxSpec],
  compatible: [(Text, Text)],
  wires: [Wire] = [],
  shape: WireShape = :rightward,
) -> Editor fails BoxError | Refusal {
  claim if succeeds {
    box_specs.are_rules_of(result.circuit.rules, boxes, compatible) and result.wires() == wires
  }

  layout = Layout.new(boxes, shape)
  Editor { circuit: Circuit.new(box_specs.rules_of(boxes, compatible), copy wires), layout }
}

// The boxes by their ids, from the bottom one to the top.
pub fn Editor.boxes(self) -> read Map<Text, BoxSpec> { @layout.boxes }

// The wires, from the oldest to the newest.
pub fn Editor.wires(self) -> [Wire] { @circuit.wires }

// Where a port's center is, or none if there's no such port.
pub fn Editor.position(self, id: PortId) -> Point? { @layout.position(id) }

// The curve to draw for a wire, or none if one of its ports doesn't exist.
pub fn Editor.curve(self, wire: Wire) -> Curve? {
  Curve.between(try @position(wire.from), try @position(wire.to), @layout.shape)
}

// What a press at a point would land on.
pub fn Editor.hit(self, at: Point) -> Hit? {
  if not geometry.is_measurable(at) { return none }
  @layout.hit(@circuit.wires, at, @tolerances)
}
