// A small sound patch for the tests, which use the package as a caller would.
import wiring { BoxSpec, Editor, Outcome, Point, PortId, PortSpec, Tool, Wire, point }

// Reads a name such as "a.out".
pub fn id(name: Str) -> PortId {
  (box, rest) = name.cut('.')
  PortId { box, name: rest else panic("a port's name has a dot") }
}

pub fn wire(from: Str, to: Str) -> Wire { Wire { from: id(from), to: id(to) } }

pub fn effect(name: Str, x: F64, y: F64) -> BoxSpec {
  BoxSpec {
    id: name,
    corner: point(x, y),
    size: point(100.0, 100.0),
    ports: [
      PortSpec.input("in", "audio", point(0.0, 20.0)),
      PortSpec.input("mix", "audio", point(0.0, 50.0), limit: none),
      PortSpec.input("gain", "number", point(0.0, 80.0)),
      PortSpec.output("out", "audio", point(100.0, 20.0)),
      PortSpec.output("level", "number", point(100.0, 80.0), limit: 2),
    ],
  }
}

// Its one output is at (100, 20).
pub fn tone() -> BoxSpec {
  ports: List<PortSpec> = [PortSpec.output("out", "audio", point(100.0, 20.0))]
  BoxSpec { id: "tone", corner: point(0.0, 0.0), size: point(100.0, 40.0), ports }
}

// Its one input is 20 below its corner.
pub fn sink(name: Str, x: F64, y: F64, kind: Str = "audio") -> BoxSpec {
  ports: List<PortSpec> = [PortSpec.input("in", kind, point(0.0, 20.0))]
  BoxSpec { id: name, corner: point(x, y), size: point(100.0, 40.0), ports }
}

//   a   b   c
//   d   e   delay
pub fn boxes() -> List<BoxSpec> {
  [
    effect("a", 0.0, 0.0),
    effect("b", 400.0, 0.0),
    effect("c", 800.0, 0.0),
    effect("d", 0.0, 300.0),
    effect("e", 400.0, 300.0),
    BoxSpec { ..effect("delay", 800.0, 300.0), allows_loops: true },
  ]
}

pub fn editor_with(wires: [Wire]) -> Editor { Editor.new(boxes(), [("number", "audio")], wires) }

// Where a port is before any box has moved.
pub fn at(name: Str) -> Point {
  editor_with([]).position(id(name)) else panic("no such port")
}

// Presses at one point and moves to another, without letting go.
pub fn hold(edit editor: Editor, from: Point, to: Point, tool: Tool = :grab) {
  _ = editor.handle(:press(from, tool))
  _ = editor.handle(:move(to))
}

pub fn drag(edit editor: Editor, from: Point, to: Point, tool: Tool = :grab) -> Outcome {
  hold(edit editor, from, to, tool)
  editor.handle(:release(to))
}
