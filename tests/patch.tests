// Sound boxes for the tests. An effect has five ports, of different types and limits.
import wiring { BoxSpec, Editor, Point, PortSpec, Wire, point }
import ./helpers { center }

pub fn effect(name: Str, x: F64, y: F64) -> BoxSpec {
  BoxSpec {
    id: name,
    corner: point(x, y),
    size: point(100.0, 100.0),
    ports: [
      PortSpec.input("in", "audio", point(0.0, 20.0)),
      PortSpec.input("mix", "audio", point(0.0, 50.0), limit: none),
      PortSpec.input("gain", "number", point(0.0, 80.0)),
      PortSpec.output("out", "audio", point(100.0, 20.0)),
      PortSpec.output("level", "number", point(100.0, 80.0), limit: 2),
    ],
  }
}

// Its one output is at (100, 20).
pub fn tone() -> BoxSpec {
  ports: List<PortSpec> = [PortSpec.output("out", "audio", point(100.0, 20.0))]
  BoxSpec { id: "tone", corner: point(0.0, 0.0), size: point(100.0, 40.0), ports }
}

// Its one input is 20 below its corner.
pub fn sink(name: Str, x: F64, y: F64, kind: Str = "audio") -> BoxSpec {
  ports: List<PortSpec> = [PortSpec.input("in", kind, point(0.0, 20.0))]
  BoxSpec { id: name, corner: point(x, y), size: point(100.0, 40.0), ports }
}

//   a   b   c
//   d   e   delay
pub fn boxes() -> List<BoxSpec> {
  [
    effect("a", 0.0, 0.0),
    effect("b", 400.0, 0.0),
    effect("c", 800.0, 0.0),
    effect("d", 0.0, 300.0),
    effect("e", 400.0, 300.0),
    BoxSpec { ..effect("delay", 800.0, 300.0), allows_loops: true },
  ]
}

pub fn editor_with(wires: [Wire]) -> Editor { Editor.new(boxes(), [("number", "audio")], wires) }

// Where a port is before any box has moved.
pub fn at(name: Str) -> Point { center(editor_with([]), name) }
