// Short ways to name ports and wires, work the pointer and read reasons, for tests of any boxes.
import wiring { Batch, BoxSpec, Editor, Outcome, Point, PortId, Tool, Wire, point }

// Reads a name such as "a.out".
pub fn id(name: Str) -> PortId {
  (box, rest) = name.cut('.')
  PortId { box, name: rest else panic("a port's name has a dot") }
}

pub fn wire(from: Str, to: Str) -> Wire { Wire { from: id(from), to: id(to) } }

// Reads a list such as "a>x b>y", where a>x is the wire from a.out to x.in.
pub fn wires(names: Str) -> List<Wire> {
  names.words().map(name => {
    (from, to) = name.cut('>')
    wire("{from}.out", "{to else panic("a wire's name has a >")}.in")
  })
}

pub fn batch(removed: Str, added: Str) -> Batch {
  Batch { removed: wires(removed), added: wires(added) }
}

// A box with no ports, for covering those of others.
pub fn lid(name: Str, x: F64, y: F64) -> BoxSpec {
  BoxSpec { id: name, corner: point(x, y), size: point(50.0, 50.0), ports: [] }
}

// Presses at one point and moves to another, without letting go.
pub fn hold(edit editor: Editor, from: Point, to: Point, tool: Tool = :grab) {
  _ = editor.handle(:press(from, tool))
  _ = editor.handle(:move(to))
}

// Does the same, and lets go.
pub fn drag(edit editor: Editor, from: Point, to: Point, tool: Tool = :grab) -> Outcome {
  hold(edit editor, from, to, tool)
  editor.handle(:release(to))
}

pub fn center(editor: Editor, name: Str) -> Point {
  editor.position(id(name)) else panic("no such port")
}

// Presses on one port and moves to another, without letting go.
pub fn aim(edit editor: Editor, from: Str, to: Str, tool: Tool = :grab) {
  hold(edit editor, center(editor, from), center(editor, to), tool)
}

// Does the same, and lets go.
pub fn pull(edit editor: Editor, from: Str, to: Str, tool: Tool = :grab) -> Outcome {
  drag(edit editor, center(editor, from), center(editor, to), tool)
}

// Why a drop was refused, or none if it wasn't.
pub fn reason_for(outcome: Outcome) -> Text? {
  if outcome is :refused(reason) { "{reason}" } else { none }
}

// Why a port is dark, or none if it's lit.
pub fn reason_at(editor: Editor, name: Str) -> Text? {
  editor.refusal_at(id(name)).map(reason => "{reason}")
}
