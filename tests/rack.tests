// Six plain boxes, for the tests of the drop modes and of dissolving.
import wiring { Batch, BoxSpec, DropMode, Editor, Outcome, Point, PortSpec, Tool, Wire, point }
import ./patch { hold, id, wire }

pub data Rack { boxes: List<BoxSpec> }

//   a   x
//   b   y
//   c   z
pub fn Rack.new() -> Rack {
  names = ["a", "b", "c", "x", "y", "z"]
  boxes =
    List.filled_by(names.size, n => plain_box(names[n], F64(n / 3) * 300.0, F64(n % 3) * 100.0))
  Rack { boxes }
}

pub fn plain_box(name: Str, x: F64, y: F64) -> BoxSpec {
  BoxSpec {
    id: name,
    corner: point(x, y),
    size: point(100.0, 40.0),
    ports: [
      PortSpec.input("in", "mono", point(0.0, 20.0)),
      PortSpec.output("out", "mono", point(100.0, 20.0)),
    ],
  }
}

fn Rack.socket(self, name: Str) -> edit PortSpec {
  layer = @boxes.find_where(box => box.id == id(name).box) else panic("no such box")
  @boxes[layer].ports.first_where(socket => socket.name == id(name).name) else panic("no such port")
}

pub fn Rack.limit(take self, name: Str, limit: Size?) -> Rack {
  @socket(name).limit = limit
  self
}

pub fn Rack.stereo(take self, name: Str) -> Rack {
  @socket(name).kind = "stereo"
  self
}

// Adds a box with no ports on top.
pub fn Rack.lid(take self, name: Str, x: F64, y: F64) -> Rack {
  @boxes.push(BoxSpec { id: name, corner: point(x, y), size: point(20.0, 20.0), ports: [] })
  self
}

pub fn Rack.editor(self, mode: DropMode, patch: Str) -> Editor {
  var editor = Editor.new(@boxes, [("mono", "stereo")], wires(patch))
  editor.set_drop_mode(mode)
  editor
}

// Reads a list such as "a>x b>y", where a>x is the wire from a.out to x.in.
pub fn wires(names: Str) -> List<Wire> {
  names.words().map(name => {
    (from, to) = name.cut('>')
    wire("{from}.out", "{to else panic("a wire's name has a >")}.in")
  })
}

pub fn batch(removed: Str, added: Str) -> Batch {
  Batch { removed: wires(removed), added: wires(added) }
}

fn center(editor: Editor, name: Str) -> Point {
  editor.position(id(name)) else panic("no such port")
}

// Presses on one port and moves to another, without letting go.
pub fn aim(edit editor: Editor, from: Str, to: Str, tool: Tool = :grab) {
  hold(edit editor, center(editor, from), center(editor, to), tool)
}

pub fn pull(edit editor: Editor, from: Str, to: Str, tool: Tool = :grab) -> Outcome {
  aim(edit editor, from, to, tool)
  editor.handle(:release(center(editor, to)))
}

pub fn refusal(outcome: Outcome) -> Text? {
  if outcome is :refused(reason) { "{reason}" } else { none }
}

pub fn reason_at(editor: Editor, name: Str) -> Text? {
  editor.refusal_at(id(name)).map(reason => "{reason}")
}
