// Plain boxes for the tests, with one input and one output each. A rack is a list of them, which a
// test can adjust before it makes an editor.
import wiring { BoxSpec, DropMode, Editor, PortSpec, point }
import ./helpers { id, lid, wires }

pub data Rack { boxes: List<BoxSpec> }

//   a   x
//   b   y
//   c   z
pub fn Rack.new() -> Rack {
  names = ["a", "b", "c", "x", "y", "z"]
  boxes =
    List.filled_by(names.size, n => plain_box(names[n], F64(n / 3) * 300.0, F64(n % 3) * 100.0))
  Rack { boxes }
}

pub fn plain_box(name: Str, x: F64, y: F64) -> BoxSpec {
  BoxSpec {
    id: name,
    corner: point(x, y),
    size: point(100.0, 40.0),
    ports: [
      PortSpec.input("in", "mono", point(0.0, 20.0)),
      PortSpec.output("out", "mono", point(100.0, 20.0)),
    ],
  }
}

fn Rack.socket(self, name: Str) -> edit PortSpec {
  layer = @boxes.find_where(box => box.id == id(name).box) else panic("no such box")
  @boxes[layer].ports.first_where(socket => socket.name == id(name).name) else panic("no such port")
}

pub fn Rack.limit(take self, name: Str, limit: Size?) -> Rack {
  @socket(name).limit = limit
  self
}

pub fn Rack.stereo(take self, name: Str) -> Rack {
  @socket(name).kind = "stereo"
  self
}

// Adds a lid on top.
pub fn Rack.lid(take self, name: Str, x: F64, y: F64) -> Rack {
  @boxes.push(lid(name, x, y))
  self
}

pub fn Rack.editor(self, mode: DropMode, patch: Str) -> Editor {
  var editor = Editor.new(@boxes, [("mono", "stereo")], wires(patch))
  editor.set_drop_mode(mode)
  editor
}
