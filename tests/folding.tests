// A drop on a folded box, whose ports share a point, is refused with the reason that matters.
import wiring { Editor, PortSpec, point }
import ./helpers { aim, id, pull, reason_at, reason_for, wires }
import ./rack { plain_box }

fn input(name: Str, kind: Str = "mono") -> PortSpec { PortSpec.input(name, kind, point(0.0, 20.0)) }

fn output(name: Str) -> PortSpec { PortSpec.output(name, "mono", point(0.0, 20.0), limit: 1) }

//   a   f   x
//   b       y
fn folded(ports: [PortSpec], patch: Str) -> Editor {
  var box = plain_box("f", 300.0, 0.0)
  box.ports = copy ports
  boxes = [
    plain_box("a", 0.0, 0.0),
    plain_box("b", 0.0, 100.0),
    plain_box("x", 600.0, 0.0),
    plain_box("y", 600.0, 100.0),
    box,
  ]

  Editor.new(boxes, [], wires(patch))
}

test "the target is the port on the side that the wire needs, whichever is listed first" {
  ports = each([input("in"), output("out")], [output("out"), input("in")])
  (from, target) = each(("a.out", "f.in"), ("y.in", "f.out"))
  var editor = folded(ports, "b>f f>x")
  aim(edit editor, from, "f.in")
  expect editor.preview().target == id(target)
  expect reason_for(editor.handle(:release(point(300.0, 20.0))))
    == "{target} can't take that many wires"
}

test "it's the top one on that side, and each port keeps its own reason" {
  var editor = folded([input("in"), input("text", "text"), output("out")], "b>f")
  aim(edit editor, "a.out", "f.in")
  expect editor.preview().target == id("f.text")
  expect reason_for(editor.preview().outcome) == "mono can't be connected to text"
  expect reason_at(editor, "f.in") == "f.in can't take that many wires"
  expect reason_at(editor, "f.out") == "f.out isn't an input"
}

test "with no port on that side, it's the top port" {
  var editor = folded([output("out"), output("tap")], "")
  expect reason_for(pull(edit editor, "a.out", "f.out")) == "f.tap isn't an input"
}
