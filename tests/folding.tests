// Drops on ports that share a point, as those of a folded box do.
import wiring { Batch, BoxSpec, Editor, PortSpec, point }
import ./helpers { aim, batch, drag, hold, id, pull, reason_at, reason_for, wire, wires }
import ./patch { at, editor_with, effect }
import ./rack { Rack, plain_box }

fn input(name: Str, kind: Str = "mono") -> PortSpec { PortSpec.input(name, kind, point(0.0, 20.0)) }

fn output(name: Str) -> PortSpec { PortSpec.output(name, "mono", point(0.0, 20.0), limit: 1) }

//   a   f   x
//   b       y
fn folded(ports: [PortSpec], patch: Str) -> Editor {
  var box = plain_box("f", 300.0, 0.0)
  box.ports = copy ports
  boxes = [
    plain_box("a", 0.0, 0.0),
    plain_box("b", 0.0, 100.0),
    plain_box("x", 600.0, 0.0),
    plain_box("y", 600.0, 100.0),
    box,
  ]

  Editor.new(boxes, [], wires(patch))
}

test "a lit port takes a drop when it's under another port, but not under another box" {
  ports = ["number", "audio", "text"].map(kind => PortSpec.input(kind, kind, point(0.0, 0.0)))
  box = BoxSpec { ..effect("folded", 400.0, 0.0), ports }
  var editor = Editor.new([effect("a", 0.0, 0.0), box, effect("cover", 350.0, -50.0)], [])
  expect drag(edit editor, at("a.out"), point(400.0, 0.0)) == :abandoned

  _ = editor.remove_box("cover")
  expect drag(edit editor, at("a.out"), point(400.0, 0.0)).batch().added
    == [wire("a.out", "folded.audio")]
}

test "a lit port wins over a dark one on top of it, even with snapping turned off" {
  ports = ["audio", "text"].map(kind => PortSpec.input(kind, kind, point(0.0, 0.0)))
  box = BoxSpec { ..effect("folded", 400.0, 0.0), ports }
  var editor = Editor.new([effect("a", 0.0, 0.0), box], [])
  editor.tolerances.snap_radius = 0.0
  expect drag(edit editor, at("a.out"), point(395.0, 0.0)).batch().added
    == [wire("a.out", "folded.audio")]
}

test "a lit port wins over the dark one on top of it when another lit port is just as near" {
  ports: List<PortSpec> = [
    PortSpec.input("covered", "audio", point(0.0, 0.0)),
    PortSpec.input("neighbor", "audio", point(0.0, 12.0)),
    PortSpec.input("dark", "text", point(0.0, 0.0)),
  ]

  var editor = Editor.new([effect("a", 0.0, 0.0), BoxSpec { ..effect("b", 400.0, 0.0), ports }], [])
  hold(edit editor, point(100.0, 20.0), point(400.0, 6.0))
  expect editor.handle(:release(point(400.0, 6.0)))
    == :connected(Batch { added: [wire("a.out", "b.covered")] })
}

test "a wire that's put back on a folded box stays in its own port" {
  var editor = editor_with([wire("a.out", "b.in")]), box = effect("b", 400.0, 0.0)
  for edit socket in box.ports { socket.offset.y = 20.0 }
  editor.put_box(box)

  expect drag(edit editor, point(380.0, 20.0), each(at("b.in"), point(385.0, 20.0))) == :put_back
  expect editor.wires() == [wire("a.out", "b.in")]
}

test "of ports at one point, a drop takes one that's free before the top one" {
  var rack = Rack()
  rack.boxes[3].ports.push(PortSpec.input("side", "mono", point(0.0, 20.0)))
  var editor = rack.editor(:replace, "")
  editor.apply(Batch { added: [wire("a.out", "x.side")] })
  expect pull(edit editor, "b.out", "x.in") == :connected(batch("", "b>x"))
  expect pull(edit editor, "c.out", "x.in")
    == :replaced(Batch { removed: [wire("a.out", "x.side")], added: [wire("c.out", "x.side")] })
}

test "if none is lit, the target is on the side that the wire needs, whichever is listed first" {
  ports = each([input("in"), output("out")], [output("out"), input("in")])
  (from, target) = each(("a.out", "f.in"), ("y.in", "f.out"))
  var editor = folded(ports, "b>f f>x")
  aim(edit editor, from, "f.in")
  expect editor.preview().target == id(target)
  expect reason_for(editor.handle(:release(point(300.0, 20.0))))
    == "{target} can't take that many wires"
}

test "it's the top one on that side, and each port keeps its own reason" {
  var editor = folded([input("in"), input("text", "text"), output("out")], "b>f")
  aim(edit editor, "a.out", "f.in")
  expect editor.preview().target == id("f.text")
  expect reason_for(editor.preview().outcome) == "mono can't be connected to text"
  expect reason_at(editor, "f.in") == "f.in can't take that many wires"
  expect reason_at(editor, "f.out") == "f.out isn't an input"
}

test "with no port on that side, it's the top port" {
  var editor = folded([output("out"), output("tap")], "")
  expect reason_for(pull(edit editor, "a.out", "f.out")) == "f.tap isn't an input"
}
