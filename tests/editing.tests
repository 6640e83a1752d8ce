// Changes that the caller makes itself.
import wiring { Batch, BoxSpec, Event, PortSpec, point }
import ./helpers { drag, hold, id, wire }
import ./patch { at, boxes, editor_with, effect }

test "a gesture can be undone and redone by its batch" {
  var editor = editor_with([wire("a.out", "b.in")])
  batch = drag(edit editor, at("b.in"), at("e.in")).batch()
  editor.apply(batch.inverse())
  expect editor.wires() == [wire("a.out", "b.in")]
  editor.apply(batch)
  expect editor.wires() == [wire("a.out", "e.in")]
}

test "a batch that removes a wire twice can be undone" {
  cable = wire("a.out", "b.in")
  var editor = editor_with([cable])

  // Unplugging each of two selected boxes names the wire between them twice.
  removed = ["a", "b"].flat_map(box => editor.wires().filter(each => each.touches_box(box)))
  editor.apply(Batch { removed })
  editor.apply(Batch { removed }.inverse())
  expect editor.wires() == [cable]
}

test "a batch with one bad change makes none of its changes" {
  wires = [wire("a.out", "b.in"), wire("b.out", "c.in")]
  var editor = editor_with(wires)
  added = [wire("a.out", "c.mix"), wire("a.out", "c.in")]
  expect editor.apply(Batch { removed: [wires[0]], added }) fails :over_limit(id("c.in"))
  expect editor.wires() == wires
}

test "a batch can't remove a wire that has gone" {
  var editor = editor_with([wire("a.out", "b.in")])
  stale = wire("a.out", "c.mix")
  expect editor.apply(Batch { removed: [stale] }) fails :no_such_wire(stale)
}

test "a change in the middle of a pull abandons it, so no port stays lit by mistake" {
  var editor = editor_with([])
  hold(edit editor, at("a.out"), at("b.in"))
  match each(0..3) {
    0 => editor.apply(Batch { added: [wire("d.out", "b.in")] })
    1 => editor.put_box(BoxSpec { ..effect("b", 400.0, 0.0), ports: [] })
    else => _ = editor.remove_box("b")
  }

  expect not editor.is_lit(id("b.in")) and editor.handle(:release(at("b.in"))) == :nothing
}

test "a new box goes on top and can be wired" {
  var editor = editor_with([])
  editor.put_box(effect("f", 400.0, 0.0))
  expect drag(edit editor, at("a.level"), at("b.in")).batch().added == [wire("a.level", "f.in")]
}

test "a change to one box puts back another that's being dragged, and keeps the tolerances" {
  var editor = editor_with([])
  editor.tolerances.snap_radius = 40.0
  hold(edit editor, point(450.0, 50.0), point(450.0, 150.0))
  if each(true, false) {
    editor.put_box(effect("f", 0.0, 600.0))
  } else {
    _ = editor.remove_box("a")
  }

  expect editor.position(id("b.in")) == at("b.in") and editor.tolerances.snap_radius == 40.0
}

test "a box can't be changed in a way that breaks its wires" {
  var editor = editor_with([wire("a.out", "delay.in"), wire("delay.out", "a.in")])
  plain = effect("delay", 0.0, 0.0)
  ports = [PortSpec.input("in", "text", point(0.0, 0.0))]
  expect editor.put_box(plain) fails :makes_loop(_)
  expect editor.put_box(BoxSpec { ..plain, ports }) fails :incompatible("audio", "text")
  expect editor.put_box(BoxSpec { ..plain, ports: [] }) fails :no_such_port(id("delay.in"))
  expect editor.put_box(effect("f", F64.infinity(), 0.0)) fails :bad_geometry("f")
  expect editor.boxes().values() == boxes()
}

test "a box that's removed takes its wires, and the others keep their order" {
  wires = [wire("a.out", "b.in"), wire("b.out", "c.in"), wire("d.out", "e.in")]
  var editor = editor_with(wires)
  expect editor.remove_box("b") == Batch { removed: copy wires[..2] }
  expect editor.wires() == wires[2..] and editor.boxes().keys() == ["a", "c", "d", "e", "delay"]
  expect editor.remove_box("b") fails :no_such_box("b")
  expect editor.apply(Batch { added: [wires[0]] }) fails :no_such_port(id("b.in"))
}

test "a pull carries on while a box is moved" {
  var editor = editor_with([])
  hold(edit editor, at("a.out"), point(250.0, 220.0))
  editor.move_box("b", point(250.0, 200.0))
  expect editor.preview().target == id("b.in")
  expect editor.move_box("z", point(0.0, 0.0)) fails :no_such_box("z")
  expect editor.move_box("b", point(0.0 / 0.0, 0.0)) fails :bad_geometry("b")
}

test "a drag carries on while another box is moved, or a move of its own box fails" {
  var editor = editor_with([])
  hold(edit editor, point(450.0, 50.0), point(450.0, 150.0))
  editor.move_box("c", point(7.0, 700.0))
  expect editor.move_box("b", point(0.0 / 0.0, 0.0)) fails :bad_geometry("b")
  expect editor.boxes()["b"].corner == point(400.0, 100.0)

  (event, corner) = each(
    (Event.release(point(450.0, 160.0)), point(400.0, 110.0)),
    (Event.cancel, point(400.0, 0.0)),
  )
  expect editor.handle(event) is :moved(_) | :abandoned
  expect editor.boxes()["b"].corner == corner and editor.boxes()["c"].corner == point(7.0, 700.0)
}

test "the caller's change to a dragged box isn't undone by the end of the drag" {
  var editor = editor_with([])
  hold(edit editor, point(450.0, 50.0), point(450.0, 150.0))
  if each(true, false) {
    editor.move_box("b", point(7.0, 7.0))
  } else {
    editor.put_box(effect("b", 7.0, 7.0))
  }

  expect editor.handle(:cancel) == :nothing and editor.boxes()["b"].corner == point(7.0, 7.0)
}
