// Each tolerance is tried above and below its default, right at its edge and just past it.
import wiring { Preview, Tool, point }
import ./helpers { drag, hold, id, wire }
import ./patch { at, boxes, editor_with }

test "wire_radius is how far from a wire a press picks it up" {
  var editor = editor_with([wire("a.out", "b.in")])
  radius = each(0.0, 2.0, 40.0)
  editor.tolerances.wire_radius = radius
  expect editor.hit(point(250.0, 20.0 + radius)) == :wire(wire("a.out", "b.in"))
  expect editor.hit(point(250.0, 20.5 + radius)) is none

  hold(edit editor, point(250.0, 20.0 - radius), point(250.0, 200.0))
  expect editor.preview().lifted == [wire("a.out", "b.in")]
  hold(edit editor, point(250.0, 19.5 - radius), point(250.0, 200.0))
  expect not editor.is_busy()
}

test "port_radius is how far from a port a press starts a wire" {
  var editor = editor_with([])
  radius = each(0.0, 2.0, 40.0)
  editor.tolerances.port_radius = radius
  expect editor.hit(point(100.0 + radius, 20.0)) == :socket(id("a.out"))
  expect editor.hit(point(100.5 + radius, 20.0)) is none

  expect drag(edit editor, point(100.5 + radius, 20.0), at("b.in")) == :nothing
  expect drag(edit editor, point(100.0 + radius, 20.0), at("b.in")) is :connected(_)
}

test "port_radius is how far from a dark port a drop is refused" {
  var editor = editor_with([])
  radius = each(0.0, 2.0, 40.0)
  editor.tolerances.port_radius = radius
  expect drag(edit editor, at("a.out"), point(400.0, 80.0 + radius)) is :refused(_)
  expect drag(edit editor, at("a.out"), point(400.0, 80.5 + radius)) == :abandoned
}

test "a lit port takes a drop from snap_radius or port_radius, whichever is larger" {
  var editor = editor_with([])
  (snap, on_port) = (each(0.0, 2.0, 60.0), each(0.0, 4.0, 40.0))
  editor.tolerances.snap_radius = snap
  editor.tolerances.port_radius = on_port
  reach = max(snap, on_port)
  expect drag(edit editor, at("a.out"), point(399.5 - reach, 20.0)) == :abandoned
  expect drag(edit editor, at("a.out"), point(400.0 - reach, 20.0)).batch().added
    == [wire("a.out", "b.in")]
}

test "drag_distance is how far a press can move and stay a click" {
  var editor = editor_with([wire("a.out", "b.in")])
  limit = each(0.0, 1.0, 40.0)
  editor.tolerances.drag_distance = limit
  (from, tool) = each(
    (at("d.out"), Tool.grab),
    (point(450.0, 350.0), Tool.grab),
    (point(250.0, 20.0), Tool.knife),
  )

  hold(edit editor, from, from + point(0.0, limit), tool)
  expect editor.preview() == Preview { outcome: :abandoned } and not editor.is_lit(id("e.in"))
  expect editor.boxes().values() == boxes()

  // Once it's a drag it stays one, even back where it began.
  _ = editor.handle(:move(from + point(0.0, limit + 0.5)))
  expect editor.preview() != Preview { outcome: :abandoned }
  _ = editor.handle(:move(from))
  expect editor.preview() != Preview { outcome: :abandoned }
}

test "a zoom in the middle of a pull counts at once" {
  var editor = editor_with([])
  hold(edit editor, at("a.out"), point(360.0, 20.0))
  expect editor.preview().target is none
  editor.tolerances.snap_radius = 40.0
  expect editor.preview().target == id("b.in")
  expect editor.handle(:release(point(360.0, 20.0))) is :connected(_)
}
