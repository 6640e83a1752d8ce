// The wire that the caller is told to draw is the one that's pressed, cut and spliced.
import wiring { BoxSpec, Curve, Editor, Point, PortSpec, Wire, WireShape, point }
import ./helpers { drag, hold, wire }

// A box so small that it hides next to nothing, with both of its ports at its corner.
fn dot(name: Str, corner: Point) -> BoxSpec {
  ports: List<PortSpec> = [
    PortSpec.input("in", "audio", point(0.0, 0.0)),
    PortSpec.output("out", "audio", point(0.0, 0.0)),
  ]

  BoxSpec { id: name, corner, size: point(2.0, 2.0), ports }
}

fn cable() -> Wire { wire("a.out", "b.in") }

// The cable runs from the origin to `end`, and the spare box is out of the way.
fn scene(shape: WireShape, end: Point) -> Editor {
  var (a, b) = (dot("a", point(0.0, 0.0)), dot("b", end))
  a.ports.retain(socket => socket.side == :output)
  b.ports.retain(socket => socket.side == :input)
  spare = BoxSpec { ..dot("spare", point(2000.0, 2000.0)), size: point(20.0, 20.0) }
  Editor.new([a, b, spare], [], [cable()], shape)
}

fn drawn(editor: Editor) -> Curve { editor.curve(cable()) else panic("the cable has both ports") }

// Where a renderer would put a point of the curve.
fn along(curve: Curve, t: F64) -> Point {
  u = 1.0 - t
  curve.start.scale(u * u * u)
    + curve.start_control.scale(3.0 * u * u * t)
    + curve.end_control.scale(3.0 * u * t * t)
    + curve.end.scale(t * t * t)
}

// Whether a press, a short stroke and a dropped box each find the cable at a point.
fn meetings(editor: Editor, at: Point) -> [Bool; 3] {
  var pressed = copy editor, cut = copy editor, spliced = copy editor
  hold(edit pressed, at, point(2000.0, 0.0))
  hold(edit cut, at + point(-3.0, -3.0), at + point(3.0, 3.0), :knife)
  _ = cut.handle(:move(at + point(3.0, -3.0)))
  [
    pressed.preview().lifted == [cable()],
    cut.handle(:release(at + point(-3.0, 3.0))).batch().removed == [cable()],
    drag(edit spliced, point(2010.0, 2010.0), at).batch().removed == [cable()],
  ]
}

test "a wire leaves and enters its ports in the direction of its shape" {
  (shape, end, handle) = each(
    (WireShape.rightward, point(600.0, 300.0), point(300.0, 0.0)),
    (WireShape.rightward, point(-600.0, 300.0), point(300.0, 0.0)),
    (WireShape.rightward, point(0.0, -600.0), point(150.0, 0.0)),
    (WireShape.downward, point(300.0, 600.0), point(0.0, 300.0)),
    (WireShape.downward, point(300.0, -600.0), point(0.0, 300.0)),
    (WireShape.downward, point(-600.0, 0.0), point(0.0, 150.0)),
    (WireShape.straight, point(600.0, -300.0), point(200.0, -100.0)),
  )

  expect drawn(scene(shape, end))
    == Curve { start: point(0.0, 0.0), start_control: handle, end_control: end - handle, end }
}

test "a wire is pressed, cut and spliced where it's drawn, and not where another shape would be" {
  (shape, other) = (each(WireShape.all), each(WireShape.all))
  end = point(each(600.0, -600.0), each(500.0, -500.0))
  editor = scene(shape, end)
  path = List.filled_by(1001, step => along(drawn(editor), F64(step) / 1000.0))
  var misses = 0
  for step in 1..20 {
    at = along(drawn(scene(other, end)), F64(step) / 20.0)
    if shape == other { expect meetings(editor, at) == [true; 3] }

    // The spare box reaches furthest, at 14.2 from its center to a corner.
    if path.all(on_wire => (on_wire - at).length() > 15.0) {
      expect meetings(editor, at) == [false; 3]
      misses += 1
    }
  }

  expect (misses > 0) == (shape != other)
}

test "a stroke that ends right on a sloping straight wire cuts it" {
  var editor = scene(:straight, point(500.0, 100.0))
  step = F64(each(1..100))
  on_wire = point(5.0 * step, step)
  expect drag(edit editor, on_wire + point(0.0, each(-20.0, 20.0)), on_wire, :knife) is :cut(_)
}

test "a loose wire is drawn as the wire that it will become, whichever end is free" {
  var editor = scene(each(WireShape.all), point(600.0, 500.0))
  curve = drawn(editor)
  (from, to) = each((curve.start, curve.end), (curve.end, curve.start))
  _ = drag(edit editor, point(0.0, 250.0), point(600.0, 250.0), :knife)

  hold(edit editor, from, to + point(10.0, 10.0))
  expect editor.preview().loose == [curve]

  // It's the same with the free end at the pointer, once the port has gone from there.
  editor.move_box(if to == curve.end { "b" } else { "a" }, point(-2000.0, 0.0))
  _ = editor.handle(:move(to))
  expect editor.preview().target is none and editor.preview().loose == [curve]
}

test "the two halves of a splice are shown as they'll be drawn" {
  var editor = scene(each(WireShape.all), point(600.0, 500.0))
  middle = along(drawn(editor), 0.5)
  hold(edit editor, point(2010.0, 2010.0), middle)
  loose = editor.preview().loose
  added = editor.handle(:release(middle)).batch().added
  expect loose.size == 2 and loose == added.filter_map(half => editor.curve(half))
}

test "the shape outlasts the caller's changes" {
  var editor = scene(each(WireShape.all), point(600.0, 500.0))
  curve = drawn(editor)
  editor.put_box(dot("extra", point(-2000.0, 0.0)))
  _ = editor.remove_box("extra")
  expect drawn(editor) == curve and meetings(editor, along(curve, 0.3)) == [true; 3]
}
