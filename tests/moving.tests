// Dragging a box to a new place.
import wiring { BoxSpec, Editor, Move, point }
import ./helpers { drag, hold, id, wire }
import ./patch { at, boxes, editor_with, effect }

test "a box keeps its grip under the pointer, and its wires follow" {
  var editor = editor_with([wire("a.out", "b.in")])
  hold(edit editor, point(430.0, 40.0), point(440.0, 140.0))
  expect editor.curve(wire("a.out", "b.in"))?.end == point(410.0, 120.0)

  expect editor.handle(:release(point(450.0, 150.0)))
    == :moved(Move { box: "b", from: point(400.0, 0.0), to: point(420.0, 110.0) })
  expect editor.position(id("b.in")) == point(420.0, 130.0)
}

test "an abandoned drag puts the box back" {
  var editor = editor_with([])
  hold(edit editor, point(430.0, 40.0), point(440.0, 140.0))
  expect editor.handle(each(:cancel, :press(point(50.0, 50.0), :grab))) == :abandoned
  expect editor.boxes().values() == boxes()
}

test "a click doesn't nudge a box" {
  var editor = editor_with([])
  expect drag(edit editor, point(430.0, 40.0), point(432.0, 41.0)) == :abandoned
  expect editor.position(id("b.in")) == at("b.in")
}

test "a box can't be dragged to where it couldn't be loaded again" {
  var editor = editor_with([])
  editor.tolerances.port_radius = 0.0
  _ = drag(edit editor, point(50.0, 50.0), point(-1e150, 0.0))
  expect editor.boxes()["a"].corner.x == -1e150

  var wide = editor.boxes()["a"]
  wide.size.x = 1e150
  editor = Editor.new([wide], [])
  expect drag(edit editor, point(-1e149, 0.0), point(-1e150, 0.0)) is :moved(_)
  expect Editor.new(editor.boxes().values(), []).boxes().size == 1
}

test "a box that's dragged past the edge stops there, and slides along it" {
  var editor = Editor.new([BoxSpec { ..effect("a", -5e149, 0.0), size: point(1e150, 100.0) }], [])
  expect drag(edit editor, point(4e149, 50.0), point(-1e150, 250.0))
    == :moved(Move { box: "a", from: point(-5e149, 0.0), to: point(-1e150, 200.0) })
}
