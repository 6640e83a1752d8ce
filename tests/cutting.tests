// Cutting wires with a stroke of the knife.
import wiring { Batch, Editor, Outcome, point }
import ./helpers { batch, drag, hold, wire }
import ./patch { at, editor_with }
import ./rack { plain_box }

// These run level, at heights of 20, 80 and 320.
fn three_wires() -> Editor {
  editor_with([wire("a.out", "b.in"), wire("a.level", "b.gain"), wire("d.out", "e.in")])
}

test "one quick stroke cuts the wires that it crosses, when it ends" {
  var editor = three_wires()
  wires = copy editor.wires()
  hold(edit editor, point(250.0, 200.0), point(250.0, -50.0), :knife)
  expect editor.preview().lifted == wires[..2] and editor.wires() == wires
  expect editor.preview().stroke == [point(250.0, 200.0), point(250.0, -50.0)]

  expect editor.handle(:release(point(250.0, -50.0))) == :cut(Batch { removed: copy wires[..2] })
  expect editor.wires() == wires[2..]
}

test "a stroke follows its bends, and cuts a wire once however often it crosses" {
  var editor = three_wires()
  hold(edit editor, point(200.0, 0.0), point(200.0, 50.0), :knife)
  for (x, y) in [(220.0, 0.0), (600.0, 0.0), (600.0, 200.0), (250.0, 200.0)] {
    _ = editor.handle(:move(point(x, y)))
  }

  expect editor.handle(:release(point(250.0, 400.0))).batch().removed
    == [wire("a.out", "b.in"), wire("d.out", "e.in")]
}

test "a stroke that misses or is canceled cuts nothing" {
  var editor = three_wires()
  expect drag(edit editor, point(250.0, 21.0), point(250.0, 79.0), :knife) == :abandoned
  hold(edit editor, point(250.0, 0.0), point(250.0, 400.0), :knife)
  expect editor.handle(:cancel) == :abandoned
  expect editor.wires() == three_wires().wires()
}

test "a click cuts nothing, but the first steps of a longer stroke count" {
  var editor = three_wires()
  expect drag(edit editor, point(250.0, 19.0), point(250.0, 21.0), :knife) == :abandoned
  hold(edit editor, point(250.0, 19.0), point(250.0, 21.0), :knife)
  expect editor.handle(:release(point(250.0, 50.0))).batch().removed == [wire("a.out", "b.in")]
}

test "a stroke that starts on a box cuts a wire under it, and leaves the box" {
  var editor = editor_with([wire("a.out", "c.in")])
  expect drag(edit editor, point(450.0, 10.0), point(450.0, 30.0), :knife) is :cut(_)
  expect editor.wires().is_empty() and editor.position(wire("a.out", "b.in").to) == at("b.in")
}

test "a stroke cuts what it crossed at the time, wherever the caller then moves the boxes" {
  (before, after, outcome) =
    each((0.0, 300.0, Outcome.cut(batch("a>x", ""))), (300.0, 0.0, Outcome.abandoned))
  boxes = [plain_box("a", 0.0, before), plain_box("x", 400.0, before)]
  var editor = Editor.new(boxes, [], [wire("a.out", "x.in")])
  hold(edit editor, point(250.0, 0.0), point(250.0, 40.0), :knife)
  editor.move_box("a", point(0.0, after))
  editor.move_box("x", point(400.0, after))
  expect editor.handle(:release(point(250.0, 60.0))) == outcome
}

fn long_curve() -> Editor {
  boxes = [plain_box("a", -324.1, 70.9), plain_box("x", 198.3, -121.1)]
  Editor.new(boxes, [], [wire("a.out", "x.in")])
}

test "a stroke through a curved wire cuts it, though one of its moves is right on the wire" {
  var editor = long_curve()
  (right, left) = (point(-4.7, -12.0), point(-21.1, 1.8))
  (from, to) = each((right, left), (left, right))
  hold(edit editor, from, point(-12.9, -5.1), :knife)
  _ = editor.handle(:move(to))
  expect editor.handle(:release(to)) == :cut(batch("a>x", ""))
}

test "the same stroke cuts nothing if it stops short" {
  var editor = long_curve()
  expect drag(edit editor, point(-4.7, -12.0), point(-8.8, -8.55), :knife) == :abandoned
}
