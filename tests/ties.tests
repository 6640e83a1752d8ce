// Of wires that are equally near, the newest is the one that's hit, picked up and spliced.
import wiring { Editor, point }
import ./patch { drag, hold }
import ./rack { plain_box, wires }

// The wires from a to x and to y mirror each other about a height of 120.
fn fork(patch: Str) -> Editor {
  boxes = [
    plain_box("a", 0.0, 100.0),
    plain_box("x", 400.0, 0.0),
    plain_box("y", 400.0, 200.0),
    plain_box("m", 200.0, 500.0),
  ]

  Editor.new(boxes, [], wires(patch))
}

test "a box that's midway between two wires is spliced into the newer" {
  (patch, newer) = each(("a>x a>y", "a>y"), ("a>y a>x", "a>x"))
  for x in 110..=209 {
    var editor = fork(patch)
    expect drag(edit editor, point(250.0, 520.0), point(F64(x), 120.0)).batch().removed
      == wires(newer)
  }
}

test "a box that's a little nearer to the older is spliced into that" {
  var editor = fork("a>x a>y")
  expect drag(edit editor, point(250.0, 520.0), point(180.0, 119.9)).batch().removed == wires("a>x")
}

test "where one straight wire lies on another, the newer is hit and picked up" {
  boxes = [plain_box("a", 0.0, 0.0), plain_box("x", 400.0, 300.0), plain_box("y", 600.0, 500.0)]
  var editor = Editor.new(boxes, [], wires("a>x a>y"), :straight)
  for k in 20..=280 {
    at = point(100.0 + F64(k), 20.0 + F64(k))
    expect editor.hit(at) == :wire(wires("a>y")[0])
    hold(edit editor, at, point(0.0, 500.0))
    expect editor.preview().lifted == wires("a>y")
  }
}
