// A box that has wires isn't spliced into a wire that it began on.
import wiring { Batch, BoxSpec, Editor, Move, Outcome, PortSpec, point }
import ./patch { drag, hold, wire }
import ./rack { batch, plain_box, wires }

// A wire from a to x passes behind m, which has a spare input. One from c to z passes just below.
//   c   a   m   x   z
//       b       y
fn row(patch: Str) -> Editor {
  var middle = plain_box("m", 200.0, 0.0)
  middle.ports.push(PortSpec.input("side", "mono", point(0.0, 30.0)))
  boxes = [
    plain_box("a", 0.0, 0.0),
    plain_box("b", 0.0, 100.0),
    BoxSpec { ..middle, allows_loops: true },
    plain_box("x", 400.0, 0.0),
    plain_box("y", 400.0, 100.0),
    plain_box("c", -200.0, 25.0),
    plain_box("z", 600.0, 25.0),
  ]

  Editor.new(boxes, [], wires(patch))
}

fn nudged() -> Outcome {
  :moved(Move { box: "m", from: point(200.0, 0.0), to: point(204.0, 0.0) })
}

fn through_side(from: Str, to: Str) -> Batch {
  Batch {
    removed: wires("{from}>{to}"),
    added: [wire("{from}.out", "m.side"), wire("m.out", "{to}.in")],
  }
}

test "a box with any wire is just moved by a nudge along a wire that's behind it" {
  patch = each("a>x b>m m>y", "a>x b>m", "a>x m>y", "a>x m>m")
  var editor = row(patch)
  expect drag(edit editor, point(250.0, 10.0), point(254.0, 10.0), each(:grab, :bundle)) == nudged()
  expect editor.wires() == wires(patch)
}

test "so it is if it leaves that wire and comes back" {
  var editor = row("a>x b>m m>y")
  hold(edit editor, point(250.0, 10.0), point(250.0, 310.0))
  expect editor.handle(:release(point(254.0, 10.0))) == nudged()
}

test "the next drag starts afresh" {
  var editor = row("a>x b>m m>y")
  expect drag(edit editor, point(250.0, 10.0), point(250.0, 310.0)) is :moved(_)
  expect drag(edit editor, point(250.0, 310.0), point(250.0, 10.0)).batch()
    == through_side("a", "x")
}

test "a box with no wires is spliced by a nudge" {
  var editor = row("a>x")
  expect drag(edit editor, point(250.0, 10.0), point(254.0, 10.0)).batch()
    == batch("a>x", "a>m m>x")
}

test "a wire that's passed over doesn't hide one that's further from the box's center" {
  var editor = row("a>x b>m m>y c>z")
  expect drag(edit editor, point(250.0, 10.0), point(250.0, 20.0)).batch() == through_side("c", "z")
}

test "what counts is where the wires were at the press, whatever the caller moves afterward" {
  var editor = row("a>x b>m m>y c>z")
  _ = editor.handle(:press(point(250.0, 10.0), :grab))
  editor.move_box("a", point(0.0, 300.0))
  editor.move_box("x", point(400.0, 300.0))
  expect editor.handle(:move(point(250.0, 310.0))) == :nothing
  expect editor.preview().outcome is :moved(_)

  editor.move_box("c", point(-200.0, 0.0))
  editor.move_box("z", point(600.0, 0.0))
  expect editor.handle(:release(point(254.0, 10.0))).batch() == through_side("c", "z")
}
