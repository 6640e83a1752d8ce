// Drops in swap mode.
import wiring { Editor, Point, point }
import ./helpers { aim, batch, drag, hold, id, pull, reason_at, reason_for, wires }
import ./rack { Rack, plain_box }

fn loose_ends(editor: Editor) -> List<(Point, Point)> {
  editor.preview().loose.map(curve => (curve.start, curve.end))
}

// Picks up a>x by its input end, without touching x.in, and holds it over y.in.
fn hold_over_y(edit editor: Editor) { hold(edit editor, point(250.0, 20.0), point(300.0, 120.0)) }

test "two wires trade places in one batch" {
  var editor = Rack().editor(:swap, "a>x b>y")
  aim(edit editor, "x.in", "y.in")
  expect editor.preview().lifted == wires("a>x b>y")
  expect loose_ends(editor)
    == [(point(100.0, 20.0), point(300.0, 120.0)), (point(100.0, 120.0), point(300.0, 20.0))]

  outcome = editor.handle(:release(point(300.0, 120.0)))
  expect outcome == :swapped(batch("a>x b>y", "a>y b>x"))
  editor.apply(outcome.batch().inverse())
  expect editor.wires() == wires("a>x b>y")
}

test "a port with no wires is just connected" {
  var editor = Rack().editor(:swap, "a>x b>y")
  expect pull(edit editor, "x.in", "z.in") == :connected(batch("a>x", "a>z"))
}

test "a new wire acts as in plug mode" {
  var editor = Rack().editor(:swap, "a>x b>y")
  expect reason_for(pull(edit editor, "c.out", "y.in")) == "y.in can't take that many wires"
  expect pull(edit editor, "z.in", "a.out") == :connected(batch("", "a>z"))
}

test "outputs trade bundles, if each has room for the other's" {
  var editor = Rack().editor(:swap, "a>x a>y b>z")
  expect pull(edit editor, "a.out", "b.out", :bundle) is :swapped(_)
  expect editor.wires() == wires("b>x b>y a>z")

  editor = Rack().limit("b.out", 1).editor(:swap, "a>x a>y b>z")
  expect reason_for(pull(edit editor, "b.out", "a.out", :bundle))
    == "b.out can't take that many wires"
}

test "a rule that the displaced wire would break stops a swap, but not a replace" {
  (rack, patch, reason) = each(
    (Rack().stereo("b.out").stereo("y.in"), "a>x b>y", "stereo can't be connected to mono"),
    (Rack(), "a>x x>y", "that would make a loop through x"),
  )

  var editor = rack.editor(:swap, patch)
  aim(edit editor, "x.in", "y.in")
  expect editor.preview().lifted == wires("a>x") and editor.preview().loose.size == 1
  expect reason_for(editor.handle(:release(point(300.0, 120.0)))) == reason
  expect editor.wires() == wires(patch)

  editor.set_drop_mode(:replace)
  expect pull(edit editor, "x.in", "y.in") is :replaced(_) and editor.wires() == wires("a>y")
}

test "the wires that stay at the home port count against the displaced ones" {
  var editor = Rack().limit("x.in", 2).editor(:swap, "b>x a>x b>y")
  expect reason_for(pull(edit editor, "x.in", "y.in")) == "b.out is already wired to x.in"

  editor = Rack().limit("x.in", 2).limit("y.in", 2).editor(:swap, "b>x a>x c>y z>y")
  expect reason_for(pull(edit editor, "x.in", "y.in")) == "x.in can't take that many wires"
}

test "two wires from one output don't trade places" {
  var editor = Rack().editor(:swap, "a>x a>y")
  expect reason_for(pull(edit editor, "x.in", "y.in")) == "a.out is already wired to y.in"
}

test "a covered home port stops a swap until the caller uncovers it" {
  var editor = Rack().lid("lid", 290.0, 10.0).editor(each(:swap, :plug), "a>x b>y")
  hold_over_y(edit editor)
  editor.set_drop_mode(:swap)
  expect not editor.is_lit(id("y.in")) and editor.is_lit(id("z.in"))
  expect reason_at(editor, "y.in") == "x.in is covered by lid"

  editor.move_box("lid", point(500.0, 10.0))
  expect editor.is_lit(id("y.in"))
  expect editor.handle(:release(point(300.0, 120.0))) is :swapped(_)
}

test "a home port that's moved under a box stops a swap, but not a replace" {
  var editor = Rack().lid("lid", 490.0, 10.0).editor(:swap, "a>x b>y")
  hold_over_y(edit editor)
  editor.move_box("x", point(500.0, 0.0))
  expect reason_for(editor.preview().outcome) == "x.in is covered by lid"

  editor.set_drop_mode(:replace)
  expect editor.preview().outcome == :replaced(batch("a>x b>y", "a>y"))
}

test "the reasons are the hand's rule, the displaced wires', the target's cover and the home's" {
  home_covered = Rack().lid("over_x", 290.0, 10.0)
  both_covered = home_covered.lid("over_y", 290.0, 110.0)
  mistyped = both_covered.stereo("b.out").stereo("y.in")
  (rack, patch, reason) = each(
    (mistyped, "a>x b>y y>a", "that would make a loop through y"),
    (mistyped, "a>x b>y", "stereo can't be connected to mono"),
    (both_covered, "a>x b>y", "y.in is covered by over_y"),
    (home_covered, "a>x b>y", "x.in is covered by over_x"),
  )

  var editor = rack.editor(:swap, patch)
  hold_over_y(edit editor)
  expect reason_at(editor, "y.in") == reason
}

test "for the displaced wires, a type comes before a doubled wire, and that before a limit" {
  boxes = [
    plain_box("a", 0.0, 0.0),
    plain_box("b", 0.0, 100.0),
    plain_box("c", 0.0, 200.0),
    plain_box("x", 400.0, 0.0),
    plain_box("y", 400.0, 100.0),
  ]

  mono = Rack { boxes }.limit("x.in", 2).limit("y.in", 2)
  (rack, reason) = each(
    (mono, "b.out is already wired to x.in"),
    (mono.stereo("c.out").stereo("y.in"), "stereo can't be connected to mono"),
  )

  var editor = rack.editor(:swap, "b>x a>x b>y c>y")
  expect reason_for(drag(edit editor, point(400.0, 20.0), point(400.0, 120.0))) == reason
}
