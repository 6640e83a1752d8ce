// Drops in replace mode, and changes of mode.
import wiring { DropMode, Editor, point }
import ./helpers { aim, batch, drag, hold, id, pull, reason_at, reason_for, wires }
import ./rack { Rack }

test "the lights and preview follow a change of mode in mid-pull" {
  var editor = Editor.new(Rack().boxes, [], wires("a>x"))
  near = point(285.0, 20.0)
  hold(edit editor, point(100.0, 120.0), near)
  expect editor.drop_mode == :plug and editor.preview().target is none
  expect reason_at(editor, "x.in") == "x.in can't take that many wires"

  editor.set_drop_mode(:replace)
  expect editor.is_lit(id("x.in")) and editor.preview().target == id("x.in")
  expect editor.preview().lifted == wires("a>x")

  match each("release", "cancel", "plug") {
    "release" => {
      outcome = editor.handle(:release(near))
      expect outcome == :replaced(batch("a>x", "b>x")) and editor.wires() == wires("b>x")
      editor.apply(outcome.batch().inverse())
    }
    "cancel" => { expect editor.handle(:cancel) == :abandoned }
    else => {
      editor.set_drop_mode(:plug)
      expect editor.handle(:release(near)) == :abandoned
    }
  }

  expect editor.wires() == wires("a>x")
}

test "a change of mode between the press and the first move counts" {
  var editor = Rack().editor(:plug, "a>x")
  _ = editor.handle(:press(point(100.0, 120.0), :grab))
  editor.set_drop_mode(:replace)
  expect not editor.is_lit(id("x.in"))
  expect editor.handle(:release(point(300.0, 20.0))) == :replaced(batch("a>x", "b>x"))
}

test "the mode outlasts gestures and the caller's changes" (mode: DropMode) {
  var editor = Rack().editor(mode, "a>x")
  _ = pull(edit editor, "b.out", "y.in")
  _ = editor.remove_box("z")
  editor.put_box(Rack().boxes[5])
  editor.move_box("z", point(300.0, 300.0))
  editor.apply(batch("", "c>z"))
  expect editor.drop_mode == mode
}

test "a full port loses only its oldest wire" {
  var editor = Rack().limit("x.in", 2).editor(:replace, "a>x b>x")
  expect pull(edit editor, "c.out", "x.in") == :replaced(batch("a>x", "c>x"))
  expect editor.wires() == wires("b>x c>x")
}

test "so does a full output" {
  var editor = Rack().limit("a.out", 2).editor(:replace, "a>y a>x")
  expect pull(edit editor, "z.in", "a.out") == :replaced(batch("a>y", "a>z"))
}

test "a wire doesn't replace itself" {
  var editor = Rack().limit("x.in", 2).editor(:replace, "a>x b>x")
  expect reason_for(pull(edit editor, "a.out", "x.in")) == "a.out is already wired to x.in"
}

test "a port with room loses nothing" {
  var editor = Rack().limit("x.in", 2).editor(:replace, "a>x")
  expect pull(edit editor, "c.out", "x.in") == :connected(batch("", "c>x"))
}

test "a bundle replaces wires only if it fits the port by itself" {
  rack = Rack().limit("y.in", none)
  var editor = rack.editor(:replace, "a>x b>y c>y")
  expect reason_for(pull(edit editor, "y.in", "x.in", :bundle)) == "x.in can't take that many wires"

  editor = rack.limit("x.in", 2).editor(:replace, "a>x b>y c>y")
  expect pull(edit editor, "y.in", "x.in", :bundle) == :replaced(batch("b>y c>y a>x", "b>x c>x"))
}

test "a wire that's dropped on its home port is put back" (mode: DropMode) {
  var editor = Rack().limit("x.in", 2).editor(mode, "a>x b>x c>y")
  aim(edit editor, "x.in", "y.in")
  expect editor.handle(:release(point(300.0, 20.0))) == :put_back
  expect editor.wires() == wires("a>x b>x c>y")
}

test "a full port's wire is dimmed only while that port is the lit target" {
  var editor = Rack().lid("lid", 300.0, 110.0).editor(:replace, "a>x b>y")
  aim(edit editor, "c.out", "x.in")
  expect editor.preview().lifted == wires("a>x") and editor.preview().loose.size == 1

  _ = editor.handle(:move(point(200.0, 20.0)))
  expect editor.preview().lifted == []

  _ = editor.handle(:move(point(295.0, 120.0)))
  expect editor.preview().target == id("y.in") and editor.preview().lifted == []
  expect reason_at(editor, "y.in") == "y.in is covered by lid"
}

test "a replace can't make a loop" {
  var editor = Rack().editor(:replace, "a>x x>y")
  expect reason_for(pull(edit editor, "y.out", "x.in")) == "that would make a loop through x"
}

test "presses, splices and the caller's changes displace nothing" (mode: DropMode) {
  var editor = Rack().editor(mode, "a>x b>y")
  expect pull(edit editor, "x.in", "x.in") == :abandoned
  expect editor.apply(batch("", "c>x")) fails :over_limit(_)
  expect drag(edit editor, point(350.0, 120.0), point(200.0, 20.0)) is :not_spliced(_, :no_input(_))
  expect editor.wires() == wires("a>x b>y")
}
