// Wires in hand, over boxes that overlap.
import wiring { Batch, BoxSpec, Editor, Outcome, Point, PortId, PortSpec, point }
import ./helpers { drag, hold, id, lid, reason_at, wire }
import ./patch { effect, sink, tone }

// One box is wholly under the other, with its input at (330, 40).
fn buried() -> Editor {
  under = BoxSpec { ..sink("under", 330.0, 20.0), size: point(40.0, 40.0) }
  top = BoxSpec { ..sink("top", 300.0, 0.0), size: point(140.0, 100.0) }
  Editor.new([tone(), under, top], [])
}

fn pull_to(edit editor: Editor, to: Point) { hold(edit editor, point(100.0, 20.0), to) }

fn lit(editor: Editor) -> List<Text> {
  editor.boxes()
    .values()
    .flat_map(box => box.ports.map(socket => PortId { box: box.id, name: socket.name }))
    .filter(each => editor.is_lit(each))
    .map(each => "{each}")
}

fn connected_to(name: Str) -> Outcome { :connected(Batch { added: [wire("tone.out", name)] }) }

test "a wire that's let go on a box's body doesn't go to a port under it" {
  var editor = buried()
  pull_to(edit editor, point(340.0, 45.0))
  expect lit(editor) == ["top.in"] and editor.preview().target is none
  expect editor.preview().loose[0].end == point(340.0, 45.0)
  expect reason_at(editor, "under.in") == "under.in is covered by top"
  expect editor.handle(:release(point(340.0, 45.0))) == :abandoned
}

test "the lights follow a box that the caller moves in the middle of a pull" {
  var editor = buried()
  pull_to(edit editor, point(340.0, 45.0))
  editor.move_box("top", point(300.0, 200.0))
  expect lit(editor) == ["under.in", "top.in"] and editor.preview().target == id("under.in")
  expect reason_at(editor, "under.in") is none

  if each(true, false) {
    expect editor.handle(:release(point(340.0, 45.0))) == connected_to("under.in")
  } else {
    editor.move_box("top", point(300.0, 0.0))
    expect lit(editor) == ["top.in"]
    expect editor.handle(:release(point(340.0, 45.0))) == :abandoned
  }
}

test "a drop on the top box's dark input doesn't go to the box under it" {
  x = each(300.0, 304.0)
  var editor = Editor.new([tone(), sink("under", x, 0.0), sink("top", 300.0, 0.0, "text")], [])
  pull_to(edit editor, point(x, 20.0))
  expect lit(editor) == [] and editor.preview().target == id("top.in")
  expect editor.handle(:release(point(x, 20.0))) == :refused(:incompatible("audio", "text"))
}

test "the port that a wire came from stays dark if it's covered" {
  cable = wire("tone.out", "under.in")
  var editor = Editor.new([tone(), sink("under", 300.0, 0.0), sink("top", 300.0, 0.0)], [], [cable])
  hold(edit editor, point(250.0, 20.0), point(300.0, 20.0))
  expect lit(editor) == ["top.in"]

  if each(true, false) {
    expect editor.handle(:release(point(300.0, 20.0)))
      == :connected(Batch { removed: [cable], added: [wire("tone.out", "top.in")] })
    expect editor.wires() == [wire("tone.out", "top.in")]
  } else {
    expect editor.handle(:cancel) == :abandoned and editor.wires() == [cable]
  }
}

test "a drop on the part of a covered port that sticks out is refused" {
  var editor = Editor.new([tone(), sink("under", 300.0, 0.0), lid("lid", 300.0, 10.0)], [])
  pull_to(edit editor, point(295.0, 20.0))
  expect editor.handle(:release(point(295.0, 20.0))) is :refused(reason)
    and "{reason}" == "under.in is covered by lid"
}

test "a box that misses a port's center, or is lower, doesn't cover it" {
  under = sink("under", 300.0, 0.0)
  boxes = each([tone(), under, lid("lid", 301.0, 10.0)], [tone(), lid("lid", 300.0, 10.0), under])
  var editor = Editor.new(boxes, [])
  pull_to(edit editor, point(295.0, 20.0))
  expect editor.handle(:release(point(295.0, 20.0))) == connected_to("under.in")
}

test "a covered port can be wired by a batch, and another rule's reason comes first" {
  var editor = buried()
  editor.apply(Batch { added: [wire("tone.out", "under.in")] })
  pull_to(edit editor, point(340.0, 45.0))
  expect editor.refusal_at(id("under.in")) == :already_wired(wire("tone.out", "under.in"))
}

test "the reason names the highest box that covers the port" {
  lids = [lid("low", 290.0, 10.0), lid("high", 280.0, 10.0), lid("beside", 301.0, 10.0)]
  var editor = Editor.new([tone(), sink("under", 300.0, 0.0)] + lids, [])
  pull_to(edit editor, point(200.0, 200.0))
  expect reason_at(editor, "under.in") == "under.in is covered by high"

  editor.move_box("high", point(0.0, 500.0))
  expect reason_at(editor, "under.in") == "under.in is covered by low"
}

test "a drop on a lit port's center is accepted, however near a dark port is" {
  ports: List<PortSpec> = [
    PortSpec.input("in", "audio", point(0.0, 0.0)),
    PortSpec.input("dark", "text", point(each(1.0, 1e-150, 1e-200, 5e-324), 0.0)),
  ]

  var editor = Editor.new([tone(), BoxSpec { ..lid("b", 0.0, 0.0), ports }], [])
  expect drag(edit editor, point(100.0, 20.0), point(0.0, 0.0)) == connected_to("b.in")
}

test "wires can be picked up from a covered port, but not dropped there" {
  wires = [wire("a.out", "b.mix"), wire("a.level", "b.mix")]
  boxes = [effect("a", 0.0, 0.0), effect("b", 400.0, 0.0), lid("lid", 400.0, 30.0)]
  var editor = Editor.new(boxes, [("number", "audio")], wires)
  hold(edit editor, point(395.0, 50.0), point(250.0, 200.0), :bundle)
  expect editor.preview().lifted == wires and not editor.is_lit(id("b.mix"))

  if each(true, false) {
    expect editor.handle(:release(point(395.0, 50.0))) is :refused(reason)
      and "{reason}" == "b.mix is covered by lid"
  } else {
    expect editor.handle(:release(point(385.0, 50.0))) == :abandoned
  }

  expect editor.wires() == wires
}

test "a wire can start at a covered port" {
  var editor = Editor.new([tone(), sink("under", 300.0, 0.0), lid("lid", 300.0, 10.0)], [])
  expect drag(edit editor, point(295.0, 20.0), point(100.0, 20.0)) == connected_to("under.in")
}

test "a box is spliced in by ports that are covered" {
  boxes = [tone(), sink("end", 800.0, 0.0), effect("b", 400.0, 300.0), lid("lid", 375.0, 0.0)]
  var editor = Editor.new(boxes, [], [wire("tone.out", "end.in")])
  expect drag(edit editor, point(450.0, 350.0), point(450.0, 50.0)).batch().added
    == [wire("tone.out", "b.in"), wire("b.out", "end.in")]
}
