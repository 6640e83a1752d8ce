// Dropping a box on a wire, to splice it in.
import wiring { Batch, BoxSpec, Editor, Move, Outcome, PortSpec, Refusal, Tool, point }
import ./helpers { drag, hold, id, wire }
import ./patch { boxes, editor_with, effect }
import ./rack { Rack, plain_box }

// Drops e midway between a and b.
fn drop_e(edit editor: Editor, tool: Tool = :grab) -> Outcome {
  drag(edit editor, point(450.0, 350.0), point(250.0, 50.0), tool)
}

fn e_move() -> Move {
  Move { box: "e", from: point(400.0, 300.0), to: point(200.0, 0.0) }
}

test "a box that's dropped on a wire replaces it with two" {
  var editor = editor_with([wire("a.out", "b.in")])
  batch = Batch { removed: editor.wires(), added: [wire("a.out", "e.in"), wire("e.out", "b.in")] }
  hold(edit editor, point(450.0, 350.0), point(250.0, 50.0))
  expect editor.preview().lifted == batch.removed and editor.wires() == batch.removed
  expect editor.preview().loose.map(curve => curve.end) == [point(200.0, 20.0), point(400.0, 20.0)]

  expect editor.handle(:release(point(250.0, 50.0))) == :spliced(e_move(), batch)
  expect editor.wires() == batch.added
}

test "ports of the wire's own types are preferred to earlier ones that would fit" {
  var editor = editor_with([wire("a.level", "b.gain")])
  expect drop_e(edit editor).batch().added == [wire("a.level", "e.gain"), wire("e.level", "b.gain")]
}

test "a port that's full, or has that wire already, is passed over" {
  var editor = editor_with([wire("a.out", "b.mix"), wire("d.out", "e.in"), wire("e.out", "b.mix")])
  expect drop_e(edit editor).batch().added == [wire("a.out", "e.mix"), wire("e.level", "b.mix")]
}

test "a box that can take only one half of the wire takes neither" {
  full = effect("e", 400.0, 300.0)
  (ports, reason) = each(
    (
      full.ports.filter(socket => socket.name != "out" and socket.name != "level"),
      Refusal.no_output("e"),
    ),
    (
      full.ports.filter(socket => socket.name != "in" and socket.name != "mix"),
      Refusal.no_input("e"),
    ),
  )

  wires = [wire("a.out", "b.in")]
  var editor = Editor.new([boxes()[0], boxes()[1], BoxSpec { ..full, ports }], [], wires)
  expect drop_e(edit editor) == :not_spliced(e_move(), reason)
  expect editor.wires() == wires and editor.position(id("e.gain")) == point(200.0, 80.0)
}

test "a splice that would close a loop changes no wires" {
  wires = [wire("a.out", "b.in"), each(wire("b.out", "e.mix"), wire("e.out", "a.in"))]
  var editor = editor_with(wires)
  expect drop_e(edit editor) is :not_spliced(_, :makes_loop(_))
  expect editor.wires() == wires
}

test "of two wires under a box, the one nearer its center is spliced" {
  var editor = editor_with([wire("a.out", "b.in"), wire("a.level", "b.gain")])
  (y, spliced) = each((45.0, editor.wires()[0]), (55.0, editor.wires()[1]))
  expect drag(edit editor, point(450.0, 350.0), point(250.0, y)).batch().removed == [spliced]
}

test "if the nearer wire can't run through the box, the other isn't tried" {
  boxes = [
    plain_box("a", 0.0, 0.0),
    plain_box("x", 400.0, 0.0),
    plain_box("c", -200.0, 25.0),
    plain_box("z", 600.0, 25.0),
    plain_box("m", 200.0, 200.0),
  ]

  rack = Rack { boxes }.stereo("a.out").stereo("x.in")
  var editor = rack.editor(:plug, "a>x c>z")
  expect drag(edit editor, point(250.0, 220.0), point(250.0, 30.0)) is :not_spliced(_, reason)
    and "{reason}" == "m has no free input that fits"
  expect editor.boxes()["m"].corner == point(200.0, 10.0)
  expect editor.wires() == [wire("a.out", "x.in"), wire("c.out", "z.in")]

  editor = rack.editor(:plug, "a>x c>z")
  expect drag(edit editor, point(250.0, 220.0), point(250.0, 35.0)) is :spliced(_, _)
  expect editor.wires() == [wire("a.out", "x.in"), wire("c.out", "m.in"), wire("m.out", "z.in")]
}

test "of several ports that only fit by the table, the first is used" {
  ports: List<PortSpec> = [
    PortSpec.input("first", "audio", point(0.0, 20.0)),
    PortSpec.input("second", "audio", point(0.0, 50.0)),
    PortSpec.output("third", "number", point(100.0, 20.0)),
    PortSpec.output("fourth", "number", point(100.0, 50.0)),
  ]

  var editor = editor_with([wire("a.level", "b.in")])
  editor.put_box(BoxSpec { ..effect("e", 400.0, 300.0), ports })
  expect drop_e(edit editor).batch().added == [wire("a.level", "e.first"), wire("e.third", "b.in")]
}

test "a large box is spliced into a wire that's far from its center" {
  var editor = editor_with([wire("a.out", "b.in")])
  editor.put_box(BoxSpec { ..effect("e", 400.0, 300.0), size: point(100.0, 5000.0) })
  expect drop_e(edit editor) is :spliced(_, _)
}

test "a box's own wires don't hide the wire that it's dropped on" {
  own = each(wire("e.out", "d.mix"), wire("d.out", "e.mix"), wire("e.level", "a.gain"))
  var editor = editor_with([own])
  expect drop_e(edit editor) == :moved(e_move())

  editor = editor_with([wire("b.out", "c.in"), own])
  expect drag(edit editor, point(450.0, 350.0), point(650.0, 69.0)).batch().removed
    == [wire("b.out", "c.in")]
}

test "the bundle tool splices a box too" {
  var editor = editor_with([wire("a.out", "b.in")])
  expect drop_e(edit editor, :bundle) is :spliced(_, _)
}

test "a box has to touch the wire when it's dropped" {
  var editor = editor_with([wire("a.out", "b.in")])
  hold(edit editor, point(450.0, 350.0), point(250.0, 70.0))
  expect editor.preview().outcome is :spliced(_, _)
  expect editor.handle(:release(point(250.0, 71.0))) is :moved(_)
}

test "a box isn't spliced into its own wire, or by a slide or a click" {
  var editor = editor_with([wire("a.out", "e.in")])
  expect drop_e(edit editor) == :moved(e_move())

  editor = editor_with([wire("a.out", "b.in")])
  expect drop_e(edit editor, :slide) == :moved(e_move())
  expect drag(edit editor, point(250.0, 50.0), point(251.0, 50.0)) == :abandoned
}

// Drops m on the wire from a to x, and returns the reason that it only moved.
fn reason_on_a_to_x(rack: Rack, patch: Str) -> Text? {
  var editor = rack.editor(:plug, patch)
  before = copy editor.wires()
  outcome = drag(edit editor, point(250.0, 120.0), point(250.0, 20.0))
  expect editor.wires() == before and editor.boxes()["m"].corner == point(200.0, 0.0)
  if outcome is :not_spliced(_, reason) { "{reason}" } else { none }
}

fn three_boxes() -> Rack {
  Rack {
    boxes: [plain_box("a", 0.0, 0.0), plain_box("x", 400.0, 0.0), plain_box("m", 200.0, 100.0)],
  }
}

test "a port that fits and has room, but has that wire already, is named in the reason" {
  expect reason_on_a_to_x(three_boxes().limit("m.in", none), "a>m a>x")
    == "a.out is already wired to m.in"
  expect reason_on_a_to_x(three_boxes().limit("x.in", 2), "m>x a>x")
    == "m.out is already wired to x.in"
}

test "one that has no room isn't" {
  expect reason_on_a_to_x(three_boxes(), "a>m a>x") == "m has no free input that fits"
  expect reason_on_a_to_x(three_boxes().limit("x.in", 2).limit("m.out", 1), "m>x a>x")
    == "m has no free output that fits"
}

test "inputs are judged before outputs, whichever reason each has" {
  both = three_boxes().limit("x.in", 2)
  expect reason_on_a_to_x(both, "a>m m>x a>x") == "m has no free input that fits"
  expect reason_on_a_to_x(both.limit("m.in", 2).limit("m.out", each(1, 2)), "a>m m>x a>x")
    == "a.out is already wired to m.in"
}

test "of several such ports the first is named, even if a later one has the wire's own type" {
  var editor = editor_with([wire("a.level", "e.gain"), wire("a.level", "e.mix")])
  var source = effect("a", 0.0, 0.0), target = effect("e", 400.0, 300.0)
  source.ports[4].limit = none
  target.ports.remove(0)
  target.ports[1].limit = none
  editor.put_box(source)
  editor.put_box(target)
  editor.apply(Batch { added: [wire("a.level", "b.gain")] })
  expect drop_e(edit editor) == :not_spliced(e_move(), :already_wired(wire("a.level", "e.mix")))
}
