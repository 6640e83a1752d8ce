// Picking up a wire or a bundle, and moving it to another port.
import wiring { Batch, Editor, Outcome, Refusal, point }
import ./helpers { batch, drag, hold, id, wire }
import ./patch { at, editor_with, sink, tone }
import ./rack { plain_box }

test "a press on a full port picks up its newest wire" {
  (older, newer) = (wire("a.level", "b.gain"), wire("a.level", "c.gain"))
  var editor = editor_with([older, newer])
  expect drag(edit editor, at("a.level"), at("d.level"))
    == :connected(Batch { removed: [newer], added: [wire("d.level", "c.gain")] })
  expect editor.wires() == [older, wire("d.level", "c.gain")]
}

test "a press on a port with room starts another wire" {
  var editor = editor_with([wire("a.out", "b.in")])
  expect drag(edit editor, at("a.out"), at("c.in"), each(:grab, :slide)).batch()
    == Batch { added: [wire("a.out", "c.in")] }
}

test "a press on a wire picks up its nearer end" {
  var editor = editor_with([wire("a.out", "b.in")])
  (x, to, moved) =
    each((150.0, "d.out", wire("d.out", "b.in")), (350.0, "e.in", wire("a.out", "e.in")))
  _ = drag(edit editor, point(x, 20.0), at(to))
  expect editor.wires() == [moved]
}

test "the end that's picked up changes at the middle of the wire, with any tool but the knife" {
  var editor = editor_with([wire("a.out", "b.in")])
  x = each(249.0, 251.0)
  hold(edit editor, point(x, 20.0), point(250.0, 200.0), each(:grab, :bundle, :slide))
  expect editor.is_lit(id("d.out")) == (x < 250.0) and editor.is_lit(id("e.in")) == (x > 250.0)
}

test "a press that's equally near both ends of a wire picks up its input end" {
  cable = wire("tone.out", "speaker.in")
  var editor = Editor.new([tone(), sink("speaker", 300.0, 0.0)], [], [cable])
  hold(edit editor, point(200.0, 20.0), point(200.0, 100.0))
  expect editor.preview().loose.map(curve => (curve.start, curve.end))
    == [(point(100.0, 20.0), point(200.0, 100.0))]
}

test "a small slip on a wire near another port moves it there, unless it's only a click" {
  boxes = [plain_box("a", 0.0, 0.0), plain_box("x", 600.0, 0.0), plain_box("y", 400.0, 20.0)]
  var editor = Editor.new(boxes, [], [wire("a.out", "x.in")])
  (x, outcome) = each((394.0, Outcome.connected(batch("a>x", "a>y"))), (393.0, Outcome.abandoned))
  expect drag(edit editor, point(390.0, 20.0), point(x, 20.0)) == outcome
}

test "a rewire that comes to nothing leaves the wires as they were, in order" {
  wires = [wire("a.out", "b.in"), wire("b.out", "c.in")]
  var editor = editor_with(wires)
  hold(edit editor, at("b.in"), at("e.in"))
  expect editor.preview().lifted == [wires[0]] and editor.is_lit(id("b.in"))

  match each(0..4) {
    0 => expect editor.handle(:cancel) == :abandoned
    1 => expect editor.handle(:release(point(250.0, 200.0))) == :abandoned
    2 => expect editor.handle(:release(at("c.in"))) == :refused(:over_limit(id("c.in")))
    else => expect editor.handle(:release(at("b.in"))) == :put_back
  }

  expect editor.wires() == wires
}

test "a bundle moves from one output to another in one batch" {
  wires = [wire("a.out", "b.in"), wire("a.out", "c.mix")]
  var editor = editor_with(wires)
  hold(edit editor, at("a.out"), at("d.out"), :bundle)
  expect editor.preview().loose.map(curve => curve.start) == [at("d.out"), at("d.out")]

  added = [wire("d.out", "b.in"), wire("d.out", "c.mix")]
  expect editor.handle(:release(at("d.out"))) == :connected(Batch { removed: wires, added })
  expect editor.wires() == added
}

test "a bundle stays where it is if any one of its wires can't move" {
  wires = [wire("a.level", "c.mix"), wire("b.out", "c.mix"), wire("b.out", "e.mix")]
  var editor = editor_with(wires)
  (to, reason) = each(
    ("d.gain", Refusal.incompatible("audio", "number")),
    ("d.in", Refusal.over_limit(id("d.in"))),
    ("e.mix", Refusal.already_wired(wires[2])),
    ("b.mix", Refusal.makes_loop("b")),
  )

  expect drag(edit editor, at("c.mix"), at(to), :bundle) == :refused(reason)
  expect editor.wires() == wires
}

test "the bundle tool starts a new wire at a port that has none" {
  var editor = editor_with([])
  expect drag(edit editor, at("a.out"), at("b.in"), :bundle) is :connected(_)
}
