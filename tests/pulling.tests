// Pulling a new wire from a port.
import wiring { BadPoint, Batch, BoxSpec, Editor, PortSpec, point }
import ./helpers { drag, hold, id, wire }
import ./patch { at, editor_with, effect }

test "a wire can be pulled from either end" {
  var editor = editor_with([])
  (from, to) = each(("a.out", "b.in"), ("b.in", "a.out"))
  hold(edit editor, at(from), point(250.0, 150.0))
  expect editor.is_lit(id(to)) and not editor.is_lit(id(from))

  expect editor.handle(:release(at(to))) == :connected(Batch { added: [wire("a.out", "b.in")] })
  expect editor.wires() == [wire("a.out", "b.in")]
  expect not editor.is_busy() and not editor.is_lit(id("c.in")) and editor.preview().loose == []
}

test "a loose wire follows the pointer until a lit port is near" {
  var editor = editor_with([])
  hold(edit editor, at("a.out"), point(375.0, 20.0))
  expect editor.preview().target is none and editor.preview().loose[0].end == point(375.0, 20.0)

  _ = editor.handle(:move(point(376.0, 20.0)))
  expect editor.preview().target == id("b.in")
  expect editor.preview().loose.first() == editor.curve(wire("a.out", "b.in"))
}

test "a loose wire passes over a nearer port that's dark" {
  var editor = editor_with([])
  hold(edit editor, at("a.out"), point(400.0, 70.0))
  expect editor.preview().target == id("b.mix")
}

test "a drop on a dark port is refused, even within reach of a lit one" {
  var editor = editor_with([])
  hold(edit editor, at("a.out"), point(400.0, 73.0))
  expect editor.preview().target == id("b.gain")
  expect editor.preview().loose[0].end == point(400.0, 73.0)
  expect editor.refusal_at(id("b.gain")) == :incompatible("audio", "number")
  expect editor.handle(:release(point(400.0, 73.0))) == :refused(:incompatible("audio", "number"))
  expect editor.wires().is_empty()
}

test "a full port and a loop are refused, and a loop through a delay isn't" {
  var editor = editor_with([wire("a.out", "b.in"), wire("b.out", "delay.in")])
  expect drag(edit editor, at("d.out"), at("b.in")) == :refused(:over_limit(id("b.in")))
  expect drag(edit editor, at("b.out"), at("a.in")) == :refused(:makes_loop("a"))
  expect drag(edit editor, at("delay.out"), at("a.in")) is :connected(_)
}

// The buried box is wholly under b. Its one port is 10 to the right of the given port of b.
fn with_buried_port(beside: Str, kind: Str) -> Editor {
  buried = BoxSpec {
    id: "buried",
    corner: at(beside) + point(10.0, -10.0),
    size: point(20.0, 20.0),
    ports: [PortSpec.input("in", kind, point(0.0, 10.0))],
  }

  Editor.new([effect("a", 0.0, 0.0), buried, effect("b", 400.0, 0.0)], [])
}

test "a port that's hidden under a box neither refuses nor takes a drop on a lit port" {
  var editor = with_buried_port("b.in", each("text", "audio"))
  expect editor.hit(point(406.0, 20.0)) == :socket(id("b.in"))
  expect drag(edit editor, at("a.out"), point(406.0, 20.0))
    == :connected(Batch { added: [wire("a.out", "b.in")] })
}

test "a port that's hidden under a box doesn't take a drop on a dark port" {
  var editor = with_buried_port("b.gain", "audio")
  expect editor.hit(point(406.0, 80.0)) == :socket(id("b.gain"))
  expect drag(edit editor, at("a.out"), point(406.0, 80.0))
    == :refused(:incompatible("audio", "number"))
}

test "a dark port that's hidden under a box doesn't stop a wire from snapping" {
  var editor = with_buried_port("b.in", "text")
  expect drag(edit editor, at("a.out"), point(412.0, 20.0))
    == :connected(Batch { added: [wire("a.out", "b.in")] })
}

test "a pull is abandoned by a drop on nothing, a cancel or a second press" {
  var editor = editor_with([])
  hold(edit editor, at("a.out"), at("b.in"))
  nowhere = point(250.0, 200.0)
  expect editor.handle(each(:release(nowhere), :cancel, :press(nowhere, :grab))) == :abandoned
  expect editor.handle(:release(at("b.in"))) == :nothing
  expect editor.wires().is_empty()
}

test "a click connects nothing, even beside a port that would fit" {
  var editor = Editor.new([effect("a", 0.0, 0.0), effect("b", 110.0, 0.0)], [])
  hold(edit editor, point(100.0, 20.0), point(103.0, 20.0))
  expect editor.is_busy() and not editor.is_lit(id("b.in"))
  expect editor.handle(:release(point(103.0, 20.0))) == :abandoned
}

test "a point that can't be measured leaves the gesture going" {
  var editor = editor_with([])
  hold(edit editor, at("a.out"), at("b.in"))
  bad = point(0.0 / 0.0, 0.0)
  expect editor.handle(each(:press(bad, :grab), :move(bad), :release(bad))) fails BadPoint {}
  expect editor.preview().outcome is :connected(_)
}
