// A box that has wires isn't spliced into a wire that it began on.
import random
import wiring { Batch, BoxSpec, Editor, Move, Outcome, Point, PortSpec, Wire, WireShape, point }
import ./helpers { batch, drag, hold, wire, wires }
import ./rack { plain_box }

// A wire from a to x passes behind m, which has a spare input. One from c to z passes just below.
//   c   a   m   x   z
//       b       y
fn row(patch: Str) -> Editor {
  var middle = plain_box("m", 200.0, 0.0)
  middle.ports.push(PortSpec.input("side", "mono", point(0.0, 30.0)))
  boxes = [
    plain_box("a", 0.0, 0.0),
    plain_box("b", 0.0, 100.0),
    BoxSpec { ..middle, allows_loops: true },
    plain_box("x", 400.0, 0.0),
    plain_box("y", 400.0, 100.0),
    plain_box("c", -200.0, 25.0),
    plain_box("z", 600.0, 25.0),
  ]

  Editor.new(boxes, [], wires(patch))
}

fn nudged() -> Outcome {
  :moved(Move { box: "m", from: point(200.0, 0.0), to: point(204.0, 0.0) })
}

fn through_side(from: Str, to: Str) -> Batch {
  Batch {
    removed: wires("{from}>{to}"),
    added: [wire("{from}.out", "m.side"), wire("m.out", "{to}.in")],
  }
}

test "a box with any wire is just moved by a nudge along a wire that's behind it" {
  patch = each("a>x b>m m>y", "a>x b>m", "a>x m>y", "a>x m>m")
  var editor = row(patch)
  expect drag(edit editor, point(250.0, 10.0), point(254.0, 10.0), each(:grab, :bundle)) == nudged()
  expect editor.wires() == wires(patch)
}

test "so it is if it leaves that wire and comes back" {
  var editor = row("a>x b>m m>y")
  hold(edit editor, point(250.0, 10.0), point(250.0, 310.0))
  expect editor.handle(:release(point(254.0, 10.0))) == nudged()
}

test "the next drag starts afresh" {
  var editor = row("a>x b>m m>y")
  expect drag(edit editor, point(250.0, 10.0), point(250.0, 310.0)) is :moved(_)
  expect drag(edit editor, point(250.0, 310.0), point(250.0, 10.0)).batch()
    == through_side("a", "x")
}

test "a box with no wires is spliced by a nudge" {
  var editor = row("a>x")
  expect drag(edit editor, point(250.0, 10.0), point(254.0, 10.0)).batch()
    == batch("a>x", "a>m m>x")
}

test "a wire that's passed over doesn't hide one that's further from the box's center" {
  var editor = row("a>x b>m m>y c>z")
  expect drag(edit editor, point(250.0, 10.0), point(250.0, 20.0)).batch() == through_side("c", "z")
}

test "what counts is where the wires were at the press, whatever the caller moves afterward" {
  var editor = row("a>x b>m m>y c>z")
  _ = editor.handle(:press(point(250.0, 10.0), :grab))
  editor.move_box("a", point(0.0, 300.0))
  editor.move_box("x", point(400.0, 300.0))
  expect editor.handle(:move(point(250.0, 310.0))) == :nothing
  expect editor.preview().outcome is :moved(_)

  editor.move_box("c", point(-200.0, 0.0))
  editor.move_box("z", point(600.0, 0.0))
  expect editor.handle(:release(point(254.0, 10.0))).batch() == through_side("c", "z")
}

fn anywhere(edit rng: random.Rng) -> Point { point(rng.float() * 400.0, rng.float() * 200.0) }

// Boxes and wires at random, with m on top. It has spare ports, so no rule stops a splice.
fn crowd(edit rng: random.Rng, shape: WireShape) -> Editor {
  names = ["a", "b", "c", "x", "y", "z", "m"]
  var boxes = List<BoxSpec>(), patch = List<Wire>()
  for name in names {
    var box = BoxSpec {
      ..plain_box(name, 0.0, 0.0),
      corner: anywhere(edit rng),
      allows_loops: true,
    }

    box.ports[0].limit = none
    box.ports.push(PortSpec.input("side", "mono", point(0.0, 30.0), limit: none))
    box.ports.push(PortSpec.output("tap", "mono", point(100.0, 30.0)))
    boxes.push(box)
    for other in names {
      if rng.below(6) == 0 { patch.push(wire("{name}.out", "{other}.in")) }
    }
  }

  Editor.new(boxes, [], patch, shape)
}

fn grip(editor: Editor) -> Point { editor.boxes()["m"].corner + point(50.0, 20.0) }

// Which of some wires m would be spliced into where it is now, if it had none of its own.
fn taken_when_bare(editor: Editor, patch: [Wire], shape: WireShape) -> List<Wire> {
  var bare = Editor.new(editor.boxes().values(), [], patch, shape)
  hold(edit bare, grip(editor), point(-1000.0, -1000.0))
  bare.handle(:release(grip(editor))).batch().removed
}

test "any drag treats the wires that a wired box began on as if they weren't there" (
  seed: u32,
  shape: WireShape,
) {
  set_time_limit(120s)
  var rng = random.new(seed)
  var editor = crowd(edit rng, shape)
  editor.tolerances.drag_distance = 0.0
  for _ in 0..2 {
    others = editor.wires().filter(each => each.from.box != "m" and each.to.box != "m")
    is_bare = others == editor.wires()
    open = others.filter(each => is_bare or taken_when_bare(editor, [each], shape).is_empty())

    start = grip(editor)
    var at = start
    _ = editor.handle(:press(at, :grab))
    for _ in 0..4 {
      if rng.below(3) == 0 {
        editor.move_box(["a", "x"][rng.below(2)], anywhere(edit rng))
      }

      at = if rng.below(2) == 0 {
        start + anywhere(edit rng).scale(0.05)
      } else {
        anywhere(edit rng)
      }

      _ = editor.handle(:move(at))
      expect editor.preview().lifted == taken_when_bare(editor, open, shape)
      expect editor.preview().outcome is :moved(_) | :spliced(_, _)
    }

    taken = taken_when_bare(editor, open, shape)
    expect editor.handle(:release(at)).batch().removed == taken

    // A splice may have used the spare ports.
    if not taken.is_empty() { return }
  }
}
