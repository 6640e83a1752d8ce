// Removing a box, and joining the wire through it.
import wiring { Batch, BoxError, DropMode, Editor, PortSpec, Refusal, point }
import ./helpers { aim, batch, drag, hold, id, reason_at, wire, wires }
import ./rack { Rack, plain_box }

const side_input = PortSpec.input("side", "mono", point(0.0, 35.0))
const aux_output = PortSpec.output("aux", "mono", point(100.0, 35.0))

//   a       x
//   b   m   y
//           z
fn rack(extra_ports: [PortSpec] = [], allows_loops: Bool = false) -> Rack {
  var middle = plain_box("m", 200.0, 100.0)
  middle.ports.extend(extra_ports)
  middle.allows_loops = allows_loops
  Rack {
    boxes: [
      plain_box("a", 0.0, 0.0),
      plain_box("b", 0.0, 100.0),
      middle,
      plain_box("x", 400.0, 0.0),
      plain_box("y", 400.0, 100.0),
      plain_box("z", 400.0, 200.0),
    ],
  }
}

// Dissolves m, and checks that just that box has gone, and that it could be undone.
fn dissolve(edit editor: Editor) -> Batch {
  before = copy editor
  changes = editor.dissolve_box("m")
  expect editor.boxes().values() == before.boxes().values().filter(box => box.id != "m")

  var undone = copy editor
  undone.put_box(before.boxes()["m"])
  undone.apply(changes.inverse())
  expect Set.of(undone.wires()) == Set.of(before.wires())
  changes
}

// Returns why m can't be dissolved, and checks that trying it in mid-pull changes nothing.
fn why_not_dissolved(take editor: Editor) -> Refusal? {
  aim(edit editor, "b.out", "z.in")
  before = copy editor
  _ = editor.dissolve_box("m") catch Refusal(reason) {
    expect editor.wires() == before.wires() and editor.boxes().values() == before.boxes().values()
    expect editor.is_lit(id("z.in")) and editor.preview() == before.preview()
    return reason
  }

  none
}

test "a dissolve joins the wire through the box, and can be undone" {
  var editor = rack().editor(:plug, "a>m m>x")
  changes = dissolve(edit editor)
  expect changes == batch("a>m m>x", "a>x") and editor.wires() == wires("a>x")

  editor.put_box(plain_box("m", 200.0, 100.0))
  editor.apply(changes.inverse())
  expect editor.wires() == wires("a>m m>x")
}

test "a plain removal joins nothing" {
  var editor = rack().editor(:plug, "a>m m>x")
  expect editor.remove_box("m") == batch("a>m m>x", "") and editor.wires().is_empty()
}

test "the source feeds all that any output fed, by the newest wires and in the same order" {
  to_y = wire(each("m.out", "m.aux"), "y.in")
  var editor = Editor.new(rack([aux_output]).boxes, [], [to_y] + wires("b>z a>m m>x"))
  expect dissolve(edit editor)
    == Batch { removed: [to_y] + wires("a>m m>x"), added: wires("a>y a>x") }
  expect editor.wires() == wires("b>z a>y a>x")
}

test "the source is at the first wired input, even if a later one has an older wire" {
  (rest, added) = each(("a>m m>x", "a>x"), ("m>x", "b>x"))
  all = [wire("b.out", "m.side")] + wires(rest)
  var editor = Editor.new(rack([side_input]).boxes, [], all)
  expect dissolve(edit editor) == Batch { removed: all, added: wires(added) }
}

test "the source is at the far end of that input's oldest wire" {
  var editor = rack().limit("m.in", 2).editor(:plug, "b>m a>m m>x")
  expect dissolve(edit editor) == batch("b>m a>m m>x", "b>x")
}

test "no wire is added if nothing fed the box, or it fed nothing" {
  patch = each("a>m", "m>x", "")
  var editor = rack().editor(:plug, patch)
  expect dissolve(edit editor) == batch(patch, "") and editor.wires().is_empty()
}

test "a dissolve gives back the wire that a splice took" {
  var editor = rack().editor(:plug, "a>x")
  expect drag(edit editor, point(250.0, 120.0), point(250.0, 20.0)) is :spliced(_, _)
  _ = dissolve(edit editor)
  expect editor.wires() == wires("a>x")
}

test "a wire from the box to itself is removed, and plays no other part" {
  all = wires("m>m") + [wire("a.out", "m.side")] + wires("m>x")
  var editor = Editor.new(rack([side_input], allows_loops: true).boxes, [], all)
  expect dissolve(edit editor) == Batch { removed: all, added: wires("a>x") }
}

test "nor does that wire count as its input's oldest" {
  (patch, added) = each(("m>m a>m m>x", "a>x"), ("m>m m>x", ""), ("m>m a>m", ""))
  var editor = rack(allows_loops: true).limit("m.in", 2).editor(:plug, patch)
  expect dissolve(edit editor) == batch(patch, added)
}

test "a dissolve ends a pull unless there's no such box, and keeps the drop mode" {
  var editor = rack().editor(:swap, "a>m m>x")
  aim(edit editor, "b.out", "y.in")
  expect editor.dissolve_box("nobody") fails BoxError(:no_such_box("nobody"))
  expect editor.is_lit(id("y.in")) and editor.wires() == wires("a>m m>x")

  _ = dissolve(edit editor)
  expect not editor.is_busy() and editor.handle(:release(point(400.0, 120.0))) == :nothing
  expect editor.wires() == wires("a>x") and editor.drop_mode == :swap
}

test "a dissolve ends a drag of that box, or puts back another, and keeps the tolerances" {
  var editor = rack().editor(:plug, "a>m m>x")
  editor.tolerances.snap_radius = 40.0
  hold(edit editor, point(each(50.0, 250.0), 120.0), point(250.0, 300.0))
  expect editor.is_busy() and editor.dissolve_box("m") == batch("a>m m>x", "a>x")
  expect editor.handle(:cancel) == :nothing and editor.tolerances.snap_radius == 40.0
  expect editor.boxes().values() == rack().boxes.filter(box => box.id != "m")
}

test "a dissolve is the same in every drop mode, and joins covered ports" {
  covered = rack().lid("over a.out", 90.0, 10.0).lid("over x.in", 390.0, 10.0)
  var editor = covered.limit("x.in", 2).editor(each(DropMode.all), "b>x a>m m>x")
  expect dissolve(edit editor) == batch("a>m m>x", "a>x") and editor.wires() == wires("b>x a>x")
}

test "an input that the box fed twice gets one wire, in the place of the older" {
  all = wires("a>m m>x m>y") + [wire("m.aux", "x.in")]
  var editor = Editor.new(rack([aux_output]).limit("x.in", 2).boxes, [], all)
  expect dissolve(edit editor) == Batch { removed: all, added: wires("a>x a>y") }
}

test "an input that the source feeds already keeps that wire, and gets no other" {
  var editor = rack().limit("x.in", 2).editor(:plug, "a>x b>z a>m m>x m>y")
  expect dissolve(edit editor) == batch("a>m m>x m>y", "a>y")
  expect editor.wires() == wires("a>x b>z a>y")
}

test "a dissolve is refused whole if the source's type doesn't fit one of the inputs" {
  downmix = rack().stereo("a.out").stereo("m.in").stereo("x.in")
  expect why_not_dissolved(downmix.editor(:plug, "a>m m>x m>y")) == :incompatible("stereo", "mono")
  expect why_not_dissolved(downmix.editor(:plug, "a>m m>x")) is none
}

test "a dissolve is refused if the source lacks room, not counting its wire to the box" {
  (narrow, mode) = (rack().limit("a.out", 1), each(DropMode.all))
  expect why_not_dissolved(narrow.editor(mode, "a>m m>x m>y")) == :over_limit(id("a.out"))
  expect why_not_dissolved(narrow.editor(mode, "a>m m>x")) is none
}

test "a dissolve is refused if only that box allowed the loop that it's on" {
  patch = each("a>m m>x x>a", "a>m m>a")
  var looped = rack(allows_loops: true)
  expect why_not_dissolved(looped.editor(:plug, patch)) is some(:makes_loop("a" | "x"))

  looped.boxes[0].allows_loops = true
  expect why_not_dissolved(looped.editor(:plug, patch)) is none
}

test "an undo makes a wire the newest, which can change the source" {
  boxes = [
    plain_box("a", 0.0, 0.0),
    plain_box("b", 0.0, 100.0),
    plain_box("m", 200.0, 0.0),
    plain_box("x", 400.0, 0.0),
  ]

  var editor = Rack { boxes }.limit("m.in", 2).editor(:plug, "a>m b>m m>x")
  var uncut = copy editor
  expect dissolve(edit uncut).added == wires("a>x")

  cut = drag(edit editor, point(120.0, 10.0), point(120.0, 30.0), :knife)
  expect cut == :cut(batch("a>m", ""))
  editor.apply(cut.batch().inverse())
  expect dissolve(edit editor).added == wires("b>x")
}

test "undoing a dissolve puts the box on top, where it can cover a port" {
  middle = plain_box("m", 200.0, 0.0)
  var editor = Editor.new([plain_box("a", 0.0, 0.0), middle, plain_box("x", 290.0, 10.0)], [])
  var undissolved = copy editor
  (from, to) = (point(100.0, 20.0), point(290.0, 30.0))
  expect drag(edit undissolved, from, to) == :connected(batch("", "a>x"))

  changes = editor.dissolve_box("m")
  editor.put_box(middle)
  editor.apply(changes.inverse())
  hold(edit editor, from, to)
  expect not editor.is_lit(id("x.in")) and reason_at(editor, "x.in") == "x.in is covered by m"
  expect editor.handle(:release(to)) == :abandoned
}

test "there's one source, so a box with left and right ports sends the left signal to both" {
  var middle = plain_box("m", 200.0, 0.0)
  middle.ports.push(PortSpec.input("in2", "mono", point(0.0, 35.0)))
  middle.ports.push(PortSpec.output("out2", "mono", point(100.0, 35.0)))
  boxes = [
    plain_box("a", 0.0, 0.0),
    plain_box("b", 0.0, 100.0),
    middle,
    plain_box("x", 400.0, 0.0),
    plain_box("y", 400.0, 100.0),
  ]

  right = [wire("b.out", "m.in2"), wire("m.out2", "y.in")]
  var editor = Editor.new(boxes, [], wires("a>m m>x") + right)
  _ = dissolve(edit editor)
  expect editor.wires() == wires("a>x a>y")
}
