// Times each gesture on a patch of 10,000 boxes and 20,000 wires, and checks how it ends.
import wiring { BoxSpec, Editor, Event, Outcome, Point, PortSpec, Wire, point }
import ./timing { wire }

const columns = 100
const box_count = 10_000

// The first box drives a control of this many others.
const bundle_size = 200

fn corner(n: Int) -> Point { point(F64(n % columns) * 300.0, F64(n / columns) * 200.0) }

fn effect(n: Int) -> BoxSpec {
  ports: List<PortSpec> = [
    PortSpec.input("in", "audio", point(0.0, 20.0)),
    PortSpec.input("mix", "audio", point(0.0, 50.0), limit: none),
    PortSpec.input("gain", "number", point(0.0, 80.0)),
    PortSpec.output("out", "audio", point(100.0, 20.0)),
    PortSpec.output("level", "number", point(100.0, 80.0)),
  ]

  BoxSpec { id: "box{n}", corner: corner(n), size: point(100.0, 100.0), ports }
}

// One chain runs through all but the last box, so a search for loops has as far to go as it can.
fn wires() -> List<Wire> {
  var all = List<Wire>()
  for n in 1..box_count - 1 { all.push(wire(n - 1, "out", n, "in")) }
  for n in columns..box_count - 1 { all.push(wire(n - columns, "out", n, "mix")) }
  for n in 1..=bundle_size { all.push(wire(0, "level", n, "gain")) }
  all
}

fn timed<T, E>(name: Str, work: fn() -> T fails E) -> T fails E {
  start = Clock.monotonic()
  value = work()
  Console.print("{name}: {((Clock.monotonic() - start).float_seconds() * 1000.0).to_fixed(1)} ms")
  value
}

fn drag(edit editor: Editor, name: Str, press: Event, to: Point) -> Outcome {
  _ = timed("{name}, press", () => editor.handle(press))
  _ = timed("{name}, move and preview", () => {
    _ = editor.handle(:move(to))
    editor.preview()
  })

  timed("{name}, release", () => editor.handle(:release(to)))
}

fn verify(is_right: Bool, what: Str) {
  if not is_right { panic("expected {what}") }
}

fn main() {
  (boxes, saved) = (List.filled_by(box_count, effect), wires())
  var editor = timed("load", () => Editor.new(boxes, [], saved))
  spare = box_count - 1

  chain_end = corner(spare - 1) + point(100.0, 20.0)
  looped = drag(edit editor, "new wire", :press(chain_end, :grab), point(0.0, 20.0))
  verify(looped is :refused(:makes_loop(_)), "a loop")

  level = point(100.0, 80.0)
  moved = drag(edit editor, "bundle", :press(level, :bundle), corner(spare) + level)
  verify(moved.batch().added.size == bundle_size, "a whole bundle")
  timed("undo", () => editor.apply(moved.batch().inverse()))

  grip = corner(spare) + point(50.0, 50.0)
  spliced = drag(edit editor, "splice", :press(grip, :grab), corner(5050) + point(200.0, 20.0))
  verify(spliced is :spliced(_, _), "a splice")

  // The box now has wires, so the press has to look for others behind it.
  grip_now = corner(5050) + point(200.0, 20.0)
  nudged = drag(edit editor, "nudge", :press(grip_now, :grab), grip_now + point(4.0, 0.0))
  verify(nudged is :moved(_), "a move and no splice")

  cut = drag(edit editor, "cut", :press(point(-500.0, -400.0), :knife), corner(spare))
  verify(cut.batch().removed.size >= columns, "a wire of each row to be cut")

  timed("add a box", () => editor.put_box(effect(box_count)))
  _ = timed("remove a box", () => editor.remove_box("box0"))
}
