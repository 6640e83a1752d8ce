// Loading a patch, and finding what's at a point.
import wiring { BoxSpec, Editor, PortSpec, point }
import ./helpers { id, wire }
import ./patch { editor_with, effect }

test "ports and wires are where their boxes put them" {
  editor = editor_with([wire("a.out", "b.mix")])
  expect editor.position(id("b.mix")) == point(400.0, 50.0)
  expect editor.curve(wire("a.out", "b.mix"))?.start == point(100.0, 20.0)
  expect editor.position(id("b.side")) is none and editor.curve(wire("z.out", "b.in")) is none
}

test "names can't be repeated" {
  var box = effect("a", 0.0, 0.0)
  expect Editor.new([box, box], []) fails :repeated_box("a")
  box.ports.push(PortSpec.output("in", "audio", point(0.0, 0.0)))
  expect Editor.new([box], []) fails :repeated_port(id("a.in"))
}

test "a box that can't be measured is refused" {
  box = effect("a", 0.0, 0.0)
  bad = point(1.0, each(0.0 / 0.0, F64.infinity(), -1e200, 1.000001e150))
  ports = [PortSpec.input("in", "audio", bad)]
  expect Editor.new([BoxSpec { ..box, corner: bad }], []) fails :bad_geometry("a")
  expect Editor.new([BoxSpec { ..box, size: bad }], []) fails :bad_geometry("a")
  expect Editor.new([BoxSpec { ..box, ports }], []) fails :bad_geometry("a")
  expect Editor.new([BoxSpec { ..box, size: point(-1.0, 5.0) }], []) fails :bad_geometry("a")
  expect Editor.new([BoxSpec { ..box, size: point(5.0, -1.0) }], []) fails :bad_geometry("a")
  expect editor_with([]).hit(bad) is none
}

test "a box may have any number of ports, no size, and any place that can be measured" {
  (count, place, length) = (each(0, 7, 1000), each(-1e150, 0.0, 1e150), each(0.0, 1e150))
  spot = point(place, -place)
  ports = List.filled_by(count, n => PortSpec.input("in{n}", "audio", spot))
  box = BoxSpec { id: "", corner: spot, size: point(length, length), ports }
  expect Editor.new([box], []) succeeds

  var editor = editor_with([wire("a.out", "b.in")])
  expect editor.put_box(box) succeeds
}

test "saved wires have to follow the rules" {
  expect editor_with([wire("a.out", "b.gain")]) fails :incompatible("audio", "number")
  expect editor_with([wire("a.out", "a.in")]) fails :makes_loop("a")
  expect editor_with([wire("a.level", "delay.in"), wire("delay.out", "a.in")]).wires().size == 2
}

test "a port is over its box, and a box is over a wire" {
  editor = editor_with([wire("a.out", "c.in")])
  expect editor.hit(point(95.0, 22.0)) == :socket(id("a.out"))
  expect editor.hit(point(450.0, 20.0)) == :box("b")
  expect editor.hit(point(250.0, 24.0)) == :wire(wire("a.out", "c.in"))
  expect editor.hit(point(250.0, 26.0)) is none
}

test "a box hides the ports under it" {
  editor = Editor.new([effect("under", 0.0, 0.0), effect("over", 50.0, 0.0)], [])
  expect editor.hit(point(100.0, 20.0)) == :box("over")
  expect editor.hit(point(50.0, 20.0)) == :socket(id("over.in"))
}

test "the nearer of two wires is hit" {
  (level, sloping) = (wire("a.out", "b.in"), wire("a.out", "b.mix"))
  editor = editor_with([level, sloping])
  expect editor.hit(point(160.0, 20.0)) == :wire(level)
  expect editor.hit(point(160.0, 23.0)) == :wire(sloping)
}
