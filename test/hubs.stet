// Checks that no call takes much longer than loading the patch, where one port has 10,000 wires.
import wiring { BoxSpec, Editor, PortId, PortSpec, Wire, point }

const spoke_count = 10_000

// Work for each wire at each port would take hundreds of times as long as a load.
const max_loads = 20

fn box(id: Str, x: F64, y: F64) -> BoxSpec {
  ports: List<PortSpec> = [
    PortSpec.input("in", "audio", point(0.0, 20.0), limit: none),
    PortSpec.output("out", "audio", point(100.0, 20.0)),
  ]

  BoxSpec { id, corner: point(x, y), size: point(100.0, 40.0), ports }
}

fn wire(from: Str, to: Str) -> Wire {
  Wire { from: PortId { box: from, name: "out" }, to: PortId { box: to, name: "in" } }
}

// The clock feeds every spoke.
fn load() -> Editor {
  var boxes: List<BoxSpec> = [box("clock", 0.0, 0.0)], wires = List<Wire>()
  for n in 0..spoke_count {
    boxes.push(box("spoke{n}", 500.0, F64(n) * 50.0))
    wires.push(wire("clock", "spoke{n}"))
  }

  Editor.new(boxes, [], wires)
}

// A call gets three tries, so that a pause of the machine doesn't count.
fn check_time<E>(name: Str, call: fn(edit Editor) -> Bool fails E) {
  for _ in 0..3 {
    start = Clock.monotonic()
    var editor = load()
    loaded = Clock.monotonic()
    if not call(edit editor) { panic("{name} gave the wrong answer") }
    taken = Clock.monotonic() - loaded
    Console.print("{name}: {taken.ms()} ms, after a load of {(loaded - start).ms()} ms")
    if taken <= (loaded - start) * max_loads { return }
  }

  panic("{name} is too slow")
}

fn main() {
  check_time("picking up the clock's wires", editor => {
    _ = editor.handle(:press(point(100.0, 20.0), :bundle))
    editor.is_busy()
  })
}
