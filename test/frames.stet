// Times what an editor does for each frame of a pull, on 10,000 boxes in different arrangements.
import random
import wiring { BoxSpec, Editor, Point, PortSpec, Wire, point }
import ./timing { ask_about_every_port, check_against_load, id, wire }

const box_count = 10_000

type Arrangement = grid | column | pile | staircase | heap | nested | threads

// A box's corner and size.
fn Arrangement.area(self, n: Int, edit rng: random.Rng) -> (Point, Point) {
  (step, size) = (F64(n), point(100.0, 100.0))
  match self {
    :grid => (point(F64(n % 100) * 300.0, F64(n / 100) * 200.0), size)
    :column => (point(0.0, step * 200.0), size)
    :pile => (point(0.0, 0.0), size)
    :staircase => (point(step, step).scale(0.001), size)
    :heap => (point(rng.float(), rng.float()).scale(20.0), size)
    :nested => (point(step, step), point(20_000.0 - step * 2.0, 20_000.0 - step * 2.0))
    :threads if n % 2 == 0 => (point(0.0, step * 3.0), point(30_000.0, 1.0))
    :threads => (point(step * 3.0, 0.0), point(1.0, 30_000.0))
  }
}

// The source feeds nothing yet and fits every input, so each input is lit unless it's covered. One
// input is clear of its own box, so that a pile doesn't cover it.
fn Arrangement.load(self) -> Editor {
  ports: List<PortSpec> = [
    PortSpec.input("in", "audio", point(0.0, 20.0)),
    PortSpec.input("mix", "audio", point(0.0, 50.0), limit: none),
    PortSpec.input("side", "audio", point(-4.0, 80.0)),
    PortSpec.output("out", "audio", point(100.0, 20.0)),
    PortSpec.output("aux", "audio", point(100.0, 80.0)),
  ]

  var rng = random.new(1), wires = List<Wire>()
  var boxes: List<BoxSpec> = [
    BoxSpec { id: "source", corner: point(-600.0, -520.0), size: point(100.0, 100.0), ports },
  ]

  for n in 0..box_count {
    (corner, size) = @area(n, edit rng)
    boxes.push(BoxSpec { id: "box{n}", corner, size, ports })
    if n == 0 { continue }
    for name in ["out", "aux"] { wires.push(wire(n - 1, name, n, "mix")) }
  }

  Editor.new(boxes, [], wires)
}

fn start_wire(edit editor: Editor) {
  _ = editor.handle(:press(point(-500.0, -500.0), :grab))
  _ = editor.handle(:move(point(-300.0, -300.0)))
}

fn draw_lights(editor: Editor) {
  ask_about_every_port(editor)
  if not editor.is_lit(id(box_count - 1, "in")) { panic("the top box is dark") }
}

fn Arrangement.check<E>(self, name: Str, max_loads: Size, call: fn(edit Editor) fails E) {
  check_against_load("{self}, {name}", max_loads, () => @load(), call)
}

fn main() {
  for arrangement in Arrangement.all {
    arrangement.check("starting a wire and asking about every port", 5, editor => {
      start_wire(edit editor)
      draw_lights(editor)
    })

    arrangement.check("starting a wire and 20 moves", 5, editor => {
      start_wire(edit editor)
      for x in -10..10 {
        _ = editor.handle(:move(point(F64(x) * 2.0, 35.0)))
        _ = editor.preview()
      }
    })

    arrangement.check("scattering the boxes in the middle of a pull", 30, editor => {
      start_wire(edit editor)
      var rng = random.new(2)
      for n in 0..box_count {
        editor.move_box("box{n}", point(rng.float(), rng.float()).scale(30_000.0))
      }

      draw_lights(editor)
    })
  }
}
