// Checks that no call takes much longer than loading the patch, where one port has 10,000 wires.
import wiring { BoxSpec, DropMode, Editor, PortSpec, Tool, Wire, point }
import ./timing { check_against_load, wire }

const spoke_count = 10_000

// The spokes are numbered from 0, and the other boxes come after them.
const clock = spoke_count
const bus = spoke_count + 1
const spare = spoke_count + 2
const first_extra = spoke_count + 3

// Work for each wire at each port would take hundreds of times as long as a load.
const max_loads = 20

fn box(n: Int, x: F64, y: F64) -> BoxSpec {
  ports: List<PortSpec> = [
    PortSpec.input("in", "audio", point(0.0, 20.0), limit: none),
    PortSpec.output("out", "audio", point(100.0, 20.0)),
  ]

  BoxSpec { id: "box{n}", corner: point(x, y), size: point(100.0, 40.0), ports }
}

// The clock feeds every spoke, and every spoke feeds the bus.
fn load() -> Editor {
  var boxes: List<BoxSpec> = [
    box(clock, 0.0, 0.0),
    box(bus, 1000.0, 0.0),
    box(spare, 500.0, -500.0),
  ]
  var wires = List<Wire>()
  for n in 0..spoke_count {
    boxes.push(box(n, 500.0, F64(n) * 50.0))
    wires.push(wire(clock, "out", n, "in"))
    wires.push(wire(n, "out", bus, "in"))
  }

  Editor.new(boxes, [], wires)
}

// Makes the clock's output full, and has the spare box feed as many new boxes.
fn add_rival(edit editor: Editor) {
  var boxes = editor.boxes().values(), wires = copy editor.wires()
  boxes[0].ports[1].limit = spoke_count
  for n in 0..spoke_count {
    boxes.push(box(first_extra + n, 1500.0, F64(n) * 50.0))
    wires.push(wire(spare, "out", first_extra + n, "in"))
  }

  editor = Editor.new(boxes, [], wires)
}

// The call returns whether its answer was right.
fn check<E>(name: Str, call: fn(edit Editor) -> Bool fails E) {
  check_against_load(name, max_loads, load, editor => {
    if not call(edit editor) { panic("{name} gave the wrong answer") }
  })
}

fn main() {
  drags = [
    ("the clock's output", point(100.0, 20.0), point(600.0, -480.0)),
    ("the bus's input", point(1000.0, 20.0), point(500.0, -480.0)),
    ("a wire", point(400.0, 20.0), point(500.0, -480.0)),
    ("the spare box", point(550.0, -480.0), point(150.0, 20.0)),
  ]

  for (name, from, to) in drags {
    for tool in Tool.all {
      check("{tool} from {name}, and its undo", editor => {
        _ = editor.handle(:press(from, tool))
        outcome = editor.handle(:release(to))
        editor.apply(outcome.batch().inverse())
        outcome is not :nothing | :abandoned
      })
    }
  }

  for mode in [DropMode.replace, DropMode.swap] {
    check("a {mode} of all of the clock's wires, and its undo", editor => {
      add_rival(edit editor)
      editor.set_drop_mode(mode)
      _ = editor.handle(:press(point(600.0, -480.0), :bundle))
      batch = editor.handle(:release(point(100.0, 20.0))).batch()
      editor.apply(batch.inverse())
      batch.removed.size == 2 * spoke_count
    })
  }

  check("replacing and removing the bus", editor => {
    editor.put_box(box(bus, 2000.0, 0.0))
    editor.remove_box("box{bus}").removed.size == spoke_count
  })
}
