// Checks that judging every port of 10,000 boxes takes at most twice as long in the other drop
// modes as in plug mode, whether a wire is started in that mode or the mode changes in mid-pull.
import wiring { BoxSpec, DropMode, Editor, PortId, PortSpec, Tool, Wire, point }
import ./timing { Times, ask_about_every_port, check_best_times, id, wire }

const box_count = 10_000

// Nearly every input is full in each of these, so plug mode has the least to do.
type Patch =
  // Each box feeds the next by two wires.
  | chain
  // Each even box feeds the next, so no swap makes a loop.
  | pairs
  // The first box feeds all of the others, and they all feed the last.
  | hubs

fn Patch.wires_for(self, n: Int) -> List<Wire> {
  if self == :hubs {
    fed = wire(0, "out", n, "in")
    if n == box_count - 1 { return [fed] }
    return [fed, wire(n, "out", box_count - 1, "mix")]
  }

  if self == :pairs and n % 2 == 0 { return [] }
  [wire(n - 1, "out", n, "in"), wire(n - 1, "aux", n, "side")]
}

fn Patch.load(self) -> Editor {
  ports: List<PortSpec> = [
    PortSpec.input("in", "audio", point(0.0, 20.0)),
    PortSpec.input("mix", "audio", point(0.0, 50.0), limit: box_count - 2),
    PortSpec.input("side", "audio", point(0.0, 80.0)),
    PortSpec.output("out", "audio", point(100.0, 20.0)),
    PortSpec.output("aux", "audio", point(100.0, 80.0)),
  ]

  var boxes = List<BoxSpec>(), wires = List<Wire>()
  for n in 0..box_count {
    corner = point(F64(n % 100) * 300.0, F64(n / 100) * 200.0)
    boxes.push(BoxSpec { id: "box{n}", corner, size: point(100.0, 100.0), ports })
    if n > 0 { wires.append(@wires_for(n)) }
  }

  Editor.new(boxes, [], wires)
}

fn time_start(edit editor: Editor, mode: DropMode, from: PortId, tool: Tool) -> Duration {
  _ = editor.handle(:cancel)
  editor.set_drop_mode(mode)
  start = Clock.monotonic()
  _ = editor.handle(:press(editor.position(from) else panic("no such port"), tool))
  _ = editor.handle(:move(point(-300.0, -300.0)))
  ask_about_every_port(editor)
  Clock.monotonic() - start
}

fn time_change(edit editor: Editor, mode: DropMode) -> Duration {
  start = Clock.monotonic()
  editor.set_drop_mode(mode)
  ask_about_every_port(editor)
  Clock.monotonic() - start
}

fn check_times(edit editor: Editor, name: Str, mode: DropMode, from: PortId, tool: Tool) {
  check_best_times("{name}, at the start and in mid-pull", 2, () => {
    plugging = time_start(edit editor, :plug, from, tool)
    changing = time_change(edit editor, mode)
    starting = time_start(edit editor, mode, from, tool)
    Times { baseline: plugging, calls: [starting, changing] }
  })
}

fn main() {
  presses = [
    (id(0, "out"), Tool.grab),
    (id(1, "in"), Tool.grab),
    (id(box_count - 1, "in"), Tool.grab),
    (id(0, "out"), Tool.bundle),
    (id(2, "out"), Tool.bundle),
    (id(box_count - 1, "mix"), Tool.bundle),
  ]

  for patch in Patch.all {
    var editor = patch.load()
    for (from, tool) in presses {
      for mode in [DropMode.replace, DropMode.swap] {
        check_times(edit editor, "{patch}, {tool} from {from} to {mode}", mode, from, tool)
      }
    }
  }
}
