// Checks that dissolving one of 10,000 boxes takes at most three times as long as removing it.
import wiring { BoxSpec, Editor, PortSpec, Refusal, Wire, point }
import ./timing { Times, check_best_times, wire }

const box_count = 10_000

// The box that's dissolved is the second, and the first feeds it.
const source = 0
const middle = 1
const other_count = box_count - 2

// Where most wires are the middle box's, a removal leaves few to check, and so is at its quickest.
table Patch  | joins: Int? {
  // Each box feeds the next.
  chain      | 1
  // The middle box feeds all of the others.
  fan        | other_count
  // It feeds three inputs of each.
  triple_fan | 3 * other_count
  // The source feeds them all too.
  bypassed   | 0
  // It has an input for each of half of the others, and an output for each of the rest.
  many_ports | other_count / 2
  // It feeds them all, and the last feeds the source, so the dissolve is refused.
  looped     | none
}

fn Patch.wires_for(self, n: Int) -> List<Wire> {
  match self {
    :chain => [wire(n - 1, "out", n, "in")]
    :fan | :looped => [wire(middle, "out", n, "in")]
    :triple_fan => ["in", "mix", "side"].map(name => wire(middle, "out", n, name))
    :bypassed => [wire(middle, "out", n, "in"), wire(source, "out", n, "in")]
    :many_ports if n % 2 == 0 => [wire(n, "out", middle, "p{n}")]
    :many_ports => [wire(middle, "p{n}", n, "in")]
  }
}

fn input(name: Str) -> PortSpec { PortSpec.input(name, "audio", point(0.0, 20.0), limit: 2) }

fn output(name: Str) -> PortSpec { PortSpec.output(name, "audio", point(100.0, 20.0)) }

fn Patch.load(self) -> Editor {
  var ports: List<PortSpec> = [input("in"), output("out")]
  if self == :triple_fan { ports.extend([input("mix"), input("side")]) }
  var boxes = List.filled_by(box_count, n => BoxSpec {
    id: "box{n}",
    corner: point(F64(n % 100) * 300.0, F64(n / 100) * 200.0),
    size: point(100.0, 40.0),
    ports,
    allows_loops: n == middle,
  })

  var wires: List<Wire> = [wire(source, "out", middle, "in")]
  for n in middle + 1..box_count {
    wires.append(@wires_for(n))
    if self == :many_ports {
      boxes[middle].ports.push(if n % 2 == 0 { input("p{n}") } else { output("p{n}") })
    }
  }

  if self == :looped { wires.push(wire(box_count - 1, "out", source, "in")) }
  Editor.new(boxes, [], wires)
}

fn time_removal(take editor: Editor) -> Duration {
  start = Clock.monotonic()
  _ = editor.remove_box("box{middle}")
  Clock.monotonic() - start
}

fn time_dissolve(take editor: Editor, patch: Patch) -> Duration {
  start = Clock.monotonic()
  joins: Int? = (some(editor.dissolve_box("box{middle}").added.size)) catch Refusal(_) { none }
  taken = Clock.monotonic() - start
  if joins != patch.joins { panic("{patch} gave the wrong answer") }
  taken
}

fn main() {
  for patch in Patch.all {
    check_best_times("a dissolve in {patch}", 3, () => Times {
      baseline: time_removal(patch.load()),
      calls: [time_dissolve(patch.load(), patch)],
    })
  }
}
