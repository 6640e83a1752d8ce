// Of wires that are equally near, the newest is the one that's hit, picked up and spliced.
import random
import wiring { BoxSpec, Editor, Point, PortSpec, Wire, WireShape, point }
import ./helpers { batch, drag, hold, wire, wires }
import ./patch { effect }
import ./rack { plain_box }

// The wires from a to x and to y mirror each other about a height of 120.
fn fork(patch: Str) -> Editor {
  boxes = [
    plain_box("a", 0.0, 100.0),
    plain_box("x", 400.0, 0.0),
    plain_box("y", 400.0, 200.0),
    plain_box("m", 200.0, 500.0),
  ]

  Editor.new(boxes, [], wires(patch))
}

test "a box that's midway between two wires is spliced into the newer" {
  (patch, newer) = each(("a>x a>y", "a>y"), ("a>y a>x", "a>x"))
  for x in 110..=209 {
    var editor = fork(patch)
    expect drag(edit editor, point(250.0, 520.0), point(F64(x), 120.0)).batch().removed
      == wires(newer)
  }
}

test "a box that's a little nearer to the older is spliced into that" {
  var editor = fork("a>x a>y")
  expect drag(edit editor, point(250.0, 520.0), point(180.0, 119.9)).batch().removed == wires("a>x")
}

test "where one straight wire lies on another, the newer is hit and picked up" {
  boxes = [plain_box("a", 0.0, 0.0), plain_box("x", 400.0, 300.0), plain_box("y", 600.0, 500.0)]
  var editor = Editor.new(boxes, [], wires("a>x a>y"), :straight)
  for k in 20..=280 {
    at = point(100.0 + F64(k), 20.0 + F64(k))
    expect editor.hit(at) == :wire(wires("a>y")[0])
    hold(edit editor, at, point(0.0, 500.0))
    expect editor.preview().lifted == wires("a>y")
  }
}

test "of two wires that lie on top of each other, a press picks up the newer" (seed: u32) {
  var rng = random.new(seed)
  height = rng.float() * 500.0
  corner = point(400.0, if rng.below(2) == 0 { height } else { rng.float() * 500.0 })
  boxes = [effect("a", 0.0, height), effect("b", 0.0, height), effect("c", corner.x, corner.y)]
  patch = [wire("a.out", "c.mix"), wire("b.out", "c.mix")]
  var editor = Editor.new(boxes, [], patch, WireShape.all[rng.below(3)])
  editor.tolerances.wire_radius = 1000.0
  for _ in 0..20 {
    at = point(120.0 + rng.float() * 260.0, rng.float() * 600.0)
    expect editor.hit(at) == :wire(patch[1])
  }
}

test "a feedback wire between boxes in a row lies on the forward one" {
  delay = BoxSpec { ..plain_box("d", 300.0, 0.0), allows_loops: true }
  var editor = Editor.new([plain_box("a", 0.0, 0.0), delay], [], wires("a>d d>a"))
  var cut = copy editor
  expect drag(edit cut, point(200.0, 0.0), point(200.0, 40.0), :knife) == :cut(batch("a>d d>a", ""))

  hold(edit editor, point(200.0, 20.0), point(200.0, 200.0))
  expect editor.preview().lifted == wires("d>a")
}

test "a tie at the very edge of wire_radius goes to the newer too" {
  boxes = [plain_box("a", 0.0, 0.0), plain_box("x", 400.0, 300.0), plain_box("y", 600.0, 500.0)]
  var editor = Editor.new(boxes, [], wires("a>x a>y"), :straight)
  editor.tolerances.wire_radius = 0.0
  for k in 20..=280 {
    expect editor.hit(point(100.0 + F64(k), 20.0 + F64(k))) != :wire(wires("a>x")[0])
  }
}

// Level wires from x = 100 to `end`, at the given heights over 20.
fn level_wires(heights: [F64], end: F64) -> Editor {
  var boxes = List<BoxSpec>(), patch = List<Wire>()
  for n, height in heights {
    boxes.push(plain_box("a{n}", 0.0, height))
    boxes.push(plain_box("x{n}", if n == 0 { 1000.0 } else { end }, height))
    patch.append(wires("a{n}>x{n}"))
  }

  Editor.new(boxes, [], patch)
}

test "the margin is a trillionth of the largest coordinate, and is taken from the nearest wire" {
  editor = level_wires([0.0, 0.9e-9, 1.1e-9], 1000.0)
  expect editor.hit(point(500.0, 19.0)) == :wire(editor.wires()[1])
}

test "a wire that runs off to a huge distance takes no press that's out of its reach" {
  editor = level_wires([0.0, 6.0], 1e150)
  expect editor.hit(point(500.0, 20.0)) == :wire(editor.wires()[0])
}

// A point of a grid. It's whole, so that ties are exact.
data Spot { x: Int, y: Int }

fn Spot.random(edit rng: random.Rng, limit: Int) -> Spot {
  Spot { x: rng.between(-limit, limit), y: rng.between(-limit, limit) }
}

// Where the grid is drawn. Its points are exact at any of these scales, and this far from the
// origin.
data Grid { unit: F64, shift: F64 }

fn Grid.random(edit rng: random.Rng) -> Grid {
  Grid {
    unit: F64(2).powi([0, 0, -40, 400][rng.below(4)]),
    shift: [0.0, 0.0, 1e3, -1e6][rng.below(4)],
  }
}

fn Grid.point(self, spot: Spot) -> Point {
  point(F64(spot.x) + @shift, F64(spot.y) + @shift).scale(@unit)
}

fn nth(n: Int) -> Wire { wire("ends.out{n}", "ends.in{n}") }

// The wires' ports are all on one box that's out of the way, and so is m, which is large enough to
// touch every wire when it's dragged onto the grid.
fn Grid.editor(self, ends: [(Spot, Spot)], shape: WireShape) -> Editor {
  corner = @point(Spot { x: -9000, y: 0 })
  var holder = BoxSpec { id: "ends", corner, size: point(0.0, 0.0), ports: [], allows_loops: true }
  for n, (from, to) in ends {
    holder.ports.push(PortSpec.output("out{n}", "mono", @point(from) - corner))
    holder.ports.push(PortSpec.input("in{n}", "mono", @point(to) - corner))
  }

  spare = BoxSpec {
    ..plain_box("m", 0.0, 0.0),
    corner: @point(Spot { x: 7000, y: -2000 }),
    size: point(4000.0, 4000.0).scale(@unit),
  }

  var editor = Editor.new([holder, spare], [], List.filled_by(ends.size, nth), shape)
  editor.tolerances.port_radius = 0.0
  editor.tolerances.drag_distance = 0.0
  editor.tolerances.wire_radius = 2000.0 * @unit
  editor
}

fn Grid.expect_chosen(self, editor: Editor, spot: Spot, chosen: Wire) {
  var trial = copy editor
  (at, grip) = (@point(spot), @point(Spot { x: 9000, y: 0 }))
  if editor.hit(at) is not some(:socket(_)) {
    expect editor.hit(at) == :wire(chosen)
    hold(edit trial, at, grip)
    expect trial.preview().lifted == [chosen]
  }

  expect drag(edit trial, grip, at).batch().removed == [chosen]
}

// The square of the distance to a straight wire, as a numerator and a denominator.
fn squared_gap(at: Spot, from: Spot, to: Spot) -> (Int, Int) {
  (x, y, run, rise) = (at.x - from.x, at.y - from.y, to.x - from.x, to.y - from.y)
  (along, length) = (x * run + y * rise, run * run + rise * rise)
  if along <= 0 { return (x * x + y * y, 1) }
  if along >= length { return ((x - run).pow(2) + (y - rise).pow(2), 1) }
  ((x * rise - y * run).pow(2), length)
}

test "of any straight wires, the newest of those that are exactly nearest is chosen" (seed: u32) {
  set_time_limit(120s)
  var rng = random.new(seed)
  grid = Grid.random(edit rng)
  ends = List.filled_by(6, _ => (Spot.random(edit rng, 3), Spot.random(edit rng, 3)))
  editor = grid.editor(ends, :straight)
  for _ in 0..5 {
    at = Spot.random(edit rng, 4)
    gaps = ends.map(((from, to)) => squared_gap(at, from, to))
    newest = gaps.find_last_where(gap => gaps.all(other => gap.0 * other.1 <= other.0 * gap.1))
    grid.expect_chosen(editor, at, nth(newest else panic("some wire is nearest")))
  }
}

test "of any two wires that mirror each other, the newer is chosen" (seed: u32, shape: WireShape) {
  set_time_limit(120s)
  var rng = random.new(seed)
  grid = Grid.random(edit rng)
  (from, to) = (Spot.random(edit rng, 500), Spot.random(edit rng, 500))
  editor = grid.editor([(from, to), (mirrored(from, shape), mirrored(to, shape))], shape)
  for _ in 0..5 {
    along = rng.between(-500, 500)
    on_mirror = if shape == :downward {
      Spot { x: 120, y: along }
    } else {
      Spot { x: along, y: 120 }
    }

    grid.expect_chosen(editor, on_mirror, nth(1))
  }
}

// The mirror lies along the way that wires flow, so that it mirrors their curves too.
fn mirrored(spot: Spot, shape: WireShape) -> Spot {
  if shape == :downward {
    Spot { ..spot, x: 240 - spot.x }
  } else {
    Spot { ..spot, y: 240 - spot.y }
  }
}
