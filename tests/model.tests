// Plays random sessions, and compares each gesture with a slow model of the spec that calls none of
// the package's logic. Wires are straight here, and core/geometry.tests covers curves.
import random
import wiring {
  Batch, BoxSpec, DropMode, Editor, Outcome, Point, PortId, PortSpec, Refusal, Side, Wire, point,
}
import ./helpers { hold }

const kinds: List<Text> = ["red", "green", "blue"]
const limits: List<Size?> = [0, 1, 1, 2, 3, none, none, none]

data Model {
  boxes: List<BoxSpec>,
  compatible: List<(Text, Text)>,
  wires: List<Wire> = [],
  mode: DropMode = :plug,
}

// Every port, with where it is.
fn Model.ports(self) -> List<(PortId, PortSpec, Point)> {
  @boxes.flat_map(box => box.ports.map(socket => {
    (PortId { box: box.id, name: socket.name }, socket, box.corner + socket.offset)
  }))
}

fn Model.find(self, id: PortId) -> (PortSpec, Point) {
  box = @boxes.first_where(box => box.id == id.box) else panic("no such box")
  socket = box.ports.first_where(socket => socket.name == id.name) else panic("no such port")
  (socket, box.corner + socket.offset)
}

fn Model.after(self, batch: Batch) -> List<Wire> {
  @wires.filter(wire => not batch.removed.has(wire)) + batch.added
}

fn Model.accepts(self, batch: Batch) -> Bool {
  wires = @after(batch)
  for wire in wires {
    (from, to) = (@find(wire.from).0, @find(wire.to).0)
    if from.side != :output or to.side != :input { return false }
    if from.kind != to.kind and not @compatible.has((from.kind, to.kind)) { return false }
    if wires.count(other => other == wire) > 1 { return false }
    if from.limit is some(limit) and wires.count(other => other.from == wire.from) > limit {
      return false
    }

    if to.limit is some(limit) and wires.count(other => other.to == wire.to) > limit {
      return false
    }
  }

  not @boxes.any(box => @comes_back(wires, [box.id]))
}

// Adds what the mode displaces to `plain`, which only takes the wires in hand from `start` to `id`.
fn Model.whole_drop(self, plain: Batch, start: PortId, id: PortId) -> Batch {
  var batch = plain
  if id == start { return batch }
  socket = @find(id).0
  var staying = @wires.count(wire => wire.from == id or wire.to == id)
  for wire in @wires {
    if wire.from != id and wire.to != id { continue }
    if @mode == :replace and socket.limit is some(limit) and staying + plain.added.size > limit {
      batch.removed.push(wire)
      staying -= 1
    } else if @mode == :swap and not plain.removed.is_empty() {
      batch.removed.push(wire)
      batch.added.push(
        if socket.side == :input {
          Wire { ..wire, to: start }
        } else {
          Wire { ..wire, from: start }
        }
      )
    }
  }

  batch
}

// The first stage of a drop that breaks a rule, if any does. A refusal has to be true of that one.
fn Model.fault(self, plain: Batch, whole: Batch) -> Batch? {
  if plain.added.any(wire => @wires.has(wire) and not plain.removed.has(wire)) { return plain }
  in_hand = Batch { removed: whole.removed, added: plain.added }
  [in_hand, whole].first_where(batch => not @accepts(batch))
}

// What a dissolve asks for, if the rules allow it.
fn Model.dissolved(self, box: BoxSpec) -> Batch {
  removed = @wires.filter(wire => wire.from.box == box.id or wire.to.box == box.id)
  others = removed.filter(wire => wire.from.box != wire.to.box)
  incoming = box.ports.flat_map(socket => {
    others.filter(wire => wire.to == PortId { box: box.id, name: socket.name })
  })

  var batch = Batch { removed }
  first = incoming.first() else return batch
  for outgoing in others.filter(wire => wire.from.box == box.id) {
    wire = Wire { from: first.from, to: outgoing.to }
    if not @after(batch).has(wire) { batch.added.push(wire) }
  }

  batch
}

// Whether a reason names something that really would be wrong after a batch.
fn Model.is_true(self, reason: Refusal, batch: Batch) -> Bool {
  wires = @after(batch)
  match reason {
    :not_an_output(id) => @find(id).0.side == :input and wires.any(wire => wire.from == id)
    :not_an_input(id) => @find(id).0.side == :output and wires.any(wire => wire.to == id)
    :incompatible(from, to) => from != to
      and not @compatible.has((from, to))
      and wires.any(wire => @find(wire.from).0.kind == from and @find(wire.to).0.kind == to)
    :over_limit(id) => @find(id).0.limit is some(limit)
      and wires.count(wire => wire.from == id or wire.to == id) > limit
    :already_wired(wire) => wires.count(other => other == wire) > 1
    :makes_loop(box) => @comes_back(wires, [box])
    :no_such_port(_) | :no_such_wire(_) | :no_input(_) | :no_output(_) | :covered(_, _) => false
  }
}

// Why the box's ports on a side can't take their half of a splice, or none if one of them can.
fn Model.half_refusal(self, box: BoxSpec, wire: Wire, side: Side) -> Refusal? {
  other = if side == :input { wire.from } else { wire.to }
  var free = List<Wire>()
  for socket in box.ports {
    id = PortId { box: box.id, name: socket.name }
    half = if side == :input { Wire { from: other, to: id } } else { Wire { from: id, to: other } }
    (from, to) = (@find(half.from).0.kind, @find(half.to).0.kind)
    is_full = socket.limit == @wires.count(each => each.from == id or each.to == id)
    if socket.side == side and (from == to or @compatible.has((from, to))) and not is_full {
      free.push(half)
    }
  }

  if free.any(half => not @wires.has(half)) { return none }
  if free.first() is some(half) { return :already_wired(half) }
  if side == :input { :no_input(box.id) } else { :no_output(box.id) }
}

// Whether it's the right reason that none of the ways to splice a box into a wire is allowed.
fn Model.stops_splice(self, reason: Refusal, box: BoxSpec, wire: Wire, splices: [Batch]) -> Bool {
  if (@half_refusal(box, wire, :input) else @half_refusal(box, wire, :output)) is some(expected) {
    return reason == expected
  }

  anywhere = Model { ..self, boxes: @boxes.map(each => BoxSpec { ..each, allows_loops: true }) }
  splices.any(batch => anywhere.accepts(batch) and @is_true(reason, batch))
}

// Whether a path can be continued to its first box, with no box on it that allows loops.
fn Model.comes_back(self, wires: [Wire], path: [Text]) -> Bool {
  last = path[path.size - 1]
  if @boxes.any(box => box.id == last and box.allows_loops) { return false }
  wires.any(
    wire => wire.from.box == last
      and (wire.to.box == path[0]
        or (not path.has(wire.to.box) and @comes_back(wires, (copy path) + [wire.to.box])))
  )
}

// Whether a wire's straight line crosses the line from a to b.
fn Model.crosses(self, wire: Wire, a: Point, b: Point) -> Bool {
  (from, to) = (@find(wire.from).1, @find(wire.to).1)
  divisor = (to.x - from.x) * (b.y - a.y) - (to.y - from.y) * (b.x - a.x)
  along_wire = ((a.x - from.x) * (b.y - a.y) - (a.y - from.y) * (b.x - a.x)) / divisor
  along_line = ((a.x - from.x) * (to.y - from.y) - (a.y - from.y) * (to.x - from.x)) / divisor
  0.0 <= along_wire <= 1.0 and 0.0 <= along_line <= 1.0
}

// Whether a wire's straight line has an end on a box, or else crosses one of its sides.
fn Model.touches(self, wire: Wire, box: BoxSpec) -> Bool {
  (low, high, end) = (box.corner, box.corner + box.size, @find(wire.to).1)
  corners = [low, point(high.x, low.y), high, point(low.x, high.y), low]
  (low.x <= end.x <= high.x and low.y <= end.y <= high.y)
    or [0, 1, 2, 3].any(n => @crosses(wire, corners[n], corners[n + 1]))
}

fn Model.distance(self, wire: Wire, at: Point) -> F64 {
  (from, to) = (@find(wire.from).1, @find(wire.to).1)
  if (at - from).dot(to - from) <= 0.0 { return (at - from).length() }
  if (at - to).dot(from - to) <= 0.0 { return (at - to).length() }
  (to - from).cross(at - from).abs() / (to - from).length()
}

// The wire that a box is offered to, when it's dragged from its place until its center is at a
// point.
fn Model.offered(self, box: BoxSpec, center: Point) -> Wire? {
  dropped = BoxSpec { ..box, corner: center - box.size.scale(0.5) }
  others = @wires.filter(wire => wire.from.box != box.id and wire.to.box != box.id)
  is_bare = others == @wires
  open = others.filter(wire => @touches(wire, dropped) and (is_bare or not @touches(wire, box)))
  copy open.reversed().min_by(wire => @distance(wire, center))
}

type Session {
  rng: random.Rng,
  model: Model,
  editor: Editor,
  modes: List<DropMode> = [],
  seen: Set<Text> = Set(),
}

// The boxes start in a row, with their ports close enough to compete for a loose wire.
fn Session.new(seed: u32) -> Session {
  var rng = random.new(seed), model = Model { boxes: [], compatible: [] }
  for from in kinds {
    for to in kinds {
      if rng.below(3) > 0 { model.compatible.push((from, to)) }
    }
  }

  for column in 0..5 {
    ports = List.filled_by(4, row => PortSpec {
      name: "p{row}",
      side: if row % 2 == 0 { :input } else { :output },
      kind: kinds[rng.below(kinds.size)],
      offset: point(F64(row % 2) * 80.0, 10.0 + F64(row / 2) * 12.0),
      limit: limits[rng.below(limits.size)],
    })

    model.boxes.push(BoxSpec {
      id: "box{column}",
      corner: point(F64(column) * 200.0, rng.float() * 300.0),
      size: point(80.0, 80.0),
      ports,
      allows_loops: rng.below(6) == 0,
    })
  }

  editor = Editor.new(model.boxes, model.compatible, shape: :straight)
  Session { rng, model, editor }
}

// The same, but with every mode, and with many wires to displace from the start.
fn Session.crowded(seed: u32) -> Session {
  var session = Session.new(seed)
  session.modes = copy DropMode.all[..]
  ids = session.model.ports().map(each => each.0)
  for _ in 0..150 {
    wire = Wire { from: ids[session.rng.below(ids.size)], to: ids[session.rng.below(ids.size)] }
    if session.model.accepts(Batch { added: [wire] }) { session.model.wires.push(wire) }
  }

  session.editor.apply(Batch { added: session.model.wires })
  session
}

fn Session.play(edit self) {
  for _ in 0..25 {
    @change_mode()
    match @rng.below(9) {
      0 => @cut()
      1 | 2 => @drop_box()
      8 => @change_box()
      else => @pull()
    }

    expect @editor.wires() == @model.wires and @model.accepts(Batch {})
    expect @editor.boxes().values() == @model.boxes
  }
}

// Picks up wires at a port, tries a drop on every port, and then ends the gesture one way or
// another.
fn Session.pull(edit self) {
  ports = @model.ports()
  (start, socket, at) = ports[@rng.below(ports.size)]
  is_bundle = @rng.below(3) == 0
  plugged = @model.wires.filter(wire => wire.from == start or wire.to == start)
  lifted = if is_bundle {
    plugged
  } else if socket.limit == plugged.size {
    copy plugged.last_items(1)
  } else {
    []
  }

  hold(edit @editor, at, point(-500.0, -500.0), if is_bundle { :bundle } else { :grab })
  @change_mode()
  expect @editor.preview().lifted == lifted

  var accepted = List<(Point, Outcome)>()
  for (id, _, position) in ports {
    plain = Batch { removed: lifted, added: wires_to(id, start, socket.side, lifted) }
    batch = @model.whole_drop(plain, start, id)
    fault = @model.fault(plain, batch)
    expect @editor.is_lit(id) == (fault is none)

    var trial = copy @editor
    _ = trial.handle(:move(position))
    preview = trial.preview()
    outcome = trial.handle(:release(position))
    if fault is some(broken) {
      expect outcome is :refused(reason) and @editor.refusal_at(id) == reason
      expect trial.wires() == @model.wires and preview.lifted == lifted
      if outcome is :refused(given) { expect @model.is_true(given, broken) }
      if outcome is :refused(:makes_loop(_)) {
        @seen.add(if broken.added == plain.added { "loop" } else { "loop at home" })
      }
    } else {
      expect @editor.refusal_at(id) is none
      expect outcome == if id == start { Outcome.put_back } else { ending(plain, batch) }
      expect preview.lifted == batch.removed
      expect preview.loose.map(curve => (curve.start, curve.end))
        == batch.added.map(wire => (@model.find(wire.from).1, @model.find(wire.to).1))
      if id != start { accepted.push((position, outcome)) }
    }
  }

  if @rng.below(6) > 0 and @rng.choice(accepted) is some((position, outcome)) {
    expect @editor.handle(:release(position)) == outcome
    @model.wires = @model.after(outcome.batch())
    if outcome is :replaced(_) { @seen.add("replaced") }
    if outcome is :swapped(_) { @seen.add("swapped") }
    @seen.add("lifted {min(lifted.size, 2)}")
  } else {
    expect @editor.handle(:cancel) == :abandoned
  }
}

// Now and then, the caller chooses one of the session's modes.
fn Session.change_mode(edit self) {
  if @modes.is_empty() or @rng.below(3) > 0 { return }
  @model.mode = @modes[@rng.below(@modes.size)]
  @editor.set_drop_mode(@model.mode)
}

fn ending(plain: Batch, whole: Batch) -> Outcome {
  if whole == plain { return :connected(whole) }
  if whole.added == plain.added { :replaced(whole) } else { :swapped(whole) }
}

fn wires_to(id: PortId, start: PortId, side: Side, lifted: [Wire]) -> List<Wire> {
  match (side, lifted.is_empty()) {
    (:output, true) => [Wire { from: start, to: id }]
    (:input, true) => [Wire { from: id, to: start }]
    (:output, false) => lifted.map(wire => Wire { from: id, to: wire.to })
    (:input, false) => lifted.map(wire => Wire { from: wire.from, to: id })
  }
}

// Drops a box with its center on some other wire, and then returns it to its place.
fn Session.drop_box(edit self) {
  box = copy @model.boxes[@rng.below(@model.boxes.size)]
  others = @model.wires.filter(wire => wire.from.box != box.id and wire.to.box != box.id)
  aim = @rng.choice(others) else return
  (from, to) = (@model.find(aim.from).1, @model.find(aim.to).1)
  grip = box.corner + point(40.0, 40.0)
  hold(edit @editor, grip, point(-500.0, -500.0))
  center = from + (to - from).scale(0.1 + 0.8 * @rng.float())
  outcome = @editor.handle(:release(center))
  @editor.move_box(box.id, box.corner)

  wire = @model.offered(box, center) else {
    expect outcome is :moved(_)
    @seen.add("passed over")
    return
  }

  ids = box.ports.map(socket => PortId { box: box.id, name: socket.name })
  splices = ids.flat_map(input => ids.map(output => Batch {
    removed: [wire],
    added: [Wire { from: wire.from, to: input }, Wire { from: output, to: wire.to }],
  }))

  possible = splices.filter(batch => @model.accepts(batch))
  if possible.is_empty() {
    expect outcome is :not_spliced(_, reason) and @model.stops_splice(reason, box, wire, splices)
    @seen.add("not spliced")
    if outcome is :not_spliced(_, :already_wired(half)) {
      @seen.add(if half.to.box == box.id { "input doubled" } else { "output doubled" })
    }
  } else {
    expect outcome is :spliced(_, batch) and possible.has(batch)
    @model.wires = @model.after(outcome.batch())
    @seen.add("spliced")
  }
}

// Changes one thing about a box, which is accepted if its wires still keep the rules.
fn Session.change_box(edit self) {
  var changed = copy @model
  layer = @rng.below(changed.boxes.size)
  row = @rng.below(4)
  match @rng.below(3) {
    0 => changed.boxes[layer].ports[row].kind = kinds[@rng.below(kinds.size)]
    1 => changed.boxes[layer].ports[row].limit = limits[@rng.below(limits.size)]
    else => changed.boxes[layer].allows_loops = not changed.boxes[layer].allows_loops
  }

  if changed.accepts(Batch {}) {
    @editor.put_box(changed.boxes[layer])
    @model = changed
    @seen.add("changed")
  } else {
    expect @editor.put_box(changed.boxes[layer]) fails Refusal(reason)
      and changed.is_true(reason, Batch {})
    @seen.add("not changed")
  }
}

// Tries to dissolve each box in turn, so the later ones have wires that the earlier ones left.
fn Session.dissolve_all(edit self) {
  for box in copy @model.boxes {
    @change_mode()
    batch = @model.dissolved(box)
    if @model.accepts(batch) {
      expect @editor.dissolve_box(box.id) == batch
      @model.wires = @model.after(batch)
      @model.boxes.retain(other => other.id != box.id)
      @seen.add("joined {min(batch.added.size, 2)}")
    } else {
      expect @editor.dissolve_box(box.id) fails Refusal(reason) and @model.is_true(reason, batch)
      @seen.add("not dissolved")
    }

    expect @editor.wires() == @model.wires and @editor.boxes().values() == @model.boxes
  }
}

fn Session.cut(edit self) {
  points = List.filled_by(3, _ => point(@rng.float() * 900.0, @rng.float() * 400.0))
  _ = @editor.handle(:press(points[0], :knife))
  _ = @editor.handle(:move(points[1]))
  outcome = @editor.handle(:release(points[2]))

  removed = @model.wires.filter(wire => {
    @model.crosses(wire, points[0], points[1]) or @model.crosses(wire, points[1], points[2])
  })

  expect outcome.batch() == Batch { removed }
  @model.wires = @model.after(Batch { removed })
  if not removed.is_empty() { @seen.add("cut") }
}

test "every gesture agrees with the model" (seed: u32) {
  set_time_limit(120s)
  var session = Session.new(seed)
  session.play()
}

test "the sessions reach every kind of ending" {
  var seen = Set<Text>()
  for seed in 0..40 {
    var session = Session.new(u32(seed))
    session.play()
    seen.add_all(session.seen)
  }

  expect seen.keys().sorted() == [
    "changed", "cut", "input doubled", "lifted 0", "lifted 1", "lifted 2", "loop", "not changed",
    "not spliced", "output doubled", "passed over", "spliced",
  ]
}

test "every gesture agrees with the model as the drop mode changes" (seed: u32) {
  set_time_limit(120s)
  var session = Session.crowded(seed)
  session.play()
}

test "those sessions replace and swap wires, and try swaps that would loop and splices that would double" {
  var seen = Set<Text>()
  for seed in 0..40 {
    var session = Session.crowded(u32(seed))
    session.play()
    seen.add_all(session.seen)
  }

  for kind in ["replaced", "swapped", "loop at home", "input doubled", "output doubled"] {
    expect seen.has(kind)
  }
}

test "every dissolve agrees with the model" (seed: u32) {
  var session = Session.crowded(seed)
  session.dissolve_all()
}

test "those dissolves join no wire, one or several, or are refused" {
  var seen = Set<Text>()
  for seed in 0..40 {
    var session = Session.crowded(u32(seed))
    session.dissolve_all()
    seen.add_all(session.seen)
  }

  expect seen.keys().sorted() == ["joined 0", "joined 1", "joined 2", "not dissolved"]
}
