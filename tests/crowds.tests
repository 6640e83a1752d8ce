// Presses and drops all over small piles of boxes, and compares with a model of the rules. Every
// number is whole, so ports often coincide or tie, and the model's distances are exact.
import random
import wiring {
  Batch, BoxSpec, DropMode, Editor, Hit, Outcome, Point, PortId, PortSpec, Wire, WireShape, point,
}
import ./helpers { hold, id }
import ./patch { effect }

data Socket {
  id: PortId,
  layer: Int,
  center: Point,
  is_input: Bool,
  fits: Bool,
  cover: Text?,
  has_room: Bool,
  displaced: List<Wire>,
  home_reason: Text? = none,
}

fn Socket.is_lit(self) -> Bool {
  @fits and @has_room and @cover is none and @home_reason is none
}

fn Socket.reason(self) -> Text? {
  if not @is_input { return "{@id} isn't an input" }
  if not @fits { return "audio can't be connected to text" }
  if not @has_room { return "{@id} can't take that many wires" }
  cover = @cover else return @home_reason
  "{@id} is covered by {cover}"
}

type Pile {
  boxes: List<BoxSpec>,
  editor: Editor,
  lifted: List<Wire> = [],
  others: List<Wire> = [],
  mode: DropMode = :plug,
}

fn is_on(box: BoxSpec, at: Point) -> Bool {
  0.0 <= at.x - box.corner.x <= box.size.x and 0.0 <= at.y - box.corner.y <= box.size.y
}

fn whole_point(edit rng: random.Rng, limit: Int) -> Point {
  point(F64(rng.below(limit) * 2), F64(rng.below(limit) * 2))
}

// Wires are pulled from a box that's far from the pile, and fit only the audio inputs.
fn Pile.new(seed: u32) -> Pile {
  var rng = random.new(seed), boxes: List<BoxSpec> = [effect("far", -500.0, -500.0)]
  for edit socket in boxes[0].ports { socket.kind = "audio" }
  for layer in 0..4 {
    var ports = List.filled_by(3, n => {
      kind = if rng.below(2) == 0 { "audio" } else { "text" }
      PortSpec.input("p{n}", kind, whole_point(edit rng, 3), limit: 2)
    })

    ports.insert(rng.below(4), PortSpec.output("out", "audio", whole_point(edit rng, 3)))
    corner = whole_point(edit rng, 3)
    boxes.push(BoxSpec { id: "box{layer}", corner, size: whole_point(edit rng, 4), ports })
  }

  var editor = Editor.new(boxes, [])
  editor.tolerances.port_radius = F64(rng.below(4))
  editor.tolerances.snap_radius = F64(rng.below(6))
  Pile { boxes, editor }
}

// The pile's ports, from the bottom to the top.
fn Pile.sockets(self) -> List<Socket> {
  var all = List<Socket>()
  for layer in 1..@boxes.size {
    box = @boxes[layer]
    for socket in box.ports {
      name = PortId { box: box.id, name: socket.name }
      center = box.corner + socket.offset
      cover = copy @boxes[layer + 1..].last_where(higher => is_on(higher, center))?.id
      plugged = @others.filter(each => each.to == name)
      excess = max(plugged.size + max(@lifted.size, 1) - 2, 0)
      count = match @mode {
        :replace => excess
        :swap if not @lifted.is_empty() => plugged.size
        else => 0
      }

      all.push(Socket {
        id: name,
        layer,
        center,
        is_input: socket.side == :input,
        fits: socket.side == :input and socket.kind == "audio",
        cover,
        has_room: count >= excess,
        displaced: copy plugged[..count],
      })
    }
  }

  if @mode == :swap and all.first_where(socket => socket.id == @lifted.first()?.to) is some(home) {
    reason = home.reason()
    for edit socket in all {
      if not socket.displaced.is_empty() { socket.home_reason = reason }
    }
  }

  all
}

// The nearest port in reach, and of several the top one.
fn nearest(sockets: [Socket], at: Point, radius: F64) -> Socket? {
  in_reach = sockets.filter(socket => (socket.center - at).length_squared() <= radius * radius)
  in_reach.reversed().sorted_by(socket => (socket.center - at).length_squared()).first()
}

fn Pile.hit(self, at: Point) -> Hit? {
  top = @boxes.find_last_where(box => is_on(box, at))
  showing = @sockets().filter(socket => socket.layer >= (top else 0))
  if nearest(showing, at, @editor.tolerances.port_radius) is some(socket) {
    return :socket(socket.id)
  }

  :box(@boxes[try top].id)
}

fn Pile.target(self, at: Point) -> Socket? {
  lit = @sockets().filter(socket => socket.is_lit())
  near = if @hit(at) is some(:socket(shown)) {
    @sockets().filter(socket => socket.id == shown)[0]
  } else {
    try nearest(lit, at, max(@editor.tolerances.snap_radius, @editor.tolerances.port_radius))
  }

  at_spot = lit.filter(socket => socket.center == near.center)
  at_spot.first_where(socket => socket.id == @lifted.first()?.to)
    else at_spot.last_where(socket => socket.displaced.is_empty())
    else at_spot.last()
    else @sockets().last_where(socket => {
      socket.layer == near.layer and socket.center == near.center and socket.is_input
    })
    else near
}

fn grid() -> List<Point> {
  List.filled_by(15 * 15, n => point(F64(n % 15 - 3), F64(n / 15 - 3)))
}

test "a press lands on the nearest port that shows, or else on the top box" (seed: u32) {
  pile = Pile.new(seed)
  for at in grid() { expect pile.editor.hit(at) == pile.hit(at) }
}

test "a drop anywhere goes to the right port, and is accepted if that's lit" (seed: u32) {
  set_time_limit(120s)
  var pile = Pile.new(seed)
  hold(edit pile.editor, point(-400.0, -480.0), point(-200.0, -200.0))
  pile.expect_drops()
}

test "so does a drop of wires that were picked up, after the caller has moved boxes" (seed: u32) {
  set_time_limit(120s)
  var pile = Pile.new(seed), rng = random.new(seed +% 1)
  home = rng.choice(pile.homes()) else return
  pile.pick_up(home.id, ["far.out", "far.level"][..1 + rng.below(2)])
  pile.move_boxes(edit rng)
  pile.expect_drops()
}

test "so does a drop in any mode, where the ports have wires" (seed: u32, mode: DropMode) {
  set_time_limit(120s)
  var pile = Pile.new(seed), rng = random.new(seed +% 1)
  home = rng.choice(pile.homes())?.id
  pile.plug_others(home, edit rng)
  if home is some(own) and rng.below(4) > 0 {
    pile.pick_up(own, ["far.out", "far.level"][..1 + rng.below(2)])
  } else {
    hold(edit pile.editor, point(-400.0, -480.0), point(-200.0, -200.0))
  }

  pile.mode = mode
  pile.editor.set_drop_mode(mode)
  pile.move_boxes(edit rng)
  pile.expect_drops()
}

// The ports that wires can be picked up from, since no other port of their box is on top of them.
fn Pile.homes(self) -> List<Socket> {
  all = @sockets()
  all.filter(socket => {
    top = all.last_where(other => other.layer == socket.layer and other.center == socket.center)
    socket.fits and top?.id == socket.id
  })
}

fn Pile.move_boxes(edit self, edit rng: random.Rng) {
  for _ in 0..rng.below(4) {
    edit box = @boxes[1 + rng.below(4)]
    box.corner = whole_point(edit rng, 3)
    @editor.move_box(box.id, box.corner)
  }
}

// Gives the ports other than `home` up to two wires each, from new outputs of the far box.
fn Pile.plug_others(edit self, home: PortId?, edit rng: random.Rng) {
  inputs = @sockets().filter(socket => socket.fits and socket.id != home)
  for name in ["left", "right"] {
    @boxes[0].ports.push(PortSpec.output(name, "audio", point(50.0, 100.0)))
    for input in inputs {
      if rng.below(3) > 0 { @others.push(Wire { from: id("far.{name}"), to: input.id }) }
    }
  }

  @editor.put_box(@boxes[0])
  @editor.apply(Batch { added: @others })
}

// Plugs wires into a box's top port, and picks them up while that box is clear of the pile.
fn Pile.pick_up(edit self, home: PortId, outputs: [Str]) {
  @lifted = outputs.map(output => Wire { from: id(output), to: home })
  @editor.apply(Batch { added: @lifted })
  corner = @editor.boxes()[home.box].corner
  @editor.move_box(home.box, point(500.0, 500.0))
  hold(edit @editor, @editor.position(home) else panic("no such port"), point(-200.0, 0.0), :bundle)
  @editor.move_box(home.box, corner)
}

fn Pile.expect_drops(self) {
  var editor = copy @editor
  for socket in @sockets() {
    expect editor.is_lit(socket.id) == socket.is_lit()
    expect editor.refusal_at(socket.id).map(reason => "{reason}") == socket.reason()

    var trial = copy editor
    if socket.is_lit() {
      expect @target(socket.center) is some(taker)
        and taker.is_lit()
        and trial.handle(:release(socket.center)) == @accepted_by(taker)
    }
  }

  for at in grid() {
    target = @target(at)
    _ = editor.handle(:move(at))
    expect editor.preview().target == target?.id

    var trial = copy editor
    outcome = trial.handle(:release(at))
    if target is some(socket) and socket.is_lit() {
      expect outcome == @accepted_by(socket)
      expect editor.preview().lifted == @lifted + socket.displaced
      expect editor.preview().loose[0].end == socket.center
    } else {
      if target is some(socket) {
        expect outcome is :refused(reason) and socket.reason() == "{reason}"
      } else {
        expect outcome == :abandoned
      }

      expect editor.preview().loose[0].end == at and trial.wires() == @others + @lifted
      expect editor.preview().lifted == @lifted
    }
  }
}

fn Pile.accepted_by(self, socket: Socket) -> Outcome {
  if @lifted.first()?.to == socket.id { return :put_back }
  sources: List<PortId> = if @lifted.is_empty() {
    [id("far.out")]
  } else {
    @lifted.map(each => each.from)
  }

  var batch = Batch {
    removed: @lifted + socket.displaced,
    added: sources.map(from => Wire { from, to: socket.id }),
  }

  if socket.displaced.is_empty() { return :connected(batch) }
  if @mode == :replace { return :replaced(batch) }
  for each in socket.displaced { batch.added.push(Wire { ..each, to: @lifted[0].to }) }
  :swapped(batch)
}
