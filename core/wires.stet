// The names for ports, wires and changes to them, and the reasons for refusing them.

pub type Side = input | output

pub data PortId { box: Text, name: Text }

// A wire runs from an output to an input. It has no other identity, so two ports share at most one.
pub data Wire { from: PortId, to: PortId }

// Changes that are made together. The removals come first.
pub data Batch { removed: List<Wire> = [], added: List<Wire> = [] }

pub type Refusal =
  | no_such_port(PortId)
  | no_such_wire(Wire)
  | not_an_output(PortId)
  | not_an_input(PortId)
  // The output's type, and then the input's.
  | incompatible(Text, Text)
  | over_limit(PortId)
  | already_wired(Wire)
  // One of the boxes that would be on the loop.
  | makes_loop(Text)
  // The box that was to be spliced in has no port on that side that fits the wire and has room.
  | no_input(Text)
  | no_output(Text)
  // The port, and the highest box that its center is under.
  | covered(PortId, Text)

pub fn Side.opposite(self) -> Side {
  if self == :input { :output } else { :input }
}

// Returns the wire that has `id` at the given side, and `other` at its other end.
internal fn Wire.between(side: Side, id: PortId, other: PortId) -> Wire {
  if side == :input { Wire { from: other, to: id } } else { Wire { from: id, to: other } }
}

internal fn Wire.end(self, side: Side) -> read PortId {
  if side == :input { @to } else { @from }
}

// Returns the wire with its end on the given side at `id`, and its other end where it was.
internal fn Wire.moved_to(self, side: Side, id: PortId) -> Wire {
  Wire.between(side, id, @end(side.opposite()))
}

pub fn Wire.touches(self, id: PortId) -> Bool { @from == id or @to == id }

pub fn Wire.touches_box(self, box: Str) -> Bool { @from.box == box or @to.box == box }

// Returns the batch that undoes this one. A wire that's listed twice as removed comes back once.
pub fn Batch.inverse(self) -> Batch { Batch { removed: @added, added: Set.of(@removed).keys() } }

pub PortId is Shown {
  fn text(self) -> Text { "{@box}.{@name}" }
}

pub Wire is Shown {
  fn text(self) -> Text { "{@from} -> {@to}" }
}

pub Refusal is Shown {
  fn text(self) -> Text {
    match self {
      :no_such_port(id) => "there's no port {id}"
      :no_such_wire(wire) => "there's no wire {wire}"
      :not_an_output(id) => "{id} isn't an output"
      :not_an_input(id) => "{id} isn't an input"
      :incompatible(from, to) => "{from} can't be connected to {to}"
      :over_limit(id) => "{id} can't take that many wires"
      :already_wired(wire) => "{wire.from} is already wired to {wire.to}"
      :makes_loop(box) => "that would make a loop through {box}"
      :no_input(box) => "{box} has no free input that fits"
      :no_output(box) => "{box} has no free output that fits"
      :covered(id, box) => "{id} is covered by {box}"
    }
  }
}
