// Works out the wires that close the gap where a box is taken out.
import ./boxes { BoxSpec }
import ./wires { Batch, PortId, Wire }

// Returns the changes that a dissolve asks for, whether or not they'd keep the rules.
pub fn plan(wires: [Wire], box: BoxSpec) -> Batch {
  removed = wires.filter(wire => wire.touches_box(box.id))
  source = find_source(wires, box) else return Batch { removed }
  Batch { removed, added: joins(wires, box.id, source) }
}

// This goes over the wires once and not once per port, since a box may have thousands of each.
fn find_source(wires: [Wire], box: BoxSpec) -> PortId? {
  var oldest = Map<Text, PortId>()
  for wire in wires {
    if enters(wire, box.id) and not oldest.has(wire.to.name) { oldest[wire.to.name] = wire.from }
  }

  input = try box.ports.first_where(socket => oldest.has(socket.name))
  oldest.get(input.name)
}

// Two ports share at most one wire, so an input that the source feeds already gets no other.
fn joins(wires: [Wire], box: Str, source: PortId) -> List<Wire> {
  var joined = Set.of(wires.filter(wire => wire.from == source).map(wire => wire.to))
  var added = List<Wire>()
  for wire in wires {
    if leaves(wire, box) and joined.add(wire.to) { added.push(Wire { from: source, to: wire.to }) }
  }

  added
}

// A wire from a box to itself neither enters nor leaves it.
fn enters(wire: Wire, box: Str) -> Bool { wire.to.box == box and wire.from.box != box }

fn leaves(wire: Wire, box: Str) -> Bool { wire.from.box == box and wire.to.box != box }
