// Works out the wires that close the gap where a box is taken out.
import ./boxes { BoxSpec }
import ./circuit { changed }
import ./rules { are_distinct }
import ./wires { Batch, PortId, Wire }

// Returns the changes that a dissolve asks for, whether or not they'd keep the rules.
pub fn plan(wires: [Wire], box: BoxSpec) -> Batch {
  claim result.removed == wires_of(wires, box.id) and result.added == joins_of(wires, box)
  claim leaves_no_hole(wires, box, changed(wires, result))

  removed = wires.filter(wire => wire.touches_box(box.id))
  source = find_source(wires, box) else return Batch { removed }
  Batch { removed, added: join(wires, box.id, source) }
}

// This goes over the wires once and not once per port, since a box may have thousands of each.
fn find_source(wires: [Wire], box: BoxSpec) -> PortId? {
  claim result == source_of(wires, box)

  var oldest = Map<Text, PortId>()
  for at, wire in wires {
    invariant every name: Text { oldest.get(name) == oldest_feeder(wires[..at], box.id, name) }

    if enters(wire, box.id) and not oldest.has(wire.to.name) { oldest[wire.to.name] = wire.from }
  }

  input = try box.ports.first_where(socket => oldest.has(socket.name))
  oldest.get(input.name)
}

// Two ports share at most one wire, so an input that the source feeds already gets no other.
fn join(wires: [Wire], box: Text, source: PortId) -> List<Wire> {
  claim result == stand_ins(wires, wires, box, source)

  var joined = Set.of(wires.filter(wire => wire.from == source).map(wire => wire.to))
  var added = List<Wire>()
  for at, wire in wires {
    invariant added == stand_ins(wires[..at], wires, box, source)
    invariant every to: PortId {
      joined.has(to) == (wires + added).has(Wire { from: source, to })
    }

    if leaves(wire, box) and joined.add(wire.to) { added.push(Wire { from: source, to: wire.to }) }
  }

  added
}

// A wire from a box to itself neither enters nor leaves it.
fn enters(wire: Wire, box: Str) -> Bool { wire.to.box == box and wire.from.box != box }

fn leaves(wire: Wire, box: Str) -> Bool { wire.from.box == box and wire.to.box != box }

// The terms that the claims use.

pub spec fn wires_of(wires: [Wire], box: Str) -> [Wire] {
  wires.filter(wire => wire.from.box == box or wire.to.box == box)
}

pub spec fn source_of(wires: [Wire], box: BoxSpec) -> PortId? {
  claim if result is some(source) {
    source.box != box.id and any wire in wires { wire.from == source and wire.to.box == box.id }
  }

  input = try box.ports.first_where(socket => oldest_feeder(wires, box.id, socket.name) is not none)
  oldest_feeder(wires, box.id, input.name)
}

// The far end of an input's oldest wire from another box.
spec fn oldest_feeder(wires: [Wire], box: Text, name: Text) -> PortId? {
  wires.first_where(wire => wire.to == PortId { box, name } and wire.from.box != box)?.from
}

// Whether a box feeds an input of another.
pub spec fn is_fed_by(wires: [Wire], input: PortId, box: Str) -> Bool {
  input.box != box and any wire in wires { wire.from.box == box and wire.to == input }
}

// Whether the box's source, if it had one, now feeds every input that the box fed.
pub spec fn leaves_no_hole(before: [Wire], box: BoxSpec, after: [Wire]) -> Bool {
  from = source_of(before, box) else return true
  every to: PortId {
    if is_fed_by(before, to, box.id) { after.has(Wire { from, to }) }
  }
}

pub spec fn joins_of(wires: [Wire], box: BoxSpec) -> [Wire] {
  source = source_of(wires, box) else return []
  stand_ins(wires, wires, box.id, source)
}

// A wire from the source for each that leaves the box, in order, but none that would be doubled.
spec fn stand_ins(wires: [Wire], present: [Wire], box: Text, source: PortId) -> [Wire] {
  claim are_distinct(result)
  claim every wire: Wire {
    result.has(wire)
      == (wire.from == source and is_fed_by(wires, wire.to, box) and not present.has(wire))
  }

  last = wires.last() else return []
  earlier = stand_ins(wires[..wires.size - 1], present, box, source)
  next = Wire { from: source, to: last.to }
  is_needed = last.from.box == box and last.to.box != box and not (present + earlier).has(next)
  if is_needed { earlier + [next] } else { earlier }
}
