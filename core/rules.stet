// Decides whether a list of wires is allowed. It knows nothing of positions or pointers.
import ./loops { find_loop, has_loop }
import ./wires { PortId, Refusal, Side, Wire }

// A limit of none means that the port takes any number of wires.
pub data PortRule { side: Side, kind: Text, limit: Size? }

pub data Rules {
  ports: Map<PortId, PortRule>,
  // Each pair is an output's type and an input's.
  compatible: Set<(Text, Text)>,
  // The boxes that a loop may pass through.
  exempt: Set<Text>,
}

// Returns the first rule that the wires break, if there is one.
pub fn Rules.refusal(self, wires: [Wire]) -> Refusal? {
  claim (result is none) == @allow(wires)

  for wire in wires {
    if @type_refusal(wire) is some(reason) { return reason }
  }

  if first_repeat(wires) is some(wire) { return :already_wired(wire) }

  loads = count_loads(wires)
  for id, _ in @ports {
    if not @can_hold(id, loads.get(id) else 0) { return :over_limit(id) }
  }

  if find_loop(wires, @exempt) is some(box) { return :makes_loop(box) }
  none
}

pub fn Rules.type_refusal(self, wire: Wire) -> Refusal? {
  claim (result is none) == @is_well_typed(wire)

  from = @ports.get(wire.from) else return :no_such_port(wire.from)
  to = @ports.get(wire.to) else return :no_such_port(wire.to)
  if from.side != :output { return :not_an_output(wire.from) }
  if to.side != :input { return :not_an_input(wire.to) }
  if from.kind == to.kind or @compatible.has((from.kind, to.kind)) { return none }
  :incompatible(from.kind, to.kind)
}

// Whether a port's limit allows it that many wires.
pub fn Rules.can_hold(self, id: PortId, count: Int) -> Bool {
  limit = @ports.get(id)?.limit else return true
  count <= limit
}

// Counts the wires at each port that has any.
pub fn count_loads(wires: [Wire]) -> Map<PortId, Int> {
  claim every id: PortId { (result.get(id) else 0) == load(wires, id) }

  var loads = Map<PortId, Int>()
  for at, wire in wires {
    invariant every id: PortId { (loads.get(id) else 0) == load(wires[..at], id) }

    loads.increment(wire.from)
    if wire.to != wire.from { loads.increment(wire.to) }
  }

  loads
}

fn first_repeat(wires: [Wire]) -> Wire? {
  claim (result is none) == are_distinct(wires)

  var seen = Set<Wire>()
  for at, wire in wires {
    invariant every other: Wire { seen.has(other) == wires[..at].has(other) }

    if not seen.add(wire) { return wire }
  }

  none
}

// The rules themselves, in the terms that the claims use.

pub spec fn Rules.allow(self, wires: [Wire]) -> Bool {
  (every wire in wires { @is_well_typed(wire) })
    and are_distinct(wires)
    and @are_within_limits(wires)
    and not has_loop(wires, @exempt)
}

pub spec fn Rules.is_well_typed(self, wire: Wire) -> Bool {
  @ports.get(wire.from) is some(from)
    and @ports.get(wire.to) is some(to)
    and from.side == :output
    and to.side == :input
    and (from.kind == to.kind or @compatible.has((from.kind, to.kind)))
}

pub spec fn Rules.are_within_limits(self, wires: [Wire]) -> Bool {
  every id, rule in @ports {
    if rule.limit is some(limit) { load(wires, id) <= limit }
  }
}

pub spec fn load(wires: [Wire], id: PortId) -> Int {
  wires.count(wire => wire.from == id or wire.to == id)
}

pub spec fn are_distinct<T: Exact>(items: [T]) -> Bool {
  every i in 0..items.size {
    every j in 0..i { items[i] != items[j] }
  }
}
