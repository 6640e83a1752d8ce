// Holds the wires. They can only change by a batch that leaves every rule true.
import ./rules { Rules }
import ./wires { Batch, Refusal, Wire }

pub type Circuit { pub readonly rules: Rules, pub readonly wires: List<Wire> }
  claim @rules.allow(@wires)

pub fn Circuit.new(take rules: Rules, take wires: List<Wire>) -> Circuit fails Refusal {
  claim succeeds == (old rules).allow(old wires)
  claim if succeeds {
    identical(result.rules, old rules) and result.wires == old wires
  }

  if rules.refusal(wires) is some(reason) { fail reason }
  Circuit { rules, wires }
}

// Says why a batch would be refused, or returns none if it would be accepted.
pub fn Circuit.refusal(self, batch: Batch) -> Refusal? {
  claim (result is none) == @accepts(batch)

  present = Set.of(@wires)
  if batch.removed.first_where(wire => not present.has(wire)) is some(wire) {
    return :no_such_wire(wire)
  }

  @rules.refusal(without(@wires, batch.removed) + batch.added)
}

// Makes the changes of a batch that has been judged already.
pub fn Circuit.commit(edit self, batch: Batch) {
  proved require @accepts(batch)

  claim @wires == changed(old @wires, batch) and identical(@rules, old @rules)

  @wires = without(@wires, batch.removed) + batch.added
}

pub fn without(wires: [Wire], removed: [Wire]) -> List<Wire> {
  claim result == kept(wires, removed)

  gone = Set.of(removed)
  wires.filter(wire => not gone.has(wire))
}

// The terms that the claims use.

pub spec fn Circuit.accepts(self, batch: Batch) -> Bool {
  (every wire in batch.removed { @wires.has(wire) }) and @rules.allow(changed(@wires, batch))
}

pub spec fn changed(wires: [Wire], batch: Batch) -> [Wire] {
  kept(wires, batch.removed) + batch.added
}

pub spec fn kept(wires: [Wire], removed: [Wire]) -> [Wire] {
  wires.filter(wire => not removed.has(wire))
}
