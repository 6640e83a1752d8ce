import ./helpers { id, sample_rules, wire }

fn chain() -> Circuit {
  Circuit.new(sample_rules(), [wire("a.out", "b.in"), wire("b.out", "c.in")])
}

test "wires that break a rule can't be loaded" {
  expect Circuit.new(sample_rules(), [wire("a.out", "a.in")]) fails :makes_loop("a")
}

test "a batch is judged by where it ends up" {
  var circuit = chain()

  // The new wire needs b.in to be free, and would close a loop if b still fed c.
  batch = Batch { removed: chain().wires, added: [wire("c.out", "b.in")] }
  circuit.apply(batch)
  expect circuit.wires == [wire("c.out", "b.in")]

  circuit.apply(batch.inverse())
  expect circuit.wires == chain().wires
}

test "a batch with one bad change makes none of its changes" {
  var circuit = chain()
  added = [wire("a.out", "c.mix"), wire("a.out", "c.in")]
  expect circuit.apply(Batch { removed: [wire("a.out", "b.in")], added }) fails :over_limit(
    id("c.in")
  )
  expect circuit.wires == chain().wires
}

test "a batch can't remove a wire that has gone" {
  var circuit = chain()
  stale = wire("a.out", "c.mix")
  expect circuit.apply(Batch { removed: [stale] }) fails :no_such_wire(stale)
}
