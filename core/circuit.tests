import /tests/helpers { wire }
import ./sample { sample_rules }

fn chain() -> Circuit {
  Circuit.new(sample_rules(), [wire("a.out", "b.in"), wire("b.out", "c.in")])
}

test "wires that break a rule can't be loaded" {
  expect Circuit.new(sample_rules(), [wire("a.out", "a.in")]) fails :makes_loop("a")
}

test "a batch is judged by where it ends up" {
  var circuit = chain()

  // The new wire needs b.in to be free, and would close a loop if b still fed c.
  batch = Batch { removed: chain().wires, added: [wire("c.out", "b.in")] }
  expect circuit.refusal(batch) is none
  circuit.commit(batch)
  expect circuit.wires == [wire("c.out", "b.in")]

  expect circuit.refusal(batch.inverse()) is none
  circuit.commit(batch.inverse())
  expect circuit.wires == chain().wires
}
