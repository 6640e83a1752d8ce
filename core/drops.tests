import /tests/helpers { id, wire }
import ./sample { sample_rules }

fn allowed_names(drops: Drops) -> List<Text> { drops.allowed.map(each => "{each}").sorted() }

fn chain() -> Circuit {
  Circuit.new(sample_rules(), [wire("a.out", "b.in"), wire("b.out", "c.mix")])
}

test "each port that stays dark has a reason" {
  drops = Drops.new(chain(), Bundle.new_wire(id("b.out"), :input), :plug)
  expect allowed_names(drops) == ["c.in", "delay.in", "delay.mix"]
  expect drops.refusal(id("c.in")) is none
  expect drops.refusal(id("c.out")) == :not_an_input(id("c.out"))
  expect drops.refusal(id("c.gain")) == :incompatible("audio", "number")
  expect drops.refusal(id("c.mix")) == :already_wired(wire("b.out", "c.mix"))
  expect drops.refusal(id("b.in")) == :over_limit(id("b.in"))
  expect drops.refusal(id("a.in")) == :makes_loop("a")
  expect drops.refusal(id("z.in")) == :no_such_port(id("z.in"))
}

test "a wire that's picked up no longer fills its port" {
  drops = Drops.new(chain(), Bundle.lift([wire("a.out", "b.in")], :input), :plug)
  expect drops.allowed.has(id("b.in"))
}

test "a bundle needs room for all of its wires" {
  wires = [wire("a.out", "c.mix"), wire("b.out", "c.mix")]
  drops = Drops.new(Circuit.new(sample_rules(), wires), Bundle.lift(wires, :input), :plug)
  expect allowed_names(drops) == ["c.mix", "delay.mix"]
  expect drops.refusal(id("delay.in")) == :over_limit(id("delay.in"))
}
