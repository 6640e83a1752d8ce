import /tests/helpers { id, wire }
import ./sample { sample_rules }

fn allowed_names(pull: Pull) -> List<Text> { pull.allowed.map(each => "{each}").sorted() }

fn chain() -> Circuit {
  Circuit.new(sample_rules(), [wire("a.out", "b.in"), wire("b.out", "c.mix")])
}

test "each port that stays dark has a reason" {
  pull = Pull.new(chain(), Bundle.new_wire(id("b.out"), :input), :plug)
  expect allowed_names(pull) == ["c.in", "delay.in", "delay.mix"]
  expect pull.refusal(id("c.in")) is none
  expect pull.refusal(id("c.out")) == :not_an_input(id("c.out"))
  expect pull.refusal(id("c.gain")) == :incompatible("audio", "number")
  expect pull.refusal(id("c.mix")) == :already_wired(wire("b.out", "c.mix"))
  expect pull.refusal(id("b.in")) == :over_limit(id("b.in"))
  expect pull.refusal(id("a.in")) == :makes_loop("a")
  expect pull.refusal(id("z.in")) == :no_such_port(id("z.in"))
}

test "a wire that's picked up no longer fills its port" {
  pull = Pull.new(chain(), Bundle.lift([wire("a.out", "b.in")], :input), :plug)
  expect pull.allowed.has(id("b.in"))
}

test "a bundle needs room for all of its wires" {
  wires = [wire("a.out", "c.mix"), wire("b.out", "c.mix")]
  pull = Pull.new(Circuit.new(sample_rules(), wires), Bundle.lift(wires, :input), :plug)
  expect allowed_names(pull) == ["c.mix", "delay.mix"]
  expect pull.refusal(id("delay.in")) == :over_limit(id("delay.in"))
}
