import /tests/helpers { id, wire }
import ./sample { sample_rules }

fn broken_rule(wires: [Wire]) -> Refusal? { sample_rules().refusal(wires) }

test "a wire runs from an output to an input" {
  expect broken_rule([]) is none
  expect broken_rule([wire("a.out", "b.in")]) is none
  expect broken_rule([wire("a.in", "b.in")]) == :not_an_output(id("a.in"))
  expect broken_rule([wire("a.out", "b.out")]) == :not_an_input(id("b.out"))
  expect broken_rule([wire("a.out", "b.side")]) == :no_such_port(id("b.side"))
  expect broken_rule([wire("z.out", "b.in")]) == :no_such_port(id("z.out"))
}

test "a pair in the table works in one direction only" {
  expect broken_rule([wire("a.level", "b.in")]) is none
  expect broken_rule([wire("a.out", "b.gain")]) == :incompatible("audio", "number")
}

test "inputs and outputs both have limits" {
  expect broken_rule([wire("a.out", "c.mix"), wire("b.out", "c.mix")]) is none
  expect broken_rule([wire("a.out", "c.in"), wire("b.out", "c.in")]) == :over_limit(id("c.in"))

  two = [wire("a.level", "b.in"), wire("a.level", "c.in")]
  expect broken_rule(two) is none
  expect broken_rule([two[0], two[1], wire("a.level", "c.gain")]) == :over_limit(id("a.level"))
}

test "two ports share at most one wire" {
  twice = wire("a.out", "b.mix")
  expect broken_rule([twice, wire("a.out", "c.mix"), twice]) == :already_wired(twice)
}

test "a loop is refused, however short" {
  expect broken_rule([wire("a.out", "a.in")]) == :makes_loop("a")
  expect broken_rule([wire("a.out", "b.in"), wire("b.level", "a.gain")]) is :makes_loop(_)
  expect broken_rule([wire("a.out", "b.in"), wire("b.out", "c.in"), wire("c.out", "b.mix")])
    is :makes_loop("b" | "c")
}

test "two routes to the same box aren't a loop" {
  expect broken_rule([wire("a.out", "b.in"), wire("b.out", "c.mix"), wire("a.out", "c.mix")])
    is none
}

test "a delay excuses only the loops that pass through it" {
  echo = [wire("a.out", "b.in"), wire("b.out", "delay.in"), wire("delay.out", "a.mix")]
  expect broken_rule(echo) is none
  expect broken_rule([wire("delay.out", "delay.in")]) is none
  expect broken_rule([echo[0], echo[1], echo[2], wire("b.out", "a.mix")]) is :makes_loop("a" | "b")
}

test "each refusal prints in plain English" {
  cable = wire("a.out", "b.in")
  (reason, text) = each(
    (Refusal.no_such_port(id("z.in")), "there's no port z.in"),
    (Refusal.no_such_wire(cable), "there's no wire a.out -> b.in"),
    (Refusal.not_an_output(id("b.in")), "b.in isn't an output"),
    (Refusal.not_an_input(id("a.out")), "a.out isn't an input"),
    (Refusal.incompatible("audio", "number"), "audio can't be connected to number"),
    (Refusal.over_limit(id("c.in")), "c.in can't take that many wires"),
    (Refusal.already_wired(cable), "a.out is already wired to b.in"),
    (Refusal.makes_loop("a"), "that would make a loop through a"),
    (Refusal.no_input("e"), "e has no free input that fits"),
    (Refusal.no_output("e"), "e has no free output that fits"),
  )

  expect "{reason}" == text
}
