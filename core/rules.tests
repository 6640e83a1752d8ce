import ./helpers { id, sample_rules, wire }

fn refusal(wires: [Wire]) -> Refusal? { sample_rules().refusal(wires) }

test "a wire runs from an output to an input" {
  expect refusal([]) is none
  expect refusal([wire("a.out", "b.in")]) is none
  expect refusal([wire("a.in", "b.in")]) == :not_an_output(id("a.in"))
  expect refusal([wire("a.out", "b.out")]) == :not_an_input(id("b.out"))
  expect refusal([wire("a.out", "b.side")]) == :no_such_port(id("b.side"))
  expect refusal([wire("z.out", "b.in")]) == :no_such_port(id("z.out"))
}

test "a pair in the table works in one direction only" {
  expect refusal([wire("a.level", "b.in")]) is none
  expect refusal([wire("a.out", "b.gain")]) == :incompatible("audio", "number")
}

test "inputs and outputs both have limits" {
  expect refusal([wire("a.out", "c.mix"), wire("b.out", "c.mix")]) is none
  expect refusal([wire("a.out", "c.in"), wire("b.out", "c.in")]) == :over_limit(id("c.in"))

  two = [wire("a.level", "b.in"), wire("a.level", "c.in")]
  expect refusal(two) is none
  expect refusal([two[0], two[1], wire("a.level", "c.gain")]) == :over_limit(id("a.level"))
}

test "two ports share at most one wire" {
  twice = wire("a.out", "b.mix")
  expect refusal([twice, wire("a.out", "c.mix"), twice]) == :already_wired(twice)
}

expect "{Refusal.over_limit(id("c.in"))}" == "c.in can't take that many wires"
