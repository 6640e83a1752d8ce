import /tests/helpers { id, wire }

fn search(side: Side, anchors: [Text]) -> List<Text> {
  wires = [
    wire("a.out", "b.in"),
    wire("b.out", "c.in"),
    wire("c.out", "delay.in"),
    wire("delay.out", "d.in"),
  ]

  looping_boxes(wires, Set.of(["delay"]), side, anchors.map(name => id(name))).keys().sorted()
}

test "a wire from an output loops at its own box and upstream" {
  expect search(:input, ["b.out"]) == ["a", "b"]
}

test "a wire from an input loops at its own box and downstream" {
  expect search(:output, ["b.gain"]) == ["b", "c"]
}

test "a bundle loops wherever one of its wires would" {
  expect search(:input, ["a.out", "d.out"]) == ["a", "d"]
}

test "a wire from a delay loops nowhere" { expect search(:input, ["delay.out"]).is_empty() }
