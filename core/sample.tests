// Sample rules, for the tests in this folder.
import /tests/helpers { id }
import ./rules { PortRule, Rules }
import ./wires { PortId }

// Each box has the same ports, and a number may be used as audio.
pub fn sample_rules() -> Rules {
  var ports = Map<PortId, PortRule>()
  for box in ["a", "b", "c", "delay"] {
    ports[id("{box}.in")] = PortRule { side: :input, kind: "audio", limit: 1 }
    ports[id("{box}.mix")] = PortRule { side: :input, kind: "audio", limit: none }
    ports[id("{box}.gain")] = PortRule { side: :input, kind: "number", limit: 1 }
    ports[id("{box}.out")] = PortRule { side: :output, kind: "audio", limit: none }
    ports[id("{box}.level")] = PortRule { side: :output, kind: "number", limit: 2 }
  }

  Rules { ports, compatible: Set.of([("number", "audio")]), exempt: Set.of(["delay"]) }
}
