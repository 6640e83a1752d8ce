// A gesture runs from a press to a release. It reads the wires, and never changes them.
import ./circuit { Circuit }
import ./geometry { Point, distance }
import ./layout { Layout, Tolerances }
import ./outcome { Preview }
import ./pull { Pull }
import ./pulling

// What a press is for. The caller chooses, as by a modifier key or a toolbar.
pub type Tool =
  // Pulls a wire from a port, or picks one up.
  | grab
  // The same, but at a port it picks up all of the wires.
  | bundle

pub type Action = pulling(Pull)

pub type Gesture {
  pub readonly action: Action,
  pressed_at: Point,
  pub readonly pointer: Point,
  // Until this is true the gesture is a click, so a shaky hand changes nothing.
  pub readonly is_dragging: Bool = false,
}

// Returns none if there's nothing to do at that point.
pub fn Gesture.begin(
  circuit: Circuit,
  layout: Layout,
  at: Point,
  tool: Tool,
  tolerances: Tolerances,
) -> Gesture? {
  claim if result is some(gesture) { gesture.is_right_for(circuit) }

  action: Action = match try layout.hit(circuit.wires, at, tolerances) {
    :socket(id) if tool == :bundle => :pulling(Pull.new(circuit, pulling.grab_bundle(circuit, id)))
    :socket(id) => :pulling(Pull.new(circuit, pulling.grab_port(circuit, id)))
    :wire(wire) => :pulling(Pull.new(circuit, pulling.grab_wire(layout, wire, at)))
    :box(_) => return none
  }

  Gesture { action, pressed_at: at, pointer: at }
}

pub fn Gesture.move_to(edit self, at: Point, tolerances: Tolerances) {
  @pointer = at
  if distance(at, @pressed_at) > tolerances.drag_distance { @is_dragging = true }
}

pub fn Gesture.preview(self, circuit: Circuit, layout: Layout, tolerances: Tolerances) -> Preview {
  claim if @is_right_for(circuit) { circuit.accepts(result.outcome.batch()) }

  if not @is_dragging { return Preview { outcome: :abandoned } }
  match @action {
    :pulling(pull) => pulling.preview(pull, layout, @pointer, tolerances)
  }
}

// The wires in the user's hand, if there are any.
pub fn Gesture.pull(self) -> read Pull? {
  if @is_dragging and @action is :pulling(pull) { pull } else { none }
}

// Whether what the gesture has worked out still holds for the circuit.
pub spec fn Gesture.is_right_for(self, circuit: Circuit) -> Bool {
  match @action {
    :pulling(pull) => pull.is_right_for(circuit)
  }
}
