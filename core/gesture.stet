// A gesture runs from a press to a release. It reads the wires, and never changes them.
import ./aiming
import ./bundle { DropMode }
import ./circuit { Circuit }
import ./drops { Drops, drop_is_replacement_or_swap }
import ./geometry { Point, distance, nearest_measurable }
import ./grabbing { grab_bundle, grab_port, grab_wire }
import ./knife { Stroke }
import ./layout { Hit, Layout, Tolerances }
import ./lights { Lights }
import ./outcome { Outcome, Preview }
import ./splice { Carry, is_behind_wired }
import ./wires { Wire }

// What a press is for. The caller chooses, as by a modifier key or a toolbar.
pub type Tool =
  // Pulls a wire from a port, picks one up, or drags a box and splices it in.
  | grab
  // The same, but at a port it picks up all of the wires.
  | bundle
  // The same as `grab`, but a box is never spliced in.
  | slide
  // Cuts wires, wherever the press is.
  | knife

pub type Action = pulling(Lights) | carrying(Carry) | cutting(Stroke)

pub type Gesture {
  pub readonly action: Action,
  pressed_at: Point,
  pub readonly pointer: Point,
  // Until this is true the gesture is a click, so a shaky hand changes nothing.
  pub readonly is_dragging: Bool = false,
}

// Returns none if there's nothing to do at that point.
pub fn Gesture.begin(
  circuit: Circuit,
  layout: Layout,
  at: Point,
  tool: Tool,
  mode: DropMode,
  tolerances: Tolerances,
) -> Gesture? {
  proved require layout.has_ports_of(circuit.rules)

  claim if result is some(gesture) {
    gesture.is_right_for(circuit) and gesture.is_shown_in(layout) and gesture.is_in_mode(mode)
  }

  spec hit = layout.hit(circuit.wires, at, tolerances)

  claim (result is not none) == (tool == :knife or hit is not none)
  claim if result is some(gesture) { gesture.starts_from(hit, tool) }
  claim if result is some(gesture) and gesture.action is :carrying(carry) {
    every wire in circuit.wires {
      gesture.may_splice(wire)
        == (tool != :slide and not is_behind_wired(layout, circuit.wires, wire, carry.move.box))
    }
  }

  action = try Action.begin(circuit, layout, at, tool, mode, tolerances)
  Gesture { action, pressed_at: at, pointer: at }
}

fn Action.begin(
  circuit: Circuit,
  layout: Layout,
  at: Point,
  tool: Tool,
  mode: DropMode,
  tolerances: Tolerances,
) -> Action? {
  proved require layout.has_ports_of(circuit.rules)

  if tool == :knife { return :cutting(Stroke.new(at)) }
  bundle = match try layout.hit(circuit.wires, at, tolerances) {
    :box(id) if tool == :slide => return :carrying(Carry.sliding(layout.boxes[id]))
    :box(id) => return :carrying(Carry.splicing(layout.boxes[id], circuit.wires, layout))
    :socket(id) if tool == :bundle => grab_bundle(circuit, id)
    :socket(id) => grab_port(circuit, id)
    :wire(wire) => grab_wire(layout, wire, at)
  }

  :pulling(Lights.new(circuit, layout, bundle, mode))
}

// A box moves in the layout as it's dragged, so that its ports and wires follow.
pub fn Gesture.move_to(
  edit self,
  edit layout: Layout,
  wires: [Wire],
  at: Point,
  tolerances: Tolerances,
) {
  proved require layout.has_ends_of(wires) and @is_shown_in(layout)

  @pointer = at
  if distance(at, @pressed_at) > tolerances.drag_distance { @is_dragging = true }

  match edit @action {
    :pulling(_) => {}
    :cutting(stroke) => stroke.extend(wires, layout, at)
    :carrying(carry) => if @is_dragging {
      // A box stops at the edge of what can be measured, so that it can always be loaded again.
      carry.move.to = nearest_measurable(carry.move.from + (at - @pressed_at))
      layout.place(carry.move.box, carry.move.to)
    }
  }
}

// Takes in that the caller has moved a box.
pub fn Gesture.follow(edit self, layout: Layout, box: Str) {
  proved require layout.boxes.has(box)
  proved require if @action is :pulling(lights) { lights.knows_all_but(box, layout) }

  if edit @action is :pulling(lights) { lights.follow(layout, box) }
}

pub fn Gesture.set_mode(edit self, circuit: Circuit, layout: Layout, mode: DropMode) {
  proved require @is_right_for(circuit) and @is_shown_in(layout)

  if edit @action is :pulling(lights) { lights.set_mode(circuit, layout, mode) }
}

// Undoes what the gesture has done to the layout.
pub fn Gesture.abandon(self, edit layout: Layout) {
  proved require @is_shown_in(layout)

  if @action is :carrying(carry) { layout.place(carry.move.box, carry.move.from) }
}

pub fn Gesture.preview(self, circuit: Circuit, layout: Layout, tolerances: Tolerances) -> Preview {
  proved require layout.has_ports_of(circuit.rules)
  proved require @is_right_for(circuit) and @is_shown_in(layout)

  claim circuit.accepts(result.outcome.batch())
  claim if result.outcome is :spliced(_, batch) {
    every wire in batch.removed { @may_splice(wire) }
  }

  claim @displaces_rightly(circuit, result.outcome) by {
    if @action is :pulling(lights)
        and result.target is some(id)
        and result.outcome is :replaced(batch) | :swapped(batch) {
      drop_is_replacement_or_swap(circuit, lights.drops, id, batch)
    }
  }

  if not @is_dragging { return Preview { outcome: :abandoned } }
  match @action {
    :pulling(lights) => aiming.preview(lights, layout, @pointer, tolerances)
    :carrying(carry) => splice.preview(circuit, layout, carry)
    :cutting(stroke) => stroke.preview(circuit)
  }
}

pub fn Gesture.is_carrying(self, box: Str) -> Bool {
  @action is :carrying(carry) and carry.move.box == box
}

// The lights for the wires in the user's hand, if there are any.
pub fn Gesture.lights(self) -> read Lights? {
  if @is_dragging and @action is :pulling(lights) { lights } else { none }
}

// The terms that the claims use.

pub spec fn Gesture.drops(self) -> Drops? { @lights()?.drops }

// Whether the gesture drags a box that could be offered to a wire.
pub spec fn Gesture.may_splice(self, wire: Wire) -> Bool {
  @action is :carrying(carry) and carry.may_splice(wire)
}

// Whether what the gesture has worked out still holds for the circuit.
pub spec fn Gesture.is_right_for(self, circuit: Circuit) -> Bool {
  match @action {
    :pulling(lights) => lights.drops.is_right_for(circuit)
    :carrying(_) | :cutting(_) => true
  }
}

pub spec fn Gesture.is_in_mode(self, mode: DropMode) -> Bool {
  if @action is :pulling(lights) { lights.drops.mode == mode } else { true }
}

// Whether the boxes are where the gesture has them. A click leaves a box where it was.
pub spec fn Gesture.is_shown_in(self, layout: Layout) -> Bool {
  match @action {
    :pulling(lights) => lights.knows(layout)
    :carrying(Carry { move, .. }) => identical(layout.boxes.get(move.box)?.corner, some(move.to))
      and (@is_dragging or identical(move.to, move.from))
    :cutting(_) => true
  }
}

// Whether this is the same gesture as before, apart from where it has the boxes. The wiring rules
// give each port the same verdict.
pub spec fn Gesture.is_same_but_for_boxes(self, before: Gesture) -> Bool {
  identical(self, Gesture { ..before, action: @action })
    and if before.action is :pulling(was) {
      @action is :pulling(lights) and identical(lights.drops, was.drops)
    } else {
      identical(@action, before.action)
    }
}

// Whether this is the same gesture as before, apart from its drop mode. The same wires are in hand,
// but the verdicts may differ.
pub spec fn Gesture.is_same_but_for_mode(self, before: Gesture) -> Bool {
  identical(self, Gesture { ..before, action: @action })
    and if before.action is :pulling(was) {
      @action is :pulling(lights) and lights.drops.bundle == was.drops.bundle
    } else {
      identical(@action, before.action)
    }
}

// Only a drop in the right mode replaces or swaps wires, and it does so with the wires in hand.
pub spec fn Gesture.displaces_rightly(self, circuit: Circuit, outcome: Outcome) -> Bool {
  match outcome {
    :replaced(batch) => @action is :pulling(lights)
      and lights.drops.mode == :replace
      and lights.drops.bundle.is_replacement(circuit, batch)
    :swapped(batch) => @action is :pulling(lights)
      and lights.drops.mode == :swap
      and lights.drops.bundle.is_swap(circuit, batch)
    else => true
  }
}

// Whether the gesture acts on what was pressed.
pub spec fn Gesture.starts_from(self, hit: Hit?, tool: Tool) -> Bool {
  if tool == :knife { return @action is :cutting(_) }
  match hit {
    some(:socket(id)) => @action is :pulling(lights)
      and if lights.drops.bundle.lifted.is_empty() {
        lights.drops.bundle.anchors == [id]
      } else {
        lights.drops.bundle.home() == id
      }
    some(:wire(wire)) => @action is :pulling(lights) and lights.drops.bundle.lifted == [wire]
    some(:box(id)) => @is_carrying(id)
    none => false
  }
}
