// Runs the pointer interactions of a node editor. It draws nothing and reads no devices.

pub module

// A panic would take the caller's editor down in the middle of a gesture.
must not panic

part promises

import ./core/aiming { displaces_only_if_all_do, is_target, loses_no_wire }
import ./core/boxes as box_specs { placed }
import ./core/bundle as bundles
import ./core/circuit { Circuit, changed, kept, without }
import ./core/dissolve { is_fed_by, joins_of, leaves_no_hole, wires_of }
import ./core/geometry
import ./core/gesture as gestures { Gesture }
import ./core/layout as layouts { Layout }
import ./core/lights { swaps_under_cover }
import ./core/outcome as outcomes
import ./core/removal_proof { other_rules_stay }
import ./core/rules as rule_checks { are_distinct }
import ./core/splice { is_behind_wired, is_splice, is_under }
import ./core/subset_proof { fewer_wires_are_allowed }
import ./core/wires as wire_types

// What the caller describes.
pub type BoxSpec = box_specs.BoxSpec
pub type PortSpec = box_specs.PortSpec
pub type Side = wire_types.Side
pub type PortId = wire_types.PortId
pub type Wire = wire_types.Wire
pub type Point = geometry.Point
pub type WireShape = geometry.WireShape
pub type Tool = gestures.Tool
pub type DropMode = bundles.DropMode
pub type Tolerances = layouts.Tolerances

// What it's told.
pub type Outcome = outcomes.Outcome
pub type Preview = outcomes.Preview
pub type Move = outcomes.Move
pub type Batch = wire_types.Batch
pub type Curve = geometry.Curve
pub type Hit = layouts.Hit
pub type Refusal = wire_types.Refusal
pub type BoxError = box_specs.BoxError

// Points are in the same coordinates as the boxes, so undo any pan and zoom first.
pub type Event =
  | press(Point, Tool)
  | move(Point)
  | release(Point)
  // Escape was pressed, or the pointer was lost.
  | cancel

pub data BadPoint {}

BadPoint is Shown {
  fn text(self) -> Text { "the pointer has a coordinate that isn't within 1e150 of 0" }
}

pub fn point(x: F64, y: F64) -> Point { geometry.point(x, y) }

pub type Editor {
  circuit: Circuit,
  layout: Layout,
  gesture: Gesture? = none,
  pub readonly drop_mode: DropMode = :plug,
  // These may be changed at any time, as when the view is zoomed.
  pub tolerances: Tolerances = Tolerances {},
}
  claim if @gesture is some(gesture) {
    gesture.is_right_for(@circuit)
      and gesture.is_shown_in(@layout)
      and gesture.is_in_mode(@drop_mode)
      and geometry.is_measurable(gesture.pointer)
  }
  // The rules that are enforced are those of the boxes that are shown.
  claim box_specs.are_rules_of(@circuit.rules, @layout.boxes.values())
  claim @layout.has_ports_of(@circuit.rules)
  claim every pub method { @circuit.rules.compatible == old @circuit.rules.compatible }
  claim every pub method { @layout.shape == old @layout.shape }
  claim every pub method except [set_drop_mode] { @drop_mode == old @drop_mode }

// Each pair in `compatible` lets an output of the first type feed an input of the second. A type
// always fits itself. It fails if the wires already break a rule.
pub fn Editor.new(
  boxes: [BoxSpec],
  compatible: [(Text, Text)],
  wires: [Wire] = [],
  shape: WireShape = :rightward,
) -> Editor fails BoxError | Refusal {
  claim if succeeds {
    identical(result.boxes().values(), boxes)
      and result.wires() == wires
      and result.layout.shape == shape
      and every pair: (Text, Text) {
        result.circuit.rules.compatible.has(pair) == compatible.has(pair)
      }
  }

  // It loads every patch that keeps the rules.
  claim if are_distinct(boxes.map(box => box.id))
      and (every box in boxes { box_specs.is_well_formed(box) })
      and box_specs.allow(boxes, compatible, wires) {
    succeeds
  }

  layout = Layout.new(boxes, shape)
  Editor { circuit: Circuit.new(box_specs.rules_of(boxes, compatible), copy wires), layout }
}

// The boxes by their ids, from the bottom one to the top.
pub fn Editor.boxes(self) -> read Map<Text, BoxSpec> { @layout.boxes }

// The wires, from the oldest to the newest.
pub fn Editor.wires(self) -> [Wire] { @circuit.wires }

// Where a port's center is, or none if there's no such port.
pub fn Editor.position(self, id: PortId) -> Point? { @layout.position(id) }

// The curve to draw for a wire, or none if one of its ports doesn't exist.
pub fn Editor.curve(self, wire: Wire) -> Curve? {
  claim (result is none) == (@position(wire.from) is none or @position(wire.to) is none)

  // It's the curve that presses, strokes and dropped boxes are measured against.
  claim if result is some(curve) { identical(curve, @layout.curve(wire)) }

  Curve.between(try @position(wire.from), try @position(wire.to), @layout.shape)
}

// What a press at a point would land on.
pub fn Editor.hit(self, at: Point) -> Hit? {
  if not geometry.is_measurable(at) { return none }
  @layout.hit(@circuit.wires, at, @tolerances)
}

// Takes the next pointer event. Only a release changes the wires. A press while a gesture is going
// on means that a release was lost, so it abandons that gesture.
pub fn Editor.handle(edit self, event: Event) -> Outcome fails BadPoint {
  // The proof depends on the claims' order. It isn't found if those about the gesture come first.
  spec before = old self

  // It fails only for a point that's out of range, and then changes nothing.
  claim fails == (event.point() is some(at) and not geometry.is_measurable(at))
  claim if fails { identical(self, before) }

  // The wires change only by the batch that a release returns, and their rules never do.
  claim if succeeds { @wires() == changed(before.wires(), result.batch()) }
  claim if event is not :release(_) { @wires() == before.wires() }
  claim identical(@circuit.rules, before.circuit.rules)

  // That batch is the right one for its outcome.
  claim if succeeds {
    every wire in result.batch().removed { before.wires().has(wire) }
  }

  claim if succeeds { batch_suits_outcome(result) }
  claim if succeeds { before.displaces_rightly(result) }
  claim if succeeds { @plugged_no_covered_port(before, result) }

  // A box is away from its place only in mid-drag, and stays there only if the release reports it.
  claim @boxes().keys() == before.boxes().keys()
  claim if succeeds { @moved_boxes_as_reported(before, result) }
  claim if succeeds and event is not :move(_) { @has_boxes_at_rest() }
  claim if succeeds and result.move() is some(move) {
    event is :release(_) and before.drag()?.box == move.box
  }

  // The press settles which wires a box may be spliced into.
  claim if succeeds and event is :press(_, tool) { @has_right_candidates(tool) }
  claim if event is :move(_) { @has_same_candidates(before) }
  claim if succeeds and result is :spliced(_, batch) {
    every wire in batch.removed { before.may_splice(wire) }
  }

  // A gesture runs from a press to a release, which does what the preview at that point showed.
  claim if succeeds and event is :press(at, tool) { @began_gesture(at, tool) }
  claim if succeeds and event is :move(at) { @continued_gesture(before, at) }
  claim if succeeds and event is :release(_) | :cancel { not @is_busy() }
  claim if succeeds and event is :release(at) and before.gesture?.pointer == at {
    identical(result, before.preview().outcome)
  }

  if event.point() is some(at) and not geometry.is_measurable(at) { fail BadPoint {} }
  match event {
    :press(at, tool) => {
      outcome = @abandon()
      @gesture = Gesture.begin(@circuit, @layout, at, tool, @drop_mode, @tolerances)
      outcome
    }
    :move(at) => {
      @move_to(at)
      :nothing
    }
    :release(at) => {
      @move_to(at)
      @finish()
    }
    :cancel => @abandon()
  }
}

// Chooses what drops do from now on. A pull carries on, and its lights, reasons and preview follow
// at once. Setting the mode that it has already costs nothing, so this can be called on every
// frame.
pub fn Editor.set_drop_mode(edit self, mode: DropMode) {
  claim @drop_mode == mode
  claim identical((@circuit, @layout, @tolerances), old (@circuit, @layout, @tolerances))
  claim if old @gesture is some(before) {
    @gesture is some(gesture) and gesture.is_same_but_for_mode(before)
  } else {
    not @is_busy()
  }

  if edit @gesture is some(gesture) { gesture.set_mode(@circuit, @layout, mode) }
  @drop_mode = mode
}

// What to draw for the gesture that's going on.
pub fn Editor.preview(self) -> Preview {
  // The target is the port that the user is pointing at.
  claim @aims_rightly(result)
  claim @keeps_to_hit_port(result)
  claim every id: PortId { @accepts_at_lit_rim(result, id) }
  claim every id: PortId { @accepts_at_lit_center(result, id) } by {
    if @gesture is some(gesture) and gesture.drops() is some(drops) {
      aiming.lit_center_is_target(result.target, drops, @layout, gesture.pointer, @tolerances, id)
    }
  }

  // The outcome keeps the rules, and agrees with the target's light and reason.
  claim @circuit.accepts(result.outcome.batch())
  claim @outcome_suits_target(result)
  claim @puts_back_at_home(result)
  claim @refuses_only_at_hit_port(result)

  // What's drawn is what letting go would do.
  claim @dims_rightly(result)
  claim @draws_snapped_wires(result)
  claim @draws_splice_under_box(result)

  gesture = @gesture else return Preview {}
  gesture.preview(@circuit, @layout, @tolerances)
}

// Whether the wires in the user's hand would be accepted at a port. They never are if its center is
// under a higher box, or if a swap would send its wires to a port whose center is.
pub fn Editor.is_lit(self, id: PortId) -> Bool {
  claim result
    == (@gesture?.drops() is some(drops)
      and drops.fits(@circuit, id)
      and not @layout.is_covered(id)
      and not swaps_under_cover(id, drops, @layout))

  // Where a drop would displace nothing, the mode makes no difference.
  claim if @gesture?.drops() is some(drops)
      and (@drop_mode == :plug or drops.displaced_at(id).is_empty()) {
    result == (@circuit.accepts(drops.bundle.batch_to(id)) and not @layout.is_covered(id))
  }

  @gesture?.lights() is some(lights) and lights.is_lit(@layout, id)
}

// Why they wouldn't be. It's none if they would, or if there are no wires in hand.
pub fn Editor.refusal_at(self, id: PortId) -> Refusal? {
  claim (result is none) == (@is_lit(id) or @gesture?.drops() is none)

  // If being covered is all that's wrong, it names the highest box that's in the way.
  claim if result is some(reason)
      and @gesture?.drops() is some(drops)
      and drops.fits(@circuit, id) {
    reason is :covered(named, box)
      and @layout.is_top_over(box, named)
      and if @layout.is_covered(id) { named == id } else { drops.bundle.home() == named }
  }

  (try @gesture?.lights()).refusal(@layout, id)
}

// Whether a press has begun a gesture. If it hasn't, the caller is free to pan or select instead.
pub fn Editor.is_busy(self) -> Bool { @gesture is not none }

// Makes changes that didn't come from the pointer, such as an undo, under the same rules. Like
// `put_box`, `remove_box` and `dissolve_box`, it abandons any gesture if it succeeds, and changes
// nothing if it fails.
pub fn Editor.apply(edit self, batch: Batch) fails Refusal {
  claim succeeds == (old @circuit).accepts(batch)
  claim if succeeds {
    @wires() == changed((old self).wires(), batch)
      and not @is_busy()
      and @boxes().keys() == (old self).boxes().keys()
      and every id: Text { identical(@boxes().get(id), (old self).at_rest(id)) }
  } else {
    identical(self, old self)
  }

  if @circuit.refusal(batch) is some(reason) { fail reason }
  _ = @abandon()
  @circuit.commit(batch)
}

// Adds a box, or replaces the one that has its id. It fails if a wire would then break a rule. Each
// call checks the whole patch, so load a large one with `Editor.new`.
pub fn Editor.put_box(edit self, box: BoxSpec) fails BoxError | Refusal {
  claim @wires() == (old self).wires()
  claim if fails { identical(self, old self) } else { identical(@boxes().get(box.id), some(box)) }
  claim if succeeds { not @is_busy() and @keeps_all_but(box.id, old self) }

  // A new box goes on top, and one that replaces another takes its layer.
  spec layers = (old self).boxes().keys()

  claim if succeeds {
    @boxes().keys() == if (old self).boxes().has(box.id) { layers } else { layers + [box.id] }
  }

  // It takes every box that would leave the rules true.
  claim if box_specs.is_well_formed(box)
      and (old self).layout_at_rest()
        .with_box(box)
        .allows(old @circuit.rules.compatible, (old self).wires()) {
    succeeds
  }

  if not box_specs.is_well_formed(box) { fail BoxError.bad_geometry(box.id) }
  self = @rebuilt(@layout_at_rest().with_box(box), copy @circuit.wires)
}

// Removes a box and its wires, and returns the batch that removed those.
pub fn Editor.remove_box(edit self, id: Str) -> Batch fails BoxError {
  claim fails == not (old self).boxes().has(id)
  claim if succeeds {
    @wires() == changed((old self).wires(), result)
  } else {
    identical(self, old self)
  }

  // That box goes, and just its wires.
  claim if succeeds {
    result.added.is_empty()
      and result.removed
        == (old self).wires().filter(wire => wire.from.box == id or wire.to.box == id)
  }

  claim if succeeds {
    @boxes().keys() == (old self).boxes().keys().filter(other => other != id)
  }

  claim if succeeds { not @is_busy() and @keeps_all_but(id, old self) }

  if not @boxes().has(id) { fail :no_such_box(id) }
  removed = @circuit.wires.filter(wire => wire.touches_box(id))
  proof fewer_wires_are_allowed(@circuit.rules, @circuit.wires, removed)
  self = @without_box(id, without(@circuit.wires, removed)) catch _ { never }
  Batch { removed }
}

// Removes a box and its wires, and wires its source to the inputs that it fed. The source is at the
// far end of the oldest wire of its first wired input. If the new wires would break a rule, it
// fails and changes nothing. To undo it, put the box back and apply the batch's inverse.
pub fn Editor.dissolve_box(edit self, id: Str) -> Batch fails BoxError | Refusal {
  spec before = (old self).wires()
  spec found = (old self).boxes().get(id)

  // It's refused only if the wires that it would leave break a rule.
  claim succeeds
    == (found is some(box)
      and (old @circuit.rules).allow(kept(before, wires_of(before, id)) + joins_of(before, box)))
  claim if succeeds { @wires() == changed(before, result) } else { identical(self, old self) }
  claim if succeeds {
    found is some(box)
      and result.removed == wires_of(before, id)
      and result.added == joins_of(before, box)
  }

  // No other wire is lost, and no input gets a signal that didn't reach it through the box.
  claim every wire in before {
    wire.from.box == id or wire.to.box == id or @wires().has(wire)
  }

  claim if succeeds {
    every wire in result.added {
      is_fed_by(before, wire.to, id)
        and any feeder in before { feeder.from == wire.from and feeder.to.box == id }
    }
  }

  claim if succeeds and found is some(box) { leaves_no_hole(before, box, @wires()) }

  claim if succeeds {
    @boxes().keys() == (old self).boxes().keys().filter(other => other != id)
  }

  claim if succeeds { not @is_busy() and @keeps_all_but(id, old self) }

  box = @boxes().get(id) else fail BoxError.no_such_box(id)
  batch = dissolve.plan(@circuit.wires, box)
  self = @without_box(id, without(@circuit.wires, batch.removed) + batch.added)
  batch
}

// Moves a box's corner, and splices nothing. A gesture carries on, unless it's a drag of that box.
pub fn Editor.move_box(edit self, id: Str, corner: Point) fails BoxError {
  claim succeeds == ((old self).boxes().has(id) and geometry.is_measurable(corner))
  claim if fails { identical(self, old self) }
  claim @wires() == (old self).wires() and @boxes().keys() == (old self).boxes().keys()
  claim if succeeds {
    identical(@boxes().get(id), placed((old self).boxes().get(id), corner))
  }

  claim every other: Text {
    other == id or identical(@boxes().get(other), (old self).boxes().get(other))
  }

  claim if succeeds and (old self).drag() is some(move) and move.box == id {
    not @is_busy()
  } else {
    if old @gesture is some(before) {
      @gesture is some(gesture) and gesture.is_same_but_for_boxes(before)
    } else {
      not @is_busy()
    }
  }

  if not @boxes().has(id) { fail :no_such_box(id) }
  if not geometry.is_measurable(corner) { fail :bad_geometry(id) }
  if @gesture is some(gesture) and gesture.is_carrying(id) { _ = @abandon() }
  @layout.place(id, corner)
  if edit @gesture is some(gesture) { gesture.follow(@layout, id) }
}

// Returns the layout with any dragged box back where it was.
fn Editor.layout_at_rest(self) -> Layout {
  claim result.boxes.keys() == @boxes().keys()
  claim box_specs.are_rules_of(@circuit.rules, result.boxes.values())
  claim every id: Text { identical(result.boxes.get(id), @at_rest(id)) }

  var layout = copy @layout
  if @gesture is some(gesture) { gesture.abandon(edit layout) }
  layout
}

// Returns the editor with a box taken out, and with the given wires in place of its own.
fn Editor.without_box(self, id: Str, take wires: List<Wire>) -> Editor fails BoxError | Refusal {
  proved require every wire in wires { not wire.touches_box(id) }

  claim succeeds == @circuit.rules.allow(old wires)

  var layout = @layout_at_rest()
  spec whole = layout
  layout.remove(id)
  proof other_rules_stay(@circuit.rules, whole, layout, id, wires)
  @rebuilt(layout, wires)
}

fn Editor.rebuilt(self, take layout: Layout, take wires: List<Wire>) -> Editor
    fails BoxError | Refusal {
  claim if (old layout).allows(@circuit.rules.compatible, old wires) { succeeds }
  claim if succeeds {
    every pair: (Text, Text) {
      result.circuit.rules.compatible.has(pair) == @circuit.rules.compatible.has(pair)
    }
  }

  rules = box_specs.rules_of(layout.boxes.values(), @circuit.rules.compatible.keys())
  Editor {
    circuit: Circuit.new(rules, wires),
    layout,
    drop_mode: @drop_mode,
    tolerances: @tolerances,
  }
}

fn Editor.move_to(edit self, at: Point) {
  proved require geometry.is_measurable(at)

  if edit @gesture is some(gesture) and gesture.pointer != at {
    gesture.move_to(edit @layout, @circuit.wires, at, @tolerances)
  }
}

fn Editor.finish(edit self) -> Outcome {
  outcome = @preview().outcome
  @gesture = none
  @circuit.commit(outcome.batch())
  outcome
}

fn Editor.abandon(edit self) -> Outcome {
  gesture = @gesture.take() else return :nothing
  gesture.abandon(edit @layout)
  :abandoned
}

fn Event.point(self) -> Point? {
  match self {
    :press(at, _) | :move(at) | :release(at) => at
    :cancel => none
  }
}
