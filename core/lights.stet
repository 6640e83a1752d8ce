// Says which ports are lit for the wires in the user's hand.
import ./bundle { Bundle, DropMode }
import ./circuit { Circuit }
import ./drops { Drops }
import ./layout { Layout }
import ./stack { Stack }
import ./wires { PortId, Refusal }

// The wiring rules are judged again only if the mode changes, since the wires can't during a
// gesture. Boxes can move, so whether a port is covered is looked up each time that it's asked.
pub type Lights {
  pub readonly drops: Drops,
  stack: Stack,
  // Set if the home port is covered in swap mode. It's kept because any port's light may need it.
  home_refusal: Refusal? = none,
}

pub fn Lights.new(circuit: Circuit, layout: Layout, bundle: Bundle, mode: DropMode) -> Lights {
  proved require bundle.is_from(circuit)

  claim result.drops.bundle == bundle
    and result.drops.is_right_for(circuit)
    and result.knows(layout)
  claim result.drops.mode == mode

  var lights = Lights {
    drops: Drops.new(circuit, bundle, mode),
    stack: Stack.new(layout.boxes.map((_, box) => box.rect())),
  }

  lights.look_at_home(layout)
  lights
}

pub fn Lights.set_mode(edit self, circuit: Circuit, layout: Layout, mode: DropMode) {
  proved require @drops.is_right_for(circuit) and @knows(layout)

  claim @drops.is_right_for(circuit) and @knows(layout)
  claim @drops.mode == mode and @drops.bundle == old @drops.bundle

  if mode == @drops.mode { return }
  @drops = Drops.new(circuit, @drops.bundle, mode)
  @look_at_home(layout)
}

// Takes in a box's new place.
pub fn Lights.follow(edit self, layout: Layout, box: Str) {
  proved require layout.boxes.has(box) and @knows_all_but(box, layout)

  claim @knows(layout) and identical(@drops, old @drops)

  layer = layout.boxes.position(box) else never
  @stack.place(layer, layout.boxes.value_at(layer).rect())
  @look_at_home(layout)
}

fn Lights.look_at_home(edit self, layout: Layout) {
  proved require @has_boxes_of(layout)

  claim @knows(layout)

  @home_refusal = if @drops.mode == :swap and @drops.bundle.home() is some(home) {
    @cover_refusal(layout, home)
  } else {
    none
  }
}

pub fn Lights.is_lit(self, layout: Layout, id: PortId) -> Bool {
  proved require @has_boxes_of(layout)

  claim if @knows(layout) { result == should_be_lit(id, @drops, layout) }

  @drops.allowed.has(id) and not @needs_covered_home(id) and @cover(layout, id) is none
}

// Says why a port isn't lit. A wiring rule comes first, since moving a box wouldn't mend that.
pub fn Lights.refusal(self, layout: Layout, id: PortId) -> Refusal? {
  proved require @knows(layout)

  claim (result is none) == should_be_lit(id, @drops, layout)
  claim if @drops.allowed.has(id) and result is some(reason) {
    reason is :covered(named, box)
      and layout.is_top_over(box, named)
      and if layout.is_covered(id) { named == id } else { @drops.bundle.home() == named }
  }

  if (@drops.refusal(id) else @cover_refusal(layout, id)) is some(reason) { return reason }
  if @needs_covered_home(id) { @home_refusal } else { none }
}

fn Lights.needs_covered_home(self, id: PortId) -> Bool {
  @home_refusal is not none and not @drops.displaced_at(id).is_empty()
}

fn Lights.cover_refusal(self, layout: Layout, id: PortId) -> Refusal? {
  proved require @has_boxes_of(layout)

  :covered(id, layout.boxes.key_at(try @cover(layout, id)))
}

// The layer of the highest box that covers a port, if any does.
fn Lights.cover(self, layout: Layout, id: PortId) -> Int? {
  proved require @has_boxes_of(layout)

  claim (result is not none) == layout.is_covered(id)
  claim if result is some(top) {
    0 <= top < layout.boxes.size and layout.is_top_over(layout.boxes.key_at(top), id)
  }

  @stack.top_above(try layout.boxes.position(id.box), try layout.position(id))
}

// The terms that the claims use.

// Whether a port should be lit: the wiring rules allow it, and no box covers a port that would get
// a wire.
pub spec fn should_be_lit(id: PortId, drops: Drops, layout: Layout) -> Bool {
  drops.allowed.has(id) and not layout.is_covered(id) and not swaps_under_cover(id, drops, layout)
}

// Whether a drop on a port would send its wires to a home port that's covered.
pub spec fn swaps_under_cover(id: PortId, drops: Drops, layout: Layout) -> Bool {
  drops.mode == :swap
    and not drops.displaced_at(id).is_empty()
    and drops.bundle.home() is some(home)
    and layout.is_covered(home)
}

// Whether all that the lights keep about the boxes is up to date.
pub spec fn Lights.knows(self, layout: Layout) -> Bool {
  @has_boxes_of(layout)
    and if @drops.mode == :swap and @drops.bundle.home() is some(home) and layout.is_covered(home) {
      @home_refusal is some(:covered(named, box))
        and named == home
        and layout.is_top_over(box, home)
    } else {
      @home_refusal is none
    }
}

// Whether the stack has each box where it is now.
spec fn Lights.has_boxes_of(self, layout: Layout) -> Bool {
  @stack.rects.size == layout.boxes.size and every layer in 0..layout.boxes.size {
    identical(@stack.rects[layer], layout.boxes.value_at(layer).rect())
  }
}

pub spec fn Lights.knows_all_but(self, box: Str, layout: Layout) -> Bool {
  @stack.rects.size == layout.boxes.size and every layer in 0..layout.boxes.size {
    layout.boxes.key_at(layer) == box
      or identical(@stack.rects[layer], layout.boxes.value_at(layer).rect())
  }
}
