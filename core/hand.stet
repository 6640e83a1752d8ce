// Says which ports are lit for the wires in the user's hand.
import ./bundle { Bundle, DropMode }
import ./circuit { Circuit }
import ./layout { Layout }
import ./pull { Pull }
import ./stack { Stack }
import ./wires { PortId, Refusal }

// The wiring rules are judged again only if the mode changes, since the wires can't during a
// gesture. Boxes can move, so whether a port is covered is looked up each time that it's asked.
pub type Hand {
  pub readonly pull: Pull,
  stack: Stack,
  // Set if the home port is covered in swap mode. It's kept because any port's light may need it.
  home_refusal: Refusal? = none,
}

pub fn Hand.new(circuit: Circuit, layout: Layout, bundle: Bundle, mode: DropMode) -> Hand {
  proved require bundle.is_from(circuit)

  claim result.pull.bundle == bundle and result.pull.is_right_for(circuit) and result.knows(layout)
  claim result.pull.mode == mode

  var hand = Hand {
    pull: Pull.new(circuit, bundle, mode),
    stack: Stack.new(layout.boxes.map((_, box) => box.rect())),
  }

  hand.look_at_home(layout)
  hand
}

pub fn Hand.set_mode(edit self, circuit: Circuit, layout: Layout, mode: DropMode) {
  proved require @pull.is_right_for(circuit) and @knows(layout)

  claim @pull.is_right_for(circuit) and @knows(layout)
  claim @pull.mode == mode and @pull.bundle == old @pull.bundle

  if mode == @pull.mode { return }
  @pull = Pull.new(circuit, @pull.bundle, mode)
  @look_at_home(layout)
}

// Takes in a box's new place.
pub fn Hand.follow(edit self, layout: Layout, box: Str) {
  proved require layout.boxes.has(box) and @knows_all_but(box, layout)

  claim @knows(layout) and identical(@pull, old @pull)

  layer = layout.boxes.position(box) else never
  @stack.place(layer, layout.boxes.value_at(layer).rect())
  @look_at_home(layout)
}

fn Hand.look_at_home(edit self, layout: Layout) {
  proved require @has_boxes_of(layout)

  claim @knows(layout)

  @home_refusal = if @pull.mode == :swap and @pull.bundle.home() is some(home) {
    @cover_refusal(layout, home)
  } else {
    none
  }
}

pub fn Hand.is_lit(self, layout: Layout, id: PortId) -> Bool {
  proved require @has_boxes_of(layout)

  claim if @knows(layout) { result == is_open(id, @pull, layout) }

  @pull.allowed.has(id) and not @needs_covered_home(id) and @cover(layout, id) is none
}

// Says why a port isn't lit. A wiring rule comes first, since moving a box wouldn't mend that.
pub fn Hand.refusal(self, layout: Layout, id: PortId) -> Refusal? {
  proved require @knows(layout)

  claim (result is none) == is_open(id, @pull, layout)
  claim if @pull.allowed.has(id) and result is some(reason) {
    reason is :covered(named, box)
      and layout.is_top_over(box, named)
      and if layout.is_covered(id) { named == id } else { @pull.bundle.home() == named }
  }

  if (@pull.refusal(id) else @cover_refusal(layout, id)) is some(reason) { return reason }
  if @needs_covered_home(id) { @home_refusal } else { none }
}

fn Hand.needs_covered_home(self, id: PortId) -> Bool {
  @home_refusal is not none and not @pull.displaced_at(id).is_empty()
}

fn Hand.cover_refusal(self, layout: Layout, id: PortId) -> Refusal? {
  proved require @has_boxes_of(layout)

  :covered(id, layout.boxes.key_at(try @cover(layout, id)))
}

// The layer of the highest box that covers a port, if any does.
fn Hand.cover(self, layout: Layout, id: PortId) -> Int? {
  proved require @has_boxes_of(layout)

  claim (result is not none) == layout.is_covered(id)
  claim if result is some(top) {
    0 <= top < layout.boxes.size and layout.is_top_over(layout.boxes.key_at(top), id)
  }

  @stack.top_above(try layout.boxes.position(id.box), try layout.position(id))
}

// The terms that the claims use.

// Whether a port should be lit: the wiring rules allow it, and no box covers a port that would get
// a wire.
pub spec fn is_open(id: PortId, pull: Pull, layout: Layout) -> Bool {
  pull.allowed.has(id) and not layout.is_covered(id) and not swaps_under_cover(id, pull, layout)
}

// Whether a drop on a port would send its wires to a home port that's covered.
pub spec fn swaps_under_cover(id: PortId, pull: Pull, layout: Layout) -> Bool {
  pull.mode == :swap
    and not pull.displaced_at(id).is_empty()
    and pull.bundle.home() is some(home)
    and layout.is_covered(home)
}

// Whether all that the hand keeps about the boxes is up to date.
pub spec fn Hand.knows(self, layout: Layout) -> Bool {
  @has_boxes_of(layout)
    and if @pull.mode == :swap and @pull.bundle.home() is some(home) and layout.is_covered(home) {
      @home_refusal is some(:covered(named, box))
        and named == home
        and layout.is_top_over(box, home)
    } else {
      @home_refusal is none
    }
}

// Whether the stack has each box where it is now.
spec fn Hand.has_boxes_of(self, layout: Layout) -> Bool {
  @stack.rects.size == layout.boxes.size and every layer in 0..layout.boxes.size {
    identical(@stack.rects[layer], layout.boxes.value_at(layer).rect())
  }
}

pub spec fn Hand.knows_all_but(self, box: Str, layout: Layout) -> Bool {
  @stack.rects.size == layout.boxes.size and every layer in 0..layout.boxes.size {
    layout.boxes.key_at(layer) == box
      or identical(@stack.rects[layer], layout.boxes.value_at(layer).rect())
  }
}
