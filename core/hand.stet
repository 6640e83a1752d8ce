// Says which ports are lit for the wires in the user's hand.
import ./circuit { Circuit }
import ./layout { Layout }
import ./pull { Bundle, DropMode, Pull }
import ./stack { Stack }
import ./wires { PortId, Refusal }

// The wiring rules are judged again only if the mode changes, since the wires can't during a
// gesture. Boxes can move, so whether a port is covered is looked up each time that it's asked.
pub type Hand { pub readonly pull: Pull, stack: Stack }

pub fn Hand.new(circuit: Circuit, layout: Layout, bundle: Bundle, mode: DropMode) -> Hand {
  proved require bundle.is_from(circuit)

  claim result.pull.bundle == bundle and result.pull.is_right_for(circuit) and result.knows(layout)
  claim result.pull.mode == mode

  Hand {
    pull: Pull.new(circuit, bundle, mode),
    stack: Stack.new(layout.boxes.map((_, box) => box.rect())),
  }
}

pub fn Hand.set_mode(edit self, circuit: Circuit, mode: DropMode) {
  proved require @pull.is_right_for(circuit)

  if mode != @pull.mode { @pull = Pull.new(circuit, @pull.bundle, mode) }
}

// Takes in a box's new place.
pub fn Hand.follow(edit self, layout: Layout, box: Str) {
  proved require layout.boxes.has(box) and @knows_all_but(box, layout)

  claim @knows(layout) and identical(@pull, old @pull)

  layer = layout.boxes.position(box) else never
  @stack.place(layer, layout.boxes.value_at(layer).rect())
}

pub fn Hand.is_lit(self, layout: Layout, id: PortId) -> Bool {
  proved require @knows(layout)

  claim result == is_open(id, @pull.allowed, layout)

  @pull.allowed.has(id) and @cover(layout, id) is none
}

// Says why a port isn't lit. A wiring rule comes first, since moving a box wouldn't mend that.
pub fn Hand.refusal(self, layout: Layout, id: PortId) -> Refusal? {
  proved require @knows(layout)

  claim (result is none) == is_open(id, @pull.allowed, layout)
  claim if @pull.allowed.has(id) and result is some(reason) {
    reason is :covered(named, box) and named == id and layout.is_top_over(box, id)
  }

  @pull.refusal(id) else :covered(id, layout.boxes.key_at(try @cover(layout, id)))
}

// The layer of the highest box that covers a port, if any does.
fn Hand.cover(self, layout: Layout, id: PortId) -> Int? {
  proved require @knows(layout)

  claim (result is not none) == layout.is_covered(id)
  claim if result is some(top) {
    0 <= top < layout.boxes.size and layout.is_top_over(layout.boxes.key_at(top), id)
  }

  @stack.top_above(try layout.boxes.position(id.box), try layout.position(id))
}

// The terms that the claims use.

// Whether a port should be lit: the wiring rules allow it, and no box covers it.
pub spec fn is_open(id: PortId, allowed: Set<PortId>, layout: Layout) -> Bool {
  allowed.has(id) and not layout.is_covered(id)
}

// Whether the stack has each box where it is now.
pub spec fn Hand.knows(self, layout: Layout) -> Bool {
  @stack.rects.size == layout.boxes.size and every layer in 0..layout.boxes.size {
    identical(@stack.rects[layer], layout.boxes.value_at(layer).rect())
  }
}

pub spec fn Hand.knows_all_but(self, box: Str, layout: Layout) -> Bool {
  @stack.rects.size == layout.boxes.size and every layer in 0..layout.boxes.size {
    layout.boxes.key_at(layer) == box
      or identical(@stack.rects[layer], layout.boxes.value_at(layer).rect())
  }
}
