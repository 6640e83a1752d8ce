import random

// Every number is whole, so points are often right on an edge, and some rectangles have no area.
fn whole_point(edit rng: random.Rng, limit: Int) -> Point {
  point(F64(rng.below(limit)), F64(rng.below(limit)))
}

fn any_rect(edit rng: random.Rng) -> Rect {
  low = whole_point(edit rng, 30)
  limit = if rng.below(8) == 0 { 30 } else { 5 }
  Rect { low, high: low + whole_point(edit rng, limit) }
}

test "a search finds what going over every rectangle does, as they move" (seed: u32, count: u8) {
  var rng = random.new(seed)
  var rects = List.filled_by(Int(count) + 1, _ => any_rect(edit rng))
  var stack = Stack.new(rects)
  for _ in 0..50 {
    for _ in 0..10 {
      (floor, at) = (rng.below(rects.size), whole_point(edit rng, 36))
      top = rects.find_last_where(rect => rect.contains(at))
      expect stack.top_above(floor, at) == if (top else 0) > floor { top } else { none }
    }

    layer = rng.below(rects.size)
    rects[layer] = any_rect(edit rng)
    stack.place(layer, rects[layer])
  }
}

test "nothing is found in an empty stack" {
  expect Stack.new([]).top_above(0, point(0.0, 0.0)) is none
}
