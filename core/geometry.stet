// Points, rectangles and the curves that wires follow. Edges and ends count as part of a shape.
import math
import vectors

pub type Point = vectors.Vec2<F64>

// Distances get multiplied together, and below this their products can't overflow.
const max_coordinate = 1e150

// A curve is measured as 2^8 straight pieces, which stray from it by less than 1/50,000 of its
// size.
const halvings = 8

// Rounding changes a distance by a far smaller fraction than this of the coordinates that went into
// it.
const tie_fraction = 1e-12

// `math.exact_dot` does round products that underflow, but six of them are out by less than this.
const underflow_error = 1e-322

pub fn point(x: F64, y: F64) -> Point { Point { x, y } }

// This is false for NaN too.
pub fn is_measurable(at: Point) -> Bool {
  at.x.abs() <= max_coordinate and at.y.abs() <= max_coordinate
}

pub fn nearest_measurable(at: Point) -> Point {
  at.map(coordinate => coordinate.clamp(-max_coordinate, max_coordinate))
}

// Only a point itself is at no distance, though the square of a tiny gap rounds to 0.
pub fn distance(a: Point, b: Point) -> F64 {
  claim if a == b and is_measurable(a) { result == 0.0 }
  claim if result <= 0.0 { a == b }

  length = (a - b).length()
  if length == 0.0 and a != b { F64.smallest_normal() } else { length }
}

// This needs saying because 0 and -0 are equal, but aren't the same number.
pub proof fn equal_points_are_as_far(at: Point, a: Point, b: Point) {
  require a == b

  claim distance(at, a) == distance(at, b)
    or (distance(at, a).is_nan() and distance(at, b).is_nan())
}

internal data Rect { low: Point, high: Point }

internal fn Rect.contains(self, at: Point) -> Bool { @overlaps(Rect { low: at, high: at }) }

internal fn Rect.center(self) -> Point { @low.mix(@high, 0.5) }

// The least rectangle that has both.
internal fn Rect.union(self, other: Rect) -> Rect {
  Rect {
    low: point(@low.x.min_ignoring_nan(other.low.x), @low.y.min_ignoring_nan(other.low.y)),
    high: point(@high.x.max_ignoring_nan(other.high.x), @high.y.max_ignoring_nan(other.high.y)),
  }
}

internal fn Rect.overlaps(self, other: Rect) -> Bool {
  @low.x <= other.high.x
    and other.low.x <= @high.x
    and @low.y <= other.high.y
    and other.low.y <= @high.y
}

fn Rect.distance_to(self, at: Point) -> F64 { distance(at, at.max(@low).min(@high)) }

internal data Segment { start: Point, end: Point }

fn Segment.bounds(self) -> Rect { Rect { low: @start.min(@end), high: @start.max(@end) } }

// Whether the segment's line passes through or between the points.
fn Segment.separates(self, points: [Point]) -> Bool {
  points.any(at => @side_of(at) <= 0.0) and points.any(at => @side_of(at) >= 0.0)
}

// Returns a number that's positive on one side of the segment's line, negative on the other, and 0
// on it. The sign is never the wrong one, or a stroke could slip through where two segments join.
fn Segment.side_of(self, at: Point) -> F64 {
  (along, away) = (@end - @start, at - @start)
  (left, right) = (along.x * away.y, along.y * away.x)

  // The exact sum is slow, so it's only used where rounding could have changed the sign.
  size = left.abs() + right.abs()
  doubt = size * 2.0 * F64.epsilon() + F64.smallest_normal()
  if size == 0.0 or (left - right).abs() > doubt { return left - right }
  area = math.exact_dot(
    [@start.x, -@start.y, @end.x, -@end.y, at.x, -at.y],
    [@end.y, @end.x, at.y, at.x, @start.y, @start.x],
  )

  if area.abs() <= underflow_error { 0.0 } else { area }
}

fn Segment.crosses(self, other: Segment) -> Bool {
  @bounds().overlaps(other.bounds())
    and @separates([other.start, other.end])
    and other.separates([@start, @end])
}

fn Segment.touches(self, rect: Rect) -> Bool {
  @bounds().overlaps(rect) and @separates([
    rect.low,
    rect.high,
    point(rect.low.x, rect.high.y),
    point(rect.high.x, rect.low.y),
  ])
}

fn Segment.distance_to(self, at: Point) -> F64 {
  along = @end - @start
  if along.length_squared() == 0.0 { return distance(at, @start) }
  fraction = ((at - @start).dot(along) / along.length_squared()).clamp(0.0, 1.0)
  distance(at, @start.mix(@end, fraction))
}

// Which way wires leave outputs and enter inputs. The y axis points down.
pub type WireShape = rightward | downward | straight

// A cubic Bézier curve, from a wire's output to its input.
pub data Curve { start: Point, start_control: Point, end_control: Point, end: Point }

pub fn Curve.between(start: Point, end: Point, shape: WireShape) -> Curve {
  span = (end - start).abs()
  handle = match shape {
    :rightward => point(max(span.x / 2.0, span.y / 4.0), 0.0)
    :downward => point(0.0, max(span.y / 2.0, span.x / 4.0))
    :straight => (end - start).scale(1.0 / 3.0)
  }

  Curve { start, start_control: start + handle, end_control: end - handle, end }
}

internal fn Curve.crosses(self, stroke: Segment) -> Bool {
  if @line() is some(line) { return line.crosses(stroke) }
  @pieces(area => stroke.touches(area)).any(piece => piece.crosses(stroke))
}

internal fn Curve.touches(self, rect: Rect) -> Bool {
  if @line() is some(line) { return line.touches(rect) }
  @pieces(area => area.overlaps(rect)).any(piece => piece.touches(rect))
}

// Returns the distance from a point to the curve, or none if that's more than `radius`.
internal fn Curve.distance_within(self, at: Point, radius: F64) -> F64? {
  distances = @pieces(area => area.distance_to(at) <= radius).map(piece => piece.distance_to(at))
  nearest = try distances.min_by(each => each)
  if nearest <= radius { nearest } else { none }
}

// Another distance that's this close to the curve's may differ from it only by rounding.
internal fn Curve.tie_margin(self, at: Point) -> F64 {
  largest = at.abs().max(@start.abs()).max(@end.abs())
  max(largest.x, largest.y) * tie_fraction
}

// Returns a straight wire whole, since its pieces would be rounded off the line and miss a touch.
fn Curve.line(self) -> Segment? {
  if self != Curve.between(@start, @end, :straight) { return none }
  Segment { start: @start, end: @end }
}

// Returns the curve's straight pieces, skipping each stretch whose bounds aren't near enough.
fn Curve.pieces(self, is_near: fn(Rect) -> Bool) -> List<Segment> {
  if not is_near(@bounds()) { return [] }

  var stretches: List<Curve> = [self]
  for _ in 0..halvings {
    var halves = List<Curve>()
    for stretch in stretches {
      for half in stretch.halves() {
        if is_near(half.bounds()) { halves.push(half) }
      }
    }

    stretches = halves
  }

  stretches.map(stretch => Segment { start: stretch.start, end: stretch.end })
}

// A Bézier curve never leaves the bounds of its four points.
fn Curve.bounds(self) -> Rect {
  Rect {
    low: @start.min(@start_control).min(@end_control).min(@end),
    high: @start.max(@start_control).max(@end_control).max(@end),
  }
}

// Splits the curve by de Casteljau's method.
fn Curve.halves(self) -> [Curve; 2] {
  first = @start.mix(@start_control, 0.5)
  between = @start_control.mix(@end_control, 0.5)
  last = @end_control.mix(@end, 0.5)
  before = first.mix(between, 0.5)
  after = between.mix(last, 0.5)
  middle = before.mix(after, 0.5)
  [
    Curve { start: @start, start_control: first, end_control: before, end: middle },
    Curve { start: middle, start_control: after, end_control: last, end: @end },
  ]
}
