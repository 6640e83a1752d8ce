import random

fn segment(x1: F64, y1: F64, x2: F64, y2: F64) -> Segment {
  Segment { start: point(x1, y1), end: point(x2, y2) }
}

// This passes through (59.4, 15.6) a quarter of the way along, well off its chord.
fn s_curve() -> Curve {
  Curve.between(point(0.0, 0.0), point(200.0, 100.0), :rightward)
}

test "a stroke meets the curve, and not the straight line between its ends" {
  expect s_curve().crosses(segment(59.0, 10.0, 59.0, 20.0))
  expect not s_curve().crosses(segment(59.0, 25.0, 59.0, 35.0))
}

test "a stroke that ends on a wire or runs along it crosses it" {
  level = Curve.between(point(0.0, 0.0), point(100.0, 0.0), :rightward)
  expect level.crosses(segment(30.0, -5.0, 30.0, 0.0))
  expect level.crosses(segment(10.0, 0.0, 20.0, 0.0))
  expect not level.crosses(segment(30.0, -5.0, 30.0, -0.001))
  expect not level.crosses(segment(101.0, 0.0, 120.0, 0.0))
}

test "a wire that runs backward swings out past its ports" {
  back = Curve.between(point(200.0, 0.0), point(0.0, 100.0), :rightward)
  expect back.crosses(segment(205.0, -10.0, 205.0, 10.0))
}

test "a downward wire is a rightward one turned on its side" {
  down = Curve.between(point(0.0, 0.0), point(100.0, 200.0), :downward)
  expect down.crosses(segment(10.0, 59.0, 20.0, 59.0))
  expect not down.crosses(segment(25.0, 59.0, 35.0, 59.0))
}

test "a rectangle touches a wire that passes through it or lies inside it" {
  expect s_curve().touches(Rect { low: point(90.0, 40.0), high: point(110.0, 60.0) })
  expect s_curve().touches(Rect { low: point(-1.0, -1.0), high: point(201.0, 101.0) })
  expect not s_curve().touches(Rect { low: point(150.0, 0.0), high: point(200.0, 30.0) })
}

test "a wire of no length is a point" {
  dot = Curve.between(point(5.0, 5.0), point(5.0, 5.0), each(WireShape.all))
  expect dot.distance_within(point(8.0, 9.0), 5.0) == 5.0
  expect dot.distance_within(point(8.0, 9.0), 4.9) is none
  expect dot.crosses(segment(0.0, 0.0, 10.0, 10.0))
  expect not dot.crosses(segment(0.0, 1.0, 10.0, 10.0))
}

test "the answers don't depend on the scale" {
  unit = each(1e-9, 1.0, 1e147)
  curve = Curve.between(point(0.0, 0.0), point(200.0, 100.0).scale(unit), :rightward)
  expect curve.crosses(segment(59.0 * unit, 10.0 * unit, 59.0 * unit, 20.0 * unit))
  expect not curve.crosses(segment(59.0 * unit, 25.0 * unit, 59.0 * unit, 35.0 * unit))
}

expect not is_measurable(point(0.0 / 0.0, 0.0)) and not is_measurable(point(0.0, F64.infinity()))

// The plain version takes many points from the curve's formula.
fn samples(curve: Curve) -> List<Point> {
  List.filled_by(4001, step => {
    t = F64(step) / 4000.0
    u = 1.0 - t
    curve.start.scale(u * u * u)
      + curve.start_control.scale(3.0 * u * u * t)
      + curve.end_control.scale(3.0 * u * t * t)
      + curve.end.scale(t * t * t)
  })
}

test "the pieces stray from a curve by less than 1/50,000 of its size" {
  end = each(point(1000.0, 1000.0), point(-1000.0, 1000.0), point(-1000.0, 0.0), point(0.0, 1000.0))
  curve = Curve.between(point(0.0, 0.0), end, each(WireShape.all))
  limit = distance(curve.bounds().low, curve.bounds().high) / 50_000.0
  expect samples(curve).all(at => curve.distance_within(at, limit) is not none)
}

data Spot { x: u8, y: u8 }

fn Spot.point(self) -> Point { point(F64(@x), F64(@y)) }

// Every number here is exact, so this decides the cases that the next test can't.
test "a straight wire is met by what touches it, and not by what stops short" (spots: [Spot; 3]) {
  start = spots[0].point()
  (step, away) = (spots[1].point() - start, spots[2].point() - start)
  for steps in 1..12 {
    curve = Curve.between(start, start + step.scale(F64(steps)), :straight)
    for taken in 0..=steps {
      on_wire = start + step.scale(F64(taken))
      stroke = Segment { start: on_wire + away, end: on_wire }
      expect curve.touches(stroke.bounds())
      expect curve.crosses(stroke)

      short = Segment { ..stroke, end: on_wire + away.scale(1.0 / 1_048_576.0) }
      if step.cross(away) != 0.0 { expect not curve.crosses(short) }
    }
  }
}

// Samples are under 0.2 apart, so only a shape that comes as close as that is left undecided.
test "measurements agree with points taken from the formula" (spots: [Spot; 4], shape: WireShape) {
  curve = Curve.between(spots[0].point(), spots[1].point(), shape)
  points = samples(curve)
  (a, b) = (spots[2].point(), spots[3].point())

  nearest = points.map(at => distance(at, a)).min_by(each => each) else panic("there are samples")
  expect curve.distance_within(a, nearest + 0.1) is some(found) and found >= nearest - 0.2
  expect curve.distance_within(a, nearest - 0.2) is none

  rect = Segment { start: a, end: b }.bounds()
  inner = Rect { low: rect.low + point(0.1, 0.1), high: rect.high - point(0.1, 0.1) }
  if points.any(at => inner.contains(at)) { expect curve.touches(rect) }
  if points.all(at => rect.distance_to(at) > 0.2) { expect not curve.touches(rect) }

  stroke = Segment { start: a, end: b }
  if points.all(at => stroke.distance_to(at) > 0.2) { expect not curve.crosses(stroke) }
  if a != b and changes_side(points, a, b) { expect curve.crosses(stroke) }
}

// Whether the points pass from clearly one side of a to b to the other, while they're beside it.
fn changes_side(points: [Point], a: Point, b: Point) -> Bool {
  length = distance(a, b)
  direction = (b - a).scale(1.0 / length)
  var has_left = false, has_right = false
  for at in points {
    is_beside = 0.2 < (at - a).dot(direction) < length - 0.2
    offset = direction.cross(at - a)
    has_left = is_beside and (has_left or offset < -0.1)
    has_right = is_beside and (has_right or offset > 0.1)
    if has_left and has_right { return true }
  }

  false
}

// The moves in mid-stroke are on the wire as nearly as rounding allows, around a joint of its
// pieces.
test "a stroke from one side of a wire to the other crosses it, wherever its moves fall" (
  seed: u32,
  shape: WireShape,
) {
  set_time_limit(120s)
  var rng = random.new(seed)
  for unit in [1.0, 1e-9, 1e-160, 1e140] {
    // Near the origin, the moves have the finest steps to fall on.
    middle = point(rng.normal(), rng.normal()).scale(unit)
    half = point(rng.float() * 800.0 - 400.0, 10.0 + rng.float() * 400.0).scale(unit)
    curve = Curve.between(middle - half, middle + half, shape)
    pieces = curve.pieces(_ => true)
    for _ in 0..100 {
      piece = pieces[if rng.chance(0.8) { 128 } else { rng.between(80, 176) }]
      ahead = piece.end - piece.start
      aside = point(-ahead.y, ahead.x).scale(if rng.chance(0.5) { 0.1 } else { -0.1 })
      reach = ahead.scale(rng.normal().clamp(-3.0, 3.0)) + aside
      spread = [1e-16, 1e-15, 1e-14, 1e-3, 0.3][rng.below(5)]
      var path: List<Point> = [piece.start - reach]
      for _ in 0..rng.below(4) { path.push(piece.start + ahead.scale(rng.normal() * spread)) }
      path.push(piece.start + reach)
      expect is_cut(curve, path)
    }
  }
}

fn is_cut(curve: Curve, path: [Point]) -> Bool {
  steps = List.filled_by(path.size - 1, n => Segment { start: path[n], end: path[n + 1] })
  steps.any(step => curve.crosses(step))
}

test "so does one that a random search once found" {
  curve = Curve.between(
    point(3.666298668389823e-7, -1.236176699561149e-7),
    point(-3.815701331610177e-7, 8.918233004388511e-8),
    :rightward,
  )

  expect is_cut(curve, [
    point(2.5146980589566328e-8, -2.3800170424353613e-8),
    point(-7.470133161017669e-9, -1.7217669956114892e-8),
    point(-4.008724691160167e-8, -1.0635169487876184e-8),
  ])
}

test "so does one that's so small that its products underflow" {
  curve = Curve.between(
    point(-2.1244549462202778e-158, -9.171154303786463e-159),
    point(2.1228862583571847e-158, 8.919464085362642e-159),
    :downward,
  )

  expect is_cut(curve, [
    point(-7.076086559945854e-161, -1.625712849756426e-160),
    point(2.0375036700693117e-161, -1.2088040014883745e-160),
    point(1.0157225404344982e-161, -1.2267810390572003e-160),
    point(-2.51807854169731e-161, -1.2889541140649036e-160),
    point(5.507398696852766e-161, -8.91189334481783e-161),
  ])
}
