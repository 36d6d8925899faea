// Exact plane geometry. Everything is in whole millimetres, so no test here has a rounding error.
part proofs/segments, proofs/polygons

// 1,000 km. Within this range, the square of any distance fits in an Int.
pub const max_length = 1_000_000_000

pub type Coordinate = Int where -max_length <= it <= max_length
pub type Length = Int where 1 <= it <= 2 * max_length

// The nearest Length to a distance that only has to be about right.
pub fn to_length(millimetres: F64) -> Length {
  millimetres.round().to_int_clamped(1, 2 * max_length)
}

// x runs east and y runs north.
pub data Point { x: Coordinate, y: Coordinate }

// The corners in order. The last one is joined to the first.
pub type Polygon = List<Point> where it.size >= 3

pub data Bounds { low: Point, high: Point } where low.x <= high.x and low.y <= high.y

pub fn Bounds.around(points: [Point]) -> Bounds {
  require points.size >= 1

  claim every corner in points {
    result.low.x <= corner.x <= result.high.x and result.low.y <= corner.y <= result.high.y
  }

  claim points.any(corner => corner.x == result.low.x)
  claim points.any(corner => corner.x == result.high.x)
  claim points.any(corner => corner.y == result.low.y)
  claim points.any(corner => corner.y == result.high.y)

  var low = points[0], high = points[0]
  for corner in points {
    low = Point { x: min(low.x, corner.x), y: min(low.y, corner.y) }
    high = Point { x: max(high.x, corner.x), y: max(high.y, corner.y) }
  }

  Bounds { low, high }
}

pub fn Bounds.width(self) -> Int { @high.x - @low.x }
pub fn Bounds.height(self) -> Int { @high.y - @low.y }

// Whether `point` is at least `distance` beyond one of the four sides.
pub fn Bounds.is_far_from(self, point: Point, distance: Length) -> Bool {
  point.x <= @low.x - distance
    or point.x >= @high.x + distance
    or point.y <= @low.y - distance
    or point.y >= @high.y + distance
}

pub spec fn square(n: Int) -> Int { n * n }

pub spec fn are_apart(a: Point, b: Point, distance: Int) -> Bool {
  square(a.x - b.x) + square(a.y - b.y) >= square(distance)
}

// A place on a segment, which is `part / whole` of the way along it. These have no limit, so the
// places are as close together as you like.
pub spec data Share { part: Int, whole: Int }

// How far that place is from `at` on one axis. It's multiplied by `whole`, to keep it a whole
// number.
pub spec fn offset_at(at: Int, start: Int, end: Int, share: Share) -> Int {
  share.whole * (start - at) + share.part * (end - start)
}

// Whether that place is less than `distance` from `point`.
pub spec fn is_near_at(point: Point, from: Point, to: Point, share: Share, distance: Int) -> Bool {
  x = offset_at(point.x, from.x, to.x, share)
  y = offset_at(point.y, from.y, to.y, share)
  0 <= share.part <= share.whole and square(x) + square(y) < square(share.whole * distance)
}

pub spec fn segment_comes_within(point: Point, from: Point, to: Point, distance: Int) -> Bool {
  opaque
  any share: Share { is_near_at(point, from, to, share, distance) }
}

pub spec fn line_comes_within(point: Point, points: [Point], distance: Int) -> Bool {
  any i in 1..points.size {
    segment_comes_within(point, points[i - 1], points[i], distance)
  }
}

// Edge `i` of a polygon runs from this corner to corner `i`.
pub spec fn corner_before(polygon: Polygon, i: Int) -> Point {
  polygon[if 0 < i < polygon.size { i - 1 } else { polygon.size - 1 }]
}

pub spec fn border_comes_within(point: Point, polygon: Polygon, distance: Int) -> Bool {
  any i, corner in polygon {
    segment_comes_within(point, corner_before(polygon, i), corner, distance)
  }
}

// Whether the edge crosses the point's row at a place that's east of the point. A corner that's on
// the row counts as south of it.
pub spec fn passes_east_of(point: Point, from: Point, to: Point) -> Bool {
  share = Share { part: (point.y - from.y).abs(), whole: (to.y - from.y).abs() }
  (from.y > point.y) != (to.y > point.y) and offset_at(point.x, from.x, to.x, share) > 0
}

// Such an edge counts 1 if it runs north, and -1 if it runs south.
pub spec fn crossing(point: Point, from: Point, to: Point) -> Int {
  if not passes_east_of(point, from, to) { return 0 }
  if from.y < to.y { 1 } else { -1 }
}

// The total for the first `edges` edges. For all of them, it's how many times the border goes round
// the point anticlockwise, on balance.
pub spec fn crossings(point: Point, polygon: Polygon, edges: Int) -> Int {
  if not (0 < edges <= polygon.size) { return 0 }
  crossings(point, polygon, edges - 1)
    + crossing(point, corner_before(polygon, edges - 1), polygon[edges - 1])
}

// The nonzero rule. proofs/polygons.stet shows that it has the properties that "inside" should.
pub spec fn encloses(polygon: Polygon, point: Point) -> Bool {
  crossings(point, polygon, polygon.size) != 0
}

pub fn is_closer(a: Point, b: Point, distance: Length) -> Bool {
  claim result == not are_apart(a, b, distance)

  dx = a.x - b.x
  dy = a.y - b.y
  dx * dx + dy * dy < distance * distance
}

// Twice the area of the triangle, which is positive if `point` is to the left of the line.
fn side(point: Point, from: Point, to: Point) -> Int {
  (to.x - from.x) * (point.y - from.y) - (to.y - from.y) * (point.x - from.x)
}

// Whether some part of the segment is less than `distance` from `point`.
pub fn is_near_segment(point: Point, from: Point, to: Point, distance: Length) -> Bool {
  claim result == segment_comes_within(point, from, to, distance)

  // Most segments are far away, and these tests are much cheaper than the exact one.
  if point.y <= min(from.y, to.y) - distance or point.y >= max(from.y, to.y) + distance {
    proof far_on_an_axis(point, from, to, distance)
    return false
  }

  if point.x <= min(from.x, to.x) - distance or point.x >= max(from.x, to.x) + distance {
    proof far_on_an_axis(point, from, to, distance)
    return false
  }

  dx = to.x - from.x
  dy = to.y - from.y
  along = dx * (point.x - from.x) + dy * (point.y - from.y)
  length_squared = dx * dx + dy * dy
  if along <= 0 {
    proof start_is_nearest(point, from, to, distance)
    return is_closer(point, from, distance)
  }

  if along >= length_squared {
    proof end_is_nearest(point, from, to, distance)
    return is_closer(point, to, distance)
  }

  proof foot_is_nearest(point, from, to, distance)
  across = i128(side(point, from, to))
  across * across < i128(distance * distance) * i128(length_squared)
}

// Whether the line through `points`, which isn't closed, comes within `distance` of `point`.
pub fn is_near_line(point: Point, points: [Point], distance: Length) -> Bool {
  claim result == line_comes_within(point, points, distance)

  for i in 1..points.size {
    if is_near_segment(point, points[i - 1], points[i], distance) { return true }
  }

  false
}

pub fn is_near_border(point: Point, polygon: Polygon, distance: Length) -> Bool {
  claim result == border_comes_within(point, polygon, distance)

  is_near_line(point, polygon, distance)
    or is_near_segment(point, polygon[polygon.size - 1], polygon[0], distance)
}

// 1 or -1 if the edge crosses a ray going east from `point`, and otherwise 0. An edge includes only
// its southern end, so a ray that passes through a corner is counted correctly.
fn ray_crossing(point: Point, from: Point, to: Point) -> Int {
  claim result == crossing(point, from, to)

  if from.y <= point.y < to.y and side(point, from, to) > 0 { return 1 }
  if to.y <= point.y < from.y and side(point, from, to) < 0 { return -1 }
  0
}

// Uses the nonzero rule. A point that's exactly on the border may get either answer.
pub fn is_inside(point: Point, polygon: Polygon) -> Bool {
  claim result == encloses(polygon, point)

  var turns = ray_crossing(point, polygon[polygon.size - 1], polygon[0]), i = 1
  while i < polygon.size {
    invariant 1 <= i <= polygon.size and turns == crossings(point, polygon, i)

    // Most edges stay on one side of the point's row. One loop over all of them would be
    // vectorized, with the multiplications done for each, and take twice as long.
    is_north = polygon[i - 1].y > point.y
    while i + 1 < polygon.size and (polygon[i].y > point.y) == is_north {
      invariant (polygon[i - 1].y > point.y) == is_north and turns == crossings(point, polygon, i)

      i += 1
    }

    turns += ray_crossing(point, polygon[i - 1], polygon[i])
    i += 1
  }

  turns != 0
}
