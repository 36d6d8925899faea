import math { tau }
import ./helpers { at_mm }

// A small range makes points share rows and corners, which is where a ray test goes wrong.
type Small = Int where -6 <= it <= 6
type Reach = Int where 1 <= it <= 8
type Laps = Int where 1 <= it <= 4
data Spot { x: Small, y: Small }

fn Spot.point(self) -> Point { at_mm(@x, @y) }

// Adds up the angles that the edges cover as seen from `point`, which needs no ray.
fn turns_around(point: Point, polygon: Polygon) -> Int {
  var angle = 0.0
  for i, from in polygon {
    to = polygon[(i + 1) % polygon.size]
    (ax, ay) = (F64(from.x - point.x), F64(from.y - point.y))
    (bx, by) = (F64(to.x - point.x), F64(to.y - point.y))
    angle += (ax * by - ay * bx).atan2(ax * bx + ay * by)
  }

  (angle / tau).round().to_int() else panic("the angle is finite")
}

// Tries a thousand places along the segment.
fn distance_by_walking(point: Point, from: Point, to: Point) -> F64 {
  var least = F64.infinity()
  for place in 0..=1000 {
    x = F64(from.x - point.x) + F64(to.x - from.x) * F64(place) / 1000.0
    y = F64(from.y - point.y) + F64(to.y - from.y) * F64(place) / 1000.0
    least = min(least, (x * x + y * y).sqrt())
  }

  least
}

test "a point is inside if the border goes round it on balance, in either direction" (
  a: Spot,
  b: Spot,
  c: Spot,
  more: List<Spot>,
  laps: Laps,
) {
  lap = [a.point(), b.point(), c.point()] + more.map(spot => spot.point())
  polygon: Polygon = List.filled_by(laps * lap.size, i => lap[i % lap.size])
  for x in -7..=7 {
    for y in -7..=7 {
      point = at_mm(x, y)
      is_on_border = polygon.has(point) or is_on_edge(point, polygon)
      if is_on_border {
        expect is_near_border(point, polygon, 1)
      } else {
        expect is_inside(point, polygon) == (turns_around(point, polygon) != 0)
      }
    }
  }
}

test "an island is a hole only if it's traced the opposite way" {
  shore: Polygon = [at_mm(0, 0), at_mm(9, 0), at_mm(9, 9), at_mm(0, 9), at_mm(0, 0)]
  island: Polygon = [at_mm(3, 3), at_mm(6, 3), at_mm(6, 6), at_mm(3, 6), at_mm(3, 3)]
  expect not is_inside(at_mm(4, 5), shore + island.reversed())
  expect is_inside(at_mm(7, 5), shore + island.reversed())
  expect is_inside(at_mm(4, 5), shore + island)
}

fn is_on_edge(point: Point, polygon: Polygon) -> Bool {
  for i, from in polygon {
    to = polygon[(i + 1) % polygon.size]
    (ax, ay, bx, by) = (from.x - point.x, from.y - point.y, to.x - point.x, to.y - point.y)
    if ax * by == ay * bx and ax * bx + ay * by < 0 { return true }
  }

  false
}

test "nearness to a segment agrees with walking along it" (
  spot: Spot,
  from: Spot,
  to: Spot,
  reach: Reach,
) {
  walked = distance_by_walking(spot.point(), from.point(), to.point())
  if is_near_segment(spot.point(), from.point(), to.point(), reach) {
    expect walked < F64(reach) + 0.001
  } else {
    expect walked > F64(reach) - 0.000001
  }
}

test "exactly the distance away isn't near" {
  expect not is_closer(at_mm(0, 0), at_mm(3, 4), 5) and is_closer(at_mm(0, 0), at_mm(3, 4), 6)
  expect not is_near_segment(at_mm(1, 7), at_mm(0, 0), at_mm(8, 6), 5)
  expect is_near_segment(at_mm(1, 6), at_mm(0, 0), at_mm(8, 6), 5)
}

test "the largest coordinates don't overflow" {
  far = max_length
  triangle: Polygon = [at_mm(-far, -far), at_mm(far, -far), at_mm(far, far)]
  expect is_inside(at_mm(1, 0), triangle) and not is_inside(at_mm(0, 1), triangle)
  expect not is_near_border(at_mm(-far, far), triangle, far)
  expect is_near_border(at_mm(0, 1), triangle, 1)
  expect Bounds.around(triangle) == Bounds { low: at_mm(-far, -far), high: at_mm(far, far) }
}
