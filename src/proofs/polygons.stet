// `encloses` counts crossings just as the code does, so the two could share a mistake, most likely
// where a ray meets a corner. These say what "inside" has to mean, without mentioning a ray.
part of geometry

// A point that's beyond all of the corners, in any of the four directions, is outside.
pub proof fn beyond_the_corners_is_outside(polygon: Polygon, point: Point) {
  require (every corner in polygon { corner.x < point.x })
    or (every corner in polygon { corner.x > point.x })
    or (every corner in polygon { corner.y < point.y })
    or (every corner in polygon { corner.y > point.y })
  claim not encloses(polygon, point)

  if every corner in polygon { corner.x > point.x } {
    crossings_from_the_west(polygon, point, polygon.size)
  } else {
    no_crossings(polygon, point, polygon.size)
  }
}

// There's no way in or out that doesn't meet the border.
pub proof fn neighbours_are_on_the_same_side(polygon: Polygon, a: Point, b: Point) {
  require (a.x - b.x).abs() + (a.y - b.y).abs() == 1
  require not border_comes_within(a, polygon, 1), not border_comes_within(b, polygon, 1)
  claim encloses(polygon, a) == encloses(polygon, b)

  if a.x < b.x or a.y < b.y {
    crossings_after_a_nudge(polygon, a, b, polygon.size)
  } else {
    crossings_after_a_nudge(polygon, b, a, polygon.size)
  }
}

// Tracing a border a second time doesn't change what's inside it.
pub proof fn a_second_lap_changes_nothing(once: Polygon, twice: Polygon, point: Point) {
  require twice == once + once
  claim encloses(twice, point) == encloses(once, point)

  crossings_on_each_lap(once, twice, point, once.size)
}

proof fn crossings_on_each_lap(once: Polygon, twice: Polygon, point: Point, edges: Int) {
  require twice == once + once, 0 <= edges <= once.size
  claim crossings(point, twice, edges) == crossings(point, once, edges)
  claim crossings(point, twice, once.size + edges)
    == crossings(point, twice, once.size) + crossings(point, once, edges)

  if edges > 0 { crossings_on_each_lap(once, twice, point, edges - 1) }
}

spec fn one_if(condition: Bool) -> Int {
  if condition { 1 } else { 0 }
}

proof fn crossing_is_between_the_ends(point: Point, from: Point, to: Point) {
  claim if from.x < point.x and to.x < point.x { not passes_east_of(point, from, to) }
  claim if from.x > point.x and to.x > point.x {
    passes_east_of(point, from, to) == ((from.y > point.y) != (to.y > point.y))
  }
}

proof fn no_crossings(polygon: Polygon, point: Point, edges: Int) {
  require 0 <= edges <= polygon.size
  require (every corner in polygon { corner.x < point.x })
    or (every corner in polygon { corner.y < point.y })
    or (every corner in polygon { corner.y > point.y })
  claim crossings(point, polygon, edges) == 0

  if edges > 0 { no_crossings(polygon, point, edges - 1) }
}

// Each crossing takes the border to the other side of the row, and it ends where it began.
proof fn crossings_from_the_west(polygon: Polygon, point: Point, edges: Int) {
  require 0 <= edges <= polygon.size, every corner in polygon { corner.x > point.x }
  claim crossings(point, polygon, edges)
    == one_if(corner_before(polygon, edges).y > point.y)
      - one_if(corner_before(polygon, 0).y > point.y)

  if edges > 0 {
    crossings_from_the_west(polygon, point, edges - 1)
    crossing_is_between_the_ends(point, corner_before(polygon, edges - 1), polygon[edges - 1])
  }
}

// A move of 1 mm, east or north.
spec fn is_nudge(a: Point, b: Point) -> Bool {
  (b.x == a.x + 1 and b.y == a.y) or (b.x == a.x and b.y == a.y + 1)
}

// Whether the ray passes over the corner as its start moves from `a` to `b`.
spec fn is_swept(corner: Point, a: Point, b: Point) -> Bool {
  corner.x > a.x and a.y < corner.y <= b.y
}

// A swept corner changes the count for both of its edges, so the changes cancel around the polygon.
proof fn crossings_after_a_nudge(polygon: Polygon, a: Point, b: Point, edges: Int) {
  require 0 <= edges <= polygon.size, is_nudge(a, b)
  require not border_comes_within(a, polygon, 1), not border_comes_within(b, polygon, 1)
  claim crossings(a, polygon, edges) - crossings(b, polygon, edges)
    == one_if(is_swept(corner_before(polygon, edges), a, b))
      - one_if(is_swept(corner_before(polygon, 0), a, b))

  if edges > 0 {
    crossings_after_a_nudge(polygon, a, b, edges - 1)
    edge_after_a_nudge(a, b, corner_before(polygon, edges - 1), polygon[edges - 1])
  }
}

proof fn edge_after_a_nudge(a: Point, b: Point, from: Point, to: Point) {
  require is_nudge(a, b)
  require not segment_comes_within(a, from, to, 1), not segment_comes_within(b, from, to, 1)
  claim crossing(a, from, to) - crossing(b, from, to)
    == one_if(is_swept(to, a, b)) - one_if(is_swept(from, a, b))

  // An edge that spans the nudge is on one side of all of it. Otherwise only an end can be swept.
  (south, north) = if from.y <= to.y { (from, to) } else { (to, from) }
  either_way_round(a, to, from, 1)
  passes_on_the_left(a, from, to)
  if south.y <= a.y < north.y {
    nudge_stays_on_one_side(a, b, south, north)
    if north.y == b.y { side_at_an_end(b, south, north) }
  } else if south.y == b.y and north.y == b.y and (from.x > b.x) != (to.x > b.x) {
    // A level edge with just one end swept would pass through `b`.
    far_along_the_column(b, from, to)
  }
}

spec fn leftness(point: Point, from: Point, to: Point) -> Int {
  (to.x - from.x) * (point.y - from.y) - (to.y - from.y) * (point.x - from.x)
}

proof fn passes_on_the_left(point: Point, from: Point, to: Point) {
  claim passes_east_of(point, from, to)
    == ((from.y <= point.y < to.y and leftness(point, from, to) > 0)
      or (to.y <= point.y < from.y and leftness(point, to, from) > 0))
}

proof fn side_at_an_end(point: Point, south: Point, north: Point) {
  require south.y < north.y
  claim if point.y == south.y { (leftness(point, south, north) > 0) == (south.x > point.x) }
  claim if point.y == north.y { (leftness(point, south, north) > 0) == (north.x > point.x) }
}

proof fn nudge_stays_on_one_side(a: Point, b: Point, south: Point, north: Point) {
  require is_nudge(a, b), south.y <= a.y < north.y
  require not segment_comes_within(a, south, north, 1), not segment_comes_within(b, south, north, 1)
  claim (leftness(a, south, north) > 0) == (leftness(b, south, north) > 0)

  // A nudge changes `leftness` by the edge's height or width, and it's at least that far from 0.
  far_along_the_row(a, south, north)
  if a.y != b.y and min(south.x, north.x) <= a.x <= max(south.x, north.x) {
    far_along_the_column(a, south, north)
  }
}

proof fn far_along_the_row(point: Point, south: Point, north: Point) {
  require south.y <= point.y <= north.y, not segment_comes_within(point, south, north, 1)
  claim leftness(point, south, north).abs() >= north.y - south.y

  share = Share { part: point.y - south.y, whole: north.y - south.y }
  prove offset_at(point.y, south.y, north.y, share) == 0
  prove offset_at(point.x, south.x, north.x, share) == leftness(point, south, north)
}

proof fn far_along_the_column(point: Point, from: Point, to: Point) {
  require min(from.x, to.x) <= point.x <= max(from.x, to.x)
  require not segment_comes_within(point, from, to, 1)
  claim leftness(point, from, to).abs() >= (to.x - from.x).abs()

  share = Share { part: (point.x - from.x).abs(), whole: (to.x - from.x).abs() }
  prove offset_at(point.x, from.x, to.x, share) == 0
  prove offset_at(point.y, from.y, to.y, share).abs() == leftness(point, from, to).abs()
  prove not is_near_at(point, from, to, share, 1)
}
