// The ground that may be planted.
import ./geometry { Bounds, Coordinate, Length, Point, Polygon }

pub type Route = List<Point> where it.size >= 2

pub type Shape =
  | polygon(Polygon)
  | circle(centre: Point, radius: Length)
  | path(route: Route, half_width: Length)

pub type Kind = pond | path | building | other

// `kind` only chooses how the area is drawn. The shape lies within `reach` of `bounds`, so most
// points can be tested without visiting its edges.
pub type Exclusion {
  pub readonly kind: Kind,
  pub readonly shape: Shape,
  bounds: Bounds,
  reach: Length,
}
  claim every point: Point {
    if @bounds.is_far_from(point, @reach) { @shape.is_clear_of(point) }
  }

pub fn Exclusion.new(kind: Kind, take shape: Shape) -> Exclusion {
  claim result.kind == kind and result.shape == old shape

  (bounds, reach) = shape.extent()
  Exclusion { kind, shape, bounds, reach }
}

fn Exclusion.may_cover(self, point: Point) -> Bool { not @bounds.is_far_from(point, @reach) }

// Points are measured from `origin`, which is in the user's own coordinates, in millimetres.
pub data Site { origin: (Int, Int) = (0, 0), outline: Polygon, exclusions: List<Exclusion> = [] }

// Both coordinates, as the user counts them, are whole multiples of `round_step`.
pub spec fn Site.is_round(self, point: Point, round_step: Length) -> Bool {
  (@origin.0 + point.x) % round_step == 0 and (@origin.1 + point.y) % round_step == 0
}

// The nearest point whose coordinates, as the user counts them, are whole multiples of
// `round_step`. It's none if that's beyond any site.
pub fn Site.round(self, point: Point, round_step: Length) -> Point? {
  claim if result is some(rounded) { @is_round(rounded, round_step) }

  // A point that's already round stays put, as every point does at a step of 1 mm.
  claim if @is_round(point, round_step) { result == point }

  Point {
    x: try Coordinate.of(nearest_multiple(@origin.0 + point.x, round_step) - @origin.0),
    y: try Coordinate.of(nearest_multiple(@origin.1 + point.y, round_step) - @origin.1),
  }
}

fn nearest_multiple(number: Int, unit: Length) -> Int {
  claim result % unit == 0 and 2 * (result - number).abs() <= unit

  (number - unit / 2).round_up(unit)
}

// Reading a point rounds it by up to 0.71 mm. Staying this far from every border keeps a trunk on
// the right side of the border that the user gave, and not just of the rounded one.
const margin = 1

// Outside the shape, and at least 1 mm from it. The specs here don't name `margin`, so that a
// change to it has to answer to them.
pub spec fn Shape.is_clear_of(self, point: Point) -> Bool {
  match self {
    :polygon(polygon) =>
      not geometry.encloses(polygon, point) and not geometry.border_comes_within(point, polygon, 1)
    :circle(centre, radius) => geometry.are_apart(point, centre, radius + 1)
    :path(route, half_width) => not geometry.line_comes_within(point, route, half_width + 1)
  }
}

// Inside the outline, outside every exclusion, and at least 1 mm from all of their borders.
pub spec fn Site.is_open_at(self, point: Point) -> Bool {
  geometry.encloses(@outline, point)
    and not geometry.border_comes_within(point, @outline, 1)
    and every exclusion in @exclusions { exclusion.shape.is_clear_of(point) }
}

// A rectangle, and how far beyond it the shape and its margin can reach.
fn Shape.extent(self) -> (Bounds, Length) {
  claim every point: Point {
    if result.0.is_far_from(point, result.1) { @is_clear_of(point) }
  }

  match self {
    :polygon(polygon) => {
      prove every point: Point {
        if Bounds.around(polygon).is_far_from(point, margin) { @is_clear_of(point) }
      } by {
        geometry.far_from_the_bounds(point, polygon, margin)
        geometry.beyond_the_corners_is_outside(polygon, point)
      }

      (Bounds.around(polygon), margin)
    }
    :circle(centre, radius) => (Bounds { low: centre, high: centre }, radius + margin)
    :path(route, half_width) => {
      reach: Length = half_width + margin
      prove every point: Point {
        if Bounds.around(route).is_far_from(point, reach) { @is_clear_of(point) }
      } by {
        geometry.far_from_the_bounds(point, route, reach)
      }

      (Bounds.around(route), reach)
    }
  }
}

// Includes the margin.
pub fn Shape.covers(self, point: Point) -> Bool {
  claim result == not @is_clear_of(point)

  match self {
    :polygon(polygon) =>
      geometry.is_inside(point, polygon) or geometry.is_near_border(point, polygon, margin)
    :circle(centre, radius) => geometry.is_closer(point, centre, radius + margin)
    :path(route, half_width) => geometry.is_near_line(point, route, half_width + margin)
  }
}

pub fn Site.allows(self, point: Point) -> Bool {
  claim result == @is_open_at(point)

  geometry.is_inside(point, @outline)
    and not geometry.is_near_border(point, @outline, margin)
    and not @exclusions.any(
      exclusion => exclusion.may_cover(point) and exclusion.shape.covers(point)
    )
}

fn Shape.covers_all_around(self, point: Point, reach: Length) -> Bool {
  match self {
    :polygon(polygon) =>
      geometry.is_inside(point, polygon) and not geometry.is_near_border(point, polygon, reach)
    :circle(centre, radius) => radius > reach and geometry.is_closer(point, centre, radius - reach)
    :path(route, half_width) =>
      half_width > reach and geometry.is_near_line(point, route, half_width - reach)
  }
}

// If this is true, there's no open ground within `reach`. It's false where it would take two shapes
// to show that.
pub fn Site.is_closed_around(self, point: Point, reach: Length) -> Bool {
  not (geometry.is_inside(point, @outline) or geometry.is_near_border(point, @outline, reach))
    or @exclusions.any(
      exclusion => exclusion.may_cover(point) and exclusion.shape.covers_all_around(point, reach)
    )
}
