// Points, sites, species and styles for the tests of single modules.
import colors
import ./geometry { Coordinate, Length, Point, Polygon }
import ./site { Site }
import ./species { Density, Species }
import ./style { Style }

// In metres.
pub fn at(x: Int, y: Int) -> Point { at_mm(1000 * x, 1000 * y) }

pub fn at_mm(x: Coordinate, y: Coordinate) -> Point { Point { x, y } }

// In millimetres. It uses none of geometry.stet's code, so that it can check it.
pub fn distance(a: Point, b: Point) -> F64 { F64(a.x - b.x).hypot(F64(a.y - b.y)) }

// The point that's so many millimetres along a line from the origin, and so many to the left of it.
pub fn turned(degrees: F64, along: Int, across: Int) -> Point {
  angle = degrees.to_radians()
  x = F64(along) * angle.cos() - F64(across) * angle.sin()
  y = F64(along) * angle.sin() + F64(across) * angle.cos()
  at_mm(
    x.round().to_int() else panic("a site is small"),
    y.round().to_int() else panic("a site is small"),
  )
}

// How many millimetres the point is along that line.
pub fn distance_along(degrees: F64, point: Point) -> F64 {
  F64(point.x) * degrees.to_radians().cos() + F64(point.y) * degrees.to_radians().sin()
}

// In metres, with a corner at the origin.
pub fn rectangle(width: Int, height: Int) -> Polygon {
  [at(0, 0), at(width, 0), at(width, height), at(0, height)]
}

// That rectangle, with no exclusions.
pub fn open_site(width: Int, height: Int) -> Site { Site { outline: rectangle(width, height) } }

// The spacing is in millimetres.
pub fn tree(spacing: Length, density: Density = 100.0) -> Species {
  Species { name: "Tree", spacing, density, crown: spacing, color: colors.rgb(0, 0, 0) }
}

// What the command uses if it's given only a seed.
pub fn default_style(seed: Int) -> Style {
  Style { seed, clumping: 0.7, patch_size: none, clump_size: none }
}
