// Reads a site from JSON. README.md describes the format.
import json { Json }
import ./geometry { Coordinate, Point }
import ./metres { Metres }
import ./site { Exclusion, Kind, Shape, Site }

pub data Invalid { message: Text }

// This covers every map projection, and an F64 this large is still exact to well under 0.01 mm.
type Ordinate = F64 where -1.0e9 <= it <= 1.0e9, "must be between -1e9 and 1e9"
type Position = (Ordinate, Ordinate)
type Corners = List<Position> where it.size >= 3, "needs at least 3 points"
type Waypoints = List<Position> where it.size >= 2, "needs at least 2 points"

data SiteFile { outline: Corners, exclusions: List<ExclusionEntry> = [] }
data ExclusionEntry { kind: Kind?, polygon: Corners?, circle: Circle?, path: PathEntry? }
data Circle { centre: Position, radius: Metres }
data PathEntry { points: Waypoints, width: Metres }

SiteFile is Json

// Whether a number of millimetres is a nearest one to a number of metres.
spec fn is_rounded(millimetres: Int, metres: Ordinate) -> Bool {
  millimetres.abs() <= 1_000_000_000_000 and (F64(millimetres) - metres * 1000.0).abs() <= 0.501
}

// Whether `point`, which is measured from `origin`, is where the user put `position`.
spec fn is_at(point: Point, origin: (Int, Int), position: Position) -> Bool {
  is_rounded(origin.0 + point.x, position.0) and is_rounded(origin.1 + point.y, position.1)
}

spec fn are_at(points: [Point], origin: (Int, Int), positions: [Position]) -> Bool {
  points.size == positions.size and every i, point in points { is_at(point, origin, positions[i]) }
}

// A path is never narrower than the user's, and at most 1 mm wider.
spec fn ExclusionEntry.describes(self, shape: Shape, origin: (Int, Int)) -> Bool {
  match (shape, @polygon, @circle, @path) {
    (:polygon(points), some(corners), none, none) => are_at(points, origin, corners)
    (:circle(centre, radius), none, some(circle), none) =>
      is_at(centre, origin, circle.centre) and radius == circle.radius.units
    (:path(route, half_width), none, none, some(path)) =>
      are_at(route, origin, path.points) and 0 <= 2 * half_width - path.width.units <= 1
    else => false
  }
}

spec fn SiteFile.describes(self, site: Site) -> Bool {
  are_at(site.outline, site.origin, @outline)
    and site.exclusions.size == @exclusions.size
    and every i, entry in @exclusions { entry.describes(site.exclusions[i].shape, site.origin) }
}

pub fn parse(source: [u8]) -> Site {
  claim if succeeds { json.decode_strict<SiteFile>(source).describes(result) }

  file = json.decode_strict<SiteFile>(source) catch e { fail Invalid { message: "{e}" } }
  file.site()
}

fn SiteFile.site(self) -> Site {
  claim if succeeds { @describes(result) }

  origin = to_millimetres(@outline[0])
  outline = to_points(@outline, origin)
  var exclusions = List<Exclusion>()
  for index, entry in @exclusions {
    shape = entry.shape(origin) else fail Invalid {
      message: "\"exclusions[{index}]\": needs exactly one of polygon, circle and path",
    }

    kind: Kind = entry.kind else if shape is :path(_, _) { :path } else { :other }
    exclusions.push(Exclusion(kind, shape))
  }

  Site { origin, outline, exclusions }
}

fn ExclusionEntry.shape(self, origin: (Int, Int)) -> Shape? {
  claim if succeeds and result is some(shape) { @describes(shape, origin) }

  match (@polygon, @circle, @path) {
    (some(corners), none, none) => Shape.polygon(to_points(corners, origin))
    (none, some(circle), none) =>
      Shape.circle(to_point(circle.centre, origin), metres.to_length(circle.radius))
    (none, none, some(path)) =>
      Shape.path(to_points(path.points, origin), metres.to_length(path.width).ceil_div(2))
    else => none
  }
}

fn to_millimetres(position: Position) -> (Int, Int) {
  claim is_rounded(result.0, position.0) and is_rounded(result.1, position.1)

  x = (position.0 * 1000.0).round().to_int() else panic("an Ordinate is in range")
  y = (position.1 * 1000.0).round().to_int() else panic("an Ordinate is in range")
  (x, y)
}

fn to_point(position: Position, origin: (Int, Int)) -> Point {
  claim if succeeds { is_at(result, origin, position) }

  (x, y) = to_millimetres(position)
  (some(east), some(north)) = (Coordinate.of(x - origin.0), Coordinate.of(y - origin.1))
    else fail Invalid {
      message: "[{position.0}, {position.1}] is over 1,000 km from the outline's first point",
    }

  Point { x: east, y: north }
}

fn to_points(positions: [Position], origin: (Int, Int)) -> List<Point> {
  claim if succeeds { are_at(result, origin, positions) }

  positions.map(position => to_point(position, origin))
}
