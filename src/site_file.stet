// Reads a site from JSON. README.md describes the format.
import json { Json }
import ./geometry { Coordinate, Point }
import ./metres { Metres }
import ./site { Exclusion, Kind, Shape, Site }

pub data Invalid { message: Text }

// This covers every map projection, and an F64 this large is still exact to well under 0.01 mm.
type Ordinate = F64 where -1.0e9 <= it <= 1.0e9, "must be between -1e9 and 1e9"
type Position = (Ordinate, Ordinate)
type Corners = List<Position> where it.size >= 3, "needs at least 3 points"
type Waypoints = List<Position> where it.size >= 2, "needs at least 2 points"

data SiteFile { outline: Corners, exclusions: List<ExclusionEntry> = [] }
data ExclusionEntry { kind: Kind?, polygon: Corners?, circle: Circle?, path: PathEntry? }
data Circle { centre: Position, radius: Metres }
data PathEntry { points: Waypoints, width: Metres }

SiteFile is Json

pub fn parse(source: [u8]) -> Site {
  file = json.decode_strict<SiteFile>(source) catch e { fail Invalid { message: "{e}" } }
  origin = to_millimetres(file.outline[0])
  outline = to_points(file.outline, origin)
  var exclusions = List<Exclusion>()
  for index, entry in file.exclusions {
    shape = entry.shape(origin) else fail Invalid {
      message: "\"exclusions[{index}]\": needs exactly one of polygon, circle and path",
    }

    kind: Kind = entry.kind else if shape is :path(_, _) { :path } else { :other }
    exclusions.push(Exclusion { kind, shape })
  }

  Site { origin, outline, exclusions }
}

fn ExclusionEntry.shape(self, origin: (Int, Int)) -> Shape? {
  match (@polygon, @circle, @path) {
    (some(corners), none, none) => Shape.polygon(to_points(corners, origin))
    (none, some(circle), none) =>
      Shape.circle(to_point(circle.centre, origin), metres.to_length(circle.radius))
    (none, none, some(path)) =>
      Shape.path(to_points(path.points, origin), metres.to_length(path.width).ceil_div(2))
    else => none
  }
}

fn to_millimetres(position: Position) -> (Int, Int) {
  x = (position.0 * 1000.0).round().to_int() else panic("an Ordinate is in range")
  y = (position.1 * 1000.0).round().to_int() else panic("an Ordinate is in range")
  (x, y)
}

fn to_point(position: Position, origin: (Int, Int)) -> Point {
  (x, y) = to_millimetres(position)
  (some(east), some(north)) = (Coordinate.of(x - origin.0), Coordinate.of(y - origin.1))
    else fail Invalid {
      message: "[{position.0}, {position.1}] is over 1,000 km from the outline's first point",
    }

  Point { x: east, y: north }
}

fn to_points(positions: [Position], origin: (Int, Int)) -> List<Point> {
  positions.map(position => to_point(position, origin))
}
