import math { tau }

const garden = `
  {
    "outline": [[100, 200], [140, 200], [140, 220], [120, 220], [120, 240], [100, 240]],
    "exclusions": [
      {"kind": "pond", "circle": {"centre": [110, 230], "radius": 4}},
      {"polygon": [[130, 210], [135, 210], [135, 215], [130, 215]]},
      {"path": {"points": [[90, 205], [110, 205], [110, 215]], "width": 2}}
    ]
  }
  `

fn allows(x: F64, y: F64) -> Bool {
  site = parse(garden)
  site.allows(to_point((x, y), site.origin))
}

fn problem(source: Str) -> Text {
  _ = parse(source) catch e { return e.message }
  "no problem"
}

fn problem_with(exclusion: Str) -> Text {
  problem(`{"outline": [[0, 0], [9, 0], [0, 9]], "exclusions": [` + exclusion + "]}")
}

test "the outline keeps trunks in, and off its border" {
  expect allows(125.0, 219.999) and allows(139.999, 201.0) and allows(100.001, 220.0)
  expect not allows(125.0, 220.0) and not allows(140.0, 201.0) and not allows(100.0, 220.0)
  expect not allows(130.0, 230.0) and not allows(99.0, 220.0)
}

test "each shape keeps trunks out, and off its border" {
  expect not allows(110.0, 230.0) and not allows(114.0, 230.0) and allows(114.001, 230.0)
  expect not allows(132.0, 212.0) and not allows(135.0, 212.0) and allows(135.001, 212.0)
  expect not allows(105.0, 205.0) and not allows(105.0, 206.0) and allows(105.0, 206.001)
  expect not allows(111.0, 210.0) and allows(111.001, 210.0)
}

test "a path has round ends, and isn't closed into a loop" {
  expect not allows(110.0, 216.0) and allows(110.9, 215.9) and allows(104.0, 212.0)
}

test "a path is drawn as a path unless it says otherwise" {
  expect parse(garden).exclusions.map(exclusion => exclusion.kind) == [:pond, :other, :path]
}

test "map coordinates are rounded to the millimetre" {
  site = parse(`{"outline": [[512345.6784, 9876543.2], [512445, 9876543.2], [512400, 9876600]]}`)
  expect site.origin == (512_345_678, 9_876_543_200)
  expect site.outline[1] == Point { x: 99_322, y: 0 }
}

test "a mistake is named" {
  expect problem(`{"outline": [[0, 0], [1, 1]]}`) == `"outline": needs at least 3 points`
  expect problem(`{"outline": [[0, 0], [1, 1], [0, 1]], "exclusion": []}`)
    == `line 1: exclusion isn't allowed here. Did you mean exclusions?`
  expect problem(`{"outline": [[0, 0], [1, 1], [1e300, 1]]}`)
    == `"outline[2][0]": must be between -1e9 and 1e9`
  expect problem(`{"outline": [[0, 0], [1, 1], ["NaN", 1]]}`)
    == `"outline[2][0]": must be between -1e9 and 1e9`
  expect problem(`{"outline": [[0, 0], [1, 1], [2000000, 1]]}`)
    == "[2000000, 1] is over 1,000 km from the outline's first point"
  expect problem_with(`{"circle": {"centre": [1, 1], "radius": 0}}`)
    == `"exclusions[0].circle.radius": must be 0.001 to 1000000`
  expect problem_with(`{"circle": {"centre": [1, 1], "radius": 1.23456}}`)
    == `"exclusions[0].circle.radius": must have at most 3 digits after the point`
  expect problem_with(`{"path": {"points": [[1, 1]], "width": 1}}`)
    == `"exclusions[0].path.points": needs at least 2 points`
}

test "an exclusion has exactly one shape" {
  two = `{"circle": {"centre": [1, 1], "radius": 1}, "polygon": [[0, 0], [1, 0], [0, 1]]}`
  expect problem_with(each(`{"kind": "pond"}`, two))
    == `"exclusions[0]": needs exactly one of polygon, circle and path`
}

test "a damaged file is read or refused, and never panics" (position: u16, new_byte: u8?) {
  var source = copy garden.bytes
  index = Int(position) % source.size
  if new_byte is some(byte) { source[index] = byte } else { source.truncate(index) }
  site = parse(source) catch _ { return }
  _ = site.allows(Point { x: 5000, y: 5000 })
}

// The rest of this file checks that the margin makes up for rounding. Its sites are a few
// millimetres across and are written to a tenth of one, so most of their points are close to a
// rounded border.
type Tenths = Int where -80 <= it <= 80
type Width = Int where 1 <= it <= 7
type TenthsOfMillimetres = Decimal(4)
data Spot { x: Tenths, y: Tenths }
data FourSpots { a: Spot, b: Spot, c: Spot, d: Spot }

// These sites are centred here, in millimetres, as if they were on a map.
const east = -512_345_678
const north = 9_876_543_210

fn FourSpots.list(self) -> List<Spot> { [@a, @b, @c, @d] }

fn Spot.json(self) -> Text {
  "[{TenthsOfMillimetres.units(10 * east + @x)}, {TenthsOfMillimetres.units(10 * north + @y)}]"
}

fn json_list(spots: [Spot]) -> Text { "[" + spots.map(spot => spot.json()).join(", ") + "]" }

fn wide_site_with(exclusion: Str) -> Site {
  outline = "[[-512350.0004, 9876540.0006], [-512340, 9876540], [-512345, 9876550]]"
  parse(`{"outline": ` + outline + `, "exclusions": [` + exclusion + "]}")
}

// In millimetres. It tries 200 places on each segment, so it's at most 0.06 too large.
fn distance_to_line(x: Int, y: Int, spots: [Spot]) -> F64 {
  var least = F64.infinity()
  for i in 1..spots.size {
    (from, to) = (spots[i - 1], spots[i])
    for place in 0..=200 {
      dx = 200 * (from.x - 10 * x) + place * (to.x - from.x)
      dy = 200 * (from.y - 10 * y) + place * (to.y - from.y)
      least = min(least, F64(dx * dx + dy * dy))
    }
  }

  least.sqrt() / 2000.0
}

// The distance to the border, which is negative outside. The angles of the edges tell which it is.
fn depth_in(x: Int, y: Int, corners: [Spot]) -> F64 {
  ring = corners + [corners[0]]
  var angle = 0.0
  for i in 1..ring.size {
    (ax, ay) = (ring[i - 1].x - 10 * x, ring[i - 1].y - 10 * y)
    (bx, by) = (ring[i].x - 10 * x, ring[i].y - 10 * y)
    angle += F64(ax * by - ay * bx).atan2(F64(ax * bx + ay * by))
  }

  is_inside = (angle / tau).round().abs() == 1.0
  distance_to_line(x, y, ring) * if is_inside { 1.0 } else { -1.0 }
}

// `clearance` is how far a position is into the open ground that the user described. Rounding moves
// a border by up to 0.71 mm and widens a path by up to 0.5 mm on each side, and the margin is 1 mm.
fn expect_to_follow(site: Site, clearance: fn(Int, Int) -> F64) {
  for x in -10..=10 {
    for y in -10..=10 {
      if site.allows(Point { x: east + x - site.origin.0, y: north + y - site.origin.1 }) {
        expect clearance(x, y) > 0.29
      } else {
        expect clearance(x, y) < 2.3
      }
    }
  }
}

test "open ground is inside the outline as it was written" (corners: FourSpots) {
  site = parse(`{"outline": ` + json_list(corners.list()) + "}")
  expect_to_follow(site, (x, y) => depth_in(x, y, corners.list()))
}

test "open ground is outside a polygon as it was written" (corners: FourSpots) {
  site = wide_site_with(`{"polygon": ` + json_list(corners.list()) + "}")
  expect_to_follow(site, (x, y) => -depth_in(x, y, corners.list()))
}

test "open ground is outside a circle as it was written" (centre: Spot, radius: Width) {
  site =
    wide_site_with(`{"circle": {"centre": ` + centre.json() + `, "radius": ` + "0.00{radius}}}")
  expect_to_follow(site, (x, y) => distance_to_line(x, y, [centre, centre]) - F64(radius))
}

test "open ground is off a path as it was written" (route: FourSpots, width: Width) {
  points = json_list(route.list())
  site = wide_site_with(`{"path": {"points": ` + points + `, "width": ` + "0.00{width}}}")
  expect_to_follow(site, (x, y) => distance_to_line(x, y, route.list()) - F64(width) / 2.0)
}
