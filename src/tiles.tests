import ./site { Exclusion, Shape }

type Small = Int where -12 <= it <= 12
type Reach = Int where 1 <= it <= 20
data Spot { x: Small, y: Small }
data Triangle { a: Spot, b: Spot, c: Spot }
type Obstacle = polygon(Triangle) | circle(Spot, Reach) | path(Triangle, Reach)

fn Spot.point(self) -> Point { Point { x: @x, y: @y } }
fn Triangle.points(self) -> List<Point> { [@a.point(), @b.point(), @c.point()] }

fn Obstacle.exclusion(self) -> Exclusion {
  shape: Shape = match self {
    :polygon(corners) => :polygon(corners.points())
    :circle(centre, radius) => :circle(centre.point(), radius)
    :path(route, half_width) => :path(route.points(), half_width)
  }

  Exclusion(:other, shape)
}

fn Bounds.has(self, point: Point) -> Bool {
  @low.x <= point.x <= @high.x and @low.y <= point.y <= @high.y
}

test "each point of open ground is in exactly one tile" (
  outline: Triangle,
  first: Obstacle?,
  second: Obstacle?,
) {
  exclusions = [first, second].filter_map(drawn => drawn.map(obstacle => obstacle.exclusion()))
  site = Site { outline: outline.points(), exclusions }
  tiles = cover(site)
  for x in -12..=12 {
    for y in -12..=12 {
      point = Point { x, y }
      if site.allows(point) { expect tiles.count(tile => tile.has(point)) == 1 }
    }
  }
}

test "a tile with open ground isn't dropped" (obstacle: Obstacle, a: Spot, b: Spot) {
  outline: geometry.Polygon = [
    Point { x: -30, y: -9 },
    Point { x: 30, y: -9 },
    Point { x: 0, y: 15 },
  ]
  site = Site { outline, exclusions: [obstacle.exclusion()] }
  tile = Bounds.around([a.point(), b.point(), b.point()])
  if not is_closed(tile, site) { return }
  for x in tile.low.x..=tile.high.x {
    for y in tile.low.y..=tile.high.y { expect not site.allows(Point { x, y }) }
  }
}

test "a compact site is one tile" {
  outline: geometry.Polygon = [
    Point { x: 0, y: 0 },
    Point { x: 90_000, y: 0 },
    Point { x: 0, y: 50_000 },
  ]
  expect cover(Site { outline }) == [Bounds.around(outline)]
}

test "the search ends on the longest site with no open ground" {
  far = geometry.max_length
  (start, end) = (Point { x: -far, y: -far }, Point { x: far, y: far })
  expect cover(Site { outline: [start, end, end] }).size < 2 * enough_tiles
}
