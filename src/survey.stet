// Points all over the open ground, each of which stands for an equal piece of it.
import random
import ./geometry { Bounds, Length, Point }
import ./site { Site }

// `pitch` is about how far apart the points are, eastward and northward. `area_per_point` is in
// square millimetres.
pub data Survey { points: List<Point>, pitch: (Int, Int), area_per_point: F64 }

// Tries at least `samples` points in rows, which are shared among the tiles that cover the open
// ground. It misses any strip that lies between two rows, so it can't say where to plant. It's only
// for dealing patches equally, where there's no order.
pub fn Survey.in_rows(site: Site, ground: [Bounds], samples: Int) -> Survey {
  by_cells(site, ground, samples, cell => {
    // Each tile's points are shifted by their own thousandths of a cell. Otherwise their rows could
    // line up with a straight strip, and count some stretches of it twice as much as others.
    (east, north) = ((500 + 757 * cell.index) % 1000, (500 + 571 * cell.index) % 1000)
    tile = ground[cell.index]
    Point {
      x: tile.low.x + tile.width() * (1000 * cell.column + east) / (1000 * cell.divisions),
      y: tile.low.y + tile.height() * (1000 * cell.row + north) / (1000 * cell.divisions),
    }
  })
}

// An order's survey. It tries a random point in each cell, so that ground of any shape gets points
// by its area. Each is moved to the nearest multiples of `round_step`, so a coarse one has several
// in the same place.
pub fn Survey.scattered(
  site: Site,
  ground: [Bounds],
  samples: Int,
  round_step: Length,
  edit rng: random.Rng,
) -> Survey {
  by_cells(site, ground, samples, cell => {
    tile = ground[cell.index]
    (width, height) = (tile.width() + 1, tile.height() + 1)
    point = Point {
      x: tile.low.x + (width * cell.column + rng.below(width)) / cell.divisions,
      y: tile.low.y + (height * cell.row + rng.below(height)) / cell.divisions,
    }

    site.round(point, round_step)
  })
}

// The tile at `index` is divided into `divisions` columns and as many rows.
data Cell { index: Int, divisions: Int, column: Int, row: Int }

fn by_cells(site: Site, ground: [Bounds], samples: Int, point_in: fn(Cell) -> Point?) -> Survey {
  if ground.is_empty() {
    return Survey { points: [], pitch: (0, 0), area_per_point: 0.0 }
  }

  divisions = ((samples - 1) / ground.size).isqrt() + 1
  var points = List<Point>(), width = 0, height = 0, area = 0.0
  for index, tile in ground {
    width = max(width, tile.width())
    height = max(height, tile.height())
    area += F64(tile.width() + 1) * F64(tile.height() + 1)
    for row in 0..divisions {
      for column in 0..divisions {
        point = point_in(Cell { index, divisions, column, row }) else continue
        if site.allows(point) { points.push(point) }
      }
    }
  }

  Survey {
    points,
    pitch: (width / divisions + 1, height / divisions + 1),
    area_per_point: area / F64(ground.size * divisions * divisions),
  }
}

pub fn Survey.area(self) -> F64 { F64(@points.size) * @area_per_point }

// About how far apart that many trunks would be, if they were spread evenly over the ground that
// some of the survey's points stand for. On narrow ground, that's much further than its area says.
pub fn Survey.distance(self, points: [Point], trunks: Int) -> F64 {
  var distance = (F64(points.size) * @area_per_point / F64(trunks)).sqrt()
  while squares_with(points, geometry.to_length(1.5 * distance)) > max(trunks, 4) {
    distance *= 1.5
  }

  distance
}

// How many squares of that size have a point in them. At the largest Length, it's at most four.
fn squares_with(points: [Point], size: Length) -> Int {
  var squares = Set<(Int, Int)>()
  for point in points {
    squares.add((point.x.floor_div(size), point.y.floor_div(size)))
  }

  squares.size
}
