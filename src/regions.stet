// Divides the plane into irregular regions of about one width, by cellular noise.
import random
import extra/perlin
import ./geometry { Coordinate, Length, Point }
import ./survey { Survey }

// The cells of cellular noise have straight sides. Displacing each position by smooth noise first
// makes them wander.
pub type Regions {
  pub readonly width: Length,
  cells: perlin.CellularNoise,
  warp_x: perlin.Noise,
  warp_y: perlin.Noise,
}
  claim @cells.grid_spacing == F64(@width)

pub type NoiseSeeds { cells: u64, warp_x: u64, warp_y: u64 }

pub fn NoiseSeeds.new(edit rng: random.Rng) -> NoiseSeeds {
  NoiseSeeds { cells: rng.next(), warp_x: rng.next(), warp_y: rng.next() }
}

pub fn Regions.new(width: Length, seeds: NoiseSeeds) -> Regions {
  claim result.width == width

  size = F64(width)
  Regions {
    width,
    cells: perlin.CellularNoise { grid_spacing: size, seed: seeds.cells },
    warp_x: perlin.Noise { grid_spacing: 1.2 * size, seed: seeds.warp_x, octaves: 3 },
    warp_y: perlin.Noise { grid_spacing: 1.2 * size, seed: seeds.warp_y, octaves: 3 },
  }
}

// What the library says of its noise. It has no claim to that effect.
spec fn is_in_range(noise: perlin.Noise, position: Point) -> Bool {
  -1.0 <= noise.sample(F64(position.x), F64(position.y)) <= 1.0
}

// Whether `id` is the cell of some place that's within a third of a region's width of the
// position, on each axis. That rules out one region for the whole site, and one for each position.
pub spec fn Regions.is_cell_near(self, id: u64, position: Point) -> Bool {
  if not (is_in_range(@warp_x, position) and is_in_range(@warp_y, position)) { return true }
  reach = F64(@width) / 3.0
  any place: (F64, F64) {
    (place.0 - F64(position.x)).abs() <= reach
      and (place.1 - F64(position.y)).abs() <= reach
      and @cells.sample(place.0, place.1).id == id
  }
}

pub fn Regions.id_at(self, position: Point) -> u64 {
  claim @is_cell_near(result, position)

  (x, y) = (F64(position.x), F64(position.y))
  place = (
    displace(position.x, @warp_x.sample(x, y), @width),
    displace(position.y, @warp_y.sample(x, y), @width),
  )
  @cells.sample(place.0, place.1).id
}

fn displace(from: Coordinate, noise: F64, width: Length) -> F64 {
  claim if -1.0 <= noise <= 1.0 { (result - F64(from)).abs() <= F64(width) / 3.0 }

  F64(from) + 0.3 * F64(width) * noise
}

// A region as a survey found it. `area` is the number of its points, and `place` is one of them.
pub data Region { id: u64, area: Int, place: Point }

// The regions that have any of the survey's points, by their ids.
pub fn Regions.measure(self, found: Survey) -> Map<u64, Region> {
  claim every _, region in result { region.area >= 1 }

  var measured = Map<u64, Region>()
  for place in found.points {
    id = @id_at(place)
    measured.get_or_insert(id, Region { id, area: 0, place }).area += 1
  }

  measured
}
