// Finds the open ground, so that it can be sampled. A hedge or a river bank fills so little of the
// rectangle around it that points from all over that rectangle would hardly ever land on it.
import random
import ./geometry { Bounds, Point }
import ./site { Site }

// This bounds the search, which would otherwise go on and on if there's no open ground.
const enough_tiles = 50_000

// Rectangles of about equal area, which have all of the site's open ground in them. They're halved,
// and those with none are dropped, until a fair part of what's left is open and they aren't
// slender.
pub fn cover(site: Site) -> List<Bounds> {
  var tiles: List<Bounds> = [Bounds.around(site.outline)]
  while tiles.size < enough_tiles and tiles.any(tile => can_halve(tile)) {
    if not is_slender(tiles[0]) and are_open_enough(tiles, site) { break }
    tiles = tiles.flat_map(tile => halves(tile)).filter(tile => not is_closed(tile, site))
  }

  tiles
}

pub fn random_point(tile: Bounds, edit rng: random.Rng) -> Point {
  Point { x: rng.between(tile.low.x, tile.high.x), y: rng.between(tile.low.y, tile.high.y) }
}

// Whether about a quarter of the tiles' area is open. The samples are random, since evenly spaced
// ones could line up with a straight strip.
fn are_open_enough(tiles: [Bounds], site: Site) -> Bool {
  samples = 400
  var rng = random.new(0), open = 0
  for _ in 0..samples {
    if is_sample_open(tiles, site, edit rng) { open += 1 }
  }

  4 * open >= samples
}

// In square millimetres. It's usually within 5%, unless very little of the tiles' area is open.
pub fn open_area(site: Site) -> F64 {
  tiles = cover(site)
  if tiles.is_empty() { return 0.0 }

  var rng = random.new(0), samples = 0, open = 0
  while open < 1000 and samples < 40_000 {
    samples += 1
    if is_sample_open(tiles, site, edit rng) { open += 1 }
  }

  area(tiles) * F64(open) / F64(samples)
}

pub fn area(tiles: [Bounds]) -> F64 { tiles.sum(tile => F64(tile.width() * tile.height())) }

fn is_sample_open(tiles: [Bounds], site: Site, edit rng: random.Rng) -> Bool {
  tile = tiles[rng.below(tiles.size)]
  site.allows(random_point(tile, edit rng))
}

// A grid of samples on such a tile would be too coarse along it.
fn is_slender(tile: Bounds) -> Bool {
  max(tile.width(), tile.height()) > 8 * min(tile.width(), tile.height())
}

fn can_halve(tile: Bounds) -> Bool { tile.low != tile.high }

// Cuts across the longer side.
fn halves(tile: Bounds) -> List<Bounds> {
  if not can_halve(tile) { return [tile] }
  middle = middle_of(tile)
  (end, start) = if tile.width() >= tile.height() {
    (Point { ..tile.high, x: middle.x }, Point { ..tile.low, x: middle.x + 1 })
  } else {
    (Point { ..tile.high, y: middle.y }, Point { ..tile.low, y: middle.y + 1 })
  }

  [Bounds { low: tile.low, high: end }, Bounds { low: start, high: tile.high }]
}

// Rounds towards the low corner.
fn middle_of(tile: Bounds) -> Point {
  Point { x: tile.low.x + tile.width() / 2, y: tile.low.y + tile.height() / 2 }
}

fn is_closed(tile: Bounds, site: Site) -> Bool {
  middle = middle_of(tile)
  (east, north) = (tile.high.x - middle.x, tile.high.y - middle.y)
  site.is_closed_around(middle, (east * east + north * north).isqrt() + 1)
}
