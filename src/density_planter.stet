// Plants a site that has no order, so the densities decide how many trunks there are.
//
// It's Bridson's method of Poisson disk sampling, with a radius that varies: each new trunk tries
// some places in a ring around itself, and those that have room get a trunk too.
import math { tau }
import random
import ./dealing
import ./density
import ./design { Design, keeps_the_rules }
import ./geometry { Bounds, Coordinate, Length, Point }
import ./grid { Grid }
import ./site { Site }
import ./sizes
import ./species { Species, SpeciesTable }
import ./stand { Stand, Trunk }
import ./style { Style }
import ./tiles

const tries_per_trunk = 20

// Growth can't cross a wide path or reach an island, so it also starts from random places.
const starts_per_cell = 3
const least_starts = 20_000

// `ground` is the tiles that cover the site's open ground.
pub data Planter { design: Design, ground: List<Bounds>, seed: u64 }

pub fn Planter.new(site: Site, all: SpeciesTable, style: Style) -> Planter {
  claim result.design.site == site and identical(result.design.species, all[..])
  claim result.ground == tiles.cover(site) and result.design.round_step == style.round_step
  claim result.design.patches.species_count == all.size
  claim result.design.patches.piece_size()
    == (style.patch_size else sizes.default_size(site, all.size))

  seeds = style.seeds()
  fitted_size = sizes.default_size(site, all.size)
  ground = tiles.cover(site)
  design = Design {
    site,
    species: all,
    patches: dealing.equally(
      site,
      ground,
      all.size,
      style.patch_size else fitted_size,
      seeds.patches,
    ),
    clumps: style.clumps(fitted_size),
    round_step: style.round_step,
  }

  Planter { design, ground, seed: seeds.trunks }
}

pub fn Planter.plant(self) -> List<Trunk> {
  claim keeps_the_rules(result, @design.site, @design.species, @design.patches, @design.round_step)

  if @ground.is_empty() { return [] }

  var stand = Stand(@grid_for(Bounds.around(@design.site.outline), 1)), rng = random.new(@seed)
  for least_spacing in tiers(@design.species) { @scatter(edit stand, least_spacing, edit rng) }

  stand.trunks
}

// Large trees are planted first, or the shrubs around a small patch could leave them no room.
// Species whose spacings are within a factor of 2 go together. Returns each tier's least spacing.
fn tiers(all: [Species]) -> List<Length> {
  var least_spacings = List<Length>(), tier_top = 0
  for row in all.sorted_by(row => -row.spacing) {
    if least_spacings.is_empty() or 2 * row.spacing < tier_top {
      least_spacings.push(row.spacing)
      tier_top = row.spacing
    } else {
      least_spacings[least_spacings.size - 1] = row.spacing
    }
  }

  least_spacings
}

// A grid with about one trunk to a cell, for the densest species that has at least that spacing.
fn Planter.grid_for(self, bounds: Bounds, least_spacing: Length) -> Grid {
  gaps =
    @design.species.filter(row => row.spacing >= least_spacing).map(row => density.gap(row, 1.0))
  Grid(bounds, gaps.min() else panic("every tier has a species"))
}

// Fills the patches of every species that has at least that spacing.
fn Planter.scatter(self, edit stand: Stand, least_spacing: Length, edit rng: random.Rng) {
  proved require every trunk in stand.trunks { @design.belongs(trunk) }
  claim every trunk in stand.trunks { @design.belongs(trunk) }

  cells = min(@ground.sum(tile => @grid_for(tile, least_spacing).cell_count()), grid.max_cells)
  var grown = stand.trunks.size
  for start in 0..max(starts_per_cell * cells, least_starts) {
    tile = @ground[start % @ground.size]
    @try_planting(edit stand, tiles.random_point(tile, edit rng), least_spacing)
    while grown < stand.trunks.size {
      for _ in 0..tries_per_trunk {
        position = point_in_ring(stand.trunks[grown], @design.round_step, edit rng) else continue
        @try_planting(edit stand, position, least_spacing)
      }

      grown += 1
    }
  }
}

// The place is rounded before anything is tested, since rounding a trunk could break any rule.
fn Planter.try_planting(self, edit stand: Stand, place: Point, least_spacing: Length) {
  proved require every trunk in stand.trunks { @design.belongs(trunk) }
  claim every trunk in stand.trunks { @design.belongs(trunk) }

  position = @design.site.round(place, @design.round_step) else return
  row = @design.species_at(position)
  if @design.species[row].spacing < least_spacing { return }

  gap = density.gap(@design.species[row], @design.clumps.factor_at(position))
  candidate = Trunk { position, species: row, spacing: @design.species[row].spacing, gap }

  // The order is for speed. The site's test visits every edge, and the full search is slowest off
  // the site, where no trunk cuts it short.
  if stand.is_plainly_crowded(candidate) or not @design.site.allows(position) { return }
  if stand.has_room_for(candidate) { stand.add(candidate) }
}

// A point from one to two gaps away, or none if that's beyond any site. The ring is wider if it
// would otherwise be rounded back to its centre.
fn point_in_ring(parent: Trunk, round_step: Length, edit rng: random.Rng) -> Point? {
  distance = F64(max(parent.gap, round_step)) * (1.0 + rng.float())
  angle = tau * rng.float()
  Point {
    x: try moved(parent.position.x, distance * angle.cos()),
    y: try moved(parent.position.y, distance * angle.sin()),
  }
}

fn moved(from: Coordinate, by_length: F64) -> Coordinate? {
  Coordinate.of(from + (by_length.round().to_int() else panic("a gap is finite")))
}
