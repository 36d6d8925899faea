// Deals a site's patches to the species. With no order they're dealt `equally`. An order's are
// dealt `by_shares`, or `with_minors_first` if some species should have only a little ground.
import random
import ./geometry { Bounds, Length }
import ./patches { Patches }
import ./regions { NoiseSeeds, Region, Regions }
import ./site { Site }
import ./species { SpeciesCount }
import ./survey { Survey }

// A survey for equal shares tries at least this many points.
const survey_points = 40_000

// Each patch is one piece. `ground` is the tiles that cover the site's open ground.
pub fn equally(
  site: Site,
  ground: [Bounds],
  species_count: SpeciesCount,
  patch_size: Length,
  seeds: NoiseSeeds,
) -> Patches {
  claim result.species_count == species_count and result.piece_size() == patch_size
  claim if result.pieces.measure(Survey.in_rows(site, ground, survey_points)).size
      >= species_count {
    every species in 0..species_count {
      any _, dealt_to in result.dealt { dealt_to == species }
    }
  }

  pieces = Regions(patch_size, seeds)
  dealt = deal(pieces.measure(Survey.in_rows(site, ground, survey_points)), species_count)
  Patches(pieces, species_count, dealt, spares: List.filled_by(species_count, row => Size(row)))
}

// Gives each patch, largest first, to the species that has the least ground so far. Choosing at
// random would often leave a species off a small site.
fn deal(found: Map<u64, Region>, species_count: SpeciesCount) -> Map<u64, Size> {
  proved require every _, patch in found { patch.area >= 1 }
  claim every patch, _ in found { result.has(patch) }
  claim every _, species in result { species < species_count }

  // No species is left out while another has two patches.
  claim if found.size >= species_count {
    every species in 0..species_count {
      any _, dealt_to in result { dealt_to == species }
    }
  }

  var ground = List.filled(species_count, 0), dealt = Map<u64, Size>()

  // Ids are random, so breaking ties by them keeps the survey's rows from showing as stripes.
  order = found.entry_list().sorted_by(patch => (-patch.value.area, patch.key))
  for at, patch in order {
    invariant every row, area in ground { area >= 0 and (area > 0) == (row < at) }
    invariant every row in 0..min(at, species_count) { dealt.get(order[row].key) == row }
    invariant every done in order[..at] { dealt.has(done.key) }

    species = ground.find_min_by(area => area) else panic("there's at least one species")
    ground[species] += patch.value.area
    dealt[patch.key] = species
  }

  dealt
}

// Deals the patches in proportion to `shares`, which has a fraction of the ground for each species.
// Each patch is one piece. Also returns the fraction that each species got.
pub fn by_shares(
  found: Survey,
  shares: [F64],
  patch_size: Length,
  edit rng: random.Rng,
) -> (Patches, List<F64>) {
  require not found.points.is_empty() and shares.any(share => share > 0.0)
  claim result.0.species_count == shares.size and result.0.piece_size() == patch_size

  pieces = Regions(patch_size, NoiseSeeds(edit rng))
  points = F64(found.points.size)
  (dealt, ground) =
    deal_towards(pieces.measure(found).values(), shares.map(share => share * points))
  spares = dealt.values()
  (Patches(pieces, shares.size, dealt, spares), ground.map(area => area / points))
}

// A patch fits a species if it leaves it no further over its target than this.
const overshoot = 1.15

// Gives each patch, largest first, to the species that it fits and that's furthest from its target.
// A rare species therefore waits for a small patch. Also returns the ground that each one got.
fn deal_towards(found: [Region], targets: [F64]) -> (Map<u64, Size>, List<F64>) {
  claim every _, species in result.0 { species < targets.size and targets[species] > 0.0 }

  var ground = List.filled(targets.size, 0.0), dealt = Map<u64, Size>()
  rows = List.filled_by(targets.size, row => Size(row)).filter(row => targets[row] > 0.0)
  var bare = rows.size
  for at, patch in found.sorted_by(patch => (-patch.area, patch.id)) {
    // The last patches are kept for any species that still has none.
    is_kept = found.size - at <= bare
    species = rows.min_by(row => {
      after = (ground[row] + F64(patch.area)) / targets[row]
      (
        is_kept and ground[row] > 0.0,
        if after > overshoot { after } else { ground[row] / targets[row] },
      )
    }) else panic("some species has a target")

    if ground[species] == 0.0 { bare -= 1 }
    ground[species] += F64(patch.area)
    dealt[patch.id] = species
  }

  (dealt, ground)
}

// Like `by_shares`, but each patch is put together from pieces, and the `minors` take their pieces
// first. So they can have part of a patch, and stand anywhere.
pub fn with_minors_first(
  found: Survey,
  shares: [F64],
  minors: [Size],
  piece_size: Length,
  patch_size: Length,
  edit rng: random.Rng,
) -> (Patches, List<F64>) {
  require not found.points.is_empty() and every row in minors { row < shares.size }
  claim result.0.species_count == shares.size and result.0.piece_size() == piece_size

  pieces = Regions(piece_size, NoiseSeeds(edit rng))
  outlines = if patch_size == piece_size {
    pieces
  } else {
    Regions(patch_size, NoiseSeeds(edit rng))
  }

  points = F64(found.points.size)
  var undealt =
    pieces.measure(found).values().group_by(piece => outlines.id_at(piece.place)).values()
  var targets = shares.map(share => share * points), got = shares.map(_ => 0.0)
  var dealt = Map<u64, Size>()
  for row in minors {
    for piece in take_anywhere(edit undealt, replace(edit targets[row], 0.0), edit rng) {
      dealt[piece.id] = row
      got[row] += F64(piece.area) / points
    }
  }

  // A patch goes by the id of its first piece.
  (owners, _) =
    deal_towards(undealt.map(patch => Region { ..patch[0], area: area_of(patch) }), targets)
  for patch in undealt {
    row = owners.get(patch[0].id) else panic("every patch is dealt")
    for piece in patch { dealt[piece.id] = row }
    got[row] += F64(area_of(patch)) / points
  }

  spares = dealt.values()
  (Patches(pieces, shares.size, dealt, spares), got)
}

// The pieces that a patch has left.
type Patch = List<Region>

fn area_of(patch: Patch) -> Int { patch.sum(piece => piece.area) }

// Takes about `target` of ground from anywhere on the site: whole patches while they fit, and then
// the part of one that's around a random piece. Looking for a patch that fits would find only those
// that the border cuts short. The last patch is left.
fn take_anywhere(edit undealt: List<Patch>, target: F64, edit rng: random.Rng) -> List<Region> {
  var taken = List<Region>(), area = 0
  while undealt.size > 1 {
    // Only part of a large patch is taken, so it's drawn more often, to give all ground one chance.
    at = rng.weighted(undealt.map(patch => max(F64(area_of(patch)), target - F64(area))))
      else panic("a patch has a piece, and a piece has a point")
    edit patch = undealt[at]
    centre = patch[rng.below(patch.size)].place
    patch.sort_by(piece => -F64(piece.place.x - centre.x).hypot(F64(piece.place.y - centre.y)))
    while patch.last() is some(piece) {
      if area > 0 and F64(area) + F64(piece.area) / 2.0 > target { return taken }
      area += piece.area
      taken.push(piece)
      _ = patch.pop()
    }

    _ = undealt.swap_remove(at)
  }

  taken
}
