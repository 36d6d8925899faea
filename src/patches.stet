// Divides the site into irregular patches, and assigns a species to each.
import random
import ./geometry { Bounds, Length, Point }
import ./regions { NoiseSeeds, Region, Regions }
import ./site { Site }
import ./species { SpeciesCount }
import ./survey { Survey }

// A survey for equal shares tries at least this many points.
const survey_points = 40_000

// Gives each patch, largest first, to the species that has the least ground so far. Choosing at
// random would often leave a species off a small site.
fn deal(found: Map<u64, Region>, species_count: SpeciesCount) -> Map<u64, Size> {
  proved require every _, patch in found { patch.area >= 1 }
  claim every patch, _ in found { result.has(patch) }
  claim every _, species in result { species < species_count }

  // No species is left out while another has two patches.
  claim if found.size >= species_count {
    every species in 0..species_count {
      any _, dealt_to in result { dealt_to == species }
    }
  }

  var ground = List.filled(species_count, 0), dealt = Map<u64, Size>()

  // Ids are random, so breaking ties by them keeps the survey's rows from showing as stripes.
  order = found.entry_list().sorted_by(patch => (-patch.value.area, patch.key))
  for at, patch in order {
    invariant every row, area in ground { area >= 0 and (area > 0) == (row < at) }
    invariant every row in 0..min(at, species_count) { dealt.get(order[row].key) == row }
    invariant every done in order[..at] { dealt.has(done.key) }

    species = ground.find_min_by(area => area) else panic("there's at least one species")
    ground[species] += patch.value.area
    dealt[patch.key] = species
  }

  dealt
}

// A patch fits a species if it leaves it no further over its target than this.
const overshoot = 1.15

// Gives each patch, largest first, to the species that it fits and that's furthest from its target.
// A rare species therefore waits for a small patch. Also returns the ground that each one got.
fn deal_towards(found: [Region], targets: [F64]) -> (Map<u64, Size>, List<F64>) {
  claim every _, species in result.0 { species < targets.size and targets[species] > 0.0 }

  var ground = List.filled(targets.size, 0.0), dealt = Map<u64, Size>()
  rows = List.filled_by(targets.size, row => Size(row)).filter(row => targets[row] > 0.0)
  var bare = rows.size
  for at, patch in found.sorted_by(patch => (-patch.area, patch.id)) {
    // The last patches are kept for any species that still has none.
    is_kept = found.size - at <= bare
    species = rows.min_by(row => {
      after = (ground[row] + F64(patch.area)) / targets[row]
      (
        is_kept and ground[row] > 0.0,
        if after > overshoot { after } else { ground[row] / targets[row] },
      )
    }) else panic("some species has a target")

    if ground[species] == 0.0 { bare -= 1 }
    ground[species] += F64(patch.area)
    dealt[patch.id] = species
  }

  (dealt, ground)
}

type Rows = List<Size> where it.size >= 1

// A patch that the survey missed gets one of the `spares`.
pub type Patches {
  layout: Regions,
  pub readonly species_count: SpeciesCount,
  dealt: Map<u64, Size>,
  spares: Rows,
}
  claim every _, species in @dealt { species < @species_count }
  claim every species in @spares { species < @species_count }

// `ground` is the tiles that cover the site's open ground.
pub fn Patches.new(
  site: Site,
  ground: [Bounds],
  species_count: SpeciesCount,
  patch_size: Length,
  seeds: NoiseSeeds,
) -> Patches {
  claim result.species_count == species_count and result.patch_size() == patch_size
  claim if result.layout.measure(Survey(site, ground, survey_points)).size >= species_count {
    every species in 0..species_count {
      any _, dealt_to in result.dealt { dealt_to == species }
    }
  }

  layout = Regions(patch_size, seeds)
  dealt = deal(layout.measure(Survey(site, ground, survey_points)), species_count)
  Patches { layout, species_count, dealt, spares: List.filled_by(species_count, row => Size(row)) }
}

// Deals the patches in proportion to `shares`, which has a fraction of the ground for each species.
// Also returns the fraction that each one got.
pub fn by_shares(
  found: Survey,
  shares: [F64],
  patch_size: Length,
  edit rng: random.Rng,
) -> (Patches, List<F64>) {
  require not found.points.is_empty() and shares.any(share => share > 0.0)
  claim result.0.species_count == shares.size and result.0.patch_size() == patch_size

  layout = Regions(patch_size, NoiseSeeds(edit rng))
  points = F64(found.points.size)
  (dealt, ground) =
    deal_towards(layout.measure(found).values(), shares.map(share => share * points))
  patches = Patches { layout, species_count: shares.size, dealt, spares: dealt.values() }
  (patches, ground.map(area => area / points))
}

fn area_of(group: [Region]) -> Int { group.sum(piece => piece.area) }

// Takes about `target` of ground out of the groups, from anywhere on the site: whole groups while
// they fit, and then the part of one that's around a random piece. Looking for a group that fits
// would find only those that the border cuts short. The last group is left.
fn take_anywhere(
  edit groups: List<List<Region>>,
  target: F64,
  edit rng: random.Rng,
) -> List<Region> {
  var taken = List<Region>(), area = 0
  while groups.size > 1 {
    // Only part of a large group is taken, so it's drawn more often, to give all ground one chance.
    at = rng.weighted(groups.map(group => max(F64(area_of(group)), target - F64(area))))
      else panic("a group has a piece, and a piece has a point")
    edit group = groups[at]
    centre = group[rng.below(group.size)].place
    group.sort_by(piece => -F64(piece.place.x - centre.x).hypot(F64(piece.place.y - centre.y)))
    while group.last() is some(piece) {
      if area > 0 and F64(area) + F64(piece.area) / 2.0 > target { return taken }
      area += piece.area
      taken.push(piece)
      _ = group.pop()
    }

    _ = groups.swap_remove(at)
  }

  taken
}

// Like `by_shares`, but the patches are dealt in groups that are `group_size` wide, and the
// `minors` take theirs first. So they can have part of a group, and stand anywhere.
pub fn by_groups(
  found: Survey,
  shares: [F64],
  minors: [Size],
  patch_size: Length,
  group_size: Length,
  edit rng: random.Rng,
) -> (Patches, List<F64>) {
  require not found.points.is_empty() and every row in minors { row < shares.size }
  claim result.0.species_count == shares.size and result.0.patch_size() == patch_size

  layout = Regions(patch_size, NoiseSeeds(edit rng))
  coarse = if group_size == patch_size { layout } else { Regions(group_size, NoiseSeeds(edit rng)) }
  points = F64(found.points.size)
  var groups = layout.measure(found).values().group_by(piece => coarse.id_at(piece.place)).values()
  var targets = shares.map(share => share * points), got = shares.map(_ => 0.0)
  var dealt = Map<u64, Size>()
  for row in minors {
    for piece in take_anywhere(edit groups, replace(edit targets[row], 0.0), edit rng) {
      dealt[piece.id] = row
      got[row] += F64(piece.area) / points
    }
  }

  (owners, _) =
    deal_towards(groups.map(group => Region { ..group[0], area: area_of(group) }), targets)
  for group in groups {
    row = owners.get(group[0].id) else panic("every group is dealt")
    for piece in group { dealt[piece.id] = row }
    got[row] += F64(area_of(group)) / points
  }

  (Patches { layout, species_count: shares.size, dealt, spares: dealt.values() }, got)
}

pub spec fn Patches.patch_size(self) -> Int { @layout.width }

pub spec fn Patches.is_cell_near(self, patch: u64, position: Point) -> Bool {
  @layout.is_cell_near(patch, position)
}

// The id of the patch that contains the position.
pub fn Patches.patch_at(self, position: Point) -> u64 {
  claim @is_cell_near(result, position)

  @layout.id_at(position)
}

// The patch's row in the species table. One that the survey missed gets a row by its random id.
pub fn Patches.species_of(self, patch: u64) -> Size {
  claim result < @species_count
  claim if @dealt.get(patch) is some(species) { result == species }

  @dealt.get(patch) else @spares[Size(patch % u64(@spares.size))]
}
