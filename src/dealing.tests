import ./helpers { at_mm, open_site }
import ./sizes
import ./tiles

fn patches_of(site: Site, species_count: SpeciesCount, seed: Int) -> Patches {
  var rng = random.new(seed)
  equally(
    site,
    tiles.cover(site),
    species_count,
    sizes.default_size(site, species_count),
    NoiseSeeds(edit rng),
  )
}

// The species at 50 by 50 points of a square site, row by row. The side is in millimetres.
fn species_map(side: geometry.Coordinate, species_count: SpeciesCount, seed: Int) -> List<Size> {
  patches = patches_of(open_site(side / 1000, side / 1000), species_count, seed)
  List.filled_by(2500, i => {
    patches.species_of(patches.piece_at(at_mm(i % 50 * side / 50, i / 50 * side / 50)))
  })
}

// Takes an id and an area for each.
fn measured(areas: [(u64, Int)]) -> Map<u64, Region> {
  Map.of(areas, ((id, area)) => (id, Region { id, area, place: at_mm(0, 0) }))
}

test "the largest patches are dealt first, to whoever has least" {
  expect deal(measured([(7, 1), (8, 9), (9, 4), (5, 4)]), 2)
    == Map.of_pairs([(u64(8), Size(0)), (5, 1), (9, 1), (7, 1)])
}

test "every species gets a fair share of a small site or a huge one" {
  (side, count) = (each(100_000, 900_000_000), each(1, 2, 5, 8))
  map = species_map(side, count, each(1, 2))
  expect map.all(species => species < count)
  for species in 0..count {
    expect 2000 < map.count(found => found == species) * count < 3000
  }
}

test "neighbouring points nearly always have the same species" {
  map = species_map(100_000, 4, each(1, 2, 3))
  var changes = 0
  for i in 50..map.size {
    if map[i] != map[i - 50] { changes += 1 }
  }

  expect 50 < changes < 400
}

test "another seed gives other patches" {
  expect species_map(100_000, 3, 1) != species_map(100_000, 3, 2)
}

test "a patch that the survey missed still has a species, and they vary" {
  patches = patches_of(open_site(1, 1), 3, 1)
  beyond = List.filled_by(300, i => patches.species_of(patches.piece_at(at_mm(5000 * (i + 1), 0))))
  for species in 0..3 { expect 70 < beyond.count(found => found == species) < 130 }
}

test "ground that's excluded isn't part of a species' share" {
  lake = site.Exclusion(:pond, :polygon([at_mm(0, 0), at_mm(100_000, 0), at_mm(0, 100_000)]))
  shore = Site { ..open_site(100, 100), exclusions: [lake] }
  var rng = random.new(each(1..=4)), ground = [0; 3]
  patches = equally(shore, tiles.cover(shore), 3, 10_000, NoiseSeeds(edit rng))
  for x in 0..100 {
    for y in 100 - x..100 {
      ground[patches.species_of(patches.piece_at(at_mm(x * 1000 + 500, y * 1000 + 500)))] += 1
    }
  }

  expect ground.all(area => 1570 < area < 1730)
}

test "a rare species waits for a small patch, and one with no target gets none" {
  found = measured([(1, 50), (2, 40), (3, 6), (4, 4)]).values()
  expect deal_towards(found, [0.0, 6.0, 94.0]).1 == [0.0, 6.0, 94.0]
  expect deal_towards(found, [0.0, 0.01, 99.99]).1 == [0.0, 4.0, 96.0]
}

fn scattered(site: Site, edit rng: random.Rng) -> Survey {
  Survey.scattered(site, tiles.cover(site), 10_000, 1, edit rng)
}

test "the ground follows the shares, even where the survey missed most patches" {
  field = open_site(200, 200)
  var rng = random.new(each(1..=3)), counts = [0; 4]
  shares = [0.7, 0.0, 0.25, 0.05]
  found = scattered(field, edit rng)
  (patches, got) = by_shares(found, shares, each(20_000, 500), edit rng)
  for _ in 0..10_000 {
    point = at_mm(rng.below(200_000), rng.below(200_000))
    counts[patches.species_of(patches.piece_at(point))] += 1
  }

  for row, share in shares {
    expect (got[row] - share).abs() <= 0.15 * share
    expect (F64(counts[row]) / 10_000.0 - share).abs() <= 0.25 * share
  }
}

test "a minor species gets its share, though that's only part of a patch" {
  var rng = random.new(each(1..=3)), counts = [0; 4]
  shares = [0.6, 0.0, 0.38, 0.02]
  (patches, got) =
    with_minors_first(scattered(open_site(200, 200), edit rng), shares, [3], 8000, 50_000, edit rng)
  for _ in 0..20_000 {
    point = at_mm(rng.below(200_000), rng.below(200_000))
    counts[patches.species_of(patches.piece_at(point))] += 1
  }

  for row, share in shares {
    expect (got[row] - share).abs() <= 0.1 * share
    expect (F64(counts[row]) / 20_000.0 - share).abs() <= 0.2 * share
  }
}

test "patches that are put together from pieces look as large as the patch size" {
  var rng = random.new(each(1..=3)), changes = 0
  found = scattered(open_site(200, 200), edit rng)
  (patches, _) = with_minors_first(found, [0.45, 0.45, 0.1], [2], 8000, 50_000, edit rng)
  for x in 0..200 {
    for y in 0..20 {
      here = patches.species_of(patches.piece_at(at_mm(1000 * x, 10_000 * y)))
      if here != patches.species_of(patches.piece_at(at_mm(1000 * x + 1000, 10_000 * y))) {
        changes += 1
      }
    }
  }

  // Dealing the pieces one by one would give over 400.
  expect changes < 120
}

test "all ground is as likely to be taken, whatever the size of its patch" {
  var rng = random.new(1), times = [0; 4]
  areas = [20, 12, 6, 2]
  for _ in 0..4000 {
    var undealt = List.filled_by(4, id => {
      List.filled_by(areas[id], x => Region { id: u64(id), area: 1, place: at_mm(x, 0) })
    })

    for piece in take_anywhere(edit undealt, 4.0, edit rng) { times[Int(piece.id)] += 1 }
  }

  for id, size in areas { expect 320 < times[id] / size < 480 }
}
