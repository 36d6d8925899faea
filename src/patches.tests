fn at(x: geometry.Coordinate, y: geometry.Coordinate) -> Point { Point { x, y } }

fn square(side: geometry.Coordinate) -> Site {
  Site { outline: [at(0, 0), at(side, 0), at(side, side), at(0, side)] }
}

fn patches_of(site: Site, species_count: SpeciesCount, seed: Int) -> Patches {
  var rng = random.new(seed)
  Patches(site, species_count, default_size(site, species_count), edit rng)
}

// The species at 50 by 50 points of a square site, row by row.
fn species_map(side: geometry.Coordinate, species_count: SpeciesCount, seed: Int) -> List<Size> {
  patches = patches_of(square(side), species_count, seed)
  List.filled_by(2500, i => {
    patches.species_of(patches.patch_at(at(i % 50 * side / 50, i / 50 * side / 50)))
  })
}

test "the largest patches are dealt first, to whoever has least" {
  expect deal(Map.of_pairs([(u64(7), 1), (8, 9), (9, 4), (5, 4)]), 2)
    == Map.of_pairs([(u64(8), Size(0)), (5, 1), (9, 1), (7, 1)])
}

test "every species gets a fair share of a small site or a huge one" {
  (side, count) = (each(100_000, 900_000_000), each(1, 2, 5, 8))
  map = species_map(side, count, each(1, 2))
  expect map.all(species => species < count)
  for species in 0..count {
    expect 2000 < map.count(found => found == species) * count < 3000
  }
}

test "neighbouring points nearly always have the same species" {
  map = species_map(100_000, 4, each(1, 2, 3))
  var changes = 0
  for i in 50..map.size {
    if map[i] != map[i - 50] { changes += 1 }
  }

  expect 50 < changes < 400
}

test "another seed gives other patches" {
  expect species_map(100_000, 3, 1) != species_map(100_000, 3, 2)
}
