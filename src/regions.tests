import ./helpers { at_mm }

type Pitch = Int where 1 <= it <= 100_000
type Corner = Int where -900_000_000 <= it <= 900_000_000

// The proof stops at the noise's cells, so this measures the regions themselves. It looks at a
// square that's 10 regions wide, with 8 samples to a region.
test "regions are about as wide as was asked" (
  seed: Int,
  pitch: Pitch,
  west: Corner,
  south: Corner,
) {
  var rng = random.new(seed)
  regions = Regions(8 * pitch, NoiseSeeds(edit rng))
  ids = List.filled_by(
    6400,
    i => regions.id_at(at_mm(west + i % 80 * pitch, south + i / 80 * pitch)),
  )
  by_region = List.filled_by(6400, i => i).group_by(i => ids[i])

  // There are 100, and parts of those around them.
  expect 100 <= by_region.size <= 150
  for _, places in by_region {
    expect spread(places.map(i => i % 80)) < 3 * 8 and spread(places.map(i => i / 80)) < 3 * 8
  }

  // Squares would have a border at one sample in 8, and these wander.
  var eastward = 0, northward = 0
  for i in 80..6400 {
    if i % 80 > 0 and ids[i] != ids[i - 1] { eastward += 1 }
    if ids[i] != ids[i - 80] { northward += 1 }
  }

  expect 6400 / 8 < eastward < 6400 / 4 and 6400 / 8 < northward < 6400 / 4
}

fn spread(values: [Int]) -> Int { (values.max() else 0) - (values.min() else 0) }
