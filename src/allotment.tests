import ./helpers { at_mm, open_site }
import ./tiles

fn percent(fractions: [F64]) -> List<Text> { fractions.map(part => (100.0 * part).to_fixed(1)) }

test "the shares are the preferred ones, as far as each species' least share allows" {
  expect percent(shares([6.0, 3.0, 0.0, 1.0], [0.1, 0.1, 0.0, 0.05]))
    == ["60.0", "30.0", "0.0", "10.0"]
  expect percent(shares([6.0, 3.0, 1.0], [0.1, 0.1, 0.4])) == ["40.0", "20.0", "40.0"]
  expect percent(shares([9.0, 1.0], [0.5, 1.5])) == ["25.0", "75.0"]
}

test "a species that was short gets more ground in the next try" {
  var ground = Allotment([3.0, 1.0], [0.05, 0.05])
  expect percent(ground.shares()) == ["75.0", "25.0"]
  ground.adjust([30, 10], [30, 5])
  expect percent(ground.shares()) == ["45.0", "55.0"]
}

test "patches shrink until a rare species has about its share" {
  field = open_site(200, 200)
  var rng = random.new(each(1..=6)), ground = [0.0; 3]
  found = Survey.scattered(field, tiles.cover(field), 10_000, 1, edit rng)
  wanted = [0.9, 0.09, 0.01]
  sizes = Sizes { piece: 8000, least: 15_000, most: 80_000 }
  minor_rows = if each(true, false) { minors(found, wanted, sizes.most) } else { [] }
  chosen = choose_patches(found, wanted, 2000, sizes, minor_rows, edit rng)
  for _ in 0..40_000 {
    point = at_mm(rng.below(200_000), rng.below(200_000))
    ground[chosen.species_of(chosen.piece_at(point))] += 1.0 / 40_000.0
  }

  for row, share in wanted { expect 0.7 < ground[row] / share < 1.4 }
}
