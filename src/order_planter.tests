import ./density_planter
import ./geometry { Point }
import ./helpers { at, default_style, distance, distance_along, open_site, tree, turned }
import ./species { Species }

fn plant_exactly(
  site: Site,
  all: SpeciesTable,
  chosen: Style,
  mix: order.Mix,
  total: Int,
) -> Planting {
  plant(site, all, chosen, Order { mix, total, is_given: true })
}

fn Planting.counts(self) -> List<Int> { schedule.counts(@patches.species_count, @trunks) }

// Of 10,000 random points on a square site, how many are in each species' patches.
fn Planting.ground(self, side: Int) -> List<F64> {
  var rng = random.new(0), ground = List.filled(@patches.species_count, 0.0)
  for _ in 0..10_000 {
    point = Point { x: rng.below(1000 * side), y: rng.below(1000 * side) }
    ground[@patches.species_of(@patches.piece_at(point))] += 1.0
  }

  ground
}

test "each species' ground follows its number over its density, and a part of 0 gets none" {
  all: SpeciesTable = [tree(6000, 90.0), tree(2500, 380.0), tree(3500, 240.0), tree(1800, 600.0)]
  planting =
    plant_exactly(open_site(200, 200), all, default_style(each(1..=6)), [45, 38, 0, 12], 475)
  expect planting.counts() == [225, 190, 0, 60]

  // They'd take 2.5, 0.5 and 0.1 hectares.
  ground = planting.ground(200)
  for row, hectares in [2.5, 0.5, 0.0, 0.1] {
    expect (3.1 * ground[row] / 10_000.0 - hectares).abs() <= 0.35 * hectares
  }
}

test "species stand in patches, however thinly they're planted" {
  all: SpeciesTable = List.filled(3, tree(2000, 400.0))
  trunks = plant_exactly(
    open_site(each(150, 40_000), each(150, 25_000)),
    all,
    default_style(1),
    [1, 1, 1],
    600,
  ).trunks
  alike = trunks.count(a => {
    others = trunks.filter(b => b != a)
    others.min_by(b => distance(a.position, b.position))?.species == a.species
  })

  // Speckle would give a third.
  expect alike > 450
}

test "a patch size that's given is kept, even if it's too large for the order" {
  all: SpeciesTable = List.filled(2, tree(1000, 400.0))
  huge = Style { ..default_style(1), patch_size: 1_000_000_000 }
  expect plant_exactly(open_site(40, 25), all, huge, [1, 1], 10) fails Shortfall { .. }
  expect plant_exactly(open_site(40, 25), all, huge, [0, 1], 10).counts() == [0, 10]
}

test "a smaller or larger total has the thickets of a plan with no order" {
  (site, oak) = (open_site(300, 300), tree(2000, 300.0))
  clumps = density_planter.Planter(site, [oak], default_style(1)).design.clumps
  chosen = Style { ..default_style(1), round_step: each(1, 500, 2000) }
  trunks = plant_exactly(site, [oak], chosen, [1], each(300, 5000)).trunks
  factors = trunks.map(trunk => clumps.factor_at(trunk.position))
  expect factors.count(factor => factor > 1.3) > 2 * factors.count(factor => factor < 0.7)
}

test "a shortfall gives the numbers wanted and placed" {
  oak: SpeciesTable = [tree(6000, 90.0)]
  expect plant_exactly(open_site(3, 3), oak, default_style(1), [1], 2) fails Shortfall {
    wanted: [2],
    placed: [1],
  }

  expect plant_exactly(open_site(3, 0), oak, default_style(1), [1], 2) fails Shortfall {
    wanted: [2],
    placed: [0],
  }
}

test "an order can take every place that a coarse step leaves, and no more" {
  all: SpeciesTable = [tree(6000, 90.0), tree(300, 20_000.0)]
  coarse = Style { ..default_style(each(1..=3)), round_step: 10_000 }
  expect plant_exactly(open_site(50, 40), all, coarse, [1, 2], 12).counts() == [4, 8]
  expect plant_exactly(open_site(50, 40), all, coarse, [0, 1], 13) fails Shortfall {
    wanted: [0, 13],
    placed: [0, 12],
  }
}

test "shrubs find room beside one tree whose spacing takes in most of the garden" {
  all: SpeciesTable = [tree(17_000, 10.0)] + List.filled(4, tree(1000, 3000.0))
  planting =
    plant_exactly(open_site(40, 25), all, default_style(each(1..=6)), [1, 11, 11, 11, 11], 45)
  expect planting.counts() == [1, 11, 11, 11, 11]
}

type GardenSpacing = Int where 500 <= it <= 18_000
type Weight = Int where 1 <= it <= 100
data Line { spacing: GardenSpacing, density: species.Density, weight: Weight }
type Lines = List<Line> where 1 <= it.size <= 5

test "any order that's a third full is planted in a garden" (lines: Lines, seed: Int) {
  // Each line takes its part of what's left, or one trunk if that's more and there's still room.
  var all = List<Species>(), numbers = List<Int>(), left = 1_000_000_000 / 3
  widest_first = lines.sorted_by(line => -line.spacing)
  for at, line in widest_first {
    each_takes = line.spacing * line.spacing
    its_part = left * line.weight / widest_first[at..].sum(later => later.weight)
    number = min(max(its_part / each_takes, 1), left / each_takes)
    all.push(tree(line.spacing, line.density))
    numbers.push(number)
    left -= number * each_takes
  }

  mix = numbers.map(number => order.Part(order.Thousandths.units(number)))
  expect plant_exactly(open_site(40, 25), all, default_style(seed), mix, numbers.sum()).counts()
    == numbers
}

test "a total that was worked out is lowered as far as half, and no further" {
  // No more than two trunks fit.
  (strip, oak) = (open_site(8, 1), tree(6000, 90.0))
  expect plant(strip, [oak], default_style(1), Order {
    mix: [1],
    total: each(2, 3, 4),
    is_given: false,
  }).counts() == [2]

  expect plant(strip, [oak], default_style(1), Order {
    mix: [1],
    total: 5,
    is_given: false,
  }) fails Shortfall { wanted: [3], placed: [2] }
}

test "a few trunks are spread evenly along a hedge, and still stand in patches" {
  all: SpeciesTable = List.filled(2, tree(2000, 400.0))
  even = Style { ..default_style(each(1..=3)), clumping: 0.0 }
  trunks = plant_exactly(open_site(20_000, 2), all, even, [1, 1], 100).trunks
    .sorted_by(trunk => trunk.position.x)
  var changes = 0
  for i in 1..trunks.size {
    // They'd be 200 m apart in a row.
    expect 70_000 < trunks[i].position.x - trunks[i - 1].position.x < 450_000
    if trunks[i].species != trunks[i - 1].species { changes += 1 }
  }

  expect changes < 30
}

test "five species each get a patch on two small plots that are far apart" {
  between = site.Exclusion(:other, :polygon([at(20, -1), at(5000, -1), at(5000, 21), at(20, 21)]))
  plots = Site { ..open_site(5020, 20), exclusions: [between] }
  all: SpeciesTable = List.filled(5, tree(2000, 400.0))
  expect plant_exactly(plots, all, default_style(each(1..=4)), [1, 1, 1, 1, 1], 5).trunks.size == 5
}

// Rows of samples are likeliest to miss ground that runs due east or north.
table Bearing | degrees: F64 {
  east        | 0.0
  north       | 90.0
  askew       | 1.0
  diagonal    | 45.0
}

type BeltWidth = Int where 500 <= it <= 4000  // These are in millimetres.
type BeltSide = Int where 1000 <= it <= 290_000

test "any belt beside a wood gets at least half its share of an order" (
  bearing: Bearing,
  width: BeltWidth,
  side: BeltSide,
  is_rounded: Bool,
  seed: Int,
) {
  // The wood is 100 by 300 m, and the belt runs on for 200 m. Its share is 40 trunks.
  corners: List<(Int, Int)> = [
    (0, 0),
    (100_000, 0),
    (100_000, side),
    (300_000, side),
    (300_000, side + width),
    (100_000, side + width),
    (100_000, 300_000),
    (0, 300_000),
  ]
  site = Site { outline: corners.map(((along, across)) => turned(bearing.degrees, along, across)) }
  total = 40 * (150_000 + width) / width
  even = Style {
    ..default_style(seed),
    clumping: 0.0,
    round_step: if is_rounded { 100 } else { 1 },
  }

  trunks = plant_exactly(site, List.filled(2, tree(500, 400.0)), even, [1, 1], total).trunks
  expect trunks.count(trunk => distance_along(bearing.degrees, trunk.position) > 100_000.0) >= 20
}

type PathsPerQuarter = Int where 1 <= it <= 50
type PathPercent = Int where 10 <= it <= 90

test "an order is spread over any pattern of paths" (
  bearing: Bearing,
  per_quarter: PathsPerQuarter,
  width: PathPercent,
  first: PathPercent,
  seed: Int,
) {
  // A path's width and the first one's place are percentages of the pitch.
  (side, pitch) = (400_000, 100_000 / per_quarter)
  paths = List.filled_by(4 * per_quarter, i => {
    along = pitch * i + pitch * first / 100
    route: site.Route = [turned(bearing.degrees, along, 0), turned(bearing.degrees, along, side)]
    site.Exclusion(:path, :path(route, pitch * width / 200))
  })

  corners: List<(Int, Int)> = [(0, 0), (side, 0), (side, side), (0, side)]
  outline = corners.map(((along, across)) => turned(bearing.degrees, along, across))
  field = Site { outline, exclusions: paths }
  even = Style { ..default_style(seed), clumping: 0.0 }
  trunks = plant_exactly(field, [tree(500, 400.0)], even, [1], 200).trunks
  for quarter in 0..4 {
    start = 100_000.0 * F64(quarter)
    expect trunks.count(
      trunk => start <= distance_along(bearing.degrees, trunk.position) < start + 100_000.0
    ) >= 25
  }
}
