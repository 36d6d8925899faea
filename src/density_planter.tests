import ./density { Clumping }
import ./helpers { at, default_style, distance, distance_along, open_site, rectangle, tree, turned }
import ./site { Exclusion, Shape }

fn small_thickets(seed: Int, clumping: Clumping) -> Style {
  Style { ..default_style(seed), clumping, clump_size: 25_000 }
}

fn excluding(take shape: Shape) -> Exclusion { Exclusion(:other, shape) }

// An L with a pond, a shed and a road. Each is simple enough to test here without geometry.stet.
fn yard() -> Site {
  Site {
    outline: [at(0, 0), at(60, 0), at(60, 30), at(30, 30), at(30, 60), at(0, 60)],
    exclusions: [
      excluding(:circle(at(15, 45), 8000)),
      excluding(:polygon(rectangle(12, 9))),
      excluding(:path([at(20, -20), at(80, 40)], 2000)),
    ],
  }
}

fn is_open_ground_in_yard(point: Point) -> Bool {
  (x, y) = (F64(point.x) / 1000.0, F64(point.y) / 1000.0)
  0.0 < x < 60.0
    and 0.0 < y < 60.0
    and (x < 30.0 or y < 30.0)
    and distance(point, at(15, 45)) > 8000.0
    and (x > 12.0 or y > 9.0)
    and (x - y - 40.0).abs() / 2.0.sqrt() > 2.0
}

test "a mixed planting keeps the rules" {
  table_of_species: SpeciesTable = [tree(9000, 500.0), tree(700, 4000.0), tree(2500, 300.0)]
  round_step = each(1, 300, 2000)
  site = Site { ..yard(), origin: (-20_123, 777) }
  planter = Planter(site, table_of_species, Style {
    ..small_thickets(each(0..4), each(0.0, 1.0)),
    round_step,
  })

  trunks = planter.plant()

  // A 2 m step has only about a tenth as many places as the shrubs' spacing.
  expect trunks.size > if round_step == 2000 { 50 } else { 100 }
  for i, a in trunks {
    expect is_open_ground_in_yard(a.position)
    expect (a.position.x - 20_123) % round_step == 0 and (a.position.y + 777) % round_step == 0
    expect a.species
      == planter.design.patches.species_of(planter.design.patches.piece_at(a.position))
    for b in trunks[..i] {
      least = max(table_of_species[a.species].spacing, table_of_species[b.species].spacing)
      expect distance(a.position, b.position) >= F64(least)
    }
  }
}

test "the number of trunks follows the preferred density" {
  wanted = each(150.0, 600.0)
  planter =
    Planter(open_site(300, 300), [tree(1000, wanted)], small_thickets(1, each(0.0, 0.7, 1.0)))
  achieved = F64(planter.plant().size) / 9.0
  expect 0.95 < achieved / wanted < 1.05
}

test "thickets have several times as many trunks as glades" {
  chosen = Style { ..small_thickets(1, 0.8), round_step: each(1, 500, 2000) }
  planter = Planter(open_site(200, 200), [tree(1000, 600.0)], chosen)
  factors = planter.plant().map(trunk => planter.design.clumps.factor_at(trunk.position))
  expect factors.count(factor => factor > 1.4) > 3 * factors.count(factor => factor < 0.6)
}

test "ground that's cut off by a wide road is planted too, with no bare places" {
  road = excluding(:path([at(50, -10), at(50, 50)], 30_000))
  site = Site { outline: rectangle(100, 40), exclusions: [road] }
  trunks = Planter(site, [tree(2000, 1.0e6)], small_thickets(1, 0.0)).plant()
  for x in 1..100 {
    if 20 <= x <= 80 { continue }
    for y in 1..40 {
      expect trunks.any(trunk => distance(trunk.position, at(x, y)) < 3000.0)
    }
  }
}

test "a step that's wider than the gap gets a trunk at each multiple that's off the border" {
  chosen = Style { ..small_thickets(1, 0.7), round_step: each(2000, 10_000, 100_000) }
  trunks = Planter(open_site(100, 100), [tree(200, 1.0e5)], chosen).plant()
  expect trunks.size == (100_000 / chosen.round_step - 1).pow(2)
}

test "a site that's smaller than the spacing gets one trunk" {
  expect Planter(open_site(1, 1), [tree(9000, 10.0)], small_thickets(1, 0.5)).plant().size == 1
}

test "a site with no open ground gets no trunks" {
  flooded = Site { outline: rectangle(9, 9), exclusions: [excluding(:circle(at(4, 4), 20_000))] }
  flat = Site { outline: [at(0, 0), at(5, 5), at(9, 9)] }
  dot = Site { outline: [at(0, 0), at(0, 0), at(0, 0)] }
  expect Planter(each(flooded, flat, dot), [tree(1000, 500.0)], small_thickets(1, 0.5))
    .plant()
    .is_empty()
}

test "the largest site and spacing don't overflow" {
  far = 1_000_000
  site = Site { outline: [at(-far, -far), at(far, -far), at(far, far), at(-far, far)] }
  trunks = Planter(site, [tree(geometry.max_length, 0.001)], small_thickets(1, 1.0)).plant()
  expect 2 <= trunks.size <= 9

  coarsest = Style { ..small_thickets(1, 1.0), round_step: geometry.max_length }
  expect Planter(site, [tree(geometry.max_length, 0.001)], coarsest).plant().size == 1
}

test "a seed always gives the same plan, and another seed doesn't" {
  plans =
    [1, 1, 2].map(seed => Planter(yard(), [tree(2000, 400.0)], small_thickets(seed, 0.5)).plant())
  expect plans[0] == plans[1] and plans[0] != plans[2]
}

test "a style's thickets are its design's" {
  fitted = Style { ..small_thickets(each(1, 2), 0.5), clump_size: each(none, 9000) }
  planter = Planter(yard(), [tree(2000, 400.0)], fitted)
  expect planter.design.clumps == fitted.clumps(sizes.default_size(yard(), 1))
}

test "tiers go from the widest spacing to the narrowest" {
  expect tiers([tree(800, 1.0), tree(8000, 1.0), tree(3999, 1.0), tree(4000, 1.0)])
    == [4000, 3999, 800]
  expect tiers([tree(5, 1.0), tree(5, 1.0)]) == [5]
}

test "shrubs don't crowd the large trees out of a small garden" {
  all: SpeciesTable = [tree(800, 6000.0), tree(1500, 2000.0), tree(4000, 300.0), tree(8000, 100.0)]
  trunks = Planter(open_site(40, 30), all, small_thickets(each(1..=8), 0.7)).plant()
  for row in 0..all.size { expect trunks.count(trunk => trunk.species == row) >= 2 }
}

test "each species of a mix gets about its density, on its share of the ground" {
  all: SpeciesTable = [tree(1000, 900.0), tree(2500, 300.0)]
  trunks = Planter(open_site(400, 400), all, small_thickets(1, 0.7)).plant()
  for row in 0..all.size {
    achieved = F64(trunks.count(trunk => trunk.species == row)) / 8.0
    expect 0.9 < achieved / all[row].density < 1.1
  }
}

test "every species gets some of a hedge along two sides of a field" {
  hedge = Site { outline: [at(0, 0), at(500, 0), at(500, 1), at(1, 1), at(1, 500), at(0, 500)] }
  all: SpeciesTable = List.filled(5, tree(1000, 2000.0))
  trunks = Planter(hedge, all, small_thickets(each(4..=6), 0.7)).plant()
  for row in 0..all.size { expect trunks.count(trunk => trunk.species == row) > 0 }
}

type Degrees = Int where 0 <= it < 360
type StripLength = Int where 500 <= it <= 3000  // In metres.
type StripWidth = Int where 300 <= it <= 5000   // In millimetres.

// How the ground beside a strip is ruled out.
type Beside = off_site | polygon | path

data Strip { direction: Degrees, length: StripLength, width: StripWidth, beside: Beside }

// The point that's so many millimetres along the strip, and so many to the left of its right edge.
fn Strip.point(self, along: Int, across: Int) -> Point { turned(F64(@direction), along, across) }

fn Strip.band(self, right: Int, left: Int) -> geometry.Polygon {
  end = 1000 * @length
  [@point(0, right), @point(end, right), @point(end, left), @point(0, left)]
}

fn Strip.site(self) -> Site {
  field = 400_000
  middle = [@point(0, @width + field), @point(1000 * @length, @width + field)]
  shape: Shape = match @beside {
    :off_site => return Site { outline: @band(0, @width) }
    :polygon => :polygon(@band(@width, field))
    :path => :path(copy middle[..], field)
  }

  Site { outline: @band(0, field), exclusions: [excluding(shape)] }
}

test "any strip of open ground is planted from end to end" (strip: Strip, seed: Int) {
  trunks = Planter(strip.site(), [tree(4000, 1.0e6)], small_thickets(seed, 0.0)).plant()
  ends = [0.0, 1000.0 * F64(strip.length)]
  places = (
    trunks.map(trunk => distance_along(F64(strip.direction), trunk.position)) + ends
  ).sorted_by(place => place)
  for i in 1..places.size { expect places[i] - places[i - 1] < 8.0 * 4000.0 }
}

// Patches are dealt whole, so a species may be about one patch from its share, and `slack` metres.
fn expect_even_shares(strip: Strip, seed: Int, slack: Int = 0) {
  all: SpeciesTable = List.filled(4, tree(4000, 100.0))
  planter = Planter(strip.site(), all, Style { ..small_thickets(seed, 0.0), patch_size: 25_000 })

  // There are five points across the strip for each metre along it.
  var points = [0; 4]
  for along in 0..strip.length {
    for across in 0..5 {
      point = strip.point(1000 * along + 200 * across + 100, strip.width * (2 * across + 1) / 10)
      points[planter.design.patches.species_of(planter.design.patches.piece_at(point))] += 1
    }
  }

  expect points.all(count => (count / 5 - strip.length / 4).abs() < 30 + slack)
}

test "any strip of open ground is shared evenly among the species" (strip: Strip, seed: Int) {
  // The survey is a sample, so it may misjudge a share by a few percent of it.
  expect_even_shares(strip, seed, slack: strip.length / 100)
}

test "a strip that lines up with its tiles' diagonals is shared evenly too" {
  (width, seed) = each((301, 2), (401, 3))
  expect_even_shares(Strip { direction: 123, length: 2230, width, beside: :off_site }, seed)
}

test "a strip that fills its bounds is shared evenly too" {
  expect_even_shares(
    Strip { direction: each(0, 90), length: 2167, width: 300, beside: :off_site },
    0,
  )
}
