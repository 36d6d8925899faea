import ./geometry { Polygon }
import ./helpers { at, open_site, tree }
import ./site { Exclusion }

fn square(low: Int, high: Int) -> Polygon {
  [at(low, low), at(high, low), at(high, high), at(low, high)]
}

fn is_about(estimate: Int, wanted: Int) -> Bool { 0.9 < F64(estimate) / F64(wanted) < 1.1 }

test "each species has an equal share, at the density that its spacing allows" {
  hectare = open_site(100, 100)
  expect trunks(hectare, [tree(1000, 100.0), tree(1000, 300.0)]) == 200
  expect trunks(hectare, [tree(10_000, 1.0e6)]) == 62
}

test "a thin or mostly excluded site is judged by its open ground" {
  // Each of these has 30 ha of it.
  verge = Site { outline: [at(0, 0), at(75_000, 100_000), at(75_003, 100_000), at(3, 0)] }
  shore = Site {
    outline: square(0, 75_000),
    exclusions: [Exclusion(:pond, :polygon(square(1, 74_999)))],
  }

  expect is_about(trunks(each(verge, shore), [tree(1000, 1000.0)]), 30_000)
}

test "a site with no open ground has an estimate of 0" {
  flooded = Site {
    outline: square(0, 40_000),
    exclusions: [Exclusion(:pond, :polygon(square(-5, 40_005)))],
  }

  flat = Site { outline: [at(0, 0), at(50_000, 50_000), at(90_000, 90_000)] }
  expect trunks(each(flooded, flat), [tree(1, 1.0e8)]) == 0
}

test "the largest site and density don't overflow" {
  site = Site { outline: square(-1_000_000, 1_000_000) }
  expect is_about(trunks(site, [tree(1, 1.0e8)]), 40_000_000_000_000_000)
}

test "a mix's total is the ground over the mean that a trunk takes, at the densities allowed" {
  hectare = open_site(100, 100)
  expect total_for(hectare, [tree(2500, 200.0), tree(1800, 600.0)], [0.5, 1.5]) == 400
  expect total_for(hectare, [tree(10_000, 1.0e6), tree(1000, 100.0)], [1, 1]) == 77
  expect total_for(hectare, [tree(1000, 0.001), tree(1000, 100.0)], [0, 1]) == 100
}
