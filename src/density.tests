import ./helpers { tree }

fn factors_along_a_line(clumping: Clumping, pitch: Int) -> List<F64> {
  clumps = Clumps(clumping, 40_000, 7)
  List.filled_by(20_000, i => clumps.factor_at(Point { x: i * pitch, y: i * pitch / 3 }))
}

test "density rises and falls around the preferred one" {
  factors = factors_along_a_line(1.0, 5000)
  expect factors.all(factor => 0.049 < factor < 1.951)
  expect factors.any(factor => factor < 0.2) and factors.any(factor => factor > 1.8)
  expect (factors.sum() / F64(factors.size) - 1.0).abs() < 0.03
}

test "density changes smoothly" {
  factors = factors_along_a_line(1.0, 100)
  for i in 1..factors.size { expect (factors[i] - factors[i - 1]).abs() < 0.04 }
}

test "without clumping, density is even" {
  expect factors_along_a_line(0.0, 5000).all(factor => factor == 1.0)
}

test "four times the density halves the gap, as far as the spacing" {
  expect gap(tree(1000, 62.0), 1.0) == 10_000 and gap(tree(1000, 62.0), 4.0) == 5000
  expect gap(tree(6000, 62.0), 4.0) == 6000
}

test "the thinnest and the densest plantings have a gap" {
  expect gap(tree(1, 0.001), 1.0 - max_swing) < 12_000_000
  expect gap(tree(1, 1.0e8), 1.0 + max_swing) == 6
}

test "a ceiling names the spacing or the step, whichever is lower" {
  even = Clumps.even()
  expect ceiling(tree(10_000, 62.0), even, 10_000) is none
  expect ceiling(tree(10_000, 400.0), even, 10_000)
    == Ceiling { cause: :spacing, per_hectare: 62.0 }
  expect ceiling(tree(10_000, 400.0), even, 20_000)
    == Ceiling { cause: :round_step, per_hectare: 25.0 }
}
