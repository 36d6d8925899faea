fn site_from(origin: (Int, Int)) -> Site {
  corner = Point { x: 0, y: 0 }
  Site { origin, outline: [corner, corner, corner] }
}

test "a point is rounded in the user's coordinates, on either side of zero" {
  site = site_from((4600, -3400))
  expect site.round(Point { x: 0, y: 0 }, 1000) == Point { x: 400, y: 400 }
  expect site.round(Point { x: -101, y: -101 }, 1000) == Point { x: -600, y: -600 }
}

test "a step of a millimetre moves no point" (east: i32, north: i32, point: Point) {
  expect site_from((east, north)).round(point, 1) == point
}

test "a point isn't rounded to beyond any site" {
  far = geometry.max_length
  expect site_from((-400_000, 0)).round(Point { x: far, y: 0 }, far) is none
}
