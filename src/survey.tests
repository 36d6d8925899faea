import ./tiles

test "a survey's points are a pitch apart, and add up to the open ground" {
  corners: geometry.Polygon = [
    Point { x: 0, y: 0 },
    Point { x: 80_000, y: 0 },
    Point { x: 0, y: 50_000 },
  ]
  triangle = Site { outline: corners }
  found = Survey.in_rows(triangle, tiles.cover(triangle), 10_000)
  expect found.points.all(point => triangle.allows(point))
  expect found.pitch == (801, 501) and found.points[1].x - found.points[0].x == 800
  expect 1.97e9 < found.area() < 2.03e9
}
