import ./geometry { Coordinate, Point }
import ./helpers { tree }

fn named(name: Str) -> Species { Species { ..tree(1), name } }

fn trunk_at(x: Coordinate, y: Coordinate, row: Size) -> Trunk {
  Trunk { position: Point { x, y }, species: row, spacing: 1, gap: 1 }
}

test "the CSV has exact positions in the user's coordinates, and safe names" {
  corner = Point { x: 0, y: 0 }
  site = Site { origin: (-1000, 5_000_000_000), outline: [corner, corner, corner] }
  trunks = [trunk_at(950, 1, 0), trunk_at(3500, -20, 1)]
  expect csv.rows(trunk_csv(site, [named("Oak, red"), named("=1+1")], trunks), ',') == [
    ["x", "y", "species"],
    ["-0.050", "5000000.001", "Oak, red"],
    ["2.500", "4999999.980", "'=1+1"],
  ]
}

// The proof allows for a ' in any cell, but one in a coordinate would stop a program reading it.
test "a coordinate reads back as a plain number" (east: i32, north: i32, position: Point) {
  origin = (Int(east) * 400, Int(north) * 400)
  site = Site { origin, outline: [position, position, position] }
  [_, [x, y, _]] = csv.rows(
    trunk_csv(site, [named("=A1")], [trunk_at(position.x, position.y, 0)]),
    ',',
  ) else panic("one trunk")
  expect x.to_float() == F64(origin.0 + position.x) / 1000.0
  expect y.to_float() == F64(origin.1 + position.y) / 1000.0
}

test "every species is counted, even one with no trunks" {
  trunks = [trunk_at(0, 0, 2), trunk_at(5, 0, 0), trunk_at(9, 0, 2)]
  expect count_table([named("Oak"), named("Yew"), named("Silver birch")], trunks) == """
    Species       Trunks
    Oak                1
    Yew                0
    Silver birch       2
    Total              3

    """
}
