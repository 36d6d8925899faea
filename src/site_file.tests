const garden = `
  {
    "outline": [[100, 200], [140, 200], [140, 220], [120, 220], [120, 240], [100, 240]],
    "exclusions": [
      {"kind": "pond", "circle": {"centre": [110, 230], "radius": 4}},
      {"polygon": [[130, 210], [135, 210], [135, 215], [130, 215]]},
      {"path": {"points": [[90, 205], [110, 205], [110, 215]], "width": 2}}
    ]
  }
  `

fn allows(x: F64, y: F64) -> Bool {
  site = parse(garden)
  site.allows(to_point((x, y), site.origin))
}

fn problem(source: Str) -> Text {
  _ = parse(source) catch e { return e.message }
  "no problem"
}

fn problem_with(exclusion: Str) -> Text {
  problem(`{"outline": [[0, 0], [9, 0], [0, 9]], "exclusions": [` + exclusion + "]}")
}

test "the outline keeps trunks in, and off its border" {
  expect allows(125.0, 219.999) and allows(139.999, 201.0) and allows(100.001, 220.0)
  expect not allows(125.0, 220.0) and not allows(140.0, 201.0) and not allows(100.0, 220.0)
  expect not allows(130.0, 230.0) and not allows(99.0, 220.0)
}

test "each shape keeps trunks out, and off its border" {
  expect not allows(110.0, 230.0) and not allows(114.0, 230.0) and allows(114.001, 230.0)
  expect not allows(132.0, 212.0) and not allows(135.0, 212.0) and allows(135.001, 212.0)
  expect not allows(105.0, 205.0) and not allows(105.0, 206.0) and allows(105.0, 206.001)
  expect not allows(111.0, 210.0) and allows(111.001, 210.0)
}

test "a path has round ends, and isn't closed into a loop" {
  expect not allows(110.0, 216.0) and allows(110.9, 215.9) and allows(104.0, 212.0)
}

test "a path is drawn as a path unless it says otherwise" {
  expect parse(garden).exclusions.map(exclusion => exclusion.kind) == [:pond, :other, :path]
}

test "map coordinates are rounded to the millimetre" {
  site = parse(`{"outline": [[512345.6784, 9876543.2], [512445, 9876543.2], [512400, 9876600]]}`)
  expect site.origin == (512_345_678, 9_876_543_200)
  expect site.outline[1] == Point { x: 99_322, y: 0 }
}

test "a mistake is named" {
  expect problem(`{"outline": [[0, 0], [1, 1]]}`) == `"outline": needs at least 3 points`
  expect problem(`{"outline": [[0, 0], [1, 1], [0, 1]], "exclusion": []}`)
    == `line 1: exclusion isn't allowed here. Did you mean exclusions?`
  expect problem(`{"outline": [[0, 0], [1, 1], [1e300, 1]]}`)
    == `"outline[2][0]": must be between -1e9 and 1e9`
  expect problem(`{"outline": [[0, 0], [1, 1], ["NaN", 1]]}`)
    == `"outline[2][0]": must be between -1e9 and 1e9`
  expect problem(`{"outline": [[0, 0], [1, 1], [2000000, 1]]}`)
    == "[2000000, 1] is over 1,000 km from the outline's first point"
  expect problem_with(`{"circle": {"centre": [1, 1], "radius": 0}}`)
    == `"exclusions[0].circle.radius": must be 0.001 to 1000000`
  expect problem_with(`{"circle": {"centre": [1, 1], "radius": 1.23456}}`)
    == `"exclusions[0].circle.radius": must have at most 3 digits after the point`
  expect problem_with(`{"path": {"points": [[1, 1]], "width": 1}}`)
    == `"exclusions[0].path.points": needs at least 2 points`
}

test "an exclusion has exactly one shape" {
  two = `{"circle": {"centre": [1, 1], "radius": 1}, "polygon": [[0, 0], [1, 0], [0, 1]]}`
  expect problem_with(each(`{"kind": "pond"}`, two))
    == `"exclusions[0]": needs exactly one of polygon, circle and path`
}

test "a damaged file is read or refused, and never panics" (position: u16, new_byte: u8?) {
  var source = copy garden.bytes
  index = Int(position) % source.size
  if new_byte is some(byte) { source[index] = byte } else { source.truncate(index) }
  site = parse(source) catch _ { return }
  _ = site.allows(Point { x: 5000, y: 5000 })
}
