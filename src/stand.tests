type Near = Int where -30 <= it <= 30
type Small = Int where 1 <= it <= 25
data Candidate { x: Near, y: Near, spacing: Small, gap: Small }

fn trunk_at(x: Near, y: Near, spacing: Small, gap: Small) -> Trunk {
  Trunk { position: Point { x, y }, species: 0, spacing, gap: max(gap, spacing) }
}

// Some candidates fall outside this grid.
fn empty_stand(cell_size: Small, rule: GapRule = :mean) -> Stand {
  bounds = geometry.Bounds { low: Point { x: -20, y: -20 }, high: Point { x: 20, y: 25 } }
  Stand(Grid(bounds, cell_size), rule)
}

test "the grid gives the same answer as looking at every trunk" (
  cell_size: Small,
  candidates: List<Candidate>,
  rule: GapRule,
) {
  var stand = empty_stand(cell_size, rule)
  for each_one in candidates {
    trunk = trunk_at(each_one.x, each_one.y, each_one.spacing, each_one.gap)
    has_room = stand.has_room_for(trunk)
    expect has_room == not stand.trunks.any(other => trunk.crowds(other, rule))
    expect not (has_room and stand.is_plainly_crowded(trunk))
    if has_room { stand.add(trunk) }
  }
}

test "the larger spacing counts, whichever trunk came first" {
  (first, second) = each((20, 2), (2, 20))
  var stand = empty_stand(2)
  stand.add(trunk_at(0, 0, first, first))
  expect not stand.has_room_for(trunk_at(12, 15, second, second))
  expect stand.has_room_for(trunk_at(12, 16, second, second))
}

test "trunks keep the mean of their gaps, up to twice the smaller one" {
  (gap, least) = each((10, 15), (4, 8))
  var stand = empty_stand(2)
  stand.add(trunk_at(0, 0, 1, 20))
  expect not stand.has_room_for(trunk_at(least - 1, 0, 1, gap))
  expect stand.has_room_for(trunk_at(least, 0, 1, gap))
}

type Wide = Int where 1 <= it <= 300
type Far = Int where -300 <= it <= 300

// Among ground cover, a thin tree's gap is hundreds of cells wide, and there are millions of tries.
// A search of all those cells runs into a test's limit on steps.
test "a wide gap is searched both rightly and quickly" (
  gap: Wide,
  other_gap: Wide,
  x: Far,
  y: Far,
  rule: GapRule,
) {
  bounds = geometry.Bounds { low: Point { x: -300, y: -300 }, high: Point { x: 300, y: 300 } }
  other = Trunk { position: Point { x, y }, species: 0, spacing: 1, gap: other_gap }
  var stand = Stand(Grid(bounds, 1), rule)
  stand.add(other)
  for east in -100..100 {
    for north in -100..100 {
      trunk = Trunk { position: Point { x: east, y: north }, species: 0, spacing: 1, gap }
      expect stand.has_room_for(trunk) == not trunk.crowds(other, rule)
    }
  }
}
