// Makes one try at an order for order_planter, by planting its numbers in a given Design.
//
// It's Poisson disk sampling with darts. They land all over a species' patches, so the planting is
// even whenever it stops. The gap starts wide, and narrows each time that darts stop finding room,
// until only the spacing is left.
import random
import ./design { Design, keeps_the_rules }
import ./geometry { Bounds, Coordinate, Point }
import ./grid { Grid }
import ./stand { Stand, Trunk }
import ./survey { Survey }

// The first gap's square, over the ground that each trunk has. It lets about half of them in.
const first_packing = 0.9
const narrowing = 0.9

// The gap narrows when it takes more darts than this to place a trunk.
const darts_before_narrowing = 15

// Darts are judged in batches of at least this many.
const least_batch = 200

// With only the spacing left, a species gets this many darts for each trunk that it has, and some
// more.
const patience = 60
const least_patience = 2000

// One species' number, and the survey's points that are in its patches.
data Bed { row: Size, number: Int, points: List<Point> = [], first_gap: F64 = 0.0 }

// Plants each row's number, or as many as there's room for. The survey's points have to be rounded
// as the design's trunks are.
pub fn plant(design: Design, survey: Survey, numbers: [Int], edit rng: random.Rng) -> List<Trunk> {
  claim keeps_the_rules(result, design.site, design.species, design.patches, design.round_step)

  var beds = List.filled_by(numbers.size, row => Bed { row, number: numbers[row] })
  for point in survey.points { beds[design.species_at(point)].points.push(point) }
  beds.retain(bed => bed.number > 0 and not bed.points.is_empty())
  for edit bed in beds { bed.first_gap = first_gap(design, survey, bed) }

  // Large trees are planted first, or the shrubs around a small patch could leave them no room.
  beds.sort_by(bed => -design.species[bed.row].spacing)
  var stand = Stand(grid_for(design, survey, beds), :smaller)
  for bed in beds { scatter(design, survey, edit stand, bed, edit rng) }
  stand.trunks
}

// In millimetres, where the clumping's factor is 1.
fn first_gap(design: Design, survey: Survey, bed: Bed) -> F64 {
  mean_factor = bed.points.sum(point => design.clumps.factor_at(point)) / F64(bed.points.size)
  survey.distance(bed.points, bed.number) * (first_packing * mean_factor).sqrt()
}

// A grid with about one trunk to a cell, for the densest species. It's coarser if that would take
// far more cells than there are trunks.
fn grid_for(design: Design, survey: Survey, beds: [Bed]) -> Grid {
  gaps = beds.map(bed => max(bed.first_gap, F64(design.species[bed.row].spacing)))
  mean_distance = (survey.area() / beds.sum(bed => F64(bed.number))).sqrt()
  cell_size =
    max(gaps.min_by(gap => gap) else panic("some species has ground"), mean_distance / 8.0)
  Grid(Bounds.around(design.site.outline), geometry.to_length(cell_size))
}

fn scatter(design: Design, survey: Survey, edit stand: Stand, bed: Bed, edit rng: random.Rng) {
  proved require every trunk in stand.trunks { design.belongs(trunk) }
  claim every trunk in stand.trunks { design.belongs(trunk) }

  tightest = F64(design.species[bed.row].spacing) * design.clumps.least_factor().sqrt()
  var gap = bed.first_gap, placed = 0, darts = 0, hits = 0
  while placed < bed.number {
    // Thickets get more darts. Otherwise glades, which have fewer places, would fill up first.
    aim = bed.points[rng.below(bed.points.size)]
    if gap > tightest and 2.0 * rng.float() > design.clumps.factor_at(aim) { continue }

    darts += 1
    if throw(design, survey, edit stand, bed.row, aim, gap, edit rng) {
      placed += 1
      hits += 1
    }

    if gap > tightest {
      if darts < max(least_batch, placed / 4) { continue }
      if darts > darts_before_narrowing * hits { gap *= narrowing }
    } else {
      if darts < max(least_patience, placed) { continue }
      if is_hopeless(bed.number, placed, darts, hits) { return }
    }

    darts = 0
    hits = 0
  }
}

// Whether the rest would take too long at the last batch's rate. Only so many of the rest count, so
// that the ground is nearly full when a number that's far too large is given up.
fn is_hopeless(number: Int, placed: Int, darts: Int, hits: Int) -> Bool {
  rest = min(number - placed, placed / 2 + 1)
  F64(rest) * F64(darts) > F64(hits) * F64(patience * placed + least_patience)
}

// Tries a place near one of a bed's points, and returns whether it got a trunk. A place that's
// off the bed is drawn towards that point, so a small patch takes no more darts than a large one.
fn throw(
  design: Design,
  survey: Survey,
  edit stand: Stand,
  row: Size,
  aim: Point,
  gap: F64,
  edit rng: random.Rng,
) -> Bool {
  proved require every trunk in stand.trunks { design.belongs(trunk) }
  claim every trunk in stand.trunks { design.belongs(trunk) }

  var east = rng.between(-2 * survey.pitch.0, 2 * survey.pitch.0)
  var north = rng.between(-2 * survey.pitch.1, 2 * survey.pitch.1)
  loop {
    if shifted(design, aim, east, north) is some(position) and design.species_at(position) == row {
      spacing = design.species[row].spacing
      local_gap = geometry.to_length(gap / design.clumps.factor_at(position).sqrt())
      trunk = Trunk { position, species: row, spacing, gap: max(local_gap, spacing) }

      // The order is for speed, since the site's test visits every edge.
      if stand.is_plainly_crowded(trunk) { return false }
      if design.site.allows(position) {
        if not stand.has_room_for(trunk) { return false }
        stand.add(trunk)
        return true
      }
    }

    if east == 0 and north == 0 {
      panic("a bed's points are round and open, in its own patches")
    }

    east /= 2
    north /= 2
  }
}

// A dart is rounded before anything is tested, since rounding a trunk could break any rule.
fn shifted(design: Design, point: Point, east: Int, north: Int) -> Point? {
  place = Point { x: try Coordinate.of(point.x + east), y: try Coordinate.of(point.y + north) }
  design.site.round(place, design.round_step)
}
