// Plants exactly the numbers that were ordered, or says which species there's no room for.
import random
import ./allotment { Allotment, Sizes }
import ./density { Clumps }
import ./design { Design, keeps_the_rules }
import ./effort { Effort }
import ./geometry { Length }
import ./order { Order }
import ./order_darts
import ./patches { Patches }
import ./schedule
import ./site { Site }
import ./sizes
import ./species { SpeciesTable }
import ./stand { Trunk }
import ./style { Style }
import ./survey { Survey }
import ./tiles

const least_points = 10_000.0

// This bounds the survey's time, where hardly any of the tiles' area is open.
const least_open_part = 1.0 / 16.0

// A part of the total, for when it's lowered.
const first_margin = 0.02

pub data Planting { patches: Patches, trunks: List<Trunk> }

// The trunks keep the rules, in patches of any size that was given.
pub spec fn Planting.is_sound(self, site: Site, all: SpeciesTable, style: Style) -> Bool {
  keeps_the_rules(@trunks, site, all, @patches, style.round_step)
    and if style.patch_size is some(size) { @patches.piece_size() == size }
}

// Each of these has a number for each species.
pub data Shortfall { wanted: List<Int>, placed: List<Int> }

data Job { site: read Site, species: read SpeciesTable, style: Style, survey: Survey }

// If no total that the order allows will fit, the shortfall is that of the lowest.
pub fn plant(site: Site, all: SpeciesTable, style: Style, ordered: Order) -> Planting {
  require ordered.mix.size == all.size and ordered.total >= 1

  // Each species has exactly its number, and no rule is broken to meet it.
  claim if succeeds {
    ordered.is_met_by(result.trunks) and result.is_sound(site, all, style)
  }

  survey = survey_for(site, all, style, order.share_out(ordered.total, ordered.mix))
  job = Job { site, species: all, style, survey }
  var total = ordered.total, margin = first_margin
  loop {
    planting = job.fill(order.share_out(total, ordered.mix)) catch shortfall {
      if total == ordered.least_total() { fail shortfall }

      // The next total is a margin under what was placed. The margin grows, so that an order that
      // can't fit at all is soon refused.
      kept = shortfall.part_placed(all, style.round_step) - margin
      total = (kept * F64(total)).to_int_clamped(ordered.least_total(), total - 1)
      margin *= 2.0
      continue
    }

    return planting
  }
}

// Each trunk counts for its squared spacing.
fn Shortfall.part_placed(self, all: SpeciesTable, round_step: Length) -> F64 {
  squared_spacings(all, round_step, @placed).sum()
    / squared_spacings(all, round_step, @wanted).sum()
}

// For each species, the sum of its trunks' squared spacings. No trunks can be closer than
// `round_step`, so that counts as the spacing if it's wider.
fn squared_spacings(all: SpeciesTable, round_step: Length, numbers: [Int]) -> List<F64> {
  List.filled_by(
    all.size,
    row => F64(numbers[row]) * F64(max(all[row].spacing, round_step)).powi(2),
  )
}

// Trunks are only planted near the survey's points. So it has two on the open ground for each
// trunk, or for each that could fit if that's fewer.
fn survey_for(site: Site, all: SpeciesTable, style: Style, numbers: [Int]) -> Survey {
  (ground, open_area) = (tiles.cover(site), tiles.open_area(site))
  room = min(1.0, open_area / squared_spacings(all, style.round_step, numbers).sum())
  points = max(least_points, 2.0 * room * F64(numbers.sum()))
  open_part = if open_area > 0.0 { open_area / tiles.area(ground) } else { 0.0 }
  samples =
    (points / max(open_part, least_open_part)).to_int() else panic("a site has at most 4e18 mm²")
  var rng = random.stream(style.seed, 2)
  Survey.scattered(site, ground, samples, style.round_step, edit rng)
}

// An order's numbers, and what they ask of the ground. `fullness` is their squared spacings over
// the open ground, and `distance` is the mean distance between trunks.
data Needs { numbers: [Int], ground: Allotment, fullness: F64, distance: F64 }

// A run of tries. The species in `minors` take their ground first, so they may stand anywhere.
data Pass { minors: List<Size>, effort: Effort }

// Plants exactly these numbers, or fails with the try that came nearest.
fn Job.fill(self, numbers: [Int]) -> Planting {
  claim if succeeds {
    result.is_sound(@site, @species, @style) and result.has_exactly(numbers)
  }

  var nearest = Shortfall { wanted: numbers, placed: numbers.map(_ => 0) }
  if @survey.points.is_empty() { fail nearest }

  needs = @needs(numbers)
  var rng = random.stream(@style.seed, 1)
  for pass in @passes(needs) {
    if @run_pass(needs, pass, edit nearest, edit rng) is some(planting) { return planting }
  }

  fail nearest
}

spec fn Planting.has_exactly(self, numbers: [Int]) -> Bool {
  @trunks.size == numbers.sum()
    and every row, number in numbers { @trunks.count(trunk => trunk.species == row) == number }
}

fn Job.needs(self, numbers: [Int]) -> Needs {
  claim result.numbers == numbers

  preferred =
    List.filled_by(numbers.size, row => F64(numbers[row]) / density.allowed(@species[row]))
  fullness =
    squared_spacings(@species, @style.round_step, numbers).map(area => area / @survey.area())
  Needs {
    numbers,
    ground: Allotment(preferred, fullness),
    fullness: fullness.sum(),
    distance: @survey.distance(@survey.points, numbers.sum()),
  }
}

// If there are minor species, an early pass lets them stand anywhere. They need less room at the
// border, where they have fewer neighbours, so the last pass lets them go there.
fn Job.passes(self, needs: Needs) -> List<Pass> {
  last = Pass {
    minors: [],
    effort: effort.for_last_pass(needs.fullness, @style.patch_size is none),
  }

  shares = needs.ground.shares()
  minors = allotment.minors(@survey, shares, @patch_sizes(needs, shares).most)
  if minors.is_empty() { return [last] }
  [Pass { minors, effort: effort.for_early_pass(needs.fullness, needs.numbers.sum()) }, last]
}

// Tries one design after another, until the numbers are met or the pass's effort is spent.
fn Job.run_pass(
  self,
  needs: Needs,
  pass: Pass,
  edit nearest: Shortfall,
  edit rng: random.Rng,
) -> Planting? {
  claim if result is some(planting) {
    planting.is_sound(@site, @species, @style) and planting.has_exactly(needs.numbers)
  }

  var ground = copy needs.ground, left = pass.effort
  ground.make_room_for(pass.minors, needs.numbers)
  while not left.is_spent() {
    planting = @attempt(needs, ground.shares(), pass.minors, edit rng)
    placed = schedule.counts(needs.numbers.size, planting.trunks)
    if placed == needs.numbers { return planting }

    ground.adjust(needs.numbers, placed)
    left.spend(needs.numbers, placed)
    nearest.keep_if_nearer(placed)
  }

  none
}

fn Shortfall.keep_if_nearer(edit self, placed: [Int]) {
  if progress(@wanted, placed) > progress(@wanted, @placed) { @placed = placed }
}

// How near a try came to the order. Each species counts alike, however few it has.
fn progress(wanted: [Int], placed: [Int]) -> F64 {
  var sum = 0.0
  for row, number in wanted {
    if number > 0 { sum += F64(placed[row]) / F64(number) }
  }

  sum
}

fn Job.attempt(
  self,
  needs: Needs,
  shares: [F64],
  minors: [Size],
  edit rng: random.Rng,
) -> Planting {
  claim result.is_sound(@site, @species, @style)

  (total, sizes) = (needs.numbers.sum(), @patch_sizes(needs, shares))
  design = Design {
    site: @site,
    species: @species,
    patches: allotment.choose_patches(@survey, shares, total, sizes, minors, edit rng),
    clumps: @clumps(needs.distance),
    round_step: @style.round_step,
  }

  trunks = order_darts.plant(design, @survey, needs.numbers, edit rng)
  Planting { patches: design.patches, trunks }
}

// By default, the thinnest species' patches are six trunks wide if there's room. They may shrink to
// suit a rare species, while an average one is four trunks wide or the species have few each.
fn Job.patch_sizes(self, needs: Needs, shares: [F64]) -> Sizes {
  claim if @style.patch_size is some(size) { result.piece == size and result.most == size }

  if @style.patch_size is some(size) { return Sizes { piece: size, least: size, most: size } }

  (total, distance) = (F64(needs.numbers.sum()), needs.distance)
  var widest = 0.0, species_count = 0
  for row, number in needs.numbers {
    if number == 0 { continue }
    widest = max(widest, distance * (shares[row] * total / F64(number)).sqrt())
    species_count += 1
  }

  most = sizes.grown_towards(6.0 * widest, @site, species_count)
  smallest = min(4.0 * distance, (@survey.area() / F64(4 * species_count)).sqrt())
  least = min(geometry.to_length(smallest), most)

  // A piece has enough of the survey's points that hardly any is missed.
  Sizes { piece: min(geometry.to_length(4.0 * @survey.area_per_point.sqrt()), least), least, most }
}

// The thickets stay where they are for any total, until the trunks are too few to show them.
fn Job.clumps(self, distance: F64) -> Clumps {
  usual = sizes.default_size(@site, @species.size)
  if F64(usual) >= 2.0 * distance { return @style.clumps(usual) }
  @style.clumps(sizes.grown_towards(5.0 * distance, @site, @species.size))
}
