// Plants exactly the numbers that were ordered, or says which species there's no room for.
import random
import ./allotment { Sizes }
import ./order_darts
import ./density { Clumps }
import ./design { Design, keeps_the_rules }
import ./geometry { Bounds, Length }
import ./order { Order }
import ./patches { Patches }
import ./schedule
import ./site { Site }
import ./species { SpeciesTable }
import ./stand { Trunk }
import ./style { Style }
import ./survey { Survey }
import ./tiles

// A species gets enough ground that its squared spacings add up to no more than this much of it.
const easy_packing = 0.5

// Only narrow ground holds this much.
const hopeless_packing = 0.7

const least_points = 10_000.0

// This bounds the survey's time, where hardly any of the tiles' area is open.
const least_open_part = 1.0 / 16.0

// A part of the total, for when it's lowered.
const first_margin = 0.02

// Work is counted in trunks placed. These allow some 60 tries for a small order, in about a second.
const work_per_try = 2000
const work_per_short_species = 400
const work_limit = 150_000

pub data Planting { patches: Patches, trunks: List<Trunk> }

// The trunks keep the rules, in patches of any size that was given.
pub spec fn Planting.is_sound(self, site: Site, all: SpeciesTable, style: Style) -> Bool {
  keeps_the_rules(@trunks, site, all, @patches, style.rounding)
    and if style.patch_size is some(size) { @patches.patch_size() == size }
}

// Each of these has a number for each species.
pub data Shortfall { wanted: List<Int>, placed: List<Int> }

data Job { site: read Site, species: read SpeciesTable, style: Style, survey: Survey }

// If no total that the order allows will fit, the shortfall is that of the lowest.
pub fn plant(site: Site, all: SpeciesTable, style: Style, ordered: Order) -> Planting {
  require ordered.mix.size == all.size and ordered.total >= 1

  // Each species has exactly its number, and no rule is broken to meet it.
  claim if succeeds {
    ordered.is_met_by(result.trunks) and result.is_sound(site, all, style)
  }

  survey = survey_for(site, all, style, order.share_out(ordered.total, ordered.mix))
  job = Job { site, species: all, style, survey }
  var total = ordered.total, margin = first_margin
  loop {
    planting = job.fill(order.share_out(total, ordered.mix)) catch shortfall {
      if total == ordered.least_total() { fail shortfall }

      // The next total is a margin under what was placed. The margin grows, so that an order that
      // can't fit at all is soon refused.
      kept = shortfall.part_placed(all, style.rounding) - margin
      total = (kept * F64(total)).to_int_clamped(ordered.least_total(), total - 1)
      margin *= 2.0
      continue
    }

    return planting
  }
}

// Each trunk counts for its squared spacing.
fn Shortfall.part_placed(self, all: SpeciesTable, rounding: Length) -> F64 {
  squared_spacings(all, rounding, @placed).sum() / squared_spacings(all, rounding, @wanted).sum()
}

// For each species, the sum of its trunks' squared spacings. No trunks can be closer than
// `rounding`, so that counts as the spacing if it's wider.
fn squared_spacings(all: SpeciesTable, rounding: Length, numbers: [Int]) -> List<F64> {
  List.filled_by(all.size, row => F64(numbers[row]) * F64(max(all[row].spacing, rounding)).powi(2))
}

// Trunks are only planted near the survey's points. So it has two on the open ground for each
// trunk, or for each that could fit if that's fewer.
fn survey_for(site: Site, all: SpeciesTable, style: Style, numbers: [Int]) -> Survey {
  (ground, open_area) = (tiles.cover(site), tiles.open_area(site))
  room = min(1.0, open_area / squared_spacings(all, style.rounding, numbers).sum())
  points = max(least_points, 2.0 * room * F64(numbers.sum()))
  open_part = if open_area > 0.0 { open_area / tiles.area(ground) } else { 0.0 }
  samples =
    (points / max(open_part, least_open_part)).to_int() else panic("a site has at most 4e18 mm²")
  var rng = random.stream(style.seed, 2)
  Survey.scattered(site, ground, samples, style.rounding, edit rng)
}

// Tries one layout after another. A species that was short gets more ground in the next.
fn Job.fill(self, numbers: [Int]) -> Planting {
  claim if succeeds {
    result.is_sound(@site, @species, @style)
      and result.trunks.size == numbers.sum()
      and every row, number in numbers {
        result.trunks.count(trunk => trunk.species == row) == number
      }
  }

  if @survey.points.is_empty() {
    fail Shortfall { wanted: numbers, placed: numbers.map(_ => 0) }
  }

  preferred =
    List.filled_by(numbers.size, row => F64(numbers[row]) / density.allowed(@species[row]))
  fullness = squared_spacings(@species, @style.rounding, numbers).map(area => area / @survey.area())
  distance = @survey.distance(@survey.points, numbers.sum())
  easy = fullness.map(part => part / easy_packing)
  first_shares = allotment.shares(preferred, easy)
  patch_size = @patch_sizes(numbers, first_shares, distance).most

  // In the first round, minor species may stand anywhere. They need less room at the border, where
  // they have fewer neighbours, so a second round lets them go there.
  var rounds: List<List<Size>> = [allotment.minors(@survey, first_shares, patch_size)]
  rounds.push_unique([])
  var rng = random.stream(@style.seed, 1), best = numbers.map(_ => 0)
  for minors in rounds {
    var least = copy easy, tries = 0, work = 0
    for row in minors { least[row] = max(least[row], least_minor_share(numbers)) }
    effort = @effort(minors, numbers.sum(), fullness.sum())
    while tries < effort.tries or work < effort.work {
      shares = allotment.shares(preferred, least)
      planting = @attempt(numbers, shares, minors, distance, edit rng)
      placed = schedule.counts(numbers.size, planting.trunks)
      if placed == numbers { return planting }

      for row, number in numbers {
        if placed[row] < number {
          least[row] = shares[row] * growth(number, placed[row])
          work += work_per_short_species
        } else {
          least[row] = min(least[row], shares[row])
        }
      }

      if progress(numbers, placed) > progress(numbers, best) { best = placed }
      tries += 1
      work += work_per_try + placed.sum()
    }
  }

  fail Shortfall { wanted: numbers, placed: best }
}

// The ground of six average trunks, if that's not too much, since its neighbours' spacings keep a
// species off its borders.
fn least_minor_share(numbers: [Int]) -> F64 {
  1.0 / max(F64(numbers.sum()) / 6.0, 10.0 * F64(numbers.count(number => number > 0)))
}

// A round goes on until it has had both the tries and the work.
data Effort { tries: Int, work: Int }

// A small order depends most on luck, and is the cheapest to try again. `fullness` is its squared
// spacings over the open ground. README.md promises a third, with the default patch size.
fn Job.effort(self, minors: [Size], total: Int, fullness: F64) -> Effort {
  tries = if fullness <= easy_packing { 3 } else { 1 }
  if not minors.is_empty() {
    // Another round follows, so this one is kept short, and a large order skips it if it's
    // hopeless.
    return Effort {
      tries: if fullness < hopeless_packing { tries } else { 0 },
      work: work_limit / 4 - total,
    }
  }

  is_promised = fullness <= 0.35 and @style.patch_size is none
  Effort { tries: if is_promised { 16 } else { tries }, work: work_limit }
}

// How near a try came to the order. Each species counts alike, however few it has.
fn progress(wanted: [Int], placed: [Int]) -> F64 {
  var sum = 0.0
  for row, number in wanted {
    if number > 0 { sum += F64(placed[row]) / F64(number) }
  }

  sum
}

// What to multiply a short species' ground by.
fn growth(wanted: Int, placed: Int) -> F64 { min(1.1 * F64(wanted) / F64(placed), 3.0) }

// `distance` is the mean distance between trunks.
fn Job.attempt(
  self,
  numbers: [Int],
  shares: [F64],
  minors: [Size],
  distance: F64,
  edit rng: random.Rng,
) -> Planting {
  claim result.is_sound(@site, @species, @style)

  sizes = @patch_sizes(numbers, shares, distance)
  design = Design {
    site: @site,
    species: @species,
    patches: allotment.choose_patches(@survey, shares, numbers.sum(), sizes, minors, edit rng),
    clumps: @clumps(distance),
    rounding: @style.rounding,
  }

  trunks = order_darts.plant(design, @survey, numbers, edit rng)
  Planting { patches: design.patches, trunks }
}

// The default size of a patch or a thicket. It grows to `wanted` if the site is large enough, since
// neither would show if it were smaller than the distance between trunks.
fn Job.fitted_size(self, species_count: Int, wanted: F64) -> Length {
  bounds = Bounds.around(@site.outline)
  most = F64(max(bounds.width(), bounds.height())) / (2.5 * F64(species_count).sqrt())
  max(patches.default_size(@site, species_count), geometry.to_length(min(wanted, most)))
}

// By default, the thinnest species' patches are six trunks wide if there's room. They may shrink to
// suit a rare species, while an average one is four trunks wide or the species have few each.
fn Job.patch_sizes(self, numbers: [Int], shares: [F64], distance: F64) -> Sizes {
  claim if @style.patch_size is some(size) { result.piece == size and result.most == size }

  if @style.patch_size is some(size) { return Sizes { piece: size, least: size, most: size } }

  total = F64(numbers.sum())
  var widest = 0.0, species_count = 0
  for row, number in numbers {
    if number == 0 { continue }
    widest = max(widest, distance * (shares[row] * total / F64(number)).sqrt())
    species_count += 1
  }

  most = @fitted_size(species_count, 6.0 * widest)
  smallest = min(4.0 * distance, (@survey.area() / F64(4 * species_count)).sqrt())
  least = min(geometry.to_length(smallest), most)

  // A piece has enough of the survey's points that hardly any is missed.
  Sizes { piece: min(geometry.to_length(4.0 * @survey.area_per_point.sqrt()), least), least, most }
}

// The thickets stay where they are for any total, until the trunks are too few to show them.
fn Job.clumps(self, distance: F64) -> Clumps {
  usual = patches.default_size(@site, @species.size)
  is_too_fine = F64(usual) < 2.0 * distance
  @style.clumps(if is_too_fine { @fitted_size(@species.size, 5.0 * distance) } else { usual })
}
