// Decides how much ground each species of an order gets, and finds patches that give it that.
import random
import ./dealing
import ./geometry { Length }
import ./patches { Patches }
import ./survey { Survey }

// A species gets enough ground that its squared spacings add up to no more than this much of it.
pub const easy_fullness = 0.5

// The ground that each species would like, in any unit, and the least fraction that it should get.
pub type Allotment { preferred: List<F64>, least: List<F64> }

// `fullness` is each species' squared spacings over the open ground.
pub fn Allotment.new(take preferred: List<F64>, fullness: [F64]) -> Allotment {
  Allotment { preferred, least: fullness.map(part => part / easy_fullness) }
}

pub fn Allotment.shares(self) -> List<F64> { shares(@preferred, @least) }

// Gives each of them the ground of six average trunks, if that's not too much, since its
// neighbours' spacings keep a species off its borders.
pub fn Allotment.make_room_for(edit self, minor_rows: [Size], numbers: [Int]) {
  room = 1.0 / max(F64(numbers.sum()) / 6.0, 10.0 * F64(numbers.count(number => number > 0)))
  for row in minor_rows { @least[row] = max(@least[row], room) }
}

// After a try with these shares, a species that was short gets more ground.
pub fn Allotment.adjust(edit self, wanted: [Int], placed: [Int]) {
  for row, share in @shares() {
    @least[row] = if placed[row] < wanted[row] {
      share * growth(wanted[row], placed[row])
    } else {
      min(@least[row], share)
    }
  }
}

// What to multiply a short species' ground by.
fn growth(wanted: Int, placed: Int) -> F64 { min(1.1 * F64(wanted) / F64(placed), 3.0) }

// Fractions of the ground that add up to 1. They're in proportion to `preferred`, except that none
// is under its `least` fraction. If those add up to more than 1, the shares are in proportion to
// them.
fn shares(preferred: [F64], least: [F64]) -> List<F64> {
  var low = 0.0, high = 1.0 / preferred.sum()
  for _ in 0..50 {
    scale = (low + high) / 2.0
    if scaled(preferred, scale, least).sum() < 1.0 { low = scale } else { high = scale }
  }

  ground = scaled(preferred, low, least)
  whole = ground.sum()
  ground.map(area => area / whole)
}

fn scaled(preferred: [F64], scale: F64, least: [F64]) -> List<F64> {
  List.filled_by(preferred.size, row => max(scale * preferred[row], least[row]))
}

// A patch may be from `least` to `most` wide. If minor species take their ground first, it's put
// together from pieces that are `piece` wide.
pub data Sizes { piece: Length, least: Length, most: Length } where piece <= least <= most

// A species is minor if its ground is under this many patches, and under half of another's.
const few_patches = 8.0

pub fn minors(found: Survey, wanted: [F64], patch_size: Length) -> List<Size> {
  largest = wanted.max_by(share => share) else panic("an order has a species")
  limit = min(few_patches * F64(patch_size).powi(2) / found.area(), largest / 2.0)
  List.filled_by(wanted.size, row => Size(row)).filter(row => 0.0 < wanted[row] < limit)
}

const layouts_to_try = 8

// A layout is good enough if no species' ground is out by more than this factor.
const fair_enough = 1.25

// Tries smaller and smaller patches until they can be dealt fairly, and otherwise returns the
// fairest. `total` is the number of trunks. The species in `minor_rows` may take part of a patch,
// anywhere. Any other minor one gets the whole patches that fit, which are at the border.
pub fn choose_patches(
  found: Survey,
  wanted: [F64],
  total: Int,
  sizes: Sizes,
  minor_rows: [Size],
  edit rng: random.Rng,
) -> Patches {
  claim result.species_count == wanted.size
  claim if sizes.piece == sizes.most { result.piece_size() == sizes.most }

  var size = sizes.most
  shrinking = (F64(sizes.least) / F64(sizes.most)).pow(1.0 / F64(layouts_to_try - 1))
  (first, first_shares) = lay_out(found, wanted, minor_rows, sizes.piece, size, edit rng)
  var best = first, best_error = unfairness(first_shares, wanted, total, minor_rows)
  for _ in 1..layouts_to_try {
    if best_error <= fair_enough { break }
    size = geometry.to_length(shrinking * F64(size)).clamp(sizes.least, sizes.most)
    (layout, got) = lay_out(found, wanted, minor_rows, sizes.piece, size, edit rng)
    error = unfairness(got, wanted, total, minor_rows)
    if error < best_error {
      best = layout
      best_error = error
    }
  }

  best
}

fn lay_out(
  found: Survey,
  wanted: [F64],
  minor_rows: [Size],
  piece_size: Length,
  patch_size: Length,
  edit rng: random.Rng,
) -> (Patches, List<F64>) {
  if minor_rows.is_empty() {
    return dealing.by_shares(found, wanted, patch_size, edit rng)
  }

  dealing.with_minors_first(found, wanted, minor_rows, piece_size, patch_size, edit rng)
}

// The largest factor by which any species' ground is out. Spare ground for one more trunk doesn't
// count, since it wouldn't look bare. Nor does any of a minor species', or the fairest layout would
// be one that happened to give it a scrap at the border.
fn unfairness(got: [F64], wanted: [F64], total: Int, minor_rows: [Size]) -> F64 {
  var worst = 1.0
  for row, share in wanted {
    if share > 0.0 { worst = max(worst, share / got[row]) }
    if not minor_rows.has(row) { worst = max(worst, got[row] / (share + 1.0 / F64(total))) }
  }

  worst
}
