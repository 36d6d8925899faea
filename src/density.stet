// How densely to plant at each position, and the gap between trees that gives that density.
import math { pi }
import extra/perlin
import ./geometry { Length, Point }
import ./species { Species }

pub type Clumping = F64 where 0.0 <= it <= 1.0, "must be 0 to 1"

// Even full clumping leaves a glade some trees, since a density of 0 would need an endless gap.
const max_swing = 0.95

pub type Clumps { noise: perlin.Noise, swing: F64 }

pub fn Clumps.new(clumping: Clumping, clump_size: Length, seed: u64) -> Clumps {
  Clumps {
    noise: perlin.Noise { grid_spacing: F64(clump_size), seed, octaves: 2, gain: 0.4 },
    swing: max_swing * clumping,
  }
}

// No thickets and no glades, so the noise's size and seed make no difference.
pub fn Clumps.even() -> Clumps { Clumps(0.0, 1, 0) }

// What to multiply the preferred density by. It averages 1 over a large area.
pub fn Clumps.factor_at(self, position: Point) -> F64 { @factor(F64(position.x), F64(position.y)) }

pub fn Clumps.least_factor(self) -> F64 { 1.0 - @swing }

fn Clumps.factor(self, x: F64, y: F64) -> F64 {
  // The noise stays mostly near 0, so the sine spreads it out, to make real thickets and glades.
  1.0 + @swing * (@noise.sample(x, y) * pi / 2.0).sin()
}

// The planter fits this many trunks in a square whose side is their gap. This was measured, and a
// test of the planter checks it.
const packing = 0.62

pub const square_millimetres_per_hectare = 1.0e10

// The gap that gives `factor` times the species' preferred density, if its spacing allows that.
pub fn gap(species: Species, factor: F64) -> Length {
  claim result >= species.spacing

  area_per_trunk = square_millimetres_per_hectare / (species.density * factor)
  preferred = (packing * area_per_trunk).sqrt().round().to_int(0, geometry.max_length)
    else panic("a Density and max_swing keep a gap under 12 km")
  max(preferred, species.spacing)
}

// About how many trunks fit on a hectare when only the spacing keeps them apart.
pub fn most_that_fit(species: Species) -> F64 {
  packing * square_millimetres_per_hectare / F64(species.spacing * species.spacing)
}

// The preferred density, cut down to what the spacing allows.
pub fn allowed(species: Species) -> F64 { min(species.density, most_that_fit(species)) }

// About how many trunks a hectare gets, if the spacing leaves no room for the preferred density.
// That can happen where uniform planting would fit, since the spacing holds the thickets down and
// the glades don't make up for it. A loss of under 5% in that way doesn't count.
fn Clumps.reduced_density(self, species: Species) -> F64? {
  most = most_that_fit(species)

  // The samples are an odd distance apart, so that they don't line up with the noise's grid.
  factors = List.filled_by(4000, i => {
    along = F64(i) * @noise.grid_spacing
    @factor(0.618 * along, 0.414 * along)
  })

  mean = factors.sum(factor => min(species.density * factor, most)) / F64(factors.size)
  if species.density > most or mean < 0.95 * species.density { mean } else { none }
}

// How many places a hectare has for trunks that stand on whole multiples of `round_step`.
fn places(round_step: Length) -> F64 {
  square_millimetres_per_hectare / F64(round_step * round_step)
}

pub type Cause = spacing | round_step

// What keeps a species under its preferred density, and about how many trunks a hectare then gets.
pub data Ceiling { cause: Cause, per_hectare: F64 }

// The spacing or the step, whichever leaves room for fewer trunks, or none if both leave enough.
pub fn ceiling(species: Species, clumps: Clumps, round_step: Length) -> Ceiling? {
  if clumps.reduced_density(species) is some(reduced) and reduced < places(round_step) {
    return Ceiling { cause: :spacing, per_hectare: reduced }
  }

  if species.density <= places(round_step) { return none }
  Ceiling { cause: :round_step, per_hectare: places(round_step) }
}
