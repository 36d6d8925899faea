// How the user wants the planting to look, and the random seeds that follow from that.
import random
import ./density { Clumping, Clumps }
import ./geometry { Length }
import ./regions { NoiseSeeds }

// A size that's none is fitted to the site. Trunks stand on whole multiples of `round_step`.
pub data Style {
  seed: Int,
  clumping: Clumping,
  patch_size: Length?,
  clump_size: Length?,
  round_step: Length = 1,
}

// An order shares only `clumps`. It may try many patches, so it has random streams of its own.
pub data Seeds { patches: NoiseSeeds, clumps: u64, trunks: u64 }

// Drawing these in another order would change every plan.
pub fn Style.seeds(self) -> Seeds {
  var rng = random.new(@seed)
  Seeds { patches: NoiseSeeds(edit rng), clumps: rng.next(), trunks: rng.next() }
}

// The thickets and glades, which are the same with or without an order.
pub fn Style.clumps(self, fitted_size: Length) -> Clumps {
  Clumps(@clumping, @clump_size else fitted_size, @seeds().clumps)
}
