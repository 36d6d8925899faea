// The default size of a patch or a thicket, which is fitted to the site.
import ./geometry { Bounds, Length }
import ./site { Site }
import ./species { SpeciesCount }

// Gives a small site a few patches of each species. A large one gets more patches, not huge ones.
pub fn default_size(site: Site, species_count: SpeciesCount) -> Length {
  spec longest = max(Bounds.around(site.outline).width(), Bounds.around(site.outline).height())

  // The site is at least two patches long. Below the limit, it's at most three for each species.
  claim result == 1 or 2 * result <= longest
  claim result == 100_000 or 3 * species_count * (result + 1) >= longest

  fit(longest_side(site), species_count)
}

fn fit(longest: Size, species_count: SpeciesCount) -> Length {
  proved require longest <= 2 * geometry.max_length
  claim result == 1 or 2 * result <= longest
  claim result == 100_000 or 3 * species_count * (result + 1) >= longest

  spec root = F64(species_count).sqrt()
  prove 0.99 <= root <= 3.0e8
  fitted = few_each(longest, species_count)
  prove 0.0 <= fitted <= 0.45 * F64(longest) + 0.001
  prove root <= 1.01 * F64(species_count)
  prove 2.7 * F64(species_count) * fitted + 0.5 >= F64(longest)
  size = fitted.to_int_clamped(1, 100_000)
  prove size == 1 or F64(size) <= fitted
  prove size == 100_000 or F64(size) + 1.0 >= fitted
  size
}

// The default size, or `wanted` if that's larger and the site has room for it. Neither a patch nor
// a thicket would show if it were smaller than the distance between trunks.
pub fn grown_towards(wanted: F64, site: Site, species_count: SpeciesCount) -> Length {
  longest = longest_side(site)
  max(
    fit(longest, species_count),
    geometry.to_length(min(wanted, few_each(longest, species_count))),
  )
}

fn longest_side(site: Site) -> Int {
  bounds = Bounds.around(site.outline)
  max(bounds.width(), bounds.height())
}

// The size that gives each species a few patches.
fn few_each(longest: Size, species_count: SpeciesCount) -> F64 {
  F64(longest) / (2.5 * F64(species_count).sqrt())
}
