// A rough count of the trunks, which is quick to work out however many there would be.
import ./density
import ./order { Mix, Total }
import ./site { Site }
import ./species { SpeciesTable }
import ./tiles

// Each species is taken to get an equal share of the open ground, and to be planted evenly.
pub fn trunks(site: Site, all: SpeciesTable) -> Int {
  hectares = tiles.open_area(site) / density.square_millimetres_per_hectare
  per_hectare = all.sum(row => density.allowed(row)) / F64(all.size)
  (hectares * per_hectare).round().to_int() else panic("a site and a Density allow under 1e17")
}

// The total that fills the site with this mix.
pub fn total_for(site: Site, all: SpeciesTable, mix: Mix) -> Total {
  require mix.size == all.size

  hectares = tiles.open_area(site) / density.square_millimetres_per_hectare
  var parts = 0.0, hectares_for_parts = 0.0
  for row, part in mix {
    parts += F64(part.units)
    hectares_for_parts += F64(part.units) / density.allowed(all[row])
  }

  (hectares * parts / hectares_for_parts).round().to_int()
    else panic("a site and a Density allow under 1e17")
}
