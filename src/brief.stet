// All that the user asked for, and the planting that answers it. There are two planters, and both
// follow a Design:
// - With no order, density_planter fills the site once, at the species' densities.
// - With one, order_planter tries one Design after another, and has order_darts plant each.
import ./density { Ceiling, Clumps }
import ./density_planter { Planter }
import ./estimate
import ./order { Mix, Order, Part, Total }
import ./order_planter
import ./site { Site }
import ./sizes
import ./species { Species, SpeciesTable }
import ./stand { Trunk }
import ./style { Style }

// With no order, the densities decide how many trunks there are.
pub data Brief { site: Site, species: SpeciesTable, style: Style, order: Order? }

pub fn Brief.new(
  take site: Site,
  take species: SpeciesTable,
  style: Style,
  mix: Mix?,
  total: Total?,
) -> Brief {
  claim result.site == old site and identical(result.species, old species)
  claim identical(result.style, style)
  claim (result.order is none) == (mix is none and total is none)
  claim if result.order is some(ordered) {
    (if mix is some(parts) { ordered.mix == parts })
      and if total is some(given) { ordered.is_given and ordered.total == given }
  }

  ordered = order_for(site, species, mix, total)
  Brief { site, species, style, order: ordered }
}

fn order_for(site: Site, all: SpeciesTable, mix: Mix?, total: Total?) -> Order? {
  if total is some(given) {
    return Order {
      mix: mix else all.map(row => part_for(row.density)),
      total: given,
      is_given: true,
    }
  }

  parts = try mix
  Order { mix: parts, total: estimate.total_for(site, all, parts), is_given: false }
}

fn part_for(density: species.Density) -> Part {
  order.nearest_part(density) else panic("a Density is within a Part's range")
}

// What the limit on trunks is compared with.
pub fn Brief.expected_trunks(self) -> Int {
  claim if @order is some(ordered) {
    result == ordered.total
  } else {
    result == estimate.trunks(@site, @species)
  }

  @order?.total else estimate.trunks(@site, @species)
}

// The species that won't get their preferred density, and why.
pub fn Brief.ceilings(self) -> List<(Species, Ceiling)> {
  clumps = match @order {
    none => @style.clumps(sizes.default_size(@site, @species.size))

    // A total that's given overrides the densities.
    some(ordered) if ordered.is_given => return []

    // A mix's total is worked out from the densities of even planting.
    some(_) => Clumps.even()
  }

  @species.filter_map(row => (copy row, try density.ceiling(row, clumps, @style.round_step)))
}

pub fn Brief.plant(self) -> List<Trunk> {
  claim if @order is none {
    succeeds and result == Planter(@site, @species, @style).plant()
  }

  // An order gets exactly its numbers, and no rule is broken to meet them.
  claim if succeeds and @order is some(ordered) {
    if ordered.total == 0 {
      result.is_empty()
    } else {
      order_planter.plant(@site, @species, @style, ordered) returns planting
        and result == planting.trunks
        and ordered.is_met_by(result)
        and planting.is_sound(@site, @species, @style)
    }
  }

  // Every position is a whole multiple of the --round step.
  claim if succeeds {
    every trunk in result { @site.is_round(trunk.position, @style.round_step) }
  }

  ordered = @order else return Planter(@site, @species, @style).plant()
  if ordered.total == 0 { return [] }
  order_planter.plant(@site, @species, @style, ordered).trunks
}
