// All that the user asked for, and the planting that answers it.
import ./estimate
import ./order { Mix, Order, Part, Total }
import ./order_planter
import ./planter { Design, Style }
import ./schedule
import ./site { Site }
import ./species { SpeciesTable }
import ./stand { Trunk }

// With no order, the densities decide how many trunks there are.
pub data Brief { site: Site, species: SpeciesTable, style: Style, order: Order? }

pub fn Brief.new(
  take site: Site,
  take species: SpeciesTable,
  style: Style,
  mix: Mix?,
  total: Total?,
) -> Brief {
  ordered = order_for(site, species, mix, total)
  Brief { site, species, style, order: ordered }
}

fn order_for(site: Site, all: SpeciesTable, mix: Mix?, total: Total?) -> Order? {
  if total is some(given) {
    return Order {
      mix: mix else all.map(row => part_for(row.density)),
      total: given,
      is_given: true,
    }
  }

  parts = try mix
  Order { mix: parts, total: estimate.total_for(site, all, parts), is_given: false }
}

fn part_for(density: species.Density) -> Part {
  order.nearest_part(density) else panic("a Density is within a Part's range")
}

// What the limit on trunks is compared with.
pub fn Brief.expected_trunks(self) -> Int { @order?.total else estimate.trunks(@site, @species) }

pub fn Brief.plant(self) -> List<Trunk> {
  ordered = @order else return Design(@site, @species, @style).plant()
  if ordered.total == 0 { return [] }
  order_planter.plant(@site, @species, @style, ordered).trunks
}
