// All that the user asked for, and the planting that answers it.
import ./estimate
import ./order { Order, Part, Total }
import ./order_planter
import ./planter { Design, Style }
import ./schedule
import ./site { Site }
import ./species { SpeciesTable }
import ./stand { Trunk }

// With no order, the densities decide how many trunks there are.
pub data Brief { site: Site, species: SpeciesTable, style: Style, order: Order? }

pub fn Brief.new(
  take site: Site,
  take species: SpeciesTable,
  style: Style,
  total: Total?,
) -> Brief {
  ordered =
    total.map(trunks => Order { mix: species.map(row => part_for(row.density)), total: trunks })
  Brief { site, species, style, order: ordered }
}

fn part_for(density: species.Density) -> Part {
  order.nearest_part(density) else panic("a Density is within a Part's range")
}

// What the limit on trunks is compared with.
pub fn Brief.expected_trunks(self) -> Int { @order?.total else estimate.trunks(@site, @species) }

pub fn Brief.plant(self) -> List<Trunk> {
  ordered = @order else return Design(@site, @species, @style).plant()
  order_planter.plant(@site, @species, @style, ordered.mix, ordered.total).trunks
}
