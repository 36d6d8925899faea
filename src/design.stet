// What may grow where, and the rules that both planters are proved to keep.
import ./density { Clumps }
import ./geometry { Length, Point }
import ./patches { Patches }
import ./site { Site }
import ./species { Species }
import ./stand { Trunk }

// All that decides what may grow where.
pub data Design {
  site: read Site,
  species: [Species],
  patches: Patches,
  clumps: Clumps,
  round_step: Length,
}

// The row of the species table that may grow there.
pub fn Design.species_at(self, position: Point) -> Size {
  @patches.species_of(@patches.piece_at(position))
}

// What a planter has to know of each trunk that it adds. A Stand sees to the spacing. The specs
// here don't call `species_at`, so that a change to it has to answer to them.
pub spec fn Design.belongs(self, trunk: Trunk) -> Bool {
  trunk.species < @species.size
    and trunk.spacing == @species[trunk.species].spacing
    and trunk.species == @patches.species_of(@patches.piece_at(trunk.position))
    and @site.is_open_at(trunk.position)
    and @site.is_round(trunk.position, @round_step)
}

// Every trunk is on open ground, in a patch of its species and on a round position, and no two are
// closer than the larger of their species' spacings.
pub spec fn keeps_the_rules(
  trunks: [Trunk],
  site: Site,
  all: [Species],
  layout: Patches,
  round_step: Length,
) -> Bool {
  (every trunk in trunks {
    trunk.species < all.size
      and site.is_open_at(trunk.position)
      and trunk.species == layout.species_of(layout.piece_at(trunk.position))
      and site.is_round(trunk.position, round_step)
  })
    and every i, a in trunks {
      every j, b in trunks {
        if i != j {
          geometry.are_apart(
            a.position,
            b.position,
            max(all[a.species].spacing, all[b.species].spacing),
          )
        }
      }
    }
}
