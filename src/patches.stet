// Which species may grow where.
//
// A patch is a stretch of ground that's dealt to a species. It's made of pieces, and each piece has
// one species. Usually a patch is a single piece. Where an order has minor species, the pieces may
// be much smaller, so that one of those species can take part of a patch.
import ./geometry { Point }
import ./regions { Regions }
import ./species { SpeciesCount }

pub type Rows = List<Size> where it.size >= 1

// `dealt` has a row of the species table for each piece that a survey found. One that it missed
// gets one of the `spares`.
pub type Patches {
  pub readonly pieces: Regions,
  pub readonly species_count: SpeciesCount,
  pub readonly dealt: Map<u64, Size>,
  spares: Rows,
}
  claim every _, species in @dealt { species < @species_count }
  claim every species in @spares { species < @species_count }

pub fn Patches.new(
  pieces: Regions,
  species_count: SpeciesCount,
  take dealt: Map<u64, Size>,
  take spares: Rows,
) -> Patches {
  proved require every _, species in dealt { species < species_count }
  proved require every species in spares { species < species_count }

  Patches { pieces, species_count, dealt, spares }
}

pub spec fn Patches.piece_size(self) -> Int { @pieces.width }

// The id of the piece that contains the position.
pub fn Patches.piece_at(self, position: Point) -> u64 {
  claim @pieces.is_cell_near(result, position)

  @pieces.id_at(position)
}

// The piece's row in the species table. One that the survey missed gets a row by its random id.
pub fn Patches.species_of(self, piece: u64) -> Size {
  claim result < @species_count
  claim if @dealt.get(piece) is some(species) { result == species }

  @dealt.get(piece) else @spares[Size(piece % u64(@spares.size))]
}
