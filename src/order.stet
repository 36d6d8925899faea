// How many trunks of each species are ordered.
import ./stand { Trunk }

pub type Thousandths = Decimal(3)

// A species' part of the trunks, by number. Parts needn't add up to anything.
pub type Part = Thousandths where 0 <= it <= 1_000_000_000

// A % after the number is ignored.
pub fn read_part(text: Str) -> Part? { Part.of(try Thousandths.read(text.trim_suffix("%").trim())) }

// Rounds the number as it's written, so a half goes up.
pub fn nearest_part(number: F64) -> Part? { Part.of(try Thousandths.from_float(number, :half_up)) }

// A part for each row of the species table.
pub type Mix = List<Part> where it.any(part => part > 0)

pub type Total = Int where it >= 0

// `is_given` is false if the total was worked out from the site.
pub data Order { mix: Mix, total: Total, is_given: Bool }

// A total that was worked out may be lowered, down to half.
pub fn Order.least_total(self) -> Total {
  if @is_given { @total } else { @total - @total / 2 }
}

type Whole = Decimal(0)

// Whether `number` is the row's exact share, rounded one way or the other.
pub spec fn is_share(number: Int, total: Int, mix: [Part], row: Int) -> Bool {
  whole = mix.sum(part => part.units)
  0 <= row < mix.size and (number * whole - total * mix[row].units).abs() < whole
}

// Rounds each exact share down, and gives what's left to the largest remainders, with ties to the
// earlier row.
pub fn share_out(total: Total, mix: Mix) -> List<Int> {
  claim result.size == mix.size and result.sum() == total
  claim every row, number in result { is_share(number, total, mix, row) }

  shares = Whole.units(total).split_by_weights(mix.map(part => part.units))
    else panic("a mix has a part above 0")
  shares.map(share => share.units)
}

// The total is the one that was given, or at least half of the one that was worked out, and each
// species has its number of that.
pub spec fn Order.is_met_by(self, trunks: [Trunk]) -> Bool {
  (if @is_given { trunks.size == @total } else { trunks.size <= @total <= 2 * trunks.size })
    and every row, number in share_out(trunks.size, @mix) {
      trunks.count(trunk => trunk.species == row) == number
    }
}
