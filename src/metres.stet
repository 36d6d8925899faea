// Users give and read metres, and the program works in whole millimetres.
import ./geometry { Length }

// A spacing, a width or a radius, exactly as the user wrote it.
pub type Metres = Decimal(3) where 0.001 <= it <= 1_000_000

pub fn to_length(metres: Metres) -> Length { metres.units }

type Signed = Decimal(3)

// Always has three decimal places.
pub fn exact(millimetres: Int) -> Text {
  claim result == fixed_point_text(millimetres, 3)

  Signed.units(millimetres).text()
}

pub fn short(millimetres: Int) -> Text { exact(millimetres).without_trailing_zeros() }

expect exact(-50) == "-0.050" and short(2500) == "2.5" and short(10_000) == "10"
