// The species table, which is read from CSV. README.md describes the columns.
import colors { Color }
import csv
import unicode
import ./geometry { Length }
import ./metres { Metres }
import ./order { Mix }

// Trunks per hectare.
pub type Density = F64 where 0.001 <= it <= 1.0e8, "must be 0.001 to 100000000"

// `crown` is a diameter.
pub data Species { name: Text, spacing: Length, density: Density, crown: Length, color: Color }

pub type SpeciesTable = List<Species> where it.size >= 1
pub type SpeciesCount = Size where it >= 1

pub data Invalid { message: Text }

type Name = Text where not unicode.trim(it).is_empty(), "can't be blank"

data Row {
  name: Name,
  spacing: Metres,
  density: Density,
  crown: Metres?,
  color: Color?,
  mix: Text?,
}

Row is csv.Csv

// Foliage colors, in an order that keeps the first few far apart.
const palette = [
  colors.rgb(0x5b, 0x8f, 0x3e),
  colors.rgb(0xc9, 0xcf, 0x62),
  colors.rgb(0x2f, 0x66, 0x5c),
  colors.rgb(0xd0, 0x86, 0x3c),
  colors.rgb(0x94, 0xbd, 0xa3),
  colors.rgb(0x8e, 0x4a, 0x4f),
  colors.rgb(0xe8, 0xbf, 0x4a),
  colors.rgb(0x5f, 0x8c, 0xa6),
  colors.rgb(0xdc, 0xa5, 0xae),
  colors.rgb(0x74, 0x6a, 0x35),
]

// Beyond the palette, each hue is a golden angle on from the last, so that none repeats.
fn default_color(index: Size) -> Color {
  if index < palette.size { return palette[index] }
  hue = F64(index) * 2.39996
  colors.oklab(0.55 + 0.1 * F64(index % 3), 0.09 * hue.cos(), 0.09 * hue.sin())
}

// A Metres has three decimal places, so its units are millimetres.
spec fn Row.describes(self, species: Species) -> Bool {
  species.name == unicode.trim(@name)
    and species.spacing == @spacing.units
    and identical(species.density, @density)
    and species.crown == (@crown else @spacing).units
}

pub fn parse(text: Str) -> SpeciesTable {
  claim if succeeds {
    read_rows(text) returns rows
      and result.size == rows.size
      and every i, row in rows { row.describes(result[i]) }
  }

  // A name in the CSV or the counts can only mean one row.
  claim if succeeds {
    every i, a in result {
      every b in result[..i] { unicode.name_key(a.name) != unicode.name_key(b.name) }
    }
  }

  rows = read_rows(text)
  var all = List<Species>(), names = Set<Text>()
  for index, row in rows {
    name = unicode.trim(row.name)
    if not names.add(unicode.name_key(name)) { fail Invalid { message: "{name} is listed twice" } }
    all.push(Species {
      name,
      spacing: metres.to_length(row.spacing),
      density: row.density,
      crown: metres.to_length(row.crown else row.spacing),
      color: row.color else default_color(index),
    })
  }

  if all.is_empty() { fail Invalid { message: "there are no species" } }
  all
}

// A part for each of `parse`'s rows, or none if the table has no mix column.
pub fn parse_mix(text: Str) -> Mix? {
  claim if succeeds and result is some(mix) {
    read_rows(text) returns rows
      and mix.size == rows.size
      and every i, row in rows { order.read_part(row.mix else "") == mix[i] }
  }

  if not has_mix(text) { return none }

  var parts = List<order.Part>()
  for row in read_rows(text) {
    part = order.read_part(row.mix else "") else fail Invalid {
      message: "mix: {row.name} needs a part from 0 to 1000000000, with at most 3 decimal places",
    }

    parts.push(part)
  }

  if not parts.any(part => part > 0) { fail Invalid { message: "mix: every part is 0" } }
  parts
}

fn read_rows(text: Str) -> List<Row> {
  options = csv.RecordOptions { allow_missing: ["crown", "color", "mix"], trim_cells: true }
  standard = with_standard_headers(text)
  csv.decode<Row>(standard, ',', options) catch e {
    // A row that leaves off its part is one cell short.
    if e is csv.ParseError { kind: :wrong_cell_count, .. } and has_mix(text) {
      fail Invalid { message: "{e}. Each needs one cell for each column, including mix" }
    }

    fail Invalid { message: "{e}" }
  }
}

fn has_mix(text: Str) -> Bool {
  read_header(text).row.any(header => column_for(header) == "mix")
}

// The headers that `parse` makes no use of. Each is listed once, and a blank one isn't listed.
pub fn ignored_headers(text: Str) -> List<Text> {
  headers = read_header(text).row.map(header => copy unicode.trim(header))
  Set.of(headers.filter(header => not header.is_empty() and column_for(header) is none)).keys()
}

// A reader whose `row` is the headers, if there are any.
fn read_header(text: Str) -> csv.Reader {
  var reader = csv.reader(text, ',')
  _ = reader.next() catch e { fail Invalid { message: "{e}" } }
  reader
}

// The field of Row that a header means.
fn column_for(header: Str) -> Text? {
  key = unicode.name_key(header)
  if key == "colour" { return "color" }
  if csv.column_names<Row>().has(key) { key } else { none }
}

// Spells the known headers as Row does. Others stay, so that an error can point to a misspelled
// one, but their repeats are made blank, since the CSV library would refuse those.
fn with_standard_headers(text: Str) -> Text {
  first = read_header(text)
  var names = Set<Text>(), changes = List<csv.Change>()
  for index, header in first.row {
    column = column_for(header)
    name: Text = column else unicode.trim(header)
    is_new = names.add(name)
    if not is_new and column is not none {
      fail Invalid { message: "the column {name} is given twice" }
    }

    changes.push(:set(first.row_number, index, if is_new { name } else { "" }))
  }

  csv.with_changes(text, csv.Writer.for_programs(','), changes) catch e {
    fail Invalid { message: "{e}" }
  }
}
