// The plan as text: a row for each trunk, and a count for each species.
import csv
import unicode
import ./metres
import ./site { Site }
import ./species { Species }
import ./stand { Trunk }

// Positions are in the user's own coordinates, and aren't rounded.
pub fn trunk_csv(site: Site, all: [Species], trunks: [Trunk]) -> Text {
  var sheet = csv.Writer.for_people(',', line_ending: :lf)
  sheet.write_row(["x", "y", "species"])
  for trunk in trunks {
    sheet.write_row([
      metres.exact(site.origin.0 + trunk.position.x),
      metres.exact(site.origin.1 + trunk.position.y),
      all[trunk.species].name,
    ])
  }

  sheet.take_text()
}

pub fn counts(species_count: Size, trunks: [Trunk]) -> List<Int> {
  claim result.size == species_count
  claim every row, count in result { count == trunks.count(trunk => trunk.species == row) }

  var totals = List.filled(species_count, 0)
  for trunk in trunks { totals[trunk.species] += 1 }
  totals
}

pub fn count_table(all: [Species], trunks: [Trunk]) -> Text {
  var rows: List<List<Text>> = [["Species", "Trunks"]]
  for row, count in counts(all.size, trunks) { rows.push([all[row].name, "{count}"]) }
  rows.push(["Total", "{trunks.size}"])
  unicode.format_table(rows, [:left, :right])
}
