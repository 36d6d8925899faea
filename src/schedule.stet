// The plan as text: a row for each trunk, and a count for each species.
import csv
import unicode
import ./metres
import ./site { Site }
import ./species { Species }
import ./stand { Trunk }

const header: List<Text> = ["x", "y", "species"]

// Whether a row that was read has these cells, apart from the marks that stop a spreadsheet from
// running one.
spec fn reads_as(found: [Text], cells: [Text]) -> Bool {
  found.size == cells.size and every i, cell in cells { csv.reads_back_as(found[i], cell, true) }
}

// Positions are in the user's own coordinates, exactly as they were planted.
fn row_of(site: Site, all: [Species], trunk: Trunk) -> List<Text> {
  claim result.size == 3
  claim result[0] == fixed_point_text(site.origin.0 + trunk.position.x, 3)
  claim result[1] == fixed_point_text(site.origin.1 + trunk.position.y, 3)
  claim result[2] == all[trunk.species].name

  [
    metres.exact(site.origin.0 + trunk.position.x),
    metres.exact(site.origin.1 + trunk.position.y),
    all[trunk.species].name,
  ]
}

pub fn trunk_csv(site: Site, all: [Species], trunks: [Trunk]) -> Text {
  // A reader of the file finds the header, and then each trunk's row.
  claim csv.rows(result, ',') returns rows
    and rows.size == trunks.size + 1
    and reads_as(rows[0], header)
    and every i, trunk in trunks { reads_as(rows[i + 1], row_of(site, all, trunk)) }

  var sheet = csv.Writer.for_people(',', line_ending: :lf)
  spec var written = List<List<Text>>()
  write_row(edit sheet, header, proof_only(written))
  spec written = written + [header]
  for at, trunk in trunks {
    invariant sheet.escapes_formulas() and sheet.separator_byte() == ','
    invariant written.size == at + 1 and written[0] == header
    invariant every i in 0..at { written[i + 1] == row_of(site, all, trunks[i]) }
    invariant every row in written { row.size == 3 }
    invariant csv.is_written_table(sheet.pending_text(), written, ',', true)

    row = row_of(site, all, trunk)
    write_row(edit sheet, row, proof_only(written))
    spec written = written + [row]
  }

  text = sheet.take_text()
  proof csv.written_table_reads_back(text, written, ',', true)
  text
}

fn write_row(edit sheet: csv.Writer, row: List<Text>, written: ProofOnly<List<List<Text>>>) {
  proved require row.size > 0 and sheet.escapes_formulas() and sheet.separator_byte() == ','
  proved require csv.is_written_table(sheet.pending_text(), written, ',', true)
  claim sheet.escapes_formulas() and sheet.separator_byte() == ','
  claim csv.is_written_table(sheet.pending_text(), written + [row], ',', true)

  spec before = sheet.pending_text()
  sheet.write_row(row)
  proof csv.written_table_grows(sheet.pending_text(), before, written + [row], written.size, sheet)
}

pub fn counts(species_count: Size, trunks: [Trunk]) -> List<Int> {
  claim result.size == species_count and result.sum() == trunks.size
  claim every row, count in result { count == trunks.count(trunk => trunk.species == row) }

  var totals = List.filled(species_count, 0)
  for trunk in trunks { totals[trunk.species] += 1 }
  totals
}

fn count_rows(all: [Species], trunks: [Trunk]) -> List<List<Text>> {
  // The count beside each name is the number of that species' trunks.
  claim result.size == all.size + 2
  claim every row, species in all {
    is_tally(result[row + 1], species.name, trunks.count(trunk => trunk.species == row))
  }

  claim is_tally(result[all.size + 1], "Total", trunks.size)

  var rows: List<List<Text>> = [["Species", "Trunks"]]
  for row, count in counts(all.size, trunks) { rows.push([all[row].name, "{count}"]) }
  rows.push(["Total", "{trunks.size}"])
  rows
}

spec fn is_tally(cells: [Text], name: Str, count: Int) -> Bool {
  cells.size == 2 and cells[0] == name and cells[1] == signed_decimal(count)
}

pub fn count_table(all: [Species], trunks: [Trunk]) -> Text {
  unicode.format_table(count_rows(all, trunks), [:left, :right])
}
