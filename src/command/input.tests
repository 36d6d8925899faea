// The species table's headers, and the mistakes that a file may have.
import csv
import random
import server/scenarios { CommandResult, read_file, write_file }
import /src/main { failure, garden_json, one_oak, plan, saved, tiny_site_json, with_tool }

table Column | cell: Str {
  title      | "Oak"
  spacing    | "6"
  density    | "90"
  crown      | "11"
  color      | "red"
}

table Other | header: Str {
  supplier  | "supplier"
  capital   | "Supplier"
  unit      | "crown (m)"
  comma     | "pot, litres"
  blank     | ""
}

fn Column.header(self) -> Str {
  if self is :title { "name" } else { @name }
}

fn padded(header: Str, edit rng: random.Rng) -> Text {
  before = " ".repeat(rng.below(3))
  before + header + " ".repeat(rng.below(3))
}

fn Column.any_spelling(self, edit rng: random.Rng) -> Text {
  word = if self is :color and rng.below(2) == 0 { "colour" } else { @header() }
  var spelled = ""
  for i in 0..word.size {
    spelled.add(if rng.below(3) == 0 { word[i..i + 1].upper_ascii() } else { copy word[i..i + 1] })
  }

  padded(spelled, edit rng)
}

// Saves a table of one row, with these columns in any order and any spelling.
fn write_table(known: [Column], others: [Other], seed: Int) {
  var rng = random.new(seed), columns = List<(Text, Text)>()
  for column in known { columns.push((column.any_spelling(edit rng), column.cell)) }
  for other in others { columns.push((padded(other.header, edit rng), "7")) }
  rng.shuffle(edit columns)

  var sheet = csv.Writer.for_programs(',')
  sheet.write_row(columns.map(column => column.0))
  sheet.write_row(columns.map(column => column.1))
  write_file("species.csv", each("", "\u{feff}") + sheet.take_text())
}

test "the columns Crown and colour reach the drawing" with scenarios {
  with_tool(() => {
    write_file("species.csv", "name,spacing,density,Crown,colour\nOak,6,90,11,red\n")
    expect plan().stderr == ""
    expect saved("plan.svg").contains("crown 11 m") and saved("plan.svg").contains(`fill="#ff0000"`)
  })
}

test "headers may have capitals and spaces, and an unknown one gets a warning" with scenarios {
  with_tool(() => {
    write_file("site.json", tiny_site_json)
    write_file(
      "species.csv",
      "Name, Spacing ,DENSITY,Crown,Colour,supplier\nOak,6,90,11,red,bare root\n",
    )
    expect plan() == CommandResult {
      stdout: one_oak,
      stderr: "forest-stand: species.csv: the column \"supplier\" is ignored\n",
    }
  })
}

test "a column that's given twice is refused" with scenarios {
  with_tool(() => {
    write_file("species.csv", "name,spacing,density,color,Colour\nOak,6,90,red,green\n")
    expect plan() == failure(2, "species.csv: the column color is given twice")
  })
}

test "every column is used, named in one warning or blank" (others: List<Other>, seed: Int)
    with scenarios {
  with_tool(() => {
    write_file("site.json", tiny_site_json)
    write_file("species.csv", "name,spacing,density,crown,color\nOak,6,90,11,red\n")
    plain = (plan().stdout, saved("plan.svg"))

    write_table(Column.all, others, seed)
    outcome = plan()
    expect (outcome.stdout, saved("plan.svg")) == plain
    warnings = Other.all
      .filter(other => other is not :blank and others.has(other))
      .map(other => "forest-stand: species.csv: the column \"{other.header}\" is ignored")
    expect outcome.stderr.lines().map(line => copy line).sorted() == warnings.sorted()
  })
}

test "any two headers for one column are refused" (again: Column, others: List<Other>, seed: Int)
    with scenarios {
  with_tool(() => {
    write_table(Column.all + [again], others, seed)
    expect plan() == failure(2, "species.csv: the column {again.header()} is given twice")
  })
}

test "bad input is named, and nothing is saved" with scenarios {
  with_tool(() => {
    expect plan("--clumping 2").exit_code == 2 and plan("--patch-size 0").exit_code == 2
    write_file("species.csv", "name,spacing,density\n")
    expect plan() == failure(2, "species.csv: there are no species")
    write_file("site.json", `{"outline": []}`)
    expect plan() == failure(2, `site.json: "outline": needs at least 3 points`)
    scenarios.remove_file("site.json")
    expect plan() == failure(2, "site.json: no such file or folder")
    expect read_file("trunks.csv") is none and read_file("plan.svg") is none
  })
}

test "a name that's listed twice and an exclusion with two shapes are refused" with scenarios {
  with_tool(() => {
    write_file("site.json", garden_json)
    write_file("species.csv", "name,spacing,density\nOak,6,90\nOAK,5,130\n")
    expect plan() == failure(2, "species.csv: OAK is listed twice")

    write_file(
      "site.json",
      `{"outline": [[0, 0], [40, 0], [40, 25], [0, 25]], "exclusions": [`
        + `{"circle": {"centre": [10, 10], "radius": 3}, "polygon": [[20, 5], [30, 5], [30, 15]]}]}`,
    )
    write_file("species.csv", "name,spacing,density\nOak,6,90\n")
    expect plan()
      == failure(2, `site.json: "exclusions[0]": needs exactly one of polygon, circle and path`)
    expect read_file("trunks.csv") is none and read_file("plan.svg") is none
  })
}
