// Runs the real main on a simulated machine, for the tests in command/. Those have a file for each
// subject, and this has what several of them share.
import csv
import server/scenarios { CommandResult, read_file, run_command, write_file }

pub const site_json = `{"outline": [[-20, 100], [40, 100], [40, 150], [-20, 150]]}`
pub const tiny_site_json = `{"outline": [[0, 0], [3, 0], [3, 3], [0, 3]]}`
pub const garden_json = `{"outline": [[0, 0], [40, 0], [40, 25], [0, 25]]}`
pub const park_json: Str = embed "../examples/park.json"

pub const species_csv = "name,spacing,density\nOak,4,150\nHazel,1.5,900\n"
pub const park_species_csv: Str = embed "../examples/species.csv"

pub type Percent = Int where 0 <= it <= 100

pub fn with_tool(scene: fn()) {
  files: List<(Str, [u8])> = [("site.json", site_json), ("species.csv", species_csv)]
  scenarios.run(main, autostart: false, files: files, scene)
}

// Gives a plan of a few trunks, and tries it with and without an older file at each path.
pub fn with_any_old_files(scene: fn()) {
  with_tool(() => {
    write_file("site.json", `{"outline": [[0, 0], [20, 0], [20, 20], [0, 20]]}`)
    write_file("species.csv", "name,spacing,density\nOak,4,150\n")
    if each(false, true) { write_file("plan.svg", "an old plan") }
    if each(false, true) { write_file("trunks.csv", "an old list") }
    scene()
  })
}

pub fn plan(options: Str = "") -> CommandResult {
  run_command("site.json species.csv --svg plan.svg --csv trunks.csv {options}".trim())
}

pub fn saved(name: Str) -> Text { read_file(name) else panic("{name} wasn't saved") }

// The fake disk also lists a file that was replaced while it was open, under a key that's no name.
pub fn all_files() -> Map<Text, List<u8>> {
  var files = scenarios.main_host().edit_disk(disk => copy disk.files)
  files.retain((name, _) => not name.starts_with("\u{0}"))
  files
}

// The saved trunks' positions, in millimetres.
pub fn saved_positions() -> List<(Int, Int)> {
  csv.rows(saved("trunks.csv"), ',')[1..].map(row => (millimetres(row[0]), millimetres(row[1])))
}

fn millimetres(cell: Str) -> Int {
  expect cell.cut('.').1?.size == 3
  cell.replace(".", "").to_int() else panic("{cell} isn't a number")
}

pub fn number(cell: Str) -> F64 { cell.to_float() else panic("{cell} isn't a number") }

// Checks the printed counts, the CSV and the drawing.
pub fn expect_numbers(outcome: CommandResult, numbers: [(Str, Int)]) {
  expect outcome.exit_code == 0
  total = numbers.sum(((_, number)) => number)
  printed = numbers.map(((name, number)) => "{name} {number}").join(" ")
  expect outcome.stdout.words().list().join(" ") == "Species Trunks {printed} Total {total}"

  rows = csv.rows(saved("trunks.csv"), ',')[1..]
  crowns =
    saved("plan.svg").lines().filter(line => line.contains(" x=") and line.contains("#crown-"))
  expect rows.size == total and crowns.size == total
  for index, (name, number) in numbers {
    expect rows.count(row => row[2] == name) == number
    expect crowns.count(line => line.contains("#crown-{index}-")) == number
  }
}

pub const one_oak = "Species  Trunks\nOak           1\nTotal         1\n"

pub const advice =
  "Try a lower --trunks, closer spacings, more open ground, or another --patch-size or --seed"

pub fn failure(exit_code: Int, message: Str) -> CommandResult {
  CommandResult { exit_code, stderr: "forest-stand: {message}\n" }
}

pub fn no_trunks(name: Str) -> Text {
  "forest-stand: {name}: the plan has no trunks of this species\n"
}

pub fn too_many(estimate: Str, limit: Str, width: Str, height: Str) -> Text {
  "this plan would have about {estimate} trunks, and the limit is {limit}. "
    + "The site's width is {width} and its height is {height}, and lengths are in metres. "
    + "If that's right, raise the limit with --max-trunks N"
}
