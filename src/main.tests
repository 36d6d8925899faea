// These tests run the real main on a simulated machine.
import csv
import server/scenarios { CommandResult, read_file, run_command, write_file }

pub const site_json = `{"outline": [[-20, 100], [40, 100], [40, 150], [-20, 150]]}`
pub const tiny_site_json = `{"outline": [[0, 0], [3, 0], [3, 3], [0, 3]]}`
pub const species_csv = "name,spacing,density\nOak,4,150\nHazel,1.5,900\n"
pub const one_oak = "Species  Trunks\nOak           1\nTotal         1\n"

pub fn with_tool(scene: fn()) {
  files: List<(Str, [u8])> = [("site.json", site_json), ("species.csv", species_csv)]
  scenarios.run(main, autostart: false, files: files, scene)
}

pub fn plan(options: Str = "") -> CommandResult {
  run_command("site.json species.csv --svg plan.svg --csv trunks.csv {options}".trim())
}

pub fn saved(name: Str) -> Text { read_file(name) else panic("{name} wasn't saved") }

pub fn failure(exit_code: Int, message: Str) -> CommandResult {
  CommandResult { exit_code, stderr: "forest-stand: {message}\n" }
}

test "the printed counts are those of the saved trunks" with scenarios {
  with_tool(() => {
    outcome = plan()
    expect outcome.exit_code == 0 and outcome.stderr == ""
    rows = csv.rows(saved("trunks.csv"), ',')
    oaks = rows.count(row => row[2] == "Oak")
    hazels = rows.count(row => row[2] == "Hazel")
    expect oaks > 10 and hazels > 80
    expect outcome.stdout.words().list().join(" ")
      == "Species Trunks Oak {oaks} Hazel {hazels} Total {rows.size - 1}"
  })
}

test "a plan repeats exactly, and each option changes it" with scenarios {
  with_tool(() => {
    first = (plan(), saved("trunks.csv"), saved("plan.svg"))
    expect (plan(), saved("trunks.csv"), saved("plan.svg")) == first
    for option in [
      "--seed 2", "--clumping 0", "--patch-size 8.5", "--clump-size 50", "--round 0.5",
    ] {
      expect plan(option).exit_code == 0 and saved("trunks.csv") != first.1
    }
  })
}

test "the park has known counts with a seed, a clumping and both sizes given" with scenarios {
  with_tool(() => {
    write_file("site.json", park_json)
    write_file("species.csv", park_species_csv)
    expect_numbers(plan("--seed 3 --clumping 0.4 --patch-size 25 --clump-size 60"), [
      ("English oak", 96),
      ("Silver birch", 250),
      ("Scots pine", 215),
      ("Beech", 124),
      ("Hazel", 428),
    ])
  })
}

// Of the pairs of saved trunks that are `from` to `to` metres apart, the share that have one
// species.
fn share_alike(from: F64, to: F64) -> F64 {
  trunks = csv.rows(saved("trunks.csv"), ',')[1..]
    .map(row => (number(row[0]), number(row[1]), copy row[2]))
  var pairs = 0, alike = 0
  for i, a in trunks {
    for b in trunks[..i] {
      if not (from <= (a.0 - b.0).hypot(a.1 - b.1) < to) { continue }
      pairs += 1
      if a.2 == b.2 { alike += 1 }
    }
  }

  F64(alike) / F64(pairs)
}

pub fn number(cell: Str) -> F64 { cell.to_float() else panic("{cell} isn't a number") }

test "the saved trunks stand in patches of the size that was asked for" with scenarios {
  with_tool(() => {
    write_file("species.csv", "name,spacing,density\nOak,0.5,3000\nYew,0.5,3000\nAsh,0.5,3000\n")
    size = each(8.0, 20.0)
    expect plan("--patch-size {size} --clumping 0 {each("", "--round 0.5")}").exit_code == 0

    // A single patch would give 1 for both, and speckle would give a third.
    expect share_alike(0.0, size / 4.0) > 0.75
    expect share_alike(size, 2.0 * size) < 0.4
  })
}

test "a density that the spacing rules out gets a warning" with scenarios {
  with_tool(() => {
    write_file("species.csv", "name,spacing,density\nOak,10,400\n")
    outcome = plan()
    expect outcome.exit_code == 0
    expect outcome.stderr
      == "forest-stand: Oak: at 10 m apart, only about 62.0 fit on a hectare, not 400\n"
  })
}

test "thickets that the spacing has no room for get a warning" with scenarios {
  with_tool(() => {
    // 172 would fit on a hectare if they were planted evenly.
    write_file("species.csv", "name,spacing,density\nOak,6,170\n")
    expect plan("--clumping 0").stderr == ""
    expect plan().stderr.starts_with("forest-stand: Oak: at 6 m apart, only about 14")
  })
}

type PerHectare = Int where 60 <= it <= 400
pub type Percent = Int where 0 <= it <= 100

test "a plan has about the density that was asked for, or else the one in its warning" (
  wanted: PerHectare,
  clumping: Percent,
) with scenarios {
  with_tool(() => {
    write_file("site.json", `{"outline": [[0, 0], [300, 0], [300, 300], [0, 300]]}`)
    write_file("species.csv", "name,spacing,density\nOak,6,{wanted}\n")
    outcome = plan("--clumping {F64(clumping) / 100.0} --clump-size 25")
    trunks = csv.rows(saved("trunks.csv"), ',')[1..].map(row => (number(row[0]), number(row[1])))
    promised = match outcome.stderr.cut_text("only about ") {
      (_, some(rest)) => number(rest.cut(' ').0)
      (_, none) => F64(wanted)
    }

    expect F64(trunks.size) / 9.0 > 0.92 * promised

    // A border has extra trunks, since none beyond it crowds them, so this leaves out 20 m of it.
    inner = trunks.count(((x, y)) => 20.0 <= x < 280.0 and 20.0 <= y < 280.0)
    expect F64(inner) / 6.76 < 1.08 * promised
  })
}

pub fn no_trunks(name: Str) -> Text {
  "forest-stand: {name}: the plan has no trunks of this species\n"
}

test "each species that gets no trunks gets a warning, and no other does" with scenarios {
  with_tool(() => {
    // There's room for just one tree.
    write_file("site.json", tiny_site_json)
    write_file("species.csv", "name,spacing,density\nOak,6,90\nAsh,6,90\nYew,6,90\n")
    outcome = plan("--seed {each(1..=4)}")
    [_, planted] = csv.rows(saved("trunks.csv"), ',') else panic("one trunk")
    others = ["Oak", "Ash", "Yew"].filter(name => name != planted[2])
    expect outcome.exit_code == 0 and outcome.stderr == no_trunks(others[0]) + no_trunks(others[1])
  })
}

test "a pond that's traced twice gets no trunks" with scenarios {
  with_tool(() => {
    border = "[-5, -5], [45, -5], [45, 30], [-5, 30]"
    pond = `{"kind": "pond", "polygon": [` + "{border}, {border}]}"
    write_file(
      "site.json",
      `{"outline": [[0, 0], [40, 0], [40, 25], [0, 25]], "exclusions": [` + pond + "]}",
    )
    write_file("species.csv", "name,spacing,density\nOak,6,90\nHazel,1.8,600\n")
    outcome = plan()
    expect outcome.exit_code == 0
    expect outcome.stdout == "Species  Trunks\nOak           0\nHazel         0\nTotal         0\n"
    expect outcome.stderr == no_trunks("Oak") + no_trunks("Hazel")
  })
}

test "an outline that's traced twice is planted" with scenarios {
  with_tool(() => {
    write_file(
      "site.json",
      `{"outline": [[0, 0], [3, 0], [3, 3], [0, 3], [0, 0], [3, 0], [3, 3], [0, 3]]}`,
    )
    write_file("species.csv", "name,spacing,density\nOak,6,90\n")
    expect plan() == CommandResult { stdout: one_oak }
  })
}

test "a garden that's written in millimetres is refused" with scenarios {
  with_tool(() => {
    write_file("site.json", `{"outline": [[0, 0], [40000, 0], [40000, 25000], [0, 25000]]}`)
    write_file("species.csv", "name,spacing,density\nOak,6,90\nHazel,1.8,600\n")
    expect plan() == failure(2, too_many("34,500,000", "2,000,000", "40000", "25000"))
    expect read_file("trunks.csv") is none and read_file("plan.svg") is none
  })
}

test "--max-trunks replaces the limit" with scenarios {
  with_tool(() => {
    write_file("site.json", `{"outline": [[0, 0], [100, 0], [100, 100], [0, 100]]}`)
    write_file("species.csv", "name,spacing,density\nOak,2,1100\n")
    expect plan("--max-trunks 100") == failure(2, too_many("1,100", "100", "100", "100"))
  })
}

pub fn too_many(estimate: Str, limit: Str, width: Str, height: Str) -> Text {
  "this plan would have about {estimate} trunks, and the limit is {limit}. "
    + "The site's width is {width} and its height is {height}, and lengths are in metres. "
    + "If that's right, raise the limit with --max-trunks N"
}

type Degrees = Int where 0 <= it < 360
type PlotLength = Int where 200 <= it <= 1000
type PlotWidth = Int where 25 <= it <= 80
type LakeWidth = Int where 1 <= it <= 20_000
type AnyDensity = Int where 100 <= it <= 5000

// A rectangle of open ground, in metres. Its outline may also take in a lake along one side.
data Plot { direction: Degrees, length: PlotLength, width: PlotWidth, lake: LakeWidth? }

fn Plot.band(self, right: Int, left: Int) -> Text {
  angle = F64(@direction).to_radians()
  corners = [(0, right), (@length, right), (@length, left), (0, left)].map(((along, across)) => {
    x = F64(along) * angle.cos() - F64(across) * angle.sin()
    y = F64(along) * angle.sin() + F64(across) * angle.cos()
    "[{x.to_fixed(3)}, {y.to_fixed(3)}]"
  })

  "[" + corners.join(", ") + "]"
}

fn Plot.json(self) -> Text {
  lake = @lake else return `{"outline": ` + @band(0, @width) + "}"
  exclusion = `{"polygon": ` + @band(@width, @width + lake) + "}"
  `{"outline": ` + @band(0, @width + lake) + `, "exclusions": [` + exclusion + "]}"
}

test "a plan that's well over the limit is refused, and one that's well under it is whole" (
  plot: Plot,
  oaks: AnyDensity,
  yews: AnyDensity,
) with scenarios {
  with_tool(() => {
    write_file("site.json", plot.json())
    write_file("species.csv", "name,spacing,density\nOak,8,{oaks}\nYew,4,{yews}\n")
    style = "--patch-size 30 --clump-size 30"
    whole = (plan(style), saved("trunks.csv"), saved("plan.svg"))
    count = whole.1.lines().size - 1
    expect (plan("{style} --max-trunks {2 * count}"), saved("trunks.csv"), saved("plan.svg"))
      == whole

    refused = plan("{style} --max-trunks {count / 2} --seed 2")
    expect refused.exit_code == 2 and refused.stdout == "" and refused.stderr.contains("metres")
    expect saved("trunks.csv") == whole.1 and saved("plan.svg") == whole.2
  })
}

test "the limit is on the estimate, and never cuts a plan short" with scenarios {
  with_tool(() => {
    // Narrow ground gets far more trunks than its area would.
    write_file("site.json", `{"outline": [[0, 0], [1000, 0], [1000, 2], [0, 2]]}`)
    write_file("species.csv", "name,spacing,density\nOak,2,100\n")
    whole = (plan(), saved("trunks.csv"))
    expect whole.1.lines().size > 80
    expect (plan("--max-trunks 20"), saved("trunks.csv")) == whole
    expect plan("--max-trunks 19") == failure(2, too_many("20", "19", "1000", "2"))
  })
}

test "the limit is a whole number of at least 1" with scenarios {
  with_tool(() => {
    write_file("site.json", tiny_site_json)
    write_file("species.csv", "name,spacing,density\nOak,6,90\n")
    for limit in ["0", "-1", "1.5", "many"] { expect plan("--max-trunks {limit}").exit_code == 2 }
    expect plan("--max-trunks 1") == CommandResult { stdout: one_oak }
  })
}

pub const garden_json = `{"outline": [[0, 0], [40, 0], [40, 25], [0, 25]]}`

// Checks the printed counts, the CSV and the drawing.
pub fn expect_numbers(outcome: CommandResult, numbers: [(Str, Int)]) {
  expect outcome.exit_code == 0
  total = numbers.sum(((_, number)) => number)
  printed = numbers.map(((name, number)) => "{name} {number}").join(" ")
  expect outcome.stdout.words().list().join(" ") == "Species Trunks {printed} Total {total}"

  rows = csv.rows(saved("trunks.csv"), ',')[1..]
  crowns =
    saved("plan.svg").lines().filter(line => line.contains(" x=") and line.contains("#crown-"))
  expect rows.size == total and crowns.size == total
  for index, (name, number) in numbers {
    expect rows.count(row => row[2] == name) == number
    expect crowns.count(line => line.contains("#crown-{index}-")) == number
  }
}

pub const park_json: Str = embed "../examples/park.json"
pub const park_species_csv: Str = embed "../examples/species.csv"

pub const advice =
  "Try a lower --trunks, closer spacings, more open ground, or another --patch-size or --seed"

// The saved trunks' positions, in millimetres.
pub fn saved_positions() -> List<(Int, Int)> {
  csv.rows(saved("trunks.csv"), ',')[1..].map(row => (millimetres(row[0]), millimetres(row[1])))
}

fn millimetres(cell: Str) -> Int {
  expect cell.cut('.').1?.size == 3
  cell.replace(".", "").to_int() else panic("{cell} isn't a number")
}

// The fake disk also lists a file that was replaced while it was open, under a key that's no name.
pub fn all_files() -> Map<Text, List<u8>> {
  var files = scenarios.main_host().edit_disk(disk => copy disk.files)
  files.retain((name, _) => not name.starts_with("\u{0}"))
  files
}

// Gives a plan of a few trunks, and tries it with and without an older file at each path.
pub fn with_any_old_files(scene: fn()) {
  with_tool(() => {
    write_file("site.json", `{"outline": [[0, 0], [20, 0], [20, 20], [0, 20]]}`)
    write_file("species.csv", "name,spacing,density\nOak,4,150\n")
    if each(false, true) { write_file("plan.svg", "an old plan") }
    if each(false, true) { write_file("trunks.csv", "an old list") }
    scene()
  })
}
