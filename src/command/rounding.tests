// Runs with --round, with or without an order.
import csv
import server/scenarios { CommandResult, read_file, write_file }
import /src/main {
  Percent, advice, all_files, expect_numbers, failure, garden_json, no_trunks, number, one_oak,
  park_json, park_species_csv, plan, saved, saved_positions, tiny_site_json, too_many, with_tool,
}
import /src/metres

fn expect_multiples_of(round_step: Int) {
  expect saved_positions().all(((x, y)) => x % round_step == 0 and y % round_step == 0)
}

fn too_few_places(name: Str, round_step: Str, places: Str, wanted: Int) -> Text {
  "forest-stand: {name}: at --round {round_step}, only about {places} fit on a hectare, not {wanted}\n"
}

// The lines of a run's warnings about density.
fn density_warnings(options: Str) -> List<Text> {
  plan(options).stderr.lines().filter(line => line.contains("a hectare")).map(line => "{line}\n")
}

fn figure_in(warning: Str) -> F64 {
  (_, some(rest)) = warning.cut_text("only about ") else panic("a warning has a figure")
  number(rest.cut(' ').0)
}

type Coarse = Int where 500 <= it <= 2900  // In millimetres.
type Dense = Int where 500 <= it <= 8000
type Corner = Int where -1_000_000 <= it <= 1_000_000
type RoundStep = Int where 1 <= it <= 4000

test "the only round place on a site is found, with or without an order" with scenarios {
  with_tool(() => {
    write_file("site.json", `{"outline": [[4.6, -3.4], [5.4, -3.4], [5.4, -2.6], [4.6, -2.6]]}`)
    write_file("species.csv", "name,spacing,density\nOak,6,90\n")
    expect plan("--round 1 {each("--trunks 1", "")}") == CommandResult { stdout: one_oak }
    expect csv.rows(saved("trunks.csv"), ',') == [["x", "y", "species"], ["5.000", "-3.000", "Oak"]]
  })
}

test "an order is met on round positions, in map coordinates" with scenarios {
  with_tool(() => {
    write_file(
      "site.json",
      `{"outline": [[512000.3, 5432000.3], [512119.7, 5432000.3], [512119.7, 5432079.7], `
        + "[512000.3, 5432079.7]]}",
    )
    write_file("species.csv", "name,spacing,density,mix\nBirch,1.5,380,35\nHazel,1,600,65\n")
    expect_numbers(plan("--trunks 150 --seed 7 --round 0.5"), [("Birch", 53), ("Hazel", 97)])
    expect_multiples_of(500)
  })
}

test "a worked-out total and the estimate don't depend on the step" with scenarios {
  with_tool(() => {
    write_file(
      "site.json",
      `{"outline": [[-49.74, -49.74], [49.74, -49.74], [49.74, 49.74], [-49.74, 49.74]]}`,
    )
    write_file("species.csv", "name,spacing,density,mix\nBirch,1.5,200,1\nHazel,1,600,3\n")
    round_step = each(100, 3000)
    option = "--round {metres.short(round_step)}"
    expect_numbers(plan(option), [("Birch", 99), ("Hazel", 297)])
    expect_multiples_of(round_step)

    write_file("species.csv", "name,spacing,density\nBirch,1.5,200\nHazel,1,600\n")
    expect plan("{option} --max-trunks 9") == failure(2, too_many("396", "9", "99.48", "99.48"))
  })
}

test "the park is as README.md shows it by default, and has about as many trunks at 0.5"
    with scenarios {
  with_tool(() => {
    write_file("site.json", park_json)
    write_file("species.csv", park_species_csv)
    unrounded = (plan(), saved("trunks.csv"), saved("plan.svg"))
    expect_numbers(unrounded.0, [
      ("English oak", 90),
      ("Silver birch", 283),
      ("Scots pine", 221),
      ("Beech", 118),
      ("Hazel", 459),
    ])
    expect unrounded.1.starts_with(
      "x,y,species\n135.325,131.988,Beech\n128.879,125.788,Beech\n134.323,138.143,Beech\n"
    )
    expect (plan("--round 0.001"), saved("trunks.csv"), saved("plan.svg")) == unrounded

    expect plan("--round 0.5").exit_code == 0 and (saved_positions().size - 1171).abs() < 60
    expect_multiples_of(500)
  })
}

test "a step that has too few places for a density gets a warning" with scenarios {
  with_tool(() => {
    (wanted, clumping) = each((5000, ""), (3000, "--clumping 0"))
    write_file("site.json", garden_json)
    write_file("species.csv", "name,spacing,density\nHazel,1,{wanted}\n")
    expect plan("--round 2 {clumping}") == CommandResult {
      stdout: "Species  Trunks\nHazel       228\nTotal       228\n",
      stderr: too_few_places("Hazel", "2", "2500.0", wanted),
    }
  })
}

test "each species of the park that a 10 m step thins gets a warning" with scenarios {
  with_tool(() => {
    write_file("site.json", park_json)
    write_file("species.csv", park_species_csv)
    warnings = [("Silver birch", 380), ("Scots pine", 240), ("Beech", 130), ("Hazel", 600)].map(
      ((name, wanted)) => too_few_places(name, "10", "100.0", wanted)
    )
    expect plan("--round 10").stderr == warnings.join("")
  })
}

test "no step leaves a species promised more trunks than there are places" (
  round_step: Coarse,
  spacing: Coarse,
  wanted: Dense,
  clumping: Percent,
) with scenarios {
  with_tool(() => {
    write_file("site.json", tiny_site_json)
    write_file("species.csv", "name,spacing,density\nBox,{metres.short(spacing)},{wanted}\n")
    unrounded = "--clumping {F64(clumping) / 100.0}"
    rounded = "{unrounded} --round {metres.short(round_step)}"
    (usual, warnings) = (density_warnings(unrounded), density_warnings(rounded))
    expect warnings.size <= 1 and density_warnings("{rounded} --trunks 1").is_empty()

    // With no warning, a species is promised its density. A figure has one decimal place.
    places = 10_000.0 / (F64(round_step) / 1000.0).powi(2)
    promised = warnings.first().map(line => figure_in(line)) else F64(wanted)
    usually = usual.first().map(line => figure_in(line)) else F64(wanted)
    expect (promised - min(places, usually)).abs() <= 0.051
    if usually < places - 0.1 { expect warnings == usual }
    if usually > places + 0.1 { expect warnings[0].contains("--round") }
  })
}

test "a mix is warned of its step too, but not if it has just enough places" with scenarios {
  with_tool(() => {
    write_file("site.json", tiny_site_json)
    write_file("species.csv", "name,spacing,density,mix\nBox,0.1,62500,1\nYew,0.1,62501,1\n")
    expect density_warnings("--round 0.4") == [too_few_places("Yew", "0.4", "62500.0", 62_501)]
  })
}

test "a mix is lowered to the places that a step leaves, if they're at least half its total"
    with scenarios {
  with_tool(() => {
    write_file("site.json", garden_json)
    write_file("species.csv", "name,spacing,density,mix\nOak,6,130,1\n")
    before = all_files()
    expect plan("--round 10") == CommandResult {
      exit_code: 2,
      stderr: too_few_places("Oak", "10", "100.0", 130)
        + "forest-stand: the order doesn't fit, even with the total lowered from 13 to 7. "
        + "Oak: 7 wanted, 6 placed. {advice.replace("Try ", "Try a finer --round, ")}\n",
    }

    expect all_files() == before

    write_file("species.csv", "name,spacing,density,mix\nOak,6,120,1\n")
    expect plan("--round 10") == CommandResult {
      stdout: "Species  Trunks\nOak           6\nTotal         6\n",
      stderr: too_few_places("Oak", "10", "100.0", 120)
        + "forest-stand: the mix only fits with the total lowered from 12 to 6\n",
    }

    expect saved_positions().map(((x, y)) => "{x / 1000},{y / 1000}").sorted().join(" ")
      == "10,10 10,20 20,10 20,20 30,10 30,20"
  })
}

test "a step that leaves no place gives an empty plan, or refuses an order" with scenarios {
  with_tool(() => {
    // The only multiple is on the border.
    write_file("site.json", garden_json)
    write_file("species.csv", "name,spacing,density\nOak,6,90\n")
    outcome = plan("--round 1000000")
    expect_numbers(outcome, [("Oak", 0)])
    expect outcome.stderr == too_few_places("Oak", "1000000", "0.0", 90) + no_trunks("Oak")

    before = all_files()
    expect plan("--round 1000000 --trunks 1") == failure(
      2,
      "the order doesn't fit. Oak: 1 wanted, 0 placed. "
        + advice.replace("Try ", "Try a finer --round, "),
    )
    expect all_files() == before
  })
}

test "a step is from 0.001 to 1,000,000, with at most three decimal places" with scenarios {
  with_tool(() => {
    outcome = plan("--round {each("0", "0.1234", "0.0005", "-0.5", "1000000.001", "half", "nan")}")
    expect outcome.exit_code == 2 and outcome.stdout == "" and outcome.stderr.contains("--round")
    expect read_file("trunks.csv") is none and read_file("plan.svg") is none
  })
}

test "any step keeps the spacings and the open ground" (
  west: Corner,
  south: Corner,
  round_step: RoundStep,
  is_ordered: Bool,
) with scenarios {
  with_tool(() => {
    at = [(0, 0), (30_000, 0), (0, 30_000), (8000, 8000)].map(
      ((x, y)) => "[{metres.short(west + x)}, {metres.short(south + y)}]"
    )
    pond = `{"circle": {"radius": 4, "centre": ` + at[3] + "}}"
    write_file(
      "site.json",
      `{"outline": [` + at[..3].join(", ") + `], "exclusions": [` + pond + "]}",
    )
    write_file("species.csv", "name,spacing,density\nOak,2.3,900\nAsh,2.3,900\n")
    total = if is_ordered { "--trunks 10" } else { "" }
    expect plan("--round {metres.short(round_step)} {total}").exit_code == 0
    expect_multiples_of(round_step)

    trunks = saved_positions().map(((x, y)) => (x - west, y - south))
    expect if is_ordered { trunks.size == 10 } else { trunks.size >= 10 }
    for i, (x, y) in trunks {
      expect x > 0 and y > 0 and x + y < 30_000
      expect (x - 8000).pow(2) + (y - 8000).pow(2) > 4000 * 4000
      expect trunks[..i].all(other => (x - other.0).pow(2) + (y - other.1).pow(2) >= 2300 * 2300)
    }
  })
}
