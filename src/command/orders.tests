// Runs with a mix, --trunks or both.
import server/scenarios { CommandResult, read_file, write_file }
import /src/main {
  advice, all_files, expect_numbers, failure, garden_json, no_trunks, park_json, park_species_csv,
  plan, saved, saved_positions, tiny_site_json, too_many, with_any_old_files, with_tool,
}
import /src/metres

const hectare_json = `{"outline": [[0, 0], [100, 0], [100, 100], [0, 100]]}`

const park_mix_csv =
  "name,spacing,density,mix\nEnglish oak,6,90,40\nSilver birch,2.5,380,25\nHazel,1.8,600,35\n"

// A square with a hundred paths from south to north, which take a fifth of it.
fn site_with_paths(side: Int) -> Text {
  paths = List.filled_by(100, i => {
    x = metres.short(10 * side * i + 5 * side)
    `{"path": {"points": ` + "[[{x}, 0], [{x}, {side}]], " + `"width": ` + "{side / 500}}}"
  })

  `{"outline": `
    + "[[0, 0], [{side}, 0], [{side}, {side}], [0, {side}]], "
    + `"exclusions": [`
    + paths.join(", ")
    + "]}"
}

test "--trunks shares its total by the densities, however much the site could hold" with scenarios {
  with_tool(() => {
    write_file("site.json", `{"outline": [[0, 0], [40000, 0], [40000, 25000], [0, 25000]]}`)
    write_file("species.csv", "name,spacing,density\nOak,6,90\nHazel,1.8,600\n")
    outcome = plan("--trunks 1000")
    expect outcome.stdout == "Species  Trunks\nOak         130\nHazel       870\nTotal      1000\n"
    expect_numbers(outcome, [("Oak", 130), ("Hazel", 870)])
  })
}

test "the densities are rounded as they're written, and get no warning with --trunks"
    with scenarios {
  with_tool(() => {
    write_file("species.csv", "name,spacing,density\nOak,6,1000.0005\nAsh,6,1000.0014\n")
    outcome = plan("--trunks 3")
    expect_numbers(outcome, [("Oak", 2), ("Ash", 1)])
    expect outcome.stderr == ""
  })
}

test "--trunks is a whole number of at least 1, and within the limit" with scenarios {
  with_tool(() => {
    write_file("site.json", hectare_json)
    for total in ["0", "-1", "1.5", "many"] { expect plan("--trunks {total}").exit_code == 2 }
    expect plan("--trunks 501 --max-trunks 500") == failure(
      2,
      "--trunks asks for 501 trunks, and the limit is 500. "
        + "If that's right, raise the limit with --max-trunks N",
    )
    expect read_file("trunks.csv") is none and read_file("plan.svg") is none

    // The estimate would be 525.
    expect_numbers(plan("--trunks 7 --max-trunks 7"), [("Oak", 1), ("Hazel", 6)])
  })
}

test "a mix and a total give each species its number" with scenarios {
  with_tool(() => {
    write_file("site.json", park_json)
    write_file(
      "species.csv",
      "name,spacing,density,mix\nEnglish oak,6,90,40\nSilver birch,2.5,380,25\n"
        + "Scots pine,3.5,240,15\nBeech,5,130,10\nHazel,1.8,600,10\n",
    )
    outcome = plan("--trunks 550")
    expect outcome.stderr == ""
    expect_numbers(outcome, [
      ("English oak", 220),
      ("Silver birch", 138),
      ("Scots pine", 82),
      ("Beech", 55),
      ("Hazel", 55),
    ])
  })
}

test "a part of 0 is listed, with the usual warning" with scenarios {
  with_tool(() => {
    write_file("site.json", garden_json)
    write_file(
      "species.csv",
      "name,spacing,density, Mix \nHazel,1.8,600,60%\nBirch,2.5,380,30%\nPine,3.5,240,0%\nOak,6,90,10%\n",
    )
    outcome = plan("--trunks 24")
    expect_numbers(outcome, [("Hazel", 15), ("Birch", 7), ("Pine", 0), ("Oak", 2)])
    expect outcome.stderr == no_trunks("Pine")
  })
}

test "a few large trees are planted among many small ones, in map coordinates" with scenarios {
  with_tool(() => {
    write_file(
      "site.json",
      `{"outline": [[512000, 5432000], [512120, 5432000], [512120, 5432080], [512000, 5432080]], `
        + `"exclusions": [{"kind": "pond", "circle": {"centre": [512030, 5432050], "radius": 10}}, `
        + `{"path": {"points": [[512000, 5432020], [512060, 5432030], [512120, 5432060]], "width": 3}}]}`,
    )
    write_file(
      "species.csv",
      "name,spacing,density,mix\nOak,6,90,3\nHazel,1.8,600,120\nBirch,2.5,380,77\n",
    )
    expect_numbers(plan("--trunks 200 --seed 7"), [("Oak", 3), ("Hazel", 120), ("Birch", 77)])
  })
}

test "a mix alone fills the site, and its total is held to the limit" with scenarios {
  with_tool(() => {
    write_file("site.json", hectare_json)
    write_file("species.csv", "name,spacing,density,mix\nBirch,2.5,200,0.5\nHazel,1.8,600,1.5\n")
    expect plan("--max-trunks 399") == failure(2, too_many("400", "399", "100", "100"))
    outcome = plan("--max-trunks 400")
    expect_numbers(outcome, [("Birch", 100), ("Hazel", 300)])
    expect outcome.stderr == ""
  })
}

test "a mix alone is warned of the density that it's planted at, whatever the clumping"
    with scenarios {
  with_tool(() => {
    clumping = each("", "--clumping 0", "--clumping 1")
    write_file("site.json", `{"outline": [[0, 0], [50, 0], [50, 40], [0, 40]]}`)
    write_file("species.csv", "name,spacing,density,mix\nOak,2,1600,1\n")
    expect plan(clumping) == CommandResult {
      stdout: "Species  Trunks\nOak         310\nTotal       310\n",
      stderr: "forest-stand: Oak: at 2 m apart, only about 1550.0 fit on a hectare, not 1600\n",
    }

    write_file("species.csv", "name,spacing,density,mix\nOak,2,1500,1\n")
    expect plan(clumping)
      == CommandResult { stdout: "Species  Trunks\nOak         300\nTotal       300\n" }
  })
}

test "a mix on no open ground gives an empty plan, unless a total is given" with scenarios {
  with_tool(() => {
    write_file("site.json", `{"outline": [[0, 0], [5, 5], [9, 9]]}`)
    write_file("species.csv", "name,spacing,density,mix\nOak,6,90,1\n")
    expect_numbers(plan(), [("Oak", 0)])
    expect plan("--trunks 1")
      == failure(2, "the order doesn't fit. Oak: 1 wanted, 0 placed. {advice}")
  })
}

test "a mix on a site that's all pond saves just the CSV's header" with scenarios {
  with_tool(() => {
    write_file(
      "site.json",
      `{"outline": [[0, 0], [40, 0], [40, 25], [0, 25]], `
        + `"exclusions": [{"kind": "pond", "circle": {"centre": [20, 12], "radius": 30}}]}`,
    )
    write_file("species.csv", "name,spacing,density,mix\nOak,6,90,1\nHazel,1.8,600,3\n")
    expect plan() == CommandResult {
      stdout: "Species  Trunks\nOak           0\nHazel         0\nTotal         0\n",
      stderr: no_trunks("Oak") + no_trunks("Hazel"),
    }

    expect saved("trunks.csv") == "x,y,species\n"
  })
}

test "a mix that can't fill the site is lowered, shared by the same rule and warned of"
    with scenarios {
  with_tool(() => {
    // In patches this small, the oaks keep the hazels off most of their ground.
    write_file("site.json", garden_json)
    write_file("species.csv", "name,spacing,density,mix\nOak,4,387,1\nHazel,1,6200,9\n")
    outcome = plan("--patch-size 0.5 --clumping 0")
    total = saved("trunks.csv").lines().size - 1
    expect 124 <= total < 248
    oaks = (total + 5) / 10
    expect_numbers(outcome, [("Oak", oaks), ("Hazel", total - oaks)])
    expect outcome.stderr
      == "forest-stand: the mix only fits with the total lowered from 248 to {total}\n"
  })
}

test "a mix that doesn't fit at half its total is refused, and names only what's short"
    with scenarios {
  set_time_limit(120s)
  with_tool(() => {
    write_file("plan.svg", "an old plan")
    write_file("site.json", `{"outline": [[0, 0], [20, 0], [20, 20], [0, 20]]}`)

    // There's only one patch.
    write_file("species.csv", "name,spacing,density,mix\nOak,2,500,1\nHazel,2,500,4\n")
    before = all_files()
    expect plan("--patch-size 1000000") == failure(
      2,
      "the order doesn't fit, even with the total lowered from 20 to 10. Oak: 2 wanted, 0 placed. {advice}",
    )
    expect all_files() == before
  })
}

test "an order plants the hedge round a field, as well as the wood" with scenarios {
  with_tool(() => {
    write_file(
      "site.json",
      `{"outline": [[0, 0], [500, 0], [500, 500], [0, 500]], `
        + `"exclusions": [{"polygon": [[2, 2], [498, 2], [498, 350], [2, 350]]}]}`,
    )
    (table_csv, options) = each(
      (park_species_csv, "--trunks 2000"),
      (park_species_csv, "--trunks 2000 --round 0.5"),
      (park_mix_csv, ""),
    )
    write_file("species.csv", table_csv)
    expect plan("--seed {each(1..=5)} {options}").exit_code == 0
    expect saved_positions().count(((_, y)) => y < 335_000) >= 30
  })
}

test "an order plants a belt that runs out from a wood" with scenarios {
  with_tool(() => {
    write_file(
      "site.json",
      `{"outline": [[0, 0], [500, 0], [500, 248], [1000, 248], [1000, 252], [500, 252], `
        + "[500, 500], [0, 500]]}",
    )
    write_file("species.csv", park_species_csv)
    expect_numbers(plan("--trunks 6250"), [
      ("English oak", 391),
      ("Silver birch", 1649),
      ("Scots pine", 1042),
      ("Beech", 564),
      ("Hazel", 2604),
    ])
    expect saved_positions().count(((x, _)) => x > 515_000) >= 20
  })
}

test "an order is planted between paths that are evenly spaced" with scenarios {
  with_tool(() => {
    write_file("site.json", site_with_paths(each(500, 1000, 2000)))
    write_file("species.csv", park_species_csv)
    total = each(1, 1000, 5000)
    expect plan("--trunks {total}").exit_code == 0 and saved_positions().size == total
  })
}

test "a mix alone is planted in full between paths that are evenly spaced" with scenarios {
  with_tool(() => {
    write_file("site.json", site_with_paths(500))
    write_file("species.csv", park_mix_csv)
    outcome = plan()

    // There are 20 ha of open ground, and this mix has 176 trunks to the hectare.
    expect outcome.exit_code == 0 and outcome.stderr == "" and 3400 < saved_positions().size < 3640
  })
}

test "a blank part is refused" with scenarios {
  with_tool(() => {
    write_file("species.csv", "name,spacing,density,mix\nBirch,2.5,200,40\nHazel,1.8,600,\n")
    expect plan() == failure(
      2,
      "species.csv: mix: Hazel needs a part from 0 to 1000000000, with at most 3 decimal places",
    )
  })
}

test "an order that doesn't fit is refused, and changes no file" with scenarios {
  with_any_old_files(() => {
    write_file("site.json", tiny_site_json)
    write_file("species.csv", "name,spacing,density\nOak,6,90\n")
    before = all_files()
    total = each(2, Int.max_value())
    expect plan("--trunks {total} --max-trunks {total}")
      == failure(2, "the order doesn't fit. Oak: {total.with_commas()} wanted, 1 placed. {advice}")
    expect all_files() == before
  })
}
