// Runs with no order: the counts, the options, the patches and the densities.
import csv
import server/scenarios { CommandResult, write_file }
import /src/main {
  Percent, expect_numbers, no_trunks, number, one_oak, park_json, park_species_csv, plan, saved,
  tiny_site_json, with_tool,
}

// Of the pairs of saved trunks that are `from` to `to` metres apart, the share that have one
// species.
fn share_alike(from: F64, to: F64) -> F64 {
  trunks = csv.rows(saved("trunks.csv"), ',')[1..]
    .map(row => (number(row[0]), number(row[1]), copy row[2]))
  var pairs = 0, alike = 0
  for i, a in trunks {
    for b in trunks[..i] {
      if not (from <= (a.0 - b.0).hypot(a.1 - b.1) < to) { continue }
      pairs += 1
      if a.2 == b.2 { alike += 1 }
    }
  }

  F64(alike) / F64(pairs)
}

type PerHectare = Int where 60 <= it <= 400

test "the printed counts are those of the saved trunks" with scenarios {
  with_tool(() => {
    outcome = plan()
    expect outcome.exit_code == 0 and outcome.stderr == ""
    rows = csv.rows(saved("trunks.csv"), ',')
    oaks = rows.count(row => row[2] == "Oak")
    hazels = rows.count(row => row[2] == "Hazel")
    expect oaks > 10 and hazels > 80
    expect outcome.stdout.words().list().join(" ")
      == "Species Trunks Oak {oaks} Hazel {hazels} Total {rows.size - 1}"
  })
}

test "a plan repeats exactly, and each option changes it" with scenarios {
  with_tool(() => {
    first = (plan(), saved("trunks.csv"), saved("plan.svg"))
    expect (plan(), saved("trunks.csv"), saved("plan.svg")) == first
    for option in [
      "--seed 2", "--clumping 0", "--patch-size 8.5", "--clump-size 50", "--round 0.5",
    ] {
      expect plan(option).exit_code == 0 and saved("trunks.csv") != first.1
    }
  })
}

test "the park has known counts with a seed, a clumping and both sizes given" with scenarios {
  with_tool(() => {
    write_file("site.json", park_json)
    write_file("species.csv", park_species_csv)
    expect_numbers(plan("--seed 3 --clumping 0.4 --patch-size 25 --clump-size 60"), [
      ("English oak", 96),
      ("Silver birch", 250),
      ("Scots pine", 215),
      ("Beech", 124),
      ("Hazel", 428),
    ])
  })
}

test "the saved trunks stand in patches of the size that was asked for" with scenarios {
  with_tool(() => {
    write_file("species.csv", "name,spacing,density\nOak,0.5,3000\nYew,0.5,3000\nAsh,0.5,3000\n")
    size = each(8.0, 20.0)
    expect plan("--patch-size {size} --clumping 0 {each("", "--round 0.5")}").exit_code == 0

    // A single patch would give 1 for both, and speckle would give a third.
    expect share_alike(0.0, size / 4.0) > 0.75
    expect share_alike(size, 2.0 * size) < 0.4
  })
}

test "a density that the spacing rules out gets a warning" with scenarios {
  with_tool(() => {
    write_file("species.csv", "name,spacing,density\nOak,10,400\n")
    outcome = plan()
    expect outcome.exit_code == 0
    expect outcome.stderr
      == "forest-stand: Oak: at 10 m apart, only about 62.0 fit on a hectare, not 400\n"
  })
}

test "thickets that the spacing has no room for get a warning" with scenarios {
  with_tool(() => {
    // 172 would fit on a hectare if they were planted evenly.
    write_file("species.csv", "name,spacing,density\nOak,6,170\n")
    expect plan("--clumping 0").stderr == ""
    expect plan().stderr.starts_with("forest-stand: Oak: at 6 m apart, only about 14")
  })
}

test "a plan has about the density that was asked for, or else the one in its warning" (
  wanted: PerHectare,
  clumping: Percent,
) with scenarios {
  with_tool(() => {
    write_file("site.json", `{"outline": [[0, 0], [300, 0], [300, 300], [0, 300]]}`)
    write_file("species.csv", "name,spacing,density\nOak,6,{wanted}\n")
    outcome = plan("--clumping {F64(clumping) / 100.0} --clump-size 25")
    trunks = csv.rows(saved("trunks.csv"), ',')[1..].map(row => (number(row[0]), number(row[1])))
    promised = match outcome.stderr.cut_text("only about ") {
      (_, some(rest)) => number(rest.cut(' ').0)
      (_, none) => F64(wanted)
    }

    expect F64(trunks.size) / 9.0 > 0.92 * promised

    // A border has extra trunks, since none beyond it crowds them, so this leaves out 20 m of it.
    inner = trunks.count(((x, y)) => 20.0 <= x < 280.0 and 20.0 <= y < 280.0)
    expect F64(inner) / 6.76 < 1.08 * promised
  })
}

test "each species that gets no trunks gets a warning, and no other does" with scenarios {
  with_tool(() => {
    // There's room for just one tree.
    write_file("site.json", tiny_site_json)
    write_file("species.csv", "name,spacing,density\nOak,6,90\nAsh,6,90\nYew,6,90\n")
    outcome = plan("--seed {each(1..=4)}")
    [_, planted] = csv.rows(saved("trunks.csv"), ',') else panic("one trunk")
    others = ["Oak", "Ash", "Yew"].filter(name => name != planted[2])
    expect outcome.exit_code == 0 and outcome.stderr == no_trunks(others[0]) + no_trunks(others[1])
  })
}

test "a pond that's traced twice gets no trunks" with scenarios {
  with_tool(() => {
    border = "[-5, -5], [45, -5], [45, 30], [-5, 30]"
    pond = `{"kind": "pond", "polygon": [` + "{border}, {border}]}"
    write_file(
      "site.json",
      `{"outline": [[0, 0], [40, 0], [40, 25], [0, 25]], "exclusions": [` + pond + "]}",
    )
    write_file("species.csv", "name,spacing,density\nOak,6,90\nHazel,1.8,600\n")
    outcome = plan()
    expect outcome.exit_code == 0
    expect outcome.stdout == "Species  Trunks\nOak           0\nHazel         0\nTotal         0\n"
    expect outcome.stderr == no_trunks("Oak") + no_trunks("Hazel")
  })
}

test "an outline that's traced twice is planted" with scenarios {
  with_tool(() => {
    write_file(
      "site.json",
      `{"outline": [[0, 0], [3, 0], [3, 3], [0, 3], [0, 0], [3, 0], [3, 3], [0, 3]]}`,
    )
    write_file("species.csv", "name,spacing,density\nOak,6,90\n")
    expect plan() == CommandResult { stdout: one_oak }
  })
}
