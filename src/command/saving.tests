// What a run may overwrite, and what it leaves when it fails.
import system { FakeDisk }
import server/scenarios { CommandResult, read_file, run_command, write_file }
import /src/main {
  all_files, failure, one_oak, plan, saved, site_json, species_csv, tiny_site_json,
  with_any_old_files, with_tool,
}

// Runs the command while the disk has a fault, and then again without it.
fn expect_both_or_neither(set_fault: nonblocking fn(edit FakeDisk)) -> Int {
  before = all_files()
  scenarios.main_host().edit_disk(set_fault)
  exit_code = plan().exit_code
  after = all_files()
  scenarios.main_host().edit_disk(disk => {
    disk.failing_changes = []
    disk.free_bytes = 1_000_000
  })

  expect plan().exit_code == 0
  if exit_code == 0 {
    expect after == all_files()
  } else {
    expect exit_code == 3 and after == before
  }

  exit_code
}

test "an input is never overwritten" with scenarios {
  with_tool(() => {
    for input in ["site.json", "species.csv"] {
      for outputs in ["--svg a --csv ./{input}", "--svg ./{input} --csv a"] {
        expect run_command("site.json species.csv {outputs}")
          == failure(2, "saving ./{input} would overwrite {input}")
      }
    }

    expect saved("site.json") == site_json and saved("species.csv") == species_csv
  })
}

test "a table that a run refused to overwrite still works, and its formula is marked in the CSV"
    with scenarios {
  with_tool(() => {
    write_file("site.json", `{"outline": [[4.6, -3.4], [5.4, -3.4], [5.4, -2.6], [4.6, -2.6]]}`)
    write_file("species.csv", "name,spacing,density\n=Oak,6,90\n")
    before = all_files()
    expect run_command("site.json species.csv --svg plan.svg --csv ./species.csv")
      == failure(2, "saving ./species.csv would overwrite species.csv")
    expect all_files() == before

    expect plan("--round 1")
      == CommandResult { stdout: "Species  Trunks\n=Oak          1\nTotal         1\n" }
    expect saved("trunks.csv") == "x,y,species\n\"5.000\",\"-3.000\",\"'=Oak\"\n"
  })
}

test "two names for one file are refused, and it stays as it was" with scenarios {
  with_tool(() => {
    if each(false, true) { write_file("a", "an old plan") }
    before = read_file("a")
    expect run_command("site.json species.csv --svg a --csv ./a")
      == failure(2, "saving ./a would overwrite a")
    expect read_file("a") == before
  })
}

test "a file that can't be saved is reported" with scenarios {
  with_tool(() => {
    expect run_command("site.json species.csv --svg plan.svg --csv missing/trunks.csv")
      == failure(3, "missing/trunks.csv: no such file or folder")
  })
}

test "the drawing is kept if the CSV can't be saved" with scenarios {
  with_tool(() => {
    write_file("species.csv", "name,spacing,density\nOak,6,90\n")
    write_file("kept.json", tiny_site_json)
    expect run_command("site.json species.csv --svg kept.json --csv missing/trunks.csv")
      == failure(3, "missing/trunks.csv: no such file or folder")
    expect saved("kept.json") == tiny_site_json
    expect run_command("kept.json species.csv --svg plan.svg --csv trunks.csv")
      == CommandResult { stdout: one_oak }
  })
}

test "whichever change to the disk fails, both files are saved or neither is" with scenarios {
  set_time_limit(120s)
  with_any_old_files(() => {
    passing = each(0..=30)
    exit_code = expect_both_or_neither(disk => disk.failing_changes = [passing])

    // So the range covers the whole run.
    if passing == 30 { expect exit_code == 0 }
  })
}

test "wherever the disk fills up, both files are saved or neither is" with scenarios {
  with_any_old_files(() => {
    expect run_command("site.json species.csv --svg sized.svg --csv sized.csv").exit_code == 0
    (svg_size, csv_size) = (saved("sized.svg").size, saved("sized.csv").size)
    room = each(0, csv_size, svg_size - 1, svg_size, svg_size + csv_size - 1, svg_size + csv_size)
    _ = expect_both_or_neither(disk => disk.free_bytes = room)
  })
}

test "a run that fails doesn't undo another's save" with scenarios {
  with_any_old_files(() => {
    scenarios.check_concurrent(
      "site.json species.csv --svg plan.svg --csv missing/trunks.csv --seed 2",
      "site.json species.csv --svg plan.svg --csv trunks.csv",
    )
  })
}
