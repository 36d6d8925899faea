// The estimate of trunks, and --max-trunks.
import server/scenarios { CommandResult, read_file, write_file }
import /src/main { failure, one_oak, plan, saved, tiny_site_json, too_many, with_tool }

type Degrees = Int where 0 <= it < 360
type PlotLength = Int where 200 <= it <= 1000
type PlotWidth = Int where 25 <= it <= 80
type LakeWidth = Int where 1 <= it <= 20_000
type AnyDensity = Int where 100 <= it <= 5000

// A rectangle of open ground, in metres. Its outline may also take in a lake along one side.
data Plot { direction: Degrees, length: PlotLength, width: PlotWidth, lake: LakeWidth? }

fn Plot.band(self, right: Int, left: Int) -> Text {
  angle = F64(@direction).to_radians()
  corners = [(0, right), (@length, right), (@length, left), (0, left)].map(((along, across)) => {
    x = F64(along) * angle.cos() - F64(across) * angle.sin()
    y = F64(along) * angle.sin() + F64(across) * angle.cos()
    "[{x.to_fixed(3)}, {y.to_fixed(3)}]"
  })

  "[" + corners.join(", ") + "]"
}

fn Plot.json(self) -> Text {
  lake = @lake else return `{"outline": ` + @band(0, @width) + "}"
  exclusion = `{"polygon": ` + @band(@width, @width + lake) + "}"
  `{"outline": ` + @band(0, @width + lake) + `, "exclusions": [` + exclusion + "]}"
}

test "a garden that's written in millimetres is refused" with scenarios {
  with_tool(() => {
    write_file("site.json", `{"outline": [[0, 0], [40000, 0], [40000, 25000], [0, 25000]]}`)
    write_file("species.csv", "name,spacing,density\nOak,6,90\nHazel,1.8,600\n")
    expect plan() == failure(2, too_many("34,500,000", "2,000,000", "40000", "25000"))
    expect read_file("trunks.csv") is none and read_file("plan.svg") is none
  })
}

test "--max-trunks replaces the limit" with scenarios {
  with_tool(() => {
    write_file("site.json", `{"outline": [[0, 0], [100, 0], [100, 100], [0, 100]]}`)
    write_file("species.csv", "name,spacing,density\nOak,2,1100\n")
    expect plan("--max-trunks 100") == failure(2, too_many("1,100", "100", "100", "100"))
  })
}

test "a plan that's well over the limit is refused, and one that's well under it is whole" (
  plot: Plot,
  oaks: AnyDensity,
  yews: AnyDensity,
) with scenarios {
  with_tool(() => {
    write_file("site.json", plot.json())
    write_file("species.csv", "name,spacing,density\nOak,8,{oaks}\nYew,4,{yews}\n")
    style = "--patch-size 30 --clump-size 30"
    whole = (plan(style), saved("trunks.csv"), saved("plan.svg"))
    count = whole.1.lines().size - 1
    expect (plan("{style} --max-trunks {2 * count}"), saved("trunks.csv"), saved("plan.svg"))
      == whole

    refused = plan("{style} --max-trunks {count / 2} --seed 2")
    expect refused.exit_code == 2 and refused.stdout == "" and refused.stderr.contains("metres")
    expect saved("trunks.csv") == whole.1 and saved("plan.svg") == whole.2
  })
}

test "the limit is on the estimate, and never cuts a plan short" with scenarios {
  with_tool(() => {
    // Narrow ground gets far more trunks than its area would.
    write_file("site.json", `{"outline": [[0, 0], [1000, 0], [1000, 2], [0, 2]]}`)
    write_file("species.csv", "name,spacing,density\nOak,2,100\n")
    whole = (plan(), saved("trunks.csv"))
    expect whole.1.lines().size > 80
    expect (plan("--max-trunks 20"), saved("trunks.csv")) == whole
    expect plan("--max-trunks 19") == failure(2, too_many("20", "19", "1000", "2"))
  })
}

test "the limit is a whole number of at least 1" with scenarios {
  with_tool(() => {
    write_file("site.json", tiny_site_json)
    write_file("species.csv", "name,spacing,density\nOak,6,90\n")
    for limit in ["0", "-1", "1.5", "many"] { expect plan("--max-trunks {limit}").exit_code == 2 }
    expect plan("--max-trunks 1") == CommandResult { stdout: one_oak }
  })
}
