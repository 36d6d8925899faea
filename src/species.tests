fn problem(text: Str) -> Text {
  _ = parse(text) catch e { return e.message }
  "no problem"
}

fn problem_with(rows: Str) -> Text { problem("name,spacing,density,crown,color\n{rows}") }

test "a row may give a crown and a color" {
  all = parse("name,spacing,density,crown,color\nOak,6.5,80,12,#102030\n Yew ,2.3,0.5,,\n")
  expect all == [
    Species {
      name: "Oak",
      spacing: 6500,
      density: 80.0,
      crown: 12_000,
      color: colors.rgb(16, 32, 48),
    },
    Species { name: "Yew", spacing: 2300, density: 0.5, crown: 2300, color: palette[1] },
  ]
}

test "columns are found by name, and others are ignored" {
  [oak] = parse("\u{feff}density,supplier,name,spacing\r\n80,Ann,\"Oak, red\",6\r\n")
    else panic("one row")
  expect oak.name == "Oak, red" and oak.spacing == 6000 and oak.density == 80.0
}

test "blank lines and a spreadsheet's empty rows are skipped" {
  expect parse("\n\r\nName,Spacing,Density\n,,\nOak,6,80\n,,\n").size == 1
}

test "a mistake in the header is named" {
  expect problem("") == "name: there's no column with this name, on line 1"
  expect problem("name,spacing,density,name\nOak,6,80,Ash") == "the column name is given twice"
  expect problem("Name,Spacing,Densty\nOak,6,80")
    == "density: there's no column with this name (no field matches 'Densty'), on line 1"
}

test "every species gets its own color" {
  expect Set.of(List.filled_by(60, index => default_color(index).rgba)).size == 60
}

test "a mistake is named" {
  expect problem_with("") == "there are no species"
  expect problem_with("Oak,6,80,,\noak,5,70,,") == "oak is listed twice"
  expect problem("name,spacing\nOak,6") == `density: there's no column with this name, on line 1`
  expect problem_with(" ,6,80,,") == `name: can't be blank, on line 2`
  expect problem_with("Oak,0,80,,") == `spacing: must be 0.001 to 1000000, on line 2`
  expect problem_with("Oak,6,0,,") == `density: must be 0.001 to 100000000, on line 2`
  expect problem_with("Oak,6,NaN,,") == `density: must be 0.001 to 100000000, on line 2`
  expect problem_with("Oak,6,80,,leafy") == `color: must be a color, such as #3366cc, on line 2`
}

fn mix_problem(rows: Str) -> Text {
  _ = parse_mix("name,spacing,density,mix\n{rows}") catch e { return e.message }
  "no problem"
}

test "a mix has a part for each species" {
  rows = "A,1,1,40%\n,,,\nB,1,1, 0.001 % \nC,1,1,0\nD,1,1,1000000000\n"
  expect parse_mix("name,spacing,density, MIX \n{rows}") == some([40, 0.001, 0, 1_000_000_000])
  expect parse_mix("name,spacing,density\nA,1,1\n") is none
}

test "a mistake in the mix is named" {
  cell = each("", " ", "%", "-1", "0.0005", "1000000000.001", "40%%", "%40", "half", "NaN")
  expect mix_problem("Ash,6,80,1\nOak,6,80,{cell}")
    == "mix: Oak needs a part from 0 to 1000000000, with at most 3 decimal places"
  expect mix_problem("Oak,6,80,0\nAsh,6,80,0%") == "mix: every part is 0"
  expect problem("name,spacing,density,mix,Mix\nOak,6,80,1,1") == "the column mix is given twice"
}

test "a row that stops before its part, or has a comma in it, names the mix too" {
  expect mix_problem(each("Oak,6,80", "Oak,6,80,1,5")).contains("mix")
}
