fn problem(text: Str) -> Text {
  _ = parse(text) catch e { return e.message }
  "no problem"
}

fn problem_with(rows: Str) -> Text { problem("name,spacing,density,crown,color\n{rows}") }

test "a row may give a crown and a color" {
  all = parse("name,spacing,density,crown,color\nOak,6.5,80,12,#102030\n Yew ,2.3,0.5,,\n")
  expect all == [
    Species {
      name: "Oak",
      spacing: 6500,
      density: 80.0,
      crown: 12_000,
      color: colors.rgb(16, 32, 48),
    },
    Species { name: "Yew", spacing: 2300, density: 0.5, crown: 2300, color: palette[1] },
  ]
}

test "columns are found by name, and others are ignored" {
  [oak] = parse("\u{feff}density,supplier,name,spacing\r\n80,Ann,\"Oak, red\",6\r\n")
    else panic("one row")
  expect oak.name == "Oak, red" and oak.spacing == 6000 and oak.density == 80.0
}

test "blank lines and a spreadsheet's empty rows are skipped" {
  expect parse("\n\r\nName,Spacing,Density\n,,\nOak,6,80\n,,\n").size == 1
}

test "a mistake in the header is named" {
  expect problem("") == "name: there's no column with this name, on line 1"
  expect problem("name,spacing,density,name\nOak,6,80,Ash") == "the column name is given twice"
  expect problem("Name,Spacing,Densty\nOak,6,80")
    == "density: there's no column with this name (no field matches 'Densty'), on line 1"
}

test "every species gets its own color" {
  expect Set.of(List.filled_by(60, index => default_color(index).rgba)).size == 60
}

test "a mistake is named" {
  expect problem_with("") == "there are no species"
  expect problem_with("Oak,6,80,,\noak,5,70,,") == "oak is listed twice"
  expect problem("name,spacing\nOak,6") == `density: there's no column with this name, on line 1`
  expect problem_with(" ,6,80,,") == `name: can't be blank, on line 2`
  expect problem_with("Oak,0,80,,") == `spacing: must be 0.001 to 1000000, on line 2`
  expect problem_with("Oak,6,0,,") == `density: must be 0.001 to 100000000, on line 2`
  expect problem_with("Oak,6,NaN,,") == `density: must be 0.001 to 100000000, on line 2`
  expect problem_with("Oak,6,80,,leafy") == `color: must be a color, such as #3366cc, on line 2`
}
