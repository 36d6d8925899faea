import ./helpers { at, tree }

fn crowned(name: Str, crown: geometry.Length) -> Species { Species { ..tree(1000), name, crown } }

fn field() -> Site {
  Site {
    outline: [at(0, 0), at(98, 0), at(98, 43)],
    exclusions: [
      Exclusion(:pond, :circle(at(50, 9), 2500)),
      Exclusion(:path, :path([at(60, 0), at(70, 20)], 750)),
    ],
  }
}

fn trunk_at(position: Point, row: Size) -> Trunk {
  Trunk { position, species: row, spacing: 1000, gap: 1000 }
}

test "the frame fits the site and its overhanging crowns" {
  expect Frame(field(), [crowned("Oak", 10_000)])
    == Frame { scale: 10.0, left: 90.0, top: 520.0, width: 1100.0, height: 550.0 }
}

test "north is up, and wide crowns are on top" {
  trunks = [trunk_at(at(90, 30), 0), trunk_at(at(20, 2), 1)]
  expect canopy([crowned("Oak", 10_000), crowned("Hazel", 3000)], trunks).text()
    == "<use href='#crown-1-0' x='20' y='-2'/>\n<use href='#crown-0-1' x='90' y='-30'/>\n"
}

test "exclusions are drawn to scale" {
  drawn = svg(field(), [crowned("Oak", 10_000)], [])
  expect drawn.contains("<circle cx='50' cy='-9' r='2.5'")
  expect drawn.contains("points='60,0 70,-20'") and drawn.contains("stroke-width='1.5'")
}

test "the outline and a polygon are drawn with all of their corners" {
  shed = Exclusion(:building, :polygon([at(80, 5), at(90, 5), at(90, 12)]))
  drawn = svg(Site { ..field(), exclusions: [shed] }, [crowned("Oak", 10_000)], [])
  expect drawn.contains("<polygon points='80,-5 90,-5 90,-12'")
  for start in [`<polygon id="ground"`, `<polygon id="outline"`, `<clipPath id="site"><polygon`] {
    expect drawn.contains(start + ` points="0,0 98,0 98,-43"`)
  }
}

test "polygons are filled and clipped by the nonzero rule" {
  drawn = svg(field(), [crowned("Oak", 10_000)], [])
  expect drawn.contains(`fill-rule="nonzero"`) and drawn.contains(`clip-rule="nonzero"`)
  expect not drawn.contains("evenodd")
}

test "the legend counts each species, and escapes its name" {
  trunks = [trunk_at(at(90, 30), 0), trunk_at(at(20, 2), 0)]
  drawn = svg(field(), [crowned("Oak <&>", 10_000), crowned("Hazel", 3500)], trunks)
  expect drawn.contains(">2 trunks<") and drawn.contains(">Oak &lt;&amp;&gt;<")
  expect drawn.contains(">2 · spacing 1 m · crown 10 m<")
  expect drawn.contains(">0 · spacing 1 m · crown 3.5 m<")
}

test "the scale bar is a round length at the map's scale" {
  expect [0.4, 19.9, 20.0, 999.0, 1000.0].map(limit => scale_bar_length(limit))
    == [1, 10, 20, 500, 1000]
  drawn = svg(field(), [crowned("Oak", 10_000)], [])
  expect drawn.contains(`id="scale-bar" x="60" y="-3" width="200"`) and drawn.contains(">20 m<")
}
