import ./dealing
import ./density { Clumps }
import ./helpers { at, distance, open_site, tree }
import ./patches { Patches }
import ./schedule
import ./site { Site }
import ./species { Species }
import ./tiles

// Gives each species an equal share of the ground.
fn planted(site: Site, all: [Species], numbers: [Int], clumps: Clumps) -> (List<Trunk>, Patches) {
  var rng = random.new(1)
  survey = Survey.scattered(site, tiles.cover(site), 10_000, 1, edit rng)
  (layout, _) = dealing.by_shares(survey, all.map(_ => 1.0 / F64(all.size)), 20_000, edit rng)
  design = Design { site, species: all, patches: layout, clumps, round_step: 1 }
  (plant(design, survey, numbers, edit rng), design.patches)
}

fn even() -> Clumps { Clumps(0.0, 25_000, 1) }

test "each species gets its number if there's room, and the rules are kept if there isn't" {
  pond = site.Exclusion(:pond, :circle(at(30, 30), 12_000))
  all = [tree(700), tree(9000), tree(2500)]
  oaks = each(5, 1_000_000_000)
  (trunks, layout) = planted(
    Site { ..open_site(80, 80), exclusions: [pond] },
    all,
    [300, oaks, 40],
    Clumps(1.0, 25_000, 1),
  )
  [shrubs, placed, pines] = schedule.counts(3, trunks) else panic("three species")
  expect shrubs == 300 and pines == 40 and if oaks == 5 { placed == 5 } else { 15 < placed < 50 }
  for i, a in trunks {
    expect 0 < a.position.x < 80_000 and 0 < a.position.y < 80_000
    expect distance(a.position, at(30, 30)) > 12_000.0
    expect a.species == layout.species_of(layout.piece_at(a.position))
    for b in trunks[..i] {
      expect distance(a.position, b.position)
        >= F64(max(all[a.species].spacing, all[b.species].spacing))
    }
  }
}

test "any number is spread over the whole site, with no bare place and no huddle" {
  number = each(25, 400)
  (trunks, _) = planted(open_site(200, 200), [tree(100)], [number], even())
  mean = 200_000.0 / F64(number).sqrt()
  for i, a in trunks {
    expect trunks[..i].all(b => distance(a.position, b.position) > 0.6 * mean)
  }

  for x in 10..200 by 10 {
    for y in 10..200 by 10 {
      expect trunks.any(trunk => distance(trunk.position, at(x, y)) < 1.4 * mean)
    }
  }
}

test "thin planting and thick both keep their thickets and glades" {
  clumps = Clumps(0.8, 40_000, 1)
  (trunks, _) = planted(open_site(300, 300), [tree(1000)], [each(500, 8000)], clumps)
  factors = trunks.map(trunk => clumps.factor_at(trunk.position))
  expect factors.count(factor => factor > 1.4) > 3 * factors.count(factor => factor < 0.6)
}

test "glades are filled before the number gives way" {
  expect planted(open_site(100, 100), [tree(2000)], [1450], Clumps(1.0, 25_000, 1)).0.size == 1450
}
