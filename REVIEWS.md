# Reviews

Nothing here is open. Bugs 1 to 3, the minor species at the edge and the warning about a coarse step have been mended. The owner has settled that the rest stays as it is.

## 2027-01-07, at 2462017

Three bugs. No plan that was checked broke a spacing, left open ground or missed the step, and no file was lost.

### Bugs, worst first

**1. An order leaves long strips of the site bare, and says nothing.** This site is a wood of 500 x 150 m, with a hedge 2 m wide round the other three sides of a field:

```json
{"outline": [[0, 0], [500, 0], [500, 500], [0, 500]],
 "exclusions": [{"polygon": [[2, 2], [498, 2], [498, 350], [2, 350]]}]}
```

- Input: that site and examples/species.csv, with `--trunks 2000`.
- Right answer: trunks along the hedge as well as in the wood. README.md says that a total "thins or thickens the whole site". With no order, 167 of 2,266 trunks have y under 335. With a 3 m hedge and the same order, 154 do. README.md's warning about slivers is for "a vast site", and this one is 25 ha.
- What it did: exit 0 and no warning, with no trunk under y = 335, so about 1,170 m of hedge is bare. It's the same for seeds 1 to 5, with `--round 0.5`, and with a mix and no `--trunks`.
- Also seen with the outline `[[0,0],[500,0],[500,248],[1000,248],[1000,252],[500,252],[500,500],[0,500]]`, a wood with a belt 4 m wide. Beyond x = 515 it has 142 trunks with no order, and none with `--trunks 6250`.

**2. One seed takes five minutes, where the others take a quarter of a minute.**

```csv
name,spacing,density
Oak,12,2
Beech,8,10
Pine,5,30
Grass,0.15,200000
```

- Input: that table and `{"outline": [[0,0],[250,0],[250,250],[0,250]]}`, with `--seed 6`. It's scattered trees among ground cover, as a level artist might ask for.
- Right answer: a plan in seconds. Seeds 1 to 5 and 7 to 12 take 15 to 21 s for about as many trunks, and README.md gives half a minute for a million.
- What it did: 310 s of processor time for 292,078 trunks.
- Also seen on a 300 m square with the rows `Oak,8,1`, `Pine,5,5` and `Grass,0.2,100000`: 107 s at `--seed 4`, and 13 s at `--seed 2`.

**3. An order of even one trunk is refused on 80 ha of open ground.** This site is 1 km square, with a path 2 m wide every 10 m:

```sh
python3 -c 'import json; print(json.dumps({"outline": [[0,0],[1000,0],[1000,1000],[0,1000]],
  "exclusions": [{"path": {"points": [[x,0],[x,1000]], "width": 2}} for x in range(5,1000,10)]}))'
```

- Input: that site and examples/species.csv, with `--trunks 1`, `1000` or `5000`.
- Right answer: the order, planted. Four fifths of the site is open, it gets 27,409 trunks with no order, and `--trunks 5001` is planted.
- What it did: exit 2, with "the order doesn't fit" and "0 placed" for each species. It suggests a lower `--trunks` or another `--seed` or `--patch-size`, and none of those helped.
- Also seen at half and at twice that scale. At half, a mix with no `--trunks` is refused too.

### Known gaps, for the owner to decide
README.md or NOTES.md names each of these. Each run exits with 0 and gives no warning. Should it give one?
- **A coarse step loses trunks.** `Hazel,1,5000` on a 100 m square gets 2,401 trunks at `--round 2 --clumping 0`, under half of its density. This is the first open question in NOTES.md.
- **A mix thins narrow ground.** `Oak,2,100` on a strip of 1,000 x 2 m gets 98 trunks, and 20 once the table has a `mix` column. The same low estimate lets the 98 past `--max-trunks 25`.
- **A site in degrees is taken as metres.** One of 0.004 by 0.003, with one species, gets one trunk.

### What was tried
- 1,200 random runs on rectangles, stars, strips, corners and rings, some turned, negative or in map coordinates, with up to 12 species and with and without orders and steps. A separate checker tested the spacing, open ground and step in each CSV of under 8,000 trunks, and the total in all of them.
- 1,200 more sites, each with an order for a third of what it holds with no order. None was refused. Nor were orders of up to 300 species on the park.
- Odd tables and sites: a byte-order mark, line endings, decimal commas, control characters and formulas in names, repeated keys, and the limits of the options. The park's drawing was looked at in a browser.
- Saving through links, pipes and standard output, onto the inputs, to a folder, and two runs at once. A kill or a full disk during the save wasn't tried.
- Times for two million rounded trunks, outlines of 20,000 corners, plots 100 km apart, and very thin species among very dense ones.

## 2027-01-07, at fcce439

A second look at the same code, where the review above didn't look. Two more bugs, both milder than its three, which are still open. No run panicked or lost a file.

### Bugs, worst first

**4. A site with many small exclusions takes minutes, where the same ground without them takes seconds.** This is a 900 ha estate with 100,000 surveyed trees or rocks to keep clear of. They cover about an eighth of it:

```sh
python3 -c 'import json, random; random.seed(1); r = lambda: random.randrange(3000)
print(json.dumps({"outline": [[0,0],[3000,0],[3000,3000],[0,3000]],
  "exclusions": [{"circle": {"centre": [r(), r()], "radius": 2}} for _ in range(100000)]}))'
```

- Input: that site and examples/species.csv, with the default options.
- Right answer: a plan in seconds. With no exclusions, the site gets 254,968 trunks in 8 s, and README.md gives half a minute for a million. NOTES.md warns of an outline with many corners, but not of many exclusions.
- What it did: 222 s for 246,963 trunks. It took 101 s with the first 50,000 circles, and 20 s with the first 10,000.

**5. In small patches, the widely spaced species can get half of its density, where NOTES.md says that it gets more.**

```csv
name,spacing,density
Oak,8,90
Birch,4,380
```

- Input: that table and `{"outline": [[0,0],[500,0],[500,500],[0,500]]}`, with `--patch-size 8 --clumping 0`.
- Right answer: at least the 1,125 oaks that half of 25 ha should have. NOTES.md says that widely spaced species are planted first, and that in patches a tree or two wide "they get more than their preferred density, and their smaller neighbours get less". README.md says that small patches get more, too.
- What it did: 559 oaks and 5,071 birches, with exit 0 and no warning. With the default patch size it's 1,093 and 4,743, so the oaks lost and the birches gained. Seeds 2 to 5 are alike.
- With the birch's spacing 1 mm less, at 3.999, it's 1,761 oaks and 1,458 birches.

### For the owner to decide
- **Should a minor species in a mix be kept to the site's edge?** With the columns `name,spacing,density,mix` and the rows `Oak,6,90,90` and `Hazel,1.8,600,10`, take a 300 m square. Over seeds 1 to 50, 96% of the hazels are within 30 m of the outline, as against 37% of the oaks, and none is ever in the middle quarter of the site. It's much the same at 100 and 200 m. A 1 km square and a five-species mix didn't show it. No document mentions it.
- **Should a species that small patches thin out get a warning?** On the example park, `--patch-size 5` takes silver birch from 283 trunks to 117, and hazel from 459 to 238. NOTES.md names this, but README.md says only that small patches get more than their density.
- **Should a large order be refused for want of room for four shrubs?** The rows `Oak,3,500,99999` and `Box,0.3,50000,1` on a 5 km square, with `--trunks 1250012`, are refused after 66 s with "Box: 13 wanted, 9 placed". Seeds 2 to 4 plant it. Without `--trunks`, it drops 25,000 oaks and says that the mix only fits so. README.md does say that large orders get fewer tries.

### What was tried
- Saving under SIGKILL, SIGINT and SIGTERM, 30 times in all, and with a limit on file size, a closed standard output or error, names of 255 bytes and a dangling link. Each file was left old or whole, and the next save removed the hidden ones. A disk that's really full wasn't tried.
- 150 random runs without `--round`, against a build of 32652e4, from before that option. The files, counts and messages were the same, leaving aside a mix's warning about density.
- 2,700 orders on the park and the garden, up to a half full, with spacings down to 0.1 or 0.2 m among trees. None was refused. Of 200 orders of 20,000 to 100,000 trunks with rare species, two were, both with a `--patch-size`.
- 1,500 runs for panics and hangs, on sites from 2 mm to 600 km with crossing borders, slivers, and extreme parts, sizes and steps. Their plans weren't checked.
- The density and the warning's figure against real counts, whether thickets stay put as the total changes, and the park's counts at `--round 0.5` and `1`. All agree with README.md.
- CSS colors, spreadsheet leftovers and other encodings in the table, input from pipes, and nine drawings in a browser.
- Times for river banks, hedges and orders with up to 200 species or tiny patches. Ground cover on two 1 ha plots takes 77 s if they're 28 km apart, and 13 s if they're close.
