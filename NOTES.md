# Notes

## Open questions
None.

## Rules that must always hold
1. No two trunks are closer than the larger of their two species' spacings.
2. Every trunk lies inside the site outline and outside every exclusion area. No trunk stands on ground that an exclusion goes round, by the nonzero rule.
3. Each trunk's species is the one assigned to the patch that contains it.
4. The lookup from a position to its cell in the acceleration grid always returns an index within the grid.
5. The plan, the CSV and the printed counts all show the same trunks.
6. The same files and options always give the same plan. A later version may give another.
7. A run never overwrites my site or my species table.
8. A plan is whole or refused, and never cut short by the limit on trunks.
9. A run that can't write one of its two files, or is refused, changes neither and leaves no stray file. README.md gives the limits to this.
10. With a mix or `--trunks`, either each species has exactly its number in the CSV, the drawing and the counts, or the run is refused and changes no file.
11. No number is ever met by breaking a spacing, leaving open ground, or planting in another species' patch.
12. Every trunk's x and y in the CSV is a whole multiple of the `--round` step, counted from zero in my own coordinates. Rules 1 to 3 hold for those rounded positions.
13. A run without `--round` saves and prints just what one with `--round 0.001` does. With no order, it saves what it did before there was such an option.
14. An order spreads over the whole site. Narrow ground gets about its share by area, or more. Any species may stand anywhere, unless the numbers of rule 10 only fit with minor species at the border.

## Other rules
- Points are rounded to the millimetre, and trunks stay 1 mm clear of every border to make up for it. Spacings, widths and radii may have at most three decimal places.
- Every point has to be within 1,000 km, on each axis, of the outline's first point. That keeps the arithmetic exact.
- Only trunks are kept out of exclusions. Crowns may hang over them, and over the outline.
- An order is a mix, `--trunks` or both. With one, each species gets ground roughly in proportion to its number over its density, and densities and clumping give way before the numbers do.
- A minor species in an order is one whose ground is under eight patches, and under half of another's. It's given its ground first, from random places.
- Without an order, each species gets about the same area of patches. One may get no trunks if the site has too few patches, or no room. The default patch size follows the site's length, so two 50 m plots that are 1 km apart can have too few patches for five species.
- The spacing wins over the density. It holds thickets down too, and only an order fills glades to make up for that.
- Density is a preference, and not a count to meet. It only sets the distance between trunks.
- Widely spaced species are planted first. Without an order, patches that are only a tree or two wide can give any species far more or far less than its preferred density, and there's no warning of that.
- The warning about density names the spacing if even planting wouldn't fit, or if the spacing and the clumping together cost over 5% of it. Its figure is for a large area with that clumping. It isn't given with `--trunks`. With a mix and no `--trunks`, it's given as at `--clumping 0`. If the step's figure is no higher, that warning takes its place.
- Each trunk is tested against every corner of the outline, so one with 50,000 corners plants about ten times as slowly as a simple one. It's tested against every exclusion too, so tens of thousands of those are slow.
- The estimate of trunks is the same for every seed and option, and a plan whose estimate equals the limit is made. An order's total takes the estimate's place. There's no other check on units, so a site in degrees of latitude and longitude gets about one trunk.
- A site with no open ground gives an empty plan, and isn't an error, unless `--trunks` is given.
- A total that the command worked out may be lowered, down to half. One that I gave never is. Half is rounded up, and the lower total isn't always the highest that would fit. If half doesn't fit either, the refusal gives the numbers for half.
- In sharing out an order's ground, a density counts only as far as its spacing allows. As parts, with no mix, the densities count in full.
- The estimate and a worked-out total don't depend on the step. So a step that leaves too few places lowers a mix's total, or has it refused, even if there's no place at all. With no order, that gives an empty plan.
- Species names have to differ by more than case. Unknown columns with the same header share one warning. An unknown name in the site is refused.
- In the CSV, a name that a spreadsheet would run as a formula gets a `'` before it. A row with a negative coordinate has its cells in quotes.
