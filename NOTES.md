# Notes

## Open questions
None.

## Rules that must always hold
The first three hold for the positions in the CSV, with or without an order and at any `--round` step.

1. No two trunks are closer than the larger of their two species' spacings.
2. Every trunk lies inside the site outline and outside every exclusion area, by the nonzero rule.
3. Each trunk's species is the one assigned to the patch that contains it.
4. Every trunk's x and y is a whole multiple of the `--round` step, counted from zero in the user's own coordinates.
5. The lookup from a position to its cell in the acceleration grid always returns an index within the grid.
6. The drawing, the CSV and the printed counts all show the same trunks.
7. The same files and options always give the same plan. A later version may give another.
8. A run never overwrites the site or the species table.
9. A plan is saved whole or not at all. The limit on trunks never cuts it short, and with an order each species has exactly its number. A run that's refused, or can't write one of its two files, changes neither and leaves no stray file, within the limits that README.md gives.
10. An order spreads over the whole site, and narrow ground gets about its share by area, or more. Any species may stand anywhere, unless the order only fits with its minor species at the border.

## Other rules
These are the ones that neither SPEC.md nor README.md gives.

- Spacings, widths and radii may have at most three decimal places.
- Every point has to be within 1,000 km, on each axis, of the outline's first point. That keeps the arithmetic exact.
- Nothing checks the units but the limit on trunks, so a site in degrees of latitude and longitude gets about one trunk.
- An unknown name in the site's file is refused.
- Species names have to differ by more than case. Unknown columns with the same header share one warning.
- Only trunks are kept out of exclusions. Crowns may hang over them, and over the outline.
- Widely spaced species are planted first.
- Without an order, each species gets about the same area of patches. The default patch size follows the site's length, so two 50 m plots that are 1 km apart can have too few patches for five species.
- Where the spacing holds the thickets down, only an order fills the glades to make up for it.
- The warning about density names the spacing if even planting wouldn't fit, or if the spacing and the clumping together cost over 5% of the density. Its figure is for a large area with that clumping. If the step's figure is the same, the warning names the step.
- A species in an order is minor if its ground is under eight patches, and under half of another's. It's given its ground first, from random places.
- In sharing out an order's ground, a density counts only as far as its spacing allows. As parts, with no mix, the densities count in full.
- When a total is lowered, half is rounded up, and the new total isn't always the highest that would fit. If half doesn't fit either, the refusal gives the numbers for half.
- A site with no open ground gives an empty plan, unless `--trunks` is given. A step that leaves no place on the open ground gives one only if there's no order.
- The estimate of trunks is the same for every seed and option.
- In the CSV, a row with a negative coordinate has its cells in quotes.
- Each trunk is tested against every corner of the outline, so one with 50,000 corners plants about ten times as slowly as a simple one.
