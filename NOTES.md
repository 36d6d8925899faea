# Notes

## Open questions
- SPEC.md gives no file formats or units. The site is JSON and the species table is CSV, with lengths in metres and densities in trunks per hectare.
- SPEC.md wants crowns drawn to scale, but its table has no crown size. The table has an optional `crown` column, and without it a crown is as wide as the species' spacing.
- A preferred density may be more than the spacing leaves room for. The spacing wins.

## Rules that must always hold
1. No two trunks are closer than the larger of their two species' spacings.
2. Every trunk lies inside the site outline and outside every exclusion area.
3. Each trunk's species is the one assigned to the patch that contains it.
4. The lookup from a position to its cell in the acceleration grid always returns an index within the grid.
5. The plan, the CSV and the printed counts all show the same trunks.
6. The same files and options always give the same plan.
7. A run never overwrites my site or my species table.

## Other rules
- Points are rounded to the millimetre, and trunks stay 1 mm clear of every border to make up for it. Spacings, widths and radii may have at most three decimal places.
- Every point has to be within 1,000 km, on each axis, of the outline's first point. That keeps the arithmetic exact.
- Only trunks are kept out of exclusions. Crowns may hang over them, and over the outline.
- A polygon that crosses itself is read by the even-odd rule.
- Each species gets about the same area of patches. One may get no trunks if the site has too few patches, or no room.
- Widely spaced species are planted first. Where patches are only a spacing or two wide, they get more than their preferred density, and their smaller neighbours get less.
- A site with no open ground gives an empty plan, and isn't an error.
- Species names have to differ by more than case. Unknown columns in the table are ignored, but an unknown name in the site is refused.
- In the CSV, a name that a spreadsheet would run as a formula gets a `'` before it.
- The SVG is saved before the CSV, so if the CSV can't be saved, the new SVG stays.
