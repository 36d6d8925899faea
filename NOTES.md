# Notes

## Open questions
- SPEC.md gives no file formats or units. The site is JSON and the species table is CSV, with lengths in metres and densities in trunks per hectare.
- SPEC.md wants crowns drawn to scale, but its table has no crown size. The table has an optional `crown` column, and without it a crown is as wide as the species' spacing.
- A preferred density may be more than the spacing leaves room for. The spacing wins.

## Rules that must always hold
1. No two trunks are closer than the larger of their two species' spacings.
2. Every trunk lies inside the site outline and outside every exclusion area.
3. Each trunk's species is the one assigned to the patch that contains it.
4. The lookup from a position to its cell in the acceleration grid always returns an index within the grid.
5. The plan, the CSV and the printed counts all show the same trunks.
6. The same files and options always give the same plan.
7. A run never overwrites my site or my species table.
