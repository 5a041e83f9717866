# Notes

## Open questions about the spec
- **What does "finer" mean for cells that aren't square, or are the same size?** The grid whose cells have the smaller area is finer. Of two with the same area, the later in the list wins.
- **Which cells contribute to a pixel?** Every cell that owns some of the ground under it, however little, and not only those under its center. So a narrow crest can't vanish from a peak picture. A cell that only touches the pixel's edge doesn't contribute.
- **What is the average where a pixel is partly dry, or mixes grids?** Each wet cell is weighted by the area that it owns under the pixel. One wet cell among many dry ones makes the pixel water.
- **Is a picture heights or colors?** Heights. The caller chooses the colors.
- **How many grids must a scene handle?** The spec gives no number. The package is built for up to some thousands, and for tracing a few pixels at a time. Tens of thousands of unaligned grids across one row make `Scene.new` take seconds, and tracing every pixel of such a scene takes minutes (README.md, Speed). The alternative is a sweep that redoes only the part of a row that changed, and an index of the tiles.
- **How exact must an average be?** The spec asks exactness only of peaks. Averages use 64-bit sums, so heights far beyond any sea's can cancel and lose small ones. The alternative is exact sums, which would be slower.

## Rules that must always hold
1. I never see a coarse cell where a finer grid covers the same ground, even if the finer grid is dry there.
2. Dry land never counts as water, of height zero or of whatever number my file stores for it.
3. In peak mode, a pixel is exactly the greatest wet height among the cells that contribute to it.
4. In average mode, a pixel is the mean height of the water under it, with no ground left out or counted twice.
5. The cells that are listed for a pixel are just the ones that produced it.
6. A tiny harbor grid inside an ocean doesn't cost me the memory or time of an ocean at the harbor's fineness.

## Other rules
- A grid with no cells is refused, and a scene with no grids paints every pixel as uncovered.
- Ground that no grid covers is left out of an average, as dry ground is.
- The ground is flat and doesn't wrap. A grid that crosses the date line has to be given at the x where it should appear.
