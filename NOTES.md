# Notes

## Open questions about the spec
None.

## Rules that must always hold
1. I never see a coarse cell where a finer grid covers the same ground, even if the finer grid is dry there.
2. Dry land never counts as water, of height zero or of whatever number my file stores for it.
3. In peak mode, a pixel is exactly the greatest wet height among the cells that contribute to it.
4. In average mode, a pixel is the mean height of the water under it, with no ground left out or counted twice.
5. The cells that are listed for a pixel are just the ones that produced it.
6. A tiny harbor grid inside an ocean doesn't cost me the memory or time of an ocean at the harbor's fineness.
7. A trough picture and a summary come exactly from the cells that contribute in each frame. Dry land and hidden coarse cells never give a height or an arrival.
8. The same frames give the same summary, in whatever order I add them, however often I repeat one, and however I split and combine them.
9. A summary keeps no frame's cells, so thousands of frames need about the memory of one.
10. A gauge reading is water, dry or uncovered just where a picture of that one unit of ground is.
11. A gauge reading is never above the highest of the heights that it blends, or below the lowest. So level water reads exactly its level.
12. A pixel that was ever water has a dry time just when some frame showed it dry, and it's the earliest such time, however I order, repeat, split or combine the frames.
13. A gauge never blends water that meets its own cell only at a corner, between cells that are dry or completely hidden.
14. Painting the same scene, viewport and mode twice gives equal pictures, and the heights don't depend on the number of cores.

## Other rules
- A grid with no cells is refused, and a scene with no grids paints every pixel as uncovered.
- Ground that no grid covers is left out of an average, as dry ground is.
- The ground is flat and doesn't wrap. A grid that crosses the date line has to be given at the x where it should appear.
- A cell that only touches a pixel's edge doesn't contribute to it. One wet cell among many dry ones makes the pixel water.
- A picture holds heights, and the caller chooses the colors.
- A scene is meant for up to some thousands of grids, and an average is only as exact as 64-bit sums. The owner accepts both limits.
- With a fine harbor in an ocean, adding a frame and painting an average each have to take at most half as long on four cores as on one. The work under a single row of pixels needn't be shared.
- Adding a small frame to a large map has to take at most four times as long as painting its peaks. Where coarse cells fill the whole map, the owner accepts the ratio that README.md gives.
- A gauge leaves out a neighbor that's dry or completely hidden, and scales up the other weights. A partly hidden neighbor counts in full. The owner has settled both.
- A gauge reading has to take no longer than listing one pixel's sources, but the owner accepts about twice as long among thousands of grids. It needs to be only as exact as an average.
