# Notes

## Open questions about the spec
None.

## Rules that must always hold
1. A coarse cell never counts where a finer grid of its scene covers the same ground, even if the finer grid is dry there. It gives no height and no arrival.
2. Dry land never counts as water, of height zero or of whatever number my file stores for it. It gives no height and no arrival.
3. A peak is exactly the greatest wet height among the cells that contribute to its pixel, and a trough is exactly the least. A summary comes exactly from the cells that contribute in each frame.
4. An average is the mean height of the water under its pixel, with no ground left out or counted twice.
5. The cells that are listed for a pixel are just the ones that produced it.
6. Painting the same scene, viewport and mode twice gives equal pictures, and the heights don't depend on the number of cores.
7. A tiny harbor grid inside an ocean doesn't cost me the memory or time of an ocean at the harbor's fineness.
8. The same frames give the same summary, in whatever order I add them, however often I repeat one, and however I split and combine them.
9. A pixel that was ever water has a dry time just when some frame showed it dry, and it's the earliest such time.
10. A summary keeps no frame's cells, so thousands of frames need about the memory of one.
11. A gauge reading is water, dry or uncovered just where a picture of that one unit of ground is.
12. A gauge reading is never above the highest of the heights that it blends, or below the lowest. So level water reads exactly its level.
13. A gauge never blends water that meets its own cell only at a corner, between cells that are dry or completely hidden.

## Other rules
- A scene may have no grids, and then paints every pixel as uncovered.
- The ground is flat and doesn't wrap. A grid that crosses the date line has to be given at the x where it should appear.
- A cell that only touches a pixel's edge doesn't contribute to it.
- A gauge reading has to take no longer than listing one pixel's sources, or about twice as long among thousands of grids.
