# Reviews

## 2027-01-08, of ff21654
I found one bug, in a reading's speed, and no wrong height, time or source.

### Tried
- From a program that adds the package as README.md says: its three samples, which print what it
  says. I also ran the demo and both scripts in test/.
- Random scenes against my own model in exact fractions, with README.md's rules and error bound:
  1,000,000 pixels in all three modes with their sources, 900,000 readings, 500,000 pixels of split
  and combined summaries, and 22,000 rows of stretches. They had tied and repeated grids, both ends
  of the 64-bit numbers, cells from 1 to over 2^60 wide, minus zero, the largest and tiniest heights,
  and NaN in dry cells. All agreed.
- Known slopes across grids' edges, and the gaps that README.md and NOTES.md name.
- Times for thousands of concentric, identical, sliding, crossing and scattered grids, for one row
  or column of 20 million cells, and for a pixel with 16 million sources.

### Bug: among a few thousand grids, a reading can take twice as long as `sources`
**Input.** Every cell is square and wet, with height 1. The grids are, in this order:
- An ocean at (0, 0), with 220 x 220 cells of size 160.
- 5,000 grids with 20 x 20 cells of size 8, each at `(rng.below(30000), rng.below(30000))`, where
  `rng` starts as `random.new(1)`.
- One at (33600, 33440) with 10 columns and 20 rows, and one at (33440, 33600) with 10 of each, both
  with cells of size 16.

Time `reading_at(x, y)` against `sources` for a viewport of one pixel and one unit at (x, y).

**Right answer.** The reading takes no longer, as the ticket and NOTES.md require. The scene is
within the "some thousands of grids" that NOTES.md allows. README.md says a tenth to a half as long.

**What it did.** The heights were right. These are times for one call in a `stet build` program,
over three runs that each took the best of nine rounds:

| Small grids | Points | Reading | `sources` |
|-|-|-|-|
| 5,000 | (33599, 33599), which has three hidden neighbors | 189 to 207 us | 79 to 98 us |
| 5,000 | 400 at random, with x below 30,000 and y from 20,000 to 30,000 | 125 to 131 us | 97 to 109 us |
| 3,000 | 400 chosen in the same way | 71 to 77 us | 52 to 58 us |

With 1,000 small grids the reading was faster, as it was on average over all of the scattered area.
With 2,000 long, thin grids that cross each other, it took 32 ms against 16. So the rule is broken,
but few users would feel it.

### For the owner to decide
These follow the written rules, but could hurt a user. The calm band is -0.25 to 0.25.
1. **A fine grid that comes late hides a flooding.** At time 0 only a calm coarse sea covers a quay.
   At 60 a harbor grid shows it dry, and at 120 under water of height 3. It has no flooding.
   README.md's warning only tells of the opposite case, a false flooding, which I saw too.
2. **Nor does land flood if its pixel has any sea.** Cells of [0, dry, dry] and then [3, 3, 3] under
   one pixel give an arrival, but no flooding. So a coarse map leaves out the shore.
3. **A harbor that drains looks calm.** Water of height 0 at time 0 that's dry at 60 has a lowest of
   0 and no arrival. Nothing in the summary shows that it ran dry.
4. **Leaving out hidden neighbors flattens a slope** (NOTES.md, question 1). Take two cells 100 wide
   at x = 0, with heights 0.5 and 1.5, so that the water is at x / 100. The reading at x = 99 is 0.99.
   Once a finer grid of that same slope covers the second cell, it's 0.5, and x = 100 reads 1.05.
   The ticket's four cells would still give 0.99. A later grid that's no finer has the same effect,
   so where equal grids overlap with the same data, their order changes the reading.
5. **A neighbor that's 99% hidden counts in full.** Make those heights 0 and 10, and cover x = 100 to
   199 with a dry finer grid. The reading at x = 99 is 4.9, though the only water of height 10 is 100
   units away, across land. If the dry grid is one unit wider, it's 0.
6. **A reading blends across a diagonal wall.** With rows of [0, dry] and [dry, 10], in cells of size
   100, (99, 99) reads 4.8, though the two waters meet only at a corner.
7. **A picture that's too large for memory ends the program,** with no error to catch, as a million
   by a million pixels did. That matters if the viewport comes from someone else.

The two limits that the owner has accepted are as described: 1e20, 3 and -1e20 average to 0, and
`Scene.new` took 3 s for 5,000 unaligned grids across one row.

## 2027-01-08, of 8621a10
A second review, of what the first didn't try. I found two bugs, both in the speed of adding a frame,
and no wrong answer. The code hasn't changed, so the first review's bug is still open.

### Tried
- Times and cores for `Summary.add` against `paint`, from 1 x 1 to 7680 x 4320 pixels.
- The times in test/full_size.stet, before and after each of the last two tickets. They've held.
- Refusals of grids and viewports at the 64-bit limits, and their messages.
- 32 tasks that each summed up a frame, combined in reverse, against one summary of all 32. A summary
  combined with itself, and a copy kept while the original grew.
- The same pictures, readings and summaries on 1, 3 and 4 cores, and in `--dev`, `--min` and
  `--no-avx512` builds. Their hashes matched. A `--dev` summary's memory doesn't grow either.
- Level water of the largest and tiniest heights, with 50 million cells under one pixel, and in 4,901
  nested patches that overlap by their ghost cells. Every average was exact.
- A release of a program that uses the package, and a look at four of the demo's pictures.

In both bugs every cell is square and wet, with height 1, and the band is -0.25 to 0.25. Times are
medians of 41 calls on four cores, over four runs, one of which was of a release.

### Bug 1: adding a frame to a large map can take as long as 11 paintings of its peaks
**Input.** The viewport is at (0, 0), 160,000 wide and 90,000 high, with 3840 x 2160 pixels. The scene
has one grid from the table. Add it at times 0, 1, 2 and so on.

**Right answer.** NOTES.md allows "a few paintings", and README.md says 2 to 3.5 times a peak's time.

**What it did.**

| Grid | Peak | Average | Adding | Adding / peak |
|-|-|-|-|-|
| A harbor at (80000, 40000), 500 x 500 cells of size 10 | 1.5 to 1.8 ms | 4 to 5 ms | 16 to 21 ms | 10 to 12 |
| A sea at (0, 0), 160 x 90 cells of size 1,000 | 3 to 4 ms | 6 to 9 ms | 21 to 28 ms | about 7 |

The first is what a user gets by leaving out the coarse grids, as README.md advises. At 640 x 480 its
ratio is 5. test/full_size.stet's own enlarged harbor gives 4 to 5. Few users would feel it.

### Bug 2: with a fine harbor in an ocean, adding a frame leaves most cores idle
**Input.** An ocean at (0, 0) has 320 x 240 cells of size 4,000. A harbor at (600000, 480000) has
4,096 x 4,096 cells of size 2. The viewport is the whole ocean, with 640 x 480 pixels.

**Right answer.** All cores work, as NOTES.md requires, and as README.md says of `paint` too. README.md
excepts only a viewport with very few rows. This has 480, and is the kind of scene in SPEC.md.

**What it did.** Adding used 1.3 to 1.6 cores, as CPU time over elapsed time. With the viewport on just
the harbor, it used 3.8. Painting the ocean's average took 10 to 15 ms on four cores, and 13 ms on
one. These times are small too.

### For the owner to decide
1. **Leaving out the coarse grids can hide a wave,** and README.md advises it with no warning. A sea
   has heights 0, 3 and 0.125 at times 0, 60 and 120. A harbor grid over it agrees, but is missing at
   60. With the sea, the highest is 3 and the arrival is 60. Without it, the highest is 0.125 and
   there's no arrival. Nothing shows that the pixel was uncovered in a frame.
2. **A summary can't be saved and loaded.** `json.encode` refuses it, and no call rebuilds one from its
   answers. So the parts of a long run, or several earthquakes, can only be combined in one process.
3. **Long grids that cross take a lot of memory,** within "some thousands of grids". An ocean under
   2,500 thin grids each way peaked at 590 MB in `Scene.new`, and at 1.2 GB after painting and adding
   it at 1920 x 1080. Its cells take 75 MB. README.md warns only of time.
4. **A picture with an uncovered pixel isn't `==` to the same picture painted again,** since that pixel
   is NaN. Its `heights.max()` was NaN too. That could mislead someone who compares two runs.
