# Reviews

## 2027-01-07, at ef0f5b5

One minor bug, in the lag meter. None was found in building, binning or accumulating frames.

**Tried,** from C++, on a library built by README.md's steps:
- 20,000 scans made from known answers, on four threads, with sanitizers in the caller. They had
  both motions, lines of 1 to 70,000 ticks, lags up to 100,000 either way, photons on the markers'
  ticks, lost markers, rows below the image and buffers cut at random. Each frame was also binned
  and accumulated. Pixels, times, flags and totals all matched, and just the bad factors threw.
- The meter on cells, edges, thin lines, beads, gradients and even samples, 16 to 2,048 columns wide.
- A 4096 × 4096 frame, pushes of one record, the longest lags, and running out of memory while
  binning. The times agree with README.md.

Below, a *demo scan* is one frame from `Microscope` in hosts/cpp/microscope.hpp, with the lag set to
0. A *small scan* is linear and two-way, with 4 columns and lines of 30 to 50 ticks.

### Bug (minor): a tie between lags doesn't always go to the frames' own
- **Input:** measure a demo scan of
  `Microscope(512, 512, [](double, double) { return Glow{1, 2000}; })`, which has a photon on every
  pulse.
- **Right answer:** 0. The records give the same count in every pixel at each lag from -238 to 238,
  and NOTES.md says that of the lags that agree equally well, the one nearest the frames' own wins.
- **What it did:** `best_lag()` gave -167. It gave -141 at 1024 × 1024, and rightly 0 at 256 × 256.
  It's minor, since README.md warns that a featureless sample's answer means nothing.

### For the owner to decide
Each of these was seen, and could hurt a user. The first three are the least expected.
1. **Reading a binned frame without naming it uses freed memory.**
   `for (const auto &line : photons::lines(photons::binned(frame, 4)))` compiles in C++20. On a
   64 × 64 demo scan of the cells, its counts added up to 847,838,342,570,522 and not 43,901.
   README.md does say that spans are views, but this is the shortest way to write that loop.
2. **A lag beyond the searched range needn't show at the end of the range,** which is README.md's
   only sign to measure again. Take a 512 × 512 demo scan that's lit only where |x - 0.3| < 0.003. A
   real lag of 230 measures 230, but 300 or 500 measures 0, as if the mirror needed no correction.
3. **README.md's way to stop a scan waits forever if the last marker is lost.** In a small scan of 2
   rows with a lag of 5, push every marker but the last, and then 100,000 overflows. No frame comes
   back until `finish`, which the caller was told to put off until it does.
4. Sharp edges don't wholly make up for a gradient. With a chance of `0.6 * x` added to a tenth of
   the cells', a real lag of -200 measures -173 at 512 × 512, and -12 at 2048 × 128.
5. Binning turns pixels that got no pulse into smooth shading. An even sample in a 4096 × 64 demo
   scan, binned by 64, has a brightness of 3,800 at the edge and 2,731 in the middle. Those are the
   sums that the ticket asks for.
6. A block that lacks a row looks dimmer, as NOTES.md's open question says. An even 8 × 8 demo scan
   without row 1, binned by 4, has counts of 5,700 above 7,600. It stays flagged.
7. These known gaps each give a wrong frame that isn't flagged:
   - With a lag of 10 and a small scan's markers at 100 and 140, lose the next overflow record. A
     photon from 16,529 lands in the last pixel.
   - With line limits of 10,000 to 40,000, lose the overflow record in a line from 0 to 32,384. Its
     one photon, at 16,484, lands in column 0 and not 2.
   - Lose 16 frames' markers between a small scan's two rows, with a turnaround limit of 3,000. Rows
     of two passes make one frame.
   - Sweep 3 rows both ways without skipping a sweep. Every other frame is mirrored.
8. With a positive lag, 10 million markers on a stuck clock took 640 MB. And with a lag longer than a
   frame, an early `finish` returns no frame at all. README.md warns of both.

## 2027-01-07, second review, at 265b4e2

One more minor bug, again in the lag meter. None was found elsewhere. The code is the same as above,
so that review's findings still stand.

**Tried,** from C++, where that review didn't look:
- 200,000 faulty streams, against a new model. They had lost, repeated and stray markers, lost
  overflow records, lags either way, and `finish` at random places. Each discard reason, `waiting`,
  the slips, the frames' start times and where flagged frames split all matched.
- The meter on 6,000 noise-free upright bars, with both motions, lines of 40 to 160,000 ticks that
  vary by up to 2%, and a lag already set. Each answer was within a tick or a quarter of a pixel.
  Also slanted, dim and faint features, and ones at the image's side. The oddest answers were
  compared with the same records built at every lag in the range.
- Bad settings, rows and factors, every width at the extreme fills, moved objects, 300,000 throws
  (no leak), frames passed between threads, floating-point traps, and a clock that's run for 10 days.

*Demo scan* and *small scan* mean what they do above.

### Bug (minor): a feature at the image's side gives a lag at which the rows don't agree best
- **Input:** measure a demo scan of
  `Microscope(512, 512, [](double x, double) { return Glow{x > 0.01 ? 1.0 : 0.0, 2000}; }, 80)`.
  That's one sharp upright edge, 5 pixels from the left, and a real lag of 80.
- **Right answer:** 80. README.md promises the lag at which neighboring rows agree best, within 238
  ticks, and asks for sharp edges that cross the rows. Built with a lag of 80, these records give
  every row the same brightness in each column.
- **What it did:** `best_lag()` gave 167, which is further off than setting no lag. Sixteen frames
  gave the same. Setting 167 and measuring again gave 0, and then 167 again, and so on. With the edge
  at 0.02, a real lag of 200 gave 219. A thin line there (a chance of 1 where |x - 0.02| < 0.003, and
  0.01 elsewhere) gave -95 for a real 200.
- It's minor, since the sample's only feature has to be that near the side. At 0.03 to 0.05, each
  lag tried from -200 to 200 was right to a tick.

### For the owner to decide
Each of these was seen, and could hurt a user. The first two are the least expected.
1. **Slanted features give a lag to a mirror that has none,** though they have the sharp edges that
   README.md asks for. With no real lag, a 512 × 64 demo scan that's lit only where |x - y| < 0.004
   measures 27, which would comb the image by about 9 pixels. Measuring again swings between -28 and
   28. At 512 × 512 it rightly measures 0. A shallow fiber, |y - 0.4 - 0.2x| < 0.003, measures -34 at
   256 × 256, and the cells at 512 × 8 measure -53 for a real 40. More frames don't help. It isn't
   a bug, since the rows do agree better at those lags.
2. **A stray marker in a frame's first or last line can give a wrong frame that isn't flagged.** In
   a small scan of 2 rows, send row 0's markers at 100 and 140, row 1's at 160 and 200, and photons
   at 105 and 112. Repeat row 0's start at 108. An empty flagged frame comes back, and then an
   unflagged one, with the photon from 112 in column 0 and not 1, and the other discarded. An extra
   end for row 1 at 192 does the same to that row. Only `min_line_ticks` limits the error.
3. A dim or faint sample's answer looks like any other. At 512 × 512 with a real lag of 40, one frame
   of an upright edge from a chance of 0.3 to 0.25 measures 11, and the cells at a hundredth of their
   light measure 56. Sixteen frames give 38 and 40, but nothing tells a caller how many are enough.
4. With a lag, a repeated overflow record can take photons from an unflagged frame. README.md names
   only lost ones. In a small scan with a lag of 10 and the last marker at 16,380, send the next
   overflow twice. A photon from 16,386 counts as `outside_scan`, and its pixel is dark.
5. An accumulator adds frames of one size whatever their lag, motion or direction. A caller who sets
   a measured lag has to start a new one, or the combed frames stay in the image.
