# Notes

## Open questions
- A marker that's over the limit of 250,000 counts as never having arrived, and a frame that lost one
  is flagged (rule 13). Those clash if a stuck clock drops 16 frames' markers, since the next can pass
  for the first that was lost, and no time limit shows it. For now the flag wins: that marker is
  dropped too, which can cost one good line of a flagged frame. Is that right?

## Rules that must always hold
A marker's *moved time* is its own time plus the scan's lag.
1. With any lag, every photon is in exactly one pixel, under one discard reason, or waiting.
2. Photons caught while the mirror turns around never enter the image. A photon enters it only from
   between its own line's moved start and moved end.
3. A frame with a missing line marker is flagged. Every line of an unflagged frame was seen to its
   moved end. Binning neither sets nor clears the flag.
4. A flagged frame is kept out of accumulated images, and has no effect on a measured lag.
5. A photon lands in the pixel that the laser was on, whatever the mirror's speed and direction, and
   its delay goes into that pixel's average.
6. The frames and the tally don't depend on how the stream was cut into buffers.
7. A binned pixel holds just the photons of its block, and each weighs the same in its average delay.
8. Binning changes neither the frame that it's given nor the tally.
9. A binned block that lacks some of its rows keeps the photons that arrived, and the frame stays
   flagged.
10. A loop over lines or pixels never reads freed memory, even if their source has no name.
11. The meter gives no answer unless neighboring rows clearly share features at the best lag in its
    range. It keeps its frames either way.
12. Once no marker is held, finishing loses no good frame. Asking whether one is held changes nothing.
13. However long the clock is stuck, memory stays bounded, every photon is counted once, and a frame
    that lost a marker is flagged.

## Other rules
- Each line marker carries its row and a frame counter, since there's no frame marker.
- The moved markers bracket just the imaged part of a sweep. Everything from a line's moved end to
  the next line's moved start is turnaround.
- A two-way scanner that sweeps an odd number of rows has to skip a sweep, so that each frame begins
  from left to right. Otherwise every other frame is mirrored and unflagged.
- A pixel's count is exact, and its brightness is corrected along its line but not between lines. On
  an even sample, a line of 3,700 ticks is 9% brighter than one of 3,400.
- A marker that counts as never having arrived still moves the clock, and can show a slip.
- A line includes the tick of its moved start and not that of its moved end, whichever record came
  first. A tick belongs to the pixel that the laser is on halfway through it.
- A line with fewer ticks than pixels leaves some pixels with no pulse, and they stay dark. With a
  resonant mirror that can happen in the middle of a line with up to 1.6 ticks for each pixel.
- A tick that goes back means a lost overflow record. One overflow is added, and `clock_slips` goes
  up. A line is discarded if the slip is seen between its markers, or if the record that shows it has
  a time strictly between the earliest and the latest of their own and moved times. So with a long
  lag, one slip can cost several lines.
- With few photons, a lost overflow record may show only as a line that's 16,384 ticks too short,
  which `min_line_ticks` has to catch. A line's limits may be any distance apart, for slow scanners.
  If that's 16,384 or more, such a loss can misplace photons in an unflagged frame, despite rule 5.
- The device must not lose all of its records for a while, overflows too. If it resumed at the same
  place exactly 16 frames later, the gap could pass for a turnaround, despite rule 3.
- A frame is also flagged if a line had bad timing, or the stream began or ended partway through it.
- A marker that repeats or goes back begins a new frame, as does a change of the frame counter, or a
  row that starts more than `max_turnaround_ticks` after the one above it ended. So a scan that's
  paused partway through a frame gives two flagged ones.
- A frame that lost all of its markers isn't returned. The next frame's counter shows the gap.
- The frame counter wraps at 16. So a loss of exactly 16 frames' markers in a row, or a multiple,
  shows only as a line or a turnaround that's too long. Between frames it isn't seen, and its photons
  count as `turnaround`.
- A row at or past `height` is outside the scan, and doesn't flag a frame that's already whole. Its
  marker ends a frame that isn't, which is then flagged, even if the marker was a stray one.
- Records may follow `finish`, but no line or frame reaches across it. The clock and the tally carry
  on, so a device whose clock restarts needs a new Builder.
- A view of an accumulator's row shows the frames that are added later too.
- An accumulated pixel's count and brightness are sums, and its average is over all its photons.
- With a lag, an overflow record that's lost unseen just outside a line's markers can put other
  photons in that line, despite rules 2 and 5. The records of such a loss look like a good scan's.
- Frames that are measured together must match in every setting, even the time limits. If several
  lags agree equally well, the answer is the one nearest the frames' own.
- To the meter, light that varies by less than about a thousandth is even.
- A flagged frame is refused as flagged, even if it's also binned, the wrong size or from other
  settings. So in C++ `add` returns false for it, and doesn't throw.
