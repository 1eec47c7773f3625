# Notes

## Rules that must always hold
A marker's *moved time* is its own time plus the scan's lag. Under Limits, README.md lists the few
faults of a device that can break these rules unseen.
1. Nothing is lost unseen, with any lag and however long the clock is stuck. Every photon is in
   exactly one pixel, under one discard reason, or waiting, and a frame that lost a line marker is
   flagged. Binning keeps every photon, even in a block that lacks rows, and never changes the flag.
2. Photons caught while the mirror turns around never enter the image. A photon enters it only from
   between its own line's moved start and moved end, and only once the line was seen to that end.
3. A flagged frame is kept out of accumulated images, and has no effect on a measured lag.
4. A photon lands in the pixel that the laser was on, whatever the mirror's speed and direction. A
   binned pixel holds just the photons of its block. Each photon weighs the same in a pixel's average
   delay.
5. The frames and the tally depend only on the records and the calls of `finish`. Cutting the stream
   into other buffers, binning a frame or asking whether a marker is held changes neither.
6. Once no marker is held, finishing loses no good frame.
7. Memory stays bounded, however long the clock is stuck.
8. A loop over lines or pixels never reads freed memory, even if their source has no name.
9. The meter gives no answer unless neighboring rows clearly share features at the best lag in its
   range. It keeps its frames either way.

## Other rules
- A line includes the tick of its moved start and not that of its moved end, whichever record came
  first. A tick belongs to the pixel that the laser is on halfway through it.
- Brightness is the count corrected for the pixel's share of its own line's pulses, so it isn't
  corrected between lines. On an even sample, a line of 3,700 ticks is 9% brighter than one of 3,400.
- A line with fewer ticks than pixels leaves some pixels with no pulse, and they stay dark. With a
  resonant mirror that can happen in the middle of a line with up to 1.6 ticks for each pixel.
- A tick that goes back means a lost overflow record, so one overflow is added and `clock_slips` goes
  up. Any record can show such a slip, even a marker that counts as never having arrived. With a long
  lag, one slip can cost several lines.
- If the limit on held markers drops a frame's next marker, and the same marker is the next to find
  room, as it can be 16 frames later, that one is dropped too. So the frame is flagged.
- A marker that repeats or goes back begins a new frame, as does a change of the frame counter, or a
  row that starts more than `max_turnaround_ticks` after the one above it ended. So a scan that's
  paused partway through a frame gives two flagged ones.
- A frame that lost all of its markers isn't returned, and the next frame's counter shows the gap.
  The counter wraps at 16, so a loss of exactly 16 whole frames, or a multiple, isn't seen, and its
  photons count as `turnaround`.
- A row at or past `height` doesn't flag a frame that's already whole. Its marker ends a frame that
  isn't, which is then flagged, even if the marker was a stray one.
- Records may follow `finish`, but no line or frame reaches across it. The clock and the tally carry
  on, so a device whose clock restarts needs a new Builder.
- A view of an accumulator's row shows the frames that are added later too.
- Binning counts its blocks from the top left, and numbers its rows from 0. A block's brightness is the
  sum of its pixels'. A binned frame has memory of its own, and a bad factor leaves the original usable.
- Frames that are measured together must match in every setting, even the time limits.
- The meter's range is a sixteenth of the lines' average time, rounded up, and stops at the limits of
  `lag_ticks`.
- Rows *clearly share features* if Lin's concordance between them is at least 0.15, with a fifth of it
  left once each row's average brightness is allowed for. So an even sample gets no answer, and nor
  does one whose light changes only from row to row.
- If several lags agree equally well, the meter's answer is the one nearest the frames' own.
- To the meter, light that varies by less than about a thousandth is even.
- In C++, `add` throws for a frame that doesn't fit: one of another size for an accumulator, or one
  with other settings or binned by more than 1 for a meter. But if it's flagged, `add` returns false.
