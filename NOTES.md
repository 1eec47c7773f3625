# Notes

## Open questions
- **Can the scanner number its lines?** SPEC.md has no frame marker, so each line marker carries its
  row and a frame counter. Without them, a line that lost both markers would shift all later rows.
- **Do the markers bracket just the imaged part of a sweep?** We assume so, and that they don't lag
  behind the mirror. Everything from a line's end to the next line's start is turnaround.
- **Is brightness the raw count?** A resonant mirror lingers at the edges, so raw counts are higher
  there. Each pixel gives both the exact count and a brightness that's corrected for that.
- **Should brightness also be corrected from line to line?** It isn't, so on an even sample a line of
  3,700 ticks is 9% brighter than one of 3,400. Photons per pulse would fix that, and change the unit.
- **Does every frame begin with a sweep from left to right?** We assume so. A bidirectional scanner
  that sweeps an odd number of rows, and doesn't skip a sweep, would have every other frame mirrored
  and unflagged. A direction bit in the markers would settle it.
- **Should a line's time limits have to be less than 16,384 ticks apart?** We allow any, for slow
  scanners. With wider ones, an overflow record that's lost in the dark can misplace a line's photons
  in an unflagged frame, which breaks rule 5.
- **Can the device lose all of its records for a while, overflows too?** We assume not. If it
  resumed at the same place exactly 16 frames later, the gap could pass for a turnaround and break
  rule 3. Only a wider counter, or an overrun record from the device, would always show it.
- **Should a stray marker from below the image flag a frame that's otherwise whole?** We flag it,
  since the same records come from a scan that lost its bottom rows, restarted and lost its top ones.

## Rules that must always hold
1. Every photon is counted in exactly one pixel or under one discard reason.
2. Photons caught while the mirror turns around never enter the image.
3. A frame with a missing line marker is flagged.
4. A flagged frame is kept out of accumulated images.
5. A photon lands in the pixel that the laser was on, whatever the mirror's speed and direction, and
   its delay goes into that pixel's average.
6. The frames don't depend on how the stream was cut into buffers.

## Other rules
- A line includes its start marker's tick and not its end marker's, whichever record came first. A
  tick belongs to the pixel that the laser is on halfway through it.
- A line with fewer ticks than pixels leaves some pixels with no pulse, and they stay dark. With a
  resonant mirror that can happen in the middle of a line with up to 1.6 ticks for each pixel.
- A tick that goes back means a lost overflow record. One overflow is added, `clock_slips` goes up,
  and the line that it fell in is discarded. In a turnaround it costs no line. With few photons, a
  loss may show only as a line that's 16,384 ticks too short, which `min_line_ticks` has to catch.
- A frame is also flagged if a line had bad timing, or the stream began or ended partway through it.
- A marker that repeats or goes back begins a new frame, as does a change of the frame counter, or a
  row that starts more than `max_turnaround_ticks` after the one above it ended. So a scan that's
  paused partway through a frame gives two flagged ones.
- A frame that lost all of its markers isn't returned. The next frame's counter shows the gap.
- The frame counter wraps at 16. So a loss of exactly 16 frames' markers in a row, or a multiple,
  shows only as a line or a turnaround that's too long. Between frames it isn't seen, and its photons
  count as `turnaround`.
- A row at or past `height` is outside the scan, and doesn't flag a frame that's already whole. Its
  marker ends a frame that isn't, which is then flagged.
- Records may follow `finish`, but no line or frame reaches across it. The clock and the tally carry
  on, so a device whose clock restarts needs a new Builder.
- An accumulated pixel's count and brightness are sums, and its average is over all its photons.
