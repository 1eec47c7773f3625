# Notes

## Open questions
- **Can the scanner number its lines?** SPEC.md has no frame marker, so each line marker carries its
  row and a frame counter. Without them, a line that lost both markers would shift all later rows.
- **Do the markers bracket just the imaged part of a sweep?** We assume so, and that they don't lag
  behind the mirror. Everything from a line's end to the next line's start is turnaround.
- **Is brightness the raw count?** A resonant mirror lingers at the edges, so raw counts are higher
  there. Each pixel gives both the exact count and a brightness that's corrected for that.

## Rules that must always hold
1. Every photon is counted in exactly one pixel or under one discard reason.
2. Photons caught while the mirror turns around never enter the image.
3. A frame with a missing line marker is flagged.
4. A flagged frame is kept out of accumulated images.
5. A photon lands in the pixel that the laser was on, whatever the mirror's speed and direction, and
   its delay goes into that pixel's average.
6. The frames don't depend on how the stream was cut into buffers.
