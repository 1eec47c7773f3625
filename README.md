# photons

A scanning microscope sweeps a laser over a sample, and reports each photon that it detects, mixed
with markers for the start and end of each line. This library for C++ sorts those records into
frames. Your program keeps the device and pushes its records. You get back each pixel's photon count,
brightness and average glow delay, and a tally of where every photon went.

A frame that lost a marker is *flagged*, and is kept out of accumulated images. The library can also
bin a frame into larger pixels, and measure and correct a mirror that lags its markers.

## Build a frame

This program pushes the records of one small frame. All times are in *ticks*, and a tick is one laser
pulse. Save it as example.cpp in this folder.

```cpp
#include <iostream>
#include <vector>

#include "photons.hpp"
#include "records.hpp"

int main() {
  photons::Builder builder({
      .width = 4,                  // 1 to 4096, as is the height
      .height = 2,
      .motion = photons::linear(), // or photons::sine(0.9), for a resonant mirror
      .is_bidirectional = true,    // odd rows run from right to left
      .min_line_ticks = 30,        // a line outside these times is discarded
      .max_line_ticks = 50,        // at most 2^32
      .max_turnaround_ticks = 30,  // a longer gap between two rows flags the frame
      .lag_ticks = 5,              // how far the mirror runs behind, and 0 if it's left out
  });
  photons::Accumulator sum(4, 2);

  auto use = [&](const photons::Frames &frames) {
    for (const auto &frame : frames) {
      for (const auto &line : photons::lines(frame)) {
        std::cout << "Row " << line.row << ":";
        for (const auto &pixel : photons::pixels(line)) std::cout << " " << pixel.count;
        std::cout << "\n";
      }
      if (!sum.add(frame)) std::cout << "A flagged frame was kept out.\n";
    }
  };

  // These stand in for what your device records while it scans, and once it has stopped. A marker
  // has a tick, a frame counter and a row. A photon has a tick and a delay in picoseconds.
  using namespace records;
  std::vector<uint32_t> scanning = {
      line_start(100, 0, 0), photon(107, 1000), photon(110, 3000), line_end(140, 0, 0),
      photon(150, 900),
      line_start(160, 0, 1), photon(170, 2500), line_end(200, 0, 1),
  };
  std::vector<uint32_t> stopped = {overflow};

  use(builder.push(scanning));

  // With a lag, the last line isn't over until the clock has passed its end marker by that much.
  while (builder.holds_marker()) use(builder.push(stopped));
  use(builder.finish());

  photons::Tally tally = builder.tally();
  std::cout << "The first pixel's average delay is " << sum.row(0)[0].mean_delay.value << " ps.\n"
            << "Of " << tally.received << " photons, " << tally.placed << " are in pixels and "
            << tally.discarded.turnaround << " came in a turnaround.\n";
}
```

Build the library, and then compile and run the program:

```sh
stet release photons.stet --lib c -o out
cc -O2 -c out/photons_rt.c -o out/rt.o
cc -O2 -c out/photons_try.c -o out/try.o
c++ -std=c++20 -O2 -Iout -Ihosts/cpp example.cpp out/rt.o out/try.o out/libphotons.a -pthread -o out/example
out/example
```

It prints:

```text
Row 0: 2 0 0 0
Row 1: 0 0 0 1
The first pixel's average delay is 2000 ps.
Of 4 photons, 3 are in pixels and 1 came in a turnaround.
```

For a larger demo, compile hosts/cpp/acquire.cpp in place of example.cpp, and give it a file name
such as out/cells.ppm. It measures a simulated mirror's lag, scans some cells and saves a picture.

## Use it with your device

Your program needs photons.hpp and view.hpp from hosts/cpp. A bad setting throws `photons::Error`.
Use each object from one thread at a time.

**Push the records in time order,** in buffers of any size. Each is a `uint32_t`:

| Bits 31–30 | Bits 29–14 | Bits 13–0 |
|-|-|-|
| 0, a photon | its delay after the pulse, in picoseconds | tick |
| 1, a line's start | a frame counter (4 bits), then the row (12 bits) | tick |
| 2, a line's end | the same | tick |
| 3, an overflow, sent every 16,384 ticks | ignored | ignored |

**Set the three time limits close to your scanner's real times,** since some faults show only as a
time that's wrong. There's no limit on a pause between frames. For a resonant mirror, `sine(fill)`
takes the part of its whole swing, by distance, that lies between a line's markers. That's at least
0.01, and less than 1.

**Read the frames that come back.** A pixel has a `count`, a `brightness`, a `total_delay` and a
`mean_delay`, which is absent if the count is 0. Brightness is the count corrected for the mirror's
changing speed along a line. If a frame lacks a row, `photons::is_flagged(frame)` is true, and it has
only the lines that arrived whole. An accumulator adds up the unflagged frames.

You can copy and keep a frame, a line, or the `photons::View` that `lines`, `pixels` and `row` return.
A view reads like a span, but keeps its memory alive, so you can loop over one whose source has no
name.

**To stop without losing the last frame,** stop the scanner but leave the device recording. Push what
it has recorded, keep pushing while `builder.holds_marker()`, and then call `finish`. The wait ends by
the first overflow record once the lag has passed. The laser is the clock, so stop it last, and give
up waiting if it has failed.

**Check the tally.** It counts each photon as `placed`, as `waiting` for the marker after it to take
effect, or as discarded:

| Reason | The photon came |
|-|-|
| `turnaround` | between the end of one line and the start of the next |
| `missing_marker` | beside a marker that never arrived |
| `bad_timing` | in a line that was too short or too long or lost an overflow record, or in a turnaround that was too long |
| `outside_scan` | before the first line, after the last, or in a row below the image |

## Bin a frame

One frame seldom has enough photons in a pixel to show its delay. `photons::binned(frame, 4)` returns
a new frame, in which each block of 4 by 4 pixels is added up into one. You can read it, bin it again
or add it to an accumulator of its new size. The factor has to be at least 1 and divide both the
width and the height, or the call throws.

A flagged frame stays flagged, even if the binned one has every row. A block that lacks some of its
rows looks dimmer, and one that lacks them all gets no line.

## Correct a mirror that lags

A real mirror runs behind or ahead of its markers, and a two-way scan then looks combed. Set
`lag_ticks` to how far behind it is, from -100,000 to 100,000. With a negative lag, start recording at
least that long before the first line.

A marker's *moved time* is its own time plus the lag. Photons are sorted by the moved times, but the
time limits apply to the markers' own, and lines report those. A marker is *held* until a record
brings the clock to its moved time, and then it *takes effect*. A frame is returned when the marker
that closes it takes effect.

To measure the lag, give a meter some frames and the settings that they were built with:

```cpp
photons::LagMeter meter(scan);
for (const auto &frame : frames) meter.add(frame);  // This returns false for a flagged frame.
if (std::optional<int64_t> lag = meter.best_lag()) scan.lag_ticks = *lag;  // for a new Builder
```

The answer is the lag at which neighboring rows agree best. The meter searches a sixteenth of a line's
time to either side of the frames' own lag, so if the answer is at the end of that range, set it and
measure again. The lag drifts as the mirror warms up, so use a new meter each time.

There's no answer unless the rows of a two-way scan clearly share features. If you get none:
- Add more frames. A dim sample's first answer can be 10 ticks off, so add a few more after that.
- Use a sample with sharp edges that cross the rows, away from the image's sides.
- Set a lag about an eighth of a line higher or lower, and measure with a new builder and meter.

## What is proved

These rules hold for any lag, any records and any order of `push` and `finish`. They say what a call
gives if it returns, and not that it never throws. history.stet says what they take the records to
mean.

- **Every photon is counted once:** in one pixel, under one discard reason, or as waiting. After
  `finish`, none is waiting, and the returned frames hold all that were placed.
- **A marker takes effect** as soon as it has arrived and the clock has reached its moved time,
  unless that's before 0 or the last `finish`, or it's lost to the limit on held markers. The rules
  below count only markers that took effect.
- **`holds_marker` is true exactly when a marker is held,** and no more than 250,000 ever are. Once
  it's false, no further photon or overflow record would complete a line or a frame.
- **Every good line is returned once,** with its markers' own times and frame counter, and no other
  line is. A good line is a row of the image whose start marker is followed straight by its own end
  marker, within your time limits. No tick may go back between the two, or strictly within the span
  of their own and moved times. `clock_slips` is the number of times that a tick went back.
- **Each pixel has just the photons in its share of the line's time,** with their count, total delay
  and average. The shares run from the moved start to the moved end, and from the right on a
  backward line. So with the right lag, no photon comes from a turnaround. A linear mirror's shares
  are equal, to the nearest tick.
- **A builder's frame is flagged exactly when it lacks a row.** An unflagged frame is a good line
  for every row, in order, with one counter, and with no other marker or overlong turnaround between
  them. Each such run of lines comes back as one unflagged frame, from the `push` that completes it.
- **The right discard reason is chosen between two markers.** It's `missing_marker` if no scanner
  with at least your number of rows would send one straight after the other, and otherwise as in the
  table above.
- **An accumulator** starts dark. It refuses a flagged frame and stays unchanged. It adds the counts,
  delays and brightness of any other frame of its size, and keeps each average true to its totals.
- **A meter** refuses just the frames that are flagged, are binned by more than 1 or carry other
  settings, and then stays unchanged. It has no answer if the scan is one-way or has one row, or if
  either direction has had no photons. An answer is within the range that's searched.
- **A binned pixel has just the photons in its block,** with their count, total delay and average. A
  binned line runs from the start of the first line that went into it to the end of the last. The
  frame keeps all its photons, its flag, its counter and its start time, and a factor of 1 changes
  nothing. Binning can't change the original or the tally.

## What is only tested

Tests check each of these, but no proof covers it.
- A resonant mirror's shares follow its motion, and a pixel's brightness is right, binned or not.
- The meter finds the right lag for a good sample, to 2 ticks on the demo's cells, and none for a
  sample without clear features. A frame carries its builder's settings.
- The tally counts photons under the reason that was chosen, and has the right one at either end of
  a stream. Photons leave `waiting` just when the marker after them takes effect.
- A frame has the right start time. Flagged frames are cut in the right places, and are returned even
  if they have no lines.
- While the clock is stuck, the rest of the memory stays bounded, and a frame that loses a marker is
  flagged even if its counter comes round again.
- It makes no difference how the records are cut into buffers.
- Good settings and binning factors are accepted.
- The C++ code works, with the example above, and its views outlive their sources.

The tests compare the builder with a plain model, on scans that lose, repeat and invent records. They
also check the flags against what a simulated scanner really did. `stet prove` runs the proofs, and
`stet test --scripts` runs the tests.

The settings, a binning factor, a few indexes, and the order of times and of pixel boundaries are
checked on every call. So is that no count or time outgrows 64 bits, which takes over 10^14 records.
If a check fails in `push`, `finish` or `add`, or memory runs out there, the call throws and that
object is lost.

## Limits

**Some faults give a wrong frame that isn't flagged,** since the records look like a good scan's:
- A frame that begins with a sweep from right to left is mirrored. So a two-way scanner that sweeps
  an odd number of rows has to skip a sweep.
- A stray start in a frame's first line, or a stray end in its last, shortens that line. Only
  `min_line_ticks` limits the error.
- Lost markers may resume at the same place in a later pass, after a restart or exactly 16 frames.
  Only your time limits keep the two passes apart. They can't if the overflow records were lost too,
  or if the scan is restarted while a stuck clock keeps 250,000 markers held.
- A lost overflow record goes unseen if 16,384 ticks pass without a record. Within a line, that
  misplaces photons unless `min_line_ticks` catches it, as it always does if the line's limits are
  less than 16,384 apart. With a lag, a loss just outside a line can put other photons in it.
- With a lag, a repeated overflow record can take photons from a frame.

**An accumulator adds frames of one size whatever their lag,** so a new lag needs a new accumulator.

**A marker counts as never having arrived** if it's still held at `finish`, or if its moved time is
before 0 or the last `finish`. So does one that arrives when 250,000 are held, as they can be if the
clock sticks.

**A measured lag can mislead** if the sample has a strong gradient along the rows, or a slanted
feature and few rows. The wrong features can line up if the lag is beyond the range, or if a pattern
repeats within a quarter of a line. Noise can agree by chance in a scan of under about 1,000 pixels or
8 rows, or with very few photons.

**Don't replace or destroy a named source in the very statement that makes its view.** A `std::span`,
a reference or an iterator that you take from a view keeps nothing alive.

NOTES.md has the finer rules.

## Speed and memory

On one core of a test machine, 10 s of 512 × 512 video with 205 million photons took 4 to 5 s to
build and accumulate, and a second more with a negative lag. Binning such a frame took under 2 ms, or
7 ms with a factor of 1. Measuring the lag took 0.1 s, or 25 s at 4096 × 4096. Reading a frame takes
no copy, but `sum.row(y)` calls the library, so call it once for each row and not for each pixel.

A frame or an accumulator takes 40 bytes a pixel, and a meter takes 8, or 4 KB a row if that's more.
A frame or a line that you keep holds on to all the frames that the same call returned. A builder
takes 24 bytes for each pulse with photons, in the current line or within a negative lag. Ten million
markers on a stuck clock took at most 68 MB.
