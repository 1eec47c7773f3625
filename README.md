# photons

A library for C++ that sorts a scanning microscope's photon arrivals into pixels and frames. Your
program keeps the device and pushes its packed records. You get back frames with a count, a
brightness and an average delay for each pixel, and a tally of where every photon went.

## Build it and run the demo

    stet release photons.stet --lib c -o out
    cc -O2 -c out/photons_rt.c -o out/rt.o
    cc -O2 -c out/photons_try.c -o out/try.o
    c++ -std=c++20 -O2 -Iout hosts/cpp/acquire.cpp out/rt.o out/try.o out/libphotons.a -pthread -o out/acquire
    out/acquire out/cells.ppm

The demo measures its mirror's lag on simulated cells, and scans them with that lag set. It loses
one marker on the way, prints the lag and the tally, and saves a picture.

## Call it

Include hosts/cpp/photons.hpp, which wraps the generated out/photons.h, and needs view.hpp beside it.

```cpp
photons::Builder builder({
    .width = 512,                   // 1 to 4096, as is the height
    .height = 512,
    .motion = photons::sine(0.9),   // or photons::linear()
    .is_bidirectional = true,       // odd rows run from right to left
    .min_line_ticks = 3400,         // a line outside these times is discarded
    .max_line_ticks = 3700,         // at most 2^32
    .max_turnaround_ticks = 1700,   // a longer gap between two rows flags the frame
    .lag_ticks = 40,                // -100,000 to 100,000, and 0 if it's left out
});
photons::Accumulator sum(512, 512);

auto use = [&](const photons::Frames &frames) {
  for (const auto &frame : frames) {
    for (const auto &line : photons::lines(frame)) show(line.row, photons::pixels(line));
    if (!sum.add(frame)) puts("A flagged frame was kept out.");
  }
};

for (std::vector<uint32_t> records; read_device(records);) use(builder.push(records));
use(builder.finish());
```

- Every frame must begin with a sweep from left to right. Otherwise it's mirrored, and not flagged.
- `sine(fill)` is a resonant mirror. `fill` is the part of its whole swing, by distance, that lies
  between a line's markers: at least 0.01, and less than 1.
- Set the three time limits close to your scanner's real times. Some losses show only as a time
  that's wrong: markers that are lost for exactly 16 frames or across a restart, and an overflow
  record that's lost in the dark. Between a line's markers, the last is always caught if the line's
  limits are less than 16,384 apart. There's no limit on a pause between frames.
- A pixel has `count`, `brightness`, `total_delay` and `mean_delay`, which is absent if the count is
  0. Brightness is the count corrected for the pixel's share of its line's laser pulses, so an even
  sample looks even along a line, as long as every pixel gets a pulse. A line that takes longer is
  brighter. `sum.row(y)` gives the accumulated pixels.
- A frame is returned when the marker that closes it takes effect, which is at once unless the lag
  is positive. If it lacks a row, `photons::is_flagged(frame)` is true, and it has only the lines
  that arrived whole.
- You can copy a frame or a line, and keep it for as long as you like. It holds on to the memory of
  all the frames that the same call returned.
- `lines`, `pixels` and `row` return a `photons::View`, which reads like a span and keeps its memory
  alive. So you can keep one, or loop straight over `photons::lines(photons::binned(frame, 4))`. Just
  don't replace or destroy a named source in the very statement that makes its view. A `std::span`,
  a reference or an iterator that you take from a view keeps nothing alive.
- A bad setting throws `photons::Error`. Use each object from one thread at a time.

`builder.tally()` counts each photon as `placed`, as `waiting` for the marker after it to take
effect, or as discarded:

| Reason | The photon came |
|-|-|
| `turnaround` | between the end of one line and the start of the next |
| `missing_marker` | beside a marker that never arrived |
| `bad_timing` | in a line that was too short or too long or lost an overflow record, or in a turnaround that was too long |
| `outside_scan` | before the first line, after the last, or in a row below the image |

## Binning a frame

One frame seldom has enough photons in a pixel to show its delay. Binning adds up each block of
`factor` by `factor` pixels, counted from the top left, and returns a new frame.

```cpp
photons::Frame coarse = photons::binned(frame, 4);   // 512 × 512 becomes 128 × 128
for (const auto &line : photons::lines(coarse)) show(line.row, photons::pixels(line));

photons::Accumulator coarse_sum(128, 128);
if (!coarse_sum.add(coarse)) puts("A flagged frame was kept out.");
```

- A pixel's count, total delay and brightness are its block's sums, and its average is over all the
  block's photons. Rows are numbered from 0. A line has the start time of the first line that went
  into it, and the end time of the last. The frame keeps its counter and its start time.
- The original and the tally don't change. The new frame has memory of its own, and can be kept,
  copied or binned again. A factor of 1 gives the same frame.
- A factor that's below 1, or doesn't divide both the width and the height, throws `photons::Error`.
  The frame stays usable.
- **A flagged frame stays flagged,** even if the binned one has every row. A block that lacks some of
  its rows has the photons of the others, so its line looks dimmer. One that lacks them all gets no
  line.
- Binning mixes the two directions, so a `LagMeter` refuses a frame that's been binned by more than
  1, as it does one with other settings.

## A mirror that lags

A real mirror runs behind or ahead of its markers, and a two-way scan then looks combed. Set
`lag_ticks` to how far behind it is, or to a negative number if it's ahead. It may be longer than a
turnaround or a line.

- A marker's *moved time* is its own time plus the lag. A line has the photons from its moved start
  up to, but not including, its moved end, and the discard reasons go by moved times too. Lines and
  frames report their markers' own times, and the three limits apply to those.
- A marker takes effect once it has arrived and any record has brought the clock to its moved time.
- **To stop a scan without losing its last frame,** stop the scanner but leave the device recording.
  Push what it has recorded, keep pushing while `builder.holds_marker()`, and then call `finish`. A
  marker is *held* until it takes effect, and asking changes nothing. While the clock runs, the wait
  ends by the first overflow record once the lag has passed, even in the dark. The laser is the
  clock, so stop it last, and give up waiting if it has failed.
- A marker that hasn't taken effect at `finish` counts as never having arrived, so its frame is
  flagged or lost.
- So does a marker whose moved time is before 0, or before the clock's time at the last `finish`.
  With a negative lag, start recording at least that long before the first line.
- **At most 250,000 markers are held,** which is more than any good scan needs. One that would make
  more wait counts as never having arrived. That happens if the clock sticks, as it does when the
  laser stops and the scanner runs on. A frame that loses a marker this way is flagged: if the same
  marker is the next to find room, as it can be 16 frames later, that's dropped too.
- A lost overflow record that shows between a marker's own and moved times spoils that marker's
  line.

### Measuring it

```cpp
photons::LagMeter meter(scan);        // the settings that the frames were built with
for (const auto &frame : frames) {
  if (!meter.add(frame)) puts("A flagged frame was kept out.");
}
if (std::optional<int64_t> lag = meter.best_lag()) scan.lag_ticks = *lag;   // for a new Builder
```

- The answer is the lag to set, and not a correction: the whole number of ticks at which neighboring
  rows agree best. More frames help with a dim sample. The lag drifts as the mirror warms up, so use
  a new meter each time. A frame with other settings throws.
- **The range that's searched** is a sixteenth of the lines' average time, rounded up, to either
  side of the frames' own lag, and within the setting's limits. That's 238 ticks for lines of 3,800.
  If the answer is at the end of the range, set it and measure again.
- **There's an answer only if neighboring rows clearly share features** at the best lag in the range.
  Their agreement is Lin's concordance, which is 1 for equal rows and 0 for unrelated ones. It has to
  be at least 0.15, with a fifth of it left once each row's average brightness is allowed for. So an
  even sample gets no answer, and nor does one whose light changes only from row to row.
- Nor is there one if the scan is one-way or has one row, or if either direction has no photons, as
  when no frame was added.

**If there's no answer:**
- Add more frames, since the meter keeps those that it has. The demo's cells need one at a tenth of
  their light, and four at a hundredth. A dim sample's first answer can be 10 ticks off, so add a few
  more after that.
- Use a sample with sharp edges that cross the rows, away from the image's sides.
- The lag may be beyond the range. Set one about an eighth of a line higher or lower, and measure
  again with a new builder and meter.

**An answer can still mislead** if there's:
- a slanted feature in a scan with few rows. With no real lag, a diagonal fiber measures 27 at 512 ×
  64, and 0 at 512 × 512. More frames don't help, but more rows do.
- a strong gradient along the rows, which agrees with itself at any lag, and can drown sharp edges.
- a lag beyond the range, which can line one feature up with another. So can any lag, in a pattern
  that repeats within a quarter of a line.
- so little to compare that noise agrees by chance, as in a scan of under about 1,000 pixels or 8
  rows, or with just a handful of photons.

## The records

Each is a `uint32_t`, and they come in time order. A tick is one laser pulse.

| Bits 31–30 | Bits 29–14 | Bits 13–0 |
|-|-|-|
| 0, a photon | its delay after the pulse, in picoseconds | tick |
| 1, a line's start | a frame counter (4 bits), then the row (12 bits) | tick |
| 2, a line's end | the same | tick |
| 3, an overflow, sent every 16,384 ticks | ignored | ignored |

## How far to trust it

### Proved

These hold for any lag, any records and any order of `push` and `finish`. history.stet says what the
claims take the records to mean.

- **Every photon is counted once:** in one pixel, under one discard reason, or as waiting. After
  `finish`, none is waiting, and the returned frames hold all that were placed.
- **A marker takes effect** as soon as it has arrived and the clock has reached its moved time,
  unless that's before 0 or the last `finish`, or it's lost to the limit on held markers. No more
  than 250,000 are ever held. The rules below count only markers that took effect.
- **`holds_marker` is true exactly when a marker has yet to take effect,** so it's false once the
  clock has reached every moved time. Then no further photon or overflow record would complete a line
  or a frame, and finishing loses no good frame.
- **Every good line is returned once,** with its markers' own times and frame counter, and no other
  line is. A line is good if:
  - its row is in the image,
  - its start marker is followed by its own end marker, with no other marker or `finish` between,
  - its time is within your limits, and
  - no tick went back between its markers, or strictly within the span of their own and moved times.
- **Each pixel has just the photons in its share of the line's time,** with their count, total delay
  and average. The shares run from the moved start to the moved end, and from the right on a
  backward line. So with the right lag, no photon comes from a turnaround. A linear mirror's shares
  are equal, to the nearest tick. That a resonant mirror's shares follow its motion is only tested.
- **A builder's frame is flagged exactly when it lacks a row.** An unflagged frame is a good line
  for every row, in order, with one counter, no stray marker and no turnaround over your limit. Each
  such run of lines comes back as one unflagged frame, from the `push` that completes it.
- **`clock_slips`** is the number of times that a tick went back.
- **The right discard reason is chosen between two markers.** It's `missing_marker` if no scanner
  with at least your number of rows would send one straight after the other, and otherwise as in the
  table of reasons. That the tally then counts the photons under that reason is only tested.
- **An accumulator** starts dark. It refuses a flagged frame and stays unchanged. It adds the counts,
  delays and brightness of any other frame of its size, and keeps each average true to its totals.
- **A meter** refuses just the frames that are flagged, are binned by more than 1 or carry other
  settings, and then stays unchanged. That a frame carries its builder's settings is only tested. A
  meter has no answer if the scan is one-way or has one row, or either direction has had no photons.
  An answer is within the range that's searched. That it's the right lag, that good samples get one,
  and that rows without clear features don't, is only tested.
- **A binned pixel has just the photons in its block,** with their count, total delay and average. A
  binned line runs from the start of the first line that went into it to the end of the last. The
  frame keeps all its photons, its flag, its counter and its start time, and a factor of 1 changes
  nothing. Binning can't change the original or the tally.

### Where the proofs stop

They say what a call gives if it returns, and not that it never throws.

They're also about the records that arrived. A loss that leaves no trace in those can give a wrong
frame that isn't flagged:
- If lost markers resume at the same place in a later pass, with the same counter, only your time
  limits keep the two passes apart. That can fail if they're loose, or if the overflow records were
  lost too.
- The same goes for a scan that's restarted while a stuck clock keeps the builder at its limit on held
  markers. The repeated markers that it drops look like strays.
- If an overflow record is lost and no tick goes back, later times are too early. That takes 16,384
  ticks without a record. Between a line's markers, it misplaces the line's photons unless
  `min_line_ticks` catches it. With a lag, a loss just outside them can put other photons in the
  line, and no limit catches that.

### Only tested

Besides the parts named above:
- a pixel's brightness, binned or not
- a frame's start time, where one flagged frame ends and the next begins, and that a flagged frame
  with no lines is returned at all
- that a frame is flagged if it lost a marker to the limit, even when its counter comes round again
- that the rest of the memory stays bounded while the clock is stuck
- the discard reason at either end of a stream, and that photons leave `waiting` just when the marker
  after them takes effect
- that it makes no difference how the records are cut into buffers
- that good settings and binning factors are accepted
- the C++ code, on a simulated resonant microscope. On one 256 × 256 frame of the demo's cells, the
  measured lag is within 2 ticks. Views are kept and read after their sources are gone, with all
  freed memory wiped.

The builder is compared with a plain model, with and without a lag, on scans that lose or repeat
markers, send stray ones, lose overflow records and whole frames, restart, wrap the frame counter,
run below the image, go over the limit on held markers and go on after `finish`. Other tests check
the flags against what a scanner really did, through outages, restarts and a stuck clock. Binning is
compared with blocks that are added up by hand, in frames that may lack rows.

### Checked at run time

The library checks the settings, a binning factor, a few indexes, and that pixel boundaries and times
are in order. It also checks that no count or time outgrows 64 bits, which takes more than 10^14
records. If a check fails in `push`, `finish` or `add`, or memory runs out there, the call throws and
that object is lost.

## Speed and memory

On one core of a test machine, 10 s of 512 × 512 video with 205 million photons took 4 to 5 s to
build and accumulate, and a second more with a negative lag. Measuring the lag took 0.1 s at 512 ×
512, and 25 s at 4096 × 4096. Binning a 512 × 512 frame, which lasts 32 ms, took under 2 ms, or 7 ms
with a factor of 1, which copies it. A 4096 × 4096 frame took under a second.

A frame or an accumulator takes 40 bytes a pixel, and a meter takes 8, or 4 KB a row if that's more.
A line that's still being scanned takes 24 for each pulse that had photons. A negative lag also
holds the pulses within it. A positive one holds each marker until it takes effect, up to 250,000.
Ten million markers on a stuck clock took 27 MB, with the flagged frames that then came back, or
68 MB if each marker began a frame.

Reading a frame takes no copy, and `photons::pixels(line)[x]` is as quick as a span. `sum.row(y)`
calls the library, so call it once for each row and not for each pixel.
