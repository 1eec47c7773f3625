// A small acquisition program. It measures its mirror's lag on some simulated cells, scans them with
// that lag set, and adds up the good frames. It saves a picture whose brightness is the sample's and
// whose color runs from blue to red with the delay.
#include <cinttypes>
#include <cstdio>
#include <fstream>

#include "cells.hpp"
#include "microscope.hpp"
#include "photons.hpp"

constexpr int side = 256, frame_count = 12, real_lag = 40;

// Stops a scan without losing its last frame. It pushes what the device has recorded, and goes on
// for as long as a marker is held, which takes more than one read only if the lag is long.
template <typename Use>
static void stop_scan(Microscope &microscope, photons::Builder &builder, Use use) {
  do {
    use(builder.push(microscope.read_stopped()));
  } while (builder.holds_marker());
  use(builder.finish());
}

// Scans one frame with no lag set, and returns the lag to set.
static std::optional<int64_t> measure_lag(Microscope &microscope) {
  photons::Builder builder(microscope.scan());
  photons::LagMeter meter(microscope.scan());
  auto measure = [&](const photons::Frames &frames) {
    for (const auto &frame : frames) meter.add(frame);
  };

  measure(builder.push(microscope.read_frame()));
  stop_scan(microscope, builder, measure);
  return meter.best_lag();
}

static bool save_picture(const photons::Accumulator &sum, const char *path) {
  double brightest = 1;
  for (int y = 0; y < side; y++) {
    for (const auto &pixel : sum.row(y)) brightest = std::max(brightest, pixel.brightness);
  }

  std::ofstream file(path, std::ios::binary);
  file << "P6 " << side << " " << side << " 255\n";
  for (int y = 0; y < side; y++) {
    for (const auto &pixel : sum.row(y)) {
      double delay = pixel.mean_delay.is_some ? pixel.mean_delay.value : 0;
      double hue = std::clamp((delay - 1000) / 2600, 0.0, 1.0);
      for (double channel : {hue, 1 - std::abs(2 * hue - 1), 1 - hue}) {
        file.put(uint8_t(255 * std::sqrt(channel * pixel.brightness / brightest)));
      }
    }
  }

  file.close();
  return file.good();
}

int main(int argc, char **argv) {
  if (argc != 2) {
    std::fputs("usage: acquire PICTURE.ppm\n", stderr);
    return 2;
  }

  Microscope microscope(side, side, cells, real_lag);
  std::optional<int64_t> lag = measure_lag(microscope);
  if (!lag) {
    std::fputs("Couldn't measure the mirror's lag.\n", stderr);
    return 1;
  }
  std::printf("The mirror lags by %" PRId64 " ticks.\n", *lag);

  photons::Builder builder(microscope.scan(*lag));
  photons::Accumulator sum(side, side);

  auto accumulate = [&](const photons::Frames &frames) {
    for (const auto &frame : frames) {
      if (sum.add(frame)) continue;
      std::printf("Frame %" PRId64 " is flagged: it has %zu of %d lines.\n",
                  photons::scanner_counter(frame), photons::lines(frame).size(), side);
    }
  };

  // The device loses one marker, in frame 5. Frame 0 was used to measure the lag.
  for (int frame = 1; frame <= frame_count; frame++) {
    accumulate(builder.push(microscope.read_frame(frame == 5 ? 100 : -1)));
  }
  stop_scan(microscope, builder, accumulate);

  photons::Tally tally = builder.tally();
  std::printf("Accumulated %" PRId64 " frames.\n", sum.frame_count());
  std::printf("%9" PRId64 " photons received\n", tally.received);
  std::printf("%9" PRId64 " in pixels\n", tally.placed);
  std::printf("%9" PRId64 " in turnarounds\n", tally.discarded.turnaround);
  std::printf("%9" PRId64 " beside a missing marker\n", tally.discarded.missing_marker);
  std::printf("%9" PRId64 " in lines with bad timing\n", tally.discarded.bad_timing);
  std::printf("%9" PRId64 " outside the scan\n", tally.discarded.outside_scan);

  if (save_picture(sum, argv[1])) return 0;
  std::fprintf(stderr, "Couldn't write %s.\n", argv[1]);
  return 1;
}
