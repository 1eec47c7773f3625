// The scans that the tests share.
#pragma once

#include <vector>

#include "expect.hpp"
#include "microscope.hpp"
#include "photons.hpp"

// The tests give its lines 40 ticks, and its turnarounds 20.
inline photons::Scan small_scan(int64_t width = 4, int64_t height = 2, int64_t lag_ticks = 0) {
  return {
      .width = width,
      .height = height,
      .motion = photons::linear(),
      .is_bidirectional = true,
      .min_line_ticks = 30,
      .max_line_ticks = 50,
      .max_turnaround_ticks = 30,
      .lag_ticks = lag_ticks,
  };
}

// Scans some frames with a lag set, and stops. Each lacks the start marker of `lost_row`.
inline photons::Frames scan_frames(Microscope &microscope, int lag_ticks, int count = 1,
                                   int lost_row = -1) {
  photons::Builder builder(microscope.scan(lag_ticks));
  photons::Frames frames;
  auto push = [&](const std::vector<uint32_t> &records) {
    for (const auto &frame : builder.push(records)) frames.push_back(frame);
  };

  for (int i = 0; i < count; i++) push(microscope.read_frame(lost_row));
  do {
    push(microscope.read_stopped());
  } while (builder.holds_marker());
  EXPECT(std::ssize(frames) == count);
  return frames;
}
