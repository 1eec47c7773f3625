// Bins frames from C++.
#include <ctime>

#include "cells.hpp"
#include "expect.hpp"
#include "microscope.hpp"
#include "scans.hpp"

using namespace records;

static photons::Frame small_frame(int64_t width = 4, int64_t height = 4) {
  std::vector<uint32_t> four_rows = {
      line_start(100, 3, 0), photon(105, 1000), photon(106, 1000), photon(107, 1000),
      photon(115, 3000), photon(135, 500), line_end(140, 3, 0),
      photon(150, 9000),
      line_start(160, 3, 1), photon(165, 700), photon(195, 4000), line_end(200, 3, 1),
      line_start(220, 3, 2), photon(245, 2000), line_end(260, 3, 2),
      line_start(280, 3, 3), photon(285, 2001), line_end(320, 3, 3),
  };
  return photons::Builder(small_scan(width, height)).push(four_rows).at(0);
}

static bool holds(const photons::Pixel &pixel, int count, int total_delay, double mean_delay) {
  return pixel.count == count && pixel.brightness == count && pixel.total_delay == total_delay &&
         pixel.mean_delay.is_some && pixel.mean_delay.value == mean_delay;
}

static bool is_top_binned_by_two(const photons::Line &line) {
  auto pixels = photons::pixels(line);
  return line.row == 0 && line.start_time == 100 && line.end_time == 200 && pixels.size() == 2 &&
         holds(pixels[0], 5, 10000, 2000) && holds(pixels[1], 2, 1200, 600);
}

static void a_binned_frame_outlives_its_builder_and_its_original() {
  photons::Frames frames = {
      photons::binned(small_frame(), 4),
      photons::binned(photons::binned(small_frame(), 2), 2),
  };

  for (const auto &frame : frames) {
    EXPECT(photons::scanner_counter(frame) == 3 && photons::start_time(frame) == 100);
    EXPECT(!photons::is_flagged(frame) && photons::lines(frame).size() == 1);

    const photons::Line &line = photons::lines(frame)[0];
    EXPECT(line.row == 0 && line.start_time == 100 && line.end_time == 320);
    EXPECT(photons::pixels(line).size() == 1 && holds(photons::pixels(line)[0], 9, 15201, 1689));
  }
}

static bool is_refused(const photons::Frame &frame, int64_t factor) {
  return throws([&] { return photons::binned(frame, factor); });
}

static void a_bad_factor_throws_and_the_frame_stays_usable() {
  photons::Frame frame = small_frame();
  for (int factor : {0, -1, -2, 3, 8}) EXPECT(is_refused(frame, factor));
  EXPECT(is_refused(frame, INT64_MIN) && is_refused(frame, INT64_MAX));

  photons::Frame binned = photons::binned(frame, 2);
  EXPECT(photons::lines(binned).size() == 2 && is_top_binned_by_two(photons::lines(binned)[0]));

  const photons::Line &bottom = photons::lines(binned)[1];
  auto pixels = photons::pixels(bottom);
  EXPECT(bottom.row == 1 && bottom.start_time == 220 && bottom.end_time == 320);
  EXPECT(pixels[0].count == 0 && !pixels[0].mean_delay.is_some && holds(pixels[1], 2, 4001, 2000.5));
  EXPECT(is_refused(binned, 4));
}

static void a_factor_has_to_divide_both_sides() {
  photons::Frame wide = small_frame(4, 2);
  EXPECT(is_refused(wide, 4) && is_refused(small_frame(2, 4), 4));

  photons::Frame binned = photons::binned(wide, 2);
  EXPECT(photons::lines(binned).size() == 1 && is_top_binned_by_two(photons::lines(binned)[0]));
}

static void a_binned_frame_is_accumulated_but_not_measured() {
  photons::Frame binned = photons::binned(small_frame(), 2);
  photons::Accumulator sum(2, 2), full_size(4, 4);
  EXPECT(sum.add(binned) && sum.add(binned) && holds(sum.row(1)[1], 4, 8002, 2000.5));
  EXPECT(throws([&] { full_size.add(binned); }));
  for (int side : {4, 2}) {
    photons::LagMeter meter(small_scan(side, side));
    EXPECT(throws([&] { meter.add(binned); }) && !meter.best_lag());
  }
}

static void a_flagged_frame_is_still_kept_out() {
  Microscope microscope(64, 64, cells);
  photons::Frame frame = photons::Builder(microscope.scan()).push(microscope.read_frame(9)).at(0);
  photons::Frame binned = photons::binned(frame, 4);
  EXPECT(photons::is_flagged(binned) && photons::lines(binned).size() == 16);
  EXPECT(!photons::Accumulator(16, 16).add(binned));
}

static void each_pixel_of_the_cells_is_its_block_added_up() {
  Microscope microscope(256, 256, cells);
  photons::Frame frame = photons::Builder(microscope.scan()).push(microscope.read_frame()).at(0);
  photons::Frame binned = photons::binned(frame, 4);
  EXPECT(!photons::is_flagged(binned) && photons::lines(binned).size() == 64);
  for (int y = 0; y < 64; y++) {
    auto pixels = photons::pixels(photons::lines(binned)[y]);
    EXPECT(photons::lines(binned)[y].row == y && pixels.size() == 64);
    for (int x = 0; x < 64; x++) {
      int64_t count = 0, total_delay = 0;
      double brightness = 0;
      for (const auto &line : photons::lines(frame).subspan(4 * y, 4)) {
        for (const auto &pixel : photons::pixels(line).subspan(4 * x, 4)) {
          count += pixel.count;
          total_delay += pixel.total_delay;
          brightness += pixel.brightness;
        }
      }

      EXPECT(pixels[x].count == count && pixels[x].total_delay == total_delay);
      EXPECT(std::abs(pixels[x].brightness - brightness) <= 1e-12 * brightness);
    }
  }
}

// A second of video is 32 frames. The other half of that second is for building them.
static void a_second_of_video_takes_under_half_of_one() {
  Microscope microscope(512, 512, cells);
  photons::Frame frame = photons::Builder(microscope.scan()).push(microscope.read_frame()).at(0);
  for (int factor : {1, 2, 4, 512}) {
    // This is the processor's time, so a busy machine doesn't fail the test.
    std::clock_t start = std::clock();
    for (int i = 0; i < 32; i++) EXPECT(!photons::is_flagged(photons::binned(frame, factor)));
    std::clock_t took = std::clock() - start;
    std::printf("%.1f ms to bin a frame by %d\n", took * 1000.0 / CLOCKS_PER_SEC / 32, factor);
    EXPECT(took < CLOCKS_PER_SEC / 2);
  }
}

int main() {
  a_binned_frame_outlives_its_builder_and_its_original();
  a_bad_factor_throws_and_the_frame_stays_usable();
  a_factor_has_to_divide_both_sides();
  a_binned_frame_is_accumulated_but_not_measured();
  a_flagged_frame_is_still_kept_out();
  each_pixel_of_the_cells_is_its_block_added_up();
  a_second_of_video_takes_under_half_of_one();
}
