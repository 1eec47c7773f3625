// Measures the lag of the simulated microscope's mirror.
#include <ctime>

#include "cells.hpp"
#include "expect.hpp"
#include "microscope.hpp"
#include "scans.hpp"

// The frames to measure: their width and height, the lag that's set, and how many there are.
struct Trial {
  int side = 512, lag_ticks = 0, frames = 1;
};

// Asks for the meter's answer after each frame, and returns the last.
static std::optional<int64_t> measured(Microscope::Sample sample, int real_lag, Trial trial = {}) {
  Microscope microscope(trial.side, trial.side, sample, real_lag);
  photons::LagMeter meter(microscope.scan(trial.lag_ticks));
  std::optional<int64_t> latest;
  for (const auto &frame : scan_frames(microscope, trial.lag_ticks, trial.frames)) {
    EXPECT(meter.add(frame));
    latest = meter.best_lag();
  }
  return latest;
}

static bool is_near(std::optional<int64_t> lag, int truth) {
  return lag && std::abs(*lag - truth) <= 2;
}

static void one_frame_of_cells_gives_the_lag_to_within_two_ticks() {
  for (int lag : {-200, -40, 0, 17, 200}) EXPECT(is_near(measured(cells, lag, {.side = 256}), lag));
  EXPECT(is_near(measured(cells, 40, {.side = 256, .lag_ticks = 30}), 40));
}

static Glow thin_line(double x, double) { return {std::abs(x - 0.3) < 0.003 ? 1.0 : 0.0, 2000}; }

static void an_edge_that_only_one_direction_sees_gives_no_wrong_lag() {
  auto edge = [](double x, double) { return Glow{x > 0.01 ? 1.0 : 0.0, 2000}; };
  std::optional<int64_t> lag = measured(edge, 80);
  EXPECT(!lag || is_near(lag, 80));
  EXPECT(is_near(measured(edge, 40), 40));
}

static void a_thin_line_beyond_the_range_gets_no_answer() {
  EXPECT(is_near(measured(thin_line, 230), 230));
  for (int lag : {300, 500, -300}) EXPECT(!measured(thin_line, lag));
}

static void an_even_sample_gets_no_answer() {
  for (double chance : {1.0, 0.1}) {
    EXPECT(!measured([=](double, double) { return Glow{chance, 2000}; }, 0));
  }
}

static void light_that_changes_only_between_rows_gets_no_answer() {
  EXPECT(!measured([](double, double y) { return Glow{y < 0.5 ? 0.5 : 0.05, 2000}; }, 40));
  EXPECT(!measured([](double, double y) { return Glow{y, 2000}; }, 40));
}

static Microscope::Sample dim_cells(double light) {
  return [=](double x, double y) {
    Glow glow = cells(x, y);
    return Glow{light * glow.chance, glow.lifetime_ps};
  };
}

static void dim_cells_get_an_answer_from_enough_frames() {
  EXPECT(is_near(measured(dim_cells(0.1), 40), 40));
  EXPECT(!measured(dim_cells(0.01), 40));
  EXPECT(is_near(measured(dim_cells(0.01), 40, {.frames = 16}), 40));
}

static void cells_beyond_the_range_measure_its_end() {
  for (int lag : {300, 500}) EXPECT(measured(cells, lag) == 238 && measured(cells, -lag) == -238);
}

static void a_lag_far_beyond_the_range_is_found_from_an_eighth_of_a_line_higher() {
  EXPECT(!measured(cells, 600, {.side = 256}));
  EXPECT(measured(cells, 600, {.side = 256, .lag_ticks = 475}) == 600);
}

static std::vector<int> lit_columns(const photons::Line &line) {
  std::vector<int> columns;
  for (int x = 0; x < std::ssize(photons::pixels(line)); x++) {
    if (photons::pixels(line)[x].count > 0) columns.push_back(x);
  }
  return columns;
}

static void the_right_lag_straightens_an_upright_line() {
  for (int setting : {0, 40}) {
    Microscope microscope(256, 256, thin_line, 40);
    photons::Frame frame = scan_frames(microscope, setting)[0];
    for (const auto &line : photons::lines(frame)) {
      EXPECT((lit_columns(line) == std::vector{76, 77}) == (setting == 40));
    }
  }
}

static void a_flagged_frame_is_refused() {
  Microscope microscope(64, 64, cells, 40);
  photons::Frame flagged = scan_frames(microscope, 0, 1, 9)[0], good = scan_frames(microscope, 0)[0];
  photons::LagMeter both(microscope.scan()), alone(microscope.scan());
  EXPECT(!both.add(flagged) && !both.best_lag());
  EXPECT(both.add(good) && alone.add(good));
  EXPECT(both.best_lag() && both.best_lag() == alone.best_lag());
}

static void a_large_frame_takes_under_a_second() {
  Microscope microscope(512, 512, cells, 40);
  photons::Frame frame = scan_frames(microscope, 0)[0];

  // This is the processor's time, so a busy machine doesn't fail the test.
  std::clock_t start = std::clock();
  photons::LagMeter meter(microscope.scan());
  EXPECT(meter.add(frame) && std::abs(meter.best_lag().value() - 40) <= 2);
  EXPECT(std::clock() - start < CLOCKS_PER_SEC);
}

int main() {
  one_frame_of_cells_gives_the_lag_to_within_two_ticks();
  an_edge_that_only_one_direction_sees_gives_no_wrong_lag();
  a_thin_line_beyond_the_range_gets_no_answer();
  an_even_sample_gets_no_answer();
  light_that_changes_only_between_rows_gets_no_answer();
  dim_cells_get_an_answer_from_enough_frames();
  cells_beyond_the_range_measure_its_end();
  a_lag_far_beyond_the_range_is_found_from_an_eighth_of_a_line_higher();
  the_right_lag_straightens_an_upright_line();
  a_flagged_frame_is_refused();
  a_large_frame_takes_under_a_second();
}
