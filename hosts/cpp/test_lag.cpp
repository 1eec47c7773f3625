// Measures the lag of the simulated microscope's mirror.
#include <ctime>

#include "cells.hpp"
#include "expect.hpp"
#include "microscope.hpp"

static photons::Frame one_frame(Microscope &microscope, int setting, int lost_row = -1) {
  photons::Builder builder(microscope.scan(setting));
  std::vector<uint32_t> records = microscope.read_frame(lost_row), rest = microscope.read_to_end();
  records.insert(records.end(), rest.begin(), rest.end());
  return builder.push(records).at(0);
}

static int64_t measured(int lag, int setting) {
  Microscope microscope(256, 256, cells, lag);
  photons::LagMeter meter(microscope.scan(setting));
  EXPECT(meter.add(one_frame(microscope, setting)));
  return meter.best_lag().value();
}

static void one_frame_of_cells_gives_the_lag_to_within_two_ticks() {
  for (int lag : {-200, -40, 0, 17, 200}) EXPECT(std::abs(measured(lag, 0) - lag) <= 2);
  EXPECT(std::abs(measured(40, 30) - 40) <= 2);
}

static std::vector<int> lit_columns(const photons::Line &line) {
  std::vector<int> columns;
  for (int x = 0; x < std::ssize(photons::pixels(line)); x++) {
    if (photons::pixels(line)[x].count > 0) columns.push_back(x);
  }
  return columns;
}

static void the_right_lag_straightens_an_upright_line() {
  auto upright = [](double x, double) { return Glow{std::abs(x - 0.3) < 0.003 ? 1.0 : 0.0, 2000}; };
  for (int setting : {0, 40}) {
    Microscope microscope(256, 256, upright, 40);
    photons::Frame frame = one_frame(microscope, setting);
    for (const auto &line : photons::lines(frame)) {
      EXPECT((lit_columns(line) == std::vector{76, 77}) == (setting == 40));
    }
  }
}

static void a_flagged_frame_is_refused() {
  Microscope microscope(64, 64, cells, 40);
  photons::Frame flagged = one_frame(microscope, 0, 9), good = one_frame(microscope, 0);
  photons::LagMeter both(microscope.scan()), alone(microscope.scan());
  EXPECT(!both.add(flagged) && !both.best_lag());
  EXPECT(both.add(good) && alone.add(good));
  EXPECT(both.best_lag() && both.best_lag() == alone.best_lag());
}

static void a_large_frame_takes_under_a_second() {
  Microscope microscope(512, 512, cells, 40);
  photons::Frame frame = one_frame(microscope, 0);

  // This is the processor's time, so a busy machine doesn't fail the test.
  std::clock_t start = std::clock();
  photons::LagMeter meter(microscope.scan());
  EXPECT(meter.add(frame) && std::abs(meter.best_lag().value() - 40) <= 2);
  EXPECT(std::clock() - start < CLOCKS_PER_SEC);
}

int main() {
  one_frame_of_cells_gives_the_lag_to_within_two_ticks();
  the_right_lag_straightens_an_upright_line();
  a_flagged_frame_is_refused();
  a_large_frame_takes_under_a_second();
}
