// Scans known samples with the simulated microscope, and compares the images with the samples.
#include "expect.hpp"
#include "microscope.hpp"
#include "scans.hpp"

constexpr int width = 32, height = 4;

static photons::Accumulator image_of(Microscope::Sample sample, int frames, int lag = 0) {
  Microscope microscope(width, height, sample, lag);
  photons::Accumulator sum(width, height);
  for (const auto &frame : scan_frames(microscope, lag, frames)) EXPECT(sum.add(frame));
  EXPECT(sum.frame_count() == frames);
  return sum;
}

static void a_stripe_lights_just_its_own_column_in_both_directions(int lag) {
  for (int stripe = 0; stripe < width; stripe++) {
    auto glow = [&](double x, double) {
      return Glow{std::floor(x * width) == stripe ? 1.0 : 0.0, 2000};
    };
    auto sum = image_of(glow, 1, lag);

    for (int y = 0; y < height; y++) {
      for (int x = 0; x < width; x++) EXPECT((sum.row(y)[x].count > 0) == (x == stripe));
    }
  }
}

static void light_from_the_turnaround_never_enters_the_image() {
  Microscope microscope(width, height,
                        [](double x, double) { return Glow{x < 0 || x > 1 ? 1.0 : 0.0, 2000}; });
  photons::Builder builder(microscope.scan());
  for (int lost_row = -1; lost_row < height; lost_row++) {
    photons::Frames frames = builder.push(microscope.read_frame(lost_row));
    EXPECT(frames.size() == 1 && photons::is_flagged(*frames.begin()) == (lost_row >= 0));
  }

  EXPECT(builder.tally().received == 5 * height * 2 * Microscope::margin);
  EXPECT(builder.tally().placed == 0);
}

static void turnaround_light_stays_out_with_a_lag(int lag) {
  auto outside = [](double x, double) { return Glow{x < 0 || x > 1 ? 1.0 : 0.0, 2000}; };
  auto sum = image_of(outside, 3, lag);
  for (int y = 0; y < height; y++) {
    for (const auto &pixel : sum.row(y)) EXPECT(pixel.count == 0);
  }
}

static void an_even_sample_has_an_even_brightness_and_its_own_lifetime() {
  const int frames = 200;
  auto sum = image_of([](double, double) { return Glow{1.0, 2500}; }, frames);
  double average = frames * (Microscope::ticks_per_sweep - 2.0 * Microscope::margin) / width;
  for (int y = 0; y < height; y++) {
    EXPECT(sum.row(y)[0].count > 2 * sum.row(y)[width / 2].count);
    for (const auto &pixel : sum.row(y)) {
      EXPECT(pixel.brightness == average);
      // This is five standard errors.
      EXPECT(std::abs(pixel.mean_delay.value - 2500) < 5 * 2500 / std::sqrt(pixel.count));
    }
  }
}

int main() {
  for (int lag : {0, 40, -40, -600, 7000, 100'000}) {
    a_stripe_lights_just_its_own_column_in_both_directions(lag);
  }
  light_from_the_turnaround_never_enters_the_image();
  for (int lag : {40, -40, -600, 7000}) turnaround_light_stays_out_with_a_lag(lag);
  an_even_sample_has_an_even_brightness_and_its_own_lifetime();
}
