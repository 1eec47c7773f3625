// Runs the largest settings, a long fast stream, and the streams of a broken device.
#include <chrono>
#include <thread>

#include "expect.hpp"
#include "microscope.hpp"

using namespace records;

static int64_t photons_in(const photons::Frames &frames) {
  int64_t total = 0;
  for (const auto &frame : frames) {
    for (const auto &line : photons::lines(frame)) {
      for (const auto &pixel : photons::pixels(line)) total += pixel.count;
    }
  }
  return total;
}

static int64_t discarded(const photons::Builder &builder) {
  auto by_reason = builder.tally().discarded;
  return by_reason.turnaround + by_reason.missing_marker + by_reason.bad_timing +
         by_reason.outside_scan;
}

static photons::Scan largest_scan(int64_t lag = 0) {
  return {
      .width = 4096,
      .height = 4096,
      .motion = photons::linear(),
      .is_bidirectional = true,
      .min_line_ticks = 1,
      .max_line_ticks = int64_t{1} << 32,
      .max_turnaround_ticks = INT64_MAX,
      .lag_ticks = lag,
  };
}

static void the_largest_frame() {
  photons::Builder builder(largest_scan());
  photons::Accumulator sum(4096, 4096);
  for (uint32_t row = 0; row < 4096; row++) {
    std::vector<uint32_t> line = {line_start(0, 0, row)};
    for (uint32_t tick = 0; tick < 4096; tick++) line.push_back(photon(tick, tick));
    line.insert(line.end(), {line_end(4096, 0, row), overflow});
    for (const auto &frame : builder.push(line)) {
      EXPECT(sum.add(frame));
      for (int factor : {2, 4096}) EXPECT(photons_in({photons::binned(frame, factor)}) == 1 << 24);
    }
  }

  for (int y = 0; y < 4096; y++) {
    auto row = sum.row(y);
    for (int x = 0; x < 4096; x++) {
      EXPECT(row[x].count == 1 && row[x].total_delay == (y % 2 == 0 ? x : 4095 - x));
    }
  }
}

static void the_longest_line() {
  std::vector<uint32_t> line = {line_start(0, 0, 0)};
  for (int i = 0; i < 1 << 18; i++) line.insert(line.end(), {photon(16383, 65535), overflow});
  line.push_back(line_end(0, 0, 0));

  photons::Builder builder(largest_scan());
  EXPECT(builder.push(line).size() == 0);
  photons::Frames frames = builder.finish();
  const photons::Line &drawn = photons::lines(*frames.begin())[0];
  EXPECT(drawn.end_time == int64_t{1} << 32);
  for (const auto &pixel : photons::pixels(drawn)) EXPECT(pixel.count == 64);
}

// Each line takes 2^32 ticks, so every lag from one limit to the other is tried.
static void the_widest_search() {
  photons::Scan scan = largest_scan();
  scan.height = 2;
  std::vector<uint32_t> frame;
  for (uint32_t row = 0; row < 2; row++) {
    frame.push_back(line_start(0, 0, row));
    for (int i = 0; i < 1 << 18; i++) {
      if (i / 4096 == (row == 0 ? 20 : 43)) frame.push_back(photon(0, 0));
      frame.push_back(overflow);
    }
    frame.push_back(line_end(0, 0, row));
  }

  photons::LagMeter meter(scan);
  EXPECT(meter.add(photons::Builder(scan).push(frame).at(0)) && meter.best_lag() == 0);
}

static void a_broken_device(int64_t lag) {
  std::mt19937 random(1);
  std::function<uint32_t()> faults[] = {[] { return 0; }, [] { return ~0u; }, std::ref(random)};
  for (auto &next_word : faults) {
    photons::Builder builder(largest_scan(lag));
    int64_t sent = 0, in_pixels = 0;
    for (int i = 0; i < 300; i++) {
      std::vector<uint32_t> buffer(1 << 16);
      for (auto &word : buffer) word = next_word();
      sent += std::ranges::count_if(buffer, [](uint32_t word) { return word >> 30 == 0; });

      photons::Frames frames = builder.push(buffer);
      EXPECT(std::ranges::all_of(frames, photons::is_flagged));
      in_pixels += photons_in(frames);
    }

    in_pixels += photons_in(builder.finish());
    EXPECT(in_pixels + discarded(builder) == sent);
  }
}

// Prints the speed, which isn't checked since it depends on the machine.
static void ten_seconds_of_video(int lag) {
  // These 16 frames fill a whole number of overflows and of frame counts, so they can be repeated.
  Microscope microscope(512, 512, [](double, double) { return Glow{0.25, 2500}; });
  std::vector<std::vector<uint32_t>> buffers;
  for (int i = 0; i < 16; i++) buffers.push_back(microscope.read_frame());

  // The clock runs for a while before the scan starts and after it stops, for the sake of the lag.
  std::vector<uint32_t> rest(7, overflow);
  photons::Builder builder(microscope.scan(lag));
  photons::Accumulator sum(512, 512);
  EXPECT(builder.push(rest).size() == 0);
  auto start = std::chrono::steady_clock::now();
  for (int i = 0; i < 320; i++) {
    for (const auto &frame : builder.push(buffers[i % 16])) EXPECT(sum.add(frame));
  }
  for (const auto &frame : builder.push(rest)) EXPECT(sum.add(frame));
  std::chrono::duration<double> took = std::chrono::steady_clock::now() - start;

  EXPECT(builder.finish().size() == 0 && sum.frame_count() == 320);
  int64_t in_pixels = 0;
  for (int y = 0; y < 512; y++) {
    for (const auto &pixel : sum.row(y)) in_pixels += pixel.count;
  }
  EXPECT(in_pixels + discarded(builder) == builder.tally().received);
  std::printf("%.0f million photons in %.1f s, with a lag of %d\n", builder.tally().received / 1e6,
              took.count(), lag);
}

// Returns the shortest time of many, so that a busy machine doesn't fail a test.
template <typename Call>
static auto best_time(Call call) {
  auto best = std::chrono::steady_clock::duration::max();
  for (int i = 0; i < 100; i++) {
    auto start = std::chrono::steady_clock::now();
    call();
    best = std::min(best, std::chrono::steady_clock::now() - start);
  }
  return best;
}

// Taking a share of the memory for each pixel would be some 30 times as slow.
static void a_view_for_each_pixel_is_cheap() {
  // Shares are only that slow once a program has had a second thread.
  std::thread([] {}).join();

  Microscope microscope(512, 512, [](double, double) { return Glow{1, 2500}; });
  photons::Frames frames = photons::Builder(microscope.scan()).push(microscope.read_frame());
  auto by_line = best_time([&] { EXPECT(photons_in(frames) == 512 * 3800); });
  auto by_pixel = best_time([&] {
    int64_t total = 0;
    for (const auto &line : photons::lines(frames[0])) {
      for (int x = 0; x < 512; x++) total += photons::pixels(line)[x].count;
    }
    EXPECT(total == 512 * 3800);
  });
  EXPECT(by_pixel < 8 * by_line);
}

int main() {
  the_largest_frame();
  the_longest_line();
  the_widest_search();
  for (int lag : {0, 100'000, -100'000}) {
    a_broken_device(lag);
    ten_seconds_of_video(lag);
  }
  a_view_for_each_pixel_is_cheap();
}
