// Sends markers while the clock is stuck. It's a program of its own, since it checks its peak memory.
#include <sys/resource.h>

#include <vector>

#include "expect.hpp"
#include "records.hpp"
#include "scans.hpp"

using namespace records;

static std::vector<int64_t> counts(const photons::Frame &frame) {
  std::vector<int64_t> all;
  for (const auto &line : photons::lines(frame)) {
    for (const auto &pixel : photons::pixels(line)) all.push_back(pixel.count);
  }
  return all;
}

static void ten_million_markers_on_one_tick_take_under_100_mb() {
  photons::Builder builder(small_scan(4, 2, 40));
  std::vector<uint32_t> buffer;
  for (uint32_t frame = 0; frame < 2'500'000; frame++) {
    for (uint32_t row : {0, 1}) {
      buffer.insert(buffer.end(), {line_start(100, frame, row), line_end(100, frame, row)});
    }
    if (buffer.size() < 100'000) continue;
    EXPECT(builder.push(buffer).empty());
    buffer.clear();
  }

  buffer = {
      line_start(1100, 0, 0), line_end(1140, 0, 0), photon(1145, 0), photon(1152, 0),
      line_start(1160, 0, 1), line_end(1200, 0, 1), photon(1205, 0), photon(1225, 0),
      overflow,
  };
  photons::Frames frames = builder.push(buffer);
  EXPECT(frames.size() == 62'501);
  for (const auto &frame : std::span(frames).first(62'500)) {
    EXPECT(photons::is_flagged(frame) && photons::lines(frame).empty());
  }

  EXPECT(!photons::is_flagged(frames.back()));
  EXPECT((counts(frames.back()) == std::vector<int64_t>{1, 1, 0, 0, 0, 1, 0, 1}));
  EXPECT(builder.tally().received == 4 && builder.tally().placed == 4);

  // Linux gives this in kilobytes.
  rusage usage;
  EXPECT(getrusage(RUSAGE_SELF, &usage) == 0 && usage.ru_maxrss < 100'000);
}

// No good scan holds more than this one, which has two markers on each tick of the longest lag.
static void the_fastest_good_scan_loses_nothing() {
  photons::Builder builder({
      .width = 1,
      .height = 1,
      .motion = photons::linear(),
      .is_bidirectional = false,
      .min_line_ticks = 1,
      .max_line_ticks = 1,
      .max_turnaround_ticks = 1,
      .lag_ticks = 100'000,
  });

  int unflagged = 0;
  auto push = [&](uint32_t record) {
    for (const auto &frame : builder.push({&record, 1})) unflagged += !photons::is_flagged(frame);
  };

  for (uint32_t frame = 0; frame < 150'000; frame++) {
    uint32_t end = (frame + 1) % ticks_per_overflow;
    push(line_start(frame % ticks_per_overflow, frame, 0));
    if (end == 0) push(overflow);
    push(line_end(end, frame, 0));
  }

  for (int i = 0; i < 7; i++) push(overflow);
  EXPECT(unflagged == 150'000 && builder.finish().empty());
}

int main() {
  ten_million_markers_on_one_tick_take_under_100_mb();
  the_fastest_good_scan_loses_nothing();
}
