// Copies, moves and drops what the library returns, in random orders. Whatever is still held has to
// read as it first did, and the library's memory has to be freed once nothing is.
#include <cstring>
#include <map>
#include <random>
#include <vector>

#include "cells.hpp"
#include "expect.hpp"
#include "photons.hpp"
#include "records.hpp"

using namespace records;

// The size of each block that the library holds. A block that it frees is wiped and never used
// again, so that a stale pointer always shows.
static std::map<void *, size_t> blocks;

static void *allocate(size_t size) {
  void *block = std::calloc(1, size);
  blocks[block] = size;
  return block;
}

static void release(void *block) {
  if (!block) return;
  EXPECT(blocks.contains(block));
  std::memset(block, 0, blocks[block]);
  blocks.erase(block);
}

static void *resize(void *block, size_t size) {
  void *resized = allocate(size);
  if (block) std::memcpy(resized, block, std::min(size, blocks.at(block)));
  release(block);
  return resized;
}

// What C++ frees is wiped and never used again too.
[[gnu::noinline]] void operator delete(void *block, size_t size) noexcept {
  if (block) std::memset(block, 0, size);
}

void operator delete(void *) noexcept {}

static const photons::Scan one_pixel = {
    .width = 1,
    .height = 1,
    .motion = photons::linear(),
    .is_bidirectional = false,
    .min_line_ticks = 10,
    .max_line_ticks = 10,
    .max_turnaround_ticks = 10,
};

// Returns two frames, each with one photon that has this delay.
static photons::Frames two_frames(uint16_t delay) {
  std::vector<uint32_t> buffer = {
      line_start(10, 0, 0), photon(11, delay), line_end(20, 0, 0),
      line_start(30, 1, 0), photon(31, delay), line_end(40, 1, 0),
  };
  return photons::Builder(one_pixel).push(buffer);
}

static bool shows(const photons::Line &line, int delay) {
  return line.end_time == line.start_time + 10 && photons::pixels(line)[0].total_delay == delay;
}

static bool shows(const photons::Frame &frame, int delay) {
  photons::Accumulator sum(1, 1);
  return shows(photons::lines(frame)[0], delay) && sum.add(frame) &&
         sum.row(0)[0].total_delay == delay;
}

// Values that a program has kept, each with the delay that it has to show.
template <typename T>
using Kept = std::vector<std::pair<T, int>>;

static std::mt19937 random_number(1);

// Keeps a new value, or else copies, overwrites or drops an old one.
template <typename T>
static void take_step(Kept<T> &kept, const T &fresh, int delay) {
  auto pick = [&] { return kept.begin() + random_number() % kept.size(); };
  switch (kept.empty() ? 0 : random_number() % 4) {
    case 0: kept.emplace_back(fresh, delay); break;
    case 1: kept.push_back(*pick()); break;
    case 2: *pick() = *pick(); break;
    case 3: kept.erase(pick()); break;
  }
}

using LineRange = decltype(photons::lines(std::declval<photons::Frame>()));
using PixelRange = decltype(photons::pixels(std::declval<photons::Line>()));

// Takes a range of one item, and returns it by any of the ways to take a part of one.
template <typename Range>
static Range any_part(const Range &range) {
  Range parts[] = {range, range.first(1), range.last(1), range.subspan(0), range.subspan(0, 1)};
  return parts[random_number() % std::size(parts)];
}

// A loop keeps just the range that it's given, so each range has to last as a frame does.
static void what_is_kept_stays_the_same() {
  Kept<photons::Frame> frames;
  Kept<photons::Line> lines;
  Kept<LineRange> line_ranges;
  Kept<PixelRange> pixel_ranges;
  for (int delay = 1; delay <= 30; delay++) {
    for (const auto &frame : two_frames(delay)) {
      photons::Accumulator sum(1, 1);
      EXPECT(sum.add(frame));
      photons::Frame source = random_number() % 2 ? frame : photons::binned(frame, 1);
      take_step(frames, frame, delay);
      take_step(lines, photons::lines(frame)[0], delay);
      take_step(line_ranges, any_part(photons::lines(source)), delay);
      take_step(pixel_ranges, any_part(photons::pixels(photons::lines(source)[0])), delay);
      take_step(pixel_ranges, any_part(sum.row(0)), delay);
    }

    for (const auto &[frame, its_delay] : frames) EXPECT(shows(frame, its_delay));
    for (const auto &[line, its_delay] : lines) EXPECT(shows(line, its_delay));
    for (const auto &[range, its_delay] : line_ranges) EXPECT(shows(range[0], its_delay));
    for (const auto &[range, its_delay] : pixel_ranges) EXPECT(range[0].total_delay == its_delay);
  }
}

static void a_row_lasts_whatever_becomes_of_its_accumulator() {
  photons::Accumulator sum(1, 1);
  PixelRange row = sum.row(0);
  EXPECT(sum.add(two_frames(7)[0]) && row[0].total_delay == 7);

  sum = photons::Accumulator(1, 1);
  EXPECT(sum.add(two_frames(8)[0]) && row[0].total_delay == 7);
}

// Returns a 2 by 2 frame with one photon that has this delay.
static photons::Frame binnable_frame(uint16_t delay) {
  photons::Scan settings = one_pixel;
  settings.width = settings.height = 2;
  std::vector<uint32_t> buffer = {
      line_start(10, 0, 0), line_end(20, 0, 0),
      line_start(30, 0, 1), photon(39, delay), line_end(40, 0, 1),
  };
  return photons::Builder(settings).push(buffer).at(0);
}

static void a_binned_frame_has_memory_of_its_own() {
  photons::Frame binned = photons::binned(binnable_frame(7), 2);
  photons::Line line = photons::lines(photons::binned(binned, 1))[0];
  EXPECT(photons::pixels(photons::lines(binned)[0])[0].total_delay == 7);

  binned = photons::binned(binnable_frame(8), 2);
  EXPECT(photons::pixels(line)[0].total_delay == 7);

  size_t held = blocks.size();
  EXPECT(throws([&] { binned = photons::binned(binned, 2); }));
  EXPECT(blocks.size() == held && photons::pixels(photons::lines(binned)[0])[0].total_delay == 8);
}

static photons::Accumulator sum_of(const photons::Frame &frame) {
  photons::Accumulator sum(64, 64);
  EXPECT(sum.add(frame));
  return sum;
}

static void a_loop_need_not_name_its_source() {
  Microscope microscope(64, 64, cells);
  std::vector<uint32_t> buffer = microscope.read_frame();
  photons::Frame frame = photons::Builder(microscope.scan()).push(buffer).at(0);
  int64_t totals[4] = {};

  for (const auto &line : photons::lines(photons::binned(frame, 4))) {
    for (const auto &pixel : photons::pixels(line)) totals[0] += pixel.count;
  }

  for (const auto &line : photons::lines(photons::Builder(microscope.scan()).push(buffer)[0])) {
    for (const auto &pixel : photons::pixels(line)) totals[1] += pixel.count;
  }

  for (const auto &pixel : photons::pixels(photons::lines(photons::binned(frame, 64))[0])) {
    totals[2] += pixel.count;
  }

  for (int y = 0; y < 64; y++) {
    for (const auto &pixel : sum_of(frame).row(y)) totals[3] += pixel.count;
  }

  for (int64_t total : totals) EXPECT(total == 43'901);
}

int main() {
  static const photons_Allocator allocator = {allocate, allocate, resize, release};
  photons_use_allocator(&allocator);
  for (int run = 0; run < 100; run++) {
    what_is_kept_stays_the_same();
    EXPECT(blocks.empty());
  }

  a_binned_frame_has_memory_of_its_own();
  a_row_lasts_whatever_becomes_of_its_accumulator();
  a_loop_need_not_name_its_source();
  EXPECT(blocks.empty());
}
