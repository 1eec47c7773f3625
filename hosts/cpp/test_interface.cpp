// Tests what crosses between C++ and the library.
#include <cmath>
#include <vector>

#include "expect.hpp"
#include "photons.hpp"
#include "records.hpp"
#include "scans.hpp"

using namespace records;

static const photons::Scan two_by_two = {
    .width = 2,
    .height = 2,
    .motion = photons::linear(),
    .is_bidirectional = true,
    .min_line_ticks = 10,
    .max_line_ticks = 100,
    .max_turnaround_ticks = 20,
};

static const std::vector<uint32_t> frame_records = {
    overflow,
    line_start(10, 5, 0), photon(11, 1000), photon(12, 2000), line_end(30, 5, 0),
    photon(35, 9000),
    line_start(40, 5, 1), photon(41, 300), line_end(60, 5, 1),
};

static void a_frame_outlives_its_builder() {
  photons::Frames frames = photons::Builder(two_by_two).push(frame_records);
  EXPECT(frames.size() == 1);

  const photons::Frame &frame = *frames.begin();
  EXPECT(!photons::is_flagged(frame) && photons::scanner_counter(frame) == 5);
  EXPECT(photons::start_time(frame) == 16394);

  auto top = photons::pixels(photons::lines(frame)[0]);
  auto bottom = photons::pixels(photons::lines(frame)[1]);
  EXPECT(top[0].count == 2 && top[0].mean_delay.is_some && top[0].mean_delay.value == 1500);
  EXPECT(top[1].count == 0 && !top[1].mean_delay.is_some);
  EXPECT(bottom[0].count == 0 && bottom[1].count == 1);
}

static void a_view_reads_as_a_span_does() {
  photons::Frame frame = photons::Builder(two_by_two).push(frame_records).at(0);
  auto lines = photons::lines(frame);
  EXPECT(lines.first(1).back().row == 0 && lines.last(1).front().row == 1);
  EXPECT(lines.subspan(1).size() == 1 && lines.subspan(2).empty());
  EXPECT(lines.rbegin()->row == 1 && lines.rend() - lines.rbegin() == 2);

  std::span<const photons::Pixel> top = photons::pixels(lines[0]);
  EXPECT(top.size_bytes() == photons::pixels(lines[0]).size_bytes() && top[0].count == 2);
}

static void a_frame_can_be_kept_for_later() {
  photons::Builder builder(two_by_two);
  std::vector<photons::Frame> kept;
  for (int i = 0; i < 3; i++) {
    for (const auto &frame : builder.push(frame_records)) kept.push_back(frame);
  }

  EXPECT(kept.size() == 3);
  for (int i = 0; i < 3; i++) EXPECT(photons::lines(kept[i])[0].start_time == 16394 + 16384 * i);
}

static void a_frame_that_was_moved_away_throws() {
  photons::Frames frames = photons::Builder(two_by_two).push(frame_records);
  photons::Frame moved = std::move(frames[0]);
  photons::Accumulator sum(2, 2);
  EXPECT(throws([&] { photons::is_flagged(frames[0]); }) && throws([&] { sum.add(frames[0]); }));
  EXPECT(sum.add(moved) && sum.frame_count() == 1);
  EXPECT(photons::lines(frames[0]).empty());
}

static void a_line_that_was_moved_away_throws() {
  photons::Line line = photons::lines(photons::Builder(two_by_two).push(frame_records)[0])[0];
  photons::Line moved = std::move(line);
  EXPECT(throws([&] { photons::pixels(line); }) && photons::pixels(moved)[0].count == 2);
}

static void an_accumulator_that_was_moved_away_throws() {
  static_assert(!std::is_copy_constructible_v<photons::Accumulator>);
  photons::Accumulator sum(2, 2), moved = std::move(sum);
  EXPECT(throws([&] { sum.row(0); }) && moved.row(0).size() == 2);
}

static void a_flagged_frame_is_not_accumulated() {
  photons::Builder builder(two_by_two);
  photons::Accumulator sum(2, 2);
  for (const auto &frame : builder.push(frame_records)) EXPECT(sum.add(frame));

  EXPECT(builder.push({}).size() == 0);
  EXPECT(builder.push(std::span(frame_records).first(frame_records.size() - 1)).size() == 0);
  photons::Frames cut = builder.finish();
  EXPECT(cut.size() == 1 && photons::is_flagged(*cut.begin()) && !sum.add(*cut.begin()));
  EXPECT(sum.frame_count() == 1 && sum.row(0)[0].count == 2);

  photons::Tally tally = builder.tally();
  EXPECT(tally.received == 8 && tally.placed == 5 && tally.waiting == 0);
  EXPECT(tally.discarded.turnaround == 2 && tally.discarded.missing_marker == 1);
}

static void bad_settings_throw() {
  std::vector<photons::Scan> scans(9, two_by_two);
  scans[0].width = 0;
  scans[1].height = 4097;
  scans[2].motion = photons::sine(1.0);
  scans[3].motion = photons::sine(std::nan(""));
  scans[4].min_line_ticks = 101;
  scans[5].motion.kind = 9;
  scans[6].max_turnaround_ticks = 0;
  scans[7].lag_ticks = 100'001;
  scans[8].lag_ticks = -100'001;
  for (const auto &scan : scans) EXPECT(throws([&] { photons::Builder builder(scan); }));
  for (const auto &scan : scans) EXPECT(throws([&] { photons::LagMeter meter(scan); }));
  EXPECT(throws([] { photons::Accumulator sum(-1, 2); }));
}

static void the_longest_lags_are_accepted() {
  EXPECT(two_by_two.lag_ticks == 0);
  for (int64_t lag : {100'000, -100'000}) {
    photons::Scan scan = two_by_two;
    scan.lag_ticks = lag;
    EXPECT(photons::Builder(scan).push(frame_records).size() == 0);
  }
}

static void a_scan_stops_once_no_marker_is_held() {
  photons::Scan scan = two_by_two;
  scan.lag_ticks = 20'000;
  photons::Builder builder(scan);
  EXPECT(!builder.holds_marker() && builder.push(frame_records).empty() && builder.holds_marker());

  std::vector<uint32_t> idle = {overflow};
  EXPECT(builder.push(idle).empty() && builder.holds_marker());
  EXPECT(!photons::is_flagged(builder.push(idle).at(0)) && !builder.holds_marker());
  EXPECT(builder.finish().empty());
}

static void an_accumulator_survives_a_misuse() {
  photons::Frames frames = photons::Builder(two_by_two).push(frame_records);
  photons::Accumulator sum(3, 2);
  EXPECT(throws([&] { sum.add(*frames.begin()); }));
  EXPECT(throws([&] { sum.row(2); }));
  EXPECT(sum.row(1).size() == 3);
}

static void a_meter_survives_a_misuse() {
  photons::Scan lagging = two_by_two;
  lagging.lag_ticks = 1;
  photons::LagMeter meter(lagging);
  EXPECT(throws([&] { meter.add(photons::Builder(two_by_two).push(frame_records)[0]); }));
  EXPECT(!meter.best_lag());
}

static void a_frame_that_does_not_fit_throws_unless_it_is_flagged() {
  std::vector<uint32_t> buffer = {
      line_start(100, 0, 0), photon(112, 0), line_end(140, 0, 0),
      line_start(160, 0, 1), photon(172, 0), line_end(200, 0, 1),
      overflow,
  };
  photons::Frame whole = photons::Builder(small_scan()).push(buffer).at(0);
  photons::Frame flagged = photons::Builder(small_scan()).push(std::span(buffer).subspan(1)).at(0);

  photons::Scan other = small_scan();
  other.max_turnaround_ticks = 31;
  photons::LagMeter meter(other);
  photons::Accumulator sum(3, 2);
  EXPECT(throws([&] { meter.add(whole); }) && throws([&] { sum.add(whole); }));
  EXPECT(photons::is_flagged(flagged) && !meter.add(flagged) && !sum.add(flagged));
}

int main() {
  a_frame_outlives_its_builder();
  a_view_reads_as_a_span_does();
  a_frame_can_be_kept_for_later();
  a_frame_that_was_moved_away_throws();
  a_line_that_was_moved_away_throws();
  an_accumulator_that_was_moved_away_throws();
  a_flagged_frame_is_not_accumulated();
  bad_settings_throw();
  the_longest_lags_are_accepted();
  a_scan_stops_once_no_marker_is_held();
  an_accumulator_survives_a_misuse();
  a_meter_survives_a_misuse();
  a_frame_that_does_not_fit_throws_unless_it_is_flagged();
}
