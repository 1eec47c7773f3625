import ./device { line_end, line_start, overflow, photon, two_by_two }
import ./tally { Discards }

fn counts(of: Frame) -> List<List<Int>> {
  of.whole_lines().map(whole => whole.pixels.map(each => each.count))
}

test "a frame has each pixel's count and average delay, and nothing from the turnaround" {
  var builder = Builder(two_by_two)
  frames = builder.push([
    photon(5),
    line_start(10, 0, 0),
    photon(11, 1000),
    photon(12, 2000),
    photon(29, 700),
    line_end(30, 0, 0),
    photon(31),
    photon(39),
    line_start(40, 0, 1),
    photon(41, 300),
    line_end(60, 0, 1),
    photon(61),
  ])

  expect frames.size == 1 and not frames[0].is_flagged() and counts(frames[0]) == [[2, 1], [0, 1]]
  expect frames[0].whole_lines()[0].pixels[0].mean_delay == 1500.0
  expect builder.tally() == Tally {
    received: 8,
    placed: 4,
    waiting: 1,
    discarded: Discards { turnaround: 2, outside_scan: 1 },
  }

  expect builder.finish().is_empty() and builder.tally().discarded.outside_scan == 2
}

test "a line may span several overflows" {
  var builder = Builder(two_by_two)
  _ = builder.push([overflow, line_start(100, 0, 0), overflow, photon(99), photon(100), overflow])
  _ = builder.push([line_end(100, 0, 0)])
  frames = builder.finish()
  expect counts(frames[0]) == [[1, 1]]

  whole = frames[0].whole_lines()[0]
  expect (whole.start_time, whole.end_time) == (16_484, 49_252)
}

test "a lost overflow record spoils its line and flags the frame" {
  var builder = Builder(two_by_two)
  frames = builder.push([
    line_start(16_000, 0, 0),
    photon(16_001),
    photon(5),
    line_end(10, 0, 0),
    line_start(20, 0, 1),
    photon(21),
    line_end(40, 0, 1),
  ])

  expect frames[0].is_flagged() and counts(frames[0]) == [[0, 1]]
  expect builder.tally().discarded.bad_timing == 2 and builder.tally().clock_slips == 1
}

test "a lost overflow record that first shows on the end marker spoils its line too" {
  var builder = Builder(two_by_two)
  frames = builder.push([
    line_start(16_000, 0, 0),
    photon(16_001),
    line_end(10, 0, 0),
    line_start(20, 0, 1),
    line_end(40, 0, 1),
  ])

  expect frames[0].is_flagged() and counts(frames[0]) == [[0, 0]]
  expect builder.tally()
    == Tally { received: 1, discarded: Discards { bad_timing: 1 }, clock_slips: 1 }
}

test "a lost overflow record that first shows on a start marker costs no line" {
  var builder = Builder(two_by_two)
  frames = builder.push([
    line_start(16_000, 0, 0),
    line_end(16_020, 0, 0),
    line_start(20, 0, 1),
    line_end(40, 0, 1),
  ])

  expect not frames[0].is_flagged() and frames[0].whole_lines()[1].start_time == 16_404
  expect builder.tally().clock_slips == 1
}

test "limits that are less than an overflow apart catch a lost one that makes no tick go back" {
  // The line really takes a time within its limits. Only two of its three overflows arrive.
  ticks = each(40_001, 49_152, 56_383)
  var builder = Builder(Scan { ..two_by_two, min_line_ticks: 40_000, max_line_ticks: 56_383 })
  _ = builder.push([line_start(9152, 0, 0), overflow, overflow, photon(0)])
  _ = builder.push([line_end(9152 + ticks - 3 * 16_384, 0, 0)])
  expect builder.tally() == Tally { received: 1, discarded: Discards { bad_timing: 1 } }
}

test "every slip of the clock is counted, before and after a finish" {
  var builder = Builder(two_by_two)
  _ = builder.push([photon(9), photon(8), line_start(7, 0, 0)])
  _ = builder.finish()
  expect builder.tally().clock_slips == 2
  _ = builder.push([photon(6)])
  expect builder.tally().clock_slips == 3
}

test "the top of one pass and the bottom of a later one aren't joined, though the counters agree" {
  // A line and a turnaround take 20 ticks each. The markers are lost for 16 frames, or for the top
  // row of a scan that's restarted.
  resumes = 40 + each(16 * 80, 40)
  var builder = Builder(Scan { ..two_by_two, max_line_ticks: 30, max_turnaround_ticks: 30 })
  frames = builder.push([
    line_start(0, 0, 0),
    photon(1),
    line_end(20, 0, 0),
    photon(41),
    line_start(resumes, 0, 1),
    photon(resumes + 1),
    line_end(resumes + 20, 0, 1),
  ])

  expect frames.map(half => (half.is_flagged(), counts(half)))
    == [(true, [[1, 0]]), (true, [[0, 1]])]
  expect builder.tally() == Tally { received: 3, placed: 2, discarded: Discards { bad_timing: 1 } }
}

test "a start from before a finish doesn't pair with an end from after it" {
  var builder = Builder(two_by_two)
  _ = builder.push([line_start(0, 0, 0), photon(1)])
  _ = builder.finish()
  frames = builder.push([photon(9), line_end(10, 0, 0), line_start(20, 0, 1), line_end(30, 0, 1)])
  expect frames[0].is_flagged() and counts(frames[0]) == [[0, 0]]
  expect builder.tally() == Tally { received: 2, discarded: Discards { missing_marker: 2 } }
}

test "finishing in the middle of a line flags the frame, and a new scan can follow" {
  var builder = Builder(two_by_two)
  _ = builder.push([line_start(0, 0, 0), line_end(10, 0, 0), line_start(20, 0, 1), photon(21)])
  expect builder.finish().map(last => last.is_flagged()) == [true]
  expect builder.tally() == Tally { received: 1, discarded: Discards { missing_marker: 1 } }
  expect builder.finish().is_empty()

  again = [line_start(30, 0, 0), line_end(40, 0, 0), line_start(50, 0, 1), line_end(60, 0, 1)]
  expect builder.push(again).map(next => next.is_flagged()) == [false]
}

test "an empty stream has no frames" {
  var builder = Builder(two_by_two)
  expect builder.push([]).is_empty() and builder.finish().is_empty()
  expect builder.tally() == Tally {}
}
