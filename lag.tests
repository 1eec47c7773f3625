// Scans with a mirror that lags its markers.
import ./accumulator { Accumulator }
import ./device { overflow }
import ./small_scan { frame_records, lagging, photon_at, pictures }
import ./tally { Discards, Tally }

const near_the_edges = [104, 105, 144, 145, 164, 165]

test "a late mirror's frame waits for the clock to reach its moved end" {
  var builder = lagging(5)
  discarded = Discards { turnaround: 2, outside_scan: 1 }
  expect builder.push(frame_records(near_the_edges)).is_empty()
  expect builder.tally() == Tally { received: 6, placed: 2, waiting: 1, discarded }
  expect builder.push([photon_at(204)]).is_empty()
  expect builder.tally() == Tally { received: 7, placed: 2, waiting: 2, discarded }

  frames = builder.push([photon_at(205)])
  expect pictures(frames) == ["whole, row 0: 105 - - 144, row 1: 204 - - 165"]
  expect frames[0].whole_lines().map(line => (line.start_time, line.end_time))
    == [(100, 140), (160, 200)]
  expect frames[0].first_marker_time() == 100 and frames[0].scan.lag_ticks == 5
  expect builder.tally() == Tally { received: 8, placed: 4, waiting: 1, discarded }
}

test "an overflow record can bring the clock to a moved end" {
  var builder = lagging(5)
  _ = builder.push(frame_records(near_the_edges))
  expect pictures(builder.push([overflow])) == ["whole, row 0: 105 - - 144, row 1: - - - 165"]
}

test "a marker that hasn't taken effect at the finish never arrived" {
  var builder = lagging(5), sum = Accumulator(4, 2)
  _ = builder.push(frame_records(near_the_edges) + [photon_at(204)])
  frames = builder.finish()
  expect pictures(frames) == ["flagged, row 0: 105 - - 144"]
  expect sum.add(frames[0]) fails :flagged

  discarded = Discards { turnaround: 2, missing_marker: 2, outside_scan: 1 }
  expect builder.tally() == Tally { received: 7, placed: 2, discarded }
  expect builder.push([overflow]).is_empty() and builder.finish().is_empty()
}

test "a lag may be longer than a line" {
  var builder = lagging(70)
  expect builder.push(frame_records([169, 170, 209, 210, 230, 269])).is_empty()
  expect pictures(builder.push([overflow])) == ["whole, row 0: 170 - - 209, row 1: 269 - - 230"]
  expect builder.tally()
    == Tally { received: 6, placed: 4, discarded: Discards { turnaround: 1, outside_scan: 1 } }
}

test "a slip after a line's end marker spoils it, unless its moved end has been reached" {
  records = frame_records([16_360, 16_386, 16_420, 16_460], start: 16_340)
  tally = Tally { received: 4, waiting: 1, clock_slips: 1 }

  var spoiled = lagging(10)
  expect pictures(spoiled.push(records)) == ["flagged, row 1: - - 16420 -"]
  expect spoiled.tally() == Tally { ..tally, placed: 1, discarded: Discards { bad_timing: 2 } }

  var spared = lagging(6)
  expect pictures(spared.push(records)) == ["whole, row 0: - 16360 - -, row 1: - - 16420 -"]
  expect spared.tally() == Tally { ..tally, placed: 2, discarded: Discards { turnaround: 1 } }
}

test "one slip spoils every line that's still waiting for its moved end" {
  var builder = lagging(200)
  frames = builder.push(frame_records([16_390], start: 16_260) + [overflow])
  expect frames.map(frame => (frame.is_flagged(), frame.whole_lines().size)) == [(true, 0)]
}

test "an early mirror's frame comes back with its last marker" {
  var builder = lagging(-5)
  frames = builder.push(frame_records([94, 95, 134, 135, 154, 155, 194, 195]))
  expect pictures(frames) == ["whole, row 0: 95 - - 134, row 1: 194 - - 155"]

  discarded = Discards { turnaround: 2, outside_scan: 1 }
  expect builder.tally() == Tally { received: 8, placed: 4, waiting: 1, discarded }
}

test "a marker whose moved time is before 0 never arrived" {
  expect pictures(lagging(-100).push(frame_records([10, 60])))
    == ["whole, row 0: - 10 - -, row 1: - - - 60"]

  var builder = lagging(-101)
  frames = builder.push(frame_records([10, 60]))
  expect pictures(frames) == ["flagged, row 1: - - - 60"] and frames[0].first_marker_time() == 140
  expect builder.tally()
    == Tally { received: 2, placed: 1, discarded: Discards { missing_marker: 1 } }
}

test "a marker whose moved time is before the last finish never arrived" {
  (finished_at, expected) =
    each((80, "whole, row 0: - 90 - -, row 1: - - - -"), (81, "flagged, row 1: - - - -"))

  var builder = lagging(-20)
  _ = builder.push([photon_at(finished_at)])
  _ = builder.finish()
  expect pictures(builder.push(frame_records([90]))) == [expected]
}

test "a slip before a line's start marker spoils it, if that's after its moved start" {
  // The slip shows on the photon at 16,390, or else on the start marker itself, 10 ticks later.
  (lag, photons, is_spoiled) = each((-10, 2, false), (-11, 2, true), (0, 1, false), (-1, 1, true))

  var builder = lagging(lag)
  frames = builder.push(frame_records([16_000, 16_390][..photons], start: 16_400))
  expect frames.map(frame => frame.is_flagged()) == [is_spoiled]
}
