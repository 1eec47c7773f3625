// Stops scans whose last markers may still be held.
import ./device { overflow, two_by_two }
import ./frame { Frame }
import ./photons { Builder }
import ./scan { Lag, Scan }
import ./scanner { Leg, play, without_faults }
import ./small_scan { frame_records, lagging, pictures }
import ./tally { Discards, Tally }

const within_the_lines = [110, 117, 170, 190]

// Stops a scan as README.md says to, on a device that's gone dark.
pub fn stop(edit builder: Builder, max_overflows: Int) -> List<Frame> {
  var frames = List<Frame>(), overflows = 0
  while builder.holds_marker() {
    expect overflows < max_overflows
    frames.append(builder.push([overflow]))
    overflows += 1
  }

  frames + builder.finish()
}

test "the last marker is held until the clock passes its moved time" {
  var builder = lagging(5)
  expect builder.push(frame_records(within_the_lines)).is_empty() and builder.holds_marker()
  expect pictures(builder.push([overflow])) == ["whole, row 0: 110 117 - -, row 1: - 190 - 170"]
  expect not builder.holds_marker()
}

test "no marker is held unless the lag is positive" {
  var builder = lagging(each(0, -5))
  for word in frame_records(within_the_lines) + [overflow] {
    _ = builder.push([word])
    expect not builder.holds_marker()
  }
}

test "a scan can be stopped though its last marker is lost, or the scanner stops partway" {
  (records, is_held, lost) = each((7, false, 2), (4, true, 0))
  var builder = lagging(5)
  expect builder.push(frame_records(within_the_lines)[..records]).is_empty()
  expect builder.holds_marker() == is_held
  expect pictures(stop(edit builder, max_overflows: 1)) == ["flagged, row 0: 110 117 - -"]
  expect builder.tally()
    == Tally { received: 2 + lost, placed: 2, discarded: Discards { missing_marker: lost } }
}

test "any scan stops once the lag has passed, and loses nothing by it" (legs: List<Leg>, lag: Lag) {
  lag_ticks = each(lag, 0, 1, 20_000)
  version = each(legs, without_faults(legs))
  var builder = Builder(Scan { ..two_by_two, lag_ticks }), clock = 0, due = 0
  for session in play(2, 0, version).sessions {
    _ = builder.finish()
    _ = builder.push(session.records)
    clock = session.ended
    due = if session.markers.last() is some(last) { last.time + lag_ticks } else { 0 }
  }

  // This one waits for longer than any lag.
  var patient = copy builder
  expected = patient.push([overflow; 8]) + patient.finish()

  max_overflows = if due <= clock { 0 } else { due.ceil_div(16_384) - clock / 16_384 }
  expect pictures(stop(edit builder, max_overflows)) == pictures(expected)
  expect builder.tally() == patient.tally()
}
