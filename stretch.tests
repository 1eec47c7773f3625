import ./record { FrameCounter, Row }
import ./small_scan { small_scan }

const three_rows = Scan { ..small_scan, height: 3, max_turnaround_ticks: 45 }

fn start(frame: FrameCounter, row: Row) -> Marker { Marker { edge: :start, frame, row } }
fn end(frame: FrameCounter, row: Row) -> Marker { Marker { edge: :end, frame, row } }

fn between(from: Marker, to: Marker, ticks: Time = 40, has_slipped: Bool = false) -> Verdict {
  first = TimedMarker { marker: from, time: 100 }
  judge(three_rows, first, TimedMarker { marker: to, time: 100 + ticks }, has_slipped)
}

test "a row's start and end make a line, and an odd row runs backward" {
  row = each(0..3)
  expect between(start(0, row), end(0, row))
    == :draw(Sweep { row, start: 100, duration: 40, is_backward: row == 1 })
}

test "the mirror turns around between rows and between frames" {
  expect between(end(0, 0), start(0, 1)) == :discard(:turnaround)
  expect between(end(0, 2), start(1, 0)) == :discard(:turnaround)
  expect between(end(15, 2), start(0, 0)) == :discard(:turnaround)
}

test "the mirror turns around beside a row below the image" {
  expect between(end(0, 2), start(0, 3)) == :discard(:turnaround)
  expect between(end(0, 3), start(0, 4)) == :discard(:turnaround)
  expect between(end(0, each(3, 4095)), start(1, 0)) == :discard(:turnaround)
}

test "a turnaround has a time limit between two rows of the image, and nowhere else" {
  row = each(0, 1)
  expect between(end(0, row), start(0, row + 1), each(0, 45)) == :discard(:turnaround)
  expect between(end(0, row), start(0, row + 1), 46) == :late
  expect between(end(0, 2), each(start(1, 0), start(0, 3)), 1 << 40) == :discard(:turnaround)
}

test "two markers that a scanner wouldn't send in turn have lost one in between" {
  (from, to) = each(
    (start(0, 0), start(0, 1)),
    (end(0, 0), end(0, 1)),
    (start(0, 0), end(0, 1)),
    (start(0, 0), end(1, 0)),
    (end(0, 0), start(0, 2)),
    (end(0, 0), start(1, 1)),
    (end(0, 1), start(1, 0)),
    (end(0, 2), start(2, 0)),
  )

  expect between(from, to) == :discard(:missing_marker)
}

test "a line's time has to be within the limits, with no slip of the clock" {
  expect between(start(0, 0), end(0, 0), each(30, 50)) is :draw(_)
  expect between(start(0, 0), end(0, 0), each(0, 29, 51)) == :discard(:bad_timing)
  expect between(start(0, 0), end(0, 0), has_slipped: true) == :discard(:bad_timing)
}

test "a row below the image is outside the scan" {
  expect between(start(0, 3), end(0, 3)) == :discard(:outside_scan)
}

test "the stream's two ends are outside the scan, unless they cut a line" {
  at_start = TimedMarker { marker: start(0, 1), time: 9 }
  at_end = TimedMarker { marker: end(0, 1), time: 9 }
  expect judge(three_rows, none, at_start, false) == :discard(:outside_scan)
  expect judge(three_rows, none, at_end, false) == :discard(:missing_marker)
  expect judge_last(at_start) == :missing_marker
  expect judge_last(at_end) == :outside_scan and judge_last(none) == :outside_scan
}
