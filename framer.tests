import ./device { two_by_two }
import ./pixel { Pixel }
import ./record { FrameCounter, Row }

// Sends both markers of each row to a framer that's two rows high, and returns the finished frames.
fn frames_of(rows: [(FrameCounter, Row)]) -> List<Frame> {
  var framer = Framer(Scan { ..two_by_two, width: 1 }), finished = List<Frame>()
  for index, (frame, row) in rows {
    time = 100 * index
    line = Line { row, start_time: time, end_time: time + 50, pixels: [Pixel(0, 0.0, 0)] }
    whole = if row < 2 { some(line) } else { none }
    framer.mark(Marker { edge: :start, frame, row }, time, is_late: false, none, edit finished)
    framer.mark(Marker { edge: :end, frame, row }, time + 50, is_late: false, whole, edit finished)
  }

  finished
}

fn flags(rows: [(FrameCounter, Row)]) -> List<Bool> {
  frames_of(rows).map(frame => frame.is_flagged())
}

test "a frame is finished as soon as its last line ends" {
  expect frames_of([(7, 0)]).is_empty()

  frames = frames_of([(7, 0), (7, 1), (8, 0), (8, 1)])
  expect frames.map(frame => (frame.scanner_counter(), frame.first_marker_time()))
    == [(7, 0), (8, 200)]
  expect frames[0].whole_lines().map(line => line.row) == [0, 1] and not frames[0].is_flagged()
}

test "a frame that lacks a row is flagged, and the next one isn't" {
  expect flags([(0, 0), (1, 0), (1, 1)]) == [true, false]
  expect flags([(0, 1), (1, 0), (1, 1)]) == [true, false]
}

test "the halves of two frames aren't joined, whatever their counters" {
  (top, gap) = (each(0..16), each(1..16))
  expect flags([(top, 0), ((top + gap) % 16, 1)]) == [true, true]
}

test "a scan that's restarted begins a new frame" {
  expect flags([(0, 0), (0, 0), (0, 1)]) == [true, false]
}

test "a row below the image belongs to no frame" {
  expect flags([(0, 0), (0, 1), (0, 2), (1, 0), (1, 1)]) == [false, false]
}

test "the halves of two frames aren't joined across a row below the image" {
  // The marker after it goes back, as when a scan is restarted, or its counter shows another frame.
  expect flags([(0, 0), (each(0, 1), 2), (0, 1)]) == [true, true]
}
