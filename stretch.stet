// The markers cut the stream into stretches. This decides whether a stretch is a line of the image,
// or else why its photons are discarded.
import ./history { position_of }
import ./line { Sweep }
import ./record { Edge, Marker, frame_counter_period, max_rows }
import ./scan { Scan }
import ./timebase { Time }

pub type DiscardReason = turnaround | missing_marker | bad_timing | outside_scan

// A stretch is `late` if it's a turnaround that took too long. Its photons are discarded too, and
// the row that follows it may belong to another pass.
pub type Verdict = draw(Sweep) | discard(DiscardReason) | late

// A marker, and its own time.
pub data TimedMarker { marker: Marker, time: Time }

// Returns when the mirror really got to the marker. With a negative lag, that can be before 0.
pub fn TimedMarker.moved_time(self, scan: Scan) -> Int { @time + scan.lag_ticks }

// Judges the stretch from one marker to the next. `from` is none at the start of the stream, and
// `has_slipped` says whether the clock slipped in a way that would spoil a line.
pub fn judge(scan: Scan, from: TimedMarker?, to: TimedMarker, has_slipped: Bool) -> Verdict {
  // **No turnaround.** A stretch is drawn exactly when it runs from the start of a row to the end
  // of the same row in the same frame, in a time that can be trusted.
  claim (result is :draw(_))
    == (from is some(start)
      and start.marker.edge == :start
      and to.marker.edge == :end
      and start.marker.frame == to.marker.frame
      and start.marker.row == to.marker.row < scan.height
      and scan.min_line_ticks <= to.time - start.time <= scan.max_line_ticks
      and not has_slipped)

  claim if result is :draw(sweep) {
    from is some(start)
      and sweep.start == start.time
      and sweep.start + sweep.duration == to.time
      and sweep.lag == scan.lag_ticks
      and sweep.row == to.marker.row
      and sweep.is_backward == (scan.is_bidirectional and sweep.row % 2 == 1)
  }

  // **The right reason.** No marker is called missing that a scanner wouldn't have sent, however
  // many rows it sweeps below the image, and none goes unreported.
  claim if from is some(last) {
    is_next = any rows in scan.height..=max_rows { sends_next(rows, last.marker, to.marker) }
    is_on_time =
      not 0 < to.marker.row < scan.height or to.time - last.time <= scan.max_turnaround_ticks
    (result == :discard(:missing_marker)) == not is_next
      and (result == :discard(:turnaround)) == (is_next and last.marker.edge == :end and is_on_time)
      and (result == :late) == (is_next and last.marker.edge == :end and not is_on_time)
      and (result == :discard(:outside_scan))
        == (is_next and last.marker.edge == :start and last.marker.row >= scan.height)
  }

  first = from else return :discard(reason_beyond(to.marker, expected: :start))
  spec fewest = max(scan.height, max(first.marker.row, to.marker.row) + 1)
  prove follows(scan, first.marker, to.marker) == sends_next(fewest, first.marker, to.marker)
  if not follows(scan, first.marker, to.marker) { return :discard(:missing_marker) }

  row = to.marker.row
  duration = to.time - first.time
  if first.marker.edge == :end {
    // The scanner may rest for as long as it likes outside the image, as it does between frames.
    is_late = 0 < row < scan.height and duration > scan.max_turnaround_ticks
    return if is_late { :late } else { :discard(:turnaround) }
  }

  if row >= scan.height { return :discard(:outside_scan) }
  if has_slipped or not scan.min_line_ticks <= duration <= scan.max_line_ticks {
    return :discard(:bad_timing)
  }

  is_backward = scan.is_backward(row)
  :draw(Sweep { row, start: first.time, duration, is_backward, lag: scan.lag_ticks })
}

// Judges the stretch from the last marker, if there was one, to the end of the stream.
pub fn judge_last(from: TimedMarker?) -> DiscardReason {
  last = from else return :outside_scan
  reason_beyond(last.marker, expected: :end)
}

// A stream should begin with a line's start and finish with a line's end. Otherwise it cuts a line.
fn reason_beyond(outermost: Marker, expected: Edge) -> DiscardReason {
  if outermost.edge == expected { :outside_scan } else { :missing_marker }
}

// Returns whether the scanner would send one marker straight after the other.
pub fn follows(scan: Scan, before: Marker, after: Marker) -> Bool {
  if before.edge == :start { return after == Marker { ..before, edge: :end } }

  is_next_row = after.frame == before.frame and after.row == before.row + 1
  is_next_frame = before.row >= scan.height - 1
    and after.frame == (before.frame + 1) % frame_counter_period
    and after.row == 0

  after.edge == :start and (is_next_row or is_next_frame)
}

// Whether a scanner that sweeps this many rows sends one marker straight after the other.
spec fn sends_next(rows: Int, before: Marker, after: Marker) -> Bool {
  next = position_of(before) + 1
  before.row < rows
    and if next < 2 * rows {
      after.frame == before.frame and position_of(after) == next
    } else {
      after.frame == (before.frame + 1) % 16 and position_of(after) == 0
    }
}
