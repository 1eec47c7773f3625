// Gathers lines into frames.
import ./line { Line }
import ./record { FrameCounter, Marker }
import ./scan { Side }
import ./timebase { Time }

// One pass over the sample. It's a handle, so that a caller can't clear its flag.
pub type Frame {
  pub readonly width: Side,
  pub readonly height: Side,
  // Only whole lines are stored, so a stream of stray markers can't fill memory with blank images.
  pub readonly lines: List<Line> = [],
  counter: FrameCounter,
  start_time: Time,
  // The `position` of the latest marker.
  reached: Int,
}
  claim every line in @lines {
    line.pixels.size == @width and line.row < @height and 2 * line.row < @reached
  }
  // Each line is at least one row below the one before.
  claim every i in 0..@lines.size {
    every j in i..@lines.size { @lines[j].row - @lines[i].row >= j - i }
  }

pub spec fn Frame.photon_count(self) -> Int { @lines.sum(line => line.photon_count()) }

// Returns the lines that arrived whole, from top to bottom. Only a flagged frame lacks any.
export fn Frame.whole_lines(self) -> [Line] { @lines }

// Returns whether a row is missing, because one of its markers was lost or its timing was bad.
export fn Frame.is_flagged(self) -> Bool {
  // **Flagged.**
  claim result == not @has_first_rows(@height)

  proof @first_rows_come_first(@height)

  @lines.size < @height
}

pub spec fn Frame.has_first_rows(self, count: Int) -> Bool {
  every row in 0..count {
    any line in @lines { line.row == row }
  }
}

proof fn Frame.first_rows_come_first(self, count: Int) {
  claim if @has_first_rows(count) {
    count <= @lines.size and every row in 0..count { @lines[row].row == row }
  }

  if count > 0 { @first_rows_come_first(count - 1) }
}

// Returns the scanner's own count of frames, which wraps at 16. It skips a frame that lost all of
// its markers.
export fn Frame.scanner_counter(self) -> FrameCounter { @counter }

// Returns the time of the frame's first marker, in laser pulses since the device's clock started.
export fn Frame.first_marker_time(self) -> Time { @start_time }

// Holds the frame that's being scanned.
pub type Framer { pub readonly width: Side, pub readonly height: Side, open: Frame? = none }
  claim if @open is some(frame) { frame.width == @width and frame.height == @height }

pub fn Framer.new(width: Side, height: Side) -> Framer { Framer { width, height } }

pub spec fn Framer.photon_count(self) -> Int {
  if @open is some(frame) { frame.photon_count() } else { 0 }
}

pub spec fn photons_in(frames: [Frame]) -> Int { frames.sum(frame => frame.photon_count()) }

pub spec fn Framer.lines(self) -> [Line] {
  if @open is some(frame) { frame.lines } else { [] }
}

pub spec fn lines_in(frames: [Frame]) -> [Line] { frames.flat_map(frame => frame.lines) }

// Takes the next marker, with the line that it ends if that's whole. Adds any frames that are over
// to `finished`.
pub fn Framer.mark(
  edit self,
  marker: Marker,
  time: Time,
  take whole: Line?,
  edit finished: List<Frame>,
) {
  proved require if whole is some(line) {
    marker.edge == :end and line.row == marker.row < @height and line.pixels.size == @width
  }

  claim @width == old @width and @height == old @height

  // **Counted once.**
  claim photons_in(finished) + @photon_count()
    == old (photons_in(finished) + @photon_count())
      + if (old whole) is some(line) { line.photon_count() } else { 0 }

  // No line is lost, changed or made up.
  claim identical(
    lines_in(finished) + @lines(),
    old (lines_in(finished) + @lines()) + if (old whole) is some(line) { [line] } else { [] },
  )

  // The scanner has left the image, so any later row belongs to another pass.
  if marker.row >= @height { return @close(edit finished) }
  if @open is some(frame) and not frame.continues_with(marker) { @close(edit finished) }

  var frame = @open.take() else Frame {
    width: @width,
    height: @height,
    counter: marker.frame,
    start_time: time,
    reached: 0,
  }

  frame.reached = position(marker)
  if take whole is some(line) { frame.lines.push(line) }
  if marker.edge == :end and marker.row == @height - 1 {
    finished.push(frame)
  } else {
    @open = frame
  }
}

// Adds the open frame, if there is one, to `finished`.
pub fn Framer.close(edit self, edit finished: List<Frame>) {
  claim @width == old @width and @height == old @height and @photon_count() == 0
  claim photons_in(finished) == old (photons_in(finished) + @photon_count())
  claim identical(lines_in(finished), old (lines_in(finished) + @lines())) and @lines().is_empty()

  if @open.take() is some(frame) { finished.push(frame) }
}

// A marker that goes back begins a new frame even if the counter is the same, as it is when a scan
// is restarted.
fn Frame.continues_with(self, marker: Marker) -> Bool {
  marker.frame == @counter and position(marker) > @reached
}

// Returns how many markers come before this one in a whole frame.
fn position(marker: Marker) -> Int { 2 * marker.row + Int(marker.edge == :end) }
