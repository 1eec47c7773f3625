// Gathers lines into frames.
import ./binning { bin_lines, cover_rows, hold_blocks, span_lines }
import ./history { SeenMarker, ends_intact, position_of }
import ./line { Line }
import ./record { FrameCounter, Marker }
import ./scan { Scan, Side }
import ./timebase { Time }

// One pass over the sample. It's a handle, so that a caller can't clear its flag.
pub type Frame {
  // The settings that it was built with.
  pub readonly scan: Scan,
  // Its size in pixels, which is the scan's unless it's been binned.
  pub readonly width: Side,
  pub readonly height: Side,
  // Whether it was binned from a flagged frame. It may then have every row, but not all of each.
  pub readonly inherits_flag: Bool = false,
  // Only whole lines are stored, so a stream of stray markers can't fill memory with blank images.
  pub readonly lines: List<Line> = [],
  counter: FrameCounter,
  start_time: Time,
  // The `position` of the latest marker.
  reached: Int,
}
  claim every line in @lines {
    line.pixels.size == @width and line.row < @height and 2 * line.row < @reached
  }
  // Each line is at least one row below the one before.
  claim every i in 0..@lines.size {
    every j in i..@lines.size { @lines[j].row - @lines[i].row >= j - i }
  }
  claim @width <= @scan.width and @height <= @scan.height
  claim if @inherits_flag { @is_binned() }

pub spec fn Frame.photon_count(self) -> Int { @lines.sum(line => line.photon_count()) }

// Whether two markers are a line's own start and end, with this frame's counter.
spec fn Frame.is_between(self, line: Line, start: SeenMarker, end: SeenMarker) -> Bool {
  start.marker == Marker { edge: :start, frame: @scanner_counter(), row: line.row }
    and end.marker == Marker { edge: :end, frame: @scanner_counter(), row: line.row }
    and start.time == line.start_time
    and end.time == line.end_time
    and end.ends_line
}

// Whether the frame is as it was scanned, and each line runs from one of the markers to the next.
pub spec fn Frame.comes_from(self, markers: [SeenMarker]) -> Bool {
  not @is_binned() and every line in @lines {
    any at in 1..markers.size { @is_between(line, markers[at - 1], markers[at]) }
  }
}

// Whether the lines begin and end at these markers, two for each in turn.
pub spec fn Frame.is_made_of(self, markers: [SeenMarker]) -> Bool {
  markers.size == 2 * @lines.size
    and every row, line in @lines { @is_between(line, markers[2 * row], markers[2 * row + 1]) }
}

// Returns the lines that arrived whole, from top to bottom. Only a flagged frame lacks any. A
// binned line is the sum of those that its rows had.
export fn Frame.whole_lines(self) -> [Line] { @lines }

// Returns whether a row of the scan is missing, because one of its markers was lost or its timing
// was bad.
export fn Frame.is_flagged(self) -> Bool {
  // **Flagged.**
  claim result == not @is_whole()

  proof @first_rows_come_first(@height)

  @inherits_flag or @lines.size < @height
}

// Whether it has every row, as did any frame that it was binned from.
pub spec fn Frame.is_whole(self) -> Bool { @has_first_rows(@height) and not @inherits_flag }

pub spec fn Frame.has_first_rows(self, count: Int) -> Bool {
  every row in 0..count {
    any line in @lines { line.row == row }
  }
}

proof fn Frame.first_rows_come_first(self, count: Int) {
  claim if @has_first_rows(count) {
    count <= @lines.size and every row in 0..count { @lines[row].row == row }
  }

  if count > 0 { @first_rows_come_first(count - 1) }
}

// Returns the scanner's own count of frames, which wraps at 16. It skips a frame that lost all of
// its markers.
export fn Frame.scanner_counter(self) -> FrameCounter { @counter }

// Returns the time of the frame's first marker, in laser pulses since the device's clock started.
export fn Frame.first_marker_time(self) -> Time { @start_time }

// Returns a new frame, in which each block of `factor` by `factor` pixels is one pixel.
export fn Frame.binned(self, factor: Int) -> Frame {
  require factor >= 1, "a binning factor must be at least 1"
  require @width % factor == 0 and @height % factor == 0,
    "a binning factor must divide both the width and the height"

  claim result.width * factor == @width and result.height * factor == @height
  claim result.counter == @counter and result.start_time == @start_time
  claim if factor == 1 { identical(result, self) } else { result.is_binned() }

  // **Right block.**
  claim if factor > 1 {
    hold_blocks(result.lines, @lines, factor)
      and cover_rows(result.lines, @lines, factor)
      and span_lines(result.lines, @lines, factor)
  }

  // **Counted once.** Even a flagged frame loses no photon.
  claim result.photon_count() == @photon_count()

  // **Flagged.**
  claim result.is_flagged() == @is_flagged()

  if factor == 1 { return self }

  (width, height) = (@width / factor, @height / factor)
  lines = bin_lines(@lines, width, factor)
  binned = Frame { ..self, width, height, inherits_flag: @is_flagged(), lines }

  // An unflagged frame has the top row of every block, so it fills every binned row.
  prove if not @is_flagged() { binned.has_first_rows(height) } by {
    prove every row in 0..height { @lines[row * factor].row / factor == row }
  }

  binned
}

// Returns whether it's been binned by more than 1.
pub fn Frame.is_binned(self) -> Bool { @width != @scan.width or @height != @scan.height }

// Holds the frame that's being scanned.
pub type Framer {
  pub readonly scan: Scan,
  open: Frame? = none,
  // Every marker since the stream began.
  pub readonly markers: ProofOnly<List<SeenMarker>> = proof_only([]),
}
  claim if @open is some(frame) { identical(frame.scan, @scan) }
  // A frame is open for as long as it has markers to come.
  claim (@open is not none)
    == (@markers.last() is some(last) and position_of(last.marker) < 2 * @scan.height - 1)
  claim if @open is some(frame) { frame.keeps_up_with(@markers) }

// Whether the frame has come as far as the last marker, and has every line so far just if it has
// lost no marker.
spec fn Frame.keeps_up_with(self, markers: [SeenMarker]) -> Bool {
  first = markers.size - 1 - @reached
  markers.last() is some(last)
    and last.marker.frame == @counter
    and position_of(last.marker) == @reached
    and @comes_from(markers)
    and 2 * @lines.size <= @reached + 1
    and (2 * @lines.size >= @reached) == ends_intact(markers, @reached + 1)
    and if 2 * @lines.size >= @reached { @is_made_of(markers[first..first + 2 * @lines.size]) }
}

pub fn Framer.new(scan: Scan) -> Framer { Framer { scan } }

pub spec fn Framer.photon_count(self) -> Int {
  if @open is some(frame) { frame.photon_count() } else { 0 }
}

pub spec fn photons_in(frames: [Frame]) -> Int { frames.sum(frame => frame.photon_count()) }

pub spec fn Framer.lines(self) -> [Line] {
  if @open is some(frame) { frame.lines } else { [] }
}

pub spec fn lines_in(frames: [Frame]) -> [Line] { frames.flat_map(frame => frame.whole_lines()) }

// Takes the next marker, with the line that it ends if that's whole. It's late if it ends a
// turnaround that was too long. Adds any frames that are over to `finished`.
pub fn Framer.mark(
  edit self,
  marker: Marker,
  time: Time,
  is_late: Bool,
  take whole: Line?,
  edit finished: List<Frame>,
) {
  proved require if is_late { marker.edge == :start and marker.row > 0 }
  proved require if whole is some(line) {
    marker.edge == :end
      and line.row == marker.row < @scan.height
      and line.pixels.size == @scan.width
  }

  proved require if whole is some(line) {
    @markers.last() is some(last)
      and last.marker == Marker { ..marker, edge: :start }
      and line.start_time == last.time
      and line.end_time == time
  }

  claim identical(@scan, old @scan)

  // **Counted once.**
  claim photons_in(finished) + @photon_count()
    == old (photons_in(finished) + @photon_count())
      + if (old whole) is some(line) { line.photon_count() } else { 0 }

  // No line is lost, changed or made up.
  claim identical(
    lines_in(finished) + @lines(),
    old (lines_in(finished) + @lines()) + if (old whole) is some(line) { [line] } else { [] },
  )

  spec seen = SeenMarker { marker, time, ends_line: (old whole) is not none, is_late }

  claim @markers == old @markers + [seen]

  // **Flagged.**
  claim if old all_come_from(finished, @markers) { all_come_from(finished, @markers) }
  claim if ends_intact(@markers, 2 * @scan.height) {
    finished.last() is some(frame)
      and frame.is_made_of(@markers[@markers.size - 2 * @scan.height..])
      and identical(unflagged(finished), old unflagged(finished) + [frame])
  } else {
    identical(unflagged(finished), old unflagged(finished))
  }

  // Once the scanner has left the image, any later row belongs to another pass. A late row may too.
  is_below = marker.row >= @scan.height
  if @open is some(frame) and (is_below or is_late or not frame.continues_with(marker)) {
    close(edit @open, edit finished)
  }

  @markers = proof_only(@markers + [seen])
  if is_below { return }

  var frame = @open.take() else Frame {
    scan: @scan,
    width: @scan.width,
    height: @scan.height,
    counter: marker.frame,
    start_time: time,
    reached: 0,
  }

  frame.reached = position(marker)
  if take whole is some(line) { frame.lines.push(line) }
  if marker.edge == :end and marker.row == @scan.height - 1 {
    finished.push(frame)
  } else {
    @open = frame
  }
}

// Adds the open frame, if there is one, to `finished`, as no marker will follow.
pub fn Framer.end_stream(edit self, edit finished: List<Frame>) {
  claim identical(@scan, old @scan) and @photon_count() == 0
  claim photons_in(finished) == old (photons_in(finished) + @photon_count())
  claim identical(lines_in(finished), old (lines_in(finished) + @lines())) and @lines().is_empty()
  claim @markers.is_empty()

  // **Flagged.**
  claim if old all_come_from(finished, @markers) { all_come_from(finished, old @markers) }
  claim identical(unflagged(finished), old unflagged(finished))

  close(edit @open, edit finished)
  @markers = proof_only([])
}

fn close(edit open: Frame?, edit finished: List<Frame>) {
  if open.take() is some(frame) { finished.push(frame) }
}

pub spec fn all_come_from(frames: [Frame], markers: [SeenMarker]) -> Bool {
  every frame in frames { frame.comes_from(markers) }
}

pub spec fn unflagged(frames: [Frame]) -> [Frame] { frames.filter(frame => not frame.is_flagged()) }

pub spec fn are_made_of(frames: [Frame], markers: [List<SeenMarker>]) -> Bool {
  frames.size == markers.size and every at, frame in frames { frame.is_made_of(markers[at]) }
}

// A marker that goes back begins a new frame even if the counter is the same, as it is when a scan
// is restarted.
fn Frame.continues_with(self, marker: Marker) -> Bool {
  marker.frame == @counter and position(marker) > @reached
}

// Returns how many markers come before this one in a whole frame.
fn position(marker: Marker) -> Int { 2 * marker.row + Int(marker.edge == :end) }
