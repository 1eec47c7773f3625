// The frames that callers read. framer.stet assembles them.
import ./binning { bin_lines, cover_rows, hold_blocks, span_lines }
import ./line { Line }
import ./record { FrameCounter }
import ./scan { Scan, Side }
import ./timebase { Time }

// One pass over the sample. It's a handle, so that a caller can't clear its flag.
pub type Frame {
  // The settings that it was built with.
  pub readonly scan: Scan,
  // Its size in pixels, which is the scan's unless it's been binned.
  pub readonly width: Side,
  pub readonly height: Side,
  // Whether it was binned from a flagged frame. It may then have every row, but not all of each.
  pub readonly inherits_flag: Bool = false,
  // Only whole lines are stored, so a stream of stray markers can't fill memory with blank images.
  pub readonly lines: List<Line> = [],
  counter: FrameCounter,
  start_time: Time,
}
  claim every line in @lines { line.pixels.size == @width and line.row < @height }
  // Each line is at least one row below the one before.
  claim every i in 0..@lines.size {
    every j in i..@lines.size { @lines[j].row - @lines[i].row >= j - i }
  }
  claim @width <= @scan.width and @height <= @scan.height
  claim if @inherits_flag { @is_binned() }

pub spec fn Frame.photon_count(self) -> Int { @lines.sum(line => line.photon_count()) }

// Returns a frame that has no lines yet.
pub fn Frame.new(scan: Scan, counter: FrameCounter, start_time: Time) -> Frame {
  Frame { scan, width: scan.width, height: scan.height, counter, start_time }
}

// Adds a line below the others.
pub fn Frame.add_line(edit self, take line: Line) {
  proved require line.pixels.size == @width and line.row < @height
  proved require every above in @lines { above.row < line.row }

  @lines.push(line)
}

// Returns the lines that arrived whole, from top to bottom. Only a flagged frame lacks any. A
// binned line is the sum of those that its rows had.
export fn Frame.whole_lines(self) -> [Line] { @lines }

// Returns whether a row of the scan is missing, because one of its markers was lost or its timing
// was bad.
export fn Frame.is_flagged(self) -> Bool {
  // **Flagged.**
  claim result == not @is_whole()

  proof @first_rows_come_first(@height)

  @inherits_flag or @lines.size < @height
}

// Whether it has every row, as did any frame that it was binned from.
pub spec fn Frame.is_whole(self) -> Bool { @has_first_rows(@height) and not @inherits_flag }

pub spec fn Frame.has_first_rows(self, count: Int) -> Bool {
  every row in 0..count {
    any line in @lines { line.row == row }
  }
}

proof fn Frame.first_rows_come_first(self, count: Int) {
  claim if @has_first_rows(count) {
    count <= @lines.size and every row in 0..count { @lines[row].row == row }
  }

  if count > 0 { @first_rows_come_first(count - 1) }
}

// Returns the scanner's own count of frames, which wraps at 16. It skips a frame that lost all of
// its markers.
export fn Frame.scanner_counter(self) -> FrameCounter { @counter }

// Returns the time of the frame's first marker, in laser pulses since the device's clock started.
export fn Frame.first_marker_time(self) -> Time { @start_time }

// Returns a new frame, in which each block of `factor` by `factor` pixels is one pixel.
export fn Frame.binned(self, factor: Int) -> Frame {
  require factor >= 1, "a binning factor must be at least 1"
  require @width % factor == 0 and @height % factor == 0,
    "a binning factor must divide both the width and the height"

  claim result.width * factor == @width and result.height * factor == @height
  claim result.counter == @counter and result.start_time == @start_time
  claim if factor == 1 { identical(result, self) } else { result.is_binned() }

  // **Right block.**
  claim if factor > 1 {
    hold_blocks(result.lines, @lines, factor)
      and cover_rows(result.lines, @lines, factor)
      and span_lines(result.lines, @lines, factor)
  }

  // **Counted once.** Even a flagged frame loses no photon.
  claim result.photon_count() == @photon_count()

  // **Flagged.**
  claim result.is_flagged() == @is_flagged()

  if factor == 1 { return self }

  (width, height) = (@width / factor, @height / factor)
  lines = bin_lines(@lines, width, factor)
  binned = Frame { ..self, width, height, inherits_flag: @is_flagged(), lines }

  // An unflagged frame has the top row of every block, so it fills every binned row.
  prove if not @is_flagged() { binned.has_first_rows(height) } by {
    prove every row in 0..height { @lines[row * factor].row / factor == row }
  }

  binned
}

// Returns whether it's been binned by more than 1.
pub fn Frame.is_binned(self) -> Bool { @width != @scan.width or @height != @scan.height }
