// Gathers lines into frames.
import ./frame { Frame }
import ./history { SeenMarker, ends_intact, position_of }
import ./line { Line }
import ./record { Marker }
import ./scan { Scan }
import ./timebase { Time }

// A frame that has markers to come, and the `position` of its latest.
type OpenFrame { frame: Frame, reached: Int }
  claim every line in @frame.lines { 2 * line.row < @reached }

// Holds the frame that's being scanned.
pub type Framer {
  pub readonly scan: Scan,
  open: OpenFrame? = none,
  // Every marker since the stream began.
  pub readonly markers: ProofOnly<List<SeenMarker>> = proof_only([]),
}
  claim if @open is some(open) { identical(open.frame.scan, @scan) }
  // A frame is open for as long as it has markers to come.
  claim (@open is not none)
    == (@markers.last() is some(last) and position_of(last.marker) < 2 * @scan.height - 1)
  claim if @open is some(open) { open.keeps_up_with(@markers) }

pub fn Framer.new(scan: Scan) -> Framer { Framer { scan } }

// Takes the next marker, with the line that it ends if that's whole. It's late if it ends a
// turnaround that was too long. Adds any frames that are over to `finished`.
pub fn Framer.mark(
  edit self,
  marker: Marker,
  time: Time,
  is_late: Bool,
  take whole: Line?,
  edit finished: List<Frame>,
) {
  proved require if is_late { marker.edge == :start and marker.row > 0 }
  proved require if whole is some(line) {
    marker.edge == :end
      and line.row == marker.row < @scan.height
      and line.pixels.size == @scan.width
  }

  proved require if whole is some(line) {
    @markers.last() is some(last)
      and last.marker == Marker { ..marker, edge: :start }
      and line.start_time == last.time
      and line.end_time == time
  }

  claim identical(@scan, old @scan)

  // **Counted once.**
  claim photons_in(finished) + @photon_count()
    == old (photons_in(finished) + @photon_count())
      + if (old whole) is some(line) { line.photon_count() } else { 0 }

  // No line is lost, changed or made up.
  claim identical(
    lines_in(finished) + @lines(),
    old (lines_in(finished) + @lines()) + if (old whole) is some(line) { [line] } else { [] },
  )

  spec seen = SeenMarker { marker, time, ends_line: (old whole) is not none, is_late }

  claim @markers == old @markers + [seen]

  // **Flagged.**
  claim if old all_come_from(finished, @markers) { all_come_from(finished, @markers) }
  claim if ends_intact(@markers, 2 * @scan.height) {
    finished.last() is some(frame)
      and is_made_of(frame, @markers[@markers.size - 2 * @scan.height..])
      and identical(unflagged(finished), old unflagged(finished) + [frame])
  } else {
    identical(unflagged(finished), old unflagged(finished))
  }

  // Once the scanner has left the image, any later row belongs to another pass. A late row may too.
  is_below = marker.row >= @scan.height
  if @open is some(open) and (is_below or is_late or not open.continues_with(marker)) {
    close(edit @open, edit finished)
  }

  @markers = proof_only(@markers + [seen])
  if is_below { return }

  var frame = match @open.take() {
    some(open) => open.frame
    none => Frame(@scan, marker.frame, time)
  }

  if take whole is some(line) { frame.add_line(line) }
  if marker.edge == :end and marker.row == @scan.height - 1 {
    finished.push(frame)
  } else {
    @open = OpenFrame { frame, reached: position(marker) }
  }
}

// Adds the open frame, if there is one, to `finished`, as no marker will follow.
pub fn Framer.end_stream(edit self, edit finished: List<Frame>) {
  claim identical(@scan, old @scan) and @photon_count() == 0
  claim photons_in(finished) == old (photons_in(finished) + @photon_count())
  claim identical(lines_in(finished), old (lines_in(finished) + @lines())) and @lines().is_empty()
  claim @markers.is_empty()

  // **Flagged.**
  claim if old all_come_from(finished, @markers) { all_come_from(finished, old @markers) }
  claim identical(unflagged(finished), old unflagged(finished))

  close(edit @open, edit finished)
  @markers = proof_only([])
}

fn close(edit open: OpenFrame?, edit finished: List<Frame>) {
  if open.take() is some(last) { finished.push(last.frame) }
}

// A marker that goes back begins a new frame even if the counter is the same, as it is when a scan
// is restarted.
fn OpenFrame.continues_with(self, marker: Marker) -> Bool {
  marker.frame == @frame.scanner_counter() and position(marker) > @reached
}

// Returns how many markers come before this one in a whole frame.
fn position(marker: Marker) -> Int { 2 * marker.row + Int(marker.edge == :end) }

// The rest of this file defines the terms that the framer's and the builder's claims use.

pub spec fn Framer.photon_count(self) -> Int {
  if @open is some(open) { open.frame.photon_count() } else { 0 }
}

pub spec fn Framer.lines(self) -> [Line] {
  if @open is some(open) { open.frame.lines } else { [] }
}

pub spec fn photons_in(frames: [Frame]) -> Int { frames.sum(frame => frame.photon_count()) }

pub spec fn lines_in(frames: [Frame]) -> [Line] { frames.flat_map(frame => frame.whole_lines()) }

pub spec fn unflagged(frames: [Frame]) -> [Frame] { frames.filter(frame => not frame.is_flagged()) }

// Whether two markers are a line's own start and end, with its frame's counter.
spec fn is_between(frame: Frame, line: Line, start: SeenMarker, end: SeenMarker) -> Bool {
  start.marker == Marker { edge: :start, frame: frame.scanner_counter(), row: line.row }
    and end.marker == Marker { edge: :end, frame: frame.scanner_counter(), row: line.row }
    and start.time == line.start_time
    and end.time == line.end_time
    and end.ends_line
}

// Whether the frame is as it was scanned, and each line runs from one of the markers to the next.
spec fn comes_from(frame: Frame, markers: [SeenMarker]) -> Bool {
  not frame.is_binned() and every line in frame.lines {
    any at in 1..markers.size { is_between(frame, line, markers[at - 1], markers[at]) }
  }
}

pub spec fn all_come_from(frames: [Frame], markers: [SeenMarker]) -> Bool {
  every frame in frames { comes_from(frame, markers) }
}

// Whether the frame's lines begin and end at these markers, two for each in turn.
spec fn is_made_of(frame: Frame, markers: [SeenMarker]) -> Bool {
  markers.size == 2 * frame.lines.size and every row, line in frame.lines {
    is_between(frame, line, markers[2 * row], markers[2 * row + 1])
  }
}

pub spec fn are_made_of(frames: [Frame], markers: [List<SeenMarker>]) -> Bool {
  frames.size == markers.size and every at, frame in frames { is_made_of(frame, markers[at]) }
}

// Whether the frame has come as far as the last marker, and has every line so far just if it has
// lost no marker.
spec fn OpenFrame.keeps_up_with(self, markers: [SeenMarker]) -> Bool {
  (first, used) = (markers.size - 1 - @reached, 2 * @frame.lines.size)
  markers.last() is some(last)
    and last.marker.frame == @frame.scanner_counter()
    and position_of(last.marker) == @reached
    and comes_from(@frame, markers)
    and used <= @reached + 1
    and (used >= @reached) == ends_intact(markers, @reached + 1)
    and if used >= @reached { is_made_of(@frame, markers[first..first + used]) }
}
