// The small scan that many tests use. A line takes 40 ticks, and a turnaround takes 20.
import ./device { Timed, by_time, timed_end, timed_photon, timed_start }
import ./frame { Frame }
import ./photons { Builder }
import ./scan { Lag, Scan }

pub const small_scan = Scan {
  width: 4,
  height: 2,
  motion: :linear,
  is_bidirectional: true,
  min_line_ticks: 30,
  max_line_ticks: 50,
  max_turnaround_ticks: 30,
}

pub fn lagging(lag_ticks: Lag) -> Builder { Builder(Scan { ..small_scan, lag_ticks }) }

// Returns a row's start and end, in a frame that begins at `start`.
pub fn row_markers(row: Int, frame: Int = 0, start: Int = 100) -> List<Timed> {
  [timed_start(start + 60 * row, frame, row), timed_end(start + 60 * row + 40, frame, row)]
}

// The photon's delay is its time, so that a picture shows where it went.
pub fn photon_at(time: Int) -> u32 { timed_photon(time, delay: time).word }

// Returns one frame's markers among photons at these times, with no overflow records.
pub fn frame_records(photons: [Int], start: Int = 100) -> List<u32> {
  markers = row_markers(0, start: start) + row_markers(1, start: start)
  by_time(photons.map(time => Timed { time, word: photon_at(time) }) + markers)
}

// Returns each frame's flag, and its lines with the time of the photon in each pixel.
pub fn pictures(frames: [Frame]) -> List<Text> {
  frames.map(frame => {
    rows = frame.whole_lines().map(line => {
      times = line.pixels.map(pixel => if pixel.count == 0 { "-" } else { "{pixel.total_delay}" })
      "row {line.row}: {times.join(" ")}"
    })

    "{if frame.is_flagged() { "flagged" } else { "whole" }}, {rows.join(", ")}"
  })
}
