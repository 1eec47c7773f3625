// Describes how the microscope scans.
import ./record { Row, max_rows }

// A number of rows or columns. A marker can name 4,096 rows, and columns have the same limit.
pub type Side = Int where 1 <= it <= max_rows

// The time from a line's start marker to its end marker. The limit is 53 s with an 80 MHz laser,
// and keeps the arithmetic of placing photons exact.
pub type LineTicks = Int where 1 <= it <= 1 << 32

// The time from a line's end marker to the next line's start marker.
pub type TurnaroundTicks = Int where it >= 1

pub const max_lag = 100_000

// How many ticks the mirror runs behind its markers. It's negative if the mirror runs ahead.
pub type Lag = Int where -max_lag <= it <= max_lag

// The part of the mirror's whole swing, by distance, that lies between a line's two markers.
pub type Fill = F64 where 0.01 <= it < 1.0

// How the mirror moves along a line: at one speed, or on a sine wave as a resonant mirror does.
pub type Motion = linear | sine(Fill)

pub data Scan {
  width: Side,
  height: Side,
  motion: Motion,
  // Whether the odd rows are swept from right to left.
  is_bidirectional: Bool,
  // A line that takes less time than this is discarded.
  min_line_ticks: LineTicks,
  // A line that takes more time than this is discarded, so no photon is stored for longer.
  max_line_ticks: LineTicks,
  // A longer turnaround between two rows of the image ends the frame, which is flagged, since lost
  // markers could have hidden the beginning of another pass in it.
  max_turnaround_ticks: TurnaroundTicks,
  // A marker's *moved time* is its own time plus this. Photons are placed by the moved times.
  lag_ticks: Lag = 0,
} where min_line_ticks <= max_line_ticks

pub fn Scan.is_backward(self, row: Row) -> Bool { @is_bidirectional and row % 2 == 1 }
