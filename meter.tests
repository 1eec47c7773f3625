import ./device {
  Timed, by_time, line_end, line_start, overflow, photon, timed_end, timed_photon, timed_start,
}
import ./photons { Builder }
import ./scan { Motion }

const two_way = Scan {
  width: 128,
  height: 4,
  motion: :linear,
  is_bidirectional: true,
  min_line_ticks: 1,
  max_line_ticks: 10_000,
  max_turnaround_ticks: 20_000,
}

// Whether a pulse gives a photon, at a place from 0 to 1 along a row.
fn bars(x: F64, _row: Int) -> Bool { 0.04 < x < 0.1 or 0.31 < x < 0.33 or 0.6 < x < 0.77 }

// Scans a frame with a mirror that really lags by `lag`. Each row has an overflow period to itself.
fn scanned(scan: Scan, lag: Int, is_lit: fn(F64, Int) -> Bool, ticks: Int = 1600) -> Frame {
  // The overflows are listed first, since each comes before any other record of its tick.
  var records =
    List.filled_by(scan.height + 16, at => Timed { time: 16_384 * (at + 1), word: overflow })
  for row in 0..scan.height {
    start = 16_384 * (row + 8) + 100
    records += [timed_start(start, 0, row), timed_end(start + ticks, 0, row)]
    for tick in 0..ticks {
      // Both run from -1 to 1 along the line.
      time = F64(2 * tick + 1) / F64(ticks) - 1.0
      position = if scan.motion is :sine(fill) { (time * fill.asin()).sin() / fill } else { time }
      x = (1.0 + if scan.is_bidirectional and row % 2 == 1 { -position } else { position }) / 2.0
      if is_lit(x, row) { records.push(timed_photon(start + lag + tick)) }
    }
  }

  var builder = Builder(scan)
  builder.push(by_time(records))[0]
}

fn measured(frames: [Frame]) -> Lag? {
  var meter = LagMeter(frames[0].scan)
  for frame in frames { meter.add(frame) }
  meter.best_lag()
}

fn is_near(answer: Lag?, truth: Int) -> Bool { answer is some(lag) and (lag - truth).abs() <= 2 }

test "the answer is the lag to set, up to a sixteenth of a line from the frame's own" {
  motion = each(Motion.linear, Motion.sine(0.9))
  (own, error) = (each(0, -7000), each(-100, -37, 0, 3, 100))
  frame = scanned(Scan { ..two_way, motion, lag_ticks: own }, own + error, bars)
  expect is_near(measured([frame]), own + error)
}

test "the search stops at the setting's limits" {
  sign = each(1, -1)
  frame = scanned(Scan { ..two_way, lag_ticks: sign * 99_990 }, sign * 100_020, bars)
  expect measured([frame]) == sign * 100_000
}

test "frames are measured together, even if their lines take different times" {
  even = scanned(two_way, 30, (x, row) => bars(x, row) and row % 2 == 0, ticks: 1550)
  odd = scanned(two_way, 30, (x, row) => bars(x, row) and row % 2 == 1, ticks: 1650)
  expect is_near(measured([even, odd]), 30)
}

test "there's no answer for a one-way scan, or one of a single row" {
  scan = each(Scan { ..two_way, is_bidirectional: false }, Scan { ..two_way, height: 1 })
  expect measured([scanned(scan, 30, bars)]) is none
}

test "there's no answer if either direction is dark" {
  lit = each(0..3)
  expect measured([scanned(two_way, 30, (x, row) => bars(x, row) and row % 2 == lit)]) is none
}

test "a flagged frame is refused, and has no effect on the answer" {
  var builder = Builder(two_way), meter = LagMeter(two_way)
  _ = builder.push([line_start(0, 0, 0), photon(9), line_end(900, 0, 0)])
  _ = builder.push([line_start(1000, 0, 1), photon(1800), line_end(1900, 0, 1)])
  flagged = builder.finish()[0]
  expect meter.add(flagged) fails :flagged
  expect meter.best_lag() is none

  good = scanned(two_way, 30, bars)
  meter.add(good)
  expect meter.add(flagged) fails :flagged
  expect meter.best_lag() == measured([good]) and is_near(meter.best_lag(), 30)
}

test "a frame that was built with other settings is refused" {
  other = each(
    Scan { ..two_way, lag_ticks: 1 },
    Scan { ..two_way, width: 127 },
    Scan { ..two_way, height: 5 },
    Scan { ..two_way, motion: :sine(0.5) },
    Scan { ..two_way, is_bidirectional: false },
  )

  var meter = LagMeter(two_way)
  expect meter.add(scanned(other, 0, bars)) fails :other_settings
}

test "there's no answer if the rows agree equally at every lag" {
  scan = Scan { ..two_way, width: 1, lag_ticks: 7 }
  expect measured([scanned(scan, 7, (_, _) => true, ticks: 1024)]) is none
}

test "there's no answer if the rows differ only in brightness" {
  frame = scanned(Scan { ..two_way, height: 16 }, 0, (_, row) => row < 8)
  expect measured([frame]) is none
}

test "a bright band doesn't hide a thin line below it" {
  scan = Scan { ..two_way, height: 16, motion: :sine(0.9) }
  expect is_near(measured([scanned(scan, 16, (x, row) => row < 8 or 0.525 < x < 0.55)]), 16)
}

test "a meter with no answer keeps its frames, and more may bring one" {
  var meter = LagMeter(two_way)
  meter.add(scanned(two_way, 30, (x, row) => if row % 2 == 0 { x < 0.2 } else { x > 0.99 }))
  expect meter.best_lag() is none

  meter.add(scanned(two_way, 30, (x, row) => x < 0.2 and row % 2 == 1))
  expect is_near(meter.best_lag(), 30)
}

test "of the lags that agree equally well, the answer is the nearest to the frames' own" {
  // The stripes repeat every 64 ticks, so the rows agree as well at lags that are 32 apart.
  (real, nearest) = each((7, 7), (17, 17), (-3, -3), (29, -3), (-15, 17))
  scan = Scan { ..two_way, width: 512, lag_ticks: 7 }
  frame = scanned(scan, real, (x, _) => (16.0 * x - (16.0 * x).round()).abs() > 0.375, ticks: 1024)
  expect measured([frame]) == nearest
}

test "the smallest and the most crowded lines get an answer only if they show an edge" {
  (width, ticks) = (each(1, 2, 4096), each(1, 2, 17))
  frame = scanned(Scan { ..two_way, width, height: 2 }, 0, (x, _) => x < 0.8, ticks)
  if width > 1 and ticks == 17 {
    expect measured([frame]) is some(lag) and lag.abs() <= ticks.ceil_div(16)
  } else {
    expect measured([frame]) is none
  }
}

// A place along a row, in fortieths of it.
type Place = Int where 0 <= it <= 40
type RealLag = Int where -250 <= it <= 250

// An upright bar, which is lit or else is a gap in the light. The top rows may be plain instead.
data Sample { edges: (Place, Place), is_gap: Bool, top: Bool? }

fn Sample.is_lit(self, x: F64, row: Int) -> Bool {
  if row < 8 and @top is some(is_lit) { return is_lit }
  is_in_bar = (40.0 * x < F64(@edges.0)) != (40.0 * x < F64(@edges.1))
  is_in_bar != @is_gap
}

test "an answer is the real lag, or the nearest in the range" (sample: Sample, lag: RealLag) {
  // The search reaches 100 ticks. Beyond that, a gap can pass for the dark turnaround, which is one
  // of the ways that README.md says such a lag can mislead.
  nearest = lag.clamp(-100, 100)
  real = if sample.is_gap { nearest } else { lag }
  motion = each(Motion.linear, Motion.sine(0.9))
  frame = scanned(Scan { ..two_way, height: 16, motion }, real, (x, row) => sample.is_lit(x, row))

  if measured([frame]) is some(answer) {
    // A pixel takes 12 ticks.
    expect (answer - nearest).abs() <= 12
  } else {
    (a, b) = sample.edges
    is_in_full_view = a != b and 5 <= min(a, b) and max(a, b) <= 35
    expect real != nearest or not is_in_full_view
  }
}
