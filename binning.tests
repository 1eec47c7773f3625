import ./accumulator { Accumulator }
import ./device { by_time, line_end, line_start, overflow, photon, timed_photon }
import ./frame { Frame }
import ./meter { LagMeter }
import ./photons { Builder }
import ./scan { Scan }
import ./small_scan { row_markers, small_scan }
import ./tally { Discards, Tally }

const four_by_four = Scan { ..small_scan, height: 4 }

// Each is a time and a delay. The one at 150 is in a turnaround.
const arrivals: List<(Int, Int)> = [
  (105, 1000),
  (106, 1000),
  (107, 1000),
  (115, 3000),
  (135, 500),
  (150, 9000),
  (165, 700),
  (195, 4000),
  (245, 2000),
  (285, 2001),
]

// Returns one frame's records, without the start markers of the `lost` rows.
fn records(scan: Scan, lost: [Int] = []) -> List<u32> {
  var timed = arrivals.map(((time, delay)) => timed_photon(time + scan.lag_ticks, delay))
  for row in 0..scan.height {
    markers = row_markers(row, frame: 3)
    timed.extend(if lost.has(row) { markers[1..] } else { markers[..] })
  }

  by_time(timed) + [overflow]
}

fn scanned(scan: Scan = four_by_four, lost: [Int] = []) -> Frame {
  var builder = Builder(scan)
  builder.push(records(scan, lost))[0]
}

fn lit(count: Int, total_delay: Int, mean_delay: F64) -> Pixel {
  Pixel { count, brightness: F64(count), total_delay, mean_delay }
}

const dark = Pixel { count: 0, brightness: 0.0, total_delay: 0, mean_delay: none }

const by_two: List<Line> = [
  Line {
    row: 0,
    start_time: 100,
    end_time: 200,
    pixels: [lit(5, 10_000, 2000.0), lit(2, 1200, 600.0)],
  },
  Line { row: 1, start_time: 220, end_time: 320, pixels: [dark, lit(2, 4001, 2000.5)] },
]

test "each block becomes one pixel, and the original and the tally stay as they were" {
  var builder = Builder(four_by_four)
  frame = builder.push(records(four_by_four))[0]
  binned = frame.binned(2)
  expect binned.whole_lines() == by_two and not binned.is_flagged()
  expect binned.scanner_counter() == 3 and binned.first_marker_time() == 100
  expect frame == scanned()
  expect builder.tally() == Tally { received: 10, placed: 9, discarded: Discards { turnaround: 1 } }
}

test "binning by 2 twice is binning by 4" {
  binned = each(scanned().binned(4), scanned().binned(2).binned(2))
  expect binned.whole_lines()
    == [Line { row: 0, start_time: 100, end_time: 320, pixels: [lit(9, 15_201, 1689.0)] }]
  expect not binned.is_flagged()
}

test "a frame needn't be square" {
  expect scanned(Scan { ..four_by_four, height: 2 }).binned(2).whole_lines() == by_two[..1]
}

test "a binned frame goes in an accumulator of its new size" {
  binned = scanned().binned(2)
  var sum = Accumulator(2, 2), full_size = Accumulator(4, 4)
  for _ in 0..2 { sum.add(binned) }
  expect sum.frame_count() == 2
  expect sum.row(0) == [lit(10, 20_000, 2000.0), lit(4, 2400, 600.0)]
  expect sum.row(1) == [dark, lit(4, 8002, 2000.5)]
  expect full_size.add(binned) fails :wrong_size
}

test "a meter of either size refuses a binned frame" {
  (side, again) = (each(4, 2), each(false, true))
  binned = scanned().binned(2)
  var meter = LagMeter(Scan { ..four_by_four, width: side, height: side })
  expect meter.add(if again { binned.binned(1) } else { binned }) fails :other_settings
  expect meter.best_lag() is none
}

test "a meter takes a frame that's binned by 1" {
  var meter = LagMeter(four_by_four), original = LagMeter(four_by_four)
  expect meter.add(scanned().binned(2)) fails :other_settings
  meter.add(scanned().binned(1))
  original.add(scanned())
  expect meter.best_lag() is not none and meter.best_lag() == original.best_lag()
}

test "a lagging frame's binned lines have their markers' own times" {
  expect scanned(Scan { ..four_by_four, lag_ticks: 5 }).binned(2).whole_lines() == by_two
}

test "a factor of 1 changes nothing" {
  frame = each(scanned(), scanned(lost: [1]), scanned().binned(2))
  expect frame.binned(1) == frame

  var sum = Accumulator(4, 4)
  sum.add(scanned().binned(1))
  expect sum.row(0) == scanned().whole_lines()[0].pixels
}

test "a block that lacks a row keeps the photons and the times of its other rows" {
  binned = scanned(lost: [0, 3]).binned(2)
  expect binned.whole_lines() == [
    Line {
      row: 0,
      start_time: 160,
      end_time: 200,
      pixels: [lit(1, 4000, 4000.0), lit(1, 700, 700.0)],
    },
    Line { row: 1, start_time: 220, end_time: 260, pixels: [dark, lit(1, 2000, 2000.0)] },
  ]
  expect binned.first_marker_time() == 140
}

test "a block that lacks all of its rows gets no line" {
  expect scanned(lost: [0, 1]).binned(2).whole_lines() == by_two[1..]
  expect scanned(lost: [0, 1, 2, 3]).binned(2).whole_lines().is_empty()
}

test "a flagged frame stays flagged and is kept out, however it's binned" {
  rows_lost = each(1..16)
  frame = scanned(lost: [0, 1, 2, 3].filter(row => (rows_lost >> row) % 2 == 1))
  binned = each(frame.binned(1), frame.binned(2), frame.binned(4), frame.binned(2).binned(2))
  var sum = Accumulator(binned.width, binned.height), meter = LagMeter(four_by_four)
  expect binned.is_flagged()
  expect sum.add(binned) fails :flagged
  expect meter.add(binned) fails :flagged
}

type Blocks = Int where 1 <= it <= 3
type Factor = Int where 1 <= it <= 5

// A row's photons, as ticks into its line and delays.
data Swept { is_lost: Bool, photons: List<(u8, u16)> }

// Scans a frame with a resonant mirror, so that brightness and count differ. Rows past the end of
// `rows` repeat them.
fn resonant(width: Side, height: Side, rows: [Swept]) -> Frame {
  var words = List<u32>()
  for row in 0..height {
    swept = if rows.is_empty() {
      Swept { is_lost: false, photons: [] }
    } else {
      rows[row % rows.size]
    }

    if not swept.is_lost { words.push(line_start(0, 0, row)) }
    for (tick, delay) in swept.photons.sorted() { words.push(photon(tick, delay)) }
    words += [line_end(256 + row, 0, row), overflow]
  }

  var builder = Builder(Scan {
    ..four_by_four,
    width,
    height,
    motion: :sine(0.9),
    max_line_ticks: 1000,
    max_turnaround_ticks: 16_384,
  })

  builder.push(words)[0]
}

test "binning matches adding the blocks up by hand" (
  across: Blocks,
  down: Blocks,
  factor: Factor,
  rows: List<Swept>,
) {
  frame = resonant(across * factor, down * factor, rows)
  binned = frame.binned(factor)
  expect binned.is_flagged() == frame.is_flagged()
  expect binned.width == across and binned.height == down

  var next = 0
  for row in 0..down {
    parts = frame.whole_lines().filter(line => row * factor <= line.row < (row + 1) * factor)
    if parts.is_empty() { continue }

    line = binned.whole_lines()[next]
    next += 1
    expect line.row == row and line.pixels.size == across
    expect line.start_time == parts[0].start_time and line.end_time == parts.last()?.end_time
    for x, pixel in line.pixels {
      block = parts.flat_map(part => part.pixels.chunks(factor).list()[x])
      (count, total_delay) = (block.sum(each => each.count), block.sum(each => each.total_delay))
      expect pixel.count == count and pixel.total_delay == total_delay
      expect pixel.mean_delay == if count == 0 { none } else { some(F64(total_delay) / F64(count)) }
      expect (pixel.brightness - block.map(each => each.brightness).sum()).abs() < 1e-9
    }
  }

  expect binned.whole_lines().size == next
}
