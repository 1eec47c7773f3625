// Makes up scans, and compares the library's frames with what really happened in them. The model
// looks at one photon at a time, and calls none of the library's code.
import ./device { line_end, line_start, overflow, photon, two_by_two }
import ./frame { Frame }
import ./line { Line }
import ./photons { Builder }
import ./pixel { Pixel }
import ./record { Row }
import ./scan { Motion, Scan }
import ./tally { Discards, Tally }
import ./timebase { Time }

type Few = Int where 1 <= it <= 5
type Ticks = Int where 0 <= it <= 40_000
type Fate = arrives | is_lost

// A marker, and the photons between it and the one before. Their offsets wrap around within that
// time, both ends included, so they can share a tick with either marker.
data Leg { ticks: Ticks, photons: List<(Ticks, u16)>, marker: Fate }

// Markers can't tell frames apart that are 16 apart, so a scan has no more than that.
type Legs = List<Leg> where it.size <= 32

data Truth { records: List<u32>, photons: List<(Int, Int)>, markers: List<Int?> }

// Marker number n is the start or the end of line n / 2.
fn play(height: Int, legs: Legs) -> Truth {
  var truth = Truth { records: [], photons: [], markers: [] }, now = 0, overflows = 0
  for number, leg in legs {
    for (offset, delay) in leg.photons.sorted_by(each => each.0 % (leg.ticks + 1)) {
      time = now + offset % (leg.ticks + 1)
      send(edit truth.records, edit overflows, time, photon(time % 16_384, delay))
      truth.photons.push((time, Int(delay)))
    }

    now += leg.ticks
    truth.markers.push(if leg.marker == :arrives { some(now) } else { none })
    if leg.marker == :is_lost { continue }

    (tick, frame, row) = (now % 16_384, number / 2 / height, number / 2 % height)
    word = if number % 2 == 0 { line_start(tick, frame, row) } else { line_end(tick, frame, row) }
    send(edit truth.records, edit overflows, now, word)
  }

  truth
}

fn send(edit records: List<u32>, edit overflows: Int, time: Int, word: u32) {
  records.grow_by(time / 16_384 - overflows, overflow)
  overflows = time / 16_384
  records.push(word)
}

// All that a caller can read of a frame.
data Picture { is_flagged: Bool, counter: Int, start_time: Int, lines: List<Line> }

fn picture(frame: Frame) -> Picture {
  Picture {
    is_flagged: frame.is_flagged(),
    counter: frame.scanner_counter(),
    start_time: frame.first_marker_time(),
    lines: copy frame.whole_lines(),
  }
}

// Returns the column that the laser is on, halfway through a tick of a line. As in the library, a
// line's time has 65,536 parts for each pixel, and the laser stays on one pixel for a whole part.
fn column_at(scan: Scan, row: Int, tick: Int, duration: Int) -> Int {
  parts = 65_536 * scan.width
  part = (2 * tick + 1) * parts / (2 * duration)

  // Both run from -1 to 1 along the line.
  time = F64(2 * part + 1) / F64(parts) - 1.0
  position = if scan.motion is :sine(fill) { (time * fill.asin()).sin() / fill } else { time }

  is_backward = scan.is_bidirectional and row % 2 == 1
  from_left = if is_backward { 1.0 - position } else { 1.0 + position }
  (from_left / 2.0 * F64(scan.width)).floor().to_int() else panic("a position is finite")
}

// Returns how many ticks in a row the laser spends on the column that it's on at one of them.
fn dwell_around(scan: Scan, row: Int, tick: Int, duration: Int) -> Int {
  column = column_at(scan, row, tick, duration)
  var first = tick, last = tick
  for stride in [4096, 256, 16, 1] {
    while first >= stride and column_at(scan, row, first - stride, duration) == column {
      first -= stride
    }

    while last + stride < duration and column_at(scan, row, last + stride, duration) == column {
      last += stride
    }
  }

  last - first + 1
}

fn expected_line(scan: Scan, row: Row, start: Time, end: Time, photons: [(Int, Int)]) -> Line {
  duration = end - start
  inside = photons.filter(each => start <= each.0 < end)
  pixels = List.filled_by(scan.width, x => {
    here = inside.filter(each => column_at(scan, row, each.0 - start, duration) == x)
    (time, _) = here.first()
      else return Pixel { count: 0, brightness: 0.0, total_delay: 0, mean_delay: none }

    (count, total_delay) = (here.size, here.sum(each => each.1))
    dwell = dwell_around(scan, row, time - start, duration)
    brightness = F64(count) * (F64(duration) / F64(scan.width)) / F64(dwell)
    Pixel { count, brightness, total_delay, mean_delay: F64(total_delay) / F64(count) }
  })

  Line { row, start_time: start, end_time: end, pixels }
}

fn good_span(scan: Scan, truth: Truth, line: Int) -> (Int, Int)? {
  start = try try truth.markers.get(2 * line)
  end = try try truth.markers.get(2 * line + 1)
  if scan.min_line_ticks <= end - start <= scan.max_line_ticks { (start, end) } else { none }
}

fn expected_pictures(scan: Scan, truth: Truth) -> List<Picture> {
  var pictures = List<Picture>()
  for frame, markers in truth.markers.chunks(2 * scan.height).list() {
    start_time = markers.filter_map(marker => marker).first() else continue
    var lines = List<Line>()
    for row in 0..scan.height {
      (start, end) = good_span(scan, truth, frame * scan.height + row) else continue
      lines.push(expected_line(scan, row, start, end, truth.photons))
    }

    is_flagged = lines.size != scan.height
    pictures.push(Picture { is_flagged, counter: frame, start_time, lines })
  }

  pictures
}

fn expected_tally(scan: Scan, truth: Truth) -> Tally {
  var placed = 0, discarded = Discards {}
  for (time, _) in truth.photons {
    before = truth.markers.find_last_where(marker => marker is some(at) and at <= time)
    after = truth.markers.find_where(marker => marker is some(at) and at > time)
    match (before, after) {
      (none, none) => discarded.outside_scan += 1
      (none, some(next)) if next % 2 == 0 => discarded.outside_scan += 1
      (some(last), none) if last % 2 == 1 => discarded.outside_scan += 1
      (some(last), some(next)) if next == last + 1 => {
        if last % 2 == 1 {
          discarded.turnaround += 1
        } else if good_span(scan, truth, last / 2) is none {
          discarded.bad_timing += 1
        } else {
          placed += 1
        }
      }
      else => discarded.missing_marker += 1
    }
  }

  Tally { received: truth.photons.size, placed, discarded }
}

fn build(scan: Scan, records: [u32], buffer_size: Int) -> (List<Picture>, Tally) {
  var builder = Builder(scan), frames = List<Frame>()
  for buffer in records.chunks(buffer_size) { frames.append(builder.push(buffer)) }
  frames.append(builder.finish())
  (frames.map(picture), builder.tally())
}

fn check(scan: Scan, legs: Legs, buffer_size: Int) {
  truth = play(scan.height, legs)
  (pictures, tally) = build(scan, truth.records, buffer_size)
  expect pictures == expected_pictures(scan, truth)
  expect tally == expected_tally(scan, truth)
}

test "any scan matches the model" (width: Few, height: Few, legs: Legs, buffer_size: Few) {
  motion = each(Motion.linear, Motion.sine(0.5), Motion.sine(0.999))
  scan = Scan { ..two_by_two, width, height, motion, min_line_ticks: 2, max_line_ticks: 30_000 }
  check(scan, legs, buffer_size)

  // Most generated scans lose so many markers that they have few lines.
  intact = legs.map(leg => Leg { ..leg, marker: :arrives })
  check(scan, intact, buffer_size)
  check(Scan { ..scan, is_bidirectional: false }, intact, buffer_size)
}

test "every way to lose markers from three frames flags just the frames that lost one" {
  set_time_limit(120s)
  for lost in 0..1 << 12 {
    legs = List.filled_by(12, number => Leg {
      ticks: 20,
      photons: [(0, 100), (3, 200), (19, 400)],
      marker: if (lost >> number) % 2 == 1 { :is_lost } else { :arrives },
    })

    check(two_by_two, legs, 7)

    losses = [lost % 16, lost / 16 % 16, lost / 256].filter(bits => bits != 15)
    (pictures, _) = build(two_by_two, play(2, legs).records, 7)
    expect pictures.map(each => each.is_flagged) == losses.map(bits => bits != 0)
  }
}

// Few values for each field, so that markers often pair up and ticks often go back.
type Stray = light(Few) | start(Few, Bool, Few) | end(Few, Bool, Few) | other(u32)

test "nonsense gives the same frames however it's cut" (strays: List<Stray>, buffer_size: Few) {
  records = strays.map(stray => match stray {
    :light(tick) => photon(10 * tick)
    :start(tick, frame, row) => line_start(10 * tick, Int(frame), row - 1)
    :end(tick, frame, row) => line_end(10 * tick, Int(frame), row - 1)
    :other(word) => word
  })

  expect build(two_by_two, records, buffer_size) == build(two_by_two, records, records.size + 1)
}
