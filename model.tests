// Makes up scans, and compares the library's frames with what really happened in them. The model
// looks at one photon at a time, and calls none of the library's code.
import ./device { line_end, line_start, photon, two_by_two }
import ./frame { Frame }
import ./line { Line }
import ./photons { Builder }
import ./pixel { Pixel }
import ./record { FrameCounter, Row }
import ./scan { Lag, Motion, Scan }
import ./scanner { Arrival, Fault, Leg, Session, Truth, play, without_faults }
import ./tally { Tally }
import ./timebase { Time }

type Few = Int where 1 <= it <= 5

// All that a caller can read of a frame.
data Picture { is_flagged: Bool, counter: Int, start_time: Int, lines: List<Line> }

fn picture(frame: Frame) -> Picture {
  Picture {
    is_flagged: frame.is_flagged(),
    counter: frame.scanner_counter(),
    start_time: frame.first_marker_time(),
    lines: copy frame.whole_lines(),
  }
}

// Returns the column that the laser is on, halfway through a tick of a line. As in the library, a
// line's time has 65,536 parts for each pixel, and the laser stays on one pixel for a whole part.
fn column_at(scan: Scan, row: Int, tick: Int, duration: Int) -> Int {
  parts = 65_536 * scan.width
  part = (2 * tick + 1) * parts / (2 * duration)

  // Both run from -1 to 1 along the line.
  time = F64(2 * part + 1) / F64(parts) - 1.0
  position = if scan.motion is :sine(fill) { (time * fill.asin()).sin() / fill } else { time }

  is_backward = scan.is_bidirectional and row % 2 == 1
  from_left = if is_backward { 1.0 - position } else { 1.0 + position }
  (from_left / 2.0 * F64(scan.width)).floor().to_int() else panic("a position is finite")
}

// Returns how many ticks in a row the laser spends on the column that it's on at one of them.
fn dwell_around(scan: Scan, row: Int, tick: Int, duration: Int) -> Int {
  column = column_at(scan, row, tick, duration)
  var first = tick, last = tick
  for stride in [4096, 256, 16, 1] {
    while first >= stride and column_at(scan, row, first - stride, duration) == column {
      first -= stride
    }

    while last + stride < duration and column_at(scan, row, last + stride, duration) == column {
      last += stride
    }
  }

  last - first + 1
}

fn expected_line(scan: Scan, row: Row, start: Time, end: Time, photons: [(Int, Int)]) -> Line {
  duration = end - start
  moved_start = start + scan.lag_ticks
  inside = photons.filter(each => moved_start <= each.0 < end + scan.lag_ticks)
  pixels = List.filled_by(scan.width, x => {
    here = inside.filter(each => column_at(scan, row, each.0 - moved_start, duration) == x)
    (time, _) = here.first()
      else return Pixel { count: 0, brightness: 0.0, total_delay: 0, mean_delay: none }

    (count, total_delay) = (here.size, here.sum(each => each.1))
    dwell = dwell_around(scan, row, time - moved_start, duration)
    brightness = F64(count) * (F64(duration) / F64(scan.width)) / F64(dwell)
    Pixel { count, brightness, total_delay, mean_delay: F64(total_delay) / F64(count) }
  })

  Line { row, start_time: start, end_time: end, pixels }
}

// Whether no marker is missing between two. Nobody knows how many rows lie below the image, so the
// next frame may begin after any of them.
fn is_next(scan: Scan, before: Arrival, after: Arrival) -> Bool {
  if after.counter == before.counter { return after.place == before.place + 1 }

  may_end_frame = before.place % 2 == 1 and before.place / 2 + 1 >= scan.height
  may_end_frame and after.place == 0 and after.counter == (before.counter + 1) % 16
}

// Leaves out each marker that would make too many wait, as if it had never arrived, and any that
// would hide such a gap in a frame.
fn without_excess(scan: Scan, session: Session, max_held: Int) -> Session {
  var markers = List<Arrival>(), gap = List<Arrival>()
  for marker in session.markers {
    waiting = (markers + [marker]).count(each => each.time + scan.lag_ticks > marker.time)
    hides_gap = markers.last() is some(last)
      and (marker.counter, marker.place) == (last.counter, last.place + 1)
      and gap.any(lost => (lost.counter, lost.place) == (marker.counter, marker.place))

    if waiting > max_held or hides_gap {
      gap.push(marker)
    } else {
      markers.push(marker)
      gap.clear()
    }
  }

  Session { ..session, markers }
}

// Returns the markers that took effect. The others count as never having arrived.
fn in_effect(scan: Scan, session: Session) -> List<Arrival> {
  session.markers.filter(marker => session.began <= marker.time + scan.lag_ticks <= session.ended)
}

fn is_good_line(scan: Scan, session: Session, start: Arrival, end: Arrival) -> Bool {
  times = [start.time, end.time, start.time + scan.lag_ticks, end.time + scan.lag_ticks].sorted()
  start.place % 2 == 0
    and is_next(scan, start, end)
    and start.slips == end.slips
    and not session.slip_times.any(slip => times[0] < slip < times[3])
    and scan.min_line_ticks <= end.time - start.time <= scan.max_line_ticks
}

fn is_long_turnaround(scan: Scan, end: Arrival, start: Arrival) -> Bool {
  end.place % 2 == 1
    and end.place < 2 * scan.height - 1
    and is_next(scan, end, start)
    and start.time - end.time > scan.max_turnaround_ticks
}

// Cuts the markers wherever the counter changes, or the scanner doesn't move on or is slow to.
fn passes(scan: Scan, markers: [Arrival]) -> List<List<Arrival>> {
  var passes = List<List<Arrival>>()
  for at, marker in markers {
    if at == 0
        or marker.counter != markers[at - 1].counter
        or marker.place <= markers[at - 1].place
        or is_long_turnaround(scan, markers[at - 1], marker) {
      passes.push([])
    }

    passes[passes.size - 1].push(marker)
  }

  passes
}

fn expected_pictures(scan: Scan, session: Session) -> List<Picture> {
  passes(scan, in_effect(scan, session)).filter_map(pass => {
    markers = pass.filter(marker => marker.place / 2 < scan.height)
    first = try markers.first()
    var lines = List<Line>()
    for at in 1..markers.size {
      (start, end) = (markers[at - 1], markers[at])
      if not is_good_line(scan, session, start, end) { continue }
      lines.push(expected_line(scan, start.place / 2, start.time, end.time, session.photons))
    }

    is_flagged = lines.size != scan.height
    some(Picture { is_flagged, counter: first.counter, start_time: first.time, lines })
  })
}

fn expected_tally(scan: Scan, truth: Truth) -> Tally {
  var tally = Tally { clock_slips: truth.slips }
  for session in truth.sessions {
    markers = in_effect(scan, session)
    for (time, _) in session.photons {
      tally.received += 1
      before = markers.last_where(marker => marker.time + scan.lag_ticks <= time)
      after = markers.first_where(marker => marker.time + scan.lag_ticks > time)
      match (before, after) {
        (none, none) => tally.discarded.outside_scan += 1
        (none, some(next)) if next.place % 2 == 0 => tally.discarded.outside_scan += 1
        (some(last), none) if last.place % 2 == 1 => tally.discarded.outside_scan += 1
        (some(last), some(next)) if is_next(scan, last, next) => {
          if is_long_turnaround(scan, last, next) {
            tally.discarded.bad_timing += 1
          } else if last.place % 2 == 1 {
            tally.discarded.turnaround += 1
          } else if last.place / 2 >= scan.height {
            tally.discarded.outside_scan += 1
          } else if is_good_line(scan, session, last, next) {
            tally.placed += 1
          } else {
            tally.discarded.bad_timing += 1
          }
        }
        else => tally.discarded.missing_marker += 1
      }
    }
  }

  tally
}

fn build(take builder: Builder, sessions: [Session], buffer_size: Int) -> (List<Picture>, Tally) {
  var frames = List<Frame>()
  for session in sessions {
    for buffer in session.records.chunks(buffer_size) { frames.append(builder.push(buffer)) }
    frames.append(builder.finish())
  }

  (frames.map(picture), builder.tally())
}

// Returns the library's frames, having compared them and its tally with the model's.
fn check(scan: Scan, sent: Truth, buffer_size: Int, max_held: Int = 250_000) -> List<Picture> {
  (pictures, tally) = build(Builder.holding(max_held, scan), sent.sessions, buffer_size)
  truth = Truth {
    ..sent,
    sessions: sent.sessions.map(each => without_excess(scan, each, max_held)),
  }

  expect pictures == truth.sessions.flat_map(session => expected_pictures(scan, session))
  expect tally == expected_tally(scan, truth)
  pictures
}

type Legs = List<Leg> where it.size <= 40
type RowsBelow = Int where 0 <= it <= 2
data Setup { width: Few, height: Few, rows_below: RowsBelow, first_counter: FrameCounter }

// Most generated scans have so many faults that they have few lines. So this returns the legs as
// they are, with no faults, and with just every fifth leg's.
fn versions(legs: [Leg]) -> List<List<Leg>> {
  intact = without_faults(legs)
  sparse = List.filled_by(legs.size, at => if at % 5 == 3 { legs[at] } else { intact[at] })
  [legs, intact, sparse]
}

test "any scan matches the model" (setup: Setup, legs: Legs, buffer_size: Few) {
  Setup { width, height, rows_below, first_counter } = setup
  motion = each(Motion.linear, Motion.sine(0.5), Motion.sine(0.999))
  scan = Scan { ..two_by_two, width, height, motion, min_line_ticks: 2, max_line_ticks: 30_000 }

  lossy = legs.map(leg => Leg { ..leg, fault: leg.fault.map(_ => Fault.loses_marker) })
  for version in versions(legs) + [lossy] {
    truth = play(height + rows_below, first_counter, version)
    _ = check(scan, truth, buffer_size)
    _ = check(Scan { ..scan, is_bidirectional: false }, truth, buffer_size)
    _ = check(Scan { ..scan, max_turnaround_ticks: 10_000 }, truth, buffer_size)
  }
}

// Returns lags that put moved markers on the same tick as other records, or just beside it.
fn lags_that_tie(legs: [Leg]) -> List<Lag> {
  ticks = legs.first_items(2).sum(leg => leg.ticks)
  [1, -1, ticks, -ticks, ticks + 1, -ticks - 1]
}

test "any scan matches the model with any lag" (setup: Setup, legs: Legs, lag: Lag, size: Few) {
  Setup { width, height, rows_below, first_counter } = setup
  (motion, is_bidirectional) =
    each((Motion.linear, true), (Motion.sine(0.9), true), (Motion.linear, false))
  scan = Scan { ..two_by_two, width, height, motion, is_bidirectional, max_line_ticks: 30_000 }

  for version in versions(legs) {
    truth = play(height + rows_below, first_counter, version)
    for lag_ticks in lags_that_tie(legs) + [lag] {
      _ = check(Scan { ..scan, lag_ticks }, truth, size)
    }
  }
}

test "any scan matches the model when few markers can be held" (legs: Legs, lag: Lag, most: Few) {
  height = each(1, 2)
  stuck = legs.map(leg => Leg { ..leg, ticks: if leg.ticks % 3 == 0 { 20 } else { 0 } })
  for version in versions(legs) + [stuck] {
    for lag_ticks in lags_that_tie(legs) + [0, 20, 40, lag] {
      _ = check(Scan { ..two_by_two, height, lag_ticks }, play(height, 0, version), 7, most)
    }
  }
}

// Pushes one record at a time, and checks what has come back and what's waiting after each.
fn check_each_record(scan: Scan, truth: Truth) {
  var builder = Builder(scan)
  for session in truth.sessions {
    var returned = 0
    for at, word in session.records {
      returned += builder.push([word]).size
      so_far = session.after(at + 1)
      last = in_effect(scan, so_far).last()
      is_open = last is some(marker) and marker.place < 2 * scan.height - 1
      expect returned == expected_pictures(scan, so_far).size - Int(is_open)

      since = if last is some(marker) { marker.time + scan.lag_ticks } else { 0 }
      expect builder.tally().waiting == so_far.photons.count(each => each.0 >= since)
    }

    _ = builder.finish()
  }
}

test "frames and photons wait just until their marker takes effect" (legs: Legs, lag: Lag) {
  few = legs.first_items(12)
  for lag_ticks in lags_that_tie(few) + [0, lag] {
    check_each_record(Scan { ..two_by_two, lag_ticks }, play(2, 0, few))
  }
}

// Returns a leg with a photon on the tick of the marker before it, and two more.
fn short_leg(is_lost: Bool) -> Leg {
  fault = if is_lost { some(Fault.loses_marker) } else { none }
  Leg { ticks: 20, photons: [(0, 100), (3, 200), (19, 400)], fault }
}

test "every way to lose markers from three frames flags just the frames that lost one" {
  set_time_limit(120s)
  for lost in 0..1 << 12 {
    legs = List.filled_by(12, number => short_leg(is_lost: (lost >> number) % 2 == 1))
    pictures = check(two_by_two, play(2, 0, legs), 7)
    losses = [lost % 16, lost / 16 % 16, lost / 256].filter(bits => bits != 15)
    expect pictures.map(each => each.is_flagged) == losses.map(bits => bits != 0)
  }
}

test "a run of lost markers leaves just the untouched frames unflagged" {
  (first, count) = (each(4..8), each(1..=80))
  legs = List.filled_by(96, number => short_leg(is_lost: first <= number < first + count))
  scan = Scan { ..two_by_two, max_line_ticks: 30, max_turnaround_ticks: 30 }
  pictures = check(scan, play(2, 0, legs), 7)
  unflagged = pictures.filter(each => not each.is_flagged).map(each => each.start_time / 80)
  frames = List.filled_by(24, frame => frame)
  expect unflagged == frames.filter(frame => 4 * frame + 4 <= first or first + count <= 4 * frame)
}

const faults: List<Fault> = [
  :loses_marker,
  :repeats_marker,
  :sends_stray(2),
  :loses_frames(1),
  :loses_frames(8),
  :loses_frames(16),
  :restarts_frame,
  :loses_overflow,
  :is_finished,
]

test "every pair of faults matches the model, as the counter wraps" {
  set_time_limit(120s)

  // Most legs pass an overflow, so a lost one shows on a photon in some and on a marker in others.
  leg = Leg { ticks: 12_000, photons: [(0, 100), (4000, 200), (7000, 400)] }
  rows = each(2, 3)
  for second in 1..12 {
    for first in 0..second {
      for pair in 0..faults.size * faults.size {
        var legs = List.filled(14, leg)
        legs[first].fault = faults[pair / faults.size]
        legs[second].fault = faults[pair % faults.size]
        _ = check(two_by_two, play(rows, 15, legs), 7)
      }
    }
  }
}

test "every fault matches the model with a lag, wherever it falls" {
  // Records come every 1,000 ticks, so these lags put a moved marker on a slip or on either side.
  leg = Leg { ticks: 5000, photons: List.filled_by(5, at => (1000 * at, u16(at))) }
  lag = each(999, 1000, 1001, 2000, 2001, 3000, 3001, 17_000, 40_000)
  scan = Scan { ..two_by_two, lag_ticks: each(lag, -lag) }
  for at in 0..14 {
    for fault in faults {
      var legs = List.filled(20, leg)
      legs[at].fault = fault
      _ = check(scan, play(2, 15, legs), 7)
    }
  }
}

// Few values for each field, so that markers often pair up and ticks often go back.
type Stray = light(Few) | start(Few, Bool, Few) | end(Few, Bool, Few) | other(u32)

test "nonsense gives the same frames however it's cut" (strays: List<Stray>, buffer_size: Few) {
  records = strays.map(stray => match stray {
    :light(tick) => photon(10 * tick)
    :start(tick, frame, row) => line_start(10 * tick, Int(frame), row - 1)
    :end(tick, frame, row) => line_end(10 * tick, Int(frame), row - 1)
    :other(word) => word
  })

  scan = Scan { ..two_by_two, lag_ticks: each(0, 10, -10, 20_000, -20_000) }
  uncut = build(Builder(scan), [Session { records }], records.size + 1)
  expect build(Builder(scan), [Session { records }], buffer_size) == uncut
}
