import ./record { Marker }

const one_row = Scan {
  width: 2,
  height: 1,
  motion: :linear,
  is_bidirectional: false,
  min_line_ticks: 10,
  max_line_ticks: 20,
  max_turnaround_ticks: 20,
}

fn start(time: Time) -> TimedMarker {
  TimedMarker { marker: Marker { edge: :start, frame: 0, row: 0 }, time }
}

fn end(time: Time) -> TimedMarker {
  TimedMarker { marker: Marker { edge: :end, frame: 0, row: 0 }, time }
}

fn counts(outcome: Outcome) -> List<Int>? {
  :drawn(line, _) = outcome else return none
  line.pixels.map(pixel => pixel.count)
}

test "a line's photons wait for its end, which sets the size of a pixel" {
  (end_time, expected) = each((112, [0, 1]), (120, [1, 0]))
  var backlog = Backlog(one_row)
  _ = backlog.end_stretch(start(100))
  backlog.add_photon(108, 0)
  expect backlog.photon_count == 1
  expect counts(backlog.end_stretch(end(end_time))) == some(copy expected[..])
}

test "a line has the photons on its start's tick and none on its end's, in either order" {
  var backlog = Backlog(one_row)
  for time in [99, 100] { backlog.add_photon(time, 0) }
  expect backlog.end_stretch(start(100)) == :discarded(:outside_scan, 1, is_late: false)
  for time in [100, 110] { backlog.add_photon(time, 0) }
  expect counts(backlog.end_stretch(end(110))) == some([2, 0])
  backlog.add_photon(110, 0)
  expect backlog.end_stream() == (:outside_scan, 2)
}

test "a scanner that stalls doesn't fill memory" {
  var backlog = Backlog(one_row)
  _ = backlog.end_stretch(each(start(0), end(0)))
  for time in 0..1000 { backlog.add_photon(time, 0) }
  for _ in 0..1000 { backlog.add_photon(1000, 0) }
  expect backlog.pulses.size <= 20 and backlog.photon_count == 2000
}

test "a mirror that runs ahead holds back only the photons within its lag" {
  var backlog = Backlog(Scan { ..one_row, lag_ticks: -50 })
  _ = backlog.end_stretch(each(start(50), end(50)))
  for time in 50..10_000 {
    for _ in 0..2 { backlog.add_photon(time, 0) }
    expect backlog.pulses.size <= 20 and backlog.recent.size() <= 50 + spare_pulses
  }

  backlog.settle()
  expect backlog.recent.photon_count == 2 * 50
}

test "a slip of the clock spoils only its own stretch" {
  var backlog = Backlog(one_row)
  _ = backlog.end_stretch(start(0))
  backlog.add_photon(1, 0)
  backlog.note_slip(2)
  expect backlog.end_stretch(end(10)) == :discarded(:bad_timing, 1, is_late: false)
  backlog.note_slip(20)
  _ = backlog.end_stretch(start(20))
  expect backlog.end_stretch(end(30)) is :drawn(_, 0)
}

test "a turnaround that's too long is late, and its photons have bad timing" {
  var backlog = Backlog(Scan { ..one_row, height: 2 })
  _ = backlog.end_stretch(end(0))
  backlog.add_photon(1, 0)
  next_row = TimedMarker { marker: Marker { edge: :start, frame: 0, row: 1 }, time: 21 }
  expect backlog.end_stretch(next_row) == :discarded(:bad_timing, 1, is_late: true)
}
