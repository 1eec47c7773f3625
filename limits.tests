// Shows limits that README.md warns of, where a wrong image isn't flagged.
import ./accumulator { Accumulator }
import ./device { line_end, line_start, overflow, photon }
import ./frame { Frame }
import ./small_scan { frame_records, lagging }
import ./tally { Discards, Tally }

fn counts(frame: Frame) -> List<List<Int>> {
  frame.whole_lines().map(line => line.pixels.map(pixel => pixel.count))
}

fn times(frame: Frame) -> List<(Int, Int)> {
  frame.whole_lines().map(line => (Int(line.start_time), Int(line.end_time)))
}

const one_lost_of_two = Tally { received: 2, placed: 1, discarded: Discards { missing_marker: 1 } }

test "a stray start in a frame's first line shortens it, and the frame isn't flagged" {
  var builder = lagging(0)
  frames = builder.push([
    line_start(100, 0, 0),
    photon(105),
    line_start(108, 0, 0),
    photon(112),
    line_end(140, 0, 0),
    line_start(160, 0, 1),
    line_end(200, 0, 1),
  ])

  expect frames.map(frame => frame.is_flagged()) == [true, false] and counts(frames[0]).is_empty()
  expect times(frames[1]) == [(108, 140), (160, 200)]
  expect counts(frames[1]) == [[1, 0, 0, 0], [0, 0, 0, 0]]
  expect builder.tally() == one_lost_of_two
}

test "a stray end in a frame's last line shortens it, and the frame isn't flagged" {
  var builder = lagging(0)
  frames = builder.push([
    line_start(100, 0, 0),
    line_end(140, 0, 0),
    line_start(160, 0, 1),
    photon(169),
    line_end(192, 0, 1),
    photon(195),
    line_end(200, 0, 1),
  ])

  expect frames.map(frame => frame.is_flagged()) == [false, true] and counts(frames[1]).is_empty()
  expect times(frames[0]) == [(100, 140), (160, 192)]
  expect counts(frames[0]) == [[0, 0, 0, 0], [0, 0, 1, 0]]
  expect builder.tally() == one_lost_of_two
}

test "with a lag, a repeated overflow record takes a photon from a frame that isn't flagged" {
  (overflows, placed) = each((1, 1), (2, 0))
  var builder = lagging(10)
  records = frame_records([], start: 16_280) + List.filled(overflows, overflow)
  frames = builder.push(records + [photon(2), overflow]) + builder.finish()

  expect frames.map(frame => frame.is_flagged()) == [false]
  expect counts(frames[0]) == [[0, 0, 0, 0], [placed, 0, 0, 0]]
  expect builder.tally()
    == Tally { received: 1, placed, discarded: Discards { outside_scan: 1 - placed } }
}

test "an accumulator adds frames of one size whatever their lag" {
  var sum = Accumulator(4, 2)
  for lag in [0, 5] {
    var builder = lagging(lag)
    sum.add(builder.push(frame_records([112, 172]) + [overflow])[0])
  }

  expect sum.row(0).map(pixel => pixel.count) == [1, 1, 0, 0]
  expect sum.row(1).map(pixel => pixel.count) == [0, 0, 1, 1]
}
