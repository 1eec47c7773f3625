import ./device { line_end, line_start, photon, two_by_two }
import ./photons { Builder }

// Returns a frame whose top left pixel has photons with these delays.
fn frame_with(delays: [Int], is_whole: Bool = true) -> Frame {
  var records: List<u32> = [line_start(0, 0, 0)]
  for delay in delays { records.push(photon(1, delay)) }
  records.push(line_end(20, 0, 0))
  if is_whole { records.push(line_start(30, 0, 1)) }
  records.push(line_end(50, 0, 1))

  var builder = Builder(two_by_two)
  builder.push(records)[0]
}

test "frames add up, and each photon weighs the same in the average" {
  var sum = Accumulator(2, 2)
  for delays in [[1000, 1000, 1000], [], [5000]] { sum.add(frame_with(delays)) }
  expect sum.frame_count() == 3
  expect sum.row(0)[0] == Pixel { count: 4, brightness: 4.0, total_delay: 8000, mean_delay: 2000.0 }
  expect sum.row(1)[0] == Pixel { count: 0, brightness: 0.0, total_delay: 0, mean_delay: none }
}

test "a flagged frame is kept out, with even its whole lines" {
  var sum = Accumulator(2, 2)
  expect sum.add(frame_with([1000], is_whole: false)) fails :flagged
  expect sum.frame_count() == 0 and sum.row(0)[0].count == 0
}

test "a frame of another size is refused" {
  (width, height) = each((1, 2), (3, 2), (2, 1), (2, 3))
  var sum = Accumulator(width, height)
  expect sum.add(frame_with([1000])) fails :wrong_size
}
