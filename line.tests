const forward = Sweep { row: 0, start: 1000, duration: 40, is_backward: false }
const backward = Sweep { ..forward, is_backward: true }

fn counts(sweep: Sweep, times: [Time]) -> List<Int> {
  pulses = times.map(time => Pulse { time, count: 1, total_delay: 0 })
  draw(Mirror(4, :linear), sweep, pulses).pixels.map(pixel => pixel.count)
}

test "photons go to the pixel that the laser was on" {
  expect counts(forward, [1000, 1009, 1009, 1010, 1039]) == [3, 1, 0, 1]
  expect counts(forward, []) == [0, 0, 0, 0]
}

test "a backward line is turned around" {
  expect counts(backward, [1000, 1009, 1009, 1010, 1039]) == [1, 0, 1, 3]
}

test "a pixel has the average of its delays, and a dark one has none" {
  pulses = [
    Pulse { time: 1001, count: 3, total_delay: 131_072 },
    Pulse { time: 1002, count: 1, total_delay: 2 },
  ]
  pixels = draw(Mirror(2, :linear), forward, pulses).pixels
  expect pixels.map(pixel => pixel.mean_delay) == [some(32_768.5), none]
}

test "an even sample has more photons at a resonant mirror's edges, but the same brightness" {
  sweep = Sweep { ..forward, duration: 80_000, is_backward: each(false, true) }
  pulses = List.filled_by(80_000, i => Pulse { time: 1000 + i, count: 1, total_delay: 0 })
  pixels = draw(Mirror(8, :sine(0.95)), sweep, pulses).pixels
  expect pixels[..4].map(pixel => pixel.count) == [14_688, 9514, 8144, 7654]
  expect pixels.all(pixel => pixel.brightness == 10_000.0)
}

test "an even sample has no stripes where pixels get only a few pulses" {
  pulses = List.filled_by(40, i => Pulse { time: 1000 + i, count: 1, total_delay: 0 })
  pixels = draw(Mirror(16, :linear), forward, pulses).pixels
  expect pixels[..2].map(pixel => pixel.count) == [2, 3]
  expect pixels.all(pixel => pixel.brightness == 2.5)
}

test "brightness is corrected along a line, and not for how long the whole line took" {
  (duration, expected) = each((40, 10.0), (44, 11.0))
  pulses = List.filled_by(duration, i => Pulse { time: 1000 + i, count: 1, total_delay: 0 })
  pixels = draw(Mirror(4, :sine(0.9)), Sweep { ..forward, duration }, pulses).pixels
  expect pixels.all(pixel => pixel.brightness == expected)
}

test "a resonant mirror can skip a pixel in a line that has more ticks than pixels" {
  pulses = List.filled_by(40, i => Pulse { time: 1000 + i, count: 1, total_delay: 0 })
  pixels = draw(Mirror(36, :sine(0.9)), forward, pulses).pixels
  expect pixels.any(pixel => pixel.brightness == 0.0)
}

test "a pixel that gets no pulse is dark" {
  pulses = [Pulse { time: 1000, count: 1, total_delay: 0 }]
  pixels = draw(Mirror(2, :linear), Sweep { ..forward, duration: 1 }, pulses).pixels
  expect pixels.map(pixel => pixel.brightness) == [0.0, 0.5]
}
