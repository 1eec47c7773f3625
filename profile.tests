import ./line { Pulse, Sweep, draw }
import ./scan { Motion }
import ./timebase { Time }

fn profile_of(times: [Time], mirror: Mirror, is_backward: Bool, parts: Int) -> List<F64> {
  pulses = times.map(time => Pulse { time, count: 1, total_delay: 0 })
  line = draw(mirror, Sweep { row: 0, start: 0, duration: 40, is_backward }, pulses)
  var profile = List.filled(parts, 0.0)
  add_line(edit profile, line, mirror, is_backward)
  profile
}

test "a pixel's photons are spread over its time, from the left whichever way the line ran" {
  mirror = Mirror(4, :linear)
  expect profile_of([0, 25, 26], mirror, false, 8) == [0.5, 0.5, 0.0, 0.0, 1.0, 1.0, 0.0, 0.0]
  expect profile_of([0, 25, 26], mirror, true, 8) == [0.0, 0.0, 1.0, 1.0, 0.0, 0.0, 0.5, 0.5]
  expect profile_of([10, 11], mirror, false, 6) == [0.0, 2.0 / 3.0, 4.0 / 3.0, 0.0, 0.0, 0.0]
}

test "an even sample has a flat profile, even if some pixels get no pulse" {
  mirror = Mirror(each(1, 7, 36, 100), each(Motion.linear, Motion.sine(0.9)))
  profile = profile_of(List.filled_by(40, time => time), mirror, each(false, true), 128)
  expect profile.all(light => (light - 40.0 / 128.0).abs() < 1e-12)
}

test "smoothing spreads light by a pixel each way, and doesn't dim the edges" {
  expect smoothed([0.0, 0.0, 6.0, 0.0, 0.0, 0.0], 6) == [0.0, 2.0, 2.0, 2.0, 0.0, 0.0]
  expect smoothed([3.0; 6], 2) == [3.0; 6]
}
