import ./scan { Fill }

fn first_ticks(width: Side, motion: Motion, duration: LineTicks) -> List<Int> {
  mirror = Mirror.new(width, motion)
  List.filled_by(width + 1, step => mirror.first_tick(step, duration))
}

test "a linear mirror gives each pixel the same time" {
  expect first_ticks(4, :linear, 100) == [0, 25, 50, 75, 100]
  expect first_ticks(3, :linear, 100) == [0, 33, 67, 100]
}

test "a line may have fewer ticks than pixels" {
  expect first_ticks(4, :linear, 1) == [0, 0, 0, 1, 1]
}

test "a resonant mirror is slow at the edges and fast in the middle" {
  // This fill is the sine of 60 degrees. A quarter of the way across is 25.66 degrees from the
  // middle, which is 34.34 of the line's 120.
  motion = Motion.sine(0.8660254037844386)
  expect first_ticks(4, motion, 12_000) == [0, 3434, 6000, 8566, 12_000]
}

test "each step begins where the sine wave crosses into its pixel" (width: Side, fill: Fill) {
  duration = 1 << 32
  for step, tick in first_ticks(width, :sine(fill), duration) {
    angle = (2.0 * F64(tick) / F64(duration) - 1.0) * fill.asin()
    position = (1.0 + angle.sin() / fill) / 2.0 * F64(width)
    expect (position - F64(step)).abs() < 1.0 / 65_536.0
  }
}

test "the extreme settings work" {
  motion = each(Motion.linear, Motion.sine(0.01), Motion.sine(0.9999999999999999))
  ticks = first_ticks(each(1, 4095, 4096), motion, 1 << 32)
  expect ticks.is_sorted() and ticks.last() == 1 << 32
}
