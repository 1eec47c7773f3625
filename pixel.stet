pub data Pixel {
  // The exact number of photons.
  count: Int,
  // The count, scaled to what it would be if the mirror gave every pixel the same time.
  brightness: F64,
  // The sum of the photons' delays, in picoseconds.
  total_delay: Int,
  // Their average delay after the laser pulse, in picoseconds, or none if there are no photons.
  mean_delay: F64?,
}

pub fn Pixel.new(count: Int, brightness: F64, total_delay: Int) -> Pixel {
  mean_delay = if count == 0 { none } else { some(F64(total_delay) / F64(count)) }
  Pixel { count, brightness, total_delay, mean_delay }
}
