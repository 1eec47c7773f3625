pub data Pixel {
  // The exact number of photons.
  count: Int,
  // The count, scaled to what it would be if every pixel of its line got as many laser pulses.
  brightness: F64,
  // The sum of the photons' delays, in picoseconds.
  total_delay: Int,
  // Their average delay after the laser pulse, in picoseconds, or none if there are no photons.
  mean_delay: F64?,
}

// Whether the average is the total delay over the count, and is absent just if the pixel is dark.
pub spec fn Pixel.has_true_mean(self) -> Bool {
  mean = @mean_delay else return @count == 0
  @count != 0 and identical(mean, F64(@total_delay) / F64(@count))
}

pub fn Pixel.new(count: Int, brightness: F64, total_delay: Int) -> Pixel {
  mean_delay = if count == 0 { none } else { some(F64(total_delay) / F64(count)) }
  Pixel { count, brightness, total_delay, mean_delay }
}

// Returns the pixel that has the photons of both, so that each photon weighs the same in the mean.
pub fn Pixel.plus(self, other: Pixel) -> Pixel {
  Pixel(@count + other.count, @brightness + other.brightness, @total_delay + other.total_delay)
}
