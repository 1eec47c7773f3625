// Works out when the laser is on each pixel of a line. A *step* is a pixel's place in the order
// that the laser reaches them, so step 0 is the rightmost pixel of a backward line.
import ./scan { LineTicks, Motion, Side }

// A point in a line's time is a whole number of parts, with this many for each pixel. That makes a
// linear sweep exact, and a sine right to 1/65,536 of a pixel.
const parts_per_pixel = 1 << 16

type Parts = Int where 0 <= it <= 1 << 28

// `boundaries` has the point where each step begins, and then the end of the line.
pub type Mirror { pub readonly width: Side, pub readonly motion: Motion, boundaries: List<Parts> }
  where boundaries.size == width + 1
    and boundaries[0] == 0
    and boundaries[width] == width * parts_per_pixel
    and every step in 0..width { boundaries[step] < boundaries[step + 1] }
  claim if @motion is :linear {
    every step in 0..=@width { @boundaries[step] == step * parts_per_pixel }
  }

pub fn Mirror.new(width: Side, motion: Motion) -> Mirror {
  claim result.width == width and identical(result.motion, motion)

  boundaries = List.filled_by(width + 1, step => boundary(step, width, motion))
  Mirror { width, motion, boundaries }
}

fn boundary(step: Int, width: Side, motion: Motion) -> Parts {
  :sine(fill) = motion else return step * parts_per_pixel

  // Both run from -1 to 1 along the line.
  position = F64(2 * step - width) / F64(width)
  time = (position * fill).asin() / fill.asin()

  half = width * parts_per_pixel / 2
  half + ((time * F64(half)).round().to_int() else panic("a fill keeps the arcsine finite"))
}

// Returns how many ticks into a line a step begins, or the line's end for the step after the last.
// A tick belongs to the pixel that the laser is on halfway through it, so that the two directions
// line up.
pub fn Mirror.first_tick(self, step: Int, duration: LineTicks) -> Int {
  require 0 <= step <= @width
  claim 0 <= result <= duration
  claim if step == 0 { result == 0 }
  claim if step == @width { result == duration }

  parts = @width * parts_per_pixel
  (2 * @boundaries[step] * duration + parts - 1) / (2 * parts)
}

pub proof fn Mirror.steps_are_in_order(self, step: Int, duration: LineTicks) {
  require 0 <= step < @width
  claim @first_tick(step, duration) <= @first_tick(step + 1, duration)
}

// **Right pixel.** A linear mirror gives each pixel an equal share of the line's time, and a tick
// goes to the share that holds its middle.
pub proof fn Mirror.shares_are_equal(self, step: Int, tick: Int, duration: LineTicks) {
  require @motion is :linear and 0 <= step < @width
  claim (@first_tick(step, duration) <= tick < @first_tick(step + 1, duration))
    == (2 * step * duration <= (2 * tick + 1) * @width < 2 * (step + 1) * duration)
}
