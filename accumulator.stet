// Adds frames up into one image.
import ./frame { Frame }
import ./pixel { Pixel }
import ./record { Row }
import ./scan { Side }

pub type Refusal = flagged | wrong_size

// The sum of the frames that were added.
pub type Accumulator { width: Side, rows: List<List<Pixel>>, frames: Int = 0 }
  claim every pixels in @rows { pixels.size == @width }

export fn Accumulator.new(width: Side, height: Side) -> Accumulator {
  claim result.frame_count() == 0 and result.width == width and result.rows.size == height
  claim every y in 0..height {
    every pixel in result.row(y) {
      pixel == Pixel { count: 0, brightness: 0.0, total_delay: 0, mean_delay: none }
    }
  }

  Accumulator { width, rows: List.filled(height, List.filled(width, Pixel(0, 0.0, 0))) }
}

// Adds a frame to the image. If the frame is refused, nothing changes.
export fn Accumulator.add(edit self, frame: Frame) fails Refusal {
  // **Kept out.** No part of a flagged frame gets in, even if binning has given it every row.
  claim succeeds == (frame.is_whole() and frame.width == @width and frame.height == @rows.size)
  claim if fails { identical(self, old self) }

  // All of a frame that's accepted gets in.
  claim if succeeds {
    @frames == old @frames + 1 and every line in frame.lines {
      is_sum(@row(line.row), (old self).row(line.row), line.pixels)
    }
  }

  if frame.is_flagged() { fail :flagged }
  if frame.width != @width or frame.height != @rows.size { fail :wrong_size }

  for at, line in frame.lines {
    invariant every i, each in frame.lines {
      if i < at {
        is_sum(@rows[each.row], (old @rows)[each.row], each.pixels)
      } else {
        identical(@rows[each.row], (old @rows)[each.row])
      }
    }

    add_row(edit @rows[line.row], line.pixels)
  }

  @frames += 1
}

// Returns a row's pixels, from left to right.
export fn Accumulator.row(self, row: Row) -> [Pixel] {
  require row < @rows.size, "that row is below the image"

  @rows[row]
}

// Returns how many frames are in the image.
export fn Accumulator.frame_count(self) -> Int { @frames }

spec fn is_sum(sum: [Pixel], a: [Pixel], b: [Pixel]) -> Bool {
  sum.size == a.size == b.size and every x in 0..sum.size {
    sum[x].count == a[x].count + b[x].count
      and sum[x].total_delay == a[x].total_delay + b[x].total_delay
      and identical(sum[x].brightness, a[x].brightness + b[x].brightness)
      and sum[x].has_true_mean()
  }
}

fn add_row(edit sums: [Pixel], pixels: [Pixel]) {
  require sums.size == pixels.size
  claim is_sum(sums, old sums, pixels)

  for x, pixel in pixels { sums[x] = sums[x].plus(pixel) }
}
