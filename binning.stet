// Adds up blocks of pixels into larger ones.
import ./line { Line }
import ./pixel { Pixel }
import ./scan { Side }

// Returns a line's part of the block in column `x`.
spec fn run_of(pixels: [Pixel], factor: Int, x: Int) -> [Pixel] {
  (from, until) = (x * factor, (x + 1) * factor)
  if 0 <= from <= until <= pixels.size { pixels[from..until] } else { [] }
}

spec fn count_in(pixels: [Pixel]) -> Int { pixels.sum(pixel => pixel.count) }

spec fn delay_in(pixels: [Pixel]) -> Int { pixels.sum(pixel => pixel.total_delay) }

// Whether a line is one of the `factor` rows that go into a binned row.
spec fn goes_into(line: Line, factor: Int, row: Int) -> Bool {
  factor >= 1 and line.row / factor == row
}

// Whether a pixel has the count, total delay and average of just the photons in one block.
spec fn holds_block(pixel: Pixel, lines: [Line], factor: Int, row: Int, x: Int) -> Bool {
  pixel.count == lines.sum(line => if goes_into(line, factor, row) {
    count_in(run_of(line.pixels, factor, x))
  } else {
    0
  })
    and pixel.total_delay == lines.sum(line => if goes_into(line, factor, row) {
      delay_in(run_of(line.pixels, factor, x))
    } else {
      0
    })
    and pixel.has_true_mean()
}

// Whether each binned pixel holds just the photons of its block.
pub spec fn hold_blocks(binned: [Line], lines: [Line], factor: Int) -> Bool {
  every sum in binned {
    every x, pixel in sum.pixels { holds_block(pixel, lines, factor, sum.row, x) }
  }
}

// Whether there's a binned line for just the rows that some line goes into.
pub spec fn cover_rows(binned: [Line], lines: [Line], factor: Int) -> Bool {
  (every line in lines {
    any sum in binned { goes_into(line, factor, sum.row) }
  })
    and (every sum in binned {
      any line in lines { goes_into(line, factor, sum.row) }
    })
}

// Whether each binned line starts with the first line that went into it, and ends with the last.
pub spec fn span_lines(binned: [Line], lines: [Line], factor: Int) -> Bool {
  every sum in binned {
    lines.first_where(line => goes_into(line, factor, sum.row)) is some(first)
      and lines.last_where(line => goes_into(line, factor, sum.row)) is some(last)
      and sum.start_time == first.start_time
      and sum.end_time == last.end_time
  }
}

// Whether each line is at least one row below the one before.
spec fn go_down(lines: [Line]) -> Bool {
  every i in 0..lines.size {
    every j in i..lines.size { lines[j].row - lines[i].row >= j - i }
  }
}

// Takes a frame's lines from the top, and returns lines of `width` blocks. A block that lacks some
// of its rows keeps the photons of the others, and one that lacks them all gets no line.
pub fn bin_lines(lines: [Line], width: Side, factor: Side) -> List<Line> {
  proved require go_down(lines) and every line in lines { line.pixels.size == width * factor }
  claim go_down(result) and every sum in result { sum.pixels.size == width }
  claim cover_rows(result, lines, factor)
  claim hold_blocks(result, lines, factor)
  claim span_lines(result, lines, factor)
  claim result.sum(line => line.photon_count()) == lines.sum(line => line.photon_count())

  var binned = List<Line>()
  for at, line in lines {
    invariant go_down(binned) and every sum in binned { sum.pixels.size == width }
    invariant if at == 0 {
      binned.is_empty()
    } else {
      binned.last() is some(sum) and goes_into(lines[at - 1], factor, sum.row)
    }

    invariant cover_rows(binned, lines[..at], factor)
    invariant hold_blocks(binned, lines[..at], factor)
    invariant span_lines(binned, lines[..at], factor)
    invariant binned.sum(each => each.photon_count())
      == lines[..at].sum(each => each.photon_count())

    row = line.row / factor
    if binned.last()?.row != row {
      binned.push(Line { ..line, row, pixels: List.filled(width, Pixel(0, 0.0, 0)) })
    }

    edit last = binned[binned.size - 1]
    last.end_time = line.end_time
    add_blocks(edit last.pixels, line.pixels, factor)
  }

  binned
}

// Whether a pixel is an earlier one with a run of others added to it.
spec fn adds_run(sum: Pixel, earlier: Pixel, run: [Pixel]) -> Bool {
  sum.count == earlier.count + count_in(run)
    and sum.total_delay == earlier.total_delay + delay_in(run)
    and sum.has_true_mean()
}

// Adds each run of `factor` pixels to its own sum.
fn add_blocks(edit sums: [Pixel], pixels: [Pixel], factor: Side) {
  require pixels.size == sums.size * factor
  claim every x, sum in sums { adds_run(sum, (old sums)[x], run_of(pixels, factor, x)) }
  claim count_in(sums) == count_in(old sums) + count_in(pixels)

  for x in 0..sums.size {
    sums[x] = with_run(sums[x], pixels[x * factor..(x + 1) * factor])
  }
}

// Returns a pixel with the photons of a run of others added to it.
fn with_run(earlier: Pixel, run: [Pixel]) -> Pixel {
  claim if not run.is_empty() { adds_run(result, earlier, run) }

  var sum = earlier
  for pixel in run { sum = sum.plus(pixel) }
  sum
}
