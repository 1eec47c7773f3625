// Adds up blocks of pixels into larger ones.
import ./line { Line }
import ./pixel { Pixel }
import ./scan { Side }

// Takes a frame's lines from the top, and returns lines of `width` blocks. A block that lacks some
// of its rows keeps the photons of the others, and one that lacks them all gets no line.
pub fn bin_lines(lines: [Line], width: Side, factor: Side) -> List<Line> {
  var binned = List<Line>()
  for line in lines {
    row = line.row / factor
    if binned.last()?.row != row {
      binned.push(Line { ..line, row, pixels: List.filled(width, Pixel(0, 0.0, 0)) })
    }

    edit last = binned[binned.size - 1]
    last.end_time = line.end_time
    add_blocks(edit last.pixels, line.pixels, factor)
  }

  binned
}

// Adds each run of `factor` pixels to its own sum.
fn add_blocks(edit sums: [Pixel], pixels: [Pixel], factor: Side) {
  require pixels.size == sums.size * factor

  for x, edit sum in sums {
    for pixel in pixels[x * factor..(x + 1) * factor] { sum = sum.plus(pixel) }
  }
}
