// A row's *profile* is its light over equal parts of the line's time, from left to right. A wrong
// lag slides all of a profile by the same amount, though it moves a resonant mirror's pixels
// unevenly.
import ./line { Line }
import ./mirror { Mirror }
import ./scan { LineTicks, Side }

// Returns how many parts a profile has. A narrow image gets several for each pixel, so that rows
// can be slid by less than one.
pub fn part_count(width: Side) -> Int { max(width, 512) }

// Adds a line's photons to a profile. Each pixel's are spread evenly over the ticks that it really
// had, so an even sample leaves no pattern for the rows to agree on.
pub fn add_line(edit profile: [F64], line: Line, mirror: Mirror, is_backward: Bool) {
  duration = LineTicks(line.end_time - line.start_time)
  for x, pixel in line.pixels {
    if pixel.count == 0 { continue }

    // In these units, a part is `duration` long.
    step = if is_backward { mirror.width - 1 - x } else { x }
    from = mirror.first_tick(step, duration) * profile.size
    until = mirror.first_tick(step + 1, duration) * profile.size
    for at in from / duration..until.ceil_div(duration) {
      overlap = min(until, (at + 1) * duration) - max(from, at * duration)
      from_left = if is_backward { profile.size - 1 - at } else { at }
      profile[from_left] += F64(pixel.count) * F64(overlap) / F64(until - from)
    }
  }
}

// Averages each part with those within a pixel of it. Otherwise two rows would always agree best
// where their pixels' edges line up.
pub fn smoothed(profile: [F64], width: Side) -> List<F64> {
  radius = profile.size.ceil_div(width)
  List.filled_by(profile.size, at => {
    near = profile[max(at - radius, 0)..min(at + radius + 1, profile.size)]
    near.sum() / F64(near.size)
  })
}
