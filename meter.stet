// Measures the mirror's lag from the frames of a two-way scan.
import ./agreement { Agreement }
import ./frame { Frame }
import ./line { Line }
import ./mirror { Mirror }
import ./profile { add_line, part_count, smoothed }
import ./scan { Lag, Scan, max_lag }
import ./timebase { Time }

pub type MeterRefusal = flagged | other_settings

// The sum of the frames that were added. Their light is added up before any rows are compared, so
// several dim frames do as well as a bright one.
pub type LagMeter {
  scan: Scan,
  mirror: Mirror,
  profiles: List<List<F64>>,
  // The number of lines, and their total time.
  lines: Int = 0,
  ticks: Time = 0,
  even_row_photons: Int = 0,
  odd_row_photons: Int = 0,
}
  claim if @scan.height == 1 { @odd_row_photons == 0 }
  claim @lines > 0 or (@lines == 0 and @even_row_photons == 0)

// Takes the settings that the frames were built with.
export fn LagMeter.new(settings: Scan) -> LagMeter {
  claim identical(result.scan, settings) and result.lines == 0 and result.ticks == 0
  claim result.even_row_photons == 0 and result.odd_row_photons == 0

  LagMeter {
    scan: settings,
    mirror: Mirror(settings.width, settings.motion),
    profiles: List.filled(settings.height, List.filled(part_count(settings.width), 0.0)),
  }
}

// Adds a frame to the measurement. If the frame is refused, nothing changes.
export fn LagMeter.add(edit self, frame: Frame) fails MeterRefusal {
  // **Kept out.** A flagged frame has no effect on the answer.
  claim succeeds == (frame.is_whole() and frame.scan == @scan and not frame.is_binned())
  claim if fails { identical(self, old self) }

  claim identical(@scan, old @scan)
  claim if succeeds {
    @lines == old @lines + frame.lines.size
      and @ticks == old @ticks + frame.lines.sum(line => line.end_time - line.start_time)
      and @even_row_photons == old @even_row_photons + photons_in_rows(frame.lines, 0)
      and @odd_row_photons == old @odd_row_photons + photons_in_rows(frame.lines, 1)
  }

  if frame.is_flagged() { fail :flagged }

  // Binning mixes the two directions.
  if frame.scan != @scan or frame.is_binned() { fail :other_settings }

  for line in frame.lines {
    add_line(edit @profiles[line.row], line, @mirror, @scan.is_backward(line.row))
    @lines += 1
    @ticks += line.end_time - line.start_time

    photons = line.pixels.sum(pixel => pixel.count)
    if line.row % 2 == 0 { @even_row_photons += photons } else { @odd_row_photons += photons }
  }
}

// Returns the lag to set: the one at which neighboring rows agree best, within a sixteenth of a
// line's average time of the frames' own. It's none unless they clearly share features there.
export fn LagMeter.best_lag(self) -> Lag? {
  claim if result is not none {
    @scan.is_bidirectional and @scan.height > 1 and @even_row_photons != 0 and @odd_row_photons != 0
  }

  claim if result is some(lag) {
    (lag - @scan.lag_ticks).abs() <= @ticks.ceil_div(16 * @lines)
  }

  if not @scan.is_bidirectional or @even_row_photons == 0 or @odd_row_photons == 0 { return none }

  // An error in the lag slides the two directions apart by twice as much.
  parts_per_tick = 2.0 * F64(part_count(@scan.width)) * F64(@lines) / F64(@ticks)
  reach = @ticks.ceil_div(16 * @lines)
  profiles = @profiles.map(profile => smoothed(profile, @scan.width))
  agreement = Agreement(profiles, F64(reach) * parts_per_tick)

  // A tie goes to the lag that's nearest the frames' own.
  own = @scan.lag_ticks
  var best = own, best_score = agreement.at(0.0)
  for lag in max(own - reach, -max_lag)..=min(own + reach, max_lag) {
    score = agreement.at(F64(lag - own) * parts_per_tick)
    if score > best_score or (score == best_score and (lag - own).abs() < (best - own).abs()) {
      best = lag
      best_score = score
    }
  }

  if not agreement.is_clear_at(F64(best - own) * parts_per_tick) { return none }
  best
}

// Returns the number of photons in the even rows, for a parity of 0, or in the odd ones.
spec fn photons_in_rows(lines: [Line], parity: Int) -> Int {
  lines.sum(line => if line.row % 2 == parity { line.photon_count() } else { 0 })
}
