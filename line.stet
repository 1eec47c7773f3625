// Places the photons of one finished line in its pixels.
part proofs/line

import ./history { History, Photon, count_between, delay_between }
import ./mirror { Mirror }
import ./pixel { Pixel }
import ./record { Row }
import ./scan { Lag, LineTicks, Scan }
import ./timebase { Time }

// The photons that followed one laser pulse. They share a place in the image, so only their totals
// are kept, and a device that's stuck on one tick can't fill memory.
pub data Pulse { time: Time, count: Int, total_delay: Int }

// One pass of the mirror, from a line's start marker to its end marker. The mirror really began it
// at `start + lag`.
pub data Sweep { row: Row, start: Time, duration: LineTicks, is_backward: Bool, lag: Lag = 0 }

// One row of a frame. Its times are its markers' own, in laser pulses since the device's clock
// started. Its pixels run from left to right, whichever way the mirror went.
pub data Line { row: Row, start_time: Time, end_time: Time, pixels: List<Pixel> }

pub spec fn Line.photon_count(self) -> Int { @pixels.sum(pixel => pixel.count) }

// Whether each pixel has the count, total delay and average of just the photons that came while the
// laser was on it.
pub spec fn Line.shows(self, photons: [Photon], scan: Scan, mirror: Mirror) -> Bool {
  duration = @end_time - @start_time
  is_backward = scan.is_bidirectional and @row % 2 == 1
  1 <= duration <= 1 << 32 and @pixels.size == mirror.width and every step in 0..mirror.width {
    pixel = @pixels[if is_backward { mirror.width - 1 - step } else { step }]
    from = @start_time + scan.lag_ticks + mirror.first_tick(step, duration)
    until = @start_time + scan.lag_ticks + mirror.first_tick(step + 1, duration)
    pixel.count == count_between(photons, from, until)
      and pixel.total_delay == delay_between(photons, from, until)
      and pixel.has_true_mean()
  }
}

// Whether the lines were seen to their moved ends, and show the photons of the records.
pub spec fn are_true(lines: [Line], history: History, mirror: Mirror) -> Bool {
  every line in lines {
    line.end_time + history.scan.lag_ticks <= history.now()
      and line.shows(history.photons, history.scan, mirror)
  }
}

pub spec fn end_times(lines: [Line]) -> [Int] { lines.map(line => Int(line.end_time)) }

// Whether the pulses have the totals of the photons, for any span from one time until another.
pub spec fn sums_up(pulses: [Pulse], photons: [Photon], first: Int, end: Int) -> Bool {
  every from in first..=end {
    every until in first..=end {
      count_in_span(pulses, from, until) == count_between(photons, from, until)
        and delay_in_span(pulses, from, until) == delay_between(photons, from, until)
    }
  }
}

pub spec fn in_time_order(pulses: [Pulse]) -> Bool {
  every i in 0..pulses.size {
    every j in i..pulses.size { pulses[i].time <= pulses[j].time }
  }
}

spec fn count_in_span(pulses: [Pulse], from: Int, until: Int) -> Int {
  pulses.sum(pulse => if from <= pulse.time < until { pulse.count } else { 0 })
}

spec fn delay_in_span(pulses: [Pulse], from: Int, until: Int) -> Int {
  pulses.sum(pulse => if from <= pulse.time < until { pulse.total_delay } else { 0 })
}

// Whether a pixel holds just the photons that came from one time until another.
spec fn holds_span(pixel: Pixel, pulses: [Pulse], from: Int, until: Int) -> Bool {
  pixel.count == count_in_span(pulses, from, until)
    and pixel.total_delay == delay_in_span(pulses, from, until)
    and pixel.has_true_mean()
}

// Returns the time that the laser reaches a step's pixel.
fn Sweep.time_of(self, mirror: Mirror, step: Int) -> Int {
  require 0 <= step <= mirror.width

  @start + @lag + mirror.first_tick(step, @duration)
}

pub fn draw(mirror: Mirror, sweep: Sweep, pulses: [Pulse]) -> Line {
  proved require in_time_order(pulses)

  // **No turnaround.** No caller can put a photon from outside the sweep in the image.
  proved require every pulse in pulses {
    0 <= pulse.time - (sweep.start + sweep.lag) < sweep.duration
  }

  claim result.row == sweep.row and result.pixels.size == mirror.width
  claim result.start_time == sweep.start and result.end_time == sweep.start + sweep.duration

  // **Counted once.**
  claim result.photon_count() == pulses.sum(pulse => pulse.count)

  // **Right pixel.**
  claim every step in 0..mirror.width {
    pixel = result.pixels[if sweep.is_backward { mirror.width - 1 - step } else { step }]
    holds_span(pixel, pulses, sweep.time_of(mirror, step), sweep.time_of(mirror, step + 1))
  }

  average_dwell = F64(sweep.duration) / F64(mirror.width)
  var pixels = List<Pixel>(), next = 0, from = sweep.start + sweep.lag
  pixels.reserve(mirror.width)
  for step in 0..mirror.width {
    invariant pixels.size == step and from == sweep.time_of(mirror, step)

    // The pulses before `from` are used up.
    invariant splits_at(pulses, next, from)
    invariant pixels.sum(pixel => pixel.count) == pulses[..next].sum(pulse => pulse.count)

    // Each pixel so far has just the pulses of its own share of the time.
    invariant every done in 0..step {
      holds_span(pixels[done], pulses, sweep.time_of(mirror, done), sweep.time_of(mirror, done + 1))
    }

    until = sweep.time_of(mirror, step + 1)

    // No share ends before it begins.
    proof mirror.steps_are_in_order(step, sweep.duration)
    (count, total_delay) = gather(pulses, edit next, proof_only(from), until)

    // The dwell is the pulses that the pixel really got. Its ideal time is seldom a whole number of
    // them, and dividing by that would leave stripes.
    brightness = if count == 0 { 0.0 } else { F64(count) * average_dwell / F64(until - from) }
    pixels.push(Pixel(count, brightness, total_delay))
    from = until
  }

  if sweep.is_backward { pixels.reverse() }
  Line { row: sweep.row, start_time: sweep.start, end_time: sweep.start + sweep.duration, pixels }
}

// Whether the pulses before an index are just those that came before a time.
spec fn splits_at(pulses: [Pulse], index: Int, time: Int) -> Bool {
  0 <= index <= pulses.size and every i, pulse in pulses { (i < index) == (pulse.time < time) }
}

// Moves `next` past the pulses of a span, and returns their count of photons and total delay.
fn gather(pulses: [Pulse], edit next: Int, from: ProofOnly<Int>, until: Int) -> (Int, Int) {
  proved require in_time_order(pulses) and splits_at(pulses, next, from) and from <= until

  claim splits_at(pulses, next, until)
  claim result.0
    == pulses[..next].sum(pulse => pulse.count) - pulses[..old next].sum(pulse => pulse.count)
  claim result.0 == count_in_span(pulses, from, until)
  claim result.1 == delay_in_span(pulses, from, until)

  var count = 0, total_delay = 0
  while next < pulses.size and pulses[next].time < until {
    invariant old next <= next <= pulses.size
    invariant every i in 0..next { pulses[i].time < until }
    invariant count
      == pulses[..next].sum(pulse => pulse.count) - pulses[..old next].sum(pulse => pulse.count)
    invariant count == count_in_span(pulses[..next], from, until)
    invariant total_delay == delay_in_span(pulses[..next], from, until)

    count += pulses[next].count
    total_delay += pulses[next].total_delay
    next += 1
  }

  (count, total_delay)
}
