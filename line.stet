// Places the photons of one finished line in its pixels.
import ./mirror { Mirror }
import ./pixel { Pixel }
import ./record { Row }
import ./scan { LineTicks }
import ./timebase { Time }

pub data Photon { time: Time, delay: u16 }

// One pass of the mirror, from a line's start marker to its end marker.
pub data Sweep { row: Row, start: Time, duration: LineTicks, is_backward: Bool }

// One row of a frame. Its times count laser pulses since the device's clock started, and its pixels
// run from left to right, whichever way the mirror went.
pub data Line { row: Row, start_time: Time, end_time: Time, pixels: List<Pixel> }

pub spec fn Line.photon_count(self) -> Int { @pixels.sum(pixel => pixel.count) }

pub spec fn in_time_order(photons: [Photon]) -> Bool {
  every i in 0..photons.size {
    every j in i..photons.size { photons[i].time <= photons[j].time }
  }
}

// Whether a pixel holds just the photons that came from one time until another.
spec fn holds_span(pixel: Pixel, photons: [Photon], from: Int, until: Int) -> Bool {
  pixel.count == photons.count(photon => from <= photon.time < until)
    and pixel.total_delay == photons.sum(photon => delay_in_span(photon, from, until))
}

spec fn delay_in_span(photon: Photon, from: Int, until: Int) -> Int {
  if from <= photon.time < until { photon.delay } else { 0 }
}

// Returns the time that the laser reaches a step's pixel.
fn Sweep.time_of(self, mirror: Mirror, step: Int) -> Time {
  require 0 <= step <= mirror.width

  @start + mirror.first_tick(step, @duration)
}

pub fn draw(mirror: Mirror, sweep: Sweep, photons: [Photon]) -> Line {
  proved require in_time_order(photons)

  // **No turnaround.** No caller can put a photon from outside the sweep in the image.
  proved require every photon in photons { 0 <= photon.time - sweep.start < sweep.duration }

  claim result.row == sweep.row and result.pixels.size == mirror.width

  // **Counted once.**
  claim result.photon_count() == photons.size

  // **Right pixel.**
  claim every step in 0..mirror.width {
    pixel = result.pixels[if sweep.is_backward { mirror.width - 1 - step } else { step }]
    holds_span(pixel, photons, sweep.time_of(mirror, step), sweep.time_of(mirror, step + 1))
  }

  var pixels = List<Pixel>(), next = 0
  pixels.reserve(mirror.width)
  for step in 0..mirror.width {
    invariant pixels.size == step and pixels.sum(pixel => pixel.count) == next
    invariant splits_at(photons, next, sweep.time_of(mirror, step))
    invariant every done in 0..step {
      holds_span(
        pixels[done],
        photons,
        sweep.time_of(mirror, done),
        sweep.time_of(mirror, done + 1),
      )
    }

    spec from = sweep.time_of(mirror, step)
    until = sweep.time_of(mirror, step + 1)
    proof mirror.steps_are_in_order(step, sweep.duration)
    (count, total_delay) = gather(photons, next, proof_only(from), until)
    pixels.push(Pixel(count, F64(count) / mirror.dwell(step), total_delay))
    next += count
  }

  if sweep.is_backward { pixels.reverse() }
  Line { row: sweep.row, start_time: sweep.start, end_time: sweep.start + sweep.duration, pixels }
}

// Whether the photons before an index are just those that came before a time.
spec fn splits_at(photons: [Photon], index: Int, time: Int) -> Bool {
  0 <= index <= photons.size and every i, photon in photons { (i < index) == (photon.time < time) }
}

// Returns the number and the total delay of the photons in a span, which begin at `first`.
fn gather(photons: [Photon], first: Size, from: ProofOnly<Int>, until: Time) -> (Size, Int) {
  proved require in_time_order(photons) and splits_at(photons, first, from) and from <= until
  claim splits_at(photons, first + result.0, until)
  claim result.0 == photons.count(photon => from <= photon.time < until)
  claim result.1 == photons.sum(photon => delay_in_span(photon, from, until))

  var next = first, total_delay = 0
  while next < photons.size and photons[next].time < until {
    invariant first <= next <= photons.size
    invariant every i in 0..next { photons[i].time < until }
    invariant next - first == photons[..next].count(photon => from <= photon.time < until)
    invariant total_delay == photons[..next].sum(photon => delay_in_span(photon, from, until))

    total_delay += photons[next].delay
    next += 1
  }

  (next - first, total_delay)
}
