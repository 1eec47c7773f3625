part of line

// The pulses still sum up the photons when the latest pulse joins them, and time moves on.
pub proof fn latest_joins(pulses: [Pulse], latest: Pulse, photons: [Photon], first: Int, end: Int) {
  require first <= latest.time < end and sums_up(pulses, photons, first, latest.time)
  require every pulse in pulses { pulse.time < latest.time }
  require every photon in photons { photon.time <= latest.time }
  require latest.count == count_between(photons, latest.time, latest.time + 1)
  require latest.total_delay == delay_between(photons, latest.time, latest.time + 1)
  claim sums_up(pulses + [latest], photons, first, end)

  prove every from in first..=end {
    every until in first..=end {
      count_in_span(pulses + [latest], from, until) == count_between(photons, from, until)
        and delay_in_span(pulses + [latest], from, until) == delay_between(photons, from, until)
    }
  } by {
    photons_end_at(photons, latest.time, from, until)
  }
}

proof fn photons_end_at(photons: [Photon], now: Int, from: Int, until: Int) {
  require every photon in photons { photon.time <= now }
  claim count_between(photons, from, until)
    == count_between(photons, min(from, now), min(until, now))
      + if from <= now < until { count_between(photons, now, now + 1) } else { 0 }
  claim delay_between(photons, from, until)
    == delay_between(photons, min(from, now), min(until, now))
      + if from <= now < until { delay_between(photons, now, now + 1) } else { 0 }
}

// Pulses before a span add nothing to it.
pub proof fn without_earlier(
  earlier: [Pulse],
  pulses: [Pulse],
  photons: [Photon],
  first: Int,
  end: Int,
) {
  require sums_up(earlier + pulses, photons, first, end)
  require every pulse in earlier { pulse.time < first }
  claim sums_up(pulses, photons, first, end)
}

// Pulses after a span add nothing to it.
pub proof fn without_later(
  pulses: [Pulse],
  later: [Pulse],
  photons: [Photon],
  first: Int,
  cut: Int,
  end: Int,
) {
  require sums_up(pulses + later, photons, first, end) and cut <= end
  require every pulse in later { pulse.time >= cut }
  claim sums_up(pulses, photons, first, cut)
}

// A photon that comes after some lines have ended changes none of them.
pub proof fn lines_stay_true(lines: [Line], history: History, delay: Int, mirror: Mirror) {
  require are_true(lines, history, mirror)
  claim are_true(lines, history.with_photon(delay), mirror)
}
