// Holds the photons since the last marker's moved time, until the next marker shows where they
// belong.
import ./history { Photon, count_between, delay_between, none_come_later }
import ./line {
  Line, Pulse, draw, in_time_order, latest_joins, sums_up, without_earlier, without_later,
}
import ./mirror { Mirror }
import ./recent { Recent }
import ./scan { Scan }
import ./stretch { DiscardReason, TimedMarker, judge, judge_last }
import ./timebase { Time }

// Pulses are settled at each marker, or once this many are overdue. It's slow to do so one by one.
const spare_pulses = 1024

// What became of the photons in a stretch, and how many there were.
pub type Outcome = drawn(Line, Int) | discarded(DiscardReason, Int, is_late: Bool)

pub type Backlog {
  pub readonly scan: Scan,
  pub readonly photon_count: Int = 0,
  pub readonly mirror: Mirror,
  pub readonly last_marker: TimedMarker? = none,
  // The time of the latest record that showed a slip of the clock.
  pub readonly last_slip: Time? = none,
  // The settled pulses of this stretch, for as long as it could still be a line.
  pulses: List<Pulse> = [],
  // The pulses after those, apart from the latest. There are none unless the lag is negative.
  recent: Recent = Recent(),
  // This is kept apart, since a marker may yet come on the same tick and claim it for the next
  // stretch.
  latest: Pulse = Pulse { time: 0, count: 0, total_delay: 0 },
  // Every photon since the stream began.
  pub readonly photons: ProofOnly<List<Photon>> = proof_only([]),
}
  claim @mirror.width == @scan.width and identical(@mirror.motion, @scan.motion)
  claim every method except [end_stretch, end_stream, begin_stretch] {
    @last_marker == old @last_marker
  }
  claim if @scan.lag_ticks >= 0 { @recent.pulses().is_empty() }
  claim in_time_order(@pulses + @recent.pulses())
  claim every pulse in @pulses { pulse.time < horizon(@scan, @latest.time) }
  claim every pulse in @recent.pulses() { pulse.time < @latest.time }
  claim if @last_marker is some(last) {
    began = last.moved_time(@scan)
    began <= horizon(@scan, @latest.time)
      and every pulse in @pulses + @recent.pulses() { began <= pulse.time }
  }
  claim if could_be_line(@scan, @last_marker, @latest.time) {
    @photon_count == @pulses.sum(pulse => pulse.count) + @recent.photon_count + @latest.count
  }
  // **Right pixel.** The pulses keep each photon's time and delay.
  claim every photon in @photons { photon.time <= @latest.time }
  claim @latest.count == count_between(@photons, @latest.time, @latest.time + 1)
  claim @latest.total_delay == delay_between(@photons, @latest.time, @latest.time + 1)
  claim if could_be_line(@scan, @last_marker, @latest.time) and @last_marker is some(last) {
    sums_up(@pulses + @recent.pulses(), @photons, last.moved_time(@scan), @latest.time)
  }
  claim sums_up(@recent.pulses(), @photons, horizon(@scan, @latest.time), @latest.time)

pub fn Backlog.new(scan: Scan) -> Backlog {
  claim identical(result.scan, scan) and result.photon_count == 0 and result.photons.is_empty()
  claim result.last_marker is none and result.last_slip is none

  Backlog { scan, mirror: Mirror(scan.width, scan.motion) }
}

// Call this after every marker whose moved time the slip's record has reached, and before any
// other, so that the slip comes before the end of whichever line is judged next.
pub fn Backlog.note_slip(edit self, time: Time) { @last_slip = time }

// Whether the clock has slipped since the earlier of the last marker's own and moved times.
fn Backlog.has_slipped(self) -> Bool {
  @last_marker is some(last)
    and @last_slip is some(slip)
    and slip > min(last.time, last.moved_time(@scan))
}

pub fn Backlog.add_photon(edit self, time: Time, delay: u16) {
  claim @photon_count == old @photon_count + 1
  claim @photons == old @photons + [Photon { time, delay }]

  @move_to(time)
  @photon_count += 1
  @latest.count += 1
  @latest.total_delay += delay
  @photons = proof_only(@photons + [Photon { time, delay }])
}

// Ends the stretch as a marker takes effect, which is at the later of its own time and its moved
// time. The photons from its moved time on stay for the next stretch.
pub fn Backlog.end_stretch(edit self, to: TimedMarker) -> Outcome {
  // **Counted once.**
  claim match result {
    :drawn(line, count) => line.photon_count() == count == old @photon_count - @photon_count
    :discarded(_, count, _) => count == old @photon_count - @photon_count
  }

  // **No turnaround.** Every good line is drawn, and reaches back no further than the last marker.
  claim (result is :drawn(_, _)) == (old judge(@scan, @last_marker, to, @has_slipped()) is :draw(_))
  claim if result is :drawn(line, _) {
    (old @last_marker) is some(first) and line.start_time == first.time and line.end_time == to.time
  }

  // **The right reason.**
  claim if result is :discarded(reason, _, is_late) {
    verdict = old judge(@scan, @last_marker, to, @has_slipped())
    if is_late { verdict == :late and reason == :bad_timing } else { verdict == :discard(reason) }
  }

  // **Right pixel.**
  claim if result is :drawn(line, _) { line.shows(@photons, @scan, @mirror) }

  claim @last_marker == to and @last_slip == old @last_slip

  @move_to(max(to.time, to.moved_time(@scan)))
  @settle()
  proof if could_be_line(@scan, @last_marker, @latest.time) and @last_marker is some(last) {
    (from, until) = (last.moved_time(@scan), to.moved_time(@scan))
    without_later(@pulses, @recent.pulses(), @photons, from, until, @latest.time)
  }

  count = @photon_count - @recent.photon_count - @latest.count
  outcome: Outcome = match judge(@scan, @last_marker, to, @has_slipped()) {
    :draw(sweep) => :drawn(draw(@mirror, sweep, @pulses), count)
    :discard(reason) => :discarded(reason, count, is_late: false)
    :late => :discarded(:bad_timing, count, is_late: true)
  }

  @begin_stretch(to)
  outcome
}

// Discards all that's held, as no marker will follow, and returns why and how many.
pub fn Backlog.end_stream(edit self) -> (DiscardReason, Int) {
  claim result.1 == old @photon_count and @photon_count == 0
  claim @last_marker is none and @last_slip is none and @photons.is_empty()

  discarded = (judge_last(@last_marker), @photon_count)
  @begin_stretch(none)
  @last_slip = none
  @recent = Recent()
  @photon_count = 0
  @latest = Pulse { time: @latest.time, count: 0, total_delay: 0 }
  @photons = proof_only([])
  discarded
}

fn Backlog.begin_stretch(edit self, from: TimedMarker?) {
  proved require if from is some(first) {
    first.moved_time(@scan) == horizon(@scan, @latest.time)
      and every pulse in @recent.pulses() { pulse.time >= horizon(@scan, @latest.time) }
  }

  @last_marker = from
  @pulses.clear()
  @photon_count = @recent.photon_count + @latest.count
}

inline fn Backlog.move_to(edit self, time: Time) {
  require time >= @latest.time
  claim @latest.time == time and @photon_count == old @photon_count and @photons == old @photons
  claim @last_slip == old @last_slip and identical(@mirror, old @mirror)
  claim identical(@scan, old @scan)

  if time == @latest.time { return }

  proof none_come_later(@photons, time, time + 1)
  proof if could_be_line(@scan, @last_marker, time) and @last_marker is some(last) {
    latest_joins(@pulses + @recent.pulses(), @latest, @photons, last.moved_time(@scan), time)
  }

  proof latest_joins(@recent.pulses(), @latest, @photons, horizon(@scan, @latest.time), time)

  passed = replace(edit @latest, Pulse { time, count: 0, total_delay: 0 })
  if @scan.lag_ticks < 0 {
    @recent.add(passed)
    if @recent.size() > spare_pulses - @scan.lag_ticks { @settle() }
  } else if could_be_line(@scan, @last_marker, time) {
    @pulses.push(passed)
  }
}

// Gives this stretch the recent pulses that came before the horizon.
fn Backlog.settle(edit self) {
  claim identical(self, Backlog { ..old self, pulses: @pulses, recent: @recent })
  claim every pulse in @recent.pulses() { pulse.time >= horizon(@scan, @latest.time) }

  is_kept = could_be_line(@scan, @last_marker, @latest.time)
  until = horizon(@scan, @latest.time)
  spec var settled = List<Pulse>()
  while @recent.take_before(until) is some(pulse) {
    invariant old @recent.pulses() == settled + @recent.pulses()
    invariant every each in settled { each.time < until }
    invariant @pulses == if is_kept { old @pulses + settled } else { old @pulses }

    if is_kept { @pulses.push(pulse) }
    spec settled = settled + [pulse]
  }

  proof without_earlier(settled, @recent.pulses(), @photons, until, @latest.time)
}

// Returns the earliest moved time of any marker that takes effect from now on.
fn horizon(scan: Scan, now: Time) -> Int { now + min(scan.lag_ticks, 0) }

fn could_be_line(scan: Scan, from: TimedMarker?, now: Time) -> Bool {
  from is some(first)
    and first.marker.edge == :start
    and horizon(scan, now) - first.moved_time(scan) <= scan.max_line_ticks
}
