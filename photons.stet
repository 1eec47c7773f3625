// Sorts a scanning microscope's photon arrivals into pixels and frames.
import ./accumulator
import ./backlog { Backlog }
import ./frame { Frame, Framer, all_come_from, are_made_of, lines_in, photons_in, unflagged }
import ./history { Arrival, History, intact_frames, line_ends }
import ./line { are_true, end_times, lines_stay_true }
import ./meter
import ./record { Marker, Tick, decode, is_photon }
import ./scan { Scan }
import ./stretch { TimedMarker, follows }
import ./tally { Tally }
import ./timebase { Time, Timebase }

// Importing these makes their exports part of the library.
pub type Accumulator = accumulator.Accumulator
pub type LagMeter = meter.LagMeter

// A good scan has at most two markers on a tick, and so holds about 200,000 with the longest lag.
const max_held_markers = 250_000

// Turns one device's stream of records into frames.
pub type Builder {
  timebase: Timebase,
  // The clock's time at the last `finish`. No earlier photon is still held.
  began: Time = 0,
  // The markers that have arrived, and whose moved times the clock has yet to reach.
  pending: Deque<TimedMarker>,
  max_pending: Int,
  // The next marker of the latest one's frame, if that came and there was no room for it.
  missed: Marker? = none,
  backlog: Backlog,
  framer: Framer,
  counts: Tally,
  // What the records have said, which only proofs see.
  history: ProofOnly<History>,
}
  claim identical(@framer.scan, @backlog.scan)
  // **Counted once.**
  claim @counts.received == @counts.placed + @counts.waiting + @counts.discarded.total()
  claim @counts.waiting == @backlog.photon_count
  // **Bounded.** However long the clock is stuck, only so many markers are held.
  claim @pending.size <= @max_pending and 1 <= @max_pending <= 250_000
  // **True to the records.** Each part agrees with what they've said.
  claim identical(@backlog.scan, @history.scan) and @backlog.photons == @history.photons
  claim @timebase.last_overflow == 16_384 * @history.overflows and @timebase.tick == @history.tick
  claim @began == @history.began and @max_pending == @history.max_pending
  claim @missed == @history.missed
  claim @counts.clock_slips == @history.slips and @backlog.last_slip == @history.slip_times.last()
  claim @pending.size == @history.pending.size and every at, held in @pending.into_list() {
    held.marker == @history.pending[at].marker and held.time == @history.pending[at].time
  }
  claim @history.is_in_order()
  claim match (@backlog.last_marker, @history.markers.last()) {
    (some(held), some(seen)) => held.marker == seen.marker and held.time == seen.time
    (none, none) => true
    else => false
  }
  claim @framer.markers == @history.markers
  claim are_true(@framer.lines(), @history, @backlog.mirror)

// The placed photons that have left in finished frames.
pub spec fn Builder.photons_returned(self) -> Int { @counts.placed - @framer.photon_count() }

// Where a builder stood when a push began: how many markers had taken effect, how many photons had
// been returned, and when each line of the open frame ended.
spec data Checkpoint { markers: Int, photons: Int, line_ends: List<Int> }

// Whether these are the right frames to have finished since a checkpoint. `push` explains each
// part.
spec fn Builder.accounts_for(self, finished: [Frame], since: Checkpoint) -> Bool {
  0 <= since.markers <= @history.markers.size
    and @photons_returned() == since.photons + photons_in(finished)
    and are_true(lines_in(finished), @history, @backlog.mirror)
    and all_come_from(finished, @history.markers)
    and are_made_of(
      unflagged(finished),
      intact_frames(@history.markers, @history.scan.height, since.markers),
    )
    and end_times(lines_in(finished) + @framer.lines())
      == since.line_ends + line_ends(@history.markers[since.markers..])
}

export fn Builder.new(settings: Scan) -> Builder {
  claim result.tally() == Tally {} and result.photons_returned() == 0
  claim identical(result.history, History { scan: settings })

  Builder.holding(max_held_markers, settings)
}

// Tests use this to reach the limit on held markers with just a few.
pub fn Builder.holding(max_pending: Int, settings: Scan) -> Builder {
  require 1 <= max_pending <= max_held_markers

  Builder {
    timebase: Timebase(),
    pending: Deque(),
    max_pending,
    backlog: Backlog(settings),
    framer: Framer(settings),
    counts: Tally {},
    history: proof_only(History { scan: settings, max_pending }),
  }
}

// Takes the next records, in the order that the device sent them, and returns the frames that they
// finish. A buffer may end anywhere.
export fn Builder.push(edit self, records: [u32]) -> List<Frame> {
  claim identical(@history, (old @history).after_all(records))

  // **Counted once.**
  claim @tally().received == old @tally().received + records.count(is_photon)
  claim @photons_returned() == old @photons_returned() + photons_in(result)

  // **Right pixel.**
  claim are_true(lines_in(result), @history, @backlog.mirror)

  // **No turnaround.** Each line runs from its own start marker straight to its own end marker, and
  // both had its frame's counter.
  claim all_come_from(result, @history.markers)

  // **Flagged.** The unflagged frames are just those that lost no marker and had no bad timing.
  spec earlier = old @history.markers.size
  claim are_made_of(
    unflagged(result),
    intact_frames(@history.markers, @history.scan.height, earlier),
  )

  // **Every line, once.** Even a dark line in a flagged frame is returned or still held.
  claim end_times(lines_in(result) + @framer.lines())
    == old end_times(@framer.lines()) + line_ends(@history.markers[earlier..])

  since: ProofOnly<Checkpoint> = proof_only(
    Checkpoint {
      markers: earlier,
      photons: @photons_returned(),
      line_ends: end_times(@framer.lines()),
    }
  )

  var finished = List<Frame>()
  for at, word in records {
    invariant identical(@history, (old @history).after_all(records[..at]))
    invariant @counts.received == old @counts.received + records[..at].count(is_photon)
    invariant @accounts_for(finished, since)

    @add_record(word, edit finished, since)
  }

  finished
}

// Returns whether a marker has arrived and has yet to take effect. `finish` would drop it.
export fn Builder.holds_marker(self) -> Bool {
  claim result == not @history.pending.is_empty()

  not @pending.is_empty()
}

// Ends the scan. It drops the markers that haven't taken effect, discards the photons that are
// still waiting, and returns the frame that was being scanned, if there was one. The clock and the
// tally carry on if more records are pushed.
export fn Builder.finish(edit self) -> List<Frame> {
  claim identical(@history, (old @history).after_finish())

  // **Counted once.** Nothing stays behind.
  claim @tally().received == old @tally().received and @tally().waiting == 0
  claim @photons_returned() == old @photons_returned() + photons_in(result) == @tally().placed

  // **Right pixel.**
  claim are_true(lines_in(result), old @history, @backlog.mirror)

  // **No turnaround.**
  claim all_come_from(result, old @history.markers)

  // **Flagged.** A frame that's still open lacks its last marker.
  claim unflagged(result).is_empty()

  // **Every line, once.**
  claim identical(lines_in(result), old @framer.lines()) and @framer.lines().is_empty()

  @began = @timebase.now()
  @pending.clear()
  @missed = none
  (reason, count) = @backlog.end_stream()
  @counts.discarded.add(reason, count)
  @counts.waiting = 0

  var finished = List<Frame>()
  @framer.end_stream(edit finished)
  @history = proof_only(@history.after_finish())
  finished
}

// Returns where the photons have gone so far.
export fn Builder.tally(self) -> Tally {
  claim result.received == result.placed + result.waiting + result.discarded.total()
  claim result.clock_slips == @history.slips

  @counts
}

inline fn Builder.add_record(
  edit self,
  word: u32,
  edit finished: List<Frame>,
  since: ProofOnly<Checkpoint>,
) {
  proved require @accounts_for(finished, since)
  claim @accounts_for(finished, since)
  claim @counts.received == old @counts.received + if is_photon(word) { 1 } else { 0 }
  claim identical(@history, (old @history).after(word))

  match decode(word) {
    :photon(tick, delay) => {
      @advance_clock(tick, edit finished, since)
      proof lines_stay_true(lines_in(finished), @history, delay, @backlog.mirror)
      @add_photon(delay)
      prove @accounts_for(finished, since)
    }
    :marker(tick, marker) => {
      @advance_clock(tick, edit finished, since)
      @add_marker(marker, edit finished, since)
    }
    :overflow => @add_overflow(edit finished, since)
  }
}

fn Builder.add_photon(edit self, delay: u16) {
  claim identical(@history, (old @history).with_photon(delay))

  proof lines_stay_true(@framer.lines(), @history, delay, @backlog.mirror)
  @backlog.add_photon(@timebase.now(), delay)
  @counts.received += 1
  @counts.waiting += 1
  @history = proof_only(@history.with_photon(delay))
}

fn Builder.add_marker(
  edit self,
  marker: Marker,
  edit finished: List<Frame>,
  since: ProofOnly<Checkpoint>,
) {
  proved require @accounts_for(finished, since)
  claim @accounts_for(finished, since) and @counts.received == old @counts.received
  claim identical(@history, (old @history).with_marker(marker))

  arrived = TimedMarker { marker, time: @timebase.now() }
  if arrived.moved_time(@backlog.scan) < @began { return }

  // A stuck clock hides a gap from the time limits, so a marker from 16 frames later could pass for
  // the missed one, and leave its frame unflagged.
  if @missed == marker { return }

  if @pending.size == @max_pending {
    last = @pending[@pending.size - 1].marker
    if marker.frame == last.frame and follows(@backlog.scan, last, marker) { @missed = marker }
    @history = proof_only(@history.with_marker(marker))
    return
  }

  @missed = none
  @pending.push_back(arrived)
  @history = proof_only(@history.with_pending(marker))
  @catch_up(edit finished, since)
}

fn Builder.add_overflow(edit self, edit finished: List<Frame>, since: ProofOnly<Checkpoint>) {
  proved require @accounts_for(finished, since)
  claim @accounts_for(finished, since) and @counts.received == old @counts.received
  claim identical(@history, (old @history).with_overflow())

  @timebase.overflow()
  @history = proof_only(History { ..@history, overflows: @history.overflows + 1, tick: 0 })
  @catch_up(edit finished, since)
}

fn Builder.advance_clock(
  edit self,
  tick: Tick,
  edit finished: List<Frame>,
  since: ProofOnly<Checkpoint>,
) {
  proved require @accounts_for(finished, since)
  claim @accounts_for(finished, since) and @counts.received == old @counts.received
  claim identical(@history, (old @history).at_tick(tick))

  has_slipped = @timebase.advance(tick)
  @history =
    proof_only(History { ..@history, overflows: @history.overflows + Int(has_slipped), tick })
  @catch_up(edit finished, since)
  if has_slipped { @add_slip(finished, since) }
}

fn Builder.add_slip(edit self, finished: [Frame], since: ProofOnly<Checkpoint>) {
  proved require @accounts_for(finished, since)
  proved require @history.is_caught_up()
  claim @accounts_for(finished, since) and @counts.received == old @counts.received
  claim identical(@history, (old @history).with_slip())

  @backlog.note_slip(@timebase.now())
  @counts.clock_slips += 1
  @history = proof_only(@history.with_slip())
}

// Applies each marker whose moved time the clock has reached.
inline fn Builder.catch_up(edit self, edit finished: List<Frame>, since: ProofOnly<Checkpoint>) {
  proved require @accounts_for(finished, since)
  claim @accounts_for(finished, since) and @counts.received == old @counts.received
  claim identical(@history, (old @history).caught_up())
  claim @timebase == old @timebase
  claim @history.is_caught_up()

  while @pending.first() is some(next) and next.moved_time(@backlog.scan) <= @timebase.now() {
    invariant @accounts_for(finished, since) and @counts.received == old @counts.received
    invariant identical(@history.caught_up(), (old @history).caught_up())
    invariant @timebase == old @timebase

    @apply_next_marker(edit finished, since)
  }
}

fn Builder.apply_next_marker(edit self, edit finished: List<Frame>, since: ProofOnly<Checkpoint>) {
  proved require @history.pending.first() is some(next)
    and @history.moved_time(next) <= @history.now()
  proved require @accounts_for(finished, since)
  claim @accounts_for(finished, since) and @counts.received == old @counts.received
  claim identical(@history, (old @history).with_next_in_effect())
  claim @timebase == old @timebase

  due = @pending.pop_front() else panic("a marker is due")
  TimedMarker { marker, time } = due
  match take @backlog.end_stretch(due) {
    :drawn(whole, count) => {
      prove @history.would_end_line(Arrival { marker, time })
      @counts.placed += count
      @framer.mark(marker, time, is_late: false, whole, edit finished)
    }
    :discarded(reason, count) => {
      prove not @history.would_end_line(Arrival { marker, time })
      @counts.discarded.add(reason, count)
      is_late = marker.edge == :start and reason == :bad_timing
      @framer.mark(marker, time, is_late, none, edit finished)
    }
  }

  @counts.waiting = @backlog.photon_count
  @history = proof_only(@history.with_next_in_effect())
}
