// Sorts a scanning microscope's photon arrivals into pixels and frames.
import ./accumulator
import ./backlog { Backlog }
import ./frame { Frame }
import ./framer { Framer, all_come_from, are_made_of, lines_in, photons_in, unflagged }
import ./held { HeldMarkers, default_max_held }
import ./history { Arrival, History, intact_frames, line_ends }
import ./line { are_true, end_times, lines_stay_true }
import ./meter
import ./record { Marker, Tick, decode, is_photon }
import ./scan { Scan }
import ./stretch { TimedMarker }
import ./tally { Tally }
import ./timebase { Timebase }

// Importing these makes their exports part of the library.
pub type Accumulator = accumulator.Accumulator
pub type LagMeter = meter.LagMeter

// Turns one device's stream of records into frames.
pub type Builder {
  timebase: Timebase,
  held: HeldMarkers,
  backlog: Backlog,
  framer: Framer,
  counts: Tally,
  // What the records have said, which only proofs see.
  history: ProofOnly<History>,
}
  claim identical(@framer.scan, @backlog.scan)
  // **Counted once.**
  claim @counts.received == @counts.placed + @counts.waiting + @counts.discarded.total()
  claim @counts.waiting == @backlog.photon_count
  // **True to the records.** Each part agrees with what they've said.
  claim identical(@backlog.scan, @history.scan) and @backlog.photons == @history.photons
  claim @timebase.last_overflow == 16_384 * @history.overflows and @timebase.tick == @history.tick
  claim @held.agree_with(@history)
  claim @counts.clock_slips == @history.slips and @backlog.last_slip == @history.slip_times.last()
  claim @history.is_in_order()
  claim match (@backlog.last_marker, @history.markers.last()) {
    (some(last), some(seen)) => last.marker == seen.marker and last.time == seen.time
    (none, none) => true
    else => false
  }
  claim @framer.markers == @history.markers
  claim are_true(@framer.lines(), @history, @backlog.mirror)

// The placed photons that have left in finished frames.
pub spec fn Builder.photons_returned(self) -> Int { @counts.placed - @framer.photon_count() }

// Where a builder stood when a push began: how many markers had taken effect, how many photons had
// been returned, and when each line of the open frame ended.
spec data Checkpoint { markers: Int, photons: Int, line_ends: List<Int> }

// Whether these are the right frames to have finished since a checkpoint. `push` explains each
// part.
spec fn Builder.accounts_for(self, finished: [Frame], since: Checkpoint) -> Bool {
  0 <= since.markers <= @history.markers.size
    and @photons_returned() == since.photons + photons_in(finished)
    and are_true(lines_in(finished), @history, @backlog.mirror)
    and all_come_from(finished, @history.markers)
    and are_made_of(
      unflagged(finished),
      intact_frames(@history.markers, @history.scan.height, since.markers),
    )
    and end_times(lines_in(finished) + @framer.lines())
      == since.line_ends + line_ends(@history.markers[since.markers..])
}

export fn Builder.new(settings: Scan) -> Builder {
  claim result.tally() == Tally {} and result.photons_returned() == 0
  claim identical(result.history, History { scan: settings })

  Builder.holding(default_max_held, settings)
}

// Tests use this to reach the limit on held markers with just a few.
pub fn Builder.holding(max_held: Int, settings: Scan) -> Builder {
  Builder {
    timebase: Timebase(),
    held: HeldMarkers(settings, max_held),
    backlog: Backlog(settings),
    framer: Framer(settings),
    counts: Tally {},
    history: proof_only(History { scan: settings, max_held }),
  }
}

// Takes the next records, in the order that the device sent them, and returns the frames that they
// finish. A buffer may end anywhere.
export fn Builder.push(edit self, records: [u32]) -> List<Frame> {
  claim identical(@history, (old @history).after_all(records))

  // **Counted once.**
  claim @tally().received == old @tally().received + records.count(is_photon)
  claim @photons_returned() == old @photons_returned() + photons_in(result)

  // **Right pixel.**
  claim are_true(lines_in(result), @history, @backlog.mirror)

  // **No turnaround.** Each line runs from its own start marker straight to its own end marker, and
  // both had its frame's counter.
  claim all_come_from(result, @history.markers)

  // **Flagged.** The unflagged frames are just those that lost no marker and had no bad timing.
  spec earlier = old @history.markers.size
  claim are_made_of(
    unflagged(result),
    intact_frames(@history.markers, @history.scan.height, earlier),
  )

  // **Every line, once.** Even a dark line in a flagged frame is returned or still held.
  claim end_times(lines_in(result) + @framer.lines())
    == old end_times(@framer.lines()) + line_ends(@history.markers[earlier..])

  since: ProofOnly<Checkpoint> = proof_only(
    Checkpoint {
      markers: earlier,
      photons: @photons_returned(),
      line_ends: end_times(@framer.lines()),
    }
  )

  var finished = List<Frame>()
  for at, word in records {
    invariant identical(@history, (old @history).after_all(records[..at]))
    invariant @counts.received == old @counts.received + records[..at].count(is_photon)
    invariant @accounts_for(finished, since)

    @add_record(word, edit finished, since)
  }

  finished
}

// Returns whether a marker has arrived and has yet to take effect. `finish` would drop it.
export fn Builder.holds_marker(self) -> Bool {
  claim result == not @history.held.is_empty()

  not @held.is_empty()
}

// Ends the scan. It drops the markers that haven't taken effect, discards the photons that are
// still waiting, and returns the frame that was being scanned, if there was one. The clock and the
// tally carry on if more records are pushed.
export fn Builder.finish(edit self) -> List<Frame> {
  claim identical(@history, (old @history).after_finish())

  // **Counted once.** Nothing stays behind.
  claim @tally().received == old @tally().received and @tally().waiting == 0
  claim @photons_returned() == old @photons_returned() + photons_in(result) == @tally().placed

  // **Right pixel.**
  claim are_true(lines_in(result), old @history, @backlog.mirror)

  // **No turnaround.**
  claim all_come_from(result, old @history.markers)

  // **Flagged.** A frame that's still open lacks its last marker.
  claim unflagged(result).is_empty()

  // **Every line, once.**
  claim identical(lines_in(result), old @framer.lines()) and @framer.lines().is_empty()

  @held.end_stream(@timebase.now())
  (reason, count) = @backlog.end_stream()
  @counts.discarded.add(reason, count)
  @counts.waiting = 0

  var finished = List<Frame>()
  @framer.end_stream(edit finished)
  @history = proof_only(@history.after_finish())
  finished
}

// Returns where the photons have gone so far.
export fn Builder.tally(self) -> Tally {
  claim result.received == result.placed + result.waiting + result.discarded.total()
  claim result.clock_slips == @history.slips

  @counts
}

inline fn Builder.add_record(
  edit self,
  word: u32,
  edit finished: List<Frame>,
  since: ProofOnly<Checkpoint>,
) {
  proved require @accounts_for(finished, since)
  claim @accounts_for(finished, since)
  claim @counts.received == old @counts.received + if is_photon(word) { 1 } else { 0 }
  claim identical(@history, (old @history).after(word))

  match decode(word) {
    :photon(tick, delay) => {
      @advance_clock(tick, edit finished, since)
      proof lines_stay_true(lines_in(finished), @history, delay, @backlog.mirror)
      @add_photon(delay)
      prove @accounts_for(finished, since)
    }
    :marker(tick, marker) => {
      @advance_clock(tick, edit finished, since)
      @add_marker(marker, edit finished, since)
    }
    :overflow => @add_overflow(edit finished, since)
  }
}

fn Builder.add_photon(edit self, delay: u16) {
  claim identical(@history, (old @history).with_photon(delay))

  proof lines_stay_true(@framer.lines(), @history, delay, @backlog.mirror)
  @backlog.add_photon(@timebase.now(), delay)
  @counts.received += 1
  @counts.waiting += 1
  @history = proof_only(@history.with_photon(delay))
}

fn Builder.add_marker(
  edit self,
  marker: Marker,
  edit finished: List<Frame>,
  since: ProofOnly<Checkpoint>,
) {
  proved require @accounts_for(finished, since)
  claim @accounts_for(finished, since) and @counts.received == old @counts.received
  claim identical(@history, (old @history).with_marker(marker))

  if @held.add(TimedMarker { marker, time: @timebase.now() }) {
    @history = proof_only(@history.with_held(marker))
    @catch_up(edit finished, since)
  } else {
    // Nothing takes effect, but the history has to know if the marker was missed.
    @history = proof_only(@history.with_marker(marker))
  }
}

fn Builder.add_overflow(edit self, edit finished: List<Frame>, since: ProofOnly<Checkpoint>) {
  proved require @accounts_for(finished, since)
  claim @accounts_for(finished, since) and @counts.received == old @counts.received
  claim identical(@history, (old @history).with_overflow())

  @timebase.overflow()
  @history = proof_only(History { ..@history, overflows: @history.overflows + 1, tick: 0 })
  @catch_up(edit finished, since)
}

fn Builder.advance_clock(
  edit self,
  tick: Tick,
  edit finished: List<Frame>,
  since: ProofOnly<Checkpoint>,
) {
  proved require @accounts_for(finished, since)
  claim @accounts_for(finished, since) and @counts.received == old @counts.received
  claim identical(@history, (old @history).at_tick(tick))

  has_slipped = @timebase.advance(tick)
  @history =
    proof_only(History { ..@history, overflows: @history.overflows + Int(has_slipped), tick })
  @catch_up(edit finished, since)
  if has_slipped { @add_slip(finished, since) }
}

fn Builder.add_slip(edit self, finished: [Frame], since: ProofOnly<Checkpoint>) {
  proved require @accounts_for(finished, since)
  proved require @history.is_caught_up()
  claim @accounts_for(finished, since) and @counts.received == old @counts.received
  claim identical(@history, (old @history).with_slip())

  @backlog.note_slip(@timebase.now())
  @counts.clock_slips += 1
  @history = proof_only(@history.with_slip())
}

// Applies each marker whose moved time the clock has reached.
inline fn Builder.catch_up(edit self, edit finished: List<Frame>, since: ProofOnly<Checkpoint>) {
  proved require @accounts_for(finished, since)
  claim @accounts_for(finished, since) and @counts.received == old @counts.received
  claim identical(@history, (old @history).caught_up())
  claim @timebase == old @timebase
  claim @history.is_caught_up()

  while @held.has_due(@timebase) {
    invariant @accounts_for(finished, since) and @counts.received == old @counts.received
    invariant identical(@history.caught_up(), (old @history).caught_up())
    invariant @timebase == old @timebase

    @apply_next_marker(edit finished, since)
  }
}

fn Builder.apply_next_marker(edit self, edit finished: List<Frame>, since: ProofOnly<Checkpoint>) {
  proved require @history.held.first() is some(next) and @history.moved_time(next) <= @history.now()
  proved require @accounts_for(finished, since)
  claim @accounts_for(finished, since) and @counts.received == old @counts.received
  claim identical(@history, (old @history).with_next_in_effect())
  claim @timebase == old @timebase

  due = @held.take_oldest() else panic("a marker is due")
  TimedMarker { marker, time } = due
  match take @backlog.end_stretch(due) {
    :drawn(whole, count) => {
      prove @history.would_end_line(Arrival { marker, time })
      @counts.placed += count
      @framer.mark(marker, time, is_late: false, whole, edit finished)
    }
    :discarded(reason, count, is_late) => {
      prove not @history.would_end_line(Arrival { marker, time })
      @counts.discarded.add(reason, count)
      @framer.mark(marker, time, is_late, none, edit finished)
    }
  }

  @counts.waiting = @backlog.photon_count
  @history = proof_only(@history.with_next_in_effect())

  // The marker adds its own line's end to those since the checkpoint, if it ended one.
  prove line_ends(@history.markers[since.markers..])
    == line_ends((old @history).markers[since.markers..])
      + if (old @history).would_end_line(Arrival { marker, time }) { [Int(time)] } else { [] }
}
