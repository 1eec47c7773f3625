// Says what a stream of records means, for the claims to be about. It follows README.md's table,
// calls none of the code that it judges, and is never built.
import ./record { Marker }
import ./scan { Scan }

pub spec data Photon { time: Int, delay: Int }

pub spec data Arrival { marker: Marker, time: Int }

// A marker that took effect, its own time, whether it ended a line that's fit to be drawn, and
// whether it came too late to belong to the same pass as the one before.
pub spec data SeenMarker { marker: Marker, time: Int, ends_line: Bool, is_late: Bool }

// What the records have said so far. Its lists go back to the last `finish`.
pub spec data History {
  scan: Scan,
  max_held: Int = 250_000,
  overflows: Int = 0,
  tick: Int = 0,
  slips: Int = 0,
  // The clock's time at the last `finish`.
  began: Int = 0,
  // The time of each record that showed a slip.
  slip_times: List<Int> = [],
  // The markers that have arrived and are held, and those that have taken effect.
  held: List<Arrival> = [],
  markers: List<SeenMarker> = [],
  photons: List<Photon> = [],
  // The marker that the newest held one's frame needed next, if it came and found no room.
  missed: Marker? = none,
}

pub spec fn History.now(self) -> Int { 16_384 * @overflows + @tick }

pub spec fn History.moved_time(self, arrival: Arrival) -> Int { arrival.time + @scan.lag_ticks }

// Whether every marker is in effect whose moved time the clock has reached.
pub spec fn History.is_caught_up(self) -> Bool {
  every arrival in @held { @moved_time(arrival) > @now() }
}

// Whether the held markers and the slips are in time order, and no slip has come after both a
// held marker's own time and its moved time. So the latest slip tells whether any spoils a line.
pub spec fn History.is_in_order(self) -> Bool {
  (every i, arrival in @held {
    arrival.time <= @now()
      and (every j in i..@held.size { arrival.time <= @held[j].time })
      and every slip in @slip_times { slip <= arrival.time or slip < @moved_time(arrival) }
  }) and every slip in @slip_times { slip <= @slip_times[@slip_times.size - 1] <= @now() }
}

pub spec fn History.after_all(self, records: [u32]) -> History {
  last = records.last() else return self
  @after_all(records[..records.size - 1]).after(last)
}

pub spec fn History.after(self, word: u32) -> History {
  (kind, payload, tick) = (Int(word) / (1 << 30), Int(word) / 16_384 % 65_536, Int(word) % 16_384)
  (frame, row) = (payload / 4096, payload % 4096)
  match kind {
    0 => @at_tick(tick).with_photon(payload)
    1 => @at_tick(tick).with_marker(Marker { edge: :start, frame, row })
    2 => @at_tick(tick).with_marker(Marker { edge: :end, frame, row })
    else => @with_overflow()
  }
}

pub spec fn History.after_finish(self) -> History {
  History {
    ..self,
    began: @now(),
    slip_times: [],
    held: [],
    markers: [],
    photons: [],
    missed: none,
  }
}

pub spec fn History.with_overflow(self) -> History {
  History { ..self, overflows: @overflows + 1, tick: 0 }.caught_up()
}

// A tick that goes back means that an overflow record was lost.
pub spec fn History.at_tick(self, tick: Int) -> History {
  if tick >= @tick { return History { ..self, tick }.caught_up() }
  History { ..self, tick, overflows: @overflows + 1 }.caught_up().with_slip()
}

pub spec fn History.with_slip(self) -> History {
  History { ..self, slips: @slips + 1, slip_times: @slip_times + [@now()] }
}

pub spec fn History.with_photon(self, delay: Int) -> History {
  History { ..self, photons: @photons + [Photon { time: @now(), delay }] }
}

// A marker counts as never having arrived if its moved time is before the stream began, or if it
// would make too many wait. So does one that would pass for the marker that was missed.
pub spec fn History.with_marker(self, marker: Marker) -> History {
  if @now() + @scan.lag_ticks < @began or @missed == marker { return self }
  if @held.size < @max_held { return @with_held(marker).caught_up() }

  is_next = @held.last() is some(last)
    and marker.frame == last.marker.frame
    and position_of(marker) == position_of(last.marker) + 1
  if is_next { History { ..self, missed: marker } } else { self }
}

pub spec fn History.with_held(self, marker: Marker) -> History {
  History { ..self, held: @held + [Arrival { marker, time: @now() }], missed: none }
}

// A marker takes effect once the clock has reached its moved time.
pub spec fn History.caught_up(self) -> History {
  decreases @held.size

  next = @held.first() else return self
  if @moved_time(next) > @now() { return self }
  @with_next_in_effect().caught_up()
}

pub spec fn History.with_next_in_effect(self) -> History {
  next = @held.first() else return self
  (ends_line, is_late) = (@would_end_line(next), @would_be_late(next))
  seen = SeenMarker { marker: next.marker, time: next.time, ends_line, is_late }
  History { ..self, held: @held[1..], markers: @markers + [seen] }
}

// **Safe to stop.** Once no marker is held, no wait would put another in effect, and so none would
// complete a line or a frame.
pub proof fn History.waiting_gains_nothing(self, records: [u32]) {
  require @held.is_empty() and every word in records { not 1 <= Int(word) / (1 << 30) <= 2 }
  claim @after_all(records).held.is_empty() and @after_all(records).markers == @markers

  if not records.is_empty() { @waiting_gains_nothing(records[..records.size - 1]) }
}

// A record that brings the clock to every moved time leaves no marker held.
pub proof fn History.waiting_ends(self) {
  require every arrival in @held { @moved_time(arrival) <= @now() }
  claim @caught_up().held.is_empty()
  decreases @held.size

  if not @held.is_empty() { @with_next_in_effect().waiting_ends() }
}

// A line runs from a row's start straight to its end, in the image and in a time that's trusted.
pub spec fn History.would_end_line(self, next: Arrival) -> Bool {
  @markers.last() is some(last)
    and last.marker.edge == :start
    and next.marker == Marker { ..last.marker, edge: :end }
    and next.marker.row < @scan.height
    and @scan.min_line_ticks <= next.time - last.time <= @scan.max_line_ticks
    and not any slip in @slip_times { spoils(slip, last.time, next.time, @scan.lag_ticks) }
}

// A slip spoils a line if it's seen between the line's markers, or strictly between the earliest
// and the latest of their own and moved times. The record that shows a slip has a later time than
// all before it, so its time tells whether it came between two markers.
spec fn spoils(slip: Int, start: Int, end: Int, lag: Int) -> Bool {
  start < slip <= end or min(start, start + lag) < slip < max(end, end + lag)
}

// A row of the image has to start soon after the one above it ends.
pub spec fn History.would_be_late(self, next: Arrival) -> Bool {
  @markers.last() is some(last)
    and last.marker.edge == :end
    and next.marker.edge == :start
    and next.marker.frame == last.marker.frame
    and next.marker.row == last.marker.row + 1 < @scan.height
    and next.time - last.time > @scan.max_turnaround_ticks
}

pub spec fn count_between(photons: [Photon], from: Int, until: Int) -> Int {
  photons.count(photon => from <= photon.time < until)
}

pub spec fn delay_between(photons: [Photon], from: Int, until: Int) -> Int {
  photons.sum(photon => if from <= photon.time < until { photon.delay } else { 0 })
}

pub proof fn none_come_later(photons: [Photon], from: Int, until: Int) {
  require every photon in photons { photon.time < from }
  claim count_between(photons, from, until) == 0 and delay_between(photons, from, until) == 0
}

// Whether the last `count` markers are the first ones of one frame: each row's start and then its
// end, from the top, with one counter and nothing in between, none late, and every line fit to be
// drawn.
pub spec fn ends_intact(markers: [SeenMarker], count: Int) -> Bool {
  first = markers.size - count
  0 <= first < markers.size and every at in first..markers.size {
    seen = markers[at]
    seen.marker.frame == markers[first].marker.frame
      and position_of(seen.marker) == at - first
      and seen.ends_line == (seen.marker.edge == :end)
      and not seen.is_late
  }
}

// Returns the markers of each frame that lost none of them, in order. It leaves out the frames that
// ended within the first `skip` markers.
pub spec fn intact_frames(markers: [SeenMarker], height: Int, skip: Int) -> List<List<SeenMarker>> {
  if markers.size <= max(skip, 0) { return [] }

  earlier = intact_frames(markers[..markers.size - 1], height, skip)
  if not ends_intact(markers, 2 * height) { return earlier }
  earlier + [markers[markers.size - 2 * height..]]
}

// Returns the time of each marker that ended a line that's fit to be drawn.
pub spec fn line_ends(markers: [SeenMarker]) -> [Int] {
  markers.flat_map(seen => if seen.ends_line { [seen.time] } else { [] })
}

pub spec fn position_of(marker: Marker) -> Int {
  2 * marker.row + if marker.edge == :end { 1 } else { 0 }
}
