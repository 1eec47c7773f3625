// Holds each marker from when it arrives until the clock reaches its moved time.
import ./history { History }
import ./record { Marker }
import ./scan { Scan }
import ./stretch { TimedMarker, follows }
import ./timebase { Time, Timebase }

// A good scan has at most two markers on a tick, and so holds about 200,000 with the longest lag.
pub const default_max_held = 250_000

pub type HeldMarkers {
  scan: Scan,
  max_held: Int,
  // The oldest comes first.
  queue: Deque<TimedMarker> = Deque(),
  // The clock's time when this stream began. The photons from before then are gone.
  began: Time = 0,
  // The marker that the newest held one's frame needed next, if it came while the queue was full.
  // The counter wraps, so the same marker comes again 16 frames later, and a stuck clock hides that
  // gap from the time limits. Holding the second would leave the frame unflagged, so it's dropped
  // too, until some other marker is held and shows the gap.
  missed: Marker? = none,
}
  // **Bounded.** However long the clock is stuck, only so many markers are held.
  claim @queue.size <= @max_held and 1 <= @max_held <= 250_000

// Whether these are just the markers that the records say are held.
pub spec fn HeldMarkers.agree_with(self, history: History) -> Bool {
  identical(@scan, history.scan)
    and @max_held == history.max_held
    and @began == history.began
    and @missed == history.missed
    and @queue.size == history.held.size
    and every at, held in @queue.into_list() {
      held.marker == history.held[at].marker and held.time == history.held[at].time
    }
}

pub fn HeldMarkers.new(scan: Scan, max_held: Int) -> HeldMarkers {
  require 1 <= max_held <= default_max_held

  HeldMarkers { scan, max_held }
}

pub fn HeldMarkers.is_empty(self) -> Bool { @queue.is_empty() }

// Holds a marker and returns true, or else drops it, and it counts as never having arrived.
pub fn HeldMarkers.add(edit self, arrived: TimedMarker) -> Bool {
  marker = arrived.marker
  if arrived.moved_time(@scan) < @began or @missed == marker { return false }

  if @queue.size == @max_held {
    newest = @queue[@queue.size - 1].marker
    if marker.frame == newest.frame and follows(@scan, newest, marker) { @missed = marker }
    return false
  }

  @missed = none
  @queue.push_back(arrived)
  true
}

// Returns whether the clock has reached the oldest marker's moved time. It's asked for every
// photon, so it works out the clock's time only if a marker is held.
pub inline fn HeldMarkers.has_due(self, clock: Timebase) -> Bool {
  @queue.first() is some(oldest) and oldest.moved_time(@scan) <= clock.now()
}

pub fn HeldMarkers.take_oldest(edit self) -> TimedMarker? { @queue.pop_front() }

// Drops them all, and begins the next stream.
pub fn HeldMarkers.end_stream(edit self, now: Time) {
  @queue.clear()
  @began = now
  @missed = none
}
