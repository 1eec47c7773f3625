// Plays a made-up scan on a device with faults, and keeps what really happened beside its records.
import ./device { line_end, line_start, overflow, photon }

pub type Ticks = Int where 0 <= it <= 40_000
pub type Gap = Int where 1 <= it <= 17

pub type Fault =
  | loses_marker
  | repeats_marker
  | sends_stray(Gap)
  | loses_frames(Gap)
  | restarts_frame
  | loses_overflow
  | is_finished

// A marker, and the photons between it and the one before. Their offsets wrap around within that
// time, both ends included, so they can share a tick with either marker.
pub data Leg { ticks: Ticks, photons: List<(Ticks, u16)>, fault: Fault? = none }

pub fn without_faults(legs: [Leg]) -> List<Leg> { legs.map(leg => Leg { ..leg, fault: none }) }

// A marker that arrived. Its `place` is how many come before it in a whole frame, and `slips` is
// how many lost overflow records had shown by then.
pub data Arrival { counter: Int, place: Int, time: Int, slips: Int }

// The clock's time after a record, and how many of the session's photons and markers had come
// before that record.
pub data Progress { clock: Int, photons: Int, markers: Int }

// All that comes before one call of `finish`. A photon is its time and its delay.
pub data Session {
  records: List<u32> = [],
  photons: List<(Int, Int)> = [],
  markers: List<Arrival> = [],
  // The clock's time before the first record and after the last.
  began: Int = 0,
  ended: Int = 0,
  // The time of each record that showed a lost overflow record.
  slip_times: List<Int> = [],
  progress: List<Progress> = [],
}

fn Session.add(edit self, word: u32, clock: Int) {
  @records.push(word)
  @progress.push(Progress { clock, photons: @photons.size, markers: @markers.size })
  @ended = clock
}

// Returns the session as it stood after some of its records.
pub fn Session.after(self, count: Int) -> Session {
  next = @progress.get(count) else return self
  Session {
    ..self,
    photons: @photons[..next.photons],
    markers: @markers[..next.markers],
    ended: if count == 0 { @began } else { @progress[count - 1].clock },
  }
}

// Its times are early by any lost overflow records that left no trace.
pub data Truth { sessions: List<Session>, slips: Int }

type Device {
  session: Session = Session {},
  last_sent: Int = 0,
  loses_overflow: Bool = false,
  slips: Int = 0,
  unseen_ticks: Int = 0,
}

// Sends a record after the overflows that are due, and returns the time that it seems to have.
fn Device.send(edit self, time: Int, word: u32) -> Int {
  var due = time / 16_384 - @last_sent / 16_384
  if due > 0 and @loses_overflow {
    due -= 1
    @loses_overflow = false
    if due == 0 and time - @last_sent < 16_384 {
      @slips += 1
      @session.slip_times.push(time - @unseen_ticks)
    } else {
      @unseen_ticks += 16_384
    }
  }

  for _ in 0..due {
    @session.add(overflow, (@session.ended / 16_384 + 1) * 16_384)
  }

  @session.add(word, time - @unseen_ticks)
  @last_sent = time
  time - @unseen_ticks
}

fn Device.send_photons(edit self, photons: [(Int, Int)]) {
  for (time, delay) in photons {
    seen_at = @send(time, photon(time % 16_384, delay))
    @session.photons.push((seen_at, delay))
  }
}

fn Device.send_marker(edit self, time: Int, number: Int, per_frame: Int) {
  (counter, place) = (number / per_frame % 16, number % per_frame)
  (tick, row) = (time % 16_384, place / 2)
  word = if place % 2 == 0 { line_start(tick, counter, row) } else { line_end(tick, counter, row) }
  seen_at = @send(time, word)
  @session.markers.push(Arrival { counter, place, time: seen_at, slips: @slips })
}

// The scanner sweeps `rows` rows in a frame, which may be more than the image has.
pub fn play(rows: Int, first_counter: Int, legs: [Leg]) -> Truth {
  per_frame = 2 * rows
  var device = Device {}, sessions = List<Session>(), now = 0, number = first_counter * per_frame
  for leg in legs {
    photons = leg.photons.map(each => (now + each.0 % (leg.ticks + 1), Int(each.1))).sorted()
    device.send_photons(photons[..photons.size / 2])
    match leg.fault {
      some(:repeats_marker) => number = max(number - 1, 0)
      some(:loses_frames(gap)) => number += gap * per_frame
      some(:restarts_frame) => number -= number % per_frame
      some(:loses_overflow) => device.loses_overflow = true
      some(:is_finished) => {
        clock = device.session.ended
        sessions.push(replace(edit device.session, Session { began: clock, ended: clock }))
      }
      some(:loses_marker) | some(:sends_stray(_)) | none => {}
    }

    device.send_photons(photons[photons.size / 2..])
    now += leg.ticks
    if leg.fault is some(:sends_stray(gap)) { device.send_marker(now, number + gap, per_frame) }
    if leg.fault is not some(:loses_marker) { device.send_marker(now, number, per_frame) }
    number += 1
  }

  sessions.push(device.session)
  Truth { sessions, slips: device.slips }
}
