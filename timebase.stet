// Rebuilds absolute times from the short ticks in the records.
import ./record { Tick, ticks_per_overflow }

// The number of laser pulses since the device's clock started.
pub type Time = Int where it >= 0

pub type Timebase { pub readonly last_overflow: Time = 0, pub readonly tick: Tick = 0 }
  claim every method { @now() >= old @now() }

pub fn Timebase.new() -> Timebase { Timebase {} }

pub fn Timebase.now(self) -> Time { @last_overflow + @tick }

pub fn Timebase.overflow(edit self) {
  @last_overflow += ticks_per_overflow
  @tick = 0
}

// Moves to the tick of the next record, and returns whether the clock slipped. Records come in
// order, so a tick that goes back means that at least one overflow record was lost.
pub fn Timebase.advance(edit self, tick: Tick) -> Bool {
  has_slipped = tick < @tick
  if has_slipped { @overflow() }
  @tick = tick
  has_slipped
}
