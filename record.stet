// The layout of the device's 32-bit records. Any word is a valid record.
//
//     bits 31..30    bits 29..14                          bits 13..0
//     0 photon       delay in picoseconds                 tick
//     1 line start   frame counter (4), then row (12)     tick
//     2 line end     frame counter (4), then row (12)     tick
//     3 overflow     ignored                              ignored

pub const ticks_per_overflow = 1 << 14
pub const max_rows = 1 << 12
pub const frame_counter_period = 1 << 4

// The number of laser pulses since the last overflow.
pub type Tick = Int where 0 <= it < ticks_per_overflow
pub type Row = Int where 0 <= it < max_rows
pub type FrameCounter = Int where 0 <= it < frame_counter_period
pub type Edge = start | end

// What a line marker says about the scan.
pub data Marker { edge: Edge, frame: FrameCounter, row: Row }

pub type Record = photon(Tick, u16) | marker(Tick, Marker) | overflow

pub spec fn is_photon(word: u32) -> Bool { word < 0x4000_0000 }

pub fn decode(word: u32) -> Record {
  claim (result is :photon(_, _)) == is_photon(word)

  tick = Int(word & 0x3fff)
  payload = u16.wrap(word >> 14)
  frame = Int(payload >> 12)
  row = Int(payload & 0xfff)

  match word >> 30 {
    0 => :photon(tick, payload)
    1 => :marker(tick, Marker { edge: :start, frame, row })
    2 => :marker(tick, Marker { edge: :end, frame, row })
    else => :overflow
  }
}
