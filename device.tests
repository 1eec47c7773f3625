// Packs records as the device does, for the tests of the whole library.
import ./scan { Scan }

pub const overflow: u32 = 0xc000_0000

pub fn photon(tick: Int, delay: Int = 0) -> u32 { u32(delay * 16_384 + tick) }

pub fn line_start(tick: Int, frame: Int, row: Int) -> u32 {
  0x4000_0000 + u32((frame * 4096 + row) * 16_384 + tick)
}

pub fn line_end(tick: Int, frame: Int, row: Int) -> u32 {
  0x8000_0000 + u32((frame * 4096 + row) * 16_384 + tick)
}

// A record, and the time that it's sent.
pub data Timed { time: Int, word: u32 }

pub fn timed_photon(time: Int, delay: Int = 0) -> Timed {
  Timed { time, word: photon(time % 16_384, delay) }
}

pub fn timed_start(time: Int, frame: Int, row: Int) -> Timed {
  Timed { time, word: line_start(time % 16_384, frame, row) }
}

pub fn timed_end(time: Int, frame: Int, row: Int) -> Timed {
  Timed { time, word: line_end(time % 16_384, frame, row) }
}

// Records that share a tick stay in the order given. No overflow records are added.
pub fn by_time(records: [Timed]) -> List<u32> {
  records.sorted_by(record => record.time).map(record => record.word)
}

pub const two_by_two = Scan {
  width: 2,
  height: 2,
  motion: :linear,
  is_bidirectional: true,
  min_line_ticks: 10,
  max_line_ticks: 40_000,
  max_turnaround_ticks: 40_000,
}
