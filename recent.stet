// Holds back the latest pulses of a mirror that runs ahead, since a marker that's yet to arrive may
// have a moved time before them.
import ./line { Pulse }

pub type Recent { queue: Deque<Pulse> = Deque(), pub readonly photon_count: Int = 0 }
  claim @photon_count == @queue.into_list().sum(pulse => pulse.count)

pub fn Recent.new() -> Recent { Recent {} }

pub spec fn Recent.pulses(self) -> [Pulse] { @queue.into_list() }

pub fn Recent.size(self) -> Size { @queue.size }

pub inline fn Recent.add(edit self, pulse: Pulse) {
  claim @pulses() == old @pulses() + [pulse]

  @queue.push_back(pulse)
  @photon_count += pulse.count
}

// Removes and returns the oldest pulse, if it came before a time.
pub fn Recent.take_before(edit self, time: Int) -> Pulse? {
  claim old @pulses() == if result is some(pulse) { [pulse] + @pulses() } else { @pulses() }
  claim (result is not none) == old (@pulses().first() is some(first) and first.time < time)

  oldest = try @queue.first()
  if oldest.time >= time { return none }

  @photon_count -= oldest.count
  @queue.pop_front()
}
