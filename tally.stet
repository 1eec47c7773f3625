import ./stretch { DiscardReason }

// The photons that were left out of the image, by reason.
pub data Discards {
  // They came between the end of one line and the start of the next, while the mirror turned.
  turnaround: Int = 0,
  // A marker on one side of them was lost, so there's no telling where the laser was.
  missing_marker: Int = 0,
  // Their line was too short or too long, or lost an overflow record, or their turnaround was too
  // long.
  bad_timing: Int = 0,
  // They came before the first line, after the last one, or in a row below the image.
  outside_scan: Int = 0,
}

pub spec fn Discards.total(self) -> Int {
  @turnaround + @missing_marker + @bad_timing + @outside_scan
}

pub fn Discards.add(edit self, reason: DiscardReason, count: Int) {
  match reason {
    :turnaround => @turnaround += count
    :missing_marker => @missing_marker += count
    :bad_timing => @bad_timing += count
    :outside_scan => @outside_scan += count
  }
}

// Where the photons have gone. Each one that was received is placed, waiting or discarded.
pub data Tally {
  received: Int = 0,
  // These are in a pixel, of a frame that was returned or of the one that's being scanned.
  placed: Int = 0,
  // These are waiting for the marker after them to take effect.
  waiting: Int = 0,
  discarded: Discards = Discards {},
  // How often a tick went back with no overflow record. Later times may be too early after that.
  clock_slips: Int = 0,
}
