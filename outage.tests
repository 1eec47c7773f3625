// Loses runs of markers from a steady scanner, and checks the flags against what the scanner did.
// Unlike the model, this knows nothing of the rules that cut a stream into frames.
import ./device { line_end, line_start, overflow, two_by_two }
import ./photons { Builder }
import ./scan { Scan }

type Height = Int where 1 <= it <= 4
type Count = Int where 0 <= it <= 33

// Some markers arrive, the scan may be restarted, and then some are lost.
data Spell { arrived: Count, restarts: Bool, lost_frames: Count, lost_markers: Count }
type Spells = List<Spell> where it.size <= 20

const ticks_per_marker = 32

type Scanner {
  height: Height,
  records: List<u32> = [],
  now: Int = 0,
  frame: Int = 0,
  // How many markers this pass has had, and how many of those arrived.
  place: Int = 0,
  arrived: Int = 0,
  // When each pass began that was swept to its end and lost no marker.
  whole_passes: List<Int> = [],
}

fn Scanner.begin_pass(edit self) {
  @place = 0
  @arrived = 0
}

fn Scanner.pass_marker(edit self, is_lost: Bool) {
  if not is_lost {
    (tick, frame, row) = (@now % 16_384, @frame % 16, @place / 2)
    word = if @place % 2 == 0 { line_start(tick, frame, row) } else { line_end(tick, frame, row) }
    @records.push(word)
    @arrived += 1
  }

  @place += 1
  @now += ticks_per_marker
  if @now % 16_384 == 0 { @records.push(overflow) }
  if @place < 2 * @height { return }

  if @arrived == @place { @whole_passes.push(@now - @place * ticks_per_marker) }
  @frame += 1
  @begin_pass()
}

test "just the passes that lost no marker are unflagged" (height: Height, spells: Spells) {
  var scanner = Scanner { height }
  for spell in spells {
    for _ in 0..spell.arrived { scanner.pass_marker(is_lost: false) }
    if spell.restarts { scanner.begin_pass() }
    lost = spell.lost_frames * 2 * height + spell.lost_markers % (2 * height)
    for _ in 0..lost { scanner.pass_marker(is_lost: true) }
  }

  var builder = Builder(Scan { ..two_by_two, height, max_line_ticks: 40, max_turnaround_ticks: 40 })
  frames = builder.push(scanner.records) + builder.finish()
  unflagged = frames.filter(each => not each.is_flagged())
  expect unflagged.map(each => each.first_marker_time()) == scanner.whole_passes
}

test "just the passes that a stuck clock spares are unflagged" {
  (height, max_held) = (each(1, 2), each(1, 2, 3))

  // These markers come on the same tick as the one before. They can span 16 frames.
  (first, count) = (each(1..=4), each(0..=70))
  var records = List<u32>(), spared = List<Int>(), now = 0, on_tick = 0
  for pass in 0..48 {
    var is_spared = true, began = 0
    for place in 0..2 * height {
      is_stuck = first <= 2 * height * pass + place < first + count
      if not is_stuck { now += ticks_per_marker }
      on_tick = if is_stuck { on_tick + 1 } else { 1 }
      if place == 0 { began = now }

      (frame, row, is_end) = (pass % 16, place / 2, place % 2 == 1)
      records.push(if is_end { line_end(now, frame, row) } else { line_start(now, frame, row) })
      if on_tick > max_held or (is_end and is_stuck) { is_spared = false }
    }

    if is_spared { spared.push(began) }
  }

  // With this lag, each tick's markers take effect before the next ones arrive.
  var builder = Builder.holding(max_held, Scan { ..two_by_two, height, lag_ticks: 1 })
  unflagged = builder.push(records + [overflow]).filter(each => not each.is_flagged())
  expect unflagged.map(each => each.first_marker_time()) == spared
}
