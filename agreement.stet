// Scores how well neighboring rows agree, as the two directions' profiles slide past each other.

// Totals over the pairs of parts that one shift lays on top of each other.
type Overlap {
  size: Int = 0,
  forward: F64 = 0.0,
  backward: F64 = 0.0,
  squares: F64 = 0.0,
  products: F64 = 0.0,
}

// Adds the pairs in which the forward part is `shift` to the right of the backward one.
fn Overlap.add(edit self, forward: [F64], backward: [F64], shift: Int) {
  for at in max(0, -shift)..min(backward.size, forward.size - shift) {
    (a, b) = (forward[at + shift], backward[at])
    @size += 1
    @forward += a
    @backward += b
    @squares += a * a + b * b
    @products += a * b
  }
}

// Returns Lin's concordance correlation: 1 if each pair is equal, and 0 if they're unrelated. A
// plain difference would be least wherever a shift slides the features out of the overlap.
fn Overlap.concordance(self) -> F64 {
  if @size == 0 { return 0.0 }

  by_chance = 2.0 * @forward * @backward / F64(@size)
  spread = @squares - by_chance
  if spread > 0.0 { (2.0 * @products - by_chance) / spread } else { 0.0 }
}

// The score of each whole shift from -reach to reach.
pub type Agreement { reach: Int, scores: List<F64> }

// Takes the rows' profiles from the top, and scores the shifts of up to `furthest` parts each way.
// Each row is compared with the one above and the one below, so that a slanted edge pulls both
// ways.
pub fn Agreement.new(profiles: [List<F64>], furthest: F64) -> Agreement {
  reach = nearest(furthest) + 1
  var overlaps = List.filled(2 * reach + 1, Overlap {})
  for row in 1..profiles.size {
    (forward, backward) = if row % 2 == 1 { (row - 1, row) } else { (row, row - 1) }
    for at, edit overlap in overlaps {
      overlap.add(profiles[forward], profiles[backward], at - reach)
    }
  }

  Agreement { reach, scores: overlaps.map(overlap => overlap.concordance()) }
}

// Returns the score of any shift, from the parabola through the three whole ones that are nearest.
pub fn Agreement.at(self, shift: F64) -> F64 {
  whole = nearest(shift)
  at = @reach + whole
  (left, middle, right) = (@scores[at - 1], @scores[at], @scores[at + 1])
  rest = shift - F64(whole)
  middle + rest * (right - left) / 2.0 + rest * rest * ((left + right) / 2.0 - middle)
}

fn nearest(shift: F64) -> Int { shift.round().to_int() else panic("a shift is finite") }
