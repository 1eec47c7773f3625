// Scores how well neighboring rows agree, as the two directions' profiles slide past each other.

// Rows *clearly share features* if they score at least this. Noise scores about 0.01 in a scan of
// 512 by 512, and the demo's cells score 0.2 at twice the range that's searched.
const min_score = 0.15

// And this much of the score has to come from along the rows. The rest comes from some rows being
// brighter than others, which is so at any lag.
const min_part_along_rows = 0.2

// Light that varies by less than about a thousandth is even. Rounding errors would otherwise pass
// for features.
const min_variance = 1e-6

// Totals over the pairs of parts that one shift lays on top of each other. In each pair, a is the
// light from the forward row, and b is the light from the backward one.
type Overlap {
  // The number of pairs.
  size: Int = 0,
  // The sums of a and of b.
  forward: F64 = 0.0,
  backward: F64 = 0.0,
  // The sums of a² + b² and of a × b.
  squares: F64 = 0.0,
  products: F64 = 0.0,
  // What `squares` and `products` would be if each row were even, at its own average.
  even_squares: F64 = 0.0,
  even_products: F64 = 0.0,
}

// Adds the pairs in which the forward part is `shift` to the right of the backward one.
fn Overlap.add(edit self, forward: [F64], backward: [F64], shift: Int) {
  (from, until) = (max(0, -shift), min(backward.size, forward.size - shift))
  if from >= until { return }

  var forward_light = 0.0, backward_light = 0.0
  for at in from..until {
    (a, b) = (forward[at + shift], backward[at])
    forward_light += a
    backward_light += b
    @squares += a * a + b * b
    @products += a * b
  }

  @size += until - from
  @forward += forward_light
  @backward += backward_light
  @even_squares += (forward_light.powi(2) + backward_light.powi(2)) / F64(until - from)
  @even_products += forward_light * backward_light / F64(until - from)
}

// Returns Lin's concordance correlation: 1 if each pair is equal, and 0 if they're unrelated. A
// plain difference would be least wherever a shift slides the features out of the overlap.
fn Overlap.score(self) -> F64 {
  if @size == 0 { return 0.0 }

  by_chance = 2.0 * @forward * @backward / F64(@size)
  @part_of(2.0 * @products - by_chance, @squares - by_chance)
}

// Returns what the score would be if each row's average were taken from it.
fn Overlap.score_along_rows(self) -> F64 {
  @part_of(2.0 * (@products - @even_products), @squares - @even_squares)
}

fn Overlap.part_of(self, common: F64, spread: F64) -> F64 {
  if spread > min_variance * @squares { common / spread } else { 0.0 }
}

// The overlap at each whole shift from -reach to reach.
pub type Agreement { reach: Int, overlaps: List<Overlap> }

// Takes the rows' profiles from the top, and scores the shifts of up to `furthest` parts each way.
// Each row is compared with the one above and the one below, so that a slanted edge pulls both
// ways.
pub fn Agreement.new(profiles: [List<F64>], furthest: F64) -> Agreement {
  reach = nearest(furthest) + 1
  var overlaps = List.filled(2 * reach + 1, Overlap {})
  for row in 1..profiles.size {
    (forward, backward) = if row % 2 == 1 { (row - 1, row) } else { (row, row - 1) }
    for at, edit overlap in overlaps {
      overlap.add(profiles[forward], profiles[backward], at - reach)
    }
  }

  Agreement { reach, overlaps }
}

// Returns the score of any shift, from the parabola through the three whole ones that are nearest.
pub fn Agreement.at(self, shift: F64) -> F64 {
  whole = nearest(shift)
  at = @reach + whole
  (left, middle, right) =
    (@overlaps[at - 1].score(), @overlaps[at].score(), @overlaps[at + 1].score())
  rest = shift - F64(whole)
  middle + rest * (right - left) / 2.0 + rest * rest * ((left + right) / 2.0 - middle)
}

// Returns whether the rows clearly share features, at the whole shift that's nearest.
pub fn Agreement.is_clear_at(self, shift: F64) -> Bool {
  overlap = @overlaps[@reach + nearest(shift)]
  score = overlap.score()
  score >= min_score and overlap.score_along_rows() >= min_part_along_rows * score
}

fn nearest(shift: F64) -> Int { shift.round().to_int() else panic("a shift is finite") }
