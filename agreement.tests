const left: List<F64> = [0.0, 0.0, 1.0, 3.0, 1.0, 0.0, 0.0, 0.0, 0.0]
const right: List<F64> = [0.0, 0.0, 0.0, 0.0, 1.0, 3.0, 1.0, 0.0, 0.0]

test "rows agree fully at the shift that lays one on the other, and less at any other" {
  agreement = Agreement([right, left, right], 4.0)
  expect agreement.at(2.0) == 1.0
  expect agreement.at(each(-4.0, -2.0, 0.0, 1.0, 1.75, 2.25, 3.0, 4.0)) < 1.0
}

test "a feature that's slid out of the overlap doesn't count as agreement" {
  edge: List<F64> = [5.0, 0.0, 0.0, 0.0]
  agreement = Agreement([edge, edge], 6.0)
  expect agreement.at(0.0) == 1.0 and agreement.at(each(-6.0, -2.0, 2.0, 6.0)) == 0.0
}

test "a slanted edge favors neither side" {
  rows = List.filled_by(3, row => List.filled_by(15, at => if at == 6 + row { 1.0 } else { 0.0 }))
  agreement = Agreement(rows, 2.0)
  expect agreement.at(1.0) == agreement.at(-1.0)
}

test "rows clearly share a feature just where it lines up" {
  agreement = Agreement([right, left, right], 4.0)
  expect agreement.is_clear_at(2.0) and not agreement.is_clear_at(each(-4.0, -2.0, 0.0))
}

test "rounding errors aren't features" {
  row = List.filled_by(512, at => 0.1 + 1e-16 * F64(at % 7))
  agreement = Agreement([row, row], 4.0)
  shift = F64(each(-4..=4))
  expect agreement.at(shift) == 0.0 and not agreement.is_clear_at(shift)
}
