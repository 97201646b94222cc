// Angles, in thousandths of a degree. They're integers so that following one for years loses
// nothing to rounding.

pub const degree = 1_000
pub const half_turn = 180 * degree
pub const turn = 360 * degree

// A position on the circle, as an instrument reports it. A plain Int is an unwrapped angle, which
// also counts whole turns.
pub type Angle = Int where -half_turn <= it < half_turn

pub fn wrap(unwrapped: Int) -> Angle {
  claim (result - unwrapped) % turn == 0

  rest = unwrapped.floor_mod(turn)
  if rest < half_turn { rest } else { rest - turn }
}

// Returns the unwrapped angle nearest to `expected` that's at this position on the circle.
pub fn unwrap(angle: Angle, expected: Int) -> Int {
  claim (result - angle) % turn == 0
  claim -half_turn <= result - expected < half_turn

  expected + wrap(angle - expected)
}

// Wrapping loses nothing, however many turns an angle has made and wherever it crosses the seam.
pub proof fn unwrap_undoes_wrap(actual: Int, expected: Int) {
  require -half_turn <= actual - expected < half_turn

  claim unwrap(wrap(actual), expected) == actual
}

expect wrap(180 * degree) == -180 * degree
expect wrap(-181 * degree) == 179 * degree
expect unwrap(-179 * degree, 179 * degree) == 181 * degree
expect unwrap(179 * degree, -899 * degree) == -901 * degree
