// A glitch is a short run of wild readings. A track has two ways to keep one from leaving a turn in
// its unwrapped angle, and each catches what the other can't.
//
// - Its `Lean` acts as each reading is unwrapped, and favors the way back from a recent jump. That
//   only matters for a step of about half a turn, but it works wherever the angle settles. So 0°,
//   179°, -6° ends at -6°, and not at 354°, though it never gets back on its course.
// - Its `Course` acts afterward, and takes back whole turns once the angle is on an earlier course
//   again. So 0°, 120°, 240°, 0° ends at 0°, though no step of that looks like a way back. It also
//   tells which readings were wild, so that they count as no slip.
import ./angle { degree }

// From its first wild reading to its last.
pub const max_glitch = 100ms

// A step that's further than this from what the frequency explains is a jump.
pub const max_step = 90 * degree
