// From a wild reading that's half a turn out, the way back is no shorter than the way on. So the
// next angle is expected a little toward where the last one came from. glitch.stet says why a track
// needs both this and a course.
import ./angle { degree }
import ./glitch { max_glitch, max_step }
import ./timeline { Instant, Timeline }

// A move that the frequency explains to within 170° has to be followed exactly, so the lean must be
// under the other 10° of half a turn. One sample is then always less than 190° from where it should
// be, and a twentieth of that is under 10°, where a nineteenth isn't.
const max_surprise = 190 * degree
const surprise_per_lean = 20

// How far a sample was from where it was expected, or from its course before a recent jump.
type Surprise = Int where -max_surprise <= it <= max_surprise

pub type Lean { surprise: Surprise = 0, since: Instant = 0 }

pub fn Lean.new() -> Lean { Lean {} }

// What to add to the angle that's expected next.
pub fn Lean.angle(self) -> Int { -@surprise / surprise_per_lean }

// Call this for each sample that follows another, with how far it was from where it should be.
pub fn Lean.update(edit self, departure: Int, instant: Instant, timeline: Timeline) {
  // A jump is kept in mind for as long as it may be a glitch.
  if @surprise.abs() > max_step and instant - @since <= timeline.most_in(max_glitch) {
    @surprise = (@surprise + departure).clamp(-max_surprise, max_surprise)
  } else {
    self = Lean { surprise: departure, since: instant }
  }
}
