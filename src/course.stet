// A station's last few samples, for taking back any turns that a glitch seemed to make.
import ./angle { degree, half_turn, turn }
import ./timeline { Timeline }
import ./track { Sample }
import ./window { max_glitch }

// A step that's further than this from what the frequency explains is a jump.
const max_step = 90 * degree

// After a glitch, the angle is back within this much of its course.
const tolerance = 4 * degree

// `early` and `late` are running totals of the angle that the station's frequencies explain. Each
// step adds to one at the frequency that it began with, and to the other at the one it ended with.
data Waypoint {
  sample: Sample,
  early: Int = 0,
  late: Int = 0,
  is_jump: Bool = false,  // of the step that led here
  is_wild: Bool = false,  // It was found to be part of a glitch.
}

fn Waypoint.step_to(self, sample: Sample, timeline: Timeline) -> Waypoint {
  elapsed = timeline.duration_of(sample.instant - @sample.instant)
  next = Waypoint {
    sample,
    early: @early + timeline.angle_gained(@sample.frequency, elapsed),
    late: @late + timeline.angle_gained(sample.frequency, elapsed),
  }

  is_far = @sample.departure(sample, timeline).abs() > max_step
  Waypoint { ..next, is_jump: is_far and not @leads_to(next, timeline) }
}

// Whether `later` is on the course from here. A frequency may have changed at any time between two
// samples, and those that were reported on the way may have been wild too.
fn Waypoint.leads_to(self, later: Waypoint, timeline: Timeline) -> Bool {
  (moved, early, late) =
    (later.sample.angle - @sample.angle, later.early - @early, later.late - @late)
  @sample.departure(later.sample, timeline).abs() <= tolerance
    or [early, (early + late) / 2, late].any(gain => (moved - gain).abs() <= tolerance)
}

// Counts the turns of `later` as if the frames between had been lost.
fn Waypoint.skip_to(self, take later: Waypoint, timeline: Timeline) -> Waypoint {
  departure = @sample.departure(later.sample, timeline)
  later.sample.angle += angle.wrap(departure) - departure
  later
}

fn Waypoint.is_resumed_by(self, later: Waypoint, timeline: Timeline) -> Bool {
  @leads_to(@skip_to(later, timeline), timeline)
}

pub type Course { recent: List<Waypoint> = [] }

pub fn Course.new() -> Course { Course {} }

pub fn Course.last(self) -> Sample? { @recent.last()?.sample }

pub spec fn Course.has_jumped(self) -> Bool {
  any past in @recent { past.is_jump }
}

// The sample is less than half a turn from where each of the last few says that it should be.
pub spec fn Course.is_near(self, sample: Sample, timeline: Timeline) -> Bool {
  every past in @recent { past.sample.departure(sample, timeline).abs() < half_turn }
}

// Adds a sample, and returns it. If it ends a glitch with a jump, it loses the turns of that
// glitch.
pub fn Course.add(edit self, sample: Sample, timeline: Timeline) -> Sample {
  claim @last() == result
    and result == Sample { ..sample, angle: result.angle, glitch: result.glitch }
  claim (result.angle - sample.angle) % turn == 0

  // Turns are only taken back after a step of over 90°, and only to get back to an earlier course.
  claim result.angle == sample.angle or (@has_jumped() and not (old self).is_near(sample, timeline))
  claim if @has_jumped() and not (old self).has_jumped() {
    (old self).last() is some(last) and last.departure(sample, timeline).abs() > 90 * degree
  }

  var latest = Waypoint { sample }
  if @recent.last() is some(last) {
    latest = last.step_to(sample, timeline)
    @forget_before(last.sample.instant - timeline.most_in(max_glitch))
  }

  if @start_of_glitch(latest, timeline) is some(at) {
    latest = @recent[at].skip_to(latest, timeline)

    // Good samples between two like wild ones aren't the glitch.
    if not @recent[at].is_wild { latest.sample.glitch = @mark_glitch(at, timeline) }
  }

  @recent.push(latest)
  latest.sample
}

// Marks the waypoints that left the course from the one at this position. Returns how far back the
// first is that wasn't marked already.
fn Course.mark_glitch(edit self, from: Size, timeline: Timeline) -> Size {
  var length = 0
  for at in reverse from + 1..@recent.size {
    if @recent[at].is_wild or @recent[from].leads_to(@recent[at], timeline) { continue }
    @recent[at].is_wild = true
    length = @recent.size - at
  }

  length
}

// Keeps the last waypoint up to `instant`, since lost frames don't make a glitch any longer.
fn Course.forget_before(edit self, instant: Int) {
  while @recent.size > 1 and @recent[1].sample.instant <= instant { _ = @recent.remove(0) }
}

// The position of the waypoint whose course `latest` is back on, if there has been a jump since.
// Two of them may be a turn apart, so it's the first that wasn't wild, if there is one.
fn Course.start_of_glitch(self, latest: Waypoint, timeline: Timeline) -> Size? {
  jump = if latest.is_jump {
    @recent.size
  } else {
    try @recent.find_last_where(past => past.is_jump)
  }

  at = try (@recent.find_where(start => not start.is_wild and start.is_resumed_by(latest, timeline))
    else @recent.find_where(start => start.is_resumed_by(latest, timeline)))
  if at < jump { at } else { none }
}
