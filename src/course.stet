// A station's last few samples, for taking back any turns that a glitch seemed to make.
// glitch.stet says why a track needs both this and a lean.
part rules/courses

import ./angle { degree, half_turn, turn }
import ./glitch { max_glitch, max_step }
import ./timeline { Timeline }
import ./track { Sample }

// After a glitch, the angle is back within this much of its course.
const tolerance = 4 * degree

// `early` and `late` are running totals of the angle that the station's frequencies explain. Each
// step adds to one at the frequency that it began with, and to the other at the one it ended with.
data Waypoint {
  sample: Sample,
  early: Int = 0,
  late: Int = 0,
  is_jump: Bool = false,  // of the step that led here
  is_wild: Bool = false,  // It was found to be part of a glitch.
}

fn Waypoint.step_to(self, sample: Sample, timeline: Timeline) -> Waypoint {
  elapsed = timeline.duration_of(sample.instant - @sample.instant)
  next = Waypoint {
    sample,
    early: @early + timeline.angle_gained(@sample.frequency, elapsed),
    late: @late + timeline.angle_gained(sample.frequency, elapsed),
  }

  is_far = @sample.departure(sample, timeline).abs() > max_step
  Waypoint { ..next, is_jump: is_far and not @leads_to(next, timeline) }
}

// Whether `later` is on the course from here. A frequency may have changed at any time between two
// samples, and those that were reported on the way may have been wild too.
fn Waypoint.leads_to(self, later: Waypoint, timeline: Timeline) -> Bool {
  (moved, early, late) =
    (later.sample.angle - @sample.angle, later.early - @early, later.late - @late)
  @sample.departure(later.sample, timeline).abs() <= tolerance
    or [early, (early + late) / 2, late].any(gain => (moved - gain).abs() <= tolerance)
}

// Counts the turns of `later` as if the frames between had been lost.
fn Waypoint.skip_to(self, take later: Waypoint, timeline: Timeline) -> Waypoint {
  claim every end: Sample {
    if is_same_reading(later.sample, end) and distance(@sample, end, timeline) < half_turn {
      result.sample.angle == end.angle
    }
  }

  departure = @sample.departure(later.sample, timeline)
  later.sample.angle += angle.wrap(departure) - departure
  later
}

fn Waypoint.is_resumed_by(self, later: Waypoint, timeline: Timeline) -> Bool {
  claim every end: Sample {
    if is_back(later.sample, @sample, end, timeline) { result }
  }

  @leads_to(@skip_to(later, timeline), timeline)
}

pub type Course { recent: List<Waypoint> = [] }

pub fn Course.new() -> Course { Course {} }

pub fn Course.last(self) -> Sample? { @recent.last()?.sample }

// Adds a sample, and returns it less the turns of any glitch that it ends.
pub fn Course.add(edit self, sample: Sample, timeline: Timeline) -> Sample {
  claim @last() == result and is_same_reading(result, sample)
  claim @keeps_turns(old self, sample, timeline)
  claim @ends_glitches(old self, sample, timeline)

  var latest = Waypoint { sample }
  if @recent.last() is some(last) {
    latest = last.step_to(sample, timeline)
    @forget_before(last.sample.instant - timeline.most_in(max_glitch))
  }

  latest = @end_glitch(latest, timeline)
  @push(latest)
  latest.sample
}

fn Course.push(edit self, latest: Waypoint) {
  claim every start: Sample, age: Int, end: Sample, timeline: Timeline {
    if (old self).runs_through(start, age, end, timeline) {
      @runs_through(start, age + 1, end, timeline) or latest.sample.instant <= start.instant
    }
  }

  claim every age: Size {
    if latest.is_jump or (old self).has_jumped_within(age) { @has_jumped_within(age + 1) }
  }

  @recent.push(latest)
}

// Returns `latest` as it is, unless it ends a glitch with a jump.
fn Course.end_glitch(edit self, latest: Waypoint, timeline: Timeline) -> Waypoint {
  claim result.is_jump == latest.is_jump and is_same_reading(result.sample, latest.sample)
  claim @has_jumped() == (old self).has_jumped()
  claim result.sample.angle == latest.sample.angle
    or ((latest.is_jump or @has_jumped()) and not (old self).is_near(latest.sample, timeline))
  claim every age: Int { @has_jumped_within(age) == (old self).has_jumped_within(age) }
  claim every start: Sample, age: Int, end: Sample {
    if (old self).runs_through(start, age, end, timeline) {
      @runs_through(start, age, end, timeline)
    }
  }

  claim every start: Sample, age: Int, end: Sample {
    if (old self).runs_through(start, age, end, timeline)
        and (latest.is_jump or (old self).has_jumped_within(age))
        and is_back(latest.sample, start, end, timeline) {
      result.sample.angle == end.angle
    }
  }

  at = @start_of_glitch(latest, timeline) else return latest
  var back = @recent[at].skip_to(latest, timeline)

  // Good samples between two like wild ones aren't the glitch.
  if not @recent[at].is_wild { back.sample.glitch = @mark_glitch(at, timeline) }
  back
}

// Marks the waypoints that left the course from the one at this position. Returns how far back the
// first is that wasn't marked already.
fn Course.mark_glitch(edit self, from: Size, timeline: Timeline) -> Size {
  claim is_marked(@recent, old @recent, from, timeline)

  var length = 0
  for at in reverse from + 1..@recent.size {
    invariant is_marked(@recent, old @recent, from, timeline)

    if @recent[at].is_wild or @recent[from].leads_to(@recent[at], timeline) { continue }
    @recent[at].is_wild = true
    length = @recent.size - at
  }

  length
}

// Keeps the last waypoint up to `instant`, since lost frames don't make a glitch any longer.
fn Course.forget_before(edit self, instant: Int) {
  claim every start: Sample, age: Int, end: Sample, timeline: Timeline {
    if (old self).runs_through(start, age, end, timeline) and instant <= start.instant {
      @runs_through(start, age, end, timeline)
        and @has_jumped_within(age) == (old self).has_jumped_within(age)
    }
  }

  claim if @has_jumped() { (old self).has_jumped() }
  claim every sample: Sample, timeline: Timeline {
    if (old self).is_near(sample, timeline) { @is_near(sample, timeline) }
  }

  first = @recent.find_last_where(past => past.sample.instant <= instant) else return
  @recent.remove_range(0, first)
}

// The position of the waypoint whose course `latest` is back on, if there has been a jump since.
// Two of them may be a turn apart, so it's the first that wasn't wild, if there is one.
fn Course.start_of_glitch(self, latest: Waypoint, timeline: Timeline) -> Size? {
  claim every start: Sample, age: Int, end: Sample {
    if @runs_through(start, age, end, timeline)
        and (latest.is_jump or @has_jumped_within(age))
        and is_back(latest.sample, start, end, timeline) {
      result is some(at) and at < @recent.size - age
    }
  }

  jump = if latest.is_jump {
    @recent.size
  } else {
    try @recent.find_last_where(past => past.is_jump)
  }

  at = try (@recent.find_where(start => not start.is_wild and start.is_resumed_by(latest, timeline))
    else @recent.find_where(start => start.is_resumed_by(latest, timeline)))
  if at < jump { at } else { none }
}
