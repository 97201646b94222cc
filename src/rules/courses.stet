// Terms for claims about a station's course, on which rules/glitches rests.
part of course

pub spec fn Course.has_jumped(self) -> Bool {
  any past in @recent { past.is_jump }
}

// How far `end` is from the course that `start` sets.
pub spec fn distance(start: Sample, end: Sample, timeline: Timeline) -> Int {
  (end.angle - start.expected_angle(end.instant, end.frequency, timeline)).abs()
}

// The sample is less than half a turn from where each of the last few says that it should be.
pub spec fn Course.is_near(self, sample: Sample, timeline: Timeline) -> Bool {
  every past in @recent { distance(past.sample, sample, timeline) < half_turn }
}

// `start` came `age` samples ago, and was on the course of all that are kept from before it. Each
// of those says that `end` has the right turns.
pub spec fn Course.runs_through(
  self,
  start: Sample,
  age: Int,
  end: Sample,
  timeline: Timeline,
) -> Bool {
  opaque

  from = @recent.size - 1 - age
  0 <= from < @recent.size
    and @recent[from].sample == start
    and not @recent[from].is_wild
    and (every at in 0..from { @recent[at].leads_to(@recent[from], timeline) })
    and (every at in 0..=from { distance(@recent[at].sample, end, timeline) < half_turn })
    and every at in from + 1..@recent.size { @recent[at].sample.instant > start.instant }
}

// But for its turns the sample is `end`, which is within 4° of the course from `start`.
spec fn is_back(sample: Sample, start: Sample, end: Sample, timeline: Timeline) -> Bool {
  is_same_reading(sample, end) and distance(start, end, timeline) <= 4 * degree
}

spec fn is_same_reading(sample: Sample, other: Sample) -> Bool {
  sample.instant == other.instant
    and sample.frequency == other.frequency
    and (sample.angle - other.angle) % turn == 0
}

pub spec fn Course.has_jumped_within(self, age: Int) -> Bool {
  opaque

  any at in max(@recent.size - age, 0)..@recent.size { @recent[at].is_jump }
}

// The course from before a glitch outlasts it, and a sample that's back on it gets its turns.
pub spec fn Course.ends_glitches(self, was: Course, sample: Sample, timeline: Timeline) -> Bool {
  every start: Sample, age: Int, end: Sample {
    if was.runs_through(start, age, end, timeline)
        and was.last() is some(last)
        and last.instant - start.instant <= timeline.most_in(max_glitch)
        and sample.instant > start.instant {
      is_jump =
        last.frequency == sample.frequency and distance(last, sample, timeline) > 90 * degree
      has_jumped = is_jump or was.has_jumped_within(age)
      @runs_through(start, age + 1, end, timeline)
        and (if has_jumped { @has_jumped_within(age + 1) })
        and if has_jumped and is_back(sample, start, end, timeline) { @last()?.angle == end.angle }
    }
  }
}

// Turns are only taken back after a step of over 90°, and only to get back to an earlier course.
pub spec fn Course.keeps_turns(self, was: Course, sample: Sample, timeline: Timeline) -> Bool {
  last = was.last() else return @last() == sample
  if not was.has_jumped() and distance(last, sample, timeline) <= 90 * degree {
    @last()?.angle == sample.angle and not @has_jumped()
  } else {
    @last()?.angle == sample.angle or not was.is_near(sample, timeline)
  }
}

spec fn is_marked(recent: [Waypoint], was: [Waypoint], from: Int, timeline: Timeline) -> Bool {
  recent.size == was.size and every at in 0..was.size {
    recent[at] == was[at]
      or (0 <= from < at
        and recent[at] == Waypoint { ..was[at], is_wild: true }
        and not was[from].leads_to(was[at], timeline))
  }
}
