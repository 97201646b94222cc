// Wild readings leave no turn behind. The server never calls these functions.
part of track

// At a steady frequency, one reading adds no turn, whatever its angle, if the last few before it
// kept to one course and the one after it is within 4° of that.
pub fn wild_reading_adds_no_turn(
  track: Track,
  wild: angle.Angle,
  actual: Sample,
  timeline: Timeline,
) -> Bool {
  proved require track.course.last() is some(last)
    and track.course.runs_through(last, 0, actual, timeline)
    and not track.course.has_jumped()
    and last.frequency == actual.frequency
    and last.instant + 2 == actual.instant
  claim result

  start = track.course.last() else panic("it's required")
  if start.departure(actual, timeline).abs() > 4 * degree { return true }
  proof turning_adds_up(actual.frequency, timeline)
  var misled = copy track
  _ = misled.step(start.instant + 1, wild, start, 0, actual, timeline)
  _ = misled.step(actual.instant, angle.wrap(actual.angle), start, 1, actual, timeline)
  misled.course.last()?.angle == actual.angle
}

proof fn turning_adds_up(frequency: Millihertz, timeline: Timeline) {
  claim (turning(frequency, 2, timeline) - 2 * turning(frequency, 1, timeline)).abs() <= 10
}

// Nor do a tenth of a second of any angles, if a step into, through or out of them is over 90°.
pub fn glitch_adds_no_turn(
  track: Track,
  wild: [angle.Angle],
  actual: Sample,
  timeline: Timeline,
) -> Bool {
  proved require track.course.last() is some(last)
    and track.course.runs_through(last, 0, actual, timeline)
    and last.frequency == actual.frequency
    and last.instant + wild.size < actual.instant
    and course.distance(last, actual, timeline) <= 4 * degree
  proved require 10 * (wild.size - 1) < timeline.rate
  claim result

  start = track.course.last() else panic("it's required")
  var misled = copy track, has_jumped = false
  for at, reported in wild {
    invariant if has_jumped { misled.course.has_jumped_within(at) }

    if misled.step(start.instant + at + 1, reported, start, at, actual, timeline) {
      has_jumped = true
    }
  }

  is_jump =
    misled.step(actual.instant, angle.wrap(actual.angle), start, wild.size, actual, timeline)
  not (has_jumped or is_jump) or misled.course.last()?.angle == actual.angle
}

// Follows one reading of a glitch that runs from `start` to `end`. Returns whether it's a jump.
fn Track.step(
  edit self,
  instant: Instant,
  reported: angle.Angle,
  _start: Sample,
  _age: Int,
  end: Sample,
  timeline: Timeline,
) -> Bool {
  proved require @course.runs_through(_start, _age, end, timeline) and instant > _start.instant
  proved require @course.last() is some(last)
    and last.frequency == end.frequency
    and last.instant - _start.instant <= timeline.most_in(max_glitch)
  claim @course.runs_through(_start, _age + 1, end, timeline)
  claim @course.last() is some(last) and last.instant == instant and last.frequency == end.frequency
  claim if result or (old @course).has_jumped_within(_age) {
    @course.has_jumped_within(_age + 1)
      and if instant == end.instant
          and reported == angle.wrap(end.angle)
          and course.distance(_start, end, timeline) <= 4 * degree {
            @course.last()?.angle == end.angle
          }
  }

  claim if not result and not (old @course).has_jumped() {
    not @course.has_jumped()
      and (old @course).last() is some(last)
      and @course.last() is some(next)
      and (next.angle - reported) % turn == 0
      and (instant != last.instant + 1
        or (next.angle - last.angle - turning(end.frequency, 1, timeline)).abs() <= 91 * degree)
  }

  before = @course.last() else panic("it's required")
  _ = @follow(
    instant,
    :good(Reading { frequency: end.frequency, angle: reported, era: @era }),
    timeline,
  )
  angle.wrap(reported - before.expected_angle(instant, end.frequency, timeline)).abs() > 90 * degree
}
