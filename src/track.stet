// Follows one station's angle through wraparound.
part rules/glitches

import ./angle { degree, turn }
import ./course { Course }
import ./frame { Millihertz }
import ./glitch { max_glitch }
import ./lean { Lean }
import ./report { Era, Reading, Report }
import ./timeline { Instant, Timeline }

// After longer than this without a good report, the turns that a station made can't be counted.
const max_silence = 500ms

pub data Sample {
  instant: Instant,
  frequency: Millihertz,
  angle: Int,        // unwrapped
  glitch: Size = 0,  // how many of the samples just before this one it shows to have been a glitch
}

// What's known of a station at one instant. A station that's `missed` is still being followed. One
// that's `lost` isn't, and its next angle has no relation to its earlier ones. One that's
// `restarted` is lost too, though it has a good report, because that's of another era than its
// last.
pub type Sight = seen(Sample) | missed | lost | restarted(Sample)

// What may be measured against the station's earlier samples.
pub fn Sight.sample(self) -> Sample? {
  if self is :seen(sample) { sample } else { none }
}

// What readers are shown.
pub fn Sight.reported(self) -> Sample? {
  match self {
    :seen(sample) | :restarted(sample) => sample
    :missed | :lost => none
  }
}

pub fn Sight.is_lost(self) -> Bool { self is :lost | :restarted(_) }

pub fn Sight.glitch(self) -> Size { @sample()?.glitch else 0 }

pub spec fn is_lost(sights: [Sight], station: Int) -> Bool {
  not (0 <= station < sights.size) or sights[station] is :lost | :restarted(_)
}

pub spec fn are_seen(stations: [Size], sights: [Sight]) -> Bool {
  every station in stations { station < sights.size and sights[station] is :seen(_) }
}

// How far an angle turns in so many instants. Each millihertz above nominal gains 0.36° a second.
spec fn turning(frequency: Millihertz, instants: Int, timeline: Timeline) -> Int {
  opaque

  (frequency - timeline.nominal_hz * 1_000) * 360 * instants / timeline.rate
}

// Where the angle should be by `instant`. It goes by the milder of the frequencies at the two ends,
// since a fault can spike one reading enough to add a turn that never happened.
pub fn Sample.expected_angle(
  self,
  instant: Instant,
  frequency: Millihertz,
  timeline: Timeline,
) -> Int {
  spec instants = instant - @instant
  claim if 0 <= instants <= timeline.rate {
    (result - @angle - turning(@frequency, instants, timeline)).abs() <= 10
      or (result - @angle - turning(frequency, instants, timeline)).abs() <= 10
  }

  is_milder = timeline.deviation(frequency).abs() < timeline.deviation(@frequency).abs()
  milder = if is_milder { frequency } else { @frequency }
  proof if 0 <= instants <= timeline.rate { rounding_is_slight(milder, instants, timeline) }
  @angle + timeline.angle_gained(milder, timeline.duration_of(instant - @instant))
}

// How far a later sample is from where it should be.
pub fn Sample.departure(self, later: Sample, timeline: Timeline) -> Int {
  later.angle - @expected_angle(later.instant, later.frequency, timeline)
}

proof fn rounding_is_slight(frequency: Millihertz, instants: Int, timeline: Timeline) {
  require 0 <= instants <= timeline.rate

  spec duration = timeline.duration_of(instants)
  spec gained = timeline.angle_gained(frequency, duration)
  claim (gained - turning(frequency, instants, timeline)).abs() <= 10

  spec (speed, lost) =
    (timeline.deviation(frequency) * 360, instants * 1_000_000 - duration.micros() * timeline.rate)
  prove lost.abs() <= timeline.rate
  spec rest = speed * duration.micros() - gained * 1_000_000
  prove (rest * timeline.rate).abs() <= 1_000_000 * timeline.rate
  quotient_is_near(speed * instants, timeline.rate, gained)
}

proof fn quotient_is_near(total: Int, rate: Int, near: Int) {
  require rate > 0 and (total - near * rate).abs() <= 9 * rate
  claim (total / rate - near).abs() <= 10
}

fn Sample.advance(
  self,
  lean: Lean,
  instant: Instant,
  reading: Reading,
  timeline: Timeline,
) -> Sample {
  claim (result.angle - reading.angle) % turn == 0

  expected = @expected_angle(instant, reading.frequency, timeline) + lean.angle()
  Sample { instant, frequency: reading.frequency, angle: angle.unwrap(reading.angle, expected) }
}

// Within 2 Hz of nominal, a move of up to 90° from one instant to the next is followed exactly,
// wherever on the circle it happens.
pub proof fn wrapping_is_no_jump(last: Sample, lean: Lean, actual: Sample, timeline: Timeline) {
  require actual.instant == last.instant + 1
  require -90 * degree <= actual.angle - last.angle <= 90 * degree
  require -2_000 <= actual.frequency - timeline.nominal_hz * 1_000 <= 2_000

  spec reading = Reading { frequency: actual.frequency, angle: angle.wrap(actual.angle) }

  claim last.advance(lean, actual.instant, reading, timeline).angle == actual.angle
}

// Across half a second of lost frames, and at any frequency, every turn is counted if the frequency
// at each end explains the move to within 170°.
pub proof fn lost_frames_lose_no_turn(
  last: Sample,
  lean: Lean,
  actual: Sample,
  timeline: Timeline,
) {
  spec (instants, move) = (actual.instant - last.instant, actual.angle - last.angle)

  require 1 <= instants <= timeline.rate / 2
  require (move - turning(last.frequency, instants, timeline)).abs() <= 170 * degree
  require (move - turning(actual.frequency, instants, timeline)).abs() <= 170 * degree

  spec reading = Reading { frequency: actual.frequency, angle: angle.wrap(actual.angle) }

  claim last.advance(lean, actual.instant, reading, timeline).angle == actual.angle
}

pub type Track {
  course: Course = Course(),
  era: Era = 0,  // of every sample in the course
  lean: Lean = Lean(),
}

pub fn Track.new() -> Track { Track {} }

pub spec fn Track.is_in_other_era(self, reading: Reading) -> Bool {
  @course.last() is not none and @era != reading.era
}

// Call this at every instant.
pub fn Track.follow(edit self, instant: Instant, report: Report, timeline: Timeline) -> Sight {
  claim (result.reported() is not none) == (report is :good(_))
  claim if report is :good(reading) and result.reported() is some(sample) {
    (sample.angle - reading.angle) % turn == 0
      and sample.instant == instant
      and sample.frequency == reading.frequency
  }

  // A station is followed through half a second of silence, and never through a bad clock.
  claim if report is :bad_clock { result is :lost }
  claim if report is :absent {
    (result is :missed)
      == (old @course.last() is some(last) and instant - last.instant < timeline.rate / 2)
  }

  // Nor is it followed from one era into another, wherever the bad clock frame was listed.
  claim if report is :good(reading) {
    @era == reading.era and (result is :restarted(_)) == (old self).is_in_other_era(reading)
  }

  claim if result is :missed { @era == old @era }
  claim if result is :restarted(sample) { report.reading()?.angle == sample.angle }

  // Its turns are those of `advance`, unless it may be coming back from a glitch with a jump.
  claim if report is :good(reading)
      and reading.era == old @era
      and old @course.last() is some(last) {
    next = last.advance(old @lean, instant, reading, timeline)
    @course.keeps_turns(old @course, next, timeline)
      and @course.ends_glitches(old @course, next, timeline)
  }

  claim match result {
    :seen(sample) | :restarted(sample) => @course.last() == sample
    :missed => @course.last() == old @course.last()
    :lost => @course.last() is none
  }

  match report {
    :good(reading) if @is_following(reading.era) => :seen(@extend(instant, reading, timeline))
    :good(reading) => @begin(instant, reading, timeline)
    :absent if @is_briefly_silent(instant, timeline) => :missed
    :absent | :bad_clock => {
      self = Track()
      :lost
    }
  }
}

fn Track.is_following(self, era: Era) -> Bool { @course.last() is not none and @era == era }

fn Track.is_briefly_silent(self, instant: Instant, timeline: Timeline) -> Bool {
  @course.last() is some(last) and instant - last.instant < timeline.count_in(max_silence)
}

// Counts turns afresh from this reading. If another era was being followed, that's a restart.
fn Track.begin(edit self, instant: Instant, reading: Reading, timeline: Timeline) -> Sight {
  is_restart = @course.last() is not none
  self = Track { era: reading.era }
  first = Sample { instant, frequency: reading.frequency, angle: reading.angle }
  sample = @course.add(first, timeline)
  if is_restart { :restarted(sample) } else { :seen(sample) }
}

// Unwraps the reading from the last sample, less the turns of any glitch that it ends.
fn Track.extend(edit self, instant: Instant, reading: Reading, timeline: Timeline) -> Sample {
  last = @course.last() else panic("it's being followed")
  sample = last.advance(@lean, instant, reading, timeline)
  @lean.update(last.departure(sample, timeline), instant, timeline)
  @course.add(sample, timeline)
}

// A station with a bad clock is lost, and nothing of its past is kept. The server never calls this.
pub fn bad_clock_starts_afresh(track: Track, instant: Instant, timeline: Timeline) -> Bool {
  claim result

  var flagged = copy track
  flagged.follow(instant, :bad_clock, timeline) is :lost and flagged == Track()
}
