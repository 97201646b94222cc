import random

const slowest = Timeline { nominal_hz: 50, rate: 10 }

fn good(frequency: Millihertz, unwrapped: Int) -> Report {
  :good(Reading { frequency, angle: angle.wrap(unwrapped) })
}

fn Track.angle_at(edit self, instant: Instant, report: Report) -> Int? {
  @follow(instant, report, slowest).sample()?.angle
}

test "an angle is followed through the seam in both directions" {
  var track = Track()
  for instant, degrees in [178, 179, 181, 260, 370, 540, 541, 400, 300, 179, 20, -150, -181] {
    expect track.angle_at(instant, good(50_000, degrees * degree)) == degrees * degree
  }
}

type Missed = Int where 0 <= it <= 4

test "whole turns are counted across lost frames, at any steady frequency" (
  frequency: Millihertz,
  start: angle.Angle,
  gaps: List<Missed>,
) {
  var track = Track(), instant = 0
  for missed in gaps {
    actual = start + (frequency - 50_000) * 36 * instant
    expect track.angle_at(instant, good(frequency, actual)) == actual
    for offset in 1..=missed {
      expect track.follow(instant + offset, :absent, slowest) == :missed
    }

    instant += missed + 1
  }
}

test "a spike in one frequency adds no turn" {
  var track = Track()
  for instant, frequency in [50_000, each(40_000, 70_000), 50_000] {
    expect track.angle_at(instant, good(frequency, 5)) == 5
  }
}

test "after half a second of silence, a station starts afresh" {
  var track = Track()
  _ = track.angle_at(0, good(50_000, 179 * degree))
  for instant in 1..=4 { expect track.follow(instant, :absent, slowest) == :missed }
  expect track.follow(5, :absent, slowest) == :lost
  expect track.angle_at(6, good(50_000, 181 * degree)) == -179 * degree
}

test "after one bad clock frame, a station starts afresh" {
  var track = Track()
  _ = track.angle_at(0, good(50_000, 179 * degree))
  expect track.follow(1, :bad_clock, slowest) == :lost
  expect track.angle_at(2, good(50_000, 181 * degree)) == -179 * degree
}

test "one reading that's half a turn out adds no turn" {
  var track = Track()
  (wild, after) = (each(179_980, 180_000, 180_020), each(-30, 0, 30))
  for instant, reported in [0, 0, wild] { _ = track.angle_at(instant, good(50_000, reported)) }
  expect track.angle_at(3, good(50_000, after)) == after
}

test "an angle that's out by any one amount for up to a tenth of a second gains no turn" (
  timeline: Timeline,
  frequency: Millihertz,
  drawn: angle.Angle,
  seed: Int,
) {
  var track = Track(), rng = random.new(seed)
  (error, length) = (each(drawn, 180 * degree), rng.between(1, timeline.rate.ceil_div(10)))
  for instant in 0..100 {
    turned = timeline.angle_gained(frequency, timeline.duration_of(instant))
    (actual, is_wild) = (turned + rng.between(-500, 500), 1 <= instant % 25 <= length)
    sight = track.follow(instant, good(frequency, actual + Int(is_wild) * error), timeline)
    expect is_wild or sight.sample()?.angle == actual
  }
}
