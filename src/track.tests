import random

const slowest = Timeline { nominal_hz: 50, rate: 10 }

fn good(frequency: Millihertz, unwrapped: Int) -> Report {
  :good(Reading { frequency, angle: angle.wrap(unwrapped) })
}

fn Track.angle_at(edit self, instant: Instant, report: Report) -> Int? {
  @follow(instant, report, slowest).sample()?.angle
}

test "an angle is followed through the seam in both directions" {
  var track = Track()
  for instant, degrees in [178, 179, 181, 260, 370, 540, 541, 400, 300, 179, 20, -150, -181] {
    expect track.angle_at(instant, good(50_000, degrees * degree)) == degrees * degree
  }
}

type Missed = Int where 0 <= it <= 4

test "whole turns are counted across lost frames, at any steady frequency" (
  frequency: Millihertz,
  start: angle.Angle,
  gaps: List<Missed>,
) {
  var track = Track(), instant = 0
  for missed in gaps {
    actual = start + (frequency - 50_000) * 36 * instant
    expect track.angle_at(instant, good(frequency, actual)) == actual
    for offset in 1..=missed {
      expect track.follow(instant + offset, :absent, slowest) == :missed
    }

    instant += missed + 1
  }
}

test "a spike in one frequency adds no turn" {
  var track = Track()
  for instant, frequency in [50_000, each(40_000, 70_000), 50_000] {
    expect track.angle_at(instant, good(frequency, 5)) == 5
  }
}

test "after half a second of silence, a station starts afresh" {
  var track = Track()
  _ = track.angle_at(0, good(50_000, 179 * degree))
  for instant in 1..=4 { expect track.follow(instant, :absent, slowest) == :missed }
  expect track.follow(5, :absent, slowest) == :lost
  expect track.angle_at(6, good(50_000, 181 * degree)) == -179 * degree
}

test "after one bad clock frame, a station starts afresh" {
  var track = Track()
  _ = track.angle_at(0, good(50_000, 179 * degree))
  expect track.follow(1, :bad_clock, slowest) == :lost
  expect track.angle_at(2, good(50_000, 181 * degree)) == -179 * degree
}

test "one reading that's half a turn out adds no turn" {
  var track = Track()
  (wild, after) = (each(179_980, 180_000, 180_020), each(-30, 0, 30))
  for instant, reported in [0, 0, wild] { _ = track.angle_at(instant, good(50_000, reported)) }
  expect track.angle_at(3, good(50_000, after)) == after
}

test "an angle that's out by any one amount for up to a tenth of a second gains no turn" (
  timeline: Timeline,
  frequency: Millihertz,
  drawn: angle.Angle,
  seed: Int,
) {
  var track = Track(), rng = random.new(seed)
  (error, length) = (each(drawn, 180 * degree), rng.between(1, timeline.rate.ceil_div(10)))
  for instant in 0..100 {
    turned = timeline.angle_gained(frequency, timeline.duration_of(instant))
    (actual, is_wild) = (turned + rng.between(-500, 500), 1 <= instant % 25 <= length)
    sight = track.follow(instant, good(frequency, actual + Int(is_wild) * error), timeline)
    expect is_wild or sight.sample()?.angle == actual
  }
}

// The errors of up to a tenth of a second of readings, with a step of over 90° before the last.
pub fn draw_glitch(rate: Int, edit rng: random.Rng) -> List<Int> {
  length = rng.between(1, rate.ceil_div(10))
  (jump_at, widest) = (rng.below(length), rng.between(0, 180) * degree)
  var errors = List<Int>()
  for at in 0..length {
    step = if at == jump_at { rng.between(91, 269) * degree } else { rng.between(-widest, widest) }
    errors.push((errors.last() else 0) + step)
  }

  errors
}

test "no run of glitches leaves a turn behind, whichever frames around them are lost" (
  timeline: Timeline,
  frequency: Millihertz,
  seed: Int,
) {
  follow_glitches(timeline, frequency, seed)
}

test "a wild reading that's like one from the last glitch costs the next good one no turn" {
  follow_glitches(Timeline { nominal_hz: 50, rate: 101 }, 40_000, 5_131)
  follow_glitches(Timeline { nominal_hz: 50, rate: 111 }, 40_000, 34_359_738_547)
}

fn follow_glitches(timeline: Timeline, frequency: Millihertz, seed: Int) {
  var track = Track(), rng = random.new(seed), instant = 0
  for _ in 0..50 {
    glitch = draw_glitch(timeline.rate, edit rng)
    for at, error in [0] + glitch {
      actual = timeline.angle_gained(frequency, timeline.duration_of(instant))
      sight = track.follow(instant, good(frequency, actual + error), timeline)
      expect at > 0 or sight.sample()?.angle == actual
      is_inside = 0 < at < glitch.size
      missed = if not is_inside and rng.chance(0.2) { rng.below(timeline.rate / 2) } else { 0 }
      for offset in 1..=missed { _ = track.follow(instant + offset, :absent, timeline) }
      instant += missed + 1
    }
  }
}

const fifty = Timeline { nominal_hz: 50, rate: 50 }

// Where an angle ends up after these frequencies and angles, at 50 reports a second.
fn angle_after(readings: [(Int, Int)]) -> Int? {
  var track = Track(), sight = Sight.lost
  for instant, (frequency, reported) in readings {
    sight = track.follow(instant, good(frequency, reported), fifty)
  }

  sight.sample()?.angle
}

test "a glitch needs a step of over 90°, and ends within 4° of its course" {
  (step, miss, sign) = (each(90_000, 90_001), each(0, 4_000, 4_001), each(-1, 1))
  angles = [0, step, 180 * degree, 270 * degree, turn - miss]
  turns = if step > 90 * degree and miss <= 4 * degree { 0 } else { 1 }
  expect angle_after(angles.map(each => (50_000, sign * each))) == sign * (turns * turn - miss)
}

type Leap = Int where -2_000 <= it <= 2_000
type Percent = Int where 0 <= it <= 100

// The frequency changes at any time from the reading before the glitch to the one after it.
test "a glitch leaves no turn behind though the frequency changes during it" (
  leap: Leap,
  share: Percent,
  seed: Int,
) {
  var rng = random.new(seed), readings = List<(Int, Int)>(), actual = 0
  errors = [0, 120 * degree] + List.filled_by(rng.below(5), _ => rng.below(turn)) + [0]
  changed_at = 20ms * (errors.size - 1) * share / 100
  for at, error in errors {
    frequency = if 20ms * at < changed_at { 50_000 } else { 50_000 + leap }
    actual = fifty.angle_gained(frequency, 20ms * at - changed_at)
    readings.push((frequency, actual + error))
  }

  expect angle_after(readings) == actual
}

test "a glitch leaves no turn behind though its frequencies are wild too" (
  spikes: [Millihertz; 2],
) {
  frequencies = [50_000, spikes[0], spikes[1], 50_000]
  expect angle_after(List.filled_by(4, at => (frequencies[at], [0, 170, 300, 0][at] * degree))) == 0
}

test "a quick turn that the frequency explains is no glitch" {
  frequencies = [50_000, 66_667, 66_667, 66_667, 50_000]
  expect angle_after(List.filled_by(5, at => (frequencies[at], min(at, 3) * 120 * degree))) == turn
}

test "frames that are lost inside a glitch count toward its length" {
  var track = Track()
  last_wild = each(3..=6)
  for (instant, degrees) in [(0, 0), (1, 120), (last_wild, 240)] {
    _ = track.follow(instant, good(50_000, degrees * degree), fifty)
  }

  expect track.follow(7, good(50_000, 0), fifty).sample()?.angle == Int(last_wild > 5) * turn
}
