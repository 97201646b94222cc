const fifty = Timeline { nominal_hz: 50, rate: 50 }

fn carried(time: Duration, angle: Angle) -> Angle {
  Reading(Phasor { time: Moment.epoch() + time, frequency: 51_000, angle }, 0, fifty).angle
}

test "an angle is carried to the nearest instant, even across the seam" {
  expect carried(20ms, 5_000) == 5_000
  expect carried(25ms, 5_000) == 3_200
  expect carried(15ms, 179_000) == -179_200
}

expect call_roll([:absent, :bad_clock, :absent]) == Roll { absent: [0, 2], bad_clock: [1] }

test "any frame can be turned into a report" (phasor: Phasor, timeline: Timeline) {
  expect Reading(phasor, 0, timeline).frequency == phasor.frequency
}
