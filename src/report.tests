const fifty = Timeline { nominal_hz: 50, rate: 50 }

fn frame_at(time: Duration, angle: Angle) -> Frame {
  Frame {
    station_id: 1,
    time: Moment.epoch() + time,
    has_bad_clock: false,
    frequency: 51_000,
    angle,
  }
}

test "an angle is carried to the nearest instant, even across the seam" {
  expect of(frame_at(20ms, 5_000), 0, fifty).reading()?.angle == 5_000
  expect of(frame_at(25ms, 5_000), 0, fifty).reading()?.angle == 3_200
  expect of(frame_at(15ms, 179_000), 0, fifty).reading()?.angle == -179_200
}

expect of(Frame { ..frame_at(20ms, 0), has_bad_clock: true }, 0, fifty) == :bad_clock
expect call_roll([:absent, :bad_clock, :absent]) == Roll { absent: [0, 2], bad_clock: [1] }

test "any frame can be turned into a report" (frame: Frame, timeline: Timeline) {
  expect (of(frame, 0, timeline).reading() is none) == frame.has_bad_clock
}
