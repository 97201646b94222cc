const sixty = Timeline { nominal_hz: 60, rate: 60 }

expect sixty.time_of(61).micros() == 1_016_667
expect sixty.count_in(500ms) == 30
expect sixty.angle_gained(60_500, 1s) == 180_000
expect sixty.angle_gained(59_900, 10ms) == -360

test "an instant comes exactly at its time" (timeline: Timeline, instant: u32) {
  time = timeline.time_of(instant)
  expect timeline.latest_by(time) == instant
  expect timeline.latest_by(time - 1us) == Int(instant) - 1
}

test "a timestamp belongs to the nearest instant" {
  time = sixty.time_of(600)
  expect sixty.nearest_to(time - 8ms) == 600 and sixty.nearest_to(time + 8ms) == 600
  expect sixty.nearest_to(time - 9ms) == 599 and sixty.nearest_to(time + 9ms) == 601
}
