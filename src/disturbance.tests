const fifty = Timeline { nominal_hz: 50, rate: 50 }

// Runs three stations for ten seconds, each at the frequency that `frequency_at` gives for a
// station and an instant, or silent. Returns each notice with its instant.
fn notices(
  frequency_at: fn(Int, Instant) -> Int?,
  jolted_at: Instant = -1,
) -> List<(Instant, Notice)> {
  var detector = Detector(fifty, 3), angles = [0, 0, 0], found = List<(Instant, Notice)>()
  for instant in 0..500 {
    if instant == jolted_at { angles[1] += 3 * degree }
    var sights = List<Sight>()
    for station, edit angle in angles {
      if frequency_at(station, instant) is some(frequency) {
        angle += fifty.angle_gained(frequency, 20ms)
        sights.push(:seen(Sample { instant, frequency, angle }))
      } else {
        sights.push(:missed)
      }
    }

    if detector.update(instant, sights) is some(notice) { found.push((instant, notice)) }
  }

  found
}

fn dip(instant: Instant, start: Instant) -> Int {
  if instant < start { 50_000 } else { 49_950 }
}

fn arrival(station: Size, instant: Instant) -> Arrival { Arrival { station, instant } }

test "a dip is traced from where it appeared first" {
  expect notices((station, instant) => dip(instant, [110, 125, 100][station]))
    == [(100, :began([2], [])), (225, :spread([arrival(2, 100), arrival(0, 110), arrival(1, 125)]))]
}

test "stations that tie are all named" {
  expect notices((station, instant) => dip(instant, [100, 101, 100][station]))[0]
    == (100, :began([0, 2], []))
}

test "a station that wasn't seen is named as one that might have been first" {
  found = notices((station, instant) => {
    if station == 0 and 95 <= instant <= 105 { none } else { dip(instant, [96, 100, 103][station]) }
  })

  expect found[0] == (100, :began([1], [0]))
}

test "a jolt in the angle is a disturbance" {
  expect notices((_, _) => 50_000, jolted_at: 170)[0] == (170, :began([1], []))
}

test "for two seconds after a start or a gap, any station might have been first" {
  expect notices((_, _) => 50_000, jolted_at: 70)[0] == (70, :began([1], [0, 2]))
}

test "noise, a slow ramp and a steady frequency far from nominal are no disturbance" {
  expect notices(
    (station, instant) => [49_995 + instant * 7 % 11, 50_000 + instant / 5, 52_000][station]
  ).is_empty()
}

test "a station that's never calm doesn't hide later disturbances" {
  found = notices((station, instant) => {
    if station == 0 { 50_000 + instant % 2 * 100 } else { dip(instant, 300 + station) }
  })

  expect found[2] == (301, :began([1], []))
}

test "a turn that's taken back is no jolt" {
  last = Sample { instant: 0, frequency: 50_000, angle: 365 * degree }
  expect not is_jolt(last, Sample { ..last, instant: 1, angle: 4 * degree }, fifty)
}
