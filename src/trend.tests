import random
import ./angle { Angle, degree, turn }
import ./stories/rig { Conduct, Field, dunmore, east, just_tie, sample_field }

// The trend of `tie` on the sample grid, for a reader that asks at 3.5 s. Instant 0 has the first
// frame.
type Chart { rate: Rate, field: Field, trend: Trend, seconds: List<Second> = [] }

fn Chart.new(rate: Rate = 50) -> Chart {
  var field = sample_field(just_tie, rate)
  for _ in 0..7 * rate / 2 { _ = field.step(_ => Conduct {}) }
  Chart { rate, field, trend: Trend(rate, 7 * rate / 2) }
}

fn Chart.time(self) -> Duration { 1s * @trend.next / @rate }

fn Chart.play(edit self, until: Duration, conduct_at: fn(Size, Duration) -> Conduct) {
  while @time() < until {
    time = @time()
    status = @field.step(station => conduct_at(station, time)).corridors[0]
    if @trend.add(status) is some(second) { @seconds.push(second) }
  }
}

fn Chart.skip(edit self, until: Duration, conduct_of: fn(Size) -> Conduct) {
  next = until.ms() * @rate / 1_000
  @field.skip(next - @trend.next, conduct_of)
  if @trend.add_gap(next) is some(second) { @seconds.push(second) }
}

fn chart_of(length: Duration, conduct_at: fn(Size, Duration) -> Conduct) -> Chart {
  var chart = Chart()
  chart.play(length, conduct_at)
  chart
}

fn Chart.at(self, second: Int) -> Second {
  @seconds.first_where(shown => shown.first == second * @rate) else panic("it has no line")
}

// The state, the alarm, how many instants were seen, and the angle.
fn Chart.reading(self, second: Int) -> (State, Bool, Int, Int?) {
  shown = @at(second)
  (shown.state, shown.is_in_alarm, shown.seen, shown.average?.angle)
}

test "a steady corridor has a line for each second, from the first whole one" {
  rate: Rate = each(50, 120)
  var chart = Chart(rate)
  chart.play(7.5s, (_, _) => Conduct {})
  expect chart.seconds == [4, 5, 6].map(second => Second {
    first: second * rate,
    last: second * rate + rate - 1,
    state: :joined,
    is_in_alarm: false,
    seen: rate,
    average: Average { angle: 9_000, slip: 0 },
  })
}

test "a creeping angle is averaged, and the alarm is that of the last instant" {
  chart = chart_of(21s, (station, time) => Conduct {
    deviation: if east.has(station) and time >= 5s { -4 } else { 0 },
  })

  expect chart.at(10).average == Average { angle: 16_906, slip: 4 }
  expect chart.reading(19) == (:joined, false, 50, 29_866)
  expect chart.reading(20) == (:joined, true, 50, 31_306)
}

test "lost frames are left out of the average" {
  chart = chart_of(8s, (station, time) => Conduct {
    error: if station == dunmore and time >= 6.5s { -25 * degree } else { 0 },
    is_silent: station == dunmore and 6.1s <= time <= 6.18s,
  })

  expect chart.reading(6) == (:joined, true, 45, 22_889)
  expect chart.reading(7) == (:joined, true, 50, 34_000)
}

test "a bad clock's instants are left out, and a second of them has no numbers" {
  chart = chart_of(13s, (station, time) => Conduct {
    has_bad_clock: station == dunmore and 6.5s <= time < 9s,
  })

  expect chart.reading(6) == (:unseen, false, 25, 9_000)
  for second in [7, 8] { expect chart.reading(second) == (:unseen, false, 0, none) }
  expect chart.at(9).seen == 50 and chart.at(9).average?.angle == 9_000
  expect chart.at(12).state is :joined
}

fn east_runs_fast(station: Size, time: Duration) -> Conduct {
  Conduct { deviation: if east.has(station) and time >= 5s { 100 } else { 0 } }
}

test "a trend goes on through a split" {
  chart = chart_of(9s, east_runs_fast)
  expect chart.reading(6) == (:joined, true, 50, -44_640)
  expect chart.reading(7) == (:apart, false, 50, -80_640)
  expect chart.reading(8) == (:apart, false, 50, -116_640)
  for second in 6..=8 { expect chart.at(second).average?.slip == -100 }
}

// The 0.18° takes back what the odd frequency would have added to the later angles.
test "halves are rounded away from zero" {
  chart = chart_of(8s, (station, time) => if station != dunmore or time < 6s {
    Conduct {}
  } else if time == 6s {
    Conduct { deviation: 25, error: -25 }
  } else {
    Conduct { error: -180 }
  })

  expect chart.at(6).average == Average { angle: 9_001, slip: -1 }
  expect chart.at(7).average == Average { angle: 9_000, slip: 0 }
}

test "a wild reading counts like any other" {
  chart = chart_of(7s, (station, time) => Conduct {
    error: if station == dunmore and time == 6.5s { -150 * degree } else { 0 },
  })

  expect chart.reading(6) == (:joined, false, 50, 12_000)
}

test "a gap's instants are unseen, and an alarm stands through them" {
  var chart = Chart()
  lagging = Conduct { error: -25 * degree }
  chart.play(6.5s, (station, time) => if station == dunmore and time >= 4s {
    lagging
  } else {
    Conduct {}
  })

  chart.skip(19.5s, _ => Conduct {})
  expect chart.seconds.map(second => second.first / 50) == [4, 5, 6]
  chart.play(21s, (station, _) => if station == dunmore { lagging } else { Conduct {} })
  expect chart.seconds.map(second => second.first / 50) == [4, 5, 6, 19, 20]
  expect chart.reading(6) == (:unseen, true, 25, 34_000)
  expect chart.reading(19) == (:unplaced, true, 25, 34_000)
  expect chart.at(20).is_in_alarm and chart.at(20).average?.angle == 34_000
}

test "an angle that wraps while the corridor is apart isn't averaged as a jump" {
  chart = chart_of(12s, east_runs_fast)
  expect [9, 10, 11].map(second => chart.at(second).average?.angle) == [-152_640, 171_360, 135_360]
}

test "islands that hover half a turn apart are never shown as close" {
  chart = chart_of(14s, (station, time) => if time < 10s or not east.has(station) {
    east_runs_fast(station, time)
  } else {
    Conduct { error: if time.ms() % 40 == 0 { 8 * degree } else { 10 * degree } }
  })

  for second in 10..14 {
    expect chart.reading(second) == (:apart, false, 50, -180_000)
  }
}

// The corridor begins at -151°, so it's past -180° well before the split at 7.72 s.
test "a joined corridor's average keeps its turns, and goes the short way once it's apart" {
  var chart = Chart { rate: 50, field: sample_field(), trend: Trend(50, 0) }
  chart.play(9s, (station, time) => Conduct {
    ..east_runs_fast(station, time),
    error: if east.has(station) { 160 * degree } else { 0 },
  })

  expect chart.reading(6) == (:joined, true, 50, -204_640)
  expect chart.reading(7) == (:apart, false, 50, 119_360)
}

// The two wild readings may move the average by 360° / 49, and the lost one by 0.4°.
test "a glitch leaves no turn in the rest of its second, even beside a bad clock" {
  flagged_at = each(8.2s, 8.48s, 8.54s, 8.8s)
  chart = chart_of(9s, (station, time) => if station != dunmore {
    east_runs_fast(station, time)
  } else {
    Conduct {
      ..east_runs_fast(station, time),
      error: if time == 8.5s { -120 * degree } else if time == 8.52s { -240 * degree } else { 0 },
      has_bad_clock: time == flagged_at,
    }
  })

  expect chart.at(8).average is some(shown) and (shown.angle + 116_640).abs() <= 8 * degree
}

test "a second that wraps is rounded away from zero too, and stays below 180°" {
  (one, other, expected) =
    each((179_996, -179_999, 179_999), (179_999, -180_000, -180_000), (179_999, -179_996, -179_999))
  var trend = Trend(10, 0), ended: Second? = none
  for at in 0..10 {
    across = if at < 5 { one } else { other }
    lead = Lead { angle: across, slip: 0, unwrapped: across + Int(at >= 5) * turn }
    ended = trend.add(Status {
      state: :apart,
      lead,
      has_lost_end: false,
      is_in_alarm: false,
      alert: none,
    })
  }

  expect ended?.average?.angle == expected
}

// The true angle is known here, with all of its turns.
test "the average is that of the true angle, however it slips and whatever pauses there are" (
  behind: Angle,
  seed: Int,
) {
  var rng = random.new(seed), silent_until = 0, total = 0, count = 0
  rate: Rate = [10, 25, 50][rng.below(3)]
  deviation = 5 * rng.between(-1, 1) * rng.below([2, 40, 600][rng.below(3)])
  var field = sample_field(just_tie, rate), trend = Trend(rate, 0)
  for at in 0..20 * rate {
    if rng.below(6 * rate) == 0 { silent_until = at + rng.below(rate) }
    (is_silent, has_bad_clock) = (at < silent_until or rng.chance(0.05), rng.below(4 * rate) == 0)
    is_in_gap = rng.below(8 * rate) == 0
    conduct = Conduct { deviation, error: -behind, is_silent, has_bad_clock }
    ended = if is_in_gap {
      field.skip(1, station => if station == dunmore { conduct } else { Conduct {} })
      trend.add_gap(at + 1)
    } else {
      analysis = field.step(station => if station == dunmore { conduct } else { Conduct {} })
      trend.add(analysis.corridors[0])
    }

    if not (is_silent or has_bad_clock or is_in_gap) {
      total += 9 * degree + behind - deviation * 360 * at / rate
      count += 1
    }

    second = ended else continue
    expect second.seen == count and (second.average is none) == (count == 0)
    if second.average is some(shown) {
      expect shown.slip == -deviation
      turns = nearest(total - shown.angle * count, turn * count)
      expect 2 * ((shown.angle + turns * turn) * count - total).abs() <= count
    }

    total = 0
    count = 0
  }
}

// A slow model, from the rules in README.md. `published` has the instants outside gaps.
fn model_second(published: Map<Instant, Status>, first: Instant, rate: Rate) -> Second? {
  var alarm: Bool? = none, seen = 0, angles = 0, slips = 0
  for instant in first..first + rate {
    status = published.get(instant) else continue
    alarm = status.is_in_alarm
    lead = status.lead else continue
    seen += 1
    angles += lead.angle
    slips += lead.slip
  }

  Second {
    first,
    last: first + rate - 1,
    state: published.get(first + rate - 1)?.state else :unseen,
    is_in_alarm: try alarm,
    seen,
    average: if seen == 0 {
      none
    } else {
      Average { angle: nearest(angles, seen), slip: nearest(slips, seen) }
    },
  }
}

fn nearest(total: Int, count: Int) -> Int {
  total.sign() * ((2 * total.abs() + count) / (2 * count))
}

// Its angle never wraps.
fn draw_status(edit rng: random.Rng, turns: Int) -> Status {
  state = State.all[rng.below(4)]
  across = rng.between(-40 * degree, 40 * degree)
  lead = Lead { angle: across, slip: rng.between(-9, 9), unwrapped: across + turns * turn }
  Status {
    state,
    lead: if state is :unseen { none } else { lead },
    has_lost_end: state is :unseen and rng.chance(0.5),
    is_in_alarm: rng.chance(0.5),
    alert: none,
  }
}

test "each second comes with its last instant and matches the model, wherever gaps fall" (
  seed: Int,
) {
  var rng = random.new(seed), published = Map<Instant, Status>()
  rate: Rate = [10, 11, 25][rng.below(3)]
  start = rng.below(100)
  gap_chance = [0.02, 0.2, 0.7][rng.below(3)]
  var trend = Trend(rate, start), next = start, turns = 0
  for _ in 0..300 {
    first = next
    ended = if rng.chance(gap_chance) {
      next += rng.between(1, [2, rate, 3 * rate][rng.below(3)])
      turns = rng.between(-3, 3)
      trend.add_gap(next)
    } else {
      status = draw_status(edit rng, turns)
      if status.has_lost_end { turns = rng.between(-3, 3) }
      published[next] = status
      next += 1
      trend.add(status)
    }

    var due = List<Second>()
    for instant in first..next {
      begins = instant + 1 - rate
      if begins % rate != 0 or begins < start { continue }
      if model_second(published, begins, rate) is some(second) { due.push(second) }
    }

    expect due.size <= 1 and ended == due.first() and trend.next == next
  }
}
