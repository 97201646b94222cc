// Wild readings cause no split, hide no slip, and leave no turn behind.
import random
import ../angle { Angle, degree }
import ../differences { Difference }
import ../grid { Rate }
import ../groups { Change, Group }
import ../track
import ./outages { Outage }
import ./rig {
  Conduct, Story, all_but_fernhill, ashford, birchley, breakaway, coldwater, dunmore, east,
  eastgate, fernhill, opposed_field, play, sample_field, west,
}

// A whole grid, on which one station's angles from 6 s on are so many degrees ahead.
fn play_glitch(wild: Size, errors: [Int]) -> Story {
  play(sample_field([]), 12s, (station, time) => Conduct {
    error: if station == wild { (errors.get((time - 6s).ms() / 20) else 0) * degree } else { 0 },
  })
}

test "one reading with its sign flipped is no split, and leaves no turn in a difference" {
  story = play(opposed_field(), 6s, (station, time) => Conduct {
    error: if station == fernhill and time == 5s { 180 * degree } else { 0 },
  })

  expect story.changes.is_empty()
  expect story.analyses.last()?.differences[fernhill]?.angle == 150 * degree
}

test "two readings in a row with their sign flipped are no split" {
  story = play(opposed_field(), 6s, (station, time) => Conduct {
    error: if station == fernhill and 5s <= time <= 5.02s { 180 * degree } else { 0 },
  })

  expect story.changes == []
}

// It isn't back within 4° of its course, so only the lean keeps it from gaining a turn.
test "the way back from half a turn out is no turn, though the angle settles off its course" {
  story = play(sample_field(), 12s, (station, time) => Conduct {
    error: if station != fernhill or time < 6s { 0 } else if time == 6s { 179_000 } else { -6_000 },
  })

  story.expect_unwrapped(6s, 6.02s, fernhill, 304)
  story.expect_unwrapped(6.02s, 12.02s, fernhill, 119)
  story.expect_difference(6.02s, 12.02s, fernhill, -51)
  expect story.changes == []
}

test "two wild readings that go around the circle are no turn and no split" {
  story = play_glitch(eastgate, [120, 240])
  expect story.changes == []
  story.expect_groups(4s, 12s, [(1, west + east)])
  story.expect_unwrapped(6.04s, 12s, eastgate, 134)
  story.expect_difference(6.04s, 12s, eastgate, -36)
}

test "five wild readings at the reference are no turn, though only one step is over 90°" {
  story = play_glitch(ashford, [50, 200, 290, 310, 340])
  expect story.changes == []
  story.expect_groups(4s, 12s, [(1, west + east)])
  story.expect_unwrapped(6.1s, 12s, ashford, 170)
  story.expect_difference(6.1s, 12s, birchley, -9)
}

test "an angle that goes around in steps of 90°, or takes longer than a glitch, has really turned" {
  story = play_glitch(eastgate, each<List<Int>>([90, 180, 270], [120, 130, 140, 220, 230, 240]))
  expect story.changes[0] == :split([0, 1, 2, 3, 5], [eastgate])
  story.expect_unwrapped(6.2s, 12s, eastgate, 134 + 360)
}

test "glitches at any stations never split a whole grid, or leave a turn in an angle" (
  rate: Rate,
  seed: Int,
) {
  var field = opposed_field(rate), rng = random.new(seed)
  while field.instant < 8 * rate {
    analysis = field.step(_ => Conduct { deviation: 100 })
    expect analysis.changes.is_empty()
    expect analysis.sights.filter_map(sight => sight.sample()?.angle) == field.angles[..]

    wild = rng.below(6)
    for error in track.draw_glitch(rate, edit rng) {
      expect field
        .step(station => Conduct { deviation: 100, error: Int(station == wild) * error }).changes
        .is_empty()
    }
  }
}

// The changes on a whole grid whose stations are wild or silent at the given instants.
fn changes_with(rate: Rate, wild: [(Int, Int)], silent: [(Int, Int)] = []) -> List<Change> {
  var field = opposed_field(rate), changes = List<Change>()
  for at in 0..100 {
    changes += field.step(station => Conduct {
      is_silent: silent.has((station, at)),
      error: if wild.has((station, at)) { 120 * degree } else { 0 },
    }).changes
  }

  changes
}

test "two separate wild readings are no split, though a bystander missed the instant between" {
  expect changes_with(10, [(fernhill, 30), (fernhill, 32)], silent: [(1, 31)]) == []
}

test "wild readings at one station and then another are no split" {
  expect changes_with(10, [(fernhill, 30), (dunmore, 31)]) == []
}

test "wild readings that span 80 ms are no split at 25 reports a second" {
  expect changes_with(25, [(fernhill, 70), (fernhill, 71), (fernhill, 72)]) == []
}

test "a glitch at one of two stations and then at the other is no split" {
  story = play(opposed_field(), 8s, (station, time) => Conduct {
    is_silent: station > birchley,
    error: match station {
      0 if 6s <= time < 6.1s => 120 * degree
      1 if 6.1s <= time < 6.2s => -120 * degree
      else => 0
    },
  })

  expect story.changes == []
}

type Count = Int where 2 <= it <= 6

test "glitches that overlap or follow each other never split a whole grid of any size" (
  rate: Rate,
  count: Count,
  seed: Int,
) {
  var field = opposed_field(rate), rng = random.new(seed), coming = List.filled<List<Int>>(6, [0])
  for _ in 0..8 * rate {
    analysis = field.step(station => {
      edit errors = coming[station]
      if errors.is_empty() {
        if rng.below(rate) < 3 { errors = track.draw_glitch(rate, edit rng) }
        errors.push(0)
      }

      Conduct { deviation: 100, is_silent: station >= count, error: errors.remove(0) }
    })

    expect analysis.changes.is_empty()
  }
}

// The proof of this has exact angles, and just one wild instant.
test "noise and a wild reading every few seconds never split a whole grid" (
  outages: List<Outage>,
  seed: Int,
) {
  var field = opposed_field(10), rng = random.new(seed), next_wild = 19
  for outage in outages {
    for _ in 0..outage.instants {
      wild: Int? = if field.instant == next_wild { rng.below(6) } else { none }
      if wild is not none { next_wild += rng.between(20, 40) }
      analysis = field.step(station => Conduct {
        ..outage.conduct(station, :fast, edit rng),
        error: rng.between(-20, 20)
          + if station == wild { rng.between(1, 5) * 60 * degree } else { 0 },
      })

      expect analysis.changes.all(change => change is :out_of_sight(_))
    }
  }
}

// Each case puts the reading on another of the instants at which `play` has stations placed.
test "one wild reading as a station is placed is no split" {
  wild_at = each(8.96s, 9.38s, 9.98s, 10.28s)
  story = play(opposed_field(), 14s, (station, time) => Conduct {
    is_silent: station == fernhill and 5s <= time < 7.5s,
    error: if station == fernhill and time == wild_at { 120 * degree } else { 0 },
  })

  expect story.changes.is_empty()
  story.expect_groups(12.5s, 14s, [(1, west + east)])
}

test "two glitches just as a station is placed are no split" {
  expect changes_with(10, [(fernhill, 17), (fernhill, 19)]) == []
}

test "a tenth of a second of wild readings is no split, even at the station that founds a group" {
  (rate, wild_station) = (each(10, 50, 120), each(0, fernhill))
  var field = opposed_field(rate), shown = List<Group>()
  first_wild = 2 * rate - each(1, rate / 10, rate / 10 + 1)
  for at in 0..6 * rate {
    is_wild = first_wild <= at < first_wild + rate / 10
    analysis = field.step(station => Conduct {
      error: if is_wild and station == wild_station { -120 * degree } else { 0 },
    })

    expect analysis.changes.is_empty()
    shown = analysis.groups
  }

  expect shown == [Group { id: 1, stations: west + east }]
}

test "a slipping station isn't shown as connected because its first reading was wild" {
  story = play(opposed_field(), 20s, (station, time) => Conduct {
    deviation: if station == fernhill { breakaway(station, time) } else { 0 },
    is_silent: station == fernhill and 5s <= time < 8s,
    error: if station == fernhill and time == 8s { 40 * degree } else { 0 },
  })

  story.expect_groups(8s, 20s, [(1, all_but_fernhill)])
}

test "one wild reading as the reference changes leaves no turn in a difference" {
  wild_at = 6.4s + 20ms * each(0..=25)
  story = play(sample_field([]), 12s, (station, time) => Conduct {
    is_silent: station == ashford and time >= 6s,
    error: if station == coldwater and time == wild_at { -175 * degree } else { 0 },
  })

  expect story.changes == []
  story.expect_difference(7s, 12s, coldwater, -9)
}

test "one wild reading as the stations are placed leaves no turn in a difference" {
  (wild, error) = each((ashford, 175), (birchley, -175))
  wild_at = each(1.38s, 1.98s, 2.28s, 2.96s)
  story = play(sample_field([]), 6s, (station, time) => Conduct {
    error: if station == wild and time == wild_at { error * degree } else { 0 },
  })

  story.expect_difference(3.3s, 6s, birchley, -9)
}

// Stations come and go, so differences begin all the time, and often during a glitch.
test "no glitch decides the turns of a difference" (rate: Rate, angles: [Angle; 6], seed: Int) {
  var field = opposed_field(rate), rng = random.new(seed), silent_until = [0; 6]
  var wild = 0, errors = List<Int>()
  for station, start in angles { field.angles[station] = start }
  for at in 0..20 * rate {
    if errors.is_empty() {
      wild = rng.below(6)
      errors = track.draw_glitch(rate, edit rng) + List.filled(rng.between(rate / 3, rate), 0)
    }

    error = errors.remove(0)
    analysis = field.step(station => {
      if rng.below(8 * rate) == 0 and station != wild { silent_until[station] = at + rate }
      Conduct {
        deviation: 700,
        is_silent: at < silent_until[station],
        error: Int(station == wild) * error,
      }
    })

    for station, measured in analysis.differences {
      Difference { reference, angle: shown } = measured else continue
      is_wild = error != 0 and (wild == station or wild == reference)
      expect is_wild or shown == angle.wrap(angles[station] - angles[reference])
    }
  }
}
