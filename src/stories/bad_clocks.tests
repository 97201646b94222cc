// A bad clock loses its station, and is no evidence of a split. collector.tests has the stories in
// which a flagged frame's timestamp or its arrival matters.
import random
import ../angle { degree }
import ../grid { Rate }
import ../groups { Group }
import ./rig {
  Conduct, all_but_fernhill, breakaway, east, fernhill, opposed_field, play, sample_field, west,
}

test "a clock that steps while it's flagged as bad is no split" {
  story = play(sample_field([]), 16s, (station, time) => Conduct {
    has_bad_clock: station == fernhill and 8s <= time < 8.3s,
    error: if station == fernhill and time >= 8s { 120 * degree } else { 0 },
  })

  expect story.changes == []
  story.expect_groups(8s, 8.52s, [(1, all_but_fernhill)])
  story.expect_groups(12s, 16s, [(1, west + east)])
  story.expect_difference(12s, 16s, fernhill, 75)
}

test "a clock that's flagged as bad in 19 frames of 20 is no split" {
  story = play(
    sample_field([]),
    22s,
    (station, time) => if station == fernhill and 6s <= time < 14s {
      Conduct { deviation: 100, has_bad_clock: time.ms() % 400 != 200 }
    } else {
      Conduct {}
    },
  )

  expect story.changes == []
  story.expect_groups(6s, 14s, [(1, all_but_fernhill)])
  story.expect_groups(18s, 22s, [(1, west + east)])
}

// How many frames in a thousand are flagged.
type Flicker = Int where 0 <= it <= 1_000

test "clocks that step at every flagged frame never split a whole grid" (
  rate: Rate,
  flickers: [Flicker; 6],
  seed: Int,
) {
  var field = opposed_field(rate), rng = random.new(seed), errors = [0; 6], shown = List<Group>()
  for at in 0..12 * rate {
    analysis = field.step(station => {
      has_bad_clock = 3 * rate <= at < 8 * rate and rng.below(1_000) < flickers[station]
      if has_bad_clock { errors[station] = rng.below(angle.turn) }
      Conduct { deviation: 100, has_bad_clock, error: errors[station] }
    })

    expect analysis.changes.all(change => change is :out_of_sight(_)) and analysis.notice is none
    shown = analysis.groups
  }

  expect shown is [group] and group.stations == west + east
}

test "a group is out of sight as soon as its last station reports a bad clock" {
  story = play(opposed_field(), 16s, (station, time) => Conduct {
    deviation: if station == fernhill { breakaway(station, time) } else { 0 },
    has_bad_clock: station == fernhill and time == 10s,
  })

  expect story.changes == [:split(all_but_fernhill, [fernhill]), :out_of_sight(2)]
  expect story.time_of(:out_of_sight(2)) == 10s
  story.expect_groups(13.1s, 16s, [(1, all_but_fernhill), (2, [fernhill])])
}

test "an island comes back as itself after its clock was bad" {
  story = play(opposed_field(), 20s, (station, time) => Conduct {
    deviation: if station == fernhill and time >= 5s { 300 } else { 0 },
    has_bad_clock: station == fernhill and 10s <= time < 11s,
  })

  story.expect_groups(10s, 11s, [(1, [0, 1, 2, 3, 4])])
  story.expect_groups(14s, 20s, [(1, [0, 1, 2, 3, 4]), (2, [fernhill])])
  expect story.changes == [:split([0, 1, 2, 3, 4], [fernhill]), :out_of_sight(2)]
}

test "stations whose clocks were bad as the others broke away wait, and are no reference" {
  story = play(opposed_field(), 35s, (station, time) => Conduct {
    deviation: breakaway(station, time),
    has_bad_clock: west.has(station) and 5s <= time < 8s,
  })

  split = story.time_of(:split(west, east))
  expect story.changes.size == 1 and 23s <= split <= 30s
  story.expect_groups(6s, split, [(1, east)])
  story.expect_measured(8s, split, east)
  story.expect_groups(split, 35s, [(1, west), (2, east)])
}
