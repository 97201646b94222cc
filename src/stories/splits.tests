// When a split is announced, and which stations are on its sides.
import random
import ../angle { Angle, degree }
import ../grid { Rate }
import ../groups { Change, Group }
import ../track
import ./outages { Island, count_islands }
import ./rig {
  Conduct, birchley, breakaway, east, fernhill, opposed_field, play, sample_field, west,
}

test "a slow move is forgiven though only one frame in five arrives" {
  story = play(opposed_field(), 90s, (station, time) => Conduct {
    deviation: if station == fernhill { 4 } else { 0 },
    is_silent: station == fernhill and time.ms() % 100 != 0,
  })

  expect story.changes == []
}

// A poor link carries one frame in so many.
type Sparseness = Int where 1 <= it <= 5

test "slow changes cause no event, at any rate and whichever stations share a poor link" (
  rate: Rate,
  sparseness: Sparseness,
  are_sparse: [Bool; 6],
  are_moving: [Bool; 6],
) {
  set_time_limit(120s)
  var field = opposed_field(rate)
  for at in 0..100 * rate {
    analysis = field.step(station => Conduct {
      deviation: min(at * 30 / rate, 300),
      is_silent: are_sparse[station] and at % sparseness != 0,

      // A move of 1.4° a second.
      error: if are_moving[station] { at * 1_400 / rate } else { 0 },
    })

    expect analysis.changes.is_empty() and analysis.notice is none
  }
}

test "two stations are found to split though each loses a frame in four" {
  story = play(opposed_field(), 8s, (station, time) => Conduct {
    deviation: breakaway(station, time),
    is_silent: station % 5 != 0 or time.ms() / 20 % 4 == station % 4,
  })

  expect story.changes == [:split([0], [fernhill])]
}

test "one wild reading at the instant of a split doesn't change its sides" {
  error = each(-150, 150) * degree
  story = play(opposed_field(), 12s, (station, time) => Conduct {
    deviation: breakaway(station, time),
    error: if station == 1 and time == 5.6s { error } else { 0 },
  })

  expect story.changes == [:split(west, east)]
}

test "no glitch around the time of a split changes its sides" (
  rate: Rate,
  error: Angle,
  seed: Int,
) {
  var field = opposed_field(rate), rng = random.new(seed), changes = List<Change>()
  (wild, length) = (rng.below(6), rng.between(1, rate / 10))
  start = rng.between(rate * 34 / 10, rate * 38 / 10)
  for at in 0..7 * rate {
    changes += field.step(station => Conduct {
      deviation: if east.has(station) and at >= 3 * rate { 500 } else { 0 },
      error: if station == wild and start <= at < start + length { error } else { 0 },
    }).changes
  }

  expect changes == [:split(west, east)]
}

test "a split goes by who is slipping, and not by a step that the grid survived" {
  (deviation, earliest, latest) = each((-20, 14s, 23s), (-100, 8s, 10s))
  story = play(sample_field([]), 30s, (station, time) => Conduct {
    deviation: if east.has(station) and time >= 7s { deviation } else { 0 },
    error: if station == birchley and time >= 6s { 60 * degree } else { 0 },
  })

  expect story.changes == [:split(east, west)]
  split = story.time_of(story.changes[0])
  expect earliest <= split <= latest
  story.expect_groups(split, 30s, [(1, west), (2, east)])
}

type Survived = Int where 0 <= it <= 80
type Haste = Int where 1 <= it <= 20

test "no split parts an island, whatever steps it survived, and through noise and glitches" (
  rate: Rate,
  islands: [Island; 6],
  steps: [Survived; 6],
  haste: Haste,
  seed: Int,
) {
  // A step of 91° just as the frequency changes may measure as 90°, which is no glitch.
  step_and_slip(rate, islands, steps, haste, seed, first_wild: 4 * rate + 4)
}

// A glitch hides all but the last tenth of a second of one station's slip.
test "a station that has only just been seen to slip doesn't link a split's two sides" {
  (m, f, s) = (Island.mainland, Island.fast, Island.slow)
  step_and_slip(119, [s, f, f, f, m, m], [0, 0, 0, 75, 0, 0], 14, 90, first_wild: 476)
  step_and_slip(118, [f, f, m, s, m, m], [0, 80, 0, 0, 0, 0], 9, 0, first_wild: 472)
}

test "a reading that's only just wild doesn't use up what's forgiven of an island's noise" {
  islands: [Island; 6] = [:slow, :mainland, :fast, :mainland, :slow, :mainland]
  step_and_slip(94, islands, [71, 0, 0, 0, 0, 0], 2, 1, first_wild: 380)
}

// The steps come at 3 s, and the islands begin to slip over a second later.
fn step_and_slip(
  rate: Rate,
  islands: [Island; 6],
  steps: [Survived; 6],
  haste: Haste,
  seed: Int,
  first_wild: Int,
) {
  var field = opposed_field(rate)
  var rng = random.new(seed)
  var wild = 0
  var errors = List.filled(first_wild, 0)
  var shown = List<Group>()
  for at in 0..(10 + 30 / haste) * rate {
    if errors.is_empty() {
      wild = rng.below(6)
      errors = track.draw_glitch(rate, edit rng) + List.filled(rng.between(rate + 1, 2 * rate), 0)
    }

    glitch = errors.remove(0)
    analysis = field.step(station => Conduct {
      deviation: if at > 4 * rate + 2 { islands[station].breaking * haste / 25 } else { 0 },
      error: rng.between(-20, 20)
        + Int(at >= 3 * rate) * steps[station] * degree
        + Int(station == wild) * glitch,
    })

    for change in analysis.changes {
      expect change is :split(behind, ahead)
        and count_islands(behind + ahead, islands)
          == count_islands(behind, islands) + count_islands(ahead, islands)
    }

    shown = analysis.groups
  }

  expect shown.size == Set.of(islands).size
  for group in shown { expect count_islands(group.stations, islands) == 1 }
}
