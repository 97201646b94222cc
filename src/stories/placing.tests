// Where a station goes if it's new, or broke away while nobody could see it.
import random
import ../groups { Group }
import ./outages { Health, Island, Outage, Pause, count_islands, expect_only_own_islands }
import ./rig { Conduct, breakaway, east, fernhill, opposed_field, play, sample_field, swing, west }

test "an island that broke away while silent is in no group until it splits off" {
  story = play(opposed_field(), 35s, (station, time) => Conduct {
    deviation: breakaway(station, time),
    is_silent: east.has(station) and 5s <= time < 8s,
  })

  split = story.time_of(:split(west, east))
  expect story.changes.size == 1 and 23s <= split <= 30s
  story.expect_groups(5s, split, [(1, west)])
  story.expect_measured(8s, split, west)
  story.expect_groups(split, 35s, [(1, west), (2, east)])
}

test "an island that comes back slipping fast isn't shown as connected even for a moment" {
  story = play(opposed_field(), 15s, (station, time) => Conduct {
    deviation: if east.has(station) and time >= 5s { 500 } else { 0 },
    is_silent: east.has(station) and 5s <= time < 8s,
  })

  split = story.time_of(:split(west, east))
  expect story.changes.size == 1 and 8.5s <= split <= 12s
  story.expect_groups(5s, split, [(1, west)])
  story.expect_groups(split, 15s, [(1, west), (2, east)])
}

test "a grid that's already split at the start isn't shown as whole" {
  story = play(opposed_field(), 25s, (station, _) => Conduct {
    deviation: if east.has(station) { 20 } else { 0 },
  })

  split = story.time_of(:split(west, east))
  expect story.changes.size == 1 and 15s <= split <= 22s
  story.expect_groups(3s, split, [(1, west)])
  story.expect_groups(split, 25s, [(1, west), (2, east)])
}

test "an island is announced though the side that it waited on went dark" {
  story = play(sample_field([]), 35s, (station, time) => match station {
    3 | 4 => Conduct {
      deviation: if time < 7s { breakaway(station, time) } else { 100 },
      is_silent: time >= 13s,
    }
    5 => Conduct { deviation: if time < 5s { 0 } else { 110 }, is_silent: 4s <= time < 8s }
    else => Conduct {}
  })

  expect story.changes == [:split(west, [3, 4]), :out_of_sight(2), :split(west, [fernhill])]

  // Its slip counts from the next judgment, and 90° takes it over two seconds.
  split = story.time_of(story.changes[2])
  expect 15.7s <= split <= 18.1s
  story.expect_groups(13s, split, [(1, west)])
  story.expect_groups(split, 35s, [(1, west), (3, [fernhill])])
}

test "stations that stop slipping are placed with no event" {
  story = play(opposed_field(), 30s, (station, time) => Conduct {
    deviation: if time < 14s { breakaway(station, time) } else { 0 },
    is_silent: east.has(station) and 5s <= time < 8s,
  })

  story.expect_groups(5s, 14s, [(1, west)])
  story.expect_groups(18s, 30s, [(1, west + east)])
  expect story.changes.is_empty()
}

// 20 mHz either way, once in four seconds, and at its highest at 5 s.
fn slow_swing(time: Duration) -> Int { swing(time / 2) }

test "a station that only swings is soon placed" {
  story = play(opposed_field(), 30s, (station, time) => Conduct {
    deviation: if station == fernhill and time >= 5s { slow_swing(time) } else { 0 },
    is_silent: station == fernhill and 5s <= time < 8s,
  })

  expect story.analyses.all(analysis => analysis.groups.size <= 1) and story.changes.is_empty()
  story.expect_groups(17s, 30s, [(1, west + east)])
}

test "a new station waits for its island to come back into sight" {
  story = play(opposed_field(), 35s, (station, time) => Conduct {
    deviation: breakaway(station, time),
    is_silent: if station == fernhill {
      time < 12s
    } else {
      east.has(station) and 10s <= time < 20s
    },
  })

  story.expect_groups(10s, 20s, [(1, west)])
  story.expect_groups(23s, 35s, [(1, west), (2, east)])
  expect story.changes == [:split(west, [3, 4]), :out_of_sight(2)]
}

test "a new station that waits on the wrong side doesn't draw its island after it" {
  (newcomer, side) = each((0, west), (fernhill, east))
  story = play(opposed_field(), 30s, (station, time) => Conduct {
    deviation: breakaway(station, time),
    is_silent: if station == newcomer {
      time < 12s
    } else {
      side.has(station) and 10s <= time < 18s + 2s * (station % 3)
    },
  })

  story.expect_groups(10s, 18s, if side == west { [(2, east)] } else { [(1, west)] })
  story.expect_groups(25s, 30s, [(1, west), (2, east)])
  expect story.changes[1..] is [:out_of_sight(_)]
}

test "a new station that goes on slipping splits off, while its island is out of sight" {
  story = play(opposed_field(), 40s, (station, time) => Conduct {
    deviation: breakaway(station, time),
    is_silent: if station == fernhill {
      time < 12s
    } else {
      east.has(station) and 10s <= time < 35s
    },
  })

  story.expect_groups(33s, 35s, [(1, west), (3, [fernhill])])
  story.expect_groups(38s, 40s, [(1, west), (2, east)])
  expect story.changes[2..] == [:split(west, [fernhill]), :rejoined([3, 4], [fernhill])]
}

test "a new station founds a group while every side is out of sight, and the split lasts" {
  story = play(opposed_field(), 25s, (station, time) => Conduct {
    deviation: breakaway(station, time),
    is_silent: if station == fernhill { time < 12s } else { 10s <= time < 20s },
  })

  story.expect_groups(15s, 20s, [(3, [fernhill])])
  story.expect_groups(23s, 25s, [(1, west), (2, east)])
  expect story.changes[3..] == [:rejoined([3, 4], [fernhill])]
}

type Past = witness | stray | new

// A new station may wait on the wrong island and later split off, so there may be events here.
test "new stations never bring two islands together" (
  islands: [Island; 6],
  drawn_pasts: [Past; 6],
  outages: List<Outage>,
  seed: Int,
) {
  admit(islands, drawn_pasts, outages, seed)
}

// Dunmore is new, and waits on two wrong sides in turn. It's then lost along with the second.
test "a station doesn't bring back a side that it only waited on to split off" {
  (m, f, s) = (Island.mainland, Island.fast, Island.slow)
  clear = Outage { instants: 6, healths: [:good; 6], dark: [] }
  outages = [
    Outage { ..clear, instants: 28, dark: [s] },
    clear,
    Outage {
      instants: 20,
      healths: [:patchy, :bad_clock, :good, :patchy, :absent, :patchy],
      dark: [],
    },
    Outage { instants: 16, healths: [:absent, :bad_clock, :good, :good, :good, :absent], dark: [] },
    Outage { ..clear, dark: [f] },
    Outage { ..clear, instants: 5, dark: [s] },
    Outage { instants: 9, healths: [:good, :good, :good, :good, :absent, :absent], dark: [] },
  ]

  admit([s, f, f, s, m, s], [:witness, :witness, :witness, :new, :witness, :witness], outages, 0)
}

fn admit(islands: [Island; 6], drawn_pasts: [Past; 6], outages: [Outage], seed: Int) {
  pasts = List.filled_by(6, at => if islands[at + 1..].has(islands[at]) {
    drawn_pasts[at]
  } else {
    :witness
  })

  var field = opposed_field(10), rng = random.new(seed)
  for _ in 0..20 {
    _ = field.step(station => Conduct { is_silent: pasts[station] is :new })
  }

  for _ in 0..20 {
    _ = field.step(station => Conduct {
      deviation: islands[station].breaking,
      is_silent: pasts[station] is not :witness,
    })
  }

  for outage in outages {
    for _ in 0..outage.instants {
      for group in field.step(
        station => outage.conduct(station, islands[station], edit rng)
      ).groups {
        expect count_islands(group.stations, islands) == 1
      }
    }
  }

  // Once they all report, each island is one group.
  for _ in 0..600 {
    _ = field.step(station => Conduct { deviation: islands[station].slipping })
  }

  shown = field.step(station => Conduct { deviation: islands[station].slipping }).groups
  expect shown.size == Set.of(islands).size and shown.sum(group => group.stations.size) == 6
  for group in shown { expect count_islands(group.stations, islands) == 1 }
}

// Each station that's lost by the end of the outage moves to its island in `moves`, unseen.
data Storm { outage: Outage, moves: [Island; 6], is_violent: Bool, calm: Pause }

fn Storm.speed(self, island: Island) -> Int {
  if @is_violent { island.breaking } else { island.slipping }
}

// No station here is ever seen to break away, so nothing excuses a group of two islands.
test "stations are only shown with their own island, whatever happened while they were unseen" (
  first_islands: [Island; 6],
  storms: List<Storm>,
  seed: Int,
) {
  weather(first_islands, storms, seed)
}

// Dunmore's only unseen side is taken by a guess at another island, and its own is a third group.
test "a stray that fits none of its sides joins a group that it keeps pace with" {
  (m, f, s) = (Island.mainland, Island.fast, Island.slow)
  first = Outage { instants: 29, healths: [:good, :good, :good, :patchy, :good, :good], dark: [m] }
  second = Outage { ..first, healths: [:patchy, :patchy, :good, :absent, :good, :good], dark: [s] }
  third = Outage {
    instants: 14,
    healths: [:good, :bad_clock, :good, :good, :good, :good],
    dark: [],
  }

  fourth = Outage { instants: 5, healths: [:good, :good, :good, :absent, :good, :good], dark: [] }
  storms = [
    Storm { outage: first, moves: [f, f, s, m, m, m], is_violent: false, calm: 2 },
    Storm { outage: second, moves: [m, m, s, f, m, m], is_violent: true, calm: 1 },
    Storm { outage: third, moves: [m; 6], is_violent: true, calm: 1 },
    Storm { outage: fourth, moves: [m, m, m, s, m, m], is_violent: false, calm: 1 },
  ]

  weather([m; 6], storms, 160_001)
}

// Birchley and coldwater are one island. They wait on different sides, tied to them at different
// instants, and the sides then rejoin.
test "stations that waited apart aren't split for slip that they never had" {
  (m, f, s) = (Island.mainland, Island.fast, Island.slow)
  clear = Outage { instants: 1, healths: [:good; 6], dark: [] }
  quiet = Storm { outage: clear, moves: [m; 6], is_violent: false, calm: 10 }
  first = Outage { instants: 5, healths: [:absent, :good, :good, :good, :good, :good], dark: [] }
  second = Outage {
    instants: 28,
    healths: [:good, :absent, :absent, :good, :good, :good],
    dark: [],
  }

  third = Outage { instants: 5, healths: [:good, :good, :good, :good, :good, :absent], dark: [f] }
  storms = [
    Storm { ..quiet, calm: 12 },
    Storm { ..quiet, outage: first, moves: [f; 6], calm: 30 },
    quiet,
    Storm { ..quiet, outage: second, moves: [m, s, f, m, m, m] },
    Storm { ..quiet, outage: Outage { ..clear, instants: 4, dark: [f] } },
    Storm { ..quiet, is_violent: true, calm: 5 },
    Storm { ..quiet, outage: third, moves: [m, m, s, m, m, s] },
    Storm { ..quiet, is_violent: true, calm: 3 },
    Storm { ..quiet, outage: Outage { ..clear, instants: 4, dark: [m] }, is_violent: true },
  ]

  weather([m; 6], storms, 0)
}

// Coldwater misses a split, and waits on a side whose stations all move to the other while unseen.
test "a stray doesn't go on waiting on a side that never comes back" {
  (m, f, s) = (Island.mainland, Island.fast, Island.slow)
  first = Outage { instants: 16, healths: [:good; 6], dark: [m] }
  second = Outage { ..first, instants: 7, dark: [s] }
  healths: [Health; 6] = [:bad_clock, :patchy, :absent, :patchy, :good, :absent]
  third = Outage { instants: 17, healths, dark: [] }
  fourth = Outage { ..first, instants: 5, healths: [:good, :good, :good, :good, :absent, :absent] }
  storms = [
    Storm { outage: first, moves: [f, s, s, f, s, m], is_violent: false, calm: 10 },
    Storm { outage: second, moves: [m; 6], is_violent: true, calm: 13 },
    Storm { outage: third, moves: [m, m, s, m, f, f], is_violent: true, calm: 13 },
    Storm { outage: fourth, moves: [m; 6], is_violent: false, calm: 1 },
  ]

  weather([m; 6], storms, 0)
}

fn weather(first_islands: [Island; 6], storms: [Storm], seed: Int) {
  var field = opposed_field(10), rng = random.new(seed), islands = first_islands
  for storm in storms {
    for at in 0..storm.outage.instants + storm.calm {
      analysis = field.step(station => if at < storm.outage.instants {
        conduct = storm.outage.conduct(station, islands[station], edit rng)
        Conduct { ..conduct, deviation: storm.speed(islands[station]) }
      } else {
        Conduct { deviation: storm.speed(islands[station]) }
      })

      expect_only_own_islands(analysis, islands)
      for station, sight in analysis.sights {
        if sight is :lost and at == storm.outage.instants - 1 {
          islands[station] = storm.moves[station]
        }
      }
    }
  }

  // Nobody is left waiting. Once they've slipped far enough, each island is one group.
  var shown = List<Group>()
  for _ in 0..120 {
    analysis = field.step(station => Conduct { deviation: islands[station].breaking })
    expect_only_own_islands(analysis, islands)
    shown = analysis.groups
  }

  for island in Set.of(islands) {
    stations = (west + east).filter(station => islands[station] == island)
    expect shown.any(group => group.stations == stations)
  }
}
