// A pause in good reports neither ends a split nor makes one.
import random
import ../angle
import ../groups { Change, Group }
import ./outages { Health, Island, Outage, Pause, count_islands }
import ./rig {
  Conduct, ashford, breakaway, coldwater, dunmore, east, eastgate, fernhill, opposed_field, play,
  swing, west,
}

test "either side of a split comes back as itself after its link drops" {
  (id, side) = each((1, west), (2, east))
  story = play(opposed_field(), 35s, (station, time) => Conduct {
    deviation: breakaway(station, time),
    is_silent: side.has(station) and 10s <= time < 10.7s,
  })

  story.expect_groups(13.7s, 35s, [(1, west), (2, east)])
  expect story.changes == [:split(west, east), :out_of_sight(id)]
}

test "a split outlasts a minute in which every station is silent" {
  story = play(opposed_field(), 80s, (station, time) => Conduct {
    deviation: breakaway(station, time),
    is_silent: 10s <= time < 70s,
  })

  story.expect_groups(73s, 80s, [(1, west), (2, east)])
  expect story.changes == [:split(west, east), :out_of_sight(1), :out_of_sight(2)]
}

test "any of an island's stations brings it back, and the others follow" {
  story = play(opposed_field(), 35s, (station, time) => Conduct {
    deviation: breakaway(station, time),
    is_silent: if station == dunmore {
      10s <= time < 14s
    } else {
      east.has(station) and 12s <= time < 20s
    },
  })

  story.expect_groups(17s, 20s, [(1, west), (2, [dunmore])])
  story.expect_groups(23s, 35s, [(1, west), (2, east)])
  expect story.changes == [:split(west, east), :out_of_sight(2)]
}

test "a station that was silent at the split isn't shown with the side that it slips against" {
  (stray, id, side) = each((0, 1, west), (fernhill, 2, east))
  story = play(opposed_field(), 30s, (station, time) => Conduct {
    deviation: breakaway(station, time),
    is_silent: if station == stray {
      4s <= time < 12s
    } else {
      side.has(station) and 10s <= time < 20s
    },
  })

  story.expect_groups(15s, 20s, if id == 1 { [(1, [0]), (2, east)] } else { [(1, west), (2, [5])] })
  story.expect_groups(23s, 30s, [(1, west), (2, east)])
  expect story.changes[1..] == [:out_of_sight(id)]
}

// Fernhill is in the east, but was last in group 1. If it swings, it seems to be in the west.
test "a station that was silent at the split can't end it" {
  swings_until = each(0s, 16s)
  east_returns = each(10s, 20s)
  story = play(opposed_field(), 35s, (station, time) => Conduct {
    deviation: breakaway(station, time)
      + if station == fernhill and time < swings_until { swing(time) } else { 0 },
    is_silent: if station == fernhill {
      4s <= time < 12s
    } else {
      10s <= time < if west.has(station) { 25s } else { east_returns }
    },
  })

  story.expect_groups(23s, 25s, [(2, east)])
  story.expect_groups(28s, 35s, [(1, west), (2, east)])
  expect story.changes[1..].all(change => change is :out_of_sight(_))
}

test "islands that go on slipping stay apart, whichever stations fail and for however long" (
  islands: [Island; 6],
  strays: [Bool; 6],
  outages: List<Outage>,
  seed: Int,
) {
  _ = slip_through(islands, strays, outages, seed)
}

// Ashford is never seen with the west, so it's guessed to be the east. Dunmore slips against both
// groups, and is then lost along with them.
test "a stray that's lost while it waits to split off founds a group, which rejoins its island" {
  turns = [ashford, coldwater, ashford, coldwater, ashford].map(one => only([one, dunmore], 4))
  outages = turns + [only([], 5), only([dunmore], 15), only(west + east, 30)]
  (m, f) = (Island.mainland, Island.fast)
  expect slip_through([m, m, m, f, f, f], [true, false, false, true, false, false], outages, 0)
    == [:rejoined([eastgate, fernhill], [dunmore])]
}

fn only(reporting: [Size], instants: Pause) -> Outage {
  var healths = [Health.absent; 6]
  for station in reporting { healths[station] = :good }
  Outage { instants, healths, dark: [] }
}

// Returns the rejoinings that came during the outages.
fn slip_through(
  islands: [Island; 6],
  strays: [Bool; 6],
  outages: [Outage],
  seed: Int,
) -> List<Change> {
  // A stray is silent while the grid splits. Each island's last station stays, to be seen
  // splitting.
  is_stray = List.filled_by(6, at => strays[at] and islands[at + 1..].has(islands[at]))
  var field = opposed_field(10), rng = random.new(seed), homes = Map<Island, Int>()
  for _ in 0..20 { _ = field.step(_ => Conduct {}) }
  for _ in 0..20 {
    analysis = field.step(station => Conduct {
      deviation: islands[station].breaking,
      is_silent: is_stray[station],
    })

    for group in analysis.groups {
      for station in group.stations { homes[islands[station]] = group.id }
    }
  }

  // A grid that isn't split has a test of its own.
  island_count = Set.of(islands).size
  expect Set.of(homes.values()).size == island_count
  if island_count == 1 { return [] }

  var good_for = [0; 6], shown = List<Group>()
  var was_in_founded_group = [false; 6], excused = List<Change>()
  for outage in outages + [Outage { instants: 30, healths: [:good; 6], dark: [] }] {
    for _ in 0..outage.instants {
      analysis = field.step(station => outage.conduct(station, islands[station], edit rng))

      // A stray that's lost while it waits to split off counts as new, so it may found a group.
      // Only such a group may rejoin, and only its own island.
      for change in analysis.changes {
        if change is :out_of_sight(_) { continue }
        expect change is :rejoined(older, newer)
          and newer.any(station => was_in_founded_group[station])
          and newer.all(station => is_stray[station])
          and count_islands(older + newer, islands) == 1
        excused.push(change)
      }

      for station, edit is_founded in was_in_founded_group {
        if field.shown_group(station) is some(id) { is_founded = not homes.values().has(id) }
      }

      shown = analysis.groups
      for group in shown {
        expect group.stations.all(station => islands[station] == islands[group.stations[0]])
      }

      // A stray's side can't always be told while others are out of sight.
      for station, sight in analysis.sights {
        if is_stray[station] { continue }
        good_for[station] = if sight is :seen(_) { good_for[station] + 1 } else { 0 }
        match shown.first_where(group => group.stations.has(station)) {
          some(group) => expect group.id == homes.get(islands[station])
          none => expect good_for[station] < 30
        }
      }
    }
  }

  expect shown.size == island_count and shown.sum(group => group.stations.size) == 6

  // Only now are they reconnected, and each split ends with its own announcement.
  var changes = List<Change>()
  for _ in 0..40 { changes += field.step(_ => Conduct {}).changes }
  expect changes.size == island_count - 1 and changes.all(change => change is :rejoined(_, _))
  expect field.step(_ => Conduct {}).groups == [Group { id: 1, stations: west + east }]
  excused
}

test "stations that come back to a grid that never split join whoever is there" {
  story = play(opposed_field(), 25s, (station, time) => if station == fernhill {
    Conduct { deviation: swing(time), is_silent: time < 6s }
  } else {
    Conduct { is_silent: 5s <= time < 10s }
  })

  expect story.analyses.all(analysis => analysis.groups.size <= 1)
  story.expect_groups(16s, 25s, [(2, west + east)])
  expect story.changes == [:out_of_sight(1)]
}

// A station that swings holds steady against nobody, so it mustn't be taken for an island.
test "a grid that never split is one group, however its stations swing, come and go" (
  swingers: [Bool; 6],
  outages: List<Outage>,
  seed: Int,
) {
  var field = opposed_field(10), rng = random.new(seed)
  for outage in outages {
    for _ in 0..outage.instants {
      deviation = swing(100ms * field.instant)
      analysis = field.step(station => Conduct {
        ..outage.conduct(station, Island.all[station / 2], edit rng),
        deviation: if swingers[station] { deviation } else { 0 },
      })

      expect analysis.groups.size <= 1
      expect analysis.changes.all(change => change is :out_of_sight(_))

      // Slip that nobody saw counts for nothing.
      for station, sight in analysis.sights {
        if sight is :lost { field.angles[station] += rng.below(angle.turn) }
      }
    }
  }

  // To swing keeps no station out for long.
  var shown = List<Group>()
  for _ in 0..100 {
    deviation = swing(100ms * field.instant)
    shown = field.step(station => Conduct {
      deviation: if swingers[station] { deviation } else { 0 },
    }).groups
  }

  expect shown is [group] and group.stations == west + east
}
