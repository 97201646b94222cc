// When groups rejoin, who speaks for them, and who is left out.
import random
import ../angle { degree }
import ../groups { Change }
import ./outages { Island, expect_only_own_islands }
import ./rig {
  Conduct, all_but_fernhill, breakaway, dunmore, east, eastgate, fernhill, opposed_field, play,
  sample_field, swing, west,
}

test "an island that was reconnected while it was silent is announced as rejoined" {
  (id, side) = each((1, west), (2, east))
  story = play(opposed_field(), 18.1s, (station, time) => Conduct {
    deviation: if time < 12s { breakaway(station, time) } else { 0 },
    is_silent: side.has(station) and 10s <= time < 15s,
  })

  story.expect_groups(18s, 18.1s, [(1, west + east)])
  expect story.changes == [:split(west, east), :out_of_sight(id), :rejoined(west, east)]
}

// While they're apart, a line trips in each island and moves one station by 60°.
test "islands that rejoin don't split again while nothing moves" {
  story = play(opposed_field(), 20s, (station, time) => Conduct {
    deviation: if time < 10s { breakaway(station, time) } else { 0 },
    error: if time < 8s { 0 } else { [0, 0, -60, 0, 0, 60][station] * degree },
  })

  expect story.changes == [:split(west, east), :rejoined(west, east)]
}

type Shift = Int where 0 <= it <= 88

test "slip that each island survives doesn't split the grid that they rejoin" (shifts: [Shift; 6]) {
  var field = opposed_field(10), changes = List<Change>()
  for at in 0..120 {
    changes += field.step(station => Conduct {
      deviation: if east.has(station) and 20 <= at < 60 { 500 } else { 0 },
      error: if at < 55 { 0 } else { shifts[station] * degree },
    }).changes
  }

  expect changes == [:split(west, east), :rejoined(west, east)]
}

// Dunmore and eastgate are reconnected at 16 s. Nobody ever pauses.
test "a rejoining doesn't carry along a station that has slipped ever since the split" {
  story = play(opposed_field(), 40s, (station, time) => Conduct {
    deviation: if station != fernhill and time >= 16s { 0 } else { breakaway(station, time) },
  })

  expect story.changes[1..] == [:rejoined(west, [3, 4]), :split(all_but_fernhill, [fernhill])]
}

// Dunmore is reconnected at 16 s, and speaks for the east if eastgate is too. Fernhill isn't.
test "a rejoining doesn't carry along a station that has slipped ever since its pause" {
  (is_new, reconnected) = (each(false, true), each<List<Size>>([3], [3, 4]))
  story = play(opposed_field(), 45s, (station, time) => Conduct {
    deviation: if reconnected.has(station) and time >= 16s { 0 } else { breakaway(station, time) },
    is_silent: east.has(station)
      and not reconnected.has(station)
      and time < 10s
      and (is_new or time >= 8s),
  })

  story.expect_groups(13s, 16s, [(1, west), (2, east)])
  (connected, island) = (west + reconnected, east.filter(station => not reconnected.has(station)))
  if reconnected == [dunmore] {
    expect story.changes[1..] == [:split(reconnected, island), :rejoined(west, reconnected)]
    return story.expect_groups(story.time_of(story.changes[2]), 45s, [(1, connected), (3, island)])
  }

  expect story.changes[1..] == [:rejoined(west, reconnected), :split(connected, island)]
  (rejoined, split) = (story.time_of(story.changes[1]), story.time_of(story.changes[2]))
  story.expect_groups(rejoined, split, [(1, connected)])
  story.expect_groups(split, 45s, [(1, connected), (3, island)])
}

// The west's first one or two stations are switched over to the east at 16 s.
test "a rejoining doesn't carry along the older side's stations that slip" {
  (has_paused, movers) = (each(true, false), each(1, 2))
  story = play(opposed_field(), 40s, (station, time) => Conduct {
    deviation: if station < movers and time >= 16s { 20 } else { breakaway(station, time) },
    is_silent: has_paused and movers <= station <= 2 and 8s <= time < 10s,
  })

  if movers == 1 {
    expect story.changes[1..] == [:split([1, 2], [0]), :rejoined([0], east)]
  } else {
    expect story.changes[1..] == [:rejoined([0, 1], east), :split([2], [0, 1] + east)]
  }
}

test "a rejoining names only one island, whichever stations change sides" {
  movers = (west + east).filter(_ => each(false, true))
  var field = opposed_field(10)
  var islands = List.filled(3, Island.mainland) + List.filled(3, Island.fast)
  for at in 0..120 {
    if at == 60 {
      for mover in movers {
        islands[mover] = if west.has(mover) { :fast } else { :mainland }
      }
    }

    analysis = field.step(station => Conduct {
      deviation: if at < 20 {
        0
      } else if at < 40 {
        islands[station].breaking
      } else {
        islands[station].slipping
      },
    })

    if analysis.changes.any(change => change is :rejoined(_, _)) {
      expect_only_own_islands(analysis, islands)
    }
  }
}

test "a station that wasn't reconnected when its side rejoined waits until it splits off" {
  story = play(opposed_field(), 42s, (station, time) => Conduct {
    deviation: if station == fernhill or time < 12s { breakaway(station, time) } else { 0 },
    is_silent: station == fernhill and 10s <= time < 18s,
  })

  expect story.changes
    == [:split(west, east), :rejoined(west, [3, 4]), :split(all_but_fernhill, [fernhill])]
  (rejoined, split) = (story.time_of(story.changes[1]), story.time_of(story.changes[2]))
  expect rejoined <= 16s and 33s <= split <= 40s
  story.expect_groups(rejoined, split, [(1, all_but_fernhill)])
  story.expect_groups(split, 42s, [(1, all_but_fernhill), (3, [fernhill])])
}

test "a station that swings as its side rejoins stays with it, or soon follows if it had paused" {
  has_paused = each(false, true)
  story = play(opposed_field(), 80s, (station, time) => Conduct {
    deviation: (if time < 60s { breakaway(station, time) } else { 0 })
      + if station == fernhill and time >= 20s { swing(time) } else { 0 },
    is_silent: has_paused and station == fernhill and 8s <= time < 10s,
  })

  expect story.changes is [:split(_, _), :rejoined(_, _)]
  rejoined = story.time_of(story.changes[1])
  story.expect_groups(if has_paused { rejoined + 4s } else { rejoined }, 80s, [(1, west + east)])
}

test "an island rejoins though its first station keeps swinging" {
  story = play(sample_field([]), 30s, (station, time) => Conduct {
    deviation: (if time < 12s { breakaway(station, time) } else { 0 })
      + if station == dunmore and time >= 8s { 2 * swing(time + 500ms) } else { 0 },
  })

  expect story.changes is [:split(_, _), :rejoined(_, _)]
  expect 12s <= story.time_of(story.changes[1]) <= 16.1s
  story.expect_groups(24s, 30s, [(1, west + east)])
}

test "an island's first station can't end the split by being reconnected alone" {
  story = play(sample_field([]), 40s, (station, time) => Conduct {
    deviation: if station == dunmore and time >= 12s { 0 } else { breakaway(station, time) },
  })

  island: List<Size> = [eastgate, fernhill]
  expect story.changes
    == [:split(west, east), :split([dunmore], island), :rejoined(west, [dunmore])]
  expect 26s <= story.time_of(story.changes[1]) <= 30s
  story.expect_groups(6s, 26s, [(1, west), (2, east)])
  story.expect_groups(35s, 40s, [(1, west + [dunmore]), (3, island)])
}

test "a glitch at one of two stations doesn't let the third speak for them" {
  (wild, wild_at) = (each(eastgate, fernhill), each(14.5s, 17.5s))
  story = play(sample_field([]), 26s, (station, time) => Conduct {
    deviation: if station == dunmore and time >= 12s { 0 } else { breakaway(station, time) },
    error: if station == wild and wild_at <= time < wild_at + 60ms { 120 * degree } else { 0 },
  })

  expect story.changes == [:split(west, east)]
}

type Oddity = swings | differs | slips_alone

// The odd station is seen most often, since the others lose some frames.
test "no one station of three decides whether its group rejoins" (
  oddity: Oddity,
  is_reconnected: Bool,
  seed: Int,
) {
  var field = opposed_field(10), rng = random.new(seed), changes = List<Change>()
  odd = rng.below(6)
  for at in 0..120 {
    changes += field.step(station => {
      is_east = Int(east.has(station))
      usual = if is_reconnected { 0 } else { 20 * is_east }
      own = match oddity {
        :swings => usual + 2 * swing(100ms * at)
        :differs => 20 - usual
        :slips_alone => usual - 10
      }

      later = if station == odd { own } else { usual }
      Conduct {
        deviation: if at < 20 { 0 } else if at < 40 { 500 * is_east } else { later },
        is_silent: at >= 40 and station != odd and at % 3 == 0 and rng.chance(0.3),
      }
    }).changes
  }

  expect changes[0] == :split(west, east)
  expect if is_reconnected { changes[1..] is [:rejoined(_, _)] } else { changes.size == 1 }
}
