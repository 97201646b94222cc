// Islands that keep pace stay apart while a corridor between them is wide, whoever pauses.
import random
import ../angle { degree }
import ../grid { Limit }
import ../messages { OutOfSight, Snapshot }
import ./rig {
  Conduct, Story, ashford, between, birchley, cleared, coldwater, dunmore, east, east_rejoins,
  east_splits, eastgate, fernhill, just_tie, names, play, raised, sample_field, west,
}

fn Story.expect_two_groups(self, from: Duration, to: Duration) {
  @expect_groups(from, to, [(1, west), (2, east)])
}

fn Story.rejoinings(self) -> List<Duration> {
  @events_where(event => event is :rejoined(_)).map(((time, _)) => time)
}

// East slips half a turn by 10 s, keeps pace, and slips the other half from 20 s.
fn standoff(station: Size, time: Duration) -> Int {
  if east.has(station) and (5s <= time < 10s or 20s <= time < 25s) { 100 } else { 0 }
}

test "islands that keep pace 171° apart stay two groups" {
  story =
    play(sample_field(), 30s, (station, time) => Conduct { deviation: standoff(station, time) })
  story.expect_angle(10s, 20s, :apart, -171.0)
  expect story.corridor_during(10s, 20s).all(shown => shown.slip == 0.0)
  story.expect_two_groups(10s, 20s)
  joined = story.first_joined(10s)
  expect 25s <= joined <= 29.1s
  expect story.main_events() == [
    (6.58s, raised(-47.88)),
    (7.72s, east_splits),
    (7.72s, cleared(:apart)),
    (joined, east_rejoins),
  ]
}

test "a corridor has to be over both its limit and 90° to prevent a rejoining" {
  (from, to) = each((coldwater, dunmore), (dunmore, coldwater))
  (limit, across, is_wide) = each<(Limit, Int, Bool)>(
    (30, 90_000, false),
    (30, 90_001, true),
    (120, 120_000, false),
    (120, 120_001, true),
    (180, 180_000, false),
  )
  story = play(sample_field([between("tie", from, to, limit)]), 15s, (station, time) => Conduct {
    deviation: standoff(station, time),
    error: if east.has(station) and time >= 10s { -171 * degree - across } else { 0 },
  })

  expect story.rejoinings().is_empty() == is_wide
}

test "a wide corridor inside one island doesn't prevent a rejoining" {
  story = play(sample_field([between("tie", dunmore, fernhill)]), 20s, (station, time) => Conduct {
    deviation: if east.has(station) and 5s <= time < 15s { 100 } else { 0 },
    error: if station == fernhill { -120 * degree } else { 0 },
  })

  expect story.rejoinings().size == 1
}

// The judgment at the 80th instant has 14 sightings, and the first few of them are at 91°.
test "a corridor has to be wide at over half of its sightings" {
  wide_count = each(7, 8)
  var field = sample_field(just_tie, 10), group_count = 0
  for at in 0..80 {
    across = if at < 60 + wide_count { 91 } else { 89 }
    group_count = field.show(station => Conduct {
      deviation: if east.has(station) and 40 <= at < 60 { 500 } else { 0 },
      error: Int(east.has(station)) * (9 - across) * degree,
      is_silent: station == dunmore and (70 <= at < 73 or 74 <= at < 77),
    }).groups.size
  }

  expect group_count == if wide_count == 8 { 2 } else { 1 }
}

// There are three islands of two, and all of them keep pace from 10 s.
test "a wide corridor's ends don't rejoin by way of a third group" {
  (from, to) = each((ashford, coldwater), (ashford, eastgate), (coldwater, eastgate))
  story = play(sample_field([between("tie", from, to)]), 20s, (station, time) => Conduct {
    deviation: if 5s <= time < 10s { [0, 270, -260][station / 2] } else { 0 },
  })

  expect story.rejoinings().size == 1
  expect story.corridor_during(10s, 20s).all(shown => shown.state is :apart)
}

test "a standoff outlasts a third group's rejoining, and then a pause at its end" {
  story = play(sample_field([between("far", ashford, eastgate)]), 26s, (station, time) => Conduct {
    deviation: if 5s <= time < 10s { [0, 200, -100][station / 2] } else { 0 },
    is_silent: station == eastgate and 16s <= time < 17s,
  })

  expect story.shown_at(10s).groups.size == 3
  rejoined = story.time_of(:rejoined([ashford, birchley], [coldwater, dunmore]))
  expect story.rejoinings() == [rejoined] and 10s <= rejoined <= 14.1s
  for snapshot in story.shown_from(rejoined) {
    expect snapshot.groups[0].id == 1 and snapshot.groups[0].stations == names[..4]
  }

  for snapshot in story.shown_from(20.1s) {
    expect snapshot.groups is [_, island] and island.stations == names[4..]
  }

  story.expect_angle(20.1s, 26.02s, :apart, -144.0)
}

test "an island that comes back into sight 171° apart is still an island" {
  (id, is_east_silent) = each((1, false), (2, true))
  story = play(sample_field(), 30s, (station, time) => Conduct {
    deviation: standoff(station, time),
    is_silent: east.has(station) == is_east_silent and 10s <= time < 12s,
  })

  story.expect_angle(15s, 20s, :apart, -171.0)
  story.expect_two_groups(15s, 20s)
  joined = story.first_joined(10s)
  expect 25s <= joined <= 29.1s
  expect story.main_events() == [
    (6.58s, raised(-47.88)),
    (7.72s, east_splits),
    (7.72s, cleared(:apart)),
    (10.48s, :out_of_sight(OutOfSight { group: id })),
    (joined, east_rejoins),
  ]
}

test "a wide island comes back whole, though one of its stations has a glitch" {
  (wild, wild_at) = (each(dunmore, eastgate, fernhill), each(12.5s, 13.2s))
  story = play(sample_field(), 20s, (station, time) => Conduct {
    deviation: standoff(station, time),
    error: if station == wild and time == wild_at { -120 * degree } else { 0 },
    is_silent: east.has(station) and 10s <= time < 12s,
  })

  story.expect_two_groups(15s, 20s)
}

test "a wide island keeps its side, though one of its stations comes back slipping" {
  story = play(
    sample_field([between("tie", coldwater, eastgate)]),
    20s,
    (station, time) => Conduct {
      deviation: if station == dunmore and time >= 10s { 20 } else { standoff(station, time) },
      is_silent: east.has(station) and 10s <= time < 12s,
    },
  )

  story.expect_groups(15s, 20.02s, [(1, west), (2, [eastgate, fernhill])])
}

test "an end prevents a rejoining though it comes back a little after the rest of its side" {
  creep = each(0, 1)
  story = play(sample_field(), 20s, (station, time) => Conduct {
    deviation: standoff(station, time) + creep * Int(east.has(station)),
    is_silent: east.has(station) and 10s <= time < if station == dunmore { 12.9s } else { 12s },
  })

  expect story.rejoinings().is_empty()
  story.expect_two_groups(16s, 20s)
}

test "an end with a flickering clock doesn't keep a reconnected island from rejoining" {
  story = play(sample_field(), 19.1s, (station, time) => Conduct {
    deviation: if east.has(station) and 5s <= time < 15s { 100 } else { 0 },
    error: if station == dunmore and time >= 12s { -120 * degree } else { 0 },
    has_bad_clock: station == dunmore and time >= 12s and time.ms() % 600 == 0,
  })

  expect story.rejoinings().size == 1
}

test "a pause at a wide corridor's end doesn't end the split" {
  paused = each<List<Size>>([coldwater], [dunmore], [coldwater, dunmore])
  (has_bad_clock, until) = each((true, 15.02s), (false, 15.7s), (false, 21s))
  story = play(sample_field(), 26s, (station, time) => {
    is_paused = paused.has(station) and 15s <= time < until
    Conduct {
      deviation: standoff(station, min(time, 10s)),
      is_silent: is_paused and not has_bad_clock,
      has_bad_clock: is_paused and has_bad_clock,
    }
  })

  expect story.rejoinings().is_empty()
  story.expect_two_groups(until + 3.02s, 26s)
}

test "a wide island stays apart if it comes back long before the corridor's end does" {
  story = play(sample_field(), 30s, (station, time) => Conduct {
    deviation: standoff(station, min(time, 10s)),
    is_silent: east.has(station) and 15s <= time < if station == dunmore { 25s } else { 18s },
  })

  expect story.rejoinings().is_empty()
  story.expect_two_groups(28s, 30s)
}

test "an end that stays silent doesn't keep islands from rejoining once they've moved" {
  story = play(sample_field(), 30s, (station, time) => Conduct {
    deviation: standoff(station, time),
    is_silent: station == dunmore and time >= 15s,
  })

  expect story.rejoinings() is [rejoined] and 25s <= rejoined <= 29.1s
}

test "a corridor that was never seen wide while the islands kept pace prevents nothing" {
  story = play(sample_field(), 15s, (station, time) => Conduct {
    deviation: standoff(station, time),
    is_silent: station == dunmore and time >= 10s,
  })

  expect story.rejoinings().size == 1
}

test "a standoff lasts while its ends never report at the same instant" {
  story = play(sample_field(), 20s, (station, time) => Conduct {
    deviation: standoff(station, time),
    is_silent: time >= 15s and station == coldwater + time.ms() / 20 % 2,
  })

  expect story.rejoinings().is_empty()
}

test "no run of pauses and lost frames ends a standoff" (seed: Int) { pause_in_standoff(seed) }

test "an end that comes back while the other is still silent stays on its side" {
  pause_in_standoff(0)
}

test "an end that can't be compared with its own side isn't placed on the other" {
  pause_in_standoff(2_118_123_881)
}

fn pause_in_standoff(seed: Int) {
  var field = sample_field(just_tie, 10), rng = random.new(seed), silent_until = [0; 6]
  loss = [0.0, 0.1, 0.4][rng.below(3)]
  for at in 0..800 {
    is_stormy = at >= 140
    snapshot = field.show(station => {
      if is_stormy and rng.chance(0.02) { silent_until[station] = at + rng.below(60) }
      Conduct {
        deviation: standoff(station, min(100ms * at, 10s)),
        error: -rng.between(-20, 20),
        is_silent: at < silent_until[station] or (is_stormy and rng.chance(loss)),
        has_bad_clock: is_stormy and rng.chance(0.005),
      }
    })

    expect not snapshot.events.any(event => event is :rejoined(_))
    expect at < 80 or snapshot.corridors[0].state is not :joined
    if at >= 80 { expect_own_islands(snapshot) }
  }
}

fn expect_own_islands(snapshot: Snapshot) {
  for group in snapshot.groups {
    expect group.stations.all(name => names[3..].has(name) == (group.id == 2))
  }
}

// From the split on, group 1 is just the west.
fn Story.expect_west_alone(self) {
  for snapshot in @shown_from(7.72s) {
    expect snapshot.groups[0].id == 1 and snapshot.groups[0].stations == names[..3]
  }
}

test "a station returns to its own island, though it holds steady against the other too" {
  (paused, from, back_by) = each((dunmore, 9s, 13.1s), (eastgate, 15s, 19.1s))
  story = play(sample_field(), 24s, (station, time) => Conduct {
    deviation: standoff(station, min(time, 10s)),
    is_silent: station == paused and from <= time < from + 1s,
  })

  expect story.events_where(event => event is :split(_) | :rejoined(_)) == [(7.72s, east_splits)]
  story.expect_west_alone()
  story.expect_two_groups(back_by, 24s)
  story.expect_angle(back_by, 24s, :apart, -171.0)
}

// What a station's readings do in the first second or so after a pause.
type Return = steady | settling | swinging | wild

fn Return.lag(self, since: Duration) -> Int {
  match self {
    :steady => 0
    :settling => max(1_500 - since.ms(), 0) * 5
    :swinging => if since < 1.2s { (300 - (since.ms() % 600 - 300).abs()) * 20 } else { 0 }
    :wild => if since == 300ms { 5 * degree } else { 0 }
  }
}

type Position = Size where it < 6

// A second corridor stays in sight, since a speaker that swings while `tie` is unseen ends the
// standoff. README.md has that among its limits.
test "no station is ever shown in the other island of a standoff, however it comes back" (
  odd_return: Return,
  odd: Position,
  is_noisy: Bool,
  seed: Int,
) {
  // Two stations that came back unsteady could really hold steady against each other.
  var returns: [Return; 6] = [:steady; 6]
  returns[odd] = odd_return
  return_to_standoff(returns, is_noisy, seed, has_second_tie: true)
}

// Coldwater comes back settling, and can't be compared with all of the west.
test "an end that slips against both islands waits on its own" {
  returns: [Return; 6] = [:steady, :steady, :settling, :steady, :steady, :steady]
  return_to_standoff(returns, true, 19, has_second_tie: false)
}

// One station of each island never pauses, and holds steady.
fn return_to_standoff(returns: [Return; 6], is_noisy: Bool, seed: Int, has_second_tie: Bool) {
  var rng = random.new(seed), back_at = [0; 6]
  loss = [0.0, 0.1, 0.3][rng.below(3)]
  regulars: [Size; 2] = [rng.below(3), 3 + rng.below(3)]
  second_tie = between("second", regulars[0], regulars[1])
  var field = sample_field(if has_second_tie { just_tie + [second_tie] } else { just_tie }, 10)
  for at in 0..600 {
    is_stormy = 140 <= at < 480
    snapshot = field.show(station => {
      if is_stormy and not regulars.has(station) and rng.chance(0.02) {
        back_at[station] = max(back_at[station], at + rng.between(5, 40))
      }

      Conduct {
        deviation: standoff(station, min(100ms * at, 10s)),
        error: -Int(is_noisy) * rng.between(-20, 20)
          - if back_at[station] > 0 {
            returns[station].lag(100ms * (at - back_at[station]))
          } else {
            0
          },
        is_silent: at < back_at[station]
          or (is_stormy and at % 4 != station % 4 and rng.chance(loss)),
      }
    })

    if at < 80 { continue }
    expect_own_islands(snapshot)
    expect at < 599 or snapshot.groups.sum(group => group.stations.size) == 6
  }
}

// Eastgate comes back while the islands still slip, and runs closer to the west until they stop.
test "a station that waited on the other island goes back to its own, also after another pause" {
  pauses_again = each(false, true)
  story = play(sample_field(), 20s, (station, time) => Conduct {
    deviation: if station == eastgate and 8s <= time < 10s { 20 } else { standoff(station, time) },
    is_silent: station == eastgate
      and (7.8s <= time < 8.3s or (pauses_again and 10.4s <= time < 12s)),
  })

  story.expect_west_alone()
  story.expect_two_groups(15.1s, 20s)
}
