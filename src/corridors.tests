// Plays the sample grid through a monitor, and reads its corridors from the snapshots.
import random
import ./alarm { Reason }
import ./angle { Angle }
import ./grid { Corridor, Limit, Rate }
import ./messages {
  Cleared, Event, NamedCorridor, OutOfSight, Raised, Rejoined, Snapshot, Split, Thousandths,
}
import ./stories/rig {
  Conduct, Story, ashford, between, coldwater, dunmore, east, eastgate, fernhill, just_tie, names,
  play, sample_field, west,
}

// The first corridor at that time.
fn Story.corridor_at(self, time: Duration) -> NamedCorridor { @shown_at(time).corridors[0] }

fn Story.corridor_during(self, from: Duration, to: Duration) -> List<NamedCorridor> {
  @shown_during(from, to).map(snapshot => snapshot.corridors[0])
}

fn Story.expect_angle(self, from: Duration, to: Duration, state: State, expected: Thousandths?) {
  for shown in @corridor_during(from, to) { expect (shown.state, shown.angle) == (state, expected) }
}

fn Story.first_joined(self, from: Duration) -> Duration {
  var time = from
  while @corridor_at(time).state is not :joined { time += 20ms }
  time
}

// Every event but the disturbances, with its time.
fn Story.main_events(self) -> List<(Duration, Event)> {
  @events_where(event => event is not (:disturbance(_) | :spread(_)))
}

fn raised(across: Thousandths, corridor: Str = "tie") -> Event {
  :alarm(Raised { corridor, angle: across })
}

fn cleared(reason: Reason, corridor: Str = "tie") -> Event {
  :cleared(Cleared { corridor, reason })
}

const east_splits: Event = :split(Split { behind: names[..3], ahead: names[3..] })
const east_rejoins: Event = :rejoined(Rejoined { sides: [names[..3], names[3..]] })

test "an angle that creeps out and back raises an alarm and clears it" {
  story = play(sample_field(), 40s, (station, time) => Conduct {
    deviation: if not east.has(station) or time < 5s { 0 } else if time < 25s { -4 } else { 4 },
  })

  joined = story.first_joined(0s)
  expect 0s < joined <= 3s
  story.expect_angle(0s, joined, :unplaced, 9.0)
  expect story.corridor_at(10s)
    == NamedCorridor { name: "tie", alarm: false, state: :joined, angle: 16.2, slip: 0.004 }
  expect story.main_events() == [(20.08s, raised(30.715)), (36.8s, cleared(:within))]
}

test "a joined corridor grows past 180°, whatever becomes of the reference" {
  story = play(sample_field(), 27s, (station, time) => Conduct {
    deviation: if east.has(station) and time >= 5s { -4 } else { 0 },
    error: if east.has(station) { -150 * degree } else { 0 },
    is_silent: station == ashford and time >= 22s,
  })

  joined = story.first_joined(0s)
  expect story.corridor_during(joined, 27s).all(shown => shown.state is :joined)
  expect story.corridor_at(22.2s).angle == 183.768 and story.corridor_at(25s).angle == 187.8
  expect story.main_events() == [(joined + 480ms, raised(159.0))]
}

test "a glitch is shown but raises no alarm, and lost frames pause the count" {
  story = play(sample_field(), 12s, (station, time) => if station != dunmore {
    Conduct {}
  } else if time < 10s {
    Conduct { error: if 6s <= time <= 6.08s { -120 * degree } else { 0 } }
  } else {
    Conduct { error: -25 * degree, is_silent: 10.1s <= time <= 10.18s }
  })

  story.expect_angle(6s, 6.1s, :joined, 129.0)
  story.expect_angle(6.1s, 10s, :joined, 9.0)
  story.expect_angle(10.1s, 10.2s, :unseen, none)
  expect story.corridor_at(10.1s).slip is none
  expect story.main_events() == [(10.58s, raised(34.0))]
}

test "a corridor is unseen while a clock is bad, and then unplaced, and its alarm stands" {
  story = play(sample_field(), 30s, (station, time) => Conduct {
    error: if station == dunmore and 6s <= time < 8s { -25 * degree } else { 0 },
    has_bad_clock: station == dunmore and 10s <= time < 20s,
  })

  joined = story.first_joined(20s)
  expect 20s < joined <= 23s
  story.expect_angle(10s, 20s, :unseen, none)
  story.expect_angle(20s, joined, :unplaced, 9.0)
  expect story.corridor_during(6.48s, joined + 4.98s).all(shown => shown.alarm)
  expect story.main_events() == [(6.48s, raised(34.0)), (joined + 4.98s, cleared(:within))]
}

test "a corridor goes the short way while it's apart, and begins afresh as it rejoins" {
  story = play(sample_field(), 22s, (station, time) => Conduct {
    deviation: if east.has(station) and 5s <= time < 15s { 100 } else { 0 },
  })

  expect story.corridor_at(12s)
    == NamedCorridor { name: "tie", alarm: false, state: :apart, angle: 117.0, slip: -0.1 }
  joined = story.first_joined(12s)
  expect 15s <= joined <= 19.1s
  story.expect_angle(joined, 22s, :joined, 9.0)
  expect story.main_events() == [
    (6.58s, raised(-47.88)),
    (7.72s, east_splits),
    (7.72s, cleared(:apart)),
    (joined, east_rejoins),
  ]
}

test "a corridor keeps its turns through lost frames, but not once an end is lost" {
  end = each(coldwater, dunmore)
  (silence, expected) = each<(Duration, Thousandths)>((480ms, 195.0), (500ms, -165.0))
  story = play(sample_field(), 30s, (station, time) => Conduct {
    deviation: if east.has(station) and time >= 5s { -4 } else { 0 },
    error: if east.has(station) { -150 * degree } else { 0 },
    is_silent: station == end and 25s <= time < 25s + silence,
  })

  expect story.corridor_at(30s).state is :joined and story.corridor_at(30s).angle == expected
}

test "a corridor whose ends never reported together during a split begins afresh too" {
  story = play(sample_field(), 22s, (station, time) => Conduct {
    deviation: if east.has(station) and 5s <= time < 15s { 100 } else { 0 },
    is_silent: 5s <= time < 20s and station == coldwater + time.ms() / 20 % 2,
  })

  story.expect_angle(5s, 20s, :unseen, none)
  story.expect_angle(20s, 22s, :joined, 9.0)
}

// Dunmore is lost every four seconds, so the corridor often begins during one of coldwater's
// glitches.
test "no glitch decides a corridor's turns" (rate: Rate, behind: Angle, seed: Int) {
  var field = sample_field(just_tie, rate), rng = random.new(seed), errors = List<Int>()
  for at in 0..16 * rate {
    if errors.is_empty() {
      errors = List.filled(rng.between(rate / 3, rate / 2), 0) + track.draw_glitch(rate, edit rng)
    }

    (error, is_flagged) = (errors.remove(0), at % (4 * rate) == 0)
    snapshot = field.show(station => Conduct {
      deviation: 700,
      error: if station == coldwater { -error } else { -behind },
      has_bad_clock: station == dunmore and is_flagged,
    })

    if error == 0 and not is_flagged {
      expect snapshot.corridors[0].angle?.units == angle.wrap(9 * degree + behind)
    }
  }
}

test "an alarm needs more than the limit, and clears at just 2° inside it" {
  (rate, side) = (each(10, 25, 120), each(1, -1))
  var field = sample_field(just_tie, rate), changes = List<(Int, Int)>()
  for across in [30_000, 30_001, 28_001, 28_000] {
    for count in 1..=6 * rate {
      snapshot = field.show(station => Conduct {
        error: Int(east.has(station)) * (9 * degree - side * across),
      })

      if snapshot.events.any(event => event is :alarm(_) | :cleared(_)) {
        changes.push((across, count))
      }
    }
  }

  expect changes == [(30_001, (rate + 1) / 2), (28_000, 5 * rate)]
}

test "a snapshot's alerts follow its other events, in the corridors' order" {
  both = [between("z", dunmore, ashford), between("a", coldwater, dunmore)]
  story = play(sample_field(both), 8s, (station, time) => Conduct {
    deviation: if east.has(station) and time >= 5s { 100 } else { 0 },
    error: if station == ashford and time == 7.72s { -5 * degree } else { 0 },
  })

  events = story.shown_at(7.72s).events
  expect events[..2] is [:split(_), :disturbance(_)]
  expect events[2..] == [cleared(:apart, "z"), cleared(:apart, "a")]
}

// A slow model of one corridor, from the rules in README.md. It only reads the snapshots' stations
// and groups.
type Model {
  corridor: Corridor,
  rate: Rate,
  is_in_alarm: Bool = false,
  silences: [Int; 2] = [0, 0],
  angles: List<Int> = [],  // at the joined instants since the counts last started again
}

fn Model.check(edit self, snapshot: Snapshot, shown: NamedCorridor) {
  ends = [@corridor.from, @corridor.to]
  for at, end in ends {
    @silences[at] = if snapshot.absent.has(end) { @silences[at] + 1 } else { 0 }
    if snapshot.bad_clock.has(end) or @silences[at] >= @rate / 2 { @angles.clear() }
  }

  reports = ends.filter_map(end => snapshot.stations.find_where(station => station.name == end))
  homes = ends.filter_map(end => snapshot.groups.find_where(group => group.stations.has(end)))
  if reports.map(at => snapshot.stations[at]) is [from, to] {
    across = shown.angle?.units else panic("a corridor that's seen has an angle")
    short = angle.wrap(from.angle.units - to.angle.units)
    expect shown.slip == from.frequency - to.frequency
    if homes is [one, another] and one == another {
      expect shown.state is :joined and angle.wrap(across) == short
      expect (across - (@angles.last() else across)).abs() < 90 * degree
      @angles.push(across)
    } else {
      expect across == short and shown.state == if homes.size == 2 { :apart } else { :unplaced }
      @angles.clear()
    }
  } else {
    expect shown.state is :unseen and shown.angle is none and shown.slip is none
  }

  due = @due_event(shown.state)
  if due is not none { @is_in_alarm = not @is_in_alarm }
  expect shown.name == @corridor.name and shown.alarm == @is_in_alarm
  own = snapshot.events.filter(event => corridor_of(event) == @corridor.name)
  expect own.size <= 1 and own.first() == due
}

fn Model.due_event(self, state: State) -> Event? {
  if state is :apart and @is_in_alarm { return cleared(:apart, @corridor.name) }
  needed = if @is_in_alarm { 5 * @rate } else { (@rate + 1) / 2 }
  if state is not :joined or @angles.size < needed { return none }
  (recent, limit) = (@angles.last_items(needed), @corridor.limit * 1_000)
  if @is_in_alarm and recent.all(across => across.abs() + 2_000 <= limit) {
    cleared(:within, @corridor.name)
  } else if not @is_in_alarm and recent.all(across => across.abs() > limit) {
    raised(Thousandths.units(recent[needed - 1]), @corridor.name)
  } else {
    none
  }
}

fn corridor_of(event: Event) -> Text? {
  match event {
    :alarm(alert) => alert.corridor
    :cleared(alert) => alert.corridor
    else => none
  }
}

test "corridors match the model as stations slip, pause and flag their clocks, and through gaps" (
  seed: Int,
) {
  var rng = random.new(seed), silent_until = [0; 6], deviation = 0
  rate: Rate = [10, 11, 25][rng.below(3)]
  watched = List.filled_by(3, at => {
    from = rng.below(6)
    between("c{at}", from, (from + rng.between(1, 5)) % 6, rng.between(5, 70))
  })

  var field = sample_field(watched, rate)
  var models = watched.map(corridor => Model { corridor, rate })
  for at in 0..90 * rate {
    if rng.below(4 * rate) == 0 { deviation = [0, 0, 0, 4, -4, 20, -20, 200][rng.below(8)] }
    if rng.below(40 * rate) == 0 {
      field.skip(0, _ => Conduct {})  // This gap takes no time.
      for edit model in models { model.angles.clear() }
    }

    snapshot = field.show(station => {
      if rng.below(15 * rate) == 0 { silent_until[station] = at + rng.below(rate) }
      Conduct {
        deviation: 300 + Int(east.has(station)) * deviation,
        is_silent: at < silent_until[station] or rng.chance(0.03),
        has_bad_clock: rng.below(60 * rate) == 0,
      }
    })

    for position, edit model in models { model.check(snapshot, snapshot.corridors[position]) }
  }
}

fn Story.expect_two_groups(self, from: Duration, to: Duration) {
  @expect_groups(from, to, [(1, west), (2, east)])
}

fn Story.rejoinings(self) -> List<Duration> {
  @events_where(event => event is :rejoined(_)).map(((time, _)) => time)
}

// East slips half a turn by 10 s, keeps pace, and slips the other half from 20 s.
fn standoff(station: Size, time: Duration) -> Int {
  if east.has(station) and (5s <= time < 10s or 20s <= time < 25s) { 100 } else { 0 }
}

test "islands that keep pace 171° apart stay two groups" {
  story =
    play(sample_field(), 30s, (station, time) => Conduct { deviation: standoff(station, time) })
  story.expect_angle(10s, 20s, :apart, -171.0)
  expect story.corridor_during(10s, 20s).all(shown => shown.slip == 0.0)
  story.expect_two_groups(10s, 20s)
  joined = story.first_joined(10s)
  expect 25s <= joined <= 29.1s
  expect story.main_events() == [
    (6.58s, raised(-47.88)),
    (7.72s, east_splits),
    (7.72s, cleared(:apart)),
    (joined, east_rejoins),
  ]
}

test "a corridor has to be over both its limit and 90° to prevent a rejoining" {
  (from, to) = each((coldwater, dunmore), (dunmore, coldwater))
  (limit, across, is_wide) = each<(Limit, Int, Bool)>(
    (30, 90_000, false),
    (30, 90_001, true),
    (120, 120_000, false),
    (120, 120_001, true),
    (180, 180_000, false),
  )
  story = play(sample_field([between("tie", from, to, limit)]), 15s, (station, time) => Conduct {
    deviation: standoff(station, time),
    error: if east.has(station) and time >= 10s { -171 * degree - across } else { 0 },
  })

  expect story.rejoinings().is_empty() == is_wide
}

test "a wide corridor inside one island doesn't prevent a rejoining" {
  story = play(sample_field([between("tie", dunmore, fernhill)]), 20s, (station, time) => Conduct {
    deviation: if east.has(station) and 5s <= time < 15s { 100 } else { 0 },
    error: if station == fernhill { -120 * degree } else { 0 },
  })

  expect story.rejoinings().size == 1
}

// The judgment at the 80th instant has 14 sightings, and the first few of them are at 91°.
test "a corridor has to be wide at over half of its sightings" {
  wide_count = each(7, 8)
  var field = sample_field(just_tie, 10), group_count = 0
  for at in 0..80 {
    across = if at < 60 + wide_count { 91 } else { 89 }
    group_count = field.show(station => Conduct {
      deviation: if east.has(station) and 40 <= at < 60 { 500 } else { 0 },
      error: Int(east.has(station)) * (9 - across) * degree,
      is_silent: station == dunmore and (70 <= at < 73 or 74 <= at < 77),
    }).groups.size
  }

  expect group_count == if wide_count == 8 { 2 } else { 1 }
}

// There are three islands of two, and all of them keep pace from 10 s.
test "a wide corridor's ends don't rejoin by way of a third group" {
  (from, to) = each((ashford, coldwater), (ashford, eastgate), (coldwater, eastgate))
  story = play(sample_field([between("tie", from, to)]), 20s, (station, time) => Conduct {
    deviation: if 5s <= time < 10s { [0, 270, -260][station / 2] } else { 0 },
  })

  expect story.rejoinings().size == 1
  expect story.corridor_during(10s, 20s).all(shown => shown.state is :apart)
}

test "an island that comes back into sight 171° apart is still an island" {
  (id, is_east_silent) = each((1, false), (2, true))
  story = play(sample_field(), 30s, (station, time) => Conduct {
    deviation: standoff(station, time),
    is_silent: east.has(station) == is_east_silent and 10s <= time < 12s,
  })

  story.expect_angle(15s, 20s, :apart, -171.0)
  story.expect_two_groups(15s, 20s)
  joined = story.first_joined(10s)
  expect 25s <= joined <= 29.1s
  expect story.main_events() == [
    (6.58s, raised(-47.88)),
    (7.72s, east_splits),
    (7.72s, cleared(:apart)),
    (10.48s, :out_of_sight(OutOfSight { group: id })),
    (joined, east_rejoins),
  ]
}

test "a wide island comes back whole, though one of its stations has a glitch" {
  (wild, wild_at) = (each(dunmore, eastgate, fernhill), each(12.5s, 13.2s))
  story = play(sample_field(), 20s, (station, time) => Conduct {
    deviation: standoff(station, time),
    error: if station == wild and time == wild_at { -120 * degree } else { 0 },
    is_silent: east.has(station) and 10s <= time < 12s,
  })

  story.expect_two_groups(15s, 20s)
}

test "a wide island keeps its side, though one of its stations comes back slipping" {
  story = play(
    sample_field([between("tie", coldwater, eastgate)]),
    20s,
    (station, time) => Conduct {
      deviation: if station == dunmore and time >= 10s { 20 } else { standoff(station, time) },
      is_silent: east.has(station) and 10s <= time < 12s,
    },
  )

  story.expect_groups(15s, 20.02s, [(1, west), (2, [eastgate, fernhill])])
}

test "an end prevents a rejoining though it comes back a little after the rest of its side" {
  creep = each(0, 1)
  story = play(sample_field(), 20s, (station, time) => Conduct {
    deviation: standoff(station, time) + creep * Int(east.has(station)),
    is_silent: east.has(station) and 10s <= time < if station == dunmore { 12.9s } else { 12s },
  })

  expect story.rejoinings().is_empty()
  story.expect_two_groups(16s, 20s)
}

test "an end with a flickering clock doesn't keep a reconnected island from rejoining" {
  story = play(sample_field(), 19.1s, (station, time) => Conduct {
    deviation: if east.has(station) and 5s <= time < 15s { 100 } else { 0 },
    error: if station == dunmore and time >= 12s { -120 * degree } else { 0 },
    has_bad_clock: station == dunmore and time >= 12s and time.ms() % 600 == 0,
  })

  expect story.rejoinings().size == 1
}

test "a pause at a wide corridor's end doesn't end the split" {
  paused = each<List<Size>>([coldwater], [dunmore], [coldwater, dunmore])
  (has_bad_clock, until) = each((true, 15.02s), (false, 15.7s), (false, 21s))
  story = play(sample_field(), 26s, (station, time) => {
    is_paused = paused.has(station) and 15s <= time < until
    Conduct {
      deviation: standoff(station, min(time, 10s)),
      is_silent: is_paused and not has_bad_clock,
      has_bad_clock: is_paused and has_bad_clock,
    }
  })

  expect story.rejoinings().is_empty()
  story.expect_two_groups(until + 3.02s, 26s)
}

test "a wide island stays apart if it comes back long before the corridor's end does" {
  story = play(sample_field(), 30s, (station, time) => Conduct {
    deviation: standoff(station, min(time, 10s)),
    is_silent: east.has(station) and 15s <= time < if station == dunmore { 25s } else { 18s },
  })

  expect story.rejoinings().is_empty()
  story.expect_two_groups(28s, 30s)
}

test "an end that stays silent doesn't keep islands from rejoining once they've moved" {
  story = play(sample_field(), 30s, (station, time) => Conduct {
    deviation: standoff(station, time),
    is_silent: station == dunmore and time >= 15s,
  })

  expect story.rejoinings() is [rejoined] and 25s <= rejoined <= 29.1s
}

test "a corridor that was never seen wide while the islands kept pace prevents nothing" {
  story = play(sample_field(), 15s, (station, time) => Conduct {
    deviation: standoff(station, time),
    is_silent: station == dunmore and time >= 10s,
  })

  expect story.rejoinings().size == 1
}

test "a standoff lasts while its ends never report at the same instant" {
  story = play(sample_field(), 20s, (station, time) => Conduct {
    deviation: standoff(station, time),
    is_silent: time >= 15s and station == coldwater + time.ms() / 20 % 2,
  })

  expect story.rejoinings().is_empty()
}

test "no run of pauses and lost frames ends a standoff" (seed: Int) { pause_in_standoff(seed) }

test "an end that comes back while the other is still silent stays on its side" {
  pause_in_standoff(0)
}

test "an end that can't be compared with its own side isn't placed on the other" {
  pause_in_standoff(2_118_123_881)
}

fn pause_in_standoff(seed: Int) {
  var field = sample_field(just_tie, 10), rng = random.new(seed), silent_until = [0; 6]
  loss = [0.0, 0.1, 0.4][rng.below(3)]
  for at in 0..800 {
    is_stormy = at >= 140
    snapshot = field.show(station => {
      if is_stormy and rng.chance(0.02) { silent_until[station] = at + rng.below(60) }
      Conduct {
        deviation: standoff(station, min(100ms * at, 10s)),
        error: -rng.between(-20, 20),
        is_silent: at < silent_until[station] or (is_stormy and rng.chance(loss)),
        has_bad_clock: is_stormy and rng.chance(0.005),
      }
    })

    expect not snapshot.events.any(event => event is :rejoined(_))
    expect at < 80 or snapshot.corridors[0].state is not :joined
    if at >= 80 { expect_own_islands(snapshot) }
  }
}

fn expect_own_islands(snapshot: Snapshot) {
  for group in snapshot.groups {
    expect group.stations.all(name => names[3..].has(name) == (group.id == 2))
  }
}

// From the split on, group 1 is just the west.
fn Story.expect_west_alone(self) {
  for snapshot in @shown_from(7.72s) {
    expect snapshot.groups[0].id == 1 and snapshot.groups[0].stations == names[..3]
  }
}

test "a station returns to its own island, though it holds steady against the other too" {
  (paused, from, back_by) = each((dunmore, 9s, 13.1s), (eastgate, 15s, 19.1s))
  story = play(sample_field(), 24s, (station, time) => Conduct {
    deviation: standoff(station, min(time, 10s)),
    is_silent: station == paused and from <= time < from + 1s,
  })

  expect story.events_where(event => event is :split(_) | :rejoined(_)) == [(7.72s, east_splits)]
  story.expect_west_alone()
  story.expect_two_groups(back_by, 24s)
  story.expect_angle(back_by, 24s, :apart, -171.0)
}

// What a station's readings do in the first second or so after a pause.
type Return = steady | settling | swinging | wild

fn Return.lag(self, since: Duration) -> Int {
  match self {
    :steady => 0
    :settling => max(1_500 - since.ms(), 0) * 5
    :swinging => if since < 1.2s { (300 - (since.ms() % 600 - 300).abs()) * 20 } else { 0 }
    :wild => if since == 300ms { 5 * degree } else { 0 }
  }
}

type Position = Size where it < 6

// A second corridor stays in sight, since a speaker that swings while `tie` is unseen ends the
// standoff. That's bug 2 of the first review in REVIEWS.md.
test "no station is ever shown in the other island of a standoff, however it comes back" (
  odd_return: Return,
  odd: Position,
  is_noisy: Bool,
  seed: Int,
) {
  // Two stations that came back unsteady could really hold steady against each other.
  var returns: [Return; 6] = [:steady; 6]
  returns[odd] = odd_return
  return_to_standoff(returns, is_noisy, seed, has_second_tie: true)
}

// Coldwater comes back settling, and can't be compared with all of the west.
test "an end that slips against both islands waits on its own" {
  returns: [Return; 6] = [:steady, :steady, :settling, :steady, :steady, :steady]
  return_to_standoff(returns, true, 19, has_second_tie: false)
}

// One station of each island never pauses, and holds steady.
fn return_to_standoff(returns: [Return; 6], is_noisy: Bool, seed: Int, has_second_tie: Bool) {
  var rng = random.new(seed), back_at = [0; 6]
  loss = [0.0, 0.1, 0.3][rng.below(3)]
  regulars: [Size; 2] = [rng.below(3), 3 + rng.below(3)]
  second_tie = between("second", regulars[0], regulars[1])
  var field = sample_field(if has_second_tie { just_tie + [second_tie] } else { just_tie }, 10)
  for at in 0..600 {
    is_stormy = 140 <= at < 480
    snapshot = field.show(station => {
      if is_stormy and not regulars.has(station) and rng.chance(0.02) {
        back_at[station] = max(back_at[station], at + rng.between(5, 40))
      }

      Conduct {
        deviation: standoff(station, min(100ms * at, 10s)),
        error: -Int(is_noisy) * rng.between(-20, 20)
          - if back_at[station] > 0 {
            returns[station].lag(100ms * (at - back_at[station]))
          } else {
            0
          },
        is_silent: at < back_at[station]
          or (is_stormy and at % 4 != station % 4 and rng.chance(loss)),
      }
    })

    if at < 80 { continue }
    expect_own_islands(snapshot)
    expect at < 599 or snapshot.groups.sum(group => group.stations.size) == 6
  }
}

// Eastgate comes back while the islands still slip, and runs closer to the west until they stop.
test "a station that waited on the other island goes back to its own, also after another pause" {
  pauses_again = each(false, true)
  story = play(sample_field(), 20s, (station, time) => Conduct {
    deviation: if station == eastgate and 8s <= time < 10s { 20 } else { standoff(station, time) },
    is_silent: station == eastgate
      and (7.8s <= time < 8.3s or (pauses_again and 10.4s <= time < 12s)),
  })

  story.expect_west_alone()
  story.expect_two_groups(15.1s, 20s)
}
