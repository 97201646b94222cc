// Plays the sample grid through a monitor, and reads its corridors from the snapshots.
import random
import ./angle { Angle }
import ./grid { Corridor, Rate }
import ./messages { Event, NamedCorridor, Snapshot, Thousandths }
import ./stories/rig {
  Conduct, ashford, between, cleared, coldwater, dunmore, east, east_rejoins, east_splits, just_tie,
  play, raised, sample_field,
}

test "an angle that creeps out and back raises an alarm and clears it" {
  story = play(sample_field(), 40s, (station, time) => Conduct {
    deviation: if not east.has(station) or time < 5s { 0 } else if time < 25s { -4 } else { 4 },
  })

  joined = story.first_joined(0s)
  expect 0s < joined <= 3s
  story.expect_angle(0s, joined, :unplaced, 9.0)
  expect story.corridor_at(10s)
    == NamedCorridor { name: "tie", alarm: false, state: :joined, angle: 16.2, slip: 0.004 }
  expect story.main_events() == [(20.08s, raised(30.715)), (36.8s, cleared(:within))]
}

test "a joined corridor grows past 180°, whatever becomes of the reference" {
  story = play(sample_field(), 27s, (station, time) => Conduct {
    deviation: if east.has(station) and time >= 5s { -4 } else { 0 },
    error: if east.has(station) { -150 * degree } else { 0 },
    is_silent: station == ashford and time >= 22s,
  })

  joined = story.first_joined(0s)
  expect story.corridor_during(joined, 27s).all(shown => shown.state is :joined)
  expect story.corridor_at(22.2s).angle == 183.768 and story.corridor_at(25s).angle == 187.8
  expect story.main_events() == [(joined + 480ms, raised(159.0))]
}

test "a glitch is shown but raises no alarm, and lost frames pause the count" {
  story = play(sample_field(), 12s, (station, time) => if station != dunmore {
    Conduct {}
  } else if time < 10s {
    Conduct { error: if 6s <= time <= 6.08s { -120 * degree } else { 0 } }
  } else {
    Conduct { error: -25 * degree, is_silent: 10.1s <= time <= 10.18s }
  })

  story.expect_angle(6s, 6.1s, :joined, 129.0)
  story.expect_angle(6.1s, 10s, :joined, 9.0)
  story.expect_angle(10.1s, 10.2s, :unseen, none)
  expect story.corridor_at(10.1s).slip is none
  expect story.main_events() == [(10.58s, raised(34.0))]
}

test "a corridor is unseen while a clock is bad, and then unplaced, and its alarm stands" {
  story = play(sample_field(), 30s, (station, time) => Conduct {
    error: if station == dunmore and 6s <= time < 8s { -25 * degree } else { 0 },
    has_bad_clock: station == dunmore and 10s <= time < 20s,
  })

  joined = story.first_joined(20s)
  expect 20s < joined <= 23s
  story.expect_angle(10s, 20s, :unseen, none)
  story.expect_angle(20s, joined, :unplaced, 9.0)
  expect story.corridor_during(6.48s, joined + 4.98s).all(shown => shown.alarm)
  expect story.main_events() == [(6.48s, raised(34.0)), (joined + 4.98s, cleared(:within))]
}

test "a corridor goes the short way while it's apart, and begins afresh as it rejoins" {
  story = play(sample_field(), 22s, (station, time) => Conduct {
    deviation: if east.has(station) and 5s <= time < 15s { 100 } else { 0 },
  })

  expect story.corridor_at(12s)
    == NamedCorridor { name: "tie", alarm: false, state: :apart, angle: 117.0, slip: -0.1 }
  joined = story.first_joined(12s)
  expect 15s <= joined <= 19.1s
  story.expect_angle(joined, 22s, :joined, 9.0)
  expect story.main_events() == [
    (6.58s, raised(-47.88)),
    (7.72s, east_splits),
    (7.72s, cleared(:apart)),
    (joined, east_rejoins),
  ]
}

test "a corridor keeps its turns through lost frames, but not once an end is lost" {
  end = each(coldwater, dunmore)
  (silence, expected) = each<(Duration, Thousandths)>((480ms, 195.0), (500ms, -165.0))
  story = play(sample_field(), 30s, (station, time) => Conduct {
    deviation: if east.has(station) and time >= 5s { -4 } else { 0 },
    error: if east.has(station) { -150 * degree } else { 0 },
    is_silent: station == end and 25s <= time < 25s + silence,
  })

  expect story.corridor_at(30s).state is :joined and story.corridor_at(30s).angle == expected
}

test "a corridor whose ends never reported together during a split begins afresh too" {
  story = play(sample_field(), 22s, (station, time) => Conduct {
    deviation: if east.has(station) and 5s <= time < 15s { 100 } else { 0 },
    is_silent: 5s <= time < 20s and station == coldwater + time.ms() / 20 % 2,
  })

  story.expect_angle(5s, 20s, :unseen, none)
  story.expect_angle(20s, 22s, :joined, 9.0)
}

// Dunmore is lost every four seconds, so the corridor often begins during one of coldwater's
// glitches.
test "no glitch decides a corridor's turns" (rate: Rate, behind: Angle, seed: Int) {
  var field = sample_field(just_tie, rate), rng = random.new(seed), errors = List<Int>()
  for at in 0..16 * rate {
    if errors.is_empty() {
      errors = List.filled(rng.between(rate / 3, rate / 2), 0) + track.draw_glitch(rate, edit rng)
    }

    (error, is_flagged) = (errors.remove(0), at % (4 * rate) == 0)
    snapshot = field.show(station => Conduct {
      deviation: 700,
      error: if station == coldwater { -error } else { -behind },
      has_bad_clock: station == dunmore and is_flagged,
    })

    if error == 0 and not is_flagged {
      expect snapshot.corridors[0].angle?.units == angle.wrap(9 * degree + behind)
    }
  }
}

test "an alarm needs more than the limit, and clears at just 2° inside it" {
  (rate, side) = (each(10, 25, 120), each(1, -1))
  var field = sample_field(just_tie, rate), changes = List<(Int, Int)>()
  for across in [30_000, 30_001, 28_001, 28_000] {
    for count in 1..=6 * rate {
      snapshot = field.show(station => Conduct {
        error: Int(east.has(station)) * (9 * degree - side * across),
      })

      if snapshot.events.any(event => event is :alarm(_) | :cleared(_)) {
        changes.push((across, count))
      }
    }
  }

  expect changes == [(30_001, (rate + 1) / 2), (28_000, 5 * rate)]
}

test "a snapshot's alerts follow its other events, in the corridors' order" {
  both = [between("z", dunmore, ashford), between("a", coldwater, dunmore)]
  story = play(sample_field(both), 8s, (station, time) => Conduct {
    deviation: if east.has(station) and time >= 5s { 100 } else { 0 },
    error: if station == ashford and time == 7.72s { -5 * degree } else { 0 },
  })

  events = story.shown_at(7.72s).events
  expect events[..2] is [:split(_), :disturbance(_)]
  expect events[2..] == [cleared(:apart, "z"), cleared(:apart, "a")]
}

// A slow model of one corridor, from the rules in README.md. It only reads the snapshots' stations
// and groups.
type Model {
  corridor: Corridor,
  rate: Rate,
  is_in_alarm: Bool = false,
  silences: [Int; 2] = [0, 0],
  angles: List<Int> = [],  // at the joined instants since the counts last started again
}

fn Model.check(edit self, snapshot: Snapshot, shown: NamedCorridor) {
  ends = [@corridor.from, @corridor.to]
  for at, end in ends {
    @silences[at] = if snapshot.absent.has(end) { @silences[at] + 1 } else { 0 }
    if snapshot.bad_clock.has(end) or @silences[at] >= @rate / 2 { @angles.clear() }
  }

  reports = ends.filter_map(end => snapshot.stations.find_where(station => station.name == end))
  homes = ends.filter_map(end => snapshot.groups.find_where(group => group.stations.has(end)))
  if reports.map(at => snapshot.stations[at]) is [from, to] {
    across = shown.angle?.units else panic("a corridor that's seen has an angle")
    short = angle.wrap(from.angle.units - to.angle.units)
    expect shown.slip == from.frequency - to.frequency
    if homes is [one, another] and one == another {
      expect shown.state is :joined and angle.wrap(across) == short
      expect (across - (@angles.last() else across)).abs() < 90 * degree
      @angles.push(across)
    } else {
      expect across == short and shown.state == if homes.size == 2 { :apart } else { :unplaced }
      @angles.clear()
    }
  } else {
    expect shown.state is :unseen and shown.angle is none and shown.slip is none
  }

  due = @due_event(shown.state)
  if due is not none { @is_in_alarm = not @is_in_alarm }
  expect shown.name == @corridor.name and shown.alarm == @is_in_alarm
  own = snapshot.events.filter(event => corridor_of(event) == @corridor.name)
  expect own.size <= 1 and own.first() == due
}

fn Model.due_event(self, state: State) -> Event? {
  if state is :apart and @is_in_alarm { return cleared(:apart, @corridor.name) }
  needed = if @is_in_alarm { 5 * @rate } else { (@rate + 1) / 2 }
  if state is not :joined or @angles.size < needed { return none }
  (recent, limit) = (@angles.last_items(needed), @corridor.limit * 1_000)
  if @is_in_alarm and recent.all(across => across.abs() + 2_000 <= limit) {
    cleared(:within, @corridor.name)
  } else if not @is_in_alarm and recent.all(across => across.abs() > limit) {
    raised(Thousandths.units(recent[needed - 1]), @corridor.name)
  } else {
    none
  }
}

fn corridor_of(event: Event) -> Text? {
  match event {
    :alarm(alert) => alert.corridor
    :cleared(alert) => alert.corridor
    else => none
  }
}

test "corridors match the model as stations slip, pause and flag their clocks, and through gaps" (
  seed: Int,
) {
  var rng = random.new(seed), silent_until = [0; 6], deviation = 0
  rate: Rate = [10, 11, 25][rng.below(3)]
  watched = List.filled_by(3, at => {
    from = rng.below(6)
    between("c{at}", from, (from + rng.between(1, 5)) % 6, rng.between(5, 70))
  })

  var field = sample_field(watched, rate)
  var models = watched.map(corridor => Model { corridor, rate })
  for at in 0..90 * rate {
    if rng.below(4 * rate) == 0 { deviation = [0, 0, 0, 4, -4, 20, -20, 200][rng.below(8)] }
    if rng.below(40 * rate) == 0 {
      field.skip(0, _ => Conduct {})  // This gap takes no time.
      for edit model in models { model.angles.clear() }
    }

    snapshot = field.show(station => {
      if rng.below(15 * rate) == 0 { silent_until[station] = at + rng.below(rate) }
      Conduct {
        deviation: 300 + Int(east.has(station)) * deviation,
        is_silent: at < silent_until[station] or rng.chance(0.03),
        has_bad_clock: rng.below(60 * rate) == 0,
      }
    })

    for position, edit model in models { model.check(snapshot, snapshot.corridors[position]) }
  }
}
