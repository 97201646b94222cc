import math { tau }
import random
import ./track { Sample }
import ./grid

// Four stations at 50 instants a second, whose angles are far apart to begin with.
type Rig {
  groups: Groups = Groups(Timeline { nominal_hz: 50, rate: 50 }, 4, []),
  angles: List<Int> = [0, 40_000, -75_000, 150_000],
  changes: List<Change> = [],
  shown: List<List<Size>> = [],
}

// Runs with each station turning at so many degrees a second. The `missed` and `lost` aren't seen.
fn Rig.run(edit self, time: Duration, speeds: [Int], missed: [Int] = [], lost: [Int] = []) {
  for _ in 0..time.ms() / 20 {
    var sights = List<Sight>()
    for station, edit angle in @angles {
      angle += speeds[station] * degree / 50
      seen = Sight.seen(Sample { instant: 0, frequency: 50_000, angle })
      sights.push(
        if lost.has(station) { :lost } else if missed.has(station) { :missed } else { seen }
      )
    }

    @changes += @groups.update(sights)
    @shown = @groups.visible(sights).map(group => group.stations)
  }
}

const still = [0, 0, 0, 0]
const whole: List<List<Size>> = [[0, 1, 2, 3]]

fn whole_rig() -> Rig {
  var rig = Rig {}
  rig.run(2s, still)
  expect rig.shown == whole
  rig
}

test "stations that turn together are one group, at any frequency" {
  var rig = whole_rig()
  speed = each(-700, 0, 36)
  rig.run(20s, [speed; 4])
  expect rig.shown == whole and rig.changes.is_empty()
}

test "a part that slips away splits off, all at once" {
  var rig = whole_rig()
  rig.run(1s, [0, 90, 0, 90])
  expect rig.shown == whole
  rig.run(200ms, [0, 90, 0, 90])
  expect rig.shown == [[0, 2], [1, 3]]
  rig.run(10s, [0, 90, 0, 90])
  expect rig.changes == [:split([0, 2], [1, 3])]
}

test "a slip of a hundredth of a hertz is found in the end" {
  var rig = whole_rig()
  rig.run(60s, [-4, 0, 0, 0])
  expect rig.changes == [:split([0], [1, 2, 3])]
}

test "there can be more than two islands" {
  var rig = whole_rig()
  rig.run(5s, [0, 100, -60, 100])
  expect rig.shown == [[0], [1, 3], [2]] and rig.changes.size == 2
}

test "slow changes of load never add up to a split" {
  var rig = whole_rig()
  rig.run(5m, [0, 1, 0, -1])
  expect rig.shown == whole and rig.changes.is_empty()
}

test "a line that trips and sets the grid swinging is no split" {
  var rig = whole_rig()
  for at in 0..1_000 {
    swing = (35_000.0 * (1.0 - (F64(at) * tau / 100.0).cos())).to_int() else panic("it's small")
    rig.angles = [0, 40_000, -75_000 + swing, 150_000 + swing]
    rig.run(20ms, still)
  }

  expect rig.changes.is_empty()
}

test "one wild reading is no split" {
  var rig = whole_rig()
  for _ in 0..20 {
    rig.angles[2] += 170 * degree
    rig.run(20ms, still)
    rig.angles[2] -= 170 * degree
    rig.run(20ms, still)
  }

  expect rig.changes.is_empty()
}

test "a station that isn't seen can't split the grid, wherever its angle goes" {
  var rig = whole_rig()
  rig.run(5s, [0, 0, 0, 500], lost: [3])
  expect rig.shown == [[0, 1, 2]]
  rig.run(3s, still)
  expect rig.shown == whole and rig.changes.is_empty()
}

test "a lone island is found though half of its frames are lost" {
  var rig = whole_rig()
  for _ in 0..50 {
    rig.run(20ms, [0, 0, 0, 90], missed: [3])
    rig.run(20ms, [0, 0, 0, 90])
  }

  expect rig.changes == [:split([0, 1, 2], [3])]
}

test "a station that missed the split is placed on the side that it turns with" {
  var rig = whole_rig()
  rig.run(900ms, [0, 90, 0, 90])
  rig.run(300ms, [0, 90, 0, 90], missed: [3])
  rig.run(20ms, [0, 90, 0, 90])
  expect rig.shown == [[0, 2], [1]]
  rig.run(3s, [0, 90, 0, 90])
  expect rig.shown == [[0, 2], [1, 3]] and rig.changes == [:split([0, 2], [1])]
}

test "a split that began before the first report is found too" {
  var rig = Rig {}
  rig.run(4s, [0, 0, 90, 90])
  expect rig.changes == [:split([0, 1], [2, 3])]
}

fn split_rig() -> Rig {
  var rig = whole_rig()
  rig.run(7s, [0, 0, 90, 90])
  expect rig.changes == [:split([0, 1], [2, 3])]
  rig.changes.clear()
  rig
}

test "islands that hold steady rejoin, and can split another way" {
  var rig = split_rig()
  rig.run(10s, [5, 5, 5, 5])
  expect rig.shown == whole and rig.changes == [:rejoined([0, 1], [2, 3])]
  rig.run(2s, [0, 90, 90, 90])
  expect rig.changes[1..] == [:split([0], [1, 2, 3])]
}

test "islands whose frequencies only pass each other stay apart" {
  var rig = split_rig()
  for speed in reverse -40..40 { rig.run(100ms, [0, 0, speed, speed]) }
  rig.run(60s, [0, 0, 2, 2])
  expect rig.changes.is_empty()
}

test "three islands rejoin one at a time" {
  var rig = split_rig()
  rig.run(3s, [0, 0, 90, 200])
  rig.run(4s, [0, 0, 90, 0])
  expect rig.shown == [[0, 1, 3], [2]]
  rig.run(4s, still)
  expect rig.shown == whole and rig.changes.size == 3
}

test "an island that falls silent hasn't rejoined" {
  var rig = split_rig()
  rig.run(10s, still, lost: [2, 3])
  expect rig.changes == [:out_of_sight(2)]

  // It has only rejoined once it's seen to hold steady.
  rig.run(10s, still)
  expect rig.shown == whole and rig.changes[1..] == [:rejoined([0, 1], [2, 3])]
}

const apart = [0, 0, 7, 7]
const halves: List<List<Size>> = [[0, 1], [2, 3]]

test "a station finds its island though their reports only just overlap" {
  var rig = split_rig()
  rig.run(1800ms, apart, lost: [2])
  rig.run(800ms, apart)
  rig.run(400ms, apart, missed: [3])
  rig.run(20ms, apart, lost: [3])
  expect rig.shown == [[0, 1], [2]]
  rig.run(10s, apart)
  expect rig.shown == halves and rig.changes.is_empty()
}

test "a station whose island rejoined without it comes back to the whole grid" {
  var rig = split_rig()
  rig.run(4s, still, lost: [3])
  speed = each(0, 5)
  rig.run(3s, [0, 0, 0, speed])
  expect rig.shown == if speed == 0 { whole } else { [[0, 1, 2]] }
  rig.run(2s, still)
  expect rig.shown == whole and rig.changes == [:rejoined([0, 1], [2])]
}

test "a station whose island joined another without it brings that one back" {
  var rig = whole_rig()
  rig.run(2s, [0, 90, 90, 90])
  rig.run(2s, [0, 90, 200, 200])
  rig.run(4s, [0, 7, 7, 7], lost: [3])
  expect rig.changes[2..] == [:rejoined([1], [2])]
  rig.run(3s, [0, 7, 7, 7], lost: [1, 2])
  expect rig.shown == [[0], [3]] and rig.groups.place(3).group == 2
  expect rig.changes[3..] == [:out_of_sight(2)]
}

test "a station that changed sides while its island stayed in sight joins its new one" {
  var rig = split_rig()
  rig.run(1s, apart, lost: [3])
  rig.run(3s, [0, 0, 7, 0])
  expect rig.shown == [[0, 1, 3], [2]] and rig.changes.is_empty()
}

test "a guess at a station's side is no evidence that the sides have rejoined" {
  var rig = whole_rig()
  rig.run(2s, [0, 0, 0, 90], lost: [0, 1])

  // The first is never seen together with the third, but the second is seen with both.
  for _ in 0..100 {
    rig.run(20ms, still, missed: [0], lost: [3])
    rig.run(20ms, still, missed: [2], lost: [3])
  }

  rig.run(4s, [0, 0, 0, 7])
  expect rig.shown == [[0, 1, 2], [3]]
  expect rig.changes[1..].all(change => change is :out_of_sight(_))
}

test "a side that was shown by a wrong guess goes out of sight again" {
  var rig = whole_rig()
  rig.run(2s, [0, 0, 90, 90], lost: [1])
  rig.run(2s, [0, 5, 7, 7], lost: [2, 3])
  expect rig.shown == [[0], [1]]
  rig.run(2s, apart, lost: [2, 3])
  expect rig.shown == [[0, 1]] and rig.changes[1..] == [:out_of_sight(2), :out_of_sight(2)]
  rig.run(2s, apart)
  expect rig.shown == halves and rig.changes.size == 3
}

test "a station that was reconnected in a pause doesn't take its slipping island with it" {
  var rig = split_rig()
  reconnected = each(0..4)
  speeds = List.filled_by(4, at => if (at >= 2) != (at == reconnected) { 7 } else { 0 })
  rig.run(1s, apart, lost: each(halves[reconnected / 2], whole[0]))
  for _ in 0..20 {
    rig.run(2s, speeds)
    expect rig.shown.size == 2
    for group in rig.shown {
      expect group.all(station => speeds[station] == speeds[group[0]])
    }
  }

  expect rig.changes.all(change => change is :out_of_sight(_))
}

test "a station that slips is kept out though one member moves the same way" {
  var rig = whole_rig()
  rig.run(2s, still, lost: [3])
  rig.run(1s, [0, 0, 14, 7])
  rig.run(1s, [0, 0, 0, 7])
  expect rig.shown == [[0, 1, 2]]
}

test "a station that holds steady against one member is placed, though they both slip" {
  var rig = whole_rig()
  rig.run(2s, still, lost: [3])
  rig.run(2s, apart)
  expect rig.shown == whole
}

test "a waiting station is no part of a rejoining, and goes on waiting after it" {
  var rig = split_rig()
  rig.run(1s, apart, lost: [2])
  rig.run(2s, [0, 0, 10, 7])
  expect rig.shown == [[0, 1], [3]]
  rig.run(1s, [0, 0, 10, 0])
  rig.run(20ms, [0, 0, 10, 0], missed: [3])
  rig.run(1s, [0, 0, 10, 0])
  expect rig.shown == [[0, 1, 3]] and rig.changes == [:rejoined([0, 1], [3])]
}

test "stations that wait together aren't shown together at a split if they slip apart" {
  var rig = Rig {}
  rig.run(16s, [0, 0, 7, 10])
  expect rig.shown == [[0, 1], [2]] and rig.changes == [:split([0, 1], [2, 3])]
}

test "a station that missed the split is judged from then, however long it was in step before" {
  var rig = whole_rig()
  rig.run(5m, still)
  rig.run(900ms, [0, 0, 90, 0])
  rig.run(300ms, [0, 0, 90, 0], missed: [3])
  rig.run(4s, [0, 0, 90, -7])
  expect rig.shown == [[0, 1], [2]]
}

test "a waiting station joins another group that it holds steady against, with no rejoining" {
  var rig = split_rig()
  rig.run(1s, apart, lost: [2])
  rig.run(2s, [0, 0, 10, 7])
  expect rig.shown == [[0, 1], [3]]
  rig.run(2s, [0, 0, 0, 7])
  expect rig.shown == [[0, 1, 2], [3]]
  rig.run(1m, [0, 0, 0, 7])
  expect rig.changes.is_empty()
}

test "a station that swings is placed on its own side, though it first seemed closer to the other" {
  var rig = split_rig()
  rig.run(1s, apart, lost: [3])
  rig.run(2s, [0, 0, 7, 2])
  expect rig.shown == [[0, 1], [2]]
  for _ in 0..30 {
    rig.run(2s, [0, 0, 7, 12])
    expect rig.shown == halves
    rig.run(2s, [0, 0, 7, 2])
  }

  expect rig.changes.is_empty()
}

test "stations that wait on a whole grid found a new group if the others fall silent" {
  var rig = Rig {}
  rig.run(4s, apart)
  rig.run(4s, apart, lost: [0, 1])
  expect rig.shown == [[2, 3]] and rig.groups.place(2).group == 2
  rig.run(4s, apart)
  expect rig.shown == [[2, 3]] and rig.changes == [:out_of_sight(1)]
  rig.run(16s, apart)
  expect rig.shown == halves and rig.changes[1..] == [:split([0, 1], [2, 3])]
}

test "a station that slipped against a side doesn't stand in for it when it falls silent" {
  var rig = whole_rig()
  rig.run(2s, [0, 90, 90, 90], lost: each<List<Int>>([], [3]))
  rig.run(2s, [0, 7, 7, 7], lost: [3])
  rig.run(2s, [0, 7, 7, 10])
  rig.run(10s, [0, 7, 7, 10], lost: [1, 2])
  expect rig.shown == [[0]] and rig.changes[1..] == [:out_of_sight(2)]
  rig.run(2s, [0, 7, 7, 10])
  expect rig.shown == [[0], [1, 2]] and rig.changes.size == 2
}

test "a new station isn't guessed to be the side that it slipped against" {
  var rig = Rig {}
  rig.run(2s, still, lost: [3])
  rig.run(2s, [0, 0, 90, 0], lost: [3])
  rig.run(2s, [0, 0, 7, -4], lost: [2])
  rig.run(4s, [0, 0, 7, -4], lost: [0, 1, 2])
  expect rig.shown.is_empty()
  rig.run(4s, [0, 0, 7, -4], lost: [0, 1])
  expect rig.shown == [[2]]
}

test "a waiting station doesn't cost a returning one its side" {
  var rig = split_rig()
  rig.run(1s, apart, lost: [1, 2, 3])
  rig.run(2s, [0, 7, 0, 7], lost: [2, 3])
  rig.run(2s, [0, 7, 0, 7])
  expect rig.shown == [[0, 2], [1, 3]] and rig.changes == [:out_of_sight(2)]
}

// The last two are one island. They miss each other as they come back, and the third is last seen
// 96° of slip before the fourth is.
test "stations that turn together aren't split because they were last seen at different times" {
  var rig = Rig {}
  has_split = each(false, true)
  rig.run(2s, still)
  rig.run(2s, if has_split { [0, 90, 90, 90] } else { still })
  speeds = [0, if has_split { 7 } else { 0 }, 300, 300]
  rig.run(2s, speeds, lost: if has_split { [1, 2, 3] } else { [2, 3] })
  for at in 0..100 {
    rig.run(20ms, speeds, missed: if at < 84 and at % 2 == 1 { [3] } else { [2] })
  }

  rig.changes.clear()
  rig.run(4s, speeds)
  expect rig.changes == [:split(if has_split { [1] } else { [0, 1] }, [2])]
  expect rig.shown == if has_split { [[0], [1], [2, 3]] } else { halves }
}

test "stations that missed the split are soon shown together, though one of them swings" {
  var rig = whole_rig()
  rig.run(2s, [0, 90, 90, 90], lost: [2, 3])
  for _ in 0..4 {
    rig.run(1s, [0, 7, 7, 12], lost: [1])
    rig.run(1s, [0, 7, 7, 2], lost: [1])
  }

  expect rig.shown == [[0], [2, 3]] and rig.changes[1..] == [:out_of_sight(2)]
}

test "a station that was never seen to slip against its side can bring it back" {
  var rig = whole_rig()
  speeds = [0, 7, 7, 7]
  rig.run(2s, [0, 90, 90, 90])
  rig.run(2s, speeds, lost: [1, 2, 3])

  // The second brings the side back, and is never seen together with the third.
  for _ in 0..50 {
    rig.run(20ms, speeds, missed: [1])
    rig.run(20ms, speeds, missed: [2])
  }

  rig.run(2s, speeds, lost: [1, 3])
  expect rig.shown == [[0], [2]] and rig.groups.place(2).group == 2
}

test "a station isn't placed by two meetings that disagree, since either could be wild" {
  var rig = Rig {}
  rig.run(2s, still, lost: [1, 2, 3])
  wild_at = each(0, 99)
  for at in 0..100 {
    rig.angles[1] = if at == wild_at { 120 * degree } else { 0 }
    rig.run(20ms, still, missed: if at == 0 or at == 99 { [] } else { [at % 2] }, lost: [2, 3])
  }

  rig.angles[1] = 0
  rig.run(2s, still, lost: [2, 3])
  expect rig.shown == [[0, 1]] and rig.changes.is_empty()
}

test "two meetings that agree are enough to put a station back on its side" {
  var rig = split_rig()
  rig.run(1s, apart, lost: [2, 3])
  for at in 0..100 {
    rig.run(20ms, apart, missed: if at >= 98 { [] } else { [2 + at % 2] })
  }

  expect rig.shown == halves
}

test "a move of 1.5° a second adds no slip, at any rate and whichever frames a poor link loses" (
  rate: grid.Rate,
  are_sparse: [Bool; 4],
  are_moving: [Bool; 4],
) {
  var groups = Groups(Timeline { nominal_hz: 50, rate }, 4, []), slips = List<Int>()
  for at in 0..=30 * rate {
    sights = List.filled_by(4, station => {
      if are_sparse[station] and at % 5 != 0 { return Sight.missed }
      angle = if are_moving[station] { at * 1_500 / rate } else { 0 }
      :seen(Sample { instant: at, frequency: 50_000, angle })
    })

    expect groups.update(sights).is_empty()
    if at == 5 * rate or at == 30 * rate {
      drifts = List.filled_by(4, station => groups.drift(station, sights)).sorted()
      slips.push(drifts[3] - drifts[0])
    }
  }

  expect slips[1] <= slips[0]
}

test "a split comes just when two stations have been too far apart for longer than a glitch" (
  rate: grid.Rate,
  seed: Int,
  are_patchy: [Bool; 4],
) {
  var groups = Groups(Timeline { nominal_hz: 50, rate }, 4, []), rng = random.new(seed)
  for _ in 0..2 * rate { _ = groups.update(List.filled(4, seen_at(0))) }

  // `leads` has the meetings in a row at which one station was ahead of another.
  var are_out = [false; 4], leads = [[0; 4]; 4], last_change = 0
  for at in 0..5 * rate {
    // After four seconds of glitches, the last station stays out for good.
    for station, edit is_out in are_out {
      was_out = is_out
      if rng.below(rate) < if is_out { 9 } else { 2 } { is_out = not is_out }
      if at >= 4 * rate { is_out = station == 3 }
      if is_out != was_out { last_change = at }
    }

    sights = List.filled_by(4, station => {
      if are_patchy[station] and at % 2 == 0 and rng.chance(0.6) { return Sight.missed }
      seen_at(Int(are_out[station]) * 120 * degree)
    })

    var has_lasted = false
    for fast in 0..4 {
      for slow in 0..4 {
        if sights[fast] is :missed or sights[slow] is :missed { continue }
        edit meetings = leads[fast][slow]
        meetings = if are_out[fast] and not are_out[slow] { meetings + 1 } else { 0 }
        if 1s * (meetings - 1) / rate >= 100ms { has_lasted = true }
      }
    }

    // While a frame was lost, a third station may have shown that the lead didn't last.
    has_split = not groups.update(sights).is_empty()
    is_clear = not are_patchy.has(true) and 1s * (at - last_change) / rate >= 100ms
    expect if has_split { has_lasted } else { not has_lasted or not is_clear }
    if has_split { return }
    expect at < 4 * rate + rate / 2 + 2
  }
}

fn seen_at(angle: Int) -> Sight { :seen(Sample { instant: 0, frequency: 50_000, angle }) }

test "three islands split though the widest gap between them keeps changing" {
  var rig = whole_rig()
  for at in 0..62 {
    wobble = if at == 0 { 10 } else if at % 2 == 0 { 20 } else { -20 }
    rig.run(20ms, [-50, wobble, wobble, 50])
  }

  expect rig.changes.size == 1
}

test "the usual difference follows a move, and outvotes a glitch on either side of a judgment" {
  var rig = whole_rig()
  rig.run(1s, [0, 50, 0, 0])
  rig.run(20ms * each(40..60), still)
  rig.angles[1] += 170 * degree
  rig.run(100ms, still)
  expect rig.groups.usual_difference(1, 0) == 90 * degree
}

test "two members have a usual difference though their only meeting was wild" {
  var rig = whole_rig()
  for at in 0..120 { rig.run(20ms, still, missed: [at % 2]) }
  rig.angles[1] += 170 * degree
  rig.run(20ms, still)
  expect rig.shown == whole and rig.groups.usual_difference(1, 0) / degree == 40
}

test "in a group of two, neither can be outvoted" {
  var rig = split_rig()
  speeds = each([0, 0, 0, 7], [0, 0, 7, 0])
  rig.run(4s, speeds)
  expect rig.changes == if speeds[2] == 0 { [:rejoined([0, 1], [2])] } else { List<Change>() }
}

// The last two miss the split, and are hardly ever seen together with the second.
test "stations that are there by a guess can still outvote a known one" {
  var rig = whole_rig()
  rig.run(2s, [0, 90, 90, 90], lost: [2, 3])
  for speed in [7, 0] {
    for _ in 0..49 {
      rig.run(20ms, [0, speed, 7, 7], missed: [1])
      rig.run(20ms, [0, speed, 7, 7], missed: [2, 3])
    }

    rig.run(40ms, [0, speed, 7, 7])
    expect rig.shown == [[0], [1, 2, 3]] and rig.changes.size == 1
  }
}

test "a station whose side goes dark waits on the closest group, and its slip counts from then" {
  var rig = whole_rig()
  rig.run(2s, [0, 90, 200, 200])
  rig.run(2s, [0, 30, 60, 60], lost: [3])
  rig.run(2s, [0, 30, 60, 50])
  rig.changes.clear()

  // It's judged after 2 s, and then takes 4.9 s to slip 90° against the second.
  rig.run(6700ms, [0, 30, 60, 50], lost: [2])
  expect rig.shown == [[0], [1]]
  rig.run(400ms, [0, 30, 60, 50], lost: [2])
  expect rig.changes == [:out_of_sight(2), :split([1], [3])] and rig.groups.place(3).group == 4
}

test "a station that gave up waiting on a side still joins it if they turn together" {
  var rig = split_rig()
  rig.run(1s, apart, lost: [3])
  rig.run(2s, [0, 0, 7, 10])
  rig.run(4s, [0, 0, 7, 10], lost: [2])
  rig.run(2s, apart)
  expect rig.shown == halves and rig.changes == [:out_of_sight(2)]
}

test "a station splits off though a third island was guessed to be its side" {
  var rig = whole_rig()
  rig.run(2s, [0, 90, 90, 90], lost: [2, 3])
  rig.run(2s, [0, 7, -40, 20], lost: [1])
  expect rig.shown == [[0], [2]]
  rig.run(6s, [0, 7, -40, 20], lost: [1])
  expect rig.shown == [[0], [2], [3]] and rig.changes[2..] == [:split([0], [3])]
}

test "a station that gave up waiting on a side isn't later guessed to be that side" {
  var rig = whole_rig()
  speeds = [0, 7, 0, 10]
  rig.run(2s, [0, 90, 0, 90], lost: [2, 3])
  rig.run(2s, speeds, lost: [2])

  // The last now waits beside the third, which is there by a guess until the first is back.
  rig.run(2s, speeds, lost: [0, 1])
  expect rig.shown == [[2]] and rig.groups.place(3).group == 1
  rig.run(2s, speeds, lost: [1])
  expect rig.shown == [[0, 2]]
  rig.run(12s, speeds, lost: [1])
  expect rig.shown == [[0, 2], [3]] and rig.groups.place(3).group == 3
}

test "a station that gave up waiting on a side brings neither back after a pause" {
  var rig = split_rig()
  speeds = [0, 0, 7, 10]
  rig.run(1s, speeds, lost: [3])
  rig.run(2s, speeds)
  rig.run(2s, speeds, lost: [2])
  rig.run(2s, speeds, lost: whole[0])
  rig.run(2s, speeds, lost: [0, 1, 2])
  rig.run(2s, speeds)
  expect rig.shown == [[0, 1], [2], [3]] and rig.groups.place(3).group == 3
  expect rig.changes == [:out_of_sight(2), :out_of_sight(1)]
}

test "a station that keeps pace with nobody goes with those that have moved as far" {
  var rig = whole_rig()
  rig.run(1s, [0, 80, 0, 0])
  rig.run(1100ms, still)
  rig.run(1s, [0, 0, each(-4, 4), -30])
  expect rig.changes == [:split([3], [0, 1, 2])]
}

test "a step within the last second may still decide the sides" {
  var rig = whole_rig()
  rig.run(1s, [0, 0, -30, -30])
  rig.angles[1] += 70 * degree
  rig.run(200ms, [0, 0, -30, -30])
  expect rig.changes == [:split([0, 2, 3], [1])]
}

// Each of the first four keeps pace with the next, and the last only swings.
test "a bystander isn't named as the island because a chain of stations links a split's ends" {
  var groups = Groups(Timeline { nominal_hz: 50, rate: 50 }, 5, []), changes = List<Change>()
  for _ in 0..100 { _ = groups.update(List.filled(5, seen_at(0))) }
  for at in 0..1_000 {
    swing = (at % 20 - 10).abs() * 400
    angles = [-50_000 - 28 * at, 0, 28 * at, 35_000 + 56 * at, swing]
    changes += groups.update(angles.map(angle => seen_at(angle)))
  }

  expect changes == [:split([0], [1, 2, 3, 4])]
}
