// What holds of the monitor on any run. Its tests of each subject are in stories/.
import random
import ./angle { Angle }
import ./frame { Millihertz }
import ./grid { Station }
import ./report { Reading, Report }
import ./stories/outages { Health }
import ./stories/rig { Conduct, opposed_field }

fn new_monitor() -> Monitor {
  stations = List.filled_by(4, at => Station { id: u16(at), name: "s{at}" })
  Monitor(Grid { nominal_hz: 50, reports_per_second: 10, wait_ms: 100, stations })
}

// For the rig, which can't see inside a monitor.
pub fn shown_group(monitor: Monitor, station: Size) -> groups.GroupId? {
  monitor.groups.shown_group(station)
}

type Length = Int where 1 <= it <= 40
data Spell { instants: Length, healths: [Health; 4] }

test "a whole grid never splits, whichever stations fail and for however long" (
  frequency: Millihertz,
  offsets: [Angle; 4],
  spells: List<Spell>,
  seed: Int,
) {
  var monitor = new_monitor(), instant = 0, rng = random.new(seed)
  for spell in spells {
    for _ in 0..spell.instants {
      instant += 1
      var reports = List<Report>()
      for station, health in spell.healths {
        actual = offsets[station] + (frequency - 50_000) * 36 * instant
        good = Report.good(Reading { frequency, angle: angle.wrap(actual) })
        reports.push(match health {
          :good => good
          :absent => :absent
          :bad_clock => :bad_clock
          :patchy => if rng.chance(0.5) { good } else { :absent }
        })
      }

      analysis = monitor.observe(Row { instant, reports })
      expect analysis.groups.size <= 1 and analysis.notice is none
      expect analysis.changes.all(change => change is :out_of_sight(_))
      for station, measured in analysis.differences {
        difference = measured else continue
        expect difference.angle == angle.wrap(offsets[station] - offsets[difference.reference])
      }
    }
  }
}

// Here the stations wander wildly, so groups split, rejoin and vanish all the time.
test "turning every angle by the same amount changes no conclusion" (rotation: Angle, seed: Int) {
  var plain = new_monitor(), turned = new_monitor(), rng = random.new(seed)
  var angles = [0; 4], deviations = [0; 4], silent_until = [0; 4]
  for instant in 0..300 {
    var readings = List<Reading?>()
    for station in 0..4 {
      if rng.chance(0.02) { deviations[station] = rng.between(-1, 1) * 700 }
      if rng.chance(0.03) { silent_until[station] = instant + rng.below(9) }
      angles[station] += deviations[station] * 36
      reading = Reading {
        frequency: 50_000 + deviations[station],
        angle: angle.wrap(angles[station]),
      }

      readings.push(if instant < silent_until[station] { none } else { reading })
    }

    expected = plain.observe(turned_row(instant, readings, 0))
    actual = turned.observe(turned_row(instant, readings, rotation))
    expect Analysis { ..actual, sights: expected.sights } == expected
  }
}

fn turned_row(instant: Int, readings: [Reading?], rotation: Angle) -> Row {
  reports = readings.map(sent => {
    reading = sent else return Report.absent
    :good(Reading { ..reading, angle: angle.wrap(reading.angle + rotation) })
  })

  Row { instant, reports }
}

// The groups look up places and meetings that they expect to find, and a panic there would end the
// collector.
test "no run of valid reports stops the monitor, or gives a group two references" (
  seed: Int,
  are_patchy: [Bool; 6],
) {
  var field = opposed_field(10), rng = random.new(seed), deviations = [0; 6], silent_until = [0; 6]
  for at in 0..400 {
    analysis = field.step(station => {
      if rng.chance(0.02) { deviations[station] = [0, 0, 20, 700][rng.below(4)] }
      if rng.chance(0.02) { silent_until[station] = at + rng.below(30) }
      Conduct {
        deviation: deviations[station],
        is_silent: at < silent_until[station] or (are_patchy[station] and rng.chance(0.5)),
        error: if rng.chance(0.02) { rng.below(angle.turn) } else { 0 },
      }
    })

    // A snapshot names one reference for each group.
    for group in analysis.groups {
      reference = analysis.differences[group.stations[0]]?.reference
      expect group.stations.all(station => analysis.differences[station]?.reference == reference)
      expect reference is not some(station) or station == group.stations[0]
    }
  }
}
