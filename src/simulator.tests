// Plays whole scenes through the aligner and the monitor.
import ./aligner { Aligner }
import ./grid { Rate, Station }
import ./messages { Disturbance, Event, Rejoined, Snapshot, Split }
import ./monitor { Monitor }

fn play(
  scene: Scene,
  rate: Rate,
  loss: Percent = 0,
  seed: Int = 1,
  is_flag_sent: Bool = true,
) -> List<Snapshot> {
  stations = List.filled_by(4, at => Station { id: u16(at), name: ["a", "b", "c", "d"][at] })
  grid = Grid {
    nominal_hz: if rate == 50 { 50 } else { 60 },
    reports_per_second: rate,
    wait_ms: 100,
    stations,
  }

  var simulator = Simulator(grid, scene, loss, 1, seed), snapshots = List<Snapshot>()
  var aligner = Aligner(grid, Moment.epoch()), monitor = Monitor(grid)
  for _ in 0..14 * rate {
    now = timeline.of(grid).time_of(simulator.next)
    for sent in simulator.step() {
      bytes = Frame { ..sent, has_bad_clock: sent.has_bad_clock and is_flag_sent }.encode()
      received = frame.decode(bytes) else panic("a simulated frame is valid")
      expect aligner.offer(received.station_id, received.content, now) == :accepted
    }

    while aligner.publish(now) is some(:row(row)) {
      if messages.snapshot(grid, row, monitor.observe(row)) is :snapshot(snapshot) {
        snapshots.push(snapshot)
      }
    }
  }

  snapshots
}

fn events(snapshots: [Snapshot]) -> List<Event> { snapshots.flat_map(snapshot => snapshot.events) }

fn group_events(snapshots: [Snapshot]) -> List<Event> {
  events(snapshots).filter(event => event is not :disturbance(_) | :spread(_))
}

test "a steady grid wraps around without an event or a jump" {
  snapshots = play(:steady, each(10, 50, 60, 120), loss: each(0, 10))
  expect events(snapshots).is_empty()
  seen = snapshots.flat_map(snapshot => snapshot.stations.filter(each => each.name == "d"))
  expect seen[seen.size - 1].unwrapped > 540.0
  for at in 1..seen.size {
    expect 0.0 < seen[at].unwrapped - seen[at - 1].unwrapped < 20.0
  }

  for difference in seen.filter_map(each => each.difference) { expect -45.1 < difference < -44.9 }
}

test "a lost generator is traced to its station, and is no split" {
  [first, :spread(spread)] = events(play(:trip, each(10, 50, 120)))[..] else panic("two events")
  expect first == :disturbance(Disturbance { first: ["d"], unseen: [] })
  expect spread.arrivals.map(arrival => arrival.name) == ["d", "c", "b", "a"]
}

test "an island is announced once, and so is its return" {
  snapshots = play(:split, each(10, 50, 60, 120))
  expect group_events(snapshots) == [
    :split(Split { behind: ["a", "b"], ahead: ["c", "d"] }),
    :rejoined(Rejoined { sides: [["a", "b"], ["c", "d"]] }),
  ]
  found = snapshots.first_where(snapshot => snapshot.groups.size == 2) else panic("it split")
  expect 4_600 <= found.time.ms() <= 5_000
  expect found.groups.map(group => group.reference) == ["a", "c"]
}

test "lost frames never put a station on the wrong side" {
  snapshots = play(:split, 50, loss: 10, seed: each(0..20))
  expect group_events(snapshots) is [:split(_), :rejoined(_)]
  for snapshot in snapshots[5 * 50..8 * 50] {
    for group in snapshot.groups {
      expect group.stations.all(name => name < "c") or group.stations.all(name => name >= "c")
    }
  }
}

test "a bad clock looks like an island, but isn't taken for one if it's reported" {
  rate = each(10, 50, 120)
  expect group_events(play(:bad_clock, rate, is_flag_sent: false))[0]
    == :split(Split { behind: ["d"], ahead: ["a", "b", "c"] })

  snapshots = play(:bad_clock, rate)
  expect events(snapshots).is_empty() and snapshots.all(snapshot => snapshot.groups.size <= 1)
  expect snapshots.count(snapshot => snapshot.bad_clock == ["d"]) == 4 * rate
  expect snapshots[snapshots.size - 1].groups[0].stations == ["a", "b", "c", "d"]
}
