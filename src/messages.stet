// What readers are sent. Each message is one line of JSON.
import json { Json }
import ./aligner { Row }
import ./angle
import ./grid { Grid }
import ./monitor { Analysis }
import ./report
import ./timeline { Instant }

// Degrees and hertz are both kept in thousandths.
pub type Thousandths = Decimal(3)

pub type Message = grid(Grid) | snapshot(Snapshot) | gap(Gap) | heartbeat | error(Problem)

pub Message is Json { tag = :member("type") }

pub data Snapshot {
  instant: Instant,
  time: Moment,
  absent: List<Text>,
  bad_clock: List<Text>,
  stations: List<Measurement>,
}

pub data Measurement {
  name: Text,
  frequency: Thousandths,
  angle: Thousandths,
  unwrapped: Thousandths,
}

pub data Gap { first: Instant, last: Instant, absent: List<Text> }

pub data Problem { reason: Text }

pub fn Message.line(self) -> Text { "{json.encode(self)}\n" }

pub fn error(reason: Str) -> Message { :error(Problem { reason }) }

fn names(grid: Grid, stations: [Size]) -> List<Text> {
  stations.map(station => grid.stations[station].name)
}

pub fn snapshot(grid: Grid, row: Row, analysis: Analysis) -> Message {
  var bad_clock = List<Text>(), stations = List<Measurement>()
  for station, sight in analysis.sights {
    name = grid.stations[station].name
    if row.reports[station] is :bad_clock { bad_clock.push(name) }
    sample = sight.sample() else continue
    stations.push(Measurement {
      name,
      frequency: Thousandths.units(sample.frequency),
      angle: Thousandths.units(angle.wrap(sample.angle)),
      unwrapped: Thousandths.units(sample.angle),
    })
  }

  :snapshot(Snapshot {
    instant: row.instant,
    time: timeline.of(grid).time_of(row.instant),
    absent: names(grid, report.absent_stations(row.reports)),
    bad_clock,
    stations,
  })
}

pub fn gap(grid: Grid, first: Instant, last: Instant) -> Message {
  :gap(Gap { first, last, absent: grid.stations.map(station => station.name) })
}
