// Counts what became of each datagram, so that an operator can tell why a station is absent.
import json { Json }
import ./aligner { Outcome }
import ./grid { Grid }

pub shared port Intake = Tally { count_frame, count_damaged, count_unknown, current }

pub data StationTally {
  name: Text,
  accepted: Int = 0,
  duplicate: Int = 0,
  late: Int = 0,
  early: Int = 0,
}

pub data Tally { damaged: Int = 0, unknown_station: Int = 0, stations: List<StationTally> }

pub Tally is Json

pub fn Tally.new(grid: Grid) -> Tally {
  Tally { stations: grid.stations.map(station => StationTally { name: station.name }) }
}

pub fn Tally.count_frame(edit self, station: Size, outcome: Outcome) {
  edit counts = @stations[station]
  match outcome {
    :accepted => counts.accepted += 1
    :duplicate => counts.duplicate += 1
    :late => counts.late += 1
    :early => counts.early += 1
  }
}

pub fn Tally.count_damaged(edit self) { @damaged += 1 }

pub fn Tally.count_unknown(edit self) { @unknown_station += 1 }

pub fn Tally.current(self) -> Tally { self }
