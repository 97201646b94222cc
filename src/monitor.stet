// Works out what each instant says about the grid.
import ./aligner { Row }
import ./grid { Grid }
import ./timeline { Timeline }
import ./track { Sight, Track }

pub data Analysis { sights: List<Sight> }

pub type Monitor { timeline: Timeline, tracks: List<Track> }

pub fn Monitor.new(grid: Grid) -> Monitor {
  Monitor { timeline: timeline.of(grid), tracks: List.filled(grid.stations.size, Track()) }
}

// Call this for consecutive instants. After a gap, start again with a new monitor.
pub fn Monitor.observe(edit self, row: Row) -> Analysis {
  var sights = List<Sight>()
  for station, report in row.reports {
    sights.push(@tracks[station].follow(row.instant, report, @timeline))
  }

  Analysis { sights }
}
