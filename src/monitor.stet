// Works out what each instant says about the grid.
import ./aligner { Row }
import ./angle
import ./corridors { Sentry, Status, links }
import ./differences { Difference, Gauge, is_measured }
import ./disturbance { Detector, Notice }
import ./grid { Grid }
import ./groups { Change, Group, Groups, are_disjoint }
import ./timeline { Timeline }
import ./track { Sight, Track, is_lost }

pub data Analysis {
  sights: List<Sight>,             // for each station
  differences: List<Difference?>,  // for each station
  groups: List<Group>,
  changes: List<Change>,
  notice: Notice?,
  corridors: List<Status>,
}

pub type Monitor {
  timeline: Timeline,
  tracks: List<Track>,
  gauges: List<Gauge>,
  groups: Groups,
  detector: Detector,
  sentries: List<Sentry>,
}

pub fn Monitor.new(grid: Grid) -> Monitor {
  (line, count) = (timeline.of(grid), grid.stations.size)
  Monitor {
    timeline: line,
    tracks: List.filled(count, Track()),
    gauges: List.filled(count, Gauge()),
    groups: Groups(line, count, links(grid)),
    detector: Detector(line, count),
    sentries: links(grid).map(link => Sentry(link)),
  }
}

pub spec fn Monitor.resumes(self, was: Monitor) -> Bool {
  @sentries.size == was.sentries.size
    and every at, sentry in @sentries { sentry.resumes(was.sentries[at]) }
}

pub fn Monitor.after_gap(self, grid: Grid) -> Monitor {
  claim result.resumes(self)

  Monitor { ..Monitor(grid), sentries: @sentries.map(sentry => sentry.after_gap()) }
}

spec fn are_good(stations: [Size], row: Row) -> Bool {
  every station in stations {
    station < row.reports.size and row.reports[station] is :good(_)
  }
}

// There's a sight for each station, which has the numbers of its own report if that's good.
pub spec fn Analysis.is_of(self, row: Row) -> Bool {
  @sights.size == row.reports.size and every station, sight in @sights {
    match row.reports[station] {
      :good(reading) => sight.reported() is some(sample)
        and sample.frequency == reading.frequency
        and (sample.angle - reading.angle) % angle.turn == 0
      :absent | :bad_clock => sight.reported() is none
    }
  }
}

// Call this for consecutive instants. After a gap, go on with the monitor from `after_gap`.
pub fn Monitor.observe(edit self, row: Row) -> Analysis {
  // Only a station with a good clock at this very instant is ever shown in a group, on a side of a
  // split, or as the first to be disturbed.
  claim every group in result.groups { group.stations.size > 0 and are_good(group.stations, row) }
  claim every change in result.changes {
    if change is :split(behind, ahead) {
      behind.size > 0 and ahead.size > 0 and are_good(behind, row) and are_good(ahead, row)
    }
  }

  claim if result.notice is some(:began(first, _)) { are_good(first, row) }

  // A bad clock loses its station, and rules/in_step lets a lost one come back at any angle.
  claim every station, report in row.reports {
    if report is :bad_clock { is_lost(result.sights, station) }
  }

  // So does a reading that's of another era than the one that it would be measured against.
  claim every station, report in row.reports {
    if report is :good(reading) and (old @tracks)[station].is_in_other_era(reading) {
      is_lost(result.sights, station)
    }
  }

  claim are_disjoint(result.groups)
  claim result.is_of(row)

  // It drives the groups just as the runs in rules/ do.
  claim Groups.update.calls.size == 1
  claim any Groups.update(_, given) returned changes {
    given == result.sights and changes == result.changes
  }

  claim result.groups == @groups.visible(result.sights)

  // A difference is from a station of the same group, and never jumps by a turn.
  claim every station, measured in result.differences {
    if measured is some(difference) {
      @groups.shows_together(station, difference.reference)
        and is_measured(
          difference,
          station,
          result.sights,
          @groups.usual_difference(station, difference.reference),
          (old @gauges)[station],
          @gauges[station],
        )
    }
  }

  // A lost station counts its turns afresh, so its differences have to begin afresh too.
  claim every station in 0..result.sights.size {
    every other: Size {
      if is_lost(result.sights, station) or is_lost(result.sights, other) {
        @gauges[station].correction(other) is none
      }
    }
  }

  claim have_watched(
    @sentries,
    old @sentries,
    result.corridors,
    result.sights,
    @groups,
    @timeline.rate,
  )

  var sights = List<Sight>()
  for station, report in row.reports {
    sights.push(@tracks[station].follow(row.instant, report, @timeline))
  }

  changes = @groups.update(sights)
  var differences = List<Difference?>()
  for station, reference in @groups.references() {
    edit gauge = @gauges[station]
    differences.push(
      gauge.measure(station, reference, sights, other => @groups.usual_difference(station, other))
    )
  }

  notice = @detector.update(row.instant, sights)
  statuses = watch_corridors(edit @sentries, sights, @groups, @timeline)
  Analysis {
    sights,
    differences,
    groups: @groups.visible(sights),
    changes,
    notice,
    corridors: statuses,
  }
}

spec fn have_watched(
  sentries: [Sentry],
  were: [Sentry],
  statuses: [Status],
  sights: [Sight],
  groups: Groups,
  rate: Int,
) -> Bool {
  sentries.size == were.size == statuses.size and every at, sentry in sentries {
    sentry.has_watched(were[at], statuses[at], sights, groups, rate)
  }
}

fn watch_corridors(
  edit sentries: [Sentry],
  sights: [Sight],
  groups: Groups,
  line: Timeline,
) -> List<Status> {
  proved require groups.has_unplaced_lost(sights)
  claim have_watched(sentries, old sentries, result, sights, groups, line.rate)

  var statuses = List<Status>()
  for edit sentry in sentries { statuses.push(sentry.update(sights, groups, line)) }
  statuses
}
