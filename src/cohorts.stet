// Sorts stations into cohorts that a split mustn't part.
import ./strain { Rift }
import ./window { Excuse, Window }

// Two stations are in one cohort if they have the same label.
pub type Cohorts { labels: List<Size> }

// Those of the `stations` that kept pace in the window are together, also by way of others.
pub fn Cohorts.new(
  station_count: Size,
  stations: [Size],
  window: Window,
  excuse: Excuse,
) -> Cohorts {
  var cohorts = Cohorts { labels: List.filled_by<Size>(station_count, station => station) }
  for at, station in stations {
    for other in stations[..at] {
      if cohorts.parts(station, other) and window.is_nearly_steady(station, other, excuse) {
        cohorts.join(station, other)
      }
    }
  }

  cohorts
}

pub fn Cohorts.parts(self, station: Size, other: Size) -> Bool {
  @labels[station] != @labels[other]
}

fn Cohorts.join(edit self, station: Size, other: Size) {
  (label, other_label) = (@labels[station], @labels[other])
  @labels = @labels.map(each => if each == label { other_label } else { each })
}

// Joins two stations' cohorts, unless that would put the ends of the rift together.
pub fn Cohorts.join_within(edit self, rift: Rift, station: Size, other: Size) {
  claim if (old self).parts(rift.behind, rift.ahead) { @parts(rift.behind, rift.ahead) }

  ends = (@labels[rift.behind], @labels[rift.ahead])
  (one, another) = (@labels[station], @labels[other])
  if ends != (one, another) and ends != (another, one) { @join(station, other) }
}
