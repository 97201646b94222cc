// A second group only ever comes from a split.
part of groups

// Whichever stations come and go, and whatever they report, there's at most one group and no
// rejoining until a split has been announced.
pub fn run_whole(
  timeline: Timeline,
  station_count: Size,
  corridors: [Link],
  history: [List<Sight>],
) -> Run {
  claim if not has_split(result.changes) { result.shown.size <= 1 and is_quiet(result.changes) }

  var groups = Groups(timeline, station_count, corridors), run = Run {}
  for sights in history {
    invariant if not has_split(run.changes) {
      groups.is_whole and run.shown.size <= 1 and is_quiet(run.changes)
    }

    run.changes += groups.update(sights)
    run.shown = groups.visible(sights)
  }

  run
}

spec fn has_split(changes: [Change]) -> Bool {
  any change in changes { change is :split(_, _) }
}

// There's neither a split nor a rejoining.
spec fn is_quiet(changes: [Change]) -> Bool {
  every change in changes { change is :out_of_sight(_) }
}

spec fn are_all_in(places: [Place?], id: GroupId) -> Bool {
  every station in 0..places.size {
    if places[station] is some(place) { place.group == id }
  }
}
