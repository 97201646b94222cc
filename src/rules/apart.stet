// Neither a pause nor a return brings a slipping island together with the rest.
part of groups

// Take any stations that were all lost at once, or that are new, and that have slipped against each
// of the others ever since. None of them is shown in a group with any of the others, whichever
// stations come and go after that.
pub fn run_apart(
  timeline: Timeline,
  station_count: Size,
  corridors: [Link],
  history: History,
  _island: List<Size>,
  _since: Size,
) -> List<Group> {
  proved require has_slipped_since(history, _island, _since, timeline.rate)
  claim are_unmixed(result, _island)

  var groups = Groups(timeline, station_count, corridors), shown = List<Group>()
  for now, sights in history {
    invariant groups.is_from(history)
      and groups.recording.end() == now
      and groups.timeline == timeline
    invariant if now >= _since {
      keeps_apart(groups.places, _island) and are_unmixed(shown, _island)
    }

    proof island_is_cut_off(groups, history, _island, _since)
    _ = groups.update(sights)
    proof island_is_cut_off(groups, history, _island, _since)
    shown = groups.visible(sights)
  }

  shown
}

spec fn has_slipped_since(history: History, island: List<Size>, since: Int, rate: Int) -> Bool {
  0 <= since <= history.size
    and (since == 0 or every station in island { is_lost(history[since - 1], station) })
    and every station: Size, other: Size {
      island.has(station) == island.has(other)
        or every end in since..=history.size { not kept_pace(history, station, other, end, rate) }
    }
}

spec fn are_unmixed(groups: [Group], island: List<Size>) -> Bool {
  every group in groups {
    every station in group.stations {
      every other in group.stations { island.has(station) == island.has(other) }
    }
  }
}

spec fn keeps_apart(places: [Place?], island: List<Size>) -> Bool {
  every station: Size, other: Size {
    if shown_in(places, station) is some(id) and shown_in(places, other) == id {
      island.has(station) == island.has(other)
    }
  }
}

spec fn are_issued(places: [Place?], last_id: GroupId) -> Bool {
  every station in 0..places.size {
    if places[station] is some(place) { place.group <= last_id }
  }
}

// At the last judgment, the station was found not to be slipping against the other.
spec fn Groups.links(self, station: Int, other: Int) -> Bool {
  @window.holds_steady(station, other) or @balance.stayed_with(station, other)
}

spec fn Groups.sees_slipping(self, island: List<Size>) -> Bool {
  every station: Size, other: Size {
    if @links(station, other) { island.has(station) == island.has(other) }
  }
}

spec fn Groups.is_cut_off(self, island: List<Size>) -> Bool {
  @sees_slipping(island) or every station in island { not @has_place(station) }
}

spec fn Groups.mixes_no_islands(self, was: Groups) -> Bool {
  every island: List<Size> {
    if was.sees_slipping(island) and keeps_apart(was.places, island) {
      keeps_apart(@places, island)
    }
  }
}

// Either nobody is shown in the group that the station waits on, or it keeps pace with one of them.
spec fn Groups.may_show(self, station: Int) -> Bool {
  group_of(@places, station) is some(id)
    and ((every other: Size { shown_in(@places, other) != id })
      or any other: Size { shown_in(@places, other) == id and @links(station, other) })
}

proof fn island_is_cut_off(groups: Groups, history: History, island: List<Size>, since: Size) {
  require groups.is_from(history), has_slipped_since(history, island, since, groups.timeline.rate)
  claim if groups.recording.end() >= since { groups.is_cut_off(island) }

  window.steadiness_was_seen(groups.window, history)
  balance.pace_was_seen(groups.balance, history, groups.window.end())
}
