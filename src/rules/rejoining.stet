// When `rejoined` may be announced, and whom it may name.
part of groups

// A rejoining needs a station on each side that have just held steady against each other. It names
// no station that's lost, nor one that has been slipping against the other side all that time.
pub fn run_rejoining(
  timeline: Timeline,
  station_count: Size,
  corridors: [Link],
  history: History,
) -> List<Change> {
  claim every change in result {
    if change is :rejoined(older, newer) {
      is_fair_rejoining(history, history.size, timeline.rate, older, newer)
    }
  }

  var groups = Groups(timeline, station_count, corridors), latest = List<Change>()
  for now, sights in history {
    invariant groups.is_from(history)
      and groups.recording.end() == now
      and groups.timeline == timeline
    invariant every change in latest {
      if change is :rejoined(older, newer) {
        is_fair_rejoining(history, now, timeline.rate, older, newer)
      }
    }

    latest = groups.update(sights)
    prove every change in latest {
      if change is :rejoined(older, newer) {
        is_fair_rejoining(history, now + 1, timeline.rate, older, newer)
      }
    } by {
      if change is :rejoined(older, newer) { rejoining_is_fair(groups, history, older, newer) }
    }
  }

  latest
}

spec fn is_fair_rejoining(
  history: History,
  end: Int,
  rate: Int,
  older: [Size],
  newer: [Size],
) -> Bool {
  opaque

  (any witness in newer {
    any host in older { held_steady(history, witness, host, end, rate) }
  })
    and (every station in newer {
      any host in older { kept_pace_lately(history, station, host, end, rate) }
    })
    and (every station in older {
      any guest in newer { kept_pace_lately(history, station, guest, end, rate) }
    })
    and every station in older + newer { is_unbroken(history, station, end - 1, end) }
}

proof fn rejoining_is_fair(groups: Groups, history: History, older: [Size], newer: [Size]) {
  spec end = groups.window.end()

  require groups.is_from(history), groups.is_on_time(), groups.may_rejoin(older, newer)
  require every station: Int {
    if groups.has_place(station) { is_unbroken(history, station, end - 1, end) }
  }

  claim is_fair_rejoining(history, end, groups.timeline.rate, older, newer)

  window.steadiness_was_seen(groups.window, history)
}

spec fn Groups.may_rejoin(self, older: [Size], newer: [Size]) -> Bool {
  (any witness in newer {
    any host in older { @window.holds_steady(witness, host) }
  })
    and (every station in newer { @has_place(station) and @has_been_with(station, older) })
    and every station in older { @has_place(station) and @has_been_with(station, newer) }
}

spec fn Groups.has_been_with(self, station: Int, others: [Size]) -> Bool {
  any other in others { @window.kept_pace(station, other) }
}

// `older` were shown in the host's group and `newer` in `group`, and now they're shown together.
// The rest of both groups are no longer shown, and nobody else is affected.
spec fn is_merged(
  places: [Place?],
  was: [Place?],
  older: [Size],
  newer: [Size],
  group: GroupId,
  host: Size,
) -> Bool {
  older.has(host) and every station: Size {
    (before, after, home) = (shown_in(was, station), shown_in(places, station), shown_in(was, host))
    if older.has(station) {
      before == home and after == home and not newer.has(station)
    } else if newer.has(station) {
      before == group and after == home
    } else {
      after == if before == group or before == home { none } else { before }
    }
  }
}

spec fn was_wide(judged: Window, corridor: Link) -> Bool {
  judged.was_mostly_over(corridor.from, corridor.to, max(corridor.limit, 90_000))
}

spec fn joins_ends(change: Change, corridor: Link) -> Bool {
  change is :rejoined(older, newer)
    and ((older.has(corridor.from) and newer.has(corridor.to))
      or (older.has(corridor.to) and newer.has(corridor.from)))
}

spec fn shows_ends(places: [Place?], corridor: Link) -> Bool {
  shown_in(places, corridor.from) is not none and shown_in(places, corridor.to) is not none
}

// A rejoining only brings together ends that were shown before it, and never those of a barrier.
spec fn respect_barriers(changes: [Change], barriers: [Link], was: [Place?]) -> Bool {
  every change in changes {
    every corridor: Link {
      if joins_ends(change, corridor) { shows_ends(was, corridor) and not barriers.has(corridor) }
    }
  }
}
