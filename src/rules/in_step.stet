// A split is never announced for slip that didn't happen, or that nobody saw.
part of groups

// Stations that keep their angles against each other never split, at any frequency and whichever of
// them come and go. Each may come back from being lost at any new angle, and the readings at any
// one instant may be wild.
pub fn run_in_step(
  timeline: Timeline,
  station_count: Size,
  corridors: [Link],
  history: History,
  _truth: Truth,
) -> List<Change> {
  proved require is_in_step(history, _truth)
  claim not has_split(result)

  var groups = Groups(timeline, station_count, corridors), changes = List<Change>()
  for now, sights in history {
    invariant groups.is_from(history) and groups.recording.end() == now and not has_split(changes)
    invariant groups.is_whole and is_calm(groups.places, _truth.offsets[now], _truth.wild_at < now)
    invariant _truth.wild_at < now or groups.strain.is_within(0)

    spec before = groups
    latest = groups.update(sights)
    proof window.calm_was_seen(groups.window, history, _truth)

    // This is the claim of `update`, for the offsets that are true now.
    prove groups.is_still_calm(before, sights, latest, _truth.offsets[now], _truth.wild_at)
    changes += latest
    prove is_calm(groups.places, _truth.offsets[now], _truth.wild_at <= now)
  }

  changes
}

// The members have no slip between them, but for what one wild reading was forgiven.
spec fn is_calm(places: [Place?], offsets: Offsets, was_misled: Bool) -> Bool {
  opaque

  every station in 0..places.size {
    every other in 0..places.size {
      if places[station] is some(own) and places[other] is some(theirs) {
        slip = own.anchor - theirs.anchor - between(offsets, station, other)
        if was_misled { slip <= 3_000 } else { slip == 0 }
      }
    }
  }
}

// What `run_in_step` needs of one call of `update`.
spec fn Groups.stays_calm(self, was: Groups, sights: [Sight], changes: [Change]) -> Bool {
  every offsets: Offsets, wild_at: Int {
    if @window.end() != was.recording.end() + 1 or @window.is_calm(offsets, wild_at) {
      @is_still_calm(was, sights, changes, offsets, wild_at)
    }
  }
}

spec fn Groups.is_still_calm(
  self,
  was: Groups,
  sights: [Sight],
  changes: [Change],
  offsets: Offsets,
  wild_at: Int,
) -> Bool {
  now = was.recording.end()
  if was.is_whole
      and is_calm(was.places, offsets, wild_at < now)
      and (wild_at < now or was.strain.is_within(0))
      and (now == wild_at or are_at(sights, offsets, false)) {
    not has_split(changes)
      and @is_whole
      and is_calm(@places, offsets, wild_at <= now)
      and (wild_at <= now or @strain.is_within(0))
  } else {
    true
  }
}

proof fn calm_outlasts_placing(
  was: Groups,
  unplaced: Groups,
  placed: Groups,
  sights: [Sight],
  earlier: [Change],
  changes: [Change],
) {
  require every offsets: Offsets, wild_at: Int {
    unplaced.is_still_calm(was, sights, earlier, offsets, wild_at)
  }

  require placed.keeps_rules(unplaced)
  require unplaced.window.end() == was.recording.end() + 1
  require has_split(earlier) or not has_split(changes)

  claim placed.stays_calm(was, sights, changes)
}

spec fn Groups.adds_no_slip(self, was: Groups) -> Bool {
  every offsets: Offsets, wild_at: Int, was_misled: Bool {
    if was.is_whole
        and was.window.is_calm(offsets, wild_at)
        and is_calm(was.places, offsets, was_misled) {
      is_calm(@places, offsets, was_misled)
    }
  }
}

// Sights that are in step leave calm members calm, and the first wild ones aren't enough to split.
spec fn Groups.bears(self, was: Groups, sights: [Sight], is_split: Bool) -> Bool {
  (is_split or keeps_calm(@places, was.places, sights))
    and (if was.strain.is_within(0) { not is_split })
    and every offsets: Offsets, was_misled: Bool {
      if is_calm(was.places, offsets, was_misled) and are_at(sights, offsets, false) {
        not is_split and if was.strain.is_within(0) { @strain.is_within(0) }
      }
    }
}

spec fn keeps_calm(places: [Place?], was: [Place?], sights: [Sight]) -> Bool {
  (every offsets: Offsets, was_misled: Bool {
    if is_calm(was, offsets, was_misled) and are_at(sights, offsets, false) {
      is_calm(places, offsets, was_misled)
    }
  })
    and every offsets: Offsets {
      if is_calm(was, offsets, false) { is_calm(places, offsets, true) }
    }
}

// Only the seen stations' anchors have moved, each by at most 1.5° a second, and so as to bring its
// drift toward `median`.
spec fn is_eased(
  places: [Place?],
  was: [Place?],
  sights: [Sight],
  median: Int,
  rate: Int,
  absences: [Size],
) -> Bool {
  rate > 0 and places.size == was.size and every station in 0..was.size {
    match was[station] {
      none => places[station] is none
      some(before) => places[station] is some(after)
        and (after.anchor == before.anchor
          or (sights.get(station) is some(:seen(sample))
            and absences.get(station) is some(absence)
            and is_forgivable(after.anchor - before.anchor, rate, absence)
            and min(before.anchor, sample.angle - median)
              <= after.anchor
              <= max(before.anchor, sample.angle - median)))
    }
  }
}

// It's at most 1.5° a second since the last sighting, rounded up, and at most one second's worth.
spec fn is_forgivable(move: Int, rate: Int, absence: Int) -> Bool {
  move.abs() <= min(1_500 * (absence + 1) / rate + 1, 1_500)
}

spec fn is_stretched(places: [Place?], sights: [Sight]) -> Bool {
  any slow in 0..places.size {
    any fast in 0..places.size {
      drift_of(places, sights, slow) is some(low)
        and drift_of(places, sights, fast) is some(high)
        and high - low > 90 * degree
    }
  }
}

proof fn easing_keeps_calm(
  places: [Place?],
  was: [Place?],
  sights: [Sight],
  median: Int,
  rate: Int,
  absences: [Size],
) {
  require is_eased(places, was, sights, median, rate, absences)
  require any station in 0..was.size { drift_of(was, sights, station) == median }

  claim keeps_calm(places, was, sights)
}

spec fn drift_of(places: [Place?], sights: [Sight], station: Int) -> Int? {
  (try sights.get(station)?.sample()).angle - (try try places.get(station)).anchor
}
