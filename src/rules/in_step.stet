// A split is never announced for slip that didn't happen, or that nobody saw.
part of groups

// Stations that keep their angles against each other never split, at any frequency and whichever of
// them come and go. Each may come back from being lost at any new angle, and the readings at any
// one instant may be wild.
pub fn run_in_step(
  timeline: Timeline,
  station_count: Size,
  history: History,
  _truth: Truth,
) -> List<Change> {
  proved require is_in_step(history, _truth)
  claim not has_split(result)

  var groups = Groups(timeline, station_count), changes = List<Change>()
  for now, sights in history {
    invariant groups.is_from(history) and groups.recording.end() == now and not has_split(changes)
    invariant groups.is_whole and is_calm(groups.places, _truth.offsets[now], _truth.wild_at < now)

    changes += groups.update(sights)
    proof window.calm_was_seen(groups.window, history, _truth)
    prove is_calm(groups.places, _truth.offsets[now], _truth.wild_at <= now)
  }

  changes
}

// The members have no slip between them, but for what one wild reading was forgiven.
spec fn is_calm(places: [Place?], offsets: Offsets, was_misled: Bool) -> Bool {
  opaque

  every station in 0..places.size {
    every other in 0..places.size {
      if places[station] is some(own) and places[other] is some(theirs) {
        slip = own.anchor - theirs.anchor - between(offsets, station, other)
        if was_misled { slip <= 3_000 } else { slip == 0 and own.strain == 0 }
      }
    }
  }
}

// What `run_in_step` needs of one call of `update`.
spec fn Groups.stays_calm(self, was: Groups, sights: [Sight], changes: [Change]) -> Bool {
  now = was.recording.end()
  every offsets: Offsets, wild_at: Int {
    if was.is_whole
        and is_calm(was.places, offsets, wild_at < now)
        and (now == wild_at or are_at(sights, offsets, false))
        and (@window.end() != now + 1 or @window.is_calm(offsets, wild_at)) {
      not has_split(changes) and is_calm(@places, offsets, wild_at <= now)
    }
  }
}

spec fn Groups.adds_no_slip(self, was: Groups) -> Bool {
  every offsets: Offsets, wild_at: Int, was_misled: Bool {
    if was.is_whole
        and was.window.is_calm(offsets, wild_at)
        and is_calm(was.places, offsets, was_misled) {
      is_calm(@places, offsets, was_misled)
    }
  }
}

// Sights that are in step leave calm members calm, and the first wild ones aren't enough to split.
spec fn bears(places: [Place?], was: [Place?], sights: [Sight], is_split: Bool) -> Bool {
  (every offsets: Offsets, was_misled: Bool {
    if is_calm(was, offsets, was_misled) and are_at(sights, offsets, false) {
      not is_split and is_calm(places, offsets, was_misled)
    }
  })
    and every offsets: Offsets {
      if is_calm(was, offsets, false) { not is_split and is_calm(places, offsets, true) }
    }
}

// Only the seen stations' anchors have moved, each by at most 1.5° a second, and so as to bring its
// drift toward `median`.
spec fn is_eased(
  places: [Place?],
  was: [Place?],
  sights: [Sight],
  median: Int,
  rate: Int,
  absences: [Size],
) -> Bool {
  rate > 0 and places.size == was.size and every station in 0..was.size {
    match was[station] {
      none => places[station] is none
      some(before) => places[station] is some(after)
        and (after.anchor == before.anchor
          or (sights.get(station) is some(:seen(sample))
            and absences.get(station) is some(absence)
            and is_forgivable(after.anchor - before.anchor, rate, absence)
            and min(before.anchor, sample.angle - median)
              <= after.anchor
              <= max(before.anchor, sample.angle - median)))
    }
  }
}

// It's at most 1.5° a second since the last sighting, rounded up, and at most one second's worth.
spec fn is_forgivable(move: Int, rate: Int, absence: Int) -> Bool {
  move.abs() <= min(1_500 * (absence + 1) / rate + 1, 1_500)
}

// No strain has grown, unless the group is stretched, and then by one.
spec fn is_strained(places: [Place?], was: [Place?], is_stretched: Bool) -> Bool {
  places.size == was.size and every station in 0..was.size {
    if was[station] is some(before) and places[station] is some(after) {
      after.strain <= before.strain + Int(is_stretched)
    }
  }
}

proof fn easing_keeps_calm(
  places: [Place?],
  was: [Place?],
  sights: [Sight],
  median: Int,
  rate: Int,
  absences: [Size],
  is_stretched: Bool,
) {
  require is_eased(places, was, sights, median, rate, absences),
    is_strained(places, was, is_stretched)
  require any station in 0..was.size { drift_of(was, sights, station) == median }
  require if is_stretched {
    any slow in 0..was.size {
      any fast in 0..was.size {
        drift_of(was, sights, slow) is some(low)
          and drift_of(was, sights, fast) is some(high)
          and high - low > split_angle
      }
    }
  }

  claim bears(places, was, sights, false)
}

spec fn drift_of(places: [Place?], sights: [Sight], station: Int) -> Int? {
  (try sights.get(station)?.sample()).angle - (try try places.get(station)).anchor
}
