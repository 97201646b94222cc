// Rejoins groups that have held steady against each other, at each judgment.
//
// One member speaks for each group. If two speakers have held steady, and no barrier runs between
// them, the newer group is merged into the older. The newer one's speaker is the witness, and the
// older one's is the host.
part of groups

fn Groups.rejoin_steady_groups(edit self, barriers: [Link]) -> List<Change> {
  claim every station: Int { @has_place(station) == (old self).has_place(station) }
  claim every change in result {
    change is :rejoined(older, newer) and @may_rejoin(older, newer)
  }

  claim respect_barriers(result, barriers, old @places)
  claim @continues(old self)
  claim if old @is_whole { result.is_empty() and identical(self, old self) }

  var changes = List<Change>(), hosts = List<Size>()
  shown = @shown_groups()
  if shown.size < 2 { return changes }
  ids = shown.map(group => group.id).sorted()
  for at, id in ids {
    invariant not @is_whole and @continues(old self)
    invariant respect_barriers(changes, barriers, old @places)
    invariant every station: Size {
      if shown_in(@places, station) is not none { shown_in(old @places, station) is not none }
    }

    invariant every host in hosts {
      shown_in(@places, host) is some(home) and every later in at..ids.size { ids[later] != home }
    }

    invariant every host in hosts {
      every other in hosts {
        host == other or shown_in(@places, host) != shown_in(@places, other)
      }
    }

    witness = @speaker(id) else continue
    match hosts.first_where(host => @can_rejoin(witness, host, barriers)) {
      some(host) => changes.push(@merge(id, witness, host))
      none => hosts.push(witness)
    }
  }

  @standoffs = barriers.filter(barrier => @is_standoff(barrier, hosts))
  changes
}

fn Groups.can_rejoin(self, witness: Size, host: Size, barriers: [Link]) -> Bool {
  @window.is_steady(witness, host) and not @is_barred(witness, host, barriers)
}

// The member that was seen most often speaks for the group. It's never one that's there by a guess,
// and it has to be backed by the others if anyone is.
fn Groups.speaker(self, id: GroupId) -> Size? {
  claim if result is some(station) { shown_in(@places, station) == id }

  shown = @shown_members(id)
  known = @known_members(id).sorted_by(station => -@window.sighting_count(station))
  if known.first_where(station => @is_backed(station, shown)) is some(backed) { return backed }
  if shown.any(station => not known.has(station) and @is_backed(station, shown)) { return none }
  known.first()
}

// Whether a member has held steady against at least half of the others that are `shown`.
fn Groups.is_backed(self, station: Size, shown: [Size]) -> Bool {
  backers =
    shown.count(other => other != station and @window.is_steady_but_for_glitches(station, other))
  2 * backers >= shown.size - 1
}

// Moves a group into the one that `host` is in, and takes their present angles as the usual ones.
fn Groups.merge(edit self, group: GroupId, witness: Size, host: Size) -> Change {
  proved require shown_in(@places, witness) == group and @window.holds_steady(witness, host)
  proved require shown_in(@places, host) is some(home) and home != group and not @is_whole
  claim @continues(old self)
  claim result is :rejoined(older, newer)
    and @may_rejoin(older, newer)
    and is_merged(@places, old @places, older, newer, group, host)
  claim every station: Int { @has_place(station) == (old self).has_place(station) }

  id = @place(host).group
  @hold_back_slipping(witness, host)
  @hold_back_slipping(host, witness)
  (older, newer) = (@shown_members(id), @shown_members(group))
  proof window.steadiness_keeps_pace(@window, witness, host)
  prove older.has(host) and newer.has(witness)
  comparison = @window.compare(witness, host) else panic("they were found steady")
  shift = @place(host).anchor + comparison.difference - @place(witness).anchor
  for edit place in @places {
    Place { group: was, anchor, is_waiting } = place else continue
    if was == group {
      place = Place { group: id, anchor: anchor + shift, is_waiting }
    }
  }

  @clear_slip(newer, host)
  @sides.merge(group, into: id)
  :rejoined(older, newer)
}

// Some of a group may not have been reconnected with the station that speaks for it. So any member
// that isn't seen to stay with the `other` side's speaker is placed afresh.
fn Groups.hold_back_slipping(edit self, speaker: Size, other: Size) {
  spec group = shown_in(old @places, speaker)

  proved require shown_in(@places, speaker) is not none
  claim @continues(old self)
  claim every station: Int { group_of(@places, station) == group_of(old @places, station) }
  claim every station: Int {
    if shown_in(@places, station) != shown_in(old @places, station) {
      station != speaker and shown_in(old @places, station) == group
    }
  }

  claim every station: Int {
    if station != speaker and shown_in(@places, station) == group {
      @window.kept_pace(station, other)
    }
  }

  members = @shown_members(@place(speaker).group)
  for at, station in members {
    invariant every done in 0..at {
      members[done] == speaker
        or shown_in(@places, members[done]) is none
        or @window.kept_pace(members[done], other)
    }

    if station == speaker or @window.is_steady_on_balance(station, other) { continue }
    @place(station).is_waiting = true
    @balance.restart(station)
  }
}

// Gives stations the drift of `host`, so that the slips inside two islands don't add up.
fn Groups.clear_slip(edit self, stations: [Size], host: Size) {
  claim identical(self, Groups { ..old self, places: @places }) and @places.size == old @places.size
  claim every station: Int {
    group_of(@places, station) == group_of(old @places, station)
      and shown_in(@places, station) == shown_in(old @places, station)
  }

  anchor = @place(host).anchor
  for station in stations {
    difference = @window.usual_difference(station, host) else continue
    @place(station).anchor = anchor + difference
  }
}
