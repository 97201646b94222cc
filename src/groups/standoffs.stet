// Keeps islands apart while they keep pace, if a corridor shows that they aren't connected.
//
// - A corridor is wide if its angle was too large for a connected grid in the window that's being
//   judged. That's only a measurement, and it can't be made while an end is silent.
// - A barrier is a corridor that no rejoining may cross at this judgment. It's one that's wide, or
//   else a standoff that has paused. Barriers are worked out afresh each time.
// - A standoff is a barrier that has been all that kept two groups apart. It alone is remembered
//   from one judgment to the next, so that a pause at its ends doesn't end the split.
part of groups

// A wide corridor is over both this and its own limit.
const wide_angle = 90 * degree

fn Groups.is_wide(self, corridor: Link) -> Bool {
  claim result == was_wide(@window, corridor)

  @window.is_mostly_over(corridor.from, corridor.to, max(corridor.limit, wide_angle))
}

// If so, the station only keeps pace with that one of the `outsiders`, and wasn't reconnected.
fn Groups.is_steady_across_wide_corridor(self, station: Size, outsiders: [Size]) -> Bool {
  @corridors.any(corridor => {
    other = corridor.opposite(station) else return false
    outsiders.has(other)
      and @is_wide(corridor)
      and @window.is_steady_but_for_glitches(station, other)
  })
}

fn Groups.barriers(self, were_in_sight: [GroupId]) -> List<Link> {
  claim every corridor in @corridors {
    if shows_ends(@places, corridor) and was_wide(@window, corridor) { result.has(corridor) }
  }

  @corridors.filter(corridor => {
    ends = [corridor.from, corridor.to]
    is_paused = ends.any(end => not @is_shown(end)) or @window.span(ends[0], ends[1]) is none
    if is_paused and @standoffs.has(corridor) { return true }
    ends.all(end => @is_shown(end) or @is_straggler(end, were_in_sight)) and @is_wide(corridor)
  })
}

// A side's stations seldom come back into sight at one instant, so one may be too late to be placed
// with the rest.
fn Groups.is_straggler(self, station: Size, were_in_sight: [GroupId]) -> Bool {
  @places[station] is none and @last_group(station) is some(id) and not were_in_sight.has(id)
}

// Whether a barrier has an end in each of two speakers' groups.
fn Groups.is_barred(self, speaker: Size, other: Size, barriers: [Link]) -> Bool {
  (one, another) = (@last_group(speaker), @last_group(other))
  barriers.any(barrier => {
    ends = (@last_group(barrier.from), @last_group(barrier.to))
    ends == (one, another) or ends == (another, one)
  })
}

// A barrier runs between groups, so its end counts as in the one where it last had a place, even if
// it only waited there. That needn't be its known side. Returns none if it's in doubt.
fn Groups.last_group(self, station: Size) -> GroupId? {
  if @places[station] is some(place) { return place.group }
  if @sides.possible(station) is [id] { id } else { none }
}

// A standoff begins when a barrier with both ends shown is all that keeps two groups apart. It ends
// when it's no longer a barrier, or when the groups' `speakers` are seen to move.
fn Groups.is_standoff(self, barrier: Link, speakers: [Size]) -> Bool {
  ends = [barrier.from, barrier.to]
  was_standoff = @standoffs.has(barrier)
  own = ends.filter_map(end => speakers.first_where(each => @last_group(each) == @last_group(end)))
  [one, another] = own else return was_standoff
  if not @window.can_compare(one, another) { return was_standoff }
  one != another
    and @window.is_steady_but_for_glitches(one, another)
    and (was_standoff or ends.all(end => @is_shown(end)))
}

// To place a standoff's end in one of these would end the split. A group is left out once its
// corridor is seen to be wide no longer.
fn Groups.groups_across_standoffs(self, station: Size) -> List<GroupId> {
  @standoffs.filter_map(corridor => {
    other = try corridor.opposite(station)
    id = try @last_group(other)
    has_closed = @window.can_compare(station, other) and not @is_wide(corridor)
    if has_closed or @sides.possible(station).has(id) { none } else { id }
  })
}
