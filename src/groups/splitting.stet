// Finds splits, at every instant.
//
// Two members whose drifts are too far apart make a rift. If a rift outlasts a glitch, their group
// is divided. Otherwise each drift is eased a little, so that slow changes never add up to one.
part of groups

// A group splits when its members have slipped further than this against each other. The swing
// after a fault that a grid survives is smaller.
const split_angle = 90 * degree

// The same two stations have to stay that far apart for longer than this, so a glitch isn't enough.
const confirmation = max_glitch

data Member { station: Size, drift: Int }

fn Groups.split_torn_groups(edit self, sights: [Sight]) -> List<Change> {
  claim every change in result { change is :split(_, _) and is_witnessed(change, sights) }
  claim if result.is_empty() and old @is_whole { @is_whole }
  claim if old @is_whole { @bears(old self, sights, not result.is_empty()) }
  claim @continues(old self)

  visible = @gather(station => sights[station] is :seen(_))
  @strain.count(@rifts_among(visible, sights), sights)

  var changes = List<Change>()
  for at, group in visible {
    invariant if at == 0 { @places == old @places and changes.is_empty() }

    if @split_if_torn(group, sights) is some(change) { changes.push(change) }
  }

  changes
}

fn Groups.rifts_among(self, visible: [Group], sights: [Sight]) -> List<Rift> {
  claim result.is_empty() or is_stretched(@places, sights)

  var found = List<Rift>()
  for group in visible { found += rifts(@measure(group, sights)) }
  found
}

fn Groups.measure(self, visible: Group, sights: [Sight]) -> List<Member> {
  claim result.size == visible.stations.size
  claim every at, member in result {
    member.station == visible.stations[at]
      and member.station < @places.size
      and drift_of(@places, sights, member.station) == member.drift
  }

  visible.stations.map(station => Member { station, drift: @drift(station, sights) })
}

fn Groups.drift(self, station: Size, sights: [Sight]) -> Int {
  sample = sights[station].sample() else panic("a visible member was seen")
  sample.angle - @place(station).anchor
}

fn rifts(members: [Member]) -> List<Rift> {
  claim result.is_empty() or any slow in members {
    any fast in members { fast.drift - slow.drift > split_angle }
  }

  claim every rift in result {
    is_among(rift.behind, members) and is_among(rift.ahead, members)
  }

  var found = List<Rift>()
  slowest = members.min_by(member => member.drift) else return found
  for fast in members {
    if fast.drift - slowest.drift <= split_angle { continue }
    for slow in members {
      if fast.drift - slow.drift > split_angle {
        found.push(Rift { behind: slow.station, ahead: fast.station })
      }
    }
  }

  found
}

fn Groups.split_if_torn(edit self, group: Group, sights: [Sight]) -> Change? {
  proved require are_seen(group.stations, sights) and is_ascending(group.stations)
  claim every most: Int { @strain.is_within(most) == (old @strain).is_within(most) }
  claim if result is none { keeps_calm(@places, old @places, sights) }
  claim if result is not none {
    is_stretched(old @places, sights) and not @strain.is_within(1)
  }

  claim if result is some(change) { change is :split(_, _) and is_witnessed(change, sights) }
  claim if result is none and old @is_whole { @is_whole }
  claim @continues(old self)

  // The slip that's kept follows the angles, less what's forgiven.
  claim if result is none {
    any median: Int {
      is_eased(@places, old @places, sights, median, @timeline.rate, @absences)
    }
  }

  // Two of its stations have slipped further than the split angle.
  claim if result is not none {
    any slow in group.stations {
      any fast in group.stations {
        (old self).drift(fast, sights) - (old self).drift(slow, sights) > split_angle
      }
    }
  }

  members = @measure(group, sights)
  if tear(members) is some((low, high)) and @confirm(members, low, high) {
    (behind, ahead) = @sides_by_pace(members, low, high, sights) else (low, high)
    @divide(group, if behind.has(group.stations[0]) { ahead } else { behind })
    return :split(behind, ahead)
  }

  // Those that were missed have more forgiveness due, so it's they who are eased toward the rest.
  least = members.min_by(member => @absences[member.station]) else panic("a group has a member")
  regulars = members.filter(member => @absences[member.station] == @absences[least.station])
  middle = median(regulars.map(member => member.drift))
  @forgive(group, sights, middle)
  proof easing_keeps_calm(@places, old @places, sights, middle, @timeline.rate, @absences)
  none
}

// If the members are stretched too far, returns the stations behind and ahead of their widest gap.
fn tear(members: [Member]) -> (List<Size>, List<Size>)? {
  require members.size > 0
  claim (result is none) == every slow in members {
    every fast in members { fast.drift - slow.drift <= split_angle }
  }

  claim if result is some((behind, ahead)) { are_sides(behind, ahead, members) }

  drifts = members.map(member => member.drift).sorted()
  if drifts[drifts.size - 1] - drifts[0] <= split_angle { return none }
  boundary = start_of_widest_gap(drifts)
  behind = members.filter(member => member.drift <= boundary)
  ahead = members.filter(member => member.drift > boundary)
  (behind.map(member => member.station), ahead.map(member => member.station))
}

fn start_of_widest_gap(sorted: [Int]) -> Int {
  proved require sorted.size > 1 and sorted.is_sorted() and sorted[0] < sorted[sorted.size - 1]
  claim sorted[0] <= result < sorted[sorted.size - 1]

  var widest = 0
  for at in 1..sorted.size - 1 {
    if sorted[at + 1] - sorted[at] > sorted[widest + 1] - sorted[widest] { widest = at }
  }

  sorted[widest]
}

// A glitch may also move a station across a real tear, so the sides have to outlast one too. That's
// not waited for long, since between three islands the widest gap may never settle.
fn Groups.confirm(edit self, members: [Member], behind: [Size], ahead: [Size]) -> Bool {
  glitch = @timeline.most_in(confirmation)
  settled =
    min(@strain.note_side(behind, is_ahead: false), @strain.note_side(ahead, is_ahead: true))
  needed = if settled > glitch { glitch } else { 3 * glitch }
  rifts(members).any(rift => @strain.length(rift) > needed)
}

// A step that the grid survived leaves as wide a gap as a slip does. So if the `low` and the `high`
// sides of that gap would part stations that have just kept pace, returns sides that don't.
fn Groups.sides_by_pace(
  self,
  members: [Member],
  low: [Size],
  high: [Size],
  sights: [Sight],
) -> (List<Size>, List<Size>)? {
  claim if result is some((behind, ahead)) { are_sides(behind, ahead, members) }

  stations = members.map(member => member.station)
  second = @recording.last_second(@window, sights)

  // A glitch that's still going on mustn't part an island, so at first any is excused. But a slip
  // that has only just been seen can pass for one, and link the two sides. If that leaves no rift
  // between cohorts, they're made again with less excused.
  for excuse in [Excuse.any_glitch, :finished_glitch] {
    cohorts = Cohorts(@places.size, stations, second, excuse)
    if low.all(slow => high.all(fast => cohorts.parts(slow, fast))) { return none }

    // The sides still have to have slipped apart. The oldest rift is least likely to be a glitch.
    between_cohorts = rifts(members).filter(each => cohorts.parts(each.behind, each.ahead))
    rift = between_cohorts.max_by(each => @strain.length(each)) else continue
    return sides_of(rift, members, cohorts)
  }

  none
}

// The narrowest gaps are closed first, until only the cohorts of the rift's two ends are left.
fn sides_of(rift: Rift, members: [Member], take cohorts: Cohorts) -> (List<Size>, List<Size>) {
  proved require is_among(rift.behind, members) and is_among(rift.ahead, members)
  proved require cohorts.parts(rift.behind, rift.ahead)
  claim are_sides(result.0, result.1, members)

  by_drift = members.sorted_by(member => member.drift)
  neighbors = List.filled_by(members.size - 1, at => (by_drift[at], by_drift[at + 1]))
  for (slow, fast) in neighbors.sorted_by(((lower, upper)) => upper.drift - lower.drift) {
    invariant cohorts.parts(rift.behind, rift.ahead)

    cohorts.join_within(rift, slow.station, fast.station)
  }

  behind = members.filter(member => not cohorts.parts(member.station, rift.behind))
  ahead = members.filter(member => cohorts.parts(member.station, rift.behind))
  (behind.map(member => member.station), ahead.map(member => member.station))
}

spec fn are_sides(behind: [Size], ahead: [Size], members: [Member]) -> Bool {
  behind.size > 0 and ahead.size > 0 and are_among(behind, members) and are_among(ahead, members)
}

spec fn are_among(stations: [Size], members: [Member]) -> Bool {
  every station in stations { is_among(station, members) }
}

spec fn is_among(station: Size, members: [Member]) -> Bool {
  any member in members { member.station == station }
}

// Moves `leavers` to a new group. A member that wasn't seen could be on either side, so it loses
// its place.
fn Groups.divide(edit self, visible: Group, leavers: [Size]) {
  claim @continues(old self)

  @is_whole = proof_only(false)
  @last_id += 1
  new_id = @last_id
  @sides.divide(visible.id, new_id, visible.stations, leavers)
  for station in 0..@places.size {
    invariant every other: Int {
      if shown_in(@places, other) is some(id) {
        shown_in(old @places, other) == if id == new_id { visible.id } else { id }
      }
    }

    edit place = @places[station]
    Place { group, anchor, is_waiting } = place else continue
    if group != visible.id { continue }
    if visible.stations.has(station) {
      place = Place { group: if leavers.has(station) { new_id } else { group }, anchor, is_waiting }
    } else {
      place = none
      @balance.restart(station)
    }
  }

  for id in [visible.id, new_id] {
    if not @is_in_sight(id) { @show_side(id) }
  }
}

// Shows a side of a split whose stations were all waiting. They may be more than one island.
fn Groups.show_side(edit self, id: GroupId) {
  claim @continues(old self)

  for station in 0..@places.size {
    if @places[station]?.group != id or @is_shown(station) { continue }
    shown = @shown_members(id)
    if not shown.is_empty() and not @keeps_pace(station, shown) { continue }

    // Their drifts were taken from others, and say little about how they've moved together.
    if @companion(station, shown) is some(member) { @place_beside(station, member) }
    @show(station)
  }
}

// Eases each member's drift toward the median, so that slow changes never add up to a split.
fn Groups.forgive(edit self, group: Group, sights: [Sight], median: Int) {
  proved require is_ascending(group.stations)
  claim @continues(old self)
  claim is_eased(@places, old @places, sights, median, @timeline.rate, @absences)

  for at, station in group.stations {
    invariant every later in group.stations[at..] { @places.get(later) == (old @places).get(later) }

    (excess, allowance) = (@drift(station, sights) - median, @allowance(station))
    @place(station).anchor += excess.clamp(-allowance, allowance)
  }
}

// The ordinary pace for the time since a station was last seen. It's a difference of two running
// totals, so that nothing is lost to rounding. A member is lost well before a second's worth is
// due.
fn Groups.allowance(self, station: Size) -> Int {
  claim 0 <= result and is_forgivable(result, @timeline.rate, @absences[station])

  (now, rate) = (@recording.size, @timeline.rate)
  last_seen = now - 1 - @absences[station]
  due = (ordinary_pace * now).floor_div(rate) - (ordinary_pace * last_seen).floor_div(rate)
  min(due, ordinary_pace)
}
