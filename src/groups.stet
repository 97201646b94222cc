// Groups the stations that stay in step.
//
// Each member of a group has an anchor, and its drift is its unwrapped angle less that anchor. The
// anchors take out the angle differences that a connected grid always has. So members that turn
// together have the same drift, at any frequency, and a part that breaks away drifts without limit.
//
// A station that's being placed waits until it keeps pace with a group. Meanwhile it's a member
// that isn't shown, so that its slip adds up to a split as any member's does.
//
// Splits are looked for at every instant. All else is decided at a judgment, which comes every two
// seconds and goes by the window of angles that has just filled. It places stations, and then
// rejoins the groups that no corridor keeps apart. Each of those jobs has a part in groups/.
part groups/placing, groups/rejoining, groups/splitting, groups/standoffs
part rules/apart, rules/in_step, rules/rejoining, rules/terms, rules/whole

import ./angle { degree }
import ./balance { Balance }
import ./cohorts { Cohorts }
import ./corridors { Link }
import ./glitch { max_glitch }
import ./median { median }
import ./rules/history {
  History, Offsets, Truth, are_at, between, held_steady, is_in_step, is_unbroken, kept_pace,
  kept_pace_lately,
}
import ./sides { Sides }
import ./strain { Rift, Strain }
import ./timeline { Timeline }
import ./track { Sight, are_seen, is_lost }
import ./window { Excuse, Window, ordinary_pace }

pub type GroupId = Int

// Every list of stations here has their positions in the grid, in order.
pub data Group { id: GroupId, stations: List<Size> }

pub type Change =
  | split(behind: List<Size>, ahead: List<Size>)
  | rejoined(older: List<Size>, newer: List<Size>)
  | out_of_sight(group: GroupId)  // Its last station was lost, which isn't to say that it rejoined.

// A split has stations on both sides, and all of them were seen at its instant.
pub spec fn is_witnessed(change: Change, sights: [Sight]) -> Bool {
  if change is :split(behind, ahead) {
    behind.size > 0 and ahead.size > 0 and are_seen(behind, sights) and are_seen(ahead, sights)
  } else {
    true
  }
}

pub spec fn are_disjoint(groups: [Group]) -> Bool {
  every at in 0..groups.size {
    every earlier in 0..at {
      every station in groups[at].stations { not groups[earlier].stations.has(station) }
    }
  }
}

spec fn are_distinct(groups: [Group]) -> Bool {
  every at in 0..groups.size {
    every earlier in 0..at { groups[earlier].id != groups[at].id }
  }
}

spec fn is_ascending(stations: [Size]) -> Bool {
  every at in 0..stations.size {
    every earlier in 0..at { stations[earlier] < stations[at] }
  }
}

data Place { group: GroupId, anchor: Int, is_waiting: Bool }

// A station has at most one place, so it can't be in two groups.
pub type Groups {
  timeline: Timeline,
  corridors: List<Link>,
  standoffs: List<Link> = [],  // see groups/standoffs
  places: List<Place?>,
  absences: List<Size>,  // for each station, how many instants in a row it has just missed
  strain: Strain = Strain(),
  sides: Sides,
  last_id: GroupId = 0,
  recording: Window,
  window: Window,  // the last one that was full, which every judgment goes by
  balance: Balance,
  is_whole: ProofOnly<Bool> = proof_only(true),  // until the first split
}
  claim @balance.station_count() == @places.size

  // An id is never used before it's given out, so a new group never takes in an old one.
  claim are_issued(@places, @last_id) and @sides.are_issued(@last_id)

  // While it's whole, no id but the newest is in use.
  claim if @is_whole { @sides.are_all(@last_id) and are_all_in(@places, @last_id) }

pub fn Groups.new(timeline: Timeline, station_count: Size, corridors: [Link]) -> Groups {
  claim every history: History { result.is_from(history) }

  Groups {
    timeline,
    corridors,
    places: List.filled<Place?>(station_count, none),
    absences: List.filled<Size>(station_count, 0),
    sides: Sides(station_count),
    recording: Window(timeline, station_count),
    window: Window(timeline, station_count),
    balance: Balance(timeline, station_count),
  }
}

pub spec fn Groups.station_count(self) -> Int { @places.size }

pub spec fn Groups.has_place(self, station: Int) -> Bool { group_of(@places, station) is not none }

pub spec fn Groups.has_unplaced_lost(self, sights: [Sight]) -> Bool {
  every station: Int {
    if is_lost(sights, station) { not @has_place(station) }
  }
}

pub spec fn Groups.shows_together(self, station: Int, other: Int) -> Bool {
  shown_in(@places, station) is some(id) and shown_in(@places, other) == id
}

pub spec fn Groups.shows_apart(self, station: Int, other: Int) -> Bool {
  shown_in(@places, station) is some(one)
    and shown_in(@places, other) is some(another)
    and one != another
}

// Call this at every instant, with a sight for each station.
pub fn Groups.update(edit self, sights: [Sight]) -> List<Change> {
  require sights.size == @places.size
  claim @station_count() == sights.size and @timeline == old @timeline
  claim every change in result { is_witnessed(change, sights) }
  claim every change in result {
    if change is :rejoined(older, newer) {
      @window.end() == @recording.end() and @may_rejoin(older, newer)
    }
  }

  // No rejoining has a wide corridor's ends on its two sides.
  claim @corridors == old @corridors
  claim every corridor in @corridors {
    if was_wide(@window, corridor) {
      every change in result { not joins_ends(change, corridor) }
    }
  }

  claim @has_unplaced_lost(sights)
  claim if old @is_whole and not has_split(result) { @is_whole and is_quiet(result) }
  claim @has_recorded(old self, sights)
  claim if (old self).is_on_time() { @is_on_time() }
  claim @stays_calm(old self, sights, result)
  claim every island: List<Size> {
    if keeps_apart(old @places, island) and (old self).is_cut_off(island) and @is_cut_off(island) {
      keeps_apart(@places, island)
    }
  }

  var changes = @forget_lost(sights)
  changes += @split_torn_groups(sights)

  // Only the steps above can split, and those below just have to add no slip.
  prove if old @is_whole and not has_split(changes) { @is_whole }
  prove every offsets: Offsets, wild_at: Int {
    @is_still_calm(old self, sights, changes, offsets, wild_at)
  }

  @record(sights)
  if @recording.is_full() {
    @close_window()
    spec (unplaced, earlier) = (self, changes)
    were_in_sight = @shown_groups().map(group => group.id)
    changes += @place_stations(were_in_sight)
    proof calm_outlasts_placing(old self, unplaced, self, sights, earlier, changes)
    changes += @rejoin_steady_groups(@barriers(were_in_sight))
  }

  changes
}

fn Groups.record(edit self, sights: [Sight]) {
  proved require sights.size == @places.size and @has_forgotten(sights)
  claim @has_recorded(old self, sights)
  claim every station: Int {
    if is_lost(sights, station) { not @recording.has_seen(station) }
  }

  @recording.record(sights)
  for station, edit absence in @absences {
    absence = if sights[station] is :seen(_) { 0 } else { absence + 1 }
  }
}

fn Groups.close_window(edit self) {
  proved require @recording.is_full()
  claim identical(@window, old @recording) and @recording.start == @window.end() == @recording.end()
  claim every history: History {
    if (old self).is_from(history) { @is_from(history) }
  }

  @window = @recording
  @recording.clear()
  @balance.add(@window)
}

// The groups as this instant shows them, with only the stations that were seen and aren't waiting.
pub fn Groups.visible(self, sights: [Sight]) -> List<Group> {
  claim every group in result { group.stations.size > 0 and are_seen(group.stations, sights) }
  claim are_disjoint(result)
  claim every group in result {
    every station in group.stations { shown_in(@places, station) == group.id }
  }

  claim if @is_whole { result.size <= 1 }

  @gather(station => sights[station] is :seen(_) and @is_shown(station))
}

// For each station that's shown, the first member of its group, whether or not that one was just
// seen.
pub fn Groups.references(self) -> List<Size?> {
  claim result.size == @station_count()
  claim every station, reference in result {
    if reference is some(other) { @shows_together(station, other) }
  }

  var references = List.filled<Size?>(@places.size, none)
  for group in @shown_groups() {
    for station in group.stations { references[station] = group.stations[0] }
  }

  references
}

// The group that a station is shown in, whether or not it was just seen.
pub fn Groups.shown_group(self, station: Size) -> GroupId? {
  if @is_shown(station) { @place(station).group } else { none }
}

// About how far a station is ahead of another in its group, by enough of their last meetings to
// outvote a glitch at each. If they've met too seldom to outvote one, it goes by their anchors.
pub fn Groups.usual_difference(self, station: Size, other: Size) -> Int {
  glitch = @timeline.most_in(max_glitch)
  var differences = @recording.last_differences(station, other, 4 * glitch + 1)
  differences += @window.last_differences(station, other, 4 * glitch + 1 - differences.size)
  if differences.size > 2 * glitch { return median(differences) }
  @place(station).anchor - @place(other).anchor
}

fn Groups.gather(self, is_wanted: fn(Size) -> Bool) -> List<Group> {
  claim if @is_whole { result.size <= 1 }
  claim are_distinct(result)
  claim every group in result { group.stations.size > 0 and is_ascending(group.stations) }
  claim every group in result {
    every station in group.stations {
      group_of(@places, station) == group.id and is_wanted(station)
    }
  }

  var groups = List<Group>()
  for station, place in @places {
    id = place?.group else continue
    if not is_wanted(station) { continue }
    match groups.find_where(group => group.id == id) {
      some(at) => groups[at].stations.push(station)
      none => groups.push(Group { id, stations: [station] })
    }
  }

  groups
}

fn Groups.place(self, station: Size) -> edit Place {
  @places[station] else panic("a member has a place")
}

fn Groups.members(self, id: GroupId) -> List<Size> {
  claim every station: Size { result.has(station) == (group_of(@places, station) == id) }

  @stations_where(station => @places[station]?.group == id)
}

fn Groups.is_shown(self, station: Size) -> Bool { @places[station]?.is_waiting == false }

fn Groups.is_waiting(self, station: Size) -> Bool { @places[station]?.is_waiting == true }

fn Groups.shown_groups(self) -> List<Group> { @gather(station => @is_shown(station)) }

fn Groups.shown_members(self, id: GroupId) -> List<Size> {
  claim every station: Size { result.has(station) == (shown_in(@places, station) == id) }

  @members(id).filter(member => @is_shown(member))
}

// Those that are shown, and not by a guess.
fn Groups.known_members(self, id: GroupId) -> List<Size> {
  @shown_members(id).filter(member => @sides.is_certain(member))
}

fn Groups.stations_where(self, is_wanted: fn(Size) -> Bool) -> List<Size> {
  List.filled_by<Size>(@places.size, station => station).filter(is_wanted)
}

fn Groups.is_in_sight(self, id: GroupId) -> Bool { not @shown_members(id).is_empty() }

fn Groups.forget_lost(edit self, sights: [Sight]) -> List<Change> {
  proved require sights.size == @places.size
  claim @continues(old self) and @has_forgotten(sights)
  claim identical(@sides, old @sides)
  claim every offsets: Offsets, was_misled: Bool {
    if is_calm(old @places, offsets, was_misled) { is_calm(@places, offsets, was_misled) }
  }

  claim if old @is_whole { @is_whole }
  claim every change in result { change is :out_of_sight(_) }

  var changes = List<Change>()
  for station, sight in sights {
    if not sight.is_lost() { continue }
    @balance.restart(station)
    Place { group, is_waiting, .. } = @places[station].take() else continue
    if not is_waiting and not @is_in_sight(group) { changes.push(:out_of_sight(group)) }
  }

  changes
}
