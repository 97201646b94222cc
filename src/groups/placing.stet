// Finds a place for the stations that have none, at each judgment.
//
// A newcomer is a station that's new, is back from being lost, or missed its group's split. It
// either brings its own side back into sight, or waits beside a member of some group. A station
// that's waiting is shown once it keeps pace with a group.
part of groups

fn Groups.place_stations(edit self, were_in_sight: [GroupId]) -> List<Change> {
  claim every change in result { change is :out_of_sight(_) }
  claim @keeps_rules(old self)

  @forget_waits()

  // A whole grid has no side to come back, so the stations that were waiting on it start afresh.
  if were_in_sight.is_empty() and @sides.open().is_empty() {
    for edit place in @places { place = none }
  }

  @drop_guesses()
  @bring_back_islands()
  @place_newcomers()
  for station in 0..@places.size {
    if @is_waiting(station) { @review_waiting(station) }
    if @is_waiting(station) { @drop_if_unjudged(station) }
  }

  @take_in_stranded()
  were_in_sight.filter(id => not @is_in_sight(id)).map(id => Change.out_of_sight(id))
}

// The stations that have no place, and have been watched for long enough to be given one.
fn Groups.newcomers(self) -> List<Size> {
  claim every station in result { @window.has_seen(station) }

  @stations_where(station => @places[station] is none and @window.has_watched(station))
}

fn Groups.forget_waits(edit self) {
  claim @keeps_rules(old self)

  @sides.forget_waits(@stations_where(station => @places[station] is none))
}

// The place of a station in doubt is a guess, which lasts until there's more to go by. That's when
// it holds steady against a station whose side is known, or one of those brings a side back.
fn Groups.drop_guesses(edit self) {
  claim @keeps_rules(old self)

  is_side_back =
    @newcomers().any(station => @sides.known(station) is some(id) and @known_members(id).is_empty())
  certain = @stations_where(station => @sides.is_certain(station))
  for station in @stations_where(station => not @sides.is_certain(station)) {
    // One that's waiting on a side that's out of sight mustn't be guessed to be that side.
    if not @is_in_sight(@places[station]?.group else continue) { continue }
    if is_side_back or certain.any(other => @window.is_steady(station, other)) {
      @places[station] = none
    }
  }

  @forget_waits()
}

// A side of a split that's out of sight comes back as itself, and then only rejoins as any does.
fn Groups.bring_back_islands(edit self) {
  claim @keeps_rules(old self)

  newcomers = @newcomers()
  for id in @sides.open() {
    if @is_in_sight(id) { continue }
    returning = newcomers.filter(station => @sides.known(station) == id)

    // If only some of them were reconnected, those are left to be placed as newcomers. Otherwise
    // one of them might speak for the group, and have it rejoin while the others slip.
    outsiders = @stations_where(station => {
      @sides.known(station) is some(side) and side != id and not @is_waiting(station)
    })

    slipping =
      returning.filter(station => not outsiders.any(other => @window.is_steady(station, other)))
    steady = returning.filter(station => not slipping.has(station))
    is_all_back = slipping.is_empty()
      or returning.any(station => @is_steady_across_wide_corridor(station, outsiders))
    for station in if is_all_back { steady + slipping } else { slipping } { @place_in(id, station) }
  }
}

// Leaves the station without a place if it has no partner among the members.
fn Groups.place_in(edit self, id: GroupId, station: Size) {
  proved require @window.has_seen(station)
  proved require not @is_whole and id <= @last_id
  claim @keeps_rules(old self)

  members = @members(id)
  match members.first_where(member => @window.is_steady(station, member)) else members.first() {
    some(member) => @place_beside(station, @partner(station, member) else return)
    none => @places[station] = Place { group: id, anchor: 0, is_waiting: true }
  }

  // The first station to bring a side back has nobody to keep pace with.
  if not @is_in_sight(id) { @show(station) }
}

// The member whose drift a station takes. That's only a `closest` that it slips against if it's
// known to turn with none of the others. Otherwise two stations that turn together, but were last
// seen at different instants, could get drifts that are far apart.
fn Groups.partner(self, station: Size, closest: Size) -> Size? {
  if @window.is_steady(station, closest) { return closest }
  members = @members(@place(closest).group)
  if members.all(member => @window.can_compare(station, member)) { return closest }
  @companion(station, members)
}

// One of the members that the station was seen to stay with, however briefly.
fn Groups.companion(self, station: Size, members: [Size]) -> Size? {
  members.first_where(member => {
    (@balance.has_moved(station, member) == false or @window.is_steady(station, member))
      and @window.usual_difference(station, member) is not none
  })
}

fn Groups.place_newcomers(edit self) {
  claim @keeps_rules(old self)

  open_sides = @sides.open()

  // The more that's known of a station's side, the sooner it's placed.
  newcomers =
    @newcomers().sorted_by(station => (@sides.is_new(station), @sides.possible(station).size))
  for station in newcomers { @place_newcomer(station, open_sides) }
}

// A newcomer joins the station that it has kept closest pace with, on its own side if it's still
// there. Only the very first founds a group, so there's no way to a second one but a split.
fn Groups.place_newcomer(edit self, station: Size, open_sides: [GroupId]) {
  proved require @window.has_seen(station)
  proved require open_sides.is_empty() or not @is_whole
  proved require every id in open_sides { id <= @last_id }
  claim @keeps_rules(old self)

  is_new = @sides.is_new(station)
  far = @groups_across_standoffs(station)
  closest = @closest_host(
    station,
    member => (is_new or @sides.is_certain(member)) and not far.has(@place(member).group),
  )

  // To be closest means little if the station is slipping, and its own side may be unseen.
  is_steady = closest is some(other) and @window.is_steady(station, other)
  possible = if is_steady or open_sides.is_empty() {
    []
  } else if is_new {
    open_sides
  } else {
    @sides.possible(station)
  }

  unseen = possible.filter(id => not @can_compare_with_side(station, id))
  if not is_new and not unseen.is_empty() {
    if (@sides.known(station) else @guess_side(station, unseen)) is some(id) {
      @place_in(id, station)
    }
  } else if closest is some(other) {
    @place_beside(station, @partner(station, other) else return)
    @sides.put_beside(station, other, or_in: unseen)
  } else if @places.all(place => place is none) {
    @found_group(station)
  }
}

fn Groups.found_group(edit self, station: Size) {
  proved require @window.has_seen(station)
  proved require @places.all(place => place is none)
  claim @keeps_rules(old self)

  @last_id += 1
  @places[station] = Place { group: @last_id, anchor: 0, is_waiting: false }
  @sides.found(station, @last_id)
}

// A guess never puts a station in a group that it may be slipping against.
fn Groups.guess_side(self, station: Size, unseen: [GroupId]) -> GroupId? {
  fitting = @fitting_groups(station).map(group => group.id)
  unseen.first_where(id => fitting.has(id))
    else unseen.first_where(id => not @is_in_sight(id))
    else fitting.first()
}

// The closest member, or the closest on the station's own side if it's kept from that one's group.
fn Groups.closest_host(self, station: Size, is_wanted: fn(Size) -> Bool) -> Size? {
  closest = try @closest_member(station, is_wanted)
  if not @is_kept_from(station, closest) { return closest }
  side = @sides.known(station)
  @closest_member(station, member => is_wanted(member) and @place(member).group == side)
}

fn Groups.closest_member(self, station: Size, is_wanted: fn(Size) -> Bool) -> Size? {
  claim if result is some(other) { is_wanted(other) }

  var best: Size? = none, best_pace: Int? = none
  for other, place in @places {
    if place is none or not is_wanted(other) { continue }
    comparison = @window.compare(station, other, max_pace: best_pace) else continue
    if best_pace is not some(pace) or comparison.pace < pace {
      best = other
      best_pace = comparison.pace
    }
  }

  best
}

// A station is kept from a `rival` in another group if it holds steady against its known side, or
// if the rival does, since then only chance decides which it seems closer to. It's also kept from
// the rival until one of them can be compared with that side.
fn Groups.is_kept_from(self, station: Size, rival: Size) -> Bool {
  side = @sides.known(station) else return false
  if side == @place(rival).group { return false }
  members = @known_members(side)
  if members.is_empty() { return false }
  both = [station, rival]
  both.any(each => members.any(member => @window.is_nearly_steady(each, member, :any_glitch)))
    or not both.any(each => @can_compare_with_side(each, side))
}

fn Groups.can_compare_with_side(self, station: Size, id: GroupId) -> Bool {
  @known_members(id).any(member => @window.can_compare(station, member))
}

// Gives a station the group and the drift of a member. It waits there until it's reviewed.
fn Groups.place_beside(edit self, station: Size, member: Size) {
  claim group_of(@places, station) == group_of(old @places, member) and @has_place(station)
  claim every other: Int {
    shown_in(@places, other) == if other == station { none } else { shown_in(old @places, other) }
  }

  claim @keeps_rules(old self)

  Place { group, anchor, .. } = @place(member)
  difference = @window.usual_difference(station, member) else panic("they were seen together")
  @places[station] = Place { group, anchor: anchor + difference, is_waiting: true }
}

// Shows a station in the group that it's waiting on, or else in another, if it keeps pace with it.
fn Groups.review_waiting(edit self, station: Size) {
  proved require shown_in(@places, station) is none
  claim @keeps_rules(old self)

  fitting = @fitting_groups(station)
  if not fitting.any(group => group.id == @place(station).group) {
    members = Set.of(fitting.flat_map(group => group.stations))
    far = @groups_across_standoffs(station)
    other = @closest_member(
      station,
      member => members.has(member) and not far.has(@place(member).group),
    ) else return

    // As for a newcomer, to be closest means little while the station's own side may be unseen.
    is_side_unseen = @sides.possible(station).any(id => not @can_compare_with_side(station, id))
    if is_side_unseen and not @window.is_steady(station, other) { return }
    prove any member: Size {
      shown_in(@places, member) is some(id)
        and shown_in(@places, other) == id
        and @links(station, member)
    }

    @place_beside(station, other)
    @sides.put_beside(station, other, or_in: [])
  }

  @show(station)
}

fn Groups.fitting_groups(self, station: Size) -> List<Group> {
  claim every group in result {
    any member in group.stations { @links(station, member) }
  }

  claim every group in result {
    every member in group.stations { shown_in(@places, member) == group.id }
  }

  @shown_groups().filter(group => {
    @keeps_pace(station, group.stations) and not @is_kept_from(station, group.stations[0])
  })
}

// Whether a station is seen not to be slipping against a group's shown members. On balance it has
// to stay with most of them, since any one may happen to have swung the way that it's slipping.
fn Groups.keeps_pace(self, station: Size, shown: [Size]) -> Bool {
  claim if result {
    any member in shown { @links(station, member) }
  }

  verdicts = shown.filter_map(member => @balance.has_moved(station, member))
  2 * verdicts.count(has_moved => has_moved) < verdicts.size
    or shown.any(member => @window.is_steady(station, member))
}

fn Groups.show(edit self, station: Size) {
  proved require @may_show(station)
  claim @keeps_rules(old self) and @continues(old self)

  @place(station).is_waiting = false
  @sides.settle(station)
}

// A station that couldn't be judged against its group is a newcomer again. It hasn't been seen to
// slip, so it may still bring its side back if that goes out of sight.
fn Groups.drop_if_unjudged(edit self, station: Size) {
  claim @keeps_rules(old self)

  shown = @shown_members(@place(station).group)
  if not shown.is_empty() and shown.all(member => @balance.has_moved(station, member) is none) {
    @places[station] = none
  }
}

// A station that slips against every group that's shown, and waits on none of them, could never
// split off. So it begins to wait on one.
fn Groups.take_in_stranded(edit self) {
  claim @keeps_rules(old self)

  shown = @shown_groups()
  for station in 0..@places.size {
    if shown.any(group => group.id == @places[station]?.group) { continue }
    if @window.has_watched(station) and shown.all(group => @is_slipping(station, group.stations)) {
      @wait_on_closest(station)
    }
  }
}

fn Groups.is_slipping(self, station: Size, shown: [Size]) -> Bool {
  shown.any(member => @window.can_compare(station, member)) and not @keeps_pace(station, shown)
}

fn Groups.wait_on_closest(edit self, station: Size) {
  claim @keeps_rules(old self)

  closest = @closest_host(station, member => @is_shown(member)) else return

  // It begins with no slip, unless others of its island are waiting there already.
  id = @place(closest).group
  member = @companion(station, @members(id)) else @partner(station, closest) else return
  @place_beside(station, member)
  if @sides.known(station) != id { @sides.set_adrift(station) }
  @sides.put_beside(station, closest, or_in: [])
}
