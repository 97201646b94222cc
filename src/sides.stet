// Remembers which side of a split each station is on, however long it's out of sight.
import ./groups { GroupId }

// For each station, the groups that it may be in, beginning with the one that it was last known to
// be in. A new station has none. One that wasn't seen when its group split has both sides, and is
// in doubt. While the grid is whole, there's only one id here.
//
// A station is adrift from when it's put with another group only so that it can split off, until
// it's shown. So is one that's put beside it.
//
// A station that's put with another group hasn't left its known side for good until it's shown, so
// `left` has that side until then.
pub type Sides { possible: List<List<GroupId>>, is_adrift: List<Bool>, left: List<GroupId?> }

pub fn Sides.new(station_count: Size) -> Sides {
  Sides {
    possible: List.filled(station_count, List<GroupId>()),
    is_adrift: List.filled(station_count, false),
    left: List.filled<GroupId?>(station_count, none),
  }
}

pub spec fn Sides.are_all(self, id: GroupId) -> Bool {
  (every ids in @possible {
    every each in ids { each == id }
  }) and every side in @left { side is none }
}

pub spec fn Sides.are_issued(self, last_id: GroupId) -> Bool {
  (every ids in @possible {
    every id in ids { id <= last_id }
  }) and every side in @left { side is not some(id) or id <= last_id }
}

// The sides of the splits that haven't rejoined.
pub fn Sides.open(self) -> List<GroupId> {
  claim every id in result {
    any ids in @possible { ids.has(id) }
  }

  claim every id: GroupId {
    if @are_all(id) { result.is_empty() }
  }

  var ids = Set<GroupId>()
  for possible in @possible { ids.extend(possible) }

  if ids.size > 1 { ids.keys() } else { [] }
}

pub fn Sides.of(self, station: Size) -> [GroupId] { @possible[station] }

pub fn Sides.is_new(self, station: Size) -> Bool { @possible[station].is_empty() }

// Returns none if the station is new or in doubt.
pub fn Sides.known(self, station: Size) -> GroupId? {
  if @possible[station] is [id] { id } else { none }
}

// The station's known side, from before it began to wait on any other.
pub fn Sides.home(self, station: Size) -> GroupId? { @left[station] else @known(station) }

pub fn Sides.set_adrift(edit self, station: Size) { @is_adrift[station] = true }

// Call this when a station is shown.
pub fn Sides.settle(edit self, station: Size) {
  @is_adrift[station] = false
  @left[station] = none
}

// A station that loses its place while it's adrift counts as new, so that it neither brings back a
// side that it slipped against, nor is guessed to be one. Any other has the side that it left.
pub fn Sides.forget_waits(edit self, unplaced: [Size]) {
  for station in unplaced {
    if @left[station].take() is some(id) { @possible[station] = [id] }
    if @is_adrift[station] { @possible[station].clear() }
  }
}

// A whole grid that comes back into sight is still one grid, though it has a new id.
pub fn Sides.found(edit self, station: Size, id: GroupId) {
  if @open().is_empty() { @possible = @possible.map(ids => ids.map(_ => id)) }
  @possible[station] = [id]
  @settle(station)
}

pub fn Sides.put_beside(edit self, station: Size, other: Size, or_in: [GroupId]) {
  claim every last_id: GroupId {
    if (old self).are_issued(last_id) and or_in.all(id => id <= last_id) { @are_issued(last_id) }
  }

  claim every id: GroupId {
    if (old self).are_all(id) and or_in.is_empty() { @are_all(id) }
  }

  home = @home(station)
  @left[station] = if @of(other).any(id => id != home) { home } else { none }
  @is_adrift[station] = @is_adrift[station] or @is_adrift[other]
  @possible[station] = @possible[other]
  for id in or_in { @possible[station].push_unique(id) }
}

// `leavers` are those of the `seen` members of group `id` that have split off as `new_id`.
pub fn Sides.divide(edit self, id: GroupId, new_id: GroupId, seen: [Size], leavers: [Size]) {
  // If they were all there by a guess, it may not be that side which has split.
  is_known = seen.any(station => @known(station) is not none)
  for station, edit ids in @possible {
    if leavers.has(station) {
      ids = [new_id]
    } else if is_known and ids.has(id) and not seen.has(station) {
      ids.push(new_id)
    }
  }

  // Those that had left it missed its split.
  @left = @left.map(side => if side == id { none } else { side })
}

pub fn Sides.merge(edit self, id: GroupId, into: GroupId) {
  for edit ids in @possible {
    at = ids.find(id) else continue
    if ids.has(into) { ids.remove(at) } else { ids[at] = into }
  }

  @left = @left.map(side => if side == id { into } else { side })
}
