// Remembers which side of a split each station is on, however long it's out of sight.
//
// A side has the id of its group. While the grid is whole, there's only one id here.
import ./groups { GroupId }

// What's remembered of one station.
data Standing {
  // The groups that it may be in or waiting on, beginning with the last that it certainly was. A
  // new station has none. One that wasn't seen when its group split has both, and is in doubt.
  possible: List<GroupId> = [],

  // Its known side, while it waits on another. It hasn't left for good until it's shown there.
  left: GroupId? = none,

  // It was put with another group only so that it can split off, or beside a station that was. That
  // lasts until it's shown.
  is_adrift: Bool = false,
}

pub type Sides { standings: List<Standing> }

pub fn Sides.new(station_count: Size) -> Sides {
  Sides { standings: List.filled(station_count, Standing {}) }
}

pub spec fn Sides.are_all(self, id: GroupId) -> Bool {
  every standing in @standings {
    standing.left is none and every each in standing.possible { each == id }
  }
}

pub spec fn Sides.are_issued(self, last_id: GroupId) -> Bool {
  every standing in @standings {
    (standing.left is not some(left) or left <= last_id)
      and every id in standing.possible { id <= last_id }
  }
}

// The sides of the splits that haven't rejoined.
pub fn Sides.open(self) -> List<GroupId> {
  claim every id in result {
    any standing in @standings { standing.possible.has(id) }
  }

  claim every id: GroupId {
    if @are_all(id) { result.is_empty() }
  }

  var ids = Set<GroupId>()
  for standing in @standings { ids.extend(standing.possible) }

  if ids.size > 1 { ids.keys() } else { [] }
}

// The side that a station is on, though it may be waiting on another. Returns none if it's new or
// in doubt.
pub fn Sides.known(self, station: Size) -> GroupId? {
  if @standings[station].left is some(id) { return id }
  if @possible(station) is [id] { id } else { none }
}

pub fn Sides.possible(self, station: Size) -> [GroupId] { @standings[station].possible }

pub fn Sides.is_new(self, station: Size) -> Bool { @possible(station).is_empty() }

// If not, any place that the station has is a guess.
pub fn Sides.is_certain(self, station: Size) -> Bool { @possible(station).size == 1 }

pub fn Sides.set_adrift(edit self, station: Size) { @standings[station].is_adrift = true }

// Call this when a station is shown.
pub fn Sides.settle(edit self, station: Size) {
  @standings[station].is_adrift = false
  @standings[station].left = none
}

// A station that loses its place while it's adrift counts as new, so that it neither brings back a
// side that it slipped against, nor is guessed to be one. Any other has the side that it left.
pub fn Sides.forget_waits(edit self, unplaced: [Size]) {
  for station in unplaced {
    edit standing = @standings[station]
    if standing.left.take() is some(id) { standing.possible = [id] }
    if standing.is_adrift { standing.possible.clear() }
  }
}

// A whole grid that comes back into sight is still one grid, though it has a new id.
pub fn Sides.found(edit self, station: Size, id: GroupId) {
  if @open().is_empty() {
    for edit standing in @standings { standing.possible = standing.possible.map(_ => id) }
  }

  @standings[station] = Standing { possible: [id] }
}

pub fn Sides.put_beside(edit self, station: Size, other: Size, or_in: [GroupId]) {
  claim every last_id: GroupId {
    if (old self).are_issued(last_id) and or_in.all(id => id <= last_id) { @are_issued(last_id) }
  }

  claim every id: GroupId {
    if (old self).are_all(id) and or_in.is_empty() { @are_all(id) }
  }

  known = @known(station)
  @standings[station] = Standing {
    possible: @possible(other),
    left: if @possible(other).any(id => id != known) { known } else { none },
    is_adrift: @standings[station].is_adrift or @standings[other].is_adrift,
  }

  for id in or_in { @standings[station].possible.push_unique(id) }
}

// `leavers` are those of the `seen` members of group `id` that have split off as `new_id`.
pub fn Sides.divide(edit self, id: GroupId, new_id: GroupId, seen: [Size], leavers: [Size]) {
  // If they were all there by a guess, it may not be that side which has split.
  is_that_side = seen.any(station => @is_certain(station))
  for station, edit standing in @standings {
    if leavers.has(station) {
      standing.possible = [new_id]
    } else if is_that_side and standing.possible.has(id) and not seen.has(station) {
      standing.possible.push(new_id)
    }

    // Those that had left it missed its split.
    if standing.left == id { standing.left = none }
  }
}

pub fn Sides.merge(edit self, id: GroupId, into: GroupId) {
  for edit standing in @standings {
    if standing.left == id { standing.left = into }
    edit ids = standing.possible
    at = ids.find(id) else continue
    if ids.has(into) { ids.remove(at) } else { ids[at] = into }
  }
}
