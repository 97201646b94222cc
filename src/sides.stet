// Remembers which side of a split each station is on, however long it's out of sight.
import ./groups { GroupId }

// For each station, the group that it's in or was last in. While the grid is whole, they're all the
// same one.
pub type Sides { groups: List<GroupId?> }

pub fn Sides.new(station_count: Size) -> Sides {
  Sides { groups: List.filled<GroupId?>(station_count, none) }
}

// The sides of the splits that haven't rejoined.
pub fn Sides.open(self) -> List<GroupId> {
  ids = Set.of(@groups.filter_map(id => id)).keys()
  if ids.size > 1 { ids } else { [] }
}

pub fn Sides.of(self, station: Size) -> GroupId? { @groups[station] }

// A whole grid that comes back into sight is still one grid, though it has a new id.
pub fn Sides.found(edit self, station: Size, id: GroupId) {
  if @open().is_empty() { @groups = @groups.map(last => last.map(_ => id)) }
  @groups[station] = id
}

pub fn Sides.put_beside(edit self, station: Size, other: Size) { @groups[station] = @groups[other] }

// A station that wasn't `seen` could be on either side, so it has none.
pub fn Sides.divide(edit self, id: GroupId, new_id: GroupId, seen: [Size], leavers: [Size]) {
  for station, edit group in @groups {
    if group != id { continue }
    group = if leavers.has(station) { new_id } else if seen.has(station) { id } else { none }
  }
}

pub fn Sides.merge(edit self, id: GroupId, into: GroupId) {
  for edit group in @groups {
    if group == id { group = into }
  }
}
