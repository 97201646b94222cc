// How long pairs of stations have been too far apart.
import ./track { Sight }

// Two members of one group that have slipped too far against each other.
pub data Rift { behind: Size, ahead: Size }

// For each rift, at how many meetings in a row it was seen.
pub type Strain { meetings: Map<Rift, Size> = Map() }

pub fn Strain.new() -> Strain {
  claim result.is_within(0)

  Strain {}
}

pub spec fn Strain.is_within(self, most: Int) -> Bool {
  every rift: Rift { @length(rift) <= most }
}

pub fn Strain.length(self, rift: Rift) -> Size { @meetings.get(rift) else 0 }

// Call this at every instant, with the rifts that it shows.
pub fn Strain.count(edit self, rifts: [Rift], sights: [Sight]) {
  claim if (old self).is_within(0) { @is_within(Int(not rifts.is_empty())) }

  var meetings = Map<Rift, Size>(), returned = Set<Size>()
  for rift in rifts { meetings[rift] = @length(rift) + 1 }
  for rift, _ in @meetings {
    ends = [rift.behind, rift.ahead]
    if ends.all(end => sights[end] is :seen(_)) and not meetings.has(rift) { returned.extend(ends) }
  }

  // A rift outlasts a lost frame, unless one of its ends was seen to come back to a third station.
  for rift, length in @meetings {
    ends = [rift.behind, rift.ahead]
    is_over = ends.any(end => sights[end] is :lost or returned.has(end))
    if not is_over and ends.any(end => sights[end] is :missed) { meetings[rift] = length }
  }

  @meetings = meetings
}
