// How long pairs of stations have been too far apart, and each station on its side of the tear.
import ./track { Sight }

// Two members of one group that have slipped too far against each other.
pub data Rift { behind: Size, ahead: Size }

// At how many of its group's tears in a row a station was on the same side.
data Streak { is_ahead: Bool, length: Size = 0 }

pub type Strain {
  meetings: Map<Rift, Size> = Map(),   // at how many in a row each rift was seen
  streaks: Map<Size, Streak> = Map(),  // by station
}

pub fn Strain.new() -> Strain {
  claim result.is_within(0)

  Strain {}
}

pub spec fn Strain.is_within(self, most: Int) -> Bool {
  every rift: Rift { @length(rift) <= most }
}

pub fn Strain.length(self, rift: Rift) -> Size { @meetings.get(rift) else 0 }

// Call this at every instant, with the rifts that it shows.
pub fn Strain.count(edit self, rifts: [Rift], sights: [Sight]) {
  claim if (old self).is_within(0) { @is_within(Int(not rifts.is_empty())) }

  var meetings = Map<Rift, Size>(), returned = Set<Size>()
  for rift in rifts { meetings[rift] = @length_less_glitch(rift, sights) + 1 }
  for rift, _ in @meetings {
    ends = [rift.behind, rift.ahead]
    if ends.all(end => sights[end] is :seen(_)) and not meetings.has(rift) { returned.extend(ends) }
  }

  // A rift outlasts a lost frame, unless one of its ends was seen to come back to a third station.
  for rift, _ in @meetings {
    ends = [rift.behind, rift.ahead]
    is_over = ends.any(end => sights[end].is_lost() or returned.has(end))
    if not is_over and ends.any(end => sights[end] is :missed) {
      meetings[rift] = @length_less_glitch(rift, sights)
    }
  }

  @meetings = meetings
}

// Meetings don't count if they turn out to have been in a glitch.
fn Strain.length_less_glitch(self, rift: Rift, sights: [Sight]) -> Size {
  glitch = max(sights[rift.behind].glitch(), sights[rift.ahead].glitch())
  max(@length(rift) - glitch, 0)
}

// Call this for each side of a tear. Returns the shortest streak among its stations.
pub fn Strain.note_side(edit self, stations: [Size], is_ahead: Bool) -> Int {
  claim every most: Int { @is_within(most) == (old self).is_within(most) }

  var shortest = Int.max_value()
  for station in stations {
    edit streak = @streaks.get_or_insert(station, Streak { is_ahead })
    if streak.is_ahead != is_ahead { streak = Streak { is_ahead } }
    streak.length += 1
    shortest = min(shortest, streak.length)
  }

  shortest
}
