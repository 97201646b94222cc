// What the proofs in this folder share. Each of the other files begins with a function that runs a
// new Groups through any history of sights, and claims a rule of it. The server never calls those.
part of groups

// All of a run's changes, and the groups at its last instant.
pub data Run { changes: List<Change> = [], shown: List<Group> = [] }

spec fn group_of(places: [Place?], station: Int) -> GroupId? {
  if 0 <= station < places.size and places[station] is some(place) { place.group } else { none }
}

spec fn shown_in(places: [Place?], station: Int) -> GroupId? {
  if 0 <= station < places.size and places[station] is some(place) and not place.is_waiting {
    place.group
  } else {
    none
  }
}

spec fn are_followed(places: [Place?], sights: [Sight]) -> Bool {
  every station in 0..places.size {
    if is_lost(sights, station) { places[station] is none }
  }
}

// What has to be true of each step in placing stations, however it chooses.
spec fn Groups.keeps_rules(self, was: Groups) -> Bool {
  opaque

  identical(self, Groups { ..was, places: @places, sides: @sides, last_id: @last_id })
    and @places.size == was.places.size
    and every station in 0..@places.size {
      if @places[station] is not none {
        was.places[station] is not none or @window.has_seen(station)
      }
    }
}

proof fn rules_carry_over(first: Groups, second: Groups, third: Groups) {
  require second.keeps_rules(first), third.keeps_rules(second)

  about second.keeps_rules(first), third.keeps_rules(second)
  claim third.keeps_rules(first)
}
