// The terms that all of the proofs about groups share. Each of the other parts of groups in this
// folder begins with a function that runs a new Groups through any history of sights, and claims a
// rule of it. The server never calls those.
part of groups

// All of a run's changes, and the groups at its last instant.
pub data Run { changes: List<Change> = [], shown: List<Group> = [] }

spec fn group_of(places: [Place?], station: Int) -> GroupId? {
  if 0 <= station < places.size and places[station] is some(place) { place.group } else { none }
}

spec fn shown_in(places: [Place?], station: Int) -> GroupId? {
  if 0 <= station < places.size and places[station] is some(place) and not place.is_waiting {
    place.group
  } else {
    none
  }
}

// All that it goes by was seen in this history. A station that was lost since the last judgment has
// no place, and its balance will start again.
spec fn Groups.is_from(self, history: History) -> Bool {
  opaque

  @recording.timeline == @timeline
    and @window.timeline == @timeline
    and @balance.timeline == @timeline
    and @recording.is_from(history)
    and @window.is_from(history)
    and @window.end() == @recording.start
    and @balance.is_from(history, @recording.start)
    and every station: Int {
      is_unbroken(history, station, @recording.start, @recording.end()) or @is_forgotten(station)
    }
}

// Each window is judged when it holds just two seconds.
spec fn Groups.is_on_time(self) -> Bool {
  length = 2 * @recording.timeline.rate
  @recording.end() - @recording.start < length
    and (@window.end() == @window.start or @window.end() - @window.start == length)
}

spec fn Groups.has_recorded(self, was: Groups, sights: [Sight]) -> Bool {
  @recording.end() == was.recording.end() + 1 and every history: History {
    if was.is_from(history) and history.get(was.recording.end()) == sights { @is_from(history) }
  }
}

spec fn Groups.is_forgotten(self, station: Int) -> Bool {
  @balance.restarts(station) and not @has_place(station)
}

spec fn Groups.has_forgotten(self, sights: [Sight]) -> Bool {
  every station: Int {
    if is_lost(sights, station) { @is_forgotten(station) }
  }
}

// Nothing new has been recorded, and no station has been given a place.
spec fn Groups.continues(self, was: Groups) -> Bool {
  @timeline == was.timeline
    and @corridors == was.corridors
    and identical(@recording, was.recording)
    and identical(@window, was.window)
    and @balance.continues(was.balance)
    and @mixes_no_islands(was)
    and @places.size == was.places.size
    and every station: Int {
      if @has_place(station) { was.has_place(station) }
    }
}

// What has to be true of each step in placing stations, however it chooses.
spec fn Groups.keeps_rules(self, was: Groups) -> Bool {
  opaque

  identical(self, Groups { ..was, places: @places, sides: @sides, last_id: @last_id })
    and @last_id >= was.last_id
    and @adds_no_slip(was)
    and @mixes_no_islands(was)
    and @places.size == was.places.size
    and every station in 0..@places.size {
      if @places[station] is not none {
        was.places[station] is not none or @window.has_seen(station)
      }
    }
}

proof fn rules_carry_over(first: Groups, second: Groups, third: Groups) {
  require second.keeps_rules(first), third.keeps_rules(second)

  about second.keeps_rules(first), third.keeps_rules(second)
  claim third.keeps_rules(first)
}
