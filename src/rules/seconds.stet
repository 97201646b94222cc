// What holds of a trend at every instant, and across a gap.
part of trend

// The second that was due comes with its last instant, and then the one after it is due.
pub spec fn Trend.has_added(self, was: Trend, status: Status, ended: Second?) -> Bool {
  @rate == was.rate
    and @next == was.next + 1
    and if @next == was.first + @rate {
      ended is some(second)
        and second.sums_up(was.first, was.instants + [some(status)])
        and @first == @next
    } else {
      ended is none
        and @first == was.first
        and (was.next < @first or @instants == was.instants + [some(status)])
    }
}

// The only seconds that are passed over have no instant outside a gap.
pub spec fn Trend.has_skipped(self, was: Trend, next: Instant, ended: Second?) -> Bool {
  @rate == was.rate
    and @next == next
    and if next < was.first + @rate {
      ended is none and @first == was.first and is_padded(@instants, was.instants)
    } else {
      was.first + @rate <= @first <= next and are_in_gaps(@instants) and match ended {
        none => are_in_gaps(was.instants)
        some(second) => any whole: List<Status?> {
          whole.size == @rate
            and is_padded(whole, was.instants)
            and second.sums_up(was.first, whole)
        }
      }
    }
}

spec fn are_in_gaps(instants: [Status?]) -> Bool {
  every instant in instants { instant is none }
}

// It has the same instants, and then just those of a gap.
spec fn is_padded(instants: [Status?], were: [Status?]) -> Bool {
  instants.size >= were.size and every at, instant in instants {
    if at < were.size { instant == were[at] } else { instant is none }
  }
}

// Only the instants at which the corridor has numbers count toward the averages.
spec fn Second.sums_up(self, first: Int, instants: [Status?]) -> Bool {
  @first == first
    and @last == first + instants.size - 1
    and not are_in_gaps(instants)
    and instants.last() is some(final)
    and @state == (final?.state else :unseen)
    and (if final is some(status) { @is_in_alarm == status.is_in_alarm })
    and any sightings: List<Sighting> {
      are_sightings(sightings, instants) and @seen == sightings.size and match @average {
        none => @seen == 0
        some(shown) => @seen > 0 and shown.is_of(sightings)
      }
    }
}

// They're all of the instants that have numbers, in order. Without a gap or a lost end, they're one
// stretch.
spec fn are_sightings(sightings: [Sighting], instants: [Status?]) -> Bool {
  sightings.map(each => each.lead) == instants.filter_map(instant => instant?.lead)
    and if is_unbroken(instants) { is_one_stretch(sightings) }
}

spec fn is_unbroken(instants: [Status?]) -> Bool {
  every instant in instants { instant is some(status) and not status.has_lost_end }
}

spec fn is_one_stretch(sightings: [Sighting]) -> Bool {
  every each in sightings { each.stretch == 0 }
}

spec fn Average.is_of(self, sightings: [Sighting]) -> Bool {
  is_rounded(@slip, sightings.sum(each => each.lead.slip), sightings.size)
    and if is_one_stretch(sightings) { follows_wraps(@angle, sightings) }
}

// It's the nearest whole number to the quotient, and the one further from zero if two are as near.
spec fn is_rounded(shown: Int, total: Int, count: Int) -> Bool {
  error = 2 * (shown * count - total)
  if total >= 0 { -count < error <= count } else { -count <= error < count }
}

// It's the average of the unwrapped angles, in the turns of the last sighting, give or take whole
// turns.
spec fn follows_wraps(shown: Int, sightings: [Sighting]) -> Bool {
  final = sightings.last() else return false
  offset = final.lead.angle - final.lead.unwrapped
  total = sightings.sum(each => each.lead.unwrapped + offset)
  any turns: Int {
    turns % angle.turn == 0 and is_near(shown + turns, total, sightings.size)
  }
}

spec fn is_near(shown: Int, total: Int, count: Int) -> Bool {
  2 * (shown * count - total).abs() <= count
}
