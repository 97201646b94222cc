// Terms for claims about a window, and what they say of the history that it was recorded from.
part of window

// They met at two instants that are a second or more apart, and all of their differences are within
// the ordinary pace for that time.
pub spec fn Window.holds_steady(self, station: Int, other: Int) -> Bool {
  opaque

  any first in @start..@end() {
    any last in first + @timeline.rate..@end() {
      @difference(station, other, first) is not none
        and @difference(station, other, last) is not none
        and @stays_within(station, other, last - first)
    }
  }
}

pub spec fn Window.stays_within(self, station: Int, other: Int, instants: Int) -> Bool {
  every one in @start..@end() {
    every another in @start..@end() {
      if @difference(station, other, one) is some(from)
          and @difference(station, other, another) is some(to) {
        is_ordinary(to - from, instants, @timeline.rate)
      }
    }
  }
}

// The same, of just their meetings outside known glitches.
pub spec fn Window.holds_steady_but_for_glitches(self, station: Size, other: Size) -> Bool {
  opaque

  any first in @start..@end() {
    any last in first + @timeline.rate..@end() {
      @have_met(station, other, first)
        and @have_met(station, other, last)
        and @meetings_stay_within(station, other, last - first)
    }
  }
}

spec fn Window.meetings_stay_within(self, station: Size, other: Size, instants: Int) -> Bool {
  every one in @start..@end() {
    every another in @start..@end() {
      if @have_met(station, other, one)
          and @have_met(station, other, another)
          and @difference(station, other, one) is some(from)
          and @difference(station, other, another) is some(to) {
        is_ordinary(to - from, instants, @timeline.rate)
      }
    }
  }
}

// Between some two of their meetings, they stayed within the ordinary pace.
pub spec fn Window.kept_pace(self, station: Int, other: Int) -> Bool {
  opaque

  any first in @start..@end() {
    any last in first + 1..@end() {
      @difference(station, other, first) is some(from)
        and @difference(station, other, last) is some(to)
        and is_ordinary(to - from, last - first, @timeline.rate)
    }
  }
}

pub proof fn steadiness_keeps_pace(window: Window, station: Int, other: Int) {
  require window.holds_steady(station, other)
  claim window.kept_pace(station, other) and window.kept_pace(other, station)
}

// It holds just the angles that were seen, and none from before a station was lost.
pub spec fn Window.is_from(self, history: History) -> Bool {
  opaque

  0 <= @start and @end() <= history.size and every station: Int {
    every at in @start..@end() {
      @angle(station, at) == followed(history, station, at, @end())
    }
  }
}

pub proof fn steadiness_was_seen(window: Window, history: History) {
  spec (end, rate) = (window.end(), window.timeline.rate)

  require window.is_from(history)

  claim every station: Int, other: Int {
    if window.holds_steady(station, other) { kept_pace(history, station, other, end, rate) }
  }

  claim every station: Int, other: Int {
    if window.holds_steady(station, other) and window.start == end - 2 * rate {
      held_steady(history, station, other, end, rate)
    }
  }

  claim every station: Int, other: Int {
    if window.kept_pace(station, other) and window.start == end - 2 * rate {
      kept_pace_lately(history, station, other, end, rate)
    }
  }
}

// Every difference is just what the offsets say, but for the wild ones at one instant.
pub spec fn Window.is_calm(self, offsets: Offsets, wild_at: Int) -> Bool {
  opaque

  every station: Size, other: Size {
    every at in @start..@end() {
      if @difference(station, other, at) is some(met) {
        is_excused(met - between(offsets, station, other), at == wild_at)
      }
    }
  }
}

pub proof fn calm_was_seen(window: Window, history: History, truth: Truth) {
  spec last = window.end() - 1

  require window.is_from(history), is_in_step(history, truth)

  claim if last >= 0 { window.is_calm(truth.offsets[last], truth.wild_at) }

  prove every station: Size {
    every at in window.start..window.end() {
      if window.angle(station, at) is not none {
        truth.offsets[at].get(station) == truth.offsets[last].get(station)
      }
    }
  } by {
    offsets_last(history, truth, station, at, last)
  }
}

proof fn smaller_moves_are_ordinary(range: Int, instants: Int, rate: Int) {
  require range >= 0, instants > 0, rate > 0
  claim if range * rate / instants <= ordinary_pace {
    every move in -range..=range { is_ordinary(move, instants, rate) }
  }
}
