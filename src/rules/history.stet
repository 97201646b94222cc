// Terms for claims about a whole run. A history has each instant's sights, from the first on.
import ../track { Sight, is_lost }

pub type History = List<List<Sight>>

// A station's angle at instant `at`, unless it was lost between then and `end`.
pub spec fn followed(history: History, station: Int, at: Int, end: Int) -> Int? {
  if 0 <= at < end <= history.size and is_unbroken(history, station, at, end) {
    history[at].get(station)?.sample()?.angle
  } else {
    none
  }
}

pub spec fn is_unbroken(history: History, station: Int, start: Int, end: Int) -> Bool {
  every at in start..end { 0 <= at < history.size and not is_lost(history[at], station) }
}

pub spec fn apart(history: History, station: Int, other: Int, at: Int, end: Int) -> Int? {
  (try followed(history, station, at, end)) - (try followed(history, other, at, end))
}

// Since both last came into sight, they were seen to stay within the ordinary pace between some two
// instants. If not, they've been slipping ever since, or haven't been seen together.
pub spec fn kept_pace(history: History, station: Int, other: Int, end: Int, rate: Int) -> Bool {
  opaque

  any first in 0..end {
    any last in first + 1..end {
      apart(history, station, other, first, end) is some(from)
        and apart(history, station, other, last, end) is some(to)
        and is_ordinary(to - from, last - first, rate)
    }
  }
}

// The same, but both instants are in the two seconds before `end`.
pub spec fn kept_pace_lately(
  history: History,
  station: Int,
  other: Int,
  end: Int,
  rate: Int,
) -> Bool {
  opaque

  any first in end - 2 * rate..end {
    any last in first + 1..end {
      apart(history, station, other, first, end) is some(from)
        and apart(history, station, other, last, end) is some(to)
        and is_ordinary(to - from, last - first, rate)
    }
  }
}

// In the two seconds before `end`, they were seen together at two instants a second or more apart,
// and all of their differences were within the ordinary pace for that time.
pub spec fn held_steady(history: History, station: Int, other: Int, end: Int, rate: Int) -> Bool {
  opaque

  start = end - 2 * rate
  any first in start..end {
    any last in first + rate..end {
      apart(history, station, other, first, end) is not none
        and apart(history, station, other, last, end) is not none
        and every one in start..end {
          every another in start..end {
            if apart(history, station, other, one, end) is some(from)
                and apart(history, station, other, another, end) is some(to) {
              is_ordinary(to - from, last - first, rate)
            }
          }
        }
    }
  }
}

// A move of at most 1.5° a second, to a thousandth of a degree.
pub spec fn is_ordinary(move: Int, instants: Int, rate: Int) -> Bool {
  opaque

  move.abs() * rate < 1_501 * instants
}

// Each station's angle against the rhythm that they all share.
pub type Offsets = List<Int>

pub spec fn between(offsets: Offsets, station: Int, other: Int) -> Int {
  (offsets.get(station) else 0) - (offsets.get(other) else 0)
}

// What really happened on a grid that stayed in step. It has the offsets for each instant, and for
// the one after the last.
pub data Truth { offsets: List<Offsets>, wild_at: Int }

// A station's offset only changes when it's lost.
pub spec fn is_in_step(history: History, truth: Truth) -> Bool {
  truth.offsets.size == history.size + 1 and every at in 0..history.size {
    are_at(history[at], truth.offsets[at], at == truth.wild_at) and every station: Int {
      is_lost(history[at], station)
        or truth.offsets[at + 1].get(station) == truth.offsets[at].get(station)
    }
  }
}

pub spec fn are_at(sights: [Sight], offsets: Offsets, may_be_wild: Bool) -> Bool {
  every station in 0..sights.size {
    every other in 0..sights.size {
      if sights[station] is :seen(own) and sights[other] is :seen(theirs) {
        is_excused(own.angle - theirs.angle - between(offsets, station, other), may_be_wild)
      }
    }
  }
}

// A wild reading is over 3° out.
pub spec fn is_excused(error: Int, may_be_wild: Bool) -> Bool {
  error == 0 or (may_be_wild and error.abs() > 3_000)
}

pub proof fn offsets_last(history: History, truth: Truth, station: Int, start: Int, end: Int) {
  require is_in_step(history, truth), 0 <= start <= end <= history.size
  claim if is_unbroken(history, station, start, end) {
    truth.offsets[start].get(station) == truth.offsets[end].get(station)
  }

  decreases end - start

  if start < end { offsets_last(history, truth, station, start, end - 1) }
}
