// Whether two stations keep pace. There are four ways to ask, which differ in what they forgive.
//
// - `is_steady` counts every reading. It's the evidence that two stations are connected, on which
//   groups rejoin and a station is placed.
// - `is_steady_but_for_glitches` leaves out the readings that a track found to be a glitch. It
//   upholds a standoff and backs a group's speaker, which a glitch mustn't undo.
// - `is_nearly_steady` needs only half a second, and also excuses wild readings that no track has
//   marked. It only ever keeps stations on one side, at a split or after a pause.
// - `is_steady_on_balance` looks only at the two ends, so it allows any swing. It picks the members
//   that go along with their speaker in a rejoining. `Balance` asks the same across many windows.
part of window

// Changing loads move angles slowly. This much movement in each second is forgiven, and two
// groups that move no more than this against each other have rejoined.
pub const ordinary_pace = 1_500

pub fn Window.is_steady(self, station: Size, other: Size) -> Bool {
  claim if result { @holds_steady(station, other) }

  @is_steady_by(:all, station, other)
}

pub fn Window.is_steady_but_for_glitches(self, station: Size, other: Size) -> Bool {
  claim if result { @holds_steady_but_for_glitches(station, other) }

  @is_steady_by(:sound, station, other)
}

// A slip that has only just been seen looks like a glitch that isn't over yet.
pub type Excuse = any_glitch | finished_glitch

// A glitch of any size is excused, but only if the two stayed together on balance.
pub fn Window.is_nearly_steady(self, station: Size, other: Size, excuse: Excuse) -> Bool {
  first = @first_meeting(station, other) else return false
  last = @last_meeting(station, other, before: @size) else panic("they met")
  instants = last.at - first.at
  if 2 * instants < @timeline.rate { return false }

  // A wild reading is one that's far from the line through the ends of their span.
  too_wide = ((ordinary_pace + 1) * instants).ceil_div(@timeline.rate)
  Span { first: early, last: late, .. } = @span(station, other) else panic("they met")
  (rise, run) = (late.difference - early.difference, late.at - early.at)
  is_over = (last.difference - early.difference).abs() < too_wide
  is_excusable = not is_too_fast(early, late, @timeline) and (is_over or excuse is :any_glitch)

  // For most stations that slip, the two ends are enough to tell.
  var low = min(first.difference, last.difference), high = max(first.difference, last.difference)
  var wild = 0
  (others, max_wild) = (@trails[other], @timeline.most_in(max_glitch))
  for at, angle in @trails[station] {
    difference = (angle else continue) - (others[at] else continue)
    if @has_glitch(station, other, at) { continue }
    low = min(low, difference)
    high = max(high, difference)
    off_line = (difference - early.difference) * run - (@start + at - early.at) * rise
    if 2 * off_line.abs() >= too_wide * run { wild += 1 }
    if high - low >= too_wide and (wild > max_wild or not is_excusable) { return false }
  }

  true
}

pub fn Window.is_steady_on_balance(self, station: Size, other: Size) -> Bool {
  claim if result { @kept_pace(station, other) }

  Span { first, last, .. } = @span(station, other) else return false
  first.at < last.at and not is_too_fast(first, last, @timeline)
}

pub fn is_too_fast(first: Meeting, last: Meeting, timeline: Timeline) -> Bool {
  claim if first.at < last.at and not result {
    is_ordinary(last.difference - first.difference, last.at - first.at, timeline.rate)
  }

  (last.difference - first.difference).abs() * timeline.rate > ordinary_pace * (last.at - first.at)
}

pub data Comparison {
  pace: Int,        // the range of their difference, for each second that they were compared
  difference: Int,  // the latest one
}

// Compares a station's angle with another's. Returns none unless the instants at which both were
// seen span half of the window, and they have a usual difference. It also gives up as soon as their
// pace is sure to be over `max_pace`.
pub fn Window.compare(self, station: Size, other: Size, max_pace: Int? = none) -> Comparison? {
  claim if result is some(comparison) and comparison.pace <= ordinary_pace {
    @holds_steady(station, other)
  }

  claim if result is not none { @has_seen(station) }

  @compare_by(:all, station, other, max_pace)
}

pub fn Window.can_compare(self, station: Size, other: Size) -> Bool {
  @compare(station, other) is not none
}

pub fn Window.has_watched(self, station: Size) -> Bool { @can_compare(station, station) }

// Which readings a comparison counts. The sound ones are those outside any known glitch.
type Readings = all | sound

spec fn Window.counts(self, readings: Readings, station: Size, other: Size, at: Int) -> Bool {
  match readings {
    :all => @difference(station, other, at) is not none
    :sound => @have_met(station, other, at)
  }
}

spec fn Window.holds_steady_by(self, readings: Readings, station: Size, other: Size) -> Bool {
  match readings {
    :all => @holds_steady(station, other)
    :sound => @holds_steady_but_for_glitches(station, other)
  }
}

fn Window.is_steady_by(self, readings: Readings, station: Size, other: Size) -> Bool {
  claim if result { @holds_steady_by(readings, station, other) }

  // For most stations that slip, the two ends are enough to tell.
  first = @first_meeting(station, other) else return false
  last = @last_meeting(station, other, before: @size) else panic("they met")
  if (last.difference - first.difference).abs() * @timeline.rate / @size > ordinary_pace {
    return false
  }

  @compare_by(readings, station, other, ordinary_pace) is some(comparison)
    and comparison.pace <= ordinary_pace
}

// It's inline so that each caller's loop is compiled for its own readings and limit.
inline fn Window.compare_by(
  self,
  readings: Readings,
  station: Size,
  other: Size,
  max_pace: Int?,
) -> Comparison? {
  claim if result is some(comparison) and comparison.pace <= ordinary_pace {
    @holds_steady_by(readings, station, other)
  }

  claim if result is not none { @has_seen(station) }

  var first: Int? = none, last = 0, difference = 0, low = Int.max_value(), high = Int.min_value()
  var meetings = 0  // It's only counted up to three.
  max_range = max_pace.map(pace => (pace + 1) * @size / @timeline.rate) else Int.max_value()
  others = @trails[other]
  for at, angle in @trails[station] {
    invariant if first is some(earliest) {
      0 <= earliest <= last < at
        and low <= high
        and @counts(readings, station, other, @start + earliest)
        and @counts(readings, station, other, @start + last)
    }

    invariant every done in @start..@start + at {
      if @difference(station, other, done) is some(met)
          and @counts(readings, station, other, done) {
        low <= met <= high
      }
    }

    if readings is :sound and @has_glitch(station, other, at) { continue }
    difference = (angle else continue) - (others[at] else continue)
    if meetings <= 2 and not @has_glitch(station, other, at) { meetings += 1 }
    low = min(low, difference)
    high = max(high, difference)
    if high - low > max_range { return none }
    first = first else at
    last = at
  }

  span = last - try first
  if span < @timeline.count_in(length / 2) { return none }
  if meetings < 2 or (meetings == 2 and high - low > max_disagreement) { return none }
  proof smaller_moves_are_ordinary(high - low, span, @timeline.rate)

  Comparison { pace: (high - low) * @timeline.rate / span, difference }
}
