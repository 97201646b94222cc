// Two seconds of every station's angles, for judging how steadily two stations hold together.
import ./angle { degree, wrap }
import ./glitch { max_glitch }
import ./median { median }
import ./rules/history {
  History, Offsets, Truth, between, is_excused, is_in_step, offsets_last, followed, held_steady,
  is_ordinary, kept_pace, kept_pace_lately,
}
import ./timeline { Timeline }
import ./track { Sight, is_lost }

const length = 2s

// Changing loads move angles slowly. This much movement in each second is forgiven, and two
// groups that move no more than this against each other have rejoined.
pub const ordinary_pace = 1_500

// If two stations only met twice, and those differ by more, there's no telling which was wild.
const max_disagreement = 3 * degree

// An instant at which two stations were both seen, outside any known glitch, and the first one's
// angle less the other's.
pub data Meeting { at: Int, difference: Int }

// The two ends of a time for which two stations were seen together. It's `is_sure` if there were
// enough meetings to choose ends that are no glitch.
pub data Span { first: Meeting, last: Meeting, is_sure: Bool }

pub data Comparison {
  pace: Int,        // the range of their difference, for each second that they were compared
  difference: Int,  // the latest one
}

pub type Window {
  pub readonly timeline: Timeline,
  trails: List<List<Int?>>,    // for each station, its unwrapped angle at each instant
  glitches: List<List<Bool>>,  // whether each of those angles turned out to be in a glitch
  pub readonly size: Size = 0,
  pub readonly start: Int = 0,  // how many instants came before it
}
  claim every trail in @trails { trail.size == @size }

pub spec fn Window.end(self) -> Int { @start + @size }

// `at` counts from the start of the first window.
pub spec fn Window.angle(self, station: Int, at: Int) -> Int? {
  if 0 <= station < @trails.size and 0 <= at - @start < @trails[station].size {
    @trails[station][at - @start]
  } else {
    none
  }
}

pub spec fn Window.has_seen(self, station: Int) -> Bool {
  any at in @start..@end() { @angle(station, at) is not none }
}

pub spec fn Window.difference(self, station: Int, other: Int, at: Int) -> Int? {
  (try @angle(station, at)) - (try @angle(other, at))
}

// They met at two instants that are a second or more apart, and all of their differences are within
// the ordinary pace for that time.
pub spec fn Window.holds_steady(self, station: Int, other: Int) -> Bool {
  opaque

  any first in @start..@end() {
    any last in first + @timeline.rate..@end() {
      @difference(station, other, first) is not none
        and @difference(station, other, last) is not none
        and @stays_within(station, other, last - first)
    }
  }
}

// Between some two of their meetings, they stayed within the ordinary pace.
pub spec fn Window.kept_pace(self, station: Int, other: Int) -> Bool {
  opaque

  any first in @start..@end() {
    any last in first + 1..@end() {
      @difference(station, other, first) is some(from)
        and @difference(station, other, last) is some(to)
        and is_ordinary(to - from, last - first, @timeline.rate)
    }
  }
}

pub proof fn steadiness_keeps_pace(window: Window, station: Int, other: Int) {
  require window.holds_steady(station, other)
  claim window.kept_pace(station, other) and window.kept_pace(other, station)
}

pub spec fn Window.stays_within(self, station: Int, other: Int, instants: Int) -> Bool {
  every one in @start..@end() {
    every another in @start..@end() {
      if @difference(station, other, one) is some(from)
          and @difference(station, other, another) is some(to) {
        is_ordinary(to - from, instants, @timeline.rate)
      }
    }
  }
}

// It holds just the angles that were seen, and none from before a station was lost.
pub spec fn Window.is_from(self, history: History) -> Bool {
  opaque

  0 <= @start and @end() <= history.size and every station: Int {
    every at in @start..@end() {
      @angle(station, at) == followed(history, station, at, @end())
    }
  }
}

pub proof fn steadiness_was_seen(window: Window, history: History) {
  spec (end, rate) = (window.end(), window.timeline.rate)

  require window.is_from(history)

  claim every station: Int, other: Int {
    if window.holds_steady(station, other) { kept_pace(history, station, other, end, rate) }
  }

  claim every station: Int, other: Int {
    if window.holds_steady(station, other) and window.start == end - 2 * rate {
      held_steady(history, station, other, end, rate)
    }
  }

  claim every station: Int, other: Int {
    if window.kept_pace(station, other) and window.start == end - 2 * rate {
      kept_pace_lately(history, station, other, end, rate)
    }
  }
}

// Every difference is just what the offsets say, but for the wild ones at one instant.
pub spec fn Window.is_calm(self, offsets: Offsets, wild_at: Int) -> Bool {
  opaque

  every station: Size, other: Size {
    every at in @start..@end() {
      if @difference(station, other, at) is some(met) {
        is_excused(met - between(offsets, station, other), at == wild_at)
      }
    }
  }
}

pub proof fn calm_was_seen(window: Window, history: History, truth: Truth) {
  spec last = window.end() - 1

  require window.is_from(history), is_in_step(history, truth)

  claim if last >= 0 { window.is_calm(truth.offsets[last], truth.wild_at) }

  prove every station: Size {
    every at in window.start..window.end() {
      if window.angle(station, at) is not none {
        truth.offsets[at].get(station) == truth.offsets[last].get(station)
      }
    }
  } by {
    offsets_last(history, truth, station, at, last)
  }
}

proof fn smaller_moves_are_ordinary(range: Int, instants: Int, rate: Int) {
  require range >= 0, instants > 0, rate > 0
  claim if range * rate / instants <= ordinary_pace {
    every move in -range..=range { is_ordinary(move, instants, rate) }
  }
}

pub fn Window.new(timeline: Timeline, station_count: Size) -> Window {
  claim result.timeline == timeline and result.start == 0 and result.end() == 0
  claim every history: History { result.is_from(history) }

  Window {
    timeline,
    trails: List.filled(station_count, List<Int?>()),
    glitches: List.filled(station_count, List<Bool>()),
  }
}

pub fn Window.record(edit self, sights: [Sight]) {
  require sights.size == @trails.size
  claim @start == old @start and @end() == old @end() + 1
  claim every station: Int, at: Int {
    @angle(station, at)
      == if is_lost(sights, station) {
        none
      } else if at == old @end() {
        sights[station].sample()?.angle
      } else {
        (old self).angle(station, at)
      }
  }

  claim every history: History {
    if (old self).is_from(history) and history.get(old @end()) == sights { @is_from(history) }
  }

  for station, sight in sights { extend_trail(edit @trails[station], sight) }
  for station, edit glitches in @glitches {
    mark_glitch(edit glitches, @trails[station], sights[station].glitch())
    glitches.push(false)
  }

  @size += 1
}

// Marks the last `count` angles that were seen.
fn mark_glitch(edit glitches: [Bool], trail: [Int?], count: Size) {
  var left = count
  for at in reverse 0..glitches.size {
    if left == 0 { return }
    if trail[at] is none { continue }
    glitches[at] = true
    left -= 1
  }
}

fn extend_trail(edit trail: List<Int?>, sight: Sight) {
  claim is_extended(trail, old trail, sight)

  if sight.is_lost() {
    for edit angle in trail { angle = none }
  }

  trail.push(sight.sample()?.angle)
}

spec fn is_extended(trail: [Int?], was: [Int?], sight: Sight) -> Bool {
  trail.size == was.size + 1
    and trail[was.size] == sight.sample()?.angle
    and every at in 0..was.size {
      trail[at] == if sight.is_lost() { none } else { was[at] }
    }
}

pub fn Window.is_full(self) -> Bool { @size >= @timeline.count_in(length) }

pub fn Window.clear(edit self) {
  claim every history: History {
    if (old self).is_from(history) { @is_from(history) }
  }

  claim @start == old @end() and @end() == @start

  for edit trail in @trails { trail.clear() }
  for edit glitches in @glitches { glitches.clear() }
  @start += @size
  @size = 0
}

// The second that ends with `sights`, which come next. It reaches back into the `earlier` window if
// need be, so it's no use for a station that has been lost since that ended.
pub fn Window.last_second(self, earlier: Window, sights: [Sight]) -> Window {
  own = min(@size, @timeline.rate)
  rest = min(earlier.size, @timeline.rate - own)
  var second = Window {
    timeline: @timeline,
    trails: List.filled_by(@trails.size, station => {
      earlier.trails[station].last_items(rest) + @trails[station].last_items(own)
    }),
    glitches: List.filled_by(@trails.size, station => {
      earlier.glitches[station].last_items(rest) + @glitches[station].last_items(own)
    }),
    size: rest + own,
    start: @start + @size - own - rest,
  }

  second.record(sights)
  second
}

pub fn Window.sighting_count(self, station: Size) -> Int {
  @trails[station].count(angle => angle is not none)
}

pub spec fn Window.was_mostly_over(self, station: Int, other: Int, bound: Int) -> Bool {
  @majority_over(station, other, bound, @size) > 0
}

// Of the first so many instants, how many more were seen over `bound` than within it.
spec fn Window.majority_over(self, station: Int, other: Int, bound: Int, instants: Int) -> Int {
  if instants <= 0 { return 0 }
  earlier = @majority_over(station, other, bound, instants - 1)
  met = @difference(station, other, @start + instants - 1) else return earlier
  around = met.floor_mod(360_000)
  if min(around, 360_000 - around) > bound { earlier + 1 } else { earlier - 1 }
}

// Whether two stations were over `bound` apart, the short way around, at most of the instants when
// both were seen.
pub fn Window.is_mostly_over(self, station: Size, other: Size, bound: Int) -> Bool {
  claim result == @was_mostly_over(station, other, bound)

  var sightings = 0, over = 0
  for at, own in @trails[station] {
    invariant 2 * over - sightings == @majority_over(station, other, bound, at)

    difference = (own else continue) - (@trails[other][at] else continue)
    sightings += 1
    if wrap(difference).abs() > bound { over += 1 }
  }

  2 * over > sightings
}

pub fn Window.has_watched(self, station: Size) -> Bool { @compare(station, station) is not none }

pub fn Window.span(self, station: Size, other: Size) -> Span? {
  claim if result is some(Span { first, last, .. }) {
    first.at <= last.at
      and @difference(station, other, first.at) == first.difference
      and @difference(station, other, last.at) == last.difference
  }

  first = try @first_meeting(station, other)
  last = @last_meeting(station, other, before: @size) else panic("they met")
  if @outvote(station, other, first, is_first: true) is some(early)
      and @outvote(station, other, last, is_first: false) is some(late)
      and early.at < late.at {
    return Span { first: early, last: late, is_sure: true }
  }

  Span { first, last, is_sure: false }
}

// The median of the meeting at one end and two further in, of which a glitch can only touch one.
fn Window.outvote(self, station: Size, other: Size, end: Meeting, is_first: Bool) -> Meeting? {
  claim if result is some(met) {
    met == end or @difference(station, other, met.at) == met.difference
  }

  second = try @past_glitch(station, other, end, is_first)
  third = try @past_glitch(station, other, second, is_first)
  if is_between(end, second, third) { return end }
  if is_between(second, end, third) { second } else { third }
}

fn is_between(met: Meeting, one: Meeting, another: Meeting) -> Bool {
  min(one.difference, another.difference)
    <= met.difference
    <= max(one.difference, another.difference)
}

// The nearest meeting before or after `met` that a glitch at `met` can't reach.
fn Window.past_glitch(self, station: Size, other: Size, met: Meeting, is_after: Bool) -> Meeting? {
  (at, glitch) = (met.at - @start, @timeline.most_in(max_glitch))
  if is_after {
    @first_meeting(station, other, from: at + glitch)
  } else {
    @last_meeting(station, other, before: at + 1 - glitch)
  }
}

// `from` and `before` count from the start of this window.
fn Window.first_meeting(self, station: Size, other: Size, from: Size = 0) -> Meeting? {
  claim if result is some(met) { @difference(station, other, met.at) == met.difference }
  claim if result is some(met) {
    every at in @start + from..met.at { not @have_met(station, other, at) }
  }

  for at in from..@size { return @meeting(station, other, at) else continue }
  none
}

fn Window.last_meeting(self, station: Size, other: Size, before: Int) -> Meeting? {
  claim if result is some(met) { @difference(station, other, met.at) == met.difference }
  claim if result is some(met) { @have_met(station, other, met.at) }

  for at in reverse 0..before { return @meeting(station, other, at) else continue }
  none
}

spec fn Window.have_met(self, station: Size, other: Size, at: Int) -> Bool {
  @difference(station, other, at) is not none and @is_sound(station, at) and @is_sound(other, at)
}

spec fn Window.is_sound(self, station: Size, at: Int) -> Bool {
  @glitches.get(station)?.get(at - @start) == false
}

fn Window.has_glitch(self, station: Size, other: Size, at: Int) -> Bool {
  @glitches[station][at] or @glitches[other][at]
}

fn Window.meeting(self, station: Size, other: Size, at: Int) -> Meeting? {
  if @has_glitch(station, other, at) { return none }
  Meeting { at: @start + at, difference: (try @trails[station][at]) - (try @trails[other][at]) }
}

// The median of the differences at two stations' last meetings, which are enough to outvote a
// glitch. Returns none if they met too seldom to tell a wild reading.
pub fn Window.usual_difference(self, station: Size, other: Size) -> Int? {
  claim if result is some(usual) {
    any at in @start..@end() { @difference(station, other, at) == usual }
  }

  claim every offsets: Offsets, wild_at: Int {
    if @is_calm(offsets, wild_at) and result is some(usual) {
      usual == between(offsets, station, other)
    }
  }

  claim if result is not none { @has_seen(station) }

  differences = @last_differences(station, other, 2 * @timeline.most_in(max_glitch) + 1)
  if differences.size < 2 { return none }
  if differences is [last, first] and (last - first).abs() > max_disagreement { return none }
  median(differences)
}

// The differences at two stations' last `count` meetings, or at as many as there were.
pub fn Window.last_differences(self, station: Size, other: Size, count: Int) -> List<Int> {
  claim every each in result {
    any at in @start..@end() { @difference(station, other, at) == each }
  }

  claim every offsets: Offsets, wild_at: Int {
    if @is_calm(offsets, wild_at) { is_outvoted(result, between(offsets, station, other), 1) }
  }

  var differences = List<Int>()
  for at in reverse 0..@size {
    invariant every offsets: Offsets, wild_at: Int {
      if @is_calm(offsets, wild_at) {
        is_outvoted(differences, between(offsets, station, other), Int(wild_at >= @start + at))
      }
    }

    invariant every each in differences {
      any met in @start..@end() { @difference(station, other, met) == each }
    }

    if differences.size >= count { break }
    differences.push((@meeting(station, other, at) else continue).difference)
  }

  differences
}

spec fn is_outvoted(differences: [Int], usual: Int, max_wild: Int) -> Bool {
  differences.count(each => each != usual) <= max_wild
    and every each in differences { is_excused(each - usual, true) }
}

// Compares a station's angle with another's. Returns none unless the instants at which both were
// seen span half of the window, and they have a usual difference. It also gives up as soon as their
// pace is sure to be over `max_pace`.
pub fn Window.compare(
  self,
  station: Size,
  other: Size,
  skips_glitches: Bool = false,
  max_pace: Int? = none,
) -> Comparison? {
  claim if not skips_glitches and result is some(comparison) and comparison.pace <= ordinary_pace {
    @holds_steady(station, other)
  }

  claim if result is not none { @has_seen(station) }

  var first: Int? = none, last = 0, difference = 0, low = Int.max_value(), high = Int.min_value()
  var meetings = 0  // It's only counted up to three.
  max_range = max_pace.map(pace => (pace + 1) * @size / @timeline.rate) else Int.max_value()
  for at, angle in @trails[station] {
    invariant if first is some(earliest) {
      0 <= earliest <= last < at
        and low <= high
        and @difference(station, other, @start + earliest) is not none
        and @difference(station, other, @start + last) is not none
    }

    invariant every done in @start..@start + at {
      if @difference(station, other, done) is some(met) and not skips_glitches {
        low <= met <= high
      }
    }

    if skips_glitches and @has_glitch(station, other, at) { continue }
    difference = (angle else continue) - (@trails[other][at] else continue)
    if meetings <= 2 and not @has_glitch(station, other, at) { meetings += 1 }
    low = min(low, difference)
    high = max(high, difference)
    if high - low > max_range { return none }
    first = first else at
    last = at
  }

  span = last - try first
  if span < @timeline.count_in(length / 2) { return none }
  if meetings < 2 or (meetings == 2 and high - low > max_disagreement) { return none }
  proof smaller_moves_are_ordinary(high - low, span, @timeline.rate)

  Comparison { pace: (high - low) * @timeline.rate / span, difference }
}

pub fn Window.is_steady(self, station: Size, other: Size, skips_glitches: Bool = false) -> Bool {
  claim if result and not skips_glitches { @holds_steady(station, other) }

  // For most stations that slip, the two ends are enough to tell.
  first = @first_meeting(station, other) else return false
  last = @last_meeting(station, other, before: @size) else panic("they met")
  if (last.difference - first.difference).abs() * @timeline.rate / @size > ordinary_pace {
    return false
  }

  @compare(station, other, skips_glitches, ordinary_pace) is some(comparison)
    and comparison.pace <= ordinary_pace
}

// Like `is_steady`, but half a second of meetings will do. If the two stayed together on balance, a
// glitch of any size is also excused, though if it `is_strict`, only one that's over.
pub fn Window.is_nearly_steady(self, station: Size, other: Size, is_strict: Bool = false) -> Bool {
  first = @first_meeting(station, other) else return false
  last = @last_meeting(station, other, before: @size) else panic("they met")
  instants = last.at - first.at
  if 2 * instants < @timeline.rate { return false }

  // A wild reading is one that's far from the line through the ends of their span.
  too_wide = ((ordinary_pace + 1) * instants).ceil_div(@timeline.rate)
  Span { first: early, last: late, .. } = @span(station, other) else panic("they met")
  (rise, run) = (late.difference - early.difference, late.at - early.at)
  is_excusable = not is_too_fast(early, late, @timeline)
    and not (is_strict and (last.difference - early.difference).abs() >= too_wide)

  // For most stations that slip, the two ends are enough to tell.
  var low = min(first.difference, last.difference), high = max(first.difference, last.difference)
  var wild = 0
  (others, max_wild) = (@trails[other], @timeline.most_in(max_glitch))
  for at, angle in @trails[station] {
    difference = (angle else continue) - (others[at] else continue)
    if @has_glitch(station, other, at) { continue }
    low = min(low, difference)
    high = max(high, difference)
    off_line = (difference - early.difference) * run - (@start + at - early.at) * rise
    if 2 * off_line.abs() >= too_wide * run { wild += 1 }
    if high - low >= too_wide and (wild > max_wild or not is_excusable) { return false }
  }

  true
}

// Whether two stations stayed within the ordinary pace on balance, though they may have swung.
pub fn Window.stays_with(self, station: Size, other: Size) -> Bool {
  claim if result { @kept_pace(station, other) }

  Span { first, last, .. } = @span(station, other) else return false
  first.at < last.at and not is_too_fast(first, last, @timeline)
}

pub fn is_too_fast(first: Meeting, last: Meeting, timeline: Timeline) -> Bool {
  claim if first.at < last.at and not result {
    is_ordinary(last.difference - first.difference, last.at - first.at, timeline.rate)
  }

  (last.difference - first.difference).abs() * timeline.rate > ordinary_pace * (last.at - first.at)
}
