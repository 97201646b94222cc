// Two seconds of every station's angles, for judging how steadily two stations hold together.
part pace, rules/windows

import ./angle { degree, wrap }
import ./glitch { max_glitch }
import ./median { median }
import ./rules/history {
  History, Offsets, Truth, between, is_excused, is_in_step, offsets_last, followed, held_steady,
  is_ordinary, kept_pace, kept_pace_lately,
}
import ./timeline { Timeline }
import ./track { Sight, is_lost }

const length = 2s

// If two stations only met twice, and those differ by more, there's no telling which was wild.
const max_disagreement = 3 * degree

// An instant at which two stations were both seen, outside any known glitch, and the first one's
// angle less the other's.
pub data Meeting { at: Int, difference: Int }

// The two ends of a time for which two stations were seen together. It's `is_sure` if there were
// enough meetings to choose ends that are no glitch.
pub data Span { first: Meeting, last: Meeting, is_sure: Bool }

pub type Window {
  pub readonly timeline: Timeline,
  trails: List<List<Int?>>,    // for each station, its unwrapped angle at each instant
  glitches: List<List<Bool>>,  // whether each of those angles turned out to be in a glitch
  pub readonly size: Size = 0,
  pub readonly start: Int = 0,  // how many instants came before it
}
  claim every trail in @trails { trail.size == @size }

pub spec fn Window.end(self) -> Int { @start + @size }

// `at` counts from the start of the first window.
pub spec fn Window.angle(self, station: Int, at: Int) -> Int? {
  if 0 <= station < @trails.size and 0 <= at - @start < @trails[station].size {
    @trails[station][at - @start]
  } else {
    none
  }
}

pub spec fn Window.has_seen(self, station: Int) -> Bool {
  any at in @start..@end() { @angle(station, at) is not none }
}

pub spec fn Window.difference(self, station: Int, other: Int, at: Int) -> Int? {
  (try @angle(station, at)) - (try @angle(other, at))
}

pub fn Window.new(timeline: Timeline, station_count: Size) -> Window {
  claim result.timeline == timeline and result.start == 0 and result.end() == 0
  claim every history: History { result.is_from(history) }

  Window {
    timeline,
    trails: List.filled(station_count, List<Int?>()),
    glitches: List.filled(station_count, List<Bool>()),
  }
}

pub fn Window.record(edit self, sights: [Sight]) {
  require sights.size == @trails.size
  claim @start == old @start and @end() == old @end() + 1
  claim every station: Int, at: Int {
    @angle(station, at)
      == if is_lost(sights, station) {
        none
      } else if at == old @end() {
        sights[station].sample()?.angle
      } else {
        (old self).angle(station, at)
      }
  }

  claim every history: History {
    if (old self).is_from(history) and history.get(old @end()) == sights { @is_from(history) }
  }

  for station, sight in sights { extend_trail(edit @trails[station], sight) }
  for station, edit glitches in @glitches {
    mark_glitch(edit glitches, @trails[station], sights[station].glitch())
    glitches.push(false)
  }

  @size += 1
}

// Marks the last `count` angles that were seen.
fn mark_glitch(edit glitches: [Bool], trail: [Int?], count: Size) {
  var left = count
  for at in reverse 0..glitches.size {
    if left == 0 { return }
    if trail[at] is none { continue }
    glitches[at] = true
    left -= 1
  }
}

fn extend_trail(edit trail: List<Int?>, sight: Sight) {
  claim is_extended(trail, old trail, sight)

  if sight.is_lost() {
    for edit angle in trail { angle = none }
  }

  trail.push(sight.sample()?.angle)
}

spec fn is_extended(trail: [Int?], was: [Int?], sight: Sight) -> Bool {
  trail.size == was.size + 1
    and trail[was.size] == sight.sample()?.angle
    and every at in 0..was.size {
      trail[at] == if sight.is_lost() { none } else { was[at] }
    }
}

pub fn Window.is_full(self) -> Bool { @size >= @timeline.count_in(length) }

pub fn Window.clear(edit self) {
  claim every history: History {
    if (old self).is_from(history) { @is_from(history) }
  }

  claim @start == old @end() and @end() == @start

  for edit trail in @trails { trail.clear() }
  for edit glitches in @glitches { glitches.clear() }
  @start += @size
  @size = 0
}

// The second that ends with `sights`, which come next. It reaches back into the `earlier` window if
// need be, so it's no use for a station that has been lost since that ended.
pub fn Window.last_second(self, earlier: Window, sights: [Sight]) -> Window {
  own = min(@size, @timeline.rate)
  rest = min(earlier.size, @timeline.rate - own)
  var second = Window {
    timeline: @timeline,
    trails: List.filled_by(@trails.size, station => {
      earlier.trails[station].last_items(rest) + @trails[station].last_items(own)
    }),
    glitches: List.filled_by(@trails.size, station => {
      earlier.glitches[station].last_items(rest) + @glitches[station].last_items(own)
    }),
    size: rest + own,
    start: @start + @size - own - rest,
  }

  second.record(sights)
  second
}

pub fn Window.sighting_count(self, station: Size) -> Int {
  @trails[station].count(angle => angle is not none)
}

pub spec fn Window.was_mostly_over(self, station: Int, other: Int, bound: Int) -> Bool {
  @majority_over(station, other, bound, @size) > 0
}

// Of the first so many instants, how many more were seen over `bound` than within it.
spec fn Window.majority_over(self, station: Int, other: Int, bound: Int, instants: Int) -> Int {
  if instants <= 0 { return 0 }
  earlier = @majority_over(station, other, bound, instants - 1)
  met = @difference(station, other, @start + instants - 1) else return earlier
  around = met.floor_mod(360_000)
  if min(around, 360_000 - around) > bound { earlier + 1 } else { earlier - 1 }
}

// Whether two stations were over `bound` apart, the short way around, at most of the instants when
// both were seen.
pub fn Window.is_mostly_over(self, station: Size, other: Size, bound: Int) -> Bool {
  claim result == @was_mostly_over(station, other, bound)

  var sightings = 0, over = 0
  for at, own in @trails[station] {
    invariant 2 * over - sightings == @majority_over(station, other, bound, at)

    difference = (own else continue) - (@trails[other][at] else continue)
    sightings += 1
    if wrap(difference).abs() > bound { over += 1 }
  }

  2 * over > sightings
}

pub fn Window.span(self, station: Size, other: Size) -> Span? {
  claim if result is some(Span { first, last, .. }) {
    first.at <= last.at
      and @difference(station, other, first.at) == first.difference
      and @difference(station, other, last.at) == last.difference
  }

  first = try @first_meeting(station, other)
  last = @last_meeting(station, other, before: @size) else panic("they met")
  if @outvote(station, other, first, is_first: true) is some(early)
      and @outvote(station, other, last, is_first: false) is some(late)
      and early.at < late.at {
    return Span { first: early, last: late, is_sure: true }
  }

  Span { first, last, is_sure: false }
}

// The median of the meeting at one end and two further in, of which a glitch can only touch one.
fn Window.outvote(self, station: Size, other: Size, end: Meeting, is_first: Bool) -> Meeting? {
  claim if result is some(met) {
    met == end or @difference(station, other, met.at) == met.difference
  }

  second = try @past_glitch(station, other, end, is_first)
  third = try @past_glitch(station, other, second, is_first)
  if is_between(end, second, third) { return end }
  if is_between(second, end, third) { second } else { third }
}

fn is_between(met: Meeting, one: Meeting, another: Meeting) -> Bool {
  min(one.difference, another.difference)
    <= met.difference
    <= max(one.difference, another.difference)
}

// The nearest meeting before or after `met` that a glitch at `met` can't reach.
fn Window.past_glitch(self, station: Size, other: Size, met: Meeting, is_after: Bool) -> Meeting? {
  (at, glitch) = (met.at - @start, @timeline.most_in(max_glitch))
  if is_after {
    @first_meeting(station, other, from: at + glitch)
  } else {
    @last_meeting(station, other, before: at + 1 - glitch)
  }
}

// `from` and `before` count from the start of this window.
fn Window.first_meeting(self, station: Size, other: Size, from: Size = 0) -> Meeting? {
  claim if result is some(met) { @difference(station, other, met.at) == met.difference }
  claim if result is some(met) {
    every at in @start + from..met.at { not @have_met(station, other, at) }
  }

  for at in from..@size { return @meeting(station, other, at) else continue }
  none
}

fn Window.last_meeting(self, station: Size, other: Size, before: Int) -> Meeting? {
  claim if result is some(met) { @difference(station, other, met.at) == met.difference }
  claim if result is some(met) { @have_met(station, other, met.at) }

  for at in reverse 0..before { return @meeting(station, other, at) else continue }
  none
}

spec fn Window.have_met(self, station: Size, other: Size, at: Int) -> Bool {
  @difference(station, other, at) is not none and @is_sound(station, at) and @is_sound(other, at)
}

spec fn Window.is_sound(self, station: Size, at: Int) -> Bool {
  @glitches.get(station)?.get(at - @start) == false
}

fn Window.has_glitch(self, station: Size, other: Size, at: Int) -> Bool {
  @glitches[station][at] or @glitches[other][at]
}

fn Window.meeting(self, station: Size, other: Size, at: Int) -> Meeting? {
  if @has_glitch(station, other, at) { return none }
  Meeting { at: @start + at, difference: (try @trails[station][at]) - (try @trails[other][at]) }
}

// The median of the differences at two stations' last meetings, which are enough to outvote a
// glitch. Returns none if they met too seldom to tell a wild reading.
pub fn Window.usual_difference(self, station: Size, other: Size) -> Int? {
  claim if result is some(usual) {
    any at in @start..@end() { @difference(station, other, at) == usual }
  }

  claim every offsets: Offsets, wild_at: Int {
    if @is_calm(offsets, wild_at) and result is some(usual) {
      usual == between(offsets, station, other)
    }
  }

  claim if result is not none { @has_seen(station) }

  differences = @last_differences(station, other, 2 * @timeline.most_in(max_glitch) + 1)
  if differences.size < 2 { return none }
  if differences is [last, first] and (last - first).abs() > max_disagreement { return none }
  median(differences)
}

// The differences at two stations' last `count` meetings, or at as many as there were.
pub fn Window.last_differences(self, station: Size, other: Size, count: Int) -> List<Int> {
  claim every each in result {
    any at in @start..@end() { @difference(station, other, at) == each }
  }

  claim every offsets: Offsets, wild_at: Int {
    if @is_calm(offsets, wild_at) { is_outvoted(result, between(offsets, station, other), 1) }
  }

  var differences = List<Int>()
  for at in reverse 0..@size {
    invariant every offsets: Offsets, wild_at: Int {
      if @is_calm(offsets, wild_at) {
        is_outvoted(differences, between(offsets, station, other), Int(wild_at >= @start + at))
      }
    }

    invariant every each in differences {
      any met in @start..@end() { @difference(station, other, met) == each }
    }

    if differences.size >= count { break }
    differences.push((@meeting(station, other, at) else continue).difference)
  }

  differences
}

spec fn is_outvoted(differences: [Int], usual: Int, max_wild: Int) -> Bool {
  differences.count(each => each != usual) <= max_wild
    and every each in differences { is_excused(each - usual, true) }
}
