// Sums up a corridor's instants, a whole second at a time.
part rules/seconds

import ./angle
import ./corridors { Lead, State, Status }
import ./grid { Rate }
import ./median { median }
import ./timeline { Instant }

pub data Average { angle: Int, slip: Int }

// It has an `average` unless `seen` is 0.
pub data Second {
  first: Instant,
  last: Instant,
  state: State,
  is_in_alarm: Bool,
  seen: Size,
  average: Average?,
}

pub type Trend {
  rate: Rate,
  first: Instant,                // where the second that's due begins
  pub readonly next: Instant,    // the first instant that hasn't been added
  instants: List<Status?> = [],  // those of that second so far, with none for a gap's
}
  claim @first % @rate == 0 and @instants.size == max(@next - @first, 0) < @rate

// It begins with the first second that has no instant before `next`.
pub fn Trend.new(rate: Rate, next: Instant) -> Trend {
  claim result.rate == rate and result.next == next <= result.first < next + rate

  Trend { rate, first: next.ceil_div(rate) * rate, next }
}

// Adds the next instant, and returns the second that it ends.
pub fn Trend.add(edit self, status: Status) -> Second? {
  claim @has_added(old self, status, result)

  if @next >= @first { @instants.push(status) }
  @next += 1
  if @instants.size < @rate { return none }
  ended = sum_up(@first, @instants, @rate)
  @first = @next
  @instants.clear()
  ended
}

// Adds a gap that goes up to `next`. Returns the second whose end it takes, unless every instant of
// that one was in a gap.
pub fn Trend.add_gap(edit self, next: Instant) -> Second? {
  require next > @next
  claim @has_skipped(old self, next, result)

  var ended: Second? = none
  if next >= @first + @rate {
    @instants.grow_to(@rate, none)
    ended = sum_up(@first, @instants, @rate)
    @first = next.floor_div(@rate) * @rate
    @instants.clear()
  }

  if next > @first { @instants.grow_to(next - @first, none) }
  @next = next
  ended
}

fn sum_up(first: Instant, instants: [Status?], rate: Rate) -> Second? {
  require instants.size == rate
  claim (result is none) == are_in_gaps(instants)
  claim if result is some(second) { second.sums_up(first, instants) }

  // An alarm stands through a gap.
  latest = try instants.filter_map(status => status).last()
  sightings = sightings_in(instants)
  Second {
    first,
    last: first + rate - 1,
    state: instants[rate - 1]?.state else :unseen,
    is_in_alarm: latest.is_in_alarm,
    seen: sightings.size,
    average: if sightings.is_empty() { none } else { average(sightings, rate) },
  }
}

// An instant at which the corridor was seen, counted from the start of its second. Two of them are
// in one `stretch` if there's no gap between them and neither end was lost.
data Sighting { at: Size, stretch: Size, lead: Lead, is_joined: Bool }

fn sightings_in(instants: [Status?]) -> List<Sighting> {
  claim are_sightings(result, instants)

  var found = List<Sighting>(), stretch = 0
  for at, instant in instants {
    if instant is none or instant?.has_lost_end == true { stretch += 1 }
    if instant is some(status) and status.lead is some(lead) {
      found.push(Sighting { at, stretch, lead, is_joined: status.state is :joined })
    }
  }

  found
}

fn average(sightings: [Sighting], rate: Rate) -> Average {
  Average {
    angle: average_angle(sightings, rate),
    slip: divide(sightings.sum(each => each.lead.slip), sightings.size),
  }
}

// A plain average would take a wrap for a jump, and show islands that are 180° apart as 0°. So the
// angle is followed through the second, in the turns of its last sighting.
fn average_angle(sightings: [Sighting], rate: Rate) -> Int {
  require sightings.size > 0
  claim if is_one_stretch(sightings) { follows_wraps(result, sightings) }

  count = sightings.size
  (last, followed) = (sightings[count - 1], follow(sightings, rate))
  angles = followed.map(each => each - followed[count - 1] + last.lead.angle)
  total = angles.sum()
  prove if is_one_stretch(sightings) {
    total == sightings.sum(each => each.lead.unwrapped + (last.lead.angle - last.lead.unwrapped))
  }

  has_wrapped = angles != sightings.map(each => each.lead.angle)
  if last.is_joined or not has_wrapped { return divide(total, count) }

  // The turns come off before it's rounded, since they may change which way is away from zero.
  rough = total.floor_div(count)
  turns = angle.wrap(rough) - rough
  rounded = divide(total + turns * count, count)
  spec removed = rounded - turns - angle.wrap(rounded)
  prove removed % angle.turn == 0 and is_near(angle.wrap(rounded) + removed, total, count)
  angle.wrap(rounded)
}

// The angle at each sighting, with no wrap between any two. Each stretch has counted its turns
// afresh, so it's moved to the course of the longest. Medians keep a glitch from deciding that.
fn follow(sightings: [Sighting], rate: Rate) -> List<Int> {
  claim result.size == sightings.size and every at, one in sightings {
    every other_at, other in sightings {
      if one.stretch == other.stretch {
        result[at] - result[other_at] == one.lead.unwrapped - other.lead.unwrapped
      }
    }
  }

  stretches = sightings.chunks_by(each => each.stretch)
  longest = stretches.max_by(stretch => stretch.size) else panic("something was seen")
  slip = median(sightings.map(each => each.lead.slip))
  course = starting_angle(longest, slip, rate)
  turns = Map.of(stretches, stretch => {
    own = starting_angle(stretch, slip, rate)
    (stretch[0].stretch, angle.unwrap(angle.wrap(own), course) - own)
  })

  sightings.map(each => each.lead.unwrapped + (turns.get(each.stretch) else panic("it's in one")))
}

// Where the angle would have been as the second began. A millihertz of slip gains 0.36° a second.
fn starting_angle(stretch: [Sighting], slip: Int, rate: Rate) -> Int {
  median(stretch.map(each => each.lead.unwrapped - slip * 360 * each.at / rate))
}

fn divide(total: Int, count: Size) -> Int {
  claim is_rounded(result, total, count)

  total.mul_div(1, count, :half_up) else panic("something was seen")
}
