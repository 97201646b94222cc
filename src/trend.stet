// Sums up a corridor's instants, a whole second at a time.
import ./corridors { Lead, State, Status }
import ./grid { Rate }
import ./timeline { Instant }

// A corridor's status at each instant of a second so far, or none at those that were in a gap.
type Instants = List<Status?>

// It has an `average` unless `seen` is 0.
pub data Second {
  first: Instant,
  last: Instant,
  state: State,
  is_in_alarm: Bool,
  seen: Size,
  average: Lead?,
}

pub type Trend {
  rate: Rate,
  first: Instant,              // where the second that's due begins
  pub readonly next: Instant,  // the first instant that hasn't been added
  instants: Instants = [],
}

// It begins with the first second that has no instant before `next`.
pub fn Trend.new(rate: Rate, next: Instant) -> Trend {
  Trend { rate, first: next.ceil_div(rate) * rate, next }
}

// Adds the next instant, and returns the second that it ends.
pub fn Trend.add(edit self, status: Status) -> Second? {
  if @next >= @first { @instants.push(status) }
  @next += 1
  if @instants.size < @rate { return none }
  ended = sum_up(@first, @instants)
  @first = @next
  @instants.clear()
  ended
}

// Adds a gap that goes up to `next`. Returns the second whose end it takes, unless every instant of
// that one was in a gap.
pub fn Trend.add_gap(edit self, next: Instant) -> Second? {
  require next > @next

  var ended: Second? = none
  if next >= @first + @rate {
    @instants.grow_to(@rate, none)
    ended = sum_up(@first, @instants)
    @first = next.floor_div(@rate) * @rate
    @instants.clear()
  }

  if next > @first { @instants.grow_to(next - @first, none) }
  @next = next
  ended
}

fn sum_up(first: Instant, instants: [Status?]) -> Second? {
  // An alarm stands through a gap.
  latest = try instants.filter_map(status => status).last()
  leads = instants.filter_map(status => status?.lead)
  Second {
    first,
    last: first + instants.size - 1,
    state: instants[instants.size - 1]?.state else :unseen,
    is_in_alarm: latest.is_in_alarm,
    seen: leads.size,
    average: if leads.is_empty() { none } else { average(leads) },
  }
}

fn average(leads: [Lead]) -> Lead {
  Lead {
    angle: divide(leads.sum(lead => lead.angle), leads.size),
    slip: divide(leads.sum(lead => lead.slip), leads.size),
  }
}

fn divide(total: Int, count: Size) -> Int {
  total.mul_div(1, count, :half_up) else panic("something was seen")
}
