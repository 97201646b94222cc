// What readers are sent. Each message is one line of JSON.
import json { Json }
import ./alarm { Alert, Reason }
import ./aligner { Publication, Row }
import ./angle
import ./corridors { State, Status }
import ./disturbance { Notice }
import ./grid { Grid }
import ./groups { Change, Group, GroupId }
import ./intake { Tally }
import ./monitor { Analysis }
import ./report { Roll }
import ./timeline { Instant }
import ./trend { Second }

// Degrees and hertz are both kept in thousandths.
pub type Thousandths = Decimal(3)

pub type Message =
  | grid(Grid)
  | snapshot(Snapshot)
  | gap(Gap)
  | event(TimedEvent)
  | corridor(TimedCorridor)
  | trend(NamedSecond)
  | status(Tally)
  | heartbeat
  | error(Problem)

pub Message is Json { tag = :member("type") }

pub data Snapshot {
  instant: Instant,
  time: Moment,
  absent: List<Text>,
  bad_clock: List<Text>,
  stations: List<Measurement>,
  groups: List<NamedGroup>,
  corridors: List<NamedCorridor> = [],
  events: List<Event>,
}

pub Snapshot is Json { omits_defaults = true }

pub data Measurement {
  name: Text,
  frequency: Thousandths,
  angle: Thousandths,
  unwrapped: Thousandths,
  difference: Thousandths?,  // from the reference of its group
}

pub data NamedGroup { id: GroupId, reference: Text?, stations: List<Text> }

pub data NamedCorridor {
  name: Text,
  alarm: Bool,
  state: State,
  angle: Thousandths?,
  slip: Thousandths?,
}

// It repeats NamedCorridor's fields, since `json.means` doesn't allow for a `format.Flat`.
pub data TimedCorridor {
  instant: Instant,
  time: Moment,
  name: Text,
  alarm: Bool,
  state: State,
  angle: Thousandths?,
  slip: Thousandths?,
}

pub data NamedSecond {
  name: Text,
  first: Instant,
  last: Instant,
  time: Moment,
  state: State,
  alarm: Bool,
  seen: Size,
  angle: Thousandths?,
  slip: Thousandths?,
}

pub type Event =
  | split(Split)
  | rejoined(Rejoined)
  | out_of_sight(OutOfSight)
  | disturbance(Disturbance)
  | spread(Spread)
  | alarm(Raised)
  | cleared(Cleared)

pub Event is Json { tag = :member("kind") }

pub data TimedEvent { instant: Instant, time: Moment, event: Event }

pub data Split { behind: List<Text>, ahead: List<Text> }

pub data Rejoined { sides: List<List<Text>> }

pub data OutOfSight { group: GroupId }

pub data Disturbance { first: List<Text>, unseen: List<Text> }

pub data Spread { began: Instant, arrivals: List<Delay> }

pub data Delay { name: Text, after_ms: Int }

pub data Raised { corridor: Text, angle: Thousandths }

pub data Cleared { corridor: Text, reason: Reason }

pub data Gap { first: Instant, last: Instant, absent: List<Text> }

pub data Problem { reason: Text }

pub fn Message.line(self) -> Text {
  claim json.means(result, self)

  "{json.encode(self)}\n"
}

// What a published message adds to the stream of events. A gap is there too, since the grouping
// starts again after one.
pub fn Message.event_lines(self) -> List<Text> {
  if self is :gap(_) { return [@line()] }
  :snapshot(Snapshot { instant, time, events: found, .. }) = self else return []
  found.map(event => Message.event(TimedEvent { instant, time, event }).line())
}

// What a published message adds to each corridor's stream.
pub fn Message.corridor_lines(self, grid: Grid) -> List<Text> {
  if self is :gap(_) { return List.filled(grid.corridors.size, @line()) }
  :snapshot(Snapshot { instant, time, corridors: shown, .. }) = self else return []
  shown.map(corridor => Message.corridor(corridor.timed(instant, time)).line())
}

fn NamedCorridor.timed(self, instant: Instant, time: Moment) -> TimedCorridor {
  TimedCorridor {
    instant,
    time,
    name: @name,
    alarm: @alarm,
    state: @state,
    angle: @angle,
    slip: @slip,
  }
}

pub spec fn Message.shows(self, grid: Grid, corridor: Size, ended: Second) -> Bool {
  self is :trend(shown)
    and grid.corridors.get(corridor)?.name == shown.name
    and (shown.first, shown.last, shown.seen) == (ended.first, ended.last, ended.seen)
    and (shown.state, shown.alarm) == (ended.state, ended.is_in_alarm)
    and (shown.angle?.units, shown.slip?.units) == (ended.average?.angle, ended.average?.slip)
}

pub fn second(grid: Grid, corridor: Size, ended: Second) -> Message {
  claim result.shows(grid, corridor, ended)

  :trend(NamedSecond {
    name: grid.corridors[corridor].name,
    first: ended.first,
    last: ended.last,
    time: timeline.of(grid).time_of(ended.first),
    state: ended.state,
    alarm: ended.is_in_alarm,
    seen: ended.seen,
    angle: ended.average.map(average => Thousandths.units(average.angle)),
    slip: ended.average.map(average => Thousandths.units(average.slip)),
  })
}

pub fn error(reason: Str) -> Message { :error(Problem { reason }) }

fn names(grid: Grid, stations: [Size]) -> List<Text> {
  stations.map(station => grid.stations[station].name)
}

spec fn are_named(listed: [Text], grid: Grid, stations: [Size]) -> Bool {
  listed.size == stations.size
    and every at, station in stations { grid.stations.get(station)?.name == listed[at] }
}

// The message has the publication's instants, and accounts for every station at them.
pub spec fn Message.stands_for(self, grid: Grid, publication: Publication) -> Bool {
  match publication {
    :row(row) => self is :snapshot(shown) and shown.accounts_for(grid, row)
    :gap(first, last) => self is :gap(shown)
      and shown.first == first
      and shown.last == last
      and shown.absent.size == grid.stations.size
      and every at, station in grid.stations { shown.absent[at] == station.name }
  }
}

// Each station is listed once, in the list that its report calls for, and with its own numbers.
spec fn Snapshot.accounts_for(self, grid: Grid, row: Row) -> Bool {
  @instant == row.instant and any roll: Roll {
    roll.is_of(row.reports)
      and are_named(@absent, grid, roll.absent)
      and are_named(@bad_clock, grid, roll.bad_clock)
      and @stations.size == roll.good.size
      and every at, station in roll.good {
        row.reports.get(station) is some(:good(reading))
          and grid.stations.get(station)?.name == @stations[at].name
          and @stations[at].frequency.units == reading.frequency
          and @stations[at].angle.units == reading.angle
      }
  }
}

pub fn snapshot(grid: Grid, row: Row, analysis: Analysis) -> Message {
  claim if analysis.is_of(row) { result.stands_for(grid, :row(row)) }

  roll = report.call_roll(row.reports)
  :snapshot(Snapshot {
    instant: row.instant,
    time: timeline.of(grid).time_of(row.instant),
    absent: names(grid, roll.absent),
    bad_clock: names(grid, roll.bad_clock),
    stations: roll.good.map(station => measurement(grid, analysis, station)),
    groups: analysis.groups.map(group => named_group(grid, group, analysis)),
    corridors: List.filled_by(grid.corridors.size, at => named_corridor(grid, analysis, at)),
    events: events(grid, analysis),
  })
}

fn measurement(grid: Grid, analysis: Analysis, station: Size) -> Measurement {
  claim result.unwrapped.units == analysis.sights[station].reported()?.angle
  claim result.difference?.units == analysis.differences[station]?.angle

  sample = analysis.sights[station].reported() else panic("it has a good report")
  Measurement {
    name: grid.stations[station].name,
    frequency: Thousandths.units(sample.frequency),
    angle: Thousandths.units(angle.wrap(sample.angle)),
    unwrapped: Thousandths.units(sample.angle),
    difference: analysis.differences[station].map(each => Thousandths.units(each.angle)),
  }
}

fn named_group(grid: Grid, group: Group, analysis: Analysis) -> NamedGroup {
  claim result.id == group.id and are_named(result.stations, grid, group.stations)

  reference =
    analysis.differences[group.stations[0]].map(each => grid.stations[each.reference].name)
  NamedGroup { id: group.id, reference, stations: names(grid, group.stations) }
}

fn named_corridor(grid: Grid, analysis: Analysis, corridor: Size) -> NamedCorridor {
  spec own = analysis.corridors[corridor]
  claim result.name == grid.corridors[corridor].name
  claim result.alarm == own.is_in_alarm and result.state == own.state
  claim result.angle?.units == own.lead?.angle and result.slip?.units == own.lead?.slip

  status = analysis.corridors[corridor]
  NamedCorridor {
    name: grid.corridors[corridor].name,
    alarm: status.is_in_alarm,
    state: status.state,
    angle: status.lead.map(lead => Thousandths.units(lead.angle)),
    slip: status.lead.map(lead => Thousandths.units(lead.slip)),
  }
}

fn events(grid: Grid, analysis: Analysis) -> List<Event> {
  var found = analysis.changes.map(change => change_event(grid, change))
  if analysis.notice is some(notice) { found.push(notice_event(grid, notice)) }
  for at, status in analysis.corridors {
    if status.alert is some(alert) { found.push(alert_event(grid.corridors[at].name, alert)) }
  }

  found
}

fn alert_event(corridor: Str, alert: Alert) -> Event {
  match alert {
    :raised(across) => :alarm(Raised { corridor, angle: Thousandths.units(across) })
    :cleared(reason) => :cleared(Cleared { corridor, reason })
  }
}

fn notice_event(grid: Grid, notice: Notice) -> Event {
  match notice {
    :began(first, unseen) =>
      :disturbance(Disturbance { first: names(grid, first), unseen: names(grid, unseen) })
    :spread(arrivals) => {
      began = arrivals[0].instant
      delays = arrivals.map(arrival => Delay {
        name: grid.stations[arrival.station].name,
        after_ms: timeline.of(grid).duration_of(arrival.instant - began).ms(),
      })

      :spread(Spread { began, arrivals: delays })
    }
  }
}

fn change_event(grid: Grid, change: Change) -> Event {
  claim match change {
    :split(behind, ahead) => result is :split(shown)
      and are_named(shown.behind, grid, behind)
      and are_named(shown.ahead, grid, ahead)
    :rejoined(older, newer) => result is :rejoined(shown)
      and shown.sides is [one, another]
      and are_named(one, grid, older)
      and are_named(another, grid, newer)
    :out_of_sight(group) => result is :out_of_sight(shown) and shown.group == group
  }

  match change {
    :split(behind, ahead) =>
      :split(Split { behind: names(grid, behind), ahead: names(grid, ahead) })
    :rejoined(older, newer) =>
      :rejoined(Rejoined { sides: [names(grid, older), names(grid, newer)] })
    :out_of_sight(group) => :out_of_sight(OutOfSight { group })
  }
}

pub fn gap(grid: Grid, first: Instant, last: Instant) -> Message {
  claim result.stands_for(grid, :gap(first, last))

  :gap(Gap { first, last, absent: grid.stations.map(station => station.name) })
}
