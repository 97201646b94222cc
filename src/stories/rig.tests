// What the tests share: the six stations of grid.json, a way to play their conduct through a
// monitor, and the story of what it made of them.
import math { pi }
import ../alarm { Reason }
import ../aligner { Row }
import ../angle { degree }
import ../corridors { State }
import ../frame { Frame }
import ../grid { Corridor, Grid, Limit, Rate, Station }
import ../groups { Change, GroupId }
import ../messages { Cleared, Event, NamedCorridor, Raised, Rejoined, Snapshot, Split, Thousandths }
import ../monitor { Analysis, Monitor }
import ../report { Reading, Report }

pub const names: List<Text> = [
  "ashford", "birchley", "coldwater", "dunmore", "eastgate", "fernhill",
]

pub const ashford = 0
pub const birchley = 1
pub const coldwater = 2
pub const dunmore = 3
pub const eastgate = 4
pub const fernhill = 5

pub const west: List<Size> = [ashford, birchley, coldwater]
pub const east: List<Size> = [dunmore, eastgate, fernhill]
pub const all_but_fernhill: List<Size> = west + [dunmore, eastgate]

pub fn between(name: Str, from: Size, to: Size, limit: Limit = 30) -> Corridor {
  Corridor { name, from: names[from], to: names[to], limit }
}

pub const just_tie: List<Corridor> = [between("tie", coldwater, dunmore)]

pub fn sample_grid(corridors: [Corridor] = just_tie, rate: Rate = 50) -> Grid {
  stations = List.filled_by(6, at => Station { id: u16(at + 1), name: names[at] })
  Grid { nominal_hz: 50, reports_per_second: rate, wait_ms: 100, stations, corridors }
}

const sample_angles = [170_000, 161_000, 152_000, 143_000, 134_000, 125_000]

// The frame of a station that has always run at 50 Hz, with `error` added to its angle.
pub fn steady_frame(station: Size, time: Moment, error: Int = 0) -> Frame {
  Frame {
    station_id: u16(station + 1),
    time,
    has_bad_clock: false,
    frequency: 50_000,
    angle: angle.wrap(sample_angles[station] + error),
  }
}

// What a station does at one instant.
pub data Conduct {
  deviation: Int = 0,  // from 50 Hz, in millihertz
  error: Int = 0,      // added to the angle that it reports
  is_silent: Bool = false,
  has_bad_clock: Bool = false,
}

fn Conduct.report(self, actual: Int) -> Report {
  if @is_silent { return :absent }
  if @has_bad_clock { return :bad_clock }
  :good(Reading { frequency: 50_000 + @deviation, angle: angle.wrap(actual + @error) })
}

// East breaks away at 5 s, and goes on slipping at 7° a second.
pub fn breakaway(station: Size, time: Duration) -> Int {
  if west.has(station) or time < 5s { 0 } else if time < 7s { 500 } else { 20 }
}

// 20 mHz either way, once in two seconds.
pub fn swing(time: Duration) -> Int {
  (20.0 * (time.float_seconds() * pi).sin()).round().to_int() else panic("it's small")
}

// When a station turns at the frequency that it reports. Tests that pin a seed or an instant rely
// on this to the thousandth of a degree, so they'd check something else with the other motion.
type Motion =
  | until_next_report  // The angle is rounded afresh at each instant.
  | since_last_report  // Each step is rounded toward zero.

// The stations in the field, whose angles follow their frequencies whether or not they're reported.
pub type Field {
  grid: Grid,
  monitor: Monitor,
  motion: Motion,
  pub readonly instant: Int = 0,
  pub angles: [Int; 6],       // the true ones, but for what `totals` adds
  totals: [Int; 6] = [0; 6],  // of the deviations that held until the next report
}

// Each station's angle begins 9° behind the one before.
pub fn sample_field(corridors: [Corridor] = just_tie, rate: Rate = 50) -> Field {
  grid = sample_grid(corridors, rate)
  Field { grid, monitor: Monitor(grid), motion: :until_next_report, angles: sample_angles }
}

// The east begins about half a turn from the west, and there are no corridors.
pub fn opposed_field(rate: Rate = 50) -> Field {
  angles = [170_000, 160_000, 150_000, -20_000, -30_000, -40_000]
  Field { ..sample_field([], rate), motion: :since_last_report, angles }
}

// Returns the station's true angle at the next instant, when it reports this deviation.
fn Field.turn(edit self, station: Size, deviation: Int) -> Int {
  rate = @grid.reports_per_second
  gained = @totals[station].mul_div(360, rate, :half_up) else panic("it's small")
  match @motion {
    :until_next_report => @totals[station] += deviation
    :since_last_report => @angles[station] += deviation * 360 / rate
  }

  @angles[station] + gained
}

fn Field.next_row(edit self, conduct_of: fn(Size) -> Conduct) -> Row {
  var reports = List<Report>()
  for station in 0..6 {
    conduct = conduct_of(station)
    reports.push(conduct.report(@turn(station, conduct.deviation)))
  }

  @instant += 1
  Row { instant: @instant, reports }
}

pub fn Field.step(edit self, conduct_of: fn(Size) -> Conduct) -> Analysis {
  row = @next_row(conduct_of)
  @monitor.observe(row)
}

// Like `step`, but returns what readers are shown.
pub fn Field.show(edit self, conduct_of: fn(Size) -> Conduct) -> Snapshot {
  row = @next_row(conduct_of)
  snapshot_of(@grid, row, @monitor.observe(row))
}

fn snapshot_of(grid: Grid, row: Row, analysis: Analysis) -> Snapshot {
  :snapshot(snapshot) = messages.snapshot(grid, row, analysis) else panic("it is one")
  snapshot
}

// An analysis leaves out a station whose frame was just missed, and this doesn't.
pub fn Field.shown_group(self, station: Size) -> GroupId? { monitor.shown_group(@monitor, station) }

// Makes a gap of so many instants, through which the stations run on.
pub fn Field.skip(edit self, count: Size, conduct_of: fn(Size) -> Conduct) {
  for _ in 0..count { _ = @next_row(conduct_of) }
  @monitor = @monitor.after_gap(@grid)
}

// How long the server has been up by the first frame. The test runs once with each, so that the
// two-second judgments fall at various points of its story.
pub fn each_head_start() -> Duration { each(0s, 600ms, 1020ms, 1700ms) }

// `conduct_at` is given a station and the time since the first frame.
pub fn play(
  take field: Field,
  length: Duration,
  conduct_at: fn(Size, Duration) -> Conduct,
) -> Story {
  var story = Story(field.grid, start: 0s)
  for _ in 0..story.position(each_head_start()) { _ = field.step(_ => Conduct { is_silent: true }) }
  for at in 0..=story.position(length) {
    row = field.next_row(station => conduct_at(station, story.time_at(at)))
    story.add(row, field.monitor.observe(row))
  }

  story
}

// What was made of each instant, and what readers were shown of it. Times are from the first frame.
pub type Story {
  grid: Grid,
  start: Duration,  // the time of its first instant
  pub readonly analyses: List<Analysis> = [],
  pub readonly snapshots: List<Snapshot> = [],
  pub readonly changes: List<Change> = [],
}

pub fn Story.new(grid: Grid, start: Duration) -> Story { Story { grid, start } }

// Call this for consecutive instants.
pub fn Story.add(edit self, row: Row, take analysis: Analysis) {
  @snapshots.push(snapshot_of(@grid, row, analysis))
  @changes += analysis.changes
  @analyses.push(analysis)
}

pub fn Story.position(self, time: Duration) -> Size {
  (time - @start).ms() * @grid.reports_per_second / 1_000
}

pub fn Story.time_at(self, position: Size) -> Duration {
  @start + 1s * position / @grid.reports_per_second
}

pub fn Story.time_of(self, change: Change) -> Duration {
  @time_at(@analyses.find_where(analysis => analysis.changes.has(change)) else panic("it happened"))
}

// A stretch of a story includes `from`, but not `to`.
pub fn Story.during(self, from: Duration, to: Duration) -> [Analysis] {
  @analyses[@position(from)..@position(to)]
}

pub fn Story.shown_during(self, from: Duration, to: Duration) -> [Snapshot] {
  @snapshots[@position(from)..@position(to)]
}

pub fn Story.shown_from(self, time: Duration) -> [Snapshot] { @snapshots[@position(time)..] }

pub fn Story.shown_at(self, time: Duration) -> Snapshot { @snapshots[@position(time)] }

pub fn Story.events_where(self, is_wanted: fn(Event) -> Bool) -> List<(Duration, Event)> {
  var found = List<(Duration, Event)>()
  for at, snapshot in @snapshots {
    for event in snapshot.events {
      if is_wanted(event) { found.push((@time_at(at), event)) }
    }
  }

  found
}

// Every event but the disturbances, with its time.
pub fn Story.main_events(self) -> List<(Duration, Event)> {
  @events_where(event => event is not (:disturbance(_) | :spread(_)))
}

pub fn raised(across: Thousandths, corridor: Str = "tie") -> Event {
  :alarm(Raised { corridor, angle: across })
}

pub fn cleared(reason: Reason, corridor: Str = "tie") -> Event {
  :cleared(Cleared { corridor, reason })
}

pub const east_splits: Event = :split(Split { behind: names[..3], ahead: names[3..] })
pub const east_rejoins: Event = :rejoined(Rejoined { sides: [names[..3], names[3..]] })

// Each group is given by its id and its stations.
pub fn Story.expect_groups(self, from: Duration, to: Duration, expected: [(Int, List<Size>)]) {
  named = expected.map(((id, stations)) => (id, stations.map(station => names[station])))
  for snapshot in @shown_during(from, to) {
    expect snapshot.groups.map(group => (group.id, group.stations)) == named
  }
}

pub fn Story.expect_unwrapped(self, from: Duration, to: Duration, station: Size, degrees: Int) {
  for analysis in @during(from, to) {
    expect analysis.sights[station].sample()?.angle == degrees * degree
  }
}

pub fn Story.expect_difference(self, from: Duration, to: Duration, station: Size, degrees: Int) {
  for analysis in @during(from, to) {
    expect analysis.differences[station]?.angle == degrees * degree
  }
}

// Only `members` have differences, and those are from the first of them.
pub fn Story.expect_measured(self, from: Duration, to: Duration, members: [Size]) {
  for analysis in @during(from, to) {
    for station, difference in analysis.differences {
      expect analysis.sights[station] is :seen(_)
      expect difference?.reference == if members.has(station) { members[0] } else { none }
    }
  }
}

// The first corridor at that time.
pub fn Story.corridor_at(self, time: Duration) -> NamedCorridor { @shown_at(time).corridors[0] }

pub fn Story.corridor_during(self, from: Duration, to: Duration) -> List<NamedCorridor> {
  @shown_during(from, to).map(snapshot => snapshot.corridors[0])
}

pub fn Story.expect_angle(
  self,
  from: Duration,
  to: Duration,
  state: State,
  expected: Thousandths?,
) {
  for shown in @corridor_during(from, to) { expect (shown.state, shown.angle) == (state, expected) }
}

pub fn Story.first_joined(self, from: Duration) -> Duration {
  var time = from
  while @corridor_at(time).state is not :joined { time += 20ms }
  time
}
