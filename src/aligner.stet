// Gathers reports into instants, and decides when each is published. Only the server's clock moves
// it forward, so no station's timestamps can hurry it or hold it up.
import ./frame { Content, Timestamp }
import ./grid { Grid }
import ./report { Era, Reading, Report }
import ./timeline { Instant, Timeline }

// How far ahead of the server's clock a report may be.
const max_lead = 1s

// Further behind than this, as when the clock is set forward by years, empty instants are published
// together.
const max_backlog = 10s

pub type Outcome = accepted | duplicate | late | early

// `reports` has an item for each station.
pub data Row { instant: Instant, reports: List<Report> }

// A gap stands for consecutive instants at which every station was absent.
pub type Publication = row(Row) | gap(first: Instant, last: Instant)

pub fn Publication.first(self) -> Instant {
  match self {
    :row(row) => row.instant
    :gap(first, _) => first
  }
}

pub fn Publication.last(self) -> Instant {
  match self {
    :row(row) => row.instant
    :gap(_, last) => last
  }
}

pub type Aligner {
  timeline: Timeline,
  wait: Duration,
  pub readonly station_count: Size,
  pub readonly next: Instant,  // the first instant that hasn't been published
  pending: Map<Instant, List<Report>> = Map(),
  flagged_at: Map<Size, Instant> = Map(),  // by station, where its last bad clock frame was put
  eras: List<Era>,                         // by station
}
  claim @wait >= 0s and @eras.size == @station_count

  // Nothing is kept for an instant that has been published.
  claim every instant, reports in @pending { instant >= @next and reports.size == @station_count }

// The first instant is after `now`, so it can't be one that an earlier run published.
pub fn Aligner.new(grid: Grid, now: Moment) -> Aligner {
  line = timeline.of(grid)
  Aligner {
    timeline: line,
    wait: Duration.from_ms(grid.wait_ms),
    station_count: grid.stations.size,
    next: line.latest_by(now) + 1,
    eras: List.filled(grid.stations.size, 0),
  }
}

spec fn Aligner.held(self, instant: Instant, station: Int) -> Report {
  if @pending.get(instant) is some(reports) { reports.get(station) else :absent } else { :absent }
}

// A bad clock's timestamp may be anywhere. If it's out of range or well ahead, or the warning would
// be missed, the frame goes to the open instant nearest its arrival. That way readers still learn
// what's wrong.
fn Aligner.instant_for_warning(self, station: Size, time: Timestamp?, now: Moment) -> Instant {
  arrival = max(@timeline.nearest_to(now), @next)
  stamp = time else return arrival
  own = @timeline.nearest_to(stamp)
  is_ahead = stamp > now + min(@wait, max_lead / 2)
  is_repeat = own > @timeline.latest_by(now - @wait) and @is_flagged_since(station, own)
  is_missed = own < @next and not is_repeat
  if is_ahead or is_missed { arrival } else { own }
}

fn Aligner.is_flagged_since(self, station: Size, instant: Instant) -> Bool {
  @flagged_at.get(station) is some(flagged) and flagged >= instant
}

// What became of a station's report that was offered for the `target` instant.
spec fn Aligner.has_taken(
  self,
  was: Aligner,
  station: Size,
  sent: Report,
  target: Instant,
  now: Moment,
  outcome: Outcome,
) -> Bool {
  @next == was.next
    and @station_count == was.station_count
    and (outcome is :late) == (target < @next)
    and (outcome is :early) == (target >= @next and target > @timeline.latest_by(now + max_lead))
    and (if outcome is :duplicate { was.held(target, station) is not :absent })
    and (if outcome is :accepted { @held(target, station) == sent })
    and (if sent is :bad_clock and outcome is :duplicate { @held(target, station) is :bad_clock })
    // Every bad clock frame begins a new era for its station, whatever becomes of the frame.
    and (every other in 0..@station_count {
      @eras.get(other)
        == was.eras.get(other).map(era => era + Int(other == station and sent is :bad_clock))
    })
    // No other report is touched.
    and every instant: Instant, other: Int {
      if instant != target or other != station or outcome is not :accepted {
        @held(instant, other) == was.held(instant, other)
      }
    }
}

pub fn Aligner.offer(edit self, station: Size, content: Content, now: Moment) -> Outcome {
  require station < @station_count
  spec target = match content {
    :good(phasor) => (old @timeline).nearest_to(phasor.time)
    :bad_clock(time) => (old self).instant_for_warning(station, time, now)
  }

  spec sent = match content {
    :good(phasor) => Report.good(Reading(phasor, (old @eras)[station], old @timeline))
    :bad_clock(_) => Report.bad_clock
  }

  claim @has_taken(old self, station, sent, target, now, result)

  match content {
    :good(phasor) => {
      reading = Reading(phasor, @eras[station], @timeline)
      @hold(station, :good(reading), @timeline.nearest_to(phasor.time), now)
    }
    :bad_clock(time) => @offer_warning(station, time, now)
  }
}

fn Aligner.offer_warning(edit self, station: Size, time: Timestamp?, now: Moment) -> Outcome {
  require station < @station_count
  spec target = old @instant_for_warning(station, time, now)
  claim @has_taken(old self, station, :bad_clock, target, now, result)

  // The end of a wait never costs a bad clock its frame.
  claim if result is :late { target > @timeline.latest_by(now - @wait) }

  // Nor does an instant that went out early, unless the station was flagged then or since.
  claim if result is :late { @is_flagged_since(station, target) }

  instant = @instant_for_warning(station, time, now)
  @eras[station] += 1
  outcome = @hold(station, :bad_clock, instant, now)
  if outcome is :accepted { @flagged_at[station] = instant }
  outcome
}

// A station's first report for an instant stands, unless another says that its clock was bad.
fn Aligner.hold(edit self, station: Size, sent: Report, instant: Instant, now: Moment) -> Outcome {
  if instant < @next { return :late }
  if instant > @timeline.latest_by(now + max_lead) { return :early }

  edit reports =
    @pending.get_or_insert_by(instant, () => List.filled(@station_count, Report.absent))
  is_news = match reports[station] {
    :absent => true
    :good(_) => sent is :bad_clock
    :bad_clock => false
  }

  if not is_news { return :duplicate }
  reports[station] = sent
  :accepted
}

fn Aligner.is_next_complete(self) -> Bool {
  reports = @pending.get(@next) else return false
  reports.all(report => report is not :absent)
}

// Returns what's next, if it's ready. An instant is ready once it has come and every station has
// reported, or else once its wait is over.
pub fn Aligner.publish(edit self, now: Moment) -> Publication? {
  // Each publication begins just where the one before it ended.
  claim match result {
    some(publication) => old @next == publication.first() <= publication.last() == @next - 1
    none => identical(self, old self)
  }

  claim @eras == old @eras

  // Nothing is published ahead of its time, and nothing waits for a silent station.
  claim if result is not none { @next - 1 <= @timeline.latest_by(now) }
  claim if old @next <= @timeline.latest_by(now - @wait) { result is not none }

  // A station is only called absent once it has had its whole wait.
  claim if result is some(:row(row)) and row.reports.has(:absent) {
    row.instant <= @timeline.latest_by(now - @wait)
  }

  claim if result is some(:gap(_, last)) { last <= @timeline.latest_by(now - @wait) }

  // What's published is just what was reported, and later instants keep their reports.
  claim if result is some(:row(row)) {
    row.reports.size == @station_count and every station in 0..@station_count {
      row.reports[station] == (old self).held(row.instant, station)
    }
  }

  claim if result is some(:gap(first, last)) {
    every instant in first..=last { not (old @pending).has(instant) }
  }

  claim every instant: Instant, station: Int {
    if instant >= @next { @held(instant, station) == (old self).held(instant, station) }
  }

  first = @next
  overdue = @timeline.latest_by(now - @wait)
  if first > @timeline.latest_by(now) { return none }
  if first > overdue and not @is_next_complete() { return none }

  if overdue - first > @timeline.count_in(max_backlog) and not @pending.has(first) {
    var last = overdue
    for instant, _ in @pending { last = min(last, instant - 1) }
    @next = last + 1
    return :gap(first, last)
  }

  reports = @pending.swap_remove(first) else List.filled(@station_count, Report.absent)
  @next += 1
  :row(Row { instant: first, reports })
}
