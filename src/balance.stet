// How far any two stations have moved against each other, on balance, since both came into sight.
// A swing comes to nothing this way, while a slip adds up.
import ./timeline { Timeline }
import ./window { Meeting, Window, ordinary_pace }

// Any two stations may seem to be in step for less time than this.
const min_time_in_step = 1s

data Span { first: Meeting, last: Meeting, was_in_step: Bool }

pub type Balance {
  timeline: Timeline,
  spans: List<List<Span?>>,  // for each station, one for each that comes before it in the grid
  is_restarting: List<Bool>,
}

spec fn span_in(spans: [List<Span?>], station: Int, other: Int) -> Span? {
  (later, earlier) = (max(station, other), min(station, other))
  if 0 <= earlier and later < spans.size and earlier < spans[later].size {
    spans[later][earlier]
  } else {
    none
  }
}

pub spec fn Balance.remembers_in_step(self, station: Int, other: Int) -> Bool {
  span_in(@spans, station, other) is some(span) and span.was_in_step
}

pub spec fn Balance.restarts(self, station: Int) -> Bool { @is_restarting.get(station) else true }

// Nothing has changed, but that more stations may be restarting.
pub spec fn Balance.continues(self, was: Balance) -> Bool {
  identical(self, Balance { ..was, is_restarting: @is_restarting }) and every station: Int {
    if was.restarts(station) { @restarts(station) }
  }
}

pub fn Balance.new(timeline: Timeline, station_count: Size) -> Balance {
  Balance {
    timeline,
    spans: List.filled_by(station_count, station => List.filled<Span?>(station, none)),
    is_restarting: List.filled(station_count, false),
  }
}

// The station's movement will count from the next window that's added.
pub fn Balance.restart(edit self, station: Size) {
  claim @continues(old self) and @restarts(station)

  @is_restarting[station] = true
}

// Call this with every window, once it's full.
pub fn Balance.add(edit self, window: Window) {
  // This saves searching the whole window for each pair with a silent station.
  was_seen = List.filled_by(@spans.size, station => window.sighting_count(station) > 0)
  for station, edit spans in @spans {
    for other, edit span in spans {
      if @is_restarting[station] or @is_restarting[other] { span = none }
      if not (was_seen[station] and was_seen[other]) { continue }
      last = window.last_meeting(station, other) else continue
      first = span?.first else window.first_meeting(station, other) else panic("they met")
      is_in_step = last.at - first.at >= @timeline.count_in(min_time_in_step)
        and not is_too_fast(first, last, @timeline)
      span = Span { first, last, was_in_step: is_in_step or span?.was_in_step == true }
    }
  }

  for edit is_restarting in @is_restarting { is_restarting = false }
}

// Whether two different stations have moved further than the ordinary pace allows. Returns none
// unless they were seen together at least twice.
pub fn Balance.has_moved(self, station: Size, other: Size) -> Bool? {
  Span { first, last, .. } = try @span(station, other)
  if first.at == last.at { none } else { is_too_fast(first, last, @timeline) }
}

// Whether two different stations were within the ordinary pace at the end of any window.
pub fn Balance.was_ever_in_step(self, station: Size, other: Size) -> Bool {
  claim result == @remembers_in_step(station, other)

  @span(station, other)?.was_in_step == true
}

fn Balance.span(self, station: Size, other: Size) -> Span? {
  @spans[max(station, other)][min(station, other)]
}

fn is_too_fast(first: Meeting, last: Meeting, timeline: Timeline) -> Bool {
  (last.difference - first.difference).abs() * timeline.rate > ordinary_pace * (last.at - first.at)
}
