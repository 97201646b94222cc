// How far any two stations have moved against each other, on balance, since both came into sight.
// A swing comes to nothing this way, while a slip adds up.
import ./rules/history { History, apart, is_ordinary, is_unbroken, kept_pace }
import ./timeline { Timeline }
import ./window { Span, Window, is_too_fast }

pub type Balance {
  pub readonly timeline: Timeline,
  spans: List<List<Span?>>,  // for each station, one for each that comes before it in the grid
  is_restarting: List<Bool>,
}
  claim every station, row in @spans { row.size == station }

spec fn span_in(spans: [List<Span?>], station: Int, other: Int) -> Span? {
  (later, earlier) = (max(station, other), min(station, other))
  if 0 <= earlier and later < spans.size and earlier < spans[later].size {
    spans[later][earlier]
  } else {
    none
  }
}

pub spec fn Balance.stayed_with(self, station: Int, other: Int) -> Bool {
  span_in(@spans, station, other) is some(Span { first, last, .. })
    and first.at < last.at
    and is_ordinary(last.difference - first.difference, last.at - first.at, @timeline.rate)
}

pub spec fn Balance.station_count(self) -> Int { @is_restarting.size }

pub spec fn Balance.restarts(self, station: Int) -> Bool { @is_restarting.get(station) else true }

// Nothing has changed, but that more stations may be restarting.
pub spec fn Balance.continues(self, was: Balance) -> Bool {
  identical(self, Balance { ..was, is_restarting: @is_restarting })
    and @station_count() == was.station_count()
    and every station: Int {
      if was.restarts(station) { @restarts(station) }
    }
}

// Each span's meetings really happened, and neither station was lost between the first and `end`.
pub spec fn Balance.is_from(self, history: History, end: Int) -> Bool {
  opaque

  every station in 0..@spans.size {
    every other in 0..station {
      is_true(span_in(@spans, station, other), history, station, other, end)
    }
  }
}

spec fn is_true(kept: Span?, history: History, station: Int, other: Int, end: Int) -> Bool {
  Span { first, last, .. } = kept else return true
  first.at <= last.at
    and apart(history, station, other, first.at, end) == first.difference
    and apart(history, station, other, last.at, end) == last.difference
}

// It's true up to the start of the window, and has been told of each station that was lost since.
pub spec fn Balance.is_ready(self, history: History, window: Window) -> Bool {
  @timeline == window.timeline
    and @is_from(history, window.start)
    and window.is_from(history)
    and every station: Int {
      @restarts(station) or is_unbroken(history, station, window.start, window.end())
    }
}

spec fn Balance.leads_to(self, span: Span?, window: Window, station: Int, other: Int) -> Bool {
  kept = if @restarts(station) or @restarts(other) { none } else { span_in(@spans, station, other) }
  is_extended(span, kept, window, station, other)
}

spec fn is_extended(span: Span?, was: Span?, window: Window, station: Int, other: Int) -> Bool {
  if span == was { return true }
  Span { first, last, .. } = span else return false
  window.difference(station, other, last.at) == last.difference
    and (first == was?.first
      or (first.at <= last.at and window.difference(station, other, first.at) == first.difference))
}

proof fn span_stays_true(
  was: Balance,
  span: Span?,
  window: Window,
  history: History,
  station: Size,
  other: Size,
) {
  require other < station < was.spans.size
  require was.is_ready(history, window), was.leads_to(span, window, station, other)
  claim is_true(span, history, station, other, window.end())
}

pub proof fn pace_was_seen(balance: Balance, history: History, end: Int) {
  require balance.is_from(history, end)
  claim every station: Int, other: Int {
    if balance.stayed_with(station, other) {
      kept_pace(history, station, other, end, balance.timeline.rate)
    }
  }
}

pub fn Balance.new(timeline: Timeline, station_count: Size) -> Balance {
  claim result.timeline == timeline and every history: History { result.is_from(history, 0) }

  Balance {
    timeline,
    spans: List.filled_by(station_count, station => List.filled<Span?>(station, none)),
    is_restarting: List.filled(station_count, false),
  }
}

// The station's movement will count from the next window that's added.
pub fn Balance.restart(edit self, station: Size) {
  claim @continues(old self) and @restarts(station)

  @is_restarting[station] = true
}

// Call this with every window, once it's full.
pub fn Balance.add(edit self, window: Window) {
  claim every history: History {
    if (old self).is_ready(history, window) { @is_from(history, window.end()) }
  }

  // This saves searching the whole window for each pair with a silent station.
  was_seen = List.filled_by(@spans.size, station => window.sighting_count(station) > 0)
  for station in 0..@spans.size {
    invariant every later in station..@spans.size { @spans[later] == (old @spans)[later] }
    invariant every done in 0..station {
      @spans[done].size == (old @spans)[done].size and every other in 0..@spans[done].size {
        (old self).leads_to(@spans[done][other], window, done, other)
      }
    }

    spec before = @spans
    for other in 0..station {
      invariant every later in other..station { @spans[station][later] == before[station][later] }
      invariant every done in 0..other {
        (old self).leads_to(@spans[station][done], window, station, done)
      }

      edit span = @spans[station][other]
      if @is_restarting[station] or @is_restarting[other] { span = none }
      if was_seen[station] and was_seen[other] { span = extended(span, window, station, other) }
    }
  }

  for edit is_restarting in @is_restarting { is_restarting = false }
  prove every history: History {
    if (old self).is_ready(history, window) { @is_from(history, window.end()) }
  } by {
    prove every station in 0..@spans.size {
      every other in 0..station {
        is_true(@spans[station][other], history, station, other, window.end())
      }
    } by {
      span_stays_true(old self, @spans[station][other], window, history, station, other)
    }
  }
}

fn extended(span: Span?, window: Window, station: Size, other: Size) -> Span? {
  claim is_extended(result, span, window, station, other)

  latest = window.span(station, other) else return span
  earlier = span else return latest
  if latest.is_sure and not earlier.is_sure {
    latest
  } else {
    Span { ..earlier, last: latest.last }
  }
}

// Whether two different stations have moved further than the ordinary pace allows. Returns none
// unless they were seen together at least twice.
pub fn Balance.has_moved(self, station: Size, other: Size) -> Bool? {
  claim if result == false { @stayed_with(station, other) }

  Span { first, last, .. } = try @span(station, other)
  if first.at == last.at { none } else { is_too_fast(first, last, @timeline) }
}

fn Balance.span(self, station: Size, other: Size) -> Span? {
  @spans[max(station, other)][min(station, other)]
}
