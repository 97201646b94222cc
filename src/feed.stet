// What the collector has published. It's the only state that it shares with readers.
import shared_state { SharedState, Visitor }
import tasks
import ./grid { Grid }
import ./journal { Journal }
import ./timeline { Instant }

const snapshot_history = 20s
const event_history = 1_000

pub const changed = tasks.Notify.new()

pub shared port Published = SharedState<Feed>

pub data Feed {
  snapshots: Journal,  // by instant
  events: Journal = Journal(event_history, 0),
}

pub type Stream = snapshots | events

pub fn Feed.journal(self, stream: Stream) -> read Journal {
  claim identical(result, if stream is :snapshots { @snapshots } else { @events })

  match stream {
    :snapshots => @snapshots
    :events => @events
  }
}

pub fn Feed.add(edit self, first: Instant, last: Instant, line: Str, event_lines: [Text]) {
  claim @snapshots.extends(old @snapshots, first, last, line)
  claim @events.next == old @events.next + event_lines.size

  @snapshots.add(first, last, line)
  for event_line in event_lines { @events.push(event_line) }
}

fn Feed.visit_tables(edit self, edit visitor: Visitor) {
  @snapshots.visit_tables(edit visitor)
  @events.visit_tables(edit visitor)
}

pub fn new(grid: Grid, first: Instant) -> SharedState<Feed> {
  snapshots = Journal(timeline.of(grid).count_in(snapshot_history), first)
  shared_state.new(Feed { snapshots }, Feed.visit_tables)
}
