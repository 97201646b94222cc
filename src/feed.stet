// What the collector has published. It's the only state that it shares with readers.
import shared_state { SharedState, Visitor }
import tasks
import ./corridors { Status }
import ./grid { Grid }
import ./journal { Journal }
import ./timeline { Instant }

const snapshot_history = 20s
const event_history = 1_000

pub const changed = tasks.Notify.new()

pub shared port Published = SharedState<Feed>

pub data Feed {
  snapshots: Journal<Text>,        // by instant
  corridors: List<Journal<Text>>,  // for each corridor, by instant
  events: Journal<Text> = Journal(event_history, 0),

  // What the corridors' lines say, or none for a gap. It always has the same instants as they do.
  statuses: Journal<List<Status>?>,
}

pub type Stream = snapshots | events | corridor(Size)

pub fn Feed.journal(self, stream: Stream) -> read Journal<Text> {
  claim match stream {
    :snapshots => identical(result, @snapshots)
    :events => identical(result, @events)
    :corridor(at) => identical(result, @corridors[at])
  }

  match stream {
    :snapshots => @snapshots
    :events => @events
    :corridor(at) => @corridors[at]
  }
}

pub fn Feed.add(
  edit self,
  first: Instant,
  last: Instant,
  line: Str,
  event_lines: [Text],
  corridor_lines: [Text],
  statuses: List<Status>?,
) {
  require corridor_lines.size == @corridors.size
  claim @snapshots.extends(old @snapshots, first, last, line)
  claim @events.next == old @events.next + event_lines.size
  claim @corridors.size == corridor_lines.size and every at, journal in @corridors {
    journal.extends((old @corridors)[at], first, last, corridor_lines[at])
  }

  claim @statuses.extends(old @statuses, first, last, statuses)

  @snapshots.add(first, last, line)
  @statuses.add(first, last, statuses)
  for event_line in event_lines { @events.push(event_line) }
  for at, edit journal in @corridors { journal.add(first, last, corridor_lines[at]) }
}

fn Feed.visit_tables(edit self, edit visitor: Visitor) {
  @snapshots.visit_tables(edit visitor)
  @events.visit_tables(edit visitor)
  @statuses.visit_tables(edit visitor)
  for edit journal in @corridors { journal.visit_tables(edit visitor) }
}

pub fn new(grid: Grid, first: Instant) -> SharedState<Feed> {
  capacity = timeline.of(grid).count_in(snapshot_history)
  corridors = grid.corridors.map(_ => Journal<Text>(capacity, first))
  shared_state.new(
    Feed { snapshots: Journal(capacity, first), corridors, statuses: Journal(capacity, first) },
    Feed.visit_tables,
  )
}
