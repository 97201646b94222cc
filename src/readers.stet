// Serves one control room reader, which sends a command on each line.
import net
import shared_state
import tasks
import server/listener
import ./corridors { Status }
import ./feed { Published, Stream }
import ./grid { Grid }
import ./intake { Intake }
import ./journal { Entry, Journal }
import ./messages { Message }
import ./timeline { Instant }
import ./trend { Second, Trend }

const max_line_size = 64

// A stream that has nothing to say sends this often, which also finds a reader that has gone.
const heartbeat_interval = 5s

// A shutdown doesn't wake a stream, so it looks for one this often.
const shutdown_poll_interval = 500ms

pub const options: listener.Options = listener.Options {
  shutdown_timeout: 4s,
  files_per_connection: 0,
  memory_per_connection: 128 << 10,  // The largest snapshot is about half of this.
  limits: tasks.Limits { cpu: :per_slice(10s), memory: 1 << 20 },
}

type Command =
  | grid
  | status
  | latest
  | watch(from: Instant?)
  | events
  | corridor(name: Text)
  | trend(name: Text)

fn parse_command(line: [u8]) -> Command? {
  match (try line.utf8()).words().list() {
    ["grid"] => :grid
    ["status"] => :status
    ["latest"] => :latest
    ["watch"] => :watch(none)
    ["watch", from] => :watch(try from.to_int())
    ["events"] => :events
    ["corridor", name] => :corridor(name)
    ["trend", name] => :trend(name)
    else => none
  }
}

// A reader that's refused is told why, and then its connection closes.
type Refusal { reason: Text }

pub fn handle_connection(edit connection: listener.Connection, grid: Grid) {
  answer_commands(edit connection, grid) catch Refusal { reason } {
    connection.send(messages.error(reason).line())
  }
}

// A command that begins a stream is the last that's read, since a stream only ends by failing.
fn answer_commands(edit connection: listener.Connection, grid: Grid) {
  loop {
    connection.mark_idle()
    line = connection.read_line(max_line_size)

    // A bad line closes the connection, since the client may be speaking some other protocol.
    command = parse_command(line) else fail Refusal { reason: "unknown command" }
    match command {
      :grid => connection.send(Message.grid(copy grid).line())
      :status => connection.send(Message.status(Intake.current()).line())
      :latest => connection.send(latest_line())
      :watch(from) => follow(edit connection, :snapshots, start_of_watch(from))
      :events => follow(edit connection, :events, oldest(:events))
      :corridor(name) => {
        stream = Stream.corridor(find_corridor(grid, name))
        follow(edit connection, stream, next(stream))
      }
      :trend(name) => {
        corridor = find_corridor(grid, name)
        follow_trend(edit connection, grid, corridor, next(:corridor(corridor)))
      }
    }
  }
}

fn latest_line() -> Text {
  shared_state.read(Published, state => state.snapshots.latest())
    else messages.error("nothing is published yet").line()
}

fn start_of_watch(from: Instant?) -> Instant {
  coming = next(:snapshots)
  wanted = from else coming
  if wanted > coming { fail Refusal { reason: "the next instant is {coming}" } }

  // It may be in the middle of a gap.
  shared_state.read(Published, state => state.snapshots.start_of(wanted)) else wanted
}

fn find_corridor(grid: Grid, name: Str) -> Size {
  grid.corridor_named(name) else fail Refusal { reason: "unknown corridor" }
}

// Sends every line from `start` on. If one is no longer kept, the stream ends rather than skip it.
fn follow(edit connection: listener.Connection, stream: Stream, start: Int) {
  claim before entry_at(from, position) { from == stream and is_due(position, start) }
  claim before send_entry(_, sent) {
    last entry_at returned some(entry)
      and sent == entry
      and send_entry.calls.size + 1 == entry_at.calls.size
  }

  claim never uses listener.Connection.send except [send_entry, send_heartbeat]

  var position = start, follower = Follower { stream }
  loop {
    follower.wait_for(edit connection, position)
    entry = entry_at(stream, position) else fail follower.gone(position)
    send_entry(edit connection, entry)
    follower.note_sent()
    position = entry.next
  }
}

// Every entry that was fetched has been sent, and `position` is where the last of them ended.
spec fn is_due(position: Int, start: Int) -> Bool {
  send_entry.calls.size == entry_at.calls.size
    and ((not entry_at called and position == start)
      or (last entry_at returned some(entry) and position == entry.next))
}

fn entry_at(stream: Stream, position: Int) -> Entry<Text>? {
  claim any Journal<Text>.get(_, asked) returned found { asked == position and found == result }

  shared_state.read(Published, state => state.journal(stream).get(position))
}

fn send_entry(edit connection: listener.Connection, entry: Entry<Text>) {
  claim before listener.Connection.send(_, bytes) { bytes == entry.item.bytes }
  claim listener.Connection.send.calls.size == 1

  connection.send(entry.item)
}

// Goes through the corridor's instants from `start` on, as `follow` would, but only sends the
// seconds that they add up to, and the gaps.
fn follow_trend(edit connection: listener.Connection, grid: Grid, corridor: Size, start: Instant) {
  // It fetches each instant or gap in turn, and adds it once.
  claim before status_at(from, instant) {
    from == corridor
      and add_to_trend.calls.size == status_at.calls.size
      and ((not status_at called and instant == start)
        or (last status_at(_, asked) returned some(entry)
          and instant == if entry.item is none { entry.next } else { asked + 1 }))
  }

  claim before add_to_trend(_, added, _, _) {
    last status_at returned some(entry) and added == entry
  }

  var trend = Trend(grid.reports_per_second, start)
  var follower = Follower { stream: :corridor(corridor) }
  loop {
    follower.wait_for(edit connection, trend.next)
    entry = status_at(corridor, trend.next) else fail follower.gone(trend.next)
    for message in add_to_trend(edit trend, entry, grid, corridor) {
      connection.send(message.line())
      follower.note_sent()
    }
  }
}

// Returns the message for any second that the entry ends, and then the gap if it's one.
fn add_to_trend(
  edit trend: Trend,
  entry: Entry<Status?>,
  grid: Grid,
  corridor: Size,
) -> List<Message> {
  claim any ended: Second? {
    result.size == Int(ended is not none) + Int(entry.item is none)
      and (if ended is some(second) { result[0].shows(grid, corridor, second) })
      and match entry.item {
        some(status) => trend.has_added(old trend, status, ended)
        none => trend.has_skipped(old trend, entry.next, ended)
          and result[result.size - 1].stands_for(grid, :gap(old trend.next, entry.next - 1))
      }
  }

  first = trend.next
  ended = if entry.item is some(status) { trend.add(status) } else { trend.add_gap(entry.next) }
  var due = List<Message>()
  if ended is some(second) { due.push(messages.second(grid, corridor, second)) }
  if entry.item is none { due.push(messages.gap(grid, first, entry.next - 1)) }
  due
}

// The entry has no status if it's a gap.
fn status_at(corridor: Size, instant: Instant) -> Entry<Status?>? {
  claim any Journal<List<Status>?>.get(_, asked) returned found {
    asked == instant
      and found?.next == result?.next
      and if found is some(kept) {
        result is some(own) and match kept.item {
          some(statuses) => own.item is some(status) and statuses.get(corridor) == status
          none => own.item is none
        }
      }
  }

  entry = try shared_state.read(Published, state => state.statuses.get(instant))
  Entry { item: entry.item.map(statuses => statuses[corridor]), next: entry.next }
}

// What every stream does between its lines. `quiet_since` is none if one has just been sent.
type Follower { stream: Stream, quiet_since: MonotonicTime? = none }

fn Follower.note_sent(edit self) { @quiet_since = none }

// Returns once the stream has reached `position`. A heartbeat may be due even if it already has,
// since most instants give a trend nothing to send.
fn Follower.wait_for(edit self, edit connection: listener.Connection, position: Int) {
  loop {
    if @quiet_since is some(since) and Clock.monotonic() - since >= heartbeat_interval {
      send_heartbeat(edit connection)
      @note_sent()
    }

    if @quiet_since is none { @quiet_since = Clock.monotonic() }
    connection.flush()
    connection.mark_idle()
    if listener.is_draining() { fail listener.EndReason.draining }
    _ = connection.wait_for(feed.changed, shutdown_poll_interval, () => position < next(@stream))
    if position < next(@stream) { return }
  }
}

fn Follower.gone(self, position: Int) -> Refusal {
  Refusal { reason: "{position} isn't kept, and the oldest is {oldest(@stream)}" }
}

fn send_heartbeat(edit connection: listener.Connection) {
  connection.send(Message.heartbeat.line())
}

fn oldest(stream: Stream) -> Int {
  shared_state.read(Published, state => state.journal(stream).oldest)
}

fn next(stream: Stream) -> Int {
  shared_state.read(Published, state => state.journal(stream).next)
}

pub fn send_goodbye(socket: net.Conn, reason: listener.EndReason) {
  match reason {
    :full => _ = Net.write(socket, messages.error("too many readers").line())
    :too_long => _ = Net.write(socket, messages.error("line too long").line())
    :draining | :idle | :stopped(_) | :closed | :aborted => {}
  }
}
