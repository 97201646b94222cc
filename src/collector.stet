// Receives frames and publishes instants. One task does it all and owns all of the working state.
import json
import net
import shared_state
import tasks
import ./aligner { Aligner, Publication }
import ./corridors { Status }
import ./feed { Feed, Published }
import ./frame
import ./grid { Grid, max_stations }
import ./intake { Intake }
import ./messages { Message }
import ./monitor { Monitor }

// How often the clock is looked at while no frames arrive.
const poll_interval = 10ms

// This is more than the socket's buffer holds, but keeps a flood from putting off publication.
const max_batch = 8_192

// Anything up to an Ethernet payload is read, so that it can be counted as damaged.
const max_datagram_size = 1_500

pub type Collector {
  grid: Grid,
  positions: Map<u16, Size>,  // each station's position in the grid, by its id
  aligner: Aligner,
  monitor: Monitor,
}

pub fn Collector.new(grid: Grid, take aligner: Aligner) -> Collector {
  var positions = Map<u16, Size>()
  for position, station in grid.stations { positions[station.id] = position }
  Collector { grid, positions, aligner, monitor: Monitor(grid) }
}

// Runs until it's canceled, or the socket fails.
pub fn Collector.run(edit self, socket: net.Socket) {
  // Each publication is shared before the next is asked for, and nothing else is shared.
  claim after Aligner.publish returned some(released) {
    Collector.share(publication: released) called
  }

  claim before Collector.share(_, shared) {
    last Aligner.publish returned some(released) and shared == released
  }

  while tasks.yield_now() {
    var bytes = List<u8>()
    match tasks.limit_waits(
      poll_interval,
      () => Udp.receive(socket, edit bytes, max_datagram_size),
    ) {
      :ok(_, _) => @take_datagram(bytes)
      :timed_out | :refused => {}
      :closed | :canceled | :malformed => return
    }

    // The clock is read first, so that no station is called absent while its frame is in the
    // socket's buffer.
    now = Clock.now()
    @take_waiting_datagrams(socket, max_batch)
    while @aligner.publish(now) is some(publication) {
      @share(publication)

      // The end of one wait can release hundreds of instants, which take long enough for the
      // socket's buffer to overflow. A small batch keeps up with the stations, but not with a
      // flood.
      @take_waiting_datagrams(socket, max_stations)
    }
  }
}

fn Collector.take_waiting_datagrams(edit self, socket: net.Socket, limit: Size) {
  var bytes = List<u8>()
  for _ in 0..limit {
    if Udp.receive_now(socket, edit bytes, max_datagram_size) is not :ok(_, _) { return }
    @take_datagram(bytes)
    bytes.clear()
  }
}

fn Collector.take_datagram(edit self, bytes: [u8]) {
  received = frame.decode(bytes) else return Intake.count_damaged()
  match @positions.get(received.station_id) {
    some(station) =>
      Intake.count_frame(station, @aligner.offer(station, received.content, Clock.now()))
    none if received.is_in_range => Intake.count_unknown()
    none => Intake.count_damaged()
  }
}

fn Collector.share(edit self, publication: Publication) {
  // What's kept for readers under these instants is the JSON of this very publication.
  claim before Feed.add(_, first, last, line, _, _, _) {
    first == publication.first() and last == publication.last() and any meant: Message {
      json.means(line, meant) and meant.stands_for(old @grid, publication)
    }
  }

  claim Feed.add called

  // Trends are given the statuses that the snapshot shows, and none for a gap.
  claim before Feed.add(_, _, _, _, _, _, statuses) {
    if publication is :gap(_, _) {
      statuses is none
    } else {
      last Monitor.observe returned analysis and statuses == analysis.corridors
    }
  }

  // An alarm stands through a gap.
  claim if publication is :gap(_, _) { @monitor.resumes(old @monitor) }

  var statuses: List<Status>? = none
  message = match publication {
    :row(row) => {
      analysis = @monitor.observe(row)
      statuses = analysis.corridors
      messages.snapshot(@grid, row, analysis)
    }
    :gap(first, last) => {
      @monitor = @monitor.after_gap(@grid)
      messages.gap(@grid, first, last)
    }
  }

  (line, event_lines) = (message.line(), message.event_lines())
  corridor_lines = message.corridor_lines(@grid)
  shared_state.change(Published, (state, tx) => {
    state.add(publication.first(), publication.last(), line, event_lines, corridor_lines, statuses)
    tx.wake_all(feed.changed)
  })
}
