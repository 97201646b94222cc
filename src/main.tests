// These tests run the real main on a simulated network and clock.
import json
import tasks
import server/scenarios {
  checkpoint, move_clock, start, write_bytes_until, run_command, send_sigterm, udp_connect_to, wait,
  write_bytes,
}
import ./angle { degree, wrap }
import ./frame { Frame }
import ./grid { Grid }
import ./messages { Message, NamedGroup, NamedSecond, Snapshot, TimedEvent }
import ./stories/rig { between, coldwater, dunmore, sample_grid, steady_frame }
import ./timeline
import ./trend { Average, Second }

with scenarios

const grid_file = `{"nominal_hz":50,"reports_per_second":10,"wait_ms":500,"stations":[`
  + `{"id":7,"name":"north"},{"id":3,"name":"south"}]}`

const serve_command = "serve --grid grid.json --frames 127.0.0.1:4713 --readers 127.0.0.1:8090"

fn with_server(scenario: fn()) { with_server_on(grid_file, scenario) }

fn with_server_for(grid: Grid, scenario: fn()) { with_server_on(json.encode(grid), scenario) }

fn with_server_on(file: Str, scenario: fn()) {
  scenarios.run(
    main,
    settings: serve_command.words().list(),
    files: [("grid.json", file)],
    scenario,
  )
}

// Sends text on the named connection, which stays open, and returns what arrives.
fn send(connection: Str, text: Str) -> Text {
  write_bytes(connection, text, 1s).bytes().utf8_lossy()
}

const north: u16 = 7
const south: u16 = 3

// The first instant that's still to come.
fn coming_instant() -> Int { checkpoint().at / 100 + 1 }

fn wait_until(ms: Int) { wait(Duration.from_ms(ms - checkpoint().at)) }

fn send_datagram(instrument: Str, bytes: [u8]) {
  udp_connect_to(instrument, 4713)
  expect write_bytes(instrument, bytes, 1ms).bytes().is_empty()
}

fn frame_for(station_id: u16, instant: Int, angle: Int, has_bad_clock: Bool = false) -> List<u8> {
  time = Moment.from_ms(instant * 100)
  Frame { station_id, time, has_bad_clock, frequency: 50_000, angle }.encode()
}

fn send_frame(station_id: u16, instant: Int, angle: Int, has_bad_clock: Bool = false) {
  send_datagram("station-{station_id}", frame_for(station_id, instant, angle, has_bad_clock))
}

fn latest() -> Snapshot {
  :snapshot(snapshot) = json.decode<Message>(send("asker", "latest\n")) else panic("no snapshot")
  snapshot
}

test "a snapshot has what was reported, and lists the absent" {
  with_server(() => {
    expect send("reader", "latest\n").contains("nothing is published yet")
    instant = coming_instant()
    send_frame(south, instant, -12_345)
    wait_until(instant * 100 + 550)
    expect send("reader", "latest\n")
      == `{"type":"snapshot","instant":`
        + "{instant},\"time\":\"{Moment.from_ms(instant * 100)}\","
        + `"absent":["north"],"bad_clock":[],`
        + `"stations":[{"name":"south","frequency":50.000,"angle":-12.345,"unwrapped":-12.345}],`
        + `"groups":[],"events":[]}`
        + "\n"
  })
}

test "a station with a bad clock is listed without its numbers" {
  with_server(() => {
    instant = coming_instant()
    send_frame(north, instant, 0)
    send_frame(south, instant, 0, has_bad_clock: true)
    wait_until(instant * 100 + 450)
    snapshot = latest()
    expect snapshot.instant == instant and snapshot.absent.is_empty()
    expect snapshot.bad_clock == ["south"] and snapshot.stations.map(each => each.name) == ["north"]
  })
}

test "damaged datagrams and strangers change nothing" {
  with_server(() => {
    instant = coming_instant()
    send_datagram("stranger", "hello")
    send_datagram("stranger", frame_for(north, instant, 0) + [0])
    send_datagram("stranger", frame_for(north, instant, 0).reversed())
    send_frame(99, instant, 0)
    send_frame(south, instant, 0)
    wait_until(instant * 100 + 550)
    snapshot = latest()
    expect snapshot.instant == instant and snapshot.absent == ["north"]
  })
}

fn messages_in(bytes: [u8]) -> List<Message> {
  bytes.utf8_lossy().lines().map(line => json.decode<Message>(line))
}

// Like `send`, but goes on listening for the whole time, and parses the lines.
fn listen(connection: Str, text: Str, time: Duration) -> List<Message> {
  messages_in(write_bytes_until(connection, text, time, _ => false).bytes())
}

fn snapshots_in(messages: [Message]) -> List<Snapshot> {
  messages.filter_map(message => if message is :snapshot(snapshot) { snapshot } else { none })
}

// Checks that the messages cover each instant from `first` on once and in order, and returns the
// one that follows them.
fn expect_unbroken(messages: [Message], first: Int) -> Int {
  var next = first
  for message in messages {
    if message is :snapshot(snapshot) {
      expect snapshot.instant == next
      next += 1
    } else if message is :corridor(line) {
      expect line.instant == next
      next += 1
    } else if message is :gap(gap) {
      expect gap.first == next and gap.last >= next and gap.absent == ["north", "south"]
      next = gap.last + 1
    } else {
      expect message is :heartbeat
    }
  }

  next
}

test "readers see an angle go smoothly through the seam" {
  with_server(() => {
    first = coming_instant()
    for offset, angle in [178_000, -179_000, -176_000] { send_frame(north, first + offset, angle) }
    snapshots = snapshots_in(listen("reader", "watch {first}\n", 1s))
    expect snapshots[..3].map(each => each.stations[0].unwrapped) == [178.0, 181.0, 184.0]
    expect snapshots[..3].map(each => each.stations[0].angle) == [178.0, -179.0, -176.0]
  })
}

test "readers see angle differences once the stations are grouped" {
  with_server(() => {
    first = coming_instant()
    for instant in first..first + 25 {
      wait_until(instant * 100)
      send_frame(north, instant, 170_000)
      send_frame(south, instant, -165_000)
    }

    snapshot = latest()
    expect snapshot.stations.map(each => each.difference) == [0.0, 25.0]
    expect snapshot.groups
      == [NamedGroup { id: 1, reference: "north", stations: ["north", "south"] }]
  })
}

test "after a start or a gap, a station that slips has its readings shown, but no group" {
  with_server(() => {
    for _ in 0..2 {
      first = coming_instant()
      for offset in 0..45 {
        wait_until((first + offset) * 100)
        send_frame(north, first + offset, 0)
        send_frame(south, first + offset, 700 * offset)
      }

      snapshot = latest()
      expect snapshot.groups == [NamedGroup { id: 1, reference: "north", stations: ["north"] }]
      expect snapshot.stations.map(each => (each.angle, each.difference))
        == [(0.0, 0.0), (30.8, none)]
      move_clock(1h)
      wait(1s)
    }
  })
}

test "the simulator's split reaches a reader" {
  with_server(() => {
    first = coming_instant()
    result =
      run_command("simulate --grid grid.json --to 127.0.0.1:4713 --scene split --duration 7s")
    expect result.exit_code == 0
    snapshots = snapshots_in(listen("reader", "watch {first}\n", 100ms))
    expect snapshots[60].groups.map(group => group.stations) == [["north"], ["south"]]
  })
}

test "a split is remembered through a silence, but not through a gap" {
  with_server(() => {
    has_gap = each(false, true)
    _ = run_command("simulate --grid grid.json --to 127.0.0.1:4713 --scene split --duration 7s")
    if has_gap { move_clock(1h) }
    wait(15s)
    _ = run_command("simulate --grid grid.json --to 127.0.0.1:4713 --duration 4s")
    expect latest().groups.map(group => (group.id, group.stations.size)) == [(1, 2)]
    expect send("reader", "events\n").count(`"kind":"rejoined"`) == if has_gap { 0 } else { 1 }
  })
}

test "a reader of events gets the earlier ones, and then each new one" {
  with_server(() => {
    _ = run_command("simulate --grid grid.json --to 127.0.0.1:4713 --scene trip --duration 8s")
    lines = send("reader", "events\n").lines().map(line => line.cut_text(`"event":`).1 else "")
    expect lines.size == 2 and lines[0] == `{"kind":"disturbance","first":["south"],"unseen":[]}}`
    expect lines[1].ends_with(
      `"arrivals":[{"name":"south","after_ms":0},{"name":"north","after_ms":300}]}}`
    )
    expect listen("reader", "", 1s) is [:event(TimedEvent { event: :out_of_sight(_), .. })]
    move_clock(1h)
    expect listen("reader", "", 1s) is [:gap(_)]
  })
}

test "the status says what became of each datagram" {
  with_server(() => {
    instant = coming_instant()
    for offset in [0, 0, 1, -50, -60, -70] { send_frame(north, instant + offset, 0) }
    send_frame(south, instant + 50, 0)
    for id in [98, 99] { send_frame(u16(id), instant, 0) }
    send_datagram("stranger", "x".repeat(100))
    expect send("reader", "status\n")
      == `{"type":"status","damaged":1,"unknown_station":2,"stations":[`
        + `{"name":"north","accepted":2,"duplicate":1,"late":3,"early":0},`
        + `{"name":"south","accepted":0,"duplicate":0,"late":0,"early":1}]}`
        + "\n"
  })
}

test "readers that watch while stations send all see the same instants, once and in order" {
  with_server(() => {
    first = coming_instant()
    streams = simulate(only: [], () => tasks.map_index(4, client => {
      if client >= 2 { return listen("reader-{client}", "watch {first}\n", 1500ms) }
      for offset in [2, 0, 0, 1] { send_frame([north, south][client], first + offset, offset) }
      []
    }))

    for stream in streams[2..] {
      expect expect_unbroken(stream, first) > first + 4
      expect stream[..4] == streams[2][..4]
      expect snapshots_in(stream[..4]).map(each => each.absent.size) == [0, 0, 0, 2]
    }
  })
}

test "a reader can resume where it left off, but not from what's gone or still to come" {
  with_server(() => {
    first = coming_instant()
    wait(25s)
    expect expect_unbroken(listen("a", "watch {first + 100}\n", 1s), first + 100) > first + 245
    expect listen("b", "watch {first}\n", 1s) is [:error(_)]
    expect listen("c", "watch {first + 1_000}\n", 1s) is [:error(_)]
  })
}

// A reader sends a command, and then reads nothing for a while, which mustn't hold up any instant
// from `first` on. Returns what it then finds before its error, and the instant that the error says
// isn't kept.
fn stall(command: Str, first: Int, time: Duration) -> (List<Message>, Int?) {
  var stream = write_bytes("slow", "{command}\n", 1s).bytes()
  wait(time)
  expect latest().instant >= first + 10 * time.seconds()
  stream.extend(write_bytes_until("slow", "", 5s, _ => false).bytes())
  var messages = messages_in(stream)
  some(:error(problem)) = messages.pop() else panic("the stream ends with an error")
  (instant, rest) = problem.reason.cut_text(" isn't kept")
  expect rest is not none
  (messages, instant.to_int())
}

test "a reader that stops reading holds nobody up, and is told rather than skipped ahead" {
  set_time_limit(120s)
  with_server(() => {
    first = coming_instant()
    (messages, gone) = stall("watch {first}", first, 90s)
    expect gone == expect_unbroken(messages, first)
  })
}

test "a corridor's reader that stops reading is told rather than skipped ahead" {
  set_time_limit(120s)
  with_server_on(grid_with(tie), () => {
    first = coming_instant()
    (messages, gone) = stall("corridor tie", first, 100s)
    expect gone == expect_unbroken(messages, first)
  })
}

test "a trend's reader that stops reading is told rather than skipped ahead" {
  set_time_limit(120s)
  with_server_on(grid_with(tie), () => {
    first = (coming_instant() / 10 + 2) * 10
    wait_until(first * 100 + 450)

    // The connection takes about 460 s to fill, and is dropped once it has been full for a minute.
    (messages, gone) = stall("trend tie", first, 500s)
    expect seconds_in(messages).map(second => second.first - first)
      == List.filled_by(messages.size, at => 10 * at)
    expect gone == first + 10 * messages.size
  })
}

test "setting the server's clock repeats no instant and skips none" {
  with_server(() => {
    first = coming_instant()
    var messages = listen("reader", "watch {first}\n", 1s)
    move_clock(24h)
    messages += listen("reader", "", 1s)
    move_clock(-7s)
    messages += listen("reader", "", 9s)
    expect expect_unbroken(messages, first) >= coming_instant() - 8
    expect messages.count(message => message is :gap(_)) == 1
    expect messages.count(message => message is :heartbeat) == 1
  })
}

test "a reader can watch from an instant inside a gap" {
  with_server(() => {
    move_clock(15s)
    wait(1s)
    expect listen("reader", "watch {coming_instant() - 50}\n", 100ms).first() is some(:gap(_))
  })
}

test "a stream begins with the line that covers the instant asked for, wherever that falls" {
  with_server(() => {
    first = coming_instant()
    for _ in 0..2 {
      wait(1s)
      move_clock(11s)
    }

    wait(1s)
    from = first + each(0..244)
    messages = listen("reader", "watch {from}\n", 20ms)
    start = if messages[0] is :gap(gap) { gap.first } else { from }
    expect start <= from < expect_unbroken(messages[..1], start)
    _ = expect_unbroken(messages, start)
  })
}

test "a restart repeats no instant, even if the stations are ahead" {
  with_server(() => {
    first = coming_instant()
    for instant in first..first + 8 {
      for station in [north, south] { send_frame(station, instant, 0) }
    }

    var before = listen("before", "watch {first}\n", 10ms)
    send_sigterm()
    before += listen("before", "", 10ms)
    start(serve_command.words().map(word => "{word}"))
    after = snapshots_in(listen("after", "watch\n", 1s))
    expect after[0].instant >= expect_unbroken(before, first) > first
  })
}

test "a reader can ask which stations there are" {
  with_server(() => {
    expect send("reader", "grid\n") == `{"type":"grid",` + "{grid_file[1..]}\n"
  })
}

test "a line that isn't a command closes the connection" {
  with_server(() => {
    reply = write_bytes("reader", "hello\ngrid\n", 1s)
    expect reply.bytes() == `{"type":"error","reason":"unknown command"}` + "\n"
    expect reply.is_closed()
    expect send("other", "g".repeat(100)) == `{"type":"error","reason":"line too long"}` + "\n"
  })
}

fn grid_with_namesake() -> Grid { sample_grid([between("dunmore", coldwater, dunmore)]) }

test "commands that come at once are answered in order, up to the first bad one" {
  with_server_for(grid_with_namesake(), () => {
    wait(1s)
    reply = write_bytes("reader", "grid\r\nstatus\nlatest\nwatch soon\ngrid\n", 1s)
    expect messages_in(reply.bytes()) is [:grid(_), :status(_), :snapshot(_), :error(problem)]
      and problem.reason == "unknown command"
    expect reply.is_closed()
  })
}

test "an idle reader is closed after a minute, but a quiet stream just has heartbeats" {
  set_time_limit(120s)
  with_server_for(sample_grid(), () => {
    asked = checkpoint().at
    expect listen("watcher", "events\n", 1ms).is_empty()
    _ = tasks.all(
      () => {
        reply = write_bytes_until("idler", "grid\n", 70s, _ => false)
        expect messages_in(reply.bytes()) is [:grid(_)] and reply.is_closed()
        expect 60_000 <= checkpoint().at - asked <= 61_000
      },
      () => {
        var heard = asked
        while heard - asked < 71_000 {
          reply = write_bytes_until("watcher", "", 6s, so_far => so_far.bytes().ends_with("\n"))
          expect messages_in(reply.bytes()) is [:heartbeat] and not reply.is_closed()
          expect 4_900 <= checkpoint().at - heard <= 5_600
          heard = checkpoint().at
        }
      },
    )
  })
}

test "a bad grid file stops the server from starting" {
  files: List<(Str, [u8])> = [("grid.json", grid_file.replace("south", "north"))]
  scenarios.run(main, autostart: false, files: files, () => {
    result = run_command(serve_command)
    expect result.exit_code == 2 and result.stderr.contains("must not repeat an id or a name")
  })
}

test "a shutdown doesn't wait for readers" {
  with_server(() => {
    _ = send("watcher", "watch\n")
    _ = send("reader", "grid\n")
    since = checkpoint()
    send_sigterm()
    expect since.exit_codes() == [0] and checkpoint().at - since.at < 1000
  })
}

const tie = `{"name":"tie","from":"north","to":"south","limit":30}`

fn grid_with(corridors: Str) -> Text {
  grid_file.trim_suffix("}") + `,"corridors":[` + corridors + "]}"
}

fn ties(count: Size) -> Text {
  List.filled_by(count, at => tie.replace("tie", "tie-{at}")).join(",")
}

test "a bad corridor stops the server from starting" {
  (corridors, complaint) = each<(Text, Text)>(
    (tie.replace("south", "nowhere"), `"tie" ends at nowhere`),
    (tie.replace("north", "nowhere"), `"tie" ends at nowhere`),
    (tie.replace("north", "south"), "two different stations"),
    ("{tie},{tie}", "must not share a name"),
    (tie.replace("tie", "a tie"), "letters, digits"),
    (tie.replace("30", "4"), "limit"),
    (tie.replace("30", "181"), "limit"),
    (tie.replace("30", "30.5"), "limit"),
    (ties(65), "at most 64 corridors"),
  )
  file = grid_with(corridors)
  files: List<(Str, [u8])> = [("grid.json", file)]
  scenarios.run(main, autostart: false, files: files, () => {
    result = run_command(serve_command)
    expect result.exit_code == 2 and result.stderr.contains(complaint)
  })
}

test "a reader can ask which corridors there are" {
  file = grid_with(each(tie.replace("30", "5"), tie.replace("30", "180"), ties(2), ties(64)))
  with_server_on(file, () => {
    expect send("reader", "grid\n") == `{"type":"grid",` + "{file[1..]}\n"
  })
}

test "no message mentions corridors unless there are some" {
  with_server_on(each<Text>(grid_file, grid_with("")), () => {
    wait(1s)
    expect send("reader", "grid\n") == `{"type":"grid",` + "{grid_file[1..]}\n"
    expect send("reader", "latest\n").ends_with(`"stations":[],"groups":[],"events":[]}` + "\n")
  })
}

// Sends both stations' frames for so many instants, with north so many degrees ahead.
fn send_apart(instants: Int, degrees: Int) {
  first = coming_instant()
  for instant in first..first + instants {
    wait_until(instant * 100)
    send_frame(north, instant, degrees * 1_000)
    send_frame(south, instant, 0)
  }
}

test "an alarm reaches readers of events, and stands through a gap" {
  with_server_on(grid_with(tie), () => {
    send_apart(35, 40)
    move_clock(1h)
    wait(1s)
    expect send("asker", "latest\n")
      .contains(`"corridors":[{"name":"tie","alarm":true,"state":"unseen"}]`)
    send_apart(35, 40)
    send_apart(50, 10)
    expect send("asker", "latest\n")
      .contains(`[{"name":"tie","alarm":false,"state":"joined","angle":10.000,"slip":0.000}]`)
    events = send("reader", "events\n")
    expect events.lines()
        .filter(line => line.contains("tie"))
        .map(line => line.cut_text(`"event":`).1 else "")
      == [
        `{"kind":"alarm","corridor":"tie","angle":40.000}}`,
        `{"kind":"cleared","corridor":"tie","reason":"within"}}`,
      ]
  })
}

test "readers of corridors get each instant's part of the snapshot, through a split" {
  with_server_on(grid_with(tie + `,{"name":"back","from":"south","to":"north","limit":60}`), () => {
    (first, readers) = (coming_instant(), ["tie", "back"])
    var streams = readers.map(name => listen(name, "corridor {name}\n", 1ms))
    for offset in 0..190 {
      wait_until((first + offset) * 100)
      send_frame(north, first + offset, 9_000)
      send_frame(south, first + offset, wrap(3_600 * (offset - 50).clamp(0, 100)))
    }

    snapshots = snapshots_in(listen("watcher", "watch {first}\n", 100ms))[..190]
    states = snapshots.map(each => each.corridors[0].state)
    expect states[40] is :joined and states[120] is :apart and states[189] is :joined
    for at, edit stream in streams {
      stream += listen(readers[at], "", 100ms)
      for offset, snapshot in snapshots {
        :corridor(line) = stream[offset] else panic("it's a corridor's line")
        expect (line.instant, line.time) == (snapshot.instant, snapshot.time)
        shown = snapshot.corridors[at]
        expect (line.name, line.alarm, line.state) == (shown.name, shown.alarm, shown.state)
        expect (line.angle, line.slip) == (shown.angle, shown.slip)
      }
    }
  })
}

test "a corridor's stream begins at the next instant" {
  with_server_on(grid_with(tie), () => {
    wait(4s)

    // Sending takes time, so the frames go well ahead. Each instant is then published as it comes.
    instant = coming_instant() + 8
    for sent in instant - 5..=instant {
      send_frame(north, sent, -170_000)
      send_frame(south, sent, 170_500)
    }

    wait_until(instant * 100 - 70)
    expect send("reader", "corridor tie\n").lines()[0]
      == `{"type":"corridor","instant":`
        + "{instant},\"time\":\"{Moment.from_ms(instant * 100)}\","
        + `"name":"tie","alarm":false,"state":"unplaced","angle":19.500,"slip":0.000}`
  })
}

test "an unknown corridor closes the connection" {
  with_server_on(each<Text>(grid_file, grid_with(tie)), () => {
    reply = write_bytes("reader", "corridor north\ngrid\n", 1s)
    expect reply.bytes() == `{"type":"error","reason":"unknown corridor"}` + "\n"
    expect reply.is_closed()
  })
}

test "a corridor may have a station's name" {
  with_server_for(grid_with_namesake(), () => {
    instants = listen("one", "corridor dunmore\n", 1s)
    seconds = listen("another", "trend dunmore\n", 3s)
    expect instants.size >= 40 and seconds.size >= 2
    for message in instants {
      expect message is :corridor(line) and line.name == "dunmore" and line.state is :unseen
    }

    for message in seconds {
      expect message is :trend(line) and line.name == "dunmore" and line.state is :unseen
    }
  })
}

test "a corridor's stream has gaps and heartbeats" {
  with_server_on(grid_with(tie), () => {
    first = coming_instant()
    var messages = listen("reader", "corridor tie\n", 1s)
    move_clock(24h)
    messages += listen("reader", "", 1s)
    move_clock(-7s)
    messages += listen("reader", "", 9s)
    expect expect_unbroken(messages, first) >= coming_instant() - 8
    expect messages.count(message => message is :gap(_)) == 1
    expect messages.count(message => message is :heartbeat) == 1
  })
}

fn seconds_in(messages: [Message]) -> List<NamedSecond> {
  messages.filter_map(message => if message is :trend(second) { second } else { none })
}

// Sends the sample grid's frames, with dunmore so many degrees behind. Sending takes time, so they
// go a little ahead, in batches that the simulated socket can hold.
fn send_sample(rate: Int, first: Int, next: Int, behind: Int = 0) {
  for from in first..next by 25 {
    wait_until(max(from * 1_000 / rate - 300, checkpoint().at))
    _ = tasks.map_index(6 * min(25, next - from), sender => {
      (instant, at) = (from + sender / 6, sender % 6)
      time = timeline.Timeline { nominal_hz: 50, rate }.time_of(instant)
      sent = steady_frame(at, time, error: if at == dunmore { -behind * degree } else { 0 })
      send_datagram("sender-{sender}", sent.encode())
    })
  }
}

// At 50 reports a second this would take minutes here, so slow/many_events.py does that.
test "a reader of events gets all of them as they come, and a later one just the last 1,000" {
  set_time_limit(120s)
  corridors = List.filled_by(64, at => between("tie-{at}", coldwater, dunmore))
  with_server_for(sample_grid(corridors, rate: 10), () => {
    start = (checkpoint().at / 1_000 + 2) * 10
    var early = listen("early", "events\n", 1ms)
    for second in 0..62 {
      first = start + 10 * second
      for half in [first, first + 5] {
        send_sample(10, half, half + 5, behind: if second % 7 == 6 { 25 } else { 0 })
      }

      early += listen("early", "", 1ms)
    }

    wait_until(start * 100 + 62_000)
    early += listen("early", "", 1ms)
    early.retain(message => message is not :heartbeat)
    (text, kinds) = (json.encode(early), ["alarm", "cleared", "disturbance", "spread"])
    expect kinds.map(kind => text.count("\"kind\":\"{kind}\"")) == [512, 512, 8, 8]
    expect early.size == 1_040 and listen("late", "events\n", 100ms) == early[40..]
  })
}

// 2027-01-07T15:43:08Z
const sample_start = 1_799_336_588

test "a trend begins with the first whole second, whatever other readers get wrong" {
  set_time_limit(120s)
  rate = each(50, 120)
  with_server_for(sample_grid(rate: rate), () => {
    start = (checkpoint().at / 1_000 + 2) * rate
    send_sample(rate, start, start + 4 * rate)
    wait_until(start * 1_000 / rate + 3_500)
    expect listen("reader", "trend tie\n", 1ms).is_empty()
    send_sample(rate, start + 4 * rate, start + 5 * rate)
    for (name, reason) in [(" ashford", "unknown corridor"), ("", "unknown command")] {
      reply = write_bytes("stranger{name}", "trend{name}\ngrid\n", 1s)
      expect reply.bytes() == "\{\"type\":\"error\",\"reason\":\"{reason}\"}\n"
        and reply.is_closed()
    }

    send_sample(rate, start + 5 * rate, start + 6 * rate)
    wait_until(start * 1_000 / rate + 6_000)
    expect send("reader", "").lines().map(line => copy line)
      == [start + 4 * rate, start + 5 * rate].map(
        first => `{"type":"trend","name":"tie",`
          + "\"first\":{first},\"last\":{first + rate - 1},"
          + "\"time\":\"{Moment.from_ms(first / rate * 1_000)}\","
          + "\"state\":\"joined\",\"alarm\":false,\"seen\":{rate},\"angle\":9.000,\"slip\":0.000}"
      )
  })
}

test "a trend's line has just the members that it should" {
  grid = sample_grid()
  first = sample_start * 50 + 200
  steady = Second {
    first,
    last: first + 49,
    state: :joined,
    is_in_alarm: false,
    seen: 50,
    average: Average { angle: 9_000, slip: 0 },
  }

  start = `{"type":"trend","name":"tie","first":89966829600,"last":89966829649,`
    + `"time":"2027-01-07T15:43:12.000Z",`
  expect messages.second(grid, 0, steady).line()
    == start + `"state":"joined","alarm":false,"seen":50,"angle":9.000,"slip":0.000}` + "\n"
  unseen = Second { ..steady, state: :unseen, is_in_alarm: true, seen: 0, average: none }
  expect messages.second(grid, 0, unseen).line()
    == start + `"state":"unseen","alarm":true,"seen":0}` + "\n"
}

test "a second that a gap cuts short comes just before the gap" {
  set_time_limit(120s)
  with_server_for(sample_grid(), () => {
    start = (checkpoint().at / 1_000 + 2) * 50
    send_sample(50, start, start + 200)
    wait_until(start * 20 + 3_500)
    _ = listen("reader", "trend tie\n", 1ms)
    send_sample(50, start + 200, start + 325, behind: 25)
    wait_until(start * 20 + 6_490)
    move_clock(13_095ms)
    wait(10ms)
    send_sample(50, start + 975, start + 1_050, behind: 25)
    wait_until(start * 20 + 21_000)
    messages = listen("reader", "", 10ms).filter(message => message is not :heartbeat)
    expect messages is [_, _, :trend(_), :gap(gap), :trend(_), :trend(_)]
      and (gap.first, gap.last, gap.absent.size) == (start + 325, start + 974, 6)
    seconds = seconds_in(messages)
    expect seconds.map(second => (second.first - start) / 50) == [4, 5, 6, 19, 20]
    expect seconds[2..4].map(second => (second.state, second.seen))
      == [(:unseen, 25), (:unplaced, 25)]
    expect seconds[2..].all(second => second.alarm and second.angle == 34.0)
  })
}

test "a trend's line is sent as soon as its last instant is published" {
  with_server_on(grid_with(tie), () => {
    // Nobody reports, so each instant is published half a second after its time.
    first = (coming_instant() / 10 + 2) * 10
    wait_until(first * 100 + 450)
    expect listen("before", "trend tie\n", 100ms).is_empty()
    expect listen("after", "trend tie\n", 100ms).is_empty()
    wait_until(first * 100 + 1_380)
    expect listen("before", "", 10ms).is_empty()
    expect listen("before", "", 40ms) is [:trend(second)] and second.first == first
    expect listen("after", "", 1s) is [:trend(later)] and later.first == first + 10
  })
}

test "a gap reaches a trend's reader before its first second, but the second before it doesn't" {
  with_server_on(grid_with(tie), () => {
    first = (coming_instant() / 10 + 2) * 10
    wait_until(first * 100 + 750)
    _ = listen("reader", "trend tie\n", 1ms)
    move_clock(1h)
    expect listen("reader", "", 1s) is [:gap(gap), :trend(second)]
      and (gap.first, second.first) == (first + 3, first + 36_000)
  })
}

test "readers of trends each get their own corridor's, while stations send" {
  with_server_on(grid_with(tie + `,{"name":"back","from":"south","to":"north","limit":60}`), () => {
    first = (coming_instant() / 10 + 2) * 10
    wait_until(first * 100 - 200)
    streams = simulate(only: [], () => tasks.map_index(5, client => {
      if client >= 2 {
        return listen("reader-{client}", "trend {["tie", "back"][client % 2]}\n", 1500ms)
      }

      for offset in 0..8 {
        send_frame([north, south][client], first + offset, 1_000 * offset * client)
      }

      for offset in 8..10 {
        wait_until((first + offset) * 100)
        send_frame([north, south][client], first + offset, 90_000, has_bad_clock: client == 1)
      }

      []
    }))

    for client in 2..5 {
      expect seconds_in(streams[client]).last() is some(second)
        and (second.first, second.seen, second.state) == (first, 8, :unseen)
        and (second.name, second.angle) == if client == 3 { ("back", 3.5) } else { ("tie", -3.5) }
    }
  })
}

// The clock is set back by less than five seconds, so the quiet ends in the middle of a second.
test "a trend has a heartbeat after five quiet seconds" {
  (setback, heartbeats) = each((3.5s, 0), (4.5s, 1), (7s, 1))
  with_server_on(grid_with(tie), () => {
    first = (coming_instant() / 10 + 2) * 10
    wait_until(first * 100 + 450)
    var messages = listen("reader", "trend tie\n", 1s)
    move_clock(-setback)
    messages += listen("reader", "", setback + 7s)
    expect seconds_in(messages).map(second => second.first - first)
      == List.filled_by(8, at => 10 * at)
    expect messages.count(message => message is :heartbeat) == heartbeats
  })
}
