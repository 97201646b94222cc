// These tests run the real main on a simulated network and clock.
import json
import server/scenarios { checkpoint, run_command, send_sigterm, udp_connect_to, wait, write_bytes }
import ./frame { Frame }
import ./messages { Message, Snapshot }

with scenarios

const grid_file = `{"nominal_hz":50,"reports_per_second":10,"wait_ms":500,"stations":[`
  + `{"id":7,"name":"north"},{"id":3,"name":"south"}]}`

const serve_command = "serve --grid grid.json --frames 127.0.0.1:4713 --readers 127.0.0.1:8090"

fn with_server(scenario: fn()) {
  scenarios.run(
    main,
    settings: serve_command.words().list(),
    files: [("grid.json", grid_file)],
    scenario,
  )
}

// Sends text on the named connection, which stays open, and returns what arrives.
fn send(connection: Str, text: Str) -> Text {
  write_bytes(connection, text, 1s).bytes().utf8_lossy()
}

const north: u16 = 7
const south: u16 = 3

// The first instant that's still to come.
fn coming_instant() -> Int { checkpoint().at / 100 + 1 }

fn wait_until(ms: Int) { wait(Duration.from_ms(ms - checkpoint().at)) }

fn send_datagram(instrument: Str, bytes: [u8]) {
  udp_connect_to(instrument, 4713)
  expect write_bytes(instrument, bytes, 1ms).bytes().is_empty()
}

fn frame_for(station_id: u16, instant: Int, angle: Int, has_bad_clock: Bool = false) -> List<u8> {
  time = Moment.from_ms(instant * 100)
  Frame { station_id, time, has_bad_clock, frequency: 50_000, angle }.encode()
}

fn send_frame(station_id: u16, instant: Int, angle: Int, has_bad_clock: Bool = false) {
  send_datagram("station-{station_id}", frame_for(station_id, instant, angle, has_bad_clock))
}

fn latest() -> Snapshot {
  :snapshot(snapshot) = json.decode<Message>(send("asker", "latest\n")) else panic("no snapshot")
  snapshot
}

test "a snapshot has what was reported, and lists the absent" {
  with_server(() => {
    expect send("reader", "latest\n").contains("nothing is published yet")
    instant = coming_instant()
    send_frame(south, instant, -12_345)
    wait_until(instant * 100 + 550)
    expect send("reader", "latest\n")
      == `{"type":"snapshot","instant":`
        + "{instant},\"time\":\"{Moment.from_ms(instant * 100)}\","
        + `"absent":["north"],"bad_clock":[],`
        + `"stations":[{"name":"south","frequency":50.000,"angle":-12.345}]}`
        + "\n"
  })
}

test "a station with a bad clock is listed without its numbers" {
  with_server(() => {
    instant = coming_instant()
    send_frame(north, instant, 0)
    send_frame(south, instant, 0, has_bad_clock: true)
    wait_until(instant * 100 + 450)
    snapshot = latest()
    expect snapshot.instant == instant and snapshot.absent.is_empty()
    expect snapshot.bad_clock == ["south"] and snapshot.stations.map(each => each.name) == ["north"]
  })
}

test "damaged datagrams and strangers change nothing" {
  with_server(() => {
    instant = coming_instant()
    send_datagram("stranger", "hello")
    send_datagram("stranger", frame_for(north, instant, 0) + [0])
    send_datagram("stranger", frame_for(north, instant, 0).reversed())
    send_frame(99, instant, 0)
    send_frame(south, instant, 0)
    wait_until(instant * 100 + 550)
    snapshot = latest()
    expect snapshot.instant == instant and snapshot.absent == ["north"]
  })
}

test "a reader can ask which stations there are" {
  with_server(() => {
    expect send("reader", "grid\n") == `{"type":"grid",` + "{grid_file[1..]}\n"
  })
}

test "a line that isn't a command closes the connection" {
  with_server(() => {
    reply = write_bytes("reader", "hello\ngrid\n", 1s)
    expect reply.bytes() == `{"type":"error","reason":"unknown command"}` + "\n"
    expect reply.is_closed()
    expect send("other", "g".repeat(100)) == `{"type":"error","reason":"line too long"}` + "\n"
  })
}

test "a bad grid file stops the server from starting" {
  files: List<(Str, [u8])> = [("grid.json", grid_file.replace("south", "north"))]
  scenarios.run(main, autostart: false, files: files, () => {
    result = run_command(serve_command)
    expect result.exit_code == 2 and result.stderr.contains("must not repeat an id or a name")
  })
}

test "a shutdown doesn't wait for an idle reader" {
  with_server(() => {
    _ = send("reader", "grid\n")
    since = checkpoint()
    send_sigterm()
    expect since.exit_codes() == [0] and checkpoint().at - since.at < 1000
  })
}
