// These tests run the real main on a simulated network and clock.
import server/scenarios { checkpoint, run_command, send_sigterm, write_bytes }

with scenarios

const grid_file = `{"nominal_hz":50,"reports_per_second":10,"wait_ms":500,"stations":[`
  + `{"id":7,"name":"north"},{"id":3,"name":"south"}]}`

const serve_command = "serve --grid grid.json --readers 127.0.0.1:8090"

fn with_server(scenario: fn()) {
  scenarios.run(
    main,
    settings: serve_command.words().list(),
    files: [("grid.json", grid_file)],
    scenario,
  )
}

// Sends text on the named connection, which stays open, and returns what arrives.
fn send(connection: Str, text: Str) -> Text {
  write_bytes(connection, text, 1s).bytes().utf8_lossy()
}

test "a reader can ask which stations there are" {
  with_server(() => {
    expect send("reader", "grid\n") == `{"type":"grid",` + "{grid_file[1..]}\n"
  })
}

test "a line that isn't a command closes the connection" {
  with_server(() => {
    reply = write_bytes("reader", "hello\ngrid\n", 1s)
    expect reply.bytes() == `{"type":"error","reason":"unknown command"}` + "\n"
    expect reply.is_closed()
    expect send("other", "g".repeat(100)) == `{"type":"error","reason":"line too long"}` + "\n"
  })
}

test "a bad grid file stops the server from starting" {
  files: List<(Str, [u8])> = [("grid.json", grid_file.replace("south", "north"))]
  scenarios.run(main, autostart: false, files: files, () => {
    result = run_command(serve_command)
    expect result.exit_code == 2 and result.stderr.contains("must not repeat an id or a name")
  })
}

test "a shutdown doesn't wait for an idle reader" {
  with_server(() => {
    _ = send("reader", "grid\n")
    since = checkpoint()
    send_sigterm()
    expect since.exit_codes() == [0] and checkpoint().at - since.at < 1000
  })
}
