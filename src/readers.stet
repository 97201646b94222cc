// Serves one control room reader, which sends a command on each line.
import net
import shared_state
import tasks
import server/listener
import ./feed { Published }
import ./grid { Grid }
import ./messages { Message }

const max_line_size = 64

pub const options: listener.Options = listener.Options {
  shutdown_timeout: 4s,
  files_per_connection: 0,
  limits: tasks.Limits { cpu: :per_slice(10s), memory: 1 << 20 },
}

type Command = grid | latest

fn parse_command(line: [u8]) -> Command? {
  match (try line.utf8()).words().list() {
    ["grid"] => :grid
    ["latest"] => :latest
    else => none
  }
}

pub fn handle_connection(edit connection: listener.Connection, grid: Grid) {
  loop {
    connection.mark_idle()
    line = connection.read_line(max_line_size)

    // A bad line closes the connection, since the client may be speaking some other protocol.
    command =
      parse_command(line) else return connection.send(messages.error("unknown command").line())
    match command {
      :grid => connection.send(Message.grid(copy grid).line())
      :latest => connection.send(latest_line())
    }
  }
}

fn latest_line() -> Text {
  shared_state.read(Published, feed => feed.snapshots.latest_line())
    else messages.error("nothing is published yet").line()
}

pub fn send_goodbye(socket: net.Conn, reason: listener.EndReason) {
  match reason {
    :full => _ = Net.write(socket, messages.error("too many readers").line())
    :too_long => _ = Net.write(socket, messages.error("line too long").line())
    :draining | :idle | :stopped(_) | :closed | :aborted => {}
  }
}
