import cli
import net
import settings
import tasks
import server/listener
import ./aligner { Aligner }
import ./collector { Collector }
import ./feed { Published }
import ./grid { Grid }
import ./readers

// Aligns substations' voltage angle reports, and recognizes when a grid has split.
type Command =
  | serve(Serve)  // collect frames and serve readers

Command is cli.Cli

data Serve {
  grid: cli.File,        // the JSON file that lists the stations
  frames: net.Address,   // where instruments send frames, over UDP
  readers: net.Address,  // where control room readers connect, over TCP
}

// The exit code is 2 for a bad option or grid file, and 1 for any other failure.
fn main() {
  match cli.read<Command>("concentrator") {
    :serve(options) => serve(options)
  }
}

fn serve(options: Serve) {
  grid = settings.json_file<Grid>(options.grid.path())
  socket = net.listen_udp(options.frames.host, options.frames.port)
  aligner = Aligner(grid, Clock.now())
  with Published = feed.new(grid, aligner.next) {
    has_listened = listener.serve(
      options.readers.host,
      options.readers.port,
      readers.options,
      port => Console.line("readers on {options.readers.line_with_port(port)}"),
      connection => readers.handle_connection(edit connection, grid),
      readers.send_goodbye,
      background: () => collect(socket, grid, aligner),
    )
    if not has_listened { tasks.quit(1) }
  }
}

fn collect(socket: net.Socket, grid: Grid, aligner: Aligner) {
  var collector = Collector(grid, aligner)
  collector.run(socket)
  if not tasks.is_canceled() {
    Log.line("the socket for frames failed")
    tasks.quit(1)
  }
}
