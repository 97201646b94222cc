import cli
import clock
import net
import settings
import tasks
import server/listener
import ./aligner { Aligner }
import ./collector { Collector }
import ./feed { Feed, Published }
import ./grid { Grid }
import ./intake { Intake, Tally }
import ./journal { Journal }
import ./readers
import ./simulator { Percent, Scene, Simulator }
import ./timeline

// Nothing else adds to what readers are sent.
claim never uses Feed.add except [Collector.share]
claim never uses Journal.add except [Feed.add]

// Aligns substations' voltage angle reports, and recognizes when a grid has split.
type Command =
  | serve(Serve)        // collect frames and serve readers
  | simulate(Simulate)  // send frames as the grid's instruments would

Command is cli.Cli

data Serve {
  grid: cli.File,        // the JSON file that lists the stations
  frames: net.Address,   // where instruments send frames, over UDP
  readers: net.Address,  // where control room readers connect, over TCP
}

data Simulate {
  grid: cli.File,            // the JSON file that lists the stations
  to: settings.Peer,         // where the server takes frames
  scene: Scene = :steady,    // what happens, from 4 seconds in
  duration: Duration = 15s,  // how long to send for
  loss: Percent = 0,         // the percentage of frames to drop
}

Simulate is cli.Cli { scene as "--scene" }

// The exit code is 2 for a bad option or grid file, and 1 for any other failure.
fn main() {
  match cli.read<Command>("concentrator") {
    :serve(options) => serve(options)
    :simulate(options) => send_scene(options)
  }
}

fn serve(options: Serve) {
  grid = Grid.load(options.grid.path())
  socket = net.listen_udp(options.frames.host, options.frames.port)
  aligner = Aligner(grid, Clock.now())
  with Published = feed.new(grid, aligner.next), Intake = Tally(grid) {
    has_listened = listener.serve(
      options.readers.host,
      options.readers.port,
      readers.options,
      port => Console.line("readers on {options.readers.line_with_port(port)}"),
      connection => readers.handle_connection(edit connection, grid),
      readers.send_goodbye,
      background: () => collect(socket, grid, aligner),
    )
    if not has_listened { tasks.quit(1) }
  }
}

fn collect(socket: net.Socket, grid: Grid, aligner: Aligner) {
  var collector = Collector(grid, aligner)
  collector.run(socket)
  if not tasks.is_canceled() {
    Log.line("the socket for frames failed")
    tasks.quit(1)
  }
}

fn send_scene(options: Simulate) {
  grid = Grid.load(options.grid.path())
  line = timeline.of(grid)
  :ok(socket) = Udp.connect(options.to.host, options.to.port) else {
    Log.line("can't reach the address in --to")
    tasks.quit(1)
  }

  (first, last) = (line.latest_by(Clock.now()) + 1, line.latest_by(Clock.now() + options.duration))
  var simulator = Simulator(grid, options.scene, options.loss, first, Random.below(1 << 32))
  while simulator.next <= last and clock.sleep_until(line.time_of(simulator.next)) is :woke {
    // Like a real instrument, it goes on sending whether or not anything is listening.
    for sent in simulator.step() { _ = Udp.write(socket, sent.encode()) }
  }
}
