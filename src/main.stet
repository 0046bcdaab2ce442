// TOKENS=NAME:TOKEN,… TRACKERS=NAME:TOKEN,… gaze --listen HOST:PORT --udp HOST:PORT [--data FOLDER]
//     [--radius PIXELS]
//
// Collects eye tracker samples, and works out which word was being read. README.md has the
// protocol.
import cli
import net
import system
import tasks
import server/config
import server/listener
import server/saved_state
import ./collector
import ./ending
import ./feeds { Buffers, Feeds }
import ./looks { Radius }
import ./state { database }
import ./talk { Setup }

// **Rule 5.** Samples have one way in, and analyses one way to be saved. Both have claims.
claim never uses Feeds.add except [collector.file_datagram]
claim never uses state.State.end_trial except [ending.save]
claim never uses ending.save except [ending.end_trial]

data Options is cli.Cli {
  listen: net.Address,  // where the experiment and the researchers connect
  udp: net.Address,     // where the trackers send their samples
  data: cli.File?,      // the folder that holds the results (data by default)
  radius: Radius = 15,  // how many pixels gaze may stray within a steady look
}

fn serve(options: Options, setup: Setup) {
  socket = net.listen_udp(options.udp.host, options.udp.port)
  address = options.listen
  has_listened = listener.serve(
    address.host,
    address.port,
    talk.options,
    port => Console.line("listening on {address.line_with_port(port)}"),
    connection => talk.handle_connection(edit connection, setup),
    talk.send_goodbye,
    background: () => collector.collect(socket, setup.trackers),
  )
  if not has_listened { tasks.quit(1) }
}

// The exit code is 2 for a bad setting, 3 if the data is in use, 4 if it's damaged, and 1 for any
// other failure.
fn main() {
  system.private_file_modes()  // so that this machine's other users can't read what it saves
  options = cli.read<Options>("gaze")
  setup = Setup {
    people: config.tokens_from_env("TOKENS"),
    trackers: config.tokens_from_env("TRACKERS"),
    radius: options.radius,
  }

  data: Path = options.data?.path() else "data"
  with saved_state.Store = database.open_in(data, saved_state.Options {}), Feeds = Buffers() {
    database.upkeep().run(() => serve(options, setup))
  }
}
