import cli
import net
import tasks
import server/listener
import ./hub { Hub }
import ./players { Band }
import ./rules { Rules }
import ./talk

// A game lobby that matches players by rating.
data Options is cli.Cli {
  listen: net.Address,  // where players connect
  band: Band = 50,      // how far from their own rating a new player accepts others
}

// The exit code is 2 for a bad option, and 1 for any other failure.
fn main() {
  options = cli.read<Options>("lobby")
  address = options.listen
  with Hub = hub.new(Rules { initial_band: options.band }) {
    has_listened = listener.serve(
      address.host,
      address.port,
      talk.options,
      port => Console.line("listening on {address.line_with_port(port)}"),
      connection => talk.handle_connection(edit connection),
      talk.send_goodbye,
    )
    if not has_listened { tasks.quit(1) }
  }
}
