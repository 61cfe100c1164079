// couplet --listen HOST:PORT [--seed N]
//
// The server for The Couplet Comes True. README.md says how to play.

import cli
import net
import tasks
import server/listener
import ./state { Shared }
import ./talk

data Options is cli.Cli {
  listen: net.Address,  // where players connect
  seed: Int?,           // makes every room deal the same cards, for tests and demonstrations
}

// The exit code is 2 for a bad option, and 1 for any other failure.
fn main() {
  Options { listen: address, seed } = cli.read<Options>("couplet")
  with Shared = state.new(seed) {
    has_listened = listener.serve(
      address.host,
      address.port,
      talk.options,
      port => Console.line("listening on {address.line_with_port(port)}"),
      connection => talk.handle_connection(edit connection),
      talk.send_goodbye,
    )
    if not has_listened { tasks.quit(1) }
  }
}
