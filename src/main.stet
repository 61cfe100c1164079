// couplet --listen HOST:PORT [--turn-time 3m] [--seed N]
//
// The server for The Couplet Comes True. README.md says how to play.

import cli
import net
import tasks
import server/listener
import ./state { Shared }
import ./talk

type TurnTime = Duration where it >= 1s

data Options is cli.Cli {
  listen: net.Address,       // where players connect
  turn_time: TurnTime = 3m,  // how long a player has for each move
  seed: Int?,                // makes every room deal the same cards, for tests and demonstrations
}

// The exit code is 2 for a bad option, and 1 for any other failure.
fn main() {
  Options { listen: address, turn_time, seed } = cli.read<Options>("couplet")
  with Shared = state.new(seed, turn_time) {
    has_listened = listener.serve(
      address.host,
      address.port,
      talk.options,
      port => Console.line("listening on {address.line_with_port(port)}"),
      connection => talk.handle_connection(edit connection),
      talk.send_goodbye,
      background: state.run_turn_clocks,
    )
    if not has_listened { tasks.quit(1) }
  }
}
