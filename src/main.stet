// pagewait --listen HOST:PORT
//
// A test server that holds changing pages, and calls that wait for their elements. README.md
// describes the protocol.

import cli
import net
import tasks
import server/listener
import ./calls
import ./outbox
import ./state { Shared }
import ./talk

// An ending has only one way from its page to its client's outbox, and from there to a connection.
claim never uses calls.Calls.take_endings except [state.post_endings]
claim never uses outbox.Outbox.add except [state.post_endings]
claim never uses outbox.Outbox.take_all except [state.State.take_endings]

data Options is cli.Cli {
  listen: net.Address,  // where clients connect
}

// The exit code is 2 for a bad option, and 1 for any other failure.
fn main() {
  Options { listen: address } = cli.read<Options>("pagewait")
  with Shared = state.new() {
    has_listened = listener.serve(
      address.host,
      address.port,
      talk.options,
      port => Console.line("listening on {address.line_with_port(port)}"),
      connection => talk.handle_connection(edit connection),
      talk.send_goodbye,
    )
    if not has_listened { tasks.quit(1) }
  }
}
