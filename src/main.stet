// server --listen HOST:PORT
//
// Paper Doll Treaty: a duel for two players and any spectators, played in lines of text over TCP.

import cli
import net
import tasks
import server/listener
import ./duel
import ./grundy
import ./hall { Shared }
import ./review
import ./talk
import ./verdict

// Who should win is worked out only for a verdict or a review, so no other notice can give it away.
claim never uses grundy.Values.new except [verdict.of, review.of]
claim never uses verdict.of except [duel.Duel.verdict]

data Options is cli.Cli {
  listen: net.Address,  // where players connect
}

// The exit code is 2 for a bad option, and 1 for any other failure.
fn main() {
  Options { listen: address } = cli.read<Options>("server")
  with Shared = hall.new() {
    has_listened = listener.serve(
      address.host,
      address.port,
      talk.options,
      port => Console.line("listening on {address.line_with_port(port)}"),
      connection => talk.handle_connection(edit connection),
      talk.send_goodbye,
    )
    if not has_listened { tasks.quit(1) }
  }
}
