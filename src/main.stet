// server --listen HOST:PORT [--turn SECONDS] [--idle SECONDS]
//
// Paper Doll Treaty: a duel for two players and any spectators, played in lines of text over TCP.

import cli
import net
import tasks
import server/listener
import ./computer
import ./duel
import ./game
import ./grundy
import ./hall { Shared }
import ./member
import ./review
import ./talk
import ./time_limits { Seconds, TimeLimits }
import ./timekeeper
import ./verdict

// Who should win is worked out only for the computer's own moves, and for three functions whose
// claims say that they change nothing for a player until the game is over. So no other notice can
// give it away. Values can be made at build time, so reading them is ruled out too.
claim never uses grundy.Values.new except [verdict.of, review.so_far, computer.Computer.action]
claim never uses grundy.Values.of_chain except [verdict.of, review.so_far, computer.Computer.action]
claim never uses computer.Computer.action except [hall.Hall.let_computer_play]
claim never uses verdict.of except [duel.Duel.verdict]
claim never uses duel.Duel.verdict except [hall.Hall.tell_verdict]
claim never uses review.so_far except [review.of, hall.Hall.tell_judged_moves]
claim never uses review.of except [hall.Hall.announce_review]

// Nor can a command find it out by reading a spectator's outbox.
claim never uses member.Member.take_outbox except [talk.send_notices]

claim never uses member.Member.has_notices except [
  talk.wait_for_event,
  talk.send_notices,
  talk.dismiss_if_idle,
]

// Only a command, the end of a connection or a time limit moves anyone, and only a command plays.
claim never uses hall.Hall.play except [talk.carry_out]

claim never uses member.Member.move_to except [
  talk.carry_out,
  talk.exit,
  hall.Hall.check_clock,
  hall.Hall.dismiss_if_idle,
]

// Only the timekeeper, which stops for a shutdown, has anyone run out of time.
claim never uses game.Game.time_out except [timekeeper.check_clock]

// Every notice goes through the function that requires it to be true of its reader's duel.
claim never uses member.Member.tell except [hall.Hall.tell_all]

data Options {
  listen: net.Address,   // where players connect
  turn: Seconds = 180,   // how long a player has for each turn
  idle: Seconds = 1800,  // how long someone may be silent outside a game
}

Options is cli.Cli { turn as "--turn SECONDS", idle as "--idle SECONDS" }

// The exit code is 2 for a bad option, and 1 for any other failure.
fn main() {
  Options { listen: address, turn, idle } = cli.read<Options>("server")
  with Shared = hall.new(TimeLimits { turn, idle }) {
    has_listened = listener.serve(
      address.host,
      address.port,
      talk.options,
      port => Console.line("listening on {address.line_with_port(port)}"),
      connection => talk.handle_connection(edit connection),
      talk.send_goodbye,
      background: timekeeper.run,
    )
    if not has_listened { tasks.quit(1) }
  }
}
