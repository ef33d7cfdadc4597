// Handles one connection: it asks for a name, and then reads commands.
import net
import shared_state
import tasks
import server/listener
import ./hall { Shared }
import ./name { Name }

const max_line_size = 512

pub const options: listener.Options = listener.Options {
  read_timeout: 60s,
  shutdown_timeout: 4s,
  files_per_connection: 0,
  limits: tasks.Limits { cpu: :per_slice(10s), memory: 16 << 20 },
}

// However a connection ends, its Visit is dropped, and that frees the name.
unique type Visit { who: Name } cleanup exit(who)

fn exit(who: Name) { shared_state.change(Shared, (hall, _) => hall.exit(who)) }

pub fn handle_connection(edit connection: listener.Connection) {
  visit = sign_in(edit connection) else return
  connection.idle_timeout = forever  // People think, and watch. TCP keepalive drops a dead peer.
  connection.send("Hello, {visit.who}.\n")
  loop {
    connection.mark_idle()
    if connection.read_line(max_line_size) == "quit" { return connection.send("Goodbye.\n") }
    connection.send("Sorry: that isn't a command.\n")
  }
}

// A line that isn't a name closes the connection, since the client may speak some other protocol.
fn sign_in(edit connection: listener.Connection) -> Visit? {
  connection.send("Welcome to Paper Doll Treaty. What's your name?\n")
  loop {
    connection.mark_idle()
    who = name.parse(connection.read_line(max_line_size).utf8_lossy()) else {
      connection.send("Sorry: a name is 1 to {name.max_size} letters, digits, - or _. Goodbye.\n")
      return none
    }

    if shared_state.change(Shared, (hall, _) => hall.enter(who)) { return Visit { who } }
    connection.send("Sorry: that name is taken. What's your name?\n")
  }
}

// The listener calls this whenever a connection ends, unless handle_connection returned normally.
pub fn send_goodbye(socket: net.Conn, reason: listener.EndReason) {
  goodbye = match reason {
    :full => "Sorry: the server is full. Goodbye.\n"
    :draining => "The server is shutting down. Goodbye.\n"
    :idle => "Sorry: that took too long. Goodbye.\n"
    :too_long => "Sorry: that line is too long. Goodbye.\n"
    :stopped(_) | :closed | :aborted => return
  }

  _ = Net.write(socket, goodbye)
}
