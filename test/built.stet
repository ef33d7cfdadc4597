// Starts the built server for a script, and talks to it. The program's path is in PROGRAM, and a
// free port is in PORT.
import exec
import net
import settings
import server/listener

pub unique type Client { socket: net.Conn, connection: listener.Connection }

pub fn Client.new(port: net.Port, name: Str) -> Client {
  enter(port, name) else panic("the server has no room for {name}")
}

// Returns none if the server says that it's full.
pub fn enter(port: net.Port, name: Str) -> Client? {
  socket = net.connect("127.0.0.1", port)
  connection = listener.wrap_outgoing(socket.id(), 60s)
  var client = Client { socket, connection }
  first_line = client.read_until("")
  if first_line == "Sorry: the server is full. Goodbye.\n" { return none }
  if not first_line.starts_with("Welcome") { panic("a newcomer read: {first_line}") }
  _ = client.say(name, "Hello, {name}.")
  client
}

// Returns the lines up to and including the first that has `wanted` in it.
pub fn Client.read_until(edit self, wanted: Str) -> Text {
  var text = ""
  loop {
    line = @connection.read_line(1 << 16).utf8_lossy()
    text.add("{line}\n")
    if line.contains(wanted) { return text }
  }
}

pub fn Client.send(edit self, text: Str) {
  @connection.send(text)
  @connection.flush()
}

pub fn Client.say(edit self, line: Str, wanted: Str) -> Text {
  @send("{line}\n")
  @read_until(wanted)
}

pub fn with_server<E>(options: Str, session: fn(net.Port) fails E) {
  program = Env.get("PROGRAM") else panic("PROGRAM isn't set")
  port = settings.port("PORT") else panic("PORT isn't set")
  command =
    exec.any_program(program, "--listen 127.0.0.1:{port} {options}".words().map(word => Text(word)))
  :started(server) = exec.start(command, exec.Start { output: :pipe, error: :inherit })
    else panic("the server didn't start")
  if Exec.stream(server, :output)?.next() is none { panic("the server didn't start") }

  session(port)
  if exec.stop(server, :term, 10s) is not :exited(0) { panic("the server didn't stop cleanly") }
}
