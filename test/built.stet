// Starts the built server for a script, and talks to it. The program's path is in PROGRAM, and a
// free port is in PORT.
import exec
import net
import settings
import sockets { Sockets }
import server/listener

pub unique type Client { socket: net.Conn, connection: listener.Connection }

pub fn Client.new(port: net.Port, name: Str) -> Client {
  enter(port, name) else panic("the server has no room for {name}")
}

// This and the next two return none if the server says that it's full.
pub fn enter(port: net.Port, name: Str) -> Client? {
  var client = try connect(port)
  client.give_name(name)
  client
}

pub fn connect(port: net.Port) -> Client? { read_welcome(net.connect("127.0.0.1", port)) }

// What this client doesn't read soon backs up into the server.
pub fn connect_with_small_buffer(port: net.Port) -> Client? {
  :ok(socket) = Sockets.open(:ipv4) else panic("there's no socket")
  if Sockets.set_option(socket, :receive_buffer, :number(2048)) is not :done
      or Sockets.connect(socket, "127.0.0.1", port) is not :connected {
    panic("a client couldn't connect")
  }

  read_welcome(socket)
}

fn read_welcome(take socket: net.Conn) -> Client? {
  connection = listener.wrap_outgoing(socket.id(), 60s)
  var client = Client { socket, connection }
  first_line = client.read_until("")
  if first_line == "Sorry: the server is full. Goodbye.\n" { return none }
  if not first_line.starts_with("Welcome") { panic("a newcomer read: {first_line}") }
  client
}

pub fn Client.give_name(edit self, name: Str) { _ = @say(name, "Hello, {name}.") }

// Returns the lines up to and including the first that has `wanted` in it.
pub fn Client.read_until(edit self, wanted: Str) -> Text {
  var text = ""
  loop {
    line = @connection.read_line(1 << 16).utf8_lossy()
    text.add("{line}\n")
    if line.contains(wanted) { return text }
  }
}

pub fn Client.send(edit self, text: Str) {
  @connection.send(text)
  @connection.flush()
}

pub fn Client.say(edit self, line: Str, wanted: Str) -> Text {
  @send("{line}\n")
  @read_until(wanted)
}

pub fn with_server<E>(options: Str, session: fn(net.Port) fails E) { serve(options, [], session) }

pub fn with_memory<E>(limit: Str, session: fn(net.Port) fails E) {
  serve("", [exec.Variable { name: "STET_MEMORY", value: limit }], session)
}

fn serve<E>(options: Str, env: [exec.Variable], session: fn(net.Port) fails E) {
  program = Env.get("PROGRAM") else panic("PROGRAM isn't set")
  port = settings.port("PORT") else panic("PORT isn't set")
  command =
    exec.any_program(program, "--listen 127.0.0.1:{port} {options}".words().map(word => Text(word)))
  :started(server) = exec.start(command, exec.Start { output: :pipe, error: :inherit, env })
    else panic("the server didn't start")
  if Exec.stream(server, :output)?.next() is none { panic("the server didn't start") }

  session(port)
  if exec.stop(server, :term, 10s) is not :exited(0) { panic("the server didn't stop cleanly") }
}
