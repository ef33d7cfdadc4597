// Runs the built server, for what a simulation can't show: real sockets and real sizes.
// The program's path is in PROGRAM, and a free port is in PORT.
import exec
import net
import settings
import server/listener

// Reads lines until one has `wanted` in it, and returns that one.
fn read_until(edit client: listener.Connection, wanted: Str) -> Text {
  loop {
    line = client.read_line(4096).utf8_lossy()
    if line.contains(wanted) { return line }
  }
}

fn main() {
  program = Env.get("PROGRAM") else panic("PROGRAM isn't set")
  port = settings.port("PORT") else panic("PORT isn't set")
  command = exec.any_program(program, ["--listen", "127.0.0.1:{port}"])
  :started(server) = exec.start(command, exec.Start { output: :pipe, error: :inherit })
    else panic("the server didn't start")
  if Exec.stream(server, :output)?.next() is none { panic("the server didn't start") }

  socket = net.connect("127.0.0.1", port)
  var client = listener.wrap_outgoing(socket.id(), 30s)
  client.send("ann\n")
  _ = read_until(edit client, "Hello, ann.")

  if exec.stop(server, :term, 10s) is not :exited(0) { panic("the server didn't stop cleanly") }
}
