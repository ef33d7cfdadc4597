// Runs the built server, for what a simulation can't show: real sockets, sizes and time. It plays
// the longest game there is, under the widest treaty, before a crowd, and lets both limits run out.
// The program's path is in PROGRAM, and a free port is in PORT.
import exec
import net
import settings
import server/listener

const crowd_size = 200

unique type Client { socket: net.Conn, connection: listener.Connection }

fn Client.new(port: net.Port, name: Str) -> Client {
  socket = net.connect("127.0.0.1", port)
  connection = listener.wrap_outgoing(socket.id(), 60s)
  var client = Client { socket, connection }
  _ = client.say(name, "Hello, {name}.")
  client
}

// Returns the lines up to and including the first that has `wanted` in it.
fn Client.read_until(edit self, wanted: Str) -> Text {
  var text = ""
  loop {
    line = @connection.read_line(1 << 16).utf8_lossy()
    text.add("{line}\n")
    if line.contains(wanted) { return text }
  }
}

fn Client.say(edit self, line: Str, wanted: Str) -> Text {
  @connection.send("{line}\n")
  @connection.flush()
  @read_until(wanted)
}

// Under the widest treaty the game is Nim, so a chain is worth its size.
fn chain_sizes(torn: [Int]) -> List<Int> {
  var sizes = List<Int>(), size = 0
  for doll in 1..=180 {
    if not torn.has(doll) { size += 1 }
    if size > 0 and (torn.has(doll) or doll % 20 == 0) { sizes.push(replace(edit size, 0)) }
  }

  sizes
}

fn xor(sizes: [Int]) -> Int {
  var total = 0
  for size in sizes { total ^= size }

  total
}

fn play_longest_game(port: net.Port) {
  var ann = Client(port, "ann"), bob = Client(port, "bob")
  var players_saw = ann.say("host{" 20".repeat(9)}", "join ann")
  players_saw += bob.say("join ann", "is drafting")

  var crowd = List<Client>()
  for i in 0..crowd_size {
    var fan = Client(port, "fan-{i}")
    _ = fan.say("watch ann", "is drafting")
    crowd.push(fan)
  }

  sizes = List.filled_by(20, i => "{i + 1}").join(" ")
  players_saw += ann.say("draft end {sizes} middle {sizes} whole {sizes}", "is choosing")
  players_saw += bob.say("first", "Your tear.")
  if bob.say("tears", "Legal tears").count(",") != 9 * 210 - 1 { panic("some tears aren't listed") }

  // Tearing the even dolls first leaves as many chains as there can be.
  var torn = List<Int>(), slips = 0
  for move in 0..180 {
    sizes_before = chain_sizes(torn)
    listed = sizes_before.map(size => "{size}").join(" ")
    values = "  Chain values: {listed} (xor {xor(sizes_before)}).\n"
    doll = if move < 90 { 2 * move + 2 } else { 2 * (move - 90) + 1 }
    edit player = if move % 2 == 0 { bob } else { ann }
    players_saw += player.say("tear {doll}", "tears {doll}.")
    for edit fan in crowd {
      seen = fan.read_until("tears {doll}.")
      if seen.count("Verdict") != (if move == 0 { 2 } else { 1 }) {
        panic("a spectator missed a verdict")
      }

      if not seen.contains(values) { panic("a spectator read the wrong chain values") }

      // Here 89 single dolls are left, and tearing any of them wins.
      if move == 91
          and seen.lines().first_where(line => line.starts_with("Verdict"))?.count(" or ") != 88 {
        panic("some winning tears aren't listed")
      }
    }

    torn.push(doll)
    if xor(sizes_before) != 0 and xor(chain_sizes(torn)) != 0 { slips += 1 }
  }

  if players_saw.contains("Verdict") { panic("a player was sent a verdict") }
  ending = bob.read_until("lobby")
  if not ending.contains("ann wins!") or not ending.contains("Turning points:") {
    panic("the game ended wrongly")
  }

  if ending.count("  Move ") != slips { panic("the review has the wrong number of slips") }

  for edit fan in crowd { _ = fan.say("host", "Waiting for someone") }
  if bob.say("duels", "and {crowd_size - 50} more").count("is waiting") != 50 {
    panic("the wrong number of duels is listed")
  }
}

// Nobody types after the join, so only the real clock can end the duel and then the connections.
fn fall_silent(port: net.Port) {
  var ann = Client(port, "ann"), bob = Client(port, "bob")
  _ = ann.say("host 3", "join ann")
  start = Clock.monotonic()
  _ = bob.say("join ann", "Each turn has 1 second.")
  _ = bob.read_until("ann runs out of time, so bob wins by forfeit.")
  if Clock.monotonic() - start < 1s { panic("the turn ended early") }

  _ = ann.read_until("you've been idle too long")
  if Clock.monotonic() - start < 6s { panic("the silence didn't count from the end of the duel") }
}

fn with_server<E>(options: Str, session: fn(net.Port) fails E) {
  program = Env.get("PROGRAM") else panic("PROGRAM isn't set")
  port = settings.port("PORT") else panic("PORT isn't set")
  command =
    exec.any_program(program, "--listen 127.0.0.1:{port} {options}".words().map(word => Text(word)))
  :started(server) = exec.start(command, exec.Start { output: :pipe, error: :inherit })
    else panic("the server didn't start")
  if Exec.stream(server, :output)?.next() is none { panic("the server didn't start") }

  session(port)
  if exec.stop(server, :term, 10s) is not :exited(0) { panic("the server didn't stop cleanly") }
}

fn main() {
  with_server("", play_longest_game)
  with_server("--turn 1 --idle 5", fall_silent)
}
