// The tests in this folder run the real main on a simulated network and clock. These are the
// helpers that more than one subject uses.
import server/scenarios { Checkpoint, checkpoint, write_bytes, write_bytes_until }
import ../main

pub const in_lobby = "You're back in the lobby.\n"
pub const ann_is_late = "ann runs out of time, so bob wins by forfeit.\n"
pub const idle_too_long = "Sorry: you've been idle too long. Goodbye.\n"
pub const took_too_long = "Sorry: that took too long. Goodbye.\n"
pub const shutting_down = "The server is shutting down. Goodbye.\n"

pub fn with_options(options: Str, scenario: fn()) {
  scenarios.run(main.main, settings: "--listen 127.0.0.1:8090 {options}".words().list(), scenario)
}

pub fn with_server(scenario: fn()) { with_options("", scenario) }

// Sends text on the named connection, which stays open, and returns what arrives within a second.
pub fn send(connection: Str, text: Str) -> Text {
  write_bytes(connection, text, 1s).bytes().utf8_lossy()
}

pub fn say(connection: Str, line: Str) -> Text { send(connection, "{line}\n") }

pub fn receive(connection: Str) -> Text { send(connection, "") }

pub fn since(start: Checkpoint) -> Duration { Duration.from_ms(checkpoint().at - start.at) }

// Returns all that arrives on a connection until this long after `start`.
pub fn receive_until(connection: Str, start: Checkpoint, time: Duration) -> Text {
  write_bytes_until(connection, "", time - since(start), _ => false).bytes().utf8_lossy()
}

pub fn is_dropped_as_idle(connection: Str) -> Bool {
  reply = write_bytes(connection, "", 1s)
  reply.bytes() == idle_too_long and reply.is_closed()
}

// The lines that start with any of these, in order.
pub fn lines_starting(text: Str, starts: [Str]) -> List<Text> {
  text.lines().filter(line => starts.any(start => line.starts_with(start))).map(line => Text(line))
}

// Connects each person, under a connection that has their name.
pub fn sign_in(names: [Str]) {
  for who in names { expect say(who, who).contains("Hello, {who}.") }
}

// Seats ann as drafter and bob as chooser, and reads all that they've been sent.
pub fn seat_players(deal: Str) {
  sign_in(["ann", "bob"])
  _ = say("ann", "host {deal}")
  _ = say("bob", "join ann")
  _ = receive("ann")
}

// Seats ann and bob at the chains 5 and 4, has ann draft, and has these lines typed. cat then comes
// to watch, and nobody has anything left to read.
pub fn play_opening(lines: [(Str, Str)] = [("bob", "first")]) {
  sign_in(["cat"])
  seat_players("5 4")
  for (who, line) in [("ann", "draft end 2 middle 1")] + lines {
    expect not say(who, line).contains("Sorry")
    _ = receive(if who == "ann" { "bob" } else { "ann" })
  }

  _ = say("cat", "watch ann")
}

// Where dan can be after `set_up_spots`, and all that he types to get there.
pub table Spot    | text: Str             | is_at_a_game: Bool {
  nameless        | ""                    | false
  refused_a_name  | "bob\n"               | false
  lobby           | "dan\n"               | false
  hosting         | "dan\nhost 3\n"       | false
  watching_a_host | "dan\nwatch bob\n"    | false
  watching_a_game | "dan\nwatch ann\n"    | true
  waiting_to_move | "dan\njoin bob\n"     | true
  about_to_move   | "dan\nsolo draft 3\n" | true
}

// Starts two duels. ann's has a second player, and bob's has none.
pub fn set_up_spots() {
  sign_in(["ann", "bob", "cat"])
  for (who, line) in [("ann", "host 3"), ("cat", "join ann"), ("bob", "host 3")] {
    _ = say(who, line)
  }
}

pub type PieceSize = Int where 1 <= it <= 700
pub type Lateness = Int where -20 <= it <= 120
