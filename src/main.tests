// These tests run the real main on a simulated network and clock.
import tasks
import server/scenarios { checkpoint, close, send_sigterm, wait, write_bytes }

fn with_server(scenario: fn()) {
  scenarios.run(main, settings: ["--listen", "127.0.0.1:8090"], scenario)
}

// Sends text on the named connection, which stays open, and returns what arrives within a second.
fn send(connection: Str, text: Str) -> Text {
  write_bytes(connection, text, 1s).bytes().utf8_lossy()
}

fn say(connection: Str, line: Str) -> Text { send(connection, "{line}\n") }

fn receive(connection: Str) -> Text { send(connection, "") }

// Connects each person, under a connection that has their name.
fn sign_in(names: [Str]) {
  for who in names { expect say(who, who).contains("Hello, {who}.") }
}

test "a name belongs to one connection, until that ends" with scenarios {
  with_server(() => {
    expect receive("a") == "Welcome to Paper Doll Treaty. What's your name?\n"
    expect send("a", "Ann\r\n").starts_with("Hello, ann.")
    expect say("b", "ann").ends_with("Sorry: that name is taken. What's your name?\n")

    reply = write_bytes("a", "quit\n", 1s)
    expect reply.bytes() == "Goodbye.\n" and reply.is_closed()
    expect say("b", "ann").starts_with("Hello, ann.")

    close("b")
    sign_in(["ann"])
  })
}

test "only one of the people who ask for a name at once gets it" with scenarios {
  with_server(() => {
    replies = simulate(only: [], () => tasks.map_index(3, i => say("client-{i}", "ann")))
    expect replies.count(reply => reply.contains("Hello, ann.")) == 1
  })
}

test "a first line that isn't a name closes the connection" with scenarios {
  with_server(() => {
    line = each("ann wins", "", "POST / HTTP/1.1", "a".repeat(600))
    reply = write_bytes("a", "{line}\nann\n", 1s)
    expect reply.is_closed() and not reply.bytes().contains("Hello")
  })
}

test "a member may be silent, but a stranger may not" with scenarios {
  with_server(() => {
    sign_in(["ann"])
    _ = receive("stranger")
    wait(1h)
    expect receive("stranger") == "Sorry: that took too long. Goodbye.\n"
    expect say("ann", "quit") == "Goodbye.\n"
  })
}

test "a shutdown doesn't wait for an idle client" with scenarios {
  with_server(() => {
    sign_in(["ann"])
    since = checkpoint()
    send_sigterm()
    expect since.exit_codes() == [0]
    elapsed_ms = checkpoint().at - since.at
    expect elapsed_ms < 1000
    expect receive("ann") == "The server is shutting down. Goodbye.\n"
  })
}

test "a mistyped or overlong command doesn't cost a member their connection" with scenarios {
  with_server(() => {
    sign_in(["ann"])
    expect say("ann", "dance") == "Sorry: that isn't a command. Type help for the list.\n"
    expect say("ann", "x".repeat(5000)) == "Sorry: that line is too long.\n"
    expect say("ann", "") == ""
    expect say("ann", "help").contains("Whoever makes the last tear wins.")
  })
}

test "a duel is listed, and seats two people" with scenarios {
  with_server(() => {
    sign_in(["ann", "bob", "cat"])
    expect say("bob", "join ann").starts_with("Sorry: nobody of that name is playing.")
    expect say("ann", "host").ends_with("Waiting for someone to type: join ann\n")
    expect say("ann", each("host", "join ann")).starts_with("Sorry: you're seated at a duel.")
    expect say("bob", "duels") == "Duels:\n  ann is waiting for an opponent: join ann\n"

    expect say("bob", "join ann").starts_with("bob sits down against ann.\n")
    expect receive("ann").starts_with("bob sits down against ann.\n")
    expect say("cat", "join {each("ann", "bob")}") == "Sorry: both seats are taken.\n"

    _ = say("cat", "host")
    expect say("cat", "duels").lines()[1].starts_with("  cat is waiting")
    expect say("cat", "duels").lines()[2].starts_with("  ann is playing bob")
  })
}

test "only one of the people who join at once gets the seat" with scenarios {
  with_server(() => {
    guests: List<Str> = ["bob", "cat", "dan"]
    sign_in(["ann"] + guests)
    _ = say("ann", "host")
    replies = simulate(only: [], () => tasks.map(guests, guest => say(guest, "join ann")))
    expect replies.count(reply => reply.contains("sits down")) == 1
    expect replies.count(reply => reply == "Sorry: both seats are taken.\n") == 2
  })
}

test "a player who leaves, quits or is cut off forfeits" with scenarios {
  with_server(() => {
    sign_in(["ann", "bob"])
    _ = say("ann", "host")
    _ = say("bob", "join ann")
    _ = receive("ann")

    (leaver, winner) = each(("ann", "bob"), ("bob", "ann"))
    way = each("leave", "quit", "cut off")
    if way == "cut off" { close(leaver) } else { _ = say(leaver, way) }
    expect receive(winner)
      == "{leaver} leaves, so {winner} wins by forfeit.\nYou're back in the lobby.\n"
    expect say(winner, "duels").starts_with("There are no duels.")
  })
}

test "a host with no opponent can call the duel off" with scenarios {
  with_server(() => {
    sign_in(["ann"])
    _ = say("ann", "host")
    expect say("ann", "leave") == "ann calls off the duel.\nYou're back in the lobby.\n"
    expect say("ann", "leave") == "Sorry: you aren't at a duel.\n"
  })
}

test "a shutdown isn't announced as a forfeit" with scenarios {
  with_server(() => {
    sign_in(["ann", "bob"])
    _ = say("ann", "host")
    _ = say("bob", "join ann")
    _ = receive("ann")
    simulate(only: [], send_sigterm)
    for who in ["ann", "bob"] {
      expect receive(who) == "The server is shutting down. Goodbye.\n"
    }
  })
}
