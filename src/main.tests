// These tests run the real main on a simulated network and clock.
import tasks
import server/scenarios { checkpoint, close, send_sigterm, wait, write_bytes }

fn with_server(scenario: fn()) {
  scenarios.run(main, settings: ["--listen", "127.0.0.1:8090"], scenario)
}

// Sends text on the named connection, which stays open, and returns what arrives within a second.
fn send(connection: Str, text: Str) -> Text {
  write_bytes(connection, text, 1s).bytes().utf8_lossy()
}

fn say(connection: Str, line: Str) -> Text { send(connection, "{line}\n") }

fn receive(connection: Str) -> Text { send(connection, "") }

// Connects each person, under a connection that has their name.
fn sign_in(names: [Str]) {
  for who in names { expect say(who, who).contains("Hello, {who}.") }
}

test "a name belongs to one connection, until that ends" with scenarios {
  with_server(() => {
    expect receive("a") == "Welcome to Paper Doll Treaty. What's your name?\n"
    expect send("a", "Ann\r\n").starts_with("Hello, ann.")
    expect say("b", "ann").ends_with("Sorry: that name is taken. What's your name?\n")

    reply = write_bytes("a", "quit\n", 1s)
    expect reply.bytes() == "Goodbye.\n" and reply.is_closed()
    expect say("b", "ann").starts_with("Hello, ann.")

    close("b")
    sign_in(["ann"])
  })
}

test "only one of the people who ask for a name at once gets it" with scenarios {
  with_server(() => {
    replies = simulate(only: [], () => tasks.map_index(3, i => say("client-{i}", "ann")))
    expect replies.count(reply => reply.contains("Hello, ann.")) == 1
  })
}

test "a first line that isn't a name closes the connection" with scenarios {
  with_server(() => {
    line = each("ann wins", "", "POST / HTTP/1.1", "a".repeat(600))
    reply = write_bytes("a", "{line}\nann\n", 1s)
    expect reply.is_closed() and not reply.bytes().contains("Hello")
  })
}

test "a member may be silent, but a stranger may not" with scenarios {
  with_server(() => {
    sign_in(["ann"])
    _ = receive("stranger")
    wait(1h)
    expect receive("stranger") == "Sorry: that took too long. Goodbye.\n"
    expect say("ann", "quit") == "Goodbye.\n"
  })
}

test "a shutdown doesn't wait for an idle client" with scenarios {
  with_server(() => {
    sign_in(["ann"])
    since = checkpoint()
    send_sigterm()
    expect since.exit_codes() == [0]
    elapsed_ms = checkpoint().at - since.at
    expect elapsed_ms < 1000
    expect receive("ann") == "The server is shutting down. Goodbye.\n"
  })
}
