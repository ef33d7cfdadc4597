// Giving a name.
import tasks
import server/scenarios { close, wait, write_bytes }
import ./helpers { receive, say, send, sign_in, took_too_long, with_server }

test "a name belongs to one connection, until that ends" with scenarios {
  with_server(() => {
    expect receive("a") == "Welcome to Paper Doll Treaty. What's your name?\n"
    expect send("a", "Ann\r\n").starts_with("Hello, ann.")
    expect say("b", "ann").ends_with("Sorry: that name is taken. What's your name?\n")

    reply = write_bytes("a", "quit\n", 1s)
    expect reply.bytes() == "Goodbye.\n" and reply.is_closed()
    expect say("b", "ann").starts_with("Hello, ann.")

    close("b")
    sign_in(["ann"])
  })
}

test "nobody can take the computer's name" with scenarios {
  with_server(() => {
    reply = say("a", each("computer", "Computer", " COMPUTER "))
    expect reply.ends_with("Sorry: that name is taken. What's your name?\n")
    expect say("a", "cat").starts_with("Hello, cat.")
  })
}

test "only one of the people who ask for a name at once gets it" with scenarios {
  with_server(() => {
    replies = simulate(only: [], () => tasks.map_index(3, i => say("client-{i}", "ann")))
    expect replies.count(reply => reply.contains("Hello, ann.")) == 1
  })
}

test "a first line that isn't a name closes the connection" with scenarios {
  with_server(() => {
    line = each("ann wins", "", "POST / HTTP/1.1", "a".repeat(600))
    reply = write_bytes("a", "{line}\nann\n", 1s)
    expect reply.is_closed() and not reply.bytes().contains("Hello")
  })
}

test "a newcomer whose first line is too long is told which limit it passed" with scenarios {
  with_server(() => {
    (size, why) =
      each((21, "a name is 1 to 20 letters, digits, - or _"), (513, "that line is too long"))
    _ = receive("a")
    reply = write_bytes("a", "{"a".repeat(size)}\n", 1s)
    expect reply.bytes() == "Sorry: {why}. Goodbye.\n" and reply.is_closed()
  })
}

test "a member may be silent for longer than a stranger" with scenarios {
  with_server(() => {
    sign_in(["ann"])
    _ = receive("stranger")
    wait(29m)
    expect receive("stranger") == took_too_long
    expect say("ann", "quit") == "Goodbye.\n"
  })
}
