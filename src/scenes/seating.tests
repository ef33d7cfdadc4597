// Listing, hosting, joining and leaving duels.
import tasks
import server/scenarios { close }
import ./helpers { receive, say, seat_players, sign_in, with_server }

test "a duel is listed, and seats two people" with scenarios {
  with_server(() => {
    sign_in(["ann", "bob", "cat"])
    expect say("bob", "join ann").starts_with("Sorry: nobody of that name is playing.")
    expect say("ann", "host").ends_with("Waiting for someone to type: join ann\n")
    expect say("ann", each("host", "join ann")).starts_with("Sorry: you're seated at a duel.")
    expect say("bob", "duels") == "Duels:\n  ann is waiting for an opponent: join ann\n"

    expect say("bob", "join ann").starts_with("bob sits down against ann.\n")
    expect receive("ann").starts_with("bob sits down against ann.\n")
    expect say("cat", "join {each("ann", "bob")}") == "Sorry: both seats are taken.\n"

    _ = say("cat", "host")
    expect say("cat", "duels").lines()[1].starts_with("  cat is waiting")
    expect say("cat", "duels").lines()[2].starts_with("  ann is playing bob")
  })
}

test "only one of the people who join at once gets the seat" with scenarios {
  with_server(() => {
    guests: List<Str> = ["bob", "cat", "dan"]
    sign_in(["ann"] + guests)
    _ = say("ann", "host")
    replies = simulate(only: [], () => tasks.map(guests, guest => say(guest, "join ann")))
    expect replies.count(reply => reply.contains("sits down")) == 1
    expect replies.count(reply => reply == "Sorry: both seats are taken.\n") == 2
  })
}

test "a host with no opponent can call the duel off" with scenarios {
  with_server(() => {
    sign_in(["ann"])
    _ = say("ann", "host")
    expect say("ann", "leave") == "ann calls off the duel.\nYou're back in the lobby.\n"
    expect say("ann", "leave") == "Sorry: you aren't at a duel.\n"
  })
}

test "a player who leaves, quits or is cut off forfeits" with scenarios {
  with_server(() => {
    seat_players("3 4")

    (leaver, winner) = each(("ann", "bob"), ("bob", "ann"))
    way = each("leave", "quit", "cut off")
    if way == "cut off" { close(leaver) } else { _ = say(leaver, way) }
    expect receive(winner)
      == "{leaver} leaves, so {winner} wins by forfeit.\nYou're back in the lobby.\n"
    expect say(winner, "duels").starts_with("There are no duels.")
  })
}

test "the list of duels follows each one that starts, fills or ends" with scenarios {
  with_server(() => {
    sign_in(["zed", "amy", "bob", "cat", "dan"])
    for (who, line) in [("zed", "host"), ("amy", "solo easy"), ("bob", "host")] {
      _ = say(who, line)
    }

    bob = "  bob is waiting for an opponent: join bob\n"
    zed = "  zed is waiting for an opponent: join zed\n"
    amy = "  amy is playing computer (easy): watch amy\n"
    expect say("dan", "duels") == "Duels:\n{bob}{zed}{amy}"

    _ = say("cat", "join bob")
    expect say("dan", "duels") == "Duels:\n{zed}{amy}  bob is playing cat: watch bob\n"

    for (who, line) in [("cat", "leave"), ("bob", "host"), ("amy", "leave")] { _ = say(who, line) }
    expect say("dan", "duels") == "Duels:\n{bob}{zed}"
  })
}

// The numbers in each row of the picture that a host is shown.
fn rows_of_dolls(reply: Str) -> List<List<Int>> {
  rows = reply.lines().map(line => line.words().filter_map(word => word.to_int()))
  rows.filter(row => not row.is_empty())
}

fn dolls(first: Int, last: Int) -> List<Int> { List.filled_by(last - first + 1, i => first + i) }

test "a host's chains share a row for just as long as they fit" with scenarios {
  with_server(() => {
    sign_in(["ann", "bob"])
    expect rows_of_dolls(say("ann", "host 10 9")) == [dolls(1, 19)]
    expect rows_of_dolls(say("bob", "host 10 10")) == [dolls(1, 10), dolls(11, 20)]
  })
}
