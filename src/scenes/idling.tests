// The time limit on silence.
import net
import server/listener
import server/scenarios { checkpoint, wait }
import ./helpers {
  Lateness, PieceSize, Spot, idle_too_long, in_lobby, is_dropped_as_idle, play_opening, receive,
  receive_until, say, seat_players, send, set_up_spots, sign_in, since, with_options, with_server,
}

test "a forgotten connection gives up its name and its place" with scenarios {
  with_server(() => {
    sign_in(["dan"])
    wait(31m)
    expect is_dropped_as_idle("dan")
    expect say("newcomer", "dan").contains("Hello, dan.")
  })
}

// Here dan has a name, and any game that he's at ends when ann and bob leave.
type MemberSpot = Spot where it is not :nameless | :refused_a_name | :about_to_move

type LastLine = absent | accepted | refused | blank | overlong

test "a silent person keeps their place for just 30 minutes outside a game" (
  spot: MemberSpot,
  last: LastLine,
  drip: PieceSize?,
) with scenarios {
  with_options("--turn 86400", () => {
    set_up_spots()
    var start = checkpoint()
    _ = send("dan", spot.text)

    wait(15m)
    _ = say("bob", "look")
    if last is not :absent { start = checkpoint() }
    match last {
      :absent => {}
      :accepted => _ = say("dan", "help")
      :refused => _ = say("dan", "dance")
      :blank => _ = say("dan", "")
      :overlong => _ = say("dan", "x".repeat(600))
    }

    if spot.is_at_a_game {
      wait(2h)
      start = checkpoint()
      for who in ["ann", "bob"] { _ = say(who, "leave") }
      expect receive("dan").ends_with(in_lobby)
    }

    wait(11m)
    _ = say("bob", "look")

    // Bytes that never end a line don't break the silence.
    wait(27m - since(start))
    for _ in 0..4 {
      if drip is some(size) { expect send("dan", "x".repeat(size)) == "" }
      wait(40s)
    }

    expect receive_until("dan", start, 30m - 100ms) == ""
    expect is_dropped_as_idle("dan")
    expect say("newcomer", "dan").contains("Hello, dan.")
  })
}

test "a waiting host is dropped too, which calls off their duel" with scenarios {
  with_options("--idle 2", () => {
    sign_in(["dan", "eve"])
    _ = say("eve", "host 3")
    start = checkpoint()
    wait(1s)
    sign_in(["cat"])
    _ = say("cat", "watch eve")
    expect is_dropped_as_idle("dan") and is_dropped_as_idle("eve") and 1.8s < since(start) < 2.5s
    expect receive("cat") == "eve calls off the duel.\n{in_lobby}"
    expect say("newcomer", "dan")
      .ends_with("There are no duels. Type host to start one, or solo to play the computer.\n")

    // cat's silence counts from the end of that duel.
    expect receive_until("cat", start, 3.8s) == "" and is_dropped_as_idle("cat")
  })
}

test "nobody at a game is idle until it has been over for long enough" with scenarios {
  with_options("--idle 2", () => {
    play_opening()
    wait(4s)
    start = checkpoint()
    ending = "bob leaves, so ann wins by forfeit.\n\n"
      + "No turning points: bob chose well and never slipped.\n{in_lobby}"
    expect say("bob", "leave") == ending and receive("ann") == ending and receive("cat") == ending

    first = each("ann", "bob", "cat")
    expect receive_until(first, start, 1.9s) == ""
    for who in ["ann", "bob", "cat"] { expect is_dropped_as_idle(who) }
    expect since(start) < 3s
  })
}

test "someone who is silent against the computer runs out of time, and only then is idle"
    with scenarios {
  with_options("--turn 3 --idle 1", () => {
    sign_in(["ann"])
    start = checkpoint()
    _ = say("ann", each("solo", "solo draft"))
    expect receive_until("ann", start, 2.9s) == ""
    expect receive_until("ann", start, 3.9s)
      == "ann runs out of time, so computer wins by forfeit.\n{in_lobby}"
    expect is_dropped_as_idle("ann") and since(start) < 4.5s
  })
}

test "a guest who races a host's idle limit gets a game or a refusal" (ms: Lateness)
    with scenarios {
  with_options("--idle 2", () => {
    sign_in(["ann"])
    start = checkpoint()
    _ = say("ann", "host 3")
    wait(1s)
    sign_in(["bob"])
    wait(2s + Duration.from_ms(ms) - since(start))
    if simulate(only: [], () => say("bob", "join ann")).starts_with("bob sits down") {
      wait(10s)
      expect say("ann", "draft end 1").contains("ann drafts the treaty.")
    } else {
      expect is_dropped_as_idle("ann")
    }
  })
}

test "someone who keeps sending lines keeps their place, even if they read late" with scenarios {
  with_options("--idle 2", () => {
    // This has a socket of its own, since `write_bytes` also reads.
    socket = net.connect("127.0.0.1", 8090)
    var ann = listener.wrap_outgoing(socket.id(), 1s)
    ann.send("ann\n")
    for _ in 0..300 {
      ann.send("help\n")
      wait(100ms)
    }

    var answers = 0
    while answers < 300 {
      line = ann.read_line(200)
      expect not line.contains("idle too long")
      if line.contains("last tear wins") { answers += 1 }
    }
  })
}

test "a spectator who is far behind reads the result before being dropped as idle" with scenarios {
  with_options("--idle 2", () => {
    seat_players("20 20 20 20 20 20 20 20 20")
    sign_in(["cat"])
    _ = say("cat", "watch ann")
    _ = say("ann", "draft end 1")
    _ = say("bob", "first")
    for doll in 1..=60 {
      _ = say(if doll % 2 == 1 { "bob" } else { "ann" }, "tear {doll}")
    }

    _ = say("bob", "leave")
    wait(5s)
    seen = receive("cat")
    expect seen.contains("ann wins by forfeit.") and seen.ends_with(in_lobby + idle_too_long)
  })
}
