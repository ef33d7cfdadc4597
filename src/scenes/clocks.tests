// The time limit on a turn.
import server/scenarios { checkpoint, wait, write_bytes }
import ./helpers {
  Lateness, ann_is_late, in_lobby, play_opening, receive, receive_until, say, seat_players, sign_in,
  since, with_options, with_server,
}

test "a losing player can't win by never moving" with scenarios {
  with_server(() => {
    play_opening()
    _ = say("bob", "tear 3")
    wait(330s)
    expect receive("bob").starts_with("ann runs out of time, so bob wins by forfeit.\n")
  })
}

// What may go on while a duel waits, none of which is a move.
table Stall | text: Str {
  looking   | "look\ntears\nmoves\nhelp\n"
  refused   | "tear 10\ndraft whole 9\ndance\nhost\n"
  blank     | "\n"
  half_line | "tear 1"
}

type MoveCount = Int where 0 <= it <= 4
type Pause = Int where 0 <= it <= 170

test "a duel waits one whole turn for a move, whatever else goes on" (
  played: MoveCount,
  pause: Pause,
  stalls: [(Stall, Bool); 3],
) with scenarios {
  with_server(() => {
    sign_in(["ann", "bob", "cat", "dan"])
    _ = say("ann", "host 5 4")
    _ = say("cat", "watch ann")
    moves = [
      ("bob", "join ann"),
      ("ann", "draft end 2 middle 1"),
      ("bob", "first"),
      ("bob", "tear 3"),
      ("ann", "tear 1-2"),
      ("bob", "tear 4-5"),
    ]
    var start = checkpoint()
    for (who, line) in moves[..played + 1] {
      wait(Duration.from_seconds(pause))
      start = checkpoint()
      expect not say(who, line).contains("Sorry")
    }

    // This starts late, so that the minute for not reading can't end the wait first. A flood of
    // lines brings the slow player more than their connection holds, and they leave the last one's
    // replies unread.
    slow = moves[played + 1].0
    other = if slow == "ann" { "bob" } else { "ann" }
    wait(130s)
    for (stall, is_flood) in stalls {
      _ = write_bytes(slow, stall.text.repeat(if is_flood { 150 } else { 1 }), 0s)
      _ = say("dan", "watch ann\nlook\nleave")
      wait(10s)
    }

    for who in [other, "cat"] { _ = receive(who) }
    expect receive_until(other, start, 179.9s) == ""
    result = "{slow} runs out of time, so {other} wins by forfeit.\n"
    expect receive_until(other, start, 181s).starts_with(result)
    expect write_bytes("cat", "", 100ms).bytes().starts_with(result)
  })
}

test "looking and being refused gain a player no time" with scenarios {
  with_options("--turn 2", () => {
    play_opening()
    start = checkpoint()
    _ = say("bob", "tear 3")
    for half in 1..=3 {
      _ = receive_until("ann", start, 500ms * half)
      expect say("ann", "look\ntear 1").contains("Sorry: the treaty doesn't permit that tear.")
    }

    for who in ["ann", "bob", "cat"] {
      expect not write_bytes(who, "", 10ms).bytes().contains("out of time")
    }

    ending = "{ann_is_late}\nNo turning points: bob chose well and never slipped.\n{in_lobby}"
    expect receive_until("ann", start, 2.5s) == ending
    for who in ["bob", "cat"] { expect receive(who) == ending }
    expect since(start) < 3s
    expect say("ann", "tear 1-2") == "Sorry: you aren't playing.\n"
  })
}

test "a lone host has no clock, and each turn has a new one" with scenarios {
  with_options("--turn 2", () => {
    sign_in(["ann", "bob"])
    _ = say("ann", "host 3")
    wait(4s)
    began = "bob sits down against ann.\nEach turn has 2 seconds.\n"
    expect say("bob", "join ann").starts_with(began) and receive("ann").starts_with(began)
    var seen = ""
    for (who, line) in [
      ("ann", "draft end 1"),
      ("bob", "first"),
      ("bob", "tear 1"),
      ("ann", "tear 2"),
      ("bob", "tear 3"),
    ] {
      wait(1.2s)
      seen = say(who, line)
    }

    wait(10s)
    for text in [seen + receive("bob"), receive("ann")] {
      expect text.contains("No tear is left, so bob wins!") and not text.contains("time")
    }
  })
}

test "the clock of an earlier duel doesn't end the next" with scenarios {
  with_options("--turn 3", () => {
    seat_players("3")
    wait(2s)
    _ = say("bob", "leave")
    _ = say("ann", "host 3")
    start = checkpoint()
    _ = say("bob", "join ann")
    _ = receive("ann")
    expect receive_until("bob", start, 2.9s) == ""
    for who in ["ann", "bob"] { expect receive(who) == ann_is_late + in_lobby }
  })
}

test "a move that races the clock has one outcome for everyone" (ms: Lateness) with scenarios {
  with_options("--turn 2", () => {
    play_opening()
    start = checkpoint()
    _ = say("bob", "tear 3")
    wait(2s + Duration.from_ms(ms) - since(start))
    seen = simulate(only: [], () => say("ann", "tear 1-2"))
    has_counted = seen.contains("ann tears 1-2.")
    expect has_counted != seen.contains("Sorry: you aren't playing.")
    for text in [seen, receive("bob"), receive("cat")] {
      expect text.contains("ann tears 1-2.") == has_counted
      expect text.contains(ann_is_late) != has_counted
    }
  })
}

test "only the player whose turn it is gets a warning, and just once" with scenarios {
  with_options("--turn 31", () => {
    play_opening()
    _ = receive("bob")
    start = checkpoint()
    _ = say("bob", "tear 3")
    expect not write_bytes("ann", "", 100ms).bytes().contains("seconds")
    expect receive_until("ann", start, 0.9s) == ""
    expect receive_until("ann", start, 1.2s) == "You have 30 seconds left.\n"
    expect receive_until("ann", start, 30s) == "" and receive("bob") == ""
    expect not receive("cat").contains("seconds")
  })
}

test "the first tear has its warning, unless a turn is too short for one" with scenarios {
  (turn, warning) = each((31, "You have 30 seconds left.\n"), (30, ""))
  with_options("--turn {turn}", () => {
    play_opening()
    expect receive_until("bob", checkpoint(), 20s) == warning
    expect receive("ann") == "" and receive("cat") == ""
  })
}

test "the computer's answer starts a whole turn, with its warning" with scenarios {
  with_server(() => {
    sign_in(["ann"])
    _ = say("ann", "solo draft hard 5 4")
    wait(140s)
    start = checkpoint()
    _ = say("ann", "draft end 2 middle 1")
    expect receive_until("ann", start, 149.9s) == ""
    expect receive_until("ann", start, 179.9s) == "You have 30 seconds left.\n"
    expect receive("ann")
      == "ann runs out of time, so computer wins by forfeit.\n\n"
        + "No turning points: computer chose well and never slipped.\n{in_lobby}"
  })
}
