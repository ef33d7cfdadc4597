// The list of the moves so far.
import tasks
import server/scenarios { checkpoint }
import ./helpers {
  in_lobby, lines_starting, play_opening, receive, receive_until, say, seat_players, sign_in, since,
  with_options, with_server,
}

// The answer to `moves` after `play_opening`, if these lines follow the draft's.
fn move_list(lines: [Str]) -> Text {
  "Moves so far:\n  The draft: ann permitted 2 from an end; 1 from the middle.\n"
    + lines.map(line => "  {line}\n").join("")
}

test "the moves are listed in order, until the duel is over" with scenarios {
  with_server(() => {
    play_opening([])
    _ = say("bob", "first\ntear 3")
    for (who, tear) in [("ann", "1-2"), ("bob", "4-5"), ("ann", "6-7")] {
      _ = say(who, "tear {tear}")
    }

    asker = each("ann", "bob", "cat")
    _ = receive(asker)
    expect say(asker, "moves") == move_list([
      "The choice: bob went first.",
      "Move 1: bob tore 3.",
      "Move 2: ann tore 1-2.",
      "Move 3: bob tore 4-5.",
      "Move 4: ann tore 6-7.",
    ])

    expect say("bob", "tear 8-9").contains("bob wins!")
    _ = receive(asker)
    expect say(asker, "moves") == "Sorry: you aren't at a duel.\n"
  })
}

test "`moves` is refused as `tears` is, and follows it in the help" with scenarios {
  with_server(() => {
    sign_in(["ann", "bob"])
    expect say("ann", "moves") == "Sorry: you aren't at a duel.\n"
    too_early = "Sorry: the treaty hasn't been drafted yet.\n"
    _ = say("ann", "host 5 4")
    expect say("ann", "moves") == too_early
    _ = say("bob", "join ann")
    expect say("bob", "moves") == too_early
    expect say("bob", "moves 3") == "Sorry: that isn't a command. Type help for the list.\n"
    expect say("bob", "help").contains("list the legal tears\n  moves ")
  })
}

test "asking for the moves gains a player no time, and costs them none" with scenarios {
  with_options("--turn 2", () => {
    seat_players("5 4")
    sign_in(["cat"])
    _ = say("cat", "watch ann")
    everyone: List<Str> = ["ann", "bob", "cat"]
    start = checkpoint()
    _ = say("ann", "draft end 2 middle 1")
    for who in ["bob", "cat"] { _ = receive(who) }
    for fifth in 2..=8 {
      expect receive_until("bob", start, 200ms * fifth) == ""
      for reply in tasks.map(everyone, who => say(who, "moves")) { expect reply == move_list([]) }
    }

    expect receive_until("bob", start, 1.9s) == ""
    ending = "bob runs out of time, so ann wins by forfeit.\n{in_lobby}"
    for who in everyone { expect receive(who) == ending }
    expect since(start) < 2.5s
  })
}

test "a late spectator reads which tears gave away a win, and nobody else is told" with scenarios {
  with_server(() => {
    play_opening([("bob", "first"), ("bob", "tear 1-2"), ("ann", "tear 7")])
    for line in ["moves", "MOVES"] {
      expect say("cat", line) == move_list([
        "The choice: bob went first.",
        "Move 1: bob tore 1-2, but 3 would have won.",
        "Move 2: ann tore 7.",
      ])
    }

    expect receive("ann") == "" and receive("bob") == ""
  })
}

test "a spectator's list faults a choice too, and a player's faults nothing" with scenarios {
  with_server(() => {
    play_opening([("bob", "second"), ("ann", "tear 2"), ("bob", "tear 6-7")])
    askers: List<Str> = ["ann", "bob", "cat"]
    replies = simulate(only: [], () => tasks.map(askers, who => say(who, "moves")))
    expect replies[2] == move_list([
      "The choice: bob went second, but going first would have won.",
      "Move 1: ann tore 2, but 3 would have won.",
      "Move 2: bob tore 6-7.",
    ])

    for reply in replies[..2] {
      expect reply == move_list([
        "The choice: bob went second.",
        "Move 1: ann tore 2.",
        "Move 2: bob tore 6-7.",
      ])
    }
  })
}

test "the computer's moves are listed as a person's are" with scenarios {
  with_server(() => {
    sign_in(["ann", "cat"])
    _ = say("ann", "solo draft hard 5 4\ndraft end 2 middle 1")
    _ = say("cat", "watch ann")
    expect say(each("ann", "cat"), "moves")
      == move_list(["The choice: computer went first.", "Move 1: computer tore 3."])
  })
}

test "the list faults nothing for someone who plays the computer" with scenarios {
  with_server(() => {
    sign_in(["ann", "cat"])

    // Whoever starts on two single dolls loses, under any treaty that permits a tear.
    _ = say("ann", "solo 1 1\nfirst")
    _ = say("cat", "watch ann")
    expect say("ann", "moves").ends_with("  The choice: ann went first.\n")
    expect say("cat", "moves")
      .ends_with("  The choice: ann went first, but going second would have won.\n")
  })
}

test "a list that races a tear has all of that tear or none of it" with scenarios {
  with_server(() => {
    play_opening()
    (_, seen) =
      simulate(only: [], () => tasks.all(() => say("bob", "tear 1-2"), () => say("cat", "moves")))
    seen_in_all = seen + receive("cat")
    choice = "The choice: bob went first."
    expect seen_in_all.starts_with("{move_list([choice])}bob tears 1-2.")
      or seen_in_all.starts_with("bob tears 1-2.") and seen_in_all.ends_with(move_list([
        choice,
        "Move 1: bob tore 1-2, but 3 would have won.",
      ]))
  })
}

test "the longest list has the review's suggestions" with scenarios {
  with_server(() => {
    seat_players("20 20 20 20 20 20 20 20 20")
    _ = say("ann", "draft end 1 2 middle 1 2")
    _ = say("bob", "first")
    for doll in 1..=179 {
      _ = say(if doll % 2 == 1 { "bob" } else { "ann" }, "tear {doll}")
    }

    sign_in(["cat"])
    _ = say("cat", "watch ann")
    lines = say("cat", "moves").lines().map(line => Text(line))
    expect lines.size == 182
    expect lines[2] == "  The choice: bob went first."
    expect lines[3] == "  Move 1: bob tore 1, but 10-11 would have won."
    expect lines[181] == "  Move 179: bob tore 179, but 179-180 would have won."
    faulted = lines.filter(line => line.contains("would have won"))
    expect faulted.size == 131

    // The review's lines also have the chains, between the move's number and the colon.
    reviewed = lines_starting(say("ann", "tear 180"), ["  Move "])
    expect faulted == reviewed.map(line => "{line.cut(',').0}:{line.cut(':').1 else ""}")
  })
}
