// Watching a duel, and keeping its verdicts from the players.
import tasks
import server/scenarios { close, wait, write_bytes }
import ./helpers { in_lobby, receive, say, seat_players, sign_in, with_server }

test "a spectator gets a verdict after every step, and the players get none" with scenarios {
  with_server(() => {
    seat_players("3 2")
    sign_in(["cat"])
    expect say("cat", "watch {each("ann", "bob")}").ends_with("ann is drafting the treaty.\n")
    expect receive("ann") == "" and receive("bob") == ""

    var players_saw = say("ann", "draft end 1 2 middle 1 2")
    expect receive("cat")
      .ends_with("Verdict: bob should win, by going first.\n  Chain values: 3 2 (xor 1).\n")

    players_saw += say("bob", "first")
    expect receive("cat").contains("Verdict: bob should win, by tearing 1 or 3.\n")

    players_saw += say("bob", "tear 1")
    verdict = "Verdict: bob should win, whatever ann tears.\n  Chain values: 2 2 (xor 0).\n"
    expect receive("cat").ends_with(verdict) and say("cat", "look").ends_with(verdict)

    for who in ["ann", "bob"] {
      players_saw += say(who, "look\ntears\nduels\nwatch ann\nwatch bob")
    }

    expect players_saw.count("Sorry: you're seated at a duel.") == 6
    expect not players_saw.contains("Verdict") and not players_saw.contains("values")
  })
}

test "a spectator can't play, and can leave without disturbing the game" with scenarios {
  with_server(() => {
    seat_players("3 2")
    sign_in(["cat"])
    _ = say("cat", "watch ann")
    expect say("cat", "draft end 1") == "Sorry: you aren't playing.\n"
    expect say("cat", "leave") == "You're back in the lobby.\n"
    expect say("ann", "draft end 1").starts_with("ann drafts the treaty.")
    expect receive("cat") == ""

    expect say("cat", "watch ann").contains("Verdict: ")
    close("cat")
    expect say("bob", "leave").contains("ann wins by forfeit")
  })
}

test "a spectator who stops reading doesn't hold up the players" with scenarios {
  with_server(() => {
    seat_players("3 2")
    sign_in(["cat"])
    _ = say("cat", "watch ann")
    _ = write_bytes("cat", "help\n".repeat(1000), 0s)
    expect say("ann", "draft end 1").starts_with("ann drafts the treaty.")
    expect say("bob", "first").ends_with("Your tear.\n")

    wait(3m)
    expect say("another", "cat").contains("Hello, cat.")  // The stalled connection was dropped.
  })
}

test "a spectator who takes the free seat gets no verdicts" with scenarios {
  with_server(() => {
    sign_in(["ann", "bob"])
    _ = say("ann", "host 3 2")
    _ = say("bob", "watch ann")
    expect say("bob", "join ann").count("sits down") == 1
    _ = say("ann", "draft end 1")
    expect receive("bob").ends_with("Will you tear first or second?\n")
  })
}

test "no verdict follows a spectator to a seat, however the two cross" with scenarios {
  with_server(() => {
    seat_players("3 2")
    sign_in(["cat"])
    _ = say("cat", "watch ann")
    (_, seen) =
      simulate(only: [], () => tasks.all(() => say("ann", "draft end 1"), () => say("cat", "host")))
    expect seen.ends_with("join cat\n")
    _ = say("bob", "first")
    expect receive("cat") == ""
  })
}

test "no verdict follows a spectator to the computer's table" with scenarios {
  with_server(() => {
    sign_in(["ann", "cat"])
    _ = say("ann", "solo draft 5 4")
    _ = say("cat", "watch ann")
    (_, seen) =
      simulate(only: [], () => tasks.all(() => say("ann", "draft end 1"), () => say("cat", "solo")))
    expect seen.cut_text("cat sits down").1?.contains("Verdict") == false
    _ = say("ann", "leave")
    expect receive("cat") == ""
  })
}

test "a spectator can't pass a verdict to a player through the list of duels" with scenarios {
  with_server(() => {
    seat_players("5 4")
    sign_in(["cat"])
    _ = say("ann", "draft end 2 middle 1")
    _ = say("bob", "first")
    expect say("cat", "watch ann").contains("Verdict: bob should win, by tearing 3.")
    _ = say("cat", "quit")
    sign_in(["bob-wins-by-tear-3"])
    _ = say("bob-wins-by-tear-3", "host")
    expect say("bob", "duels") == "Sorry: you're seated at a duel. Finish it, or leave.\n"
  })
}

test "a spectator stays through a refusal, and hears only of the duel that they watched last"
    with scenarios {
  with_server(() => {
    seat_players("5 4")
    sign_in(["cat", "dan"])
    _ = say("dan", "host 3")
    expect say("cat", "watch bob").starts_with("You're watching ann's duel.\n")
    expect say("cat", "watch eve")
      == "Sorry: nobody of that name is playing. Type duels for the list.\n"
    expect say("cat", "join bob") == "Sorry: both seats are taken.\n"
    _ = say("ann", "draft end 2 middle 1")
    expect receive("cat").contains("Verdict: bob should win, by going first.\n")

    _ = say("cat", "watch dan")
    expect say("bob", "first").ends_with("Your tear.\n") and receive("cat") == ""
    _ = say("dan", "leave")
    expect receive("cat") == "dan calls off the duel.\n{in_lobby}"
  })
}
