// The review at the end of a game.
import server/scenarios { write_bytes }
import ./helpers { receive, say, seat_players, sign_in, with_server }

test "the end of a game brings everyone its turning points" with scenarios {
  with_server(() => {
    seat_players("3 2")
    sign_in(["cat"])
    _ = say("cat", "watch ann")
    _ = say("ann", "draft end 1 2 middle 1 2")
    var before_end = say("bob", "second")
    before_end += say("ann", "tear 2")
    before_end += say("bob", "tear 4")
    before_end += say("ann", "tear 1")
    before_end += say("bob", "tear 3")
    expect not before_end.contains("would have won")

    expect say("ann", "tear 5").contains("Turning points:")
    for who in ["bob", "cat"] {
      expect receive(who).lines().last_items(7) == [
        "No tear is left, so ann wins!",
        "",
        "Turning points:",
        "  The choice: bob went second, but going first would have won.",
        "  Move 1, at [1-3] [4-5]: ann tore 2, but 1 would have won.",
        "  Move 2, at [1] [3] [4-5]: bob tore 4, but 4-5 would have won.",
        "You're back in the lobby.",
      ]
    }
  })
}

test "a verdict and a review say which way the choice should go" with scenarios {
  with_server(() => {
    // Two equal chains are lost by whoever starts, since the other player can copy every tear.
    (deal, right, wrong) = each(("2 2", "second", "first"), ("2 1", "first", "second"))
    seat_players(deal)
    sign_in(["cat"])
    _ = say("ann", "draft end 1 2")
    expect say("cat", "watch ann").contains("Verdict: bob should win, by going {right}.\n")

    choice = each(right, wrong)
    expect say("bob", "{choice}\nleave").contains(
      if choice == right {
        "No turning points: bob chose well and never slipped.\n"
      } else {
        "The choice: bob went {wrong}, but going {right} would have won.\n"
      }
    )
  })
}

test "a forfeited game is reviewed as far as it went" with scenarios {
  with_server(() => {
    seat_players("3 2")
    _ = say("ann", "draft end 1 2 middle 1 2")
    _ = say("bob", "first\ntear 1")
    expect say("ann", "leave").contains("No turning points: bob chose well and never slipped.\n")
  })
}

test "a player who quits gets their review, as one who leaves does" with scenarios {
  with_server(() => {
    seat_players("3 2")
    _ = say("ann", "draft end 1 2 middle 1 2")
    _ = say("bob", "first\ntear 2")
    reply = write_bytes("bob", "quit\n", 1s)
    expect reply.is_closed()
    expect reply.bytes().utf8_lossy().lines() == [
      "bob leaves, so ann wins by forfeit.",
      "",
      "Turning points:",
      "  Move 1, at [1-3] [4-5]: bob tore 2, but 1 would have won.",
      "You're back in the lobby.",
      "Goodbye.",
    ]
  })
}
