// The draft, the choice and the tears.
import tasks
import server/scenarios
import ./helpers { play_opening, receive, say, seat_players, sign_in, with_server }

test "a duel is played from the draft to the last tear" with scenarios {
  with_server(() => {
    seat_players("3 2")
    expect say("ann", "draft end 2 middle 1").ends_with("bob is choosing who starts.\n")
    expect receive("bob").lines() == [
      "ann drafts the treaty.",
      "",
      `_o___o___o_     _o___o_`,
      `/_\ /_\ /_\     /_\ /_\`,
      ` 1   2   3       4   5`,
      "",
      "Treaty: tear 2 from an end; 1 from the middle.",
      "Your choice. Will you tear first or second?",
    ]

    expect say("bob", "second").ends_with("It's ann's tear.\n")
    expect receive("ann").ends_with("Your tear.\n")
    expect say("bob", "tears") == "Legal tears: 1-2, 2, 2-3, 4-5\n"
    expect say("ann", "tear 2").starts_with("ann tears 2.\n")

    seen = receive("bob")
    expect seen.contains(" 1       3       4   5\n") and seen.ends_with(say("bob", "look"))
    expect say("bob", "tear 4 5").starts_with("bob tears 4-5.\nNo tear is left, so bob wins!\n")
    expect receive("ann").ends_with("You're back in the lobby.\n")
    expect say("bob", "host").contains("join bob")
  })
}

test "a refused move is explained, and the opponent hears nothing" with scenarios {
  with_server(() => {
    seat_players("3 2")
    expect say("bob", "draft end 1") == "Sorry: it isn't your turn.\n"
    expect say("bob", "tears") == "Sorry: the treaty hasn't been drafted yet.\n"
    expect say("ann", "draft middle 2") == "Sorry: that treaty permits no tear of these chains.\n"
    _ = say("ann", "draft end 2")
    _ = say("bob", "first")
    _ = receive("ann")

    expect say("bob", "tear 3-4") == "Sorry: those dolls aren't in one chain.\n"
    expect say("bob", "tear 6") == "Sorry: there's no doll 6.\n"
    expect say("bob", "tear 1").starts_with("Sorry: the treaty doesn't permit that tear.")
    expect receive("ann") == ""
  })
}

test "nobody plays without a seat and an opponent" with scenarios {
  with_server(() => {
    sign_in(["ann"])
    expect say("ann", "tear 1") == "Sorry: you aren't playing.\n"
    expect say("ann", each("look", "tears")) == "Sorry: you aren't at a duel.\n"
    _ = say("ann", "host")
    expect say("ann", "draft end 1") == "Sorry: wait for an opponent first.\n"
  })
}

test "the choice can be given in the words that asked for it" with scenarios {
  with_server(() => {
    play_opening([])
    expect say("ann", "tear first") == "Sorry: it isn't your turn.\n"
    expect say("bob", "tear first please")
      == "Sorry: name dolls that are side by side, as in: tear 4, or tear 4-6\n"

    seen = say("bob", "tear first")
    expect seen.starts_with("bob chooses to go first.\n") and seen.ends_with("Your tear.\n")
    expect receive("ann").starts_with("bob chooses to go first.\n")
    expect say("bob", "tear second") == "Sorry: who starts has already been chosen.\n"
  })
}

test "the choice's own words work against the computer, and not in the lobby" with scenarios {
  with_server(() => {
    sign_in(["cat"])
    expect say("cat", "tear first") == "Sorry: you aren't playing.\n"
    _ = say("cat", "solo hard 5 4")
    expect say("cat", "Tear Second").starts_with("cat chooses to let computer go first.\n")
  })
}

test "a last tear and a forfeit at once end the game just one way" with scenarios {
  with_server(() => {
    seat_players("1")
    _ = say("ann", "draft end 1")
    _ = say("bob", "first")
    (ann, bob) =
      simulate(only: [], () => tasks.all(() => say("ann", "leave"), () => say("bob", "tear 1")))
    expect ann.count("bob wins") == 1 and bob.count("bob wins") == 1
    expect ann.contains("forfeit") == bob.contains("forfeit")
  })
}

test "a treaty reads in the order of its places, and each term permits its own tears"
    with scenarios {
  with_server(() => {
    seat_players("3, 1, 4")
    expect say("ann", "draft whole 3, middle 2, end 4, whole 1, whole 3")
      .contains("\nTreaty: tear 4 from an end; 2 from the middle; 1 or 3 as a whole chain.\n")
    _ = say("bob", "first")
    expect say("bob", "tears") == "Legal tears: 1-3, 4, 5-8, 6-7\n"
    expect say("bob", "tear 6, 7").starts_with("bob tears 6-7.\n")
    _ = receive("ann")
    expect say("ann", "tears") == "Legal tears: 1-3, 4, 5, 8\n"
  })
}

test "a tear may name dolls that no game has, that this one hasn't, or one doll twice"
    with scenarios {
  with_server(() => {
    play_opening()
    expect say("bob", "tear 259")
      == "Sorry: name dolls that are side by side, as in: tear 4, or tear 4-6\n"
    expect say("bob", "tear 1-180") == "Sorry: there's no doll 10.\n"
    expect say("bob", "tear 3-3").starts_with("bob tears 3.\n")
  })
}
