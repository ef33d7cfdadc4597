// Playing the computer.
import tasks
import server/scenarios
import ../plain_hall { people }
import ./helpers { in_lobby, lines_starting, receive, say, sign_in, with_server }

test "a duel with the computer is a full one, under the person's name" with scenarios {
  with_server(() => {
    expect say("cat", "cat")
      .ends_with("There are no duels. Type host to start one, or solo to play the computer.\n")
    expect say("cat", "help").contains("solo draft hard 5 7 9")
    sign_in(["ann", "bob"])
    _ = say("ann", "solo hard")
    _ = say("bob", "solo draft easy")
    listing = "Duels:\n  ann is playing computer (hard): watch ann\n"
      + "  bob is playing computer (easy): watch bob\n"
    expect say("cat", "duels") == listing
    expect say("cat", "join ann") == "Sorry: both seats are taken.\n"
    for line in ["watch computer", "join computer"] {
      expect say("cat", line) == "Sorry: nobody of that name is playing. Type duels for the list.\n"
    }

    for line in ["solo expert", "solo hard draft", "solo 21"] {
      refusal = say("cat", line)
      expect refusal.starts_with("Sorry: ") and refusal.ends_with("as in: solo draft hard 5 7 9\n")
    }

    for line in ["solo", "duels", "watch bob"] {
      expect say("ann", line) == "Sorry: you're seated at a duel. Finish it, or leave.\n"
    }

    expect say("cat", "duels") == listing
    expect say("cat", "watch ann").starts_with("You're watching ann's duel.\n")
  })
}

test "the computer's moves are shown and judged as a person's are" with scenarios {
  with_server(() => {
    sign_in(["ann", "cat"])
    opening = say("ann", "solo draft hard 5 4")
    expect opening.lines().first_items(3) == [
      "computer sits down against ann.",
      "Each turn has 180 seconds.",
      "The computer's level is hard.",
    ]

    expect say("cat", "watch ann").starts_with("You're watching ann's duel.\n")
    ann = say("ann", "draft end 2 middle 1")
    cat = receive("cat")
    for seen in [ann, cat] {
      expect lines_starting(seen, ["computer", "It's computer"]) == [
        "computer is choosing who starts.",
        "computer chooses to go first.",
        "It's computer's tear.",
        "computer tears 3.",
      ]
    }

    expect ann.ends_with("Your tear.\n")
    expect not (opening + ann).contains("Verdict") and not (opening + ann).contains("values")
    expect lines_starting(cat, ["Verdict"]) == [
      "Verdict: computer should win, by going first.",
      "Verdict: computer should win, by tearing 3.",
      "Verdict: computer should win, whatever ann tears.",
    ]

    ending = "ann leaves, so computer wins by forfeit.\n\n"
      + "No turning points: computer chose well and never slipped.\n{in_lobby}"
    expect say("ann", "leave") == ending and receive("cat") == ending
  })
}

test "the computer moves before the next line is carried out" with scenarios {
  with_server(() => {
    sign_in(["ann"])
    seen = say("ann", "solo draft hard 3\ndraft end 1 2\ntear 1")
    expect lines_starting(seen, [
      "Sorry", "computer chooses", "ann tears", "computer tears", "No tear", "You're",
    ])
      == [
        "computer chooses to let ann go first.",
        "ann tears 1.",
        "computer tears 2-3.",
        "No tear is left, so computer wins!",
        "You're back in the lobby.",
      ]
  })
}

// Plays the same opening 100 times, and returns each way that the computer answered.
fn computer_answers(solo: Str, draft: Str) -> List<Text> {
  var answers = Set<Text>()
  for _ in 0..100 {
    seen = say("ann", "{solo}\n{draft}\nleave")
    answers.add(lines_starting(seen, ["computer chooses", "computer tears"]).join(" "))
  }

  answers.keys().sorted()
}

test "the hard computer makes the winning choice, and varies its winning tear" with scenarios {
  with_server(() => {
    sign_in(["ann"])
    expect computer_answers("solo draft hard 4", "draft end 1 2") == [
      "computer chooses to go first. computer tears 1.",
      "computer chooses to go first. computer tears 4.",
    ]
  })
}

test "the easy computer chooses either way, and takes a win in one tear" with scenarios {
  with_server(() => {
    sign_in(["ann"])
    var wins = 0
    for _ in 0..100 {
      seen = say("ann", "solo draft easy 3\ndraft end 1 2 3")
      if seen.contains("computer chooses to go first.") {
        expect seen.contains("computer tears 1-3.\nNo tear is left, so computer wins!\n")
        wins += 1
      } else {
        expect say("ann", "tear 1-3").lines() == [
          "ann tears 1-3.",
          "No tear is left, so ann wins!",
          "",
          "Turning points:",
          "  The choice: computer went second, but going first would have won.",
          "You're back in the lobby.",
        ]
      }
    }

    expect 0 < wins < 100
  })
}

test "the normal computer chooses well with 10 dolls, and at random with 11" with scenarios {
  with_server(() => {
    sign_in(["ann"])
    expect say("ann", "solo draft 5 5\nleave").contains("The computer's level is normal.\n")
    second = "computer chooses to let ann go first."
    expect computer_answers("solo draft 5 5", "draft end 1 2") == [second]

    answers = computer_answers("solo draft 6 5", "draft end 1 2")
    expect answers.has(second)
      and answers.any(it => it.starts_with("computer chooses to go first."))
  })
}

test "the computer's treaty permits a tear of a single doll" with scenarios {
  with_server(() => {
    sign_in(["ann"])
    for _ in 0..100 {
      seen = say("ann", "solo 1")
      expect lines_starting(seen, ["ann sits", "computer drafts", "Your"]) == [
        "ann sits down against computer.",
        "computer drafts the treaty.",
        "Your choice. Will you tear first or second?",
      ]

      expect lines_starting(seen, ["Treaty: tear 1 "])[0].contains("from an end")
      expect say("ann", "first\ntear 1").contains("No tear is left, so ann wins!")
    }
  })
}

test "people who play the computer at once each have their own duel" with scenarios {
  with_server(() => {
    sign_in(people.map(who => who[..]))
    replies = simulate(only: [], () => tasks.map(people, who => {
      ["solo draft hard 3", "draft end 1 2", "tear 1"].map(line => say(who, line)).join("")
    }))

    for at, reply in replies {
      expect reply.count("computer tears 2-3.\nNo tear is left, so computer wins!\n") == 1
      for other in people { expect reply.contains(other) == (other == people[at]) }
    }
  })
}
