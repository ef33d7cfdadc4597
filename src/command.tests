import ./game { Seat }

test "case and spacing don't matter" {
  expect parse("  JOIN \t Ann ") == :join("ann")
  expect parse(" ") is none
  expect parse(each("dance", "leave now", "join")) fails :not_a_command
}

test "a deal is 1 to 9 chains of 1 to 20 dolls" {
  expect parse("host 1 20") == :host([1, 20])
  expect parse("host{" 20".repeat(9)}") is some(:host(some(_)))
  sizes = each(" 0", " 21", " -3", " 4 x", " 99999999999999999999", " 1".repeat(10))
  expect parse("host{sizes}") fails :bad_deal
}

test "solo takes draft, a level and a deal, in that order, and needs none of them" {
  (draft, seat) = each(("", Seat.drafter), ("Draft", Seat.chooser))
  (word, level) = each(("", Level.normal), ("easy", :easy), ("normal", :normal), ("HARD", :hard))
  expect parse("solo {draft} {word}") == :solo(Computer { seat, level }, none)
  expect parse("solo {draft} {word} 1, 20") == :solo(Computer { seat, level }, [1, 20])
}

test "any other solo is refused" {
  bad = each(
    "expert",
    "hard draft",
    "draft draft",
    "easy hard",
    "5 hard",
    "5 draft",
    "21",
    "0",
    "1 ".repeat(10),
  )
  expect parse("solo {bad}") fails :bad_solo
}

test "a treaty is places, each followed by its sizes" {
  treaty = Treaty([
    Clause { place: :end, size: 1 },
    Clause { place: :end, size: 2 },
    Clause { place: :middle, size: 20 },
  ])
  expect parse(each("draft end 1 2 middle 20", "draft middle 20, end 2, end 1, end 2"))
    == :play(:draft(treaty))

  bad = each("", "1", "end", "end middle 1", "end 1 whole", "end 0", "end 21", "edge 1")
  expect parse("draft {bad}") fails :bad_treaty
}

test "a tear is a doll, a range, or a run of neighbors" {
  expect parse("tear 180") == :play(:tear(Tear { first: 180, last: 180 }))
  expect parse(each("tear 4-6", "tear 4 5 6")) == :play(:tear(Tear { first: 4, last: 6 }))

  bad = each("", "0", "181", "180 181", "4 6", "6-4", "4-", "-4", "4-5-6", "4-5 6", "x")
  expect parse("tear {bad}") fails :bad_tear
}

test "a choice may follow `tear`, with no further word" {
  choice = each("first", "SECOND")
  expect parse("Tear {choice}") == parse(choice)
  expect parse(each("tear {choice} please", "tear {choice} 3", "tear 3 {choice}")) fails :bad_tear
}

test "no line panics" (verb: Text, rest: Text) {
  _ = parse("{each(verb, "host", "solo", "join", "draft", "tear")} {rest}") catch _ { none }
}
