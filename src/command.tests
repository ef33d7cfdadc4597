test "case and spacing don't matter" {
  expect parse("  JOIN \t Ann ") == :join("ann")
  expect parse(" ") is none
  expect parse(each("dance", "leave now", "join")) fails :not_a_command
}

test "a deal is 1 to 9 chains of 1 to 20 dolls" {
  expect parse("host 1 20") == :host([1, 20])
  expect parse("host{" 20".repeat(9)}") is some(:host(some(_)))
  sizes = each(" 0", " 21", " -3", " 4 x", " 99999999999999999999", " 1".repeat(10))
  expect parse("host{sizes}") fails :bad_deal
}

test "no line panics" (verb: Text, rest: Text) {
  _ = parse("{each(verb, "host", "join")} {rest}") catch _ { none }
}
