// Sets hostile crowds on the built server, since a simulation has no time or memory to run out of.
// Those who read what they're sent, and move in time, have to play on.
import net
import ./built { Client, enter, with_server }

fn play_opening(edit ann: Client, edit bob: Client) {
  _ = ann.say("host 5 4", "join ann")
  _ = bob.say("join ann", "is drafting")
  _ = ann.say("draft end 2 middle 1", "is choosing")
  _ = bob.say("first", "Your tear.")
  _ = ann.read_until("It's bob's tear.")
}

fn expect_prompt_tear(edit ann: Client, edit bob: Client) {
  start = Clock.monotonic()
  for seen in [bob.say("tear 3", ""), ann.read_until("")] {
    if seen != "bob tears 3.\n" { panic("bob's tear brought: {seen}") }
  }

  taken = Clock.monotonic() - start
  if taken > 3s { panic("bob's tear took {taken}") }
}

// As many as there's room for, up to 14,000, each host a duel and then send these lines 100 times.
fn flood(port: net.Port, lines: Str) {
  var ann = Client(port, "ann"), bob = Client(port, "bob"), hosts = List<Client>()
  while hosts.size < 14_000 {
    var host = enter(port, "host-{hosts.size}") else break
    _ = host.say("host", "Waiting for someone")
    hosts.push(host)
  }

  play_opening(edit ann, edit bob)
  for edit host in hosts { host.send(lines.repeat(100)) }
  expect_prompt_tear(edit ann, edit bob)
}

fn main() { with_server("--turn 10", port => flood(port, "duels\n")) }
