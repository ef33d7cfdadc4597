// What the scripts that set a crowd on the server have in common.
import net
import ./built { Client, enter }

pub fn play_opening(edit ann: Client, edit bob: Client) {
  _ = ann.say("host 5 4", "join ann")
  _ = bob.say("join ann", "is drafting")
  _ = ann.say("draft end 2 middle 1", "is choosing")
  _ = bob.say("first", "Your tear.")
  _ = ann.read_until("It's bob's tear.")
}

pub fn expect_prompt_tear(edit ann: Client, edit bob: Client) {
  start = Clock.monotonic()
  for seen in [bob.say("tear 3", ""), ann.read_until("")] {
    if seen != "bob tears 3.\n" { panic("bob's tear brought: {seen}") }
  }

  taken = Clock.monotonic() - start
  if taken > 3s { panic("bob's tear took {taken}") }
}

// Has newcomers host a duel each, until there are this many or the server is full.
pub fn add_hosts(port: net.Port, edit hosts: List<Client>, wanted: Int) {
  while hosts.size < wanted {
    var host = enter(port, "host-{hosts.size}") else return
    _ = host.say("host", "Waiting for someone")
    hosts.push(host)
  }
}
