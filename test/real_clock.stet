// Lets both time limits run out on the real clock, which a simulation doesn't have.
import net
import ./built { Client, with_server }

// Nobody types after the join, so only the real clock can end the duel and then the connections.
fn fall_silent(port: net.Port) {
  var ann = Client(port, "ann"), bob = Client(port, "bob")
  _ = ann.say("host 3", "join ann")
  start = Clock.monotonic()
  _ = bob.say("join ann", "Each turn has 1 second.")
  _ = bob.read_until("ann runs out of time, so bob wins by forfeit.")
  if Clock.monotonic() - start < 1s { panic("the turn ended early") }

  _ = ann.read_until("you've been idle too long")
  if Clock.monotonic() - start < 6s { panic("the silence didn't count from the end of the duel") }
}

fn main() { with_server("--turn 1 --idle 5", fall_silent) }
