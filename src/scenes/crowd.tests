// A random crowd types into both the server and the plain hall.
import random { Rng }
import server/scenarios { close }
import ../plain_hall { PlainHall, people }
import ./helpers { receive, say, sign_in, with_options }

// A crowd's typing takes minutes. talk.tests has one whose clocks run out.
pub const no_hurry = "--turn 86400 --idle 86400"

// Has a crowd do anything, and checks every word that they read. Returns the hall that they made.
pub fn compare_connections(edit rng: Rng, steps: Int) -> PlainHall {
  var plain = PlainHall(86_400, 86_400)
  for who in people {
    sign_in([who])
    plain.enter(who)
    _ = plain.read(who)
  }

  for _ in 0..steps {
    who = people[rng.below(people.size)]
    if rng.below(30) == 0 {
      plain.exit(who)
      if rng.below(2) == 0 { expect say(who, "quit") == "{plain.read(who)}Goodbye.\n" }
      close(who)
      plain.enter(who)
      _ = receive(who)
      expect say(who, who) == plain.read(who)
    } else {
      line = plain.make_up_line(edit rng, who)
      reply = say(who, line)
      plain.hear(who, line)
      plain.follow_computer(who, reply)
      expect reply == plain.read(who)
    }

    for other in people { expect receive(other) == plain.read(other) }
  }

  plain
}

test "each connection is sent just what a plain hall would send it" (seed: u64) with scenarios {
  with_options(no_hurry, () => {
    var rng = random.new(seed)
    _ = compare_connections(edit rng, 80)
  })
}
