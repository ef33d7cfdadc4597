// Shutting the server down.
import random
import tasks
import server/scenarios { checkpoint, send_sigterm, write_bytes }
import ../plain_hall { people }
import ./crowd { compare_connections, no_hurry }
import ./helpers {
  receive, say, seat_players, send, shutting_down, sign_in, with_options, with_server,
}

test "a shutdown doesn't wait for an idle client" with scenarios {
  with_server(() => {
    sign_in(["ann"])
    since = checkpoint()
    send_sigterm()
    expect since.exit_codes() == [0]
    elapsed_ms = checkpoint().at - since.at
    expect elapsed_ms < 1000
    expect receive("ann") == shutting_down
  })
}

test "a shutdown isn't announced as a forfeit" with scenarios {
  with_server(() => {
    seat_players("3 4")
    simulate(only: [], send_sigterm)
    for who in ["ann", "bob"] { expect receive(who) == shutting_down }
  })
}

// Runs `meanwhile` once a shutdown has begun, and returns when the server has exited. Someone's
// unfinished line keeps it going for a few seconds.
fn shut_down<R: Owned>(meanwhile: fn() -> R) -> R {
  sign_in(["slow"])
  _ = send("slow", "lo")
  (_, outcome) = tasks.all(send_sigterm, () => {
    _ = tasks.sleep(100ms)
    meanwhile()
  })

  outcome
}

test "a shutdown that lets one player go first isn't a forfeit" with scenarios {
  with_server(() => {
    seat_players("3 4")
    _ = send("ann", "lo")
    shut_down(() => { _ = say("bob", "look") })
    expect receive("ann") == shutting_down
  })
}

test "everyone hears of a last tear that's made during a shutdown" with scenarios {
  with_server(() => {
    seat_players("3")
    _ = say("ann", "draft end 3")
    _ = say("bob", "first")
    _ = receive("ann")
    shut_down(() => { expect say("bob", "tear 1-3").contains("bob wins!") })
    expect receive("ann").lines() == [
      "bob tears 1-3.",
      "No tear is left, so bob wins!",
      "",
      "No turning points: bob chose well and never slipped.",
      "You're back in the lobby.",
      "The server is shutting down. Goodbye.",
    ]
  })
}

test "nobody runs out of time during a shutdown" with scenarios {
  with_options("--turn 2", () => {
    seat_players("3")
    expect write_bytes("ann", "draft end", 100ms).bytes().is_empty()
    shut_down(() => {
      _ = tasks.sleep(2s)
      expect say("ann", " 1").starts_with("ann drafts the treaty.")
    })

    expect not receive("bob").contains("forfeit")
  })
}

test "a shutdown adds only its goodbye to what a plain hall would send" (seed: u64) with scenarios {
  with_options(no_hurry, () => {
    var rng = random.new(seed)
    crowd = compare_connections(edit rng, 20)
    var typing = people
    rng.shuffle(edit typing)
    for who in typing { expect send(who, " ") == "" }

    shut_down(() => {
      var plain = copy crowd, last_rng = copy rng, sent = Map.of(people, who => (who, Text("")))
      for who in typing {
        line = plain.make_up_line(edit last_rng, who)
        reply = say(who, line)
        plain.hear(who, line)
        plain.follow_computer(who, reply.trim_prefix(sent[who]))
        for other in people { sent[other].add(plain.read(other)) }
        expect reply == sent[who] + shutting_down
      }
    })
  })
}

test "those who are idle in a shutdown are sent what a plain hall would send" (seed: u64)
    with scenarios {
  with_options(no_hurry, () => {
    var rng = random.new(seed)
    var plain = compare_connections(edit rng, 20)
    mover = people[rng.below(people.size)]
    line = plain.make_up_line(edit rng, mover)
    reply = shut_down(() => say(mover, line))
    expect reply.ends_with(shutting_down)
    plain.hear(mover, line)
    plain.follow_computer(mover, reply)
    for who in people {
      if who != mover { expect receive(who) == plain.read(who) + shutting_down }
    }
  })
}
