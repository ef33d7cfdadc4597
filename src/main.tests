// These tests run the real main on a simulated network and clock.
import net
import random { Rng }
import tasks
import server/listener
import server/scenarios {
  Checkpoint, checkpoint, close, send_sigterm, wait, write_bytes, write_bytes_until,
}
import ./plain_hall { PlainHall, people }

const shutting_down = "The server is shutting down. Goodbye.\n"

fn with_options(options: Str, scenario: fn()) {
  scenarios.run(main, settings: "--listen 127.0.0.1:8090 {options}".words().list(), scenario)
}

fn with_server(scenario: fn()) { with_options("", scenario) }

// Sends text on the named connection, which stays open, and returns what arrives within a second.
fn send(connection: Str, text: Str) -> Text {
  write_bytes(connection, text, 1s).bytes().utf8_lossy()
}

fn say(connection: Str, line: Str) -> Text { send(connection, "{line}\n") }

fn receive(connection: Str) -> Text { send(connection, "") }

// Connects each person, under a connection that has their name.
fn sign_in(names: [Str]) {
  for who in names { expect say(who, who).contains("Hello, {who}.") }
}

// Seats ann as drafter and bob as chooser, and reads all that they've been sent.
fn seat_players(deal: Str) {
  sign_in(["ann", "bob"])
  _ = say("ann", "host {deal}")
  _ = say("bob", "join ann")
  _ = receive("ann")
}

test "a name belongs to one connection, until that ends" with scenarios {
  with_server(() => {
    expect receive("a") == "Welcome to Paper Doll Treaty. What's your name?\n"
    expect send("a", "Ann\r\n").starts_with("Hello, ann.")
    expect say("b", "ann").ends_with("Sorry: that name is taken. What's your name?\n")

    reply = write_bytes("a", "quit\n", 1s)
    expect reply.bytes() == "Goodbye.\n" and reply.is_closed()
    expect say("b", "ann").starts_with("Hello, ann.")

    close("b")
    sign_in(["ann"])
  })
}

test "nobody can take the computer's name" with scenarios {
  with_server(() => {
    reply = say("a", each("computer", "Computer", " COMPUTER "))
    expect reply.ends_with("Sorry: that name is taken. What's your name?\n")
    expect say("a", "cat").starts_with("Hello, cat.")
  })
}

test "only one of the people who ask for a name at once gets it" with scenarios {
  with_server(() => {
    replies = simulate(only: [], () => tasks.map_index(3, i => say("client-{i}", "ann")))
    expect replies.count(reply => reply.contains("Hello, ann.")) == 1
  })
}

test "a first line that isn't a name closes the connection" with scenarios {
  with_server(() => {
    line = each("ann wins", "", "POST / HTTP/1.1", "a".repeat(600))
    reply = write_bytes("a", "{line}\nann\n", 1s)
    expect reply.is_closed() and not reply.bytes().contains("Hello")
  })
}

test "a member may be silent for longer than a stranger" with scenarios {
  with_server(() => {
    sign_in(["ann"])
    _ = receive("stranger")
    wait(29m)
    expect receive("stranger") == took_too_long
    expect say("ann", "quit") == "Goodbye.\n"
  })
}

test "a shutdown doesn't wait for an idle client" with scenarios {
  with_server(() => {
    sign_in(["ann"])
    since = checkpoint()
    send_sigterm()
    expect since.exit_codes() == [0]
    elapsed_ms = checkpoint().at - since.at
    expect elapsed_ms < 1000
    expect receive("ann") == shutting_down
  })
}

test "a mistyped or overlong command doesn't cost a member their connection" with scenarios {
  with_server(() => {
    sign_in(["ann"])
    expect say("ann", "dance") == "Sorry: that isn't a command. Type help for the list.\n"
    expect say("ann", "x".repeat(5000)) == "Sorry: that line is too long.\n"
    expect say("ann", "") == ""
    expect say("ann", "help").contains("Whoever makes the last tear wins.")
    expect say("ann", "help").contains("clock")
  })
}

test "a duel is listed, and seats two people" with scenarios {
  with_server(() => {
    sign_in(["ann", "bob", "cat"])
    expect say("bob", "join ann").starts_with("Sorry: nobody of that name is playing.")
    expect say("ann", "host").ends_with("Waiting for someone to type: join ann\n")
    expect say("ann", each("host", "join ann")).starts_with("Sorry: you're seated at a duel.")
    expect say("bob", "duels") == "Duels:\n  ann is waiting for an opponent: join ann\n"

    expect say("bob", "join ann").starts_with("bob sits down against ann.\n")
    expect receive("ann").starts_with("bob sits down against ann.\n")
    expect say("cat", "join {each("ann", "bob")}") == "Sorry: both seats are taken.\n"

    _ = say("cat", "host")
    expect say("cat", "duels").lines()[1].starts_with("  cat is waiting")
    expect say("cat", "duels").lines()[2].starts_with("  ann is playing bob")
  })
}

test "only one of the people who join at once gets the seat" with scenarios {
  with_server(() => {
    guests: List<Str> = ["bob", "cat", "dan"]
    sign_in(["ann"] + guests)
    _ = say("ann", "host")
    replies = simulate(only: [], () => tasks.map(guests, guest => say(guest, "join ann")))
    expect replies.count(reply => reply.contains("sits down")) == 1
    expect replies.count(reply => reply == "Sorry: both seats are taken.\n") == 2
  })
}

test "a player who leaves, quits or is cut off forfeits" with scenarios {
  with_server(() => {
    seat_players("3 4")

    (leaver, winner) = each(("ann", "bob"), ("bob", "ann"))
    way = each("leave", "quit", "cut off")
    if way == "cut off" { close(leaver) } else { _ = say(leaver, way) }
    expect receive(winner)
      == "{leaver} leaves, so {winner} wins by forfeit.\nYou're back in the lobby.\n"
    expect say(winner, "duels").starts_with("There are no duels.")
  })
}

test "a host with no opponent can call the duel off" with scenarios {
  with_server(() => {
    sign_in(["ann"])
    _ = say("ann", "host")
    expect say("ann", "leave") == "ann calls off the duel.\nYou're back in the lobby.\n"
    expect say("ann", "leave") == "Sorry: you aren't at a duel.\n"
  })
}

test "a shutdown isn't announced as a forfeit" with scenarios {
  with_server(() => {
    seat_players("3 4")
    simulate(only: [], send_sigterm)
    for who in ["ann", "bob"] { expect receive(who) == shutting_down }
  })
}

test "a duel is played from the draft to the last tear" with scenarios {
  with_server(() => {
    seat_players("3 2")
    expect say("ann", "draft end 2 middle 1").ends_with("bob is choosing who starts.\n")
    expect receive("bob").lines() == [
      "ann drafts the treaty.",
      "",
      `_o___o___o_     _o___o_`,
      `/_\ /_\ /_\     /_\ /_\`,
      ` 1   2   3       4   5`,
      "",
      "Treaty: tear 2 from an end; 1 from the middle.",
      "Your choice. Will you tear first or second?",
    ]

    expect say("bob", "second").ends_with("It's ann's tear.\n")
    expect receive("ann").ends_with("Your tear.\n")
    expect say("bob", "tears") == "Legal tears: 1-2, 2, 2-3, 4-5\n"
    expect say("ann", "tear 2").starts_with("ann tears 2.\n")

    seen = receive("bob")
    expect seen.contains(" 1       3       4   5\n") and seen.ends_with(say("bob", "look"))
    expect say("bob", "tear 4 5").starts_with("bob tears 4-5.\nNo tear is left, so bob wins!\n")
    expect receive("ann").ends_with("You're back in the lobby.\n")
    expect say("bob", "host").contains("join bob")
  })
}

test "a refused move is explained, and the opponent hears nothing" with scenarios {
  with_server(() => {
    seat_players("3 2")
    expect say("bob", "draft end 1") == "Sorry: it isn't your turn.\n"
    expect say("bob", "tears") == "Sorry: the treaty hasn't been drafted yet.\n"
    expect say("ann", "draft middle 2") == "Sorry: that treaty permits no tear of these chains.\n"
    _ = say("ann", "draft end 2")
    _ = say("bob", "first")
    _ = receive("ann")

    expect say("bob", "tear 3-4") == "Sorry: those dolls aren't in one chain.\n"
    expect say("bob", "tear 6") == "Sorry: there's no doll 6.\n"
    expect say("bob", "tear 1").starts_with("Sorry: the treaty doesn't permit that tear.")
    expect receive("ann") == ""
  })
}

test "nobody plays without a seat and an opponent" with scenarios {
  with_server(() => {
    sign_in(["ann"])
    expect say("ann", "tear 1") == "Sorry: you aren't playing.\n"
    expect say("ann", each("look", "tears")) == "Sorry: you aren't at a duel.\n"
    _ = say("ann", "host")
    expect say("ann", "draft end 1") == "Sorry: wait for an opponent first.\n"
  })
}

test "a last tear and a forfeit at once end the game just one way" with scenarios {
  with_server(() => {
    seat_players("1")
    _ = say("ann", "draft end 1")
    _ = say("bob", "first")
    (ann, bob) =
      simulate(only: [], () => tasks.all(() => say("ann", "leave"), () => say("bob", "tear 1")))
    expect ann.count("bob wins") == 1 and bob.count("bob wins") == 1
    expect ann.contains("forfeit") == bob.contains("forfeit")
  })
}

test "a spectator gets a verdict after every step, and the players get none" with scenarios {
  with_server(() => {
    seat_players("3 2")
    sign_in(["cat"])
    expect say("cat", "watch {each("ann", "bob")}").ends_with("ann is drafting the treaty.\n")
    expect receive("ann") == "" and receive("bob") == ""

    var players_saw = say("ann", "draft end 1 2 middle 1 2")
    expect receive("cat")
      .ends_with("Verdict: bob should win, by going first.\n  Chain values: 3 2 (xor 1).\n")

    players_saw += say("bob", "first")
    expect receive("cat").contains("Verdict: bob should win, by tearing 1 or 3.\n")

    players_saw += say("bob", "tear 1")
    verdict = "Verdict: bob should win, whatever ann tears.\n  Chain values: 2 2 (xor 0).\n"
    expect receive("cat").ends_with(verdict) and say("cat", "look").ends_with(verdict)

    for who in ["ann", "bob"] {
      players_saw += say(who, "look\ntears\nduels\nwatch ann\nwatch bob")
    }

    expect players_saw.count("Sorry: you're seated at a duel.") == 6
    expect not players_saw.contains("Verdict") and not players_saw.contains("values")
  })
}

test "a spectator can't play, and can leave without disturbing the game" with scenarios {
  with_server(() => {
    seat_players("3 2")
    sign_in(["cat"])
    _ = say("cat", "watch ann")
    expect say("cat", "draft end 1") == "Sorry: you aren't playing.\n"
    expect say("cat", "leave") == "You're back in the lobby.\n"
    expect say("ann", "draft end 1").starts_with("ann drafts the treaty.")
    expect receive("cat") == ""

    expect say("cat", "watch ann").contains("Verdict: ")
    close("cat")
    expect say("bob", "leave").contains("ann wins by forfeit")
  })
}

test "a spectator who takes the free seat gets no verdicts" with scenarios {
  with_server(() => {
    sign_in(["ann", "bob"])
    _ = say("ann", "host 3 2")
    _ = say("bob", "watch ann")
    expect say("bob", "join ann").count("sits down") == 1
    _ = say("ann", "draft end 1")
    expect receive("bob").ends_with("Will you tear first or second?\n")
  })
}

test "no verdict follows a spectator to a seat, however the two cross" with scenarios {
  with_server(() => {
    seat_players("3 2")
    sign_in(["cat"])
    _ = say("cat", "watch ann")
    (_, seen) =
      simulate(only: [], () => tasks.all(() => say("ann", "draft end 1"), () => say("cat", "host")))
    expect seen.ends_with("join cat\n")
    _ = say("bob", "first")
    expect receive("cat") == ""
  })
}

test "a spectator who stops reading doesn't hold up the players" with scenarios {
  with_server(() => {
    seat_players("3 2")
    sign_in(["cat"])
    _ = say("cat", "watch ann")
    _ = write_bytes("cat", "help\n".repeat(1000), 0s)
    expect say("ann", "draft end 1").starts_with("ann drafts the treaty.")
    expect say("bob", "first").ends_with("Your tear.\n")

    wait(3m)
    expect say("another", "cat").contains("Hello, cat.")  // The stalled connection was dropped.
  })
}

test "the end of a game brings everyone its turning points" with scenarios {
  with_server(() => {
    seat_players("3 2")
    sign_in(["cat"])
    _ = say("cat", "watch ann")
    _ = say("ann", "draft end 1 2 middle 1 2")
    var before_end = say("bob", "second")
    before_end += say("ann", "tear 2")
    before_end += say("bob", "tear 4")
    before_end += say("ann", "tear 1")
    before_end += say("bob", "tear 3")
    expect not before_end.contains("would have won")

    expect say("ann", "tear 5").contains("Turning points:")
    for who in ["bob", "cat"] {
      expect receive(who).lines().last_items(7) == [
        "No tear is left, so ann wins!",
        "",
        "Turning points:",
        "  The choice: bob went second, but going first would have won.",
        "  Move 1, at [1-3] [4-5]: ann tore 2, but 1 would have won.",
        "  Move 2, at [1] [3] [4-5]: bob tore 4, but 4-5 would have won.",
        "You're back in the lobby.",
      ]
    }
  })
}

test "a forfeited game is reviewed as far as it went" with scenarios {
  with_server(() => {
    seat_players("3 2")
    _ = say("ann", "draft end 1 2 middle 1 2")
    _ = say("bob", "first\ntear 1")
    expect say("ann", "leave").contains("No turning points: bob chose well and never slipped.\n")
  })
}

test "a line that's never finished ends the connection at the idle limit" with scenarios {
  with_server(() => {
    sign_in(["ann"])
    expect send("ann", "hos") == ""
    wait(29m)
    expect receive("ann") == ""
    wait(61s)
    expect receive("ann") == idle_too_long
  })
}

test "a verdict and a review say which way the choice should go" with scenarios {
  with_server(() => {
    // Two equal chains are lost by whoever starts, since the other player can copy every tear.
    (deal, right, wrong) = each(("2 2", "second", "first"), ("2 1", "first", "second"))
    seat_players(deal)
    sign_in(["cat"])
    _ = say("ann", "draft end 1 2")
    expect say("cat", "watch ann").contains("Verdict: bob should win, by going {right}.\n")

    choice = each(right, wrong)
    expect say("bob", "{choice}\nleave").contains(
      if choice == right {
        "No turning points: bob chose well and never slipped.\n"
      } else {
        "The choice: bob went {wrong}, but going {right} would have won.\n"
      }
    )
  })
}

// A crowd's typing takes minutes. talk.tests has one whose clocks run out.
const no_hurry = "--turn 86400 --idle 86400"

// Has a crowd do anything, and checks every word that they read. Returns the hall that they made.
fn compare_connections(edit rng: Rng, steps: Int) -> PlainHall {
  var plain = PlainHall(86_400, 86_400)
  for who in people {
    sign_in([who])
    plain.enter(who)
    _ = plain.read(who)
  }

  for _ in 0..steps {
    who = people[rng.below(people.size)]
    if rng.below(30) == 0 {
      plain.exit(who)
      if rng.below(2) == 0 { expect say(who, "quit") == "{plain.read(who)}Goodbye.\n" }
      close(who)
      plain.enter(who)
      _ = receive(who)
      expect say(who, who) == plain.read(who)
    } else {
      line = plain.make_up_line(edit rng, who)
      reply = say(who, line)
      plain.hear(who, line)
      plain.follow_computer(who, reply)
      expect reply == plain.read(who)
    }

    for other in people { expect receive(other) == plain.read(other) }
  }

  plain
}

test "each connection is sent just what a plain hall would send it" (seed: u64) with scenarios {
  with_options(no_hurry, () => {
    var rng = random.new(seed)
    _ = compare_connections(edit rng, 80)
  })
}

test "a player who quits gets their review, as one who leaves does" with scenarios {
  with_server(() => {
    seat_players("3 2")
    _ = say("ann", "draft end 1 2 middle 1 2")
    _ = say("bob", "first\ntear 2")
    reply = write_bytes("bob", "quit\n", 1s)
    expect reply.is_closed()
    expect reply.bytes().utf8_lossy().lines() == [
      "bob leaves, so ann wins by forfeit.",
      "",
      "Turning points:",
      "  Move 1, at [1-3] [4-5]: bob tore 2, but 1 would have won.",
      "You're back in the lobby.",
      "Goodbye.",
    ]
  })
}

// Runs `meanwhile` once a shutdown has begun, and returns when the server has exited. Someone's
// unfinished line keeps it going for a few seconds.
fn shut_down<R: Owned>(meanwhile: fn() -> R) -> R {
  sign_in(["slow"])
  _ = send("slow", "lo")
  (_, outcome) = tasks.all(send_sigterm, () => {
    _ = tasks.sleep(100ms)
    meanwhile()
  })

  outcome
}

test "a shutdown that lets one player go first isn't a forfeit" with scenarios {
  with_server(() => {
    seat_players("3 4")
    _ = send("ann", "lo")
    shut_down(() => { _ = say("bob", "look") })
    expect receive("ann") == shutting_down
  })
}

test "a shutdown adds only its goodbye to what a plain hall would send" (seed: u64) with scenarios {
  with_options(no_hurry, () => {
    var rng = random.new(seed)
    crowd = compare_connections(edit rng, 20)
    var typing = people
    rng.shuffle(edit typing)
    for who in typing { expect send(who, " ") == "" }

    shut_down(() => {
      var plain = copy crowd, last_rng = copy rng, sent = Map.of(people, who => (who, Text("")))
      for who in typing {
        line = plain.make_up_line(edit last_rng, who)
        reply = say(who, line)
        plain.hear(who, line)
        plain.follow_computer(who, reply.trim_prefix(sent[who]))
        for other in people { sent[other].add(plain.read(other)) }
        expect reply == sent[who] + shutting_down
      }
    })
  })
}

test "everyone hears of a last tear that's made during a shutdown" with scenarios {
  with_server(() => {
    seat_players("3")
    _ = say("ann", "draft end 3")
    _ = say("bob", "first")
    _ = receive("ann")
    shut_down(() => { expect say("bob", "tear 1-3").contains("bob wins!") })
    expect receive("ann").lines() == [
      "bob tears 1-3.",
      "No tear is left, so bob wins!",
      "",
      "No turning points: bob chose well and never slipped.",
      "You're back in the lobby.",
      "The server is shutting down. Goodbye.",
    ]
  })
}

test "those who are idle in a shutdown are sent what a plain hall would send" (seed: u64)
    with scenarios {
  with_options(no_hurry, () => {
    var rng = random.new(seed)
    var plain = compare_connections(edit rng, 20)
    mover = people[rng.below(people.size)]
    line = plain.make_up_line(edit rng, mover)
    reply = shut_down(() => say(mover, line))
    expect reply.ends_with(shutting_down)
    plain.hear(mover, line)
    plain.follow_computer(mover, reply)
    for who in people {
      if who != mover { expect receive(who) == plain.read(who) + shutting_down }
    }
  })
}

test "a spectator can't pass a verdict to a player through the list of duels" with scenarios {
  with_server(() => {
    seat_players("5 4")
    sign_in(["cat"])
    _ = say("ann", "draft end 2 middle 1")
    _ = say("bob", "first")
    expect say("cat", "watch ann").contains("Verdict: bob should win, by tearing 3.")
    _ = say("cat", "quit")
    sign_in(["bob-wins-by-tear-3"])
    _ = say("bob-wins-by-tear-3", "host")
    expect say("bob", "duels") == "Sorry: you're seated at a duel. Finish it, or leave.\n"
  })
}

test "a player who is partway through an overlong line still hears the result" with scenarios {
  with_server(() => {
    seat_players("3 4")
    expect send("ann", "x".repeat(600)) == ""
    _ = say("bob", "leave")
    expect receive("ann") == "bob leaves, so ann wins by forfeit.\nYou're back in the lobby.\n"
  })
}

type PieceSize = Int where 1 <= it <= 700

test "however a line is split, it delays no notice and gets one answer" (
  sizes: [PieceSize; 3],
  ends_late: Bool,
) with scenarios {
  with_server(() => {
    seat_players("3 2")
    sign_in(["cat"])
    _ = say("cat", "watch ann")
    moves = [
      ("ann", "draft end 1", "ann drafts"),
      ("bob", "first", "bob chooses"),
      ("bob", "tear 1", "bob tears"),
    ]
    for at, (who, line, news) in moves {
      expect send("cat", " ".repeat(sizes[at])) == ""
      wait(20s)
      _ = say(who, line)
      expect receive("cat").starts_with(news)
    }

    if ends_late {
      wait(2m)
      expect receive("cat") == ""
    }

    is_too_long = sizes.sum() + "leave".size > 512
    expect say("cat", "leave")
      == if is_too_long { "Sorry: that line is too long.\n" } else { "You're back in the lobby.\n" }
    expect say("cat", "duels").starts_with("Duels:")
  })
}

// Seats ann and bob at the chains 5 and 4, has ann draft, and has these lines typed. cat then comes
// to watch, and nobody has anything left to read.
fn play_opening(lines: [(Str, Str)] = [("bob", "first")]) {
  sign_in(["cat"])
  seat_players("5 4")
  for (who, line) in [("ann", "draft end 2 middle 1")] + lines {
    expect not say(who, line).contains("Sorry")
    _ = receive(if who == "ann" { "bob" } else { "ann" })
  }

  _ = say("cat", "watch ann")
}

test "a losing player can't win by never moving" with scenarios {
  with_server(() => {
    play_opening()
    _ = say("bob", "tear 3")
    wait(330s)
    expect receive("bob").starts_with("ann runs out of time, so bob wins by forfeit.\n")
  })
}

fn since(start: Checkpoint) -> Duration { Duration.from_ms(checkpoint().at - start.at) }

// Returns all that arrives on a connection until this long after `start`.
fn receive_until(connection: Str, start: Checkpoint, time: Duration) -> Text {
  write_bytes_until(connection, "", time - since(start), _ => false).bytes().utf8_lossy()
}

// What may go on while a duel waits, none of which is a move.
table Stall | text: Str {
  looking   | "look\ntears\nmoves\nhelp\n"
  refused   | "tear 10\ndraft whole 9\ndance\nhost\n"
  blank     | "\n"
  half_line | "tear 1"
}

type MoveCount = Int where 0 <= it <= 4
type Pause = Int where 0 <= it <= 170

test "a duel waits one whole turn for a move, whatever else goes on" (
  played: MoveCount,
  pause: Pause,
  stalls: [(Stall, Bool); 3],
) with scenarios {
  with_server(() => {
    sign_in(["ann", "bob", "cat", "dan"])
    _ = say("ann", "host 5 4")
    _ = say("cat", "watch ann")
    moves = [
      ("bob", "join ann"),
      ("ann", "draft end 2 middle 1"),
      ("bob", "first"),
      ("bob", "tear 3"),
      ("ann", "tear 1-2"),
      ("bob", "tear 4-5"),
    ]
    var start = checkpoint()
    for (who, line) in moves[..played + 1] {
      wait(Duration.from_seconds(pause))
      start = checkpoint()
      expect not say(who, line).contains("Sorry")
    }

    // This starts late, so that the minute for not reading can't end the wait first. A flood of
    // lines brings the slow player more than their connection holds, and they leave the last one's
    // replies unread.
    slow = moves[played + 1].0
    other = if slow == "ann" { "bob" } else { "ann" }
    wait(130s)
    for (stall, is_flood) in stalls {
      _ = write_bytes(slow, stall.text.repeat(if is_flood { 150 } else { 1 }), 0s)
      _ = say("dan", "watch ann\nlook\nleave")
      wait(10s)
    }

    for who in [other, "cat"] { _ = receive(who) }
    expect receive_until(other, start, 179.9s) == ""
    result = "{slow} runs out of time, so {other} wins by forfeit.\n"
    expect receive_until(other, start, 181s).starts_with(result)
    expect write_bytes("cat", "", 100ms).bytes().starts_with(result)
  })
}

const ann_is_late = "ann runs out of time, so bob wins by forfeit.\n"
const in_lobby = "You're back in the lobby.\n"

test "looking and being refused gain a player no time" with scenarios {
  with_options("--turn 2", () => {
    play_opening()
    start = checkpoint()
    _ = say("bob", "tear 3")
    for half in 1..=3 {
      _ = receive_until("ann", start, 500ms * half)
      expect say("ann", "look\ntear 1").contains("Sorry: the treaty doesn't permit that tear.")
    }

    for who in ["ann", "bob", "cat"] {
      expect not write_bytes(who, "", 10ms).bytes().contains("out of time")
    }

    ending = "{ann_is_late}\nNo turning points: bob chose well and never slipped.\n{in_lobby}"
    expect receive_until("ann", start, 2.5s) == ending
    for who in ["bob", "cat"] { expect receive(who) == ending }
    expect since(start) < 3s
    expect say("ann", "tear 1-2") == "Sorry: you aren't playing.\n"
  })
}

test "a half-typed move gains a player no time" with scenarios {
  with_options("--turn 2", () => {
    play_opening()
    start = checkpoint()
    _ = say("bob", "tear 1-2")
    _ = send("ann", "tear 4")
    _ = receive("cat")
    expect receive_until("bob", start, 1.9s) == ""
    ending = "{ann_is_late}\nTurning points:\n"
      + "  Move 1, at [1-5] [6-9]: bob tore 1-2, but 3 would have won.\n{in_lobby}"
    for who in ["ann", "bob", "cat"] { expect receive(who) == ending }
    expect since(start) < 3s
  })
}

test "a lone host has no clock, and each turn has a new one" with scenarios {
  with_options("--turn 2", () => {
    sign_in(["ann", "bob"])
    _ = say("ann", "host 3")
    wait(4s)
    began = "bob sits down against ann.\nEach turn has 2 seconds.\n"
    expect say("bob", "join ann").starts_with(began) and receive("ann").starts_with(began)
    var seen = ""
    for (who, line) in [
      ("ann", "draft end 1"),
      ("bob", "first"),
      ("bob", "tear 1"),
      ("ann", "tear 2"),
      ("bob", "tear 3"),
    ] {
      wait(1.2s)
      seen = say(who, line)
    }

    wait(10s)
    for text in [seen + receive("bob"), receive("ann")] {
      expect text.contains("No tear is left, so bob wins!") and not text.contains("time")
    }
  })
}

test "the clock of an earlier duel doesn't end the next" with scenarios {
  with_options("--turn 3", () => {
    seat_players("3")
    wait(2s)
    _ = say("bob", "leave")
    _ = say("ann", "host 3")
    start = checkpoint()
    _ = say("bob", "join ann")
    _ = receive("ann")
    expect receive_until("bob", start, 2.9s) == ""
    for who in ["ann", "bob"] { expect receive(who) == ann_is_late + in_lobby }
  })
}

type Lateness = Int where -20 <= it <= 120

test "a move that races the clock has one outcome for everyone" (ms: Lateness) with scenarios {
  with_options("--turn 2", () => {
    play_opening()
    start = checkpoint()
    _ = say("bob", "tear 3")
    wait(2s + Duration.from_ms(ms) - since(start))
    seen = simulate(only: [], () => say("ann", "tear 1-2"))
    has_counted = seen.contains("ann tears 1-2.")
    expect has_counted != seen.contains("Sorry: you aren't playing.")
    for text in [seen, receive("bob"), receive("cat")] {
      expect text.contains("ann tears 1-2.") == has_counted
      expect text.contains(ann_is_late) != has_counted
    }
  })
}

test "nobody runs out of time during a shutdown" with scenarios {
  with_options("--turn 2", () => {
    seat_players("3")
    expect write_bytes("ann", "draft end", 100ms).bytes().is_empty()
    shut_down(() => {
      _ = tasks.sleep(2s)
      expect say("ann", " 1").starts_with("ann drafts the treaty.")
    })

    expect not receive("bob").contains("forfeit")
  })
}

test "a time limit is a whole number of seconds, from 1 to 86400" with scenarios {
  scenarios.run(main, autostart: false, () => {
    option = "{each("--turn", "--idle")} {each("0", "1.5", "86401", "-1", "soon", "2s")}"
    ended = scenarios.run_command("--listen 127.0.0.1:8090 {option}")
    expect ended.exit_code == 2 and ended.stdout == ""
  })
}

test "only the player whose turn it is gets a warning, and just once" with scenarios {
  with_options("--turn 31", () => {
    play_opening()
    _ = receive("bob")
    start = checkpoint()
    _ = say("bob", "tear 3")
    expect not write_bytes("ann", "", 100ms).bytes().contains("seconds")
    expect receive_until("ann", start, 0.9s) == ""
    expect receive_until("ann", start, 1.2s) == "You have 30 seconds left.\n"
    expect receive_until("ann", start, 30s) == "" and receive("bob") == ""
    expect not receive("cat").contains("seconds")
  })
}

test "the first tear has its warning, unless a turn is too short for one" with scenarios {
  (turn, warning) = each((31, "You have 30 seconds left.\n"), (30, ""))
  with_options("--turn {turn}", () => {
    play_opening()
    expect receive_until("bob", checkpoint(), 20s) == warning
    expect receive("ann") == "" and receive("cat") == ""
  })
}

const idle_too_long = "Sorry: you've been idle too long. Goodbye.\n"

test "a forgotten connection gives up its name and its place" with scenarios {
  with_server(() => {
    sign_in(["dan"])
    wait(31m)
    expect is_dropped_as_idle("dan")
    expect say("newcomer", "dan").contains("Hello, dan.")
  })
}

// Where dan can be after `set_up_spots`, and all that he types to get there.
table Spot        | text: Str             | is_at_a_game: Bool {
  nameless        | ""                    | false
  refused_a_name  | "bob\n"               | false
  lobby           | "dan\n"               | false
  hosting         | "dan\nhost 3\n"       | false
  watching_a_host | "dan\nwatch bob\n"    | false
  watching_a_game | "dan\nwatch ann\n"    | true
  waiting_to_move | "dan\njoin bob\n"     | true
  about_to_move   | "dan\nsolo draft 3\n" | true
}

// Starts two duels. ann's has a second player, and bob's has none.
fn set_up_spots() {
  sign_in(["ann", "bob", "cat"])
  for (who, line) in [("ann", "host 3"), ("cat", "join ann"), ("bob", "host 3")] {
    _ = say(who, line)
  }
}

// Here dan has a name, and any game that he's at ends when ann and bob leave.
type MemberSpot = Spot where it is not :nameless | :refused_a_name | :about_to_move

type LastLine = absent | accepted | refused | blank | overlong

test "a silent person keeps their place for just 30 minutes outside a game" (
  spot: MemberSpot,
  last: LastLine,
  drip: PieceSize?,
) with scenarios {
  with_options("--turn 86400", () => {
    set_up_spots()
    var start = checkpoint()
    _ = send("dan", spot.text)

    wait(15m)
    _ = say("bob", "look")
    if last is not :absent { start = checkpoint() }
    match last {
      :absent => {}
      :accepted => _ = say("dan", "help")
      :refused => _ = say("dan", "dance")
      :blank => _ = say("dan", "")
      :overlong => _ = say("dan", "x".repeat(600))
    }

    if spot.is_at_a_game {
      wait(2h)
      start = checkpoint()
      for who in ["ann", "bob"] { _ = say(who, "leave") }
      expect receive("dan").ends_with(in_lobby)
    }

    wait(11m)
    _ = say("bob", "look")

    // Bytes that never end a line don't break the silence.
    wait(27m - since(start))
    for _ in 0..4 {
      if drip is some(size) { expect send("dan", "x".repeat(size)) == "" }
      wait(40s)
    }

    expect receive_until("dan", start, 30m - 100ms) == ""
    expect is_dropped_as_idle("dan")
    expect say("newcomer", "dan").contains("Hello, dan.")
  })
}

fn is_dropped_as_idle(connection: Str) -> Bool {
  reply = write_bytes(connection, "", 1s)
  reply.bytes() == idle_too_long and reply.is_closed()
}

test "a waiting host is dropped too, which calls off their duel" with scenarios {
  with_options("--idle 2", () => {
    sign_in(["dan", "eve"])
    _ = say("eve", "host 3")
    start = checkpoint()
    wait(1s)
    sign_in(["cat"])
    _ = say("cat", "watch eve")
    expect is_dropped_as_idle("dan") and is_dropped_as_idle("eve") and 1.8s < since(start) < 2.5s
    expect receive("cat") == "eve calls off the duel.\n{in_lobby}"
    expect say("newcomer", "dan")
      .ends_with("There are no duels. Type host to start one, or solo to play the computer.\n")

    // cat's silence counts from the end of that duel.
    expect receive_until("cat", start, 3.8s) == "" and is_dropped_as_idle("cat")
  })
}

test "nobody at a game is idle until it has been over for long enough" with scenarios {
  with_options("--idle 2", () => {
    play_opening()
    wait(4s)
    start = checkpoint()
    ending = "bob leaves, so ann wins by forfeit.\n\n"
      + "No turning points: bob chose well and never slipped.\n{in_lobby}"
    expect say("bob", "leave") == ending and receive("ann") == ending and receive("cat") == ending

    first = each("ann", "bob", "cat")
    expect receive_until(first, start, 1.9s) == ""
    for who in ["ann", "bob", "cat"] { expect is_dropped_as_idle(who) }
    expect since(start) < 3s
  })
}

test "a guest who races a host's idle limit gets a game or a refusal" (ms: Lateness)
    with scenarios {
  with_options("--idle 2", () => {
    sign_in(["ann"])
    start = checkpoint()
    _ = say("ann", "host 3")
    wait(1s)
    sign_in(["bob"])
    wait(2s + Duration.from_ms(ms) - since(start))
    if simulate(only: [], () => say("bob", "join ann")).starts_with("bob sits down") {
      wait(10s)
      expect say("ann", "draft end 1").contains("ann drafts the treaty.")
    } else {
      expect is_dropped_as_idle("ann")
    }
  })
}

test "someone who keeps sending lines keeps their place, even if they read late" with scenarios {
  with_options("--idle 2", () => {
    // This has a socket of its own, since `write_bytes` also reads.
    socket = net.connect("127.0.0.1", 8090)
    var ann = listener.wrap_outgoing(socket.id(), 1s)
    ann.send("ann\n")
    for _ in 0..300 {
      ann.send("help\n")
      wait(100ms)
    }

    var answers = 0
    while answers < 300 {
      line = ann.read_line(200)
      expect not line.contains("idle too long")
      if line.contains("last tear wins") { answers += 1 }
    }
  })
}

test "a spectator who is far behind reads the result before being dropped as idle" with scenarios {
  with_options("--idle 2", () => {
    seat_players("20 20 20 20 20 20 20 20 20")
    sign_in(["cat"])
    _ = say("cat", "watch ann")
    _ = say("ann", "draft end 1")
    _ = say("bob", "first")
    for doll in 1..=60 {
      _ = say(if doll % 2 == 1 { "bob" } else { "ann" }, "tear {doll}")
    }

    _ = say("bob", "leave")
    wait(5s)
    seen = receive("cat")
    expect seen.contains("ann wins by forfeit.") and seen.ends_with(in_lobby + idle_too_long)
  })
}

// The lines that start with any of these, in order.
fn lines_starting(text: Str, starts: [Str]) -> List<Text> {
  text.lines().filter(line => starts.any(start => line.starts_with(start))).map(line => Text(line))
}

test "the computer's moves are shown and judged as a person's are" with scenarios {
  with_server(() => {
    sign_in(["ann", "cat"])
    opening = say("ann", "solo draft hard 5 4")
    expect opening.lines().first_items(3) == [
      "computer sits down against ann.",
      "Each turn has 180 seconds.",
      "The computer's level is hard.",
    ]

    expect say("cat", "watch ann").starts_with("You're watching ann's duel.\n")
    ann = say("ann", "draft end 2 middle 1")
    cat = receive("cat")
    for seen in [ann, cat] {
      expect lines_starting(seen, ["computer", "It's computer"]) == [
        "computer is choosing who starts.",
        "computer chooses to go first.",
        "It's computer's tear.",
        "computer tears 3.",
      ]
    }

    expect ann.ends_with("Your tear.\n")
    expect not (opening + ann).contains("Verdict") and not (opening + ann).contains("values")
    expect lines_starting(cat, ["Verdict"]) == [
      "Verdict: computer should win, by going first.",
      "Verdict: computer should win, by tearing 3.",
      "Verdict: computer should win, whatever ann tears.",
    ]

    ending = "ann leaves, so computer wins by forfeit.\n\n"
      + "No turning points: computer chose well and never slipped.\n{in_lobby}"
    expect say("ann", "leave") == ending and receive("cat") == ending
  })
}

test "the computer moves before the next line is carried out" with scenarios {
  with_server(() => {
    sign_in(["ann"])
    seen = say("ann", "solo draft hard 3\ndraft end 1 2\ntear 1")
    expect lines_starting(seen, [
      "Sorry", "computer chooses", "ann tears", "computer tears", "No tear", "You're",
    ])
      == [
        "computer chooses to let ann go first.",
        "ann tears 1.",
        "computer tears 2-3.",
        "No tear is left, so computer wins!",
        "You're back in the lobby.",
      ]
  })
}

test "a duel with the computer is a full one, under the person's name" with scenarios {
  with_server(() => {
    expect say("cat", "cat")
      .ends_with("There are no duels. Type host to start one, or solo to play the computer.\n")
    expect say("cat", "help").contains("solo draft hard 5 7 9")
    sign_in(["ann", "bob"])
    _ = say("ann", "solo hard")
    _ = say("bob", "solo draft easy")
    listing = "Duels:\n  ann is playing computer (hard): watch ann\n"
      + "  bob is playing computer (easy): watch bob\n"
    expect say("cat", "duels") == listing
    expect say("cat", "join ann") == "Sorry: both seats are taken.\n"
    for line in ["watch computer", "join computer"] {
      expect say("cat", line) == "Sorry: nobody of that name is playing. Type duels for the list.\n"
    }

    for line in ["solo expert", "solo hard draft", "solo 21"] {
      refusal = say("cat", line)
      expect refusal.starts_with("Sorry: ") and refusal.ends_with("as in: solo draft hard 5 7 9\n")
    }

    for line in ["solo", "duels", "watch bob"] {
      expect say("ann", line) == "Sorry: you're seated at a duel. Finish it, or leave.\n"
    }

    expect say("cat", "duels") == listing
    expect say("cat", "watch ann").starts_with("You're watching ann's duel.\n")
  })
}

// Plays the same opening 100 times, and returns each way that the computer answered.
fn computer_answers(solo: Str, draft: Str) -> List<Text> {
  var answers = Set<Text>()
  for _ in 0..100 {
    seen = say("ann", "{solo}\n{draft}\nleave")
    answers.add(lines_starting(seen, ["computer chooses", "computer tears"]).join(" "))
  }

  answers.keys().sorted()
}

test "the hard computer makes the winning choice, and varies its winning tear" with scenarios {
  with_server(() => {
    sign_in(["ann"])
    expect computer_answers("solo draft hard 4", "draft end 1 2") == [
      "computer chooses to go first. computer tears 1.",
      "computer chooses to go first. computer tears 4.",
    ]
  })
}

test "the easy computer chooses either way, and takes a win in one tear" with scenarios {
  with_server(() => {
    sign_in(["ann"])
    var wins = 0
    for _ in 0..100 {
      seen = say("ann", "solo draft easy 3\ndraft end 1 2 3")
      if seen.contains("computer chooses to go first.") {
        expect seen.contains("computer tears 1-3.\nNo tear is left, so computer wins!\n")
        wins += 1
      } else {
        expect say("ann", "tear 1-3").lines() == [
          "ann tears 1-3.",
          "No tear is left, so ann wins!",
          "",
          "Turning points:",
          "  The choice: computer went second, but going first would have won.",
          "You're back in the lobby.",
        ]
      }
    }

    expect 0 < wins < 100
  })
}

test "the normal computer chooses well with 10 dolls, and at random with 11" with scenarios {
  with_server(() => {
    sign_in(["ann"])
    expect say("ann", "solo draft 5 5\nleave").contains("The computer's level is normal.\n")
    second = "computer chooses to let ann go first."
    expect computer_answers("solo draft 5 5", "draft end 1 2") == [second]

    answers = computer_answers("solo draft 6 5", "draft end 1 2")
    expect answers.has(second)
      and answers.any(it => it.starts_with("computer chooses to go first."))
  })
}

test "the computer's treaty permits a tear of a single doll" with scenarios {
  with_server(() => {
    sign_in(["ann"])
    for _ in 0..100 {
      seen = say("ann", "solo 1")
      expect lines_starting(seen, ["ann sits", "computer drafts", "Your"]) == [
        "ann sits down against computer.",
        "computer drafts the treaty.",
        "Your choice. Will you tear first or second?",
      ]

      expect lines_starting(seen, ["Treaty: tear 1 "])[0].contains("from an end")
      expect say("ann", "first\ntear 1").contains("No tear is left, so ann wins!")
    }
  })
}

test "someone who is silent against the computer runs out of time, and only then is idle"
    with scenarios {
  with_options("--turn 3 --idle 1", () => {
    sign_in(["ann"])
    start = checkpoint()
    _ = say("ann", each("solo", "solo draft"))
    expect receive_until("ann", start, 2.9s) == ""
    expect receive_until("ann", start, 3.9s)
      == "ann runs out of time, so computer wins by forfeit.\n{in_lobby}"
    expect is_dropped_as_idle("ann") and since(start) < 4.5s
  })
}

test "the computer's answer starts a whole turn, with its warning" with scenarios {
  with_server(() => {
    sign_in(["ann"])
    _ = say("ann", "solo draft hard 5 4")
    wait(140s)
    start = checkpoint()
    _ = say("ann", "draft end 2 middle 1")
    expect receive_until("ann", start, 149.9s) == ""
    expect receive_until("ann", start, 179.9s) == "You have 30 seconds left.\n"
    expect receive("ann")
      == "ann runs out of time, so computer wins by forfeit.\n\n"
        + "No turning points: computer chose well and never slipped.\n{in_lobby}"
  })
}

test "people who play the computer at once each have their own duel" with scenarios {
  with_server(() => {
    sign_in(people.map(who => who[..]))
    replies = simulate(only: [], () => tasks.map(people, who => {
      ["solo draft hard 3", "draft end 1 2", "tear 1"].map(line => say(who, line)).join("")
    }))

    for at, reply in replies {
      expect reply.count("computer tears 2-3.\nNo tear is left, so computer wins!\n") == 1
      for other in people { expect reply.contains(other) == (other == people[at]) }
    }
  })
}

test "no verdict follows a spectator to the computer's table" with scenarios {
  with_server(() => {
    sign_in(["ann", "cat"])
    _ = say("ann", "solo draft 5 4")
    _ = say("cat", "watch ann")
    (_, seen) =
      simulate(only: [], () => tasks.all(() => say("ann", "draft end 1"), () => say("cat", "solo")))
    expect seen.cut_text("cat sits down").1?.contains("Verdict") == false
    _ = say("ann", "leave")
    expect receive("cat") == ""
  })
}

// The answer to `moves` after `play_opening`, if these lines follow the draft's.
fn move_list(lines: [Str]) -> Text {
  "Moves so far:\n  The draft: ann permitted 2 from an end; 1 from the middle.\n"
    + lines.map(line => "  {line}\n").join("")
}

test "the moves are listed in order, until the duel is over" with scenarios {
  with_server(() => {
    play_opening([])
    _ = say("bob", "first\ntear 3")
    for (who, tear) in [("ann", "1-2"), ("bob", "4-5"), ("ann", "6-7")] {
      _ = say(who, "tear {tear}")
    }

    asker = each("ann", "bob", "cat")
    _ = receive(asker)
    expect say(asker, "moves") == move_list([
      "The choice: bob went first.",
      "Move 1: bob tore 3.",
      "Move 2: ann tore 1-2.",
      "Move 3: bob tore 4-5.",
      "Move 4: ann tore 6-7.",
    ])

    expect say("bob", "tear 8-9").contains("bob wins!")
    _ = receive(asker)
    expect say(asker, "moves") == "Sorry: you aren't at a duel.\n"
  })
}

test "asking for the moves gains a player no time, and costs them none" with scenarios {
  with_options("--turn 2", () => {
    seat_players("5 4")
    sign_in(["cat"])
    _ = say("cat", "watch ann")
    everyone: List<Str> = ["ann", "bob", "cat"]
    start = checkpoint()
    _ = say("ann", "draft end 2 middle 1")
    for who in ["bob", "cat"] { _ = receive(who) }
    for fifth in 2..=8 {
      expect receive_until("bob", start, 200ms * fifth) == ""
      for reply in tasks.map(everyone, who => say(who, "moves")) { expect reply == move_list([]) }
    }

    expect receive_until("bob", start, 1.9s) == ""
    ending = "bob runs out of time, so ann wins by forfeit.\n{in_lobby}"
    for who in everyone { expect receive(who) == ending }
    expect since(start) < 2.5s
  })
}

test "`moves` is refused as `tears` is, and follows it in the help" with scenarios {
  with_server(() => {
    sign_in(["ann", "bob"])
    expect say("ann", "moves") == "Sorry: you aren't at a duel.\n"
    too_early = "Sorry: the treaty hasn't been drafted yet.\n"
    _ = say("ann", "host 5 4")
    expect say("ann", "moves") == too_early
    _ = say("bob", "join ann")
    expect say("bob", "moves") == too_early
    expect say("bob", "moves 3") == "Sorry: that isn't a command. Type help for the list.\n"
    expect say("bob", "help").contains("list the legal tears\n  moves ")
  })
}

test "the computer's moves are listed as a person's are" with scenarios {
  with_server(() => {
    sign_in(["ann", "cat"])
    _ = say("ann", "solo draft hard 5 4\ndraft end 2 middle 1")
    _ = say("cat", "watch ann")
    expect say(each("ann", "cat"), "moves")
      == move_list(["The choice: computer went first.", "Move 1: computer tore 3."])
  })
}

test "a late spectator reads which tears gave away a win, and nobody else is told" with scenarios {
  with_server(() => {
    play_opening([("bob", "first"), ("bob", "tear 1-2"), ("ann", "tear 7")])
    for line in ["moves", "MOVES"] {
      expect say("cat", line) == move_list([
        "The choice: bob went first.",
        "Move 1: bob tore 1-2, but 3 would have won.",
        "Move 2: ann tore 7.",
      ])
    }

    expect receive("ann") == "" and receive("bob") == ""
  })
}

test "a spectator's list faults a choice too, and a player's faults nothing" with scenarios {
  with_server(() => {
    play_opening([("bob", "second"), ("ann", "tear 2"), ("bob", "tear 6-7")])
    askers: List<Str> = ["ann", "bob", "cat"]
    replies = simulate(only: [], () => tasks.map(askers, who => say(who, "moves")))
    expect replies[2] == move_list([
      "The choice: bob went second, but going first would have won.",
      "Move 1: ann tore 2, but 3 would have won.",
      "Move 2: bob tore 6-7.",
    ])

    for reply in replies[..2] {
      expect reply == move_list([
        "The choice: bob went second.",
        "Move 1: ann tore 2.",
        "Move 2: bob tore 6-7.",
      ])
    }
  })
}

test "the list faults nothing for someone who plays the computer" with scenarios {
  with_server(() => {
    sign_in(["ann", "cat"])

    // Whoever starts on two single dolls loses, under any treaty that permits a tear.
    _ = say("ann", "solo 1 1\nfirst")
    _ = say("cat", "watch ann")
    expect say("ann", "moves").ends_with("  The choice: ann went first.\n")
    expect say("cat", "moves")
      .ends_with("  The choice: ann went first, but going second would have won.\n")
  })
}

test "a list that races a tear has all of that tear or none of it" with scenarios {
  with_server(() => {
    play_opening()
    (_, seen) =
      simulate(only: [], () => tasks.all(() => say("bob", "tear 1-2"), () => say("cat", "moves")))
    seen_in_all = seen + receive("cat")
    choice = "The choice: bob went first."
    expect seen_in_all.starts_with("{move_list([choice])}bob tears 1-2.")
      or seen_in_all.starts_with("bob tears 1-2.") and seen_in_all.ends_with(move_list([
        choice,
        "Move 1: bob tore 1-2, but 3 would have won.",
      ]))
  })
}

test "the longest list has the review's suggestions" with scenarios {
  with_server(() => {
    seat_players("20 20 20 20 20 20 20 20 20")
    _ = say("ann", "draft end 1 2 middle 1 2")
    _ = say("bob", "first")
    for doll in 1..=179 {
      _ = say(if doll % 2 == 1 { "bob" } else { "ann" }, "tear {doll}")
    }

    sign_in(["cat"])
    _ = say("cat", "watch ann")
    lines = say("cat", "moves").lines().map(line => Text(line))
    expect lines.size == 182
    expect lines[2] == "  The choice: bob went first."
    expect lines[3] == "  Move 1: bob tore 1, but 10-11 would have won."
    expect lines[181] == "  Move 179: bob tore 179, but 179-180 would have won."
    faulted = lines.filter(line => line.contains("would have won"))
    expect faulted.size == 131

    // The review's lines also have the chains, between the move's number and the colon.
    reviewed = lines_starting(say("ann", "tear 180"), ["  Move "])
    expect faulted == reviewed.map(line => "{line.cut(',').0}:{line.cut(':').1 else ""}")
  })
}

test "the choice can be given in the words that asked for it" with scenarios {
  with_server(() => {
    play_opening([])
    expect say("ann", "tear first") == "Sorry: it isn't your turn.\n"
    expect say("bob", "tear first please")
      == "Sorry: name dolls that are side by side, as in: tear 4, or tear 4-6\n"

    seen = say("bob", "tear first")
    expect seen.starts_with("bob chooses to go first.\n") and seen.ends_with("Your tear.\n")
    expect receive("ann").starts_with("bob chooses to go first.\n")
    expect say("bob", "tear second") == "Sorry: who starts has already been chosen.\n"
  })
}

test "the choice's own words work against the computer, and not in the lobby" with scenarios {
  with_server(() => {
    sign_in(["cat"])
    expect say("cat", "tear first") == "Sorry: you aren't playing.\n"
    _ = say("cat", "solo hard 5 4")
    expect say("cat", "Tear Second").starts_with("cat chooses to let computer go first.\n")
  })
}

test "a half-typed line is kept, and costs neither player their game" with scenarios {
  with_options("--turn 100", () => {
    play_opening()
    start = checkpoint()
    expect send("bob", "tear 3") == "" and send("ann", "te") == ""
    expect receive_until("bob", start, 65s) == ""
    expect receive_until("bob", start, 71s) == "You have 30 seconds left.\n"
    for seen in [say("bob", ""), receive("ann")] { expect seen.starts_with("bob tears 3.\n") }
    for seen in [say("ann", "ar 1-2"), receive("bob")] {
      expect seen.starts_with("ann tears 1-2.\n")
    }
  })
}

test "a half-typed line leaves the idle limit as it was" with scenarios {
  with_options("--idle 70", () => {
    start = checkpoint()
    sign_in(["dan"])
    expect send("dan", "he") == "" and receive_until("dan", start, 65s) == ""
    expect send("dan", "l") == "" and receive_until("dan", start, 69.9s) == ""
    expect is_dropped_as_idle("dan")
  })
}

const took_too_long = "Sorry: that took too long. Goodbye.\n"

test "a newcomer has a minute for their name, however they start on it" with scenarios {
  with_options("--idle 70", () => {
    start = checkpoint()
    _ = receive("eve")
    wait(each(0s, 40s))
    expect send("eve", "ev") == "" and receive_until("eve", start, 59.9s) == ""
    reply = write_bytes("eve", "", 1s)
    expect reply.bytes() == took_too_long and reply.is_closed()
  })
}

// Has dan arrive, and then send each piece at its step, with no end of line. Returns what he and
// bob read at each step, which is ten seconds, until he's dropped.
fn time_line(spot: Spot, pieces: [(Int, Text)]) -> List<(Text, Text)> {
  var seen = List<(Text, Text)>()
  with_options("--turn 100 --idle 130", () => {
    set_up_spots()
    start = checkpoint()
    _ = send("dan", spot.text)
    for step in 0..25 {
      wait(10s * step + 5s - since(start))
      text = pieces.filter(piece => piece.0 == step).map(piece => piece.1).join("")
      reply = write_bytes("dan", text, 1s)
      seen.push((reply.bytes().utf8_lossy(), receive("bob")))
      if reply.is_closed() { break }
    }
  })

  seen
}

type Step = Int where 0 <= it < 25

test "part of a line brings everyone just what silence would, and no sooner or later" (
  spot: Spot,
  typing: [(Step, PieceSize); 4],
) with scenarios {
  // Over 512 bytes can't be a name, and are refused at once.
  most = if spot is :nameless | :refused_a_name { 128 } else { 700 }
  pieces = typing.map(((step, size)) => (Int(step), "x".repeat(min(size, most))))
  expect time_line(spot, pieces) == time_line(spot, [])
}
