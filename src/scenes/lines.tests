// Lines that are mistyped, too long or unfinished.
import server/scenarios { checkpoint, wait, write_bytes }
import ./helpers {
  PieceSize, Spot, ann_is_late, idle_too_long, in_lobby, is_dropped_as_idle, play_opening, receive,
  receive_until, say, seat_players, send, set_up_spots, sign_in, since, took_too_long, with_options,
  with_server,
}

test "a mistyped or overlong command doesn't cost a member their connection" with scenarios {
  with_server(() => {
    sign_in(["ann"])
    expect say("ann", "dance") == "Sorry: that isn't a command. Type help for the list.\n"
    expect say("ann", "x".repeat(5000)) == "Sorry: that line is too long.\n"
    expect say("ann", "") == ""
    expect say("ann", "help").contains("Whoever makes the last tear wins.")
    expect say("ann", "help").contains("clock")
  })
}

test "a line may have 512 bytes, and a longer one doesn't spoil the next" with scenarios {
  with_server(() => {
    sign_in(["ann"])
    expect say("ann", "{" ".repeat(507)}leave") == "Sorry: you aren't at a duel.\n"
    expect say("ann", "{" ".repeat(508)}leave") == "Sorry: that line is too long.\n"
    expect say("ann", "leave") == "Sorry: you aren't at a duel.\n"
  })
}

test "a player who is partway through an overlong line still hears the result" with scenarios {
  with_server(() => {
    seat_players("3 4")
    expect send("ann", "x".repeat(600)) == ""
    _ = say("bob", "leave")
    expect receive("ann") == "bob leaves, so ann wins by forfeit.\nYou're back in the lobby.\n"
  })
}

test "however a line is split, it delays no notice and gets one answer" (
  sizes: [PieceSize; 3],
  ends_late: Bool,
) with scenarios {
  with_server(() => {
    seat_players("3 2")
    sign_in(["cat"])
    _ = say("cat", "watch ann")
    moves = [
      ("ann", "draft end 1", "ann drafts"),
      ("bob", "first", "bob chooses"),
      ("bob", "tear 1", "bob tears"),
    ]
    for at, (who, line, news) in moves {
      expect send("cat", " ".repeat(sizes[at])) == ""
      wait(20s)
      _ = say(who, line)
      expect receive("cat").starts_with(news)
    }

    if ends_late {
      wait(2m)
      expect receive("cat") == ""
    }

    is_too_long = sizes.sum() + "leave".size > 512
    expect say("cat", "leave")
      == if is_too_long { "Sorry: that line is too long.\n" } else { "You're back in the lobby.\n" }
    expect say("cat", "duels").starts_with("Duels:")
  })
}

test "a half-typed line is kept, and costs neither player their game" with scenarios {
  with_options("--turn 100", () => {
    play_opening()
    start = checkpoint()
    expect send("bob", "tear 3") == "" and send("ann", "te") == ""
    expect receive_until("bob", start, 65s) == ""
    expect receive_until("bob", start, 71s) == "You have 30 seconds left.\n"
    for seen in [say("bob", ""), receive("ann")] { expect seen.starts_with("bob tears 3.\n") }
    for seen in [say("ann", "ar 1-2"), receive("bob")] {
      expect seen.starts_with("ann tears 1-2.\n")
    }
  })
}

test "a half-typed move gains a player no time" with scenarios {
  with_options("--turn 2", () => {
    play_opening()
    start = checkpoint()
    _ = say("bob", "tear 1-2")
    _ = send("ann", "tear 4")
    _ = receive("cat")
    expect receive_until("bob", start, 1.9s) == ""
    ending = "{ann_is_late}\nTurning points:\n"
      + "  Move 1, at [1-5] [6-9]: bob tore 1-2, but 3 would have won.\n{in_lobby}"
    for who in ["ann", "bob", "cat"] { expect receive(who) == ending }
    expect since(start) < 3s
  })
}

test "a half-typed line leaves the idle limit as it was" with scenarios {
  with_options("--idle 70", () => {
    start = checkpoint()
    sign_in(["dan"])
    expect send("dan", "he") == "" and receive_until("dan", start, 65s) == ""
    expect send("dan", "l") == "" and receive_until("dan", start, 69.9s) == ""
    expect is_dropped_as_idle("dan")
  })
}

test "a line that's never finished ends the connection at the idle limit" with scenarios {
  with_server(() => {
    sign_in(["ann"])
    expect send("ann", "hos") == ""
    wait(29m)
    expect receive("ann") == ""
    wait(61s)
    expect receive("ann") == idle_too_long
  })
}

test "a newcomer has a minute for their name, however they start on it" with scenarios {
  with_options("--idle 70", () => {
    start = checkpoint()
    _ = receive("eve")
    wait(each(0s, 40s))
    expect send("eve", "ev") == "" and receive_until("eve", start, 59.9s) == ""
    reply = write_bytes("eve", "", 1s)
    expect reply.bytes() == took_too_long and reply.is_closed()
  })
}

// Has dan arrive, and then send each piece at its step, with no end of line. Returns what he and
// bob read at each step, which is ten seconds, until he's dropped.
fn time_line(spot: Spot, pieces: [(Int, Text)]) -> List<(Text, Text)> {
  var seen = List<(Text, Text)>()
  with_options("--turn 100 --idle 130", () => {
    set_up_spots()
    start = checkpoint()
    _ = send("dan", spot.text)
    for step in 0..25 {
      wait(10s * step + 5s - since(start))
      text = pieces.filter(piece => piece.0 == step).map(piece => piece.1).join("")
      reply = write_bytes("dan", text, 1s)
      seen.push((reply.bytes().utf8_lossy(), receive("bob")))
      if reply.is_closed() { break }
    }
  })

  seen
}

type Step = Int where 0 <= it < 25

test "part of a line brings everyone just what silence would, and no sooner or later" (
  spot: Spot,
  typing: [(Step, PieceSize); 4],
) with scenarios {
  // Over 512 bytes can't be a name, and are refused at once.
  most = if spot is :nameless | :refused_a_name { 128 } else { 700 }
  pieces = typing.map(((step, size)) => (Int(step), "x".repeat(min(size, most))))
  expect time_line(spot, pieces) == time_line(spot, [])
}
