// The games that README.md shows.
import server/scenarios
import ./helpers { receive, say, seat_players, sign_in, with_server }

const readme_file: [u8] = embed "../../README.md"

fn readme() -> Text { readme_file.utf8_lossy() }

test "the first game runs as README.md shows it" with scenarios {
  with_server(() => {
    text = readme()
    shown = (text.cut_text("```text\n").1 else panic("there's no game")).cut_text("```").0
    var seen = receive("ann")
    for line in shown.lines() {
      if line.strip_prefix("> ") is some(typed) { seen += "{line}\n{say("ann", typed)}" }
    }

    expect seen == shown
  })
}

// Whether README.md has these lines as an indented block.
fn is_quoted(lines: [Str]) -> Bool {
  readme().contains(lines.map(line => "    {line}\n").join(""))
}

test "the game between friends has the verdict and the review that README.md quotes"
    with scenarios {
  with_server(() => {
    seat_players("3 2")
    sign_in(["cat"])
    _ = say("ann", "draft end 1 2")
    _ = say("bob", "first")
    expect is_quoted(say("cat", "watch ann").lines().last_items(2))

    for (who, dolls) in [("bob", "4"), ("ann", "1-2"), ("bob", "3")] {
      _ = say(who, "tear {dolls}")
    }

    ending = say("ann", "tear 5")
    expect ending.contains("ann wins!") and is_quoted(ending.lines().last_items(3)[..2])
  })
}
