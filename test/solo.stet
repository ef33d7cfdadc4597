// Plays the built server's computer, which has real random numbers here.
import net
import ./built { Client, with_server }
import ./expert { Expert }
import ./games { largest_deal, widest_treaty }

// Makes a move against the computer, and returns all up to the next turn or the end of the duel.
fn play(edit player: Client, line: Str) -> Text {
  var text = player.say(line, "")
  while not text.ends_with("Your tear.\n") and not text.ends_with("lobby.\n") {
    if text.contains("Sorry") or text.contains("Verdict") { panic("a player was sent: {text}") }
    text += player.read_until("")
  }

  text
}

// The hard computer chooses well and never slips, so it wins. The easy one searches the most.
fn play_computer_on_most_dolls(port: net.Port) {
  var ann = Client(port, "ann")
  for level in ["easy", "hard"] {
    _ = ann.say("solo draft {level} {largest_deal}", "For example")
    var seen = play(edit ann, "draft {widest_treaty}")
    while not seen.contains("lobby") {
      tears = ann.say("tears", "Legal tears").trim_prefix("Legal tears: ")
      seen = play(edit ann, "tear {tears.cut(',').0.trim()}")
    }

    if level == "hard"
        and (not seen.contains("computer wins!") or seen.contains(": computer tore")) {
      panic("the hard computer gave away a win")
    }
  }
}

fn number(word: Str) -> Int { word.to_int() else panic("{word} isn't a number") }

fn outplay_computer(port: net.Port) {
  var ann = Client(port, "ann"), treaties = Set<Text>(), firsts = 0
  for _ in 0..1000 {
    opening = ann.say("solo hard", "Your choice. Will you tear first or second?")
    if not opening.contains("ann sits down against computer.") { panic("the seats are wrong") }
    var expert = Expert(opening.cut_text("computer drafts the treaty.").1 else panic("no draft"))
    treaties.add(expert.treaty)
    if expert.is_winning() { firsts += 1 }

    var seen = play(edit ann, if expert.is_winning() { "first" } else { "second" })
    while not seen.contains("lobby") {
      if seen.cut_text("computer tears ").1 is some(rest) {
        (first, last) = rest.cut('.').0.cut('-')
        expert = expert.after(number(first), number(last else first))
      }

      (first, last) = expert.winning_tear()
      expert = expert.after(first, last)
      seen = play(edit ann, "tear {first}-{last}")
    }

    if not seen.contains("ann wins!") or not seen.contains("No turning points") {
      panic("perfect play ended in: {seen}")
    }
  }

  if treaties.size < 100 { panic("there were only {treaties.size} treaties") }
  if not (400 <= firsts <= 600) { panic("going first was right in {firsts} games of 1,000") }
}

fn main() {
  with_server("", play_computer_on_most_dolls)
  with_server("", outplay_computer)
}
