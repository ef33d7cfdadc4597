// Runs the built server, for what a simulation can't show: real sockets, sizes and time. It plays
// the longest game there is, under the widest treaty, before a crowd, and lets both limits run out.
// It also plays the computer, with real random numbers.
import net
import ./built { Client, with_server }
import ./games { evens_first, largest_deal, widest_treaty }

const crowd_size = 200

// Under the widest treaty the game is Nim, so a chain is worth its size.
fn chain_sizes(torn: [Int]) -> List<Int> {
  var sizes = List<Int>(), size = 0
  for doll in 1..=180 {
    if not torn.has(doll) { size += 1 }
    if size > 0 and (torn.has(doll) or doll % 20 == 0) { sizes.push(replace(edit size, 0)) }
  }

  sizes
}

fn xor(sizes: [Int]) -> Int {
  var total = 0
  for size in sizes { total ^= size }

  total
}

// A second crowd comes late, and all ask at once. So does a player, whose list faults nothing.
fn list_longest_game(port: net.Port, edit player: Client, torn: [Int], slips: Int) {
  var crowd = List.filled_by(crowd_size, i => Client(port, "late-{i}"))
  for edit fan in crowd { _ = fan.say("watch ann", "Chain values") }
  for edit fan in crowd { fan.send("moves\n") }

  last = "Move {torn.size}: "
  listed = player.say("moves", last)
  moves = List.filled_by(
    torn.size,
    at => "  Move {at + 1}: {if at % 2 == 0 { "bob" } else { "ann" }} tore {torn[at]}",
  )
  if not listed.ends_with("{moves.join(".\n")}.\n") or listed.contains("would have won") {
    panic("a player's list is wrong")
  }

  for edit fan in crowd {
    lines = fan.read_until(last).lines().last_items(torn.size).map(line => Text(line))
    if lines.map(line => Text(line.cut(',').0.trim_suffix("."))) != moves
        or lines.count(line => line.contains("would have won")) != slips {
      panic("a spectator's list is wrong")
    }
  }
}

fn play_longest_game(port: net.Port) {
  var ann = Client(port, "ann"), bob = Client(port, "bob")
  var players_saw = ann.say("host {largest_deal}", "join ann")
  players_saw += bob.say("join ann", "is drafting")

  var crowd = List<Client>()
  for i in 0..crowd_size {
    var fan = Client(port, "fan-{i}")
    _ = fan.say("watch ann", "is drafting")
    crowd.push(fan)
  }

  players_saw += ann.say("draft {widest_treaty}", "is choosing")
  players_saw += bob.say("first", "Your tear.")
  if bob.say("tears", "Legal tears").count(",") != 9 * 210 - 1 { panic("some tears aren't listed") }

  var torn = List<Int>(), slips = 0
  for move, doll in evens_first {
    sizes_before = chain_sizes(torn)
    listed = sizes_before.map(size => "{size}").join(" ")
    values = "  Chain values: {listed} (xor {xor(sizes_before)}).\n"
    if move == 179 { list_longest_game(port, edit ann, torn, slips) }

    edit player = if move % 2 == 0 { bob } else { ann }
    players_saw += player.say("tear {doll}", "tears {doll}.")
    for edit fan in crowd {
      seen = fan.read_until("tears {doll}.")
      if seen.count("Verdict") != (if move == 0 { 2 } else { 1 }) {
        panic("a spectator missed a verdict")
      }

      if not seen.contains(values) { panic("a spectator read the wrong chain values") }

      // Here 89 single dolls are left, and tearing any of them wins.
      if move == 91
          and seen.lines().first_where(line => line.starts_with("Verdict"))?.count(" or ") != 88 {
        panic("some winning tears aren't listed")
      }
    }

    torn.push(doll)
    if xor(sizes_before) != 0 and xor(chain_sizes(torn)) != 0 { slips += 1 }
  }

  if players_saw.contains("Verdict") { panic("a player was sent a verdict") }
  ending = bob.read_until("lobby")
  if not ending.contains("ann wins!") or not ending.contains("Turning points:") {
    panic("the game ended wrongly")
  }

  if ending.count("  Move ") != slips { panic("the review has the wrong number of slips") }

  for edit fan in crowd { _ = fan.say("host", "Waiting for someone") }
  if bob.say("duels", "and {crowd_size - 50} more").count("is waiting") != 50 {
    panic("the wrong number of duels is listed")
  }
}

// Nobody types after the join, so only the real clock can end the duel and then the connections.
fn fall_silent(port: net.Port) {
  var ann = Client(port, "ann"), bob = Client(port, "bob")
  _ = ann.say("host 3", "join ann")
  start = Clock.monotonic()
  _ = bob.say("join ann", "Each turn has 1 second.")
  _ = bob.read_until("ann runs out of time, so bob wins by forfeit.")
  if Clock.monotonic() - start < 1s { panic("the turn ended early") }

  _ = ann.read_until("you've been idle too long")
  if Clock.monotonic() - start < 6s { panic("the silence didn't count from the end of the duel") }
}

// The hard computer chooses well and never slips, so it wins. The easy one searches the most.
fn play_computer_on_most_dolls(port: net.Port) {
  var ann = Client(port, "ann")
  for level in ["easy", "hard"] {
    _ = ann.say("solo draft {level} {largest_deal}", "For example")
    var seen = play(edit ann, "draft {widest_treaty}")
    while not seen.contains("lobby") {
      tears = ann.say("tears", "Legal tears").trim_prefix("Legal tears: ")
      seen = play(edit ann, "tear {tears.cut(',').0.trim()}")
    }

    if level == "hard"
        and (not seen.contains("computer wins!") or seen.contains(": computer tore")) {
      panic("the hard computer gave away a win")
    }
  }
}

// Makes a move against the computer, and returns all up to the next turn or the end of the duel.
fn play(edit player: Client, line: Str) -> Text {
  var text = player.say(line, "")
  while not text.ends_with("Your tear.\n") and not text.ends_with("lobby.\n") {
    if text.contains("Sorry") or text.contains("Verdict") { panic("a player was sent: {text}") }
    text += player.read_until("")
  }

  text
}

// A perfect player, who knows only what the server has shown.
data Expert { treaty: Text, chains: List<(Int, Int)>, values: List<Int> }

fn Expert.new(scene: Str) -> Expert {
  treaty = scene.lines().first_where(line => line.starts_with("Treaty")) else panic("no treaty")
  var expert = Expert { treaty, chains: [], values: [] }, dealt = 0
  for heads in scene.words().filter(word => word.starts_with("_o_")) {
    expert.chains.push((dealt + 1, dealt + heads.count("o")))
    dealt += heads.count("o")
  }

  for size in 0..=11 {
    left = expert.tears_of(1, size)
      .map(((first, last)) => expert.values[first - 1] ^ expert.values[size - last])
    var value = 0
    while left.has(value) { value += 1 }

    expert.values.push(value)
  }

  expert
}

fn Expert.tears_of(self, from: Int, to: Int) -> List<(Int, Int)> {
  var tears = List<(Int, Int)>()
  for first in from..=to {
    for last in first..=min(to, first + 3) {
      place = if first == from or last == to { "end" } else { "middle" }
      if @treaty.split(';')
          .any(terms => terms.contains(place) and terms.contains("{last - first + 1}")) {
        tears.push((first, last))
      }
    }
  }

  tears
}

fn Expert.after(self, first: Int, last: Int) -> Expert {
  var chains = List<(Int, Int)>()
  for (from, to) in @chains {
    if from < first { chains.push((from, min(to, first - 1))) }
    if last < to { chains.push((max(from, last + 1), to)) }
  }

  Expert { ..copy self, chains }
}

fn Expert.is_winning(self) -> Bool {
  xor(@chains.map(((from, to)) => @values[to - from + 1])) != 0
}

fn Expert.winning_tear(self) -> (Int, Int) {
  tears = @chains.flat_map(((from, to)) => @tears_of(from, to))
  tears.first_where(((first, last)) => not @after(first, last).is_winning())
    else panic("no tear wins")
}

fn number(word: Str) -> Int { word.to_int() else panic("{word} isn't a number") }

fn outplay_computer(port: net.Port) {
  var ann = Client(port, "ann"), treaties = Set<Text>(), firsts = 0
  for _ in 0..1000 {
    opening = ann.say("solo hard", "Your choice. Will you tear first or second?")
    if not opening.contains("ann sits down against computer.") { panic("the seats are wrong") }
    var expert = Expert(opening.cut_text("computer drafts the treaty.").1 else panic("no draft"))
    treaties.add(expert.treaty)
    if expert.is_winning() { firsts += 1 }

    var seen = play(edit ann, if expert.is_winning() { "first" } else { "second" })
    while not seen.contains("lobby") {
      if seen.cut_text("computer tears ").1 is some(rest) {
        (first, last) = rest.cut('.').0.cut('-')
        expert = expert.after(number(first), number(last else first))
      }

      (first, last) = expert.winning_tear()
      expert = expert.after(first, last)
      seen = play(edit ann, "tear {first}-{last}")
    }

    if not seen.contains("ann wins!") or not seen.contains("No turning points") {
      panic("perfect play ended in: {seen}")
    }
  }

  if treaties.size < 100 { panic("there were only {treaties.size} treaties") }
  if not (400 <= firsts <= 600) { panic("going first was right in {firsts} games of 1,000") }
}

fn main() {
  with_server("", play_longest_game)
  with_server("--turn 1 --idle 5", fall_silent)
  with_server("", play_computer_on_most_dolls)
  with_server("", outplay_computer)
}
