// A slow, plain hall, which says every word that each person should read. It also makes up lines
// for them to type, and reads only lines of those forms.
import random { Rng }
import ./plain_duel { PlainDuel, Refused }

pub const people: List<Text> = ["ann", "bob", "cat", "dan"]

data Unread { text: Text, is_verdict: Bool = false }

pub type PlainHall {
  turn_seconds: Int,
  idle_seconds: Int,
  silences: Map<Text, Int> = Map(),  // in seconds
  duels: List<PlainDuel> = [],
  watched: Map<Text, Text> = Map(),  // the host whose duel each spectator is at
  unread: Map<Text, List<Unread>> = Map(),
}

pub fn PlainHall.new(turn_seconds: Int, idle_seconds: Int) -> PlainHall {
  PlainHall { turn_seconds, idle_seconds }
}

pub fn PlainHall.enter(edit self, who: Str) {
  @unread[who] = []
  @silences[who] = 0
  @tell(who, "Hello, {who}. Type help for the rules and the commands.\n{@listing()}")
}

pub fn PlainHall.exit(edit self, who: Str) { @get_up(who) }

pub fn PlainHall.read(edit self, who: Str) -> Text {
  text = @unread[who].map(each => each.text).join("")
  @unread[who] = []
  text
}

pub fn PlainHall.hear(edit self, who: Str, line: Str) {
  @silences[who] = 0
  @obey(who, line) catch Refused(refused) { @tell(who, "Sorry: {refused.why}\n") }
}

pub fn PlainHall.awaits_computer(self, who: Str) -> Bool {
  @played_by(who) is some(at) and @duels[at].mover() == "computer"
}

// Has the computer answer this person's line, with the moves that it made in `reply`, which is all
// that they've really been sent since they last read.
pub fn PlainHall.follow_computer(edit self, who: Str, reply: Str) {
  while @awaits_computer(who) {
    at = @duel_of(who)
    so_far = @unread[who].map(each => each.text).join("")
    expect reply.starts_with(so_far)
    line = @duels[at].computer_line(reply[so_far.size..])
    @play(at, "computer", line.words().list())
  }
}

pub fn PlainHall.pass(edit self, seconds: Int) {
  for who in people { @silences[who] += seconds }
  for at in reverse 0..@duels.size {
    if @duels[at].chooser is none { continue }
    had = @turn_seconds - @duels[at].waited
    @duels[at].waited += seconds
    slow = @duels[at].mover()
    if had <= seconds {
      @end(at, "{slow} runs out of time, so {@duels[at].opponent(slow)} wins by forfeit.")
    } else if had - seconds <= 30 < had {
      @tell(slow, "You have 30 seconds left.\n")
    }
  }
}

pub fn PlainHall.is_idle(self, who: Str) -> Bool {
  if @attended_by(who) is some(at) and @duels[at].chooser is not none { return false }
  @silences[who] >= @idle_seconds
}

fn PlainHall.tell(edit self, who: Str, text: Str) { @unread[who].push(Unread { text }) }

fn PlainHall.played_by(self, who: Str) -> Int? {
  if who == "computer" { return none }
  @duels.find_where(duel => duel.drafter == who or duel.chooser is some(name) and name == who)
}

fn PlainHall.attended_by(self, who: Str) -> Int? { @played_by(@watched.get(who) else who) }

fn PlainHall.everyone(self, at: Int) -> List<Text> { people.filter(who => @attended_by(who) == at) }

fn PlainHall.announce(edit self, at: Int, text: Str) {
  for who in @everyone(at) { @tell(who, text) }
}

fn PlainHall.show(edit self, at: Int, who: Str) {
  @tell(who, @duels[at].scene(who))
  if @watched.has(who) {
    text = @duels[at].verdict()
    @unread[who].push(Unread { text, is_verdict: true })
  }
}

fn PlainHall.show_all(edit self, at: Int) {
  for who in @everyone(at) { @show(at, who) }
}

fn PlainHall.begin(edit self, at: Int) {
  drafter = @duels[at].drafter
  @announce(at, "{@duels[at].opponent(drafter)} sits down against {drafter}.\n")
  @announce(
    at,
    "Each turn has {@turn_seconds} second{if @turn_seconds == 1 { "" } else { "s" }}.\n",
  )
  if @duels[at].level is some(level) { @announce(at, "The computer's level is {level}.\n") }
  @show_all(at)
}

fn PlainHall.end(edit self, at: Int, how: Str) {
  @announce(at, "{how}\n{@duels[at].review()}You're back in the lobby.\n")
  for who in @everyone(at) {
    @silences[who] = 0
    @watched.swap_remove(who)
  }

  @duels.remove(at)
}

fn PlainHall.get_up(edit self, who: Str) {
  @watched.swap_remove(who)
  at = @played_by(who) else return
  if @duels[at].chooser is none { return @end(at, "{who} calls off the duel.") }
  @end(at, "{who} leaves, so {@duels[at].opponent(who)} wins by forfeit.")
}

fn PlainHall.sit_down(edit self, who: Str) {
  @get_up(who)
  @unread[who].retain(each => not each.is_verdict)
}

fn PlainHall.listing(self) -> Text {
  var waiting = "", playing = ""
  for duel in @duels.sorted_by(duel => duel.owner()) {
    if duel.level is some(level) {
      playing.add("  {duel.owner()} is playing computer ({level}): watch {duel.owner()}\n")
    } else if duel.chooser is some(chooser) {
      playing.add("  {duel.drafter} is playing {chooser}: watch {duel.drafter}\n")
    } else {
      waiting.add("  {duel.drafter} is waiting for an opponent: join {duel.drafter}\n")
    }
  }

  if @duels.is_empty() {
    return "There are no duels. Type host to start one, or solo to play the computer.\n"
  }

  "Duels:\n{waiting}{playing}"
}

fn number(word: Str) -> Int { word.to_int() else panic("the line was made up here") }

fn seated() -> Refused {
  Refused { why: "you're seated at a duel. Finish it, or leave." }
}

fn PlainHall.obey(edit self, who: Str, line: Str) {
  words = line.words().list()
  if words[0] is "host" | "solo" | "join" | "watch" and @played_by(who) is not none {
    fail seated()
  }

  match words {
    ["duels"] => {
      if @played_by(who) is some(at) and @duels[at].chooser is not none { fail seated() }
      @tell(who, @listing())
    }
    ["host", ..] => {
      @sit_down(who)
      @duels.push(PlainDuel(who, words[1..].map(word => number(word))))
      @show_all(@duels.size - 1)
    }
    ["solo", ..] => {
      @sit_down(who)
      (drafter, chooser) = if words.has("draft") { (who, "computer") } else { ("computer", who) }
      level = words.first_where(word => word is "easy" | "hard") else "normal"
      sizes = words.filter_map(word => word.to_int())
      @duels.push(PlainDuel { ..PlainDuel(drafter, sizes), chooser, level })
      @begin(@duels.size - 1)
    }
    ["join", player] => {
      at = @duel_named(player)
      if @duels[at].chooser is not none { fail Refused { why: "both seats are taken." } }
      @sit_down(who)
      @duels[at].chooser = who
      @begin(at)
    }
    ["watch", player] => {
      at = @duel_named(player)
      @watched[who] = @duels[at].owner()
      @tell(who, "You're watching {@duels[at].owner()}'s duel.\n")
      @show(at, who)
    }
    ["look"] => @show(@duel_of(who), who)
    ["tears"] => {
      duel = @duels[@duel_of(who)]
      if duel.treaty.is_empty() { fail Refused { why: "the treaty hasn't been drafted yet." } }
      @tell(who, "Legal tears: {duel.legal_tears().join(", ")}\n")
    }
    ["moves"] => {
      duel = @duels[@duel_of(who)]
      if duel.treaty.is_empty() { fail Refused { why: "the treaty hasn't been drafted yet." } }
      is_spectator = @watched.has(who)
      @unread[who].push(Unread { text: duel.moves_so_far(is_spectator), is_verdict: is_spectator })
    }
    ["leave"] => {
      _ = @duel_of(who)
      if @watched.has(who) { @tell(who, "You're back in the lobby.\n") }
      @get_up(who)
    }
    else => @play(@played_by(who) else fail Refused { why: "you aren't playing." }, who, words)
  }
}

fn PlainHall.duel_named(self, player: Str) -> Int {
  @played_by(player)
    else fail Refused { why: "nobody of that name is playing. Type duels for the list." }
}

fn PlainHall.duel_of(self, who: Str) -> Int {
  @attended_by(who) else fail Refused { why: "you aren't at a duel." }
}

fn PlainHall.play(edit self, at: Int, who: Str, words: [Str]) {
  if @duels[at].chooser is none { fail Refused { why: "wait for an opponent first." } }

  deed = match words {
    ["draft", ..] => {
      treaty: List<(Text, Int)> = words[1..].chunks(2).map(pair => ("{pair[0]}", number(pair[1])))
      @duels[at].draft(who, treaty)
    }
    ["tear", choice] if choice is "first" | "second" => @duels[at].choose(who, choice)
    ["tear", span] => {
      (first, last) = span.cut('-')
      count = number(last else first) - number(first) + 1
      @duels[at].tear(who, List.filled_by(count, i => number(first) + i))
    }
    else => @duels[at].choose(who, words[0])
  }

  @duels[at].waited = 0
  @announce(at, deed)
  if @duels[at].is_won() { @end(at, "No tear is left, so {who} wins!") } else { @show_all(at) }
}

fn pick(edit rng: Rng, choices: [Text]) -> Text { choices[rng.below(choices.size)] }

const deals: List<Text> = ["1", "4", "2 2", "3 2", "5 4", "9", "1 3 5", "3 1 2 1 2", "1 2 2 1 3 2"]

fn any_draft(edit rng: Rng) -> Text {
  var line = "draft"
  for _ in 0..=rng.below(4) {
    line.add(" {pick(edit rng, ["end", "end", "middle", "whole"])} {1 + rng.below(3)}")
  }

  line
}

// The prompt asks "Will you tear first or second?", so an answer may have the verb or not.
fn any_choice(edit rng: Rng) -> Text {
  pick(edit rng, ["", "tear "]) + pick(edit rng, ["first", "second"])
}

fn any_solo(edit rng: Rng) -> Text {
  level = pick(edit rng, ["", "easy", "normal", "hard"])
  "solo {pick(edit rng, ["", "draft"])} {level} {pick(edit rng, deals)}"
}

fn any_line(edit rng: Rng) -> Text {
  doll = 1 + rng.below(8)
  pick(edit rng, [
    "duels",
    "host {pick(edit rng, deals)}",
    any_solo(edit rng),
    "join {pick(edit rng, people + ["computer"])}",
    "watch {pick(edit rng, people + ["computer"])}",
    any_draft(edit rng),
    any_choice(edit rng),
    "tear {doll}-{doll + rng.below(3)}",
    "look",
    "tears",
    "moves",
    pick(edit rng, ["leave", "look", "tears"]),
  ])
}

// Half of the lines move things along, so that most games are watched and played to the end.
pub fn PlainHall.make_up_line(self, edit rng: Rng, who: Str) -> Text {
  if rng.below(2) == 0 { return any_line(edit rng) }
  if @played_by(who) is some(at) {
    duel = @duels[at]
    if duel.treaty.is_empty() { return any_draft(edit rng) }
    if duel.turn is none { return any_choice(edit rng) }
    return "tear {pick(edit rng, duel.legal_tears())}"
  }

  duel = rng.choice(@duels) else return "host {pick(edit rng, deals)}"
  "{if duel.chooser is none { "join" } else { "watch" }} {duel.owner()}"
}
