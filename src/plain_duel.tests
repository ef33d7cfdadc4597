// A slow, plain duel, written from the rules. It searches every game, and knows nothing of xor.
// It imports none of the program, so that a slip there can't change it too.

pub data Refused { why: Text }

// The chains have to fit in one row of the picture.
pub data PlainDuel {
  drafter: Text,
  chooser: Text? = none,
  level: Text? = none,  // if one of the players is the computer
  chains: List<List<Int>>,
  treaty: List<(Text, Int)> = [],  // Each is a place and a size.
  turn: Text? = none,
  moves: Int = 0,
  waited: Int = 0,  // the seconds since the guest sat down, or since the last move
  turning_points: Text = "",
  deeds: List<Text> = [],
  faults: Map<Int, Text> = Map(),  // what would have won, by the number of deeds before
  known_worths: Map<List<Int>, Int> = Map(),
}

// The dolls that a tear takes, and all the chains that it leaves.
data Outcome { dolls: List<Int>, chains: List<List<Int>> }

pub fn PlainDuel.new(drafter: Str, sizes: [Int]) -> PlainDuel {
  chains =
    List.filled_by(sizes.size, at => List.filled_by(sizes[at], i => sizes[..at].sum() + i + 1))
  PlainDuel { drafter, chains }
}

fn span(dolls: [Int]) -> Text {
  if dolls.size == 1 { "{dolls[0]}" } else { "{dolls[0]}-{dolls[dolls.size - 1]}" }
}

fn PlainDuel.guest(self) -> Text { @chooser else panic("both seats are taken") }

// Whose name the duel goes by.
pub fn PlainDuel.owner(self) -> Text {
  if @drafter == "computer" { @guest() } else { @drafter }
}

pub fn PlainDuel.opponent(self, who: Str) -> Text {
  if who == @drafter { @guest() } else { @drafter }
}

pub fn PlainDuel.mover(self) -> Text {
  if @treaty.is_empty() { @drafter } else { @turn else @guest() }
}

fn PlainDuel.outcomes(self, chains: [List<Int>]) -> List<Outcome> {
  var outcomes = List<Outcome>()
  for at, chain in chains {
    for from in 0..chain.size {
      for to in from + 1..=chain.size {
        place = if from == 0 or to == chain.size { "end" } else { "middle" }
        is_whole = to - from == chain.size
        if @treaty.has((place, to - from)) or is_whole and @treaty.has(("whole", chain.size)) {
          left = chains[..at] + [copy chain[..from], copy chain[to..]] + chains[at + 1..]
          outcomes.push(Outcome { dolls: chain[from..to], chains: left.filter(it => it.size > 0) })
        }
      }
    }
  }

  outcomes
}

// The smallest number that no tear leaves. It's 0 just when whoever tears next should lose.
fn PlainDuel.worth(edit self, chains: [List<Int>]) -> Int {
  sizes: List<Int> = chains.map(chain => Int(chain.size)).sorted()
  if @known_worths.get(sizes) is some(known) { return known }

  outcomes = @outcomes(chains)
  left = outcomes.map(outcome => @worth(outcome.chains))
  var worth = 0
  while left.has(worth) { worth += 1 }

  @known_worths[sizes] = worth
  worth
}

pub fn PlainDuel.legal_tears(self) -> List<Text> {
  @outcomes(@chains).map(outcome => span(outcome.dolls))
}

fn PlainDuel.winning_tears(edit self) -> List<Text> {
  outcomes = @outcomes(@chains)
  outcomes.filter(outcome => @worth(outcome.chains) == 0).map(outcome => span(outcome.dolls))
}

pub fn PlainDuel.is_won(self) -> Bool { @moves > 0 and @legal_tears().is_empty() }

// This and the next two return what everyone at the duel is told was done.
pub fn PlainDuel.draft(edit self, who: Str, treaty: [(Text, Int)]) -> Text {
  if not @treaty.is_empty() { fail Refused { why: "the treaty has already been drafted." } }
  if who != @drafter { fail Refused { why: "it isn't your turn." } }
  if PlainDuel { ..self, treaty }.legal_tears().is_empty() {
    fail Refused { why: "that treaty permits no tear of these chains." }
  }

  @treaty = treaty
  @deeds.push("The draft: {who} permitted {@terms()}")
  "{who} drafts the treaty.\n"
}

pub fn PlainDuel.choose(edit self, who: Str, choice: Str) -> Text {
  if @treaty.is_empty() { fail Refused { why: "the treaty hasn't been drafted yet." } }
  if @turn is not none { fail Refused { why: "who starts has already been chosen." } }
  if who == @drafter { fail Refused { why: "it isn't your turn." } }

  best = @best_choice()
  if choice != best {
    @turning_points.add("  The choice: {who} went {choice}, but going {best} would have won.\n")
    @faults[@deeds.size] = "going {best}"
  }

  @deeds.push("The choice: {who} went {choice}")
  @turn = if choice == "first" { @guest() } else { @drafter }
  "{who} chooses to {if choice == "first" { "go" } else { "let {@drafter} go" }} first.\n"
}

pub fn PlainDuel.tear(edit self, who: Str, dolls: [Int]) -> Text {
  if @treaty.is_empty() { fail Refused { why: "the treaty hasn't been drafted yet." } }
  turn = @turn else fail Refused { why: "who starts hasn't been chosen yet." }
  if who != turn { fail Refused { why: "it isn't your turn." } }
  for doll in dolls {
    if not @chains.any(chain => chain.has(doll)) { fail Refused { why: "there's no doll {doll}." } }
  }

  if not @chains.any(chain => dolls.all(doll => chain.has(doll))) {
    fail Refused { why: "those dolls aren't in one chain." }
  }

  outcomes = @outcomes(@chains)
  outcome = outcomes.first_where(each => each.dolls == dolls)
    else fail Refused { why: "the treaty doesn't permit that tear. Type tears for the list." }

  @moves += 1
  winning = @winning_tears()
  if winning.first() is some(better) and not winning.has(span(dolls)) {
    at = @chains.map(chain => "[{span(chain)}]").join(" ")
    @turning_points.add(
      "  Move {@moves}, at {at}: {who} tore {span(dolls)}, but {better} would have won.\n"
    )
    @faults[@deeds.size] = better
  }

  @deeds.push("Move {@moves}: {who} tore {span(dolls)}")
  @chains = outcome.chains
  @turn = @opponent(who)
  "{who} tears {span(dolls)}.\n"
}

fn PlainDuel.best_choice(edit self) -> Text {
  if @winning_tears().is_empty() { "second" } else { "first" }
}

// The computer's move is random, so this finds it in what was really said, and checks that its
// level allows it. Returns the line that a person would have typed.
pub fn PlainDuel.computer_line(edit self, said: Str) -> Text {
  if @treaty.is_empty() { return draft_line(said) }

  is_hard = @level == "hard" or @level == "normal" and @chains.sum(chain => Int(chain.size)) <= 10
  if @turn is none {
    choice = if said.starts_with("computer chooses to go first.") { "first" } else { "second" }
    if is_hard { expect choice == @best_choice() }
    return choice
  }

  outcomes = @outcomes(@chains)
  last_tears = outcomes.filter(it => @outcomes(it.chains).is_empty()).map(it => span(it.dolls))
  wanted = if is_hard { @winning_tears() } else { last_tears }
  torn = said.cut('.').0.trim_prefix("computer tears ")
  expect (if wanted.is_empty() { @legal_tears() } else { wanted }).has(torn)
  "tear {torn}"
}

fn draft_line(said: Str) -> Text {
  terms = said.cut_text("Treaty: tear ").1 else panic("the computer has drafted")
  var line = "draft", count = 0
  for clauses in terms.cut('.').0.split(';') {
    (sizes, place) = clauses.cut_text(" from ")
    expect place is some("an end" | "the middle")
    for size in sizes.replace("or", "").words() {
      expect size is "1" | "2" | "3" | "4"
      line.add(" {if place == "an end" { "end" } else { "middle" }} {size}")
      count += 1
    }
  }

  expect 2 <= count <= 4
  line
}

fn PlainDuel.picture(self) -> Text {
  heads = @chains.map(chain => List.filled(chain.size, "_o_").join("_"))
  dresses = @chains.map(chain => List.filled(chain.size, `/_\`).join(" "))
  numbers = @chains.map(chain => chain.map(doll => "{doll}".pad_start(2) + " ").join(" "))
  [heads, dresses, numbers].map(row => "{row.join("     ").trim_end()}\n").join("")
}

fn PlainDuel.terms(self) -> Text {
  var terms = List<Text>()
  for (place, phrase) in [
    ("end", "from an end"),
    ("middle", "from the middle"),
    ("whole", "as a whole chain"),
  ] {
    sizes = List.filled_by(20, i => i + 1).filter(size => @treaty.has((place, size)))
    if sizes.size > 0 {
      terms.push("{sizes.map(size => "{size}").join(" or ")} {phrase}")
    }
  }

  terms.join("; ")
}

const how_to_draft = """
  Your draft. Name each place, and then how many dolls may be torn from there:
    end      from either end of a chain, even if that's all that's left of it
    middle   from inside a chain, which leaves two
    whole    a whole chain of just that size
  For example: draft end 2 middle 1 3
  """

pub fn PlainDuel.scene(self, reader: Str) -> Text {
  picture = "\n{@picture()}\n"
  chooser = @chooser else return "{picture}Waiting for someone to type: join {@drafter}\n"
  if @treaty.is_empty() {
    if reader == @drafter { return "{picture}{how_to_draft}\n" }
    return "{picture}{@drafter} is drafting the treaty.\n"
  }

  prompt = match @turn {
    none if reader == chooser => "Your choice. Will you tear first or second?"
    none => "{chooser} is choosing who starts."
    some(turn) if reader == turn => "Your tear."
    some(turn) => "It's {turn}'s tear."
  }

  "{picture}Treaty: tear {@terms()}.\n{prompt}\n"
}

// This is empty before the treaty.
pub fn PlainDuel.verdict(edit self) -> Text {
  if @treaty.is_empty() { return "" }

  winning = @winning_tears()
  forecast = match @turn {
    none => "{@guest()} should win, by going {@best_choice()}"
    some(turn) if winning.is_empty() => "{@opponent(turn)} should win, whatever {turn} tears"
    some(turn) => "{turn} should win, by tearing {winning.join(" or ")}"
  }

  chains = @chains
  values = chains.map(chain => "{@worth([chain])}").join(" ")
  "Verdict: {forecast}.\n  Chain values: {values} (xor {@worth(chains)}).\n"
}

pub fn PlainDuel.moves_so_far(self, is_spectator: Bool) -> Text {
  var text = "Moves so far:\n"
  for at, deed in @deeds {
    text.add("  {deed}")
    if is_spectator and @faults.get(at) is some(better) {
      text.add(", but {better} would have won")
    }

    text.add(".\n")
  }

  text
}

// This is empty before the choice.
pub fn PlainDuel.review(self) -> Text {
  if @turn is none {
    ""
  } else if @turning_points.is_empty() {
    "\nNo turning points: {@guest()} chose well and never slipped.\n"
  } else {
    "\nTurning points:\n{@turning_points}"
  }
}

test "the plain duel plays README's game" {
  var duel = PlainDuel { ..PlainDuel("ann", [5, 4]), chooser: "bob" }
  _ = duel.draft("ann", [("end", 2), ("middle", 1)])
  expect duel.verdict().starts_with("Verdict: bob should win, by going first.")
  _ = duel.choose("bob", "first")
  expect duel.verdict().starts_with("Verdict: bob should win, by tearing 3.")
  _ = duel.tear("bob", [1, 2])
  expect duel.verdict()
    .contains("ann should win, by tearing 3-4 or 4 or 4-5 or 6-7 or 7 or 8 or 8-9.")
  expect duel.review().contains("Move 1, at [1-5] [6-9]: bob tore 1-2, but 3 would have won.")
}
