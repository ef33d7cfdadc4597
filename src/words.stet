// All that the server says: the lines that begin and end a connection, and notices put into words.
import ./board { Board, Tear, max_chains }
import ./game { Action, Seat }
import ./history { History }
import ./name { Name }
import ./notice { Listed, Notice, Players, Scene }
import ./picture
import ./refusal { Refusal }
import ./review { Review, Slip }
import ./time_limits { warning_seconds }
import ./treaty { Place, Treaty, max_chain_size }
import ./verdict { Verdict }

// These ask for a name.
pub const welcome = "Welcome to Paper Doll Treaty. What's your name?\n"
pub const name_is_taken = "Sorry: that name is taken. What's your name?\n"

// Each of these is the last line of a connection.
pub const not_a_name = "Sorry: a name is 1 to {name.max_size} letters, digits, - or _. Goodbye.\n"
pub const name_came_late = "Sorry: that took too long. Goodbye.\n"
pub const first_line_too_long = "Sorry: that line is too long. Goodbye.\n"
pub const server_is_full = "Sorry: the server is full. Goodbye.\n"
pub const idle_too_long = "Sorry: you've been idle too long. Goodbye.\n"
pub const shutting_down = "The server is shutting down. Goodbye.\n"
pub const goodbye = "Goodbye.\n"

const help = """
  One player drafts a treaty, which says how chains of paper dolls may be torn.
  The other chooses who starts. Whoever makes the last tear wins.
  The draft, the choice and each tear are on a clock. Run out of time, and you forfeit.

    duels             list the duels
    host              start a duel on chains that are dealt for you, and draft
    host 5 7 9        the same, on chains of these sizes
    solo              play the computer, which drafts, and choose who starts
    solo draft hard 5 7 9
                      the same, with any of these, in this order: draft, to draft
                      yourself; easy, normal or hard; the sizes of the chains
    join NAME         sit down against NAME, and choose who starts
    watch NAME        watch NAME's duel, and see who should win
    draft end 2 middle 1 3
                      permit 2 dolls from an end, or 1 or 3 from the middle
    first, second     choose when you tear
    tear 4, tear 4-6  tear out these dolls
    tears             list the legal tears
    moves             list the moves so far
    look              show the duel again
    leave             go back to the lobby, which forfeits your game
    quit              disconnect
  """

const how_to_draft = """
  Your draft. Name each place, and then how many dolls may be torn from there:
    end      from either end of a chain, even if that's all that's left of it
    middle   from inside a chain, which leaves two
    whole    a whole chain of just that size
  For example: draft end 2 middle 1 3
  """

// Returns whole lines, worded for the member who will read them.
pub fn of(notice: Notice, reader: Name) -> Text {
  match notice {
    :greeting => "Hello, {reader}. Type help for the rules and the commands.\n"
    :help => "{help}\n"
    :refused(refusal) => "Sorry: {reason(refusal)}\n"
    :duels(listed, unlisted) => duels(listed.value, unlisted)
    :waiting(host, board) => "\n{picture.draw(board)}\nWaiting for someone to type: join {host}\n"
    :began(players, turn) => "{players.chooser} sits down against {players.drafter}.\n"
      + "Each turn has {turn} {if turn == 1 { "second" } else { "seconds" }}.\n"
    :computer_level(level) => "The computer's level is {level.name}.\n"
    :called_off(host) => "{host} calls off the duel.\n"
    :played(players, seat, action) => "{players.at(seat)} {deed(players, action)}.\n"
    :time_is_short => "You have {warning_seconds} seconds left.\n"
    :scene(scene) => "{sight(scene)}{prompt(scene, reader)}\n"
    :watching(host) => "You're watching {host}'s duel.\n"
    :verdict(players, verdict) => "Verdict: {forecast(players, verdict)}\n  {workings(verdict)}\n"
    :review(players, review) => turning_points(players, review)
    :tears(tears) => "Legal tears: {tear_list(tears)}\n"
    :moves(players, history) => moves_so_far(players, history, none, [])
    :judged_moves(players, history, review) =>
      moves_so_far(players, history, review.better_starter, review.slips)
    :in_lobby => "You're back in the lobby.\n"
  }
}

fn reason(refusal: Refusal) -> Text {
  match refusal {
    :not_a_command => "that isn't a command. Type help for the list."
    :line_too_long => "that line is too long."
    :bad_deal => "name 1 to {max_chains} chains of 1 to {max_chain_size} dolls, as in: host 5 7 9"
    :bad_solo =>
      "follow solo with any of draft, a level (easy, normal or hard) and 1 to {max_chains} "
        + "chains of 1 to {max_chain_size} dolls, in that order, as in: solo draft hard 5 7 9"
    :bad_treaty =>
      "follow end, middle or whole with sizes up to {max_chain_size}, as in: draft end 1 2"
    :bad_tear => "name dolls that are side by side, as in: tear 4, or tear 4-6"
    :no_such_duel => "nobody of that name is playing. Type duels for the list."
    :seats_taken => "both seats are taken."
    :gallery_is_full => "that duel has no room for another spectator."
    :already_seated => "you're seated at a duel. Finish it, or leave."
    :not_at_a_duel => "you aren't at a duel."
    :not_seated => "you aren't playing."
    :no_opponent_yet => "wait for an opponent first."
    :not_your_turn => "it isn't your turn."
    :no_treaty_yet => "the treaty hasn't been drafted yet."
    :treaty_is_signed => "the treaty has already been drafted."
    :no_starter_yet => "who starts hasn't been chosen yet."
    :starter_is_chosen => "who starts has already been chosen."
    :game_is_over => "the game is over."
    :treaty_permits_nothing => "that treaty permits no tear of these chains."
    :no_such_doll(doll) => "there's no doll {doll}."
    :not_one_chain => "those dolls aren't in one chain."
    :not_permitted => "the treaty doesn't permit that tear. Type tears for the list."
  }
}

fn duels(listed: [Listed], unlisted: Int) -> Text {
  if listed.is_empty() {
    return "There are no duels. Type host to start one, or solo to play the computer.\n"
  }

  var text = "Duels:\n"
  for duel in listed {
    match duel.guest {
      none => text.add("  {duel.host} is waiting for an opponent: join {duel.host}\n")
      some(:person(guest)) => text.add("  {duel.host} is playing {guest}: watch {duel.host}\n")
      some(:computer(opponent)) => text.add(
        "  {duel.host} is playing {name.computer} ({opponent.level.name}): watch {duel.host}\n"
      )
    }
  }

  if unlisted > 0 { text.add("  and {unlisted} more\n") }
  text
}

fn span(first: Int, last: Int) -> Text {
  if first == last { "{first}" } else { "{first}-{last}" }
}

fn dolls(tear: Tear) -> Text { span(tear.first, tear.last) }

fn tear_list(tears: [Tear]) -> Text { tears.map(tear => dolls(tear)).join(", ") }

table phrase(place: Place) -> Str {
  :end    => "from an end"
  :middle => "from the middle"
  :whole  => "as a whole chain"
}

fn terms(treaty: Treaty) -> Text {
  var parts = List<Text>()
  for place in Place.all {
    sizes = treaty.clauses.filter(clause => clause.place == place).map(clause => "{clause.size}")
    if not sizes.is_empty() { parts.push("{sizes.join(" or ")} {phrase(place)}") }
  }

  parts.join("; ")
}

fn deed(players: Players, action: Action) -> Text {
  match action {
    :draft(_) => "drafts the treaty"
    // A choice names the seat that starts, and it's the chooser who makes it.
    :choose(:chooser) => "chooses to go first"
    :choose(:drafter) => "chooses to let {players.drafter} go first"
    :tear(tear) => "tears {dolls(tear)}"
  }
}

// The dolls and the treaty, for as long as they matter.
fn sight(scene: Scene) -> Text {
  match scene.phase {
    :drafting => "\n{picture.draw(scene.board)}\n"
    :choosing | :tearing(_) =>
      "\n{picture.draw(scene.board)}\nTreaty: tear {terms(scene.treaty)}.\n"
    :won(_) | :forfeited(_) | :timed_out(_) => ""
  }
}

// What the duel is waiting for, or how it ended.
fn prompt(scene: Scene, reader: Name) -> Text {
  Players { drafter, chooser } = scene.players
  match scene.phase {
    :drafting if reader == drafter => how_to_draft
    :drafting => "{drafter} is drafting the treaty."
    :choosing if reader == chooser => "Your choice. Will you tear first or second?"
    :choosing => "{chooser} is choosing who starts."
    :tearing(turn) if reader == scene.players.at(turn) => "Your tear."
    :tearing(turn) => "It's {scene.players.at(turn)}'s tear."
    :won(winner) => "No tear is left, so {scene.players.at(winner)} wins!"
    :forfeited(leaver) =>
      "{scene.players.at(leaver)} leaves, so {scene.players.at(leaver.other())} wins by forfeit."
    :timed_out(loser) => "{scene.players.at(loser)} runs out of time, so {scene.players.at(loser.other())} wins by forfeit."
  }
}

fn forecast(players: Players, verdict: Verdict) -> Text {
  turn = verdict.turn else {
    best_starter: Seat = if verdict.is_winning { :chooser } else { :drafter }
    return "{players.chooser} should win, by going {order(best_starter)}."
  }

  if verdict.is_winning {
    "{players.at(turn)} should win, by tearing {verdict.winning_tears.map(tear => dolls(tear)).join(" or ")}."
  } else {
    "{players.at(turn.other())} should win, whatever {players.at(turn)} tears."
  }
}

fn workings(verdict: Verdict) -> Text {
  "Chain values: {verdict.chain_values.map(value => "{value}").join(" ")} (xor {verdict.total})."
}

fn chain_list(board: Board) -> Text {
  board.chains.map(chain => "[{span(chain.first, chain.last)}]").join(" ")
}

// When the chooser tears, if this seat starts.
table order(starter: Seat) -> Str {
  :chooser => "first"
  :drafter => "second"
}

// In this and the next, `better` is what would have kept a win that the move gave away.
fn choice_line(players: Players, starter: Seat, better: Seat?) -> Text {
  ending = if better is some(seat) { ", but going {order(seat)} would have won." } else { "." }
  "  The choice: {players.chooser} went {order(starter)}{ending}\n"
}

fn tear_ending(better: Tear?) -> Text {
  if better is some(tear) { ", but {dolls(tear)} would have won.\n" } else { ".\n" }
}

fn moves_so_far(players: Players, history: History, better_starter: Seat?, slips: [Slip]) -> Text {
  var text = "Moves so far:\n  The draft: {players.drafter} permitted {terms(history.treaty)}.\n"
  if history.starter is some(starter) { text.add(choice_line(players, starter, better_starter)) }

  for at, (seat, tear) in history.tears {
    better = slips.first_where(slip => slip.at == at)?.better
    text.add("  Move {at + 1}: {players.at(seat)} tore {dolls(tear)}{tear_ending(better)}")
  }

  text
}

fn turning_points(players: Players, review: Review) -> Text {
  var points = List<Text>()
  if review.starter is some(starter) and review.better_starter is some(better) {
    points.push(choice_line(players, starter, better))
  }

  for slip in review.slips {
    points.push(
      "  Move {slip.at + 1}, at {chain_list(slip.move.before)}: {players.at(slip.move.seat)} tore "
        + "{dolls(slip.move.tear)}{tear_ending(slip.better)}"
    )
  }

  if points.is_empty() {
    return "\nNo turning points: {players.chooser} chose well and never slipped.\n"
  }

  "\nTurning points:\n{points.join("")}"
}
