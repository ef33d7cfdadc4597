// A game's turning points: the places where a player could have forced a win, and gave it
// away. The chooser can always force one, so a game played out with no turning point is theirs.
import ./board { Tear }
import ./game { Action, Game, Move, Seat }
import ./grundy { Values }

// `at` is the move's index in the game, and `better` is a tear that would have kept the win.
pub data Slip { at: Size, move: Move, better: Tear }

pub type Review {
  pub readonly starter: Seat?,         // the one that was chosen
  pub readonly better_starter: Seat?,  // This is none if the chooser chose well.
  pub readonly slips: List<Slip>,
}

spec fn gave_away_win(values: Values, move: Move) -> Bool {
  values.is_winning(move.before)
    and move.before.covers(move.tear)
    and values.is_winning(move.before.after(move.tear))
}

spec fn keeps_win(values: Values, move: Move, tear: Tear) -> Bool {
  move.before.is_legal(values.treaty, tear) and not values.is_winning(move.before.after(tear))
}

pub spec fn Review.faults(self, seat: Seat) -> Bool {
  seat is :chooser and @better_starter is not none or any slip in @slips { slip.move.seat == seat }
}

// Whether this seat has given away no win so far, by its choice or by a tear.
pub spec fn is_faultless(game: Game, seat: Seat) -> Bool {
  values = Values(game.treaty)
  (seat is :drafter
      or game.starter is none
      or (game.starter == :chooser) == values.is_winning(game.opening))
    and every move in game.moves { move.seat != seat or not gave_away_win(values, move) }
}

// Whether this action, as the game's next, gives away no win.
pub spec fn is_sound(game: Game, action: Action) -> Bool {
  values = Values(game.treaty)
  match action {
    :draft(_) => true
    :choose(starter) => (starter is :chooser) == values.is_winning(game.board)
    :tear(tear) => not values.is_winning(game.board)
      or game.board.covers(tear) and not values.is_winning(game.board.after(tear))
  }
}

fn find_slips(values: Values, moves: [Move]) -> List<Slip> {
  proved require every move in moves { move.before.is_legal(values.treaty, move.tear) }
  claim every slip in result {
    moves.get(slip.at) == slip.move
      and gave_away_win(values, slip.move)
      and keeps_win(values, slip.move, slip.better)
  }

  claim every at, move in moves {
    if gave_away_win(values, move) { result.any(slip => slip.at == at) }
  }

  // Each is told once, in the order of play.
  claim every i in 1..result.size { result[i - 1].at < result[i].at }

  var slips = List<Slip>()
  for at, move in moves {
    if better_tear(values, move) is some(better) { slips.push(Slip { at, move, better }) }
  }

  slips
}

fn better_tear(values: Values, move: Move) -> Tear? {
  proved require move.before.is_legal(values.treaty, move.tear)
  claim (result is not none) == gave_away_win(values, move)
  claim if result is some(tear) { keeps_win(values, move, tear) }

  if not values.is_winning(move.before.after(move.tear)) { return none }
  values.first_winning_tear(move.before)
}

// The turning points of what has been played. Until the game is over, they're for spectators only.
pub fn so_far(game: Game) -> Review {
  claim result.starter == game.starter
  claim identical(result.slips, find_slips(Values(game.treaty), game.moves))
  claim (result.better_starter is none)
    == (game.starter is none
      or (game.starter == :chooser) == Values(game.treaty).is_winning(game.opening))

  // The starter that it suggests isn't the one that was chosen, and would have won for the chooser.
  claim if result.better_starter is some(better) {
    game.starter != better and (better is :chooser) == Values(game.treaty).is_winning(game.opening)
  }

  claim every seat: Seat { result.faults(seat) != is_faultless(game, seat) }

  values = Values(game.treaty)
  best: Seat = if values.is_winning(game.opening) { :chooser } else { :drafter }
  Review {
    starter: game.starter,
    better_starter: if game.starter is none or game.starter == best { none } else { best },
    slips: find_slips(values, game.moves),
  }
}

// There's no review until the game is over, or if it ended before the starter was chosen.
pub fn of(game: Game) -> Review? {
  claim (result is not none) == (game.is_over() and game.starter is not none)
  claim if result is some(review) { identical(review, so_far(game)) }

  if game.is_over() and game.starter is not none { so_far(game) } else { none }
}
