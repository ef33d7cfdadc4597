// Who should win a game that's under way. This is for spectators only.
import ./board { Tear }
import ./game { Game, Seat }
import ./grundy { Values }

pub data Verdict {
  turn: Seat?,  // There's none until the starter is chosen.
  chain_values: List<u8>,
  total: u8,
  is_winning: Bool,  // for whoever tears next
  winning_tears: List<Tear>,
}

// There's no verdict before the treaty, or after the end.
pub fn of(game: Game) -> Verdict? {
  claim (result is not none) == (game.phase is :choosing | :tearing(_))
  claim if result is some(verdict) {
    verdict.is_winning == Values(game.treaty).is_winning(game.board)
      and verdict.winning_tears == Values(game.treaty).winning_tears(game.board)
      and if game.phase is :tearing(turn) { verdict.turn == turn } else { verdict.turn is none }
  }

  // Each chain has its own value, in the order of the picture.
  claim if result is some(verdict) {
    verdict.total == Values(game.treaty).of_board(game.board)
      and verdict.chain_values.size == game.board.chains.size
      and every at, chain in game.board.chains {
        verdict.chain_values[at] == Values(game.treaty).of_chain(chain)
      }
  }

  turn: Seat? = match game.phase {
    :choosing => none
    :tearing(seat) => seat
    :drafting | :won(_) | :forfeited(_) | :timed_out(_) => return none
  }

  values = Values(game.treaty)
  Verdict {
    turn,
    chain_values: game.board.chains.map(chain => values.of_chain(chain)),
    total: values.of_board(game.board),
    is_winning: values.is_winning(game.board),
    winning_tears: values.winning_tears(game.board),
  }
}
