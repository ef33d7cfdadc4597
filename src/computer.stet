// How the computer plays.
import ./board { Board, Tear }
import ./game { Seat, can_tear, is_stuck }
import ./grundy { Values }
import ./treaty { Treaty }

pub type Level = easy | normal | hard

// Whether it plays to win from this position. Dolls that can't be torn count too.
fn Level.plays_to_win(self, board: Board) -> Bool {
  match self {
    :easy => false
    :normal => board.chains.sum(chain => Int(chain.size())) <= 10
    :hard => true
  }
}

// Picks at random among the preferred choices, or among them all if there's none.
fn pick<T: Copy>(preferred: [T], all: [T]) -> T {
  choices = if preferred.is_empty() { all } else { preferred }
  choices[Random.below(choices.size)]
}

// Returns the seat that's to start. The computer is the chooser.
fn choose(level: Level, board: Board, treaty: Treaty) -> Seat {
  goes_first = if level.plays_to_win(board) {
    Values(treaty).is_winning(board)
  } else {
    Random.below(2) == 0
  }

  if goes_first { :chooser } else { :drafter }
}

fn tear(level: Level, board: Board, treaty: Treaty) -> Tear {
  proved require can_tear(board, treaty)

  legal = board.legal_tears(treaty)
  preferred = if level.plays_to_win(board) {
    Values(treaty).winning_tears(board)
  } else {
    legal.filter(each => is_stuck(board.after(each), treaty))
  }

  pick(preferred, legal)
}
