// How the computer plays.
import ./board { Board, Tear }
import ./game { Action, Game, Seat, can_tear, has_last_tear, is_stuck }
import ./grundy { Values }
import ./review
import ./treaty { Clause, Place, Treaty }

pub type Level = easy | normal | hard

// The computer, as one duel's opponent.
pub data Computer { seat: Seat, level: Level }

// Returns its draft, choice or tear, or none if it isn't its turn.
pub fn Computer.action(self, game: Game) -> Action? {
  claim (result is not none) == (game.awaited() == @seat)
  claim if result is some(action) { game.allows(@seat, action) }
  claim if result is some(action) and @level.plays_to_win(game.board) {
    review.is_sound(game, action)
  }

  if game.awaited() != @seat { return none }
  match game.phase {
    :drafting => :draft(draft(game.board))
    :choosing => :choose(choose(@level, game.board, game.treaty))
    :tearing(_) => :tear(tear(@level, game.board, game.treaty))
    :won(_) | :forfeited(_) | :timed_out(_) => none
  }
}

// Whether it plays to win from this position. Dolls that can't be torn count too.
fn Level.plays_to_win(self, board: Board) -> Bool {
  match self {
    :easy => false
    :normal => board.chains.sum(chain => Int(chain.size())) <= 10
    :hard => true
  }
}

// Picks at random among the preferred choices, or among them all if there's none.
fn pick<T: Copy + Equal>(preferred: [T], all: [T]) -> T {
  claim if preferred.is_empty() { all.has(result) } else { preferred.has(result) }

  choices = if preferred.is_empty() { all } else { preferred }
  choices[Random.below(choices.size)]
}

// Every treaty of two to four terms, from `end` and `middle` with sizes 1 to 4.
fn short_treaties() -> List<Treaty> {
  var subsets: List<List<Clause>> = [[]]
  for place in [Place.end, :middle] {
    for size in 1..=4 {
      subsets += subsets.map(terms => terms + [Clause { place, size }])
    }
  }

  subsets.filter(terms => 2 <= terms.size <= 4).map(terms => Treaty(terms))
}

// Their chain values are worked out at build time, since a draft looks at them all.
const drafts: List<Values> = short_treaties().map(treaty => Values(treaty))

// Most treaties favor whoever starts, so a coin says whether this one is to.
fn draft(board: Board) -> Treaty {
  claim can_tear(board, result)

  favors_starter = Random.below(2) == 0
  playable = drafts.filter(values => not is_stuck(board, values.treaty))
  pick(playable.filter(values => values.is_winning(board) == favors_starter), playable).treaty
}

// Returns the seat that's to start. The computer is the chooser.
fn choose(level: Level, board: Board, treaty: Treaty) -> Seat {
  goes_first = if level.plays_to_win(board) {
    Values(treaty).is_winning(board)
  } else {
    Random.below(2) == 0
  }

  if goes_first { :chooser } else { :drafter }
}

fn tear(level: Level, board: Board, treaty: Treaty) -> Tear {
  proved require can_tear(board, treaty)
  claim board.is_legal(treaty, result)
  claim if level.plays_to_win(board) and Values(treaty).is_winning(board) {
    not Values(treaty).is_winning(board.after(result))
  }

  // When it isn't playing to win, it still never passes up a last tear.
  claim if not level.plays_to_win(board) and has_last_tear(board, treaty) {
    not can_tear(board.after(result), treaty)
  }

  proof grundy.winning_means_leaving_a_loss(Values(treaty), board)
  legal = board.legal_tears(treaty)
  preferred = if level.plays_to_win(board) {
    Values(treaty).winning_tears(board)
  } else {
    legal.filter(each => is_stuck(board.after(each), treaty))
  }

  pick(preferred, legal)
}
