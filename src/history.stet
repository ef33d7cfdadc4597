// What has been done in a game so far. Everyone who was at the duel has seen all of this.
import ./board { Tear }
import ./game { Game, Seat }
import ./treaty { Treaty }

pub data History { treaty: Treaty, starter: Seat?, tears: List<(Seat, Tear)> }

pub fn of(game: Game) -> History {
  claim result.lists(game)

  History {
    treaty: game.treaty,
    starter: game.starter,
    tears: game.moves.map(move => (move.seat, move.tear)),
  }
}

// Whether this has just the game's draft, its choice and each of its tears, in the order of play.
pub spec fn History.lists(self, game: Game) -> Bool {
  identical(@treaty, game.treaty)
    and @starter == game.starter
    and @tears.size == game.moves.size
    and every at, move in game.moves { @tears[at] == (move.seat, move.tear) }
}
