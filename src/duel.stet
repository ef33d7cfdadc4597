// A game, and the people at it.
import ./game { Game }
import ./name { Name }
import ./notice { Notice, Players, Scene }
import ./review
import ./verdict

// There's no chooser until someone joins.
pub data Duel { drafter: Name, chooser: Name? = none, spectators: List<Name> = [], game: Game }

pub fn Duel.players(self) -> Players? { Players { drafter: @drafter, chooser: try @chooser } }

pub spec fn Duel.seats(self, who: Name) -> Bool { @drafter == who or @chooser == who }

pub fn Duel.everyone(self) -> List<Name> {
  var names: List<Name> = [@drafter]
  if @chooser is some(chooser) { names.push(chooser) }
  names + @spectators
}

// The duel as it stands.
pub fn Duel.view(self) -> Notice {
  players = @players() else return :waiting(@drafter, @game.board)
  :scene(Scene { players, board: @game.board, treaty: @game.treaty, phase: @game.phase })
}

pub fn Duel.verdict(self) -> Notice? { :verdict(try @players(), try verdict.of(@game)) }

pub fn Duel.review(self) -> Notice? { :review(try @players(), try review.of(@game)) }
