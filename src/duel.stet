// A game, and the people at it.
import ./game { Game, Seat }
import ./name { Name }
import ./notice { Players }

// There's no chooser until someone joins.
pub data Duel { drafter: Name, chooser: Name? = none, game: Game }

pub fn Duel.players(self) -> Players? { Players { drafter: @drafter, chooser: try @chooser } }

pub fn Duel.seat_of(self, who: Name) -> Seat? {
  if who == @drafter { :drafter } else if @chooser == who { :chooser } else { none }
}

pub fn Duel.everyone(self) -> List<Name> {
  var names: List<Name> = [@drafter]
  if @chooser is some(chooser) { names.push(chooser) }
  names
}
