// All that a member can be told. These are facts, and words.stet puts them into words.
import ./board { Board }
import ./game { Seat }
import ./name { Name }
import ./refusal { Refusal }

pub data Players { drafter: Name, chooser: Name }

pub fn Players.at(self, seat: Seat) -> Name {
  if seat is :drafter { @drafter } else { @chooser }
}

// A duel as the lobby lists it. It has no chooser until someone joins.
pub data Listed { drafter: Name, chooser: Name? }

pub type Notice =
  | greeting
  | help
  | refused(Refusal)
  | duels(listed: List<Listed>, unlisted: Int)
  | waiting(host: Name, board: Board)
  | began(Players)
  | called_off(host: Name)
  | forfeited(leaver: Name, winner: Name)
  | in_lobby
