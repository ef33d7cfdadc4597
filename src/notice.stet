// All that a member can be told. These are facts, and words.stet puts them into words.
import ./board { Board, Tear }
import ./computer { Computer, Level }
import ./game { Action, Phase, Seat }
import ./history { History }
import ./name { Name }
import ./refusal { Refusal }
import ./review { Review }
import ./time_limits { Seconds }
import ./treaty { Treaty }
import ./verdict { Verdict }

pub data Players { drafter: Name, chooser: Name }

pub fn Players.at(self, seat: Seat) -> Name {
  if seat is :drafter { @drafter } else { @chooser }
}

pub fn Players.seat_of(self, who: Name) -> Seat {
  require who == @drafter or who == @chooser

  if who == @drafter { :drafter } else { :chooser }
}

// Who plays against a duel's host. A person who joins always chooses.
pub type Guest = person(Name) | computer(Computer)

// A duel as the lobby lists it. It has no guest until someone joins.
pub data Listed { host: Name, guest: Guest? }

// What anyone at a duel can see.
pub data Scene { players: Players, board: Board, treaty: Treaty, phase: Phase }

pub type Notice =
  | greeting
  | help
  | refused(Refusal)
  | duels(listed: Frozen<List<Listed>>, unlisted: Int)
  | waiting(host: Name, board: Board)
  | began(players: Players, turn: Seconds)
  | computer_level(Level)
  | called_off(host: Name)
  | played(players: Players, seat: Seat, action: Action)
  | time_is_short
  | scene(Scene)
  | watching(host: Name)
  | verdict(Players, Verdict)
  | review(Players, Review)
  | tears(List<Tear>)
  | moves(Players, History)
  | judged_moves(Players, History, Review)
  | in_lobby

// Judged moves count as a verdict, since they show who should win a game that isn't over.
pub fn Notice.is_verdict(self) -> Bool { self is :verdict(_, _) | :judged_moves(_, _, _) }
