// Why a command was refused. A refused command changes nothing.

pub type Refusal =
  | not_your_turn
  | no_treaty_yet
  | treaty_is_signed
  | no_starter_yet
  | starter_is_chosen
  | game_is_over
  | treaty_permits_nothing
  | no_such_doll(Int)
  | not_one_chain
  | not_permitted
