// Why a command was refused. A refused command changes nothing.

pub type Refusal =
  | not_a_command
  | line_too_long
  | bad_deal
  | bad_solo
  | bad_treaty
  | bad_tear
  | no_such_duel
  | seats_taken
  | gallery_is_full
  | already_seated
  | not_at_a_duel
  | not_seated
  | no_opponent_yet
  | not_your_turn
  | no_treaty_yet
  | treaty_is_signed
  | no_starter_yet
  | starter_is_chosen
  | game_is_over
  | treaty_permits_nothing
  | no_such_doll(Int)
  | not_one_chain
  | not_permitted
