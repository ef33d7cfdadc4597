// Sitting down at a duel, to play or to watch.
part of hall

// A player's move is what tells the spectators, so this bounds the time and memory that it takes.
const max_spectators = 1000

pub fn Hall.host(edit self, edit tx: Tx, who: Name, deal: Deal, now: MonotonicTime) fails Refusal {
  claim succeeds == (role_in(old @members, who) is not some(:seated(_)))
  claim if succeeds {
    @duels.get(who) is some(duel) and identical(duel.game, Game(deal))
  }

  if @role_of(who) is :seated(_) { fail Refusal.already_seated }
  @get_up(edit tx, who, now)
  @members.at_to_edit(who).move_to(:seated(who))
  @duels.add(Duel { host: who, game: Game(deal) })
  @show_change(edit tx, who, now)
}

pub fn Hall.solo(
  edit self,
  edit tx: Tx,
  who: Name,
  opponent: Computer,
  deal: Deal,
  now: MonotonicTime,
) fails Refusal {
  claim succeeds == (role_in(old @members, who) is not some(:seated(_)))
  claim if succeeds {
    @duels.get(who) is some(duel)
      and duel.guest == :computer(opponent)
      and identical(duel.game.opening, Game(deal).opening)
      and duel.game.phase == (if opponent.seat is :drafter { :choosing } else { :drafting })
      and duel.turn == Turn { began: now }
  }

  if @role_of(who) is :seated(_) { fail Refusal.already_seated }
  @get_up(edit tx, who, now)
  @members.at_to_edit(who).move_to(:seated(who))
  duel = Duel { host: who, guest: :computer(opponent), game: Game(deal), turn: Turn { began: now } }
  players = duel.players() else panic("both seats are taken")
  @duels.add(duel)
  @announce(edit tx, who, :began(players, @limits.turn))
  @announce(edit tx, who, :computer_level(opponent.level))
  @show_change(edit tx, who, now)
  @let_computer_play(edit tx, who, now)
}

pub fn Hall.join(edit self, edit tx: Tx, who: Name, host: Name, now: MonotonicTime) fails Refusal {
  claim if succeeds {
    (old @duels).get(host)?.turn is none and @starts_turn(old self, host, now)
  }

  if @role_of(who) is :seated(_) { fail Refusal.already_seated }
  if @duels.at(@duel_played_by(host)).guest is not none { fail Refusal.seats_taken }
  @get_up(edit tx, who, now)
  @members.at_to_edit(who).move_to(:seated(host))
  @duels.seat_guest(host, who, now)
  @announce(edit tx, host, :began(Players { drafter: host, chooser: who }, @limits.turn))
  @show_change(edit tx, host, now)
}

// The players aren't told, since a spectator's name could carry a hint.
pub fn Hall.watch(edit self, edit tx: Tx, who: Name, player: Name, now: MonotonicTime)
    fails Refusal {
  if @role_of(who) is :seated(_) { fail Refusal.already_seated }
  host = @duel_played_by(player)
  @get_up(edit tx, who, now)
  if @duels.at(host).spectators.size >= max_spectators { fail Refusal.gallery_is_full }
  @members.at_to_edit(who).move_to(:watching(host))
  @duels.spectators_to_edit(host).push(who)
  @tell(edit tx, who, :watching(host))
  @look(edit tx, who)
}

// Returns the duel's host.
fn Hall.duel_played_by(self, player: Name) -> Name fails Refusal {
  some(:seated(host)) = @members.get(player)?.role else fail Refusal.no_such_duel
  host
}
