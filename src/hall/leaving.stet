// Going back to the lobby, alone or because a duel has ended.
part of hall

pub fn Hall.leave(edit self, edit tx: Tx, who: Name, now: MonotonicTime) fails Refusal {
  claim @keeps_games_of_others(old self, who)
  claim if role_in(old @members, who) is some(:seated(host)) { @duels.get(host) is none }

  role = @role_of(who)
  if role is :in_lobby { fail Refusal.not_at_a_duel }
  @get_up(edit tx, who, now)
  if role is :watching(_) { @tell(edit tx, who, :in_lobby) }
}

// Takes a member back to the lobby. Only a player's going disturbs anyone else.
pub fn Hall.get_up(edit self, edit tx: Tx, who: Name, now: MonotonicTime) {
  claim role_in(@members, who) == :in_lobby
  claim every host: Name {
    if role_in(old @members, who) != :seated(host) and (old @duels).get(host) is some(before) {
      @duels.get(host) is some(duel)
        and duel.guest == before.guest
        and identical(duel.game, before.game)
    } else {
      @duels.get(host) is none
    }
  }

  match @role_of(who) {
    :in_lobby => {}
    :seated(host) => @abandon(edit tx, who, host, now)
    :watching(host) => {
      @duels.spectators_to_edit(host).retain(spectator => spectator != who)
      @members.at_to_edit(who).move_to(:in_lobby)
    }
  }
}

// A player who leaves forfeits, if there's anyone to forfeit to.
fn Hall.abandon(edit self, edit tx: Tx, who: Name, host: Name, now: MonotonicTime) {
  claim @duels.get(host) is none and @keeps_other_duels(old self, host)
  claim if role_in(old @members, who) == :seated(host) { role_in(@members, who) == :in_lobby }

  if @duels.at(host).players() is some(players) {
    @duels.game_to_edit(host).forfeit(players.seat_of(who))
    @show_change(edit tx, host, now)
  } else {
    @announce(edit tx, host, :called_off(host))
    @close(edit tx, host, now)
  }
}

// Sends everyone at a duel back to the lobby.
fn Hall.close(edit self, edit tx: Tx, host: Name, now: MonotonicTime) {
  claim @duels.get(host) is none and @keeps_other_duels(old self, host)
  claim every who: Name {
    if role_in(old @members, who) == :seated(host) { role_in(@members, who) == :in_lobby }
  }

  names = @duels.at(host).everyone()
  @duels.remove(host)
  for at, who in names {
    invariant every other: Name {
      role_in(@members, other)
        == if names[..at].has(other) { some(:in_lobby) } else { role_in(old @members, other) }
    }

    edit member = @members.at_to_edit(who)
    member.move_to(:in_lobby)
    member.quiet_since = now
  }

  @tell_all(edit tx, names, :in_lobby)
}
