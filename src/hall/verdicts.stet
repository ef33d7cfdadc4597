// The only three functions that tell anyone who should win. main.stet lets nothing else ask for a
// verdict or for a game's turning points. Each returns nothing, can't fail, and until the game is
// over changes only what spectators are sent. So no other reply can depend on who should win.
part of hall

fn Hall.tell_verdict(edit self, edit tx: Tx, names: [Name], host: Name) fails nothing {
  proved require every who in names { role_in(@members, who) == :watching(host) }
  claim identical(self, Hall { ..old self, members: @members })
  claim every who: Name {
    if role_in(old @members, who) == :watching(host) {
      role_in(@members, who) == :watching(host)
    } else {
      identical(@members.get(who), (old @members).get(who))
    }
  }

  if @duels.at(host).verdict() is some(verdict) { @tell_all(edit tx, names, verdict) }
}

fn Hall.tell_judged_moves(edit self, edit tx: Tx, who: Name, host: Name) fails nothing {
  proved require role_in(@members, who) == :watching(host) and @is_at_a_drafted_game(who)
  claim @differs_only_for(old self, who) and @has_listed_moves(old self, who)

  duel = @duels.at(host)
  players = duel.both_players()
  @tell(edit tx, who, :judged_moves(players, history.of(duel.game), review.so_far(duel.game)))
}

fn Hall.announce_review(edit self, edit tx: Tx, host: Name) fails nothing {
  claim identical(@duels, old @duels)
  claim (old @duels).get(host) is some(duel) and (duel.game.is_over() or identical(self, old self))

  if @duels.at(host).review() is some(review) { @announce(edit tx, host, review) }
}
