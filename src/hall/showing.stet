// Showing people the duels, when they ask and when one changes.
part of hall

// A player who has an opponent isn't told, since a host's name could carry a hint.
pub fn Hall.list_duels(edit self, edit tx: Tx, who: Name) fails Refusal {
  if @role_of(who) is :seated(host) and @duels.at(host).guest is not none {
    fail Refusal.already_seated
  }

  @tell(edit tx, who, @listing())
}

fn Hall.listing(self) -> Notice {
  claim result is :duels(_, _)

  :duels(@duels.listed(), @duels.unlisted())
}

pub fn Hall.look(edit self, edit tx: Tx, who: Name) fails Refusal {
  @tell(edit tx, who, @duel_attended_by(who).view())
  if @role_of(who) is :watching(host) { @tell_verdict(edit tx, [who], host) }
}

pub fn Hall.list_tears(edit self, edit tx: Tx, who: Name) fails Refusal {
  game = @duel_attended_by(who).game
  if game.phase is :drafting { fail Refusal.no_treaty_yet }
  @tell(edit tx, who, :tears(game.board.legal_tears(game.treaty)))
}

// A player's list faults no move, since that would tell them who should win.
pub fn Hall.list_moves(edit self, edit tx: Tx, who: Name) fails Refusal {
  claim succeeds == (old self).is_at_a_drafted_game(who)
  claim @differs_only_for(old self, who)
  claim if succeeds { @has_listed_moves(old self, who) }

  duel = @duel_attended_by(who)
  if duel.game.phase is :drafting { fail Refusal.no_treaty_yet }
  if @role_of(who) is :watching(host) { return @tell_judged_moves(edit tx, who, host) }
  @tell(edit tx, who, :moves(duel.both_players(), history.of(duel.game)))
}

fn Hall.duel_attended_by(self, who: Name) -> read Duel fails Refusal {
  match @role_of(who) {
    :in_lobby => fail Refusal.not_at_a_duel
    :seated(host) | :watching(host) => @duels.at(host)
  }
}

// Shows a duel to everyone at it, and closes it if its game is over.
fn Hall.show_change(edit self, edit tx: Tx, host: Name, now: MonotonicTime) {
  claim @keeps_other_duels(old self, host)
  claim (old @duels).get(host) is some(before)
    and if before.game.is_over() {
      @duels.get(host) is none and every who: Name {
        if before.seats(who) { role_in(@members, who) == :in_lobby }
      }
    } else {
      @duels.get(host) is some(duel) and identical(duel, before)
    }

  @announce(edit tx, host, @duels.at(host).view())
  @tell_verdict(edit tx, @duels.at(host).spectators, host)
  @announce_review(edit tx, host)
  if @duels.at(host).game.is_over() { @close(edit tx, host, now) }
}

// The rest of this file defines terms for claims, and never runs.

pub spec fn Hall.is_at_a_drafted_game(self, who: Name) -> Bool {
  role_in(@members, who) is some(:seated(host) | :watching(host))
    and @duels.get(host) is some(duel)
    and duel.game.phase is not :drafting
}

// Whether this member has been given just a list of their duel's moves, judged if they're watching.
pub spec fn Hall.has_listed_moves(self, earlier: Hall, who: Name) -> Bool {
  @only_new_notice(earlier, who) is some(notice)
    and @may_tell(who, notice)
    and if role_in(@members, who) is some(:watching(_)) {
      notice is :judged_moves(_, _, _)
    } else {
      notice is :moves(_, _)
    }
}
