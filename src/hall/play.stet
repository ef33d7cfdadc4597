// Making a draft, a choice or a tear, and having the computer answer it.
part of hall

pub fn Hall.play(edit self, edit tx: Tx, who: Name, action: Action, now: MonotonicTime)
    fails Refusal {
  claim @keeps_games_of_others(old self, who)
  claim succeeds == (old self).allows(who, action)
  claim if succeeds { @results_from(old self, who, action) }
  claim if succeeds {
    role_in(old @members, who) is some(:seated(host)) and @starts_turn(old self, host, now)
  }

  :seated(host) = @role_of(who) else fail Refusal.not_seated
  players = @duels.at(host).players() else fail Refusal.no_opponent_yet
  @make_move(edit tx, host, players.seat_of(who), action, now)
  @let_computer_play(edit tx, host, now)
}

// The computer moves in the same change that gives it the turn, so nobody ever finds a duel waiting
// for it. If it chooses to go first, it has two turns in a row.
fn Hall.let_computer_play(edit self, edit tx: Tx, host: Name, now: MonotonicTime) {
  claim not @awaits_computer(host) and Hall.make_move never failed

  // Only a move that's made is told, so the computer can't hint.
  claim never uses Hall.tell_all except [Hall.make_move]
  claim before Computer.action(self: player) { (old @duels).get(host)?.guest == :computer(player) }

  claim @keeps_other_duels(old self, host) and @follows(old self) and @limits == old @limits
  claim if (old self).awaits_computer(host) {
    (old @duels).get(host) is some(before) and @has_let_computer_play(before, now)
  } else {
    identical(self, old self)
  }

  loop {
    invariant @keeps_other_duels(old self, host) and @limits == old @limits and @follows(old self)
    invariant identical(self, old self)
      or (old self).awaits_computer(host)
        and (old @duels).get(host) is some(before)
        and @has_let_computer_play(before, now)
    invariant if @awaits_computer(host)
        and (old @duels).get(host) is some(before)
        and @duels.get(host) is some(duel) {
      identical(duel.game.board, before.game.board)
        and identical(duel.game.moves, before.game.moves)
        and identical(duel.game.treaty, before.game.treaty)
    }

    duel = @duels.get(host) else return
    some(:computer(opponent)) = duel.guest else return
    action = opponent.action(duel.game) else return
    @make_move(edit tx, host, opponent.seat, action, now) catch _ {
      panic("the computer keeps the rules")
    }

    prove (old @duels).get(host) is some(before) and before.seat_of(before.host) != opponent.seat
    prove if (old @duels).get(host) is some(before) and @duels.get(host) is some(after) {
      after.game.has_no_tear_by(opponent.seat.other(), before.game.moves.size)
    }
  }
}

// A person's move and the computer's are checked and shown alike.
fn Hall.make_move(
  edit self,
  edit tx: Tx,
  host: Name,
  seat: Seat,
  action: Action,
  now: MonotonicTime,
) fails Refusal {
  proved require @duels.get(host) is some(duel)
    and duel.guest is not none
    and (not duel.has_hard_computer_at(seat) or review.is_sound(duel.game, action))
  claim @keeps_other_duels(old self, host) and @follows(old self) and @limits == old @limits
  claim (old @duels).get(host) is some(before) and succeeds == before.game.allows(seat, action)
  claim if succeeds {
    @is_one_move_on(old self, host, seat, action) and @starts_turn(old self, host, now)
  } else {
    @keeps_game(old self, host) and @keeps_clock(old self, host)
  }

  players = @duels.at(host).both_players()
  @duels.game_to_edit(host).play(seat, action)
  @duels.start_turn(host, now)
  @announce(edit tx, host, :played(players, seat, action))
  @show_change(edit tx, host, now)
}

// The rest of this file defines terms for claims, and never runs.

// Whether this member sits opposite someone, and the game allows their seat to do this.
pub spec fn Hall.allows(self, who: Name, action: Action) -> Bool {
  role_in(@members, who) is some(:seated(host))
    and @duels.get(host) is some(duel)
    and duel.guest is not none
    and duel.game.allows(duel.seat_of(who), action)
}

// Whether this member's game is what their action, and any answer from the computer, made of it.
pub spec fn Hall.results_from(self, earlier: Hall, who: Name, action: Action) -> Bool {
  role_in(earlier.members, who) is some(:seated(host))
    and earlier.duels.get(host) is some(before)
    and (@is_one_move_on(earlier, host, before.seat_of(who), action)
      or before.guest is some(:computer(_))
        and if @duels.get(host) is some(duel) {
          duel.game.answers(before.game, before.seat_of(who), action) and not duel.game.is_over()
        } else {
          before.game.offers_last_tear(action)
        })
}

// Whether this host's game is what one action made of it. Only the last tear closes a duel.
spec fn Hall.is_one_move_on(self, earlier: Hall, host: Name, seat: Seat, action: Action) -> Bool {
  earlier.duels.get(host) is some(before)
    and if @duels.get(host) is some(duel) {
      duel.game.results_from(before.game, seat, action) and not duel.game.is_over()
    } else {
      action is :tear(tear)
        and before.game.board.covers(tear)
        and not can_tear(before.game.board.after(tear), before.game.treaty)
    }
}

spec fn Hall.awaits_computer(self, host: Name) -> Bool {
  @duels.get(host) is some(duel) and duel.awaits_computer()
}

// Whether this duel has moved on by the computer's doing alone, and the next turn is a whole one.
spec fn Hall.has_let_computer_play(self, before: Duel, now: MonotonicTime) -> Bool {
  if @duels.get(before.host) is some(duel) {
    duel.game.follows(before.game)
      and duel.game.has_no_tear_by(before.seat_of(before.host), before.game.moves.size)
      and (before.game.phase is not :drafting or duel.game.phase is :choosing)
      and not duel.game.is_over()
      and duel.turn == Turn { began: now }
  } else {
    has_last_tear(before.game.board, before.game.treaty)
  }
}
