// The state that all connections share: who is here, and their duels. Each change runs on a draft,
// so one that's refused leaves nothing behind.
//
// This file has the state, and what's claimed of every change to it. Each subject has a part.
part hall/names      // enter, exit
part hall/seating    // host, solo, join, watch
part hall/play       // the players' moves, and the computer's
part hall/leaving    // leave, forfeits and closing a duel
part hall/clocks     // the time limit on a turn
part hall/idling     // the time limit on silence
part hall/showing    // duels, look, tears, moves, and showing a change
part hall/verdicts   // who should win, and who should have
part hall/outboxes   // the notices that are waiting for each member
part hall/unchanged  // terms for the claims of all the above

import shared_state { SharedState, Table, Tx, Visitor }
import tasks
import ./board { Deal }
import ./computer { Computer }
import ./duel { Duel, Turn }
import ./duels { Duels }
import ./game { Action, Game, Seat, can_tear, has_last_tear }
import ./history
import ./member { Member, Role }
import ./name { Name }
import ./notice { Notice }
import ./refusal { Refusal }
import ./review
import ./time_limits { TimeLimits }

pub shared port Shared = SharedState<Hall>

pub type Hall { limits: TimeLimits, members: Table<Name, Member> = Table(), duels: Duels = Duels() }
  // A member's role says where they really are. So all that Member promises of someone who's seated
  // is true of every person who plays a duel.
  claim every host: Name {
    every who: Name {
      (role_in(@members, who) == :seated(host))
          == (@duels.get(host) is some(duel) and duel.seats(who))
        and (role_in(@members, who) == :watching(host))
          == (@duels.get(host) is some(duel) and duel.spectators.has(who))
    }
  }
  claim every host: Name {
    if @duels.get(host) is some(duel) { duel.host == host }
  }

  // Nothing is drafted until both seats are taken.
  claim every host: Name {
    if @duels.get(host) is some(duel) {
      duel.guest != :person(host) and (duel.guest is not none or duel.game.phase is :drafting)
    }
  }

  // A clock runs exactly when both seats are taken. Only a join or a move starts it again.
  claim every host: Name {
    if @duels.get(host) is some(duel) { (duel.turn is none) == (duel.guest is none) }
  }
  claim every pub method except [join, play] {
    every host: Name { @keeps_clock(old self, host) }
  }
  claim every pub method { @limits == old @limits }

  // No command takes a duel backward, and only a player's own move, departure or clock changes a
  // game.
  claim every pub method { @follows(old self) }
  claim every pub method except [play, leave, get_up, exit, check_clock, dismiss_if_idle] {
    every host: Name { @keeps_game(old self, host) }
  }

  // The hard computer never gives away a win.
  claim every host: Name {
    every seat: Seat {
      if @duels.get(host) is some(duel) and duel.has_hard_computer_at(seat) {
        review.is_faultless(duel.game, seat)
      }
    }
  }

  // No duel is ever left waiting for the computer, so it can't run out of time.
  claim every pub method {
    every host: Name {
      if @awaits_computer(host) { (old self).awaits_computer(host) }
    }
  }

  // Nobody can pass for the computer.
  claim not @members.has(name.computer)

  // A name is held until its own connection gives it up, so no second one can read its outbox.
  claim every method except [exit] {
    every who: Name {
      if (old @members).has(who) { @members.has(who) }
    }
  }

pub fn new(limits: TimeLimits) -> SharedState<Hall> {
  shared_state.new(Hall { limits }, Hall.visit_tables)
}

fn Hall.visit_tables(edit self, edit visitor: Visitor) {
  @members.visit(edit visitor)
  @duels.visit(edit visitor)
}

fn Hall.role_of(self, who: Name) -> Role { @members.at(who).role }

spec fn role_in(members: Table<Name, Member>, who: Name) -> Role? {
  if members.get(who) is some(member) { member.role } else { none }
}
