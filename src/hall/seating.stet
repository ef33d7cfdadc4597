// Sitting down at a duel, to play or to watch.
part of hall

// A player's move is what tells the spectators, so this bounds the time and memory that it takes.
const max_spectators = 1000

pub fn Hall.host(edit self, edit tx: Tx, who: Name, deal: Deal, now: MonotonicTime) fails Refusal {
  claim succeeds == (role_in(old @members, who) is not some(:seated(_)))
  claim if succeeds {
    @duels.get(who) is some(duel) and identical(duel.game, Game(deal))
  }

  @sit_down(edit tx, who, :as_host(deal), now)
}

pub fn Hall.solo(
  edit self,
  edit tx: Tx,
  who: Name,
  opponent: Computer,
  deal: Deal,
  now: MonotonicTime,
) fails Refusal {
  claim succeeds == (role_in(old @members, who) is not some(:seated(_)))
  claim if succeeds {
    @duels.get(who) is some(duel)
      and duel.guest == :computer(opponent)
      and identical(duel.game.opening, Game(deal).opening)
      and duel.game.phase == (if opponent.seat is :drafter { :choosing } else { :drafting })
      and duel.turn == Turn { began: now }
  }

  @sit_down(edit tx, who, :against_computer(opponent, deal), now)
  @let_computer_play(edit tx, who, now)
}

pub fn Hall.join(edit self, edit tx: Tx, who: Name, host: Name, now: MonotonicTime) fails Refusal {
  claim if succeeds {
    (old @duels).get(host)?.turn is none and @starts_turn(old self, host, now)
  }

  @sit_down(edit tx, who, :as_guest(host), now)
}

// The ways to take a seat.
type Sitting = as_host(Deal) | against_computer(Computer, Deal) | as_guest(host: Name)

// Everyone who takes a seat does it here. They give up any duel that they were watching, and their
// role changes along with the duel.
fn Hall.sit_down(edit self, edit tx: Tx, who: Name, sitting: Sitting, now: MonotonicTime)
    fails Refusal {
  claim @limits == old @limits
  claim if succeeds { @has_seated(old self, who, sitting, now) } else { identical(self, old self) }
  claim if sitting is not :as_guest(_) {
    succeeds == (role_in(old @members, who) is not some(:seated(_)))
  }

  if @role_of(who) is :seated(_) { fail Refusal.already_seated }
  host = if sitting is :as_guest(player) { @duel_with_free_seat(player) } else { who }
  @get_up(edit tx, who, now)
  spec in_lobby = self
  @members.at_to_edit(who).move_to(:seated(host))
  match sitting {
    :as_host(deal) => @duels.add(Duel { host, game: Game(deal) })
    :against_computer(opponent, deal) => @duels.add(Duel {
      host,
      guest: :computer(opponent),
      game: Game(deal),
      turn: Turn { began: now },
    })
    :as_guest(_) => @duels.seat_guest(host, who, now)
  }

  // This is why every role still says where its member really is.
  prove @has_one_more_player(in_lobby, who, host)
  if @duels.at(host).players() is some(players) {
    @announce(edit tx, host, :began(players, @limits.turn))
  }

  if sitting is :against_computer(opponent, _) {
    @announce(edit tx, host, :computer_level(opponent.level))
  }

  @show_change(edit tx, host, now)
}

// The players aren't told, since a spectator's name could carry a hint.
pub fn Hall.watch(edit self, edit tx: Tx, who: Name, player: Name, now: MonotonicTime)
    fails Refusal {
  if @role_of(who) is :seated(_) { fail Refusal.already_seated }
  host = @duel_played_by(player)
  @get_up(edit tx, who, now)
  if @duels.at(host).spectators.size >= max_spectators { fail Refusal.gallery_is_full }
  @members.at_to_edit(who).move_to(:watching(host))
  @duels.spectators_to_edit(host).push(who)
  @tell(edit tx, who, :watching(host))
  @look(edit tx, who)
}

// This and the next return the duel's host.
fn Hall.duel_played_by(self, player: Name) -> Name fails Refusal {
  some(:seated(host)) = @members.get(player)?.role else fail Refusal.no_such_duel
  host
}

fn Hall.duel_with_free_seat(self, player: Name) -> Name fails Refusal {
  host = @duel_played_by(player)
  if @duels.at(host).guest is not none { fail Refusal.seats_taken }
  host
}

// The rest of this file defines terms for claims, and never runs.

// Whether this member has the seat that they asked for, and nothing else has happened to any duel.
spec fn Hall.has_seated(
  self,
  earlier: Hall,
  who: Name,
  sitting: Sitting,
  now: MonotonicTime,
) -> Bool {
  host = if sitting is :as_guest(player) { player } else { who }
  @duels.get(host) is some(duel)
    and match sitting {
      :as_host(deal) =>
        earlier.duels.get(host) is none and duel.guest is none and identical(duel.game, Game(deal))
      :against_computer(opponent, deal) => earlier.duels.get(host) is none
        and duel.guest == :computer(opponent)
        and identical(duel.game, Game(deal))
      :as_guest(_) => earlier.duels.get(host) is some(before)
        and before.guest is none
        and duel.guest == :person(who)
        and identical(duel.game, before.game)
    }
    and (sitting is :as_host(_) or duel.turn == Turn { began: now })
    and every other: Name {
      other == host
        or @keeps_guest(earlier, other)
          and @keeps_game(earlier, other)
          and @keeps_clock(earlier, other)
    }
}

// Whether this host has a duel just if they had one, and with the same guest.
spec fn Hall.keeps_guest(self, earlier: Hall, host: Name) -> Bool {
  if earlier.duels.get(host) is some(before) {
    @duels.get(host) is some(duel) and duel.guest == before.guest
  } else {
    @duels.get(host) is none
  }
}

// Whether this member has gone from no duel to a seat at this host's, and nobody else has moved.
spec fn Hall.has_one_more_player(self, earlier: Hall, who: Name, host: Name) -> Bool {
  @keeps_other_duels(earlier, host) and @duels.get(host) is some(duel) and every other: Name {
    role_in(@members, other)
        == (if other == who { some(:seated(host)) } else { role_in(earlier.members, other) })
      and duel.seats(other) == (role_in(@members, other) == :seated(host))
      and duel.spectators.has(other) == (role_in(@members, other) == :watching(host))
  }
}
