// The state that all connections share: who is here, and their duels. Each change runs on a draft,
// so one that's refused leaves nothing behind.
import shared_state { SharedState, Table, Tx, Visitor }
import tasks
import ./board { Deal }
import ./computer { Computer }
import ./directory { Directory }
import ./duel { Duel, Turn }
import ./game { Action, Game, Seat, can_tear, has_last_tear }
import ./history
import ./member { Member, Role }
import ./name { Name }
import ./notice { Notice, Players }
import ./refusal { Refusal }
import ./review
import ./time_limits { TimeLimits }

// A player's move is what tells the spectators, so this bounds the time and memory that it takes.
const max_spectators = 1000
const notice_added = tasks.Notify.new()

pub shared port Shared = SharedState<Hall>

pub type Hall {
  limits: TimeLimits,
  members: Table<Name, Member> = Table(),
  duels: Table<Name, Duel> = Table(),  // by host
  directory: Directory = Directory(),  // the same duels, as they're listed
}
  // A member's role says where they really are. So all that Member promises of someone who's seated
  // is true of every person who plays a duel.
  claim every host: Name {
    every who: Name {
      (role_in(@members, who) == :seated(host))
          == (@duels.get(host) is some(duel) and duel.seats(who))
        and (role_in(@members, who) == :watching(host))
          == (@duels.get(host) is some(duel) and duel.spectators.has(who))
    }
  }
  claim every host: Name {
    if @duels.get(host) is some(duel) { duel.host == host }
  }

  // Nothing is drafted until both seats are taken.
  claim every host: Name {
    if @duels.get(host) is some(duel) {
      duel.guest != :person(host) and (duel.guest is not none or duel.game.phase is :drafting)
    }
  }

  // A clock runs exactly when both seats are taken. Only a join or a move starts it again.
  claim every host: Name {
    if @duels.get(host) is some(duel) { (duel.turn is none) == (duel.guest is none) }
  }
  claim every pub method except [join, play] {
    every host: Name { @keeps_clock(old self, host) }
  }
  claim every pub method { @limits == old @limits }

  // No command takes a duel backward, and only a player's own move, departure or clock changes a
  // game.
  claim every pub method { @follows(old self) }
  claim every pub method except [play, leave, get_up, exit, check_clock, dismiss_if_idle] {
    every host: Name { @keeps_game(old self, host) }
  }

  // The hard computer never gives away a win.
  claim every host: Name {
    every seat: Seat {
      if @duels.get(host) is some(duel) and duel.has_hard_computer_at(seat) {
        review.is_faultless(duel.game, seat)
      }
    }
  }

  // No duel is ever left waiting for the computer, so it can't run out of time.
  claim every pub method {
    every host: Name {
      if @awaits_computer(host) { (old self).awaits_computer(host) }
    }
  }

  // Nobody can pass for the computer.
  claim not @members.has(name.computer)

  // A name is held until its own connection gives it up, so no second one can read its outbox.
  claim every method except [exit] {
    every who: Name {
      if (old @members).has(who) { @members.has(who) }
    }
  }

// Whether every duel that's still here has gone on from where it was. A seat never changes hands,
// so nobody who has watched a verdict can take one.
pub spec fn Hall.follows(self, earlier: Hall) -> Bool {
  every host: Name {
    if earlier.duels.get(host) is some(before) and @duels.get(host) is some(duel) {
      duel.game.follows(before.game) and (before.guest is none or duel.guest == before.guest)
    }
  }
}

// Whether this host's game, if they had one, is still here and just as it was.
pub spec fn Hall.keeps_game(self, earlier: Hall, host: Name) -> Bool {
  if earlier.duels.get(host) is some(before) {
    @duels.get(host) is some(duel) and identical(duel.game, before.game)
  } else {
    true
  }
}

// Whether every game is as it was, apart from one that this member was playing.
pub spec fn Hall.keeps_games_of_others(self, earlier: Hall, who: Name) -> Bool {
  every host: Name {
    role_in(earlier.members, who) == :seated(host) or @keeps_game(earlier, host)
  }
}

// Whether this host's duel, if it's still here, has been waiting since the same time.
spec fn Hall.keeps_clock(self, earlier: Hall, host: Name) -> Bool {
  if earlier.duels.get(host) is some(before) and @duels.get(host) is some(duel) {
    duel.turn?.began == before.turn?.began
  } else {
    true
  }
}

// Whether this host's duel, if it's still here, has a whole turn from now, and no other has gained
// or lost any time.
spec fn Hall.starts_turn(self, earlier: Hall, host: Name, now: MonotonicTime) -> Bool {
  (@duels.get(host) is none or @duels.get(host) is some(duel) and duel.turn == Turn { began: now })
    and every other: Name { other == host or @keeps_clock(earlier, other) }
}

spec fn Hall.has_waited_a_turn(self, host: Name, now: MonotonicTime) -> Bool {
  @duels.get(host) is some(duel)
    and duel.turn is some(turn)
    and now - turn.began >= Duration.from_seconds(@limits.turn)
}

spec fn Hall.awaits_computer(self, host: Name) -> Bool {
  @duels.get(host) is some(duel) and duel.awaits_computer()
}

spec fn Hall.is_at_a_game(self, who: Name) -> Bool {
  role_in(@members, who) is some(:seated(host) | :watching(host))
    and @duels.get(host) is some(duel)
    and duel.guest is not none
}

pub spec fn Hall.is_at_a_drafted_game(self, who: Name) -> Bool {
  role_in(@members, who) is some(:seated(host) | :watching(host))
    and @duels.get(host) is some(duel)
    and duel.game.phase is not :drafting
}

// Whether every duel, with its game and its clock, is as it was, and so is every other member. This
// one is still in the same place.
pub spec fn Hall.differs_only_for(self, earlier: Hall, who: Name) -> Bool {
  identical(self, Hall { ..earlier, members: @members })
    and role_in(@members, who) == role_in(earlier.members, who)
    and every other: Name {
      other == who or identical(@members.get(other), earlier.members.get(other))
    }
}

// The notice that this member has been given, if they've been given exactly one.
spec fn Hall.only_new_notice(self, earlier: Hall, who: Name) -> Notice? {
  before = (try earlier.members.get(who)).unsent()
  unsent = (try @members.get(who)).unsent()
  if unsent.size == before.size + 1 and unsent.starts_with(before) {
    unsent[before.size].value
  } else {
    none
  }
}

// Whether this member has been given just a list of their duel's moves, judged if they're watching.
pub spec fn Hall.has_listed_moves(self, earlier: Hall, who: Name) -> Bool {
  @only_new_notice(earlier, who) is some(notice)
    and @may_tell(who, notice)
    and if role_in(@members, who) is some(:watching(_)) {
      notice is :judged_moves(_, _, _)
    } else {
      notice is :moves(_, _)
    }
}

spec fn Hall.keeps_other_duels(self, earlier: Hall, host: Name) -> Bool {
  every other: Name {
    other == host or identical(@duels.get(other), earlier.duels.get(other))
  }
}

// Whether this member sits opposite someone, and the game allows their seat to do this.
pub spec fn Hall.allows(self, who: Name, action: Action) -> Bool {
  role_in(@members, who) is some(:seated(host))
    and @duels.get(host) is some(duel)
    and duel.guest is not none
    and duel.game.allows(duel.seat_of(who), action)
}

// Whether this host's game is what one action made of it. Only the last tear closes a duel.
spec fn Hall.is_one_move_on(self, earlier: Hall, host: Name, seat: Seat, action: Action) -> Bool {
  earlier.duels.get(host) is some(before)
    and if @duels.get(host) is some(duel) {
      duel.game.results_from(before.game, seat, action) and not duel.game.is_over()
    } else {
      action is :tear(tear)
        and before.game.board.covers(tear)
        and not can_tear(before.game.board.after(tear), before.game.treaty)
    }
}

// Whether this member's game is what their action, and any answer from the computer, made of it.
pub spec fn Hall.results_from(self, earlier: Hall, who: Name, action: Action) -> Bool {
  role_in(earlier.members, who) is some(:seated(host))
    and earlier.duels.get(host) is some(before)
    and (@is_one_move_on(earlier, host, before.seat_of(who), action)
      or before.guest is some(:computer(_))
        and if @duels.get(host) is some(duel) {
          duel.game.answers(before.game, before.seat_of(who), action) and not duel.game.is_over()
        } else {
          before.game.offers_last_tear(action)
        })
}

// Whether this duel has moved on by the computer's doing alone, and the next turn is a whole one.
spec fn Hall.has_let_computer_play(self, before: Duel, now: MonotonicTime) -> Bool {
  if @duels.get(before.host) is some(duel) {
    duel.game.follows(before.game)
      and duel.game.has_no_tear_by(before.seat_of(before.host), before.game.moves.size)
      and (before.game.phase is not :drafting or duel.game.phase is :choosing)
      and not duel.game.is_over()
      and duel.turn == Turn { began: now }
  } else {
    has_last_tear(before.game.board, before.game.treaty)
  }
}

// Whatever describes a game is only for those who are at it, and has to be true of it.
spec fn Hall.may_tell(self, who: Name, notice: Notice) -> Bool {
  match role_in(@members, who) {
    some(:seated(host)) => @duels.get(host) is some(duel)
      and duel.may_tell(notice)
      and notice is not :verdict(_, _) | :judged_moves(_, _, _)
      and (duel.guest is none or duel.names_only_players(notice))
    some(:watching(host)) => @duels.get(host) is some(duel) and duel.may_tell(notice)
    some(:in_lobby) | none => notice is not :waiting(_, _)
      | :scene(_)
      | :tears(_)
      | :moves(_, _)
      | :judged_moves(_, _, _)
      | :verdict(_, _)
      | :review(_, _)
  }
}

spec fn role_in(members: Table<Name, Member>, who: Name) -> Role? {
  if members.get(who) is some(member) { member.role } else { none }
}

fn Hall.visit_tables(edit self, edit visitor: Visitor) {
  @members.visit(edit visitor)
  @duels.visit(edit visitor)
}

pub fn new(limits: TimeLimits) -> SharedState<Hall> {
  shared_state.new(Hall { limits }, Hall.visit_tables)
}

// This wakes when the member's outbox gets a notice, or they've been idle too long.
pub fn doorbell(who: Name) -> tasks.Notify { notice_added.derive_from_text(who) }

pub fn Hall.has_notices(self, who: Name) -> Bool { @members.at(who).has_notices() }

pub fn Hall.take_notices(edit self, who: Name) -> List<Frozen<Notice>> {
  claim (old @members).get(who) is some(member) and identical(result, member.unsent())
  claim @members.get(who) is some(member) and member.unsent().is_empty()
  claim every other: Name {
    other == who or identical(@members.get(other), (old @members).get(other))
  }

  claim if role_in(old @members, who) is some(:seated(_)) {
    not result.any(notice => notice is :verdict(_, _) | :judged_moves(_, _, _))
  }

  @members.at_to_edit(who).take_outbox()
}

fn Hall.tell_all(edit self, edit tx: Tx, names: [Name], notice: Notice) {
  proved require every who in names { @may_tell(who, notice) }
  claim identical(@duels, old @duels)
  claim every other: Name { role_in(@members, other) == role_in(old @members, other) }
  claim every other: Name {
    names.has(other) or identical(@members.get(other), (old @members).get(other))
  }

  claim if names is [who] { identical(@only_new_notice(old self, who), some(notice)) }

  frozen = Frozen.of(notice)
  for who in names {
    @members.at_to_edit(who).tell(frozen)
    tx.wake_all(doorbell(who))
  }
}

pub fn Hall.tell(edit self, edit tx: Tx, who: Name, notice: Notice) {
  proved require @may_tell(who, notice)

  @tell_all(edit tx, [who], notice)
}

fn Hall.role_of(self, who: Name) -> Role { @members.at(who).role }

// Returns false if the name is taken.
pub fn Hall.enter(edit self, edit tx: Tx, who: Name, now: MonotonicTime) -> Bool {
  claim result == (who != name.computer and not (old @members).has(who))
  claim if result { @members.has(who) }

  if who == name.computer or @members.has(who) { return false }
  @members.put(who, Member(now))
  @tell(edit tx, who, :greeting)
  @tell(edit tx, who, @listing())
  true
}

pub fn Hall.exit(edit self, edit tx: Tx, who: Name, now: MonotonicTime) {
  claim every other: Name {
    if (old @members).has(other) { @members.has(other) == (other != who) }
  }

  claim @keeps_games_of_others(old self, who)
  claim if role_in(old @members, who) is some(:seated(host)) { @duels.get(host) is none }

  if not @members.has(who) { return }  // A cleanup that was interrupted runs again.
  @get_up(edit tx, who, now)
  @members.remove(who)
}

// Any whole line ends a silence, even one that's blank or refused.
pub fn Hall.note_line(edit self, who: Name, now: MonotonicTime) {
  @members.at_to_edit(who).quiet_since = now
}

pub fn Hall.is_idle(self, who: Name, now: MonotonicTime) -> Bool {
  member = @members.at(who)
  if now - member.quiet_since < Duration.from_seconds(@limits.idle) { return false }
  match member.role {
    :in_lobby => true
    :seated(host) | :watching(host) => @duels.at(host).guest is none
  }
}

pub fn Hall.idle_members(self, now: MonotonicTime) -> List<Name> {
  @members.keys_where((who, _) => @is_idle(who, now))
}

// Returns true if the member's connection is to end. They get up in the same change, so that nobody
// can sit down against a host who is about to be dropped.
pub fn Hall.dismiss_if_idle(edit self, edit tx: Tx, who: Name, now: MonotonicTime) -> Bool {
  claim (old @members).get(who) is some(member)
    and result
      == (not (old self).is_at_a_game(who)
        and now - member.quiet_since >= Duration.from_seconds(@limits.idle))

  claim if result { role_in(@members, who) == :in_lobby } else { identical(self, old self) }

  // Dropping someone costs nobody a game.
  claim @keeps_games_of_others(old self, who)
  claim every host: Name {
    if (old @duels).get(host) is some(duel) and duel.guest is not none {
      @keeps_game(old self, host)
    }
  }

  if not @is_idle(who, now) { return false }
  @get_up(edit tx, who, now)
  true
}

// A player who has an opponent isn't told, since a host's name could carry a hint.
pub fn Hall.list_duels(edit self, edit tx: Tx, who: Name) fails Refusal {
  if @role_of(who) is :seated(host) and @duels.at(host).guest is not none {
    fail Refusal.already_seated
  }

  @tell(edit tx, who, @listing())
}

fn Hall.listing(self) -> Notice {
  claim result is :duels(_, _)

  :duels(@directory.listed, @duels.size() - @directory.listed.size)
}

pub fn Hall.host(edit self, edit tx: Tx, who: Name, deal: Deal, now: MonotonicTime) fails Refusal {
  claim succeeds == (role_in(old @members, who) is not some(:seated(_)))
  claim if succeeds {
    @duels.get(who) is some(duel) and identical(duel.game, Game(deal))
  }

  if @role_of(who) is :seated(_) { fail Refusal.already_seated }
  @get_up(edit tx, who, now)
  @members.at_to_edit(who).move_to(:seated(who))
  @duels.put(who, Duel { host: who, game: Game(deal) })
  @directory.add(@duels.at(who).listed())
  @show_change(edit tx, who, now)
}

pub fn Hall.solo(
  edit self,
  edit tx: Tx,
  who: Name,
  opponent: Computer,
  deal: Deal,
  now: MonotonicTime,
) fails Refusal {
  claim succeeds == (role_in(old @members, who) is not some(:seated(_)))
  claim if succeeds {
    @duels.get(who) is some(duel)
      and duel.guest == :computer(opponent)
      and identical(duel.game.opening, Game(deal).opening)
      and duel.game.phase == (if opponent.seat is :drafter { :choosing } else { :drafting })
      and duel.turn == Turn { began: now }
  }

  if @role_of(who) is :seated(_) { fail Refusal.already_seated }
  @get_up(edit tx, who, now)
  @members.at_to_edit(who).move_to(:seated(who))
  duel = Duel { host: who, guest: :computer(opponent), game: Game(deal), turn: Turn { began: now } }
  players = duel.players() else panic("both seats are taken")
  @duels.put(who, duel)
  @directory.add(@duels.at(who).listed())
  @announce(edit tx, who, :began(players, @limits.turn))
  @announce(edit tx, who, :computer_level(opponent.level))
  @show_change(edit tx, who, now)
  @let_computer_play(edit tx, who, now)
}

pub fn Hall.join(edit self, edit tx: Tx, who: Name, host: Name, now: MonotonicTime) fails Refusal {
  claim if succeeds {
    (old @duels).get(host)?.turn is none and @starts_turn(old self, host, now)
  }

  if @role_of(who) is :seated(_) { fail Refusal.already_seated }
  if @duels.at(@duel_played_by(host)).guest is not none { fail Refusal.seats_taken }
  @get_up(edit tx, who, now)
  @members.at_to_edit(who).move_to(:seated(host))
  @directory.remove(@duels.at(host).listed())
  @duels.at_to_edit(host).guest = :person(who)
  @duels.at_to_edit(host).turn = Turn { began: now }
  @directory.add(@duels.at(host).listed())
  @announce(edit tx, host, :began(Players { drafter: host, chooser: who }, @limits.turn))
  @show_change(edit tx, host, now)
}

// The players aren't told, since a spectator's name could carry a hint.
pub fn Hall.watch(edit self, edit tx: Tx, who: Name, player: Name, now: MonotonicTime)
    fails Refusal {
  if @role_of(who) is :seated(_) { fail Refusal.already_seated }
  host = @duel_played_by(player)
  @get_up(edit tx, who, now)
  if @duels.at(host).spectators.size >= max_spectators { fail Refusal.gallery_is_full }
  @members.at_to_edit(who).move_to(:watching(host))
  @duels.at_to_edit(host).spectators.push(who)
  @tell(edit tx, who, :watching(host))
  @look(edit tx, who)
}

pub fn Hall.play(edit self, edit tx: Tx, who: Name, action: Action, now: MonotonicTime)
    fails Refusal {
  claim @keeps_games_of_others(old self, who)
  claim succeeds == (old self).allows(who, action)
  claim if succeeds { @results_from(old self, who, action) }
  claim if succeeds {
    role_in(old @members, who) is some(:seated(host)) and @starts_turn(old self, host, now)
  }

  :seated(host) = @role_of(who) else fail Refusal.not_seated
  players = @duels.at(host).players() else fail Refusal.no_opponent_yet
  @make_move(edit tx, host, players.seat_of(who), action, now)
  @let_computer_play(edit tx, host, now)
}

// The computer moves in the same change that gives it the turn, so nobody ever finds a duel waiting
// for it. If it chooses to go first, it has two turns in a row.
fn Hall.let_computer_play(edit self, edit tx: Tx, host: Name, now: MonotonicTime) {
  claim not @awaits_computer(host) and Hall.make_move never failed

  // Only a move that's made is told, so the computer can't hint.
  claim never uses Hall.tell_all except [Hall.make_move]
  claim before Computer.action(self: player) { (old @duels).get(host)?.guest == :computer(player) }

  claim @keeps_other_duels(old self, host) and @follows(old self) and @limits == old @limits
  claim if (old self).awaits_computer(host) {
    (old @duels).get(host) is some(before) and @has_let_computer_play(before, now)
  } else {
    identical(self, old self)
  }

  loop {
    invariant @keeps_other_duels(old self, host) and @limits == old @limits and @follows(old self)
    invariant identical(self, old self)
      or (old self).awaits_computer(host)
        and (old @duels).get(host) is some(before)
        and @has_let_computer_play(before, now)
    invariant if @awaits_computer(host)
        and (old @duels).get(host) is some(before)
        and @duels.get(host) is some(duel) {
      identical(duel.game.board, before.game.board)
        and identical(duel.game.moves, before.game.moves)
        and identical(duel.game.treaty, before.game.treaty)
    }

    duel = @duels.get(host) else return
    some(:computer(opponent)) = duel.guest else return
    action = opponent.action(duel.game) else return
    @make_move(edit tx, host, opponent.seat, action, now) catch _ {
      panic("the computer keeps the rules")
    }

    prove (old @duels).get(host) is some(before) and before.seat_of(before.host) != opponent.seat
    prove if (old @duels).get(host) is some(before) and @duels.get(host) is some(after) {
      after.game.has_no_tear_by(opponent.seat.other(), before.game.moves.size)
    }
  }
}

// A person's move and the computer's are checked and shown alike.
fn Hall.make_move(
  edit self,
  edit tx: Tx,
  host: Name,
  seat: Seat,
  action: Action,
  now: MonotonicTime,
) fails Refusal {
  proved require @duels.get(host) is some(duel)
    and duel.guest is not none
    and (not duel.has_hard_computer_at(seat) or review.is_sound(duel.game, action))
  claim @keeps_other_duels(old self, host) and @follows(old self) and @limits == old @limits
  claim (old @duels).get(host) is some(before) and succeeds == before.game.allows(seat, action)
  claim if succeeds {
    @is_one_move_on(old self, host, seat, action) and @starts_turn(old self, host, now)
  } else {
    @keeps_game(old self, host) and @keeps_clock(old self, host)
  }

  players = @duels.at(host).players() else panic("both seats are taken")
  @duels.at_to_edit(host).game.play(seat, action)
  @duels.at_to_edit(host).turn = Turn { began: now }
  @announce(edit tx, host, :played(players, seat, action))
  @show_change(edit tx, host, now)
}

// Returns the hosts of the duels that `check_clock` would change.
pub fn Hall.duels_due(self, now: MonotonicTime) -> List<Name> {
  claim every host: Name {
    if @has_waited_a_turn(host, now) { result.has(host) }
  }

  @duels.keys_where((_, duel) => duel.alarm(@limits.turn, now) is not none)
}

// The duel may have moved on, or ended, since it was found to be due.
pub fn Hall.check_clock(edit self, edit tx: Tx, host: Name, now: MonotonicTime) {
  claim @keeps_other_duels(old self, host)
  claim if (old self).has_waited_a_turn(host, now) {
    @duels.get(host) is none and Game.time_out called
  } else {
    @keeps_game(old self, host)
  }

  edit duel = @duels.get_to_edit(host) else return
  match duel.alarm(@limits.turn, now) {
    none => {}
    some(:warning) => {
      if edit duel.turn is some(turn) { turn.is_warned = true }
      @tell(edit tx, duel.awaited() else panic("a clock runs for someone"), :time_is_short)
    }
    some(:time_up) => {
      duel.game.time_out()
      @show_change(edit tx, host, now)
    }
  }
}

pub fn Hall.look(edit self, edit tx: Tx, who: Name) fails Refusal {
  @tell(edit tx, who, @duel_attended_by(who).view())
  if @role_of(who) is :watching(host) { @tell_verdict(edit tx, [who], host) }
}

pub fn Hall.list_tears(edit self, edit tx: Tx, who: Name) fails Refusal {
  game = @duel_attended_by(who).game
  if game.phase is :drafting { fail Refusal.no_treaty_yet }
  @tell(edit tx, who, :tears(game.board.legal_tears(game.treaty)))
}

// A player's list faults no move, since that would tell them who should win.
pub fn Hall.list_moves(edit self, edit tx: Tx, who: Name) fails Refusal {
  claim succeeds == (old self).is_at_a_drafted_game(who)
  claim @differs_only_for(old self, who)
  claim if succeeds { @has_listed_moves(old self, who) }

  duel = @duel_attended_by(who)
  if duel.game.phase is :drafting { fail Refusal.no_treaty_yet }
  if @role_of(who) is :watching(host) { return @tell_judged_moves(edit tx, who, host) }
  players = duel.players() else panic("both seats are taken")
  @tell(edit tx, who, :moves(players, history.of(duel.game)))
}

// main.stet lets nothing else ask for the turning points of a game that isn't over. Like
// `tell_verdict`, this returns nothing, can't fail, and changes only what a spectator is sent.
fn Hall.tell_judged_moves(edit self, edit tx: Tx, who: Name, host: Name) fails nothing {
  proved require role_in(@members, who) == :watching(host)
  claim @differs_only_for(old self, who) and @has_listed_moves(old self, who)

  duel = @duels.at(host)
  players = duel.players() else panic("both seats are taken")
  @tell(edit tx, who, :judged_moves(players, history.of(duel.game), review.so_far(duel.game)))
}

fn Hall.duel_attended_by(self, who: Name) -> read Duel fails Refusal {
  match @role_of(who) {
    :in_lobby => fail Refusal.not_at_a_duel
    :seated(host) | :watching(host) => @duels.at(host)
  }
}

// Returns the duel's host.
fn Hall.duel_played_by(self, player: Name) -> Name fails Refusal {
  some(:seated(host)) = @members.get(player)?.role else fail Refusal.no_such_duel
  host
}

pub fn Hall.leave(edit self, edit tx: Tx, who: Name, now: MonotonicTime) fails Refusal {
  claim @keeps_games_of_others(old self, who)
  claim if role_in(old @members, who) is some(:seated(host)) { @duels.get(host) is none }

  role = @role_of(who)
  if role is :in_lobby { fail Refusal.not_at_a_duel }
  @get_up(edit tx, who, now)
  if role is :watching(_) { @tell(edit tx, who, :in_lobby) }
}

// Takes a member back to the lobby. Only a player's going disturbs anyone else.
pub fn Hall.get_up(edit self, edit tx: Tx, who: Name, now: MonotonicTime) {
  claim role_in(@members, who) == :in_lobby
  claim every host: Name {
    if role_in(old @members, who) != :seated(host) and (old @duels).get(host) is some(before) {
      @duels.get(host) is some(duel)
        and duel.guest == before.guest
        and identical(duel.game, before.game)
    } else {
      @duels.get(host) is none
    }
  }

  match @role_of(who) {
    :in_lobby => {}
    :seated(host) => @abandon(edit tx, who, host, now)
    :watching(host) => {
      @duels.at_to_edit(host).spectators.retain(spectator => spectator != who)
      @members.at_to_edit(who).move_to(:in_lobby)
    }
  }
}

// A player who leaves forfeits, if there's anyone to forfeit to.
fn Hall.abandon(edit self, edit tx: Tx, who: Name, host: Name, now: MonotonicTime) {
  claim @duels.get(host) is none and @keeps_other_duels(old self, host)
  claim if role_in(old @members, who) == :seated(host) { role_in(@members, who) == :in_lobby }

  if @duels.at(host).players() is some(players) {
    @duels.at_to_edit(host).game.forfeit(players.seat_of(who))
    @show_change(edit tx, host, now)
  } else {
    @announce(edit tx, host, :called_off(host))
    @close(edit tx, host, now)
  }
}

fn Hall.announce(edit self, edit tx: Tx, host: Name, notice: Notice) {
  proved require if @duels.get(host) is some(duel) {
    duel.may_tell(notice) and duel.names_only_players(notice)
  }

  proved require not notice.is_verdict()
  claim identical(@duels, old @duels)

  @tell_all(edit tx, @duels.at(host).everyone(), notice)
}

// Shows a duel to everyone at it, and closes it if its game is over.
fn Hall.show_change(edit self, edit tx: Tx, host: Name, now: MonotonicTime) {
  claim @keeps_other_duels(old self, host)
  claim (old @duels).get(host) is some(before)
    and if before.game.is_over() {
      @duels.get(host) is none and every who: Name {
        if before.seats(who) { role_in(@members, who) == :in_lobby }
      }
    } else {
      @duels.get(host) is some(duel) and identical(duel, before)
    }

  @announce(edit tx, host, @duels.at(host).view())
  @tell_verdict(edit tx, @duels.at(host).spectators, host)
  @announce_review(edit tx, host)
  if @duels.at(host).game.is_over() { @close(edit tx, host, now) }
}

// main.stet lets nothing else ask for a verdict. This returns nothing, can't fail, and changes only
// what spectators are sent, so no other reply can depend on who should win.
fn Hall.tell_verdict(edit self, edit tx: Tx, names: [Name], host: Name) fails nothing {
  proved require every who in names { role_in(@members, who) == :watching(host) }
  claim identical(self, Hall { ..old self, members: @members })
  claim every who: Name {
    if role_in(old @members, who) == :watching(host) {
      role_in(@members, who) == :watching(host)
    } else {
      identical(@members.get(who), (old @members).get(who))
    }
  }

  if @duels.at(host).verdict() is some(verdict) { @tell_all(edit tx, names, verdict) }
}

// A review also says who should have won, so main.stet lets nothing else ask for one.
fn Hall.announce_review(edit self, edit tx: Tx, host: Name) fails nothing {
  claim identical(@duels, old @duels)
  claim (old @duels).get(host) is some(duel) and (duel.game.is_over() or identical(self, old self))

  if @duels.at(host).review() is some(review) { @announce(edit tx, host, review) }
}

// Sends everyone at a duel back to the lobby.
fn Hall.close(edit self, edit tx: Tx, host: Name, now: MonotonicTime) {
  claim @duels.get(host) is none and @keeps_other_duels(old self, host)
  claim every who: Name {
    if role_in(old @members, who) == :seated(host) { role_in(@members, who) == :in_lobby }
  }

  names = @duels.at(host).everyone()
  @directory.remove(@duels.at(host).listed())
  @duels.remove(host)
  for at, who in names {
    invariant every other: Name {
      role_in(@members, other)
        == if names[..at].has(other) { some(:in_lobby) } else { role_in(old @members, other) }
    }

    edit member = @members.at_to_edit(who)
    member.move_to(:in_lobby)
    member.quiet_since = now
  }

  @tell_all(edit tx, names, :in_lobby)
}
