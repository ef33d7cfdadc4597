// A game, and the people at it.
import ./board { runs_left_to_right, Tear }
import ./game { Game, Seat }
import ./name { Name }
import ./notice { Guest, Listed, Notice, Players, Scene }
import ./review
import ./time_limits { Seconds, warning_seconds }
import ./verdict

// The duel's wait for one draft, choice or tear.
pub data Turn { began: MonotonicTime, is_warned: Bool = false }

// There's no guest, and no turn, until someone joins.
pub data Duel {
  host: Name,
  guest: Guest? = none,
  spectators: List<Name> = [],
  game: Game,
  turn: Turn? = none,
}

pub fn Duel.players(self) -> Players? {
  // The claims on who may move, and on whom a notice names, share this function with the code.
  claim match @guest {
    none => result is none
    some(:person(guest)) => result == Players { drafter: @host, chooser: guest }
    some(:computer(opponent)) => result is some(players)
      and players.at(opponent.seat) == name.computer
      and players.at(opponent.seat.other()) == @host
  }

  match try @guest {
    :person(guest) => Players { drafter: @host, chooser: guest }
    :computer(opponent) if opponent.seat is :chooser => Players {
      drafter: @host,
      chooser: name.computer,
    }
    :computer(_) => Players { drafter: name.computer, chooser: @host }
  }
}

// The players of a duel that's known to have both.
pub fn Duel.both_players(self) -> Players {
  proved require @guest is not none

  @players() else panic("both seats are taken")
}

pub spec fn Duel.seats(self, who: Name) -> Bool { @host == who or @guest == :person(who) }

spec fn Duel.is_between(self, players: Players) -> Bool { @players() == players }

pub spec fn Duel.seat_of(self, who: Name) -> Seat {
  if @players()?.drafter == who { :drafter } else { :chooser }
}

pub spec fn Duel.awaits_computer(self) -> Bool {
  @guest is some(:computer(opponent)) and @game.awaited() == opponent.seat
}

pub spec fn Duel.has_hard_computer_at(self, seat: Seat) -> Bool {
  @guest is some(:computer(opponent)) and opponent.level is :hard and opponent.seat == seat
}

// Whether a notice is true of this duel as it stands. Every kind is listed, so that whoever adds
// one has to say what it may hold.
pub spec fn Duel.may_tell(self, notice: Notice) -> Bool {
  match notice {
    :waiting(host, board) => host == @host and @guest is none and identical(board, @game.board)
    :scene(scene) => @is_between(scene.players)
      and identical(scene.board, @game.board)
      and identical(scene.treaty, @game.treaty)
      and scene.phase == @game.phase
    :tears(tears) => runs_left_to_right(tears)
      and every tear: Tear { tears.has(tear) == @game.board.is_legal(@game.treaty, tear) }
    :moves(players, told) => @is_between(players) and told.lists(@game)
    :judged_moves(players, told, faults) =>
      @is_between(players) and told.lists(@game) and identical(faults, review.so_far(@game))
    :verdict(players, told) => @is_between(players) and identical(some(told), verdict.of(@game))
    :review(players, told) => @is_between(players)
      and identical(some(told), review.of(@game))
      and every seat: Seat { not (@has_hard_computer_at(seat) and told.faults(seat)) }
    :began(players, _) | :played(players, _, _) => @is_between(players)
    :computer_level(level) => @guest is some(:computer(opponent)) and opponent.level == level
    :called_off(host) | :watching(host) => host == @host
    :greeting | :help | :refused(_) | :duels(_, _) | :time_is_short | :in_lobby => true
  }
}

// Whether a notice names nobody but this duel's players. A name is the only text that someone can
// choose, so anyone else's could spell out a verdict.
pub spec fn Duel.names_only_players(self, notice: Notice) -> Bool {
  match notice {
    :duels(listed, _) => every duel in listed.value { duel.host == @host and duel.guest == @guest }
    :waiting(host, _) | :called_off(host) | :watching(host) => host == @host
    :scene(scene) => @is_between(scene.players)
    :began(players, _) | :played(players, _, _) | :verdict(players, _) | :review(players, _) =>
      @is_between(players)
    :moves(players, _) | :judged_moves(players, _, _) => @is_between(players)
    :greeting | :help | :refused(_) | :computer_level(_) | :tears(_) | :time_is_short | :in_lobby =>
      true
  }
}

// The people at the duel. The computer is sent nothing.
pub fn Duel.everyone(self) -> List<Name> {
  var names: List<Name> = [@host]
  if @guest is some(:person(guest)) { names.push(guest) }
  names + @spectators
}

pub fn Duel.listed(self) -> Listed { Listed { host: @host, guest: @guest } }

// The duel as it stands.
pub fn Duel.view(self) -> Notice {
  players = @players() else return :waiting(@host, @game.board)
  :scene(Scene { players, board: @game.board, treaty: @game.treaty, phase: @game.phase })
}

pub fn Duel.verdict(self) -> Notice? { :verdict(try @players(), try verdict.of(@game)) }

pub fn Duel.review(self) -> Notice? { :review(try @players(), try review.of(@game)) }

pub type Alarm = warning | time_up

// What the clock calls for, in a duel whose turns have this length.
pub fn Duel.alarm(self, length: Seconds, now: MonotonicTime) -> Alarm? {
  turn = try @turn
  left = Duration.from_seconds(length) - (now - turn.began)
  if left <= 0s { return :time_up }
  if turn.is_warned or length <= warning_seconds { return none }
  if left <= Duration.from_seconds(warning_seconds) { :warning } else { none }
}

// The player whose draft, choice or tear the duel is waiting for.
pub fn Duel.awaited(self) -> Name? { (try @players()).at(try @game.awaited()) }
