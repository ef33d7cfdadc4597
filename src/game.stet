// The rules of one game: the draft, the choice of who starts, and the tears.
import ./board { Board, Deal, Tear }
import ./refusal { Refusal }
import ./treaty { Treaty }

pub type Seat = drafter | chooser

pub fn Seat.other(self) -> Seat {
  if self is :drafter { :chooser } else { :drafter }
}

pub type Phase =
  | drafting
  | choosing
  | tearing(turn: Seat)
  | won(winner: Seat)
  | forfeited(leaver: Seat)
  | timed_out(loser: Seat)

pub type Action = draft(Treaty) | choose(starter: Seat) | tear(Tear)

pub data Move { seat: Seat, before: Board, tear: Tear }

pub type Game {
  pub readonly opening: Board,
  pub readonly board: Board,
  pub readonly phase: Phase = :drafting,
  pub readonly treaty: Treaty = Treaty([]),  // It permits nothing until it's drafted.
  pub readonly starter: Seat? = none,
  pub readonly moves: List<Move> = [],
}
  claim if @phase is :drafting | :choosing {
    @moves.is_empty() and @starter is none and identical(@board, @opening)
  }

  // The moves lead from the opening to the board, each from where the last left off. The review
  // relies on that.
  claim identical(@opening, if @moves.first() is some(move) { move.before } else { @board })
  claim every i in 1..@moves.size { @moves[i - 1].leads_to(@moves[i].before) }
  claim if @moves.last() is some(move) { move.leads_to(@board) }

  // The seat that was chosen tears first.
  claim if @moves.first() is some(move) { @starter == move.seat }
  claim if @phase is :tearing(turn) and @moves.is_empty() { @starter == turn }

  // Every tear was permitted, and nobody has torn twice in a row.
  claim every move in @moves { move.before.is_legal(@treaty, move.tear) }
  claim every i in 1..@moves.size { @moves[i].seat != @moves[i - 1].seat }
  claim if @phase is :tearing(turn) and @moves.last() is some(move) { move.seat != turn }

  // The game goes on for just as long as a tear can be made, and the last one wins it.
  claim if @phase is :choosing | :tearing(_) { can_tear(@board, @treaty) }
  claim if @phase is :won(winner) {
    not can_tear(@board, @treaty) and @moves.last() is some(move) and move.seat == winner
  }

  claim every method { @follows(old self) }

spec fn Move.leads_to(self, board: Board) -> Bool {
  @before.covers(@tear) and identical(board, @before.after(@tear))
}

// Whether this game is `earlier`, or `earlier` with more played. Nothing that was settled is
// undone.
pub spec fn Game.follows(self, earlier: Game) -> Bool {
  @board.rejoins_nothing(earlier.board)
    and identical(@opening, earlier.opening)
    and @moves.starts_with(earlier.moves)
    and (earlier.phase is :drafting
      or identical(@treaty, earlier.treaty) and @phase is not :drafting)
    and (earlier.starter is none or @starter == earlier.starter)
    and (earlier.phase is :drafting | :choosing | :tearing(_) or identical(self, earlier))
}

// Whether it's this seat's turn to do this, and the rules allow it.
pub spec fn Game.allows(self, seat: Seat, action: Action) -> Bool {
  match action {
    :draft(treaty) => @phase is :drafting and seat is :drafter and can_tear(@board, treaty)
    :choose(_) => @phase is :choosing and seat is :chooser
    :tear(tear) => @phase == :tearing(seat) and @board.is_legal(@treaty, tear)
  }
}

// Whether this game is what the action makes of `before`.
pub spec fn Game.results_from(self, before: Game, seat: Seat, action: Action) -> Bool {
  identical(@opening, before.opening) and match action {
    :draft(treaty) => @phase is :choosing and identical(@treaty, treaty)
    :choose(starter) =>
      @phase == :tearing(starter) and @moves.is_empty() and identical(@treaty, before.treaty)
    :tear(tear) => @phase is :tearing(_) | :won(_)
      and identical(@treaty, before.treaty)
      and identical(@moves, before.moves + [Move { seat, before: before.board, tear }])
  }
}

// Whether this seat has made none of the tears from this index on.
pub spec fn Game.has_no_tear_by(self, seat: Seat, from: Int) -> Bool {
  every at, move in @moves { at < from or move.seat != seat }
}

// Whether this game has the action, and since then only what the other seat has done.
pub spec fn Game.answers(self, before: Game, seat: Seat, action: Action) -> Bool {
  match action {
    :draft(treaty) => identical(@treaty, treaty) and @has_no_tear_by(seat, 0)
    :choose(starter) => @starter == starter and @has_no_tear_by(seat, 0)
    :tear(tear) => @moves.get(before.moves.size) == Move { seat, before: before.board, tear }
      and @has_no_tear_by(seat, before.moves.size + 1)
  }
}

// Whether one more tear could end the game, after this action.
pub spec fn Game.offers_last_tear(self, action: Action) -> Bool {
  match action {
    :draft(treaty) => has_last_tear(@board, treaty)
    :choose(_) => has_last_tear(@board, @treaty)
    :tear(tear) => @board.covers(tear) and has_last_tear(@board.after(tear), @treaty)
  }
}

pub spec fn has_last_tear(board: Board, treaty: Treaty) -> Bool {
  any tear: Tear {
    board.is_legal(treaty, tear) and not can_tear(board.after(tear), treaty)
  }
}

pub spec fn can_tear(board: Board, treaty: Treaty) -> Bool {
  any tear: Tear { board.is_legal(treaty, tear) }
}

pub fn is_stuck(board: Board, treaty: Treaty) -> Bool {
  claim result == not can_tear(board, treaty)

  not board.chains.any(chain => chain.can_be_torn(treaty))
}

pub fn Game.new(deal: Deal) -> Game {
  claim result.phase is :drafting and identical(result.board, Board(deal))

  Game { opening: Board(deal), board: Board(deal) }
}

pub fn Game.is_over(self) -> Bool {
  claim result == (@phase is not :drafting | :choosing | :tearing(_))

  @phase is :won(_) | :forfeited(_) | :timed_out(_)
}

pub fn Game.play(edit self, seat: Seat, action: Action) fails Refusal {
  claim succeeds == (old self).allows(seat, action)
  claim if succeeds { @results_from(old self, seat, action) } else { identical(self, old self) }

  match action {
    :draft(treaty) => @draft(seat, treaty)
    :choose(starter) => @choose(seat, starter)
    :tear(tear) => @tear(seat, tear)
  }
}

fn Game.draft(edit self, seat: Seat, treaty: Treaty) fails Refusal {
  claim succeeds == (old @phase is :drafting and seat is :drafter and can_tear(old @board, treaty))
  claim if succeeds {
    identical(self, Game { ..old self, treaty, phase: :choosing })
  }

  claim if fails { identical(self, old self) }

  if @is_over() { fail Refusal.game_is_over }
  if @phase is not :drafting { fail Refusal.treaty_is_signed }
  if seat is not :drafter { fail Refusal.not_your_turn }
  if is_stuck(@board, treaty) { fail Refusal.treaty_permits_nothing }
  @treaty = treaty
  @phase = :choosing
}

fn Game.choose(edit self, seat: Seat, starter: Seat) fails Refusal {
  claim succeeds == (old @phase is :choosing and seat is :chooser)
  claim if succeeds {
    identical(self, Game { ..old self, starter, phase: :tearing(starter) })
  }

  claim if fails { identical(self, old self) }

  match @phase {
    :drafting => fail Refusal.no_treaty_yet
    :choosing => if seat is not :chooser { fail Refusal.not_your_turn }
    :tearing(_) => fail Refusal.starter_is_chosen
    :won(_) | :forfeited(_) | :timed_out(_) => fail Refusal.game_is_over
  }

  @starter = starter
  @phase = :tearing(starter)
}

fn Game.tear(edit self, seat: Seat, tear: Tear) fails Refusal {
  claim succeeds == (old @phase == :tearing(seat) and (old @board).is_legal(old @treaty, tear))
  claim if succeeds {
    identical(@board, (old @board).after(tear))
      and identical(@treaty, old @treaty)
      and identical(@moves, old @moves + [Move { seat, before: old @board, tear }])
      and (@phase == :won(seat) or @phase is :tearing(turn) and turn != seat)
  }

  claim if fails { identical(self, old self) }

  match @phase {
    :drafting => fail Refusal.no_treaty_yet
    :choosing => fail Refusal.no_starter_yet
    :tearing(turn) => if seat != turn { fail Refusal.not_your_turn }
    :won(_) | :forfeited(_) | :timed_out(_) => fail Refusal.game_is_over
  }

  if not @board.is_legal(@treaty, tear) { fail why_illegal(@board, tear) }
  @moves.push(Move { seat, before: @board, tear })
  @board = @board.after(tear)
  @phase = if is_stuck(@board, @treaty) { :won(seat) } else { :tearing(seat.other()) }
}

fn why_illegal(board: Board, tear: Tear) -> Refusal {
  for doll in tear.first..=tear.last {
    if not board.has(doll) { return :no_such_doll(doll) }
  }

  if board.covers(tear) { :not_permitted } else { :not_one_chain }
}

pub fn Game.forfeit(edit self, seat: Seat) {
  require not @is_over()
  claim identical(self, Game { ..old self, phase: :forfeited(seat) })

  @phase = :forfeited(seat)
}

// The seat whose draft, choice or tear the game is waiting for.
pub fn Game.awaited(self) -> Seat? {
  match @phase {
    :drafting => :drafter
    :choosing => :chooser
    :tearing(turn) => turn
    :won(_) | :forfeited(_) | :timed_out(_) => none
  }
}

pub fn Game.time_out(edit self) {
  claim identical(self, Game { ..old self, phase: @phase })

  // The loser wasn't waiting for their opponent, who could have done nothing.
  claim @phase is :timed_out(loser)
    and every action: Action { not (old self).allows(loser.other(), action) }

  @phase = :timed_out(@awaited() else panic("a game that's over has no clock"))
}
