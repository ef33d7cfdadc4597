import ./treaty { Clause }

fn ends(size: Int) -> Treaty { Treaty([Clause { place: :end, size }]) }

fn started(deal: Deal, treaty: Treaty, starter: Seat) -> Game {
  var game = Game(deal)
  game.draft(:drafter, treaty)
  game.choose(:chooser, starter)
  game
}

test "the drafter drafts, then the chooser chooses, and each just once" {
  var game = Game([3, 2])
  pair = Tear { first: 1, last: 2 }
  expect game.draft(:chooser, ends(2)) fails :not_your_turn
  expect game.choose(:chooser, :chooser) fails :no_treaty_yet
  expect game.tear(:drafter, pair) fails :no_treaty_yet
  expect game.draft(:drafter, ends(4)) fails :treaty_permits_nothing

  game.draft(:drafter, ends(2))
  expect game.draft(:drafter, ends(1)) fails :treaty_is_signed
  expect game.choose(:drafter, :drafter) fails :not_your_turn
  expect game.tear(:chooser, pair) fails :no_starter_yet

  game.choose(:chooser, :drafter)
  expect game.choose(:chooser, :chooser) fails :starter_is_chosen
  expect game.tear(:chooser, pair) fails :not_your_turn
}

test "the last tear wins, even with dolls left over" {
  starter = each(Seat.all)
  var game = started([3, 2], ends(2), starter)
  game.tear(starter, Tear { first: 1, last: 2 })
  expect game.phase == :tearing(starter.other())

  game.tear(starter.other(), Tear { first: 4, last: 5 })
  expect game.phase == :won(starter.other()) and game.board.has(3)
  expect game.tear(starter, Tear { first: 3, last: 3 }) fails :game_is_over
}

test "an illegal tear is refused with its reason" {
  var game = started([4, 2], ends(2), :drafter)
  expect game.tear(:drafter, Tear { first: 2, last: 3 }) fails :not_permitted
  expect game.tear(:drafter, Tear { first: 1, last: 1 }) fails :not_permitted
  expect game.tear(:drafter, Tear { first: 4, last: 5 }) fails :not_one_chain
  expect game.tear(:drafter, Tear { first: 6, last: 7 }) fails :no_such_doll(7)
}

test "a forfeit ends the game" {
  var game = started([4, 2], ends(2), :drafter)
  game.forfeit(:chooser)
  expect game.phase == :forfeited(:chooser)
  expect game.tear(:drafter, Tear { first: 1, last: 2 }) fails :game_is_over
}
