import ./treaty { Clause, Place, Treaty }

type SmallTear = Int where 1 <= it <= 4
type SmallChain = Int where 1 <= it <= 9

test "the win changes hands at each turning point, and nowhere else" (
  drafted: List<(Place, SmallTear)>,
  a: SmallChain,
  b: SmallChain,
  starter: Seat,
  picks: [u8; 18],
) {
  var game = Game([a, b])
  clauses = drafted.map(((place, size)) => Clause { place, size })
  game.play(:drafter, :draft(Treaty(clauses))) catch :treaty_permits_nothing { return }
  game.play(:chooser, :choose(starter))
  while game.phase is :tearing(turn) {
    expect of(game) is none
    tears = game.board.legal_tears(game.treaty)
    game.play(turn, :tear(tears[picks[game.moves.size] % tears.size]))
  }

  review = of(game) else panic("the game is over")
  var favorite: Seat = if review.better_starter is none { :chooser } else { :drafter }
  for slip in review.slips {
    expect slip.move.seat == favorite
    favorite = favorite.other()
  }

  expect game.phase == :won(favorite)
}
