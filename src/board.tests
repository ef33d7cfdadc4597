import ./treaty { Clause }

fn spans(board: Board) -> List<(Int, Int)> { board.chains.map(chain => (chain.first, chain.last)) }

test "dolls are numbered across the chains" {
  expect spans(Board([3, 1, 4])) == [(1, 3), (4, 4), (5, 8)]
  expect spans(Board(List.filled(9, 20))).last() == (161, 180)
}

test "a tear shortens, splits or removes its chain" {
  board = Board([5, 2])
  expect spans(board.after(Tear { first: 1, last: 2 })) == [(3, 5), (6, 7)]
  expect spans(board.after(Tear { first: 5, last: 5 })) == [(1, 4), (6, 7)]
  expect spans(board.after(Tear { first: 2, last: 3 })) == [(1, 1), (4, 5), (6, 7)]
  expect spans(board.after(Tear { first: 6, last: 7 })) == [(1, 5)]
}

test "a tear can't span two chains, or a gap" {
  board = Board([5, 2]).after(Tear { first: 3, last: 3 })
  expect not board.covers(Tear { first: 5, last: 6 })
  expect not board.covers(Tear { first: 2, last: 4 })
  expect not board.has(3) and not board.has(8) and board.has(7)
}

test "the legal tears are those that the treaty permits" {
  treaty = Treaty([Clause { place: :end, size: 2 }, Clause { place: :middle, size: 1 }])
  tears = Board([4, 2, 1]).legal_tears(treaty)
  expect tears.map(tear => (tear.first, tear.last)) == [(1, 2), (2, 2), (3, 3), (3, 4), (5, 6)]
}
