import ./board { Deal }
import ./treaty { Length }

fn ends(sizes: [Length]) -> Treaty { Treaty(sizes.map(size => Clause { place: :end, size })) }

// The seats that it chooses to start, over many games.
fn choices(level: Level, deal: Deal, treaty: Treaty) -> Set<Seat> {
  Set.of(List.filled_by(100, _ => choose(level, Board(deal), treaty)))
}

// The first and last dolls of the tears that it makes, over many games.
fn tears(level: Level, deal: Deal, treaty: Treaty) -> List<(Int, Int)> {
  made = List.filled_by(300, _ => tear(level, Board(deal), treaty))
  Set.of(made.map(each => (Int(each.first), Int(each.last)))).keys().sorted()
}

test "hard makes the choice that wins, and easy makes either" {
  expect choices(:hard, [20], ends([1, 2])) == Set.of([Seat.chooser])
  expect choices(:hard, [18], ends([1, 2])) == Set.of([Seat.drafter])
  expect choices(:easy, [each(2, 3)], ends([1, 2])) == Set.of(Seat.all)
}

test "hard makes any winning tear, or any legal one if none wins" {
  expect tears(:hard, [20], ends([1, 2])) == [(1, 2), (19, 20)]
  expect tears(:hard, [18], ends([1, 2])) == [(1, 1), (1, 2), (17, 18), (18, 18)]
}

test "easy makes any tear that ends the game, or any legal one if none does" {
  expect tears(:easy, [4, 1], ends([2, 3])) == [(1, 3), (2, 4)]
  expect tears(:easy, [4], ends([1, 2])) == [(1, 1), (1, 2), (3, 4), (4, 4)]
  expect tears(:easy, [2, 2], ends([1, 2])) == [(1, 1), (1, 2), (2, 2), (3, 3), (3, 4), (4, 4)]
}

test "normal is easy above 10 dolls, counting those that can't be torn, and then hard" {
  treaty = ends([2, 3])
  expect choices(:normal, [7, 1, 1, 1], treaty) == Set.of([Seat.chooser])
  expect tears(:normal, [7, 1, 1, 1], treaty) == [(1, 2), (6, 7)]

  expect choices(:normal, [7, 1, 1, 1, 1], treaty) == Set.of(Seat.all)
  expect tears(:normal, [7, 1, 1, 1, 1], treaty) == [(1, 2), (1, 3), (5, 7), (6, 7)]
  expect tears(:normal, [11], ends([1, 11])) == [(1, 11)]
}

test "normal counts the dolls that are left, and not those that were dealt" {
  board = Board([11]).after(Tear { first: 1, last: 1 })
  expect Level.normal.plays_to_win(board) and not Level.normal.plays_to_win(Board([11]))
}

test "a draft has two to four short terms, and permits a tear" (deal: Deal) {
  board = Board(each(deal, [1], [2], [1, 1], [5, 5], List.filled(9, 20)))
  treaty = draft(board)
  expect 2 <= treaty.clauses.size <= 4 and not board.legal_tears(treaty).is_empty()
  expect treaty.clauses.all(clause => clause.place is :end | :middle and clause.size <= 4)
}

test "just those treaties are ever drafted, and any of them may be" {
  expect drafts.size == 28 + 56 + 70
  for values in drafts {
    terms = values.treaty.clauses
    expect 2 <= terms.size <= 4 and terms.all(it => it.place is :end | :middle and it.size <= 4)
  }

  board = Board([6, 6])
  expect Set.of(List.filled_by(4000, _ => draft(board).clauses)).size == drafts.size
}

test "every deal of three chains of 4 to 11 has treaties that favor either starter" {
  for a in 4..=11 {
    for b in a..=11 {
      for c in b..=11 {
        board = Board([a, b, c])
        playable = drafts.filter(values => not is_stuck(board, values.treaty))
        expect 0 < playable.count(values => values.is_winning(board)) < playable.size
      }
    }
  }
}

test "going first is right after about half of the drafts" {
  board = Board([4, 7, 9])
  treaties = List.filled_by(1000, _ => draft(board))
  expect 400 <= treaties.count(treaty => Values(treaty).is_winning(board)) <= 600
}
