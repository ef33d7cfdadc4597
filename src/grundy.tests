import ./board { Deal }
import ./treaty { Clause, Place }

fn anywhere(size: Int) -> List<Clause> {
  [Clause { place: :end, size }, Clause { place: :middle, size }]
}

fn values_of(clauses: [Clause]) -> List<u8> { Values(Treaty(clauses)).by_size }

test "the values of well-known games are the published ones" {
  kayles = values_of(anywhere(1) + anywhere(2))
  expect kayles == [0, 1, 2, 3, 1, 4, 3, 2, 1, 4, 2, 6, 4, 1, 2, 7, 1, 4, 3, 2, 1]

  dawsons_kayles = values_of(anywhere(2))
  expect dawsons_kayles == [0, 0, 1, 1, 2, 0, 3, 1, 1, 0, 3, 3, 2, 2, 4, 0, 5, 2, 2, 3, 3]

  nim = values_of(List.filled_by(20, i => Clause { place: :end, size: i + 1 }))
  expect nim == List.filled_by(21, size => u8(size))
}

// Plays out every game on chains of these sizes. It's written from the rules, and knows no theory.
fn wins_by_search(clauses: [Clause], sizes: [Int], edit known: Map<List<Int>, Bool>) -> Bool {
  key = sizes.filter(size => size > 0).sorted()
  if known.get(key) is some(wins) { return wins }

  var wins = false
  for at, size in key {
    for clause in clauses {
      for left in 0..=size - clause.size {
        right = size - clause.size - left
        is_permitted = match clause.place {
          :end => left == 0 or right == 0
          :middle => left > 0 and right > 0
          :whole => clause.size == size
        }

        rest = key[..at] + key[at + 1..] + [left, right]
        if is_permitted and not wins_by_search(clauses, rest, edit known) { wins = true }
      }
    }
  }

  known[key] = wins
  wins
}

type SmallTear = Int where 1 <= it <= 4
type SmallChain = Int where 1 <= it <= 7

test "a position is called winning when a search of every game wins it" (
  drafted: List<(Place, SmallTear)>,
  a: SmallChain,
  b: SmallChain,
  c: SmallChain,
) {
  clauses = drafted.first_items(6).map(((place, size)) => Clause { place, size })
  values = Values(Treaty(clauses))
  board = Board([a, b, c])
  var known = Map<List<Int>, Bool>()
  expect values.is_winning(board) == wins_by_search(clauses, [a, b, c], edit known)
  expect values.is_winning(board) == not values.winning_tears(board).is_empty()

  for tear in values.winning_tears(board) {
    sizes = board.after(tear).chains.map(chain => Int(chain.size()))
    expect not wins_by_search(clauses, sizes, edit known)
  }
}

test "the first winning tear is the first in the list of them" (
  clauses: List<Clause>,
  deal: Deal,
  picks: [u8; 6],
) {
  values = Values(Treaty(clauses))
  var board = Board(deal)
  for pick in picks {
    expect values.first_winning_tear(board) == values.winning_tears(board).first()
    tears = board.legal_tears(values.treaty)
    if tears.is_empty() { return }
    board = board.after(tears[pick % tears.size])
  }
}
