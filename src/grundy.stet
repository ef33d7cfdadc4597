// Sprague-Grundy values. A chain's value is the smallest number that no tear of it can leave, and
// several chains together are worth the exclusive or of their values.
part proofs/grundy

import ./board { Board, Chain, Tear }
import ./treaty { Treaty, max_chain_size }

// What a chain of each size is worth under one treaty.
pub type Values { pub readonly treaty: Treaty, by_size: List<u8> }
  claim @by_size.size == max_chain_size + 1
  claim every size in 0..@by_size.size { is_value(@treaty, @by_size[..size], @by_size[size]) }

// Whether some tear of a chain leaves pieces that are worth `value`. `smaller` has the value of
// each smaller size, from 0, so the chain has `smaller.size` dolls.
fn can_leave(treaty: Treaty, smaller: [u8], value: u8) -> Bool {
  claim result == leaves(treaty, smaller, value)

  for left in 0..smaller.size {
    for right in 0..smaller.size - left {
      taken = smaller.size - left - right
      if smaller[left] ^ smaller[right] == value and treaty.permits(left, taken, right) {
        return true
      }
    }
  }

  false
}

pub fn Values.new(treaty: Treaty) -> Values {
  claim identical(result.treaty, treaty)
  claim never panics
  claim terminates

  var by_size = List<u8>()
  for size in 0..max_chain_size + 1 {
    // No chain is worth more than its size, so the search ends.
    invariant every smaller, worth in by_size { worth <= smaller }

    var value: u8 = 0
    while can_leave(treaty, by_size, value) {
      invariant every lower: u8 {
        if lower < value { leaves(treaty, by_size, lower) }
      }

      decreases size - value

      value += 1
    }

    by_size.push(value)
  }

  Values { treaty, by_size }
}

pub fn Values.of_chain(self, chain: Chain) -> u8 {
  claim is_value(@treaty, @by_size[..chain.last - chain.first + 1], result)

  @by_size[chain.size()]
}

pub fn Values.of_board(self, board: Board) -> u8 {
  claim result == total(self, board.chains)

  var value: u8 = 0
  for chain in board.chains { value ^= @of_chain(chain) }

  value
}

// Whether the player who tears next can force a win.
pub fn Values.is_winning(self, board: Board) -> Bool { @of_board(board) != 0 }

// The legal tears that leave the opponent a losing position.
pub fn Values.winning_tears(self, board: Board) -> List<Tear> {
  claim every tear: Tear {
    result.has(tear) == (board.is_legal(@treaty, tear) and not @is_winning(board.after(tear)))
  }

  board.legal_tears(@treaty).filter(tear => not @is_winning(board.after(tear)))
}

// The leftmost winning tear. This makes no boards, since any spectator may ask for one at every
// move of a game, while its clock runs.
pub fn Values.first_winning_tear(self, board: Board) -> Tear? {
  claim (result is not none) == @is_winning(board)
  claim if result is some(tear) {
    board.is_legal(@treaty, tear) and not @is_winning(board.after(tear))
  }

  proof winning_means_leaving_a_loss(self, board)
  proof winning_tears_cancel_total(self, board)
  whole = @of_board(board)
  for chain in board.chains {
    if @first_tear_leaving(chain, @of_chain(chain) ^ whole) is some(tear) { return tear }
  }

  none
}

// The leftmost tear of a chain that leaves pieces worth `value`.
fn Values.first_tear_leaving(self, chain: Chain, value: u8) -> Tear? {
  claim if result is some(tear) {
    tear_leaves(self, chain, tear, value)
  } else {
    every tear: Tear { not tear_leaves(self, chain, tear, value) }
  }

  for first in chain.first..chain.last + 1 {
    for last in first..chain.last + 1 {
      if @by_size[first - chain.first] ^ @by_size[chain.last - last] == value
          and chain.permits(@treaty, Tear { first, last }) {
        return Tear { first, last }
      }
    }
  }

  none
}

// A position is called winning exactly when some legal tear leaves the opponent a losing one.
pub proof fn winning_means_leaving_a_loss(values: Values, board: Board) {
  claim values.is_winning(board) == any tear: Tear {
    board.is_legal(values.treaty, tear) and not values.is_winning(board.after(tear))
  }

  prove every tear: Tear {
    if board.is_legal(values.treaty, tear) {
      total(values, board.after(tear).chains) != total(values, board.chains)
    }
  } by {
    tear_changes_total(values, board, tear)
  }

  if total(values, board.chains) != 0 { some_tear_clears_total(values, board) }
}
