// The Sprague-Grundy theorem, for chains of dolls.
part of grundy

spec fn leaves(treaty: Treaty, smaller: [u8], value: u8) -> Bool {
  any left in 0..smaller.size {
    any right in 0..smaller.size - left {
      smaller[left] ^ smaller[right] == value
        and treaty.permits(left, smaller.size - left - right, right)
    }
  }
}

// No tear leaves this value, and some tear leaves each lower one.
spec fn is_value(treaty: Treaty, smaller: [u8], value: u8) -> Bool {
  not leaves(treaty, smaller, value) and every lower: u8 {
    if lower < value { leaves(treaty, smaller, lower) }
  }
}

spec fn total(values: Values, chains: [Chain]) -> u8 {
  last = chains.last() else return 0
  total(values, chains[..chains.size - 1]) ^ values.of_chain(last)
}

spec fn pieces_value(values: Values, chain: Chain, tear: Tear) -> u8 {
  require chain.covers(tear)

  values.by_size[tear.first - chain.first] ^ values.by_size[chain.last - tear.last]
}

spec fn tear_leaves(values: Values, chain: Chain, tear: Tear, value: u8) -> Bool {
  chain.permits(values.treaty, tear) and pieces_value(values, chain, tear) == value
}

proof fn total_of_parts(values: Values, front: [Chain], back: [Chain]) {
  claim total(values, front + back) == total(values, front) ^ total(values, back)

  if back.size > 0 { total_of_parts(values, front, back[..back.size - 1]) }
}

proof fn total_of_pieces(values: Values, chain: Chain, tear: Tear) {
  require chain.covers(tear)
  claim total(values, chain.pieces(tear)) == pieces_value(values, chain, tear)
  prove values.by_size[0] == 0
}

// A tear swaps its chain's value for that of the pieces.
proof fn total_after(values: Values, board: Board, at: Int, tear: Tear) {
  require 0 <= at < board.chains.size and board.chains[at].covers(tear)
  claim total(values, board.after(tear).chains)
    == total(values, board.chains)
      ^ values.of_chain(board.chains[at])
      ^ pieces_value(values, board.chains[at], tear)

  spec chain = board.chains[at]
  spec front = board.chains[..at]
  spec back = board.chains[at + 1..]
  prove board.after(tear).chains == front + chain.pieces(tear) + back
  prove board.chains == board.chains[..at + 1] + back
  total_of_parts(values, board.chains[..at + 1], back)
  total_of_parts(values, front + chain.pieces(tear), back)
  total_of_parts(values, front, chain.pieces(tear))
  total_of_pieces(values, chain, tear)
}

// A tear wins just when it changes its chain's value by the whole board's.
proof fn winning_tears_cancel_total(values: Values, board: Board) {
  claim every at, chain in board.chains {
    every tear: Tear {
      if chain.permits(values.treaty, tear) {
        (total(values, board.after(tear).chains) == 0)
          == tear_leaves(values, chain, tear, values.of_chain(chain) ^ total(values, board.chains))
      }
    }
  } by {
    total_after(values, board, at, tear)
  }
}

proof fn tear_changes_total(values: Values, board: Board, tear: Tear) {
  require board.is_legal(values.treaty, tear)
  claim total(values, board.after(tear).chains) != total(values, board.chains)

  if board.chains.find_where(chain => chain.permits(values.treaty, tear)) is some(at) {
    spec chain = board.chains[at]
    total_after(values, board, at, tear)
    prove leaves(values.treaty, values.by_size[..chain.size()], pieces_value(values, chain, tear))
  }
}

// Some chain has the highest bit of `change`, so that change would lower its value.
proof fn some_chain_can_fall(values: Values, chains: [Chain], change: u8) {
  require total(values, chains) ^ change < total(values, chains)
  claim any chain in chains { values.of_chain(chain) ^ change < values.of_chain(chain) }

  if chains.size > 0 {
    spec front = chains[..chains.size - 1]
    if total(values, front) ^ change < total(values, front) {
      some_chain_can_fall(values, front, change)
    }
  }
}

proof fn some_tear_leaves(values: Values, chain: Chain, lower: u8) {
  require lower < values.of_chain(chain)
  claim any tear: Tear {
    chain.permits(values.treaty, tear) and pieces_value(values, chain, tear) == lower
  }

  spec size = chain.size()
  prove leaves(values.treaty, values.by_size[..size], lower)
  prove every left in 0..size {
    every right in 0..size - left {
      if values.treaty.permits(left, size - left - right, right) {
        chain.permits(values.treaty, Tear {
          first: u8(chain.first + left),
          last: u8(chain.last - right),
        })
          and pieces_value(values, chain, Tear {
            first: u8(chain.first + left),
            last: u8(chain.last - right),
          }) == values.by_size[left] ^ values.by_size[right]
      }
    }
  }
}

proof fn some_tear_clears_total(values: Values, board: Board) {
  require total(values, board.chains) != 0
  claim any tear: Tear {
    board.is_legal(values.treaty, tear) and total(values, board.after(tear).chains) == 0
  }

  spec whole = total(values, board.chains)
  some_chain_can_fall(values, board.chains, whole)
  if board.chains.find_where(chain => values.of_chain(chain) ^ whole < values.of_chain(chain))
      is some(at) {
    spec chain = board.chains[at]
    spec lower = values.of_chain(chain) ^ whole
    some_tear_leaves(values, chain, lower)
    prove every tear: Tear {
      if chain.permits(values.treaty, tear) and pieces_value(values, chain, tear) == lower {
        board.is_legal(values.treaty, tear) and total(values, board.after(tear).chains) == 0
      }
    } by {
      total_after(values, board, at, tear)
    }
  }
}
